// A log that has a damaged entry.
import server/scenarios { CommandResult, run_command, start_command, write_file }
import ../main { contents, damage_entry, failure, log, run_on, scorer, with_singles }
import ../tampering { EntryField, offset_of, with_bit_flipped, with_forged_entry }

with scenarios

fn stopped_at_third_single(command: Str, message: Str) -> CommandResult {
  stdout = if command == "balls" { "ball 1 (0.1): 1 run\nball 2 (0.2): 1 run\n" } else { "" }
  CommandResult { ..failure(4, message), stdout }
}

type Flaw = bad_body | bad_checksum | no_such_kind | no_such_ball

// Gives the log's bytes with each flaw in the entry at its position, and no other.
fn with_flaws(good: [u8], flaws: Map<Int, Flaw>) -> List<u8> {
  var bytes = copy good
  for position, flaw in flaws {
    entry = position + 1
    if flaw is :no_such_kind { bytes = with_forged_entry(bytes, entry, :kind, '?') }
    if flaw is :no_such_ball {
      bytes = with_forged_entry(bytes, entry, :number, u8(50 + position))
    }
  }

  // These come last, since a forgery puts the checksums right.
  for position, flaw in flaws {
    entry = position + 1
    if flaw is :bad_body { bytes = with_bit_flipped(bytes, offset_of(entry, :runs)) }
    if flaw is :bad_checksum { bytes = with_bit_flipped(bytes, offset_of(entry, :checksum)) }
  }

  bytes
}

test "a damaged log is reported by each command that needs that part, and left as it is" {
  with_singles(9, () => {
    damage_entry(3)
    damaged = contents(log)
    for command in ["check", "balls", "history", "amend 1 4", "insert 6 4", "remove 6"] {
      expect run_command("game {command}")
        == stopped_at_third_single(command, "the log is damaged at entry 3")
    }

    expect contents(log) == damaged
    expect scorer("score") == "9/0 in 1.3 overs (9 balls)\n"
  })
}

test "balls and history show what came before a damaged entry" {
  with_singles(11, () => {
    _ = scorer("amend 7 3 --out")
    balls = scorer("balls")
    for command in ["ball 4", "amend 1 5"] { _ = scorer(command) }
    damage_entry(13)
    damaged = failure(4, "the log is damaged at entry 13")
    expect run_command("game balls") == CommandResult { ..damaged, stdout: balls }
    expect run_command("game history")
      == CommandResult { ..damaged, stdout: "amended ball 7: 3 runs, out (was 1 run)\n" }
  })
}

test "damage is worse news than a listing that's lost" {
  with_singles(9, () => {
    damage_entry(3)
    process = start_command("game balls")
    process.close_output()
    expect process.wait_for_exit(1m) == 4
    expect process.stderr() == "scorer: the log is damaged at entry 3\n"
  })
}

test "a correction to a number below 1 reads the whole log, and so meets any damage" {
  with_singles(9, () => {
    damage_entry(3)
    for command in ["amend 0 4", "insert 0 4", "remove -1"] {
      expect run_command("game {command}") == failure(4, "the log is damaged at entry 3")
    }
  })
}

test "whatever the damage, the first is named, and balls and history show all that came before it" {
  (flaw, later_flaw) = (each(Flaw.all), each(Flaw.all))
  commands = ["ball 4", "insert 1 2 --wide", "amend 2 0 --out", "remove 1", "ball 6"]
  with_singles(0, () => {
    var shown = List<Map<Text, Text>>()
    for command in commands {
      shown.push(Map.of_pairs([
        ("balls", scorer("balls")),
        ("history", scorer("history")),
        ("check", ""),
      ]))
      _ = scorer(command)
    }

    good = contents(log)
    for first in 0..commands.size - 1 {
      message = if flaw is :no_such_ball {
        "skips to ball {50 + first}"
      } else {
        "is damaged at entry {first + 1}"
      }

      // The last of these is past the end, which leaves just one flaw.
      for later in first + 1..=commands.size {
        var flaws = Map.of_pairs([(first, flaw)])
        if later < commands.size { flaws[later] = later_flaw }
        damaged = with_flaws(good, flaws)
        for command, stdout in shown[first] {
          expect run_on(damaged, [], command)
            == CommandResult { ..failure(4, "the log {message}"), stdout }
        }
      }
    }
  })
}

test "an over isn't shown past damage that could be a correction to it" {
  with_singles(18, () => {
    var damaged = contents(log)
    damaged[offset_of(8, :number)] = 1  // Ball 8 now looks like an amendment of ball 1.
    write_file(log, damaged)
    expect run_command("game over 1") == failure(4, "the log is damaged at entry 8")
    expect scorer("over 3") == "over 3 (balls 13 to 18): 6 runs and 0 wickets, score 18/0\n"
  })
}

test "an entry that has a good checksum but makes no sense is damage, even if it's the last" {
  (field, byte, message) = each<(EntryField, u8, Str)>(
    (:number, 0, "the log skips to ball 0"),
    (:number, 4, "the log skips to ball 4"),
    (:kind, '?', "the log is damaged at entry 3"),
  )
  with_singles(3, () => {
    damaged = with_forged_entry(contents(log), 3, field, byte)
    write_file(log, damaged)
    for command in [
      "score", "balls", "history", "check", "ball 4", "amend 1 4", "insert 1 4", "remove 1",
      "over 1",
    ] {
      expect run_command("game {command}") == stopped_at_third_single(command, message)
    }

    expect contents(log) == damaged
  })
}
