// These tests run the real main on a simulated machine, with the innings in the folder "game".
import file_details
import io
import system
import tasks
import server/scenarios {
  CommandResult, check_all_or_nothing, check_concurrent, main_host, power_loss, read_file_bytes,
  remove_file, run_command, set_disk_fault, start_command, write_file,
}
import ./records { entry_bytes }
import ./tampering { EntryField, offset_of, with_bit_flipped, with_forged_checkpoint }

with scenarios

pub const log = "game/balls.log"
pub const checkpoints = "game/checkpoints"
pub const mark = "game/balls.log.unsynced"

// Runs a command that has to succeed, and returns what it printed.
pub fn scorer(command: Str) -> Text {
  outcome = run_command("game {command}")
  expect outcome.exit_code == 0 and outcome.stderr == ""
  outcome.stdout
}

pub fn failure(exit_code: Int, message: Str) -> CommandResult {
  CommandResult { exit_code, stderr: "scorer: {message}\n" }
}

// Runs the command on a folder that has just these bytes.
pub fn run_on(log_contents: [u8], checkpoint_contents: [u8], command: Str) -> CommandResult {
  write_file(log, log_contents)
  write_file(checkpoints, checkpoint_contents)
  run_command("game {command}")
}

pub fn contents(path: Str) -> List<u8> {
  read_file_bytes(path) else panic("the test made this file")
}

pub fn with_empty_disk(scene: fn()) { scenarios.run(main, autostart: false, scene) }

// Runs the scene on an innings that has this many legal balls, of one run each.
pub fn with_singles(count: Int, scene: fn()) {
  with_empty_disk(() => {
    expect scorer("start") == "started a new innings\n"
    for _ in 0..count { _ = scorer("ball 1") }
    scene()
  })
}

// Runs the scene at 374/3 after one over of six legal balls, whose runs and wickets vary so that a
// score shows which of them it counts.
pub fn with_varied_over(scene: fn()) {
  with_singles(0, () => {
    for ball in ["67 --out", "66", "2", "64 --out", "66 --out", "109"] { _ = scorer("ball {ball}") }
    scene()
  })
}

// Runs the scene at 44/3 in 1.5 overs, with wides or no-balls in both. Over 1 is balls 1 to 9 and
// ends at 36/3, and the next legal ball is the 17th, which finishes over 2.
pub fn with_extras(scene: fn()) {
  with_singles(0, () => {
    for ball in [
      "15 --out", "4 --no-ball", "1 --wide", "0 --out", "1 --no-ball", "4", "6", "4", "1 --out",
      "1 --no-ball", "2 --no-ball", "2", "0", "1", "0", "2",
    ] {
      _ = scorer("ball {ball}")
    }

    scene()
  })
}

pub fn damage_entry(entry: Int, field: EntryField = :runs) {
  write_file(log, with_bit_flipped(contents(log), offset_of(entry, field)))
}

pub fn cut_log_to(entries: Int) { write_file(log, contents(log)[..entries * entry_bytes]) }

// Gives this over's checkpoint the wrong runs, and good checksums.
pub fn forge_runs(over: Int, runs: Int) {
  write_file(checkpoints, with_forged_checkpoint(contents(checkpoints), over, :runs, runs))
}

// The report of a lost end.
pub fn lost_end(entries: Int, checkpointed: Int) -> Text {
  has = if entries == 1 { "1 entry" } else { "{entries} entries" }
  "scorer: the log has lost its end: it has {has}, but a checkpoint was made from {checkpointed}\n"
}

// The warning of a bad last entry.
pub const torn = "scorer: the log's last entry was half-written or damaged, and isn't counted\n"

// Runs a command that has to succeed with a warning about the checkpoints, and returns its output.
fn warned(command: Str) -> Text {
  outcome = run_command("game {command}")
  expect outcome.exit_code == 0 and outcome.stderr.contains("checkpoints")
  outcome.stdout
}

fn expect_file_error(command: Str, path: Str) {
  outcome = run_command("game {command}")
  expect outcome.exit_code == 3 and outcome.stdout == "" and outcome.stderr.contains(path)
}

test "a folder in the checkpoints' place doesn't stop the match" {
  with_varied_over(() => {
    remove_file(checkpoints)
    write_file("{checkpoints}/notes.txt", "mine\n")
    expect warned("amend 1 1 --wide") == "amended ball 1: 308/2 in 0.5 overs (6 balls)\n"
    expect warned("score") == "308/2 in 0.5 overs (6 balls)\n"
    expect warned("ball 4") == "saved ball 7: 312/2 in 1.0 overs (7 balls)\n"
    expect_file_error("check", checkpoints)
    expect contents("{checkpoints}/notes.txt") == "mine\n".bytes
  })
}

test "checkpoints that can't be read are a file error only for check" {
  with_singles(7, () => {
    before = contents(log)
    main_host().edit_disk(disk => { disk.denied = [checkpoints] })
    expect_file_error("check", checkpoints)
    expect warned("score") == "7/0 in 1.1 overs (7 balls)\n"
    expect contents(log) == before
    expect scorer("balls").ends_with("ball 7 (1.1): 1 run\n")
    expect warned("ball 4") == "saved ball 8: 11/0 in 1.2 overs (8 balls)\n"
    expect warned("amend 7 4") == "amended ball 7: 14/0 in 1.2 overs (8 balls)\n"
    expect scorer("history") == "amended ball 7: 4 runs (was 1 run)\n"
  })
}

type Obstacle =
  | empty_folder
  | pipe
  | link_to_itself
  | link_to_folder
  | link_to_backup
  | broken_link
  | no_permission

fn replace_checkpoints(obstacle: Obstacle) {
  write_file("game/backup", contents(checkpoints))
  remove_file(checkpoints)
  main_host().run_function(() => match obstacle {
    :empty_folder => io.make_folders("game/checkpoints")
    :pipe => file_details.make_pipe("game/checkpoints", 0x1a4)
    :link_to_itself => file_details.make_symlink("checkpoints", "game/checkpoints")
    :link_to_folder => file_details.make_symlink(".", "game/checkpoints")
    :link_to_backup => file_details.make_symlink("backup", "game/checkpoints")
    :broken_link => file_details.make_symlink("missing", "game/checkpoints")
    :no_permission => {
      io.save("game/checkpoints", [])
      file_details.chmod("game/checkpoints", 0)
    }
  })
}

test "whatever is in the checkpoints' place, scoring goes on with a warning" {
  with_singles(11, () => {
    replace_checkpoints(each(Obstacle.all))
    expect warned("score") == "11/0 in 1.5 overs (11 balls)\n"
    expect warned("over 1") == "over 1 (balls 1 to 6): 6 runs and 0 wickets, score 6/0\n"
    expect warned("ball 4") == "saved ball 12: 15/0 in 2.0 overs (12 balls)\n"
    expect warned("amend 1 2 --wide") == "amended ball 1: 16/0 in 1.5 overs (12 balls)\n"
    expect_file_error("check", checkpoints)
    main_host().run_function(() => io.remove("game/checkpoints"))
    expect scorer("check").starts_with("ok: 16/0 in 1.5 overs (12 balls), with 1 amendment\n")
  })
}

test "whatever is in the checkpoints' place, a ball can be inserted and removed" {
  with_singles(6, () => {
    replace_checkpoints(each(Obstacle.all))
    expect warned("insert 2 4") == "inserted ball 2: 10/0 in 1.1 overs (7 balls)\n"
    expect warned("remove 1") == "removed ball 1 (1 run): 9/0 in 1.0 overs (6 balls)\n"
    expect scorer("history") == "inserted ball 2: 4 runs\nremoved ball 1: 1 run\n"
  })
}

test "whichever file call fails, the checkpoints stop only check, and no loss passes in silence" {
  (command, stdout) = each(
    ("score", "8/0 in 1.2 overs (8 balls)\n"),
    ("ball 4", "saved ball 9: 12/0 in 1.3 overs (9 balls)\n"),
    ("amend 7 4", "amended ball 7: 11/0 in 1.2 overs (8 balls)\n"),
    ("insert 7 4", "inserted ball 7: 12/0 in 1.3 overs (9 balls)\n"),
    ("remove 7", "removed ball 7 (1 run): 7/0 in 1.1 overs (7 balls)\n"),
    ("over 1", "over 1 (balls 1 to 6): 6 runs and 0 wickets, score 6/0\n"),
    ("check", ""),
  )
  with_singles(12, () => {
    (cut, both) = (copy contents(log)[..8 * entry_bytes], contents(checkpoints))
    var calls = 0
    loop {
      remove_file(mark)
      write_file(log, cut)
      write_file(checkpoints, both)
      main_host().edit_disk(disk => { disk.failing_calls = [calls] })
      outcome = run_command("game {command}")
      unused = main_host().edit_disk(disk => replace(edit disk.failing_calls, []))

      is_reported = outcome.stderr.contains(lost_end(8, 12))
      if command == "check" {
        expect outcome.stdout == "" and outcome.exit_code == if is_reported { 4 } else { 3 }
      } else if outcome.exit_code == 0 {
        expect outcome.stdout == stdout
        expect is_reported or outcome.stderr.contains("the checkpoints couldn't be read")
      } else {
        expect outcome.exit_code == 3 and not outcome.stderr.contains("checkpoints")
      }

      if not unused.is_empty() { break }  // Every call has had its turn.
      calls += 1
    }
  })
}

test "a log that can't be read is a file error" {
  with_singles(7, () => {
    main_host().edit_disk(disk => { disk.denied = [log] })
    for command in [
      "score", "balls", "history", "check", "ball 4", "amend 7 4", "insert 7 4", "remove 7",
      "over 1",
    ] {
      expect_file_error(command, log)
    }
  })
}

test "a ball isn't acknowledged if the disk is full" {
  with_singles(0, () => {
    set_disk_fault(:full)
    outcome = run_command("game ball 4")
    expect outcome.exit_code == 3 and outcome.stdout == ""
    set_disk_fault(:ok)
    expect scorer("score") == "0/0 in 0.0 overs (0 balls)\n"
  })
}

test "a ball is acknowledged if only its checkpoint can't be saved" {
  with_singles(5, () => {
    main_host().edit_disk(disk => { disk.free_bytes = entry_bytes })
    outcome = run_command("game ball 4")
    expect outcome.exit_code == 0 and outcome.stdout == "saved ball 6: 9/0 in 1.0 overs (6 balls)\n"
    expect outcome.stderr.starts_with("scorer: the ball is saved, but the checkpoints couldn't be")

    main_host().edit_disk(disk => { disk.free_bytes = 1 << 20 })
    _ = scorer("ball 1")
    expect scorer("check").ends_with("replays 1 ball from the checkpoint after over 1\n")
  })
}

test "a removal is acknowledged as one if only its checkpoint can't be saved" {
  with_singles(7, () => {
    remove_file(checkpoints)
    main_host().edit_disk(disk => { disk.free_bytes = entry_bytes })
    outcome = run_command("game remove 1")
    expect outcome.exit_code == 0 and outcome.stdout.starts_with("removed ball 1 (1 run): 6/0")
    expect outcome.stderr.starts_with("scorer: the removal is saved, but the checkpoints couldn't")
  })
}

test "a ball is acknowledged if the checkpoints are a link to the log" {
  with_singles(2, () => {
    before = contents(log)
    main_host().run_function(() => file_details.make_symlink("balls.log", "game/checkpoints"))
    process = start_command("game ball 4")
    expect process.wait_for_exit(1m) == 0
    expect process.stdout() == "saved ball 3: 6/0 in 0.3 overs (3 balls)\n"
    expect process.stderr().contains("the checkpoints couldn't be updated")
    expect contents(log).starts_with(before)
    expect_file_error("check", checkpoints)
    main_host().run_function(() => io.remove("game/checkpoints"))
    expect scorer("check").starts_with("ok: 6/0 in 0.3 overs (3 balls)")
  })
}

test "a ball doesn't harm another innings' log that the checkpoints are a link to" {
  is_symbolic = each(true, false)
  with_singles(3, () => {
    for command in ["start", "ball 4"] { expect run_command("game/sub {command}").exit_code == 0 }
    main_host().run_function(() => if is_symbolic {
      file_details.make_symlink("sub/balls.log", "game/checkpoints")
    } else {
      file_details.make_hard_link("game/sub/balls.log", "game/checkpoints")
    })

    outcome = run_command("game ball 1")
    expect run_command("game/sub score").stdout == "4/0 in 0.1 overs (1 ball)\n"
    expect outcome.exit_code == 0 and outcome.stdout == "saved ball 4: 4/0 in 0.4 overs (4 balls)\n"
    expect outcome.stderr.contains("the ball is saved, but the checkpoints couldn't be updated")
  })
}

test "checkpoints with a second hard link are read, and only a change to them brings a warning" {
  with_singles(10, () => {
    main_host().run_function(() => file_details.make_hard_link("game/checkpoints", "game/backup"))
    expect scorer("ball 1") == "saved ball 11: 11/0 in 1.5 overs (11 balls)\n"
    expect warned("ball 1") == "saved ball 12: 12/0 in 2.0 overs (12 balls)\n"
    expect scorer("check").ends_with("replays 6 balls from the checkpoint after over 1\n")

    main_host().run_function(() => io.remove("game/backup"))
    _ = scorer("ball 1")
    expect scorer("check").ends_with("replays 1 ball from the checkpoint after over 2\n")
  })
}

// Between them, these leave the checkpoints alone, add to them, rebuild them and cut them short.
const commands_after_ten_balls: List<Text> = [
  "ball 4", "ball 4", "score", "over 2", "amend 1 2", "remove 12", "insert 12 3", "over 2", "balls",
  "history",
]

test "no command changes a file that the checkpoints are a link to, and scoring goes on" {
  (is_symbolic, name) = each(
    (each(true, false), each("sub/balls.log", "sub/checkpoints", "backup", "notes", "empty")),
    (true, "missing"),
  )
  with_singles(10, () => {
    for folder in ["plain", "game/sub"] {
      write_file("{folder}/balls.log", contents(log))
      write_file("{folder}/checkpoints", contents(checkpoints))
    }

    write_file("game/backup", contents(checkpoints))
    write_file("game/notes", "drinks at 15 overs")
    write_file("game/empty", "")
    remove_file(checkpoints)
    target = system.any_path("/here/game/{name}")
    main_host().run_function(() => if is_symbolic {
      file_details.make_symlink(target, "game/checkpoints")
    } else {
      file_details.make_hard_link(target, "game/checkpoints")
    })

    before = read_file_bytes("game/{name}")
    for command in commands_after_ten_balls {
      outcome = run_command("game {command}")
      expect read_file_bytes("game/{name}") == before
      expect outcome.exit_code == 0 and outcome.stdout == run_command("plain {command}").stdout
    }
  })
}

// The checkpoints' bytes depend on when they were rebuilt, so they're judged by the score they
// give.
fn check_crashes(command: Str) {
  reads: List<Text> = ["game score", "game balls", "game history"]
  check_all_or_nothing(command, reads: reads, ignored_files: [checkpoints])
}

test "starting an innings happens completely or not at all" {
  with_empty_disk(() => { check_all_or_nothing("game start", reads: ["game score"]) })
}

test "a ball is saved completely or not at all" {
  // The sixth ball creates the file of checkpoints, and the twelfth adds to it.
  with_singles(each(0, 2, 5, 11), () => check_crashes("game ball 4"))
}

test "an amendment is saved completely or not at all" {
  // These change a checkpoint's runs, move the ends of overs, and leave an over unfinished.
  (count, amendment) =
    each((2, "1 5 --wide"), (7, "6 4"), (13, "1 5 --wide"), (12, "8 2 --no-ball"))
  with_singles(count, () => check_crashes("game amend {amendment}"))
}

test "an insertion is saved completely or not at all" {
  // These move the end of an over, and finish one.
  (count, insertion) = each((7, "1 4"), (11, "8 4"))
  with_singles(count, () => check_crashes("game insert {insertion}"))
}

test "a removal is saved completely or not at all" {
  // These move the end of an over, and leave one unfinished.
  (count, number) = each((7, 1), (12, 8))
  with_singles(count, () => check_crashes("game remove {number}"))
}

test "a ball is saved completely or not at all over a torn entry and stale checkpoints" {
  with_singles(12, () => {
    stale = contents(checkpoints)
    _ = scorer("amend 8 5 --wide")
    write_file(checkpoints, stale)
    write_file(log, concat([contents(log), "torn"]))
    expect run_command("game score")
      == CommandResult { stdout: "16/0 in 1.5 overs (12 balls)\n", stderr: torn }
    check_crashes("game ball 4")
  })
}

test "a ball is saved completely or not at all when the log has to be copied first" {
  with_singles(2, () => {
    write_file(mark, "")
    check_crashes("game ball 4")
  })
}

test "whatever fails during a run of commands, none that was acknowledged is lost" {
  commands = ["ball 10", "amend 2 101 --wide", "ball 1000"]
  added_runs = [10, 100, 1000]
  with_singles(5, () => {
    codes = simulate(() => commands.map(command => run_command("game {command}").exit_code))
    power_loss()

    // Each command has a digit of the total to itself, which shows whether it took effect.
    score = run_command("game score")
    runs = score.stdout.cut('/').0.to_int() else panic("a score begins with the runs")
    took_effect = added_runs.map(added => runs / added % 10 == 1)
    for index, code in codes { expect took_effect[index] or code != 0 }

    var expected = 5, balls = 5, legal_balls = 5
    for index, added in added_runs {
      if not took_effect[index] { continue }
      expected += added
      if index == 1 {
        legal_balls -= 1
      } else {
        (balls, legal_balls) = (balls + 1, legal_balls + 1)
      }
    }

    stdout = "{expected}/0 in {legal_balls / 6}.{legal_balls % 6} overs ({balls} balls)\n"
    is_torn = contents(log).size > (5 + took_effect.count(is_saved => is_saved)) * entry_bytes
    expect score == CommandResult { stdout, stderr: if is_torn { torn } else { "" } }
  })
}

test "a ball that's saved after a failed sync survives a power cut" {
  // The first ball's sync fails, and so does the cut that would have taken it back.
  faults = "error(Disk.sync_yielding, 3, failed(other)), "
    + "error(Disk.truncate_and_reopen, 1, failed(other))"
  with_singles(0, () => {
    simulate(replay: faults, () => {
      expect run_command("game ball 4").exit_code == 3
      expect scorer("ball 6") == "saved ball 2: 10/0 in 0.2 overs (2 balls)\n"
    })

    power_loss()
    expect scorer("score") == "10/0 in 0.2 overs (2 balls)\n"
  })
}

table Concurrent | arguments: Str {
  four           | "game ball 4"
  wide           | "game ball 1 --wide --out"
  amend          | "game amend 2 3 --no-ball"
  score          | "game score"
}

test "two commands at once act as if one ran after the other" {
  (first, second) = (each(Concurrent.all), each(Concurrent.all))
  with_singles(5, () => check_concurrent(first.arguments, second.arguments, reads: ["game score"]))
}

test "an insertion or a removal and another command at once act as if one ran after the other" {
  first = each("game insert 2 6", "game remove 5")
  second = each("ball 4", "amend 5 3 --no-ball", "insert 6 2", "remove 5", "score", "history")
  with_singles(5, () => {
    check_concurrent(first, "game {second}", reads: ["game score", "game history"])
  })
}

test "an over that's looked up during a change is as it was before, or as it is after" {
  change = each("amend 2 3 --wide", "insert 1 4", "remove 12")
  with_singles(12, () => check_concurrent("game over 2", "game {change}", reads: ["game score"]))
}

test "two commands at once on a lost end are both saved, and the loss is reported" {
  with_singles(18, () => {
    cut_log_to(11)
    (first, second) = simulate(
      only: [],
      () => tasks.all(() => run_command("game ball 4"), () => run_command("game amend 1 2")),
    )
    expect first.exit_code == 0 and second.exit_code == 0
    expect (first.stderr + second.stderr).contains(lost_end(11, 18))
    expect run_command("game over 2").stdout
      == "over 2 (balls 7 to 12): 9 runs and 0 wickets, score 16/0\n"
  })
}

test "two commands at once still take turns when the log has to be copied first" {
  second = each(Concurrent.wide, Concurrent.score)
  with_singles(2, () => {
    write_file(mark, "")
    check_concurrent(Concurrent.four.arguments, second.arguments, reads: ["game balls"])
  })
}
