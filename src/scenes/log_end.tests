// A log that has lost its end, or whose last entry is bad.
import server/scenarios { CommandResult, power_loss, run_command, write_file }
import ../main {
  checkpoints, contents, cut_log_to, damage_entry, failure, log, lost_end, run_on, scorer, torn,
  with_singles, with_varied_over,
}
import ../records { checkpoint_bytes, entry_bytes }
import ../tampering { with_bit_flipped }

with scenarios

test "a log that's cut short is reported, until a ball replaces its checkpoints" {
  with_varied_over(() => {
    cut_log_to(4)
    stderr = lost_end(4, 6)
    expect run_command("game check") == CommandResult { exit_code: 4, stderr }
    expect run_command("game score")
      == CommandResult { stdout: "199/2 in 0.4 overs (4 balls)\n", stderr }
    expect scorer("balls").ends_with("ball 4 (0.4): 64 runs, out\n")
    expect run_command("game amend 5 1") == failure(1, "there's no ball 5 to amend")
    expect run_command("game ball 2")
      == CommandResult { stdout: "saved ball 5: 201/2 in 0.5 overs (5 balls)\n", stderr }
    expect scorer("check") == """
      ok: 201/2 in 0.5 overs (5 balls), with 0 amendments
      reopening replays 5 balls from the start

      """
  })
}

test "a removal reports a log that's cut short" {
  with_varied_over(() => {
    cut_log_to(4)
    stdout = "removed ball 4 (64 runs, out): 135/1 in 0.3 overs (3 balls)\n"
    expect run_command("game remove 4") == CommandResult { stdout, stderr: lost_end(4, 6) }
  })
}

test "an over comes with the report of a lost end, and one that was lost is refused" {
  with_singles(12, () => {
    cut_log_to(8)
    stdout = "over 1 (balls 1 to 6): 6 runs and 0 wickets, score 6/0\n"
    expect run_command("game over 1") == CommandResult { stdout, stderr: lost_end(8, 12) }
    expect run_command("game over 2") == failure(1, "there's no finished over 2")
  })
}

test "whatever the log has lost, it's reported just when the last intact checkpoint shows it" {
  // The 15th entry, and the number of entries that each over's checkpoint is then made from.
  (fifteenth, first, second) = each(
    ("ball 1", 6, 12),
    ("amend 1 4", 15, 15),
    ("amend 8 4", 6, 15),
    ("insert 8 4", 6, 15),
    ("remove 8", 6, 15),
  )
  with_singles(14, () => {
    _ = scorer(fifteenth)
    (whole, both) = (contents(log), contents(checkpoints))
    (left, checkpointed) = each<(List<u8>, Int)>(
      (both, second),
      (concat([both[checkpoint_bytes..]]), second),
      (concat([both[..2 * checkpoint_bytes - 1]]), first),
      (concat([both[..checkpoint_bytes], List.filled(checkpoint_bytes, u8(0))]), first),
    )

    for entries in [1, 5, 6, 11, 12, 14, 15] {
      for bad_bytes in [0, 9, entry_bytes] {
        cut = concat([whole[..entries * entry_bytes], List.filled(bad_bytes, u8(0))])
        lost = if entries < checkpointed { lost_end(entries, checkpointed) } else { "" }
        stderr = if bad_bytes > 0 { lost + torn } else { lost }
        checked = run_on(cut, left, "check")
        if entries < checkpointed {
          expect checked == CommandResult { exit_code: 4, stderr: lost }
        } else {
          expect checked.exit_code == 0 and checked.stderr == stderr
        }

        for command in ["balls", "history"] {
          expect run_on(cut, left, command) == run_on(cut, [], command)
        }

        for command in ["score", "ball 4", "amend 1 2", "insert 2 3", "remove 1"] {
          stdout = run_on(cut, [], command).stdout
          expect run_on(cut, left, command) == CommandResult { stdout, stderr }
          if command != "score" { expect scorer("check").starts_with("ok: ") }
        }
      }
    }
  })
}

test "a failed read of the checkpoints during a ball doesn't hide a lost end" {
  with_singles(18, () => {
    cut_log_to(8)
    outcome =
      simulate(replay: "error(Disk.read_at, 4, failed(other))", () => run_command("game ball 1"))
    expect outcome.exit_code == 0 and outcome.stdout == "saved ball 9: 9/0 in 1.3 overs (9 balls)\n"
    expect outcome.stderr.starts_with("scorer: the checkpoints couldn't be read")
    expect run_command("game check") == CommandResult { exit_code: 4, stderr: lost_end(9, 18) }
  })
}

test "whatever befalls a ball or a correction, a lost end is reported by it or by the next check" {
  command = each("ball 4", "amend 1 4", "insert 7 4", "remove 7")
  with_singles(12, () => {
    cut_log_to(8)
    outcome = simulate(() => run_command("game {command}"))
    power_loss()  // This settles whether an entry that was never acknowledged is there.
    if not outcome.stderr.contains(lost_end(8, 12)) {
      is_saved = run_command("game score").stdout != "8/0 in 1.2 overs (8 balls)\n"
      entries = if is_saved { 9 } else { 8 }
      expect run_command("game check")
        == CommandResult { exit_code: 4, stderr: lost_end(entries, 12) }
    }
  })
}

test "an amendment that's damaged at the end of the log doesn't go without a word" {
  with_singles(8, () => {
    checked = scorer("check")
    _ = scorer("amend 7 6")
    damage_entry(9)
    expect run_command("game check") == CommandResult { stdout: checked, stderr: torn }
    expect run_command("game ball 4")
      == CommandResult { stdout: "saved ball 9: 12/0 in 1.3 overs (9 balls)\n", stderr: torn }
    expect scorer("check").starts_with("ok: 12/0")
  })
}

test "however the last entry is bad, each command that succeeds adds just the warning" {
  with_singles(8, () => {
    good = contents(log)
    _ = scorer("amend 7 6")
    (saved, at) = (contents(checkpoints), good.size + each(0..entry_bytes))
    var bad = with_bit_flipped(contents(log), at)
    if each(false, true) { bad.truncate(at + 1) }

    for command in [
      "score", "over 1", "balls", "history", "check", "ball 4", "amend 1 2", "insert 8 3",
      "remove 1", "start", "over 2", "remove 9",
    ] {
      usual = run_on(good, saved, command)
      stderr = if usual.exit_code == 0 { usual.stderr + torn } else { usual.stderr }
      expect run_on(bad, saved, command) == CommandResult { ..usual, stderr }
    }
  })
}

test "a bad last entry is a lost end just if a checkpoint was made from it" {
  with_varied_over(() => {
    whole = contents(log)
    write_file(log, concat([whole, [7, 0, 0, 0, 0, 0, 0, 0, 4]]))
    stdout = """
      ok: 374/3 in 1.0 overs (6 balls), with 0 amendments
      reopening replays 0 balls from the checkpoint after over 1

      """

    expect run_command("game check") == CommandResult { stdout, stderr: torn }

    write_file(log, whole)
    damage_entry(6)
    expect run_command("game check") == CommandResult { exit_code: 4, stderr: lost_end(5, 6) }
  })
}
