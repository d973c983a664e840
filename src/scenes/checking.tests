// What `check` says of the checkpoints, and which bad news it gives first.
import server/scenarios { CommandResult, main_host, remove_file, run_command, write_file }
import ../main {
  checkpoints, contents, cut_log_to, damage_entry, failure, forge_runs, log, lost_end, scorer, torn,
  with_extras, with_singles,
}
import ../records { checkpoint_bytes, entry_bytes }

with scenarios

test "check says where reopening starts" {
  with_singles(14, () => {
    stale = contents(checkpoints)
    _ = scorer("amend 8 5 --wide")
    score = "ok: 18/0 in 2.1 overs (14 balls), with 1 amendment\nreopening replays"
    expect scorer("check") == "{score} 1 ball from the checkpoint after over 2\n"
    write_file(checkpoints, stale)
    expect scorer("check") == "{score} 8 balls from the checkpoint after over 1\n"
    remove_file(checkpoints)
    expect scorer("check") == "{score} 14 balls from the start\n"
  })
}

test "check finds a checkpoint that has good checksums and the wrong totals" {
  with_singles(6, () => {
    forge_runs(over: 1, runs: 7)
    expect run_command("game check")
      == failure(4, "the checkpoint after over 1 doesn't agree with the log")
  })
}

test "check finds a wrong checkpoint before the last, unless it's stale" {
  with_singles(20, () => {
    forge_runs(over: 1, runs: 99)
    forged = copy contents(checkpoints)[..checkpoint_bytes]
    expect run_command("game check")
      == failure(4, "the checkpoint after over 1 doesn't agree with the log")

    _ = scorer("amend 6 29")
    write_file(checkpoints, concat([forged, contents(checkpoints)[checkpoint_bytes..]]))
    expect scorer("check") == """
      ok: 48/0 in 3.2 overs (20 balls), with 1 amendment
      reopening replays 2 balls from the checkpoint after over 3

      """
  })
}

test "check gives only the worst news" {
  with_extras(() => {
    write_file(log, concat([contents(log), contents(log).last_items(entry_bytes)]))
    stdout = """
      ok: 44/3 in 1.5 overs (16 balls), with 0 amendments
      reopening replays 7 balls from the checkpoint after over 1

      """

    expect run_command("game check") == CommandResult { stdout, stderr: torn }

    forge_runs(over: 1, runs: 94)
    expect run_command("game check")
      == failure(4, "the checkpoint after over 1 doesn't agree with the log")

    damage_entry(3)
    expect run_command("game check") == failure(4, "the log is damaged at entry 3")

    for entries in [8, 1] {
      cut_log_to(entries)
      expect run_command("game check")
        == CommandResult { exit_code: 4, stderr: lost_end(entries, 9) }
    }
  })
}

test "check names the first damaged entry, even if the log's end can't be found" {
  with_singles(14, () => {
    damage_entry(3)
    damage_entry(13, :checksum)
    expect run_command("game check") == failure(4, "the log is damaged at entry 3")
  })
}

test "check reports a damaged log even if the checkpoints can't be read" {
  with_singles(7, () => {
    damage_entry(1)
    main_host().edit_disk(disk => { disk.denied = [checkpoints] })
    expect run_command("game check") == failure(4, "the log is damaged at entry 1")
  })
}
