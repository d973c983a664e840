// Files that can't be read or written, and checkpoints that are a link.
import file_details
import io
import system
import server/scenarios {
  main_host, read_file_bytes, remove_file, run_command, set_disk_fault, start_command, write_file,
}
import ../main {
  checkpoints, contents, log, lost_end, mark, scorer, with_singles, with_varied_over,
}
import ../records { entry_bytes }

with scenarios

// Runs a command that has to succeed with a warning about the checkpoints, and returns its output.
fn warned(command: Str) -> Text {
  outcome = run_command("game {command}")
  expect outcome.exit_code == 0 and outcome.stderr.contains("checkpoints")
  outcome.stdout
}

fn expect_file_error(command: Str, path: Str) {
  outcome = run_command("game {command}")
  expect outcome.exit_code == 3 and outcome.stdout == "" and outcome.stderr.contains(path)
}

type Obstacle =
  | empty_folder
  | pipe
  | link_to_itself
  | link_to_folder
  | link_to_backup
  | broken_link
  | no_permission

fn replace_checkpoints(obstacle: Obstacle) {
  write_file("game/backup", contents(checkpoints))
  remove_file(checkpoints)
  main_host().run_function(() => match obstacle {
    :empty_folder => io.make_folders("game/checkpoints")
    :pipe => file_details.make_pipe("game/checkpoints", 0x1a4)
    :link_to_itself => file_details.make_symlink("checkpoints", "game/checkpoints")
    :link_to_folder => file_details.make_symlink(".", "game/checkpoints")
    :link_to_backup => file_details.make_symlink("backup", "game/checkpoints")
    :broken_link => file_details.make_symlink("missing", "game/checkpoints")
    :no_permission => {
      io.save("game/checkpoints", [])
      file_details.chmod("game/checkpoints", 0)
    }
  })
}

// Between them, these leave the checkpoints alone, add to them, rebuild them and cut them short.
const commands_after_ten_balls: List<Text> = [
  "ball 4", "ball 4", "score", "over 2", "amend 1 2", "remove 12", "insert 12 3", "over 2", "balls",
  "history",
]

test "a log that can't be read is a file error" {
  with_singles(7, () => {
    main_host().edit_disk(disk => { disk.denied = [log] })
    for command in [
      "score", "balls", "history", "check", "ball 4", "amend 7 4", "insert 7 4", "remove 7",
      "over 1",
    ] {
      expect_file_error(command, log)
    }
  })
}

test "a ball isn't acknowledged if the disk is full" {
  with_singles(0, () => {
    set_disk_fault(:full)
    outcome = run_command("game ball 4")
    expect outcome.exit_code == 3 and outcome.stdout == ""
    set_disk_fault(:ok)
    expect scorer("score") == "0/0 in 0.0 overs (0 balls)\n"
  })
}

test "a ball is acknowledged if only its checkpoint can't be saved" {
  with_singles(5, () => {
    main_host().edit_disk(disk => { disk.free_bytes = entry_bytes })
    outcome = run_command("game ball 4")
    expect outcome.exit_code == 0 and outcome.stdout == "saved ball 6: 9/0 in 1.0 overs (6 balls)\n"
    expect outcome.stderr.starts_with("scorer: the ball is saved, but the checkpoints couldn't be")

    main_host().edit_disk(disk => { disk.free_bytes = 1 << 20 })
    _ = scorer("ball 1")
    expect scorer("check").ends_with("replays 1 ball from the checkpoint after over 1\n")
  })
}

test "a removal is acknowledged as one if only its checkpoint can't be saved" {
  with_singles(7, () => {
    remove_file(checkpoints)
    main_host().edit_disk(disk => { disk.free_bytes = entry_bytes })
    outcome = run_command("game remove 1")
    expect outcome.exit_code == 0 and outcome.stdout.starts_with("removed ball 1 (1 run): 6/0")
    expect outcome.stderr.starts_with("scorer: the removal is saved, but the checkpoints couldn't")
  })
}

test "a folder in the checkpoints' place doesn't stop the match" {
  with_varied_over(() => {
    remove_file(checkpoints)
    write_file("{checkpoints}/notes.txt", "mine\n")
    expect warned("amend 1 1 --wide") == "amended ball 1: 308/2 in 0.5 overs (6 balls)\n"
    expect warned("score") == "308/2 in 0.5 overs (6 balls)\n"
    expect warned("ball 4") == "saved ball 7: 312/2 in 1.0 overs (7 balls)\n"
    expect_file_error("check", checkpoints)
    expect contents("{checkpoints}/notes.txt") == "mine\n".bytes
  })
}

test "checkpoints that can't be read are a file error only for check" {
  with_singles(7, () => {
    before = contents(log)
    main_host().edit_disk(disk => { disk.denied = [checkpoints] })
    expect_file_error("check", checkpoints)
    expect warned("score") == "7/0 in 1.1 overs (7 balls)\n"
    expect contents(log) == before
    expect scorer("balls").ends_with("ball 7 (1.1): 1 run\n")
    expect warned("ball 4") == "saved ball 8: 11/0 in 1.2 overs (8 balls)\n"
    expect warned("amend 7 4") == "amended ball 7: 14/0 in 1.2 overs (8 balls)\n"
    expect scorer("history") == "amended ball 7: 4 runs (was 1 run)\n"
  })
}

test "whatever is in the checkpoints' place, scoring goes on with a warning" {
  with_singles(11, () => {
    replace_checkpoints(each(Obstacle.all))
    expect warned("score") == "11/0 in 1.5 overs (11 balls)\n"
    expect warned("over 1") == "over 1 (balls 1 to 6): 6 runs and 0 wickets, score 6/0\n"
    expect warned("ball 4") == "saved ball 12: 15/0 in 2.0 overs (12 balls)\n"
    expect warned("amend 1 2 --wide") == "amended ball 1: 16/0 in 1.5 overs (12 balls)\n"
    expect_file_error("check", checkpoints)
    main_host().run_function(() => io.remove("game/checkpoints"))
    expect scorer("check").starts_with("ok: 16/0 in 1.5 overs (12 balls), with 1 amendment\n")
  })
}

test "whatever is in the checkpoints' place, a ball can be inserted and removed" {
  with_singles(6, () => {
    replace_checkpoints(each(Obstacle.all))
    expect warned("insert 2 4") == "inserted ball 2: 10/0 in 1.1 overs (7 balls)\n"
    expect warned("remove 1") == "removed ball 1 (1 run): 9/0 in 1.0 overs (6 balls)\n"
    expect scorer("history") == "inserted ball 2: 4 runs\nremoved ball 1: 1 run\n"
  })
}

test "whichever file call fails, the checkpoints stop only check, and no loss passes in silence" {
  (command, stdout) = each(
    ("score", "8/0 in 1.2 overs (8 balls)\n"),
    ("ball 4", "saved ball 9: 12/0 in 1.3 overs (9 balls)\n"),
    ("amend 7 4", "amended ball 7: 11/0 in 1.2 overs (8 balls)\n"),
    ("insert 7 4", "inserted ball 7: 12/0 in 1.3 overs (9 balls)\n"),
    ("remove 7", "removed ball 7 (1 run): 7/0 in 1.1 overs (7 balls)\n"),
    ("over 1", "over 1 (balls 1 to 6): 6 runs and 0 wickets, score 6/0\n"),
    ("check", ""),
  )
  with_singles(12, () => {
    (cut, both) = (copy contents(log)[..8 * entry_bytes], contents(checkpoints))
    var calls = 0
    loop {
      remove_file(mark)
      write_file(log, cut)
      write_file(checkpoints, both)
      main_host().edit_disk(disk => { disk.failing_calls = [calls] })
      outcome = run_command("game {command}")
      unused = main_host().edit_disk(disk => replace(edit disk.failing_calls, []))

      is_reported = outcome.stderr.contains(lost_end(8, 12))
      if command == "check" {
        expect outcome.stdout == "" and outcome.exit_code == if is_reported { 4 } else { 3 }
      } else if outcome.exit_code == 0 {
        expect outcome.stdout == stdout
        expect is_reported or outcome.stderr.contains("the checkpoints couldn't be read")
      } else {
        expect outcome.exit_code == 3 and not outcome.stderr.contains("checkpoints")
      }

      if not unused.is_empty() { break }  // Every call has had its turn.
      calls += 1
    }
  })
}

test "a ball is acknowledged if the checkpoints are a link to the log" {
  with_singles(2, () => {
    before = contents(log)
    main_host().run_function(() => file_details.make_symlink("balls.log", "game/checkpoints"))
    process = start_command("game ball 4")
    expect process.wait_for_exit(1m) == 0
    expect process.stdout() == "saved ball 3: 6/0 in 0.3 overs (3 balls)\n"
    expect process.stderr().contains("the checkpoints couldn't be updated")
    expect contents(log).starts_with(before)
    expect_file_error("check", checkpoints)
    main_host().run_function(() => io.remove("game/checkpoints"))
    expect scorer("check").starts_with("ok: 6/0 in 0.3 overs (3 balls)")
  })
}

test "a ball doesn't harm another innings' log that the checkpoints are a link to" {
  is_symbolic = each(true, false)
  with_singles(3, () => {
    for command in ["start", "ball 4"] { expect run_command("game/sub {command}").exit_code == 0 }
    main_host().run_function(() => if is_symbolic {
      file_details.make_symlink("sub/balls.log", "game/checkpoints")
    } else {
      file_details.make_hard_link("game/sub/balls.log", "game/checkpoints")
    })

    outcome = run_command("game ball 1")
    expect run_command("game/sub score").stdout == "4/0 in 0.1 overs (1 ball)\n"
    expect outcome.exit_code == 0 and outcome.stdout == "saved ball 4: 4/0 in 0.4 overs (4 balls)\n"
    expect outcome.stderr.contains("the ball is saved, but the checkpoints couldn't be updated")
  })
}

test "checkpoints with a second hard link are read, and only a change to them brings a warning" {
  with_singles(10, () => {
    main_host().run_function(() => file_details.make_hard_link("game/checkpoints", "game/backup"))
    expect scorer("ball 1") == "saved ball 11: 11/0 in 1.5 overs (11 balls)\n"
    expect warned("ball 1") == "saved ball 12: 12/0 in 2.0 overs (12 balls)\n"
    expect scorer("check").ends_with("replays 6 balls from the checkpoint after over 1\n")

    main_host().run_function(() => io.remove("game/backup"))
    _ = scorer("ball 1")
    expect scorer("check").ends_with("replays 1 ball from the checkpoint after over 2\n")
  })
}

test "no command changes a file that the checkpoints are a link to, and scoring goes on" {
  (is_symbolic, name) = each(
    (each(true, false), each("sub/balls.log", "sub/checkpoints", "backup", "notes", "empty")),
    (true, "missing"),
  )
  with_singles(10, () => {
    for folder in ["plain", "game/sub"] {
      write_file("{folder}/balls.log", contents(log))
      write_file("{folder}/checkpoints", contents(checkpoints))
    }

    write_file("game/backup", contents(checkpoints))
    write_file("game/notes", "drinks at 15 overs")
    write_file("game/empty", "")
    remove_file(checkpoints)
    target = system.any_path("/here/game/{name}")
    main_host().run_function(() => if is_symbolic {
      file_details.make_symlink(target, "game/checkpoints")
    } else {
      file_details.make_hard_link(target, "game/checkpoints")
    })

    before = read_file_bytes("game/{name}")
    for command in commands_after_ten_balls {
      outcome = run_command("game {command}")
      expect read_file_bytes("game/{name}") == before
      expect outcome.exit_code == 0 and outcome.stdout == run_command("plain {command}").stdout
    }
  })
}
