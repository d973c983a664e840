// Kills, power cuts and disk errors in the middle of a command.
import server/scenarios { CommandResult, check_all_or_nothing, power_loss, run_command, write_file }
import ../main { checkpoints, contents, log, mark, scorer, torn, with_empty_disk, with_singles }
import ../records { entry_bytes }

with scenarios

// The checkpoints' bytes depend on when they were rebuilt, so they're judged by the score they
// give.
fn check_crashes(command: Str) {
  reads: List<Text> = ["game score", "game balls", "game history"]
  check_all_or_nothing(command, reads: reads, ignored_files: [checkpoints])
}

test "starting an innings happens completely or not at all" {
  with_empty_disk(() => { check_all_or_nothing("game start", reads: ["game score"]) })
}

test "a ball is saved completely or not at all" {
  // The sixth ball creates the file of checkpoints, and the twelfth adds to it.
  with_singles(each(0, 2, 5, 11), () => check_crashes("game ball 4"))
}

test "an amendment is saved completely or not at all" {
  // These change a checkpoint's runs, move the ends of overs, and leave an over unfinished.
  (count, amendment) =
    each((2, "1 5 --wide"), (7, "6 4"), (13, "1 5 --wide"), (12, "8 2 --no-ball"))
  with_singles(count, () => check_crashes("game amend {amendment}"))
}

test "an insertion is saved completely or not at all" {
  // These move the end of an over, and finish one.
  (count, insertion) = each((7, "1 4"), (11, "8 4"))
  with_singles(count, () => check_crashes("game insert {insertion}"))
}

test "a removal is saved completely or not at all" {
  // These move the end of an over, and leave one unfinished.
  (count, number) = each((7, 1), (12, 8))
  with_singles(count, () => check_crashes("game remove {number}"))
}

test "a ball is saved completely or not at all over a torn entry and stale checkpoints" {
  with_singles(12, () => {
    stale = contents(checkpoints)
    _ = scorer("amend 8 5 --wide")
    write_file(checkpoints, stale)
    write_file(log, concat([contents(log), "torn"]))
    expect run_command("game score")
      == CommandResult { stdout: "16/0 in 1.5 overs (12 balls)\n", stderr: torn }
    check_crashes("game ball 4")
  })
}

test "a ball is saved completely or not at all when the log has to be copied first" {
  with_singles(2, () => {
    write_file(mark, "")
    check_crashes("game ball 4")
  })
}

test "whatever fails during a run of commands, none that was acknowledged is lost" {
  commands = ["ball 10", "amend 2 101 --wide", "ball 1000"]
  added_runs = [10, 100, 1000]
  with_singles(5, () => {
    codes = simulate(() => commands.map(command => run_command("game {command}").exit_code))
    power_loss()

    // Each command has a digit of the total to itself, which shows whether it took effect.
    score = run_command("game score")
    runs = score.stdout.cut('/').0.to_int() else panic("a score begins with the runs")
    took_effect = added_runs.map(added => runs / added % 10 == 1)
    for index, code in codes { expect took_effect[index] or code != 0 }

    var expected = 5, balls = 5, legal_balls = 5
    for index, added in added_runs {
      if not took_effect[index] { continue }
      expected += added
      if index == 1 {
        legal_balls -= 1
      } else {
        (balls, legal_balls) = (balls + 1, legal_balls + 1)
      }
    }

    stdout = "{expected}/0 in {legal_balls / 6}.{legal_balls % 6} overs ({balls} balls)\n"
    is_torn = contents(log).size > (5 + took_effect.count(is_saved => is_saved)) * entry_bytes
    expect score == CommandResult { stdout, stderr: if is_torn { torn } else { "" } }
  })
}

test "a ball that's saved after a failed sync survives a power cut" {
  // The first ball's sync fails, and so does the cut that would have taken it back.
  faults = "error(Disk.sync_yielding, 3, failed(other)), "
    + "error(Disk.truncate_and_reopen, 1, failed(other))"
  with_singles(0, () => {
    simulate(replay: faults, () => {
      expect run_command("game ball 4").exit_code == 3
      expect scorer("ball 6") == "saved ball 2: 10/0 in 0.2 overs (2 balls)\n"
    })

    power_loss()
    expect scorer("score") == "10/0 in 0.2 overs (2 balls)\n"
  })
}
