// Starting an innings, recording its balls and looking up its overs.
import server/scenarios { run_command, start_command, write_file }
import ../main {
  checkpoints, contents, failure, scorer, with_empty_disk, with_extras, with_singles,
}

with scenarios

test "an innings has to be started, and only once" {
  with_singles(1, () => {
    expect run_command("game start") == failure(1, "there's already an innings there")
    expect scorer("score") == "1/0 in 0.1 overs (1 ball)\n"
    for command in [
      "gmae score", "gmae history", "gmae ball 1", "gmae insert 1 1", "gmae remove 1", ". ball 1",
      "gmae over 1", "gmae over 0",
    ] {
      expect run_command(command) == failure(1, "no innings has been started there")
    }
  })
}

test "an innings isn't started where it would overwrite someone's file" {
  with_empty_disk(() => {
    write_file(checkpoints, "drinks at 15 overs")
    expect run_command("game start")
      == failure(1, "that folder has something called checkpoints, and an innings needs the name")
    expect run_command("game ball 1") == failure(1, "no innings has been started there")
    expect contents(checkpoints) == "drinks at 15 overs".bytes
  })
}

test "each ball is acknowledged with its number and the score" {
  with_singles(0, () => {
    expect scorer("score") == "0/0 in 0.0 overs (0 balls)\n"
    expect scorer("ball 4") == "saved ball 1: 4/0 in 0.1 overs (1 ball)\n"
    expect scorer("ball 1 --wide") == "saved ball 2: 5/0 in 0.1 overs (2 balls)\n"
    expect scorer("ball 2 --no-ball --out") == "saved ball 3: 7/1 in 0.1 overs (3 balls)\n"
    expect scorer("ball 0 --out") == "saved ball 4: 7/2 in 0.2 overs (4 balls)\n"
    expect scorer("score") == "7/2 in 0.2 overs (4 balls)\n"
  })
}

test "a ball that makes no sense is refused" {
  with_singles(0, () => {
    for ball in ["", "-1", "four", "65536", "0 --wide", "0 --no-ball", "1 --wide --no-ball"] {
      expect run_command("game ball {ball}").exit_code == 2
      expect run_command("game insert 1 {ball}").exit_code == 2
    }

    expect scorer("ball 65535") == "saved ball 1: 65535/0 in 0.1 overs (1 ball)\n"
  })
}

test "a ball can have the most runs, and an insertion at the very end counts as one" {
  with_singles(0, () => {
    expect scorer("ball 65535 --no-ball --out") == "saved ball 1: 65535/1 in 0.0 overs (1 ball)\n"
    refused = run_command("game ball 0 --wide")
    expect refused.exit_code == 2 and refused.stdout == ""
    expect refused.stderr.contains("a wide or a no-ball adds at least 1 run")

    expect scorer("insert 2 4") == "inserted ball 2: 65539/1 in 0.1 overs (2 balls)\n"
    expect run_command("game remove 3") == failure(1, "there's no ball 3 to remove")
    expect run_command("game start") == failure(1, "there's already an innings there")
    expect scorer("check") == """
      ok: 65539/1 in 0.1 overs (2 balls), with 0 amendments, 1 insertion and 0 removals
      reopening replays 2 balls from the start

      """
  })
}

test "a ball stays saved if its acknowledgment is lost" {
  with_singles(0, () => {
    process = start_command("game ball 4")
    process.close_output()
    expect process.wait_for_exit(1m) == 5
    expect scorer("score") == "4/0 in 0.1 overs (1 ball)\n"
  })
}

test "an over has its own wides and no-balls, and none after its sixth legal ball" {
  with_extras(() => {
    expect scorer("over 1") == "over 1 (balls 1 to 9): 36 runs and 3 wickets, score 36/3\n"
    expect run_command("game over 2") == failure(1, "there's no finished over 2")
    expect scorer("ball 0 --out") == "saved ball 17: 44/4 in 2.0 overs (17 balls)\n"
    expect scorer("ball 1 --wide") == "saved ball 18: 45/4 in 2.0 overs (18 balls)\n"
    expect scorer("over 2") == "over 2 (balls 10 to 17): 8 runs and 1 wicket, score 44/4\n"
  })
}

test "an over can have one run or none" {
  with_singles(1, () => {
    for _ in 0..11 { _ = scorer("ball 0") }
    expect scorer("over 1") == "over 1 (balls 1 to 6): 1 run and 0 wickets, score 1/0\n"
    expect scorer("over 2") == "over 2 (balls 7 to 12): 0 runs and 0 wickets, score 1/0\n"
  })
}

test "only a finished over can be looked up" {
  count = each(0, 6, 11)
  with_singles(count, () => {
    for number in [Int.min_value(), -1, 0, count / 6 + 1, Int.max_value()] {
      expect run_command("game over {number}") == failure(1, "there's no finished over {number}")
    }

    for wrong in ["", "1.3", "one", "1 2", "9223372036854775808"] {
      outcome = run_command("game over {wrong}")
      expect outcome.exit_code == 2 and outcome.stdout == ""
    }
  })
}
