// Amending, inserting and removing balls, and the history of that.
import codec
import server/scenarios { read_file_bytes, run_command, write_file }
import ../main { checkpoints, contents, failure, log, scorer, with_singles, with_varied_over }

with scenarios

fn write_hex(path: Str, rows: [Str]) {
  write_file(path, codec.from_hex(rows.join("")) else panic("the test has hex"))
}

test "an amendment replaces the whole ball, and can move the end of an over" {
  with_singles(7, () => {
    expect scorer("amend 2 2 --wide --out") == "amended ball 2: 8/1 in 1.0 overs (7 balls)\n"
    expect scorer("amend 7 5 --no-ball") == "amended ball 7: 12/1 in 0.5 overs (7 balls)\n"
    expect scorer("ball 0") == "saved ball 8: 12/1 in 1.0 overs (8 balls)\n"
    expect scorer("ball 6") == "saved ball 9: 18/1 in 1.1 overs (9 balls)\n"
    expect scorer("balls") == """
      ball 1 (0.1): 1 run
      ball 2 (0.2): 2 runs, wide, out
      ball 3 (0.2): 1 run
      ball 4 (0.3): 1 run
      ball 5 (0.4): 1 run
      ball 6 (0.5): 1 run
      ball 7 (0.6): 5 runs, no-ball
      ball 8 (0.6): 0 runs
      ball 9 (1.1): 6 runs

      """

    expect scorer("amend 2 0") == "amended ball 2: 16/0 in 1.2 overs (9 balls)\n"
  })
}

test "history lists each amendment with what the ball was, even one that changed nothing" {
  with_singles(7, () => {
    expect scorer("history") == ""
    for command in ["amend 4 0 --out", "ball 2", "amend 4 3 --no-ball", "amend 8 2"] {
      _ = scorer(command)
    }

    expect scorer("history") == """
      amended ball 4: 0 runs, out (was 1 run)
      amended ball 4: 3 runs, no-ball (was 0 runs, out)
      amended ball 8: 2 runs (was 2 runs)

      """
  })
}

test "only a ball that has been bowled can be amended" {
  with_singles(2, () => {
    for number in [Int.min_value(), -1, 0, 3, Int.max_value()] {
      expect run_command("game amend {number} 4") == failure(1, "there's no ball {number} to amend")
    }

    expect scorer("score") == "2/0 in 0.2 overs (2 balls)\n"
  })
}

test "an inserted ball moves the later ones up, and can be amended like any other" {
  with_singles(5, () => {
    expect scorer("insert 2 4") == "inserted ball 2: 9/0 in 1.0 overs (6 balls)\n"
    expect scorer("check") == """
      ok: 9/0 in 1.0 overs (6 balls), with 0 amendments, 1 insertion and 0 removals
      reopening replays 0 balls from the checkpoint after over 1

      """

    expect scorer("insert 7 0 --out") == "inserted ball 7: 9/1 in 1.1 overs (7 balls)\n"
    expect scorer("insert 1 2 --wide") == "inserted ball 1: 11/1 in 1.1 overs (8 balls)\n"
    expect scorer("amend 3 5 --no-ball") == "amended ball 3: 12/1 in 1.0 overs (8 balls)\n"
    expect scorer("ball 6") == "saved ball 9: 18/1 in 1.1 overs (9 balls)\n"
    expect scorer("balls") == """
      ball 1 (0.1): 2 runs, wide
      ball 2 (0.1): 1 run
      ball 3 (0.2): 5 runs, no-ball
      ball 4 (0.2): 1 run
      ball 5 (0.3): 1 run
      ball 6 (0.4): 1 run
      ball 7 (0.5): 1 run
      ball 8 (0.6): 0 runs, out
      ball 9 (1.1): 6 runs

      """

    expect scorer("history") == """
      inserted ball 2: 4 runs
      inserted ball 7: 0 runs, out
      inserted ball 1: 2 runs, wide
      amended ball 3: 5 runs, no-ball (was 4 runs)

      """
  })
}

test "a ball can be inserted only from 1 to one past the last" {
  count = each(0, 6)
  with_singles(count, () => {
    before = (contents(log), read_file_bytes(checkpoints))
    for number in [Int.min_value(), -1, 0, count + 2, Int.max_value()] {
      expect run_command("game insert {number} 4")
        == failure(1, "there's no place for a ball {number}")
    }

    expect (contents(log), read_file_bytes(checkpoints)) == before
    expect scorer("insert {count + 1} 4").starts_with("inserted ball {count + 1}: {count + 4}/0")
  })
}

test "a removal says what the ball was as last amended, and can leave an over unfinished" {
  with_singles(6, () => {
    _ = scorer("amend 6 2 --out")
    expect scorer("remove 6") == "removed ball 6 (2 runs, out): 5/0 in 0.5 overs (5 balls)\n"
    expect contents(checkpoints).is_empty()
    expect scorer("ball 3 --wide") == "saved ball 6: 8/0 in 0.5 overs (6 balls)\n"
    expect scorer("remove 1") == "removed ball 1 (1 run): 7/0 in 0.4 overs (5 balls)\n"
    expect scorer("balls").ends_with("ball 4 (0.4): 1 run\nball 5 (0.5): 3 runs, wide\n")
    expect scorer("check") == """
      ok: 7/0 in 0.4 overs (5 balls), with 1 amendment, 0 insertions and 2 removals
      reopening replays 5 balls from the start

      """
  })
}

test "removing the only ball leaves a started innings" {
  with_singles(1, () => {
    expect scorer("remove 1") == "removed ball 1 (1 run): 0/0 in 0.0 overs (0 balls)\n"
    expect scorer("balls") == "" and scorer("history") == "removed ball 1: 1 run\n"
    expect run_command("game remove 1") == failure(1, "there's no ball 1 to remove")
    expect run_command("game start") == failure(1, "there's already an innings there")
    expect scorer("ball 4") == "saved ball 1: 4/0 in 0.1 overs (1 ball)\n"
  })
}

test "only a ball that's there can be removed" {
  with_singles(6, () => {
    before = (contents(log), contents(checkpoints))
    for number in [Int.min_value(), -1, 0, 7, Int.max_value()] {
      expect run_command("game remove {number}") == failure(1, "there's no ball {number} to remove")
    }

    expect (contents(log), contents(checkpoints)) == before
  })
}

test "each command goes by the numbers as they now stand, and history by those at the time" {
  with_varied_over(() => {
    expect scorer("insert 3 1 --wide") == "inserted ball 3: 375/3 in 1.0 overs (7 balls)\n"
    expect scorer("amend 4 3") == "amended ball 4: 376/3 in 1.0 overs (7 balls)\n"
    expect scorer("remove 1") == "removed ball 1 (67 runs, out): 309/2 in 0.5 overs (6 balls)\n"
    expect run_command("game insert 8 4") == failure(1, "there's no place for a ball 8")
    expect scorer("balls") == """
      ball 1 (0.1): 66 runs
      ball 2 (0.2): 1 run, wide
      ball 3 (0.2): 3 runs
      ball 4 (0.3): 64 runs, out
      ball 5 (0.4): 66 runs, out
      ball 6 (0.5): 109 runs

      """

    expect scorer("history") == """
      inserted ball 3: 1 run, wide
      amended ball 4: 3 runs (was 2 runs)
      removed ball 1: 67 runs, out

      """

    expect scorer("check") == """
      ok: 309/2 in 0.5 overs (6 balls), with 1 amendment, 1 insertion and 1 removal
      reopening replays 6 balls from the start

      """
  })
}

test "an innings from before there were insertions opens as it is, and can be corrected" {
  // That release wrote these for balls of 1 to 7 runs, `amend 3 1 --wide`, `ball 8` and
  // `amend 8 0 --out`.
  with_singles(0, () => {
    write_hex(log, [
      "010000000000000001004c006ced0004020000000000000002004c00570e3efd",
      "030000000000000003004c00bbb52449040000000000000004004c0093535ab4",
      "050000000000000005004c009d2dc7c9060000000000000006004c00b3dd30dc",
      "070000000000000007004c00ed092d930300000000000000010057007172c1a5",
      "080000000000000008004c00e21c4ec4080000000000000000004c01222e0833",
    ])
    write_hex(checkpoints, [
      "070000000000000006000000000000001a000000000000000000000000000000",
      "070000000000000008000000000000007172c1a5450a5e81",
    ])
    expect scorer("check") == """
      ok: 26/1 in 1.1 overs (8 balls), with 2 amendments
      reopening replays 1 ball from the checkpoint after over 1

      """

    expect scorer("history") == """
      amended ball 3: 1 run, wide (was 3 runs)
      amended ball 8: 0 runs, out (was 8 runs)

      """

    expect scorer("insert 8 4") == "inserted ball 8: 30/1 in 1.2 overs (9 balls)\n"
    expect scorer("remove 9") == "removed ball 9 (0 runs, out): 30/0 in 1.1 overs (8 balls)\n"
    expect scorer("remove 3") == "removed ball 3 (1 run, wide): 29/0 in 1.1 overs (7 balls)\n"
  })
}
