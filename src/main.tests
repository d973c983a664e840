// These tests run the real main on a simulated machine, with the innings in the folder "game".
import server/scenarios {
  CommandResult, check_all_or_nothing, check_concurrent, run_command, start_command,
}

with scenarios

// Runs a command that has to succeed, and returns what it printed.
fn scorer(command: Str) -> Text {
  outcome = run_command("game {command}")
  expect outcome.exit_code == 0 and outcome.stderr == ""
  outcome.stdout
}

fn failure(exit_code: Int, message: Str) -> CommandResult {
  CommandResult { exit_code, stderr: "scorer: {message}\n" }
}

// Runs the scene on an innings that has this many legal balls, of one run each.
fn with_singles(count: Int, scene: fn()) {
  scenarios.run(main, autostart: false, () => {
    expect scorer("start") == "started a new innings\n"
    for _ in 0..count { _ = scorer("ball 1") }
    scene()
  })
}

test "each ball is acknowledged with its number and the score" {
  with_singles(0, () => {
    expect scorer("score") == "0/0 in 0.0 overs (0 balls)\n"
    expect scorer("ball 4") == "saved ball 1: 4/0 in 0.1 overs (1 ball)\n"
    expect scorer("ball 1 --wide") == "saved ball 2: 5/0 in 0.1 overs (2 balls)\n"
    expect scorer("ball 2 --no-ball --out") == "saved ball 3: 7/1 in 0.1 overs (3 balls)\n"
    expect scorer("ball 0 --out") == "saved ball 4: 7/2 in 0.2 overs (4 balls)\n"
    expect scorer("score") == "7/2 in 0.2 overs (4 balls)\n"
  })
}

test "an innings has to be started, and only once" {
  with_singles(1, () => {
    expect run_command("game start") == failure(1, "there's already an innings there")
    expect scorer("score") == "1/0 in 0.1 overs (1 ball)\n"
    for command in ["gmae score", "gmae ball 1", ". ball 1"] {
      expect run_command(command) == failure(1, "no innings has been started there")
    }
  })
}

test "a ball that makes no sense is refused" {
  with_singles(0, () => {
    for ball in ["", "-1", "four", "65536", "0 --wide", "0 --no-ball", "1 --wide --no-ball"] {
      expect run_command("game ball {ball}").exit_code == 2
    }

    expect scorer("ball 65535") == "saved ball 1: 65535/0 in 0.1 overs (1 ball)\n"
  })
}

test "a ball stays saved if its acknowledgment is lost" {
  with_singles(0, () => {
    process = start_command("game ball 4")
    process.close_output()
    expect process.wait_for_exit(1m) == 5
    expect scorer("score") == "4/0 in 0.1 overs (1 ball)\n"
  })
}

test "starting an innings happens completely or not at all" {
  scenarios.run(main, autostart: false, () => {
    check_all_or_nothing("game start", reads: ["game score"])
  })
}

test "a ball is saved completely or not at all" {
  with_singles(each(0, 2), () => check_all_or_nothing("game ball 4", reads: ["game score"]))
}

table Concurrent | arguments: Str {
  four           | "game ball 4"
  wide           | "game ball 1 --wide --out"
  score          | "game score"
}

test "two commands at once act as if one ran after the other" {
  (first, second) = (each(Concurrent.all), each(Concurrent.all))
  with_singles(5, () => check_concurrent(first.arguments, second.arguments, reads: ["game score"]))
}
