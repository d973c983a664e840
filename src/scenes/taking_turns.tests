// Two commands at once.
import tasks
import server/scenarios { check_concurrent, run_command, write_file }
import ../main { cut_log_to, lost_end, mark, with_singles }

with scenarios

table Concurrent | arguments: Str {
  four           | "game ball 4"
  wide           | "game ball 1 --wide --out"
  amend          | "game amend 2 3 --no-ball"
  score          | "game score"
}

test "two commands at once act as if one ran after the other" {
  (first, second) = (each(Concurrent.all), each(Concurrent.all))
  with_singles(5, () => check_concurrent(first.arguments, second.arguments, reads: ["game score"]))
}

test "an insertion or a removal and another command at once act as if one ran after the other" {
  first = each("game insert 2 6", "game remove 5")
  second = each("ball 4", "amend 5 3 --no-ball", "insert 6 2", "remove 5", "score", "history")
  with_singles(5, () => {
    check_concurrent(first, "game {second}", reads: ["game score", "game history"])
  })
}

test "an over that's looked up during a change is as it was before, or as it is after" {
  change = each("amend 2 3 --wide", "insert 1 4", "remove 12")
  with_singles(12, () => check_concurrent("game over 2", "game {change}", reads: ["game score"]))
}

test "two commands at once on a lost end are both saved, and the loss is reported" {
  with_singles(18, () => {
    cut_log_to(11)
    (first, second) = simulate(
      only: [],
      () => tasks.all(() => run_command("game ball 4"), () => run_command("game amend 1 2")),
    )
    expect first.exit_code == 0 and second.exit_code == 0
    expect (first.stderr + second.stderr).contains(lost_end(11, 18))
    expect run_command("game over 2").stdout
      == "over 2 (balls 7 to 12): 9 runs and 0 wickets, score 16/0\n"
  })
}

test "two commands at once still take turns when the log has to be copied first" {
  second = each(Concurrent.wide, Concurrent.score)
  with_singles(2, () => {
    write_file(mark, "")
    check_concurrent(Concurrent.four.arguments, second.arguments, reads: ["game balls"])
  })
}
