fn single(number: Size) -> Entry { Entry { number, ball: Ball { runs: 1 } } }

test "the last amendment of a ball is the one that counts" {
  innings = replay([
    single(1),
    single(2),
    Entry { number: 1, ball: Ball { runs: 0, is_out: true } },
    single(3),
    Entry { number: 1, ball: Ball { runs: 5, kind: :wide } },
  ])
  expect innings.totals() == Totals { balls: 3, legal_balls: 2, runs: 7, wickets: 0 }
}

test "an entry is refused unless it's for an earlier ball or the next one" {
  number = each(0, 3)
  expect replay([single(1), single(number)]) fails NoSuchBall { .. }
}
