fn single(number: Size) -> Entry { Entry { number, ball: Ball { runs: 1 } } }

test "the last amendment of a ball is the one that counts" {
  innings = replay([
    single(1),
    single(2),
    Entry { number: 1, ball: Ball { runs: 0, is_out: true } },
    single(3),
    Entry { number: 1, ball: Ball { runs: 5, kind: :wide } },
  ])
  expect innings.totals() == Totals { balls: 3, legal_balls: 2, runs: 7, wickets: 0 }
}

test "an entry is refused unless it's for an earlier ball or the next one" {
  number = each(0, 3)
  expect replay([single(1), single(number)]) fails NoSuchBall { .. }
}

fn singles(count: Size) -> List<Entry> { List.filled_by(count, index => single(index + 1)) }

fn wide(number: Size) -> Entry { Entry { number, ball: Ball { runs: 5, kind: :wide } } }

fn resume_in(log: [Entry], checkpoint: Checkpoint) -> Innings {
  resume(checkpoint, log[checkpoint.replay_from..])
}

test "an amendment makes stale just the checkpoints that include its ball" {
  checkpoints = replay(singles(14)).new_checkpoints()
  expect checkpoints.map(checkpoint => checkpoint.totals.balls) == [6, 12]

  number = each(1..=14)
  log = singles(14) + [wide(number)]
  for checkpoint in checkpoints {
    if number <= checkpoint.totals.balls {
      expect resume_in(log, checkpoint) fails Stale { .. }
    } else {
      expect resume_in(log, checkpoint).totals()
        == Totals { balls: 14, legal_balls: 13, runs: 18, wickets: 0 }
    }
  }
}

test "a rebuilt checkpoint ends where the over now does, and includes the amendment" {
  log = singles(12) + [wide(3)]
  totals = Totals { balls: 7, legal_balls: 6, runs: 11, wickets: 0 }
  rebuilt = Checkpoint { totals, replay_from: 7, log_size: 13 }
  expect replay(log).new_checkpoints() == [rebuilt]
  expect resume_in(log, rebuilt).replayed_balls().size == 5
  expect resume_in(log, rebuilt).totals() == replay(log).totals()

  // Putting the ball back as it first was is an amendment like any other.
  expect resume_in(log + [single(3)], rebuilt) fails Stale { number: 3 }
}

test "a wide after the sixth legal ball belongs to the next over" {
  checkpoints = replay(singles(6) + [wide(7), wide(8)]).new_checkpoints()
  expect checkpoints.map(checkpoint => checkpoint.totals.balls) == [6]
}
