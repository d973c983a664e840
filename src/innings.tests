fn single(number: Size) -> Entry { Entry { number, change: :set(Ball { runs: 1 }) } }

test "the last amendment of a ball is the one that counts" {
  innings = replay([
    single(1),
    single(2),
    Entry { number: 1, change: :set(Ball { runs: 0, is_out: true }) },
    single(3),
    Entry { number: 1, change: :set(Ball { runs: 5, kind: :wide }) },
  ])
  expect innings.totals() == Totals { balls: 3, legal_balls: 2, runs: 7, wickets: 0 }
}

test "an entry is refused unless it's for an earlier ball or the next one" {
  number = each(0, 3)
  expect replay([single(1), single(number)]) fails Damage.out_of_order(_)
}

fn singles(count: Size) -> List<Entry> { List.filled_by(count, index => single(index + 1)) }

fn wide(number: Size) -> Entry {
  Entry { number, change: :set(Ball { runs: 5, kind: :wide }) }
}

fn resume_in(log: [Entry], checkpoint: Checkpoint) -> Innings {
  resume(checkpoint, log[checkpoint.replay_from..])
}

test "an amendment makes stale just the checkpoints that include its ball" {
  checkpoints = replay(singles(14)).new_checkpoints()
  expect checkpoints.map(checkpoint => checkpoint.totals.balls) == [6, 12]

  number = each(1..=14)
  log = singles(14) + [wide(number)]
  for checkpoint in checkpoints {
    if number <= checkpoint.totals.balls {
      expect resume_in(log, checkpoint) fails Stale { .. }
    } else {
      expect resume_in(log, checkpoint).totals()
        == Totals { balls: 14, legal_balls: 13, runs: 18, wickets: 0 }
    }
  }
}

test "a stale checkpoint that's also wrong isn't taken for damage to the log" {
  totals = Totals { balls: 5, legal_balls: 6, runs: 6, wickets: 0 }
  wrong = Checkpoint { totals, replay_from: 6, log_size: 6 }
  expect resume_in(singles(8) + [wide(1)], wrong) fails Stale { number: 1 }
}

test "a rebuilt checkpoint ends where the over now does, and includes the amendment" {
  log = singles(12) + [wide(3)]
  totals = Totals { balls: 7, legal_balls: 6, runs: 11, wickets: 0 }
  rebuilt = Checkpoint { totals, replay_from: 7, log_size: 13 }
  expect replay(log).new_checkpoints() == [rebuilt]
  expect resume_in(log, rebuilt).replayed_balls().size == 5
  expect resume_in(log, rebuilt).totals() == replay(log).totals()

  // Putting the ball back as it first was is an amendment like any other.
  expect resume_in(log + [single(3)], rebuilt) fails Stale { number: 3 }
}

test "a wide after the sixth legal ball belongs to the next over" {
  checkpoints = replay(singles(6) + [wide(7), wide(8)]).new_checkpoints()
  expect checkpoints.map(checkpoint => checkpoint.totals.balls) == [6]
}

fn insertion(number: Size, runs: u16) -> Entry { Entry { number, change: :insert(Ball { runs }) } }

fn runs_of(innings: Innings) -> List<u16> { innings.replayed_balls().map(ball => ball.runs) }

test "an inserted ball takes its number, and later entries go by the new numbers" {
  log = singles(2) + [insertion(1, 2), insertion(4, 3), insertion(3, 4), wide(2), single(6)]
  expect runs_of(replay(log)) == [2, 5, 4, 1, 3, 1]
  expect replay(log + [insertion(each(0, 8), 1)]) fails Damage.out_of_order(_)
}

test "an insertion makes stale just the checkpoints whose balls it moves" {
  [checkpoint] = replay(singles(8)).new_checkpoints() else panic("there's one over")
  expect resume_in(singles(8) + [insertion(6, 4)], checkpoint) fails Stale { number: 6 }
  expect runs_of(resume_in(singles(8) + [insertion(7, 4)], checkpoint)) == [4, 1, 1]
}

test "a checkpoint that includes an insertion finds the later balls under their old numbers" {
  log = singles(7) + [wide(6), insertion(2, 4), insertion(8, 3), single(10)]
  totals = Totals { balls: 6, legal_balls: 6, runs: 9, wickets: 0 }
  rebuilt = Checkpoint { totals, replay_from: 5, log_size: 11 }
  expect replay(log).new_checkpoints() == [rebuilt]
  expect runs_of(resume_in(log, rebuilt)) == [5, 3, 1, 1]
}

fn removal(number: Size) -> Entry { Entry { number, change: :remove } }

test "a removal moves the later balls down, and frees the last number for a new ball" {
  log = singles(2) + [wide(3), removal(1), single(3)]
  expect runs_of(replay(log)) == [1, 5, 1]
  expect history(log) == [:removed(1, Ball { runs: 1 })]
  expect replay(log + [removal(each(0, 4))]) fails Damage.out_of_order(_)
}

test "a removal makes stale just the checkpoints that include its ball" {
  [checkpoint] = replay(singles(7)).new_checkpoints() else panic("there's one over")
  expect resume_in(singles(7) + [removal(6)], checkpoint) fails Stale { number: 6 }
  expect runs_of(resume_in(singles(7) + [removal(7)], checkpoint)) == []
}

test "a checkpoint that includes a removal finds the later balls under their old numbers" {
  log = singles(8) + [wide(9), removal(1), removal(7), single(8)]
  totals = Totals { balls: 6, legal_balls: 6, runs: 6, wickets: 0 }
  rebuilt = Checkpoint { totals, replay_from: 7, log_size: 12 }
  expect replay(log).new_checkpoints() == [rebuilt]
  expect runs_of(resume_in(log, rebuilt)) == [5, 1]
}

// Makes a log in which each entry has a place. Each pick counts back from the end, where it's
// likely to meet the last over.
fn log_of(picks: [(u8, Change)]) -> List<Entry> {
  var log = singles(11)
  for (pick, change) in picks {
    places = replay(log).ball_count() + if change is :remove { 0 } else { 1 }
    if places > 0 {
      log.push(Entry { number: places - Int(pick) % places, change })
    }
  }

  log
}

test "any checkpoint is stale, or gives the balls and checkpoints of a full replay" (
  picks: List<(u8, Change)>,
) {
  log = log_of(picks)
  whole = replay(log)
  for size in 0..=log.size {
    for checkpoint in replay(log[..size]).new_checkpoints() {
      if log[size..].any(entry => entry.number <= checkpoint.totals.balls) {
        expect resume_in(log, checkpoint) fails Stale { .. }
      } else {
        resumed = resume_in(log, checkpoint)
        expect resumed.replayed_balls() == whole.replayed_balls()[checkpoint.totals.balls..]
        expect resumed.new_checkpoints() == whole.new_checkpoints()[checkpoint.totals.overs()..]
      }
    }
  }
}

test "the tally counts what the history lists" (picks: List<(u8, Change)>) {
  corrections = history(log_of(picks))
  expect count_corrections(log_of(picks)) == Tally {
    amendments: corrections.count(correction => correction is :amended(_, _, _)),
    insertions: corrections.count(correction => correction is :inserted(_, _)),
    removals: corrections.count(correction => correction is :removed(_, _)),
  }
}
