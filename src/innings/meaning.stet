// What a log and its checkpoints mean, in the terms that the claims use. None of this runs, and it
// shares no code with the replay that it judges.
part of innings

// What a full replay means: the balls of a log, as they stand after its last entry.
pub spec fn balls_in(log: [Entry]) -> [Ball] {
  last = log.last() else return []
  balls_after(balls_in(log[..log.size - 1]), last)
}

spec fn balls_after(balls: [Ball], entry: Entry) -> [Ball] {
  if not has_place(entry, balls.size) { return balls }
  at = entry.number - 1
  match entry.change {
    :set(ball) => if at == balls.size { balls + [ball] } else { balls.with_item_at(at, ball) }
    :insert(ball) => balls[..at] + [ball] + balls[at..]
    :remove => balls[..at] + balls[at + 1..]
  }
}

// Whether the entry is for one of this many balls, or adds the next one.
spec fn has_place(entry: Entry, count: Int) -> Bool {
  1 <= entry.number <= count or (entry.number == count + 1 and entry.change is not :remove)
}

pub spec fn can_follow(entry: Entry, log: [Entry]) -> Bool { has_place(entry, balls_in(log).size) }

pub spec fn is_in_order(log: [Entry]) -> Bool {
  every at, entry in log { can_follow(entry, log[..at]) }
}

// The correction that the entry makes to these balls, if it makes one.
pub spec fn correction_to(balls: [Ball], entry: Entry) -> Correction? {
  match entry.change {
    :set(ball) => some(:amended(entry.number, ball, try balls.get(entry.number - 1)))
    :insert(ball) => some(:inserted(entry.number, ball))
    :remove => some(:removed(entry.number, try balls.get(entry.number - 1)))
  }
}

// The corrections that went into `balls_in(log)`, oldest first.
pub spec fn corrections_in(log: [Entry]) -> [Correction] {
  last = log.last() else return []
  earlier = log[..log.size - 1]
  correction = correction_to(balls_in(earlier), last) else return corrections_in(earlier)
  corrections_in(earlier) + [correction]
}

pub spec fn is_tally_of(tally: Tally, corrections: [Correction]) -> Bool {
  tally.amendments == corrections.count(correction => correction is :amended(_, _, _))
    and tally.insertions == corrections.count(correction => correction is :inserted(_, _))
    and tally.removals == corrections.count(correction => correction is :removed(_, _))
}

// Whether the totals are those of the first balls of the log, however many they cover.
pub spec fn is_score_so_far(totals: Totals, log: [Entry]) -> Bool {
  totals.balls <= balls_in(log).size and is_score_of(totals, balls_in(log)[..totals.balls])
}

// Whether the totals stop at this over's sixth legal ball, and so leave out any wide or no-ball
// after it. For over 0, they have no balls.
pub spec fn is_score_after_over(totals: Totals, over: Int, log: [Entry]) -> Bool {
  is_score_so_far(totals, log)
    and totals.legal_balls == 6 * over
    and (totals.balls == 0 or balls_in(log)[totals.balls - 1].kind is :legal)
}

pub spec fn is_finished_over(number: Int, log: [Entry]) -> Bool {
  1 <= number <= balls_in(log).count(ball => ball.kind is :legal) / 6
}

// Whether it's the log's over that has this number, as the balls now stand.
pub spec fn is_over_in(over: Over, number: Int, log: [Entry]) -> Bool {
  is_score_after_over(over.start, number - 1, log) and is_score_after_over(over.end, number, log)
}

// If `count` balls come before some place in the innings, how many did before this entry.
spec fn count_without(entry: Entry, count: Int) -> Int {
  if not (1 <= entry.number <= count) { return count }
  match entry.change {
    :set(_) => count
    :insert(_) => count - 1
    :remove => count + 1
  }
}

// Whether the log's last entry added the ball with this number, after all the others.
spec fn has_just_reached(log: [Entry], count: Int) -> Bool {
  last = log.last() else return false
  last.change is not :remove
    and last.number == count
    and count == balls_in(log[..log.size - 1]).size + 1
}

// Whether the place after the log's first `count` balls became the end of the innings when the log
// had `from` entries. If so, the later balls can be worked out from the later entries alone.
pub spec fn was_end_at(log: [Entry], count: Int, from: Int) -> Bool {
  claim if result { 0 <= from <= log.size }

  if log.is_empty() or has_just_reached(log, count) {
    return from == log.size and count == balls_in(log).size
  }

  was_end_at(log[..log.size - 1], count_without(log[log.size - 1], count), from)
}

// Whether the checkpoint was right when it was made. It may have gone stale since.
pub spec fn was_made_from(checkpoint: Checkpoint, log: [Entry]) -> Bool {
  checkpoint.replay_from <= checkpoint.log_size <= log.size
    and was_end_at(log[..checkpoint.log_size], checkpoint.totals.balls, checkpoint.replay_from)
    and is_score_after_over(
      checkpoint.totals,
      checkpoint.totals.overs(),
      log[..checkpoint.log_size],
    )
}

// Whether there has been a correction among the checkpoint's balls since it was made.
pub spec fn is_stale_in(checkpoint: Checkpoint, log: [Entry]) -> Bool {
  any at in checkpoint.log_size..log.size { 1 <= log[at].number <= checkpoint.totals.balls }
}

// Whether there's a right and fresh checkpoint for each of the log's overs after the first `kept`.
pub spec fn are_checkpoints_after(kept: Int, checkpoints: [Checkpoint], log: [Entry]) -> Bool {
  kept + checkpoints.size == balls_in(log).count(ball => ball.kind is :legal) / 6
    and every index, checkpoint in checkpoints {
      was_made_from(checkpoint, log)
        and checkpoint.log_size == log.size
        and checkpoint.totals.legal_balls == 6 * (kept + index + 1)
    }
}

// Whether the innings has the log's balls after the first `skipped`, and knows where to replay from
// after each.
spec fn has_recent_balls(innings: Innings, skipped: Int, log: [Entry]) -> Bool {
  innings.log_size == log.size
    and 0 <= skipped
    and skipped + innings.recent.size == balls_in(log).size
    and was_end_at(log, skipped, innings.replay_from)
    and every index in 0..innings.recent.size {
      innings.recent[index].ball == balls_in(log)[skipped + index]
        and was_end_at(log, skipped + index + 1, innings.recent[index].replay_from)
    }
}

// Whether the innings stands for the whole of this log.
pub spec fn agrees_with(innings: Innings, log: [Entry]) -> Bool {
  has_recent_balls(innings, innings.base.balls, log) and is_score_so_far(innings.base, log)
}
