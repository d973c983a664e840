// An innings in memory, as it's rebuilt from a checkpoint and the entries of the log that follow
// it. Nothing here uses a file.
import ./scoring { Ball, Totals, is_score_of }

// Says what the ball with this number was, counting every delivery from 1. The first entry for a
// number records a new ball, and each later one amends it.
pub data Entry { number: Size, ball: Ball }

// What an entry did, other than record a new ball. The number is the one its ball had at the time.
pub type Correction = amended(number: Size, ball: Ball, was: Ball)

// The totals at the end of an over. With its defaults, it stands for the start of the innings.
//
// The two positions in the log are the same until a checkpoint is rebuilt. Then the entries between
// them are later balls, which have to be replayed, and amendments that it already includes.
pub data Checkpoint {
  totals: Totals = Totals {},
  replay_from: Size = 0,  // The log's size just after the over's last ball was first recorded.
  log_size: Size = 0,     // The log's size when the totals were worked out.
}

pub data NoSuchBall { number: Size }

// A ball that the checkpoint includes was amended after the checkpoint was made. `number` is the
// earliest such ball.
pub data Stale { number: Size }

// `replay_from` is kept in case an over turns out to end with this ball.
data Replayed { ball: Ball, replay_from: Size }

pub type Innings {
  pub readonly base: Totals,  // The totals of the checkpoint that it was resumed from.
  recent: List<Replayed>,     // The balls since then, as amended.
  log_size: Size,
}

// What a full replay means: the balls of a log, each as it was last amended.
pub spec fn balls_in(log: [Entry]) -> [Ball] {
  last = log.last() else return []
  balls = balls_in(log[..log.size - 1])
  if last.number == balls.size + 1 {
    balls + [last.ball]
  } else if 1 <= last.number <= balls.size {
    balls.with_item_at(last.number - 1, last.ball)
  } else {
    balls
  }
}

// Whether the entry can come next: it's for an earlier ball or the next one.
pub spec fn can_follow(entry: Entry, log: [Entry]) -> Bool {
  1 <= entry.number <= balls_in(log).size + 1
}

pub spec fn is_in_order(log: [Entry]) -> Bool {
  every at, entry in log { can_follow(entry, log[..at]) }
}

// The correction that the entry makes to these balls, if it makes one.
pub spec fn correction_to(balls: [Ball], entry: Entry) -> Correction? {
  was = try balls.get(entry.number - 1)
  some(:amended(entry.number, entry.ball, was))
}

// The corrections that went into `balls_in(log)`, oldest first.
pub spec fn corrections_in(log: [Entry]) -> [Correction] {
  last = log.last() else return []
  earlier = log[..log.size - 1]
  correction = correction_to(balls_in(earlier), last) else return corrections_in(earlier)
  corrections_in(earlier) + [correction]
}

// Whether the totals are those of the first balls of the log, however many they cover.
pub spec fn is_score_so_far(totals: Totals, log: [Entry]) -> Bool {
  totals.balls <= balls_in(log).size and is_score_of(totals, balls_in(log)[..totals.balls])
}

// Whether the checkpoint was right when it was made. It may have gone stale since.
pub spec fn was_made_from(checkpoint: Checkpoint, log: [Entry]) -> Bool {
  checkpoint.replay_from <= checkpoint.log_size <= log.size
    and balls_in(log[..checkpoint.replay_from]).size == checkpoint.totals.balls
    and is_score_so_far(checkpoint.totals, log[..checkpoint.log_size])
}

// Whether one of the checkpoint's balls has been amended since it was made.
pub spec fn is_stale_in(checkpoint: Checkpoint, log: [Entry]) -> Bool {
  any at in checkpoint.log_size..log.size { 1 <= log[at].number <= checkpoint.totals.balls }
}

// Whether the innings has the log's balls from its checkpoint on, and knows where each began.
spec fn has_recent_balls(innings: Innings, log: [Entry]) -> Bool {
  skipped = innings.base.balls
  innings.log_size == log.size
    and skipped + innings.recent.size == balls_in(log).size
    and every index, replayed in innings.recent {
      replayed.ball == balls_in(log)[skipped + index]
        and replayed.replay_from <= log.size
        and balls_in(log[..replayed.replay_from]).size == skipped + index + 1
    }
}

// Whether the innings stands for the whole of this log.
pub spec fn agrees_with(innings: Innings, log: [Entry]) -> Bool {
  has_recent_balls(innings, log) and is_score_so_far(innings.base, log)
}

// Rebuilds the innings from a checkpoint and the log's entries from its `replay_from` on.
//
// Whether the checkpoint is stale is decided by the log alone. So saving an amendment is all that
// it takes to invalidate checkpoints, and no crash can come between the two.
pub fn resume(checkpoint: Checkpoint, entries: [Entry]) -> Innings {
  claim if succeeds { result.base == checkpoint.totals }
  claim every log: List<Entry> {
    if succeeds and was_made_from(checkpoint, log) and entries == log[checkpoint.replay_from..] {
      agrees_with(result, log)
    }
  }

  // A checkpoint is never used after one of its balls is amended, and isn't stale otherwise.
  spec is_stale = any at, entry in entries {
    checkpoint.replay_from + at >= checkpoint.log_size
      and 1 <= entry.number <= checkpoint.totals.balls
  }

  claim if is_stale { fails } else { never fails Stale }
  claim every log: List<Entry> {
    if was_made_from(checkpoint, log) and entries == log[checkpoint.replay_from..] {
      if is_stale_in(checkpoint, log) { fails } else { never fails Stale }
    }
  }

  // Nothing else is refused in a log that's in order.
  claim every log: List<Entry> {
    if was_made_from(checkpoint, log)
        and entries == log[checkpoint.replay_from..]
        and is_in_order(log) {
      never fails NoSuchBall
    }
  }

  var innings = Innings { base: checkpoint.totals, recent: [], log_size: checkpoint.replay_from }
  for at, entry in entries {
    invariant innings.base == checkpoint.totals and innings.log_size == checkpoint.replay_from + at
    invariant every log: List<Entry> {
      if was_made_from(checkpoint, log) and entries == log[checkpoint.replay_from..] {
        has_recent_balls(innings, log[..innings.log_size])
          and is_score_so_far(innings.base, log[..max(innings.log_size, checkpoint.log_size)])
      }
    }

    if 1 <= entry.number <= checkpoint.totals.balls {
      if innings.log_size >= checkpoint.log_size {
        earliest = entries[at..].min_by(later => later.number) else panic("it has this entry")
        fail Stale { number: earliest.number }
      }

      innings.log_size += 1
    } else {
      innings.apply(entry)
    }
  }

  innings
}

// Rebuilds the innings from the whole log.
pub fn replay(entries: [Entry]) -> Innings {
  claim succeeds == is_in_order(entries)
  claim if succeeds { agrees_with(result, entries) and result.base == Totals {} }

  var innings = Innings { base: Totals {}, recent: [], log_size: 0 }
  for entry in entries { innings.apply(entry) }
  innings
}

// Replays the whole log, and lists its corrections.
pub fn history(entries: [Entry]) -> List<Correction> {
  claim succeeds == is_in_order(entries)
  claim if succeeds { result == corrections_in(entries) }

  var innings = replay([]), corrections = List<Correction>()
  for entry in entries {
    if innings.correction_by(entry) is some(correction) { corrections.push(correction) }
    innings.apply(entry)
  }

  corrections
}

pub fn Innings.ball_count(self) -> Size { @base.balls + @recent.size }

// The correction that `apply` would make with this entry, if it would make one.
pub fn Innings.correction_by(self, entry: Entry) -> Correction? {
  claim every log: List<Entry> {
    if agrees_with(self, log) and entry.number > @base.balls {
      result == correction_to(balls_in(log), entry)
    }
  }

  was = (try @recent.get(entry.number - @base.balls - 1)).ball
  some(:amended(entry.number, entry.ball, was))
}

// Applies the log's next entry, which has to be for a ball that comes after the checkpoint.
pub fn Innings.apply(edit self, entry: Entry) {
  claim succeeds == (@base.balls < entry.number <= @base.balls + old @recent.size + 1)
  claim @base == old @base
  claim if succeeds { @log_size == old @log_size + 1 } else { self == old self }
  claim every log: List<Entry> {
    if succeeds and has_recent_balls(old self, log) { has_recent_balls(self, log + [entry]) }
  }

  claim every log: List<Entry> {
    if succeeds and agrees_with(old self, log) { agrees_with(self, log + [entry]) }
  }

  index = entry.number - @base.balls - 1
  if not (0 <= index <= @recent.size) { fail NoSuchBall { number: entry.number } }

  @log_size += 1
  if index == @recent.size {
    @recent.push(Replayed { ball: entry.ball, replay_from: @log_size })
  } else {
    @recent[index].ball = entry.ball
  }
}

// The balls since the checkpoint, as amended.
pub fn Innings.replayed_balls(self) -> List<Ball> {
  claim every log: List<Entry> {
    if agrees_with(self, log) { result == balls_in(log)[@base.balls..] }
  }

  @recent.map(replayed => replayed.ball)
}

pub fn Innings.totals(self) -> Totals {
  claim every log: List<Entry> {
    if agrees_with(self, log) { is_score_of(result, balls_in(log)) }
  }

  var totals = @base
  for at, replayed in @recent {
    invariant totals.balls == @base.balls + at
    invariant every log: List<Entry> {
      if agrees_with(self, log) { is_score_so_far(totals, log) }
    }

    totals = totals.after(replayed.ball)
  }

  totals
}

// Makes a checkpoint for each over that has ended since the one that this was resumed from.
pub fn Innings.new_checkpoints(self) -> List<Checkpoint> {
  // No finished over is left out, and each checkpoint is right and isn't stale.
  claim every log: List<Entry> {
    if agrees_with(self, log) {
      @base.overs() + result.size == balls_in(log).count(ball => ball.kind is :legal) / 6
        and every checkpoint in result {
          was_made_from(checkpoint, log) and checkpoint.log_size == log.size
        }
    }
  }

  claim every index, checkpoint in result {
    checkpoint.totals.legal_balls == 6 * (@base.overs() + index + 1)
  }

  var checkpoints = List<Checkpoint>(), totals = @base
  for at, replayed in @recent {
    invariant totals.balls == @base.balls + at
    invariant @base.overs() + checkpoints.size == totals.overs()
    invariant every index, checkpoint in checkpoints {
      checkpoint.totals.legal_balls == 6 * (@base.overs() + index + 1)
    }

    invariant every log: List<Entry> {
      if agrees_with(self, log) {
        is_score_so_far(totals, log) and every checkpoint in checkpoints {
          was_made_from(checkpoint, log) and checkpoint.log_size == log.size
        }
      }
    }

    overs_before = totals.overs()
    totals = totals.after(replayed.ball)
    if totals.overs() > overs_before {
      checkpoints.push(Checkpoint {
        totals,
        replay_from: replayed.replay_from,
        log_size: @log_size,
      })
    }
  }

  checkpoints
}

// Whatever is added to the log, a checkpoint remains one that `resume` can be given.
pub proof fn checkpoint_outlasts_entries(checkpoint: Checkpoint, log: [Entry], added: [Entry]) {
  require was_made_from(checkpoint, log)

  claim was_made_from(checkpoint, log + added)
}

// An entry sets its own ball, and never loses or changes another.
pub proof fn entry_changes_only_its_ball(log: [Entry], entry: Entry) {
  require can_follow(entry, log)

  claim balls_in(log + [entry]).size == max(balls_in(log).size, entry.number)
  claim balls_in(log + [entry])[entry.number - 1] == entry.ball
  claim every index, ball in balls_in(log) {
    index == entry.number - 1 or balls_in(log + [entry])[index] == ball
  }
}
