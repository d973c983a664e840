// An innings in memory, as it's rebuilt from a checkpoint and the entries of the log that follow
// it. Nothing here uses a file.
import ./scoring { Ball, Over, Totals, is_score_of }

part innings/meaning, innings/lemmas

pub type Change =
  | set(Ball)     // Records a new ball if it has the next number, and otherwise amends one.
  | insert(Ball)  // The ball that had the number, and all later ones, move up by one.
  | remove        // The later balls move down by one.

// `number` counts every delivery from 1, as the balls stood when the entry was logged.
pub data Entry { number: Size, change: Change }

// How many places it could have among `count` balls: one for each, and one more if it can add a
// ball. This and `count_after` are inline, which saves a few instructions on each entry of a
// replay.
inline fn Entry.places(self, count: Int) -> Int {
  if @change is :remove { count } else { count + 1 }
}

// The number of balls that it leaves in an innings of `count`, which it has to fit.
inline fn Entry.count_after(self, count: Int) -> Int {
  match @change {
    :set(_) => max(count, @number)
    :insert(_) => count + 1
    :remove => count - 1
  }
}

// What an entry did, other than record a new ball. The number is the one its ball had at the time.
pub type Correction =
  | amended(number: Size, ball: Ball, was: Ball)
  | inserted(number: Size, ball: Ball)
  | removed(number: Size, was: Ball)

// How many corrections there have been of each kind.
pub data Tally { amendments: Size = 0, insertions: Size = 0, removals: Size = 0 }

// The totals at the end of an over. With its defaults, it stands for the start of the innings.
//
// The two positions in the log are the same until a checkpoint is rebuilt. Then the entries between
// them are later balls, which have to be replayed, and corrections that it already includes.
pub data Checkpoint {
  totals: Totals = Totals {},
  replay_from: Size = 0,  // The balls after the over were all logged from here on.
  log_size: Size = 0,     // The log's size when the totals were worked out.
}

// Whether an entry with this number makes the checkpoint stale, if it's logged after that was made.
pub fn Checkpoint.is_made_stale_by(self, number: Int) -> Bool { 1 <= number <= @totals.balls }

// Why a log can't be replayed past one of its entries.
pub type Damage =
  | bad_entry(position: Size)   // It can't be read. `position` counts the log's entries from 0.
  | out_of_order(number: Size)  // It has this number, and the innings has no such place.

// There has been a correction among the checkpoint's balls since it was made. `number` is the
// lowest that such a correction had.
pub data Stale { number: Size }

// `replay_from` is kept in case an over turns out to end with this ball.
data Replayed { ball: Ball, replay_from: Size }

pub type Innings {
  pub readonly base: Totals,  // The totals of the checkpoint that it was resumed from.
  replay_from: Size,          // That checkpoint's.
  recent: Deque<Replayed>,    // The balls since then. A Deque is quick to change near either end.
  log_size: Size,
}

// How many balls came before the end of the checkpoint's over, before each of the entries from its
// `replay_from` on and after the last. The corrections that it includes have renumbered the later
// balls, so this works back from when it was made.
fn balls_covered(checkpoint: Checkpoint, entries: [Entry]) -> List<Size> {
  claim result.size == entries.size + 1
  claim every at in 0..=entries.size { is_covered_at(result, at, checkpoint, entries) }
  claim every log: List<Entry> {
    if was_made_from(checkpoint, log) and entries == log[checkpoint.replay_from..] {
      every at in 0..=entries.size { is_over_end_at(checkpoint, log, at, result[at]) }
    }
  }

  var count = checkpoint.totals.balls, covered = List.filled(entries.size + 1, count)
  for at, entry in reverse entries {
    invariant covered.size == entries.size + 1 and covered[at] == count

    invariant every log: List<Entry> {
      if was_made_from(checkpoint, log) and entries == log[checkpoint.replay_from..] {
        every later in at..=entries.size { is_over_end_at(checkpoint, log, later, covered[later]) }
      }
    }

    if checkpoint.replay_from + at < checkpoint.log_size and 1 <= entry.number <= count {
      match entry.change {
        :set(_) => {}
        :insert(_) => count -= 1
        :remove => count += 1
      }
    }

    covered[at] = count
  }

  covered
}

// Whether the checkpoint's over ended after `count` balls, `at` entries on from its `replay_from`.
spec fn is_over_end_at(checkpoint: Checkpoint, log: [Entry], at: Size, count: Int) -> Bool {
  size = min(checkpoint.replay_from + at, checkpoint.log_size)
  size <= log.size and was_end_at(log[..size], count, checkpoint.replay_from)
}

// Whether `covered[at]` follows from the next count, or is the checkpoint's own once that's made.
spec fn is_covered_at(covered: [Size], at: Int, checkpoint: Checkpoint, entries: [Entry]) -> Bool {
  if covered.size != entries.size + 1 or not (0 <= at <= entries.size) { return false }
  if at < entries.size and checkpoint.replay_from + at < checkpoint.log_size {
    covered[at] == count_without(entries[at], covered[at + 1])
  } else {
    covered[at] == checkpoint.totals.balls
  }
}

// The innings as far as the checkpoint, with none of the later balls.
fn Innings.new(checkpoint: Checkpoint) -> Innings {
  Innings {
    base: checkpoint.totals,
    replay_from: checkpoint.replay_from,
    recent: Deque(),
    log_size: checkpoint.replay_from,
  }
}

// Rebuilds the innings from a checkpoint and the log's entries from its `replay_from` on.
//
// Whether the checkpoint is stale is decided by the log alone. So saving a correction is all that
// it takes to invalidate checkpoints, and no crash can come between the two.
pub fn resume(checkpoint: Checkpoint, entries: [Entry]) -> Innings {
  claim if succeeds { result.base == checkpoint.totals }
  claim every log: List<Entry> {
    if succeeds and was_made_from(checkpoint, log) and entries == log[checkpoint.replay_from..] {
      agrees_with(result, log)
    }
  }

  // A checkpoint is never used after a correction among its balls, and isn't stale otherwise.
  spec is_stale = any at, entry in entries {
    checkpoint.replay_from + at >= checkpoint.log_size
      and 1 <= entry.number <= checkpoint.totals.balls
  }

  claim if is_stale { fails Stale } else { never fails Stale }
  claim every log: List<Entry> {
    if checkpoint.replay_from <= checkpoint.log_size <= log.size
        and entries == log[checkpoint.replay_from..] {
      if is_stale_in(checkpoint, log) { fails Stale } else { never fails Stale }
    }
  }

  // Nothing else is refused in a log that's in order.
  claim every log: List<Entry> {
    if was_made_from(checkpoint, log)
        and entries == log[checkpoint.replay_from..]
        and is_in_order(log) {
      never fails Damage
    }
  }

  // This comes first, so that nothing else in a stale checkpoint can matter.
  for at, entry in entries {
    is_later = checkpoint.replay_from + at >= checkpoint.log_size
    if is_later and checkpoint.is_made_stale_by(entry.number) {
      earliest = entries[at..].min_by(later => later.number) else panic("it has this entry")
      fail Stale { number: earliest.number }
    }
  }

  covered = balls_covered(checkpoint, entries)
  var innings = Innings(checkpoint)
  for at, entry in entries {
    invariant innings.base == checkpoint.totals and innings.log_size == checkpoint.replay_from + at
    invariant every log: List<Entry> {
      if was_made_from(checkpoint, log) and entries == log[checkpoint.replay_from..] {
        has_recent_balls(innings, covered[at], log[..innings.log_size])
          and is_score_so_far(innings.base, log[..max(innings.log_size, checkpoint.log_size)])
      }
    }

    if 1 <= entry.number <= covered[at + 1] {
      innings.log_size += 1  // The checkpoint already includes it.
    } else {
      innings.apply_after(covered[at], entry)
    }
  }

  innings
}

// `since` is the entries that were logged after it was made. Unlike `resume`, this replays nothing.
pub fn Checkpoint.totals_unless_stale(self, since: [Entry]) -> Totals? {
  claim every log: List<Entry> {
    if @log_size <= log.size and since == log[@log_size..] {
      (result is none) == is_stale_in(self, log)
        and if was_made_from(self, log) and result is some(totals) {
          is_score_after_over(totals, @totals.overs(), log)
        }
    }
  }

  prove every log: List<Entry> {
    if was_made_from(self, log) and not is_stale_in(self, log) {
      is_score_after_over(@totals, @totals.overs(), log)
    }
  } by {
    fresh_checkpoint_is_right(self, log)
  }

  if since.any(entry => @is_made_stale_by(entry.number)) { none } else { @totals }
}

// Whether it says the same as the one that a full replay made for its over, whenever it was made.
pub fn Checkpoint.matches_replay(self, replayed: [Checkpoint]) -> Bool {
  other = replayed.get(@totals.overs() - 1) else return false
  @totals == other.totals and @replay_from == other.replay_from
}

spec fn is_lowest_from(number: Int, from: Int, log: [Entry]) -> Bool {
  (every at in from..log.size { number <= log[at].number })
    and any at in from..log.size { number == log[at].number }
}

// For each position in the log, the lowest number of any entry from there on. With this, it takes
// one pass over the log to tell which of any number of checkpoints are stale.
pub fn lowest_numbers(log: [Entry]) -> List<Size> {
  claim result.size == log.size and every at, number in result { is_lowest_from(number, at, log) }

  var lowest = log.map(entry => entry.number)
  for at in reverse 1..lowest.size {
    invariant lowest.size == log.size and every index, number in lowest {
      if index >= at - 1 { is_lowest_from(number, index, log) } else { number == log[index].number }
    }

    lowest[at - 1] = min(lowest[at - 1], lowest[at])
  }

  lowest
}

// Finds the first entry that `replay` would refuse.
pub fn find_out_of_order(entries: [Entry]) -> Size? {
  claim if result is some(at) {
    at < entries.size and is_in_order(entries[..at]) and not can_follow(entries[at], entries[..at])
  } else {
    is_in_order(entries)
  }

  var balls = 0
  for at, entry in entries {
    invariant is_in_order(entries[..at]) and balls == balls_in(entries[..at]).size

    if not (1 <= entry.number <= entry.places(balls)) { return at }
    balls = entry.count_after(balls)
  }

  none
}

// Rebuilds the innings from the whole log.
pub fn replay(entries: [Entry]) -> Innings {
  claim succeeds == is_in_order(entries)
  claim if succeeds { agrees_with(result, entries) and result.base == Totals {} }

  var innings = Innings(Checkpoint {})
  for entry in entries { innings.apply(entry) }
  innings
}

// Replays the whole log, and lists its corrections.
pub fn history(entries: [Entry]) -> List<Correction> {
  claim succeeds == is_in_order(entries)
  claim if succeeds { result == corrections_in(entries) }

  var innings = Innings(Checkpoint {}), corrections = List<Correction>()
  for at, entry in entries {
    invariant agrees_with(innings, entries[..at]) and innings.base == Totals {}

    if innings.correction_by(entry) is some(correction) { corrections.push(correction) }
    innings.apply(entry)
  }

  corrections
}

// Counts what `history` would list, without replaying the balls.
pub fn count_corrections(entries: [Entry]) -> Tally {
  claim if is_in_order(entries) { is_tally_of(result, corrections_in(entries)) }

  var tally = Tally {}, balls = 0
  for at, entry in entries {
    invariant if is_in_order(entries) {
      balls == balls_in(entries[..at]).size and is_tally_of(tally, corrections_in(entries[..at]))
    }

    match entry.change {
      :set(_) => if entry.number <= balls { tally.amendments += 1 }
      :insert(_) => tally.insertions += 1
      :remove => tally.removals += 1
    }

    balls = entry.count_after(balls)
  }

  tally
}

pub fn Innings.ball_count(self) -> Size { @base.balls + @recent.size }

// The correction that `apply` would make with this entry, if it would make one.
pub fn Innings.correction_by(self, entry: Entry) -> Correction? {
  claim every log: List<Entry> {
    if agrees_with(self, log) and entry.number > @base.balls {
      result == correction_to(balls_in(log), entry)
    }
  }

  was = @recent.get(entry.number - @base.balls - 1)?.ball
  match entry.change {
    :set(ball) => some(:amended(entry.number, ball, try was))
    :insert(ball) => some(:inserted(entry.number, ball))
    :remove => some(:removed(entry.number, try was))
  }
}

// Applies the log's next entry, which has to be for a ball that comes after the checkpoint.
pub fn Innings.apply(edit self, entry: Entry) {
  claim succeeds
    == (@base.balls < entry.number and has_place(entry, @base.balls + old @recent.size))
  claim @base == old @base
  claim if succeeds { @log_size == old @log_size + 1 } else { self == old self }
  claim every log: List<Entry> {
    if succeeds and agrees_with(old self, log) { agrees_with(self, log + [entry]) }
  }

  @apply_after(@base.balls, entry)
}

// The same, for an entry from a time when `skipped` balls came before the recent ones.
fn Innings.apply_after(edit self, skipped: Size, entry: Entry) {
  claim succeeds == (skipped < entry.number and has_place(entry, skipped + old @recent.size))
  claim @base == old @base and @replay_from == old @replay_from
  claim if succeeds { @log_size == old @log_size + 1 } else { self == old self }
  claim every log: List<Entry> {
    if succeeds and has_recent_balls(old self, skipped, log) {
      has_recent_balls(self, skipped, log + [entry])
    }
  }

  index = entry.number - skipped - 1
  if not (0 <= index < entry.places(@recent.size)) { fail Damage.out_of_order(entry.number) }

  @log_size += 1
  match entry.change {
    :set(ball) | :insert(ball) if index == @recent.size =>
      @recent.push_back(Replayed { ball, replay_from: @log_size })
    :set(ball) => @recent[index].ball = ball
    :insert(ball) => {
      // The balls after it are those that came after the ball before it.
      replay_from = if index == 0 { @replay_from } else { @recent[index - 1].replay_from }
      @recent.insert(index, Replayed { ball, replay_from })
    }
    :remove => @recent.remove(index)
  }
}

// The balls since the checkpoint, as they now stand.
pub fn Innings.replayed_balls(self) -> List<Ball> {
  claim every log: List<Entry> {
    if agrees_with(self, log) { result == balls_in(log)[@base.balls..] }
  }

  @recent.map(replayed => replayed.ball)
}

pub fn Innings.totals(self) -> Totals {
  claim every log: List<Entry> {
    if agrees_with(self, log) { is_score_of(result, balls_in(log)) }
  }

  var totals = @base
  for at, replayed in @recent {
    invariant totals.balls == @base.balls + at
    invariant every log: List<Entry> {
      if agrees_with(self, log) { is_score_so_far(totals, log) }
    }

    totals = totals.after(replayed.ball)
  }

  totals
}

// Makes a checkpoint for each over that has ended since the one that this was resumed from.
pub fn Innings.new_checkpoints(self) -> List<Checkpoint> {
  // No finished over is left out, and each checkpoint is right and isn't stale.
  claim every log: List<Entry> {
    if agrees_with(self, log) {
      @base.overs() + result.size == balls_in(log).count(ball => ball.kind is :legal) / 6
        and every checkpoint in result {
          was_made_from(checkpoint, log) and checkpoint.log_size == log.size
        }
    }
  }

  claim every index, checkpoint in result {
    checkpoint.totals.legal_balls == 6 * (@base.overs() + index + 1)
  }

  var checkpoints = List<Checkpoint>(), totals = @base
  for at, replayed in @recent {
    invariant totals.balls == @base.balls + at
    invariant @base.overs() + checkpoints.size == totals.overs()
    invariant every index, checkpoint in checkpoints {
      checkpoint.totals.legal_balls == 6 * (@base.overs() + index + 1)
    }

    invariant every log: List<Entry> {
      if agrees_with(self, log) {
        is_score_so_far(totals, log) and every checkpoint in checkpoints {
          was_made_from(checkpoint, log) and checkpoint.log_size == log.size
        }
      }
    }

    overs_before = totals.overs()
    totals = totals.after(replayed.ball)
    if totals.overs() > overs_before {
      checkpoints.push(Checkpoint {
        totals,
        replay_from: replayed.replay_from,
        log_size: @log_size,
      })
    }
  }

  checkpoints
}

// Returns none unless the over has ended since the checkpoint that this was resumed from.
pub fn Innings.over(self, number: Int) -> Over? {
  claim every log: List<Entry> {
    if agrees_with(self, log) and is_score_after_over(@base, @base.overs(), log) {
      if result is some(over) {
        is_over_in(over, number, log)
      } else {
        number <= @base.overs() or not is_finished_over(number, log)
      }
    }
  }

  if number <= @base.overs() { return none }
  checkpoints = @new_checkpoints()
  index = number - @base.overs() - 1
  end = (try checkpoints.get(index)).totals
  Over { start: if index == 0 { @base } else { checkpoints[index - 1].totals }, end }
}
