// An innings in memory, as it's rebuilt from a checkpoint and the entries of the log that follow
// it. Nothing here uses a file.
import ./scoring { Ball, Over, Totals, is_score_of }

pub type Change =
  | set(Ball)     // Records a new ball if it has the next number, and otherwise amends one.
  | insert(Ball)  // The ball that had the number, and all later ones, move up by one.
  | remove        // The later balls move down by one.

// `number` counts every delivery from 1, as the balls stood when the entry was logged.
pub data Entry { number: Size, change: Change }

// What an entry did, other than record a new ball. The number is the one its ball had at the time.
pub type Correction =
  | amended(number: Size, ball: Ball, was: Ball)
  | inserted(number: Size, ball: Ball)
  | removed(number: Size, was: Ball)

// How many corrections there have been of each kind.
pub data Tally { amendments: Size = 0, insertions: Size = 0, removals: Size = 0 }

// The totals at the end of an over. With its defaults, it stands for the start of the innings.
//
// The two positions in the log are the same until a checkpoint is rebuilt. Then the entries between
// them are later balls, which have to be replayed, and corrections that it already includes.
pub data Checkpoint {
  totals: Totals = Totals {},
  replay_from: Size = 0,  // The balls after the over were all logged from here on.
  log_size: Size = 0,     // The log's size when the totals were worked out.
}

pub data NoSuchBall { number: Size }

// There has been a correction among the checkpoint's balls since it was made. `number` is the
// lowest that such a correction had.
pub data Stale { number: Size }

// `replay_from` is kept in case an over turns out to end with this ball.
data Replayed { ball: Ball, replay_from: Size }

pub type Innings {
  pub readonly base: Totals,  // The totals of the checkpoint that it was resumed from.
  replay_from: Size,          // That checkpoint's.
  recent: Deque<Replayed>,    // The balls since then. A Deque is quick to change near either end.
  log_size: Size,
}

// What a full replay means: the balls of a log, as they stand after its last entry.
pub spec fn balls_in(log: [Entry]) -> [Ball] {
  last = log.last() else return []
  balls_after(balls_in(log[..log.size - 1]), last)
}

spec fn balls_after(balls: [Ball], entry: Entry) -> [Ball] {
  if not has_place(entry, balls.size) { return balls }
  at = entry.number - 1
  match entry.change {
    :set(ball) => if at == balls.size { balls + [ball] } else { balls.with_item_at(at, ball) }
    :insert(ball) => balls[..at] + [ball] + balls[at..]
    :remove => balls[..at] + balls[at + 1..]
  }
}

// Whether the entry is for one of this many balls, or adds the next one.
spec fn has_place(entry: Entry, count: Int) -> Bool {
  1 <= entry.number <= count or (entry.number == count + 1 and entry.change is not :remove)
}

pub spec fn can_follow(entry: Entry, log: [Entry]) -> Bool { has_place(entry, balls_in(log).size) }

pub spec fn is_in_order(log: [Entry]) -> Bool {
  every at, entry in log { can_follow(entry, log[..at]) }
}

// The correction that the entry makes to these balls, if it makes one.
pub spec fn correction_to(balls: [Ball], entry: Entry) -> Correction? {
  match entry.change {
    :set(ball) => some(:amended(entry.number, ball, try balls.get(entry.number - 1)))
    :insert(ball) => some(:inserted(entry.number, ball))
    :remove => some(:removed(entry.number, try balls.get(entry.number - 1)))
  }
}

// The corrections that went into `balls_in(log)`, oldest first.
pub spec fn corrections_in(log: [Entry]) -> [Correction] {
  last = log.last() else return []
  earlier = log[..log.size - 1]
  correction = correction_to(balls_in(earlier), last) else return corrections_in(earlier)
  corrections_in(earlier) + [correction]
}

pub spec fn is_tally_of(tally: Tally, corrections: [Correction]) -> Bool {
  tally.amendments == corrections.count(correction => correction is :amended(_, _, _))
    and tally.insertions == corrections.count(correction => correction is :inserted(_, _))
    and tally.removals == corrections.count(correction => correction is :removed(_, _))
}

// Whether the totals are those of the first balls of the log, however many they cover.
pub spec fn is_score_so_far(totals: Totals, log: [Entry]) -> Bool {
  totals.balls <= balls_in(log).size and is_score_of(totals, balls_in(log)[..totals.balls])
}

// Whether the totals stop at this over's sixth legal ball, and so leave out any wide or no-ball
// after it. For over 0, they have no balls.
pub spec fn is_score_after_over(totals: Totals, over: Int, log: [Entry]) -> Bool {
  is_score_so_far(totals, log)
    and totals.legal_balls == 6 * over
    and (totals.balls == 0 or balls_in(log)[totals.balls - 1].kind is :legal)
}

pub spec fn is_finished_over(number: Int, log: [Entry]) -> Bool {
  1 <= number <= balls_in(log).count(ball => ball.kind is :legal) / 6
}

// Whether it's the log's over that has this number, as the balls now stand.
pub spec fn is_over_in(over: Over, number: Int, log: [Entry]) -> Bool {
  is_score_after_over(over.start, number - 1, log) and is_score_after_over(over.end, number, log)
}

// If `count` balls come before some place in the innings, how many did before this entry.
spec fn count_without(entry: Entry, count: Int) -> Int {
  if not (1 <= entry.number <= count) { return count }
  match entry.change {
    :set(_) => count
    :insert(_) => count - 1
    :remove => count + 1
  }
}

// Whether the log's last entry added the ball with this number, after all the others.
spec fn has_just_reached(log: [Entry], count: Int) -> Bool {
  last = log.last() else return false
  last.change is not :remove
    and last.number == count
    and count == balls_in(log[..log.size - 1]).size + 1
}

// Whether the place after the log's first `count` balls became the end of the innings when the log
// had `from` entries. If so, the later balls can be worked out from the later entries alone.
pub spec fn was_end_at(log: [Entry], count: Int, from: Int) -> Bool {
  claim if result { 0 <= from <= log.size }

  if log.is_empty() or has_just_reached(log, count) {
    return from == log.size and count == balls_in(log).size
  }

  was_end_at(log[..log.size - 1], count_without(log[log.size - 1], count), from)
}

// Whether the checkpoint was right when it was made. It may have gone stale since.
pub spec fn was_made_from(checkpoint: Checkpoint, log: [Entry]) -> Bool {
  checkpoint.replay_from <= checkpoint.log_size <= log.size
    and was_end_at(log[..checkpoint.log_size], checkpoint.totals.balls, checkpoint.replay_from)
    and is_score_after_over(
      checkpoint.totals,
      checkpoint.totals.overs(),
      log[..checkpoint.log_size],
    )
}

// Whether there has been a correction among the checkpoint's balls since it was made.
pub spec fn is_stale_in(checkpoint: Checkpoint, log: [Entry]) -> Bool {
  any at in checkpoint.log_size..log.size { 1 <= log[at].number <= checkpoint.totals.balls }
}

// Whether there's a right and fresh checkpoint for each of the log's overs after the first `kept`.
pub spec fn are_checkpoints_after(kept: Int, checkpoints: [Checkpoint], log: [Entry]) -> Bool {
  kept + checkpoints.size == balls_in(log).count(ball => ball.kind is :legal) / 6
    and every index, checkpoint in checkpoints {
      was_made_from(checkpoint, log)
        and checkpoint.log_size == log.size
        and checkpoint.totals.legal_balls == 6 * (kept + index + 1)
    }
}

// Whether the innings has the log's balls after the first `skipped`, and knows where to replay from
// after each.
spec fn has_recent_balls(innings: Innings, skipped: Int, log: [Entry]) -> Bool {
  innings.log_size == log.size
    and 0 <= skipped
    and skipped + innings.recent.size == balls_in(log).size
    and was_end_at(log, skipped, innings.replay_from)
    and every index in 0..innings.recent.size {
      innings.recent[index].ball == balls_in(log)[skipped + index]
        and was_end_at(log, skipped + index + 1, innings.recent[index].replay_from)
    }
}

// Whether the innings stands for the whole of this log.
pub spec fn agrees_with(innings: Innings, log: [Entry]) -> Bool {
  has_recent_balls(innings, innings.base.balls, log) and is_score_so_far(innings.base, log)
}

// How many balls came before the end of the checkpoint's over, before each of the entries from its
// `replay_from` on and after the last. The corrections that it includes have renumbered the later
// balls, so this works back from when it was made.
fn balls_covered(checkpoint: Checkpoint, entries: [Entry]) -> List<Size> {
  claim result.size == entries.size + 1
  claim every at in 0..=entries.size { is_covered_at(result, at, checkpoint, entries) }
  claim every log: List<Entry> {
    if was_made_from(checkpoint, log) and entries == log[checkpoint.replay_from..] {
      every at in 0..=entries.size { is_over_end_at(checkpoint, log, at, result[at]) }
    }
  }

  var count = checkpoint.totals.balls, covered = List.filled(entries.size + 1, count)
  for at, entry in reverse entries {
    invariant covered.size == entries.size + 1 and covered[at] == count

    invariant every log: List<Entry> {
      if was_made_from(checkpoint, log) and entries == log[checkpoint.replay_from..] {
        every later in at..=entries.size { is_over_end_at(checkpoint, log, later, covered[later]) }
      }
    }

    if checkpoint.replay_from + at < checkpoint.log_size and 1 <= entry.number <= count {
      match entry.change {
        :set(_) => {}
        :insert(_) => count -= 1
        :remove => count += 1
      }
    }

    covered[at] = count
  }

  covered
}

// Whether the checkpoint's over ended after `count` balls, `at` entries on from its `replay_from`.
spec fn is_over_end_at(checkpoint: Checkpoint, log: [Entry], at: Size, count: Int) -> Bool {
  size = min(checkpoint.replay_from + at, checkpoint.log_size)
  size <= log.size and was_end_at(log[..size], count, checkpoint.replay_from)
}

// Whether `covered[at]` follows from the next count, or is the checkpoint's own once that's made.
spec fn is_covered_at(covered: [Size], at: Int, checkpoint: Checkpoint, entries: [Entry]) -> Bool {
  if covered.size != entries.size + 1 or not (0 <= at <= entries.size) { return false }
  if at < entries.size and checkpoint.replay_from + at < checkpoint.log_size {
    covered[at] == count_without(entries[at], covered[at + 1])
  } else {
    covered[at] == checkpoint.totals.balls
  }
}

// The innings as far as the checkpoint, with none of the later balls.
fn Innings.new(checkpoint: Checkpoint) -> Innings {
  Innings {
    base: checkpoint.totals,
    replay_from: checkpoint.replay_from,
    recent: Deque(),
    log_size: checkpoint.replay_from,
  }
}

// Rebuilds the innings from a checkpoint and the log's entries from its `replay_from` on.
//
// Whether the checkpoint is stale is decided by the log alone. So saving a correction is all that
// it takes to invalidate checkpoints, and no crash can come between the two.
pub fn resume(checkpoint: Checkpoint, entries: [Entry]) -> Innings {
  claim if succeeds { result.base == checkpoint.totals }
  claim every log: List<Entry> {
    if succeeds and was_made_from(checkpoint, log) and entries == log[checkpoint.replay_from..] {
      agrees_with(result, log)
    }
  }

  // A checkpoint is never used after a correction among its balls, and isn't stale otherwise.
  spec is_stale = any at, entry in entries {
    checkpoint.replay_from + at >= checkpoint.log_size
      and 1 <= entry.number <= checkpoint.totals.balls
  }

  claim if is_stale { fails Stale } else { never fails Stale }
  claim every log: List<Entry> {
    if checkpoint.replay_from <= checkpoint.log_size <= log.size
        and entries == log[checkpoint.replay_from..] {
      if is_stale_in(checkpoint, log) { fails Stale } else { never fails Stale }
    }
  }

  // Nothing else is refused in a log that's in order.
  claim every log: List<Entry> {
    if was_made_from(checkpoint, log)
        and entries == log[checkpoint.replay_from..]
        and is_in_order(log) {
      never fails NoSuchBall
    }
  }

  // This comes first, so that nothing else in a stale checkpoint can matter.
  for at, entry in entries {
    is_later = checkpoint.replay_from + at >= checkpoint.log_size
    if is_later and 1 <= entry.number <= checkpoint.totals.balls {
      earliest = entries[at..].min_by(later => later.number) else panic("it has this entry")
      fail Stale { number: earliest.number }
    }
  }

  covered = balls_covered(checkpoint, entries)
  var innings = Innings(checkpoint)
  for at, entry in entries {
    invariant innings.base == checkpoint.totals and innings.log_size == checkpoint.replay_from + at
    invariant every log: List<Entry> {
      if was_made_from(checkpoint, log) and entries == log[checkpoint.replay_from..] {
        has_recent_balls(innings, covered[at], log[..innings.log_size])
          and is_score_so_far(innings.base, log[..max(innings.log_size, checkpoint.log_size)])
      }
    }

    if 1 <= entry.number <= covered[at + 1] {
      innings.log_size += 1  // The checkpoint already includes it.
    } else {
      innings.apply_after(covered[at], entry)
    }
  }

  innings
}

// `since` is the entries that were logged after it was made. Unlike `resume`, this replays nothing.
pub fn Checkpoint.totals_unless_stale(self, since: [Entry]) -> Totals? {
  claim every log: List<Entry> {
    if @log_size <= log.size and since == log[@log_size..] {
      (result is none) == is_stale_in(self, log)
        and if was_made_from(self, log) and result is some(totals) {
          is_score_after_over(totals, @totals.overs(), log)
        }
    }
  }

  prove every log: List<Entry> {
    if was_made_from(self, log) and not is_stale_in(self, log) {
      is_score_after_over(@totals, @totals.overs(), log)
    }
  } by {
    fresh_checkpoint_is_right(self, log)
  }

  if since.any(entry => 1 <= entry.number <= @totals.balls) { none } else { @totals }
}

// Whether it says the same as its over's checkpoint in a list of every over's, whenever it was
// made.
pub fn Checkpoint.is_among(self, checkpoints: [Checkpoint]) -> Bool {
  other = checkpoints.get(@totals.overs() - 1) else return false
  @totals == other.totals and @replay_from == other.replay_from
}

spec fn is_lowest_from(number: Int, from: Int, log: [Entry]) -> Bool {
  (every at in from..log.size { number <= log[at].number })
    and any at in from..log.size { number == log[at].number }
}

// For each position in the log, the lowest number of any entry from there on. With this, it takes
// one pass over the log to tell which of any number of checkpoints are stale.
pub fn lowest_numbers(log: [Entry]) -> List<Size> {
  claim result.size == log.size and every at, number in result { is_lowest_from(number, at, log) }

  var lowest = log.map(entry => entry.number)
  for at in reverse 1..lowest.size {
    invariant lowest.size == log.size and every index, number in lowest {
      if index >= at - 1 { is_lowest_from(number, index, log) } else { number == log[index].number }
    }

    lowest[at - 1] = min(lowest[at - 1], lowest[at])
  }

  lowest
}

// Finds the first entry that `replay` would refuse.
pub fn find_out_of_order(entries: [Entry]) -> Size? {
  claim if result is some(at) {
    at < entries.size and is_in_order(entries[..at]) and not can_follow(entries[at], entries[..at])
  } else {
    is_in_order(entries)
  }

  var balls = 0
  for at, entry in entries {
    invariant is_in_order(entries[..at]) and balls == balls_in(entries[..at]).size

    places = if entry.change is :remove { balls } else { balls + 1 }
    if not (1 <= entry.number <= places) { return at }
    match entry.change {
      :set(_) => balls = max(balls, entry.number)
      :insert(_) => balls += 1
      :remove => balls -= 1
    }
  }

  none
}

// Rebuilds the innings from the whole log.
pub fn replay(entries: [Entry]) -> Innings {
  claim succeeds == is_in_order(entries)
  claim if succeeds { agrees_with(result, entries) and result.base == Totals {} }

  var innings = Innings(Checkpoint {})
  for entry in entries { innings.apply(entry) }
  innings
}

// Replays the whole log, and lists its corrections.
pub fn history(entries: [Entry]) -> List<Correction> {
  claim succeeds == is_in_order(entries)
  claim if succeeds { result == corrections_in(entries) }

  var innings = Innings(Checkpoint {}), corrections = List<Correction>()
  for at, entry in entries {
    invariant agrees_with(innings, entries[..at]) and innings.base == Totals {}

    if innings.correction_by(entry) is some(correction) { corrections.push(correction) }
    innings.apply(entry)
  }

  corrections
}

// Counts what `history` would list, without replaying the balls.
pub fn count_corrections(entries: [Entry]) -> Tally {
  claim if is_in_order(entries) { is_tally_of(result, corrections_in(entries)) }

  var tally = Tally {}, balls = 0
  for at, entry in entries {
    invariant if is_in_order(entries) {
      balls == balls_in(entries[..at]).size and is_tally_of(tally, corrections_in(entries[..at]))
    }

    match entry.change {
      :set(_) if entry.number > balls => balls += 1
      :set(_) => tally.amendments += 1
      :insert(_) => {
        tally.insertions += 1
        balls += 1
      }
      :remove => {
        tally.removals += 1
        balls -= 1
      }
    }
  }

  tally
}

pub fn Innings.ball_count(self) -> Size { @base.balls + @recent.size }

// The correction that `apply` would make with this entry, if it would make one.
pub fn Innings.correction_by(self, entry: Entry) -> Correction? {
  claim every log: List<Entry> {
    if agrees_with(self, log) and entry.number > @base.balls {
      result == correction_to(balls_in(log), entry)
    }
  }

  was = @recent.get(entry.number - @base.balls - 1)?.ball
  match entry.change {
    :set(ball) => some(:amended(entry.number, ball, try was))
    :insert(ball) => some(:inserted(entry.number, ball))
    :remove => some(:removed(entry.number, try was))
  }
}

// Applies the log's next entry, which has to be for a ball that comes after the checkpoint.
pub fn Innings.apply(edit self, entry: Entry) {
  claim succeeds
    == (@base.balls < entry.number and has_place(entry, @base.balls + old @recent.size))
  claim @base == old @base
  claim if succeeds { @log_size == old @log_size + 1 } else { self == old self }
  claim every log: List<Entry> {
    if succeeds and agrees_with(old self, log) { agrees_with(self, log + [entry]) }
  }

  @apply_after(@base.balls, entry)
}

// The same, for an entry from a time when `skipped` balls came before the recent ones.
fn Innings.apply_after(edit self, skipped: Size, entry: Entry) {
  claim succeeds == (skipped < entry.number and has_place(entry, skipped + old @recent.size))
  claim @base == old @base and @replay_from == old @replay_from
  claim if succeeds { @log_size == old @log_size + 1 } else { self == old self }
  claim every log: List<Entry> {
    if succeeds and has_recent_balls(old self, skipped, log) {
      has_recent_balls(self, skipped, log + [entry])
    }
  }

  index = entry.number - skipped - 1
  places = if entry.change is :remove { @recent.size } else { @recent.size + 1 }
  if not (0 <= index < places) { fail NoSuchBall { number: entry.number } }

  @log_size += 1
  match entry.change {
    :set(ball) | :insert(ball) if index == @recent.size =>
      @recent.push_back(Replayed { ball, replay_from: @log_size })
    :set(ball) => @recent[index].ball = ball
    :insert(ball) => {
      // The balls after it are those that came after the ball before it.
      replay_from = if index == 0 { @replay_from } else { @recent[index - 1].replay_from }
      @recent.insert(index, Replayed { ball, replay_from })
    }
    :remove => @recent.remove(index)
  }
}

// The balls since the checkpoint, as they now stand.
pub fn Innings.replayed_balls(self) -> List<Ball> {
  claim every log: List<Entry> {
    if agrees_with(self, log) { result == balls_in(log)[@base.balls..] }
  }

  @recent.map(replayed => replayed.ball)
}

pub fn Innings.totals(self) -> Totals {
  claim every log: List<Entry> {
    if agrees_with(self, log) { is_score_of(result, balls_in(log)) }
  }

  var totals = @base
  for at, replayed in @recent {
    invariant totals.balls == @base.balls + at
    invariant every log: List<Entry> {
      if agrees_with(self, log) { is_score_so_far(totals, log) }
    }

    totals = totals.after(replayed.ball)
  }

  totals
}

// Makes a checkpoint for each over that has ended since the one that this was resumed from.
pub fn Innings.new_checkpoints(self) -> List<Checkpoint> {
  // No finished over is left out, and each checkpoint is right and isn't stale.
  claim every log: List<Entry> {
    if agrees_with(self, log) {
      @base.overs() + result.size == balls_in(log).count(ball => ball.kind is :legal) / 6
        and every checkpoint in result {
          was_made_from(checkpoint, log) and checkpoint.log_size == log.size
        }
    }
  }

  claim every index, checkpoint in result {
    checkpoint.totals.legal_balls == 6 * (@base.overs() + index + 1)
  }

  var checkpoints = List<Checkpoint>(), totals = @base
  for at, replayed in @recent {
    invariant totals.balls == @base.balls + at
    invariant @base.overs() + checkpoints.size == totals.overs()
    invariant every index, checkpoint in checkpoints {
      checkpoint.totals.legal_balls == 6 * (@base.overs() + index + 1)
    }

    invariant every log: List<Entry> {
      if agrees_with(self, log) {
        is_score_so_far(totals, log) and every checkpoint in checkpoints {
          was_made_from(checkpoint, log) and checkpoint.log_size == log.size
        }
      }
    }

    overs_before = totals.overs()
    totals = totals.after(replayed.ball)
    if totals.overs() > overs_before {
      checkpoints.push(Checkpoint {
        totals,
        replay_from: replayed.replay_from,
        log_size: @log_size,
      })
    }
  }

  checkpoints
}

// Returns none unless the over has ended since the checkpoint that this was resumed from.
pub fn Innings.over(self, number: Int) -> Over? {
  claim every log: List<Entry> {
    if agrees_with(self, log) and is_score_after_over(@base, @base.overs(), log) {
      if result is some(over) {
        is_over_in(over, number, log)
      } else {
        number <= @base.overs() or not is_finished_over(number, log)
      }
    }
  }

  if number <= @base.overs() { return none }
  checkpoints = @new_checkpoints()
  index = number - @base.overs() - 1
  end = (try checkpoints.get(index)).totals
  Over { start: if index == 0 { @base } else { checkpoints[index - 1].totals }, end }
}

// Whatever is added to the log, a checkpoint remains one that `resume` can be given.
pub proof fn checkpoint_outlasts_entries(checkpoint: Checkpoint, log: [Entry], added: [Entry]) {
  require was_made_from(checkpoint, log)

  claim was_made_from(checkpoint, log + added)
}

// A checkpoint that isn't stale still has the score at the end of its over.
pub proof fn fresh_checkpoint_is_right(checkpoint: Checkpoint, log: [Entry]) {
  require was_made_from(checkpoint, log) and not is_stale_in(checkpoint, log)

  claim is_score_after_over(checkpoint.totals, checkpoint.totals.overs(), log)

  if log.size > checkpoint.log_size { fresh_checkpoint_is_right(checkpoint, log[..log.size - 1]) }
}

proof fn over_ends_once(totals: Totals, other: Totals, over: Int, log: [Entry]) {
  require is_score_after_over(totals, over, log) and is_score_after_over(other, over, log)

  claim totals == other
}

// A place has just one position to replay from.
proof fn end_is_reached_once(log: [Entry], count: Int, from: Int, other: Int) {
  require was_end_at(log, count, from) and was_end_at(log, count, other)

  claim from == other
}

// A checkpoint that isn't stale is right just if it would be right to make it now.
proof fn fresh_checkpoint_is_like_new(checkpoint: Checkpoint, log: [Entry]) {
  require checkpoint.replay_from <= checkpoint.log_size <= log.size
    and not is_stale_in(checkpoint, log)

  claim was_made_from(checkpoint, log)
    == (was_end_at(log, checkpoint.totals.balls, checkpoint.replay_from)
      and is_score_after_over(checkpoint.totals, checkpoint.totals.overs(), log))

  if log.size > checkpoint.log_size {
    fresh_checkpoint_is_like_new(checkpoint, log[..log.size - 1])
  }
}

// So it's right just if a full replay makes the same one.
pub proof fn replay_tells_if_right(checkpoint: Checkpoint, replayed: [Checkpoint], log: [Entry]) {
  require checkpoint.replay_from <= checkpoint.log_size <= log.size
    and not is_stale_in(checkpoint, log)
  require checkpoint.totals.overs() >= 1
  require are_checkpoints_after(0, replayed, log) and replayed.size <= Size.max_items()

  claim was_made_from(checkpoint, log) == checkpoint.is_among(replayed)

  fresh_checkpoint_is_like_new(checkpoint, log)
  if was_made_from(checkpoint, log) {
    spec right = replayed[checkpoint.totals.overs() - 1]
    over_ends_once(right.totals, checkpoint.totals, checkpoint.totals.overs(), log)
    end_is_reached_once(log, right.totals.balls, right.replay_from, checkpoint.replay_from)
  }
}

// An over is finished, and has just the runs and wickets of the balls from its first to its last.
pub proof fn over_has_its_own_balls(over: Over, number: Int, log: [Entry]) {
  require is_over_in(over, number, log)

  claim is_finished_over(number, log) and over.start.balls < over.end.balls

  spec balls = balls_in(log)[over.start.balls..over.end.balls]
  claim balls.count(ball => ball.kind is :legal) == 6
  claim balls.sum(ball => Int(ball.runs)) == over.end.runs - over.start.runs
  claim balls.count(ball => ball.is_out) == over.end.wickets - over.start.wickets
}

// No ball is in two overs, or falls between them.
pub proof fn overs_meet(over: Over, next: Over, number: Int, log: [Entry]) {
  require is_over_in(over, number, log) and is_over_in(next, number + 1, log)

  claim next.start == over.end
}

// Before there were insertions and removals, a checkpoint's `replay_from` was just where the log
// had reached its number of balls. Such a checkpoint is still right.
pub proof fn earlier_checkpoints_still_hold(log: [Entry], count: Size, from: Size) {
  require every entry in log { entry.change is :set(_) }
  require from <= log.size and has_just_reached(log[..from], count)

  claim was_end_at(log, count, from) and count <= balls_in(log).size
}

// A new ball or an amendment sets its own ball, and never loses or changes another.
pub proof fn entry_changes_only_its_ball(log: [Entry], number: Size, ball: Ball) {
  spec entry = Entry { number, change: :set(ball) }

  require can_follow(entry, log)

  claim balls_in(log + [entry]).size == max(balls_in(log).size, number)
  claim balls_in(log + [entry])[number - 1] == ball
  claim every index, other in balls_in(log) {
    index == number - 1 or balls_in(log + [entry])[index] == other
  }
}

// An insertion adds its own ball, and never loses, repeats, changes or reorders another.
pub proof fn insertion_keeps_other_balls(log: [Entry], number: Size, ball: Ball) {
  require 1 <= number <= balls_in(log).size + 1

  spec balls = balls_in(log + [Entry { number, change: :insert(ball) }])
  claim balls.size == balls_in(log).size + 1 and balls[number - 1] == ball
  claim every index, other in balls_in(log) {
    other == balls[if index + 1 < number { index } else { index + 1 }]
  }
}

// A removal takes out its own ball, and never loses, repeats, changes or reorders another.
pub proof fn removal_keeps_other_balls(log: [Entry], number: Size) {
  require 1 <= number <= balls_in(log).size

  spec balls = balls_in(log + [Entry { number, change: :remove }])
  claim balls.size == balls_in(log).size - 1
  claim every index, other in balls {
    other == balls_in(log)[if index + 1 < number { index } else { index + 1 }]
  }
}

// The history hides no change. An entry that it leaves out only added a ball at the end, and of any
// other, it says enough to put the balls back as they were.
pub proof fn correction_can_be_undone(log: [Entry], entry: Entry) {
  require can_follow(entry, log)

  spec balls = balls_in(log + [entry])
  claim balls_in(log) == match correction_to(balls_in(log), entry) {
    none => balls[..balls.size - 1]
    some(:amended(number, _, was)) => balls.with_item_at(number - 1, was)
    some(:inserted(number, _)) => balls.without(number - 1)
    some(:removed(number, was)) => balls[..number - 1] + [was] + balls[number - 1..]
  }
}
