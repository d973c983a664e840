// What follows from the meaning of a log: facts about checkpoints, overs and corrections.
part of innings

// Whatever is added to the log, a checkpoint remains one that `resume` can be given.
pub proof fn checkpoint_outlasts_entries(checkpoint: Checkpoint, log: [Entry], added: [Entry]) {
  require was_made_from(checkpoint, log)

  claim was_made_from(checkpoint, log + added)
}

// A checkpoint that isn't stale still has the score at the end of its over.
pub proof fn fresh_checkpoint_is_right(checkpoint: Checkpoint, log: [Entry]) {
  require was_made_from(checkpoint, log) and not is_stale_in(checkpoint, log)

  claim is_score_after_over(checkpoint.totals, checkpoint.totals.overs(), log)

  if log.size > checkpoint.log_size { fresh_checkpoint_is_right(checkpoint, log[..log.size - 1]) }
}

proof fn over_ends_once(totals: Totals, other: Totals, over: Int, log: [Entry]) {
  require is_score_after_over(totals, over, log) and is_score_after_over(other, over, log)

  claim totals == other
}

// A place has just one position to replay from.
proof fn end_is_reached_once(log: [Entry], count: Int, from: Int, other: Int) {
  require was_end_at(log, count, from) and was_end_at(log, count, other)

  claim from == other
}

// A checkpoint that isn't stale is right just if it would be right to make it now.
proof fn fresh_checkpoint_is_like_new(checkpoint: Checkpoint, log: [Entry]) {
  require checkpoint.replay_from <= checkpoint.log_size <= log.size
    and not is_stale_in(checkpoint, log)

  claim was_made_from(checkpoint, log)
    == (was_end_at(log, checkpoint.totals.balls, checkpoint.replay_from)
      and is_score_after_over(checkpoint.totals, checkpoint.totals.overs(), log))

  if log.size > checkpoint.log_size {
    fresh_checkpoint_is_like_new(checkpoint, log[..log.size - 1])
  }
}

// So it's right just if a full replay makes the same one.
pub proof fn replay_tells_if_right(checkpoint: Checkpoint, replayed: [Checkpoint], log: [Entry]) {
  require checkpoint.replay_from <= checkpoint.log_size <= log.size
    and not is_stale_in(checkpoint, log)
  require checkpoint.totals.overs() >= 1
  require are_checkpoints_after(0, replayed, log) and replayed.size <= Size.max_items()

  claim was_made_from(checkpoint, log) == checkpoint.matches_replay(replayed)

  fresh_checkpoint_is_like_new(checkpoint, log)
  if was_made_from(checkpoint, log) {
    spec right = replayed[checkpoint.totals.overs() - 1]
    over_ends_once(right.totals, checkpoint.totals, checkpoint.totals.overs(), log)
    end_is_reached_once(log, right.totals.balls, right.replay_from, checkpoint.replay_from)
  }
}

// An over is finished, and has just the runs and wickets of the balls from its first to its last.
pub proof fn over_has_its_own_balls(over: Over, number: Int, log: [Entry]) {
  require is_over_in(over, number, log)

  claim is_finished_over(number, log) and over.start.balls < over.end.balls

  spec balls = balls_in(log)[over.start.balls..over.end.balls]
  claim balls.count(ball => ball.kind is :legal) == 6
  claim balls.sum(ball => Int(ball.runs)) == over.end.runs - over.start.runs
  claim balls.count(ball => ball.is_out) == over.end.wickets - over.start.wickets
}

// No ball is in two overs, or falls between them.
pub proof fn overs_meet(over: Over, next: Over, number: Int, log: [Entry]) {
  require is_over_in(over, number, log) and is_over_in(next, number + 1, log)

  claim next.start == over.end
}

// Before there were insertions and removals, a checkpoint's `replay_from` was just where the log
// had reached its number of balls. Such a checkpoint is still right.
pub proof fn earlier_checkpoints_still_hold(log: [Entry], count: Size, from: Size) {
  require every entry in log { entry.change is :set(_) }
  require from <= log.size and has_just_reached(log[..from], count)

  claim was_end_at(log, count, from) and count <= balls_in(log).size
}

// A new ball or an amendment sets its own ball, and never loses or changes another.
pub proof fn entry_changes_only_its_ball(log: [Entry], number: Size, ball: Ball) {
  spec entry = Entry { number, change: :set(ball) }

  require can_follow(entry, log)

  claim balls_in(log + [entry]).size == max(balls_in(log).size, number)
  claim balls_in(log + [entry])[number - 1] == ball
  claim every index, other in balls_in(log) {
    index == number - 1 or balls_in(log + [entry])[index] == other
  }
}

// An insertion adds its own ball, and never loses, repeats, changes or reorders another.
pub proof fn insertion_keeps_other_balls(log: [Entry], number: Size, ball: Ball) {
  require 1 <= number <= balls_in(log).size + 1

  spec balls = balls_in(log + [Entry { number, change: :insert(ball) }])
  claim balls.size == balls_in(log).size + 1 and balls[number - 1] == ball
  claim every index, other in balls_in(log) {
    other == balls[if index + 1 < number { index } else { index + 1 }]
  }
}

// A removal takes out its own ball, and never loses, repeats, changes or reorders another.
pub proof fn removal_keeps_other_balls(log: [Entry], number: Size) {
  require 1 <= number <= balls_in(log).size

  spec balls = balls_in(log + [Entry { number, change: :remove }])
  claim balls.size == balls_in(log).size - 1
  claim every index, other in balls {
    other == balls_in(log)[if index + 1 < number { index } else { index + 1 }]
  }
}

// The history hides no change. An entry that it leaves out only added a ball at the end, and of any
// other, it says enough to put the balls back as they were.
pub proof fn correction_can_be_undone(log: [Entry], entry: Entry) {
  require can_follow(entry, log)

  spec balls = balls_in(log + [entry])
  claim balls_in(log) == match correction_to(balls_in(log), entry) {
    none => balls[..balls.size - 1]
    some(:amended(number, _, was)) => balls.with_item_at(number - 1, was)
    some(:inserted(number, _)) => balls.without(number - 1)
    some(:removed(number, was)) => balls[..number - 1] + [was] + balls[number - 1..]
  }
}
