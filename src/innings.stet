// An innings in memory, as it's rebuilt from a checkpoint and the entries of the log that follow
// it. Nothing here uses a file.
import ./scoring { Ball, Totals }

// Says what the ball with this number was, counting every delivery from 1. The first entry for a
// number records a new ball, and each later one amends it.
pub data Entry { number: Size, ball: Ball }

// The totals at the end of an over. With its defaults, it stands for the start of the innings.
//
// The two positions in the log are the same until a checkpoint is rebuilt. Then the entries between
// them are later balls, which have to be replayed, and amendments that it already includes.
pub data Checkpoint {
  totals: Totals = Totals {},
  replay_from: Size = 0,  // The log's size just after the over's last ball was first recorded.
  log_size: Size = 0,     // The log's size when the totals were worked out.
}

pub data NoSuchBall { number: Size }

// A ball that the checkpoint includes was amended after the checkpoint was made.
pub data Stale { number: Size }

// `replay_from` is kept in case an over turns out to end with this ball.
data Replayed { ball: Ball, replay_from: Size }

pub type Innings {
  pub readonly base: Totals,  // The totals of the checkpoint that it was resumed from.
  recent: List<Replayed>,     // The balls since then, as amended.
  log_size: Size,
}

// Rebuilds the innings from a checkpoint and the log's entries from its `replay_from` on.
//
// Whether the checkpoint is stale is decided by the log alone. So saving an amendment is all that
// it takes to invalidate checkpoints, and no crash can come between the two.
pub fn resume(checkpoint: Checkpoint, entries: [Entry]) -> Innings {
  var innings = Innings { base: checkpoint.totals, recent: [], log_size: checkpoint.replay_from }
  for entry in entries {
    if 1 <= entry.number <= checkpoint.totals.balls {
      if innings.log_size >= checkpoint.log_size { fail Stale { number: entry.number } }
      innings.log_size += 1
    } else {
      innings.apply(entry)
    }
  }

  innings
}

// Rebuilds the innings from the whole log.
pub fn replay(entries: [Entry]) -> Innings {
  var innings = Innings { base: Totals {}, recent: [], log_size: 0 }
  for entry in entries { innings.apply(entry) }
  innings
}

pub fn Innings.ball_count(self) -> Size { @base.balls + @recent.size }

// Applies the log's next entry, which has to be for a ball that comes after the checkpoint.
pub fn Innings.apply(edit self, entry: Entry) {
  index = entry.number - @base.balls - 1
  if not (0 <= index <= @recent.size) { fail NoSuchBall { number: entry.number } }

  @log_size += 1
  if index == @recent.size {
    @recent.push(Replayed { ball: entry.ball, replay_from: @log_size })
  } else {
    @recent[index].ball = entry.ball
  }
}

// The balls since the checkpoint, as amended.
pub fn Innings.replayed_balls(self) -> List<Ball> { @recent.map(replayed => replayed.ball) }

pub fn Innings.totals(self) -> Totals {
  var totals = @base
  for replayed in @recent { totals = totals.after(replayed.ball) }
  totals
}

// Makes a checkpoint for each over that has ended since the one that this was resumed from.
pub fn Innings.new_checkpoints(self) -> List<Checkpoint> {
  var checkpoints = List<Checkpoint>(), totals = @base
  for replayed in @recent {
    overs_before = totals.overs()
    totals = totals.after(replayed.ball)
    if totals.overs() > overs_before {
      checkpoints.push(Checkpoint {
        totals,
        replay_from: replayed.replay_from,
        log_size: @log_size,
      })
    }
  }

  checkpoints
}
