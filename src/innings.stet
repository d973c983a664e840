// An innings in memory, as it's rebuilt from the entries of the log. Nothing here uses a file.
import ./scoring { Ball, Totals }

// Says what the ball with this number was, counting every delivery from 1. The first entry for a
// number records a new ball, and each later one amends it.
pub data Entry { number: Size, ball: Ball }

pub data NoSuchBall { number: Size }

pub type Innings { pub readonly balls: List<Ball> = [] }

pub fn Innings.new() -> Innings { Innings {} }

pub fn Innings.ball_count(self) -> Size { @balls.size }

// Applies the log's next entry.
pub fn Innings.apply(edit self, entry: Entry) {
  if entry.number == @ball_count() + 1 {
    @balls.push(entry.ball)
  } else if 1 <= entry.number <= @ball_count() {
    @balls[entry.number - 1] = entry.ball
  } else {
    fail NoSuchBall { number: entry.number }
  }
}

pub fn Innings.totals(self) -> Totals {
  var totals = Totals {}
  for ball in @balls { totals = totals.after(ball) }
  totals
}

pub fn replay(entries: [Entry]) -> Innings {
  var innings = Innings.new()
  for entry in entries { innings.apply(entry) }
  innings
}
