// The rules of scoring: what a ball is, and what it adds to the totals.

pub const balls_per_over = 6

pub table Kind | remark: Str {
  legal        | ""
  wide         | ", wide"
  no_ball      | ", no-ball"
}

// One delivery. `runs` is all that it added to the score, including any penalty.
pub data Ball { runs: u16, kind: Kind = :legal, is_out: Bool = false }

// `balls` counts every delivery, and `legal_balls` only those that count toward an over.
pub data Totals { balls: Size = 0, legal_balls: Size = 0, runs: Size = 0, wickets: Size = 0 }

// A finished over, as the innings' totals before its first ball and after its last.
pub data Over { start: Totals, end: Totals }

pub spec fn is_score_of(totals: Totals, balls: [Ball]) -> Bool {
  totals.balls == balls.size
    and totals.legal_balls == balls.count(ball => ball.kind is :legal)
    and totals.runs == balls.sum(ball => Int(ball.runs))
    and totals.wickets == balls.count(ball => ball.is_out)
}

pub fn Totals.after(self, ball: Ball) -> Totals {
  claim every balls: List<Ball> {
    if is_score_of(self, balls) { is_score_of(result, balls + [ball]) }
  }

  Totals {
    balls: @balls + 1,
    legal_balls: @legal_balls + if ball.kind is :legal { 1 } else { 0 },
    runs: @runs + ball.runs,
    wickets: @wickets + if ball.is_out { 1 } else { 0 },
  }
}

// The number of overs that have been finished.
pub fn Totals.overs(self) -> Size {
  claim 6 * result <= @legal_balls < 6 * (result + 1)

  @legal_balls / balls_per_over
}

// Unlike `with_noun`, this adds no commas, so a number can be typed back into a command.
pub fn counted(count: Int, noun: Str) -> Text {
  if count == 1 { "1 {noun}" } else { "{count} {noun}s" }
}

expect counted(1, "ball") == "1 ball" and counted(1000, "ball") == "1000 balls"

// Writes the score as a scorer does, where 1.2 overs are one over and two legal balls.
pub fn Totals.summary(self) -> Text {
  overs = "{@overs()}.{@legal_balls % balls_per_over}"
  "{@runs}/{@wickets} in {overs} overs ({counted(@balls, "ball")})"
}

pub fn Ball.summary(self) -> Text {
  wicket = if @is_out { ", out" } else { "" }
  "{counted(@runs, "run")}{@kind.remark}{wicket}"
}

pub fn Over.summary(self) -> Text {
  balls = "balls {@start.balls + 1} to {@end.balls}"
  runs = counted(@end.runs - @start.runs, "run")
  wickets = counted(@end.wickets - @start.wickets, "wicket")
  "over {@end.overs()} ({balls}): {runs} and {wickets}, score {@end.runs}/{@end.wickets}"
}

// Lists each ball with its number and its place in the over. A wide or a no-ball has the same place
// as the ball that's bowled again after it.
pub fn scorecard(balls: [Ball]) -> Text {
  var card = "", before = Totals {}
  for ball in balls {
    place = "{before.overs()}.{before.legal_balls % balls_per_over + 1}"
    card.add("ball {before.balls + 1} ({place}): {ball.summary()}\n")
    before = before.after(ball)
  }

  card
}

test "wides and no-balls add runs and wickets, but don't count toward the over" {
  var totals = Totals {}
  for _ in 0..5 { totals = totals.after(Ball { runs: 2 }) }
  totals = totals.after(Ball { runs: 1, kind: :wide, is_out: true })
  totals = totals.after(Ball { runs: 5, kind: :no_ball })
  expect totals.summary() == "16/1 in 0.5 overs (7 balls)"
  expect totals.after(Ball { runs: 0, is_out: true }).summary() == "16/2 in 1.0 overs (8 balls)"
}
