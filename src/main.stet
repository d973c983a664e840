// The command that a scorer uses to drive the storage engine.
import cli
import io
import system
import unix { Stderr }
import ./checkpoint_file
import ./innings { Correction, Damage }
import ./log_file
import ./scoring { Ball, Kind, counted }
import ./store

// Only these three write, and the log isn't read until it's locked.
claim never uses files except [
  files.read,
  io.File.lock,
  store.start,
  store.record,
  store.finish_rebuild,
]

claim before log_file.find_end(log) {
  (any io.File.lock(locked, _, _) returned _ { locked.name == log.name })
    or (any io.open_appender(_, _, _, _) returned turn { turn.file.name == log.name })
}

// Checkpoints that show a loss are replaced only once its report has been written out.
claim before store.finish_rebuild(folder, rebuild) {
  any store.record(at, _) returned saved {
    at == folder
      and saved.update == :postponed(rebuild)
      and saved.warnings.lost_end is some(lost)
      and warn_of_loss(lost) returned true
  }
}

// Keeps the score of a cricket innings in the folder INNINGS.
data Options { folder: cli.File, command: Command }

type Command =
  | start                          // begin a new innings
  | ball(Delivery)                 // record the next ball
  | amend(number: Int, Delivery)   // replace the ball that has this number
  | insert(number: Int, Delivery)  // put in a missed ball, moving the later ones up
  | remove(number: Int)            // take out a ball, moving the later ones down
  | score                          // print the score
  | over(number: Int)              // print a finished over, and the score at its end
  | balls                          // list the balls, as corrected
  | history                        // list the corrections, oldest first
  | check                          // read the whole log, and compare the checkpoints with it

data Delivery {
  runs: u16,      // all the runs that the ball added, including any penalty
  wide: Bool,     // it was a wide
  no_ball: Bool,  // it was a no-ball
  out: Bool,      // a batter was out
}
  where not (wide and no_ball), "a ball can't be both a wide and a no-ball",
    runs > 0 or not (wide or no_ball), "a wide or a no-ball adds at least 1 run"

Options is cli.Cli { folder as "INNINGS", command as "COMMAND" }
Delivery is cli.Cli { runs as "RUNS" }

fn Delivery.ball(self) -> Ball {
  claim result.runs == @runs and result.is_out == @out
  claim (result.kind is :wide) == @wide and (result.kind is :no_ball) == @no_ball

  kind: Kind = if @wide { :wide } else if @no_ball { :no_ball } else { :legal }
  Ball { runs: @runs, kind, is_out: @out }
}

fn describe_loss(lost: store.LostEnd) -> Text {
  noun = if lost.entries == 1 { "entry" } else { "entries" }
  "the log has lost its end: it has {lost.entries} {noun}, "
    + "but a checkpoint was made from {lost.checkpointed}"
}

fn describe_damage(damage: Damage) -> Text {
  match damage {
    :bad_entry(position) => "the log is damaged at entry {position + 1}"
    :out_of_order(number) => "the log skips to ball {number}"
  }
}

// Returns whether the whole line was written, which `Log.line` wouldn't say.
fn warn_of_loss(lost: store.LostEnd) -> Bool {
  claim any Stderr.write(line) returned outcome {
    line == "scorer: {describe_loss(lost)}\n".bytes and result == (outcome is :done)
  }

  Stderr.write("scorer: {describe_loss(lost)}\n") is :done
}

// Gives the warnings that follow any report of a lost end.
fn warn_of_other_trouble(warnings: store.Warnings) {
  if warnings.unreadable is some(e) {
    Log.line("scorer: the checkpoints couldn't be read, so the whole log was replayed: {e}")
  }

  if warnings.is_torn {
    Log.line("scorer: the log's last entry was half-written or damaged, and isn't counted")
  }
}

fn warn(warnings: store.Warnings) {
  if warnings.lost_end is some(lost) { _ = warn_of_loss(lost) }
  warn_of_other_trouble(warnings)
}

spec fn has_warned(warnings: store.Warnings) -> Bool {
  warn_of_other_trouble(warnings) called
    and if warnings.lost_end is some(lost) { warn_of_loss(lost) called }
}

fn warn_of_failed_update(saved: store.Saved, error: io.Error) {
  what = if saved.correction is some(:removed(_, _)) { "removal" } else { "ball" }
  Log.line("scorer: the {what} is saved, but the checkpoints couldn't be updated: {error}")
}

// Saves a ball or a correction, and returns its acknowledgment.
fn save(folder: Path, request: store.Request) -> Output {
  saved = store.record(folder, request)
  has_reported_loss = saved.warnings.lost_end is some(lost) and warn_of_loss(lost)
  warn_of_other_trouble(saved.warnings)
  match saved.update {
    :done => {}
    :failed(e) => warn_of_failed_update(saved, e)
    :postponed(rebuild) => if has_reported_loss {
      store.finish_rebuild(folder, rebuild) catch e { warn_of_failed_update(saved, e) }
    }
  }

  done = match saved.correction {
    none => "saved ball {saved.number}"
    some(:amended(number, _, _)) => "amended ball {number}"
    some(:inserted(number, _)) => "inserted ball {number}"
    some(:removed(number, was)) => "removed ball {number} ({was.summary()})"
  }

  Output { text: "{done}: {saved.totals.summary()}\n" }
}

fn describe_tally(tally: innings.Tally) -> Text {
  amendments = counted(tally.amendments, "amendment")
  if tally.insertions == 0 and tally.removals == 0 { return amendments }
  "{amendments}, {counted(tally.insertions, "insertion")} and {counted(tally.removals, "removal")}"
}

expect describe_tally(innings.Tally { amendments: 1, removals: 2 })
  == "1 amendment, 0 insertions and 2 removals"

fn describe(found: store.Report) -> Text {
  overs = found.checkpoint.overs()
  from = if overs == 0 { "the start" } else { "the checkpoint after over {overs}" }
  replayed = found.totals.balls - found.checkpoint.balls
  """
    ok: {found.totals.summary()}, with {describe_tally(found.corrections)}
    reopening replays {counted(replayed, "ball")} from {from}

    """
}

fn describe_correction(correction: Correction) -> Text {
  match correction {
    :amended(number, ball, was) => "amended ball {number}: {ball.summary()} (was {was.summary()})\n"
    :inserted(number, ball) => "inserted ball {number}: {ball.summary()}\n"
    :removed(number, was) => "removed ball {number}: {was.summary()}\n"
  }
}

// What a command prints. With `damage`, it's a listing that had to stop there.
data Output { text: Text, damage: Damage? = none }

// Returns what to print. Nothing is printed while the files are locked.
fn run(folder: Path, command: Command) -> Output {
  // What's recorded is what the command asked for, once, and it's acknowledged just when it's
  // saved.
  claim before store.record(at, request) {
    at == folder and match command {
      :ball(delivery) => request == :bowl(delivery.ball())
      :amend(number, delivery) => request == :amend(number, delivery.ball())
      :insert(number, delivery) => request == :insert(number, delivery.ball())
      :remove(number) => request == :remove(number)
      :start | :score | :over(_) | :balls | :history | :check => false
    }
  }

  claim store.record.calls.size <= 1
  claim if command is :ball(_) | :amend(_, _) | :insert(_, _) | :remove(_) {
    succeeds == (store.record returned _)
  }

  claim before store.start(at) { at == folder and command is :start }
  claim if succeeds and command is :score {
    any store.score(at) returned score {
      at == folder and result.text == "{score.totals.summary()}\n"
    }
  }

  claim if succeeds and command is :over(number) {
    any store.look_up_over(at, asked) returned found {
      at == folder and asked == number and result.text == "{found.over.summary()}\n"
    }
  }

  claim if succeeds and result.damage is not none { command is :balls | :history }

  // Nothing is shown without its warnings.
  claim after store.score(_) returned score { has_warned(score.warnings) }
  claim after store.look_up_over(_, _) returned found { has_warned(found.warnings) }
  claim after store.record(_, _) returned saved { has_warned(saved.warnings) }
  claim after store.list_balls(_) returned balls { has_warned(balls.warnings) }
  claim after store.history(_) returned corrections { has_warned(corrections.warnings) }
  claim after store.check(_) returned found { has_warned(found.warnings) }

  match command {
    :start => {
      store.start(folder)
      Output { text: "started a new innings\n" }
    }
    :ball(delivery) => save(folder, :bowl(delivery.ball()))
    :amend(number, delivery) => save(folder, :amend(number, delivery.ball()))
    :insert(number, delivery) => save(folder, :insert(number, delivery.ball()))
    :remove(number) => save(folder, :remove(number))
    :score => {
      score = store.score(folder)
      warn(score.warnings)
      Output { text: "{score.totals.summary()}\n" }
    }
    :over(number) => {
      found = store.look_up_over(folder, number)
      warn(found.warnings)
      Output { text: "{found.over.summary()}\n" }
    }
    :balls => {
      balls = store.list_balls(folder)
      warn(balls.warnings)
      Output { text: scoring.scorecard(balls.items), damage: balls.damage }
    }
    :history => {
      corrections = store.history(folder)
      warn(corrections.warnings)
      text = corrections.items.map(describe_correction).join("")
      Output { text, damage: corrections.damage }
    }
    :check => {
      found = store.check(folder)
      warn(found.warnings)
      Output { text: describe(found) }
    }
  }
}

table Exit    | code: u8 {
  refused     | 1
  file_error  | 3
  damaged     | 4
  output_lost | 5
}

fn report(exit: Exit, message: Str) -> u8 {
  io.report(exit.code, "scorer: {system.unquoted_line(message)}")
}

fn main() -> u8 {
  claim run.calls.size <= 1
  claim before io.write_stdout(text) {
    any run(_, _) returned output { text == output.text }
  }

  options = cli.read<Options>("scorer") catch e { return cli.report(e) }
  output = run(options.folder.path(), options.command) catch e {
    return match e {
      store.Refusal(:not_started) => report(:refused, "no innings has been started there")
      store.Refusal(:already_started) => report(:refused, "there's already an innings there")
      store.Refusal(:name_taken(name)) =>
        report(:refused, "that folder has something called {name}, and an innings needs the name")
      store.Refusal(:not_bowled(number)) => report(:refused, "there's no ball {number} to amend")
      store.Refusal(:no_place(number)) => report(:refused, "there's no place for a ball {number}")
      store.Refusal(:nothing_to_remove(number)) =>
        report(:refused, "there's no ball {number} to remove")
      store.Refusal(:no_finished_over(number)) =>
        report(:refused, "there's no finished over {number}")
      store.LostEnd(lost) => report(:damaged, describe_loss(lost))
      store.WrongCheckpoint(wrong) =>
        report(:damaged, "the checkpoint after over {wrong.over} doesn't agree with the log")
      Damage(damage) => report(:damaged, describe_damage(damage))
      checkpoint_file.Unreadable(failure) => report(:file_error, "{failure.error}")
      io.Error(failure) => report(:file_error, "{failure}")
    }
  }

  if output.damage is some(damage) {
    io.write_stdout(output.text) catch _ {}  // The damage is worse news than lost output.
    return report(:damaged, describe_damage(damage))
  }

  io.write_stdout(output.text) catch e {
    return report(:output_lost, "the command succeeded, but its output was lost: {e}")
  }

  0
}
