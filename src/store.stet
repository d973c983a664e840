// The storage engine. An innings is a folder, which holds the log of its balls and a checkpoint for
// each over. The log is the only truth, and the checkpoints can always be made again from it. The
// lock on the log covers both files.
import io
import ./checkpoint_file
import ./innings { Entry, Innings }
import ./log_file
import ./scoring { Ball, Totals }

pub type Refusal = not_started | already_started | not_bowled(number: Int)

// What the scorer is told once a ball is safe on disk. If the checkpoints couldn't be brought up to
// date, the next ball or amendment tries again.
pub data Saved { number: Size, totals: Totals, checkpoint_error: io.Error? = none }

// `checkpoint` has the totals that reopening starts from.
pub data Report { totals: Totals, amendments: Size, checkpoint: Totals }

// A checkpoint that passed for good doesn't lead to the totals of a full replay.
pub data WrongCheckpoint { over: Size }

fn log_path(folder: Path) -> Path { "{folder}/balls.log" }
fn checkpoints_path(folder: Path) -> Path { "{folder}/checkpoints" }

pub fn start(folder: Path) {
  io.make_folders(folder)
  io.save_new(log_path(folder), []) catch io.Error { reason: :exists, .. } {
    fail Refusal.already_started
  }
}

// Writers wait until the file is closed, so a reader never sees part of a change.
fn open_to_read(folder: Path) -> io.File {
  log = io.open(log_path(folder)) catch io.Error { reason: :missing, .. } {
    fail Refusal.not_started
  }

  log.lock(shared: true)
  log
}

// Everyone else waits until the result is dropped.
fn open_to_write(folder: Path) -> io.Appender {
  if not io.exists(log_path(folder)) { fail Refusal.not_started }
  io.open_appender(log_path(folder))
}

// Rebuilds the innings from the last checkpoint that can be trusted, or else from the whole log. If
// a ball is about to be amended, the checkpoint has to be from before that ball.
fn recover(folder: Path, log: io.File, end: log_file.End, amended: Int? = none) -> Innings {
  file = io.open(checkpoints_path(folder)) catch io.Error { reason: :missing, .. } {
    return replay_all(log, end)
  }

  var first_amended = amended
  for over in reverse 1..=checkpoint_file.overs(file) {
    stored = checkpoint_file.read(file, over) else continue
    checkpoint = stored.checkpoint
    if first_amended is some(number) and number <= checkpoint.totals.balls { continue }
    if not checkpoint_file.is_from_log(stored, log, end) { continue }

    entries = log_file.read(log, checkpoint.replay_from, end)
    return innings.resume(checkpoint, entries) catch innings.Stale(stale) {
      first_amended = stale.number  // This saves reading the log again for each stale checkpoint.
      continue
    }
  }

  replay_all(log, end)
}

fn replay_all(log: io.File, end: log_file.End) -> Innings {
  innings.replay(log_file.read(log, 0, end))
}

pub fn score(folder: Path) -> Totals {
  log = open_to_read(folder)
  recover(folder, log, log_file.find_end(log)).totals()
}

pub fn list_balls(folder: Path) -> List<Ball> {
  log = open_to_read(folder)
  replay_all(log, log_file.find_end(log)).replayed_balls()
}

// Reads the whole log, and compares it with what reopening finds.
pub fn check(folder: Path) -> Report {
  log = open_to_read(folder)
  end = log_file.find_end(log)
  totals = replay_all(log, end).totals()
  recovered = recover(folder, log, end)
  if recovered.totals() != totals { fail WrongCheckpoint { over: recovered.base.overs() } }
  Report { totals, amendments: end.size - totals.balls, checkpoint: recovered.base }
}

// Saves a new ball, or with `amended`, replaces the ball that has that number.
pub fn record(folder: Path, ball: Ball, amended: Int? = none) -> Saved {
  // It's reported as saved just when the log has it, and no checkpoint gets ahead of the log.
  claim succeeds == (log_file.append returned _)
  claim log_file.append.calls.size <= 1
  claim before log_file.append(_, _, entry) {
    entry.ball == ball and (amended is none or amended == some(entry.number))
  }

  claim before checkpoint_file.replace_after(_, _, _, _) { log_file.append returned _ }

  var log = open_to_write(folder)
  end = log_file.find_end(log.file)
  var current = recover(folder, log.file, end, amended)
  if amended is some(number) and not (1 <= number <= current.ball_count()) {
    fail Refusal.not_bowled(number)
  }

  entry = Entry { number: amended else (current.ball_count() + 1), ball }
  current.apply(entry)
  new_end = log_file.append(edit log, end, entry)

  // The ball is now saved. A failure from here on would have the scorer enter it twice.
  var saved = Saved { number: entry.number, totals: current.totals() }
  path = checkpoints_path(folder)
  checkpoint_file.replace_after(
    path,
    current.base.overs(),
    current.new_checkpoints(),
    new_end,
  ) catch e {
    saved.checkpoint_error = e
  }

  saved
}
