// The storage engine. An innings is a folder, which holds the log of its balls.
import io
import ./innings { Entry, Innings }
import ./log_file
import ./scoring { Ball, Totals }

pub type Refusal = not_started | already_started | not_bowled(number: Int)

// What the scorer is told once a ball is safe on disk.
pub data Saved { number: Size, totals: Totals }

fn log_path(folder: Path) -> Path { "{folder}/balls.log" }

pub fn start(folder: Path) {
  io.make_folders(folder)
  io.save_new(log_path(folder), []) catch io.Error { reason: :exists, .. } {
    fail Refusal.already_started
  }
}

// Writers wait until the file is closed, so a reader never sees part of a change.
fn open_to_read(folder: Path) -> io.File {
  log = io.open(log_path(folder)) catch io.Error { reason: :missing, .. } {
    fail Refusal.not_started
  }

  log.lock(shared: true)
  log
}

// Everyone else waits until the result is dropped.
fn open_to_write(folder: Path) -> io.Appender {
  if not io.exists(log_path(folder)) { fail Refusal.not_started }
  io.open_appender(log_path(folder))
}

fn recover(log: io.File, end: log_file.End) -> Innings {
  innings.replay(log_file.read(log, 0, end))
}

pub fn score(folder: Path) -> Totals {
  log = open_to_read(folder)
  recover(log, log_file.find_end(log)).totals()
}

pub fn list_balls(folder: Path) -> List<Ball> {
  log = open_to_read(folder)
  recover(log, log_file.find_end(log)).replayed_balls()
}

// Saves a new ball, or with `amended`, replaces the ball that has that number.
pub fn record(folder: Path, ball: Ball, amended: Int? = none) -> Saved {
  var log = open_to_write(folder)
  end = log_file.find_end(log.file)
  var current = recover(log.file, end)
  if amended is some(number) and not (1 <= number <= current.ball_count()) {
    fail Refusal.not_bowled(number)
  }

  entry = Entry { number: amended else (current.ball_count() + 1), ball }
  current.apply(entry)
  _ = log_file.append(edit log, end, entry)
  Saved { number: entry.number, totals: current.totals() }
}
