// Adding a ball or a correction to the log.
part of store

// The number of the ball that's to be corrected, or none for a new ball.
fn Request.corrected(self) -> Int? {
  match self {
    :bowl(_) => none
    :amend(number, _) | :insert(number, _) | :remove(number) => number
  }
}

// The entry that carries out the request in an innings of `count` balls.
fn Request.entry(self, count: Size) -> Entry {
  match self {
    :bowl(ball) => Entry { number: count + 1, change: :set(ball) }
    :amend(number, ball) => {
      if not (1 <= number <= count) { fail Refusal.not_bowled(number) }
      Entry { number, change: :set(ball) }
    }
    :insert(number, ball) => {
      if not (1 <= number <= count + 1) { fail Refusal.no_place(number) }
      Entry { number, change: :insert(ball) }
    }
    :remove(number) => {
      if not (1 <= number <= count) { fail Refusal.nothing_to_remove(number) }
      Entry { number, change: :remove }
    }
  }
}

// Saves a new ball or a correction.
pub fn record(folder: Path, request: Request) -> Saved {
  // It's reported as saved just when the log has it, and no checkpoint gets ahead of the log.
  claim succeeds == (log_file.append returned _)
  claim log_file.append.calls.size <= 1
  claim before log_file.append(_, _, entry) { is_entry_for(entry, request) }
  claim before checkpoint_file.write(_, _) { log_file.append returned _ }
  claim never uses files except [
    files.read,
    open_to_write,
    io.open_to_write,
    log_file.append,
    io.remove,
    checkpoint_file.write,
  ]

  // A refusal comes before the mark is made or any entry or checkpoint is written.
  claim if fails Refusal(_) {
    log_file.append never called and every io.open_to_write(_, create, _) returned _ { not create }
  }

  // No file error stops it but one from the log or its mark.
  claim if fails io.Error(_) {
    open_to_write failed _
      or has_failed_to_read_log()
      or io.open_to_write failed _
      or log_file.append failed _
  }

  // Once the entry is saved, it waits for no lock, so nothing can hold up the acknowledgment.
  claim before io.open_appender(_, _, wait, _) { wait == 0s }
  claim before io.File.lock(_, _, _) { log_file.append never called }

  // The mark is there whenever the log may have an entry that isn't on the disk.
  claim before io.open_to_write(path, create, _) {
    path == mark_path(folder) or (path == log_path(folder) and not create)
  }

  claim before log_file.append(_, _, _) {
    last io.open_to_write(path, create, _) returned _ and path == mark_path(folder) and create
  }

  claim before io.remove(path, _) { path == mark_path(folder) and log_file.append returned _ }

  // Nothing is read afterward, so `files` below is what the folder held before the entry was added.
  claim after log_file.append(_, _, _) returned _ { log_file.has_read_nothing() }

  // A request is carried out only if the innings has a place for it, and the totals are those of a
  // full replay, with a warning of any loss. Nothing else is refused, short of a file error.
  claim every files: Files {
    if folder_holds(folder, files) {
      if succeeds {
        has_due_warnings(result.warnings, files) and any log_file.append(_, _, entry) returned _ {
          is_next_entry_for(entry, request, files.log)
            and result.number == entry.number
            and result.correction == innings.correction_to(balls_in(files.log), entry)
            and is_score_of(result.totals, balls_in(files.log + [entry]))
        }
      } else {
        fails io.Error or open_to_write failed _ or not is_allowed(request, files.log)
      }
    }
  }

  // The entry goes at the end of this folder's log, which stays in order.
  claim before log_file.append(log, end, entry) {
    log.file.name == log_path(folder).display() and log.added.is_empty() and every files: Files {
      if folder_holds(folder, files) {
        log_file.is_end_of(end, files.log_contents, files.log)
          and is_next_entry_for(entry, request, files.log)
          and is_in_order(files.log + [entry])
      }
    }
  }

  // The checkpoints are kept up to one that's still good, and each later over gets a new one.
  // That's put off only for a lost end, and left undone only with an error.
  claim if succeeds {
    (result.update is :done) == (checkpoint_file.write returned _)
  }

  claim if succeeds and result.warnings.unreadable is none {
    if result.warnings.lost_end is none {
      checkpoint_file.write called
    } else {
      result.update is :postponed(_)
    }
  }

  claim before checkpoint_file.write(path, rebuild) {
    path == checkpoints_path(folder) and is_due(rebuild, folder)
  }

  claim if succeeds and result.update is :postponed(rebuild) {
    result.warnings.lost_end is not none and is_due(rebuild, folder)
  }

  // It never changes checkpoints that show a loss, or that it couldn't read.
  claim before checkpoint_file.write(_, _) {
    every files: Files {
      if folder_holds(folder, files) { is_loss_in(none, files) }
    }
  }

  claim if succeeds and result.warnings.unreadable is not none {
    checkpoint_file.write never called and result.update is :failed(_)
  }

  var log = open_to_write(folder)
  end = log_file.find_end(log.file)
  var (current, warnings) = recover_with_warnings(folder, log.file, end, request.corrected())
  entry = request.entry(current.ball_count())
  correction = current.correction_by(entry)
  current.apply(entry)
  _ = io.open_to_write(mark_path(folder), durable: false)
  new_end = log_file.append(edit log, end, entry)

  // The entry is now saved. A failure from here on would have the scorer enter it twice.
  io.remove(mark_path(folder), durable: false) catch _ {}  // If it stays, it only costs a copy.
  totals = current.totals()
  update = update_checkpoints(folder, current, new_end, warnings)
  Saved { number: entry.number, correction, totals, warnings, update }
}
