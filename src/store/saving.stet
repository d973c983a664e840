// Adding a ball or a correction to the log.
part of store

// The number of the ball that's to be corrected, or none for a new ball.
fn Request.corrected(self) -> Int? {
  match self {
    :bowl(_) => none
    :amend(number, _) | :insert(number, _) | :remove(number) => number
  }
}

// The entry that carries out the request in an innings of `count` balls.
fn Request.entry(self, count: Size) -> Entry {
  match self {
    :bowl(ball) => Entry { number: count + 1, change: :set(ball) }
    :amend(number, ball) => {
      if not (1 <= number <= count) { fail Refusal.not_bowled(number) }
      Entry { number, change: :set(ball) }
    }
    :insert(number, ball) => {
      if not (1 <= number <= count + 1) { fail Refusal.no_place(number) }
      Entry { number, change: :insert(ball) }
    }
    :remove(number) => {
      if not (1 <= number <= count) { fail Refusal.nothing_to_remove(number) }
      Entry { number, change: :remove }
    }
  }
}

// Saves a new ball or a correction.
pub fn record(folder: Path, request: Request) -> Saved {
  claim never uses files except [files.read, open_to_write, append_under_mark, update_checkpoints]
  claim before append_under_mark(at, _, _, _) { at == folder }

  // It's reported as saved just when the log has it, and the entry goes at the log's end.
  claim succeeds == (log_file.append returned _) and log_file.append.calls.size <= 1
  claim before log_file.append(log, end, entry) {
    is_entry_for(entry, request) and goes_at_end(folder, log, end, entry, request)
  }

  // The answer is that of a full replay, and only a request that has no place is refused.
  claim every files: Files {
    if folder_holds(folder, files) {
      if succeeds {
        tells_what_was_saved(result, request, files)
      } else {
        fails io.Error or open_to_write failed _ or not is_allowed(request, files.log)
      }
    }
  }

  // A refusal writes nothing, and no file error stops it but one from the log or its mark.
  claim if fails Refusal(_) { append_under_mark never called }
  claim if fails io.Error(_) {
    open_to_write failed _ or has_failed_to_read_log() or append_under_mark failed _
  }

  // Once the entry is saved, it waits for no lock, so nothing can hold up the acknowledgment. Nor
  // does it read, so `files` in these claims is what the folder held before the entry was added.
  claim before io.open_appender(_, _, wait, _) { wait == 0s }
  claim before io.File.lock(_, _, _) { log_file.append never called }
  claim after log_file.append(_, _, _) returned _ { log_file.has_read_nothing() }

  // The checkpoints get just the rebuild that's due, and never ahead of the log or over a loss.
  claim before checkpoint_file.write(path, rebuild) {
    path == checkpoints_path(folder) and is_due(rebuild, folder) and shows_no_loss(folder)
  }

  claim if succeeds { tells_of_update(result.update, result.warnings) }
  claim if succeeds and result.update is :postponed(rebuild) { is_due(rebuild, folder) }

  var log = open_to_write(folder)
  end = log_file.find_end(log.file)
  var (current, warnings) = recover_with_warnings(folder, log.file, end, request.corrected())
  entry = request.entry(current.ball_count())
  correction = current.correction_by(entry)
  current.apply(entry)
  new_end = append_under_mark(folder, edit log, end, entry)

  // The entry is now saved. A failure from here on would have the scorer enter it twice.
  totals = current.totals()
  update = update_checkpoints(folder, current, new_end, warnings)
  Saved { number: entry.number, correction, totals, warnings, update }
}

// Adds the entry, with the mark there whenever the log may have one that isn't on the disk.
fn append_under_mark(
  folder: Path,
  edit log: io.Appender,
  end: log_file.End,
  entry: Entry,
) -> log_file.End {
  claim never uses files except [io.open_to_write, log_file.append, io.remove]
  claim before io.open_to_write(path, _, _) { path == mark_path(folder) }
  claim before log_file.append(_, _, _) {
    last io.open_to_write(path, create, _) returned _ and path == mark_path(folder) and create
  }

  claim before io.remove(path, _) { path == mark_path(folder) and log_file.append returned _ }
  claim if fails { io.open_to_write failed _ or log_file.append failed _ }

  _ = io.open_to_write(mark_path(folder), durable: false)
  new_end = log_file.append(edit log, end, entry)
  io.remove(mark_path(folder), durable: false) catch _ {}  // If it stays, it only costs a copy.
  new_end
}
