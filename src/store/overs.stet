// Looking up a finished over.
part of store

// An over comes from the checkpoints at its two ends, or if either can't be used, from a replay.
pub fn look_up_over(folder: Path, number: Int) -> FoundOver {
  claim never uses files except [files.read, io.File.lock]

  // No file error stops it but one from the log.
  claim if fails io.Error(_) { open_to_read failed _ or has_failed_to_read_log() }

  // The over is that of a full replay, whatever is left in the checkpoints, and no finished over is
  // refused.
  claim every files: Files {
    if folder_holds(folder, files) {
      if succeeds {
        innings.is_over_in(result.over, number, files.log)
          and has_due_warnings(result.warnings, files)
      } else {
        fails io.Error or open_to_read failed _ or not innings.is_finished_over(number, files.log)
      }
    }
  }

  log = open_to_read(folder)
  if number < 1 { fail Refusal.no_finished_over(number) }

  end = log_file.find_end(log)
  var (recovered, warnings) = recover_with_warnings(folder, log, end)
  prove every files: Files {
    if folder_holds(folder, files) {
      innings.is_score_after_over(recovered.base, recovered.base.overs(), files.log)
    }
  } by {
    starts_after_an_over(recovered, files)
  }

  found = if number > recovered.base.overs() {
    recovered.over(number)
  } else {
    checkpointed = checkpointed_over(folder, log, end, number) catch Unreadable(failure) {
      warnings.unreadable = failure.error
      none
    }

    checkpointed else replay_all(log, end).over(number)
  }

  over = found else fail Refusal.no_finished_over(number)
  FoundOver { over, warnings }
}

fn checkpointed_over(folder: Path, log: io.File, end: log_file.End, number: Size) -> Over? {
  proved require log.name == log_path(folder).display() and number >= 1

  Over {
    start: try checkpointed_totals(folder, log, end, number - 1),
    end: try checkpointed_totals(folder, log, end, number),
  }
}

// The totals in this over's checkpoint, or none if it can't be trusted. A good checkpoint for a
// later over doesn't vouch for it, so only the log can say whether it's stale.
fn checkpointed_totals(folder: Path, log: io.File, end: log_file.End, over: Size) -> Totals? {
  proved require log.name == log_path(folder).display()

  claim every files: Files {
    if holds_up_to(folder, files, end) {
      if succeeds {
        if result is some(found) { innings.is_score_after_over(found, over, files.log) }
      } else {
        fails io.Error or fails Unreadable
      }
    }
  }

  if over == 0 { return Totals {} }
  file = try checkpoint_file.open(checkpoints_path(folder))
  stored = try checkpoint_file.read(file, over)
  if not checkpoint_file.is_from_log(stored, log, end) { return none }

  stored.checkpoint.totals_unless_stale(log_file.read(log, stored.checkpoint.log_size, end))
}
