// Reopening an innings from its last good checkpoint, which is all that `score` has to do.
part of store

pub fn score(folder: Path) -> Score {
  claim never uses files except [files.read, io.File.lock]

  // No file error stops it but one from the log.
  claim if fails io.Error(_) { open_to_read failed _ or has_failed_to_read_log() }

  // The score is that of a full replay, and nothing that a crash leaves is taken for damage.
  claim every files: Files {
    if folder_holds(folder, files) {
      if succeeds {
        is_score_of(result.totals, balls_in(files.log)) and has_due_warnings(result.warnings, files)
      } else {
        fails io.Error or open_to_read failed _
      }
    }
  }

  log = open_to_read(folder)
  (recovered, warnings) = recover_with_warnings(folder, log, log_file.find_end(log))
  Score { totals: recovered.totals(), warnings }
}

// Like `recover`, but no trouble with the checkpoints can stop it.
fn recover_with_warnings(
  folder: Path,
  log: io.File,
  end: log_file.End,
  corrected: Int? = none,
) -> (Innings, Warnings) {
  proved require log.name == log_path(folder).display()

  claim every files: Files {
    if succeeds and holds_up_to(folder, files, end) { has_due_warnings(result.1, files) }
  }

  claim every files: Files {
    if holds_up_to(folder, files, end) {
      if succeeds { agrees_with(result.0, files.log) } else { fails io.Error }
    }
  }

  claim if succeeds and corrected is some(number) and number >= 1 { result.0.base.balls < number }

  claim every files: Files {
    if succeeds and holds_up_to(folder, files, end) { starts_from_usable(result.0, files) }
  }

  var warnings = find_warnings(folder, end)
  if warnings.unreadable is not none { return (replay_all(log, end), warnings) }

  recovered = recover(folder, log, end, corrected) catch Unreadable(failure) {
    warnings.unreadable = failure.error
    replay_all(log, end)
  }

  (recovered, warnings)
}

// What the ends of the two files show to be wrong.
fn find_warnings(folder: Path, end: log_file.End) -> Warnings {
  lost_end = find_lost_end(folder, end) catch Unreadable(failure) {
    return Warnings { unreadable: failure.error, is_torn: end.is_torn }
  }

  Warnings { lost_end, is_torn: end.is_torn }
}

fn find_lost_end(folder: Path, end: log_file.End) -> LostEnd? {
  claim never uses files except [files.read]
  claim every files: Files {
    if succeeds and holds_up_to(folder, files, end) { is_loss_in(result, files) }
  }

  // Whatever a crash leaves of this log's own checkpoints, they show no loss.
  claim every files: Files {
    if succeeds
        and holds_up_to(folder, files, end)
        and checkpoint_file.is_made_from(files.checkpoint_contents, files.log) {
      result is none
    }
  }

  file = try checkpoint_file.open(checkpoints_path(folder))
  checkpointed = (try checkpoint_file.last_intact(file)).checkpoint.log_size
  if checkpointed > end.size { LostEnd { entries: end.size, checkpointed } } else { none }
}

// Rebuilds the innings from the last checkpoint that can be trusted, or else from the whole log. If
// there's about to be a correction, the checkpoint has to be from before the `corrected` number.
fn recover(folder: Path, log: io.File, end: log_file.End, corrected: Int? = none) -> Innings {
  proved require log.name == log_path(folder).display()

  claim never uses files except [files.read]
  claim every files: Files {
    if holds_up_to(folder, files, end) {
      if succeeds { agrees_with(result, files.log) } else { fails io.Error or fails Unreadable }
    }
  }

  claim if succeeds and corrected is some(number) and number >= 1 { result.base.balls < number }

  claim every files: Files {
    if succeeds and holds_up_to(folder, files, end) { starts_from_usable(result, files) }
  }

  // The file's last checkpoint is used whenever it can be.
  claim every files: Files, last: StoredCheckpoint {
    if succeeds
        and holds_up_to(folder, files, end)
        and io.open never failed
        and is_last_and_usable(last, files, corrected) {
      result.base == last.checkpoint.totals
    }
  }

  file = checkpoint_file.open(checkpoints_path(folder)) else return replay_all(log, end)
  var first_corrected = corrected
  for over in reverse 1..=checkpoint_file.overs(file) {
    invariant if corrected is some(number) { first_corrected is some(first) and first <= number }
    invariant every files: Files, last: StoredCheckpoint {
      if holds_up_to(folder, files, end) and is_last_and_usable(last, files, corrected) {
        over == files.checkpoint_count() and first_corrected == corrected
      }
    }

    stored = checkpoint_file.read(file, over) else continue
    checkpoint = stored.checkpoint

    // A number below 1 comes before every ball, so it's left to a replay of the whole log.
    if first_corrected is some(number) and (number < 1 or checkpoint.is_made_stale_by(number)) {
      continue
    }

    if not checkpoint_file.is_from_log(stored, log, end) { continue }

    entries = log_file.read(log, checkpoint.replay_from, end)
    prove every files: Files {
      if holds_up_to(folder, files, end) {
        checkpoint_file.has_checkpoint(files.checkpoint_contents, over, stored)
          and checkpoint_file.matches_log(stored, files.log_contents, files.log.size)
          and (innings.is_stale_in(checkpoint, files.log)
            or innings.was_made_from(checkpoint, files.log))
          and entries == files.log[checkpoint.replay_from..]
      }
    }

    return innings.resume(checkpoint, entries) catch innings.Stale(stale) {
      first_corrected = stale.number  // This saves reading the log again for each stale checkpoint.
      continue
    }
  }

  replay_all(log, end)
}

fn replay_all(log: io.File, end: log_file.End) -> Innings {
  claim if succeeds { result.base == Totals {} }
  claim every contents: List<u8>, entries: List<Entry> {
    if io.holds(log.name, contents) and log_file.is_end_of(end, contents, entries) {
      if succeeds {
        agrees_with(result, entries)
      } else {
        fails io.Error or not is_in_order(entries)
      }
    }
  }

  innings.replay(log_file.read(log, 0, end))
}
