// Checking the whole log and every checkpoint.
part of store

// Replays the whole log, and compares the checkpoints with it.
pub fn check(folder: Path) -> Report {
  claim never uses files except [files.read, io.File.lock]
  claim every files: Files {
    if folder_holds(folder, files) {
      if succeeds {
        is_score_of(result.totals, balls_in(files.log))
          and innings.is_tally_of(result.corrections, innings.corrections_in(files.log))
          and warns_of_torn_entry(result.warnings, files)
      } else {
        fails io.Error
          or fails Unreadable
          or open_to_read failed _
          or (fails LostEnd(lost) and shows_loss(files, lost))
      }
    }
  }

  // It passes only checkpoints that are as the claims of `score` and `look_up_over` take them to
  // be, and otherwise names the first that isn't.
  claim every files: Files {
    if succeeds and has_found(folder, files) { has_no_checkpoints() or folder_holds(folder, files) }
  }

  claim every files: Files {
    if fails WrongCheckpoint(wrong) and has_found(folder, files) {
      is_first_wrong(wrong.over, files)
    }
  }

  // It never passes a log that has fewer entries than the last intact checkpoint was made from.
  claim every files: Files, index: Size, last: StoredCheckpoint {
    if succeeds
        and folder_holds(folder, files)
        and not has_no_checkpoints()
        and checkpoint_file.is_last_intact(files.checkpoint_contents, index, last) {
      last.checkpoint.log_size <= files.log.size
    }
  }

  log = open_to_read(folder)
  scan = scan_in_order(log)
  warnings = if scan.end is some(end) { find_warnings(folder, end) } else { Warnings {} }

  // Only the first of these is reported.
  if warnings.lost_end is some(lost) { fail lost }
  if scan.damage is some(damage) { fail damage }
  if warnings.unreadable is some(error) { fail Unreadable { error } }

  end = scan.end else panic("only damage hides the log's end")
  whole = innings.replay(scan.entries)
  if find_wrong_checkpoint(folder, log, end, scan.entries, whole.new_checkpoints()) is some(over) {
    fail WrongCheckpoint { over }
  }

  Report {
    totals: whole.totals(),
    corrections: innings.count_corrections(scan.entries),
    checkpoint: recover(folder, log, end).base,
    warnings,
  }
}

// Finds the first over whose checkpoint would be trusted, but isn't the one in `replayed`, which
// has those of a full replay of the entries.
fn find_wrong_checkpoint(
  folder: Path,
  log: io.File,
  end: log_file.End,
  entries: [Entry],
  replayed: [Checkpoint],
) -> Size? {
  proved require log.name == log_path(folder).display()
  proved require is_in_order(entries) and innings.are_checkpoints_after(0, replayed, entries)

  claim every files: Files {
    if succeeds and has_found(folder, files) and files.log == entries and end.size == entries.size {
      if result is some(over) {
        is_first_wrong(over, files)
      } else {
        has_no_checkpoints() or are_right_before(files.checkpoint_count() + 1, files)
      }
    }
  }

  file = try checkpoint_file.open(checkpoints_path(folder))
  lowest = innings.lowest_numbers(entries)
  for over in 1..=checkpoint_file.overs(file) {
    invariant every files: Files {
      if has_found(folder, files) and files.log == entries and end.size == entries.size {
        are_right_before(over, files)
      }
    }

    stored = checkpoint_file.read(file, over) else continue
    checkpoint = stored.checkpoint
    is_stale =
      lowest.get(checkpoint.log_size) is some(number) and checkpoint.is_made_stale_by(number)
    prove is_stale == innings.is_stale_in(checkpoint, entries)
    prove if not is_stale and checkpoint.replay_from <= checkpoint.log_size <= entries.size {
      innings.was_made_from(checkpoint, entries) == checkpoint.matches_replay(replayed)
    } by {
      innings.replay_tells_if_right(checkpoint, replayed, entries)
    }

    if is_stale or checkpoint.matches_replay(replayed) { continue }
    if checkpoint_file.is_from_log(stored, log, end) { return over }
  }

  none
}
