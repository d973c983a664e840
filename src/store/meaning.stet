// The terms that the engine's claims use for what a folder holds, and for what each command owes.
// None of this runs.
part of store

// For claims: the bytes of the two files, and the entries that the log's bytes stand for. A missing
// file of checkpoints is like an empty one.
data Files { log_contents: List<u8>, checkpoint_contents: List<u8>, log: List<Entry> }

spec fn Files.checkpoint_count(self) -> Int { @checkpoint_contents.size / records.checkpoint_bytes }

// Whether every read so far has found these files. The log may end in a half-written entry, and any
// checkpoint may be torn, stale, from another log or forged.
spec fn has_found(folder: Path, files: Files) -> Bool {
  io.holds(log_path(folder).display(), files.log_contents)
    and io.holds(checkpoints_path(folder).display(), files.checkpoint_contents)
    and log_file.is_file_of(files.log_contents, files.log)
    and is_in_order(files.log)
}

// The same, with no forged checkpoint that would be trusted.
spec fn folder_holds(folder: Path, files: Files) -> Bool {
  has_found(folder, files)
    and checkpoint_file.is_honest(files.checkpoint_contents, files.log_contents, files.log)
}

spec fn holds_up_to(folder: Path, files: Files, end: log_file.End) -> Bool {
  folder_holds(folder, files) and log_file.is_end_of(end, files.log_contents, files.log)
}

// Whether the file has this checkpoint for this over, and it's from this log and isn't stale.
spec fn is_usable(stored: StoredCheckpoint, over: Int, files: Files) -> Bool {
  checkpoint_file.has_checkpoint(files.checkpoint_contents, over, stored)
    and checkpoint_file.matches_log(stored, files.log_contents, files.log.size)
    and not innings.is_stale_in(stored.checkpoint, files.log)
}

// Whether it starts from the beginning, or from a checkpoint in the file that isn't stale.
spec fn starts_from_usable(recovered: Innings, files: Files) -> Bool {
  recovered.base == Totals {} or any stored: StoredCheckpoint {
    is_usable(stored, recovered.base.overs(), files) and recovered.base == stored.checkpoint.totals
  }
}

// If so, it starts where an over ends as the balls now stand.
proof fn starts_after_an_over(recovered: Innings, files: Files) {
  require checkpoint_file.is_honest(files.checkpoint_contents, files.log_contents, files.log)
  require starts_from_usable(recovered, files)

  claim innings.is_score_after_over(recovered.base, recovered.base.overs(), files.log)

  prove every stored: StoredCheckpoint {
    if is_usable(stored, recovered.base.overs(), files) {
      innings.is_score_after_over(stored.checkpoint.totals, recovered.base.overs(), files.log)
    }
  } by {
    innings.fresh_checkpoint_is_right(stored.checkpoint, files.log)
  }
}

// Whether it's the file's last checkpoint, and would still be usable after a correction at this
// number.
spec fn is_last_and_usable(stored: StoredCheckpoint, files: Files, corrected: Int?) -> Bool {
  is_usable(stored, files.checkpoint_count(), files)
    and if corrected is some(number) { number > stored.checkpoint.totals.balls }
}

// Whether the last intact checkpoint shows this loss.
spec fn shows_loss(files: Files, lost: LostEnd) -> Bool {
  lost.entries == files.log.size
    and lost.entries < lost.checkpointed
    and any index: Size, last: StoredCheckpoint {
      checkpoint_file.is_last_intact(files.checkpoint_contents, index, last)
        and last.checkpoint.log_size == lost.checkpointed
    }
}

// A missing file is never read, so `folder_holds` then allows any checkpoints.
spec fn has_no_checkpoints() -> Bool { checkpoint_file.open returned none }

// Whether `found` is the loss that the files show, or none if they show none.
spec fn is_loss_in(found: LostEnd?, files: Files) -> Bool {
  if found is some(lost) {
    shows_loss(files, lost)
  } else {
    has_no_checkpoints() or every index: Size, last: StoredCheckpoint {
      if checkpoint_file.is_last_intact(files.checkpoint_contents, index, last) {
        last.checkpoint.log_size <= files.log.size
      }
    }
  }
}

// Whether it warns just if the log's file has anything after the entries that are counted.
spec fn warns_of_torn_entry(warnings: Warnings, files: Files) -> Bool {
  warnings.is_torn == (files.log_contents.size > files.log.size * records.entry_bytes)
}

// A lost end can be missed if the checkpoints couldn't be read, but then there's that warning.
spec fn warns_of_lost_end(warnings: Warnings, files: Files) -> Bool {
  is_loss_in(warnings.lost_end, files)
    or (warnings.lost_end is none and warnings.unreadable is not none)
}

spec fn has_due_warnings(warnings: Warnings, files: Files) -> Bool {
  warns_of_torn_entry(warnings, files) and warns_of_lost_end(warnings, files)
}

spec fn has_failed_to_read_log() -> Bool {
  log_file.find_end failed _ or log_file.checksum_at failed _ or log_file.read failed _
}

// Whether the log's file, however damaged, begins with these entries and has no good one next.
spec fn has_good_entries(contents: [u8], log: [Entry]) -> Bool {
  log_file.begins_with(contents, log) and is_in_order(log) and every next: Entry {
    if log_file.has_entry_at(contents, log.size, next) { not innings.can_follow(next, log) }
  }
}

// Whether the damage and the warning say just what follows those entries.
spec fn tells_of_rest(damage: Damage?, warnings: Warnings, contents: [u8], log: [Entry]) -> Bool {
  (damage is none) == log_file.is_file_of(contents, log) and match damage {
    none => warnings.is_torn == (contents.size > log.size * records.entry_bytes)
    some(:bad_entry(position)) => position == log.size
    some(:out_of_order(number)) => any next: Entry {
      log_file.has_entry_at(contents, log.size, next) and next.number == number
    }
  }
}

// Whether each checkpoint that would be trusted for an earlier over is right.
spec fn are_right_before(over: Int, files: Files) -> Bool {
  every earlier: Size, stored: StoredCheckpoint {
    if earlier < over and is_usable(stored, earlier, files) {
      innings.was_made_from(stored.checkpoint, files.log)
    }
  }
}

spec fn is_first_wrong(over: Int, files: Files) -> Bool {
  are_right_before(over, files) and any stored: StoredCheckpoint {
    is_usable(stored, over, files) and not innings.was_made_from(stored.checkpoint, files.log)
  }
}

// Whether the innings has a place for it.
spec fn is_allowed(request: Request, log: [Entry]) -> Bool {
  match request {
    :bowl(_) => true
    :amend(number, _) | :remove(number) => 1 <= number <= balls_in(log).size
    :insert(number, _) => 1 <= number <= balls_in(log).size + 1
  }
}

// Whether the entry says just what was asked for.
spec fn is_entry_for(entry: Entry, request: Request) -> Bool {
  match request {
    :bowl(ball) => entry.change == :set(ball)
    :amend(number, ball) => entry.number == number and entry.change == :set(ball)
    :insert(number, ball) => entry.number == number and entry.change == :insert(ball)
    :remove(number) => entry.number == number and entry.change is :remove
  }
}

// Whether it's that entry, and can be added to this log. A new ball gets the next number.
spec fn is_next_entry_for(entry: Entry, request: Request, log: [Entry]) -> Bool {
  is_entry_for(entry, request)
    and is_allowed(request, log)
    and if request is :bowl(_) { entry.number == balls_in(log).size + 1 }
}

// Whether the entry for this request would go at the end of the folder's log, and keep it in order.
spec fn goes_at_end(
  folder: Path,
  log: io.Appender,
  end: log_file.End,
  entry: Entry,
  request: Request,
) -> Bool {
  log.file.name == log_path(folder).display() and log.added.is_empty() and every files: Files {
    if folder_holds(folder, files) {
      log_file.is_end_of(end, files.log_contents, files.log)
        and is_next_entry_for(entry, request, files.log)
        and is_in_order(files.log + [entry])
    }
  }
}

// Whether the request's entry was added to these files, and `saved` has the totals of a full
// replay.
spec fn tells_what_was_saved(saved: Saved, request: Request, files: Files) -> Bool {
  has_due_warnings(saved.warnings, files) and any log_file.append(_, _, entry) returned _ {
    is_next_entry_for(entry, request, files.log)
      and saved.number == entry.number
      and saved.correction == innings.correction_to(balls_in(files.log), entry)
      and is_score_of(saved.totals, balls_in(files.log + [entry]))
  }
}

spec fn shows_no_loss(folder: Path) -> Bool {
  every files: Files {
    if folder_holds(folder, files) { is_loss_in(none, files) }
  }
}

// Whether the update is done just if the checkpoints were written. They're left alone if they
// couldn't be read, and otherwise the write is tried, unless it's put off for a lost end.
spec fn tells_of_update(update: CheckpointUpdate, warnings: Warnings) -> Bool {
  (update is :done) == (checkpoint_file.write returned _)
    and if warnings.unreadable is not none {
      checkpoint_file.write never called and update is :failed(_)
    } else if warnings.lost_end is not none {
      update is :postponed(_)
    } else {
      checkpoint_file.write called and update is not :postponed(_)
    }
}

// Whether the last of the first `kept` checkpoints is still usable once the entry is added.
spec fn can_keep(kept: Int, files: Files, entry: Entry) -> Bool {
  kept == 0 or any stored: StoredCheckpoint {
    is_usable(stored, kept, files) and stored.checkpoint.totals.balls < entry.number
  }
}

// Whether it keeps the checkpoints up to one that's still good after the entry that was just saved,
// and has a new one for each later over.
spec fn is_due(rebuild: Rebuild, folder: Path) -> Bool {
  any log_file.append(_, _, entry) returned new_end {
    rebuild.end == new_end and every files: Files {
      if folder_holds(folder, files) {
        can_keep(rebuild.kept, files, entry)
          and innings.are_checkpoints_after(rebuild.kept, rebuild.checkpoints, files.log + [entry])
      }
    }
  }
}
