// Bringing the checkpoints up to date, once an entry has been saved.
part of store

// Gives each over that `current` has finished a checkpoint, in a log that now ends at `end`. It
// can't fail, since the scorer would then enter a saved ball twice.
fn update_checkpoints(
  folder: Path,
  current: Innings,
  end: log_file.End,
  warnings: Warnings,
) -> CheckpointUpdate {
  claim never uses files except [checkpoint_file.write]

  // Checkpoints that couldn't be read may show a loss, so they're left as they are.
  if warnings.unreadable is some(e) { return :failed(e) }

  rebuild = Rebuild { kept: current.base.overs(), checkpoints: current.new_checkpoints(), end }
  if warnings.lost_end is not none { return :postponed(rebuild) }

  checkpoint_file.write(checkpoints_path(folder), rebuild) catch e { return :failed(e) }
  :done
}

// Replaces the checkpoints that showed a lost end, once that has been reported. It takes a turn of
// its own, so that a report that nobody is reading can't keep other commands out. If one of them
// has the lock or has added to the log, this fails and changes nothing.
pub fn finish_rebuild(folder: Path, rebuild: Rebuild) {
  claim never uses files except [files.read, io.open_to_write, io.File.lock, checkpoint_file.write]
  claim before io.open_to_write(path, create, _) { path == log_path(folder) and not create }
  claim before io.File.lock(_, wait, _) { wait == 0s }
  claim succeeds == (checkpoint_file.write returned _)
  claim before checkpoint_file.write(path, written) {
    path == checkpoints_path(folder)
      and written == rebuild
      and io.File.lock returned _
      and log_file.ends_at(_, rebuild.end) returned true
  }

  log = io.open_to_write(log_path(folder), create: false)
  log.lock(wait: 0s)
  if not (is_log_of(folder, log) and log_file.ends_at(log, rebuild.end)) {
    fail log.error(:changed)
  }

  checkpoint_file.write(checkpoints_path(folder), rebuild)
}
