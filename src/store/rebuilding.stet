// Bringing the checkpoints up to date, once an entry has been saved.
part of store

// Replaces the checkpoints that showed a lost end, once that has been reported. It takes a turn of
// its own, so that a report that nobody is reading can't keep other commands out. If one of them
// has the lock or has added to the log, this fails and changes nothing.
pub fn finish_rebuild(folder: Path, rebuild: Rebuild) {
  claim never uses files except [
    files.read,
    io.open_to_write,
    io.File.lock,
    checkpoint_file.replace_after,
  ]
  claim before io.open_to_write(path, create, _) { path == log_path(folder) and not create }
  claim before io.File.lock(_, wait, _) { wait == 0s }
  claim succeeds == (checkpoint_file.replace_after returned _)
  claim before checkpoint_file.replace_after(path, kept, checkpoints, end) {
    path == checkpoints_path(folder)
      and kept == rebuild.kept
      and checkpoints == rebuild.checkpoints
      and end == rebuild.end
      and io.File.lock returned _
      and log_file.ends_at(_, end) returned true
  }

  log = io.open_to_write(log_path(folder), create: false)
  log.lock(wait: 0s)
  if not (is_log_of(folder, log) and log_file.ends_at(log, rebuild.end)) {
    fail log.error(:changed)
  }

  path = checkpoints_path(folder)
  checkpoint_file.replace_after(path, rebuild.kept, rebuild.checkpoints, rebuild.end)
}
