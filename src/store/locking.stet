// Opening the log and taking turns.
part of store

// Until the open file is locked, a writer may put a copy in its place.
fn is_log_of(folder: Path, log: io.File) -> Bool {
  io.stat(log_path(folder)) is some(named) and named.is_same_file(log.stat())
}

// Writers wait until the file is closed, so a reader never sees part of a change.
fn open_to_read(folder: Path) -> io.File {
  claim if succeeds { result.name == log_path(folder).display() }
  claim if succeeds {
    any io.File.lock(locked, _, _) returned _ { locked.name == result.name }
  }

  claim if fails Refusal(_) { io.open failed io.Error { reason: :missing, .. } }

  loop {
    log = io.open(log_path(folder)) catch io.Error { reason: :missing, .. } {
      fail Refusal.not_started
    }

    log.lock(shared: true)
    if is_log_of(folder, log) { return log }
  }
}

// Waits until nobody has the log's lock, without creating a log that has gone.
fn wait_for_turn(folder: Path) {
  claim never uses files except [files.read, io.open_to_write, io.File.lock]
  claim before io.open_to_write(path, create, _) { path == log_path(folder) and not create }

  log = io.open_to_write(log_path(folder), create: false) catch io.Error { reason: :missing, .. } {
    return
  }

  log.lock()
}

// Everyone else waits until the result is dropped.
//
// If the last writer left its mark, a sync may have failed. The entry would still read back, but no
// later sync would save it, and a power cut would make it a hole below the next. So the log is
// first replaced with a copy, all of which is on the disk.
fn open_to_write(folder: Path) -> io.Appender {
  claim if succeeds {
    result.file.name == log_path(folder).display() and result.added.is_empty()
  }

  claim if fails Refusal(_) { io.stat returned none }

  // Opening the log would create a missing one, so that's done only if it's there, with no wait.
  claim before io.open_appender(opened, _, wait, _) {
    wait == 0s and last io.stat(path) returned some(_) and path == opened
  }

  // It makes a copy unless the mark is gone, and the copy has just what it read under the lock.
  claim if succeeds {
    io.save returned _ or (last io.exists(path) returned false and path == mark_path(folder))
  }

  claim never uses files except [files.read, wait_for_turn, io.open_appender, io.save]
  claim before io.save(path, saved, durable) {
    path == log_path(folder)
      and durable
      and io.open_appender(path) returned _
      and after io.open_appender(_, _, _, _) returned _ {
        last io.read(from, _) returned found and from == path and found == saved
      }
  }

  var copied: List<u8>? = none
  loop {
    invariant copied is none or io.save returned _

    if io.stat(log_path(folder)) is none { fail Refusal.not_started }
    log = io.open_appender(log_path(folder), wait: 0s) catch io.Error { reason: :busy, .. } {
      wait_for_turn(folder)
      continue
    }

    if not io.exists(mark_path(folder)) { return log }

    // The copy has a lock of its own, which another writer may get first.
    contents = io.read(log_path(folder))
    if copied == some(contents) { return log }
    io.save(log_path(folder), contents)
    copied = contents
  }
}
