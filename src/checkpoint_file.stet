// The file of checkpoints, which has a record for each finished over, in order. Any record in it
// may be torn, stale or from another log, so each is checked when it's used.
import file_details
import io
import ./innings { Checkpoint, Entry, was_made_from }
import ./log_file
import ./records { StoredCheckpoint, checkpoint_bytes }

// A file error in reading the checkpoints. It has its own type so that it can't be taken for one
// from the log, which is the only kind that may stop a match.
pub data Unreadable { error: io.Error }

// A change to the file: all but its first `kept` checkpoints are discarded, and these are added.
// They were made from the log that ends at `end`.
pub data Rebuild { kept: Size, checkpoints: List<Checkpoint>, end: log_file.End }

// Whether these bytes have an intact record of this checkpoint, after `index` other records.
spec fn has_record_at(contents: [u8], index: Int, stored: StoredCheckpoint) -> Bool {
  at = index * checkpoint_bytes
  0 <= at <= contents.size - checkpoint_bytes
    and records.is_sealed(contents[at..at + checkpoint_bytes], 0)
    and records.decode_checkpoint(contents[at..at + 52]) == stored
}

// Whether the file has this checkpoint for this over, in that over's own place.
pub spec fn has_checkpoint(contents: [u8], over: Int, stored: StoredCheckpoint) -> Bool {
  has_record_at(contents, over - 1, stored) and stored.checkpoint.totals.legal_balls / 6 == over
}

// Whether the file has this checkpoint after `index` other records, and no intact one after it.
pub spec fn is_last_intact(contents: [u8], index: Int, stored: StoredCheckpoint) -> Bool {
  has_record_at(contents, index, stored) and every later: Size, other: StoredCheckpoint {
    if later > index { not has_record_at(contents, later, other) }
  }
}

// Whether the checkpoint's checksum says that it was made from the first `size` entries or fewer.
pub spec fn matches_log(stored: StoredCheckpoint, log_contents: [u8], size: Int) -> Bool {
  stored.checkpoint.replay_from <= stored.checkpoint.log_size <= size
    and log_file.checksum_in(log_contents, stored.checkpoint.log_size) == stored.log_checksum
}

// Whether every intact record was right for this log when it was made. Any may be stale by now.
pub spec fn is_made_from(contents: [u8], log: [Entry]) -> Bool {
  every index: Size, stored: StoredCheckpoint {
    if has_record_at(contents, index, stored) { was_made_from(stored.checkpoint, log) }
  }
}

// What recovery takes on trust: a checkpoint that passes both of its checksums and isn't stale was
// made from this log. This allows torn and stale records, and those of another log.
pub spec fn is_honest(contents: [u8], log_contents: [u8], log: [Entry]) -> Bool {
  every over: Size, stored: StoredCheckpoint {
    if has_checkpoint(contents, over, stored)
        and matches_log(stored, log_contents, log.size)
        and not innings.is_stale_in(stored.checkpoint, log) {
      was_made_from(stored.checkpoint, log)
    }
  }
}

// Whether `added` is a record for each of these checkpoints, in order, and nothing else.
pub spec fn are_records_of(added: [u8], checkpoints: [Checkpoint], log_checksum: u32) -> Bool {
  added.size == checkpoints.size * checkpoint_bytes and every index, checkpoint in checkpoints {
    has_record_at(added, index, StoredCheckpoint { checkpoint, log_checksum })
  }
}

// Like `io.stat`, but fails for a symbolic link, without looking where it leads.
fn stat_unless_link(path: Path) -> io.Stat? {
  found = try io.stat_no_follow(path)
  if found.kind is :link { fail io.error(path, :link) }
  found
}

// Returns none if there's no such file.
pub fn open(path: Path) -> io.File? {
  claim never uses files except [files.read]
  claim if succeeds and result is some(file) { file.name == path.display() }
  claim if succeeds and result is none { io.open failed io.Error { reason: :missing, .. } }

  _ = stat_unless_link(path) catch error { fail Unreadable { error } }
  file = io.open(path) catch error {
    if error.reason is :missing { return none }
    fail Unreadable { error }
  }

  // A folder or a pipe opens too, and if its size is small, no read would be there to fail.
  found = file.stat() catch error { fail Unreadable { error } }
  match found.kind {
    :file => file
    :folder => fail Unreadable { error: file.error(:is_folder) }
    else => fail Unreadable { error: file.error(:not_file) }
  }
}

// The number of overs that the file has a record for.
pub fn overs(file: io.File) -> Size {
  claim every contents: List<u8> {
    if succeeds and io.holds(file.name, contents) { result == contents.size / checkpoint_bytes }
  }

  size = file.size() catch error { fail Unreadable { error } }
  size / checkpoint_bytes
}

// Returns the record in this over's place, counting from 1, or none if it's torn or damaged.
fn read_record(file: io.File, over: Size) -> StoredCheckpoint? {
  claim every contents: List<u8>, stored: StoredCheckpoint {
    if succeeds and io.holds(file.name, contents) {
      (result == some(stored)) == has_record_at(contents, over - 1, stored)
    }
  }

  at = (over - 1) * checkpoint_bytes
  record = file.read_exact(at, checkpoint_bytes) catch error { fail Unreadable { error } }
  records.decode_checkpoint(try records.unseal(try record, 0))
}

// Returns the checkpoint at the end of this over, or none if its record is torn, damaged or another
// over's.
pub fn read(file: io.File, over: Size) -> StoredCheckpoint? {
  claim never uses files except [files.read]
  claim every contents: List<u8>, stored: StoredCheckpoint {
    if succeeds and io.holds(file.name, contents) {
      (result == some(stored)) == has_checkpoint(contents, over, stored)
    }
  }

  stored = try read_record(file, over)
  if stored.checkpoint.totals.overs() == over { stored } else { none }
}

// Returns the last checkpoint that's intact, even if it's stale or out of place.
pub fn last_intact(file: io.File) -> StoredCheckpoint? {
  claim never uses files except [files.read]
  claim every contents: List<u8>, stored: StoredCheckpoint {
    if succeeds and io.holds(file.name, contents) {
      (result == some(stored)) == any index: Size { is_last_intact(contents, index, stored) }
    }
  }

  for over in reverse 1..=overs(file) {
    invariant every contents: List<u8>, later: Size, other: StoredCheckpoint {
      if io.holds(file.name, contents) and later >= over {
        not has_record_at(contents, later, other)
      }
    }

    if read_record(file, over) is some(stored) { return stored }
  }

  none
}

// Whether the log begins with the entries that the checkpoint was made from. It may not if one of
// the files was restored from a backup.
pub fn is_from_log(stored: StoredCheckpoint, log: io.File, end: log_file.End) -> Bool {
  claim never uses files except [files.read]
  claim every contents: List<u8> {
    if succeeds and io.holds(log.name, contents) {
      result == matches_log(stored, contents, end.size)
    }
  }

  checkpoint = stored.checkpoint
  checkpoint.replay_from <= checkpoint.log_size <= end.size
    and log_file.checksum_at(log, checkpoint.log_size) == stored.log_checksum
}

fn encode_all(checkpoints: [Checkpoint], log_checksum: u32) -> List<u8> {
  claim are_records_of(result, checkpoints, log_checksum)

  var added = List<u8>()
  for checkpoint in checkpoints {
    stored = StoredCheckpoint { checkpoint, log_checksum }
    added.append(records.seal(records.encode_checkpoint(stored), 0))
  }

  added
}

// Whether the open file has this name and no other, so that changing it changes nothing else.
fn is_only_name(path: Path, file: io.File) -> Bool {
  opened = file_details.metadata_of(file)
  named = file_details.metadata(path, follow: false) else return false
  named.is_same_file(opened) and named.links == 1
}

// Carries out the rebuild.
//
// The caller has the log's lock, so no other command has this file's. If it's taken, another
// program has it, or this file is the log itself under a second name. Either way, this fails with
// `busy` and changes nothing. It also fails rather than write through a link of either kind.
pub fn write(path: Path, rebuild: Rebuild) {
  claim before io.open_appender(opened, _, wait, _) { opened == path and wait == 0s }
  claim before io.Appender.cut_to(_, size) { size == rebuild.kept * checkpoint_bytes }
  claim before io.Appender.add(file, added) {
    file.size == rebuild.kept * checkpoint_bytes
      and are_records_of(added, rebuild.checkpoints, rebuild.end.checksum)
  }

  // It changes only a file that has this very name, and no other.
  claim before io.Appender.add(_, _) { io.Appender.cut_to returned _ }
  claim before io.Appender.cut_to(_, _) {
    any file_details.metadata(at, follow) returned some(named) {
      at == path
        and not follow
        and named.links == 1
        and any file_details.metadata_of(_) returned opened { named.is_same_file(opened) }
    }
  }

  // It writes unless there's nothing to add and nothing to discard.
  claim if succeeds {
    io.Appender.add returned _
      or (rebuild.checkpoints.is_empty() and any io.stat_no_follow(at) returned found {
        at == path and (found?.size else 0) == rebuild.kept * checkpoint_bytes
      })
  }

  claim if succeeds {
    after io.Appender.add(_, _) returned _ { io.Appender.sync returned _ }
  }

  claim never uses files except [
    files.read,
    io.open_appender,
    io.Appender.cut_to,
    io.Appender.add,
    io.Appender.sync,
  ]

  kept_bytes = rebuild.kept * checkpoint_bytes
  size = stat_unless_link(path)?.size else 0
  if rebuild.checkpoints.is_empty() and size == kept_bytes { return }

  added = encode_all(rebuild.checkpoints, rebuild.end.checksum)
  var file = io.open_appender(path, wait: 0s)
  if not is_only_name(path, file.file) {
    fail io.Error { path: "{file.file.name} (which is a link to another file)", reason: :denied }
  }

  file.cut_to(kept_bytes)
  file.add(added)
  file.sync()
}

// A file that has only this log's checkpoints stays so when the log grows, and wherever a kill
// stops `write`. So in such a file, recovery takes nothing on trust.
pub proof fn stays_made_from_log(
  contents: [u8],
  log: [Entry],
  entry: Entry,
  kept: Size,
  checkpoints: [Checkpoint],
  log_checksum: u32,
  added: [u8],
) {
  require is_made_from(contents, log) and kept * checkpoint_bytes <= contents.size
  require every checkpoint in checkpoints { was_made_from(checkpoint, log + [entry]) }
  require are_records_of(added, checkpoints, log_checksum)

  claim is_made_from(contents, log + [entry])
  claim every written in 0..=added.size {
    is_made_from(contents[..kept * checkpoint_bytes] + added[..written], log + [entry])
  }
}

pub proof fn own_checkpoints_are_honest(contents: [u8], log_contents: [u8], log: [Entry]) {
  require contents.is_empty() or is_made_from(contents, log)

  claim is_honest(contents, log_contents, log)
}
