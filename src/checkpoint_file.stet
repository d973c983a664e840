// The file of checkpoints, which has a record for each finished over, in order. Any record in it
// may be torn, stale or from another log, so each is checked when it's used.
import io
import ./innings { Checkpoint }
import ./log_file
import ./records { StoredCheckpoint, checkpoint_bytes }

// The number of overs that the file has a record for.
pub fn overs(file: io.File) -> Size { file.size() / checkpoint_bytes }

// Returns the checkpoint at the end of this over, counting from 1, or none if its record is torn or
// damaged.
pub fn read(file: io.File, over: Size) -> StoredCheckpoint? {
  record = try file.read_exact((over - 1) * checkpoint_bytes, checkpoint_bytes)
  stored = try records.decode_checkpoint(try records.unseal(record, 0))
  if stored.checkpoint.totals.overs() == over { stored } else { none }
}

// Whether the log begins with the entries that the checkpoint was made from. It may not if one of
// the files was restored from a backup.
pub fn is_from_log(stored: StoredCheckpoint, log: io.File, end: log_file.End) -> Bool {
  checkpoint = stored.checkpoint
  checkpoint.replay_from <= checkpoint.log_size <= end.size
    and log_file.checksum_at(log, checkpoint.log_size) == stored.log_checksum
}

// Discards all but the first `kept` checkpoints, and adds those that were made from the log that
// ends at `end`.
pub fn replace_after(path: Path, kept: Size, checkpoints: [Checkpoint], end: log_file.End) {
  kept_bytes = kept * checkpoint_bytes
  if checkpoints.is_empty() and (io.stat(path)?.size else 0) == kept_bytes { return }

  var added = List<u8>()
  for checkpoint in checkpoints {
    stored = StoredCheckpoint { checkpoint, log_checksum: end.checksum }
    added.append(records.seal(records.encode_checkpoint(stored), 0))
  }

  var file = io.open_appender(path)
  file.cut_to(kept_bytes)
  file.add(added)
  file.sync()
}
