// The storage engine. An innings is a folder, which holds the log of its balls and a checkpoint for
// each over. The log is the only truth, and the checkpoints can always be made again from it. The
// lock on the log covers the whole folder.
import io
import ./checkpoint_file { Rebuild, Unreadable }
import ./innings {
  Checkpoint, Correction, Damage, Entry, Innings, Tally, agrees_with, balls_in, is_in_order,
}
import ./log_file
import ./records { StoredCheckpoint }
import ./scoring { Ball, Over, Totals, is_score_of }

part store/meaning, store/locking, store/recovery, store/overs, store/listings, store/checking
part store/saving, store/rebuilding

// What the scorer asks to have saved.
pub type Request =
  | bowl(Ball)
  | amend(number: Int, Ball)
  | insert(number: Int, Ball)
  | remove(number: Int)

pub type Refusal =
  | not_started
  | already_started
  | name_taken(name: Text)
  | not_bowled(number: Int)
  | no_place(number: Int)
  | nothing_to_remove(number: Int)
  | no_finished_over(number: Int)

// The log has `entries`, but the last intact checkpoint was made from `checkpointed`, which is
// more. No checkpoint is written until its entries are on the disk, so a crash can't do this.
pub data LostEnd { entries: Size, checkpointed: Size }

// What reopening found wrong, though it didn't stop the command. With `unreadable`, the checkpoints
// couldn't be read, so the whole log was replayed. With `is_torn`, the log's last entry is bad, and
// isn't counted.
pub data Warnings { lost_end: LostEnd? = none, unreadable: io.Error? = none, is_torn: Bool = false }

pub data Score { totals: Totals, warnings: Warnings }
pub data FoundOver { over: Over, warnings: Warnings }

// `damage` is the log's first, and the items then come from the entries before it.
pub data Listing<T> { items: List<T>, warnings: Warnings = Warnings {}, damage: Damage? = none }

// What became of the checkpoints after an entry was saved. If they aren't brought up to date, the
// next ball or correction tries again.
pub type CheckpointUpdate =
  | done
  | failed(io.Error)
  | postponed(Rebuild)  // It would discard the only sign of a lost end, so the report comes first.

// What the scorer is told once an entry is safe on disk.
pub data Saved {
  number: Size,
  correction: Correction?,  // This is none for a new ball.
  totals: Totals,
  warnings: Warnings,
  update: CheckpointUpdate,
}

// `checkpoint` has the totals that reopening starts from.
pub data Report { totals: Totals, corrections: Tally, checkpoint: Totals, warnings: Warnings }

// A checkpoint passes for good, but differs from a full replay.
pub data WrongCheckpoint { over: Size }

const checkpoints_name = "checkpoints"
const mark_name = "balls.log.unsynced"

fn log_path(folder: Path) -> Path { "{folder}/balls.log" }
fn checkpoints_path(folder: Path) -> Path { "{folder}/{checkpoints_name}" }

// This empty file is there from before an entry is added until it's synced. The mark itself needs
// no sync, since after a power cut the log reads just as it is on the disk.
fn mark_path(folder: Path) -> Path { "{folder}/{mark_name}" }

pub fn start(folder: Path) {
  // It makes an empty log, and can't replace one that's there.
  claim never uses files except [files.read, io.make_folders, io.save_new]
  claim succeeds == any io.save_new(path, contents, _) returned _ {
    path == log_path(folder) and contents.is_empty()
  }

  io.make_folders(folder)

  // Without a log, these aren't an innings' own files, and the first ball would destroy them.
  for name in [checkpoints_name, mark_name] {
    if io.exists("{folder}/{name}") and not io.exists(log_path(folder)) {
      fail Refusal.name_taken(name)
    }
  }

  io.save_new(log_path(folder), []) catch io.Error { reason: :exists, .. } {
    fail Refusal.already_started
  }
}
