// The storage engine. An innings is a folder, which holds the log of its balls and a checkpoint for
// each over. The log is the only truth, and the checkpoints can always be made again from it. The
// lock on the log covers the whole folder.
import io
import ./checkpoint_file { Unreadable }
import ./innings {
  Checkpoint, Correction, Entry, Innings, Tally, agrees_with, balls_in, is_in_order,
}
import ./log_file
import ./records { StoredCheckpoint }
import ./scoring { Ball, Over, Totals, is_score_of }

// What the scorer asks to have saved.
pub type Request =
  | bowl(Ball)
  | amend(number: Int, Ball)
  | insert(number: Int, Ball)
  | remove(number: Int)

pub type Refusal =
  | not_started
  | already_started
  | name_taken(name: Text)
  | not_bowled(number: Int)
  | no_place(number: Int)
  | nothing_to_remove(number: Int)
  | no_finished_over(number: Int)

// The log has `entries`, but the last intact checkpoint was made from `checkpointed`, which is
// more. No checkpoint is written until its entries are on the disk, so a crash can't do this.
pub data LostEnd { entries: Size, checkpointed: Size }

// What reopening found wrong, though it didn't stop the command. With `unreadable`, the checkpoints
// couldn't be read, so the whole log was replayed. With `is_torn`, the log's last entry is bad, and
// isn't counted.
pub data Warnings { lost_end: LostEnd? = none, unreadable: io.Error? = none, is_torn: Bool = false }

pub data Score { totals: Totals, warnings: Warnings }
pub data FoundOver { over: Over, warnings: Warnings }

pub type Damage = bad_entry(log_file.Damaged) | out_of_order(innings.NoSuchBall)

// `damage` is the log's first, and the items then come from the entries before it.
pub data Listing<T> { items: List<T>, warnings: Warnings = Warnings {}, damage: Damage? = none }

// The change to the checkpoints that's due once the log ends at `end`.
pub type Rebuild { kept: Size, checkpoints: List<Checkpoint>, end: log_file.End }

// What the scorer is told once an entry is safe on disk. If the checkpoints couldn't be brought up
// to date, the next ball or correction tries again.
pub data Saved {
  number: Size,
  correction: Correction?,  // This is none for a new ball.
  totals: Totals,
  warnings: Warnings,
  checkpoint_error: io.Error? = none,
  postponed: Rebuild? = none,  // This would discard the only sign of `warnings.lost_end`.
}

// `checkpoint` has the totals that reopening starts from.
pub data Report { totals: Totals, corrections: Tally, checkpoint: Totals, warnings: Warnings }

// A checkpoint passes for good, but differs from a full replay.
pub data WrongCheckpoint { over: Size }

const checkpoints_name = "checkpoints"
const mark_name = "balls.log.unsynced"

fn log_path(folder: Path) -> Path { "{folder}/balls.log" }
fn checkpoints_path(folder: Path) -> Path { "{folder}/{checkpoints_name}" }

// This empty file is there from before an entry is added until it's synced. The mark itself needs
// no sync, since after a power cut the log reads just as it is on the disk.
fn mark_path(folder: Path) -> Path { "{folder}/{mark_name}" }

// For claims: the bytes of the two files, and the entries that the log's bytes stand for. A missing
// file of checkpoints is like an empty one.
data Files { log_bytes: List<u8>, checkpoint_bytes: List<u8>, log: List<Entry> }

spec fn Files.checkpoint_count(self) -> Int { @checkpoint_bytes.size / records.checkpoint_bytes }

// Whether every read so far has found these files. The log may end in a half-written entry, and any
// checkpoint may be torn, stale, from another log or forged.
spec fn has_found(folder: Path, files: Files) -> Bool {
  io.holds(log_path(folder).display(), files.log_bytes)
    and io.holds(checkpoints_path(folder).display(), files.checkpoint_bytes)
    and log_file.is_file_of(files.log_bytes, files.log)
    and is_in_order(files.log)
}

// The same, with no forged checkpoint that would be trusted.
spec fn folder_holds(folder: Path, files: Files) -> Bool {
  has_found(folder, files)
    and checkpoint_file.is_honest(files.checkpoint_bytes, files.log_bytes, files.log)
}

spec fn holds_up_to(folder: Path, files: Files, end: log_file.End) -> Bool {
  folder_holds(folder, files) and log_file.is_end_of(end, files.log_bytes, files.log)
}

// Whether the file has this checkpoint for this over, and it's from this log and isn't stale.
spec fn is_usable(stored: StoredCheckpoint, over: Int, files: Files) -> Bool {
  checkpoint_file.has_checkpoint(files.checkpoint_bytes, over, stored)
    and checkpoint_file.matches_log(stored, files.log_bytes, files.log.size)
    and not innings.is_stale_in(stored.checkpoint, files.log)
}

// Whether it starts from the beginning, or from a checkpoint in the file that isn't stale.
spec fn starts_from_usable(recovered: Innings, files: Files) -> Bool {
  recovered.base == Totals {} or any stored: StoredCheckpoint {
    is_usable(stored, recovered.base.overs(), files) and recovered.base == stored.checkpoint.totals
  }
}

// If so, it starts where an over ends as the balls now stand.
proof fn starts_after_an_over(recovered: Innings, files: Files) {
  require checkpoint_file.is_honest(files.checkpoint_bytes, files.log_bytes, files.log)
  require starts_from_usable(recovered, files)

  claim innings.is_score_after_over(recovered.base, recovered.base.overs(), files.log)

  prove every stored: StoredCheckpoint {
    if is_usable(stored, recovered.base.overs(), files) {
      innings.is_score_after_over(stored.checkpoint.totals, recovered.base.overs(), files.log)
    }
  } by {
    innings.fresh_checkpoint_is_right(stored.checkpoint, files.log)
  }
}

// Whether it's the file's last checkpoint, and would still be usable after a correction at this
// number.
spec fn is_last_and_usable(stored: StoredCheckpoint, files: Files, corrected: Int?) -> Bool {
  is_usable(stored, files.checkpoint_count(), files)
    and if corrected is some(number) { number > stored.checkpoint.totals.balls }
}

// Whether the last intact checkpoint shows this loss.
spec fn shows_loss(files: Files, lost: LostEnd) -> Bool {
  lost.entries == files.log.size
    and lost.entries < lost.checkpointed
    and any index: Size, last: StoredCheckpoint {
      checkpoint_file.is_last_intact(files.checkpoint_bytes, index, last)
        and last.checkpoint.log_size == lost.checkpointed
    }
}

// A missing file is never read, so `folder_holds` then allows any checkpoints.
spec fn has_no_checkpoints() -> Bool { checkpoint_file.open returned none }

// Whether `found` is the loss that the files show, or none if they show none.
spec fn is_loss_in(found: LostEnd?, files: Files) -> Bool {
  if found is some(lost) {
    shows_loss(files, lost)
  } else {
    has_no_checkpoints() or every index: Size, last: StoredCheckpoint {
      if checkpoint_file.is_last_intact(files.checkpoint_bytes, index, last) {
        last.checkpoint.log_size <= files.log.size
      }
    }
  }
}

// Whether it warns just if the log's file has anything after the entries that are counted.
spec fn warns_of_torn_entry(warnings: Warnings, files: Files) -> Bool {
  warnings.is_torn == (files.log_bytes.size > files.log.size * records.entry_bytes)
}

// Whether it warns of a torn entry and of a lost end. A lost end can be missed if the checkpoints
// couldn't be read, but then there's that warning.
spec fn warns_of_loss(warnings: Warnings, files: Files) -> Bool {
  warns_of_torn_entry(warnings, files)
    and (is_loss_in(warnings.lost_end, files)
      or (warnings.lost_end is none and warnings.unreadable is not none))
}

spec fn has_failed_to_read_log() -> Bool {
  log_file.find_end failed _ or log_file.checksum_at failed _ or log_file.read failed _
}

pub fn start(folder: Path) {
  // It makes an empty log, and can't replace one that's there.
  claim never uses files except [files.read, io.make_folders, io.save_new]
  claim succeeds == any io.save_new(path, contents, _) returned _ {
    path == log_path(folder) and contents.is_empty()
  }

  io.make_folders(folder)

  // Without a log, these aren't an innings' own files, and the first ball would destroy them.
  for name in [checkpoints_name, mark_name] {
    if io.exists("{folder}/{name}") and not io.exists(log_path(folder)) {
      fail Refusal.name_taken(name)
    }
  }

  io.save_new(log_path(folder), []) catch io.Error { reason: :exists, .. } {
    fail Refusal.already_started
  }
}

// Until the open file is locked, a writer may put a copy in its place.
fn is_log_of(folder: Path, log: io.File) -> Bool {
  io.stat(log_path(folder)) is some(named) and named.is_same_file(log.stat())
}

// Writers wait until the file is closed, so a reader never sees part of a change.
fn open_to_read(folder: Path) -> io.File {
  claim if succeeds { result.name == log_path(folder).display() }
  claim if succeeds {
    any io.File.lock(locked, _, _) returned _ { locked.name == result.name }
  }

  claim if fails Refusal(_) { io.open failed io.Error { reason: :missing, .. } }

  loop {
    log = io.open(log_path(folder)) catch io.Error { reason: :missing, .. } {
      fail Refusal.not_started
    }

    log.lock(shared: true)
    if is_log_of(folder, log) { return log }
  }
}

// Waits until nobody has the log's lock, without creating a log that has gone.
fn wait_for_turn(folder: Path) {
  claim never uses files except [files.read, io.open_to_write, io.File.lock]
  claim before io.open_to_write(path, create, _) { path == log_path(folder) and not create }

  log = io.open_to_write(log_path(folder), create: false) catch io.Error { reason: :missing, .. } {
    return
  }

  log.lock()
}

// Everyone else waits until the result is dropped.
//
// If the last writer left its mark, a sync may have failed. The entry would still read back, but no
// later sync would save it, and a power cut would make it a hole below the next. So the log is
// first replaced with a copy, all of which is on the disk.
fn open_to_write(folder: Path) -> io.Appender {
  claim if succeeds {
    result.file.name == log_path(folder).display() and result.added.is_empty()
  }

  claim if fails Refusal(_) { io.stat returned none }

  // Opening the log would create a missing one, so that's done only if it's there, with no wait.
  claim before io.open_appender(opened, _, wait, _) {
    wait == 0s and last io.stat(path) returned some(_) and path == opened
  }

  // It makes a copy unless the mark is gone, and the copy has just what it read under the lock.
  claim if succeeds {
    io.save returned _ or (last io.exists(path) returned false and path == mark_path(folder))
  }

  claim never uses files except [files.read, wait_for_turn, io.open_appender, io.save]
  claim before io.save(path, saved, durable) {
    path == log_path(folder)
      and durable
      and io.open_appender(path) returned _
      and after io.open_appender(_, _, _, _) returned _ {
        last io.read(from, _) returned found and from == path and found == saved
      }
  }

  var copied: List<u8>? = none
  loop {
    invariant copied is none or io.save returned _

    if io.stat(log_path(folder)) is none { fail Refusal.not_started }
    log = io.open_appender(log_path(folder), wait: 0s) catch io.Error { reason: :busy, .. } {
      wait_for_turn(folder)
      continue
    }

    if not io.exists(mark_path(folder)) { return log }

    // The copy has a lock of its own, which another writer may get first.
    contents = io.read(log_path(folder))
    if copied == some(contents) { return log }
    io.save(log_path(folder), contents)
    copied = contents
  }
}

fn find_lost_end(folder: Path, end: log_file.End) -> LostEnd? {
  claim never uses files except [files.read]
  claim every files: Files {
    if succeeds and holds_up_to(folder, files, end) { is_loss_in(result, files) }
  }

  // Whatever a crash leaves of this log's own checkpoints, they show no loss.
  claim every files: Files {
    if succeeds
        and holds_up_to(folder, files, end)
        and checkpoint_file.is_made_from(files.checkpoint_bytes, files.log) {
      result is none
    }
  }

  file = try checkpoint_file.open(checkpoints_path(folder))
  checkpointed = (try checkpoint_file.last_intact(file)).checkpoint.log_size
  if checkpointed > end.size { LostEnd { entries: end.size, checkpointed } } else { none }
}

// Rebuilds the innings from the last checkpoint that can be trusted, or else from the whole log. If
// there's about to be a correction, the checkpoint has to be from before the `corrected` number.
fn recover(folder: Path, log: io.File, end: log_file.End, corrected: Int? = none) -> Innings {
  proved require log.name == log_path(folder).display()

  claim never uses files except [files.read]
  claim every files: Files {
    if holds_up_to(folder, files, end) {
      if succeeds { agrees_with(result, files.log) } else { fails io.Error or fails Unreadable }
    }
  }

  claim if succeeds and corrected is some(number) and number >= 1 { result.base.balls < number }

  claim every files: Files {
    if succeeds and holds_up_to(folder, files, end) { starts_from_usable(result, files) }
  }

  // The file's last checkpoint is used whenever it can be.
  claim every files: Files, last: StoredCheckpoint {
    if succeeds
        and holds_up_to(folder, files, end)
        and io.open never failed
        and is_last_and_usable(last, files, corrected) {
      result.base == last.checkpoint.totals
    }
  }

  file = checkpoint_file.open(checkpoints_path(folder)) else return replay_all(log, end)
  var first_corrected = corrected
  for over in reverse 1..=checkpoint_file.overs(file) {
    invariant if corrected is some(number) { first_corrected is some(first) and first <= number }
    invariant every files: Files, last: StoredCheckpoint {
      if holds_up_to(folder, files, end) and is_last_and_usable(last, files, corrected) {
        over == files.checkpoint_count() and first_corrected == corrected
      }
    }

    stored = checkpoint_file.read(file, over) else continue
    checkpoint = stored.checkpoint
    if first_corrected is some(number) and number <= checkpoint.totals.balls { continue }
    if not checkpoint_file.is_from_log(stored, log, end) { continue }

    entries = log_file.read(log, checkpoint.replay_from, end)
    prove every files: Files {
      if holds_up_to(folder, files, end) {
        checkpoint_file.has_checkpoint(files.checkpoint_bytes, over, stored)
          and checkpoint_file.matches_log(stored, files.log_bytes, files.log.size)
          and (innings.is_stale_in(checkpoint, files.log)
            or innings.was_made_from(checkpoint, files.log))
          and entries == files.log[checkpoint.replay_from..]
      }
    }

    return innings.resume(checkpoint, entries) catch innings.Stale(stale) {
      first_corrected = stale.number  // This saves reading the log again for each stale checkpoint.
      continue
    }
  }

  replay_all(log, end)
}

// Like `recover`, but no trouble with the checkpoints can stop it.
fn recover_with_warnings(
  folder: Path,
  log: io.File,
  end: log_file.End,
  corrected: Int? = none,
) -> (Innings, Warnings) {
  proved require log.name == log_path(folder).display()

  claim every files: Files {
    if succeeds and holds_up_to(folder, files, end) { warns_of_loss(result.1, files) }
  }

  claim every files: Files {
    if holds_up_to(folder, files, end) {
      if succeeds { agrees_with(result.0, files.log) } else { fails io.Error }
    }
  }

  claim if succeeds and corrected is some(number) and number >= 1 { result.0.base.balls < number }

  claim every files: Files {
    if succeeds and holds_up_to(folder, files, end) { starts_from_usable(result.0, files) }
  }

  var warnings = Warnings { is_torn: end.is_torn }
  recovered = {
    warnings.lost_end = find_lost_end(folder, end)
    recover(folder, log, end, corrected)
  } catch Unreadable(failure) {
    warnings.unreadable = failure.error
    replay_all(log, end)
  }

  (recovered, warnings)
}

fn replay_all(log: io.File, end: log_file.End) -> Innings {
  claim if succeeds { result.base == Totals {} }
  claim every contents: List<u8>, entries: List<Entry> {
    if io.holds(log.name, contents) and log_file.is_end_of(end, contents, entries) {
      if succeeds {
        agrees_with(result, entries)
      } else {
        fails io.Error or not is_in_order(entries)
      }
    }
  }

  innings.replay(log_file.read(log, 0, end))
}

pub fn score(folder: Path) -> Score {
  claim never uses files except [files.read, io.File.lock]

  // No file error stops it but one from the log.
  claim if fails io.Error(_) { open_to_read failed _ or has_failed_to_read_log() }

  // The score is that of a full replay, and nothing that a crash leaves is taken for damage.
  claim every files: Files {
    if folder_holds(folder, files) {
      if succeeds {
        is_score_of(result.totals, balls_in(files.log)) and warns_of_loss(result.warnings, files)
      } else {
        fails io.Error or open_to_read failed _
      }
    }
  }

  log = open_to_read(folder)
  (recovered, warnings) = recover_with_warnings(folder, log, log_file.find_end(log))
  Score { totals: recovered.totals(), warnings }
}

// The totals in this over's checkpoint, or none if it can't be trusted. A good checkpoint for a
// later over doesn't vouch for it, so only the log can say whether it's stale.
fn checkpointed_totals(folder: Path, log: io.File, end: log_file.End, over: Size) -> Totals? {
  proved require log.name == log_path(folder).display()

  claim every files: Files {
    if holds_up_to(folder, files, end) {
      if succeeds {
        if result is some(found) { innings.is_score_after_over(found, over, files.log) }
      } else {
        fails io.Error or fails Unreadable
      }
    }
  }

  if over == 0 { return Totals {} }
  file = try checkpoint_file.open(checkpoints_path(folder))
  stored = try checkpoint_file.read(file, over)
  if not checkpoint_file.is_from_log(stored, log, end) { return none }

  stored.checkpoint.totals_unless_stale(log_file.read(log, stored.checkpoint.log_size, end))
}

fn checkpointed_over(folder: Path, log: io.File, end: log_file.End, number: Size) -> Over? {
  proved require log.name == log_path(folder).display() and number >= 1

  Over {
    start: try checkpointed_totals(folder, log, end, number - 1),
    end: try checkpointed_totals(folder, log, end, number),
  }
}

// An over comes from the checkpoints at its two ends, or if either can't be used, from a replay.
pub fn look_up_over(folder: Path, number: Int) -> FoundOver {
  claim never uses files except [files.read, io.File.lock]

  // No file error stops it but one from the log.
  claim if fails io.Error(_) { open_to_read failed _ or has_failed_to_read_log() }

  // The over is that of a full replay, whatever is left in the checkpoints, and no finished over is
  // refused.
  claim every files: Files {
    if folder_holds(folder, files) {
      if succeeds {
        innings.is_over_in(result.over, number, files.log) and warns_of_loss(result.warnings, files)
      } else {
        fails io.Error or open_to_read failed _ or not innings.is_finished_over(number, files.log)
      }
    }
  }

  log = open_to_read(folder)
  if number < 1 { fail Refusal.no_finished_over(number) }

  end = log_file.find_end(log)
  var (recovered, warnings) = recover_with_warnings(folder, log, end)
  prove every files: Files {
    if folder_holds(folder, files) {
      innings.is_score_after_over(recovered.base, recovered.base.overs(), files.log)
    }
  } by {
    starts_after_an_over(recovered, files)
  }

  found = if number > recovered.base.overs() {
    recovered.over(number)
  } else {
    checkpointed = checkpointed_over(folder, log, end, number) catch Unreadable(failure) {
      warnings.unreadable = failure.error
      none
    }

    checkpointed else replay_all(log, end).over(number)
  }

  over = found else fail Refusal.no_finished_over(number)
  FoundOver { over, warnings }
}

// Whether the log's file, however damaged, begins with these entries and has no good one next.
spec fn has_good_entries(contents: [u8], log: [Entry]) -> Bool {
  log_file.begins_with(contents, log) and is_in_order(log) and every next: Entry {
    if log_file.has_entry_at(contents, log.size, next) { not innings.can_follow(next, log) }
  }
}

// Whether the damage and the warning say just what follows those entries.
spec fn tells_of_rest(damage: Damage?, warnings: Warnings, contents: [u8], log: [Entry]) -> Bool {
  (damage is none) == log_file.is_file_of(contents, log) and match damage {
    none => warnings.is_torn == (contents.size > log.size * records.entry_bytes)
    some(:bad_entry(at)) => at.position == log.size
    some(:out_of_order(missing)) => any next: Entry {
      log_file.has_entry_at(contents, log.size, next) and next.number == missing.number
    }
  }
}

fn read_good_entries(log: io.File) -> Listing<Entry> {
  claim if succeeds { is_in_order(result.items) }
  claim every contents: List<u8>, good: List<Entry> {
    if succeeds and io.holds(log.name, contents) and has_good_entries(contents, good) {
      result.items == good and tells_of_rest(result.damage, result.warnings, contents, good)
    }
  }

  var (items, rest) = log_file.read_until_damage(log)
  if innings.find_out_of_order(items) is some(position) {
    missing = innings.NoSuchBall { number: items[position].number }
    items.truncate(position)
    return Listing { items, damage: :out_of_order(missing) }
  }

  position = items.size
  if rest is :damaged {
    return Listing { items, damage: :bad_entry(log_file.Damaged { position }) }
  }

  Listing { items, warnings: Warnings { is_torn: rest is :torn } }
}

pub fn list_balls(folder: Path) -> Listing<Ball> {
  claim never uses files except [files.read, io.File.lock]
  claim succeeds or fails io.Error or open_to_read failed _
  claim every contents: List<u8>, log: List<Entry> {
    if succeeds
        and io.holds(log_path(folder).display(), contents)
        and has_good_entries(contents, log) {
      result.items == balls_in(log) and tells_of_rest(result.damage, result.warnings, contents, log)
    }
  }

  good = read_good_entries(open_to_read(folder))
  items = innings.replay(good.items).replayed_balls()
  Listing { items, warnings: good.warnings, damage: good.damage }
}

pub fn history(folder: Path) -> Listing<Correction> {
  claim never uses files except [files.read, io.File.lock]
  claim succeeds or fails io.Error or open_to_read failed _
  claim every contents: List<u8>, log: List<Entry> {
    if succeeds
        and io.holds(log_path(folder).display(), contents)
        and has_good_entries(contents, log) {
      result.items == innings.corrections_in(log)
        and tells_of_rest(result.damage, result.warnings, contents, log)
    }
  }

  good = read_good_entries(open_to_read(folder))
  Listing { items: innings.history(good.items), warnings: good.warnings, damage: good.damage }
}

// Whether each checkpoint that would be trusted for an earlier over is right.
spec fn are_right_before(over: Int, files: Files) -> Bool {
  every earlier: Size, stored: StoredCheckpoint {
    if earlier < over and is_usable(stored, earlier, files) {
      innings.was_made_from(stored.checkpoint, files.log)
    }
  }
}

spec fn is_first_wrong(over: Int, files: Files) -> Bool {
  are_right_before(over, files) and any stored: StoredCheckpoint {
    is_usable(stored, over, files) and not innings.was_made_from(stored.checkpoint, files.log)
  }
}

// Finds the first over whose checkpoint would be trusted, but isn't the one in `replayed`, which
// has those of a full replay of the entries.
fn find_wrong_checkpoint(
  folder: Path,
  log: io.File,
  end: log_file.End,
  entries: [Entry],
  replayed: [Checkpoint],
) -> Size? {
  proved require log.name == log_path(folder).display()
  proved require is_in_order(entries) and innings.are_checkpoints_after(0, replayed, entries)

  claim every files: Files {
    if succeeds and has_found(folder, files) and files.log == entries and end.size == entries.size {
      if result is some(over) {
        is_first_wrong(over, files)
      } else {
        has_no_checkpoints() or are_right_before(files.checkpoint_count() + 1, files)
      }
    }
  }

  file = try checkpoint_file.open(checkpoints_path(folder))
  lowest = innings.lowest_numbers(entries)
  for over in 1..=checkpoint_file.overs(file) {
    invariant every files: Files {
      if has_found(folder, files) and files.log == entries and end.size == entries.size {
        are_right_before(over, files)
      }
    }

    stored = checkpoint_file.read(file, over) else continue
    checkpoint = stored.checkpoint
    is_stale = lowest.get(checkpoint.log_size) is some(number) and number <= checkpoint.totals.balls
    prove is_stale == innings.is_stale_in(checkpoint, entries)
    prove if not is_stale and checkpoint.replay_from <= checkpoint.log_size <= entries.size {
      innings.was_made_from(checkpoint, entries) == checkpoint.is_among(replayed)
    } by {
      innings.replay_tells_if_right(checkpoint, replayed, entries)
    }

    if is_stale or checkpoint.is_among(replayed) { continue }
    if checkpoint_file.is_from_log(stored, log, end) { return over }
  }

  none
}

// Replays the whole log, and compares the checkpoints with it.
pub fn check(folder: Path) -> Report {
  claim never uses files except [files.read, io.File.lock]
  claim every files: Files {
    if folder_holds(folder, files) {
      if succeeds {
        is_score_of(result.totals, balls_in(files.log))
          and innings.is_tally_of(result.corrections, innings.corrections_in(files.log))
          and warns_of_torn_entry(result.warnings, files)
      } else {
        fails io.Error
          or fails Unreadable
          or open_to_read failed _
          or (fails LostEnd(lost) and shows_loss(files, lost))
      }
    }
  }

  // It passes only checkpoints that are as the claims of `score` and `look_up_over` take them to
  // be, and otherwise names the first that isn't.
  claim every files: Files {
    if succeeds and has_found(folder, files) { has_no_checkpoints() or folder_holds(folder, files) }
  }

  claim every files: Files {
    if fails WrongCheckpoint(wrong) and has_found(folder, files) {
      is_first_wrong(wrong.over, files)
    }
  }

  // It never passes a log that has fewer entries than the last intact checkpoint was made from.
  claim every files: Files, index: Size, last: StoredCheckpoint {
    if succeeds
        and folder_holds(folder, files)
        and not has_no_checkpoints()
        and checkpoint_file.is_last_intact(files.checkpoint_bytes, index, last) {
      last.checkpoint.log_size <= files.log.size
    }
  }

  log = open_to_read(folder)
  good = read_good_entries(log)
  (end, lost_end) = {
    found = log_file.find_end(log)
    (found, find_lost_end(folder, found))
  } catch failure {
    if good.damage is some(damage) { fail damage }  // Only a lost end comes before that.
    fail failure
  }

  if lost_end is some(lost) { fail lost }
  if good.damage is some(damage) { fail damage }

  whole = innings.replay(good.items)
  if find_wrong_checkpoint(folder, log, end, good.items, whole.new_checkpoints()) is some(over) {
    fail WrongCheckpoint { over }
  }

  Report {
    totals: whole.totals(),
    corrections: innings.count_corrections(good.items),
    checkpoint: recover(folder, log, end).base,
    warnings: good.warnings,
  }
}

// The number of the ball that's to be corrected, or none for a new ball.
fn Request.corrected(self) -> Int? {
  match self {
    :bowl(_) => none
    :amend(number, _) | :insert(number, _) | :remove(number) => number
  }
}

// Whether the innings has a place for it.
spec fn is_allowed(request: Request, log: [Entry]) -> Bool {
  match request {
    :bowl(_) => true
    :amend(number, _) | :remove(number) => 1 <= number <= balls_in(log).size
    :insert(number, _) => 1 <= number <= balls_in(log).size + 1
  }
}

// Whether the entry says just what was asked for.
spec fn is_entry_for(entry: Entry, request: Request) -> Bool {
  match request {
    :bowl(ball) => entry.change == :set(ball)
    :amend(number, ball) => entry.number == number and entry.change == :set(ball)
    :insert(number, ball) => entry.number == number and entry.change == :insert(ball)
    :remove(number) => entry.number == number and entry.change is :remove
  }
}

// Whether it's that entry, and can be added to this log. A new ball gets the next number.
spec fn is_next_entry_for(entry: Entry, request: Request, log: [Entry]) -> Bool {
  is_entry_for(entry, request)
    and is_allowed(request, log)
    and if request is :bowl(_) { entry.number == balls_in(log).size + 1 }
}

// The entry that carries out the request in an innings of `count` balls.
fn Request.entry(self, count: Size) -> Entry {
  match self {
    :bowl(ball) => Entry { number: count + 1, change: :set(ball) }
    :amend(number, ball) => {
      if not (1 <= number <= count) { fail Refusal.not_bowled(number) }
      Entry { number, change: :set(ball) }
    }
    :insert(number, ball) => {
      if not (1 <= number <= count + 1) { fail Refusal.no_place(number) }
      Entry { number, change: :insert(ball) }
    }
    :remove(number) => {
      if not (1 <= number <= count) { fail Refusal.nothing_to_remove(number) }
      Entry { number, change: :remove }
    }
  }
}

// Whether the last of the first `kept` checkpoints is still usable once the entry is added.
spec fn can_keep(kept: Int, files: Files, entry: Entry) -> Bool {
  kept == 0 or any stored: StoredCheckpoint {
    is_usable(stored, kept, files) and stored.checkpoint.totals.balls < entry.number
  }
}

// Whether it keeps the checkpoints up to one that's still good after the entry that was just saved,
// and has a new one for each later over.
spec fn is_due(kept: Int, checkpoints: [Checkpoint], end: log_file.End, folder: Path) -> Bool {
  any log_file.append(_, _, entry) returned new_end {
    end == new_end and every files: Files {
      if folder_holds(folder, files) {
        can_keep(kept, files, entry)
          and innings.are_checkpoints_after(kept, checkpoints, files.log + [entry])
      }
    }
  }
}

// Saves a new ball or a correction.
pub fn record(folder: Path, request: Request) -> Saved {
  // It's reported as saved just when the log has it, and no checkpoint gets ahead of the log.
  claim succeeds == (log_file.append returned _)
  claim log_file.append.calls.size <= 1
  claim before log_file.append(_, _, entry) { is_entry_for(entry, request) }
  claim before checkpoint_file.replace_after(_, _, _, _) { log_file.append returned _ }
  claim never uses files except [
    files.read,
    open_to_write,
    io.open_to_write,
    log_file.append,
    io.remove,
    checkpoint_file.replace_after,
  ]

  // A refusal comes before the mark is made or any entry or checkpoint is written.
  claim if fails Refusal(_) {
    log_file.append never called and every io.open_to_write(_, create, _) returned _ { not create }
  }

  // No file error stops it but one from the log or its mark.
  claim if fails io.Error(_) {
    open_to_write failed _
      or has_failed_to_read_log()
      or io.open_to_write failed _
      or log_file.append failed _
  }

  // Once the entry is saved, it waits for no lock, so nothing can hold up the acknowledgment.
  claim before io.open_appender(_, _, wait, _) { wait == 0s }
  claim before io.File.lock(_, _, _) { log_file.append never called }

  // The mark is there whenever the log may have an entry that isn't on the disk.
  claim before io.open_to_write(path, create, _) {
    path == mark_path(folder) or (path == log_path(folder) and not create)
  }

  claim before log_file.append(_, _, _) {
    last io.open_to_write(path, create, _) returned _ and path == mark_path(folder) and create
  }

  claim before io.remove(path, _) { path == mark_path(folder) and log_file.append returned _ }

  // Nothing is read afterward, so `files` below is what the folder held before the entry was added.
  claim after log_file.append(_, _, _) returned _ { log_file.has_read_nothing() }

  // A request is carried out only if the innings has a place for it, and the totals are those of a
  // full replay, with a warning of any loss. Nothing else is refused, short of a file error.
  claim every files: Files {
    if folder_holds(folder, files) {
      if succeeds {
        warns_of_loss(result.warnings, files) and any log_file.append(_, _, entry) returned _ {
          is_next_entry_for(entry, request, files.log)
            and result.number == entry.number
            and result.correction == innings.correction_to(balls_in(files.log), entry)
            and is_score_of(result.totals, balls_in(files.log + [entry]))
        }
      } else {
        fails io.Error or open_to_write failed _ or not is_allowed(request, files.log)
      }
    }
  }

  // The entry goes at the end of this folder's log, which stays in order.
  claim before log_file.append(log, end, entry) {
    log.file.name == log_path(folder).display() and log.added.is_empty() and every files: Files {
      if folder_holds(folder, files) {
        log_file.is_end_of(end, files.log_bytes, files.log)
          and is_next_entry_for(entry, request, files.log)
          and is_in_order(files.log + [entry])
      }
    }
  }

  // The checkpoints are kept up to one that's still good, and each later over gets a new one.
  // That's put off only for a lost end, and left undone only with an error.
  claim if succeeds {
    (result.checkpoint_error is none and result.postponed is none)
      == (checkpoint_file.replace_after returned _)
  }

  claim if succeeds and result.warnings.unreadable is none {
    if result.warnings.lost_end is none {
      checkpoint_file.replace_after called
    } else {
      result.postponed is not none
    }
  }

  claim before checkpoint_file.replace_after(path, kept, checkpoints, end) {
    path == checkpoints_path(folder) and is_due(kept, checkpoints, end, folder)
  }

  claim if succeeds and result.postponed is some(rebuild) {
    result.warnings.lost_end is not none
      and is_due(rebuild.kept, rebuild.checkpoints, rebuild.end, folder)
  }

  // It never changes checkpoints that show a loss, or that it couldn't read.
  claim before checkpoint_file.replace_after(_, _, _, _) {
    every files: Files {
      if folder_holds(folder, files) { is_loss_in(none, files) }
    }
  }

  claim if succeeds and result.warnings.unreadable is not none {
    checkpoint_file.replace_after never called and result.postponed is none
  }

  var log = open_to_write(folder)
  end = log_file.find_end(log.file)
  var (current, warnings) = recover_with_warnings(folder, log.file, end, request.corrected())
  entry = request.entry(current.ball_count())
  correction = current.correction_by(entry)
  current.apply(entry)
  _ = io.open_to_write(mark_path(folder), durable: false)
  new_end = log_file.append(edit log, end, entry)

  // The entry is now saved. A failure from here on would have the scorer enter it twice.
  io.remove(mark_path(folder), durable: false) catch _ {}  // If it stays, it only costs a copy.
  var saved = Saved { number: entry.number, correction, totals: current.totals(), warnings }
  prove every files: Files {
    if folder_holds(folder, files) { warns_of_loss(saved.warnings, files) }
  }

  kept = current.base.overs()
  if warnings.unreadable is some(e) {
    saved.checkpoint_error = e  // They may show a loss, so they're left as they are.
  } else if warnings.lost_end is not none {
    saved.postponed = Rebuild { kept, checkpoints: current.new_checkpoints(), end: new_end }
  } else {
    path = checkpoints_path(folder)
    checkpoint_file.replace_after(path, kept, current.new_checkpoints(), new_end) catch e {
      saved.checkpoint_error = e
    }
  }

  saved
}

// Replaces the checkpoints that showed a lost end, once that has been reported. It takes a turn of
// its own, so that a report that nobody is reading can't keep other commands out. If one of them
// has the lock or has added to the log, this fails and changes nothing.
pub fn finish_rebuild(folder: Path, rebuild: Rebuild) {
  claim never uses files except [
    files.read,
    io.open_to_write,
    io.File.lock,
    checkpoint_file.replace_after,
  ]
  claim before io.open_to_write(path, create, _) { path == log_path(folder) and not create }
  claim before io.File.lock(_, wait, _) { wait == 0s }
  claim succeeds == (checkpoint_file.replace_after returned _)
  claim before checkpoint_file.replace_after(path, kept, checkpoints, end) {
    path == checkpoints_path(folder)
      and kept == rebuild.kept
      and checkpoints == rebuild.checkpoints
      and end == rebuild.end
      and io.File.lock returned _
      and log_file.ends_at(_, end) returned true
  }

  log = io.open_to_write(log_path(folder), create: false)
  log.lock(wait: 0s)
  if not (is_log_of(folder, log) and log_file.ends_at(log, rebuild.end)) {
    fail log.error(:changed)
  }

  path = checkpoints_path(folder)
  checkpoint_file.replace_after(path, rebuild.kept, rebuild.checkpoints, rebuild.end)
}
