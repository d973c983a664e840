import file_details
import system { FakeDisk }
import tasks
import ./records { checkpoint_bytes, entry_bytes }
import ./tampering { CheckpointField, checkpoint_field, flip_bit, with_forged_checkpoint }

with Fs, Disk, FileInfo, FileControl = FakeDisk.new()

const game: Path = "game"
const single = Ball { runs: 1 }
const wide = Ball { runs: 5, kind: :wide }

fn start_with_singles(count: Int) {
  start(game)
  for _ in 0..count { _ = record(game, :bowl(single)) }
}

fn reopen() -> Innings {
  log = open_to_read(game)
  recover(game, log, log_file.find_end(log))
}

fn saved_checkpoints() -> List<u8> {
  io.read(checkpoints_path(game)) catch io.Error { reason: :missing, .. } { [] }
}

// Leaves the files as a crash does that comes right after the entry is saved.
fn record_and_crash(request: Request) {
  before = saved_checkpoints()
  _ = record(game, request)
  io.save(checkpoints_path(game), before)
}

test "each over gets a checkpoint, and reopening replays only the balls since" {
  start(game)
  for count in 1..=20 {
    _ = record(game, :bowl(single))
    expect saved_checkpoints().size == count / 6 * checkpoint_bytes
    expect reopen().replayed_balls().size == count % 6
  }

  // The entries before the checkpoint aren't even read.
  flip_bit(log_path(game), 16 * entry_bytes)
  expect score(game).totals.runs == 20
}

test "an amendment discards the checkpoint of an over that's no longer finished" {
  start_with_singles(12)
  _ = record(game, :amend(3, wide))
  expect saved_checkpoints().size == checkpoint_bytes
  expect reopen().base == Totals { balls: 7, legal_balls: 6, runs: 11, wickets: 0 }
}

test "after a crash that follows an amendment, the last checkpoint before its ball is used" {
  start_with_singles(20)
  number = each(1, 6, 7, 12, 13, 18, 19, 20)
  record_and_crash(:amend(number, wide))
  expect reopen().base.balls == (number - 1) / 6 * 6
  expect score(game).totals == Totals { balls: 20, legal_balls: 19, runs: 24, wickets: 0 }

  // The next ball rebuilds the rest.
  _ = record(game, :bowl(single))
  expect reopen().base.overs() == 3
  expect score(game).totals == Totals { balls: 21, legal_balls: 20, runs: 25, wickets: 0 }
}

test "after a crash that follows an insertion, the last checkpoint before its ball is used" {
  start_with_singles(18)
  number = each(1, 6, 7, 12, 13, 18, 19)
  record_and_crash(:insert(number, Ball { runs: 4 }))
  expect reopen().base.balls == (number - 1) / 6 * 6

  var balls = List.filled(18, single)
  balls.insert(number - 1, Ball { runs: 4 })
  expect score(game).totals == model_totals(balls)
  expect_up_to_date(record(game, :bowl(single)), balls + [single])
}

test "after a crash that follows a removal, the last checkpoint before its ball is used" {
  start_with_singles(18)
  _ = record(game, :bowl(Ball { runs: 4 }))
  number = each(1, 6, 7, 12, 13, 18, 19)
  record_and_crash(:remove(number))
  expect reopen().base.balls == (number - 1) / 6 * 6

  balls = List.filled(17, single) + [if number == 19 { single } else { Ball { runs: 4 } }]
  expect score(game) == Score { totals: model_totals(balls), warnings: Warnings {} }
  expect_up_to_date(record(game, :bowl(single)), balls + [single])
}

test "after corrections near the start, reopening doesn't read the earlier overs" {
  start_with_singles(20)
  for request in [Request.insert(1, single), :remove(3), :insert(2, wide)] {
    _ = record(game, request)
  }

  for position in 0..17 { flip_bit(log_path(game), position * entry_bytes) }
  expect score(game).totals.runs == 25 and reopen().replayed_balls().size == 2
}

// Counts the reads that `score` makes of more than one record.
fn long_reads_to_score() -> Int {
  before = Disk.read_at.calls.size
  _ = score(game)
  Disk.read_at.calls[before..].count(call => call.result is :ok(size) and size > checkpoint_bytes)
}

test "reopening doesn't read the log again for each stale checkpoint" {
  start_with_singles(60)
  for over in reverse 1..=10 { record_and_crash(:amend(over * 6, wide)) }
  expect long_reads_to_score() == 2
}

test "whatever the order of amendments, reopening finds its checkpoint in two reads of the log" {
  start_with_singles(25)
  numbers = List.filled_by(3, _ => each(1, 12, 13, 24, 25))
  for number in numbers { record_and_crash(:amend(number, wide)) }
  expect long_reads_to_score() <= 2
  expect numbers.min() is some(earliest) and reopen().base.balls == (earliest - 1) / 6 * 6
}

test "a damaged checkpoint is passed over, and then rebuilt" {
  start_with_singles(13)
  before = saved_checkpoints()
  flip_bit(checkpoints_path(game), checkpoint_bytes + each(0, 8, 16, 24, 32, 40, 48, 55))
  expect reopen().base.overs() == 1 and score(game).totals.runs == 13

  _ = record(game, :bowl(single))
  expect reopen().base.overs() == 2 and score(game).totals.runs == 14
  expect saved_checkpoints().starts_with(before[..checkpoint_bytes])
}

test "a checkpoint in another over's place is passed over, and then rebuilt" {
  start_with_singles(13)
  before = saved_checkpoints()
  (first, second) = (before[..checkpoint_bytes], before[checkpoint_bytes..])
  (misplaced, usable_overs) =
    each((concat([second]), 0), (concat([second, first]), 0), (concat([first, first, second]), 1))
  io.save(checkpoints_path(game), misplaced)
  expect reopen().base.overs() == usable_overs and score(game).totals.runs == 13

  expect_up_to_date(record(game, :bowl(single)), List.filled(14, single))
}

test "looking up an over reads none of the earlier overs' balls" {
  start_with_singles(20)
  number = each(2, 3)
  for position in 0..(number - 1) * 6 { flip_bit(log_path(game), position * entry_bytes) }
  expect look_up_over(game, number).over == model_overs(List.filled(20, single))[number - 1]
}

test "each over is right, whichever of the checkpoints are from before a correction" {
  start_with_singles(19)
  stale = saved_checkpoints()
  number = each(1, 6, 7, 12, 18, 19)
  request = each<Request>(
    :amend(number, Ball { runs: 0, is_out: true }),
    :amend(number, wide),
    :insert(number, wide),
    :remove(number),
  )
  var model = Model { balls: List.filled(19, single) }
  model.carry_out(request)
  _ = record(game, request)
  fresh = saved_checkpoints()

  // Each bit says whether one over has its old checkpoint.
  for choice in 0..8 {
    var mixed = List<u8>()
    for index in 0..3 {
      source = if ((choice >> index) & 1) == 1 { stale } else { fresh }
      mixed.extend(source[index * checkpoint_bytes..][..checkpoint_bytes])
    }

    io.save(checkpoints_path(game), mixed)
    expect_overs_of(model.balls)
  }
}

test "each over is right if a checkpoint is damaged, out of place or from another log" {
  start("other")
  for _ in 0..18 { _ = record("other", :bowl(Ball { runs: 4 })) }
  start_with_singles(18)

  at = each(0..3) * checkpoint_bytes
  bad = each<List<u8>>(
    List.filled(checkpoint_bytes, u8(0)),
    copy saved_checkpoints()[(at + checkpoint_bytes) % (3 * checkpoint_bytes)..],
    copy io.read(checkpoints_path("other"))[at..],
  )
  io.open_to_write(checkpoints_path(game)).write_at(at, bad[..checkpoint_bytes])
  expect_overs_of(List.filled(18, single))
}

test "looking up an over leaves alone whatever a crash left behind" {
  start_with_singles(11)
  record_and_crash(:bowl(single))
  io.open_to_write(log_path(game)).add("torn")
  io.save(mark_path(game), [])
  if each(false, true) { io.remove(checkpoints_path(game)) }
  expect_overs_of(List.filled(12, single), is_torn: true)
}

test "the checkpoints that a command wrote survive a power cut" {
  // These create the file of checkpoints, add to it, rebuild it and cut it short.
  (count, request, overs) = each<(Int, Request, Int)>(
    (5, :bowl(single), 1),
    (11, :bowl(single), 2),
    (13, :amend(1, wide), 2),
    (12, :amend(8, wide), 1),
    (11, :insert(1, single), 2),
    (12, :remove(8), 1),
  )
  start_with_singles(count)
  _ = record(game, request)
  written = saved_checkpoints()

  Disk.restart(0)  // This loses everything that wasn't synced.
  expect saved_checkpoints() == written and reopen().base.overs() == overs
}

test "the checkpoints of another log aren't used, even if its last ball is the same" {
  start("other")
  for runs in [4, 1, 1, 1, 1, 1] { _ = record("other", :bowl(Ball { runs: u16(runs) })) }

  count = each(3, 6, 7)
  start_with_singles(count)
  io.copy_file(checkpoints_path("other"), checkpoints_path(game))
  expect score(game).totals.runs == count
}

test "a restored log doesn't use the checkpoints made after it, however far it then grows" {
  start_with_singles(8)
  backup = io.read(log_path(game))
  for _ in 0..11 { _ = record(game, :bowl(single)) }
  io.save(log_path(game), backup)

  // Only ball 9 differs this time, and each crash leaves the old checkpoints in place.
  var balls = List.filled(8, single)
  for ball in [Ball { runs: 4 }] + List.filled(11, single) {
    expect reopen().base.overs() == 1 and score(game).totals == model_totals(balls)
    record_and_crash(:bowl(ball))
    balls.push(ball)
  }

  expect_up_to_date(record(game, :bowl(single)), balls + [single])
}

test "a rebuild that was put off neither waits for another command, nor undoes its work" {
  start_with_singles(18)
  io.open_to_write(log_path(game)).resize(11 * entry_bytes)
  before = saved_checkpoints()
  :postponed(first) = record(game, :bowl(single)).update else panic("the log has lost its end")
  {
    _reader = open_to_read(game)
    expect finish_rebuild(game, first) fails io.Error { reason: :busy, .. }
  }

  saved = record(game, :amend(1, wide))
  expect saved.warnings.lost_end == LostEnd { entries: 12, checkpointed: 18 }
  expect saved_checkpoints() == before

  :postponed(second) = saved.update else panic("the log has lost its end")
  finish_rebuild(game, second)
  expect finish_rebuild(game, first) fails io.Error { reason: :changed, .. }
  balls = [wide] + List.filled(11, single)
  expect saved.totals == model_totals(balls)
  expect_checkpoints_of(balls)
}

test "an innings that can be started works, and harms nothing that was in its folder" {
  // This finds the names that an innings uses, even after a failure.
  start_with_singles(7)
  Fs.failing_syncs = 1
  expect record(game, :bowl(single)) fails io.Error { .. }
  name = each(io.list_names(game) + ["notes"])

  io.make_folders("home")
  if each(false, true) { io.make_folders("home/{name}") }
  own: Path = if io.exists("home/{name}") { "home/{name}/inside" } else { "home/{name}" }
  io.save(own, "mine")

  var is_started = true
  start("home") catch Refusal(_) { is_started = false }
  expect is_started or name != "notes"
  if is_started {
    for _ in 0..7 { expect record("home", :bowl(single)).update is :done }
  }

  expect io.read(own) == "mine".bytes
}

test "a ball doesn't begin a second score if the log is a link to a file that's gone" {
  io.make_folders(game)
  file_details.make_symlink("monday.log", log_path(game))
  expect score(game) fails Refusal.not_started
  expect record(game, :bowl(single)) fails Refusal.not_started
  expect io.list_names(game) == ["balls.log"]
}

type Tangle = link_to_log | hard_link_to_log | log_is_link | locked | locked_to_read

// Returns the open file of checkpoints, which holds any lock.
fn tangle_checkpoints(tangle: Tangle) -> io.File {
  (log, checkpoints) = (log_path(game), checkpoints_path(game))
  if tangle is not :locked | :locked_to_read { io.remove(checkpoints) }
  match tangle {
    :link_to_log => file_details.make_symlink("balls.log", checkpoints)
    :hard_link_to_log => file_details.make_hard_link(log, checkpoints)
    :log_is_link => {
      io.rename(log, checkpoints)
      file_details.make_symlink("checkpoints", log)
    }
    :locked | :locked_to_read => {}
  }

  file = io.open_to_write(checkpoints)
  if tangle is :locked | :locked_to_read { file.lock(shared: tangle is :locked_to_read) }
  file
}

test "whoever has the checkpoints' lock, a ball is saved at once and the log is unharmed" {
  // Each of these changes the checkpoints.
  (count, request) =
    each<(Int, Request)>((5, :bowl(single)), (11, :bowl(single)), (7, :amend(1, wide)))
  start_with_singles(count)
  if each(false, true) { io.save(mark_path(game), []) }
  tangle = each(Tangle.all)
  _held = tangle_checkpoints(tangle)

  before = io.read(log_path(game))
  :whole(saved) = tasks.within(1s, () => record(game, request)) else panic("it hung")

  after = io.read(log_path(game))
  expect after.starts_with(before) and after.size == before.size + entry_bytes
  if tangle is :link_to_log {
    expect check(game) fails Unreadable { .. }
    expect score(game).totals == saved.totals and saved.update is :failed(_)
    return
  }

  expect check(game).totals == saved.totals

  // It warns unless they're up to date, as they can be once a copy has parted a hard link.
  expect saved.update is :failed(_) or reopen().base.overs() == saved.totals.overs()
}

// Holds the writer's lock for a while with a ball in the log, and then takes the ball back, as a
// command does whose sync is slow and fails.
fn write_and_take_back(number: Size) {
  var log = open_to_write(game)
  end = log_file.find_end(log.file)
  _ = log_file.append(edit log, end, Entry { number, change: :set(wide) })
  _ = tasks.sleep(2s)
  log.cut_to(end.size * entry_bytes)
}

type Reader = score | list_balls | history | check

fn shows_just_two_singles(reader: Reader) -> Bool {
  match reader {
    :score => score(game).totals == model_totals([single, single])
    :list_balls => list_balls(game).items == [single, single]
    :history => history(game).items.is_empty()
    :check => check(game).totals == model_totals([single, single])
  }
}

test "a reader waits for a writer, so it never shows a change that isn't saved in the end" {
  start_with_singles(2)
  reader = each(Reader.all)
  number = each(1, 3)  // These make an amendment and a new ball.
  (is_unchanged, _) = tasks.all(
    () => {
      _ = tasks.sleep(1s)
      shows_just_two_singles(reader)
    },
    () => write_and_take_back(number),
  )

  expect is_unchanged
}

test "a writer waits for a reader, and another reader doesn't" {
  start_with_singles(2)
  (_, saved) = tasks.all(
    () => {
      log = open_to_read(game)
      _ = tasks.sleep(2s)
      expect score(game).totals.balls == 2 and log.size() == 2 * entry_bytes
    },
    () => {
      _ = tasks.sleep(1s)
      record(game, :bowl(single))
    },
  )

  expect saved.number == 3
}

test "a reader that waited while the log was copied reads the copy" {
  start_with_singles(2)
  (found, _) = tasks.all(
    () => {
      _ = tasks.sleep(1s)
      score(game)
    },
    () => {
      original = open_to_write(game)
      _ = tasks.sleep(2s)
      io.save(log_path(game), original.file.read_all())
      _ = record(game, :bowl(single))
    },
  )

  expect found.totals.balls == 3
}

test "a ball doesn't begin a second score if the log is moved while it waits" {
  start_with_singles(14)
  before = saved_checkpoints()
  _ = tasks.all(
    () => {
      _ = tasks.sleep(1s)
      expect record(game, :bowl(Ball { runs: 4 })) fails Refusal.not_started
    },
    () => {
      _turn = open_to_write(game)
      _ = tasks.sleep(2s)
      io.rename(log_path(game), "moved.log")
    },
  )

  expect io.list_names(game) == ["checkpoints"] and saved_checkpoints() == before
}

type Departure = moved | removed | folder_moved | broken_link | moved_after_copy

fn take_log_away(departure: Departure) {
  match departure {
    :moved => io.rename(log_path(game), "{game}/moved.log")
    :removed => io.remove(log_path(game))
    :folder_moved => io.rename(game, "moved")
    :broken_link => {
      io.remove(log_path(game))
      file_details.make_symlink("gone.log", log_path(game))
    }
    :moved_after_copy => {
      io.save(log_path(game), io.read(log_path(game)))
      io.rename(log_path(game), "{game}/moved.log")
    }
  }
}

// The fake disk also lists a file that's been removed but is still open, under a NUL and a number.
fn named_files() -> Map<Text, List<u8>> {
  var files = copy Fs.files
  files.retain((name, _) => not name.starts_with("\0"))
  files
}

test "however the log goes, each command that was waiting is refused and changes nothing" {
  start_with_singles(7)
  if each(false, true) { io.save(mark_path(game), []) }
  (departure, is_shared) = (each(Departure.all), each(false, true))
  correction = each<Request>(:amend(1, wide), :insert(1, wide), :remove(1))

  (files, _) = tasks.all(
    () => {
      held = io.open_to_write(log_path(game))
      held.lock(shared: is_shared)
      _ = tasks.sleep(2s)
      take_log_away(departure)
      named_files()
    },
    () => {
      _ = tasks.sleep(1s)
      _ = tasks.all(
        () => { expect record(game, :bowl(single)) fails Refusal.not_started },
        () => { expect record(game, correction) fails Refusal.not_started },
        () => {
          if not is_shared { expect score(game) fails Refusal.not_started }
        },
      )
    },
  )

  expect named_files() == files
}

test "the log is copied only after a command that didn't finish saving" {
  start_with_singles(2)
  has_failed = each(false, true)
  if has_failed {
    Fs.failing_syncs = 1
    expect record(game, :bowl(single)) fails io.Error { .. }
  }

  before = io.open(log_path(game))
  expect record(game, :bowl(single)).number == 3 and not io.exists(mark_path(game))
  expect io.open(log_path(game)).stat().is_same_file(before.stat()) == not has_failed
}

// Writes the log directly, which is quicker than recording this many balls.
fn start_with_log_of_singles(count: Int) {
  start(game)
  var bytes = List<u8>(), checksum = u32(0)
  for number in 1..=count {
    bytes.append(
      records.seal(records.encode_entry(Entry { number, change: :set(single) }), checksum)
    )
    checksum = records.checksum_of(bytes)
  }

  io.save(log_path(game), bytes)
}

type Mishap = kill | one_error | two_errors

const most_changes = 17

// Tries to record it, with the mishap after that many changes to the disk. Returns whether it was
// acknowledged.
fn record_with_mishap(edit disk: FakeDisk, request: Request, mishap: Mishap, changes: Int) -> Bool {
  match mishap {
    :kill => disk.snapshot_at = changes
    :one_error => disk.failing_changes = [changes]
    :two_errors => disk.failing_changes = [changes, 0]
  }

  before = disk.changes_tried
  var is_saved = true
  with Fs, Disk, FileInfo, FileControl = edit disk {
    _ = record(game, request) catch io.Error(_) { is_saved = false }
  }

  expect disk.changes_tried - before <= most_changes  // So each change gets its turn.
  is_acknowledged = is_saved and not disk.has_snapshot()
  disk = disk.at_snapshot()
  (disk.failing_changes, disk.snapshot_at) = ([], -1)
  is_acknowledged
}

test "whatever befalls two commands in a row, the next ball and its score survive a power cut" {
  // A failed sync loses whole blocks of 256 entries. The next begins one, ends one or does neither.
  start_with_log_of_singles(each(0, 1, 255))
  var disk = Disk.at_snapshot(), acknowledged = List<Ball>()
  for ball in [Ball { runs: 2 }, Ball { runs: 3 }] {
    if record_with_mishap(edit disk, :bowl(ball), each(Mishap.all), each(0..most_changes)) {
      acknowledged.push(ball)
    }
  }

  with Fs, Disk, FileInfo, FileControl = edit disk {
    saved = record(game, :bowl(Ball { runs: 4 }))
    Disk.restart(0)
    listing = list_balls(game)
    balls = listing.items
    expect listing.damage is none
    expect model_totals(balls) == saved.totals and acknowledged.all(ball => balls.has(ball))
  }
}

fn expect_no_warning_but_torn_entry() {
  found = check(game)
  entries = found.totals.balls + found.corrections.amendments + 2 * found.corrections.removals
  is_torn = io.read(log_path(game)).size > entries * entry_bytes
  expect score(game).warnings == Warnings { is_torn }
}

test "no kill, disk error or power cut makes the log seem to have lost its end" {
  // These create the file of checkpoints, add to it and rebuild it.
  (count, request) = each<(Int, Request)>(
    (5, :bowl(single)),
    (11, :bowl(single)),
    (13, :amend(1, single)),
    (12, :remove(1)),
    (11, :insert(1, single)),
  )
  start_with_singles(count)
  var disk = Disk.at_snapshot()
  disk.garbles_torn_writes = true
  _ = record_with_mishap(edit disk, request, each(Mishap.all), each(0..most_changes))
  with Fs, Disk, FileInfo, FileControl = edit disk {
    expect_no_warning_but_torn_entry()
    Disk.restart(each(0..10))
    expect_no_warning_but_torn_entry()
  }
}

// Each `pick` is taken modulo the number of things that there are to pick from.
type Action = bowl(Ball) | amend(pick: u8, Ball) | insert(pick: u8, Ball) | remove(pick: u8)

type Step =
  | finish(Action)
  | bowl_five
  | crash_after(Action)
  | tear(Action, written: TornSize)
  | cut_checkpoints(size: u8)
  | restore_checkpoints(pick: u8)

type TornSize = Int where 0 <= it < entry_bytes

// The model keeps the balls in a list and adds them up, with none of the engine's code.
fn model_totals(balls: [Ball]) -> Totals {
  Totals {
    balls: balls.size,
    legal_balls: balls.size - balls.count(ball => ball.kind is :wide | :no_ball),
    runs: balls.sum(ball => Int(ball.runs)),
    wickets: balls.count(ball => ball.is_out),
  }
}

// An over ends with its sixth legal ball, and the next begins with whatever is bowled after that.
fn model_overs(balls: [Ball]) -> List<Over> {
  var overs = List<Over>(), first = 0
  for bowled in 1..=balls.size {
    if model_totals(balls[first..bowled]).legal_balls == 6 {
      overs.push(Over { start: model_totals(balls[..first]), end: model_totals(balls[..bowled]) })
      first = bowled
    }
  }

  overs
}

// Looks up every finished over and the one in progress, which must leave the files as they are.
fn expect_overs_of(balls: [Ball], is_torn: Bool = false) {
  (overs, before) = (model_overs(balls), named_files())
  for index, over in overs {
    expect look_up_over(game, index + 1) == FoundOver { over, warnings: Warnings { is_torn } }
  }

  expect look_up_over(game, overs.size + 1) fails :no_finished_over(_)
  expect named_files() == before
}

fn expect_up_to_date(saved: Saved, balls: [Ball]) {
  expect saved.totals == model_totals(balls) and saved.update is :done
  expect_checkpoints_of(balls)
}

// After a command that finishes, the last checkpoint is at the last legal ball of the last over.
fn expect_checkpoints_of(balls: [Ball]) {
  overs = model_totals(balls).legal_balls / 6
  var included = 0, legal_balls = 0
  while legal_balls < overs * 6 {
    if balls[included].kind is not :wide | :no_ball { legal_balls += 1 }
    included += 1
  }

  expect reopen().base == model_totals(balls[..included])
  expect saved_checkpoints().size == overs * checkpoint_bytes
}

data Model { balls: List<Ball>, corrections: List<Correction> = [], is_torn: Bool = false }

fn Model.carry_out(edit self, request: Request) {
  @is_torn = false
  match request {
    :bowl(ball) => @balls.push(ball)
    :amend(number, ball) => {
      @corrections.push(:amended(number, ball, @balls[number - 1]))
      @balls[number - 1] = ball
    }
    :insert(number, ball) => {
      @corrections.push(:inserted(number, ball))
      @balls.insert(number - 1, ball)
    }
    :remove(number) => @corrections.push(:removed(number, @balls.remove(number - 1)))
  }
}

fn Model.request_for(self, action: Action) -> Request {
  match action {
    :bowl(ball) => :bowl(ball)
    :amend(_, _) | :remove(_) if @balls.is_empty() => :bowl(single)
    :amend(pick, ball) => :amend(Int(pick) % @balls.size + 1, ball)
    :insert(pick, ball) => :insert(Int(pick) % (@balls.size + 1) + 1, ball)
    :remove(pick) => :remove(Int(pick) % @balls.size + 1)
  }
}

fn take_step(step: Step, edit model: Model, backups: [List<u8>]) {
  match step {
    :finish(action) => {
      request = model.request_for(action)
      model.carry_out(request)
      expect_up_to_date(record(game, request), model.balls)
    }
    :bowl_five => for _ in 0..5 { take_step(:finish(:bowl(single)), edit model, backups) }
    :crash_after(action) => {
      request = model.request_for(action)
      model.carry_out(request)
      record_and_crash(request)
    }
    :tear(action, written) => {
      record_and_crash(model.request_for(action))
      log = io.open_to_write(log_path(game))
      log.resize(log.size() - entry_bytes + written)
      model.is_torn = written > 0
    }
    :cut_checkpoints(size) =>
      io.save(checkpoints_path(game), saved_checkpoints().first_items(Int(size)))
    :restore_checkpoints(pick) => io.save(checkpoints_path(game), backups[Int(pick) % backups.size])
  }
}

test "the score matches a plain list of the balls, whatever is left on disk" (steps: List<Step>) {
  start_with_singles(11)
  var model = Model { balls: List.filled(11, single) }, backups = List<List<u8>>()
  for step in steps {
    backups.push(saved_checkpoints())
    take_step(step, edit model, backups)
    warnings = Warnings { is_torn: model.is_torn }
    expect score(game) == Score { totals: model_totals(model.balls), warnings }
    expect list_balls(game) == Listing { items: model.balls, warnings }
    expect history(game) == Listing { items: model.corrections, warnings }
    expect_overs_of(model.balls, model.is_torn)
  }
}

// Changes one of a checkpoint's totals or its place to replay from, and puts its checksum right.
data Forgery { pick: u8, field: CheckpointField, change: ForgedChange }
type ForgedChange = Int where -3 <= it <= 3 and it != 0

fn forge(edit bytes: List<u8>, forgery: Forgery) {
  if bytes.size < checkpoint_bytes { return }
  over = Int(forgery.pick) % (bytes.size / checkpoint_bytes) + 1
  value = (checkpoint_field(bytes, over, forgery.field) + forgery.change).abs()
  bytes = with_forged_checkpoint(bytes, over, forgery.field, value)
}

// Whether `score` and `over` would trust this log's record in this over's place.
fn model_trusts(bytes: [u8], over: Int) -> Bool {
  checkpoint = (records.decode_checkpoint(bytes) else panic("it's a whole record")).checkpoint
  log = io.read(log_path(game))
  for position in checkpoint.log_size..log.size / entry_bytes {
    if Int(log.load_le64(position * entry_bytes)) <= checkpoint.totals.balls { return false }
  }

  checkpoint.totals.legal_balls / 6 == over and checkpoint.replay_from <= checkpoint.log_size
}

test "check names the first forged checkpoint that would be trusted, or else every over is right" (
  steps: List<Step>,
  first: Forgery,
  second: Forgery?,
) {
  start_with_singles(17)
  var model = Model { balls: List.filled(17, single) }, backups = List<List<u8>>()
  for step in steps {
    backups.push(saved_checkpoints())
    take_step(step, edit model, backups)
    expect check(game).totals == model_totals(model.balls)
  }

  honest = saved_checkpoints()
  var forged = copy honest
  forge(edit forged, first)
  if second is some(forgery) { forge(edit forged, forgery) }
  io.save(checkpoints_path(game), forged)

  for over in 1..=forged.size / checkpoint_bytes {
    (from, to) = ((over - 1) * checkpoint_bytes, over * checkpoint_bytes)
    if forged[from..to] != honest[from..to] and model_trusts(forged[from..to], over) {
      expect check(game) fails WrongCheckpoint { over: named } and named == over
      return
    }
  }

  expect check(game).totals == model_totals(model.balls)
  expect score(game).totals == model_totals(model.balls)
  expect_overs_of(model.balls, model.is_torn)
}
