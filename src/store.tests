import system { FakeDisk }
import ./records { checkpoint_bytes, entry_bytes }

with Fs, Disk, FileInfo, FileControl = FakeDisk.new()

const game: Path = "game"
const single = Ball { runs: 1 }
const wide = Ball { runs: 5, kind: :wide }

fn start_with_singles(count: Int) {
  start(game)
  for _ in 0..count { _ = record(game, single) }
}

fn reopen() -> Innings {
  log = open_to_read(game)
  recover(game, log, log_file.find_end(log))
}

fn saved_checkpoints() -> List<u8> {
  io.read(checkpoints_path(game)) catch io.Error { reason: :missing, .. } { [] }
}

// Leaves the files as a crash does that comes right after the entry is saved.
fn record_and_crash(ball: Ball, amended: Int? = none) {
  before = saved_checkpoints()
  _ = record(game, ball, amended)
  io.save(checkpoints_path(game), before)
}

fn flip_byte(path: Path, at: Int) {
  var bytes = io.read(path)
  bytes[at] ^= 0x10
  io.save(path, bytes)
}

test "each over gets a checkpoint, and reopening replays only the balls since" {
  start(game)
  for count in 1..=20 {
    _ = record(game, single)
    expect saved_checkpoints().size == count / 6 * checkpoint_bytes
    expect reopen().replayed_balls().size == count % 6
  }

  // The entries before the checkpoint aren't even read.
  flip_byte(log_path(game), 16 * entry_bytes)
  expect score(game).runs == 20
}

test "an amendment discards the checkpoint of an over that's no longer finished" {
  start_with_singles(12)
  _ = record(game, wide, amended: 3)
  expect saved_checkpoints().size == checkpoint_bytes
  expect reopen().base == Totals { balls: 7, legal_balls: 6, runs: 11, wickets: 0 }
}

test "after a crash that follows an amendment, the last checkpoint before its ball is used" {
  start_with_singles(20)
  number = each(1, 6, 7, 12, 13, 18, 19, 20)
  record_and_crash(wide, amended: number)
  expect reopen().base.balls == (number - 1) / 6 * 6
  expect score(game) == Totals { balls: 20, legal_balls: 19, runs: 24, wickets: 0 }

  // The next ball rebuilds the rest.
  _ = record(game, single)
  expect reopen().base.overs() == 3
  expect score(game) == Totals { balls: 21, legal_balls: 20, runs: 25, wickets: 0 }
}

test "a damaged checkpoint is passed over, and then rebuilt" {
  start_with_singles(13)
  before = saved_checkpoints()
  flip_byte(checkpoints_path(game), checkpoint_bytes + each(0, 8, 16, 24, 32, 40, 48, 55))
  expect reopen().base.overs() == 1 and score(game).runs == 13

  _ = record(game, single)
  expect reopen().base.overs() == 2 and score(game).runs == 14
  expect saved_checkpoints().starts_with(before[..checkpoint_bytes])
}

test "the checkpoints of another log aren't used, even if its last ball is the same" {
  start("other")
  for runs in [4, 1, 1, 1, 1, 1] { _ = record("other", Ball { runs: u16(runs) }) }

  count = each(3, 6, 7)
  start_with_singles(count)
  io.copy_file(checkpoints_path("other"), checkpoints_path(game))
  expect score(game).runs == count
}
