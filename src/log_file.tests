import system { FakeDisk }
import ./scoring { Ball }
import ./tampering { flip_bit }

with Fs, Disk, FileInfo, FileControl = FakeDisk.new()

fn entry(number: Size) -> Entry { Entry { number, change: :set(Ball { runs: 4 }) } }

fn add(numbers: [Size]) {
  var log = io.open_appender("log")
  for number in numbers {
    end = append(edit log, find_end(log.file), entry(number))
    expect end == find_end(log.file)
  }
}

fn numbers_from(position: Size) -> List<Size> {
  file = io.open("log")
  read(file, position, find_end(file)).map(found => found.number)
}

test "entries can be read from any position" {
  add([1, 2, 3])
  from = each(0..=3)
  expect numbers_from(from) == [1, 2, 3][from..]
}

test "an entry that's cut short is left out, and then written over" {
  add([1, 2])
  size = each(0..32)
  io.open_to_write("log").resize(size)
  expect numbers_from(0) == [1][..size / 16]
  add([9])
  expect numbers_from(0) == [1][..size / 16] + [9]
}

test "a last entry with a wrong byte is left out, and then written over" {
  add([1, 2])
  flip_bit("log", each(16..32))
  expect numbers_from(0) == [1]
  add([9])
  expect numbers_from(0) == [1, 9]
}

test "a wrong byte in any other entry is damage" {
  add([1, 2, 3])
  at = each(0..32)
  flip_bit("log", at)
  expect numbers_from(0) fails Damage.bad_entry(position) and position == at / 16
}

test "a good last entry isn't taken for torn because the checksum before it is damaged" {
  add([1, 2])
  flip_bit("log", each(12..16))
  expect find_end(io.open("log")) fails Damage.bad_entry(0)
}

// Leaves the log as a run does that's killed between writing its entry and syncing it.
fn add_without_sync(number: Size) {
  var log = io.open_appender("log")
  log.add(records.seal(records.encode_entry(entry(number)), find_end(log.file).checksum))
}

test "a power cut doesn't turn an entry that a killed run left unsynced into damage" {
  // The 32nd entry ends a sector, so the disk can lose it and keep the 33rd.
  numbers = List.filled_by(33, index => Size(index + 1))
  add(numbers[..31])
  add_without_sync(32)

  changes = each(0..=6)
  Disk.power_loss_after = changes
  is_saved = {
    add([33])
    true
  } catch io.Error(_) {
    false
  }

  if changes == 6 { expect is_saved }  // So the power was cut at each of the changes.
  Disk.restart(each(0..16))

  found = numbers_from(0)
  expect numbers.starts_with(found) and found.size >= if is_saved { 33 } else { 31 }
}
