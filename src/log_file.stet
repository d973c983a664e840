// The file that holds an innings' entries. It's only ever added to, an entry at a time, and each
// entry is synced before the next is written. So a crash can tear only the last record, and a bad
// record anywhere else is damage.
import io
import ./innings { Damage, Entry }
import ./records { entry_bytes }

// Where the log's whole entries end: their number, and a checksum of them all. With `is_torn`, a
// bad record follows, which was half-written or has been damaged since.
pub data End { size: Size, checksum: u32, is_torn: Bool = false }

// A whole log, or the entries before its first damage. `end` is that of the whole file either way,
// unless the damage hides it.
pub data Scan { entries: List<Entry>, damage: Damage?, end: End? }

// In the claims, `contents` is the file's bytes, and `log` is the entries that they stand for.
pub spec fn checksum_in(contents: [u8], size: Int) -> u32 {
  if size <= 0 { 0 } else { contents.le32(size * entry_bytes - 4) else 0 }
}

// Whether there's a whole record at this position, with the right checksum.
spec fn is_intact_at(contents: [u8], position: Int) -> Bool {
  at = position * entry_bytes
  0 <= at <= contents.size - entry_bytes
    and records.is_sealed(contents[at..at + entry_bytes], checksum_in(contents, position))
}

pub spec fn has_entry_at(contents: [u8], position: Int, entry: Entry) -> Bool {
  at = position * entry_bytes
  is_intact_at(contents, position) and records.decode_entry(contents[at..at + 12]) == entry
}

pub spec fn begins_with(contents: [u8], log: [Entry]) -> Bool {
  every position, entry in log { has_entry_at(contents, position, entry) }
}

spec fn has_no_entry_at(contents: [u8], position: Int) -> Bool {
  every entry: Entry { not has_entry_at(contents, position, entry) }
}

// Whether the file has just these entries, and perhaps one half-written record after them.
pub spec fn is_file_of(contents: [u8], log: [Entry]) -> Bool {
  log.size * entry_bytes <= contents.size <= (log.size + 1) * entry_bytes
    and not is_intact_at(contents, log.size)
    and begins_with(contents, log)
}

pub spec fn is_end_of(end: End, contents: [u8], log: [Entry]) -> Bool {
  is_file_of(contents, log)
    and end.size == log.size
    and end.checksum == checksum_in(contents, log.size)
    and end.is_torn == (contents.size > log.size * entry_bytes)
}

// The checksum of the first `size` entries, as the last of them gives it.
pub fn checksum_at(file: io.File, size: Size) -> u32 {
  claim every contents: List<u8> {
    if succeeds and io.holds(file.name, contents) { result == checksum_in(contents, size) }
  }

  if size == 0 { 0 } else { records.checksum_of(read_records(file, size - 1, size)) }
}

fn read_records(file: io.File, from: Size, to: Size) -> List<u8> {
  claim if succeeds { result.size == (to - from) * entry_bytes }
  claim every contents: List<u8> {
    if succeeds and io.holds(file.name, contents) and from < to {
      to * entry_bytes <= contents.size and result == contents[from * entry_bytes..to * entry_bytes]
    }
  }

  file.read_exact(from * entry_bytes, (to - from) * entry_bytes) else fail file.error(:changed)
}

fn is_intact(file: io.File, position: Size) -> Bool {
  claim every contents: List<u8> {
    if succeeds and io.holds(file.name, contents) { result == is_intact_at(contents, position) }
  }

  record = read_records(file, position, position + 1)
  records.unseal(record, checksum_at(file, position)) is not none
}

// Finds the end of the log, leaving out a half-written record.
pub fn find_end(file: io.File) -> End {
  claim never uses files except [files.read]
  claim every contents: List<u8>, log: List<Entry> {
    if io.holds(file.name, contents) and is_file_of(contents, log) {
      if succeeds { is_end_of(result, contents, log) } else { fails io.Error }
    }
  }

  // However damaged the file is, at most one record is left out, and never a good one.
  claim every contents: List<u8> {
    if succeeds and io.holds(file.name, contents) {
      0 <= contents.size - result.size * entry_bytes <= entry_bytes
        and not is_intact_at(contents, result.size)
    }
  }

  claim every contents: List<u8> {
    if fails Damage(damage) and io.holds(file.name, contents) {
      damage is :bad_entry(position)
        and not is_intact_at(contents, position)
        and contents.size > (position + 1) * entry_bytes
    }
  }

  slots = file.size().ceil_div(entry_bytes)
  is_torn = file.size() % entry_bytes != 0 or (slots > 0 and not is_intact(file, slots - 1))
  size = if is_torn { slots - 1 } else { slots }

  // Damage to one checksum makes the next record look torn too, and that one mustn't be cut off.
  if is_torn and size > 0 and not is_intact(file, size - 1) { fail Damage.bad_entry(size - 1) }
  End { size, checksum: checksum_at(file, size), is_torn }
}

// Whether the file has the entries up to `end`, and nothing after them.
pub fn ends_at(file: io.File, end: End) -> Bool {
  file.size() == end.size * entry_bytes and checksum_at(file, end.size) == end.checksum
}

// Reads the entries from position `from` to the end.
pub fn read(file: io.File, from: Size, end: End) -> List<Entry> {
  claim never uses files except [files.read]
  claim every contents: List<u8>, log: List<Entry> {
    if io.holds(file.name, contents) and is_end_of(end, contents, log) and from <= log.size {
      if succeeds { result == log[from..] } else { fails io.Error }
    }
  }

  // Whatever the file holds, no entry is returned whose checksum is wrong.
  claim every contents: List<u8> {
    if succeeds and io.holds(file.name, contents) {
      every index, entry in result { has_entry_at(contents, from + index, entry) }
    }
  }

  entries = read_good(file, from, end.size)
  if from + entries.size < end.size { fail Damage.bad_entry(from + entries.size) }
  entries
}

// Reads the whole log, or as much as comes before its first bad entry.
pub fn scan(file: io.File) -> Scan {
  claim never uses files except [files.read]
  claim if succeeds and result.end is none { result.damage is not none }
  claim if succeeds and result.damage is some(damage) { damage == :bad_entry(result.entries.size) }
  claim every contents: List<u8> {
    if succeeds and io.holds(file.name, contents) {
      begins_with(contents, result.entries)
        and has_no_entry_at(contents, result.entries.size)
        and (result.damage is none) == is_file_of(contents, result.entries)
        and if result.damage is none {
          result.end is some(end) and is_end_of(end, contents, result.entries)
        }
    }
  }

  end = some(find_end(file)) catch Damage(_) { none }
  size = end?.size else (file.size() / entry_bytes)
  entries = read_good(file, 0, size)
  damage: Damage? = if entries.size < size or end is none { :bad_entry(entries.size) } else { none }
  Scan { entries, damage, end }
}

// Reads the entries between two positions, but stops at a bad one.
fn read_good(file: io.File, from: Size, to: Size) -> List<Entry> {
  claim if succeeds { from + result.size <= to }
  claim every contents: List<u8> {
    if succeeds and io.holds(file.name, contents) {
      (from + result.size == to or has_no_entry_at(contents, from + result.size))
        and every index, entry in result { has_entry_at(contents, from + index, entry) }
    }
  }

  var entries = List<Entry>(), previous = checksum_at(file, from)
  bytes = read_records(file, from, to)
  for record in bytes.chunks(entry_bytes) {
    invariant entries.size <= to - from
    invariant _rest.remaining()
      == bytes[entries.size * entry_bytes..].chunks(entry_bytes).remaining()
    invariant every contents: List<u8> {
      if io.holds(file.name, contents) {
        previous == checksum_in(contents, from + entries.size)
          and every index, entry in entries { has_entry_at(contents, from + index, entry) }
      }
    }

    body = records.unseal(record, previous) else return entries
    entries.push(records.decode_entry(body) else return entries)
    previous = records.checksum_of(record)
  }

  entries
}

// Whether none of the reads that `io.holds` is about was made. One that came after a write would
// make that false, and the claims that depend on it would then say nothing.
pub spec fn has_read_nothing() -> Bool {
  io.File.size never called
    and io.File.read_exact never called
    and io.File.read_at never called
    and io.File.read_all never called
    and io.Reader.fill never called
}

// Adds an entry in place of any half-written one, and returns once it's durable.
pub fn append(edit log: io.Appender, end: End, entry: Entry) -> End {
  claim if succeeds { log.synced_size == log.size }
  claim if succeeds {
    result.size == end.size + 1 and log.size == result.size * entry_bytes
  }

  // The earlier entries' bytes are kept, and the file then has those entries and this one.
  claim every found: List<u8>, entries: List<Entry> {
    if succeeds and (old log).added.is_empty() and is_end_of(end, found, entries) {
      found[..entries.size * entry_bytes].is_prefix_of(log.contents(found))
        and is_end_of(result, log.contents(found), entries + [entry])
    }
  }

  // Even a call that fails or is killed cuts off no entry, and writes only to a file that's synced.
  claim before io.Appender.cut_to(_, size) { size == end.size * entry_bytes }
  claim before io.Appender.add(turn, _) {
    turn.synced_size == turn.size and turn.size == end.size * entry_bytes
  }

  claim before io.Appender.add(_, _) {
    after io.Appender.cut_to(_, _) returned _ { io.Appender.sync returned _ }
  }

  claim io.Appender.add.calls.size <= 1
  claim has_read_nothing()
  claim if succeeds {
    after io.Appender.add(_, _) returned _ { io.Appender.sync returned _ }
  }

  claim never uses files except [io.Appender.cut_to, io.Appender.add, io.Appender.sync]

  log.cut_to(end.size * entry_bytes)

  // A run that was killed may have left a whole entry unsynced. If the power failed during this
  // write, that one could be torn too, and would then look like damage.
  log.sync()

  record = records.seal(records.encode_entry(entry), end.checksum)
  log.add(record)
  log.sync()
  End { size: end.size + 1, checksum: records.checksum_of(record) }
}

// Whatever a crash leaves of the next record, short of an intact one, the file has the same
// entries.
pub proof fn torn_record_leaves_no_mark(contents: [u8], log: [Entry], torn: [u8]) {
  require is_file_of(contents, log)
  require torn.size < entry_bytes
    or (torn.size == entry_bytes and not records.is_sealed(torn, checksum_in(contents, log.size)))

  claim is_file_of(contents[..log.size * entry_bytes] + torn, log)
}
