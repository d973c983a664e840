// The file that holds an innings' entries. It's only ever added to, an entry at a time, and each
// entry is synced before the next is written. So a crash can tear only the last record, and a bad
// record anywhere else is damage.
import io
import ./innings { Entry }
import ./records { entry_bytes }

// `position` counts the log's entries from 0.
pub data Damaged { position: Size }

// Where the log's whole entries end: their number, and a checksum of them all.
pub data End { size: Size, checksum: u32 }

// The checksum of the first `size` entries, as the last of them gives it.
pub fn checksum_at(file: io.File, size: Size) -> u32 {
  if size == 0 { 0 } else { records.checksum_of(read_records(file, size - 1, size)) }
}

fn read_records(file: io.File, from: Size, to: Size) -> List<u8> {
  file.read_exact(from * entry_bytes, (to - from) * entry_bytes) else fail file.error(:changed)
}

fn is_intact(file: io.File, position: Size) -> Bool {
  record = read_records(file, position, position + 1)
  records.unseal(record, checksum_at(file, position)) is not none
}

// Finds the end of the log, leaving out a half-written record.
pub fn find_end(file: io.File) -> End {
  slots = file.size().ceil_div(entry_bytes)
  is_torn = file.size() % entry_bytes != 0 or (slots > 0 and not is_intact(file, slots - 1))
  size = if is_torn { slots - 1 } else { slots }

  // Damage to one checksum makes the next record look torn too, and that one mustn't be cut off.
  if is_torn and size > 0 and not is_intact(file, size - 1) { fail Damaged { position: size - 1 } }
  End { size, checksum: checksum_at(file, size) }
}

// Reads the entries from position `from` to the end.
pub fn read(file: io.File, from: Size, end: End) -> List<Entry> {
  var entries = List<Entry>(), previous = checksum_at(file, from)
  bytes = read_records(file, from, end.size)
  for record in bytes.chunks(entry_bytes) {
    damaged = Damaged { position: from + entries.size }
    body = records.unseal(record, previous) else fail damaged
    entries.push(records.decode_entry(body) else fail damaged)
    previous = records.checksum_of(record)
  }

  entries
}

// Adds an entry in place of any half-written one, and returns once it's durable.
pub fn append(edit log: io.Appender, end: End, entry: Entry) -> End {
  claim if succeeds { log.synced_size == log.size }
  claim if succeeds {
    result.size == end.size + 1 and log.size == result.size * entry_bytes
  }

  claim before io.Appender.cut_to(_, size) { size == end.size * entry_bytes }

  log.cut_to(end.size * entry_bytes)

  // A run that was killed may have left a whole entry unsynced. If the power failed during this
  // write, that one could be torn too, and would then look like damage.
  log.sync()

  record = records.seal(records.encode_entry(entry), end.checksum)
  log.add(record)
  log.sync()
  End { size: end.size + 1, checksum: records.checksum_of(record) }
}
