// Helpers that damage a log or forge a checkpoint. Entries and overs are numbered from 1, as they
// are in the program's messages.
import io
import ./records { checkpoint_bytes, entry_bytes }

pub table EntryField | offset: Int {
  number             | 0
  runs               | 8
  kind               | 10
  checksum           | 12
}

// Where the field of this entry begins in the log.
pub fn offset_of(entry: Int, field: EntryField) -> Int { (entry - 1) * entry_bytes + field.offset }

pub fn with_bit_flipped(contents: [u8], at: Int) -> List<u8> {
  var flipped = copy contents
  flipped[at] ^= 1
  flipped
}

pub fn flip_bit(path: Path, at: Int) { io.save(path, with_bit_flipped(io.read(path), at)) }

// Changes the first byte of an entry's field, and puts right every checksum from there on.
pub fn with_forged_entry(log: [u8], entry: Int, field: EntryField, byte: u8) -> List<u8> {
  var changed = copy log, forged = List<u8>(), previous = u32(0)
  changed[offset_of(entry, field)] = byte
  for record in changed.chunks(entry_bytes) {
    forged.append(records.seal(copy record[..EntryField.checksum.offset], previous))
    previous = records.checksum_of(forged)
  }

  forged
}

pub table CheckpointField | offset: Int {
  balls                   | 0
  legal_balls             | 8
  runs                    | 16
  wickets                 | 24
  replay_from             | 32
}

const own_checksum_offset = 52

pub fn checkpoint_field(contents: [u8], over: Int, field: CheckpointField) -> Int {
  Int(contents.load_le64((over - 1) * checkpoint_bytes + field.offset))
}

// Changes a field of this over's checkpoint, and puts its checksum right.
pub fn with_forged_checkpoint(
  contents: [u8],
  over: Int,
  field: CheckpointField,
  value: Int,
) -> List<u8> {
  at = (over - 1) * checkpoint_bytes
  body = contents[at..at + own_checksum_offset]
  changed = concat([body[..field.offset], u64(value).le_bytes(), body[field.offset + 8..]])
  concat([contents[..at], records.seal(changed, 0), contents[at + checkpoint_bytes..]])
}
