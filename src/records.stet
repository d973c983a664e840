// The bytes of the records on disk. Each kind has a fixed size, so that any record can be found
// without reading the ones before it. Numbers are little-endian.
import crc
import ./innings { Change, Checkpoint, Entry }
import ./scoring { Ball, Kind, Totals }

const checksum_bytes = 4

// The ball's number (8), its runs (2), a code for the change and the ball's kind (1), whether a
// batter was out (1) and a checksum.
pub const entry_bytes = 16

// Four totals and two positions in the log (8 each), the log's checksum (4) and its own checksum.
pub const checkpoint_bytes = 56

// `log_checksum` covers the entries that the checkpoint was made from.
pub data StoredCheckpoint { checkpoint: Checkpoint, log_checksum: u32 }

// Whether the record ends with the checksum of its body, carried on from `previous`.
pub spec fn is_sealed(record: [u8], previous: u32) -> Bool {
  record.size >= 4
    and record.le32(record.size - 4) == some(crc.crc32_of(previous, record[..record.size - 4]))
}

// Adds a checksum to a record's body. It carries on from `previous`, so in a file where that's the
// checksum of the record before, each checksum covers the whole file up to there.
pub fn seal(take body: List<u8>, previous: u32) -> List<u8> {
  claim result.size == old body.size + checksum_bytes
  claim unseal(result, previous) is some(found) and found == old body
  claim is_sealed(result, previous) and result[..result.size - checksum_bytes] == old body

  body.put_le32(crc.crc32(previous, body))
  body
}

pub fn checksum_of(record: [u8]) -> u32 {
  require record.size >= checksum_bytes

  record.load_le32(record.size - checksum_bytes)
}

// Returns the record's body, or none if its checksum is wrong.
pub fn unseal(record: [u8], previous: u32) -> [u8]? {
  require record.size >= checksum_bytes

  claim (result is not none) == is_sealed(record, previous)
  claim if result is some(body) { body == record[..record.size - checksum_bytes] }

  body = record[..record.size - checksum_bytes]
  if crc.crc32(previous, body) == checksum_of(record) { body } else { none }
}

fn code_of(change: Change) -> u8 {
  match change {
    :set(Ball { kind: :legal, .. }) => 'L'
    :set(Ball { kind: :wide, .. }) => 'W'
    :set(Ball { kind: :no_ball, .. }) => 'N'
    :insert(Ball { kind: :legal, .. }) => 'l'
    :insert(Ball { kind: :wide, .. }) => 'w'
    :insert(Ball { kind: :no_ball, .. }) => 'n'
    :remove => 'R'
  }
}

table kind_of(code: u8) -> Kind? {
  'L' or 'l' => some(:legal)
  'W' or 'w' => some(:wide)
  'N' or 'n' => some(:no_ball)
  else       => none
}

pub fn encode_entry(entry: Entry) -> List<u8> {
  claim result.size + checksum_bytes == entry_bytes
  claim decode_entry(result) == entry

  ball = match entry.change {
    :set(given) | :insert(given) => given
    :remove => Ball { runs: 0 }
  }

  var body = List<u8>()
  body.put_le64(u64(entry.number))
  body.put_le16(ball.runs)
  body.push(code_of(entry.change))
  body.push(if ball.is_out { 1 } else { 0 })
  body
}

pub fn decode_entry(body: [u8]) -> Entry? {
  [_, _, _, _, _, _, _, _, _, _, code, out] = body else return none
  number = try size_at(body, 0)
  if body[8..] == [0, 0, 'R', 0] { return Entry { number, change: :remove } }
  if out > 1 { return none }
  ball = Ball { runs: try body.le16(8), kind: try kind_of(code), is_out: out == 1 }
  change: Change = if code is 'a'..='z' { :insert(ball) } else { :set(ball) }
  Entry { number, change }
}

fn size_at(body: [u8], at: Int) -> Size? { Size.of(try body.le64(at)) }

pub fn encode_checkpoint(stored: StoredCheckpoint) -> List<u8> {
  claim result.size + checksum_bytes == checkpoint_bytes
  claim decode_checkpoint(result) == stored

  checkpoint = stored.checkpoint
  var body = List<u8>()
  body.put_le64(u64(checkpoint.totals.balls))
  body.put_le64(u64(checkpoint.totals.legal_balls))
  body.put_le64(u64(checkpoint.totals.runs))
  body.put_le64(u64(checkpoint.totals.wickets))
  body.put_le64(u64(checkpoint.replay_from))
  body.put_le64(u64(checkpoint.log_size))
  body.put_le32(stored.log_checksum)
  body
}

pub fn decode_checkpoint(body: [u8]) -> StoredCheckpoint? {
  totals = Totals {
    balls: try size_at(body, 0),
    legal_balls: try size_at(body, 8),
    runs: try size_at(body, 16),
    wickets: try size_at(body, 24),
  }

  checkpoint = Checkpoint {
    totals,
    replay_from: try size_at(body, 32),
    log_size: try size_at(body, 40),
  }

  StoredCheckpoint { checkpoint, log_checksum: try body.le32(48) }
}
