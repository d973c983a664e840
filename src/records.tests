import sim

// Logs that are already on disk depend on these bytes.
test "the layout of an entry" {
  entry = Entry { number: 258, change: :set(Ball { runs: 5, kind: :wide, is_out: true }) }
  expect encode_entry(entry) == [2, 1, 0, 0, 0, 0, 0, 0, 5, 0, 'W', 1]
  expect seal("123456789".bytes, 0) == concat(["123456789", [0x26, 0x39, 0xf4, 0xcb]])
}

test "the layout of an insertion" {
  (kind, code) = each<(Kind, u8)>((:legal, 'l'), (:wide, 'w'), (:no_ball, 'n'))
  entry = Entry { number: 258, change: :insert(Ball { runs: 5, kind, is_out: true }) }
  expect encode_entry(entry) == [2, 1, 0, 0, 0, 0, 0, 0, 5, 0, code, 1]
}

test "the layout of a removal, which has no runs or wicket" {
  var body = encode_entry(Entry { number: 258, change: :remove })
  expect body == [2, 1, 0, 0, 0, 0, 0, 0, 0, 0, 'R', 0]
  body[each(8, 9, 11)] = 1
  expect decode_entry(body) is none
}

test "a sealed entry reads back, but not with a byte changed" (entry: Entry, previous: u32) {
  var record = seal(encode_entry(entry), previous)
  expect unseal(record, previous) is some(body) and decode_entry(body) == entry
  expect unseal(record, previous ^ 1) is none

  record[Sim.below(entry_bytes)] ^= u8(1 + Sim.below(255))
  expect unseal(record, previous) is none
}

test "an entry with an unknown kind, wicket or number isn't read" {
  var body = encode_entry(Entry { number: 1, change: :set(Ball { runs: 0 }) })
  body[each(7, 10, 11)] = 2
  expect decode_entry(body) is none
}

test "the layout of a checkpoint" {
  totals = Totals { balls: 7, legal_balls: 6, runs: 11, wickets: 2 }
  checkpoint = Checkpoint { totals, replay_from: 8, log_size: 13 }
  numbers: List<u8> = [7, 6, 11, 2, 8, 13]
  expect encode_checkpoint(StoredCheckpoint { checkpoint, log_checksum: 0x01020304 })
    == numbers.flat_map(number => [number, 0, 0, 0, 0, 0, 0, 0]) + [4, 3, 2, 1]
}
