// Listing the balls and the corrections. These read the log from its start as far as any damage,
// and ignore the checkpoints.
part of store

pub fn list_balls(folder: Path) -> Listing<Ball> {
  claim never uses files except [files.read, io.File.lock]
  claim succeeds or fails io.Error or open_to_read failed _
  claim every contents: List<u8>, log: List<Entry> {
    if succeeds
        and io.holds(log_path(folder).display(), contents)
        and has_good_entries(contents, log) {
      result.items == balls_in(log) and tells_of_rest(result.damage, result.warnings, contents, log)
    }
  }

  scan = scan_in_order(open_to_read(folder))
  items = innings.replay(scan.entries).replayed_balls()
  Listing { items, warnings: warnings_of(scan), damage: scan.damage }
}

pub fn history(folder: Path) -> Listing<Correction> {
  claim never uses files except [files.read, io.File.lock]
  claim succeeds or fails io.Error or open_to_read failed _
  claim every contents: List<u8>, log: List<Entry> {
    if succeeds
        and io.holds(log_path(folder).display(), contents)
        and has_good_entries(contents, log) {
      result.items == innings.corrections_in(log)
        and tells_of_rest(result.damage, result.warnings, contents, log)
    }
  }

  scan = scan_in_order(open_to_read(folder))
  Listing { items: innings.history(scan.entries), warnings: warnings_of(scan), damage: scan.damage }
}

// Like `log_file.scan`, but it also stops at an entry that's out of order.
fn scan_in_order(log: io.File) -> log_file.Scan {
  claim if succeeds { is_in_order(result.entries) }
  claim if succeeds and result.end is none { result.damage is not none }
  claim every contents: List<u8>, good: List<Entry> {
    if succeeds and io.holds(log.name, contents) and has_good_entries(contents, good) {
      result.entries == good
        and tells_of_rest(result.damage, warnings_of(result), contents, good)
        and if result.damage is none {
          result.end is some(end) and log_file.is_end_of(end, contents, good)
        }
    }
  }

  var scan = log_file.scan(log)
  if innings.find_out_of_order(scan.entries) is some(position) {
    scan.damage = :out_of_order(scan.entries[position].number)
    scan.entries.truncate(position)
  }

  scan
}

// A listing that stops at damage says nothing of the log's last entry.
fn warnings_of(scan: log_file.Scan) -> Warnings {
  Warnings { is_torn: scan.damage is none and scan.end is some(end) and end.is_torn }
}
