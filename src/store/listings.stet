// Listing the balls and the corrections. These read the log from its start as far as any damage,
// and ignore the checkpoints.
part of store

pub fn list_balls(folder: Path) -> Listing<Ball> {
  claim never uses files except [files.read, io.File.lock]
  claim succeeds or fails io.Error or open_to_read failed _
  claim every contents: List<u8>, log: List<Entry> {
    if succeeds
        and io.holds(log_path(folder).display(), contents)
        and has_good_entries(contents, log) {
      result.items == balls_in(log) and tells_of_rest(result.damage, result.warnings, contents, log)
    }
  }

  good = read_good_entries(open_to_read(folder))
  items = innings.replay(good.items).replayed_balls()
  Listing { items, warnings: good.warnings, damage: good.damage }
}

pub fn history(folder: Path) -> Listing<Correction> {
  claim never uses files except [files.read, io.File.lock]
  claim succeeds or fails io.Error or open_to_read failed _
  claim every contents: List<u8>, log: List<Entry> {
    if succeeds
        and io.holds(log_path(folder).display(), contents)
        and has_good_entries(contents, log) {
      result.items == innings.corrections_in(log)
        and tells_of_rest(result.damage, result.warnings, contents, log)
    }
  }

  good = read_good_entries(open_to_read(folder))
  Listing { items: innings.history(good.items), warnings: good.warnings, damage: good.damage }
}

fn read_good_entries(log: io.File) -> Listing<Entry> {
  claim if succeeds { is_in_order(result.items) }
  claim every contents: List<u8>, good: List<Entry> {
    if succeeds and io.holds(log.name, contents) and has_good_entries(contents, good) {
      result.items == good and tells_of_rest(result.damage, result.warnings, contents, good)
    }
  }

  var (items, rest) = log_file.read_until_damage(log)
  if innings.find_out_of_order(items) is some(position) {
    missing = innings.NoSuchBall { number: items[position].number }
    items.truncate(position)
    return Listing { items, damage: :out_of_order(missing) }
  }

  position = items.size
  if rest is :damaged {
    return Listing { items, damage: :bad_entry(log_file.Damaged { position }) }
  }

  Listing { items, warnings: Warnings { is_torn: rest is :torn } }
}
