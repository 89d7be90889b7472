// Repairs lists of a million items in a built program, with and without a limit. This checks the
// answers, and repair_time.stet checks the time.
import random
import sortkeys { Change, base62, batch, repair }
import /tests/helpers { close_limits, ending_in_long_key }
import /tests/lists { check_sound, with_changes }

data Wrong { what: Text }

const million = 1_000_000

// Returns a repair's changes, having checked that saving them makes the list sound.
fn verified(what: Str, keys: [Text?], limit: Int?) -> List<Change> {
  changes = repair(keys, base62, limit)
  check_sound(with_changes(keys, changes), base62, limit) catch fault {
    fail Wrong { what: "{what}: {fault}" }
  }

  changes
}

// Expects this many changes with no limit, the same ones with a distant limit, and no fewer with a
// limit that only just has room for the list.
fn verify(what: Str, keys: [Text?], fewest: Int) {
  changes = verified(what, keys, none)
  if changes.size != fewest { fail Wrong { what: "{what}: {changes.size} changes" } }
  if repair(keys, limit: 1_000_000_000) != changes {
    fail Wrong { what: "{what}: a distant limit" }
  }

  if verified(what, keys, 5).size < fewest { fail Wrong { what: "{what}: a tight limit" } }
}

// Returns the size of the longest strictly increasing subsequence.
fn longest_rise(keys: [Text?]) -> Int {
  var ends = List<Text>()
  for key in keys.map(entry => entry else "") {
    at = ends.partition_point(end => end < key)
    if at == ends.size { ends.push(key) } else { ends[at] = key }
  }

  ends.size
}

// Expects a limit that's just above the long key's length to give the same changes as none.
fn verify_close_limit(zeros: Int, limit: Int) {
  keys = ending_in_long_key(zeros)
  changes = repair(keys)
  if changes.size != million + 1
      or changes[0] != (Change { position: 3, key: "W3" })
      or changes[million] != (Change { position: million + 3, key: "Z3B85" }) {
    fail Wrong { what: "{zeros} zeros: other changes" }
  }

  if repair(keys, base62, limit) != changes {
    fail Wrong { what: "a limit of {limit}: other changes" }
  }
}

fn main() {
  var keys = List<Text?>()
  for key in batch("V", "W0", million) { keys.push(key) }
  verify("in order", keys, 0)
  verify("reversed", keys.reversed(), million - 1)

  var rng = random.new(1)
  rng.shuffle(edit keys)
  verify("shuffled", keys, million - longest_rise(keys))
  verify("all equal", List.filled(million, "V"), million - 1)
  verify("all missing", List.filled(million, none), million)
  verify("one long key", ending_in_long_key(million), million + 1)
  for (zeros, limit) in close_limits { verify_close_limit(zeros, limit) }
}
