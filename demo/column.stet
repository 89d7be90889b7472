import sortkeys { Change }

// Returns the changes that give every item a key of at most `column` characters, and leave
// room for later inserts if they can.
fn repair_for_column(keys: [Text?], column: Size) -> List<Change> {
  for limit in column / 2..column {
    return sortkeys.repair(keys, limit: limit) catch :too_small { continue }
  }

  sortkeys.repair(keys, limit: column)
}

// Puts a new item at this position, and returns the changes if that took a repair. If it fails, the
// list is as it was.
fn insert(edit keys: List<Text>, at: Size, column: Size) -> List<Change> {
  key = sortkeys.between(keys.get(at - 1), keys.get(at))
  if key.size <= column {
    keys.insert(at, key)
    return []
  }

  var wanted = keys.map(other => some(other))
  wanted.insert(at, none)
  changes = repair_for_column(wanted, column)
  keys.insert(at, "")  // One of the changes is this item's key.
  for change in changes { keys[change.position] = change.key }

  changes
}

fn main() {
  var keys: List<Text> = ["V", "V001", "V002", "W0"]
  _ = insert(edit keys, 2, 4)    // V001V would be too long for a column of 4.
  Console.print(keys.join(" "))  // V VF VV Vk W0
}
