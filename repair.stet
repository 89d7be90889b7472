// The steps of `repair` on either side of choice.stet: reading the list's keys for it, and then
// making new keys for the items that it doesn't keep.

part of sortkeys

fn items_of(keys: [Text?], alphabet: Alphabet, limit: Int?) -> choice.Items {
  claim result.limit == (limit else Int.max_value()) and are_items_of(result, keys, alphabet)

  // No text is as long as the largest Int, so that's the same as no limit.
  most = limit else Int.max_value()
  choice.Items.new(keys.map(key => keepable(key, alphabet, most)), most, alphabet.base())
}

// Returns a key's digits, or none if the key has to be replaced whatever its neighbours are.
fn keepable(key: Str?, alphabet: Alphabet, limit: Int) -> List<u8>? {
  claim (result is not none) == is_usable(key, alphabet, limit)
  claim if result is some(digits) {
    key is some(text) and digits == alphabet.digits_of(text.bytes)
  }

  text = try key
  if text.size > limit { return none }
  parse(text, alphabet) catch _ { none }
}

// Gives a batch to each run of the items that aren't kept.
fn refill(keys: [Text?], kept: [Size], alphabet: Alphabet) -> List<Change> {
  proved require can_stay(kept, keys, alphabet)
  claim is_refill(result, kept, kept.size + 1, keys, alphabet)

  var changes = List<Change>()
  for run in 0..kept.size + 1 {
    // The earlier runs have their batches, and nothing else has changed.
    invariant is_refill(changes, kept, run, keys, alphabet)

    from = if run == 0 { 0 } else { kept[run - 1] + 1 }
    to = if run == kept.size { keys.size } else { kept[run] }
    if from == to { continue }
    lower: Str? = if from == 0 { none } else { keys[from - 1] }
    upper: Str? = if to == keys.size { none } else { keys[to] }
    made = batch(lower, upper, to - from, alphabet) catch _ { panic("kept keys are good bounds") }
    spec before = changes
    spec batched = made
    for offset, key in take made { changes.push(Change { position: from + offset, key }) }

    proof refill_grows(changes, before, batched, kept, run, keys, alphabet)
  }

  changes
}
