// Tries `between`, `batch` and `check` on many bounds, counts and alphabets, as a caller would.
import sim
import sortkeys { Alphabet, batch, between, check }
import tasks { StopReport, isolated }
import ./helpers { all_keys, base62_characters }
import ./lists { check_sound, longest }

const alphabets: List<Text> = ["01", "abc", " -_~", "0123456789", base62_characters]

// The number of digits that it takes to write a number.
fn digit_count(number: Int, base: Int) -> Int {
  if number == 0 { 0 } else { 1 + digit_count(number / base, base) }
}

test "a batch fits between every two short keys, and is short itself" {
  (characters, size) = each(("01", 6), ("abc", 4), ("0123", 4), ("01234", 3))
  count = each(1, 2, 9)
  alphabet = Alphabet.new(characters)
  bounds = all_keys(characters, size)
  expect bounds.size > 20
  for at, lower in bounds {
    for upper in bounds[at + 1..] {
      keys = batch(lower, upper, count, alphabet)
      expect keys.size == count
      expect check_sound([lower] + keys + [upper], alphabet) succeeds
      expect longest(keys) <= max(lower.size, upper.size) + digit_count(count, characters.size)
      expect between(upper, lower, alphabet) fails :reversed
    }
  }
}

type Batch = Int where 0 <= it <= 70
type Edit = insert(u8, Batch) | move(u8, u8) | remove(u8)

fn neighbours(keys: [Text], place: Int) -> (Text?, Text?) {
  (copy keys.get(place - 1), copy keys.get(place))
}

test "a collection stays in order through any edits" (pick: u8, edits: List<Edit>) {
  alphabet = Alphabet.new(alphabets[Int(pick) % alphabets.size])
  var keys = List<Text>()
  for change in edits {
    match change {
      :insert(to, count) => {
        place = Int(to) % (keys.size + 1)
        (lower, upper) = neighbours(keys, place)
        added = batch(lower, upper, count, alphabet)
        expect added.size == count
        keys = keys[..place] + added + keys[place..]
      }
      :move(from, to) => if not keys.is_empty() {
        _ = keys.remove(Int(from) % keys.size)
        place = Int(to) % (keys.size + 1)
        (lower, upper) = neighbours(keys, place)
        keys.insert(place, between(lower, upper, alphabet))
      }
      :remove(from) => if not keys.is_empty() { _ = keys.remove(Int(from) % keys.size) }
    }

    expect check_sound(keys, alphabet) succeeds
  }
}

test "any text is either a usable bound or refused for its flaw" (text: Text) {
  check(text) catch flaw {
    expect between(text, none) fails :malformed_lower(found) and found == flaw
    expect between(none, text) fails :malformed_upper(found) and found == flaw
    return
  }

  expect between(none, text) < text < between(text, none)
}

test "appending and prepending keep keys short" {
  (characters, limit) =
    each((alphabets[0], 27), (alphabets[1], 18), (alphabets[3], 8), (alphabets[4], 4))
  alphabet = Alphabet.new(characters)
  middle = between(none, none, alphabet)
  var first = middle, last = middle
  for _ in 0..10_000 {
    first = between(none, first, alphabet)
    last = between(last, none, alphabet)
    expect first.size <= limit + 1 and last.size <= limit
  }

  // A batch at an end is the same as that many single keys.
  expect batch(none, middle, 10_000, alphabet).first() == first
  expect batch(middle, none, 10_000, alphabet).last() == last
}

test "counting from any short key goes through the whole keys, and skips none" {
  (characters, size) = each(("01", 9), ("abc", 6), ("0123", 6), ("01234", 5))
  alphabet = Alphabet.new(characters)

  // A whole key sorts just before the keys that add a fraction to it.
  var wholes = List<Text>(), bounds = List<(Int, Text)>()
  for key in all_keys(characters, size) {
    if wholes.is_empty() or not key.starts_with(wholes[wholes.size - 1]) { wholes.push(key) }
    bounds.push((wholes.size - 1, key))
  }

  expect wholes.size > 20
  for (at, bound) in bounds {
    after = wholes[at + 1..].first_items(3)
    before = wholes[..at].last_items(3)
    expect batch(bound, none, after.size, alphabet) == after
    expect batch(none, bound, before.size, alphabet) == before
  }
}

test "a batch at an end adds little to a bound that's already far out" {
  alphabet = Alphabet.new("abc")
  top = "c".repeat(500) + "b" + "c".repeat(501)
  bottom = "a".repeat(500) + "b" + "a".repeat(501)
  keys = batch(none, bottom, 100, alphabet) + [bottom, top] + batch(top, none, 100, alphabet)
  expect check_sound(keys, alphabet) succeeds
  expect longest(keys) == top.size + 2
}

test "a narrowing gap never runs out, and costs a character every five keys at most" {
  var lower = "V", upper = "W0"
  side = each(0..3)
  for round in 0..1000 {
    key = between(lower, upper)
    expect check_sound([lower, key, upper]) succeeds
    expect key.size <= 2 + round / 5
    if side == 0 or (side == 2 and round % 2 == 0) { lower = key } else { upper = key }
  }
}

test "a batch leaves the same room in every gap, to within one step" {
  alphabet = Alphabet.new("0123456789")
  count = each(100, 101, 333, 500, 998, 999)
  keys = batch("5", "60", count, alphabet)
  values = (["5"] + keys + ["60"]).map(key => key.pad_end(4, '0').to_int() else panic("digits"))
  for at in 1..values.size {
    expect 0 <= values[at] - values[at - 1] - 1000 / (count + 1) <= 1
  }
}

test "a count that's out of range panics, whichever bounds are given" {
  lower = each<Str?>(none, "V")
  upper = each<Str?>(none, "W0")
  count: Int = each(Int.min_value(), -1, (1 << 48) + 1, Int.max_value())
  sim.allow_panics(1)
  expect isolated(() => batch(lower, upper, count)) fails StopReport { reason: :panic, .. }
}
