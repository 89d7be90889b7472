// Tries keys that end with a writer's tag.
import sortkeys {
  Alphabet, BadBounds, BadTag, Change, base36, batch, between, between_tagged, check, repair,
}
import ./helpers { Base, all_keys, all_tags, key_from, plain_alphabet }

test "a tag follows the key that the request gets without one" {
  expect between_tagged(none, none, "a7") == "Va7"
  expect between(none, none) == "V"
  expect between_tagged("5", "60", "07", Alphabet.new("0123456789")) == "5507"
}

test "two writers who fill one gap get different keys, with room between them" {
  expect between_tagged("V", "W0", "ann") == "VVann"
  expect between_tagged("V", "W0", "joe") == "VVjoe"
  expect between_tagged("VVann", "VVjoe", "cy") == "VVfcy"
  expect between_tagged("VVann", "VVjoe", "eve") == "VVfeve"
}

test "tags don't pile up at the ends of a list" {
  expect between_tagged("Va7", none, "a7") == "W0a7"
  expect between_tagged("W0a7", none, "a7") == "W1a7"
  expect between_tagged(none, "Va7", "a7") == "Uza7"
}

test "a long run of tagged appends and prepends gets the untagged keys, each with one tag" {
  (characters, tag) = each(("01", "01"), ("01", "111"), ("0123456789", "07"), ("abc", "cc"))
  alphabet = Alphabet.new(characters)
  middle = between(none, none, alphabet)
  var first = middle + tag, last = middle + tag
  for key in batch(middle, none, 1000, alphabet) {
    last = between_tagged(last, none, tag, alphabet)
    expect last == key + tag
  }

  for key in batch(none, middle, 1000, alphabet).reversed() {
    first = between_tagged(none, first, tag, alphabet)
    expect first == key + tag
  }
}

test "a tagged key is an ordinary key" {
  check("VVann")
  expect repair(["V", "VVann", "VVfcy", "VVjoe", "W0"]).is_empty()
}

test "a tag that would reach or pass the upper bound follows a lower key" {
  expect between("Uza7", "Va7") == "V"
  expect between_tagged("Uza7", "Va7", "a7") == "Uzna7"
  expect between_tagged("Uza7", "Va7", "a71") == "Uzna71"
  expect between_tagged("Uza7", "Va7", "joe") == "Uznjoe"
  expect between_tagged("V", "V11", "ann") == "V0Vann"
}

test "a tag that stops short of the upper bound follows the usual key" {
  expect between_tagged("Uza7", "Va7", "a6z") == "Va6z"
  expect between_tagged("Uza7", "Va7", "a") == "Va"
}

// If V1 were padded with zeros to make room for `ann`, these writers would both get V10ann.
test "a tag that doesn't fit can't be taken for a longer one that does" {
  expect between_tagged("V", "V11", "0ann") == "V10ann"
  expect between_tagged("V", "V11", "ann") != "V10ann"
}

test "a bad tag's flaw is named" {
  expect between_tagged("V", "W0", "") fails BadTag.empty
  expect between_tagged("V", "W0", each("a0", "0")) fails BadTag.trailing_zero
  expect between_tagged("V", "W0", each("a-0", "a--")) fails BadTag.foreign_character(1)
  expect between_tagged("V", "W0", "é") fails BadTag.foreign_character(0)
  expect between_tagged(none, none, "A", base36) fails BadTag.foreign_character(0)
}

test "the ending that's refused is the alphabet's own first character" {
  alphabet = Alphabet.new("-01")
  expect between_tagged(none, none, "1-", alphabet) fails BadTag.trailing_zero
  expect between_tagged(none, none, "-0", alphabet) == "0-0"
}

test "bad bounds are reported before a bad tag" {
  tag = each("a0", "", "-", "ann")
  expect between_tagged("V", "V", tag) fails BadBounds.equal
  expect between_tagged("W0", "V", tag) fails BadBounds.reversed
  expect between_tagged("W", "-", tag) fails BadBounds.malformed_lower(:too_short)
  expect between_tagged(none, "V0", tag) fails BadBounds.malformed_upper(:trailing_zero)
}

fn refusal(tag: Str) -> Text {
  between_tagged("V", "W0", tag) catch e { "{e}" }
}

test "a refusal says what's wrong with the tag" {
  expect refusal("") == "the tag is empty"
  expect refusal("a-0") == "the tag's character at byte 1 isn't in the alphabet"
  expect refusal("a0") == "the tag ends in the alphabet's first character"
}

// Expects each of these different tags to get a key of its own that's valid, is in the gap and ends
// with the tag. Returns how many of them didn't fit after the untagged key.
fn expect_tagged(lower: Text?, upper: Text?, tags: [Text], alphabet: Alphabet) -> Int {
  untagged = between(lower, upper, alphabet)
  var keys = Set<Text>(), lowered = 0
  for tag in tags {
    key = between_tagged(lower, upper, tag, alphabet)
    check(key, alphabet)
    expect key.ends_with(tag)
    if lower is some(from) { expect from < key }
    if upper is some(to) { expect key < to }
    if upper is some(to) and untagged + tag >= to {
      lowered += 1
    } else {
      expect key == untagged + tag
    }

    keys.add(key)
  }

  expect keys.size == tags.size
  lowered
}

test "every short tag gets a key of its own, in every place among short keys" {
  (characters, key_size, tag_size) = each(("01", 6, 4), ("abc", 4, 3), ("0123", 3, 2))
  alphabet = Alphabet.new(characters)
  bounds = all_keys(characters, key_size)
  tags = all_tags(characters, tag_size)
  var lowered = expect_tagged(none, none, tags, alphabet)
  for at, bound in bounds {
    lowered += expect_tagged(bound, none, tags, alphabet)
    lowered += expect_tagged(none, bound, tags, alphabet)
    for upper in bounds[at + 1..] { lowered += expect_tagged(bound, upper, tags, alphabet) }
  }

  expect lowered > 20
}

type Piece = List<u8> where it.size <= 12
type Places = List<u8> where it.size <= 64

// Turns any bytes into a tag of `plain_alphabet(base)`.
fn tag_from(bytes: [u8], base: Base) -> Text {
  var digits = bytes.map(byte => u8(Int(byte) % base))
  if digits.is_empty() or digits.last() == 0 { digits.push(1) }
  digits.utf8_lossy()
}

test "writers who crowd into the same gaps keep a list in order" (
  base: Base,
  start: Piece,
  a: Piece,
  b: Piece,
  places: Places,
) {
  alphabet = plain_alphabet(base)

  // The last tag ends with the first, which is the likeliest way for two keys to be the same.
  tags = Set.of([tag_from(a, base), tag_from(b, base), tag_from(b + a, base)]).keys()
  var keys: List<Text> = [key_from(start, base)]
  for pick in places {
    place = Int(pick) % (keys.size + 1)
    lower = copy keys.get(place - 1)
    upper = copy keys.get(place)
    _ = expect_tagged(lower, upper, tags, alphabet)
    added = tags.map(tag => between_tagged(lower, upper, tag, alphabet))
    keys = keys[..place] + added.sorted() + keys[place..]
  }

  expect repair(keys.map(key => some(key)), alphabet).is_empty()
}

// Where each insert into a narrowing gap goes, after the first.
type Pattern = after_the_last | before_the_last | between_the_last_two

// Makes 300 inserts between V and W0, and returns the size of the last key.
fn size_after_narrowing(tag: Str?, pattern: Pattern) -> Int {
  var lower = "V", upper = "W0", key = ""
  for round in 0..300 {
    key = if tag is some(text) { between_tagged(lower, upper, text) } else { between(lower, upper) }
    expect lower < key < upper
    match pattern {
      :after_the_last => lower = key
      :before_the_last => upper = key
      :between_the_last_two => if round % 2 == 0 { lower = key } else { upper = key }
    }
  }

  key.size
}

// A neighbour's tag is part of the bound, so a key above Vzzzz has to repeat all of those z's.
test "a narrowing gap never runs out, but grows faster with a tag of high characters" {
  (tag, sizes) =
    each(("1", [52, 52, 52]), ("01", [53, 53, 53]), ("a7", [63, 53, 78]), ("zzz", [201, 54, 201]))
  pattern = each(Pattern.all)
  expect size_after_narrowing(tag, pattern) == sizes[Int(pattern)]
}

test "a tag's first characters can matter more than its length" {
  expect size_after_narrowing(none, :after_the_last) == 51
  expect size_after_narrowing("000011x", :after_the_last) == 58
  expect size_after_narrowing("y", :after_the_last) == 297
  expect size_after_narrowing("zy7Mxpog", :after_the_last) == 598
}

// Two writers both fill the gap between V and W0, and then the gap between their last two keys, and
// so on. Returns the last round's keys, in order.
fn keys_after_rounds(one: Str, other: Str, rounds: Int) -> List<Text> {
  var keys: List<Text> = ["V", "W0"]
  for _ in 0..rounds {
    keys = [one, other].map(tag => between_tagged(keys[0], keys[1], tag)).sorted()
  }

  keys
}

test "tags that begin alike pile up between their writers' keys" {
  expect keys_after_rounds("000001x", "000002x", 2) == ["VV000002000001x", "VV000002000002x"]
  expect keys_after_rounds("000001x", "000002x", 30).map(key => key.size) == [183, 183]
  expect keys_after_rounds("ann", "joe", 30).map(key => key.size) == [34, 34]
}

test "two writers' runs of items interleave" {
  var keys = List<Text>()
  for tag in ["ann", "joe"] {
    var last = "V"
    for _ in 0..3 {
      last = between_tagged(last, none, tag)
      keys.push(last)
    }
  }

  expect keys.sorted() == ["W0ann", "W0joe", "W1ann", "W1joe", "W2ann", "W2joe"]
}

test "one tag can get the same key in two gaps, and a repair parts them with no tag" {
  expect between_tagged("V", "W0", "ann") == "VVann"
  expect between_tagged("V1", "Vz", "ann") == "VVann"
  expect repair(["V", "VVann", "VVann", "VVjoe"]) == [Change { position: 2, key: "VVf" }]
}
