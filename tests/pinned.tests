// Keys are stored, and writers on different versions have to agree, so no answer here may change.
// They were recorded from the first version.
import sortkeys { Alphabet, base36, base62, batch, between }
import ./helpers { plain_alphabet, printable_alphabet }

fn keys(alphabet: Alphabet, lower: Str?, upper: Str?, count: Int) -> Text {
  found = batch(lower, upper, count, alphabet)
  expect count != 1 or found == [between(lower, upper, alphabet)]
  found.join(" ")
}

test "the built-in alphabets keep their characters" {
  expect batch(none, "V", 62).map(key => key[1..]).join("")
    == "0123456789ABCDEFGHIJKLMNOPQRSTUVWXYZabcdefghijklmnopqrstuvwxyz"

  expect batch(none, "i", 36, base36).map(key => key[1..]).join("")
    == "0123456789abcdefghijklmnopqrstuvwxyz"
}

test "base62 keeps its keys" {
  expect keys(base62, "W5x", none, 1) == "W6"
  expect keys(base62, none, "W5x", 1) == "W4"
  expect keys(base62, "y" + "z".repeat(29), none, 1) == "z" + "0".repeat(32)
  expect keys(base62, none, "1" + "0".repeat(30), 1) == "0" + "z".repeat(33)
  expect keys(base62, "V", "V01", 2) == "V00K V00f"
  expect keys(base62, "Vzz", "W0", 3) == "VzzF VzzV Vzzk"
  expect keys(base62, "V1zzz", "V3", 1) == "V2"
  expect keys(base62, "T00", "X00", 6) == "TZ0 U8 Ui VH Vr WQ"
}

test "base36 keeps its keys" {
  expect keys(base36, none, none, 4) == "hz i j0 j1"
  expect keys(base36, none, none, 5) == "hy hz i j0 j1"
  expect keys(base36, "jy", none, 3) == "jz k00 k01"
  expect keys(base36, none, "h1", 3) == "gzy gzz h0"
  expect keys(base36, "j5x", none, 1) == "j6"
  expect keys(base36, none, "j5x", 1) == "j4"
  expect keys(base36, "i", "j0", 1) == "ii"
  expect keys(base36, "i", "j0", 4) == "i7 ie il is"
  expect keys(base36, "i", "i01", 2) == "i00c i00o"
  expect keys(base36, "hzz", "k00", 5) == "ib in iz jb jn"
}

test "an alphabet of two keeps its keys" {
  two = Alphabet.new("01")
  expect keys(two, none, none, 6) == "0110 0111 100 101 11000 11001"
  expect keys(two, "100", "101", 4) == "100001 100011 1001 10011"
  expect keys(two, "0100", "11011", 3) == "0110 100 101"
}

// No digit of these is exactly halfway, so they show which way a share of a gap is rounded.
test "alphabets of odd size keep their keys" {
  three = Alphabet.new("abc")
  expect keys(three, none, none, 4) == "accc b caaa caab"
  expect keys(three, "cbcb", none, 2) == "cbcc ccaaaa"
  expect keys(three, none, "abab", 2) == "aacccc abaa"
  expect keys(three, "b", "caaa", 1) == "bb"
  expect keys(three, "b", "caaa", 2) == "bb bc"
  expect keys(three, "b", "caaa", 3) == "bac bbb bc"
  expect keys(three, "b", "bab", 1) == "baab"
  expect keys(three, "accc", "caab", 5) == "b bac bbb bc bcc"

  five = Alphabet.new("01234")
  expect keys(five, "33", none, 2) == "34 40000"
  expect keys(five, "2", "30", 1) == "22"
  expect keys(five, "30", "33", 1) == "31"
  expect keys(five, "2", "30", 5) == "204 213 222 231 24"
  expect keys(five, "144", "40000", 4) == "21 23 30 32"

  printable = printable_alphabet()
  expect keys(printable, none, none, 3) == "N~ O P "
  expect keys(printable, "O", "P ", 1) == "OO"
  expect keys(printable, "O", "P ", 4) == "O3 OF OY Ol"
}

// Inserts batches at the ends and in gaps all through a collection, and returns a checksum of its
// keys. The arithmetic is written out, so that nothing but the keys can change the answer.
fn session_checksum(base: Int) -> Int {
  alphabet = plain_alphabet(base)
  var all = batch(none, none, 6, alphabet)
  for round in 0..40 {
    place = match round % 5 {
      0 => 0
      1 => all.size
      else => round * 7919 % all.size
    }

    added = batch(all.get(place - 1), all.get(place), 1 + round * round % 23, alphabet)
    all = all[..place] + added + all[place..]
  }

  var checksum = 0
  for key in all {
    for byte in key.bytes + [255] { checksum = (checksum * 257 + byte) % 1_000_000_007 }
  }

  checksum
}

test "every size of alphabet keeps its keys through a session" {
  expect List.filled_by(127, at => session_checksum(at + 2)).sum() == 58_202_746_373
}
