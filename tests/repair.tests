// Tries repairs whose answers were worked out by hand.
import sortkeys { Alphabet, Change, base36, check, repair }
import ./helpers { all_keys, base62_characters, printable_alphabet }

fn shown(changes: [Change]) -> Text {
  changes.map(change => "{change.position}:{change.key}").join(" ")
}

test "a sound list gets no changes" {
  expect repair(["Uz", "V", "W0"], limit: each<Int?>(none, 2, 1_000_000_000)).is_empty()
}

test "an empty list gets no changes, whatever the limit" {
  expect repair([], limit: each<Int?>(none, 0, -1, Int.min_value(), Int.max_value())).is_empty()
}

test "of several equal keys, the first stays" {
  expect shown(repair(["V", "W0", "W0", "W0", "W1"])) == "2:W0K 3:W0f"
  expect shown(repair(["V", "W0", "W0", "W1"])) == "2:W0V"
  expect shown(repair(["5", "5", "60"], Alphabet.new("0123456789"))) == "1:55"
}

test "only the item that's out of place is rewritten" {
  expect shown(repair(["W3", "V", "W0", "W1", "W2"])) == "0:Uz"
}

test "a tie keeps the earlier item" {
  expect shown(repair(["W0", "V"])) == "1:W1"
  expect shown(repair(["V", "W2", "W1", "W4", "W3"])) == "2:W3 4:W5"
}

test "missing and malformed keys are replaced alike" {
  expect shown(repair([none, "V", "V0", "", "é", "W0", none])) == "0:Uz 2:VF 3:VV 4:Vk 6:W1"
  expect shown(repair([none, none, none])) == "0:Uz 1:V 2:W0"
}

test "the wrong alphabet rewrites a sound list" {
  expect repair(["hz", "i", "j0"], base36).is_empty()
  expect shown(repair(["hz", "i", "j0"])) == "0:Uz 1:V 2:W0"
}

test "a key can end in a space, and is malformed once that's trimmed" {
  printable = printable_alphabet()
  expect check("P ", printable) succeeds
  expect check("P", printable) fails :too_short
  expect repair(["O", "P", "P!"], printable) == [Change { position: 1, key: "P " }]
}

test "a tag counts toward the limit" {
  expect repair(["V", "VVann", "VVjoe", "W0"], limit: 5).is_empty()
  expect shown(repair(["V", "VVann", "VVjoe", "W0"], limit: 4)) == "1:VK 2:Vf"
}

test "a key that's over the limit is replaced" {
  expect shown(repair(["V", "V1", "V1V", "V3", "W0"], limit: 2)) == "2:V2"
}

test "a good key is rewritten to make room in a gap" {
  expect shown(repair(["V", "V1", "V1V", "V2", "W0"], limit: 2)) == "2:VL 3:Vf"
  expect repair(["V", "V1", "V1V", "V2", "W0"], limit: 3).is_empty()
}

test "a good key is rewritten to make room at an end" {
  expect shown(repair(["W0", "Wz", none])) == "2:X00"
  expect shown(repair(["W0", "Wz", none], limit: 2)) == "1:W1 2:W2"
  expect shown(repair(["Wy", "Wz", none], limit: 2)) == "0:Uz 1:V 2:W0"
  expect shown(repair([none, "U0", "Uz"], limit: 2)) == "0:Ux 1:Uy"
}

test "a key that couldn't be the first or the last to stay can stay beside another" {
  // 8999 is the last whole key of up to six digits, and 10000 is the first of up to seven.
  digits = Alphabet.new("0123456789")
  expect shown(repair(["8999", none, "89994"], digits, 5)) == "1:89992"
  expect shown(repair(["10000", none, "100004"], digits, 7)) == "1:100002"
}

test "a limit that no choice meets is refused" {
  expect repair(["V", "W0"], limit: 1) fails :too_small
  expect repair(["V"], limit: each(0, -1, Int.min_value())) fails :too_small
  expect repair([none], Alphabet.new("01"), 2) fails :too_small
}

test "a list with no keys fits only as many whole keys as the limit has" {
  expect repair(List<Text?>.filled(125, none), limit: 2).size == 125
  expect repair(List<Text?>.filled(126, none), limit: 2) fails :too_small

  // Counting those with fractions, there would be enough.
  expect all_keys(base62_characters, 2).size == 186
}

test "a refusal says what's wrong" {
  expect "{sortkeys.BadLimit.too_small}" == "the limit on a key's length is too small for this list"
}
