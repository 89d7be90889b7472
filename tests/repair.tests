// Tries repairs whose answers were worked out by hand.
import sortkeys { Alphabet, Change, repair }

fn shown(changes: [Change]) -> Text {
  changes.map(change => "{change.position}:{change.key}").join(" ")
}

test "a sound list gets no changes" {
  expect repair(["Uz", "V", "W0"]).is_empty()
  expect repair([]).is_empty()
}

test "of several equal keys, the first stays" {
  expect shown(repair(["V", "W0", "W0", "W0", "W1"])) == "2:W0K 3:W0f"
  expect shown(repair(["5", "5", "60"], Alphabet.new("0123456789"))) == "1:55"
}

test "only the item that's out of place is rewritten" {
  expect shown(repair(["W3", "V", "W0", "W1", "W2"])) == "0:Uz"
}

test "a tie keeps the earlier item" {
  expect shown(repair(["W0", "V"])) == "1:W1"
  expect shown(repair(["V", "W2", "W1", "W4", "W3"])) == "2:W3 4:W5"
}

test "missing and malformed keys are replaced alike" {
  expect shown(repair([none, "V", "V0", "", "é", "W0", none])) == "0:Uz 2:VF 3:VV 4:Vk 6:W1"
  expect shown(repair([none, none, none])) == "0:Uz 1:V 2:W0"
}
