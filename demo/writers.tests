import sortkeys { base36, base62, between_tagged }

test "writers 11 and 1 get different keys, though they see different neighbours" {
  expect between_tagged("V", "W0", tag_for(11)) != between_tagged("VV", "VV2", tag_for(1))
}

// proved.stet shows that such tags never get the same key.
test "any two writers have valid, different tags of one length" (one: WriterId, other: WriterId) {
  expect between_tagged(none, none, tag_for(one), each(base62, base36)) succeeds
  expect tag_for(one).size == tag_for(other).size
  expect (tag_for(one) == tag_for(other)) == (one == other)
}
