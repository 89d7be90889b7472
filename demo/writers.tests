import sortkeys { between_tagged }

test "writers 11 and 1 get different keys, though they see different neighbours" {
  expect between_tagged("V", "W0", tag_for(11)) != between_tagged("VV", "VV2", tag_for(1))
}
