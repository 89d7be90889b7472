import sim
import sortkeys { base36, base62, between_tagged }
import system { FakeLog, FakeStdout }
import tasks

test "writers 11 and 1 get different keys, though they see different neighbours" {
  expect between_tagged("V", "W0", tag_for(11)) != between_tagged("VV", "VV2", tag_for(1))
}

// proved.stet shows that such tags never get the same key.
test "any two writers have valid, different tags of one length" (one: WriterId, other: WriterId) {
  expect between_tagged(none, none, tag_for(one), each(base62, base36)) succeeds
  expect tag_for(one).size == tag_for(other).size
  expect (tag_for(one) == tag_for(other)) == (one == other)
}

test "ids up to the largest get tags of seven characters" {
  ids: List<WriterId> = [0, 1, 10, 11, 999_999]
  expect ids.map(id => tag_for(id)) == ["000000x", "000001x", "000010x", "000011x", "999999x"]
  for id in ids {
    expect between_tagged("V", "W0", tag_for(id)) == "VV" + tag_for(id)
  }
}

test "an id that the recipe isn't good for gets no tag" {
  id = each(-1, 1_000_000)
  sim.allow_panics(1)
  expect tasks.isolated(() => tag_for(id)) fails tasks.StopReport { reason: :panic, .. }
}

test "the example prints what it shows" {
  var stdout = FakeStdout.new()
  code = with Console = edit stdout, Log = FakeLog.new() { main() }
  expect code == 0 and stdout.out.utf8_lossy() == "VV000011x VV1000001x\n"
}
