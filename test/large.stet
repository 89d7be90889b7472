// Runs large requests through a built program: a million keys, and bounds of a million characters.
import sortkeys { batch, between, between_tagged }
import /tests/lists { check_sound, longest }

data Wrong { what: Text }

fn verify(what: Str, keys: [Text], count: Int, longest_size: Int) {
  check_sound(keys) catch fault { fail Wrong { what: "{what}: {fault}" } }
  size = longest(keys)
  if keys.size != count or size != longest_size {
    fail Wrong { what: "{what}: {keys.size} keys of up to {size} characters" }
  }
}

fn main() {
  million = 1_000_000
  verify("no bounds", batch(none, none, million), million, 5)
  verify("a gap", batch("V", "W0", million), million, 5)

  var appended: List<Text> = ["V"], prepended: List<Text> = ["V"]
  for at in 0..million {
    appended.push(between(appended[at], none))
    prepended.push(between(none, prepended[at]))
  }

  verify("appending", appended, million + 1, 5)
  verify("prepending", prepended.reversed(), million + 1, 5)

  lower = "V" + "z".repeat(million)
  verify("a narrow gap", [lower] + batch(lower, "W0", 10) + ["W0"], 12, million + 2)

  var tagged: List<Text> = ["Va7"]
  for at in 0..million { tagged.push(between_tagged(tagged[at], none, "a7")) }

  verify("appending with a tag", tagged, million + 1, 7)

  // The untagged key is the upper bound without its last character, so the tag doesn't fit after
  // it.
  stem = "V" + "1".repeat(million)
  key = between_tagged(stem, stem + "11", "z".repeat(million))
  verify("a long tag in a narrow gap", [stem, key, stem + "11"], 3, 2 * million + 3)
}
