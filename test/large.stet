// Runs large requests through a built program: a million keys, and bounds of a million characters.
import sortkeys { batch, between }

data Wrong { what: Text }

fn verify(what: Str, keys: [Text], count: Int, longest: Int) {
  for at, key in keys {
    sortkeys.check(key)
    if at > 0 and keys[at - 1] >= key { fail Wrong { what: "{what}: key {at} is out of order" } }
  }

  size = keys.map(key => Int(key.size)).max() else 0
  if keys.size != count or size != longest {
    fail Wrong { what: "{what}: {keys.size} keys of up to {size} characters" }
  }
}

fn main() {
  million = 1_000_000
  verify("no bounds", batch(none, none, million), million, 5)
  verify("a gap", batch("V", "W0", million), million, 5)

  var appended: List<Text> = ["V"], prepended: List<Text> = ["V"]
  for at in 0..million {
    appended.push(between(appended[at], none))
    prepended.push(between(none, prepended[at]))
  }

  verify("appending", appended, million + 1, 5)
  verify("prepending", prepended.reversed(), million + 1, 5)

  lower = "V" + "z".repeat(million)
  verify("a narrow gap", [lower] + batch(lower, "W0", 10) + ["W0"], 12, million + 2)
}
