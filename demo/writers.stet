import sortkeys

// Six digits are good for a million ids. Any other id panics, rather than get a longer tag.
type WriterId = Int where 0 <= it <= 999_999

// The zeros make every tag the same length, and the x keeps it from ending in 0.
fn tag_for(id: WriterId) -> Text { "{id.zero_pad(6)}x" }

fn main() {
  one = sortkeys.between_tagged("V", "W0", tag_for(11))
  other = sortkeys.between_tagged("VV", "VV2", tag_for(1))
  Console.print("{one} {other}")  // VV000011x VV1000001x
}
