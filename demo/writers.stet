import sortkeys

type WriterId = Int where 0 <= it

fn tag_for(id: WriterId) -> Text { "{id}x" }

fn main() {
  one = sortkeys.between_tagged("V", "W0", tag_for(11))
  other = sortkeys.between_tagged("VV", "VV2", tag_for(1))
  Console.print("{one} {other}")
}
