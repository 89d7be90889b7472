// Tries what README.md tells callers to do, and what it says goes wrong otherwise. No call can
// enforce this advice, so these tests also check that it's given.
import sortkeys { Change, between_tagged, repair }
import ./lists { with_changes }

const readme: [u8] = embed "../README.md"
const main_module: [u8] = embed "../sortkeys.stet"
const quick_start_demo: [u8] = embed "../demo/quick_start.stet"
const column_demo: [u8] = embed "../demo/column.stet"
const writers_demo: [u8] = embed "../demo/writers.stet"

// Whether a text has these words, wherever its lines or comments wrap.
fn says(text: [u8], words: Str) -> Bool {
  text.utf8_lossy().words().filter(word => word != "//").join(" ").contains(words)
}

fn repaired(keys: [Text?]) -> List<Text> { with_changes(keys, repair(keys)) }

// Returns the position that a new key sorts into.
fn place_of(key: Str, keys: [Text]) -> Int { keys.count(other => other < key) }

test "an insert that was prepared before a repair has to ask again" {
  keys = repaired(["V", "W0", "W0", "W0", "W1"])
  expect keys == ["V", "W0", "W0K", "W0f", "W1"]

  // Joe's item should be fifth. With the old keys it's fourth, in a list that looks sound.
  stale = between_tagged("W0", "W1", "joe")
  expect stale == "W0Vjoe" and place_of(stale, keys) == 3
  expect repair(["V", "W0", "W0K", stale, "W0f", "W1"]).is_empty()

  fresh = between_tagged(keys[3], keys[4], "joe")
  expect fresh == "W0pjoe" and place_of(fresh, keys) == 4

  expect says(readme, "Nobody else may write to a list from when it's read for a repair")
  expect says(readme, "must ask again with its neighbours' new keys")
  expect says(readme, stale) and says(readme, fresh)
}

type Picks = List<u8> where it.size <= 12

test "writers who ask again after a repair land where they meant to" (items: Picks, gaps: Picks) {
  pool: List<Text?> = [none, "V", "W0", "W0Vjoe", "W1"]
  keys = repaired(items.map(pick => pool[Int(pick) % pool.size]))

  // All of them ask at once, so none sees another's item.
  for writer, pick in gaps {
    place = Int(pick) % (keys.size + 1)
    key = between_tagged(keys.get(place - 1), keys.get(place), "{writer.zero_pad(2)}x")
    expect place_of(key, keys) == place and not keys.has(key)
  }
}

test "a repair needs the whole list" {
  expect repair(["V", "W0", "W0", "W1"]) == [Change { position: 2, key: "W0V" }]

  // Without the fourth item, the third gets the key that the fourth holds.
  expect repair(["V", "W0", "W0"]) == [Change { position: 2, key: "W1" }]

  expect says(readme, "A repair needs the whole list")
  expect says(main_module, "A repair needs the whole list")
}

// Whether README.md shows this program, which has tests of its own in demo/.
fn is_shown(program: [u8]) -> Bool {
  as_imported = program.utf8_lossy().replace("import sortkeys", "import local/sortkeys")
  readme.contains("```stet\n{as_imported}```")
}

test "README.md shows the first example that's tested" { expect is_shown(quick_start_demo) }
test "README.md shows the recipe for a column that's tested" { expect is_shown(column_demo) }
test "README.md shows the recipe for a tag that's tested" { expect is_shown(writers_demo) }
