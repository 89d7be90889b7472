# sortkeys
This package makes short string keys for lists that people put in order by hand, such as a task board's cards or a drawing's layers. You store a key with each item, and sort by it. Another key always fits before, after or between any of them, so moving an item rewrites only that item's key.

## Giving a list its keys, and moving an item
Add the package with `stet add PATH/TO/sortkeys local/sortkeys`.

Call `batch` to give a new list its keys. To add or move an item, call `between` with the keys of its new neighbours, and save the answer as that item's key. Those two keys are the lower and the upper *bound*. Pass `none` for a side that has no neighbour.

```stet
import local/sortkeys

data Card { title: Text, key: Text }

// Sorting by key gives the list's order.
fn show(cards: [Card]) {
  sorted = cards.sorted_by(card => card.key[..])
  Console.print(sorted.map(card => "{card.title} ({card.key})").join(", "))
}

fn main() {
  // A new list has no neighbours on either side.
  titles = ["plan", "build", "test"]
  var cards = List<Card>()
  for at, key in sortkeys.batch(none, none, titles.size) {
    cards.push(Card { title: titles[at], key })
  }

  show(cards)  // plan (Uz), build (V), test (W0)

  // Add a card at the end, where it has no upper neighbour.
  cards.push(Card { title: "ship", key: sortkeys.between(cards[2].key, none) })

  // Move "test" between "plan" and "build". No other card's key changes.
  cards[2].key = sortkeys.between(cards[0].key, cards[1].key)
  show(cards)  // plan (Uz), test (UzV), build (V), ship (W1)
}
```

demo/main.stet shows how to move a card from any place to any other.

## The calls
| Call | What it does |
|-|-|
| `between(lower, upper)` | It returns a key strictly between two bounds. Either or both may be `none`. |
| `batch(lower, upper, count)` | It returns that many keys, in increasing order. They're evenly spaced in a gap, and consecutive where a bound is `none`. |
| `between_tagged(lower, upper, tag)` | It returns a key between two bounds that ends with a writer's tag. See "Several writers". |
| `repair(keys)` | It returns the fewest changes that give a list valid keys in its own order, and can keep every key within a `limit`. See "Repairing a list". |
| `check(key)` | It fails with a `Flaw` if a text isn't a key. |

Bad bounds are refused with `BadBounds`, which is `:malformed_lower(flaw)`, `:malformed_upper(flaw)`, `:equal` or `:reversed`. A count below 0 or above 2^48 is the caller's bug, and panics.

A batch takes about 80 bytes of memory for each short key, so put your own limit on a count that comes from outside.

Each call takes an alphabet as an optional next argument. The default is `base62` (0-9, A-Z, a-z), and `base36` (0-9, a-z) suits places that ignore case. `Alphabet.new(characters)` makes one from two or more ASCII characters in ascending byte order, or fails with `BadAlphabet`. With `Alphabet.new("0123456789")`, the key between `5` and `60` is `55`.

## Storing the keys
- **Compare them as bytes.** In a database, give the column a binary collation, such as `COLLATE "C"` in Postgres.
- **Keep one alphabet for a list.** A key doesn't record which one made it.
- **Don't trim them.** If an alphabet has a space, a key can end in one. In printable ASCII, `P` followed by a space is a key, and `P` alone is malformed.
- **Don't add a suffix to a key yourself.** That can make it malformed, or move it past its neighbour. Pass the suffix to `between_tagged`, which prevents both.
- **Don't bring keys from other fractional-indexing libraries,** since they aren't compatible. Here a key is a *whole part*, whose first characters give its length, and then a *fraction*, which may be empty and doesn't end in the alphabet's first character. format.stet has the details.

## How long keys get
- **Appending and prepending keep keys short.** After a million of either from `V`, a key has 5 characters, plus any tag. Smaller alphabets give longer keys.
- **Inserting one at a time into the same narrowing gap lengthens them.** That adds a character every five or six keys in base62, and up to one for each key in smaller alphabets. Only `repair` takes a limit, so if you have one, see "A column of limited length".
- **Use `batch` for several items at once.** A million keys between `V` and `W0` have at most 5 characters.

## Several writers
`between` gives the same key to everyone who fills the same gap. So give each writer a tag of its own, and call `between_tagged`. It returns the key that `between` would, followed by the tag. That's an ordinary key afterwards. `batch` and `repair` take no tag.

```stet
import local/sortkeys

fn main() {
  // Ann and Joe each put an item between V and W0, and neither has seen the other's.
  ann = sortkeys.between_tagged("V", "W0", "ann")  // "VVann"
  joe = sortkeys.between_tagged("V", "W0", "joe")  // "VVjoe"

  // There's room between their items, with no repair.
  eve = sortkeys.between_tagged(ann, joe, "eve")   // "VVfeve"
  Console.print("{ann} {eve} {joe}")
}
```

**If that key would reach or pass the upper bound, the tag follows a lower key:** the one between the lower bound and the untagged key. Between `Uza7` and `Va7`, the untagged key is `V`, but `Vjoe` would sort after `Va7`, so `joe` gets `Uznjoe`. This only happens when the upper bound begins with the untagged key. So don't count on one gap's keys sorting in the order of their tags.

**Two writers' runs of items interleave.** If Ann and Joe each append three items after `V` without seeing the other's, those sort as `W0ann`, `W0joe`, `W1ann`, `W1joe`, `W2ann`, `W2joe`.

**Bring your own tie-break if keys can still be equal.** They can be if they come from `between`, `batch` or `repair`. So can tagged keys whose writers didn't see each other's, unless you choose the tags as below. In those cases, sort by key and then by id. Nothing fits between equal keys, so `repair` the list in that order before you insert there.

### Choosing tags
- **Use one or more characters of the alphabet, and don't end with its first,** which is `0` in base62 and base36. Any other tag fails with `BadTag`, which is `:empty`, `:foreign_character(at)` or `:trailing_zero`. Bad bounds fail first, with `BadBounds`.
- **Give each writer a different one.** Two devices or tabs that write at the same time are two writers, even if they have one user. One tag can get the same key in different gaps: `ann` gets `VVann` both between `V` and `W0` and between `V1` and `Vz`.
- **Make them all the same length.** Then different tags never get the same key, whatever neighbours their writers see. Mixed lengths are accepted, and get different keys in the same gap. But they can meet if one tag ends with the other: `11x` between `V` and `W0`, and `1x` between `VV` and `VV2`, both get `VV11x`.
- **Keep them short, and mind their first characters, which can matter more.** A tag adds its length to the key. Tags don't pile up as you append or prepend, but they can in a narrowing gap, where a new key may have to repeat some of its neighbour's tag.
  - Tags that begin with the alphabet's last few characters pile up quickly. Start between `V` and `W0`, and make 300 inserts, each just after the last. The last key has 51 characters with no tag, 58 with `000011x`, 297 with `y`, and 598 with `zy7Mxpog`.
  - Tags that begin alike pile up when two writers keep filling the gap between their last two keys, and **that affects the padded tags of the recipe below.** From between `V` and `W0`, `000001x` and `000002x` get `VV000002000001x` and `VV000002000002x` in the second round, and keys of 183 characters in the 30th. With `ann` and `joe`, the 30th round's keys have 34.

**To turn a numeric id into a tag, pad it with zeros to a fixed width, and add a letter.** This recipe is good for a million ids, from 0 to 999,999, in base62 or base36:

```stet
import local/sortkeys

// Six digits are good for a million ids. Any other id panics, rather than get a longer tag.
type WriterId = Int where 0 <= it <= 999_999

// The zeros make every tag the same length, and the x keeps it from ending in 0.
fn tag_for(id: WriterId) -> Text { "{id.zero_pad(6)}x" }

fn main() {
  one = sortkeys.between_tagged("V", "W0", tag_for(11))
  other = sortkeys.between_tagged("VV", "VV2", tag_for(1))
  Console.print("{one} {other}")  // VV000011x VV1000001x
}
```

Each digit more is good for ten times as many ids. Choose the width once, and have all of a list's writers use it, since an unpadded `1x` can still meet `000011x`.

## Repairing a list
Use `repair` when a list's keys are missing, malformed, equal, out of order or too long. Give it the keys in the order that you want the items to have. An entry can be any text, or `none`, and a malformed key is treated as a missing one. It returns a `Change` for each item that needs a new key, with its `position` (from 0) and that `key`, in order of position.

```stet
import local/sortkeys

fn main() {
  // Two writers with no tags both put an item after V, and both got W0.
  var keys: List<Text?> = ["V", "W0", "W0", "W1"]
  for change in sortkeys.repair(keys) { keys[change.position] = change.key }  // 2 gets "W0V"

  // These may have at most 2 characters. Nothing that short fits between V1 and V2, so V2 is
  // rewritten too.
  changes = sortkeys.repair(["V", "V1", "V1V", "V2", "W0"], limit: 2) catch :too_small {
    Console.print("the limit is too small for this list")
    return
  }

  for change in changes { Console.print("{change.position}: {change.key}") }  // 2: VL and 3: Vf
}
```

**A repair needs the whole list,** and not just a page of it, since a new key may reach or pass those of the items that you left out. Of `V`, `W0`, `W0`, `W1`, repairing only the first three gives the third `W1`, which the fourth holds.

**A repair with the wrong alphabet can rewrite a sound list.** `hz`, `i`, `j0` needs no changes in base36, but in the default alphabet it becomes `Uz`, `V`, `W0`.

**Save the changes together,** as in one transaction, since a new key may equal one that another changed item still holds. If the column has a unique constraint, defer it until they're all saved.

**Nobody else may write to a list from when it's read for a repair until the changes are saved.** An insert or move that was prepared from the old keys, such as an offline writer's, must ask again with its neighbours' new keys. Otherwise its item can land in the wrong place. Nothing warns you, even with tags, and no later repair notices. Say that Ann repairs `V`, `W0`, `W0`, `W0`, `W1`, and her fourth item gets `W0f`. Joe inserts after that item from the old keys and gets `W0Vjoe`, so his item is fourth when it should be fifth. If he asks again, between `W0f` and `W1`, he gets `W0pjoe`, which is fifth.

A repair follows these rules:
- The keys that stay are valid and strictly increasing. Each run of other items gets the `batch` between the keys that stay on either side.
- As many keys stay as can, and a tie keeps the item at the first position where the choices differ. So two writers who repair the same list get the same changes.
- With no limit, a repair never fails, and length plays no part. New keys beside a very long one may be just as long, so give a limit for a list from outside.
- With a limit, a choice counts only if every key, kept or new, has at most that many characters. If none does, not even keeping nothing, `repair` fails with `BadLimit`, which is `:too_small`. In base62, a limit of 2 is enough for any list of up to 125 items, 3 for 7,813, 4 for 484,469 and 5 for 30 million.
- A repair that keeps nothing uses only keys with no fraction, so it may refuse a limit that enough keys are within. It refuses 126 missing keys with a limit of 2, though 186 keys are that short.
- Whatever the limit, a repair's time is roughly in proportion to the size of the list and its changes, in characters.

## A column of limited length
Check each new key's length. When one is too long, put the item in its place with no key, and **`repair` the list with a limit of half the column.** Don't start with the column's own limit. A repair changes as little as it can, so it may leave no room, and then nearly every insert there needs another.

**If that repair is refused, raise the limit by one and try again,** up to the column's own. So this never fails on a list where the column's own limit would succeed. If that's refused too, the column is too narrow for the list. Widen it, or refuse the insert.

```stet
import local/sortkeys { Change }

// Returns the changes that give every item a key of at most `column` characters, and leave
// room for later inserts if they can.
fn repair_for_column(keys: [Text?], column: Size) -> List<Change> {
  for limit in column / 2..column {
    return sortkeys.repair(keys, limit: limit) catch :too_small { continue }
  }

  sortkeys.repair(keys, limit: column)
}

// Puts a new item at this position, and returns the changes if that took a repair. If it fails, the
// list is as it was.
fn insert(edit keys: List<Text>, at: Size, column: Size) -> List<Change> {
  key = sortkeys.between(keys.get(at - 1), keys.get(at))
  if key.size <= column {
    keys.insert(at, key)
    return []
  }

  var wanted = keys.map(other => some(other))
  wanted.insert(at, none)
  changes = repair_for_column(wanted, column)
  keys.insert(at, "")  // One of the changes is this item's key.
  for change in changes { keys[change.position] = change.key }

  changes
}

fn main() {
  var keys: List<Text> = ["V", "V001", "V002", "W0"]
  _ = insert(edit keys, 2, 4)    // V001V would be too long for a column of 4.
  Console.print(keys.join(" "))  // V VF VV Vk W0
}
```

**One repair can still rewrite many items,** even the whole list, since it replaces every key that's over its limit, and any that are in the way. Start with a batch of 200 keys in a column of 16, and make 2,000 inserts in the middle, each between the last two. That takes 39 repairs and 15,084 changes, with up to 990 in one repair. The column's own limit would take 1,781 repairs and 559,086 changes. A narrower column leaves less room, and so needs more repairs.

## What's proved
The compiler proves that new keys are valid, in order and between their bounds, and that a repair leaves a list in your order with the fewest changes that its rules allow. The exact promises follow, and all of them assume that memory doesn't run out.

These hold for every alphabet, pair of bounds and count from 0 to 2^48:
- `between` and `batch` always finish without a panic. They succeed exactly when each bound is a valid key and the lower sorts before the upper, and `check` accepts exactly the valid keys.
- Every key that they return is valid and strictly within its bounds. So there's always room for another.
- A batch has exactly `count` keys, in strictly increasing order.
- Keys stay short. Here the base is the alphabet's size, and the count's digits are those that it takes to write `count` in that base. `between` has a count of 1.
  - In a gap, a key is no longer than the longer bound plus the count's digits.
  - With a bound missing, take the other bound's length (0 if there's none) or the count's digits, whichever is greater. A key has at most one character more than that.
  - That limit is looser once the number that you took reaches 30 in base62, 17 in base36, or `(base - 1) / 2` rounded down in general. Then take the bound's length or twice the count's digits, whichever is greater, and add three.
  - The limit for a missing bound also holds if you start with one key, and then append and prepend `count` times with `between`, in any mix. From `V` in base62, it's 5 characters for a million.
- In a gap, a batch is evenly spaced. Read as fractions, its keys use the fewest digits with which they all fit, and each is at its even share of the gap, rounded down.
  - The gap is measured with the bounds rounded outward to that many digits, so the first or last key can be much closer to a longer bound.
  - A key isn't always the shortest that fits, since zeros fill out its whole part. Between `W0` and `Y000` it's `X00`, though `W1` would fit.
- With a bound missing, the keys have no fraction, and count along without skipping, as `W0`, `W1` and `W2` do. They're next to the other bound's whole part. With no bounds, they're centred on the middle key, which is `V` in base62.
- The last two rules allow only one answer to a request. So a version that gave other keys would fail its proofs, unless the claims or the alphabet changed too.
- A refusal names the first thing that's wrong: the lower bound, then the upper, then their order. The flaw that it or `check` names is one that the text has, and is its first foreign character if there is one.
- `Alphabet.new` accepts exactly two or more ascending ASCII characters, and otherwise names the first mistake.

These hold for every alphabet, pair of bounds and tag:
- `between_tagged` always finishes without a panic. It succeeds exactly when `between` would and the tag is valid. A refusal names what's wrong with the bounds, as above, or else the tag's flaw, which is its first foreign character if it has one.
- Its key is valid, is strictly within its bounds, and ends with the tag.
- Two different tags never get the same key for the same bounds. If they have the same length, they never do for any bounds.
- The key is `between`'s followed by the tag whenever that sorts before the upper bound, and always if a bound is missing. Otherwise it's the key between the lower bound and `between`'s, followed by the tag.
- In a gap, the key is no longer than the longer bound, plus the tag, plus one character.

These hold for every list, alphabet and limit:
- `repair` always finishes without a panic. It's refused exactly when the rules in "Repairing a list" allow no choice of keys to keep. That never happens without a limit, or to an empty list.
- Once its changes are saved, every item has a valid key that's within the limit and sorts strictly after the one before.
- The changes are in order of position, and each run of them is the batch between the keys that stay on either side.
- No choice that those rules allow has fewer changes, and a tie keeps the earliest items. That's for one repair, and doesn't promise room for the next insert.
- A list gets no changes if its keys are already valid, strictly increasing and within the limit. So repeating a repair changes nothing more.

The claims are on the calls in sortkeys.stet and alphabet.stet, and the rules about several calls are in proved.stet. Their terms are defined in specs/, and they take "valid" to mean what `is_key` in format.stet says. The compiler also checks that `between`, `between_tagged`, `batch`, `check` and `repair` use no clock, random numbers or stored state.

## What's only tested
Nothing is proved about time or memory. Tests check the following on some inputs:
- Keys are the same as in earlier versions. A proof can't see a claim change along with the code, so tests/pinned.tests has the first version's keys for six alphabets, a checksum of its keys for every size of alphabet, and the characters of `base62` and `base36`.
- The default alphabet is `base62`.
- Keys grow in a narrowing gap at the rates that this page gives for base62. What's proved is that each insert adds at most one character, plus any tag.
- Tags don't pile up over a run of appends or prepends.
- A limit far above the keys' lengths gives the same repair as none, and a small limit is enough for the sizes of list given above. tests/model.tests also compares `repair` with a model that tries every choice.
- The recipe for a column leaves room, and is only refused where the column's own limit is. The recipe for a tag gives valid, different tags of one length. Both are in demo/ with this page's first example, and a test checks that this page shows the same code.
- The error messages say what's wrong.
- A repair's time follows the size of its list and its changes. test/repair_time.stet times it beside long keys, with limits close to their length.
- The package can handle a million keys, a bound or a tag of a million characters, and a repair of a million items in any order.

A count's range is checked at run time, unless the caller's compiler proves it.
