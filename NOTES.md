# Notes

## Open questions about the spec
None.

## Rules that must always hold
1. A new key sorts, byte by byte, strictly between the neighbours that I gave.
2. There's always room: valid bounds in the right order are never refused, unless my tag is malformed, and every key that I'm given is valid as a bound.
3. A batch has as many keys as I asked for, in strictly increasing order.
4. A malformed bound, or equal or reversed bounds, is refused, and never answered with a key.
5. Keys stay short: a batch, or a run of appends or prepends, adds length only logarithmic in its count.
6. The same request always gets the same keys.
7. Once I save a repair's changes, every item has a valid key, within my limit if I gave one, and sorting by key gives exactly my order, with no two keys equal.
8. A repair rewrites as few items as its rules allow. So a list that's already sound, or has just been repaired, gets no changes.
9. A key that I ask for with a tag ends with that tag.
10. Two writers with different tags who fill the same gap never get the same key.
11. Two writers with different tags of the same length never get the same key, whatever neighbours they see.
12. Whatever the limit, a repair's time is roughly in proportion to the size of my list and its changes.

## Other rules
- A batch of no keys still has its bounds checked.
- If several things are wrong, the lower bound's flaw is reported first, then the upper bound's, then their order, and last the tag's flaw.
- With no bounds, a batch is centred on the key that `between` would give. If the count is even, the extra key goes after it.
- The keys that a request gets mustn't change between versions, since they're stored and writers have to agree.
- A tag is one or more characters of the alphabet, and doesn't end in its first character. Any other is refused as empty, for its first foreign character, or else for its ending.
- A tagged key is the key that I'd get without a tag, followed by the tag, whenever that sorts before the upper bound. Otherwise it's the key between the lower bound and that untagged key, followed by the tag.
- A tagged key is an ordinary key afterwards. Only a request for a single key takes a tag.
- A repair keeps only valid keys that rise strictly in the list's order. Each unbroken run of the other items gets exactly the batch between the kept keys on either side, with a missing bound where there's none.
- With a limit, a choice of kept keys is allowed only if every key of the repaired list, kept or new, is within it.
- A repair takes the allowed choice that keeps the most keys. In a tie, it takes the one that keeps the item at the first position where they differ.
- A repair treats a malformed key as a missing one, and fails only if its limit allows no choice, not even keeping nothing. An empty list needs no changes, whatever the limit.
- A limit far above the keys' lengths gives the same repair as no limit. A million items with keys of ordinary length take seconds, in any order.
