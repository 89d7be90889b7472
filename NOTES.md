# Notes

## Open questions about the spec
None.

## Rules that must always hold
1. I get as many keys as I asked for. Byte by byte, they sort in strictly increasing order, and strictly between the neighbours that I gave.
2. A request for keys is refused exactly when a bound or my tag is malformed, or the bounds are equal or reversed. Every key that I'm given is valid as a bound, so there's always room for another.
3. Keys stay short: a batch, or a run of appends or prepends, adds length only logarithmic in its count.
4. The same request always gets the same keys, in every version, since keys are stored and writers have to agree.
5. A key that I ask for with a tag ends with that tag. Two writers with different tags never get the same key if they fill the same gap, or if their tags have the same length.
6. Once I save a repair's changes, every item has a valid key, within my limit if I gave one, and sorting by key gives exactly my order, with no two keys equal.
7. A repair rewrites as few items as its rules in README.md allow. So a list that's already sound, or has just been repaired, gets no changes.
8. Whatever the limit, a repair's time is roughly in proportion to the size of my list and its changes. A million items with keys of ordinary length take seconds, in any order.

## Other rules
- A batch of no keys still has its bounds checked.
- If a batch with no bounds has an even count, it has one more key after the middle key than before it.
