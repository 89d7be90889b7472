# Notes

## Open questions about the spec
- **May an alphabet go beyond ASCII?** We say no. Such characters take several bytes each, so they'd only make keys longer.
- **What is "well-spread" where a bound is missing?** There's no width to divide, so the keys are consecutive whole keys, the same ones that repeated appending or prepending would give. Each gap between them is as roomy as any other.
- **What is "well-spread" where a bound is longer than the new keys?** We prefer fewer digits to equal distances, so the bounds are rounded outward to the keys' length before the gap is divided. The key between `V1zzz` and `V3` is `V2`, which is far closer to the first.
- **Should a key in a gap be the shortest that fits?** We say no, where the bounds' whole parts differ in size. The gap is divided first, and then zeros fill out the key's whole part, though never beyond the longer bound's length. The key between `W0` and `Y000` is `X00`, though `W1` would fit. Choosing the shortest would change the keys that requests get.

## Rules that must always hold
1. A new key sorts, byte by byte, strictly between the neighbours that I gave.
2. There's always room: valid bounds in the right order are never refused, and every key that I'm given is valid as a bound.
3. A batch has as many keys as I asked for, in strictly increasing order.
4. A malformed key, or equal or reversed bounds, is refused, and never answered with a key.
5. Keys stay short: a batch, or a run of appends or prepends, adds length only logarithmic in its count.
6. The same request always gets the same keys.

## Other rules
- A batch of no keys still has its bounds checked.
- If several things are wrong, the lower bound's flaw is reported first, then the upper bound's, and then their order.
- With no bounds, a batch is centred on the key that `between` would give. If the count is even, the extra key goes after it.
- The keys that a request gets mustn't change between versions, since they're stored and writers have to agree.
