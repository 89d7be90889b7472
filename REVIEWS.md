# Reviews

## 2027-01-06, at 9e2cb6c
**No bug found.**

### What I tried
All of it went through a built program that imports the package, as a user's would.
- 120,000 random batches, tagged keys and repairs, against a separate model that tries every choice of kept keys. Every key matched, and the same requests were refused. They had alphabets of 2 to 128 characters, bounds that share a prefix or lie at the alphabet's ends, bad bounds and tags, ties, and limits from the lowest Int to the highest. In 2,428 of them, the tag didn't fit after the untagged key.
- README.md's three programs, the demo, matching on `BadTag` and `BadBounds`, and the largest lists for limits of 2, 3 and 4, each with one item more.
- Repairs of a million items, sorted and shuffled, changing only the limit. Keys of up to 60 characters took under 4 s, and keys of 250 took up to 15 s.
- Narrowing gaps with seven tags, and README.md's advice on a column's length, followed for 2,000 inserts.

### For the owner to decide
Each of these follows from a ticket's rules, or is a gap that README.md or NOTES.md names. The alphabet is base62.
1. **Repairing at the column's own limit can leave no room for the next insert.** Start with a batch of 200 keys, and make 2,000 inserts in the middle, each between the last two. Whenever a key would pass 16 characters, repair with that limit, as README.md advises. That took 1,615 repairs and 388,997 changes, with up to 961 for one insert. Inserting each just after the last took 29 repairs and 58 changes. Each repair rewrites as few as it can, but SPEC.md's aim is that a move rewrites one item, and README.md gives no warning.
2. **A tagged key isn't always the untagged key and the tag.** Between `Uza7` and `Va7`, `joe` gets `Uznjoe`, while `a6` gets `Va6`. That's the open question in NOTES.md. The ticket's key would be out of bounds there, so I agree that it has to give way.
3. **Tagged keys can be equal if their writers saw different neighbours.** The tag `11x` between `V` and `W0`, and `1x` between `VV` and `VV2`, both get `VV11x`. Those are the tags that README.md's `"{id}x"` gives to writers 11 and 1, though it also advises tags of one length. And `ann` gets `VVann` both between `V` and `W0` and between `V1` and `Vz`. A unique constraint would reject the second write.
4. **Tags with a common beginning pile up quickly.** Two writers fill one gap, then both fill the gap between their two keys, and so on. After 30 rounds, a key has 243 characters with `user0001x` and `user0002x`, and 34 with `ann` and `joe`.
5. **One long key from outside can make a repair costly.** Take the key `V`, 9,998 zeros and `1`. With no limit, `V`, 20,000 missing keys and that key get new keys of up to 10,003 characters, about 200 MB in all. And `W0`, `W1`, `W2`, a million of `V` and that key take 25 s with a limit of 10,048, but 0.3 s with 10,049.
6. **A limit can be refused although enough keys are within it.** 126 missing keys are refused with a limit of 2, though 186 valid keys are that short, since a batch with no bounds uses no fractions.
