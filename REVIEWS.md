# Reviews

## 2027-01-06, at 9e2cb6c
**No bug found.**

### What I tried
All of it went through a built program that imports the package, as a user's would.
- 120,000 random batches, tagged keys and repairs, against a separate model that tries every choice of kept keys. Every key matched, and the same requests were refused. They had alphabets of 2 to 128 characters, bounds that share a prefix or lie at the alphabet's ends, bad bounds and tags, ties, and limits from the lowest Int to the highest. In 2,428 of them, the tag didn't fit after the untagged key.
- README.md's three programs, the demo, matching on `BadTag` and `BadBounds`, and the largest lists for limits of 2, 3 and 4, each with one item more.
- Repairs of a million items, sorted and shuffled, changing only the limit. Keys of up to 60 characters took under 4 s, and keys of 250 took up to 15 s.
- Narrowing gaps with seven tags, and README.md's advice on a column's length, followed for 2,000 inserts.

### For the owner to decide
Each of these follows from a ticket's rules, or is a gap that README.md or NOTES.md names. The alphabet is base62.
1. **Repairing at the column's own limit can leave no room for the next insert.** Start with a batch of 200 keys, and make 2,000 inserts in the middle, each between the last two. Whenever a key would pass 16 characters, repair with that limit, as README.md advises. That took 1,615 repairs and 388,997 changes, with up to 961 for one insert. Inserting each just after the last took 29 repairs and 58 changes. Each repair rewrites as few as it can, but SPEC.md's aim is that a move rewrites one item, and README.md gives no warning.
2. **A tagged key isn't always the untagged key and the tag.** Between `Uza7` and `Va7`, `joe` gets `Uznjoe`, while `a6` gets `Va6`. That's the open question in NOTES.md. The ticket's key would be out of bounds there, so I agree that it has to give way.
3. **Tagged keys can be equal if their writers saw different neighbours.** The tag `11x` between `V` and `W0`, and `1x` between `VV` and `VV2`, both get `VV11x`. Those are the tags that README.md's `"{id}x"` gives to writers 11 and 1, though it also advises tags of one length. And `ann` gets `VVann` both between `V` and `W0` and between `V1` and `Vz`. A unique constraint would reject the second write.
4. **Tags with a common beginning pile up quickly.** Two writers fill one gap, then both fill the gap between their two keys, and so on. After 30 rounds, a key has 243 characters with `user0001x` and `user0002x`, and 34 with `ann` and `joe`.
5. **One long key from outside can make a repair costly.** Take the key `V`, 9,998 zeros and `1`. With no limit, `V`, 20,000 missing keys and that key get new keys of up to 10,003 characters, about 200 MB in all. And `W0`, `W1`, `W2`, a million of `V` and that key take 25 s with a limit of 10,048, but 0.3 s with 10,049.
6. **A limit can be refused although enough keys are within it.** 126 missing keys are refused with a limit of 2, though 186 valid keys are that short, since a batch with no bounds uses no fractions.

## 2027-01-06, at bba9f30
**No bug found.** This review looked where the one above didn't, and that one's six points still stand.

### What I tried
`stet release` passes. I added the package to another project with `stet add`, and built that as a native library, as JavaScript and as WebAssembly.
- 33,000 requests got the same answers from all three builds. They had whole parts that begin with up to 60 outermost characters, alphabets with control characters, and bounds with a NUL, a byte order mark or an emoji in them.
- 3,000 of those were repairs of 20 to 180 items, too many to try every choice, with moved blocks, ties and missing keys. All matched a separate quadratic search that calls `batch` for each run. A limit altered the answer in 1,358, and 147 more were refused.
- Repairs of a million items in alphabets of 2, 3, 10, 62 and 128 characters, in eight arrangements, with no limit and two tight ones. The slowest took 3.2 s. A shuffled million in base62 took 3.5 s in JavaScript. Whole parts of two million characters took 0.1 s.
- Four writers with tags of one length, who each made runs of inserts unseen by the others and then merged, for 70,203 inserts in all. Every key was in its gap, no two were equal, and no list needed a repair.
- 25,000 keys in each of five alphabets came back in order from a unique text column in SQLite. I didn't try Postgres.

### For the owner to decide
None of these breaks a rule. The alphabet is base62, unless a point says otherwise.
1. **An insert made during someone else's repair can land in the wrong place, with no warning.** Ann repairs `V`, `W0`, `W0`, `W0`, `W1`, which gives the third and fourth items `W0K` and `W0f`. Joe hasn't seen that, and inserts after the fourth item, getting `W0Vjoe`. His item now sorts before the fourth. The list is sound, so no later repair notices. README.md says to save the changes together, but not to hold off other writers.
2. **Two writers' runs of items are interleaved.** Ann and Joe each add three items after `V`, one by one. They sort as `W0ann`, `W0joe`, `W1ann`, `W1joe`, `W2ann`, `W2joe`, and the same happens in a gap. `batch` takes no tag, so two pasted blocks get equal keys. README.md doesn't mention the interleaving.
3. **Repairing part of a list can break the rest.** Take `V`, `W0`, `W0`, `W1`, and repair just the first three, as a caller who has loaded one page might. The third gets `W1`, which the fourth has. `repair` takes no outer bounds, and README.md doesn't say that it needs the whole list.
4. **A repair that leaves out the alphabet rewrites a sound list.** A batch of 1,000 base36 keys, repaired with the default alphabet, gets 1,000 changes, such as `Uz` and `V`, which aren't base36 keys. `between` refuses the same slip on those keys, but a repair replaces malformed keys by design.
5. **If an alphabet has a space, a key can end in one.** In printable ASCII, the second key of a run of appends is `P` and a space. A column or a form that trims it leaves a malformed key.
6. **A batch takes about 80 bytes of memory for each key while it's made.** Ten million keys between `V` and `W0` took 770 MB, in under a second. README.md advises a limit on the count, but gives no figure to choose one by.
