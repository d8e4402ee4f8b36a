# Reviews

## 2027-01-08, at 391d907
**No bug found.**

### What I tried
All of it was run from a separate project that added the package as README.md says.
- 450,000 random turns on 1,500 rings, against a new model in Python. They mixed every call that changes a ring, with strides longer than the window, capacities from -2^63 to 2^63 - 1, and weights at the limit. Every window, weight, kept handle and failure agreed.
- Eleven types of step, including optionals, NaN, an empty record and a unique type. That program could be released, and so could each of the README's examples.
- Four workers on several cores that append, draw, set weights and change the capacity through a `locked port`. No window mixed episodes.
- Draws from 800,000 consecutive seeds, with totals from 8 to nearly 2^62. They were in proportion to the weights.
- Rings of up to 10 million steps, cut by 1% to 80%. No cut took over 0.4 s. At 24 capacities, a ring that had been cut took new episodes about as fast as one that was made at that size.

### For the owner to decide
README.md or NOTES.md names each of these, so none counts as a bug. The sizes are the process's resident memory.

1. **Halving the capacity may free no memory at all,** though a shortage of memory is the ticket's reason for the call. README.md gives the rule, that an episode gives room back at a quarter of its peak, but warns only of "a small cut". I filled a ring of 500,000 steps of 1 KB (`[F32; 256]`) from one open episode. Each figure was the same after 1.5 million more appends.

   | New capacity | Before | Peak during the call | After |
   |-|-|-|-|
   | 250,000 | 523 MB | 523 MB | 523 MB |
   | 130,000 | 521 MB | 521 MB | 520 MB |
   | 125,000 | 523 MB | 645 MB | 131 MB |

   Should a cut give back all the room that the new capacity can't use?
2. **A cut can raise memory before it lowers it,** which could end a run on a machine that's nearly full. The last row above is one case. For another, take 10 million Ints in episodes of 1,000, with starting weight 2, and cut them to 9 million. The process went from 398 MB to 534 MB. README.md says that the weights take twice their room "for a moment", but it was still at 534 MB after 30 million more appends, which took 9 s. In a similar run, the extra went back once the program slept.
3. **A larger capacity can be refused because of a weight** (NOTES.md's open question). With capacity 100, length 32 and the starting weight at `weight_limit()`, even `set_capacity(101)` fails with `WeightTooLarge`. A cut can't always be undone either: go from 100 to 50, give a window the new limit as its weight, and going back to 100 fails. This affects anyone who scales weights to the limit. The failure is clear, and changes nothing.
4. **With a `Random` that repeats itself, rings accept each other's handles.** Under a provider that gives fixed bytes, ring A held the step 1 and ring B the step 2. With A's handle, B's `fetch` gave `[2]` and its `set_weight` returned true, with no warning. Someone who fixes `Random` to make an experiment repeat could meet this.
5. **Enormous padding can use up memory.** One finished step, with length 20,000,000 and full padding, took 308 MB for one `set_weight`. With length 2^50, `window(0)` stopped the program. Neither is a likely shape.

### What's called proved
No claim says that a drawn window is padded only at true ends. In a scratch copy, I made each draw keep its first step and mask the rest as padding. `stet prove` still passed, and one test failed. The committed code draws correctly.

## 2027-01-08, at abc014a
**No bug found.** This review looked where the one above didn't, and that one's five points still stand.

### What I tried
- **Other builds.** The 60 tests that can run as optimized code, as JavaScript and as Wasm pass in all three.
- **Releases.** Nine programs of a user's could be released. They included the README's `shared port`, a `locked port` with nearly every call, a generic helper, and programs that use only a few calls. slow/as-a-user.sh and `stet prove deps` pass too.
- **Patterns meant to be slow,** at 16,384 steps and at a million: weighted episodes with no window, a starting weight that keeps changing, two episodes that swing between long and short, huge strides and windows, and draws among weights of 0. No append or draw took even three times as long in the larger ring.
- **The same ring reached in two ways,** 20,000 times. One was made with its final settings, and the other was cut, reshaped and duplicated. All 305,720 draws agreed. Each was also a window that an index gives, with the same mask and fill, and 132,844 of them were padded.
- **Seeds.** Batches from consecutive, negative and widely spaced seeds share no more pairs of draws than chance gives.
- **Steps.** Frames of up to 6 MB work, in tasks too. A step with a `cleanup` has it run once, at the moment that it's evicted, by an append or by a cut.
- **Getting around a handle's promise.** The compiler refused each try at copying a ring, forging a handle or an `EpisodeId`, or editing a stored step or the shape. 4,000 rings and duplicates all had different tags.

### For the owner to decide
Both are about spare room, and neither breaks a stated rule. The sizes are the process's resident memory, once it had been idle for some seconds.

1. **A full ring can take more than README.md's "1.5 to 2.4 times" its steps,** which matters to someone who picks a capacity by that figure. I kept 100,000 steps of 1 KB, or 98 MiB. Producers joined one at a time, 200,000 appends apart, and all wrote at the same rate to episodes that stayed open. Then came 3 million more appends.

   | Producers | Peak | At the end |
   |-|-|-|
   | 1 | 131 MiB | 130 MiB |
   | 3 | 259 MiB | 259 MiB |
   | 12 | 355 MiB | 300 MiB |

2. **A ring keeps room for the most episodes that it ever held,** about 90 bytes each, and README.md doesn't say so. I filled a ring of a million Ints with episodes of one step, and then replaced them three times over with episodes of 1,000. It stayed at 107 MiB, where a ring that only ever had the long episodes took 20 MiB. Changing the capacity by one brought it down to 27 MiB. This only shows when steps are small and episodes were very short.
