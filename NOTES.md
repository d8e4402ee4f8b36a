# Notes

## Open questions about the spec
- **Which steps are "old"?** Taken as those appended first, whichever episode they're in, even an open one. They go one at a time, and not as whole episodes, since the spec speaks of eviction cutting an episode.
- **Where does the stride count from?** Taken as the episode's true beginning, less the padding allowed there. Counting from the oldest stored step would move every window at each eviction.
- **What is a padding policy?** Taken as the most padding that a window may have at each end. What fills that padding is chosen at each fetch.
- **What if a producer stops before the true end?** The spec doesn't say. It can abandon its episode, which keeps its steps and is never padded at its end.
- **May a ring use Random, and refuse to be copied?** Taken as yes, since rule 5 needs both. Rings can only be told apart by a tag, and a caller who chose the tags could give two rings the same one. A plain copy would share its original's tag, and then hold different steps. Rule 5 fails between rings that a program makes under its own `Random`, if that repeats its numbers.
- **Does the bound cover bytes?** Taken as no: the capacity counts steps. Episodes keep spare room, and nothing limits how many are open. Giving the room back as an episode closes would save memory, at the price of moving its steps.

## Rules that must always hold
1. A window holds consecutive steps of one episode, just as I appended them.
2. A window never includes an evicted step.
3. The indexes cover every valid window exactly once.
4. Padding appears only at an episode's true beginning or end, never where eviction cut it or where its producer is still writing, and the mask marks exactly the real steps.
5. A handle tells me whether any step of its window has been evicted, and never leads to other steps, in its own ring or in any other.
6. The store never holds more steps than its capacity, and evicts only its oldest step, only when it's full.
7. Every call ends, and none panics short of 2^56 episodes, or 2^56 steps in one.
8. Calls stay cheap however many episodes the ring holds, and an episode gives back the memory of its evicted steps.

## Other rules
- A step that no valid window reaches still takes up room until its turn to be evicted.
- An episode may be finished or abandoned with no steps, and is then forgotten at once.
- Two handles are equal when they name the same positions of the same episode, even under different strides.
