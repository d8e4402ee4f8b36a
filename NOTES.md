# Notes

## Open questions about the spec
None.

## Rules that must always hold
1. A window holds consecutive steps of one episode, just as I appended them, and never an evicted one.
2. The indexes cover every valid window exactly once.
3. Whether a window is fetched or drawn, padding appears only at its episode's true beginning or end, never where eviction removed steps or where its producer is still writing. The mask marks exactly the real steps.
4. A handle tells me whether any step of its window has been evicted, and never leads to other steps, in its own ring or in any other. Between rings, that relies on a `Random` that doesn't repeat itself.
5. A ring never holds more steps than its capacity. It evicts only its oldest steps, and no more of them than an append or a lower capacity needs.
6. The total weight is the sum of the valid windows' weights, and each valid window owns exactly as many points as its weight. So a draw never gives an evicted window, or one that weighs 0.
7. While a window stays valid, it keeps its steps, its handle and its weight, even as the capacity changes or memory is given back. Its weight changes only when I set it, and never passes to another window.
8. Every weight is from 0 to the ring's limit, and a call that would break that fails and changes nothing.
9. Weights never affect which windows are valid, their indexes, or what's evicted.
10. Every call ends, and none panics short of 2^56 episodes, or 2^56 steps in one.
11. Calls stay cheap however many episodes the ring holds. However often I lower the capacity, the time spent giving memory back is in proportion to the steps that this evicts.
12. A ring whose weights I never change spends no time or memory on each window.
13. A ring's memory follows what it holds now, within the bounds that README.md gives for any ring, and for the time during and after a lowering of its capacity. The room for evicted steps, their weights and forgotten episodes comes back with no special call.

## Other rules
- A step that no valid window reaches still takes up room until its turn to be evicted.
- An episode may be finished or abandoned with no steps, and is then forgotten at once.
- Two handles are equal when they name the same positions of the same episode, even under different strides.
- A new shape or capacity that's too large both for a new ring and for the weights fails with `BadCapacity`.
- An empty batch still gives the ring's total weight and window count.
- Setting a window to the weight that it has counts as set, but not as a change under rule 12.
- Two weighted rings give room back at different moments. So once producers go on, README.md's bound for a lowered capacity compares the two at their largest.
