# Notes

## Open questions about the spec
None.

## Rules that must always hold
1. A window holds consecutive steps of one episode, just as I appended them.
2. A window never includes an evicted step.
3. The indexes cover every valid window exactly once.
4. Padding appears only at an episode's true beginning or end, never where eviction cut it or where its producer is still writing, and the mask marks exactly the real steps.
5. A handle tells me whether any step of its window has been evicted, and never leads to other steps, in its own ring or in any other. Between rings, that relies on a `Random` that doesn't repeat itself.
6. The store never holds more steps than its capacity, and evicts only its oldest step, only when it's full or a smaller capacity leaves no room for it.
7. Every call ends, and none panics short of 2^56 episodes, or 2^56 steps in one.
8. Calls stay cheap however many episodes the ring holds, and an episode gives back the memory of its evicted steps.
9. The total weight is the sum of the valid windows' weights, and each valid window owns exactly as many points as its weight. So a draw never gives an evicted window, or one that weighs 0.
10. While a window stays valid, its weight changes only when I set it, and no weight ever passes to another window.
11. Every weight is from 0 to the ring's limit, and a call that would break that fails and changes nothing.
12. Weights never affect which windows are valid, their indexes, or what's evicted.
13. A ring whose weights I never change spends no time or memory on each window. Any other gives that memory back as its windows go.
14. A change of capacity evicts only the oldest steps, and no more of them than it must.
15. Every window that stays valid through a change of capacity keeps its steps, its handle and its weight.
16. Giving memory back never changes a step, a window, a handle or a weight.
17. Once cuts in a row have evicted a quarter of a ring's steps, it takes at most a quarter more memory than one made at the new capacity and given the same steps, plus a few kilobytes. Producers that go on as before don't bring the old size back.
18. Over many cuts, the time spent giving memory back is in proportion to the steps that they evict.
19. For a moment, a cut may hold a second copy of what stays of one episode, and a little for each step and episode, but never of all the episodes' steps or weights.
20. The room for forgotten episodes comes back as I go on opening or appending, with no special call.
21. A ring's memory follows what it holds now, within the bounds that README.md gives.
22. A drawn window is padded only at its episode's true beginning or end.

## Other rules
- Under rule 17, two weighted rings give room back at different moments as producers go on, so from then on they're compared at their largest.
- A step that no valid window reaches still takes up room until its turn to be evicted.
- An episode may be finished or abandoned with no steps, and is then forgotten at once.
- Two handles are equal when they name the same positions of the same episode, even under different strides.
- A new shape that's too long for both the capacity and the starting weight fails for the capacity.
- A capacity that a new ring would refuse fails as it would there, whatever the weights.
- An empty batch still gives the ring's total weight and window count.
- Setting a window to the weight that it has counts as set, but not as a change under rule 13.
