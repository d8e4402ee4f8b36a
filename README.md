# episodes
A Stet package for experiments that learn from short windows cut out of longer runs, called episodes. Producers append steps to their own open episodes in one bounded ring. The ring numbers every valid fixed-length window, so you can ask how many there are and fetch the nth, or weigh them and draw batches by weight.

## Start
Add it to your project with `stet add DIR lab/episodes`, where DIR is this folder. Then write `may use Random`, indented, below its entry in your package.stet. Each ring draws one random tag, by which it knows its own handles.

```stet
import lab/episodes { Ring, Shape }

fn main() {
  // At most 4 steps are kept, and windows are 3 long. A step can be a record of your own.
  var ring = Ring<Int>.new(4, Shape(3, stride: 1, pad_before: 1, pad_after: 1))
  episode = ring.open()
  for reading in [10, 20, 30, 40] { ring.append(episode, reading) }
  ring.finish(episode)
  Console.print("{ring.window_count()}")  // 4

  window = ring.window(0, :constant(0)) else return
  Console.print("{window.steps} {window.mask}")  // [0, 10, 20] [false, true, true]

  // Another producer's step evicts the 10, and both windows that held it.
  other = ring.open()
  ring.append(other, 99)
  Console.print("{ring.window_count()} {ring.is_evicted(window.handle)}")  // 2 true
}
```

demo/main.stet is a longer example. To sample uniformly, draw an index below `window_count()`.

## Drawing by weight
Every valid window has a whole-number weight, which is 1 until you say otherwise. This loop draws a batch, learns from it, and weighs each window by how wrong its forecast was.

```stet
import lab/episodes { Ring, Shape }

fn main() {
  var ring = Ring<Int>.new(100, Shape(2))
  ring.set_starting_weight(50)  // A window that's never been drawn is then likely to be.
  episode = ring.open()
  for reading in [10, 11, 12, 40, 41] { ring.append(episode, reading) }

  for round in 0..10 {
    batch = ring.draw_batch(8, seed: round)
    for draw in batch.draws {
      error = (draw.window.steps[1] - draw.window.steps[0]).abs()
      ring.set_weight(draw.window.handle, 1 + error)
    }
  }

  Console.print("{ring.total_weight()}")  // 35
}
```

Use a new seed for each batch, since the same seed, windows and weights give the same draws. To correct for bias, scale a draw's lesson by `F64(batch.total_weight) / F64(batch.window_count * draw.weight)`.

## Changing the capacity
You can change the capacity of a ring that's in use. Producers go on writing, and the windows that stay keep their handles and weights.

```stet
import lab/episodes { Ring, Shape }

fn main() {
  var ring = Ring<Int>.new(4, Shape(2))
  episode = ring.open()
  for reading in [10, 20, 30, 40] { ring.append(episode, reading) }

  evicted = ring.set_capacity(3)
  Console.print("{evicted} {ring.window_count()}")  // 1 2

  // The 10 doesn't come back, but nothing more is evicted until there are 100 steps.
  ring.set_capacity(100)
  ring.append(episode, 50)
  Console.print("{ring.size()} {ring.window_count()}")  // 4 3
}
```

A larger capacity lowers `weight_limit()`. If a window's weight or the starting weight would be above the new limit, the call fails with `WeightTooLarge` and changes nothing. Lower those weights, and then try again.

A cut gives memory back, but first needs some for a moment. **A ring of one long episode needs the most,** since all that stays of it is held twice. See Memory, below, before you cut on a machine that's nearly full.

## Calls
| Call | What it does |
|-|-|
| `Shape(length, stride: 1, pad_before: 0, pad_after: 0)` | Says how windows are cut. Length and stride are from 1 to 2^56, and each padding from 0 to `length - 1`, or it fails with `BadShape`. |
| `Ring<Step>.new(capacity, shape)` | Makes a ring of at most `capacity` steps. It fails with `BadCapacity` unless `capacity * length`, which bounds the number of windows, is a positive Int. |
| `set_shape(shape)` | Cuts the stored steps into other windows, and can fail in the same way, or with `StartingWeightTooLarge` if that's above the new shape's limit. Old handles still fetch. A window that's valid both before and after, with the same start and length, keeps its weight, and other weights are forgotten. |
| `set_capacity(capacity)` | Evicts the oldest steps, whichever episodes have them, until the rest just fit, and returns how many that was. The shape and the starting weight stay, and open episodes stay open. It fails with `BadCapacity` as a new ring would, or with `WeightTooLarge`, which gives the largest weight. |
| `duplicate()` | Makes another ring with the same capacity, steps, windows, weights and starting weight, but its own handles and `EpisodeId`s. A ring can't be copied in any other way. |
| `find_episode(number)` | Returns the ring's own `EpisodeId` for a stored or open episode, or else none. Episodes keep their numbers and statuses in a duplicate, so go on with one there by `twin.find_episode(episode.number)`. |
| `open()` | Begins an episode, and returns its `EpisodeId`. |
| `append(episode, step)` | Adds a step. A full ring evicts the step that arrived first, whichever episode has it. |
| `finish(episode)` | Closes an episode at its true end, which may then be padded. |
| `abandon(episode)` | Closes one that stopped short. It keeps its windows, and its end is never padded. |
| `window_count()` | Counts the valid windows. |
| `window(index, fill)` | Copies out a window's `steps`, `mask` and `handle`, or returns none for an index out of range. |
| `locate(index)` | Returns just the handle, which has the window's `episode` and `start`, and can be a Map's key. |
| `is_evicted(handle)` | Says whether any of that window's steps is gone. |
| `fetch(handle, fill)` | Copies that window out again, or returns none if it's evicted. |
| `step(episode, position)`, `extent(episode)` | Read one step, or an episode's status and stored positions. |
| `size()`, `capacity()`, `shape` | The number of steps stored, and the settings. |
| `weight_limit()`, `total_weight()` | The most that a window may weigh, which is `(2^63 - 1) / (capacity * length)`, and the sum of the valid windows' weights. |
| `starting_weight()`, `set_starting_weight(weight)` | Read or change the weight that a window takes as it becomes valid, by an append, a finish or a new shape. Existing windows keep theirs. |
| `weight(handle)` | Returns that window's weight, or none if the handle is evicted, is another ring's, or names no valid window under the present shape. |
| `set_weight(handle, weight)` | Sets it and returns true. Where `weight(handle)` is none, it changes nothing and returns false. |
| `locate_point(point)` | Lays the windows out in index order, each as wide as its weight, and returns the handle at that point, or none outside `0..total_weight()`. |
| `draw_batch(count, seed, fill)` | Draws `count` windows independently, with replacement, in proportion to their weights. The batch has `draws`, each with its `window` and `weight`, and the ring's `total_weight` and `window_count`. There are no draws if the total is 0 or the count is below 1. |

`append`, `finish` and `abandon` fail with `NotOpen` on a closed episode. Setting a weight that isn't from 0 to the limit fails with `BadWeight`, whatever the handle. Each failure for weights gives the `weight` and the `limit`. A mask is true for a real step. `fill` says what padding holds: `:edge`, the default, repeats the nearest step, and `:constant(step)` uses yours.

## Which windows are valid
Positions count from 0 at an episode's true beginning. Windows start at `-pad_before`, and every `stride` from there, so eviction removes windows but never moves them. A window is valid if it holds at least one step and no evicted one, and ends within the episode, or within `pad_after` of the end of a finished one. With `Shape(3, pad_before: 1, pad_after: 1)` and the steps `abcd`:

| The episode is | Its windows |
|-|-|
| open or abandoned | `.ab` `abc` `bcd` |
| finished | `.ab` `abc` `bcd` `cd.` |
| finished, with `a` evicted | `bcd` `cd.` |

Windows are numbered in the order that their episodes were opened, and then by their starts. Weights never affect which windows are valid, their indexes, or what's evicted.

## Take care
- An index can mean another window after any change. To remember a window, keep its handle.
- A handle or an `EpisodeId` works only with the ring that it came from. Any other reports the handle as evicted, and the episode as `NotOpen`.
- Close every episode. An open one keeps a small record even when all its steps are evicted.
- Tasks can share a ring through a port, as in `shared port Replay = Ring<Int> { open, append, finish, window_count, window, draw_batch, set_weight, set_capacity }`. Don't wait between counting and fetching, and always pass `fill`, since a port has no defaults. tests/sharing.tests shows how. With a `locked port`, another core can run between the two calls, so be ready for none.

## Cost
`open`, `append`, `finish`, `abandon` and `locate` take amortized time that's logarithmic in the number of episodes, and `set_shape` takes linear time. bench/main.stet times a full ring of a million Ints, with 16 producers and windows of 32:

| Steps in an episode | An append | A random window |
|-|-|-|
| 1,000 | 0.2 µs | 0.4 µs |
| 10 | 0.3 µs | 1.1 µs |
| 1 | 0.9 µs | 2.1 µs |

A ring whose weights you never change stores none and spends no time on each window, however many it has. Otherwise:
- `weight`, `set_weight` and `locate_point` take amortized time that's logarithmic in the numbers of episodes and windows. So does each draw, besides copying its window. The total, the limit and the starting weight take constant time.
- An episode stores its windows' weights only once you change one, or extend or recut it while the starting weight isn't 1. That first change takes time for each of its windows, and the ring's first takes time for each episode.
- `append` and `finish` also take amortized logarithmic time for each window that they make or remove, and `set_shape` and `duplicate` take time for every window.

bench/weighted.stet times 1,000 rounds on a million Ints with windows of 32, each of which appends 64 steps, draws 256 windows and sets their weights:

| Steps in an episode | An append | A draw | Setting a weight | All the rounds |
|-|-|-|-|-|
| All of them | 0.2 µs | 2.2 µs | 0.2 µs | 0.6 s |
| 1,000 | 0.5 µs | 2.0 µs | 0.3 µs | 0.6 s |
| 10 | 0.6 µs | 2.0 µs | 1.1 µs | 0.8 s |
| 1 | 1.8 µs | 2.9 µs | 1.7 µs | 1.3 s |

`set_capacity` takes time for each episode, for each step that it evicts, and for each window whose weight is stored. Now and then a cut also moves the steps that stay, to give memory back, but over many cuts that takes time in proportion to the steps that they evict. bench/capacity.stet times it on a full ring of a million Ints:

| Steps in an episode | Down to 1,000 | With weights | Up to 2,000,000 | With weights |
|-|-|-|-|-|
| All of them | 8 ms | 11 ms | under 1 ms | under 1 ms |
| 1,000 | 17 ms | 20 ms | under 1 ms | under 1 ms |
| 10 | 27 ms | 34 ms | 6 ms | 14 ms |
| 1 | 130 ms | 240 ms | 90 ms | 220 ms |

## Memory
A step is stored once, however many windows hold it, but each episode keeps spare room. A ring's memory follows what it holds now, and raising the capacity reserves nothing. The room for evicted steps, their weights and forgotten episodes comes back as you go on opening or appending.

**Usually,** a full ring takes far less than the bound below. One of 7 KB steps took 1.5 to 2.4 times their size, or 4 times with episodes of one step. Stored weights took about 60 bytes a window, or 250 with episodes of one window.

**At most,** however its producers come and go, and at its peak too, a ring takes the sum of these and a few kilobytes:

| For each | At most |
|-|-|
| Stored step | 10 times (its size + 16 bytes) |
| Episode that's open or has a stored step | 2 KB |
| Valid window, if you've changed any weight | 160 bytes |
| Episode again, if you've changed any weight | 2 KB |

A step's size is that of the value itself. Anything that it owns, such as a List's items, counts just once, and is freed as the step is evicted. While it runs, `set_shape` also holds the new shape's weights beside the old.

Producers that slow down are what take a ring toward the bound, since an episode's room doubles as it grows, and shrinks only once it's down to a quarter of the most steps that it held. With 98 MB of 1 KB steps, 12 producers that joined one at a time took 300 MB, with a peak of 355 MB. Bursts that were timed to waste the most took 760 MB.

**After a cut,** or several in a row, that evicted a quarter or more of its steps, a ring takes at most a quarter more than one that was made at the new capacity and given the same steps, plus a few kilobytes. Producers that go on as before don't bring the old size back. A smaller cut may free nothing.

**During a cut,** a ring may need this much more than it had:
- A second copy of what stays of one episode, with up to 48 bytes for each of that episode's stored weights. Episodes are moved one at a time, so the longest decides.
- Up to 16 bytes for each step that stays, and 300 for each episode, which matters only if episodes are very short.

| 500,000 steps of 1 KB, cut to 250,000 | Before | Peak | After |
|-|-|-|-|
| In one episode | 520 MB | 765 MB | 248 MB |
| In 16 episodes | 520 MB | 536 MB | 260 MB |

So if memory is short and there's one long episode, make one deep cut, since the copy is only of what stays. You can raise the capacity again afterward. The process's resident memory may not fall until it has been idle for a moment.

## What's proved
- Each index below `window_count()` gives a valid window, and each valid window has exactly one index, in the order above.
- A window's real steps are consecutive stored steps of one episode, so none is evicted. The mask marks exactly those, and the rest hold the fill.
- Padding is only before a beginning that's still stored, or after the end of an episode that was passed to `finish`. That holds for a window that's fetched by its index or drawn in a batch, and later by its handle.
- `append` stores its step at the end of its episode. It evicts only the oldest step, and only from a full ring, which never exceeds its capacity. No other call but `set_capacity` changes which steps are stored, and a call that fails changes nothing.
- `set_capacity` evicts only the oldest steps, no more than it must, and returns their number. Each window whose steps all stay is still valid, and its handle gives the same steps and weight. Asking for the present capacity changes nothing.
- `set_capacity` fails exactly when a new ring would refuse that capacity, or when a window's weight or the starting weight is above the new limit.
- Positions never skip, even in an open episode whose steps have all been evicted. `size()` grows by one with each append until the ring is full.
- A handle is reported evicted exactly when one of its steps is gone, and a step never comes back. Until then, whatever calls come between, `fetch` gives the very window that the handle was made for.
- An episode stays open until it's finished or abandoned, and is never reopened or extended after that.
- The total weight is the sum of the valid windows' weights. Each window owns exactly as many points as its weight, in index order, and no other point gives a handle.
- A batch has as many draws as you asked for, unless the total is 0. Each is of a valid window, has the handle that an index gives for it, has the right step wherever its mask is true, and comes with that window's weight, which isn't 0.
- A window takes the starting weight as it becomes valid. While it stays valid, even through a new shape or capacity, only `set_weight` on that very window changes its weight.
- A handle has a weight exactly when it names a valid window, so an evicted one has none. Every weight is from 0 to the limit, and setting one fails exactly when it's outside that range.
- Giving memory back never changes a step, a window, a handle or a weight, since the rules above hold for the calls that do it. How much comes back is only tested.
- A duplicate has each of the original's episodes, with the same steps, status and weights, and `find_episode` finds it.
- If two rings drew different random tags, neither finds anything by the other's handles, or accepts its episodes.
- Every call ends. No index is ever out of range, and no sum overflows. The only panic is for a ring that runs out of numbers.

## Where the proofs stop
- **Types.** The proofs are for a ring of Ints, and other types of step are only tested. When you release your program, Stet proves for your own type that indexes and sums stay in range. That takes a minute or so the first time.
- **Tags.** That two rings' tags differ is left to chance, with one clash in 2^63 pairs. That each ring draws its own is only tested. If you replace `Random` with a provider that repeats itself, such as one that's seeded afresh for each ring, the tags are the same, and one ring's handle fetches another's steps with no warning. For samples that repeat, use `random.new(seed)` and leave `Random` alone.
- **Running out of numbers.** This is checked at run time. A ring panics if it's asked for more than 2^56 episodes, or for more than 2^56 steps in one. That's two centuries at ten million calls a second, and is the one `panic` that `stet add` reports.
- **Running out of memory.** No proof rules it out. Fetching a window allocates its full length, and one that's too long for memory stops the program. So does a batch that's too large, or a weight other than 1 in an episode with more windows than memory can hold weights for, which takes enormous padding.

## What's only tested
- The whole package agrees with a plain model, in its draws too (tests/model.tests).
- Draws are independent and in proportion to the weights, a seed repeats them, and a failure gives the right weight and limit (tests/weights.tests).
- A capacity that's refused gives the right failure (tests/capacity.tests).
- Tasks can share a ring, and draw, set weights and change the capacity through it (tests/sharing.tests).
- With 64 times as many episodes, a call does less than twice the work on average. For `set_shape`, that's its work for each episode. The same holds with weights, and when one weighted episode is 64 times as long (tests/work.tests).
- A change of capacity takes linear work, and over many small cuts, giving memory back takes work in proportion to the steps evicted (tests/work.tests). Cutting a million weighted steps to a thousand takes a few seconds at most (test/capacity.sh), and leaves less than a tenth of the memory (tests/memory.tests).
- Nearly 2^63 windows take no memory while their weights don't change (tests/weights.tests), and the 1,000 rounds described under Cost, on one episode, take a few seconds at most (test/weighted.sh).
- An idle or slow episode gives back the memory of its evicted steps, weights give theirs back as their windows go, and a turnover of episodes doesn't add to a ring's memory (tests/turnover.tests).
- Each bound under Memory holds for the heap of small rings with drawn histories, though a ring's peak between cuts is only tested for three patterns (tests/memory.tests). Nine rings of full size are checked by their resident memory (slow/resident.sh, which has to be run by hand).
- The examples above print what they say (test/readme.sh). Another project can add the package, run them and make a release (slow/as-a-user.sh, which has to be run by hand).

The times under Cost, and the usual sizes under Memory, were measured by hand.
