# episodes
This Stet package is for experiments, such as forecasting and control, that learn from short windows of longer runs. A run is called an *episode*, and each of its items is a *step*.

Producers append steps to their own open episodes in one *ring*, which has a fixed capacity and evicts its oldest step when it's full. The ring numbers every valid window, so you can ask how many there are and fetch the nth, or weigh them and draw batches by weight. A window never mixes episodes or includes an evicted step.

## Getting started
Add the package to your project with `stet add DIR lab/episodes`, where DIR is this folder. Then write `may use Random`, indented, below its entry in your package.stet. Each ring needs that to draw one random tag, by which it knows its own handles.

Put this in src/main.stet, and run it with `stet run`. The comments show what it prints.

```stet
import lab/episodes { Ring, Shape }

fn main() {
  // At most 4 steps are kept, and windows are 3 long. A step can be a record of your own.
  var ring = Ring<Int>.new(4, Shape(3, stride: 1, pad_before: 1, pad_after: 1))
  episode = ring.open()
  for reading in [10, 20, 30, 40] { ring.append(episode, reading) }
  ring.finish(episode)
  Console.print("{ring.window_count()}")  // 4

  window = ring.window(0, :constant(0)) else return
  Console.print("{window.steps} {window.mask}")  // [0, 10, 20] [false, true, true]

  // Another producer's step evicts the 10, and both windows that held it.
  other = ring.open()
  ring.append(other, 99)
  Console.print("{ring.window_count()} {ring.is_evicted(window.handle)}")  // 2 true
}
```

A window has three parts. Its `steps` are a copy, and its `mask` is true for a real step and false for padding. Its `handle` names it for good, so that you can fetch it again or learn that it was evicted.

The second argument of `window` says what padding holds. `:edge`, the default, repeats the nearest step, and `:constant(step)` uses yours. To sample uniformly, draw an index below `window_count()`. demo/main.stet is a longer example.

## Which windows are valid
A `Shape` says how episodes are sliced into windows. Positions count from 0 at an episode's true beginning. Windows start at `-pad_before`, and every `stride` from there, so eviction removes windows but never moves them.

A window is valid if it holds at least one step and no evicted one, and ends within the episode, or within `pad_after` of the end of a finished one. With `Shape(3, pad_before: 1, pad_after: 1)` and the steps `abcd`, these are the windows:

| The episode is | Its windows |
|-|-|
| open or abandoned | `.ab` `abc` `bcd` |
| finished | `.ab` `abc` `bcd` `cd.` |
| finished, with `a` evicted | `bcd` `cd.` |

Windows are numbered in the order that their episodes were opened, and then by their starts. Weights never affect which windows are valid, their indexes, or what's evicted.

## Take care
- An index can mean another window after any change. To remember a window, keep its handle.
- Close every episode. Use `finish` at its true end, and `abandon` if it stopped short, which keeps its windows but never pads its end. An open episode keeps a small record even when all its steps are evicted.
- A handle or an `EpisodeId` works only with the ring that it came from. Any other reports the handle as evicted, and the episode as `NotOpen`.
- Don't replace `Random` with a provider that repeats itself, such as one that's seeded afresh for each ring. The rings' tags are then the same, and one ring's handle fetches another's steps with no warning. For samples that repeat, use `random.new(seed)`.
- Running out of memory stops the program. Fetching a window allocates its full length, and a batch holds all its windows. Once one window weighs other than 1, its episode stores a weight for each of its windows, and enormous padding can make those too many.

## What's proved, and what's only tested
Stet proves these rules for every sequence of calls, including those that give memory back:
- **Indexes.** Each index below `window_count()` gives a valid window, and each valid window has exactly one index, in the order above.
- **Windows.** A window's real steps are consecutive stored steps of one episode. The mask marks exactly those, and the rest hold the fill. Whether it's fetched or drawn, it's padded only before a beginning that's still stored, or after the end of a finished episode.
- **Episodes.** `append` stores its step at its episode's next position. An episode stays open until it's finished or abandoned, and is never reopened or extended after that.
- **Eviction.** A ring never exceeds its capacity. Only `append` and `set_capacity` evict, and they take the oldest steps, and no more than they must. An evicted step never comes back, and a window whose steps all stay through a new capacity is still valid.
- **Handles.** A handle is reported evicted exactly when one of its steps is gone. Until then, `fetch` gives the very window that it was made for. Two rings whose tags differ never accept each other's handles or episodes.
- **Weights.** Each valid window has a weight from 0 to the limit, and no other has one. It takes the starting weight as it becomes valid. While it stays valid, even through a new shape or capacity, only `set_weight` on that window changes its weight.
- **Draws.** The total is the sum of the weights, and `locate_point` gives each window for exactly as many points as its weight. A batch has as many draws as you asked for, unless the total is 0. Each is a valid window, and comes with its weight, which isn't 0.
- **Duplicates.** A duplicate has each of the original's episodes, with the same steps, status and weights.
- **Failures.** A call on a ring fails exactly when this page says that it does, and then changes nothing. Every call ends, and none reads outside a list or overflows a sum.

The proofs are for a ring of Ints. When you release your program, Stet proves for your own type of step that indexes and sums stay in range, which takes a minute or so the first time. No proof rules out running out of memory, or two rings drawing the same tag, which one pair in 2^63 will.

One limit is checked as the program runs. A ring panics if it's asked for more than 2^56 episodes, or for more than 2^56 steps in one. That's two centuries at ten million calls a second, and is the one `panic` that `stet add` reports.

The rest is only tested:
- **Chance.** Draws are independent and in proportion to the weights, a seed repeats them, and each ring draws its own tag.
- **Details.** Each failure is of the right kind and gives the right numbers, other types of step work, and the whole package agrees with a plain model.
- **Tasks.** Several tasks can write, draw, set weights and change the capacity of one ring.
- **Speed.** In a ring that's 64 times as large, the logarithmic calls do less than twice the work on average, and a new shape or capacity takes linear work. The times below were measured by hand.
- **Memory.** The bounds in the section on memory hold for small rings with random histories, and for nine rings of full size. A ring's peak between changes of capacity is tested for only a few patterns, and the usual sizes were measured by hand.
- **This page.** Its examples print what they say, and another project can add the package and make a release.

`stet prove` runs the proofs, and `stet test --scripts` runs the tests. The rings of full size and the release are in slow/, whose scripts have to be run by hand.

## Drawing by weight
Every valid window has a whole-number weight. It takes the ring's starting weight as it becomes valid, whether by an append, a finish or a new shape. That's 1 until you change it, and changing it leaves existing windows alone.

This loop draws a batch, learns from it, and weighs each window by how wrong its forecast was.

```stet
import lab/episodes { Ring, Shape }

fn main() {
  var ring = Ring<Int>.new(100, Shape(2))
  ring.set_starting_weight(50)  // A window that's never been drawn is then likely to be.
  episode = ring.open()
  for reading in [10, 11, 12, 40, 41] { ring.append(episode, reading) }

  for round in 0..10 {
    batch = ring.draw_batch(8, seed: round)
    for draw in batch.draws {
      error = (draw.window.steps[1] - draw.window.steps[0]).abs()
      ring.set_weight(draw.window.handle, 1 + error)
    }
  }

  Console.print("{ring.total_weight()}")  // 35
}
```

`draw_batch` draws windows independently, with replacement, in proportion to their weights. Each of a batch's `draws` has a `window` and its `weight`, and the batch also has the ring's `total_weight` and `window_count`. There are no draws if the total is 0 or the count is below 1.

Use a new seed for each batch, since the same seed, windows and weights give the same draws. To correct for bias, scale a draw's lesson by `F64(batch.total_weight) / F64(batch.window_count * draw.weight)`. To choose by random numbers of your own, use `locate_point`. It lays the windows out in index order, each as wide as its weight, and finds the one at your point.

A handle has no weight if it's evicted, is another ring's, or names no valid window under the present shape. Then `weight` returns none, and `set_weight` changes nothing and returns false.

A weight is from 0 to `weight_limit()`, which is `(2^63 - 1) / (capacity * length)`. Setting any other, for a window or as the starting weight, fails with `BadWeight`, whatever the handle. Each failure about weights gives the `weight` and the `limit`.

## Changing the capacity
You can change the capacity of a ring that's in use. `set_capacity` evicts the oldest steps, whichever episodes have them, until the rest just fit, and returns how many that was. The shape and the starting weight stay, producers go on writing, and each window whose steps all stay keeps its handle and its weight. Asking for the present capacity changes nothing.

```stet
import lab/episodes { Ring, Shape }

fn main() {
  var ring = Ring<Int>.new(4, Shape(2))
  episode = ring.open()
  for reading in [10, 20, 30, 40] { ring.append(episode, reading) }

  evicted = ring.set_capacity(3)
  Console.print("{evicted} {ring.window_count()}")  // 1 2

  // The 10 doesn't come back, but nothing more is evicted until there are 100 steps.
  ring.set_capacity(100)
  ring.append(episode, 50)
  Console.print("{ring.size()} {ring.window_count()}")  // 4 3
}
```

A larger capacity lowers `weight_limit()`. If a window's weight or the starting weight would be above the new limit, the call fails with `WeightTooLarge`, which gives the largest of them. Lower those weights, and then try again.

Lowering the capacity gives memory back, but first needs some for a moment. **A ring of one long episode needs the most,** since all that stays of it is held twice. Read the section on memory before you do this on a machine that's nearly full.

## Changing the shape
`set_shape` slices the stored steps into other windows, and old handles still fetch the windows that they did. A window that's valid both before and after, with the same start and length, keeps its weight. Other weights are forgotten. If the starting weight is above the new shape's limit, the call fails with `StartingWeightTooLarge`.

## Duplicating a ring
`duplicate` makes another ring with the same capacity, steps, windows, weights and starting weight, and is the only way to copy one. The duplicate has its own handles and `EpisodeId`s. Episodes keep their numbers and statuses, so go on with one there by `twin.find_episode(episode.number)`.

## Sharing a ring between tasks
Tasks can share a ring through a port, as in `shared port Replay = Ring<Int> { open, append, finish, window_count, window, draw_batch, set_weight, set_capacity }`. tests/sharing.tests shows how.

Don't wait between counting and fetching, and always pass `fill`, since a port has no defaults. With a `locked port`, another core can run between the two calls, so be ready for none.

## Calls
| Call | What it does |
|-|-|
| `Shape(length, stride: 1, pad_before: 0, pad_after: 0)` | Makes a shape. |
| `Ring<Step>.new(capacity, shape)` | Makes a ring of at most `capacity` steps. |
| `capacity()`, `shape`, `size()` | Give the settings, and the number of steps stored. |
| `set_capacity(capacity)`, `set_shape(shape)` | Change the settings. |
| `duplicate()` | Copies the ring. |
| `open()` | Begins an episode, and returns its `EpisodeId`. |
| `append(episode, step)` | Adds a step. |
| `finish(episode)`, `abandon(episode)` | Close an episode. |
| `find_episode(number)` | Finds the `EpisodeId` of a stored or open episode. |
| `step(episode, position)` | Reads one step. |
| `extent(episode)` | Gives an episode's status and stored positions. |
| `window_count()` | Counts the valid windows. |
| `window(index, fill)`, `fetch(handle, fill)` | Copy out a window. |
| `locate(index)` | Gives just a window's handle. |
| `is_evicted(handle)` | Says whether any of a window's steps is gone. |
| `weight(handle)`, `set_weight(handle, weight)` | Read or set a window's weight. |
| `starting_weight()`, `set_starting_weight(weight)` | Read or set the weight that new windows take. |
| `weight_limit()`, `total_weight()` | Give the most that a window may weigh, and the sum of the weights. |
| `locate_point(point)` | Gives the handle at a point in `0..total_weight()`. |
| `draw_batch(count, seed, fill)` | Draws `count` windows by weight. |

A call that looks something up returns none if it's out of range or evicted. A handle has its window's `episode` and `start`, and can be a Map's key.

Besides the failures about weights, there are these three:
- `Shape` fails with `BadShape` unless the length and the stride are from 1 to 2^56, and each padding is from 0 to `length - 1`.
- `Ring.new`, `set_capacity` and `set_shape` fail with `BadCapacity` unless `capacity * length`, which bounds the number of windows, is a positive Int.
- `append`, `finish` and `abandon` fail with `NotOpen` unless the episode is open.

## Speed
`open`, `append`, `finish`, `abandon` and `locate` take amortized time that's logarithmic in the number of episodes, and `set_shape` takes linear time. bench/main.stet times a full ring of a million Ints, with 16 producers and windows of 32:

| Steps in an episode | An append | A random window |
|-|-|-|
| 1,000 | 0.2 µs | 0.4 µs |
| 10 | 0.3 µs | 1.1 µs |
| 1 | 0.9 µs | 2.1 µs |

A ring whose weights you never change stores none and spends no time on each window, however many it has. Otherwise:
- `weight`, `set_weight` and `locate_point` take amortized time that's logarithmic in the numbers of episodes and windows. So does each draw, besides copying its window. The total, the limit and the starting weight take constant time.
- An episode stores its windows' weights only once you change one, or extend or reshape it while the starting weight isn't 1. That first change takes time for each of its windows, and the ring's first takes time for each episode.
- `append` and `finish` also take amortized logarithmic time for each window that they make or remove, and `set_shape` and `duplicate` take time for every window.

bench/weighted.stet times 1,000 rounds on a million Ints with windows of 32, each of which appends 64 steps, draws 256 windows and sets their weights:

| Steps in an episode | An append | A draw | Setting a weight | All the rounds |
|-|-|-|-|-|
| All of them | 0.2 µs | 2.2 µs | 0.2 µs | 0.6 s |
| 1,000 | 0.5 µs | 2.0 µs | 0.3 µs | 0.6 s |
| 10 | 0.6 µs | 2.0 µs | 1.1 µs | 0.8 s |
| 1 | 1.8 µs | 2.9 µs | 1.7 µs | 1.3 s |

`set_capacity` takes time for each episode, for each step that it evicts, and for each window whose weight is stored. Now and then a lower capacity also moves the steps that stay, to give memory back, but over many calls that takes time in proportion to the steps that they evict. bench/capacity.stet times it on a full ring of a million Ints:

| Steps in an episode | Down to 1,000 | With weights | Up to 2,000,000 | With weights |
|-|-|-|-|-|
| All of them | 8 ms | 11 ms | under 1 ms | under 1 ms |
| 1,000 | 17 ms | 20 ms | under 1 ms | under 1 ms |
| 10 | 27 ms | 34 ms | 6 ms | 14 ms |
| 1 | 130 ms | 240 ms | 90 ms | 220 ms |

## Memory
A step is stored once, however many windows hold it, but each episode keeps spare room. A ring's memory follows what it holds now, and raising the capacity reserves nothing. The room for evicted steps, their weights and forgotten episodes comes back as you go on opening or appending.

**Usually,** a full ring takes far less than the bound below. A ring of 7 KB steps took 1.5 to 2.4 times their size, or 4 times with episodes of one step. Stored weights took about 60 bytes a window, or 250 with episodes of one window.

**At most,** however its producers come and go, and at its peak too, a ring takes the sum of these and a few kilobytes:

| For each | At most |
|-|-|
| Stored step | 10 times (its size + 16 bytes) |
| Episode that's open or has a stored step | 2 KB |
| Valid window, if you've changed any weight | 160 bytes |
| Episode again, if you've changed any weight | 2 KB |

A step's size is that of the value itself. Anything that it owns, such as a List's items, counts just once, and is freed as the step is evicted. While it runs, `set_shape` also holds the new shape's weights beside the old.

Producers that slow down are what take a ring toward the bound, since an episode's room doubles as it grows, and shrinks only once it's down to a quarter of the most steps that it held. With 98 MB of 1 KB steps, 12 producers that joined one at a time took 300 MB, with a peak of 355 MB. Bursts that were timed to waste the most took 760 MB.

**After you lower the capacity,** in one call or several in a row that evict a quarter or more of its steps, a ring takes at most a quarter more than one that was made at the new capacity and given the same steps, plus a few kilobytes. Producers that go on as before don't bring the old size back. A smaller change may free nothing.

**While the capacity is being lowered,** a ring may need this much more than it had:
- A second copy of what stays of one episode, with up to 48 bytes for each of that episode's stored weights. Episodes are moved one at a time, so the longest decides.
- Up to 16 bytes for each step that stays, and 300 for each episode, which matters only if episodes are very short.

| 500,000 steps of 1 KB, lowered to 250,000 | Before | Peak | After |
|-|-|-|-|
| In one episode | 520 MB | 765 MB | 248 MB |
| In 16 episodes | 520 MB | 536 MB | 260 MB |

So if memory is short and there's one long episode, lower the capacity a long way in one call, since the copy is only of what stays. You can raise the capacity again afterward. The process's resident memory may not fall until it has been idle for a moment.
