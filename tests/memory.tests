// A ring's memory follows what it holds now.

import episodes { EpisodeId, Ring, Shape }
import ./heap { Large, heap_with, large, metered, rising_at_most }
import ./producers { Phase, Producers, Traffic }
import ./rings { add_finished_episodes }

// The heap of a ring of open episodes once it's cut to `capacity`, `at_a_time` steps in each call,
// and again after its producers have gone on.
fn heap_after_cuts(made_at: Int, capacity: Int, at_a_time: Int, traffic: Traffic) -> (Int, Int) {
  metered(() => {
    var ring = Ring<Large>.new(made_at, Shape(32)), producers = Producers()
    producers.produce(edit ring, large, traffic, 16_000)
    while ring.capacity() > capacity {
      wanted = max(ring.capacity() - at_a_time, capacity)
      excess = ring.size() - wanted
      expect ring.set_capacity(wanted) == excess
    }

    at_first = heap_with(ring)
    producers.produce(edit ring, large, traffic, 24_000)
    (at_first, heap_with(ring))
  })
}

test "a ring of open episodes that's cut takes about as much as one made at that capacity" {
  traffic = Traffic { producers: each(1, 16) }
  (capacity, at_a_time) = (each(3600, 2080), each(8000, 25))
  cut = heap_after_cuts(8000, capacity, at_a_time, traffic)
  made = heap_after_cuts(capacity, capacity, at_a_time, traffic)
  expect cut.0 <= made.0 * 5 / 4 and cut.1 <= made.1 * 5 / 4
}

type Capacity = Int where 400 <= it <= 3000
type Percent = Int where 25 <= it <= 99
type PhaseIndex = Int where 0 <= it < 3
type Calls = Int where 1 <= it <= 30

// Evicts `percent` of a full ring's steps, by this many calls in a row.
data Cut { capacity: Capacity, percent: Percent, calls: Calls }

fn Cut.capacity_after(self, calls: Int) -> Int {
  @capacity - (@capacity * @percent * calls).ceil_div(100 * @calls)
}

fn expect_about_as_small(cut: Int, made: Int) { expect cut <= made * 5 / 4 + 4096 }

// A ring that's made at the cut's last capacity is left as it is.
fn heap_after_phases<Step: Owned + Copy>(
  step: Step,
  phases: [Phase],
  cut: Cut,
  made_at: Int,
  duplicated_before: PhaseIndex? = none,
) -> Int {
  metered(() => {
    var ring = Ring<Step>.new(made_at, Shape(2, pad_before: 1)), producers = Producers()
    producers.produce(edit ring, step, Traffic { producers: 1 }, cut.capacity)
    for at, phase in phases {
      if duplicated_before == at { producers.duplicate(edit ring) }
      producers.play(edit ring, step, phase)
    }

    for call in 1..=cut.calls { ring.set_capacity(min(cut.capacity_after(call), made_at)) }
    heap_with(ring)
  })
}

test "whatever a ring has been through, cutting a quarter leaves it about as small as a new one" (
  phases: [Phase; 3],
  cut: Cut,
  duplicated_before: PhaseIndex?,
) {
  smaller = cut.capacity_after(cut.calls)
  expect_about_as_small(
    heap_after_phases(0, phases, cut, cut.capacity, duplicated_before),
    heap_after_phases(0, phases, cut, smaller),
  )

  expect_about_as_small(
    heap_after_phases([0; 32], phases, cut, cut.capacity, duplicated_before),
    heap_after_phases([0; 32], phases, cut, smaller),
  )
}

// The most heap that a ring holds between rounds of appends, once it's been cut.
fn heap_as_producers_go_on(phase: Phase, cut: Cut, made_at: Int) -> Int {
  metered(() => {
    var ring = Ring<[Int; 8]>.new(made_at, Shape(2, pad_before: 1)), producers = Producers()
    producers.play(edit ring, [0; 8], phase)
    producers.produce(edit ring, [0; 8], phase.traffic(), cut.capacity)
    for call in 1..=cut.calls { ring.set_capacity(min(cut.capacity_after(call), made_at)) }
    var most = 0
    for _ in 0..100 {
      producers.produce(edit ring, [0; 8], phase.traffic(), cut.capacity / 20)
      most = max(most, heap_with(ring))
    }

    most
  })
}

test "producers that go on as before don't bring a cut ring's size back" (phase: Phase, cut: Cut) {
  expect_about_as_small(
    heap_as_producers_go_on(phase, cut, cut.capacity),
    heap_as_producers_go_on(phase, cut, cut.capacity_after(cut.calls)),
  )
}

// Lowers the capacity by 5 at a time from 8,000, with 16 appends between the calls.
fn heap_after_busy_cuts(made_at: Int, capacity: Int, traffic: Traffic) -> Int {
  metered(() => {
    var ring = Ring<[Int; 8]>.new(made_at, Shape(2)), producers = Producers()
    producers.produce(edit ring, [0; 8], traffic, 8000)
    for wanted in reverse capacity..8000 by 5 {
      ring.set_capacity(min(wanted, made_at))
      producers.produce(edit ring, [0; 8], traffic, 16)
    }

    heap_with(ring)
  })
}

test "producers that go on between small cuts don't bring the size back" {
  traffic = Traffic { producers: each(1, 2, 4) }
  capacity = 100 * each(34..=42)
  expect_about_as_small(
    heap_after_busy_cuts(8000, capacity, traffic),
    heap_after_busy_cuts(capacity, capacity, traffic),
  )
}

test "cutting a tenth of many weighted episodes raises the memory by a tenth at most" {
  metered(() => {
    var ring = Ring<Int>.new(100_000, Shape(32))
    ring.set_starting_weight(2)
    add_finished_episodes(edit ring, 100, 1000)
    rising_at_most(heap_with(ring) / 10, () => expect ring.set_capacity(90_000) == 10_000)
    expect ring.window_count() == 87_210 and ring.total_weight() == 174_420
  })
}

// How many steps each of the ring's episodes has.
fn episode_sizes<Step: Owned>(ring: Ring<Step>, producers: Producers) -> List<Int> {
  var sizes = List<Int>()
  for number in 0..producers.opened() {
    if ring.find_episode(number) is some(episode) and ring.extent(episode) is some(extent) {
      sizes.push(extent.end - extent.first)
    }
  }

  sizes
}

// What README.md says that a change to this capacity may need. Each step here has one window.
fn need_of_cut<Step: Owned + Copy>(
  ring: Ring<Step>,
  producers: Producers,
  capacity: Int,
  step_size: Int,
) -> Int {
  var twin = ring.duplicate()
  twin.set_capacity(capacity)
  sizes = episode_sizes(twin, producers)
  (sizes.max() else 0) * (step_size + 48) + 16 * twin.size() + 300 * sizes.size + 1024
}

type AnyCapacity = Int where 1 <= it <= 4000

fn expect_frugal_cuts<Step: Owned + Copy>(
  step: Step,
  step_size: Int,
  made_at: Int,
  turns: [(Phase, AnyCapacity)],
) {
  metered(() => {
    var ring = Ring<Step>.new(made_at, Shape(2, pad_before: 1)), producers = Producers()
    for (phase, capacity) in turns {
      producers.play(edit ring, step, phase)
      need = need_of_cut(ring, producers, capacity, step_size)
      rising_at_most(need, () => _ = ring.set_capacity(capacity))
    }
  })
}

test "a new capacity copies only what stays of one episode at a time" (
  made_at: Capacity,
  turns: [(Phase, AnyCapacity); 3],
) {
  expect_frugal_cuts(0, 8, made_at, turns)
  expect_frugal_cuts([0; 32], 256, made_at, turns)
}

test "a deep cut copies none of the steps or episodes that it goes on to evict" {
  phase = Phase {
    producers: 1,
    length_scale: each(0, 12),
    hundreds_of_steps: 40,
    is_weighted: each(false, true),
  }

  expect_frugal_cuts([0; 32], 256, 4000, [(phase, 10)])
}

fn heap_after_long_episodes(short_episodes: Int) -> Int {
  metered(() => {
    var ring = Ring<Int>.new(20_000, Shape(1))
    add_finished_episodes(edit ring, short_episodes, 1)
    add_finished_episodes(edit ring, 60, 1000)
    expect ring.window_count() == 20_000
    heap_with(ring)
  })
}

test "a ring gives back the room of many short episodes once long ones have replaced them" {
  expect heap_after_long_episodes(20_000) <= heap_after_long_episodes(0) * 3 / 2
}

type Crowd = Int where 0 <= it <= 3000

// The heap once one long episode has replaced these phases' steps, and then a crowd of episodes
// have been opened together and abandoned. With no crowd, nothing is opened after the phases.
fn heap_after_forgetting(capacity: Int, phases: [Phase], crowd: Int) -> Int {
  metered(() => {
    var ring = Ring<Int>.new(capacity, Shape(2, pad_before: 1)), producers = Producers()
    long = ring.open()
    for phase in phases { producers.play(edit ring, 0, phase) }
    producers.finish(edit ring)
    ring.set_starting_weight(1)
    for step in 0..capacity { ring.append(long, step) }
    empty = List.filled_by(crowd, _ => ring.open())
    for episode in take empty { ring.abandon(episode) }
    ring.append(long, 0)
    heap_with(ring)
  })
}

test "however its episodes came to be forgotten, a ring keeps no room for them" (
  capacity: Capacity,
  phases: [Phase; 3],
  crowd: Crowd?,
) {
  expect heap_after_forgetting(capacity, phases, crowd else 0)
    <= heap_after_forgetting(capacity, [], 0) + 4096
}

// README.md's bound, less the part of it that's left for the allocator's rounding.
fn most_heap(steps: Int, step_size: Int, episodes: Int, weighted_windows: Int? = none) -> Int {
  weights = if weighted_windows is some(windows) { 160 * windows + 2000 * episodes } else { 0 }
  (10 * (step_size + 16) * steps + 2000 * episodes + weights) * 85 / 100 + 8192
}

test "a ring whose producers join one at a time stays within the bound, at its peak too" {
  metered(() => rising_at_most(most_heap(1000, 1024, episodes: 12), () => {
    var ring = Ring<Large>.new(1000, Shape(32)), open = List<EpisodeId>()
    for _ in 0..12 {
      open.push(ring.open())
      for turn in 0..2000 { ring.append(open[turn % open.size], large) }
    }

    for turn in 0..30_000 { ring.append(open[turn % open.size], large) }
  }))
}

// Each in turn has 513 steps, which take room for 1,024, and then keeps just over a quarter of
// them.
test "a ring whose producers each keep the most room that they can stays within the bound" {
  (producers, burst, kept) = (30, 383, 130)
  capacity = burst + producers * kept
  metered(() => rising_at_most(most_heap(capacity, 1024, producers), () => {
    var ring = Ring<Large>.new(capacity, Shape(32))
    open = List.filled_by(producers, _ => ring.open())
    for busy in open {
      for _ in 0..burst { ring.append(busy, large) }
      for turn in 0..producers * kept { ring.append(open[turn / kept], large) }
    }

    // This shows that the bound isn't loose.
    expect heap_with(ring) > 7 * 1024 * capacity
  }))
}

test "a ring stays within the bound while its episodes dwindle and it gives their room back" {
  metered(() => {
    var ring = Ring<Int>.new(4105, Shape(1))
    ring.set_starting_weight(2)
    long = ring.open()
    add_finished_episodes(edit ring, 4105, 1)
    ring.set_starting_weight(1)
    for episodes in reverse 1..=4105 {
      most = most_heap(4105, 8, episodes + 1, weighted_windows: episodes)
      rising_at_most(most - heap_with(ring), () => ring.append(long, 0))
    }
  })
}

fn expect_bounded<Step: Owned + Copy>(
  step: Step,
  step_size: Int,
  made_at: Int,
  turns: [(Phase, AnyCapacity?)],
) {
  metered(() => {
    var ring = Ring<Step>.new(made_at, Shape(2, pad_before: 1)), producers = Producers()
    var was_weighted = false
    for (phase, capacity) in turns {
      ring.set_capacity(capacity else ring.capacity())
      was_weighted = was_weighted or phase.is_weighted
      for _ in 0..phase.hundreds_of_steps {
        producers.play(edit ring, step, Phase { ..phase, hundreds_of_steps: 1 })
        episodes = episode_sizes(ring, producers).size
        windows = if was_weighted { some(ring.window_count()) } else { none }
        expect heap_with(ring) <= most_heap(ring.size(), step_size, episodes, windows)
      }
    }
  })
}

test "any ring stays within the bound, however its producers come and go" (
  made_at: Capacity,
  turns: [(Phase, AnyCapacity?); 4],
) {
  expect_bounded(0, 8, made_at, turns)
  expect_bounded([0; 32], 256, made_at, turns)
}

fn heap_after_turnover(made_at: Int, weight: Int, is_duplicated: Bool) -> Int {
  metered(() => {
    var ring = Ring<Int>.new(made_at, Shape(1))
    ring.set_starting_weight(weight)
    add_finished_episodes(edit ring, 1000, 1)
    if is_duplicated { ring = ring.duplicate() }
    add_finished_episodes(edit ring, 1000, 1)
    ring.set_capacity(750)
    heap_with(ring)
  })
}

test "a duplicate that's cut is about as small as a new ring too" {
  weight = each(1, 2)
  expect_about_as_small(
    heap_after_turnover(1000, weight, is_duplicated: true),
    heap_after_turnover(750, weight, is_duplicated: false),
  )
}
