// A ring's memory follows what it holds now. A cut is a call that lowers its capacity.

import episodes { EpisodeId, Ring, Shape }
import ./heap { Large, heap_after, heap_with, large, metered, most_heap_in_rounds, rising_at_most }
import ./producers { Phase, Rig, Traffic }
import ./rings { add_episode_of_length, add_finished_episodes }

// With this shape, each step makes one window.
fn window_per_step() -> Shape { Shape(2, pad_before: 1) }

fn cut_open_episodes(
  edit rig: Rig<Large>,
  traffic: Traffic,
  capacity: Int,
  at_a_time: Int,
  later_steps: Int,
) {
  rig.produce(traffic, 16_000)
  while rig.ring.capacity() > capacity {
    wanted = max(rig.ring.capacity() - at_a_time, capacity)
    excess = rig.ring.size() - wanted
    expect rig.ring.set_capacity(wanted) == excess
  }

  rig.produce(traffic, later_steps)
}

test "a ring of open episodes that's cut takes about as much as one made at that capacity" {
  traffic = Traffic { producers: each(1, 16) }
  (capacity, at_a_time, later_steps) = (each(3600, 2080), each(8000, 25), each(0, 24_000))
  cut = heap_after(large, 8000, Shape(32), (edit rig) => {
    cut_open_episodes(edit rig, traffic, capacity, at_a_time, later_steps)
  })

  made = heap_after(large, capacity, Shape(32), (edit rig) => {
    cut_open_episodes(edit rig, traffic, capacity, at_a_time, later_steps)
  })

  expect cut <= made * 5 / 4
}

type Capacity = Int where 400 <= it <= 3000
type Percent = Int where 25 <= it <= 99
type PhaseIndex = Int where 0 <= it < 3
type Calls = Int where 1 <= it <= 30

// Evicts `percent` of a full ring's steps, by this many calls in a row.
data Cut { capacity: Capacity, percent: Percent, calls: Calls }

fn Cut.capacity_after(self, calls: Int) -> Int {
  @capacity - (@capacity * @percent * calls).ceil_div(100 * @calls)
}

fn Cut.last_capacity(self) -> Int { @capacity_after(@calls) }

fn make_cut<Step: Owned + Copy>(edit rig: Rig<Step>, cut: Cut) {
  for call in 1..=cut.calls { rig.cut_to(cut.capacity_after(call)) }
}

fn expect_about_as_small(cut: Int, made: Int) { expect cut <= made * 5 / 4 + 4096 }

// Gives one history to a ring that it cuts `from` one capacity `to` another, and to a ring that was
// made at the smaller.
fn expect_as_small_as_new<Step: Owned + Copy, E: Copy>(
  step: Step,
  shape: Shape,
  from: Int,
  to: Int,
  history: concurrent fn(edit Rig<Step>) fails E,
) {
  expect_about_as_small(
    heap_after(step, from, shape, history),
    heap_after(step, to, shape, history),
  )
}

fn expect_small_after_phases<Step: Owned + Copy>(
  step: Step,
  phases: [Phase],
  cut: Cut,
  duplicated_before: PhaseIndex?,
) {
  expect_as_small_as_new(step, window_per_step(), cut.capacity, cut.last_capacity(), (edit rig) => {
    rig.produce(Traffic { producers: 1 }, cut.capacity)
    for at, phase in phases {
      if rig.ring.capacity() == cut.capacity and duplicated_before == at { rig.duplicate() }
      rig.play(phase)
    }

    make_cut(edit rig, cut)
  })
}

test "whatever a ring has been through, cutting a quarter leaves it about as small as a new one" (
  phases: [Phase; 3],
  cut: Cut,
  duplicated_before: PhaseIndex?,
) {
  expect_small_after_phases(0, phases, cut, duplicated_before)
  expect_small_after_phases([0; 32], phases, cut, duplicated_before)
}

// The first round begins with the cut.
fn go_on_after_cut(edit rig: Rig<[Int; 8]>, round: Int, phase: Phase, cut: Cut) {
  if round == 0 {
    rig.play(phase)
    rig.produce(phase.traffic(), cut.capacity)
    make_cut(edit rig, cut)
  }

  rig.produce(phase.traffic(), cut.capacity / 20)
}

test "producers that go on as before don't bring a cut ring's size back" (phase: Phase, cut: Cut) {
  expect_about_as_small(
    most_heap_in_rounds(
      [0; 8],
      cut.capacity,
      window_per_step(),
      100,
      (edit rig, round) => go_on_after_cut(edit rig, round, phase, cut),
    ),
    most_heap_in_rounds(
      [0; 8],
      cut.last_capacity(),
      window_per_step(),
      100,
      (edit rig, round) => go_on_after_cut(edit rig, round, phase, cut),
    ),
  )
}

test "producers that go on between small cuts don't bring the size back" {
  traffic = Traffic { producers: each(1, 2, 4) }
  capacity = 100 * each(34..=42)
  expect_as_small_as_new([0; 8], Shape(2), 8000, capacity, (edit rig) => {
    rig.produce(traffic, 8000)
    for wanted in reverse capacity..8000 by 5 {
      rig.cut_to(wanted)
      rig.produce(traffic, 16)
    }
  })
}

test "a duplicate that's cut is about as small as a new ring too" {
  weight = each(1, 2)
  expect_as_small_as_new(0, Shape(1), 1000, 750, (edit rig) => {
    rig.ring.set_starting_weight(weight)
    add_finished_episodes(edit rig.ring, 1000, 1)
    if rig.ring.capacity() == 1000 { rig.duplicate() }
    add_finished_episodes(edit rig.ring, 1000, 1)
    rig.cut_to(750)
  })
}

// Lowers the capacity to each of these in turn.
fn expect_under_a_tenth_left(edit ring: Ring<Int>, capacities: [Int]) {
  full = heap_with(ring)
  for capacity in capacities { ring.set_capacity(capacity) }
  expect heap_with(ring) < full / 10
}

test "a million weighted steps that are cut to a thousand give their memory back" {
  metered(() => {
    var ring = Ring<Int>.new(1_000_000, Shape(32))
    ring.set_starting_weight(2)
    add_episode_of_length(edit ring, 1_000_000)
    expect_under_a_tenth_left(edit ring, [1000])
  })
}

test "weighted episodes of one step that are cut to a hundredth give their memory back" {
  metered(() => {
    var ring = Ring<Int>.new(10_000, Shape(1))
    ring.set_starting_weight(2)
    add_finished_episodes(edit ring, 10_000, 1)
    expect_under_a_tenth_left(edit ring, [100])
  })
}

test "an episode that's cut a step at a time gives its memory back" {
  capacities = List.filled_by(9900, done => 9999 - done)
  metered(() => {
    var ring = Ring<Int>.new(10_000, Shape(1))
    add_episode_of_length(edit ring, 10_000)
    expect_under_a_tenth_left(edit ring, capacities)
  })
}

test "cutting a tenth of many weighted episodes raises the memory by a tenth at most" {
  metered(() => {
    var ring = Ring<Int>.new(100_000, Shape(32))
    ring.set_starting_weight(2)
    add_finished_episodes(edit ring, 100, 1000)
    rising_at_most(heap_with(ring) / 10, () => expect ring.set_capacity(90_000) == 10_000)
    expect ring.window_count() == 87_210 and ring.total_weight() == 174_420
  })
}

// How many steps each of the ring's first `opened` episodes has, if it isn't forgotten.
fn episode_sizes<Step: Owned>(ring: Ring<Step>, opened: Int) -> List<Int> {
  var sizes = List<Int>()
  for number in 0..opened {
    if ring.find_episode(number) is some(episode) and ring.extent(episode) is some(extent) {
      sizes.push(extent.end - extent.first)
    }
  }

  sizes
}

// What README.md says that a change to this capacity may need. Each step here has one window.
fn need_of_cut<Step: Owned + Copy>(rig: Rig<Step>, capacity: Int, step_size: Int) -> Int {
  var twin = rig.ring.duplicate()
  twin.set_capacity(capacity)
  sizes = episode_sizes(twin, rig.opened())
  (sizes.max() else 0) * (step_size + 48) + 16 * twin.size() + 300 * sizes.size + 1024
}

type AnyCapacity = Int where 1 <= it <= 4000

fn expect_frugal_cuts<Step: Owned + Copy>(
  step: Step,
  step_size: Int,
  made_at: Int,
  turns: [(Phase, AnyCapacity)],
) {
  metered(() => {
    var rig = Rig<Step>.new(step, made_at, window_per_step())
    for (phase, capacity) in turns {
      rig.play(phase)
      need = need_of_cut(rig, capacity, step_size)
      rising_at_most(need, () => _ = rig.ring.set_capacity(capacity))
    }
  })
}

test "a new capacity copies only what stays of one episode at a time" (
  made_at: Capacity,
  turns: [(Phase, AnyCapacity); 3],
) {
  expect_frugal_cuts(0, 8, made_at, turns)
  expect_frugal_cuts([0; 32], 256, made_at, turns)
}

test "a deep cut copies none of the steps or episodes that it goes on to evict" {
  phase = Phase {
    producers: 1,
    length_scale: each(0, 12),
    hundreds_of_steps: 40,
    is_weighted: each(false, true),
  }

  expect_frugal_cuts([0; 32], 256, 4000, [(phase, 10)])
}

fn replace_short_episodes(edit rig: Rig<Int>, count: Int) {
  add_finished_episodes(edit rig.ring, count, 1)
  add_finished_episodes(edit rig.ring, 60, 1000)
  expect rig.ring.window_count() == 20_000
}

test "a ring gives back the room of many short episodes once long ones have replaced them" {
  replaced = heap_after(0, 20_000, Shape(1), (edit rig) => replace_short_episodes(edit rig, 20_000))
  only_long = heap_after(0, 20_000, Shape(1), (edit rig) => replace_short_episodes(edit rig, 0))
  expect replaced <= only_long * 3 / 2
}

type Crowd = Int where 0 <= it <= 3000

// One long episode replaces these phases' steps, and then a crowd of episodes are opened together
// and abandoned. With no crowd, nothing is opened after the phases.
fn forget(edit rig: Rig<Int>, phases: [Phase], crowd: Int) {
  long = rig.ring.open()
  for phase in phases { rig.play(phase) }
  rig.finish_all()
  rig.ring.set_starting_weight(1)
  for step in 0..rig.ring.capacity() { rig.ring.append(long, step) }
  empty = List.filled_by(crowd, _ => rig.ring.open())
  for episode in take empty { rig.ring.abandon(episode) }
  rig.ring.append(long, 0)
}

test "however its episodes came to be forgotten, a ring keeps no room for them" (
  capacity: Capacity,
  phases: [Phase; 3],
  crowd: Crowd?,
) {
  busy =
    heap_after(0, capacity, window_per_step(), (edit rig) => forget(edit rig, phases, crowd else 0))
  quiet = heap_after(0, capacity, window_per_step(), (edit rig) => forget(edit rig, [], 0))
  expect busy <= quiet + 4096
}

// README.md's bound, less the part of it that's left for the allocator's rounding.
fn heap_bound(steps: Int, step_size: Int, episodes: Int, weighted_windows: Int? = none) -> Int {
  weights = if weighted_windows is some(windows) { 160 * windows + 2000 * episodes } else { 0 }
  (10 * (step_size + 16) * steps + 2000 * episodes + weights) * 85 / 100 + 8192
}

test "a ring whose producers join one at a time stays within the bound, at its peak too" {
  metered(() => rising_at_most(heap_bound(1000, 1024, episodes: 12), () => {
    var ring = Ring<Large>.new(1000, Shape(32)), open = List<EpisodeId>()
    for _ in 0..12 {
      open.push(ring.open())
      for turn in 0..2000 { ring.append(open[turn % open.size], large) }
    }

    for turn in 0..30_000 { ring.append(open[turn % open.size], large) }
  }))
}

// Each in turn has 513 steps, which take room for 1,024, and then keeps just over a quarter of
// them.
test "a ring whose producers each keep the most room that they can stays within the bound" {
  (producers, burst, kept) = (30, 383, 130)
  capacity = burst + producers * kept
  metered(() => rising_at_most(heap_bound(capacity, 1024, producers), () => {
    var ring = Ring<Large>.new(capacity, Shape(32))
    open = List.filled_by(producers, _ => ring.open())
    for busy in open {
      for _ in 0..burst { ring.append(busy, large) }
      for turn in 0..producers * kept { ring.append(open[turn / kept], large) }
    }

    // This shows that the bound isn't loose.
    expect heap_with(ring) > 7 * 1024 * capacity
  }))
}

test "a ring stays within the bound while its episodes dwindle and it gives their room back" {
  metered(() => {
    var ring = Ring<Int>.new(4105, Shape(1))
    ring.set_starting_weight(2)
    long = ring.open()
    add_finished_episodes(edit ring, 4105, 1)
    ring.set_starting_weight(1)
    for episodes in reverse 1..=4105 {
      most = heap_bound(4105, 8, episodes + 1, weighted_windows: episodes)
      rising_at_most(most - heap_with(ring), () => ring.append(long, 0))
    }
  })
}

fn expect_bounded<Step: Owned + Copy>(
  step: Step,
  step_size: Int,
  made_at: Int,
  turns: [(Phase, AnyCapacity?)],
) {
  metered(() => {
    var rig = Rig<Step>.new(step, made_at, window_per_step())
    var was_weighted = false
    for (phase, capacity) in turns {
      rig.ring.set_capacity(capacity else rig.ring.capacity())
      was_weighted = was_weighted or phase.is_weighted
      for _ in 0..phase.hundreds_of_steps {
        rig.play(Phase { ..phase, hundreds_of_steps: 1 })
        episodes = episode_sizes(rig.ring, rig.opened()).size
        windows = if was_weighted { some(rig.ring.window_count()) } else { none }
        expect heap_with(rig.ring) <= heap_bound(rig.ring.size(), step_size, episodes, windows)
      }
    }
  })
}

test "any ring stays within the bound, however its producers come and go" (
  made_at: Capacity,
  turns: [(Phase, AnyCapacity?); 4],
) {
  expect_bounded(0, 8, made_at, turns)
  expect_bounded([0; 32], 256, made_at, turns)
}
