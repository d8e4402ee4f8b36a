// Several tasks share one ring, as README.md describes.

import episodes { BadCapacity, BadWeight, Handle, NotOpen, Ring, Shape, WeightTooLarge }
import tasks

data Reading { episode: Int, position: Int }

shared port Replay = Ring<Reading> {
  open,
  append,
  finish,
  window_count,
  window,
  is_evicted,
  fetch,
  draw_batch,
  weight,
  set_weight,
  total_weight,
  size,
  capacity,
  set_capacity,
}

const episode_length = 7

fn produce(pause: Duration) {
  for _ in 0..3 {
    episode = Replay.open()
    for position in 0..episode_length {
      Replay.append(episode, Reading { episode: episode.number, position })
      _ = tasks.sleep(pause)
    }

    Replay.finish(episode)
    expect Replay.append(episode, Reading { episode: -1, position: -1 }) fails NotOpen { .. }
    expect Replay.finish(episode) fails NotOpen { .. }
  }
}

// Fetches every window, lets the producers run, and then looks at what became of each.
fn learn() {
  var kept = 0, evicted = 0
  for round in 0..20 {
    windows = List.filled_by(
      Replay.window_count(),
      index => Replay.window(index, :edge) else panic("no other task has run"),
    )

    // A learner sometimes refills the ring itself, so it sees evictions even if the producers
    // stall.
    if round % 10 == 0 { produce(1ms) } else { _ = tasks.sleep(3ms) }
    for window in windows {
      handle = window.handle
      for slot, step in window.steps {
        position = handle.start + slot
        expect step.episode == handle.episode.number
        expect window.mask[slot] == (0 <= position < episode_length)
        expect step.position == position.clamp(0, episode_length - 1)
      }

      if Replay.is_evicted(handle) {
        evicted += 1
      } else {
        kept += 1
        expect Replay.fetch(handle, :edge) == window
      }
    }
  }

  expect kept > 0 and evicted > 0
}

test "a learner reads sound windows while three producers write"
    with Replay = Ring<Reading>.new(12, Shape(3, pad_before: 2, pad_after: 2)) {
  simulate(() => {
    _ = tasks.all(() => produce(1ms), () => produce(2ms), () => produce(3ms), learn)
  })
}

// No two windows are given the same weight, so one that passed to another window would show.
fn learned_weight(handle: Handle) -> Int { 100 * handle.episode.number + handle.start + 10 }

// Draws a batch, lets the other tasks run, and then sets the weights, some of them too late.
fn learn_by_weight(first_seed: Int) {
  var on_time = 0, late = 0
  for seed in first_seed..first_seed + 25 {
    batch = Replay.draw_batch(8, seed, :edge)

    // A learner sometimes refills the ring itself, so it's late even if the producers have ended.
    // And it sometimes doesn't wait, so it's on time however fast the others evict.
    if seed % 10 == 0 { produce(1ms) } else if seed % 5 != 1 { _ = tasks.sleep(3ms) }
    for draw in batch.draws {
      handle = draw.window.handle
      expect draw.weight == 1 or draw.weight == learned_weight(handle)
      expect Replay.set_weight(handle, -1) fails BadWeight { weight: -1, .. }
      was_set = Replay.set_weight(handle, learned_weight(handle))
      expect was_set == not Replay.is_evicted(handle)
      expect Replay.weight(handle) == if was_set { some(learned_weight(handle)) } else { none }
      if was_set { on_time += 1 } else { late += 1 }
    }

    var total = 0
    for index in 0..Replay.window_count() {
      window = Replay.window(index, :edge) else panic("no other task has run")
      total += Replay.weight(window.handle) else panic("a valid window has a weight")
    }

    expect Replay.total_weight() == total
  }

  expect on_time > 0 and late > 0
}

test "two learners draw batches and set weights while three producers write"
    with Replay = Ring<Reading>.new(12, Shape(3, pad_before: 2, pad_after: 2)) {
  simulate(() => {
    _ = tasks.all(
      () => tasks.all(() => produce(1ms), () => produce(2ms), () => produce(3ms)),
      () => learn_by_weight(0),
      () => learn_by_weight(100),
    )
  })
}

// Shrinks and grows the ring in turn, and returns how many steps that evicted. It writes steps too,
// so there are some to evict even if the producers are late.
fn resize(capacities: [Int]) -> Int {
  var evicted = 0
  for capacity in capacities {
    produce(300us)
    size = Replay.size()
    expect size <= Replay.capacity()
    expect Replay.set_capacity(0) fails BadCapacity { .. }
    if Replay.total_weight() > Replay.window_count() {
      expect Replay.set_capacity(Int.max_value() / 3) fails WeightTooLarge { limit: 1, .. }
    }

    expect Replay.set_capacity(capacity) == max(size - capacity, 0)
    expect Replay.size() == min(size, capacity) and Replay.capacity() == capacity
    evicted += size - Replay.size()
  }

  evicted
}

fn resize_in_two_tasks() {
  (first, second) = tasks.all(() => resize([8, 16, 3, 12]), () => resize([14, 6, 20, 2, 12]))
  expect first + second > 0
}

test "two tasks change the capacity while two learners draw and three producers write"
    with Replay = Ring<Reading>.new(12, Shape(3, pad_before: 2, pad_after: 2)) {
  simulate(() => {
    _ = tasks.all(
      () => tasks.all(() => produce(1ms), () => produce(2ms), () => produce(3ms)),
      () => tasks.all(() => learn_by_weight(0), () => learn_by_weight(100)),
      resize_in_two_tasks,
    )
  })
}
