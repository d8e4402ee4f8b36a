// Times changes to the capacity of a full ring of a million steps.

import episodes { Ring, Shape }

const capacity = 1_000_000

fn full_ring(episode_length: Int, shape: Shape, starting_weight: Int) -> Ring<Int> {
  var ring = Ring<Int>.new(capacity, shape)
  ring.set_starting_weight(starting_weight)
  for _ in 0..capacity / episode_length {
    episode = ring.open()
    for step in 0..episode_length { ring.append(episode, step) }
    ring.finish(episode)
  }

  ring
}

fn time_changes(episode_length: Int, shape: Shape, starting_weight: Int) {
  Console.print("episodes of {episode_length}, weighing {starting_weight}")
  for wanted in [1000, 2 * capacity] {
    var ring = full_ring(episode_length, shape, starting_weight)
    start = Clock.monotonic()
    evicted = ring.set_capacity(wanted)
    Console.print("  to {wanted}: {(Clock.monotonic() - start).ms()} ms")

    first = ring.locate_point(0) else panic("the point is below the total")
    layout = "{ring.window_count()} windows weigh {ring.total_weight()}, from {first.start}"
    Console.print("    {evicted} evicted, and {layout}")
  }
}

fn main() {
  for starting_weight in [2, 1] {
    time_changes(capacity, Shape(32), starting_weight)
    for length in [1000, 10, 1] {
      time_changes(length, Shape(32, pad_before: 31), starting_weight)
    }
  }
}
