// Times a ring of a million steps, with long episodes and with short ones.

import episodes { Ring, Shape }
import random

const capacity = 1_000_000
const appends = 20_000_000
const fetches = 1_000_000
const producers = 16

fn time_episodes_of(episode_length: Int) {
  var ring = Ring<Int>.new(capacity, Shape(32, pad_before: 31, pad_after: 31))
  var open = List.filled_by(producers, _ => ring.open())
  start = Clock.monotonic()
  for tick in 1..=appends / producers {
    for edit episode in open {
      ring.append(episode, tick)
      if tick % episode_length == 0 {
        ring.finish(episode)
        episode = ring.open()
      }
    }
  }

  filled = Clock.monotonic()
  var rng = random.new(1), checksum = 0
  for _ in 0..fetches {
    window = ring.window(rng.below(ring.window_count())) else panic("the index is below the count")
    checksum += window.steps.sum() + window.mask.count(is_real => is_real)
  }

  fetch_ns = (Clock.monotonic() - filled).micros() * 1000 / fetches
  append_ns = (filled - start).micros() * 1000 / appends
  Console.print(
    "episodes of {episode_length}: append {append_ns} ns, window {fetch_ns} ns (sum {checksum})"
  )
}

fn main() {
  for episode_length in [100_000, 1000, 10, 1] { time_episodes_of(episode_length) }
}
