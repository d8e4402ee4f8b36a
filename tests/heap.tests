// Helpers that count a ring's heap exactly, by running it in a task that has a memory limit.

import episodes { EpisodeId, Ring }
import random
import runtime
import tasks

const heap_limit = 64 << 20

pub type Large = [F32; 256]

pub const large: Large = [1.0; 256]

// Runs `work` where `heap_used` can be read. The test fails if it goes over the limit.
pub fn metered<R: Copy + Owned, E: Copy>(work: concurrent fn() -> R fails E) -> R {
  tasks.isolated(limits: tasks.Limits { memory: heap_limit }, work)
}

// The bytes that this `metered` call holds now, which include a few kilobytes of its own.
pub fn heap_used() -> Int {
  heap_limit - (runtime.read(:memory_left) else panic("it's called inside `metered`"))
}

// Each step goes to one of `producers` at random, who finishes an episode at `episode_length`.
pub data Traffic { producers: Int, episode_length: Int = Int.max_value() }

// Two of these give the same steps to the same episodes, whatever their rings' capacities.
pub type Producers { open: List<EpisodeId> = [], rng: random.Rng }

pub fn Producers.new() -> Producers { Producers { rng: random.new(1) } }

pub fn Producers.produce<Step: Owned + Copy>(
  edit self,
  edit ring: Ring<Step>,
  step: Step,
  traffic: Traffic,
  count: Int,
) {
  while @open.size < traffic.producers { @open.push(ring.open()) }
  for _ in 0..count {
    edit episode = @open[@rng.below(traffic.producers)]
    ring.append(episode, step)
    if (ring.extent(episode)?.end else panic("it's open")) >= traffic.episode_length {
      ring.finish(episode)
      episode = ring.open()
    }
  }
}
