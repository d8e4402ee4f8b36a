// Helpers that count a ring's heap exactly, by running it in a task that has a memory limit.

import episodes { EpisodeId, Ring }
import random
import runtime
import tasks

const heap_limit = 64 << 20

pub type Large = [F32; 256]

pub const large: Large = [1.0; 256]

// Runs `work` where `heap_with` can be called. The test fails if it goes over the limit.
pub fn metered<R: Copy + Owned, E: Copy>(work: concurrent fn() -> R fails E) -> R {
  tasks.isolated(limits: tasks.Limits { memory: heap_limit }, work)
}

fn heap_left() -> Int {
  runtime.read(:memory_left) else panic("it's called inside `metered`")
}

// The bytes that this `metered` call holds now, which include a few kilobytes of its own. It takes
// the ring because that would otherwise be freed after its last use.
pub fn heap_with<Step: Owned>(ring: Ring<Step>) -> Int {
  used = heap_limit - heap_left()
  expect used >= 8 * ring.size()
  used
}

// Each step goes to one of `producers` at random, who finishes an episode at `episode_length`.
pub data Traffic { producers: Int, episode_length: Int = Int.max_value() }

// Two of these give the same steps to the same episodes, whatever their rings' capacities.
pub type Producers { open: List<EpisodeId> = [], rng: random.Rng }

pub fn Producers.new() -> Producers { Producers { rng: random.new(1) } }

// How many episodes they've opened.
pub fn Producers.opened(self) -> Int { @open.map(episode => episode.number + 1).max() else 0 }

pub fn Producers.produce<Step: Owned + Copy>(
  edit self,
  edit ring: Ring<Step>,
  step: Step,
  traffic: Traffic,
  count: Int,
) {
  while @open.size < traffic.producers { @open.push(ring.open()) }
  for _ in 0..count {
    edit episode = @open[@rng.below(traffic.producers)]
    ring.append(episode, step)
    if (ring.extent(episode)?.end else panic("it's open")) >= traffic.episode_length {
      ring.finish(episode)
      episode = ring.open()
    }
  }
}

// Goes on with a duplicate in place of the ring.
pub fn Producers.duplicate<Step: Owned + Copy>(edit self, edit ring: Ring<Step>) {
  ring = ring.duplicate()
  for edit episode in @open {
    episode = ring.find_episode(episode.number) else panic("it's open")
  }
}

pub fn Producers.finish<Step: Owned>(edit self, edit ring: Ring<Step>) {
  for episode in @open.take() { ring.finish(episode) }
}

type Few = Int where 1 <= it <= 40
type Scale = Int where 0 <= it <= 12

// A drawn stretch of a ring's life. Its episodes have from one step to far more than a ring holds.
pub data Phase { producers: Few, length_scale: Scale, hundreds_of_steps: Few, is_weighted: Bool }

pub fn Phase.traffic(self) -> Traffic {
  Traffic { producers: @producers, episode_length: 3.pow(@length_scale) }
}

pub fn Producers.play<Step: Owned + Copy>(
  edit self,
  edit ring: Ring<Step>,
  step: Step,
  phase: Phase,
) {
  ring.set_starting_weight(if phase.is_weighted { 2 } else { 1 })
  @produce(edit ring, step, phase.traffic(), 100 * phase.hundreds_of_steps)
}

// Runs `work` inside `metered`, and fails the test if the heap ever rises by more than `bytes`.
pub fn rising_at_most<E>(bytes: Int, work: fn() fails E) fails E {
  var ballast = List<u8>()
  ballast.reserve_exact(heap_left() - bytes)
  work()
  expect ballast.is_empty()  // This use keeps the ballast until now.
}
