// Helpers that play a ring's producers, in patterns that a test can choose or generate.

import episodes { EpisodeId, Ring }
import random

// Each step goes to one of `producers` at random, who finishes an episode at `episode_length`.
pub data Traffic { producers: Int, episode_length: Int = Int.max_value() }

// Two of these give the same steps to the same episodes, whatever their rings' capacities.
pub type Producers { open: List<EpisodeId> = [], rng: random.Rng }

pub fn Producers.new() -> Producers { Producers { rng: random.new(1) } }

// How many episodes they've opened.
pub fn Producers.opened(self) -> Int { @open.map(episode => episode.number + 1).max() else 0 }

pub fn Producers.produce<Step: Owned + Copy>(
  edit self,
  edit ring: Ring<Step>,
  step: Step,
  traffic: Traffic,
  count: Int,
) {
  while @open.size < traffic.producers { @open.push(ring.open()) }
  for _ in 0..count {
    edit episode = @open[@rng.below(traffic.producers)]
    ring.append(episode, step)
    if (ring.extent(episode)?.end else panic("it's open")) >= traffic.episode_length {
      ring.finish(episode)
      episode = ring.open()
    }
  }
}

// Goes on with a duplicate in place of the ring.
pub fn Producers.duplicate<Step: Owned + Copy>(edit self, edit ring: Ring<Step>) {
  ring = ring.duplicate()
  for edit episode in @open {
    episode = ring.find_episode(episode.number) else panic("it's open")
  }
}

pub fn Producers.finish<Step: Owned>(edit self, edit ring: Ring<Step>) {
  for episode in @open.take() { ring.finish(episode) }
}

type Few = Int where 1 <= it <= 40
type Scale = Int where 0 <= it <= 12

// A drawn stretch of a ring's life. Its episodes have from one step to far more than a ring holds.
pub data Phase { producers: Few, length_scale: Scale, hundreds_of_steps: Few, is_weighted: Bool }

pub fn Phase.traffic(self) -> Traffic {
  Traffic { producers: @producers, episode_length: 3.pow(@length_scale) }
}

pub fn Producers.play<Step: Owned + Copy>(
  edit self,
  edit ring: Ring<Step>,
  step: Step,
  phase: Phase,
) {
  ring.set_starting_weight(if phase.is_weighted { 2 } else { 1 })
  @produce(edit ring, step, phase.traffic(), 100 * phase.hundreds_of_steps)
}
