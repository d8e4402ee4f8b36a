// A ring with producers of its own, which write in patterns that a test can choose or generate.

import episodes { EpisodeId, Ring, Shape }
import random

// Each step goes to one of `producers` at random, who finishes an episode at `episode_length`.
pub data Traffic { producers: Int, episode_length: Int = Int.max_value() }

type Few = Int where 1 <= it <= 40
type Scale = Int where 0 <= it <= 12

// A drawn stretch of a ring's life. Its episodes have from one step to far more than a ring holds.
pub data Phase { producers: Few, length_scale: Scale, hundreds_of_steps: Few, is_weighted: Bool }

pub fn Phase.traffic(self) -> Traffic {
  Traffic { producers: @producers, episode_length: 3.pow(@length_scale) }
}

// Every step is a copy of `step`. Two rigs that are given the same calls give the same steps to the
// same episodes, whatever their rings' capacities.
pub type Rig<Step: Owned + Copy> {
  pub ring: Ring<Step>,
  step: Step,
  open: List<EpisodeId>,
  rng: random.Rng,
}

pub fn Rig.new(take step: Step, capacity: Int, shape: Shape) -> Rig<Step> {
  Rig { ring: Ring<Step>.new(capacity, shape), step, open: [], rng: random.new(1) }
}

pub fn Rig.produce(edit self, traffic: Traffic, count: Int) {
  while @open.size < traffic.producers { @open.push(@ring.open()) }
  for _ in 0..count {
    edit episode = @open[@rng.below(traffic.producers)]
    @ring.append(episode, @step)
    if (@ring.extent(episode)?.end else panic("it's open")) >= traffic.episode_length {
      @ring.finish(episode)
      episode = @ring.open()
    }
  }
}

pub fn Rig.play(edit self, phase: Phase) {
  @ring.set_starting_weight(if phase.is_weighted { 2 } else { 1 })
  @produce(phase.traffic(), 100 * phase.hundreds_of_steps)
}

pub fn Rig.finish_all(edit self) {
  for episode in @open.take() { @ring.finish(episode) }
}

// This leaves a ring that's already that small as it is.
pub fn Rig.cut_to(edit self, capacity: Int) { @ring.set_capacity(min(capacity, @ring.capacity())) }

// Goes on with a duplicate in place of the ring.
pub fn Rig.duplicate(edit self) {
  @ring = @ring.duplicate()
  for edit episode in @open {
    episode = @ring.find_episode(episode.number) else panic("it's open")
  }
}

// How many episodes the producers have opened.
pub fn Rig.opened(self) -> Int { @open.map(episode => episode.number + 1).max() else 0 }
