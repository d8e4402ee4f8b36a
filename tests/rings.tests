// Helpers that fill a ring and read it back, through its public calls.

import episodes { EpisodeId, Fill, Handle, Ring }

pub fn append_all<Step: Owned + Copy>(edit ring: Ring<Step>, episode: EpisodeId, steps: [Step]) {
  for step in steps { ring.append(episode, step) }
}

// Adds an episode that has these steps, and leaves it open.
pub fn add_episode(edit ring: Ring<Int>, steps: [Int]) -> ignorable EpisodeId {
  episode = ring.open()
  append_all(edit ring, episode, steps)
  episode
}

// Adds an episode whose steps are `0..length`, and leaves it open. It makes no list of them, which
// would count toward a test's work and memory.
pub fn add_episode_of_length(edit ring: Ring<Int>, length: Int) -> ignorable EpisodeId {
  episode = ring.open()
  for step in 0..length { ring.append(episode, step) }
  episode
}

pub fn add_finished_episodes(edit ring: Ring<Int>, count: Int, length: Int) {
  for _ in 0..count { ring.finish(add_episode_of_length(edit ring, length)) }
}

pub fn handle_at(ring: Ring<Int>, index: Int) -> Handle {
  ring.locate(index) else panic("the index is in range")
}

// This and the rest give a list that has an item for each window, by index.
pub fn handles(ring: Ring<Int>) -> List<Handle> {
  List.filled_by(ring.window_count(), index => handle_at(ring, index))
}

// Each window's episode and start.
pub fn places(ring: Ring<Int>) -> List<(EpisodeId, Int)> {
  handles(ring).map(handle => (handle.episode, handle.start))
}

pub fn windows(ring: Ring<Int>, fill: Fill<Int> = :edge) -> List<List<Int>> {
  handles(ring).map(handle => ring.fetch(handle, fill)?.steps else panic("it's valid"))
}

pub fn weights(ring: Ring<Int>) -> List<Int> {
  handles(ring).map(handle => ring.weight(handle) else panic("a valid window has a weight"))
}
