// A bounded store of interleaved episodes, which numbers their fixed-length windows.
//
// Producers append steps to their own open episodes, and the oldest step is evicted when the ring
// is full. A position counts steps from its episode's true beginning, so eviction never changes it.

pub module

part laws

import ./numbering { Numbering, finds_every_window, finds_in_order }
import ./shape as shapes { starts_in }
import ./store as stores { Store }

pub type Shape = shapes.Shape
pub type BadShape = shapes.BadShape
pub type Extent = shapes.Extent
pub type Status = shapes.Status
pub type EpisodeId = stores.EpisodeId
pub type NotOpen = stores.NotOpen

pub type Ring<Step: Owned> { pub readonly shape: Shape, store: Store<Step>, numbering: Numbering }
  claim every episode in @numbering.episodes { episode.number < @store.opened }
  // The numbering is never out of date.
  claim every episode: EpisodeId {
    @store.extent(episode) is none or @numbering.episodes.has(episode)
  }
  claim every at, episode in @numbering.episodes {
    @numbering.counts()[at] == count_windows(@store.extent(episode), @shape)
  }

// Names one window for good, whereas its index changes as steps come and go. The window covers the
// positions in `start..start + length`. Those in `first..end` are steps, and the rest are padding.
// Nothing ties a handle to one ring, so use it only with the ring that it came from.
pub type Handle {
  pub readonly episode: EpisodeId,
  pub readonly start: Int,
  pub readonly length: Size,
  pub readonly first: Size,
  pub readonly end: Size,
} where start <= first < end and end - length <= start

pub Handle is Equal

// The capacity is less than 1, or is so large that the number of windows might not fit in an Int.
pub data BadCapacity { capacity: Int, length: Int }

pub BadCapacity is Shown {
  fn text(self) -> Text {
    "capacity times window length must be from 1 to 2^63 - 1, but is {@capacity} times {@length}"
  }
}

// Makes a ring that holds at most `capacity` steps, of all episodes together.
pub fn Ring.new(capacity: Int, shape: Shape) -> Ring<Step> fails BadCapacity {
  claim succeeds == (1 <= capacity * shape.length <= Int.max_value())
  claim if succeeds {
    result.capacity() == capacity and result.shape == shape and result.size() == 0
  }

  check_capacity(capacity, shape)
  Ring { shape, store: Store.new(capacity), numbering: Numbering() }
}

pub fn Ring.capacity(self) -> Int { @store.capacity }

// The number of steps that are stored.
pub fn Ring.size(self) -> Size {
  claim result <= @capacity()

  @store.size()
}

// Says what's stored of an episode. Returns none once it's closed and has no steps left.
pub fn Ring.extent(self, episode: EpisodeId) -> Extent? { @store.extent(episode) }

// Reads one step without copying it. Returns none if it was evicted or never written.
pub fn Ring.step(self, episode: EpisodeId, position: Int) -> read Step? {
  @store.step(episode, position)
}

// Begins an episode. It stays open until it's finished or abandoned, even if all its steps are
// evicted.
pub fn Ring.open(edit self) -> EpisodeId {
  claim (old self).extent(result) is none
  claim @extent(result) == Extent { first: 0, end: 0, status: :open }

  episode = @store.open()
  @numbering.push(episode, 0)
  episode
}

// Adds a step to the end of an open episode. If the ring is full, its oldest step is evicted.
pub fn Ring.append(edit self, episode: EpisodeId, take step: Step) fails NotOpen {
  claim succeeds == ((old self).extent(episode)?.status == :open)
  claim if fails { identical(self, old self) }
  claim if succeeds and (old self).extent(episode) is some(before) {
    identical(@step(episode, before.end), some(old step))
  }

  victim = @store.append(episode, step)
  @numbering.set(episode, count_windows(@store.extent(episode), @shape))
  if victim is some(other) and other != episode {
    @numbering.set(other, count_windows(@store.extent(other), @shape))
  }
}

// Closes an episode that has reached its true end, which may then be padded.
pub fn Ring.finish(edit self, episode: EpisodeId) fails NotOpen {
  claim if succeeds and @extent(episode) is some(extent) { extent.status is :finished }

  @close(episode, :finished)
}

// Closes an episode that stopped short of its true end, as when its producer fails. It keeps the
// windows that it has, and its end is never padded.
pub fn Ring.abandon(edit self, episode: EpisodeId) fails NotOpen {
  claim if succeeds and @extent(episode) is some(extent) { extent.status is :abandoned }

  @close(episode, :abandoned)
}

fn Ring.close(edit self, episode: EpisodeId, status: Status) fails NotOpen {
  require status is not :open
  claim succeeds == ((old self).extent(episode)?.status == :open)
  claim if fails { identical(self, old self) }

  @store.close(episode, status)
  @numbering.set(episode, count_windows(@store.extent(episode), @shape))
}

pub fn Ring.window_count(self) -> Int { @numbering.total() }

// Returns the handle of the window at `index`, or none if that's outside `0..window_count()`.
// Windows are numbered in the order that their episodes were opened, and then by their starts.
pub fn Ring.locate(self, index: Int) -> Handle? {
  claim (result is not none) == (0 <= index < @window_count())
  claim if result is some(handle) {
    @extent(handle.episode) is some(extent)
      and @shape.allows(extent, handle.start)
      and handle.length == @shape.length
      and handle.first == max(handle.start, 0)
      and handle.end == min(handle.start + handle.length, extent.end)
  }

  if not 0 <= index < @window_count() { return none }
  (episode, offset) = @numbering.find(index)
  extent = @extent(episode) else panic("an episode that has windows is stored")
  start = starts_in(extent, @shape).first + offset * @shape.stride
  length = @shape.length
  Handle { episode, start, length, first: max(start, 0), end: min(start + length, extent.end) }
}

fn count_windows(extent: Extent?, shape: Shape) -> Int {
  if extent is some(stored) { starts_in(stored, shape).count } else { 0 }
}

// Each window holds a step, and a step is in at most `length` windows, so this product bounds their
// number.
fn check_capacity(capacity: Int, shape: Shape) fails BadCapacity {
  if capacity < 1 or capacity.checked_mul(shape.length) is none {
    fail BadCapacity { capacity, length: shape.length }
  }
}
