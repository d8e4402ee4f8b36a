// Keeps the newest steps of interleaved episodes. It knows nothing about windows.

part ids, stored_episode, specs/store

import clock
import ./room { LeanMap, LeanQueue, Regrowth }
import ./shape { Extent, Status }

// Inside a store an episode goes by its number, so that the tag takes no room for each step.
pub type Store<Step: Owned> {
  pub readonly tag: Int,
  pub readonly capacity: Int,
  pub readonly opened: Size,
  pub readonly episodes: LeanMap<Episode<Step>>,
  pub readonly arrivals: LeanQueue<Size>,  // The episode of each stored step, oldest first.
} where capacity >= 1
  claim @arrivals.size() <= @capacity
  claim every number, _ in @episodes.entries { number < @opened }
  claim every number: Size {
    @arrivals.items().count_of(number) == stored_steps(@episodes, number).size
  }
  claim every _, episode in @episodes.entries {
    episode.status is :open or episode.steps.size() > 0
  }
  claim every pub method { @follows(old self) }
  claim every pub method { @keeps_endings(old self) }

pub fn Store.new(capacity: Int) -> Store<Step> uses Random {
  require capacity >= 1
  claim result.capacity == capacity and result.size() == 0
  claim every id: EpisodeId { result.extent(id) is none }

  Store { tag: new_tag(), capacity, opened: 0, episodes: LeanMap(), arrivals: LeanQueue() }
}

pub fn Store.duplicate<Step: Owned + Copy>(self) -> Store<Step> uses Random {
  Store { ..self, tag: new_tag(), episodes: @episodes.duplicate() }
}

pub fn Store.id(self, number: Size) -> EpisodeId { EpisodeId { tag: @tag, number } }

pub fn Store.owns(self, id: EpisodeId) -> Bool { id.tag == @tag }

pub fn Store.size(self) -> Size {
  claim result <= @capacity

  @arrivals.size()
}

pub fn Store.episode(self, id: EpisodeId) -> read Episode<Step>? {
  if not @owns(id) { return none }
  try @episodes.get(id.number)
}

// Returns none once the episode is closed and has no steps left.
pub fn Store.extent(self, id: EpisodeId) -> Extent? { @episode(id)?.extent() }

pub fn Store.step(self, id: EpisodeId, position: Int) -> read Step? {
  claim (result is not none)
    == (@extent(id) is some(extent) and extent.first <= position < extent.end)

  episode = try @episode(id)
  if not episode.evicted <= position < episode.evicted + episode.steps.size() { return none }
  episode.steps.at(position - episode.evicted)
}

pub fn Store.is_open(self, id: EpisodeId) -> Bool { @episode(id)?.status == :open }

pub fn Store.open(edit self) -> EpisodeId {
  claim result.number == old @opened and @opened == old @opened + 1
  claim @extent(result) == Extent { first: 0, end: 0, status: :open }
  claim every other: EpisodeId {
    other == result or @extent(other) == (old self).extent(other)
  }

  claim @has_same_steps(old self)

  if @opened == 1 << 56 { out_of_numbers() }
  id = @id(@opened)
  @opened += 1
  @episodes.entries[id.number] = Episode {}
  id
}

// Returns the episode that lost a step to make room, if any did.
pub fn Store.append(edit self, id: EpisodeId, take step: Step) -> EpisodeId? fails NotOpen {
  claim succeeds == (old self).is_open(id)
  claim if fails { identical(self, old self) }
  claim if succeeds {
    result == (old self).next_victim() and @has_appended(old self, id, old step)
  }

  claim if succeeds {
    every other: EpisodeId {
      other == id or result == other or @extent(other) == (old self).extent(other)
    }
  }

  claim every other: EpisodeId {
    if @extent(other) is some(extent) {
      (old self).extent(other)?.status == extent.status
    } else {
      not (old self).is_open(other)
    }
  }

  claim every other: EpisodeId {
    if succeeds and (old self).extent(other) is some(was) and @extent(other) is some(now) {
      now.first >= was.first and now.end == was.end + Int(other == id)
    }
  }

  if not @is_open(id) { fail NotOpen { episode: id } }
  victim = if @arrivals.size() == @capacity { @arrivals.pop() } else { none }
  if victim is some(oldest) { evict_and_shrink(edit @episodes, oldest) }

  edit episode = @episodes.entries[id.number]
  if victim is none { episode.regrowth.expect_growth(episode.steps) }
  episode.push(step)
  @arrivals.push(id.number)
  @id(try victim)
}

pub fn Store.close(edit self, id: EpisodeId, status: Status) fails NotOpen {
  require status is not :open
  claim succeeds == (old self).is_open(id)
  claim if fails { identical(self, old self) }
  claim if succeeds { @has_closed(old self, id, status) }
  claim @has_same_steps(old self)
  claim if (old self).extent(id) is some(was) and @extent(id) is some(now) {
    now.first == was.first and now.end == was.end
  }

  if not @is_open(id) { fail NotOpen { episode: id } }
  edit episode = @episodes.entries[id.number]
  episode.status = status
  if episode.is_spent() { @episodes.remove(id.number) }
  @episodes.shrink_if_sparse()
}

// Evicts the oldest steps until the rest fit, and returns how many that was.
pub fn Store.set_capacity(edit self, capacity: Int) -> Size {
  require capacity >= 1
  claim @capacity == capacity and result == max((old self).size() - capacity, 0)
  claim @has_evicted(old self, result)

  excess = Size(max(@size() - capacity, 0))
  spec arrivals = @arrivals.items()
  for done in 0..excess {
    invariant @arrivals.items() == arrivals[done..]
    invariant every number: Size {
      @arrivals.items().count_of(number) == stored_steps(@episodes, number).size
    }

    invariant every number: Size {
      has_lost(old @episodes, @episodes, number, arrivals[..done].count_of(number))
    }

    // Shrinking now would copy steps that are about to go.
    evict(edit @episodes, @arrivals.at(0))
    _ = @arrivals.pop()
  }

  @capacity = capacity
  shrink_after_cut(edit @episodes, edit @arrivals)
  prove every number: Size {
    has_lost(old @episodes, @episodes, number, arrivals[..excess].count_of(number))
  }

  excess
}

fn shrink_after_cut<Step: Owned>(
  edit episodes: LeanMap<Episode<Step>>,
  edit arrivals: LeanQueue<Size>,
) {
  claim every number: Size { is_kept(old episodes, episodes, number) }
  claim arrivals.items() == old arrivals.items()

  episodes.shrink()
  if arrivals.has_paid_for_moving() {
    for _, edit episode in episodes.entries {
      episode.regrowth.begin(edit episode.steps, lost: episode.evicted)
    }

    arrivals.shrink()
  } else {
    for _, edit episode in episodes.entries { episode.steps.shrink_if_sparse() }
  }
}

fn evict<Step: Owned>(edit episodes: LeanMap<Episode<Step>>, number: Size) {
  proved require stored_steps(episodes, number).size > 0
  claim has_lost_one(old episodes, episodes, number)

  edit episode = episodes.entries[number]
  episode.drop_first()
  if episode.is_spent() { episodes.remove(number) }
}

// This doesn't call `evict`, which would cost each append another search of the map.
fn evict_and_shrink<Step: Owned>(edit episodes: LeanMap<Episode<Step>>, number: Size) {
  proved require stored_steps(episodes, number).size > 0
  claim has_lost_one(old episodes, episodes, number)

  edit episode = episodes.entries[number]
  episode.drop_first()
  if episode.is_spent() { episodes.remove(number) } else { episode.steps.shrink_if_sparse() }
  episodes.shrink_if_sparse()
}
