// Keeps the newest steps of interleaved episodes. It knows nothing about windows.

import ./shape { Extent, Status }

// Episodes are numbered from 0 as they're opened, and a number is never used twice.
pub type EpisodeId { pub readonly number: Size }

pub EpisodeId is Equal

// The episode has been finished or abandoned.
pub data NotOpen { episode: EpisodeId }

pub NotOpen is Shown {
  fn text(self) -> Text { "episode {@episode.number} isn't open" }
}

pub type Episode<Step: Owned> {
  status: Status = :open,
  pub readonly evicted: Size = 0,  // This is also the position of `steps[0]`.
  pub readonly steps: Deque<Step> = Deque(),
  peak_size: Size = 0,  // The most steps that it has held since it last gave memory back.
} where evicted + steps.size <= 1 << 56

pub type Store<Step: Owned> {
  pub readonly capacity: Int,
  pub readonly opened: Size,
  pub readonly episodes: Map<EpisodeId, Episode<Step>>,
  arrivals: Deque<EpisodeId>,  // The episode of each stored step, oldest first.
} where capacity >= 1
  claim @arrivals.size <= @capacity
  claim every id, _ in @episodes { id.number < @opened }
  claim every id: EpisodeId {
    @arrivals.items().count_of(id) == stored_steps(@episodes, id).size
  }
  claim every _, episode in @episodes { episode.status is :open or episode.steps.size > 0 }
  claim every pub method { @follows(old self) }

spec fn stored_steps<Step: Owned>(
  episodes: Map<EpisodeId, Episode<Step>>,
  id: EpisodeId,
) -> [Step] {
  if episodes.get(id) is some(episode) { episode.steps.items() } else { [] }
}

pub fn Store.new(capacity: Int) -> Store<Step> {
  require capacity >= 1
  claim result.capacity == capacity and result.size() == 0
  claim every id: EpisodeId { result.extent(id) is none }

  Store { capacity, opened: 0, episodes: Map(), arrivals: Deque() }
}

pub fn Store.size(self) -> Size {
  claim result <= @capacity

  @arrivals.size
}

// Returns none once the episode is closed and has no steps left.
pub fn Store.extent(self, id: EpisodeId) -> Extent? {
  episode = try @episodes.get(id)
  Extent {
    first: episode.evicted,
    end: episode.evicted + episode.steps.size,
    status: episode.status,
  }
}

pub fn Store.step(self, id: EpisodeId, position: Int) -> read Step? {
  claim (result is not none)
    == (@extent(id) is some(extent) and extent.first <= position < extent.end)

  episode = try @episodes.get(id)
  if position < episode.evicted { return none }
  try episode.steps.get(position - episode.evicted)
}

pub fn Store.is_open(self, id: EpisodeId) -> Bool { @episodes.get(id)?.status == :open }

pub fn Store.open(edit self) -> EpisodeId {
  claim result.number == old @opened and @opened == old @opened + 1
  claim @extent(result) == Extent { first: 0, end: 0, status: :open }
  claim every other: EpisodeId {
    other == result or @extent(other) == (old self).extent(other)
  }

  claim @has_same_steps(old self)

  id = EpisodeId { number: @opened }
  @opened += 1
  @episodes[id] = Episode {}
  id
}

// Returns the episode that lost a step to make room, if any did.
pub fn Store.append(edit self, id: EpisodeId, take step: Step) -> EpisodeId? fails NotOpen {
  claim succeeds == (old self).is_open(id)
  claim if fails { identical(self, old self) }
  claim if succeeds {
    result == (old self).next_victim() and @has_appended(old self, id, old step)
  }

  claim if succeeds {
    every other: EpisodeId {
      other == id or result == other or @extent(other) == (old self).extent(other)
    }
  }

  claim every other: EpisodeId {
    if @extent(other) is some(extent) {
      (old self).extent(other)?.status == extent.status
    } else {
      not (old self).is_open(other)
    }
  }

  if not @is_open(id) { fail NotOpen { episode: id } }
  victim = if @arrivals.size == @capacity { @arrivals.pop_front() } else { none }
  if victim is some(oldest) { evict_step(edit @episodes, oldest) }
  @episodes[id].push(step)
  @arrivals.push_back(id)
  victim
}

pub fn Store.close(edit self, id: EpisodeId, status: Status) fails NotOpen {
  require status is not :open
  claim succeeds == (old self).is_open(id)
  claim if fails { identical(self, old self) }
  claim if succeeds { @has_closed(old self, id, status) }
  claim @has_same_steps(old self)

  if not @is_open(id) { fail NotOpen { episode: id } }
  edit episode = @episodes[id]
  episode.status = status
  if episode.steps.is_empty() { _ = @episodes.swap_remove(id) }
}

fn evict_step<Step: Owned>(edit episodes: Map<EpisodeId, Episode<Step>>, id: EpisodeId) {
  proved require stored_steps(episodes, id).size > 0

  edit episode = episodes[id]
  episode.drop_first()
  if episode.steps.is_empty() and episode.status is not :open { _ = episodes.swap_remove(id) }
}

fn Episode.push(edit self, take step: Step) {
  @steps.push_back(step)
  @peak_size = max(@peak_size, @steps.size)
}

fn Episode.drop_first(edit self) {
  proved require @steps.size > 0

  _ = @steps.pop_front()
  @evicted += 1

  // Without this, each idle episode that once filled the store would keep that much memory.
  if @steps.size <= @peak_size / 4 {
    @steps.shrink_to_fit()
    @peak_size = @steps.size
  }
}

pub spec fn Store.has_same_steps(self, before: Store<Step>) -> Bool {
  @arrivals.items() == before.arrivals.items() and every id: EpisodeId {
    every position: Int { identical(@step(id, position), before.step(id, position)) }
  }
}

// The episode whose step arrived first, if the store is full.
spec fn Store.next_victim(self) -> EpisodeId? {
  if @size() < @capacity { none } else { @arrivals.items().first() }
}

// The step is stored at its episode's end, the victim has lost its first, and no other step
// changed.
pub spec fn Store.has_appended(self, before: Store<Step>, id: EpisodeId, step: Step) -> Bool {
  victim = before.next_victim()
  arrivals = before.arrivals.items() + [id]
  @arrivals.items() == (if victim is none { arrivals } else { arrivals[1..] })
    and every other: EpisodeId {
      every position: Int {
        if other == id and before.extent(other)?.end == position {
          identical(@step(other, position), some(step))
        } else if victim == other and before.extent(other)?.first == position {
          @step(other, position) is none
        } else {
          identical(@step(other, position), before.step(other, position))
        }
      }
    }
}

// The episode has this status or has been forgotten, and no other episode changed.
pub spec fn Store.has_closed(self, before: Store<Step>, id: EpisodeId, status: Status) -> Bool {
  (@extent(id) is none or @extent(id)?.status == status)
    and every other: EpisodeId { other == id or @extent(other) == before.extent(other) }
}

// Whether no step can ever be appended at this position, as its episode is past it or forgotten.
pub spec fn Store.is_past(self, id: EpisodeId, position: Int) -> Bool {
  if @extent(id) is some(extent) { position < extent.end } else { id.number < @opened }
}

// A position that was past stays so, and either keeps its step or loses it.
pub spec fn Store.follows(self, before: Store<Step>) -> Bool {
  every id: EpisodeId {
    every position: Int {
      if before.is_past(id, position) {
        @is_past(id, position)
          and (@step(id, position) is none
            or identical(@step(id, position), before.step(id, position)))
      }
    }
  }
}
