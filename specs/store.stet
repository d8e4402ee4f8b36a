// The terms that the store's claims are written in. None of this runs.

part of store

// With `episodes.get` here, a user's release can't prove this module's guards.
spec fn stored_steps<Step: Owned>(episodes: LeanMap<Episode<Step>>, number: Size) -> [Step] {
  if episodes.entries.get(number) is some(episode) { episode.steps.items() } else { [] }
}

pub spec fn Store.is_duplicate_of(self, original: Store<Step>) -> Bool {
  identical(self, Store { ..original, tag: @tag, episodes: @episodes })
    and identical(@episodes.entries, original.episodes.entries)
}

pub spec fn Store.has_same_steps(self, before: Store<Step>) -> Bool {
  @arrivals.items() == before.arrivals.items() and every id: EpisodeId {
    every position: Int { identical(@step(id, position), before.step(id, position)) }
  }
}

// The episode whose step arrived first, if the store is full.
spec fn Store.next_victim(self) -> EpisodeId? {
  if @size() < @capacity { none } else { @id(try @arrivals.items().first()) }
}

// The step is stored at its episode's end, the victim has lost its first, and no other step
// changed.
pub spec fn Store.has_appended(self, before: Store<Step>, id: EpisodeId, step: Step) -> Bool {
  victim = before.next_victim()
  arrivals = before.arrivals.items() + [id.number]
  @arrivals.items() == (if victim is none { arrivals } else { arrivals[1..] })
    and every other: EpisodeId {
      every position: Int {
        if other == id and before.extent(other)?.end == position {
          identical(@step(other, position), some(step))
        } else if victim == other and before.extent(other)?.first == position {
          @step(other, position) is none
        } else {
          identical(@step(other, position), before.step(other, position))
        }
      }
    }
}

// The `count` steps that arrived first are gone, and no other step changed. An episode is forgotten
// only if it's closed and has lost every step.
pub spec fn Store.has_evicted(self, before: Store<Step>, count: Int) -> Bool {
  arrivals = before.arrivals.items()
  0 <= count <= arrivals.size and @arrivals.items() == arrivals[count..] and every id: EpisodeId {
    if before.extent(id) is some(was) {
      first = was.first + arrivals[..count].count_of(id.number)
      (if @extent(id) is some(now) {
        now.first == first and now.end == was.end and now.status == was.status
      } else {
        first == was.end and was.status is not :open
      })
        and every position: Int {
          position < first or identical(@step(id, position), before.step(id, position))
        }
    } else {
      @extent(id) is none
    }
  }
}

// This episode has lost its first `count` steps, and is forgotten if it's closed and has no others.
spec fn has_lost<Step: Owned>(
  before: LeanMap<Episode<Step>>,
  after: LeanMap<Episode<Step>>,
  number: Size,
  count: Int,
) -> Bool {
  was = before.get(number) else return not after.has(number)
  now = after.get(number) else return count == was.steps.size() and was.status is not :open
  now.status == was.status
    and (now.status is :open or now.steps.size() > 0)
    and now.evicted == was.evicted + count
    and now.steps.size() == was.steps.size() - count
    and every at, step in now.steps.items() { identical(step, was.steps.items()[at + count]) }
}

// This episode has lost its first step, and no other episode has changed.
spec fn has_lost_one<Step: Owned>(
  before: LeanMap<Episode<Step>>,
  after: LeanMap<Episode<Step>>,
  number: Size,
) -> Bool {
  has_lost(before, after, number, 1) and every other: Size {
    other == number or identical(after.get(other), before.get(other))
  }
}

// This episode differs only in its room.
spec fn is_kept<Step: Owned>(
  before: LeanMap<Episode<Step>>,
  after: LeanMap<Episode<Step>>,
  number: Size,
) -> Bool {
  was = before.get(number) else return not after.has(number)
  after.get(number) is some(now) and now.holds_the_same(was)
}

// The episode has this status or has been forgotten, and no other episode changed.
pub spec fn Store.has_closed(self, before: Store<Step>, id: EpisodeId, status: Status) -> Bool {
  (@extent(id) is none or @extent(id)?.status == status)
    and every other: EpisodeId { other == id or @extent(other) == before.extent(other) }
}

// Whether no step can ever be appended at this position, as its episode is past it or forgotten.
pub spec fn Store.is_past(self, id: EpisodeId, position: Int) -> Bool {
  if @extent(id) is some(extent) { position < extent.end } else { id.number < @opened }
}

// A position that was past stays so, and either keeps its step or loses it.
pub spec fn Store.follows(self, before: Store<Step>) -> Bool {
  every id: EpisodeId {
    every position: Int {
      if before.is_past(id, position) {
        @is_past(id, position)
          and (@step(id, position) is none
            or identical(@step(id, position), before.step(id, position)))
      }
    }
  }
}

// A closed episode keeps its status and its end for as long as it's stored.
pub spec fn Store.keeps_endings(self, before: Store<Step>) -> Bool {
  every id: EpisodeId {
    if before.extent(id) is some(was) and was.status is not :open and @extent(id) is some(now) {
      now.status == was.status and now.end == was.end
    }
  }
}

spec fn Episode.holds_the_same(self, before: Episode<Step>) -> Bool {
  @status == before.status
    and @evicted == before.evicted
    and identical(@steps.items(), before.steps.items())
}
