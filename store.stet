// Keeps the newest steps of interleaved episodes. It knows nothing about windows.

import clock
import ./room { LeanMap, LeanQueue, Regrowth }
import ./shape { Extent, Status }

// A store numbers its episodes from 0 as they're opened, and never uses a number twice. The tag is
// that store's, so no other takes the episode for one of its own.
pub type EpisodeId { tag: Int, pub readonly number: Size }

pub EpisodeId is Equal

// The episode has been finished or abandoned, or is another ring's.
pub data NotOpen { episode: EpisodeId }

pub NotOpen is Shown {
  fn text(self) -> Text { "episode {@episode.number} isn't open" }
}

pub type Episode<Step: Owned> {
  status: Status = :open,
  pub readonly evicted: Size = 0,  // This is also the position of `steps[0]`.
  pub readonly steps: LeanQueue<Step> = LeanQueue(),
  regrowth: Regrowth = Regrowth(),
}
  claim @evicted + @steps.size() <= 1 << 56

// Inside a store an episode goes by its number, so that the tag takes no room for each step.
pub type Store<Step: Owned> {
  pub readonly tag: Int,
  pub readonly capacity: Int,
  pub readonly opened: Size,
  pub readonly episodes: LeanMap<Episode<Step>>,
  pub readonly arrivals: LeanQueue<Size>,  // The episode of each stored step, oldest first.
} where capacity >= 1
  claim @arrivals.size() <= @capacity
  claim every number, _ in @episodes.entries { number < @opened }
  claim every number: Size {
    @arrivals.items().count_of(number) == stored_steps(@episodes, number).size
  }
  claim every _, episode in @episodes.entries {
    episode.status is :open or episode.steps.size() > 0
  }
  claim every pub method { @follows(old self) }
  claim every pub method { @keeps_endings(old self) }

// With `episodes.get` here, a user's release can't prove this module's guards.
spec fn stored_steps<Step: Owned>(episodes: LeanMap<Episode<Step>>, number: Size) -> [Step] {
  if episodes.entries.get(number) is some(episode) { episode.steps.items() } else { [] }
}

pub fn Store.new(capacity: Int) -> Store<Step> uses Random {
  require capacity >= 1
  claim result.capacity == capacity and result.size() == 0
  claim every id: EpisodeId { result.extent(id) is none }

  Store { tag: new_tag(), capacity, opened: 0, episodes: LeanMap(), arrivals: LeanQueue() }
}

pub fn Store.duplicate<Step: Owned + Copy>(self) -> Store<Step> uses Random {
  Store { ..self, tag: new_tag(), episodes: @episodes.duplicate() }
}

// Two stores share no state that could count them, so each draws its tag at random.
fn new_tag() -> Int uses Random { clock.random_id(Int.max_value()) }

pub fn Store.id(self, number: Size) -> EpisodeId { EpisodeId { tag: @tag, number } }

pub fn Store.owns(self, id: EpisodeId) -> Bool { id.tag == @tag }

pub fn Store.size(self) -> Size {
  claim result <= @capacity

  @arrivals.size()
}

pub fn Store.episode(self, id: EpisodeId) -> read Episode<Step>? {
  if not @owns(id) { return none }
  try @episodes.get(id.number)
}

// Returns none once the episode is closed and has no steps left.
pub fn Store.extent(self, id: EpisodeId) -> Extent? {
  episode = try @episode(id)
  Extent {
    first: episode.evicted,
    end: episode.evicted + episode.steps.size(),
    status: episode.status,
  }
}

pub fn Store.step(self, id: EpisodeId, position: Int) -> read Step? {
  claim (result is not none)
    == (@extent(id) is some(extent) and extent.first <= position < extent.end)

  episode = try @episode(id)
  if not episode.evicted <= position < episode.evicted + episode.steps.size() { return none }
  episode.steps.at(position - episode.evicted)
}

pub fn Store.is_open(self, id: EpisodeId) -> Bool { @episode(id)?.status == :open }

pub fn Store.open(edit self) -> EpisodeId {
  claim result.number == old @opened and @opened == old @opened + 1
  claim @extent(result) == Extent { first: 0, end: 0, status: :open }
  claim every other: EpisodeId {
    other == result or @extent(other) == (old self).extent(other)
  }

  claim @has_same_steps(old self)

  if @opened == 1 << 56 { out_of_numbers() }
  id = @id(@opened)
  @opened += 1
  @episodes.entries[id.number] = Episode {}
  id
}

// Returns the episode that lost a step to make room, if any did.
pub fn Store.append(edit self, id: EpisodeId, take step: Step) -> EpisodeId? fails NotOpen {
  claim succeeds == (old self).is_open(id)
  claim if fails { identical(self, old self) }
  claim if succeeds {
    result == (old self).next_victim() and @has_appended(old self, id, old step)
  }

  claim if succeeds {
    every other: EpisodeId {
      other == id or result == other or @extent(other) == (old self).extent(other)
    }
  }

  claim every other: EpisodeId {
    if @extent(other) is some(extent) {
      (old self).extent(other)?.status == extent.status
    } else {
      not (old self).is_open(other)
    }
  }

  claim every other: EpisodeId {
    if succeeds and (old self).extent(other) is some(was) and @extent(other) is some(now) {
      now.first >= was.first and now.end == was.end + Int(other == id)
    }
  }

  if not @is_open(id) { fail NotOpen { episode: id } }
  victim = if @arrivals.size() == @capacity { @arrivals.pop() } else { none }
  if victim is some(oldest) { evict_and_shrink(edit @episodes, oldest) }

  edit episode = @episodes.entries[id.number]
  if victim is none { episode.regrowth.expect_growth(episode.steps) }
  episode.push(step)
  @arrivals.push(id.number)
  @id(try victim)
}

pub fn Store.close(edit self, id: EpisodeId, status: Status) fails NotOpen {
  require status is not :open
  claim succeeds == (old self).is_open(id)
  claim if fails { identical(self, old self) }
  claim if succeeds { @has_closed(old self, id, status) }
  claim @has_same_steps(old self)
  claim if (old self).extent(id) is some(was) and @extent(id) is some(now) {
    now.first == was.first and now.end == was.end
  }

  if not @is_open(id) { fail NotOpen { episode: id } }
  edit episode = @episodes.entries[id.number]
  episode.status = status
  if episode.is_spent() { @episodes.remove(id.number) }
  @episodes.shrink_if_sparse()
}

// Evicts the oldest steps until the rest fit, and returns how many that was.
pub fn Store.set_capacity(edit self, capacity: Int) -> Size {
  require capacity >= 1
  claim @capacity == capacity and result == max((old self).size() - capacity, 0)
  claim @has_evicted(old self, result)

  excess = Size(max(@size() - capacity, 0))
  spec arrivals = @arrivals.items()
  for done in 0..excess {
    invariant @arrivals.items() == arrivals[done..]
    invariant every number: Size {
      @arrivals.items().count_of(number) == stored_steps(@episodes, number).size
    }

    invariant every number: Size {
      has_lost(old @episodes, @episodes, number, arrivals[..done].count_of(number))
    }

    // Shrinking now would copy steps that are about to go.
    evict(edit @episodes, @arrivals.at(0))
    _ = @arrivals.pop()
  }

  @capacity = capacity
  shrink_after_cut(edit @episodes, edit @arrivals)
  prove every number: Size {
    has_lost(old @episodes, @episodes, number, arrivals[..excess].count_of(number))
  }

  excess
}

fn shrink_after_cut<Step: Owned>(
  edit episodes: LeanMap<Episode<Step>>,
  edit arrivals: LeanQueue<Size>,
) {
  claim every number: Size { is_kept(old episodes, episodes, number) }
  claim arrivals.items() == old arrivals.items()

  episodes.shrink()
  if arrivals.has_paid_for_moving() {
    for _, edit episode in episodes.entries {
      episode.regrowth.begin(edit episode.steps, lost: episode.evicted)
    }

    arrivals.shrink()
  } else {
    for _, edit episode in episodes.entries { episode.steps.shrink_if_sparse() }
  }
}

fn evict<Step: Owned>(edit episodes: LeanMap<Episode<Step>>, number: Size) {
  proved require stored_steps(episodes, number).size > 0
  claim has_lost_one(old episodes, episodes, number)

  edit episode = episodes.entries[number]
  episode.drop_first()
  if episode.is_spent() { episodes.remove(number) }
}

// This doesn't call `evict`, which would cost each append another search of the map.
fn evict_and_shrink<Step: Owned>(edit episodes: LeanMap<Episode<Step>>, number: Size) {
  proved require stored_steps(episodes, number).size > 0
  claim has_lost_one(old episodes, episodes, number)

  edit episode = episodes.entries[number]
  episode.drop_first()
  if episode.is_spent() { episodes.remove(number) } else { episode.steps.shrink_if_sparse() }
  episodes.shrink_if_sparse()
}

// Whether it's closed and has no steps left, so that the store can forget it.
fn Episode.is_spent(self) -> Bool { @steps.size() == 0 and @status is not :open }

fn Episode.push(edit self, take step: Step) {
  claim @status == old @status and @evicted == old @evicted
  claim identical(@steps.items(), old @steps.items() + [old step])

  if @evicted + @steps.size() == 1 << 56 { out_of_numbers() }
  @regrowth.make_room(edit @steps)
  @steps.push(step)
}

fn Episode.drop_first(edit self) {
  require @steps.size() > 0, @evicted < 1 << 56

  _ = @steps.pop()
  @evicted += 1
}

// This is the package's only panic. At ten million calls a second, it's two centuries away.
pub fn out_of_numbers() -> never {
  panic("a ring can number only 2^56 episodes, and 2^56 steps in each")
}

pub spec fn Store.is_duplicate_of(self, original: Store<Step>) -> Bool {
  identical(self, Store { ..original, tag: @tag, episodes: @episodes })
    and identical(@episodes.entries, original.episodes.entries)
}

pub spec fn Store.has_same_steps(self, before: Store<Step>) -> Bool {
  @arrivals.items() == before.arrivals.items() and every id: EpisodeId {
    every position: Int { identical(@step(id, position), before.step(id, position)) }
  }
}

// The episode whose step arrived first, if the store is full.
spec fn Store.next_victim(self) -> EpisodeId? {
  if @size() < @capacity { none } else { @id(try @arrivals.items().first()) }
}

// The step is stored at its episode's end, the victim has lost its first, and no other step
// changed.
pub spec fn Store.has_appended(self, before: Store<Step>, id: EpisodeId, step: Step) -> Bool {
  victim = before.next_victim()
  arrivals = before.arrivals.items() + [id.number]
  @arrivals.items() == (if victim is none { arrivals } else { arrivals[1..] })
    and every other: EpisodeId {
      every position: Int {
        if other == id and before.extent(other)?.end == position {
          identical(@step(other, position), some(step))
        } else if victim == other and before.extent(other)?.first == position {
          @step(other, position) is none
        } else {
          identical(@step(other, position), before.step(other, position))
        }
      }
    }
}

// The `count` steps that arrived first are gone, and no other step changed. An episode is forgotten
// only if it's closed and has lost every step.
pub spec fn Store.has_evicted(self, before: Store<Step>, count: Int) -> Bool {
  arrivals = before.arrivals.items()
  0 <= count <= arrivals.size and @arrivals.items() == arrivals[count..] and every id: EpisodeId {
    if before.extent(id) is some(was) {
      first = was.first + arrivals[..count].count_of(id.number)
      (if @extent(id) is some(now) {
        now.first == first and now.end == was.end and now.status == was.status
      } else {
        first == was.end and was.status is not :open
      })
        and every position: Int {
          position < first or identical(@step(id, position), before.step(id, position))
        }
    } else {
      @extent(id) is none
    }
  }
}

// This episode has lost its first `count` steps, and is forgotten if it's closed and has no others.
spec fn has_lost<Step: Owned>(
  before: LeanMap<Episode<Step>>,
  after: LeanMap<Episode<Step>>,
  number: Size,
  count: Int,
) -> Bool {
  was = before.get(number) else return not after.has(number)
  now = after.get(number) else return count == was.steps.size() and was.status is not :open
  now.status == was.status
    and (now.status is :open or now.steps.size() > 0)
    and now.evicted == was.evicted + count
    and now.steps.size() == was.steps.size() - count
    and every at, step in now.steps.items() { identical(step, was.steps.items()[at + count]) }
}

// This episode has lost its first step, and no other episode has changed.
spec fn has_lost_one<Step: Owned>(
  before: LeanMap<Episode<Step>>,
  after: LeanMap<Episode<Step>>,
  number: Size,
) -> Bool {
  has_lost(before, after, number, 1) and every other: Size {
    other == number or identical(after.get(other), before.get(other))
  }
}

// This episode differs only in its room.
spec fn is_kept<Step: Owned>(
  before: LeanMap<Episode<Step>>,
  after: LeanMap<Episode<Step>>,
  number: Size,
) -> Bool {
  was = before.get(number) else return not after.has(number)
  after.get(number) is some(now) and now.holds_the_same(was)
}

spec fn Episode.holds_the_same(self, before: Episode<Step>) -> Bool {
  @status == before.status
    and @evicted == before.evicted
    and identical(@steps.items(), before.steps.items())
}

// The episode has this status or has been forgotten, and no other episode changed.
pub spec fn Store.has_closed(self, before: Store<Step>, id: EpisodeId, status: Status) -> Bool {
  (@extent(id) is none or @extent(id)?.status == status)
    and every other: EpisodeId { other == id or @extent(other) == before.extent(other) }
}

// Whether no step can ever be appended at this position, as its episode is past it or forgotten.
pub spec fn Store.is_past(self, id: EpisodeId, position: Int) -> Bool {
  if @extent(id) is some(extent) { position < extent.end } else { id.number < @opened }
}

// A position that was past stays so, and either keeps its step or loses it.
pub spec fn Store.follows(self, before: Store<Step>) -> Bool {
  every id: EpisodeId {
    every position: Int {
      if before.is_past(id, position) {
        @is_past(id, position)
          and (@step(id, position) is none
            or identical(@step(id, position), before.step(id, position)))
      }
    }
  }
}

// A closed episode keeps its status and its end for as long as it's stored.
pub spec fn Store.keeps_endings(self, before: Store<Step>) -> Bool {
  every id: EpisodeId {
    if before.extent(id) is some(was) and was.status is not :open and @extent(id) is some(now) {
      now.status == was.status and now.end == was.end
    }
  }
}
