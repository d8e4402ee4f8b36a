// Keeps the newest steps of interleaved episodes. It knows nothing about windows.

import clock
import ./room { LeanMap, room_for, set_room }
import ./shape { Extent, Status }

// A store numbers its episodes from 0 as they're opened, and never uses a number twice. The tag is
// that store's, so no other takes the episode for one of its own.
pub type EpisodeId { tag: Int, pub readonly number: Size }

pub EpisodeId is Equal

// The episode has been finished or abandoned, or is another ring's.
pub data NotOpen { episode: EpisodeId }

pub NotOpen is Shown {
  fn text(self) -> Text { "episode {@episode.number} isn't open" }
}

pub type Episode<Step: Owned> {
  status: Status = :open,
  pub readonly evicted: Size = 0,  // This is also the position of `steps[0]`.
  pub readonly steps: Deque<Step> = Deque(),
  // The most steps that it has held or reserved room for since it last shrank.
  peak_size: Size = 0,
  regrowths: u8 = 0,  // How many more times it will choose its own room, after a cut has shrunk it.
} where evicted + steps.size <= 1 << 56

// Inside a store an episode goes by its number, so that the tag takes no room for each step.
pub type Store<Step: Owned> {
  pub readonly tag: Int,
  pub readonly capacity: Int,
  pub readonly opened: Size,
  pub readonly episodes: LeanMap<Episode<Step>>,
  pub readonly arrivals: Deque<Size>,  // The episode of each stored step, oldest first.
  peak_size: Size,  // The most arrivals at any change of capacity since they last gave memory back.
} where capacity >= 1
  claim @arrivals.size <= @capacity
  claim every number, _ in @episodes.entries { number < @opened }
  claim every number: Size {
    @arrivals.items().count_of(number) == stored_steps(@episodes, number).size
  }
  claim every _, episode in @episodes.entries { episode.status is :open or episode.steps.size > 0 }
  claim every pub method { @follows(old self) }
  claim every pub method { @keeps_endings(old self) }

spec fn stored_steps<Step: Owned>(episodes: LeanMap<Episode<Step>>, number: Size) -> [Step] {
  if episodes.get(number) is some(episode) { episode.steps.items() } else { [] }
}

pub fn Store.new(capacity: Int) -> Store<Step> uses Random {
  require capacity >= 1
  claim result.capacity == capacity and result.size() == 0
  claim every id: EpisodeId { result.extent(id) is none }

  Store {
    tag: new_tag(),
    capacity,
    opened: 0,
    episodes: LeanMap(),
    arrivals: Deque(),
    peak_size: 0,
  }
}

pub fn Store.duplicate<Step: Owned + Copy>(self) -> Store<Step> uses Random {
  Store { ..self, tag: new_tag(), episodes: @episodes.duplicate() }
}

// Two stores share no state that could count them, so each draws its tag at random.
fn new_tag() -> Int uses Random { clock.random_id(Int.max_value()) }

pub fn Store.id(self, number: Size) -> EpisodeId { EpisodeId { tag: @tag, number } }

pub fn Store.owns(self, id: EpisodeId) -> Bool { id.tag == @tag }

pub fn Store.size(self) -> Size {
  claim result <= @capacity

  @arrivals.size
}

fn Store.episode(self, id: EpisodeId) -> read Episode<Step>? {
  if not @owns(id) { return none }
  try @episodes.get(id.number)
}

// Returns none once the episode is closed and has no steps left.
pub fn Store.extent(self, id: EpisodeId) -> Extent? {
  episode = try @episode(id)
  Extent {
    first: episode.evicted,
    end: episode.evicted + episode.steps.size,
    status: episode.status,
  }
}

pub fn Store.step(self, id: EpisodeId, position: Int) -> read Step? {
  claim (result is not none)
    == (@extent(id) is some(extent) and extent.first <= position < extent.end)

  episode = try @episode(id)
  if position < episode.evicted { return none }
  try episode.steps.get(position - episode.evicted)
}

pub fn Store.is_open(self, id: EpisodeId) -> Bool { @episode(id)?.status == :open }

pub fn Store.open(edit self) -> EpisodeId {
  claim result.number == old @opened and @opened == old @opened + 1
  claim @extent(result) == Extent { first: 0, end: 0, status: :open }
  claim every other: EpisodeId {
    other == result or @extent(other) == (old self).extent(other)
  }

  claim @has_same_steps(old self)

  if @opened == 1 << 56 { out_of_numbers() }
  id = @id(@opened)
  @opened += 1
  @episodes.put(id.number, Episode {})
  id
}

// Returns the episode that lost a step to make room, if any did.
pub fn Store.append(edit self, id: EpisodeId, take step: Step) -> EpisodeId? fails NotOpen {
  claim succeeds == (old self).is_open(id)
  claim if fails { identical(self, old self) }
  claim if succeeds {
    result == (old self).next_victim() and @has_appended(old self, id, old step)
  }

  claim if succeeds {
    every other: EpisodeId {
      other == id or result == other or @extent(other) == (old self).extent(other)
    }
  }

  claim every other: EpisodeId {
    if @extent(other) is some(extent) {
      (old self).extent(other)?.status == extent.status
    } else {
      not (old self).is_open(other)
    }
  }

  claim every other: EpisodeId {
    if succeeds and (old self).extent(other) is some(was) and @extent(other) is some(now) {
      now.first >= was.first and now.end == was.end + Int(other == id)
    }
  }

  if not @is_open(id) { fail NotOpen { episode: id } }
  victim = if @arrivals.size == @capacity { @arrivals.pop_front() } else { none }
  if victim is some(oldest) {
    evict_step(edit @episodes, oldest, may_shrink: true)
    @episodes.shrink_if_sparse()
  }

  @episodes.at(id.number).push(step, is_store_full: victim is not none)
  @arrivals.push_back(id.number)
  @id(try victim)
}

pub fn Store.close(edit self, id: EpisodeId, status: Status) fails NotOpen {
  require status is not :open
  claim succeeds == (old self).is_open(id)
  claim if fails { identical(self, old self) }
  claim if succeeds { @has_closed(old self, id, status) }
  claim @has_same_steps(old self)
  claim if (old self).extent(id) is some(was) and @extent(id) is some(now) {
    now.first == was.first and now.end == was.end
  }

  if not @is_open(id) { fail NotOpen { episode: id } }
  edit episode = @episodes.at(id.number)
  episode.status = status
  if episode.steps.is_empty() { @episodes.remove(id.number) }
  @episodes.shrink_if_sparse()
}

// Evicts the oldest steps until the rest fit, and returns how many that was.
pub fn Store.set_capacity(edit self, capacity: Int) -> Size {
  require capacity >= 1
  claim @capacity == capacity and result == max((old self).size() - capacity, 0)
  claim @has_evicted(old self, result)

  excess = Size(max(@size() - capacity, 0))
  @peak_size = max(@peak_size, @size())
  spec arrivals = @arrivals.items()
  for done in 0..excess {
    invariant @arrivals.items() == arrivals[done..]
    invariant every number: Size {
      @arrivals.items().count_of(number) == stored_steps(@episodes, number).size
    }

    invariant every number: Size {
      has_lost(old @episodes, @episodes, number, arrivals[..done].count_of(number))
    }

    // Shrinking now would copy steps that are about to go.
    evict_step(edit @episodes, @arrivals[0], may_shrink: false)
    @arrivals.pop_front()
  }

  @capacity = capacity
  @episodes.shrink()

  // Moving every step that's left waits until enough have gone to pay for that.
  is_due = @peak_size - @size() > @size() / 8
  shrink_episodes(edit @episodes, is_due)
  if is_due {
    set_room(edit @arrivals, @arrivals.size)
    @peak_size = @arrivals.size
  }

  prove every number: Size {
    has_lost(old @episodes, @episodes, number, arrivals[..excess].count_of(number))
  }

  excess
}

fn shrink_episodes<Step: Owned>(edit episodes: LeanMap<Episode<Step>>, is_due: Bool) {
  claim every number: Size { is_kept(old episodes, episodes, number) }

  episodes.edit_each((_, edit episode) => {
    // One that has lost no step has the room that it would have in a store of any capacity.
    if is_due and episode.evicted > 0 {
      episode.shrink_after_cut()
    } else {
      episode.shrink_if_sparse()
    }
  })
}

fn evict_step<Step: Owned>(edit episodes: LeanMap<Episode<Step>>, number: Size, may_shrink: Bool) {
  proved require stored_steps(episodes, number).size > 0
  claim has_lost(old episodes, episodes, number, 1)
  claim every other: Size {
    other == number or identical(episodes.get(other), (old episodes).get(other))
  }

  edit episode = episodes.at(number)
  episode.drop_first()
  if episode.steps.is_empty() and episode.status is not :open {
    episodes.remove(number)
  } else if may_shrink {
    episode.shrink_if_sparse()
  }
}

fn Episode.push(edit self, take step: Step, is_store_full: Bool) {
  claim @status == old @status and @evicted == old @evicted
  claim identical(@steps.items(), old @steps.items() + [old step])

  if @evicted + @steps.size == 1 << 56 { out_of_numbers() }
  if @steps.size >= @peak_size {
    if @regrowths > 0 { @regrow(is_store_full) } else { @peak_size = @steps.size + 1 }
  }

  @steps.push_back(step)
}

// Doubling would undo a cut. An episode's share of a full store mostly just wavers, so it first
// grows by a tenth a few times. Then it takes the room that it would have had in a new store.
fn Episode.regrow(edit self, is_store_full: Bool) {
  require @regrowths > 0
  claim @holds_the_same(old self)

  @regrowths = if is_store_full { @regrowths - 1 } else { 0 }
  needed = @steps.size + 1
  @peak_size = if @regrowths > 0 { needed + needed / 10 } else { room_for(needed) }
  set_room(edit @steps, @peak_size)
}

fn Episode.drop_first(edit self) {
  require @steps.size > 0

  _ = @steps.pop_front()
  @evicted += 1
}

// Without this, each idle episode that once filled the store would keep that much memory.
fn Episode.shrink_if_sparse(edit self) {
  claim @holds_the_same(old self)

  if @steps.size <= @peak_size / 4 { @shrink() }
}

fn Episode.shrink_after_cut(edit self) {
  claim @holds_the_same(old self)

  @shrink()
  @regrowths = 4
}

fn Episode.shrink(edit self) {
  set_room(edit @steps, @steps.size)
  @peak_size = @steps.size
}

// This is the package's only panic. At ten million calls a second, it's two centuries away.
pub fn out_of_numbers() -> never {
  panic("a ring can number only 2^56 episodes, and 2^56 steps in each")
}

pub spec fn Store.is_duplicate_of(self, original: Store<Step>) -> Bool {
  identical(self, Store { ..original, tag: @tag, episodes: @episodes })
    and identical(@episodes.entries, original.episodes.entries)
}

pub spec fn Store.has_same_steps(self, before: Store<Step>) -> Bool {
  @arrivals.items() == before.arrivals.items() and every id: EpisodeId {
    every position: Int { identical(@step(id, position), before.step(id, position)) }
  }
}

// The episode whose step arrived first, if the store is full.
spec fn Store.next_victim(self) -> EpisodeId? {
  if @size() < @capacity { none } else { @id(try @arrivals.items().first()) }
}

// The step is stored at its episode's end, the victim has lost its first, and no other step
// changed.
pub spec fn Store.has_appended(self, before: Store<Step>, id: EpisodeId, step: Step) -> Bool {
  victim = before.next_victim()
  arrivals = before.arrivals.items() + [id.number]
  @arrivals.items() == (if victim is none { arrivals } else { arrivals[1..] })
    and every other: EpisodeId {
      every position: Int {
        if other == id and before.extent(other)?.end == position {
          identical(@step(other, position), some(step))
        } else if victim == other and before.extent(other)?.first == position {
          @step(other, position) is none
        } else {
          identical(@step(other, position), before.step(other, position))
        }
      }
    }
}

// The `count` steps that arrived first are gone, and no other step changed. An episode is forgotten
// only if it's closed and has lost every step.
pub spec fn Store.has_evicted(self, before: Store<Step>, count: Int) -> Bool {
  arrivals = before.arrivals.items()
  0 <= count <= arrivals.size and @arrivals.items() == arrivals[count..] and every id: EpisodeId {
    if before.extent(id) is some(was) {
      first = was.first + arrivals[..count].count_of(id.number)
      (if @extent(id) is some(now) {
        now.first == first and now.end == was.end and now.status == was.status
      } else {
        first == was.end and was.status is not :open
      })
        and every position: Int {
          position < first or identical(@step(id, position), before.step(id, position))
        }
    } else {
      @extent(id) is none
    }
  }
}

// This episode has lost its first `count` steps, and is forgotten if it's closed and has no others.
spec fn has_lost<Step: Owned>(
  before: LeanMap<Episode<Step>>,
  after: LeanMap<Episode<Step>>,
  number: Size,
  count: Int,
) -> Bool {
  was = before.get(number) else return not after.has(number)
  now = after.get(number) else return count == was.steps.size and was.status is not :open
  now.status == was.status
    and (now.status is :open or now.steps.size > 0)
    and now.evicted == was.evicted + count
    and now.steps.size == was.steps.size - count
    and every at, step in now.steps.items() { identical(step, was.steps.items()[at + count]) }
}

// This episode differs only in its room.
spec fn is_kept<Step: Owned>(
  before: LeanMap<Episode<Step>>,
  after: LeanMap<Episode<Step>>,
  number: Size,
) -> Bool {
  was = before.get(number) else return not after.has(number)
  after.get(number) is some(now) and now.holds_the_same(was)
}

spec fn Episode.holds_the_same(self, before: Episode<Step>) -> Bool {
  @status == before.status
    and @evicted == before.evicted
    and identical(@steps.items(), before.steps.items())
}

// The episode has this status or has been forgotten, and no other episode changed.
pub spec fn Store.has_closed(self, before: Store<Step>, id: EpisodeId, status: Status) -> Bool {
  (@extent(id) is none or @extent(id)?.status == status)
    and every other: EpisodeId { other == id or @extent(other) == before.extent(other) }
}

// Whether no step can ever be appended at this position, as its episode is past it or forgotten.
pub spec fn Store.is_past(self, id: EpisodeId, position: Int) -> Bool {
  if @extent(id) is some(extent) { position < extent.end } else { id.number < @opened }
}

// A position that was past stays so, and either keeps its step or loses it.
pub spec fn Store.follows(self, before: Store<Step>) -> Bool {
  every id: EpisodeId {
    every position: Int {
      if before.is_past(id, position) {
        @is_past(id, position)
          and (@step(id, position) is none
            or identical(@step(id, position), before.step(id, position)))
      }
    }
  }
}

// A closed episode keeps its status and its end for as long as it's stored.
pub spec fn Store.keeps_endings(self, before: Store<Step>) -> Bool {
  every id: EpisodeId {
    if before.extent(id) is some(was) and was.status is not :open and @extent(id) is some(now) {
      now.status == was.status and now.end == was.end
    }
  }
}
