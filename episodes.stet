// A bounded store of interleaved episodes, which numbers their fixed-length windows.
//
// Producers append steps to their own open episodes, and the oldest step is evicted when the ring
// is full. A position counts steps from its episode's true beginning, so eviction never changes it.

pub module

must only panic explicitly
must terminate

part windows, weight_calls, limits, upkeep, laws
part proofs/totals, proofs/carrying, proofs/points, proofs/heaviest

import random
import ./numbering { Numbering, finds_every_window, finds_in_order, is_rising }
import ./room { LeanMap }
import ./row { Row, can_weigh }
import ./shape as shapes { Ranks, first_rank, rank_of_start, start_of_rank, valid_ranks }
import ./store as stores { Episode, Store }
import ./tally { prefix, sum_fits }
import ./weight_table { WeightTable, is_reshaped, points_are_in_order }

pub type Shape = shapes.Shape
pub type BadShape = shapes.BadShape
pub type Extent = shapes.Extent
pub type Status = shapes.Status
pub type EpisodeId = stores.EpisodeId
pub type NotOpen = stores.NotOpen

// Holds the newest steps of any number of episodes. A step can be any value that owns its data.
// It's unique because a plain copy would accept the original's handles, though the two go on to
// hold different steps. Use `duplicate` instead.
pub unique type Ring<Step: Owned> {
  pub readonly shape: Shape,
  store: Store<Step>,
  numbering: Numbering,
  weights: WeightTable,
}
  claim can_number(@store, @shape)
  // The numbering is never out of date.
  claim every number in @numbering.episodes { number < @store.opened }
  claim every episode: EpisodeId {
    @store.extent(episode) is none or @numbering.episodes.has(episode.number)
  }
  claim has_right_counts(@numbering, @store, @shape)
  // Nor are the weights.
  claim @weights.limit == limit_for(@store.capacity, @shape)
  claim @weights.follows(@numbering) and has_right_ranks(@weights.rows, @store, @shape)
  // A step is never replaced, and an evicted one never comes back.
  claim every pub method { @store.follows(old @store) }
  // A closed episode is never reopened or extended.
  claim every pub method { @store.keeps_endings(old @store) }
  // A window takes the starting weight as it becomes valid, and keeps its weight until that's set.
  claim every pub method except [set_weight] { @carries_weights(old self) }
  // Each call leaves alone what isn't its job.
  claim every pub method { @store.tag == old @store.tag }
  claim every pub method except [set_capacity] { @capacity() == (old self).capacity() }
  claim every pub method except [set_shape] { @shape == old @shape }
  claim every pub method except [set_starting_weight] {
    @starting_weight() == (old self).starting_weight()
  }
  claim every pub method except [append, set_capacity] { @store.has_same_steps(old @store) }
  claim every pub method except [append, set_capacity] { @size() == (old self).size() }
  claim every pub method except [append] {
    every id: EpisodeId {
      if (old self).extent(id) is some(was) and @extent(id) is some(now) { now.end == was.end }
    }
  }
  claim every pub method except [finish] {
    every id: EpisodeId {
      if @extent(id)?.status == :finished { (old self).extent(id)?.status == :finished }
    }
  }
  claim every pub method except [finish, abandon] {
    every id: EpisodeId {
      if (old self).extent(id)?.status == :open { @extent(id)?.status == :open }
    }
  }

// Makes a ring that holds at most `capacity` steps, of all episodes together.
pub fn Ring.new(capacity: Int, shape: Shape) -> Ring<Step> fails BadCapacity uses Random {
  claim succeeds == (1 <= capacity * shape.length <= Int.max_value())
  claim if succeeds {
    result.capacity() == capacity and result.shape == shape and result.size() == 0
  }

  claim if succeeds { result.starting_weight() == 1 }

  check_capacity(capacity, shape)
  weights = WeightTable(limit_for(capacity, shape))
  Ring { shape, store: Store.new(capacity), numbering: Numbering(), weights }
}

// Makes another ring with the same steps, windows and weights. It has its own handles and
// EpisodeIds, but its episodes keep their numbers, so `find_episode` leads from the original's to
// its own.
pub fn Ring.duplicate<Step: Owned + Copy>(self) -> Ring<Step> uses Random {
  claim result.shape == @shape and result.store.is_duplicate_of(@store)

  prove every number, _ in @store.episodes.entries { @extent(@store.id(number)) is not none }
  Ring {
    shape: @shape,
    store: @store.duplicate(),
    numbering: @numbering,
    weights: @weights.duplicate(),
  }
}

// Slices the same steps into other windows, in time that's proportional to the number of episodes,
// or of windows once weights have been changed. A handle from before still names the window that it
// did, and a window that stays valid keeps its weight.
pub fn Ring.set_shape(edit self, shape: Shape) fails BadCapacity | StartingWeightTooLarge {
  claim succeeds == (@capacity() * shape.length * max(@starting_weight(), 1) <= Int.max_value())
  claim if succeeds {
    @shape == shape and identical(@store, old @store)
  } else {
    identical(self, old self)
  }

  claim @carries_weights(old self) by {
    if succeeds { starts_carry_weights(old self, self) }
  }

  check_capacity(@capacity(), shape)
  limit = limit_for(@capacity(), shape)
  starting = @starting_weight()
  if starting > limit { fail StartingWeightTooLarge { weight: starting, limit } }

  @numbering = renumbered(@numbering, @store, shape)
  @weights.follow_new_shape(
    limit,
    @numbering,
    @shape,
    shape,
    number => @store.extent(@store.id(number)),
  )
  @shape = shape
}

// Changes how many steps the ring may hold, and returns how many of its oldest it evicted to fit.
// A larger capacity lowers the weight limit, so it's refused if any weight would be above that.
pub fn Ring.set_capacity(edit self, capacity: Int) -> ignorable Size
    fails BadCapacity | WeightTooLarge {
  claim succeeds
    == (1 <= capacity * @shape.length <= Int.max_value()
      and (old self).weighs_at_most(Int.max_value() / (capacity * @shape.length)))
  claim if fails or capacity == (old self).capacity() { identical(self, old self) }
  claim if succeeds {
    @capacity() == capacity and @size() == min((old self).size(), capacity)
  }

  claim if succeeds { result == (old self).size() - @size() }
  claim if succeeds { @store.has_evicted(old @store, result) }
  claim @carries_weights(old self) by {
    only_one_episode_gains(old @store, @store, none, @shape)
    ranks_carry_weights(old self, self)
  }

  if capacity == @capacity() { return 0 }
  check_capacity(capacity, @shape)
  limit = limit_for(capacity, @shape)
  heaviest = @weights.heaviest()
  proof the_heaviest_decides(self, limit)
  if heaviest > limit { fail WeightTooLarge { weight: heaviest, limit } }

  evicted = @store.set_capacity(capacity)
  proof only_one_episode_gains(old @store, @store, none, @shape)
  @numbering = renumbered(@numbering, @store, @shape)
  prove every number: Size {
    can_weigh(ranks_of_episode(number, @store, @shape).count(), limit)
  } by {
    episode_can_be_weighed(number, @store, @shape)
  }

  @weights.follow_new_capacity(
    limit,
    @numbering,
    number => valid_ranks(@store.extent(@store.id(number)), @shape),
  )
  evicted
}

pub fn Ring.capacity(self) -> Int { @store.capacity }

// The number of steps that are stored.
pub fn Ring.size(self) -> Size {
  claim result <= @capacity()

  @store.size()
}

// Returns this ring's id for the episode with this number, or none if that was never opened, or is
// closed and has no steps left.
pub fn Ring.find_episode(self, number: Int) -> EpisodeId? {
  claim every id: EpisodeId {
    (result == id) == (id.number == number and @extent(id) is not none)
  }

  episode = @store.id(try Size.of(number))
  if @extent(episode) is none { none } else { episode }
}

// Says what's stored of an episode. Returns none once it's closed and has no steps left.
pub fn Ring.extent(self, episode: EpisodeId) -> Extent? { @store.extent(episode) }

// Reads one step without copying it. Returns none if it was evicted or never written.
pub fn Ring.step(self, episode: EpisodeId, position: Int) -> read Step? {
  @store.step(episode, position)
}

// Begins an episode. It stays open until it's finished or abandoned, even if all its steps are
// evicted.
pub fn Ring.open(edit self) -> EpisodeId {
  claim (old self).extent(result) is none and @store.owns(result)
  claim @extent(result) == Extent { first: 0, end: 0, status: :open }

  @drop_forgotten_episodes()
  episode = @store.open()
  @numbering.push(episode.number, 0)
  @weights.follow_new_episode(@numbering)
  episode
}

// Adds a step to the end of an open episode. If the ring is full, its oldest step is evicted.
pub fn Ring.append(edit self, episode: EpisodeId, take step: Step) fails NotOpen {
  claim succeeds == ((old self).extent(episode)?.status == :open)
  claim if fails { identical(self, old self) }
  claim if succeeds { @store.has_appended(old @store, episode, old step) }
  claim if succeeds { @size() == min((old self).size() + 1, @capacity()) }

  // An episode's end counts the steps that it was given, even once all of them are evicted.
  claim every id: EpisodeId {
    if succeeds and (old self).extent(id) is some(was) and @extent(id) is some(now) {
      now.end == was.end + Int(id == episode)
    }
  }

  claim @carries_weights(old self) by {
    only_one_episode_gains(old @store, @store, episode, @shape)
    ranks_carry_weights(old self, self)
  }

  @prepare_for_windows(episode)
  proof right_counts_are_limited(@numbering, @store, @shape)
  victim = @store.append(episode, step)

  // These steps shorten a proof that each user's release repeats.
  prove if victim is some(other) { (old self).extent(other) is not none }
  prove every number: Size {
    id = @store.id(number)
    id == episode or victim == id or @store.extent(id) == (old self).extent(id)
  }

  // The evicted windows are taken away first, or the total could overflow in between.
  if victim is some(other) and other != episode {
    recount(edit @numbering, edit @weights, other, @store, @shape)
  }

  recount(edit @numbering, edit @weights, episode, @store, @shape)
  @drop_forgotten_episodes()
}

// Closes an episode that has reached its true end, which may then be padded.
pub fn Ring.finish(edit self, episode: EpisodeId) fails NotOpen {
  claim succeeds == ((old self).extent(episode)?.status == :open)
  claim if succeeds {
    @store.has_closed(old @store, episode, :finished)
  } else {
    identical(self, old self)
  }

  @close(episode, :finished)
}

// Closes an episode that stopped short of its true end, as when its producer fails. It keeps the
// windows that it has, and its end is never padded.
pub fn Ring.abandon(edit self, episode: EpisodeId) fails NotOpen {
  claim succeeds == ((old self).extent(episode)?.status == :open)
  claim if succeeds {
    @store.has_closed(old @store, episode, :abandoned)
  } else {
    identical(self, old self)
  }

  @close(episode, :abandoned)
}

fn Ring.close(edit self, episode: EpisodeId, status: Status) fails NotOpen {
  require status is not :open
  claim @carries_weights(old self) by {
    only_one_episode_gains(old @store, @store, episode, @shape)

    // Abandoning an episode gives it no window.
    if status is :abandoned
        and (old self).extent(episode) is some(was)
        and @extent(episode) is some(now) {
      prove valid_ranks(now, @shape) == valid_ranks(was, @shape)
    }

    ranks_carry_weights(old self, self)
  }

  if status is :finished { @prepare_for_windows(episode) }
  proof right_counts_are_limited(@numbering, @store, @shape)
  @store.close(episode, status)
  recount(edit @numbering, edit @weights, episode, @store, @shape)
}
