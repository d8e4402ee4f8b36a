// Laws that relate several calls on a Ring.

part of episodes

// Indexes follow the order of episodes and then of starts, so no window has two.
pub proof fn no_window_is_numbered_twice(ring: Ring<Int>, earlier: Int, later: Int) {
  require earlier < later
  claim if ring.locate(earlier) is some(a) and ring.locate(later) is some(b) {
    a.episode.number < b.episode.number or (a.episode == b.episode and a.start < b.start)
  }

  if 0 <= earlier and later < ring.window_count() { finds_in_order(ring.numbering, earlier, later) }
}

pub proof fn every_valid_window_is_numbered(ring: Ring<Int>, episode: EpisodeId, start: Int) {
  require ring.extent(episode) is some(extent) and ring.shape.allows(extent, start)
  claim any index in 0..ring.window_count() {
    ring.locate(index) is some(handle) and handle.episode == episode and handle.start == start
  }

  if ring.extent(episode) is some(extent)
      and ring.numbering.episodes.find(episode.number) is some(at) {
    offset =
      (start + ring.shape.pad_before) / ring.shape.stride - valid_ranks(extent, ring.shape).first

    // Its start has a valid rank, and each of those has an index.
    shapes.no_start_is_missed(extent, ring.shape, start)
    finds_every_window(ring.numbering, at, offset)
  }
}

// The sum of the weights of the windows before this index.
pub spec fn weight_before(ring: Ring<Int>, index: Int) -> Int {
  if 0 < index <= ring.window_count() {
    weight_before(ring, index - 1) + weight_at(ring, index - 1)
  } else {
    0
  }
}

pub spec fn weight_at(ring: Ring<Int>, index: Int) -> Int {
  opaque

  claim result >= 0

  if 0 <= index < ring.window_count() and ring.locate(index) is some(handle) {
    ring.weight(handle) else 0
  } else {
    0
  }
}

pub proof fn the_total_is_the_sum_of_the_weights(ring: Ring<Int>) {
  claim ring.total_weight() == weight_before(ring, ring.window_count())

  episode_point_is_a_sum(ring, ring.numbering.episodes.size)
}

// A window owns as many points as its weight, and they follow those of the windows before it.
pub proof fn each_window_owns_its_points(ring: Ring<Int>, index: Int, point: Int) {
  require 0 <= index < ring.window_count()
  claim (ring.locate_point(point) == ring.locate(index)) == owns_point(ring, index, point)

  the_total_is_the_sum_of_the_weights(ring)
  weight_before_grows(ring, 0, index)
  weight_before_grows(ring, index + 1, ring.window_count())
  if 0 <= point < ring.total_weight() {
    owner = index_of_point(ring, point)
    a_point_leads_to_its_owner(ring, point)
    if owner != index {
      no_window_is_numbered_twice(ring, min(owner, index), max(owner, index))
      weight_before_grows(ring, min(owner, index) + 1, max(owner, index))
    }
  }
}

pub spec fn owns_point(ring: Ring<Int>, index: Int, point: Int) -> Bool {
  0 <= point - weight_before(ring, index) < weight_at(ring, index)
}

// A draw's handle is one that an index gives, so what's proved of fetching it later holds here too.
pub proof fn a_drawn_window_is_one_that_an_index_gives(
  ring: Ring<Int>,
  draw: Draw<Int>,
  fill: Fill<Int>,
) {
  require ring.is_true_draw(draw, fill)
  claim any index in 0..ring.window_count() { ring.locate(index) == draw.window.handle }

  handle = draw.window.handle
  every_valid_window_is_numbered(ring, handle.episode, handle.start)
  prove draw.window.mask[handle.first - handle.start]
    and draw.window.mask[handle.end - 1 - handle.start]
  prove if handle.first > handle.start { not draw.window.mask[handle.first - 1 - handle.start] }
  prove if handle.end < handle.start + handle.length {
    not draw.window.mask[handle.end - handle.start]
  }
}

// A ring finds nothing by another's handle or episode. That their tags differ is left to chance.
pub proof fn no_ring_answers_for_another(
  ring: Ring<Int>,
  other: Ring<Int>,
  episode: EpisodeId,
  index: Int,
  fill: Fill<Int>,
) {
  require ring.store.tag != other.store.tag
  claim if ring.locate(index) is some(handle) {
    other.is_evicted(handle) and other.fetch(handle, fill) is none and other.weight(handle) is none
  }

  claim if ring.store.owns(episode) {
    other.extent(episode) is none and every position: Int { other.step(episode, position) is none }
  }
}

// Each episode can be reached in a duplicate, even one that has no window, and is just as it was.
fn a_duplicate_has_every_episode(ring: Ring<Int>, episode: EpisodeId) -> Ring<Int> {
  proved require ring.extent(episode) is not none
  claim result.find_episode(episode.number) is some(twin)
    and result.extent(twin) == ring.extent(episode)
    and every position: Int { result.step(twin, position) == ring.step(episode, position) }

  ring.duplicate()
}

// A duplicate's own handle reads the weight that the original has for the same window.
fn a_duplicate_has_every_weight(ring: Ring<Int>, ours: Handle, theirs: Handle) -> Ring<Int> {
  proved require ring.weight(ours) is not none
  proved require theirs.start == ours.start and theirs.length == ours.length
  claim result.starting_weight() == ring.starting_weight()
  claim if result.find_episode(ours.episode.number) == theirs.episode {
    result.weight(theirs) == ring.weight(ours)
  }

  ring.duplicate()
}

// A window whose steps are all still stored after a new capacity is as valid as it was, and the
// same handle gives the same steps and weight. No other handle gains a weight.
fn a_new_capacity_keeps_each_window_that_stays(
  edit ring: Ring<Int>,
  capacity: Int,
  handle: Handle,
  fill: Fill<Int>,
) {
  claim if ring.weight(handle) is some(weight) { (old ring).weight(handle) == weight }
  claim if not ring.is_evicted(handle) {
    ring.fetch(handle, fill) == (old ring).fetch(handle, fill)
  }

  // Every handle that a ring gives has this `first`.
  claim if not ring.is_evicted(handle) and handle.first == max(handle.start, 0) {
    ring.weight(handle) == (old ring).weight(handle)
  }

  _ = ring.set_capacity(capacity) catch _ {}
}

type Call =
  | open
  | append(EpisodeId, Int)
  | finish(EpisodeId)
  | abandon(EpisodeId)
  | set_shape(Shape)
  | set_capacity(Int)
  | set_starting_weight(Int)
  | set_weight(Handle, Int)

fn make_call(edit ring: Ring<Int>, call: Call) {
  claim ring.store.follows(old ring.store) and ring.store.keeps_endings(old ring.store)

  match call {
    :open => _ = ring.open()
    :append(episode, step) => ring.append(episode, step) catch _ {}
    :finish(episode) => ring.finish(episode) catch _ {}
    :abandon(episode) => ring.abandon(episode) catch _ {}
    :set_shape(shape) => ring.set_shape(shape) catch _ {}
    :set_capacity(capacity) => _ = ring.set_capacity(capacity) catch _ {}
    :set_starting_weight(weight) => ring.set_starting_weight(weight) catch _ {}
    :set_weight(handle, weight) => _ = ring.set_weight(handle, weight) catch _ {}
  }
}

// The `must` line in episodes.stet covers this package's guards. This covers std's as well, and
// rules out any other call of `panic`.
fn no_call_panics(
  edit ring: Ring<Int>,
  call: Call,
  shape: Shape,
  number: Int,
  seed: Int,
  handle: Handle,
  fill: Fill<Int>,
) {
  claim never panics except [stores.out_of_numbers]

  _ = (ring.size(), ring.capacity(), ring.window_count(), ring.duplicate())
  _ = (ring.find_episode(number), ring.extent(handle.episode), ring.step(handle.episode, number))
  _ = (ring.locate(number), ring.window(number, fill))
  _ = (ring.is_evicted(handle), ring.fetch(handle, fill))
  _ = (ring.weight_limit(), ring.starting_weight(), ring.total_weight(), ring.weight(handle))
  _ = (ring.locate_point(number), ring.draw_batch(number, seed, fill))
  _ = Ring<Int>.new(number, shape) catch _ {}
  make_call(edit ring, call)
}

// Whatever calls follow, a position that has been written keeps its step or loses it for good. So
// a handle never leads to other steps, and once it's evicted it stays so.
fn a_step_is_never_replaced(
  edit ring: Ring<Int>,
  episode: EpisodeId,
  position: Int,
  calls: [Call],
) {
  proved require ring.store.is_past(episode, position)
  claim ring.step(episode, position) is none
    or ring.step(episode, position) == (old ring).step(episode, position)
  claim ring.store.is_past(episode, position)

  for call in calls {
    invariant ring.store.is_past(episode, position)

    make_call(edit ring, call)
  }
}

// Whatever calls follow, a kept handle gives the very same window or none, and that window's
// padding is still only at true ends. Once it's evicted, it has no weight.
fn a_kept_handle_gives_its_own_window(
  edit ring: Ring<Int>,
  index: Int,
  fill: Fill<Int>,
  calls: [Call],
) -> Window<Int>? {
  claim if result is none and (old ring).locate(index) is some(kept) { ring.weight(kept) is none }
  claim if result is some(window) { ring.pads_only_true_ends(window) }
  claim result is none or result == (old ring).window(index, fill)

  handle = try ring.locate(index)
  for call in calls {
    invariant ring.store.follows(old ring.store) and ring.store.keeps_endings(old ring.store)

    spec before = ring.store
    make_call(edit ring, call)
    proof history_chains(old ring.store, before, ring.store)
  }

  ring.fetch(handle, fill)
}

proof fn history_chains(first: Store<Int>, second: Store<Int>, third: Store<Int>) {
  require second.follows(first) and second.keeps_endings(first)
  require third.follows(second) and third.keeps_endings(second)
  claim third.follows(first) and third.keeps_endings(first)

  // A forgotten episode can't come back, since all its positions stay past.
  prove every id: EpisodeId {
    if first.extent(id) is some(was) and third.extent(id) is some(now) {
      second.is_past(id, was.end - 1) and not second.is_past(id, now.end)
    }
  }
}
