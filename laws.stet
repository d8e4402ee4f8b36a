// Laws that relate several calls on a Ring.

part of episodes

// Indexes follow the order of episodes and then of starts, so no window has two.
pub proof fn no_window_is_numbered_twice(ring: Ring<Int>, earlier: Int, later: Int) {
  require earlier < later
  claim if ring.locate(earlier) is some(a) and ring.locate(later) is some(b) {
    a.episode.number < b.episode.number or (a.episode == b.episode and a.start < b.start)
  }

  if 0 <= earlier and later < ring.window_count() { finds_in_order(ring.numbering, earlier, later) }
}

pub proof fn every_valid_window_is_numbered(ring: Ring<Int>, episode: EpisodeId, start: Int) {
  require ring.extent(episode) is some(extent) and ring.shape.allows(extent, start)
  claim any index in 0..ring.window_count() {
    ring.locate(index) is some(handle) and handle.episode == episode and handle.start == start
  }

  if ring.extent(episode) is some(extent)
      and ring.numbering.episodes.find(episode.number) is some(at) {
    offset = (start - starts_in(extent, ring.shape).first) / ring.shape.stride
    shapes.no_start_is_missed(extent, ring.shape, start)
    finds_every_window(ring.numbering, at, offset)
  }
}

// A ring finds nothing by another's handle or episode. That their tags differ is left to chance.
pub proof fn no_ring_answers_for_another(
  ring: Ring<Int>,
  other: Ring<Int>,
  episode: EpisodeId,
  index: Int,
  fill: Fill<Int>,
) {
  require ring.store.tag != other.store.tag
  claim if ring.locate(index) is some(handle) {
    other.is_evicted(handle) and other.fetch(handle, fill) is none
  }

  claim if ring.store.owns(episode) {
    other.extent(episode) is none and every position: Int { other.step(episode, position) is none }
  }
}

type Call =
  | open
  | append(EpisodeId, Int)
  | finish(EpisodeId)
  | abandon(EpisodeId)
  | set_shape(Shape)

// Whatever calls follow, a position that has been written keeps its step or loses it for good. So
// a handle never leads to other steps, and once it's evicted it stays so.
fn a_step_is_never_replaced(
  edit ring: Ring<Int>,
  episode: EpisodeId,
  position: Int,
  calls: [Call],
) {
  proved require ring.store.is_past(episode, position)
  claim ring.step(episode, position) is none
    or ring.step(episode, position) == (old ring).step(episode, position)
  claim ring.store.is_past(episode, position)

  for call in calls {
    invariant ring.store.is_past(episode, position)

    match call {
      :open => _ = ring.open()
      :append(other, step) => ring.append(other, step) catch _ {}
      :finish(other) => ring.finish(other) catch _ {}
      :abandon(other) => ring.abandon(other) catch _ {}
      :set_shape(shape) => ring.set_shape(shape) catch _ {}
    }
  }
}
