// Why the points that the weight table works out, by episode and then by row, are sums over the
// indexes.

part of episodes

proof fn nth_handle_has_nth_weight<Step: Owned>(ring: Ring<Step>, number: Size, offset: Int) {
  spec episode = ring.store.id(number)

  require 0 <= offset < valid_ranks(ring.extent(episode), ring.shape).count()

  claim ring.weight(nth_handle(episode, ring.extent(episode), ring.shape, offset))
    == ring.weights.nth(number, offset)

  nth_handle_has_nth_rank(episode, ring.extent(episode), ring.shape, offset)
}

proof fn nth_handle_has_nth_rank(episode: EpisodeId, extent: Extent?, shape: Shape, offset: Int) {
  require 0 <= offset < valid_ranks(extent, shape).count()
  claim rank_of_handle(nth_handle(episode, extent, shape, offset), extent, shape)
    == valid_ranks(extent, shape).first + offset
}

proof fn an_index_has_nth_weight(ring: Ring<Int>, at: Int, offset: Int) {
  require 0 <= at < ring.numbering.episodes.size, 0 <= offset < ring.numbering.counts()[at]

  spec index = ring.numbering.first_index(at) + offset
  claim 0 <= index < ring.window_count()
  claim weight_at(ring, index) == ring.weights.nth(ring.numbering.episodes[at], offset)

  finds_every_window(ring.numbering, at, offset)
  nth_handle_has_nth_weight(ring, ring.numbering.episodes[at], offset)
}

proof fn first_point_is_a_sum(ring: Ring<Int>, at: Int, offset: Int) {
  spec first = ring.numbering.first_index(at)

  require 0 <= at < ring.numbering.episodes.size, 0 <= offset <= ring.numbering.counts()[at]
  require ring.weights.episode_point(at, ring.numbering) == weight_before(ring, first)

  claim ring.weights.first_point(at, offset, ring.numbering) == weight_before(ring, first + offset)

  points_are_in_order(ring.weights, at, max(offset - 1, 0), ring.numbering)
  if offset > 0 {
    first_point_is_a_sum(ring, at, offset - 1)
    an_index_has_nth_weight(ring, at, offset - 1)
  }
}

proof fn episode_point_is_a_sum(ring: Ring<Int>, at: Int) {
  require 0 <= at <= ring.numbering.episodes.size
  claim ring.weights.episode_point(at, ring.numbering)
    == weight_before(ring, ring.numbering.first_index(at))

  if at > 0 {
    count = ring.numbering.counts()[at - 1]
    episode_point_is_a_sum(ring, at - 1)
    first_point_is_a_sum(ring, at - 1, count)
    points_are_in_order(ring.weights, at - 1, count, ring.numbering)
  }
}

proof fn weight_before_grows(ring: Ring<Int>, fewer: Int, more: Int) {
  require 0 <= fewer <= more <= ring.window_count()
  claim weight_before(ring, fewer) <= weight_before(ring, more)

  if fewer < more { weight_before_grows(ring, fewer, more - 1) }
}

spec fn index_of_point(ring: Ring<Int>, point: Int) -> Int {
  require 0 <= point < ring.total_weight()

  (number, offset) = ring.weights.find(point, ring.numbering)
  ring.numbering.first_index(ring.numbering.place_of(number)) + offset
}

proof fn a_point_leads_to_its_owner(ring: Ring<Int>, point: Int) {
  require 0 <= point < ring.total_weight()

  spec index = index_of_point(ring, point)
  claim 0 <= index < ring.window_count() and ring.locate_point(point) == ring.locate(index)
  claim owns_point(ring, index, point)

  (number, offset) = ring.weights.find(point, ring.numbering)
  at = ring.numbering.place_of(number)
  finds_every_window(ring.numbering, at, offset)
  an_index_has_nth_weight(ring, at, offset)
  episode_point_is_a_sum(ring, at)
  first_point_is_a_sum(ring, at, offset)
}
