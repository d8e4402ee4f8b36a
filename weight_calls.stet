// The calls that weigh a ring's windows, and draw them by weight. weight_table.stet stores the
// weights.

part of episodes

// A window that was drawn, and what it weighed then.
pub data Draw<Step: Owned> { window: Window<Step>, weight: Int }

// The total and the count are the whole ring's, from the same moment as the draws.
pub data Batch<Step: Owned> { draws: List<Draw<Step>>, total_weight: Int, window_count: Int }

// The weight is negative, or above the ring's limit.
pub data BadWeight { weight: Int, limit: Int }

pub BadWeight is Shown {
  fn text(self) -> Text { "a weight must be from 0 to {@limit}, but is {@weight}" }
}

// The ring's starting weight is above the limit that a new shape would give it.
pub data StartingWeightTooLarge { weight: Int, limit: Int }

pub StartingWeightTooLarge is Shown {
  fn text(self) -> Text {
    "the new shape limits weights to {@limit}, but the starting weight is {@weight}"
  }
}

// A window's weight, or the starting weight, is above the limit that a new capacity would give the
// ring. `weight` is the largest of them all.
pub data WeightTooLarge { weight: Int, limit: Int }

pub WeightTooLarge is Shown {
  fn text(self) -> Text {
    "the new capacity limits weights to {@limit}, but a window or the starting weight has {@weight}"
  }
}

// The most that a window may weigh, which keeps the total within an Int.
pub fn Ring.weight_limit(self) -> Int {
  claim result == Int.max_value() / (@capacity() * @shape.length)

  @weights.limit
}

// The sum of the valid windows' weights.
pub fn Ring.total_weight(self) -> Int { @weights.total(@numbering) }

// The weight that a window takes as it becomes valid. It's 1 at first.
pub fn Ring.starting_weight(self) -> Int { @weights.starting }

// This leaves the windows that are already valid alone.
pub fn Ring.set_starting_weight(edit self, weight: Int) fails BadWeight {
  claim succeeds == (0 <= weight <= @weight_limit())
  claim if succeeds { @starting_weight() == weight } else { identical(self, old self) }
  claim identical(@store, old @store) and identical(@numbering, old @numbering)

  check_weight(weight, @weight_limit())
  @weights.set_starting(weight)
}

// Returns none if the handle is evicted, is another ring's, or names no valid window under the
// present shape.
pub fn Ring.weight(self, handle: Handle) -> Int? {
  claim (result is not none)
    == (handle.length == @shape.length
      and @extent(handle.episode) is some(extent)
      and @shape.allows(extent, handle.start))
  claim if result is some(weight) { 0 <= weight <= @weight_limit() }

  proof shapes.only_valid_windows_have_ranks(@extent(handle.episode), @shape, handle.start)
  @weights.get(handle.episode.number, try rank_of_handle(handle, @extent(handle.episode), @shape))
}

// Returns false, and changes nothing, if `weight(handle)` is none.
pub fn Ring.set_weight(edit self, handle: Handle, weight: Int) -> ignorable Bool fails BadWeight {
  claim succeeds == (0 <= weight <= @weight_limit())
  claim if succeeds { result == ((old self).weight(handle) is not none) }
  claim if succeeds and result { @weight(handle) == weight } else { identical(self, old self) }
  claim every other: Handle {
    (other.episode == handle.episode and other.start == handle.start)
      or @weight(other) == (old self).weight(other)
  }

  claim identical(@store, old @store) and identical(@numbering, old @numbering)

  check_weight(weight, @weight_limit())
  extent = @extent(handle.episode)
  rank = rank_of_handle(handle, extent, @shape) else return false
  @weights.set(handle.episode.number, valid_ranks(extent, @shape), rank, weight, @numbering)
  true
}

// Returns the handle of the window that owns `point`, or none if that's outside
// `0..total_weight()`. The windows are laid out in index order, each as wide as its weight.
pub fn Ring.locate_point(self, point: Int) -> Handle? {
  claim (result is not none) == (0 <= point < @total_weight())
  claim if result is some(handle) {
    not @is_evicted(handle) and @weight(handle) is some(weight) and weight > 0
  }

  if not 0 <= point < @total_weight() { return none }
  (number, offset) = @weights.find(point, @numbering)
  episode = @store.id(number)
  proof nth_handle_has_nth_weight(self, number, offset)
  nth_handle(episode, @extent(episode), @shape, offset)
}

// Draws `count` windows independently, with replacement, in proportion to their weights. The same
// seed, windows and weights give the same draws. There are none if the total weight is 0.
pub fn Ring.draw_batch<Step: Owned + Copy>(
  self,
  count: Int,
  seed: Int,
  fill: Fill<Step> = :edge,
) -> Batch<Step> {
  claim result.total_weight == @total_weight() and result.window_count == @window_count()
  claim result.draws.size == if @total_weight() == 0 { 0 } else { max(count, 0) }
  claim every draw in result.draws { @is_true_draw(draw, fill) }

  total_weight = @total_weight()
  var draws = List<Draw<Step>>(), rng = random.new(seed)
  if total_weight > 0 {
    for made in 0..count {
      invariant draws.size == made and every draw in draws { @is_true_draw(draw, fill) }

      // The invariant shows that there's always a draw. A user's release rejects `else never` here.
      if @draw_at(rng.below(total_weight), fill) is some(draw) { draws.push(draw) }
    }
  }

  Batch { draws, total_weight, window_count: @window_count() }
}

fn Ring.draw_at<Step: Owned + Copy>(self, point: Int, fill: Fill<Step>) -> Draw<Step>? {
  claim (result is not none) == (0 <= point < @total_weight())
  claim if result is some(draw) { @is_true_draw(draw, fill) }

  handle = try @locate_point(point)
  Draw { window: try @fetch(handle, fill), weight: try @weight(handle) }
}

// It's a true copy of a valid window, is padded only at its episode's true ends, and comes with
// that window's weight, which isn't 0.
pub spec fn Ring.is_true_draw(self, draw: Draw<Step>, fill: Fill<Step>) -> Bool {
  handle = draw.window.handle
  not @is_evicted(handle)
    and @is_true_copy(draw.window, fill)
    and @pads_only_true_ends(draw.window)
    and @weight(handle) == draw.weight
    and draw.weight > 0
}

fn rank_of_handle(handle: Handle, extent: Extent?, shape: Shape) -> Int? {
  if handle.length == shape.length { rank_of_start(handle.start, extent, shape) } else { none }
}

// Each valid window has the weight that it had, or the starting weight if it wasn't valid before.
pub spec fn Ring.carries_weights(self, before: Ring<Step>) -> Bool {
  every handle: Handle {
    if @weight(handle) is some(weight) {
      weight == (before.weight(handle) else before.starting_weight())
    }
  }
}

// Neither the starting weight nor any window's is above `limit`.
pub spec fn Ring.weighs_at_most(self, limit: Int) -> Bool {
  @starting_weight() <= limit and every handle: Handle { (@weight(handle) else 0) <= limit }
}

fn check_weight(weight: Int, limit: Int) fails BadWeight {
  if not 0 <= weight <= limit { fail BadWeight { weight, limit } }
}
