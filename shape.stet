// The arithmetic of windows within one episode.
//
// A position counts steps from the episode's true beginning, so eviction never changes it. Padding
// before the beginning has negative positions.

// Only a finished episode has a true end. An abandoned one just stops.
pub type Status = open | finished | abandoned

// What's stored of an episode: the positions in `first..end`. Those before `first` were evicted.
pub data Extent { first: Size, end: Size, status: Status } where first <= end

// How an episode is sliced into windows. They start at `-pad_before`, and every `stride` positions
// from there. Padding is shorter than the window, or else some windows would hold no step at all.
pub type Shape {
  pub readonly length: Size,
  pub readonly stride: Size,
  pub readonly pad_before: Size,
  pub readonly pad_after: Size,
} where stride >= 1 and pad_before < length and pad_after < length

pub type BadShape = length(Int) | stride(Int) | pad_before(Int) | pad_after(Int)

pub BadShape is Shown {
  fn text(self) -> Text {
    match self {
      :length(n) => "length must be from 1 to 2^56, but is {n}"
      :stride(n) => "stride must be from 1 to 2^56, but is {n}"
      :pad_before(n) => "pad_before must be from 0 to length - 1, but is {n}"
      :pad_after(n) => "pad_after must be from 0 to length - 1, but is {n}"
    }
  }
}

// `pad_before` and `pad_after` are the most padding that a window may have at each end.
pub fn Shape.new(length: Int, stride: Int = 1, pad_before: Int = 0, pad_after: Int = 0) -> Shape
    fails BadShape {
  claim never panics
  claim succeeds
    == (1 <= length <= 1 << 56
      and 1 <= stride <= 1 << 56
      and 0 <= pad_before < length
      and 0 <= pad_after < length)
  claim if succeeds {
    result.length == length
      and result.stride == stride
      and result.pad_before == pad_before
      and result.pad_after == pad_after
  }

  if length == 0 or Size.of(length) is none { fail :length(length) }
  if stride == 0 or Size.of(stride) is none { fail :stride(stride) }
  if not 0 <= pad_before < length { fail :pad_before(pad_before) }
  if not 0 <= pad_after < length { fail :pad_after(pad_after) }
  Shape { length, stride, pad_before, pad_after }
}

// The definition of a valid window. It starts on the stride, has no more padding than is allowed,
// holds at least one stored step, and reaches no evicted one.
pub spec fn Shape.allows(self, extent: Extent, start: Int) -> Bool {
  (start + @pad_before) % @stride == 0
    and start >= -@pad_before
    and start + @length <= extent.end + (if extent.status is :finished { @pad_after } else { 0 })
    and max(start, extent.first) < min(start + @length, extent.end)
    and (extent.first == 0 or start >= extent.first)
}

// A window's rank counts the strides from `-pad_before` to its start, so only a new shape changes
// it. An episode's valid windows have the ranks in `first..end`.
pub data Ranks { first: Int, end: Int } where 0 <= first <= end

pub fn Ranks.count(self) -> Int { @end - @first }

pub fn Ranks.has(self, rank: Int) -> Bool { @first <= rank < @end }

// The ranks of an episode's valid windows. One that has been forgotten has none.
pub fn valid_ranks(extent: Extent?, shape: Shape) -> Ranks {
  claim never panics

  stored = extent else return Ranks { first: 0, end: 0 }
  first = first_rank(stored, shape)
  padded_end = stored.end + if stored.status is :finished { shape.pad_after } else { 0 }
  slack = padded_end - shape.length - start_of_rank(first, shape)
  count = if slack < 0 or stored.first == stored.end { 0 } else { slack / shape.stride + 1 }
  Ranks { first, end: first + count }
}

// The first rank that eviction hasn't ruled out.
pub fn first_rank(extent: Extent, shape: Shape) -> Int {
  if extent.first == 0 { 0 } else { (extent.first + shape.pad_before).ceil_div(shape.stride) }
}

pub fn start_of_rank(rank: Int, shape: Shape) -> Int {
  require 0 <= rank * shape.stride <= Int.max_value()

  rank * shape.stride - shape.pad_before
}

// Returns none unless one of the episode's valid windows starts here.
pub fn rank_of_start(start: Int, extent: Extent?, shape: Shape) -> Int? {
  claim if result is some(found) {
    valid_ranks(extent, shape).has(found) and start_of_rank(found, shape) == start
  }

  distance = try start.checked_add(shape.pad_before)
  rank = distance / shape.stride
  if distance % shape.stride == 0 and valid_ranks(extent, shape).has(rank) { rank } else { none }
}

pub proof fn each_start_is_valid(extent: Extent, shape: Shape, rank: Int) {
  require valid_ranks(extent, shape).has(rank)
  claim shape.allows(extent, start_of_rank(rank, shape))
}

pub proof fn no_start_is_missed(extent: Extent, shape: Shape, start: Int) {
  require shape.allows(extent, start)

  spec rank = (start + shape.pad_before) / shape.stride
  claim valid_ranks(extent, shape).has(rank) and start == start_of_rank(rank, shape)
}

// Each window holds a step, and a step is in at most `length` windows.
pub proof fn steps_limit_windows(extent: Extent, shape: Shape) {
  claim valid_ranks(extent, shape).count() <= shape.length * (extent.end - extent.first)
}

pub proof fn only_valid_windows_have_ranks(extent: Extent?, shape: Shape, start: Int) {
  require Int.min_value() <= start <= Int.max_value()
  claim (rank_of_start(start, extent, shape) is not none)
    == (extent is some(stored) and shape.allows(stored, start))
}

pub proof fn eviction_adds_no_window(was: Extent, now: Extent, shape: Shape) {
  require now.first >= was.first, now.end == was.end, now.status == was.status
  claim every rank: Int {
    if valid_ranks(now, shape).has(rank) { valid_ranks(was, shape).has(rank) }
  } by {
    // A start that the shape allows now was allowed before.
    if valid_ranks(now, shape).has(rank) {
      each_start_is_valid(now, shape, rank)
      no_start_is_missed(was, shape, start_of_rank(rank, shape))
    }
  }
}
