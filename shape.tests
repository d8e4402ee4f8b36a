fn starts(shape: Shape, first: Size, end: Size, status: Status) -> List<Int> {
  ranks = valid_ranks(Extent { first, end, status }, shape)
  List.filled_by(ranks.count(), offset => start_of_rank(ranks.first + offset, shape))
}

test "without padding, a window has to fit in its episode" {
  expect starts(Shape(3), 0, 5, :finished) == [0, 1, 2]
  expect starts(Shape(3), 0, 2, :finished) == []
  expect starts(Shape(2, stride: 3), 0, 7, :finished) == [0, 3]
}

test "only a finished episode is padded at its end" {
  shape = Shape(3, pad_before: 1, pad_after: 2)
  expect starts(shape, 0, 3, each(:open, :abandoned)) == [-1, 0]
  expect starts(shape, 0, 3, :finished) == [-1, 0, 1, 2]
}

test "eviction removes windows, and neither pads nor moves the rest" {
  shape = Shape(3, stride: 2, pad_before: 1)
  expect starts(shape, 0, 8, :open) == [-1, 1, 3, 5]
  expect starts(shape, 1, 8, :open) == [1, 3, 5]
  expect starts(shape, 2, 8, :open) == [3, 5]
}

test "no window is all padding" {
  shape = Shape(3, pad_before: 2, pad_after: 2)
  expect starts(shape, 0, 0, :finished) == []
  expect starts(shape, 4, 4, :finished) == []
  expect starts(shape, 0, 1, :finished) == [-2, -1, 0]
}

test "a window keeps its rank until it's evicted, and no other start has one" {
  shape = Shape(3, stride: 2, pad_before: 1)
  whole = Extent { first: 0, end: 6, status: :open }
  later = Extent { first: 2, end: 8, status: :open }
  expect valid_ranks(whole, shape) == Ranks { first: 0, end: 3 }
  expect valid_ranks(later, shape) == Ranks { first: 2, end: 4 }
  expect rank_of_start(-1, whole, shape) == 0 and rank_of_start(1, later, shape) is none
  expect rank_of_start(3, whole, shape) == 2 and rank_of_start(3, later, shape) == 2
  expect rank_of_start(-1, none, shape) is none
  expect rank_of_start(each(Int.min_value(), -3, -2, 0, 5, Int.max_value()), whole, shape) is none
}

test "the largest shape doesn't overflow" {
  most = 1 << 56
  shape = Shape(most, stride: most, pad_before: most - 1, pad_after: most - 1)
  expect starts(shape, 0, most, :finished) == [1 - most, 1]
  expect starts(shape, most - 1, most, :finished) == []
}

test "a bad shape is refused, with the setting at fault" {
  bad = each(0, -1, (1 << 56) + 1, Int.min_value())
  expect Shape(bad) fails :length(_)
  expect Shape(3, stride: bad) fails :stride(_)
  expect Shape(3, pad_before: each(-1, 3)) fails :pad_before(_)
  expect Shape(3, pad_after: each(-1, 3)) fails :pad_after(_)
  expect "{BadShape.pad_after(3)}" == "pad_after must be from 0 to length - 1, but is 3"
}
