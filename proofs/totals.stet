// Why the number of windows fits in an Int, even partway through a call. No episode has more than
// `length` windows for each of its steps, and no step belongs to two episodes.

part of episodes

spec fn most_windows<Step: Owned>(number: Size, store: Store<Step>, shape: Shape) -> Int {
  shape.length * store.arrivals.items().count_of(number)
}

// Other episodes' counts may be out of date, but none is more than its steps could give.
spec fn others_are_limited<Step: Owned>(
  numbering: Numbering,
  episode: EpisodeId,
  store: Store<Step>,
  shape: Shape,
) -> Bool {
  every at, number in numbering.episodes {
    number == episode.number or numbering.counts()[at] <= most_windows(number, store, shape)
  }
}

proof fn count_is_limited<Step: Owned>(number: Size, store: Store<Step>, shape: Shape) {
  claim ranks_of_episode(number, store, shape).count() <= most_windows(number, store, shape)

  // An episode has as many arrivals as stored steps.
  if store.extent(store.id(number)) is some(extent) { shapes.steps_limit_windows(extent, shape) }
}

proof fn right_counts_are_limited<Step: Owned>(
  numbering: Numbering,
  store: Store<Step>,
  shape: Shape,
) {
  require has_right_counts(numbering, store, shape)
  claim every at, number in numbering.episodes {
    numbering.counts()[at] <= most_windows(number, store, shape)
  } by {
    count_is_limited(number, store, shape)
  }
}

// The first `n` counts are limited by the steps of the episodes that are numbered below `next`.
proof fn prefix_is_limited<Step: Owned>(
  numbers: [Size],
  counts: [Int],
  n: Int,
  next: Int,
  store: Store<Step>,
  shape: Shape,
) {
  require is_rising(numbers), numbers.size == counts.size
  require every at, number in numbers { counts[at] <= most_windows(number, store, shape) }
  require 0 <= n <= numbers.size, n == 0 or numbers[n - 1] < next

  spec arrivals = store.arrivals.items()
  claim prefix(counts, n) <= shape.length * arrivals.count(number => number < next)

  if n > 0 {
    last = numbers[n - 1]
    prefix_is_limited(numbers, counts, n - 1, last, store, shape)
    prove arrivals.count(number => number < last) + arrivals.count_of(last)
      <= arrivals.count(number => number < next)
  }
}

proof fn limited_sum_fits<Step: Owned>(
  numbers: [Size],
  counts: [Int],
  store: Store<Step>,
  shape: Shape,
) {
  require can_number(store, shape), is_rising(numbers), numbers.size == counts.size
  require every at, number in numbers { counts[at] <= most_windows(number, store, shape) }
  claim sum_fits(counts) and prefix(counts, counts.size) <= store.capacity * shape.length

  prefix_is_limited(numbers, counts, counts.size, Int.max_value(), store, shape)
}

proof fn recount_fits<Step: Owned>(
  numbering: Numbering,
  episode: EpisodeId,
  store: Store<Step>,
  shape: Shape,
) {
  require store.owns(episode), can_number(store, shape)
  require others_are_limited(numbering, episode, store, shape)

  spec count = valid_ranks(store.extent(episode), shape).count()
  claim every at, number in numbering.episodes {
    if number == episode.number { sum_fits(numbering.counts().with_item_at(at, count)) }
  } by {
    limited_sum_fits(numbering.episodes, numbering.counts().with_item_at(at, count), store, shape)
  }
}

proof fn next_count_fits<Step: Owned>(
  numbering: Numbering,
  next: Size,
  store: Store<Step>,
  shape: Shape,
) {
  require can_number(store, shape), has_right_counts(numbering, store, shape)
  require every number in numbering.episodes { number < next }

  spec counts = numbering.counts() + [ranks_of_episode(next, store, shape).count()]
  claim sum_fits(counts)

  limited_sum_fits(numbering.episodes + [next], counts, store, shape)
}

proof fn windows_can_be_weighed(windows: Int, capacity: Int, shape: Shape) {
  require capacity >= 1, windows <= capacity * shape.length <= Int.max_value()
  claim can_weigh(windows, limit_for(capacity, shape))
}

proof fn episode_can_be_weighed<Step: Owned>(number: Size, store: Store<Step>, shape: Shape) {
  require can_number(store, shape)

  spec count = ranks_of_episode(number, store, shape).count()
  claim can_weigh(count, limit_for(store.capacity, shape))

  windows_can_be_weighed(count, store.capacity, shape)
}

proof fn total_can_be_weighed<Step: Owned>(numbering: Numbering, store: Store<Step>, shape: Shape) {
  require can_number(store, shape)
  require every at, number in numbering.episodes {
    numbering.counts()[at] <= most_windows(number, store, shape)
  }

  claim can_weigh(numbering.total(), limit_for(store.capacity, shape))

  limited_sum_fits(numbering.episodes, numbering.counts(), store, shape)
}

proof fn numbering_can_be_weighed<Step: Owned>(
  numbering: Numbering,
  store: Store<Step>,
  shape: Shape,
) {
  require can_number(store, shape), has_right_counts(numbering, store, shape)
  claim can_weigh(numbering.total(), limit_for(store.capacity, shape))

  right_counts_are_limited(numbering, store, shape)
  total_can_be_weighed(numbering, store, shape)
}
