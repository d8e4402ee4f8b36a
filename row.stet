// The weights of one episode's windows, by rank. Windows come at the end and go from the front.

import ./shape { Ranks }
import ./tally { Tally, prefix, sum_fits }

// The tally begins at the rank `base`. A window that has gone stays in it for a while, weighing 0.
pub type Row { pub readonly ranks: Ranks, pub readonly limit: Int, base: Int, tally: Tally }
  where 0 <= base <= ranks.first and tally.counts.size == ranks.end - base
  claim is_within(@tally.counts, @ranks.first - @base, @limit)
  claim can_weigh(@ranks.count(), @limit)

// Whether this many windows' weights are sure to add up to an Int.
pub spec fn can_weigh(windows: Int, limit: Int) -> Bool {
  limit >= 1 and windows * limit <= Int.max_value()
}

// The first `gone` weights are 0, and none is above the limit.
spec fn is_within(weights: [Int], gone: Int, limit: Int) -> Bool {
  every at, weight in weights {
    0 <= weight <= if at < gone { 0 } else { limit }
  }
}

pub fn Row.new(ranks: Ranks, limit: Int, weight_of: pure fn(Int) -> Int) -> Row {
  proved require can_weigh(ranks.count(), limit)
  proved require every rank in ranks.first..ranks.end { 0 <= weight_of(rank) <= limit }
  claim result.ranks == ranks and result.limit == limit
  claim every rank in ranks.first..ranks.end { result.get(rank) == weight_of(rank) }

  var tally = Tally()
  for rank in ranks.first..ranks.end {
    invariant tally.counts.size == rank - ranks.first and is_within(tally.counts, 0, limit)
    invariant every at, weight in tally.counts { weight == weight_of(ranks.first + at) }

    weight = weight_of(rank)
    proof weights_fit(tally.counts + [weight], 0, ranks.count(), limit)
    tally.push(weight)
  }

  Row { ranks, limit, base: ranks.first, tally }
}

pub fn Row.total(self) -> Int {
  claim 0 <= result <= @ranks.count() * @limit

  proof prefix_is_within(@tally.counts, @ranks.first - @base, @limit, @tally.counts.size)
  @tally.total
}

pub fn Row.get(self, rank: Int) -> Int? {
  claim if result is some(weight) { 0 <= weight <= @limit }

  if @ranks.has(rank) { @tally.counts[rank - @base] } else { none }
}

// The largest weight, or 0 if there are no windows.
pub fn Row.heaviest(self) -> Int {
  claim every rank: Int {
    if @get(rank) is some(weight) { weight <= result }
  }

  claim result == 0 or any rank in @ranks.first..@ranks.end { @get(rank) == result }

  @tally.counts.max() else 0
}

pub fn Row.set(edit self, rank: Int, weight: Int) {
  require @ranks.has(rank), weight >= 0
  proved require weight <= @limit
  claim @ranks == old @ranks and @limit == old @limit
  claim every other: Int {
    @get(other) == if other == rank { some(weight) } else { (old self).get(other) }
  }

  spec weights = @tally.counts.with_item_at(rank - @base, weight)
  proof weights_fit(weights, @ranks.first - @base, @ranks.count(), @limit)
  @tally.set(rank - @base, weight)
}

// Returns the rank of the window that owns this point.
pub fn Row.find(self, point: Int) -> Int {
  require 0 <= point < @total()
  claim @get(result) is some(weight) and 0 <= point - @first_point(result) < weight

  @base + @tally.find(point).0
}

// Forgets the windows that aren't in `ranks`, and gives the weight `fresh` to those that are new.
pub fn Row.slide(edit self, ranks: Ranks, fresh: Int) {
  require fresh >= 0
  proved require fresh <= @limit and can_weigh(ranks.count(), @limit)
  claim @ranks == ranks and @limit == old @limit
  claim every rank in ranks.first..ranks.end { @get(rank) == ((old self).get(rank) else fresh) }

  // The tally is built afresh once the windows that have gone outnumber the rest, which gives their
  // memory back and spreads the cost thinly.
  overlaps = @ranks.first <= ranks.first <= @ranks.end <= ranks.end
  if not overlaps or ranks.first - @base > ranks.count() {
    self = Row(ranks, @limit, rank => @get(rank) else fresh)
    return
  }

  spec before = @tally.counts
  for gone in @ranks.first - @base..ranks.first - @base {
    invariant @tally.counts.size == before.size
    invariant every at, weight in @tally.counts {
      weight == if at < gone { 0 } else { before[at] }
    }

    @tally.set(gone, 0)
  }

  for rank in @ranks.end..ranks.end {
    invariant @tally.counts.size == rank - @base
    invariant every at, weight in @tally.counts {
      weight == if at < ranks.first - @base { 0 } else { before.get(at) else fresh }
    }

    proof weights_fit(@tally.counts + [fresh], ranks.first - @base, ranks.count(), @limit)
    @tally.push(fresh)
  }

  @ranks = ranks
}

// Takes a new limit, and keeps only the windows in `ranks`, with no room for those that have gone.
// They're all in the row already, since a new capacity makes no window.
pub fn Row.trim(edit self, ranks: Ranks, limit: Int) {
  proved require can_weigh(ranks.count(), limit)
  proved require every rank in ranks.first..ranks.end {
    @get(rank) is some(weight) and weight <= limit
  }

  claim @is_trimmed(old self, ranks, limit)

  if ranks == @ranks and @base == ranks.first {
    @limit = limit
  } else {
    self = Row(ranks, limit, rank => @get(rank) else never)
  }
}

// It has these ranks and this limit, and each of its windows weighs what it did.
pub spec fn Row.is_trimmed(self, before: Row, ranks: Ranks, limit: Int) -> Bool {
  @ranks == ranks
    and @limit == limit
    and every rank in ranks.first..ranks.end { @get(rank) == before.get(rank) }
}

// The sum of the weights before this rank.
pub spec fn Row.first_point(self, rank: Int) -> Int { prefix(@tally.counts, rank - @base) }

// The windows lie end to end, from 0 to the total.
pub proof fn points_are_in_a_row(row: Row, rank: Int) {
  claim row.first_point(row.ranks.first) == 0 and row.first_point(row.ranks.end) == row.total()
  claim if row.get(rank) is some(weight) {
    row.first_point(rank + 1) == row.first_point(rank) + weight
  }
}

pub proof fn ones_add_up(row: Row, end: Int) {
  require row.ranks.first <= end <= row.ranks.end
  require every rank in row.ranks.first..end { row.get(rank) == 1 }
  claim row.first_point(end) == end - row.ranks.first

  if end > row.ranks.first { ones_add_up(row, end - 1) }
}

proof fn prefix_is_within(weights: [Int], gone: Int, limit: Int, n: Int) {
  require is_within(weights, gone, limit), gone >= 0, 0 <= n <= weights.size
  claim 0 <= prefix(weights, n) <= max(n - gone, 0) * limit

  if n > 0 { prefix_is_within(weights, gone, limit, n - 1) }
}

proof fn weights_fit(weights: [Int], gone: Int, windows: Int, limit: Int) {
  require is_within(weights, gone, limit), can_weigh(windows, limit)
  require 0 <= gone <= weights.size <= gone + windows
  claim sum_fits(weights)

  prefix_is_within(weights, gone, limit, weights.size)
}
