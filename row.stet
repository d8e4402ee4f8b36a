// The weights of one episode's windows, by rank. Windows come at the end and go from the front.

import ./shape { Ranks }
import ./tally { Tally }

// The tally begins at the rank `base`. A window that has gone stays in it for a while, weighing 0.
pub type Row { pub readonly ranks: Ranks, base: Int, tally: Tally }

pub fn Row.new(ranks: Ranks, weight_of: pure fn(Int) -> Int) -> Row {
  var tally = Tally()
  for rank in ranks.first..ranks.end { tally.push(weight_of(rank)) }
  Row { ranks, base: ranks.first, tally }
}

pub fn Row.total(self) -> Int { @tally.total }

pub fn Row.get(self, rank: Int) -> Int? {
  if @ranks.has(rank) { @tally.counts[rank - @base] } else { none }
}

pub fn Row.set(edit self, rank: Int, weight: Int) {
  require @ranks.has(rank), weight >= 0

  @tally.set(rank - @base, weight)
}

// Returns the rank of the window that owns this point.
pub fn Row.find(self, point: Int) -> Int {
  require 0 <= point < @total()

  @base + @tally.find(point).0
}

// Forgets the windows that aren't in `ranks`, and gives the weight `fresh` to those that are new.
pub fn Row.slide(edit self, ranks: Ranks, fresh: Int) {
  require fresh >= 0

  // The tally is built afresh once the windows that have gone outnumber the rest, which gives their
  // memory back and spreads the cost thinly.
  overlaps = @ranks.first <= ranks.first <= @ranks.end <= ranks.end
  if not overlaps or ranks.first - @base > ranks.count() {
    self = Row(ranks, rank => @get(rank) else fresh)
    return
  }

  for gone in @ranks.first..ranks.first { @tally.set(gone - @base, 0) }
  for _ in @ranks.end..ranks.end { @tally.push(fresh) }
  @ranks = ranks
}
