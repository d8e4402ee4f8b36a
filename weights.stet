// The weights of a ring's windows, by episode number and rank. They follow the ring's Numbering.

import ./numbering { Numbering }
import ./row { Row }
import ./shape { Ranks }
import ./tally { Tally }

// An episode with no row has windows that all weigh 1. So until a weight changes, nothing is stored
// here, and the numbering's own counts serve as the episodes' totals.
pub type Weights {
  pub readonly limit: Int,
  pub readonly starting: Int,
  rows: Map<Size, Row>,
  peak_size: Size,  // The most rows that there have been since the map last gave memory back.
  totals: Tally?,   // Each episode's total weight, in the numbering's order.
} where 0 <= starting <= limit

pub fn Weights.new(
  limit: Int,
  starting: Int,
  take rows: Map<Size, Row>,
  numbering: Numbering,
) -> Weights {
  require 0 <= starting <= limit

  Weights { limit, starting, totals: totals_of(rows, numbering), peak_size: rows.size, rows }
}

pub fn Weights.set_starting(edit self, weight: Int) {
  require 0 <= weight <= @limit

  @starting = weight
}

pub fn Weights.total(self, numbering: Numbering) -> Int { @totals?.total else numbering.total() }

pub fn Weights.has_row(self, episode: Size) -> Bool { @rows.has(episode) }

// The weight of a valid window.
pub fn Weights.get(self, episode: Size, rank: Int) -> Int { @rows.get(episode)?.get(rank) else 1 }

// Returns the episode that has this point, and how many of its windows come before the point's.
pub fn Weights.find(self, point: Int, numbering: Numbering) -> (Size, Int) {
  require 0 <= point < @total(numbering)

  totals = @totals else return numbering.find(point)
  (at, within) = totals.find(point)
  episode = numbering.episodes[at]
  row = @rows.get(episode) else return (episode, within)
  (episode, row.find(within) - row.ranks.first)
}

// Sets the weight of one of an episode's windows, which have these `ranks`.
pub fn Weights.set(
  edit self,
  episode: Size,
  ranks: Ranks,
  rank: Int,
  weight: Int,
  numbering: Numbering,
) {
  require ranks.has(rank), 0 <= weight <= @limit

  if weight == @get(episode, rank) { return }
  @ensure_row(episode, ranks, numbering)
  @rows[episode].set(rank, weight)
  retotal(edit @totals, episode, @rows, numbering)
}

// Gives an episode a row if it has none, which changes no weight.
pub fn Weights.ensure_row(edit self, episode: Size, ranks: Ranks, numbering: Numbering) {
  if @rows.has(episode) { return }
  @rows[episode] = Row(ranks, proof_only(@limit), _ => 1)
  @peak_size = max(@peak_size, @rows.size)
  if @totals is none { @totals = totals_of(@rows, numbering) }
}

// Catches up with a numbering that has one more episode, with no windows.
pub fn Weights.follow_open(edit self) {
  if edit @totals is some(totals) { totals.push(0) }
}

// Catches up with a numbering that has dropped its forgotten episodes.
pub fn Weights.follow_renumbering(edit self, numbering: Numbering) {
  @totals = totals_of(@rows, numbering)
}

// Catches up with a numbering that has recounted an episode, whose windows now have these `ranks`.
// Its new windows take the starting weight if it has a row.
pub fn Weights.follow_recount(edit self, episode: Size, ranks: Ranks, numbering: Numbering) {
  if @totals is none { return }
  if ranks.count() == 0 {
    @remove_row(episode)
  } else if edit @rows.get(episode) is some(row) {
    row.slide(ranks, @starting)
  }

  retotal(edit @totals, episode, @rows, numbering)
}

fn Weights.remove_row(edit self, episode: Size) {
  if @rows.swap_remove(episode) is none { return }
  if @rows.size < @peak_size / 4 {
    @rows.shrink_to_fit()
    @peak_size = @rows.size
  }
}

fn totals_of(rows: Map<Size, Row>, numbering: Numbering) -> Tally? {
  if rows.is_empty() { return none }
  var totals = Tally()
  for at in 0..numbering.episodes.size { totals.push(total_at(at, rows, numbering)) }
  totals
}

fn retotal(edit totals: Tally?, episode: Size, rows: Map<Size, Row>, numbering: Numbering) {
  at = numbering.place_of(episode)
  if edit totals is some(tally) { tally.set(at, total_at(at, rows, numbering)) }
}

// The total weight of `numbering.episodes[at]`.
fn total_at(at: Int, rows: Map<Size, Row>, numbering: Numbering) -> Int {
  require 0 <= at < numbering.episodes.size

  rows.get(numbering.episodes[at])?.total() else numbering.count_at(at)
}
