// Stores the weights of a ring's windows, by episode number and rank. It follows the ring's
// Numbering, and never changes it. The calls that users make are in weight_calls.stet.

part specs/weight_table, proofs/weight_totals

import ./numbering { Numbering }
import ./room { LeanMap }
import ./row { Row, can_weigh, ones_add_up, points_are_in_a_row }
import ./shape { Extent, Ranks, Shape, rank_of_start, start_of_rank, valid_ranks }
import ./tally { Tally, prefix, prefix_grows, sum_fits }

// An episode with no row has windows that all weigh 1. So until a weight changes, nothing is stored
// here, and the numbering's own counts serve as the episodes' totals.
pub type WeightTable {
  pub readonly limit: Int,
  pub readonly starting: Int,
  pub readonly rows: LeanMap<Row>,
  totals: Tally?,  // Each episode's total weight, in the numbering's order.
} where 0 <= starting <= limit
  claim have_limit(@rows, @limit)
  claim @totals is not none or @rows.size() == 0
  claim every pub method except [follow_new_shape, follow_new_capacity] { @limit == old @limit }
  claim every pub method except [set_starting] { @starting == old @starting }

pub fn WeightTable.new(limit: Int) -> WeightTable {
  require limit >= 1

  WeightTable { limit, starting: 1, rows: LeanMap(), totals: none }
}

pub fn WeightTable.duplicate(self) -> WeightTable {
  WeightTable { ..self, rows: @rows.duplicate() }
}

pub fn WeightTable.set_starting(edit self, weight: Int) {
  require 0 <= weight <= @limit

  @starting = weight
}

pub fn WeightTable.total(self, numbering: Numbering) -> Int {
  @totals?.total else numbering.total()
}

// If not, every window weighs 1, and a recount leaves nothing to catch up with.
pub fn WeightTable.are_stored(self) -> Bool { @totals is not none }

// The weight of a valid window.
pub fn WeightTable.get(self, episode: Size, rank: Int) -> Int {
  claim 0 <= result <= max(@limit, 1)

  @rows.get(episode)?.get(rank) else 1
}

// The largest of the starting weight and those in the rows.
pub fn WeightTable.heaviest(self) -> Int {
  claim @starting <= result <= @limit
  claim every episode: Size {
    every rank: Int { @get(episode, rank) <= max(result, 1) }
  }

  claim result == @starting or any _, row in @rows.entries {
    any rank in row.ranks.first..row.ranks.end { row.get(rank) == result }
  }

  var heaviest = @starting
  for _, row in @rows.entries {
    invariant every done: Size {
      if not _rest.has(done) and @rows.get(done) is some(seen) { seen.heaviest() <= heaviest }
    }

    heaviest = max(heaviest, row.heaviest())
  }

  heaviest
}

// Returns the episode that has this point, and how many of its windows come before the point's.
pub fn WeightTable.find(self, point: Int, numbering: Numbering) -> (Size, Int) {
  require 0 <= point < @total(numbering)
  proved require @follows(numbering)
  claim any at, listed in numbering.episodes {
    listed == result.0
      and 0 <= result.1 < numbering.counts()[at]
      and 0 <= point - @first_point(at, result.1, numbering) < @nth(listed, result.1)
  }

  totals = @totals else return numbering.find(point)
  (at, within) = totals.find(point)
  episode = numbering.episodes[at]
  row = @rows.get(episode) else return (episode, within)
  (episode, row.find(within) - row.ranks.first)
}

// Sets the weight of one of an episode's windows, which have these `ranks`.
pub fn WeightTable.set(
  edit self,
  episode: Size,
  ranks: Ranks,
  rank: Int,
  weight: Int,
  numbering: Numbering,
) {
  require ranks.has(rank), 0 <= weight <= @limit
  proved require @follows(numbering) and @has_windows(episode, ranks, numbering)
  claim @follows(numbering) and @has_changed_only(old self, episode, ranks)
  claim every other: Int {
    @get(episode, other) == if other == rank { weight } else { (old self).get(episode, other) }
  }

  if weight == @get(episode, rank) { return }
  @ensure_row(episode, ranks, numbering)
  @rows.entries[episode].set(rank, weight)
  @retotal(episode, numbering)
}

// Gives an episode a row if it has none, which changes no weight.
pub fn WeightTable.ensure_row(edit self, episode: Size, ranks: Ranks, numbering: Numbering) {
  proved require @follows(numbering) and @has_windows(episode, ranks, numbering)
  claim @follows(numbering) and @has_changed_only(old self, episode, ranks) and @rows.has(episode)
  claim every rank: Int { @get(episode, rank) == (old self).get(episode, rank) }

  if @rows.has(episode) { return }
  proof each_count_can_be_weighed(numbering, @limit)
  @rows.entries[episode] = Row(ranks, @limit, _ => 1)
  proof ones_add_up(@rows.entries[episode], ranks.end)
  proof totals_fit(@rows, @limit, numbering)
  if @totals is none { @totals = totals_of(@rows, numbering) }
}

// Catches up with a numbering that has gained an episode, which has no windows yet.
pub fn WeightTable.follow_new_episode(edit self, numbering: Numbering) {
  proved require @follows_all_but_newest(numbering)
  claim @follows(numbering) and identical(@rows, old @rows)

  if edit @totals is some(totals) { totals.push(0) }
}

// Catches up with a numbering that has dropped its forgotten episodes.
pub fn WeightTable.follow_renumbering(edit self, numbering: Numbering) {
  proved require rows_fit(@rows, @limit, numbering)
  claim @follows(numbering) and identical(@rows, old @rows)

  proof totals_fit(@rows, @limit, numbering)
  @totals = totals_of(@rows, numbering)
}

// Catches up with a numbering that has recounted an episode, whose windows now have these `ranks`.
// Its new windows take the starting weight if it has a row.
pub fn WeightTable.follow_recount(edit self, episode: Size, ranks: Ranks, numbering: Numbering) {
  proved require @follows_except(episode, numbering) and is_counted(episode, ranks, numbering)
  claim @follows(numbering) and @has_changed_only(old self, episode, ranks)
  claim @rows.has(episode) == ((old @rows).has(episode) and ranks.count() > 0)
  claim every number: Size {
    every rank: Int {
      if number != episode or ranks.has(rank) { @due(number, rank) == (old self).due(number, rank) }
    }
  }

  proof each_count_can_be_weighed(numbering, @limit)
  if ranks.count() == 0 {
    @remove_row(episode)
  } else if edit @rows.entries.get(episode) is some(row) {
    row.slide(ranks, @starting)
  }

  @retotal(episode, numbering)
}

// Catches up with a new shape, which gives a new limit and new ranks.
pub fn WeightTable.follow_new_shape(
  edit self,
  limit: Int,
  numbering: Numbering,
  before: Shape,
  after: Shape,
  extent_of: pure fn(Size) -> Extent?,
) {
  require @starting <= limit
  proved require can_weigh(numbering.total(), limit)
  proved require if before.length == after.length { @limit == limit }
  proved require every at, listed in numbering.episodes {
    numbering.counts()[at] == valid_ranks(extent_of(listed), after).count()
  }

  claim @limit == limit and @follows(numbering)
  claim every episode: Size {
    if @rows.get(episode) is some(row) {
      row.ranks == valid_ranks(extent_of(episode), after) and row.ranks.count() > 0
    }
  }

  claim every episode in numbering.episodes {
    is_reshaped(@rows, old self, episode, extent_of(episode), before, after)
  }

  proof each_count_can_be_weighed(numbering, limit)
  may_keep_weights = before.length == after.length and @are_stored()
  var rows = LeanMap<Row>.new()
  for at, episode in numbering.episodes {
    invariant have_limit(rows, limit) and every number: Size {
      if rows.get(number) is some(row) {
        numbering.episodes[..at].has(number)
          and row.ranks == valid_ranks(extent_of(number), after)
          and row.ranks.count() > 0
      }
    }

    invariant every done in numbering.episodes[..at] {
      is_reshaped(rows, self, done, extent_of(done), before, after)
    }

    // Otherwise all its windows will weigh 1, which takes no row.
    if @starting != 1 or (may_keep_weights and @rows.has(episode)) {
      row = @reshaped_row(episode, extent_of(episode), before, after, limit)
      if row.ranks.count() > 0 { rows.entries[episode] = row }
    }
  }

  @rows = rows
  @limit = limit
  proof totals_fit(@rows, @limit, numbering)
  @totals = totals_of(@rows, numbering)
}

fn WeightTable.reshaped_row(
  self,
  episode: Size,
  extent: Extent?,
  before: Shape,
  after: Shape,
  limit: Int,
) -> Row {
  proved require can_weigh(valid_ranks(extent, after).count(), limit)
  proved require @starting <= limit and if before.length == after.length { @limit == limit }
  claim result.ranks == valid_ranks(extent, after) and result.limit == limit
  claim every rank: Int {
    if result.get(rank) is some(weight) {
      weight == @reshaped_weight(episode, extent, before, after, rank)
    }
  }

  Row(
    valid_ranks(extent, after),
    limit,
    rank => @reshaped_weight(episode, extent, before, after, rank),
  )
}

// The weight of the window that has this rank under the new shape. One that was valid before, with
// the same start and length, keeps its weight.
pub fn WeightTable.reshaped_weight(
  self,
  episode: Size,
  extent: Extent?,
  before: Shape,
  after: Shape,
  rank: Int,
) -> Int {
  if before.length == after.length
      and valid_ranks(extent, after).has(rank)
      and rank_of_start(start_of_rank(rank, after), extent, before) is some(was) {
    @get(episode, was)
  } else {
    @starting
  }
}

// Catches up with a new capacity, which gives a new limit and can only have taken windows away.
// The rows change in place, so that at most one of them is ever held twice.
pub fn WeightTable.follow_new_capacity(
  edit self,
  limit: Int,
  numbering: Numbering,
  kept_ranks: pure fn(Size) -> Ranks,
) {
  require @starting <= limit
  proved require can_weigh(numbering.total(), limit)
  proved require every episode: Size { can_weigh(kept_ranks(episode).count(), limit) }
  proved require every episode: Size {
    every rank: Int { @get(episode, rank) <= limit }
  }

  proved require every episode, row in @rows.entries {
    every rank: Int {
      if kept_ranks(episode).has(rank) { row.ranks.has(rank) }
    }
  }

  proved require every at, listed in numbering.episodes {
    numbering.counts()[at] == kept_ranks(listed).count()
  }

  claim @limit == limit and @follows(numbering)
  claim every episode: Size {
    if @rows.get(episode) is some(row) {
      row.ranks == kept_ranks(episode) and row.ranks.count() > 0
    }
  }

  claim every episode: Size {
    every rank: Int {
      if kept_ranks(episode).has(rank) { @get(episode, rank) == (old self).get(episode, rank) }
    }
  }

  trim_rows(edit @rows, limit, kept_ranks)
  @rows.retain(row => row.ranks.count() > 0)
  @rows.shrink()
  @limit = limit
  proof totals_fit(@rows, @limit, numbering)
  @totals = totals_of(@rows, numbering)
}

fn WeightTable.retotal(edit self, episode: Size, numbering: Numbering) {
  proved require @follows_except(episode, numbering) and rows_fit(@rows, @limit, numbering)
  proved require numbering.episodes.has(episode)
  claim @follows(numbering) and identical(@rows, old @rows)

  if edit @totals is some(totals) {
    at = numbering.place_of(episode)
    total = total_at(at, @rows, numbering)
    proof totals_fit(@rows, @limit, numbering)
    totals.set(at, total)
  }
}

fn WeightTable.remove_row(edit self, episode: Size) {
  claim not @rows.has(episode)
  claim every other: Size {
    other == episode or identical(@rows.get(other), (old @rows).get(other))
  }

  if @rows.remove(episode) { @rows.shrink_if_sparse() }
}

fn trim_rows(edit rows: LeanMap<Row>, limit: Int, kept_ranks: pure fn(Size) -> Ranks) {
  proved require every episode: Size { can_weigh(kept_ranks(episode).count(), limit) }
  proved require every episode, row in rows.entries {
    every rank: Int {
      if kept_ranks(episode).has(rank) { row.get(rank) is some(weight) and weight <= limit }
    }
  }

  claim every episode: Size {
    if (old rows).get(episode) is some(was) {
      rows.get(episode) is some(row) and row.is_trimmed(was, kept_ranks(episode), limit)
    } else {
      not rows.has(episode)
    }
  }

  for episode, edit row in rows.entries { row.trim(kept_ranks(episode), limit) }
}

fn totals_of(rows: LeanMap<Row>, numbering: Numbering) -> Tally? {
  proved require sum_fits(true_totals(rows, numbering))
  claim if result is some(tally) {
    tally.counts == true_totals(rows, numbering)
  } else {
    rows.size() == 0
  }

  if rows.size() == 0 { return none }
  spec all = true_totals(rows, numbering)
  var totals = Tally()
  for at in 0..numbering.episodes.size {
    invariant totals.counts == all[..at]

    proof first_part_fits(all, at + 1)
    total = total_at(at, rows, numbering)
    totals.push(total)
  }

  totals
}

// The total weight of `numbering.episodes[at]`.
fn total_at(at: Int, rows: LeanMap<Row>, numbering: Numbering) -> Int {
  require 0 <= at < numbering.episodes.size
  claim result >= 0

  rows.get(numbering.episodes[at])?.total() else numbering.count_at(at)
}
