// The terms that the weight table's claims are written in. None of this runs.

part of weight_table

// What a window with this rank weighs, or would weigh if a recount found it valid.
pub spec fn WeightTable.due(self, episode: Size, rank: Int) -> Int {
  opaque

  if @rows.get(episode) is some(row) { row.get(rank) else @starting } else { 1 }
}

// The weight of the window that has `offset` others before it in its episode.
pub spec fn WeightTable.nth(self, episode: Size, offset: Int) -> Int {
  if @rows.get(episode) is some(row) and 0 <= offset < row.ranks.count() {
    @get(episode, row.ranks.first + offset)
  } else {
    1
  }
}

// Where the points of `numbering.episodes[at]` begin.
pub spec fn WeightTable.episode_point(self, at: Int, numbering: Numbering) -> Int {
  if @totals is some(totals) { prefix(totals.counts, at) } else { numbering.first_index(at) }
}

// Where that episode's points go on after its first `offset` windows.
pub spec fn WeightTable.first_point(self, at: Int, offset: Int, numbering: Numbering) -> Int {
  require 0 <= at < numbering.episodes.size

  within = if @rows.get(numbering.episodes[at]) is some(row) {
    row.first_point(row.ranks.first + offset)
  } else {
    offset
  }

  @episode_point(at, numbering) + within
}

// The rows and the totals are up to date with this numbering.
pub spec fn WeightTable.follows(self, numbering: Numbering) -> Bool {
  @follows_except(none, numbering)
}

// The same, but for one episode whose row and total may be stale.
pub spec fn WeightTable.follows_except(self, stale: Size?, numbering: Numbering) -> Bool {
  can_weigh(numbering.total(), @limit)
    and if @totals is some(totals) {
      totals.counts.size == numbering.episodes.size and every at, listed in numbering.episodes {
        stale == listed
          or (row_fits(at, @rows, numbering)
            and totals.counts[at] == total_at(at, @rows, numbering))
      }
    }
}

// The same, but for the newest episode, which has no windows, no row and no total yet.
pub spec fn WeightTable.follows_all_but_newest(self, numbering: Numbering) -> Bool {
  newest = numbering.episodes.size - 1
  newest >= 0
    and numbering.counts()[newest] == 0
    and not @rows.has(numbering.episodes[newest])
    and can_weigh(numbering.total(), @limit)
    and if @totals is some(totals) {
      totals.counts.size == newest and every at in 0..newest {
        row_fits(at, @rows, numbering) and totals.counts[at] == total_at(at, @rows, numbering)
      }
    }
}

// Each row has as many weights as its episode has windows, and all of them can be added up.
pub spec fn rows_fit(rows: LeanMap<Row>, limit: Int, numbering: Numbering) -> Bool {
  can_weigh(numbering.total(), limit)
    and every at, _ in numbering.episodes { row_fits(at, rows, numbering) }
}

spec fn row_fits(at: Int, rows: LeanMap<Row>, numbering: Numbering) -> Bool {
  require 0 <= at < numbering.episodes.size

  if rows.get(numbering.episodes[at]) is some(row) { row.ranks.count() == numbering.counts()[at] }
}

pub spec fn have_limit(rows: LeanMap<Row>, limit: Int) -> Bool {
  every episode: Size {
    if rows.get(episode) is some(row) { row.limit == limit }
  }
}

pub spec fn is_counted(episode: Size, ranks: Ranks, numbering: Numbering) -> Bool {
  numbering.episodes.has(episode) and every at, listed in numbering.episodes {
    if listed == episode { numbering.counts()[at] == ranks.count() }
  }
}

pub spec fn WeightTable.has_windows(
  self,
  episode: Size,
  ranks: Ranks,
  numbering: Numbering,
) -> Bool {
  is_counted(episode, ranks, numbering)
    and if @rows.get(episode) is some(row) { row.ranks == ranks }
}

// No other episode's row has changed, and if this one has a row, it has these ranks.
pub spec fn WeightTable.has_changed_only(
  self,
  before: WeightTable,
  episode: Size,
  ranks: Ranks,
) -> Bool {
  (if @rows.get(episode) is some(row) { row.ranks == ranks }) and every other: Size {
    other == episode or identical(@rows.get(other), before.rows.get(other))
  }
}

// Under the new shape, `rows` gives each of this episode's windows the weight that it should have.
pub spec fn is_reshaped(
  rows: LeanMap<Row>,
  table: WeightTable,
  episode: Size,
  extent: Extent?,
  before: Shape,
  after: Shape,
) -> Bool {
  every rank: Int {
    if valid_ranks(extent, after).has(rank) {
      (rows.get(episode)?.get(rank) else 1)
        == table.reshaped_weight(episode, extent, before, after, rank)
    }
  }
}

// An episode's windows lie end to end, from its own first point to the next episode's.
pub proof fn points_are_in_order(weights: WeightTable, at: Int, offset: Int, numbering: Numbering) {
  require weights.follows(numbering), 0 <= at < numbering.episodes.size
  require 0 <= offset <= numbering.counts()[at]

  spec point = weights.first_point(at, offset, numbering)
  claim if offset == 0 { point == weights.episode_point(at, numbering) }
  claim if offset == numbering.counts()[at] {
    point == weights.episode_point(at + 1, numbering)
  } else {
    weights.first_point(at, offset + 1, numbering)
      == point + weights.nth(numbering.episodes[at], offset)
  }

  if weights.rows.get(numbering.episodes[at]) is some(row) {
    points_are_in_a_row(row, row.ranks.first + offset)
  }
}
