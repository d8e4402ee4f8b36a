// Why the episodes' total weights add up to an Int. None is more than the limit for each window.

part of weight_table

spec fn true_totals(rows: LeanMap<Row>, numbering: Numbering) -> [Int] {
  opaque

  claim result.size == numbering.episodes.size
  claim every at in 0..numbering.episodes.size { result[at] == total_at(at, rows, numbering) }

  range_list(0, numbering.episodes.size).map(at => total_at(at, rows, numbering))
}

proof fn totals_fit(rows: LeanMap<Row>, limit: Int, numbering: Numbering) {
  require have_limit(rows, limit), rows_fit(rows, limit, numbering)
  claim sum_fits(true_totals(rows, numbering))

  prefix_is_scaled(true_totals(rows, numbering), numbering.counts(), limit, numbering.episodes.size)
}

proof fn prefix_is_scaled(totals: [Int], counts: [Int], limit: Int, n: Int) {
  require 0 <= n <= totals.size, totals.size == counts.size
  require every at, total in totals { total <= counts[at] * limit }
  claim prefix(totals, n) <= prefix(counts, n) * limit

  if n > 0 { prefix_is_scaled(totals, counts, limit, n - 1) }
}

proof fn each_count_can_be_weighed(numbering: Numbering, limit: Int) {
  require can_weigh(numbering.total(), limit)
  claim every at, count in numbering.counts() { can_weigh(count, limit) } by {
    prefix_grows(numbering.counts(), 0, at)
  }
}

proof fn first_part_fits(counts: [Int], size: Int) {
  require sum_fits(counts), 0 <= size <= counts.size, every count in counts { count >= 0 }
  claim sum_fits(counts[..size])
}
