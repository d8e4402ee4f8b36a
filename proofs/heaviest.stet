// Why a capacity is refused only for a weight that a caller can see. Each that's stored is a valid
// window's, so some handle reads it.

part of episodes

proof fn the_heaviest_decides<Step: Owned>(ring: Ring<Step>, limit: Int) {
  require limit >= 1
  claim ring.weighs_at_most(limit) == (ring.weights.heaviest() <= limit)

  if ring.weighs_at_most(limit) {
    prove every number, row in ring.weights.rows.entries {
      every rank in row.ranks.first..row.ranks.end { ring.weights.get(number, rank) <= limit }
    } by {
      nth_handle_has_nth_weight(ring, number, rank - row.ranks.first)
    }
  }
}
