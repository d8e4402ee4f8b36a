type Small = Int where 0 <= it <= 4
type Change = slide(Small, Small, Small) | set(u8, Small)

fn expect_same(row: Row, first: Int, weights: [Int]) {
  var point = 0
  for offset, weight in weights {
    expect row.get(first + offset) == weight
    for _ in 0..weight {
      expect row.find(point) == first + offset
      point += 1
    }
  }

  expect row.total() == point
  expect row.get(first - 1) is none and row.get(first + weights.size) is none
  expect row.tally.counts.size <= 2 * weights.size
}

test "it agrees with a list that never forgets" (changes: List<Change>) {
  var weights: List<Int> = [0, 1, 2], first = 1
  var row = Row(Ranks { first, end: 3 }, 4, rank => rank)
  for change in changes {
    match change {
      :slide(gone, added, fresh) => {
        weights.grow_by(added, fresh)
        first = min(first + gone, weights.size)
        row.slide(Ranks { first, end: weights.size }, fresh)
      }
      :set(pick, weight) => if first < weights.size {
        rank = first + Int(pick) % (weights.size - first)
        row.set(rank, weight)
        weights[rank] = weight
      }
    }

    expect_same(row, first, weights[first..])
  }
}
