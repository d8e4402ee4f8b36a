type Count = Int where 0 <= it <= 3
type Change = push(Count) | set(u8, Count)

fn expect_same(tally: Tally, counts: [Int]) {
  var n = 0
  for at, count in counts {
    for offset in 0..count {
      expect tally.find(n) == (at, offset)
      n += 1
    }
  }

  expect tally.total == n
}

test "it agrees with counting along a list" (changes: List<Change>) {
  var tally = Tally(), counts = List<Int>()
  for change in changes {
    match change {
      :push(count) => {
        tally.push(count)
        counts.push(count)
      }
      :set(pick, count) => if not counts.is_empty() {
        at = Int(pick) % counts.size
        tally.set(at, count)
        counts[at] = count
      }
    }

    expect_same(tally, counts)
  }
}

test "a deep tree is right on each side of a power of two" {
  size = each(1023, 1024, 1025)
  var tally = Tally()
  for at in 0..size { tally.push(at % 3) }
  expect_same(tally, List.filled_by(size, at => at % 3))
  for at in 0..size { tally.set(at, at % 5) }
  expect_same(tally, List.filled_by(size, at => at % 5))
}
