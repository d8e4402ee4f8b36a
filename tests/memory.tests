// A ring's memory follows what it holds now.

import episodes { Ring, Shape }
import ./heap { Large, Producers, Traffic, heap_used, large, metered }

// The heap of a ring of open episodes once it's cut to `capacity`, `at_a_time` steps in each call,
// and again after its producers have gone on.
fn heap_after_cuts(made_at: Int, capacity: Int, at_a_time: Int, traffic: Traffic) -> (Int, Int) {
  metered(() => {
    var ring = Ring<Large>.new(made_at, Shape(32)), producers = Producers()
    producers.produce(edit ring, large, traffic, 16_000)
    while ring.capacity() > capacity {
      wanted = max(ring.capacity() - at_a_time, capacity)
      excess = ring.size() - wanted
      expect ring.set_capacity(wanted) == excess
    }

    at_first = heap_used()
    producers.produce(edit ring, large, traffic, 24_000)
    (at_first, heap_used())
  })
}

test "a ring of open episodes that's cut takes about as much as one made at that capacity" {
  traffic = Traffic { producers: each(1, 16) }
  (capacity, at_a_time) = (each(3600, 2080), each(8000, 25))
  cut = heap_after_cuts(8000, capacity, at_a_time, traffic)
  made = heap_after_cuts(capacity, capacity, at_a_time, traffic)
  expect cut.0 <= made.0 * 5 / 4 and cut.1 <= made.1 * 5 / 4
}
