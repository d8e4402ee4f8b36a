// Weights, as a user of the package sees them.

import episodes { BadCapacity, BadWeight, Ring, Shape, StartingWeightTooLarge }
import ./rings { add_episode, handle_at, weights }

// The episode's number and the start of the window at each point.
fn owners_of_points(ring: Ring<Int>) -> List<(Int, Int)> {
  List.filled_by(ring.total_weight(), point => {
    handle = ring.locate_point(point) else panic("the point is in range")
    (Int(handle.episode.number), handle.start)
  })
}

fn drawn_starts(ring: Ring<Int>, count: Int, seed: Int) -> List<Int> {
  ring.draw_batch(count, seed).draws.map(draw => draw.window.handle.start)
}

fn set_weights(edit ring: Ring<Int>, by_index: [Int]) {
  for index, weight in by_index { expect ring.set_weight(handle_at(ring, index), weight) }
}

// A full ring whose windows start at -1, 0, 1 and 2, and weigh 1, 5, 0 and 1.
fn weighted_ring() -> Ring<Int> {
  var ring = Ring<Int>.new(4, Shape(3, pad_before: 1, pad_after: 1))
  episode = add_episode(edit ring, [10, 20, 30, 40])
  ring.finish(episode)
  expect List.filled_by(4, index => handle_at(ring, index).start) == [-1, 0, 1, 2]
  expect ring.total_weight() == 4
  expect ring.set_weight(handle_at(ring, 1), 5)
  expect ring.set_weight(handle_at(ring, 2), 0)
  ring
}

test "weights add up, and leave the indexes alone" {
  ring = weighted_ring()
  expect weights(ring) == [1, 5, 0, 1] and ring.total_weight() == 7
  expect ring.window_count() == 4 and ring.locate(2)?.start == 1
}

test "each window owns as many points as its weight" {
  ring = weighted_ring()
  expect owners_of_points(ring) == [(0, -1), (0, 0), (0, 0), (0, 0), (0, 0), (0, 0), (0, 2)]
  expect ring.locate_point(each(Int.min_value(), -1, 7, Int.max_value())) is none
}

test "an update that comes after its window's eviction sets nothing" {
  var ring = weighted_ring()
  kept = handle_at(ring, 1)
  add_episode(edit ring, [99])
  expect ring.total_weight() == 1
  expect not ring.set_weight(kept, 9)
  expect ring.weight(kept) is none and ring.total_weight() == 1
}

test "a weight that's out of range fails, whatever the handle" {
  var ring = weighted_ring()
  most = Int.max_value() / 12
  handle = each(handle_at(ring, 0), handle_at(weighted_ring(), 0))
  bad = each(Int.min_value(), -1, most + 1, Int.max_value())
  expect ring.weight_limit() == most
  expect ring.set_weight(handle, bad) fails BadWeight { weight, limit }
    and weight == bad
    and limit == most
  expect weights(ring) == [1, 5, 0, 1]
  expect ring.set_weight(handle_at(ring, 0), most)
  expect "{BadWeight { weight: -1, limit: 7 }}" == "a weight must be from 0 to 7, but is -1"
}

test "a new shape keeps the weights of the windows that stay, and forgets the rest for good" {
  var ring = Ring<Int>.new(10, Shape(2))
  add_episode(edit ring, [10, 11, 12, 13, 14])
  set_weights(edit ring, [2, 3, 4, 5])
  kept = handle_at(ring, 1)
  ring.set_shape(Shape(2, stride: 2))
  expect not ring.set_weight(kept, 9)
  expect ring.total_weight() == 6
  expect ring.fetch(kept)?.steps == [11, 12] and ring.weight(kept) is none
  ring.set_shape(Shape(2))
  expect weights(ring) == [2, 1, 4, 1]
  ring.set_shape(Shape(2, pad_before: 1))
  expect weights(ring) == [1, 2, 1, 4, 1]
  ring.set_shape(Shape(3))
  expect weights(ring) == [1, 1, 1] and ring.weight(kept) is none
}

test "a duplicate begins with the same weights, and then has its own" {
  ring = weighted_ring()
  var twin = ring.duplicate()
  expect drawn_starts(twin, 20, seed: 1) == drawn_starts(ring, 20, seed: 1)
  expect not twin.set_weight(handle_at(ring, 1), 2)
  expect twin.weight(handle_at(ring, 1)) is none and twin.total_weight() == 7
  expect twin.set_weight(handle_at(twin, 1), 2)
  expect twin.total_weight() == 4 and ring.total_weight() == 7
}

test "a window takes the starting weight of the moment that it becomes valid" {
  var ring = Ring<Int>.new(10, Shape(2, pad_after: 1))
  a = ring.open()
  b = ring.open()
  for step in [1, 2] { ring.append(a, step) }
  expect ring.starting_weight() == 1
  ring.set_starting_weight(4)
  for step in [7, 8] { ring.append(b, step) }
  ring.append(a, 3)
  ring.set_starting_weight(9)
  ring.finish(a)
  ring.abandon(b)
  expect ring.total_weight() == 18
  expect owners_of_points(ring)
    == [(0, 0)] + List.filled(4, (0, 1)) + List.filled(9, (0, 2)) + List.filled(4, (1, 0))
}

test "the starting weight can be the limit, and then a longer shape is refused" {
  var ring = Ring<Int>.new(4, Shape(2))
  most = (1 << 60) - 1
  bad = each(-1, most + 1)
  expect ring.weight_limit() == most
  expect ring.set_starting_weight(bad) fails BadWeight { weight, limit }
    and weight == bad
    and limit == most
  expect ring.starting_weight() == 1
  ring.set_starting_weight(most)
  add_episode(edit ring, [1, 2, 3, 4, 5])
  expect ring.total_weight() == 3 * most
  expect ring.set_shape(Shape(3)) fails StartingWeightTooLarge { weight, limit }
    and weight == most
    and limit == Int.max_value() / 12
  expect ring.shape.length == 2 and ring.weight_limit() == most
  expect weights(ring) == [most, most, most]
  expect "{StartingWeightTooLarge { weight: 9, limit: 7 }}"
    == "the new shape limits weights to 7, but the starting weight is 9"
}

test "a shape that's too long for the capacity fails for that, whatever the starting weight" {
  var ring = Ring<Int>.new(200, Shape(1))
  ring.set_starting_weight(each(0, ring.weight_limit()))
  expect ring.set_shape(Shape(1 << 56)) fails BadCapacity { .. }
}

test "a ring whose total is exactly 2^63 - 1 can take more steps" {
  var ring = Ring<Int>.new(each(1, 7), Shape(1))  // These leave no remainder.
  ring.set_starting_weight(ring.weight_limit())
  for steps in [20, 1, 1, 3, 20] {
    add_episode(edit ring, List.filled(steps, 0))
    expect ring.total_weight() == Int.max_value()
    expect ring.locate_point(Int.max_value() - 1) == ring.locate(ring.window_count() - 1)
  }
}

test "nearly 2^63 windows take no memory, so long as their weights don't change" {
  length = 1 << 56
  var ring = Ring<Int>.new(127, Shape(length, pad_before: length - 1, pad_after: length - 1))
  ring.set_starting_weight(1)
  for step in 0..300 {
    episode = add_episode(edit ring, [step])
    ring.finish(episode)
  }

  ring.set_shape(ring.shape)
  last = handle_at(ring, 127 * length - 1)
  expect ring.set_weight(last, 1)
  expect ring.weight(last) == 1 and ring.duplicate().total_weight() == 127 * length
  expect ring.locate_point(127 * length - 1) == last
}

test "a batch has no window that's evicted or weighs 0" (seed: Int) {
  var ring = weighted_ring()
  add_episode(edit ring, [99])
  batch = ring.draw_batch(3, seed, :constant(0))
  expect batch.draws.size == 3 and batch.total_weight == 1 and batch.window_count == 2
  for draw in batch.draws {
    expect draw.window.steps == [30, 40, 0] and draw.window.mask == [true, true, false]
    expect draw.weight == 1
  }

  expect ring.set_weight(batch.draws[0].window.handle, 0)
  empty = ring.draw_batch(3, seed)
  expect empty.draws.is_empty() and empty.total_weight == 0 and empty.window_count == 2
}

test "windows are drawn in proportion to their weights, however large those are" {
  var ring = Ring<Int>.new(3, Shape(1))
  add_episode(edit ring, [1, 2, 3])
  unit = each(1, ring.weight_limit() / 3)
  set_weights(edit ring, [unit, 0, 3 * unit])
  starts = drawn_starts(ring, 40_000, seed: each(0, -1))
  expect starts.size == 40_000 and not starts.has(1)
  expect 9500 <= starts.count(start => start == 0) <= 10_500

  // If the draws are independent, the first window is both of a pair one time in 16.
  expect 1100 <= starts.chunks(2).filter(pair => pair == [0, 0]).size <= 1400
}

test "a batch is empty if its count is below 1" {
  expect drawn_starts(weighted_ring(), each(0, -1, Int.min_value()), seed: 1) == []
}

test "draws depend on the seed, and not on how the weights came about" {
  var plain = Ring<Int>.new(100, Shape(1))
  for _ in 0..10 { add_episode(edit plain, List.filled(10, 0)) }
  var restored = plain.duplicate()
  set_weights(edit restored, [7])
  set_weights(edit restored, [1])
  expect drawn_starts(plain, 20, seed: 5) == drawn_starts(restored, 20, seed: 5)
  expect drawn_starts(plain, 20, seed: 5) != drawn_starts(plain, 20, seed: 6)
}

test "a seed gives the draws that it always has" {
  expect drawn_starts(weighted_ring(), 12, seed: 7) == [0, 0, 0, 2, 2, 2, -1, -1, 0, 0, 0, 0]
}
