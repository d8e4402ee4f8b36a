// Changing the capacity of a ring that's in use, as a user of the package sees it.

import episodes { BadCapacity, BadWeight, Extent, Ring, Shape, WeightTooLarge }
import ./rings { add_episode, handles, places, weights, windows }

fn ring_of_four_steps() -> Ring<Int> {
  var ring = Ring<Int>.new(4, Shape(2))
  add_episode(edit ring, [1, 2, 3, 4])
  ring
}

test "a larger ring evicts nothing until it's full again" {
  var ring = Ring<Int>.new(4, Shape(3, pad_before: 1, pad_after: 1))
  a = add_episode(edit ring, [10, 20, 30, 40])
  ring.finish(a)
  expect ring.set_capacity(6) == 0
  expect ring.size() == 4 and ring.window_count() == 4
  b = add_episode(edit ring, [1, 2])
  expect ring.size() == 6 and ring.window_count() == 5
  ring.append(b, 3)
  expect ring.step(a, 0) is none
  expect places(ring) == [(a, 1), (a, 2), (b, -1), (b, 0)]
}

test "a smaller ring evicts its oldest steps, whichever episodes have them" {
  var ring = Ring<Int>.new(10, Shape(2))
  a = ring.open()
  b = ring.open()
  for step in [1, 2, 3] {
    ring.append(a, step)
    ring.append(b, 10 + step)
  }

  expect ring.set_capacity(3) == 3
  expect windows(ring) == [[12, 13]] and places(ring) == [(b, 1)]
  ring.append(a, 4)
  expect ring.step(b, 1) is none
  expect windows(ring) == [[3, 4]] and places(ring) == [(a, 2)]
}

test "windows that stay keep their handles and weights, and those that go never come back" {
  var ring = Ring<Int>.new(4, Shape(3, pad_before: 1, pad_after: 1))
  episode = add_episode(edit ring, [10, 20, 30, 40])
  ring.finish(episode)
  kept = handles(ring)
  for index, handle in kept { expect ring.set_weight(handle, index + 2) }
  for (capacity, evicted) in [(3, 1), (4, 0)] {
    expect ring.set_capacity(capacity) == evicted
    expect ring.size() == 3 and ring.total_weight() == 9
    for handle in kept[..2] {
      expect ring.is_evicted(handle) and ring.weight(handle) is none
    }

    expect handles(ring) == kept[2..]
    expect windows(ring, :constant(0)) == [[20, 30, 40], [30, 40, 0]] and weights(ring) == [4, 5]
  }
}

test "an episode that loses all its steps is forgotten if it's closed, and goes on if it's open" {
  var ring = Ring<Int>.new(5, Shape(1))
  a = add_episode(edit ring, [1, 2])
  ring.finish(a)
  b = add_episode(edit ring, [3])
  add_episode(edit ring, [4, 5])
  expect ring.set_capacity(2) == 3
  expect ring.extent(a) is none and ring.find_episode(a.number) is none
  expect ring.extent(b) == Extent { first: 1, end: 1, status: :open }
  ring.append(b, 6)
  expect ring.step(b, 1) == 6 and windows(ring) == [[6], [5]]
}

test "a capacity that a new ring would refuse fails in the same way, whatever the weights" {
  var ring = ring_of_four_steps()
  ring.set_starting_weight(each(1, ring.weight_limit()))
  bad = each(0, -1, 1 << 62, Int.min_value(), Int.max_value())
  expect Ring<Int>.new(bad, ring.shape) fails BadCapacity { capacity, length: 2 }
    and capacity == bad
  expect ring.set_capacity(bad) fails BadCapacity { capacity, length: 2 } and capacity == bad
  expect ring.capacity() == 4 and ring.window_count() == 3
}

test "the present capacity evicts nothing, and one that's shorter than a window is allowed" {
  var ring = ring_of_four_steps()
  expect ring.set_capacity(4) == 0 and ring.window_count() == 3
  expect ring.set_capacity(1) == 3
  expect ring.size() == 1 and ring.window_count() == 0
}

test "a duplicate has the capacity of the moment that it was made" {
  var ring = ring_of_four_steps()
  earlier = ring.duplicate()
  ring.set_capacity(2)
  later = ring.duplicate()
  expect earlier.capacity() == 4 and earlier.window_count() == 3
  expect ring.capacity() == 2 and ring.window_count() == 1
  expect later.capacity() == 2 and later.window_count() == 1
}

test "the weight limit, and the shapes that are allowed, follow the capacity" {
  var ring = ring_of_four_steps()
  last = handles(ring)[2]
  ring.set_weight(last, each(1, 2))
  ring.set_capacity(2)
  expect ring.weight_limit() == Int.max_value() / 4
  expect ring.set_weight(last, Int.max_value() / 4)
  ring.set_weight(last, 1)
  ring.set_capacity((1 << 62) - 1)
  expect ring.weight_limit() == 1
  expect ring.set_weight(last, 2) fails BadWeight { weight: 2, limit: 1 }
  expect ring.set_shape(Shape(3)) fails BadCapacity { .. }
}

test "a capacity whose limit is below a window's weight or the starting weight is refused" {
  var ring = ring_of_four_steps()
  most = Int.max_value() / 10
  (window, starting) = each((most + 1, 0), (0, most + 1), (most + 2, most + 1))
  ring.set_weight(handles(ring)[1], window)
  ring.set_starting_weight(starting)
  expect ring.set_capacity(5) fails WeightTooLarge { weight, limit }
    and weight == max(window, starting)
    and limit == most
  expect ring.capacity() == 4 and ring.weight_limit() == Int.max_value() / 8
  expect weights(ring) == [1, window, 1] and ring.starting_weight() == starting

  ring.set_weight(handles(ring)[1], most)
  ring.set_starting_weight(most)
  expect ring.set_capacity(5) == 0 and weights(ring) == [1, most, 1]
  expect "{WeightTooLarge { weight: 9, limit: 7 }}"
    == "the new capacity limits weights to 7, but a window or the starting weight has 9"
}

test "the weight of a window that has gone doesn't stop a ring from growing" {
  var ring = Ring<Int>.new(4, Shape(1))
  episode = add_episode(edit ring, [1, 2, 3, 4])
  ring.set_weight(handles(ring)[0], ring.weight_limit())
  ring.append(episode, 5)
  expect ring.set_capacity(Int.max_value()) == 0 and weights(ring) == [1, 1, 1, 1]
}

test "a new capacity stores no weights for windows that have none stored, however many" {
  length = 1 << 50
  var ring = Ring<Int>.new(100, Shape(length, pad_before: length - 1, pad_after: length - 1))
  for step in 0..100 {
    episode = add_episode(edit ring, [step])
    ring.finish(episode)
  }

  ring.set_starting_weight(each(1, 2))
  expect ring.set_capacity(200) == 0 and ring.total_weight() == 100 * length
  expect ring.set_capacity(10) == 90 and ring.total_weight() == 10 * length
}

test "after a cut, a drawn window is padded only at its episode's true ends" (seed: Int) {
  var ring = Ring<Int>.new(7, Shape(3, pad_before: 1, pad_after: 1))
  a = add_episode(edit ring, [10, 20, 30, 40])
  ring.finish(a)
  add_episode(edit ring, [1, 2, 3])
  expect ring.set_capacity(6) == 1

  batch = ring.draw_batch(1000, seed, :constant(0))
  drawn = Set.of(batch.draws.map(draw => (draw.window.steps, draw.window.mask)))
  expected: List<(List<Int>, List<Bool>)> = [
    ([20, 30, 40], [true, true, true]),
    ([1, 2, 3], [true, true, true]),
    ([30, 40, 0], [true, true, false]),
    ([0, 1, 2], [false, true, true]),
  ]

  expect batch.draws.size == 1000 and drawn == Set.of(expected)
}
