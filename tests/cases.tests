// Worked cases that each bring several rules together, as a user of the package sees them.

import episodes { Ring, Shape }
import ./rings { add_episode, add_episode_of_length, handles, windows }

test "a shape that allows padding gives a new window only to the finished episode" {
  var ring = Ring<Int>.new(10, Shape(2))
  ring.finish(add_episode(edit ring, [1, 2, 3]))
  ring.abandon(add_episode(edit ring, [4, 5, 6]))
  add_episode(edit ring, [7, 8])
  ring.set_starting_weight(5)
  ring.set_shape(Shape(2, pad_after: 1))
  expect windows(ring) == [[1, 2], [2, 3], [3, 3], [4, 5], [5, 6], [7, 8]]
  for index, handle in handles(ring) {
    expect ring.window(index)?.mask == [true, index != 2]
    expect ring.weight(handle) == if index == 2 { 5 } else { 1 }
  }

  expect ring.total_weight() == 10
}

test "windows that start at a weight of 0 aren't drawn until one is given more" (seed: Int) {
  var ring = Ring<Int>.new(5, Shape(2))
  ring.set_starting_weight(0)
  add_episode(edit ring, [1, 2, 3])
  expect ring.locate_point(0) is none
  empty = ring.draw_batch(4, seed)
  expect empty.draws.is_empty() and empty.total_weight == 0 and empty.window_count == 2

  second = handles(ring)[1]
  expect second.start == 1 and ring.set_weight(second, 3)
  draws = ring.draw_batch(4, seed).draws
  expect draws.size == 4 and draws.all(draw => draw.window.steps == [2, 3] and draw.weight == 3)
}

test "windows stay on a stride that's longer than they are, as steps are evicted" {
  var ring = Ring<Int>.new(4, Shape(2, stride: 3))
  episode = add_episode(edit ring, [1, 2, 3, 4])
  for step in [5, 6, 7] {
    ring.append(episode, step)
    expect ring.size() == 4 and windows(ring) == [[4, 5]] and ring.locate(0)?.start == 3
  }

  ring.append(episode, 8)
  expect windows(ring) == [[7, 8]] and ring.locate(0)?.start == 6
}

test "handles are equal under different strides, but not under different lengths" {
  var ring = Ring<Int>.new(10, Shape(2))
  add_episode(edit ring, [1, 2, 3, 4, 5])
  kept = handles(ring)[2]
  ring.set_shape(Shape(2, stride: 2))
  expect ring.locate(1) == kept
  ring.set_shape(Shape(3))
  expect ring.locate(2)?.start == 2 and ring.locate(2) != kept
  expect ring.fetch(kept)?.steps == [3, 4]
}

test "a weight lasts through a lower capacity, a higher one and a duplicate that grows" {
  var ring = Ring<Int>.new(100, Shape(2))
  ring.set_starting_weight(2)
  episode = add_episode_of_length(edit ring, 100)
  expect ring.set_weight(handles(ring)[90], 7)
  expect ring.set_capacity(20) == 80
  expect ring.set_capacity(1000) == 0

  var twin = ring.duplicate()
  resumed = twin.find_episode(episode.number) else panic("the duplicate has this episode")
  for step in 100..600 { twin.append(resumed, step) }
  expect twin.size() == 520 and twin.window_count() == 519 and twin.locate(0)?.start == 80
  expect twin.total_weight() == 1043
  expect twin.window(10)?.steps == [90, 91] and twin.weight(handles(twin)[10]) == 7
  expect ring.window_count() == 19 and ring.total_weight() == 43
}

test "a bad capacity or shape fails with a message that names the first setting at fault" {
  expect Ring<Int>.new(0, Shape(2)) fails problem
    and "{problem}" == "capacity times window length must be from 1 to 2^63 - 1, but is 0 times 2"
  expect Shape(0, stride: 0) fails problem
    and "{problem}" == "length must be from 1 to 2^56, but is 0"
  expect Shape(3, stride: -1) fails problem
    and "{problem}" == "stride must be from 1 to 2^56, but is -1"
  expect Shape(3, pad_before: 3, pad_after: 4) fails problem
    and "{problem}" == "pad_before must be from 0 to length - 1, but is 3"
}
