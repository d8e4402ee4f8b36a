import ./tests/rings { append_all, places }

test "windows are numbered by episode and then by start, however their steps arrived" {
  var ring = Ring<Int>.new(10, Shape(2))
  a = ring.open()
  b = ring.open()
  for episode in [b, a, b, b, a, a] { ring.append(episode, 0) }
  expect places(ring) == [(a, 0), (a, 1), (b, 0), (b, 1)]
  expect ring.locate(each(Int.min_value(), -1, 4, Int.max_value())) is none
}

test "one producer's append can take a window from another" {
  var ring = Ring<Int>.new(3, Shape(2, pad_before: 1))
  a = ring.open()
  append_all(edit ring, a, [1, 2, 3])
  expect places(ring) == [(a, -1), (a, 0), (a, 1)]
  b = ring.open()
  ring.append(b, 9)
  expect places(ring) == [(a, 1), (b, -1)]
}

test "finishing adds the padded windows at the end, and abandoning doesn't" {
  var ring = Ring<Int>.new(10, Shape(2, pad_after: 1))
  a = ring.open()
  b = ring.open()
  for episode in [a, b] { append_all(edit ring, episode, [1, 2]) }
  expect places(ring) == [(a, 0), (b, 0)]
  ring.finish(a)
  ring.abandon(b)
  expect ring.abandon(a) fails NotOpen { .. }
  expect ring.finish(b) fails NotOpen { .. }
  expect ring.append(each(a, b), 3) fails NotOpen { .. }
  expect places(ring) == [(a, 0), (a, 1), (b, 0)]
}

test "NotOpen names the episode that was refused" {
  var ring = Ring<Int>.new(1, Shape(1)), other = Ring<Int>.new(1, Shape(1))
  _ = ring.open()
  closed = ring.open()
  ring.finish(closed)
  refused = each(closed, other.open())
  expect ring.append(refused, 0) fails NotOpen { episode } and episode == refused
  expect ring.finish(refused) fails NotOpen { episode } and episode == refused
  expect ring.abandon(refused) fails NotOpen { episode } and episode == refused
}

test "a capacity is refused if it holds nothing, or could have too many windows to number" {
  expect Ring<Int>.new(each(0, -1, Int.min_value(), 1 << 62), Shape(2)) fails BadCapacity { .. }
  expect Ring<Int>.new((1 << 62) - 1, Shape(2)).window_count() == 0
}

test "nearly 2^63 windows can be numbered" {
  length = 1 << 56
  var ring = Ring<Int>.new(127, Shape(length, pad_before: length - 1, pad_after: length - 1))
  for step in 0..300 {
    episode = ring.open()
    ring.append(episode, step)
    ring.finish(episode)
  }

  expect ring.window_count() == 127 * length
  expect ring.locate(127 * length - 1) is some(last)
    and last.episode.number == 299
    and last.start == 0
}

test "a ring that has exactly 2^63 - 1 windows can take another step" {
  length = Int.max_value() / 337  // This leaves no remainder.
  var ring = Ring<Int>.new(337, Shape(length, pad_before: length - 1, pad_after: length - 1))
  for step in 0..337 {
    episode = ring.open()
    ring.append(episode, step)
    ring.finish(episode)
  }

  expect ring.window_count() == Int.max_value()
  last = ring.open()
  ring.append(last, 337)
  expect ring.window_count() == 336 * length + 1
}

test "a window that's longer than its episode is padded and masked at both ends" {
  var ring = Ring<Text>.new(10, Shape(4, pad_before: 1, pad_after: 1))
  episode = ring.open()
  append_all(edit ring, episode, ["a", "b"])
  expect ring.window(0) is none
  ring.finish(episode)
  expect ring.window(0)?.steps == ["a", "a", "b", "b"]
  expect ring.window(0, :constant("-"))?.steps == ["-", "a", "b", "-"]
  expect ring.window(0)?.mask == [false, true, true, false]
  expect ring.window(each(-1, 1)) is none
}

test "a handle follows its window as the indexes move, until one of its steps is evicted" {
  var ring = Ring<Int>.new(3, Shape(2))
  episode = ring.open()
  append_all(edit ring, episode, [10, 11, 12])
  window = ring.window(1) else panic("there are two windows")
  ring.append(episode, 13)
  expect ring.window(0) == window and ring.fetch(window.handle) == window
  expect not ring.is_evicted(window.handle)
  ring.append(episode, 14)
  expect ring.is_evicted(window.handle) and ring.fetch(window.handle) is none
  expect window.steps == [11, 12]
}

test "a handle doesn't lead to the episode that replaces its own" {
  var ring = Ring<Int>.new(1, Shape(1))
  gone = ring.open()
  ring.append(gone, 5)
  ring.finish(gone)
  handle = ring.locate(0) else panic("there's one window")
  for _ in 0..20 {
    episode = ring.open()
    ring.append(episode, 5)
    ring.finish(episode)
    expect ring.is_evicted(handle) and ring.locate(0) != handle
  }
}

test "a ring finds nothing by another ring's handle, and refuses its episodes" {
  var training = Ring<Int>.new(4, Shape(2)), validation = Ring<Int>.new(4, Shape(2))
  trained = training.open()
  validated = validation.open()
  append_all(edit training, trained, [1, 2])
  append_all(edit validation, validated, [101, 102])
  handle = training.locate(0) else panic("there's one window")
  expect validation.fetch(handle) is none and validation.is_evicted(handle)
  expect validation.locate(0) != handle and trained != validated
  expect validation.step(trained, 0) is none and validation.extent(trained) is none
  expect validation.append(trained, 3) fails NotOpen { .. }
  expect validation.finish(trained) fails NotOpen { .. }
  expect validation.abandon(trained) fails NotOpen { .. }
  expect validation.extent(validated) == Extent { first: 0, end: 2, status: :open }
  expect training.fetch(handle)?.steps == [1, 2]
}

test "a duplicate has the same windows, and neither ring answers for the other" {
  var ring = Ring<Int>.new(2, Shape(2))
  episode = ring.open()
  append_all(edit ring, episode, [1, 2])
  var twin = ring.duplicate()
  window = twin.window(0) else panic("there's one window")
  expect window.steps == [1, 2]
  ring.append(episode, 3)
  twin.append(window.handle.episode, 103)
  ours = ring.window(0) else panic("there's one window")
  theirs = twin.window(0) else panic("there's one window")
  expect ours.steps == [2, 3] and theirs.steps == [2, 103]
  expect twin.fetch(ours.handle) is none and ring.fetch(theirs.handle) is none
}

test "a duplicate's open episode can go on, though it has no window yet" {
  var ring = Ring<Int>.new(10, Shape(4, pad_after: 1))
  episode = ring.open()
  append_all(edit ring, episode, [1, 2])
  var twin = ring.duplicate()
  resumed = twin.find_episode(episode.number) else panic("the duplicate has this episode")
  twin.append(resumed, 3)
  twin.finish(resumed)
  expect twin.window_count() == 1 and twin.window(0, :constant(0))?.steps == [1, 2, 3, 0]
  expect ring.extent(episode) == Extent { first: 0, end: 2, status: :open }
}

test "a number finds nothing before its episode is opened, or once that's forgotten" {
  var ring = Ring<Int>.new(1, Shape(1))
  episode = ring.open()
  expect ring.find_episode(0) == episode
  ring.abandon(episode)
  expect ring.find_episode(each(Int.min_value(), -1, 0, 1, Int.max_value())) is none
}

test "a steady turnover of episodes needs no more bookkeeping, even behind one that stays open" {
  var ring = Ring<Int>.new(4, Shape(1))
  idle = ring.open()
  steps = each(0, 1)
  for _ in 0..1000 {
    episode = ring.open()
    append_all(edit ring, episode, List.filled(steps, 0))
    ring.finish(episode)
    expect ring.store.episodes.size() <= 5 and ring.numbering.episodes.size <= 11
  }

  ring.append(idle, 7)
  expect ring.window(0)?.steps == [7]
}

test "a new shape cuts the stored steps again, and old handles keep their windows" {
  var ring = Ring<Int>.new(200, Shape(2, pad_before: 1))
  episode = ring.open()
  append_all(edit ring, episode, [1, 2, 3, 4, 5])
  handle = ring.locate(0) else panic("there are five windows")
  ring.set_shape(Shape(3, stride: 2))
  expect ring.set_shape(Shape(1 << 56)) fails BadCapacity { .. }
  expect ring.window_count() == 2 and ring.window(1)?.steps == [3, 4, 5]
  expect ring.fetch(handle)?.steps == [1, 1]
}
