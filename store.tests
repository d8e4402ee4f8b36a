test "the step that arrived first is evicted, whichever episode it's in" {
  var store = Store<Text>.new(2)
  a = store.open()
  b = store.open()
  expect store.append(b, "b0") is none and store.append(a, "a0") is none
  expect store.append(a, "a1") == b
  expect store.append(b, "b1") == a
  expect store.size() == 2
  expect store.step(a, 0) is none and store.step(a, 1) == "a1"
  expect store.step(b, 0) is none and store.step(b, 1) == "b1"
  expect store.step(a, each(Int.min_value(), -1, 2, Int.max_value())) is none
}

test "an episode is forgotten once it's both closed and empty" {
  var store = Store<Int>.new(1)
  a = store.open()
  b = store.open()
  c = store.open()
  _ = store.append(a, 0)
  _ = store.append(b, 0)
  store.close(b, :finished)
  _ = store.append(c, 0)
  expect store.extent(a) == Extent { first: 1, end: 1, status: :open }
  expect store.extent(b) is none
  store.close(a, :abandoned)
  expect store.episodes.entries.keys() == [c.number]
  expect store.open().number == 3
}

test "a closed episode refuses more, and nothing is evicted for that" {
  var store = Store<Int>.new(1)
  id = store.open()
  _ = store.append(id, 7)
  status = each(Status.finished, Status.abandoned)
  store.close(id, status)
  expect store.append(id, 8) fails NotOpen { .. }
  expect store.close(id, :finished) fails NotOpen { .. }
  expect store.step(id, 0) == 7 and store.extent(id) == Extent { first: 0, end: 1, status }
  expect "{NotOpen { episode: id }}" == "episode 0 isn't open"
}

test "a smaller capacity evicts the steps that arrived first, and a larger one makes room" {
  var store = Store<Text>.new(5)
  a = store.open()
  b = store.open()
  for (episode, step) in [(b, "b0"), (a, "a0"), (b, "b1"), (a, "a1")] {
    _ = store.append(episode, step)
  }

  expect store.set_capacity(4) == 0
  expect store.set_capacity(1) == 3
  expect store.step(a, 0) is none and store.step(a, 1) == "a1"
  expect store.extent(b) == Extent { first: 2, end: 2, status: :open }
  expect store.set_capacity(2) == 0 and store.size() == 1
  expect store.append(b, "b2") is none
  expect store.append(b, "b3") == a
}

test "the last episode number and the last position can be used" {
  var store = Store<Int>.new(1)
  store.opened = (1 << 56) - 1
  id = store.open()
  store.episodes.entries[id.number].evicted = (1 << 56) - 1
  _ = store.append(id, 7)
  expect id.number == (1 << 56) - 1 and store.step(id, (1 << 56) - 1) == 7
}
