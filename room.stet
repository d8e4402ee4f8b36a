// Gives back the spare room of deques and maps. Each doubles its room whenever it's full, so one
// that's shrunk to just fit can soon be larger than if it had only ever grown.

// The room that doubling from nothing gives this many items, which is a power of two.
pub fn room_for(size: Int) -> Int {
  require 0 <= size <= 1 << 56

  if size == 0 { 0 } else { 1 << (size - 1).bit_width() }
}

// Moves the items to a new allocation that has this much room.
pub fn set_room<Item: Owned>(edit items: Deque<Item>, room: Int) {
  claim identical(items.items(), old items.items())

  // `shrink_to_fit` makes two copies on its way, but `reserve` never leaves room for less than 4.
  if room < 4 {
    items.shrink_to_fit()
    return
  }

  // A second call of `push_back` here would stop it from being inlined into each append.
  var moved = Deque<Item>()
  moved.reserve(room)
  while items.pop_back() is some(item) {
    invariant identical(items.items() + moved.items(), old items.items())

    moved.push_front(item)
  }

  items = moved
}

// The peak size to give a copy of a map. Its room isn't a power of two, and this has it moved at
// the first chance.
pub const unknown_peak: Size = 1 << 56

// Leaves a map with the room that it would have if it had never been larger. `peak_size` is the
// most entries that it has had since it was last moved.
pub fn fit_map<Value: Owned>(edit map: Map<Size, Value>, edit peak_size: Size) {
  claim has_same_entries(map, old map)

  room = room_for(map.size)
  if room >= room_for(peak_size) { return }
  var moved = Map<Size, Value>()
  moved.reserve(room)
  spec entries = SpecMap.of(map).entry_list()
  spec var done = 0
  for key, value in take replace(edit map, Map()) {
    invariant done <= entries.size and identical(SpecMap.of(moved).entry_list(), entries[..done])

    moved[key] = value
    spec done += 1
  }

  map = moved
  peak_size = map.size
}

// Waiting until three quarters of a map's entries have gone spreads the cost of moving it thinly.
pub fn fit_map_if_sparse<Value: Owned>(edit map: Map<Size, Value>, edit peak_size: Size) {
  claim has_same_entries(map, old map)

  if map.size < peak_size / 4 { fit_map(edit map, edit peak_size) }
}

pub spec fn has_same_entries<Value: Owned>(
  map: Map<Size, Value>,
  before: Map<Size, Value>,
) -> Bool {
  identical(SpecMap.of(map).entry_list(), SpecMap.of(before).entry_list())
}
