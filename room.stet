// Gives back the spare room of deques and maps. Each doubles its room whenever it's full, so one
// that's shrunk to just fit can soon be larger than if it had only ever grown.

// The room that doubling from nothing gives this many items, which is a power of two.
pub fn room_for(size: Int) -> Int {
  require 0 <= size <= 1 << 56

  if size == 0 { 0 } else { 1 << (size - 1).bit_width() }
}

// Moves the items to a new allocation that has this much room.
pub fn set_room<Item: Owned>(edit items: Deque<Item>, room: Int) {
  claim identical(items.items(), old items.items())

  // `shrink_to_fit` makes two copies on its way, but `reserve` never leaves room for less than 4.
  if room < 4 {
    items.shrink_to_fit()
    return
  }

  // A second call of `push_back` here would stop it from being inlined into each append.
  var moved = Deque<Item>()
  moved.reserve(room)
  while items.pop_back() is some(item) {
    invariant identical(items.items() + moved.items(), old items.items())

    moved.push_front(item)
  }

  items = moved
}

// A map that gives back the room of its removed entries, when it's asked to shrink.
pub type LeanMap<Value: Owned> {
  pub readonly entries: Map<Size, Value>,
  peak_size: Size,  // The most entries that it has had since it was last moved.
}

pub fn LeanMap.new() -> LeanMap<Value> { LeanMap { entries: Map(), peak_size: 0 } }

// A copy's room isn't a power of two, so it's given a peak that has it moved at the first chance.
pub fn LeanMap.duplicate<Value: Owned + Copy>(self) -> LeanMap<Value> {
  LeanMap { entries: @entries, peak_size: 1 << 56 }
}

pub fn LeanMap.size(self) -> Size { @entries.size }

pub fn LeanMap.has(self, key: Size) -> Bool { @entries.has(key) }

pub fn LeanMap.get(self, key: Size) -> edit Value? { @entries.get(key) }

pub fn LeanMap.at(self, key: Size) -> edit Value {
  require @has(key)

  @entries[key]
}

pub fn LeanMap.put(edit self, key: Size, take value: Value) {
  @entries[key] = value
  @peak_size = max(@peak_size, @entries.size)
}

pub fn LeanMap.remove(edit self, key: Size) -> ignorable Bool {
  @entries.swap_remove(key) is not none
}

pub fn LeanMap.retain(edit self, keeps: pure fn(Value) -> Bool) {
  @entries.retain((_, value) => keeps(value))
}

pub fn LeanMap.edit_each(edit self, change: fn(Size, edit Value)) {
  for key, edit value in @entries { change(key, edit value) }
}

// Waiting until three quarters of the entries have gone spreads the cost of moving the rest thinly.
pub fn LeanMap.shrink_if_sparse(edit self) {
  claim @has_same_entries(old self)

  if @entries.size < @peak_size / 4 { @shrink() }
}

// Leaves it with the room that it would have if it had never been larger.
pub fn LeanMap.shrink(edit self) {
  claim @has_same_entries(old self)

  room = room_for(@entries.size)
  if room >= room_for(@peak_size) { return }
  var moved = Map<Size, Value>()
  moved.reserve(room)
  spec entries = SpecMap.of(@entries).entry_list()
  spec var done = 0
  for key, value in take replace(edit @entries, Map()) {
    invariant done <= entries.size and identical(SpecMap.of(moved).entry_list(), entries[..done])

    moved[key] = value
    spec done += 1
  }

  @entries = moved
  @peak_size = @entries.size
}

pub spec fn LeanMap.has_same_entries(self, before: LeanMap<Value>) -> Bool {
  identical(SpecMap.of(@entries).entry_list(), SpecMap.of(before.entries).entry_list())
}
