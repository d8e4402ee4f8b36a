// When a ring gives memory back, and how much. Its steps, episodes and weights are all kept in the
// two containers here, and their owners say only when they may shrink.
//
// A container's *room* is how many items it could hold without moving, and doubles whenever it's
// full. Its *peak* is the most that it has held since it last shrank, so its room is less than
// twice that. A *cut* is a call that lowers the ring's capacity.
//
// The numbering and the rows of weights have no peak. Each is just built afresh once more than half
// of it is stale.

// A container is sparse, and shrinks, once it's down to a quarter of its peak. By then it has lost
// three items for each one that has to move. Until then its room is less than 8 times its items, or
// 9 while they're being moved. README.md's bound of 10 times a step leaves the rest to the
// allocator.
const sparse_divisor = 4

// Cuts have paid for moving all the steps that stay once they've evicted over an eighth as many. So
// they move fewer than 8 steps for each that they evict, and however many cuts come in a row, the
// last move left room for at most 9/8 of the steps that now stay.
const payback_divisor = 8

// Doubling would undo a cut. An episode's share of a full ring mostly just wavers, so one that a
// cut has shrunk grows by a tenth. With the eighth above, that's 9/8 * 11/10, or 1.24 times its
// steps, which is within README.md's "a quarter more" than a ring that was made at the new
// capacity.
const regrowth_divisor = 10

// Each regrowth moves the whole episode, so there are only four. One that has already grown by a
// tenth three times isn't just wavering, so the last gives it the room that it would have had in a
// new ring.
const regrowths_after_cut = 4

// A queue that can give back the room of the items that have left it.
pub type LeanQueue<Item: Owned> { deque: Deque<Item>, peak_size: Size }

pub fn LeanQueue.new() -> LeanQueue<Item> { LeanQueue { deque: Deque(), peak_size: 0 } }

pub spec fn LeanQueue.items(self) -> [Item] { @deque.items() }

pub fn LeanQueue.size(self) -> Size { @deque.size }

pub inline fn LeanQueue.at(self, index: Int) -> read Item {
  require 0 <= index < @size()

  @deque[index]
}

pub fn LeanQueue.push(edit self, take item: Item) {
  claim identical(@items(), old @items() + [old item])

  if @is_at_peak() { @peak_size = @size() + 1 }
  @deque.push_back(item)
}

pub fn LeanQueue.pop(edit self) -> Item? { @deque.pop_front() }

fn LeanQueue.is_at_peak(self) -> Bool { @size() >= @peak_size }

// Whether cuts have paid for moving every step. Ask this of a queue that has an item for each.
pub fn LeanQueue.has_paid_for_moving(self) -> Bool {
  @peak_size - @size() > @size() / payback_divisor
}

// Without this, each idle episode that once filled the ring would keep that much memory.
pub fn LeanQueue.shrink_if_sparse(edit self) {
  claim identical(@items(), old @items())

  if @size() <= @peak_size / sparse_divisor { @shrink() }
}

pub fn LeanQueue.shrink(edit self) { @set_room(@size()) }

// Moves the items to an allocation that has this much room, all of which counts toward the peak.
fn LeanQueue.set_room(edit self, room: Size) {
  claim identical(@items(), old @items())

  @peak_size = room
  move_to_room(edit @deque, room)
}

// How an episode's steps grow again once a cut has shrunk them. It's apart from their queue so that
// its one byte can share a word with the episode's status.
pub type Regrowth { moves_left: u8 }

pub fn Regrowth.new() -> Regrowth { Regrowth { moves_left: 0 } }

// Shrinks an episode that has lost this many steps in all. One that has lost none already has the
// room that it would have in a ring of any capacity.
pub fn Regrowth.begin<Step: Owned>(edit self, edit steps: LeanQueue<Step>, lost: Size) {
  claim identical(steps.items(), old steps.items())

  if lost == 0 { return }
  steps.shrink()
  @moves_left = regrowths_after_cut
}

// Makes room for another step, unless the queue is to be left to double.
pub fn Regrowth.make_room<Step: Owned>(edit self, edit steps: LeanQueue<Step>) {
  claim identical(steps.items(), old steps.items())

  if @moves_left == 0 or not steps.is_at_peak() { return }
  @moves_left -= 1
  needed = steps.size() + 1
  steps.set_room(
    if @moves_left > 0 { needed + needed / regrowth_divisor } else { room_for(needed) }
  )
}

// An episode that runs out of room while the ring is still filling isn't just wavering, so its next
// regrowth is its last.
pub fn Regrowth.expect_growth<Step: Owned>(edit self, steps: LeanQueue<Step>) {
  if @moves_left > 1 and steps.is_at_peak() { @moves_left = 1 }
}

// A map that can give back the room of the entries that have left it. Add and edit them in place,
// but take them out by `remove` or `retain`, which note the peak.
pub type LeanMap<Value: Owned> { pub entries: Map<Size, Value>, peak_size: Size }

pub fn LeanMap.new() -> LeanMap<Value> { LeanMap { entries: Map(), peak_size: 0 } }

// A copy's room isn't a power of two, so it's given a peak that has it moved at the first chance.
pub fn LeanMap.duplicate<Value: Owned + Copy>(self) -> LeanMap<Value> {
  LeanMap { entries: @entries, peak_size: 1 << 56 }
}

pub fn LeanMap.size(self) -> Size { @entries.size }

pub fn LeanMap.has(self, key: Size) -> Bool { @entries.has(key) }

pub fn LeanMap.get(self, key: Size) -> read Value? { @entries.get(key) }

pub fn LeanMap.remove(edit self, key: Size) -> ignorable Bool {
  @peak_size = max(@peak_size, @size())
  @entries.swap_remove(key) is not none
}

pub fn LeanMap.retain(edit self, keeps: pure fn(Value) -> Bool) {
  @peak_size = max(@peak_size, @size())
  @entries.retain((_, value) => keeps(value))
}

pub fn LeanMap.shrink_if_sparse(edit self) {
  claim @has_same_entries(old self)

  if @entries.size < @peak_size / sparse_divisor { @shrink() }
}

// Leaves it with the room that it would have if it had never been larger. With just enough, it
// would soon double to more than that.
pub fn LeanMap.shrink(edit self) {
  claim @has_same_entries(old self)

  room = room_for(@entries.size)
  if room >= room_for(@peak_size) { return }
  var moved = Map<Size, Value>()
  moved.reserve(room)
  spec entries = SpecMap.of(@entries).entry_list()
  spec var done = 0
  for key, value in take replace(edit @entries, Map()) {
    invariant done <= entries.size and identical(SpecMap.of(moved).entry_list(), entries[..done])

    moved[key] = value
    spec done += 1
  }

  @entries = moved
  @peak_size = @entries.size
}

pub spec fn LeanMap.has_same_entries(self, before: LeanMap<Value>) -> Bool {
  identical(SpecMap.of(@entries).entry_list(), SpecMap.of(before.entries).entry_list())
}

// The room that doubling from nothing gives this many items, which is a power of two.
fn room_for(size: Size) -> Size {
  if size == 0 { 0 } else { 1 << (size - 1).bit_width() }
}

fn move_to_room<Item: Owned>(edit items: Deque<Item>, room: Int) {
  claim identical(items.items(), old items.items())

  // `shrink_to_fit` makes two copies on its way, but `reserve` never leaves room for less than 4.
  if room < 4 {
    items.shrink_to_fit()
    return
  }

  // A second call of `push_back` here would stop it from being inlined into each append.
  var moved = Deque<Item>()
  moved.reserve(room)
  while items.pop_back() is some(item) {
    invariant identical(items.items() + moved.items(), old items.items())

    moved.push_front(item)
  }

  items = moved
}
