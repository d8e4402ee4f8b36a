// Compares the package with a model that keeps every step, pads each episode and slides along it.

import episodes { EpisodeId, Handle, NotOpen, Ring, Shape, Window }

data Settings { length: Int, stride: Int, pad_before: Int, pad_after: Int }

// A step's value is its place in the order of arrival, so no two steps are alike.
type Run { steps: List<Int> = [], is_open: Bool = true, is_finished: Bool = false }

// A window's cells tell it from any other, so they're the key to its weight.
type Model {
  capacity: Int,
  settings: Settings,
  runs: List<Run> = [],
  appended: Int = 0,
  evicted: Int = 0,
  starting_weight: Int = 1,
  weights: Map<List<Int>, Int> = Map(),
}

const padding = -1

fn Model.is_evicted(self, cell: Int) -> Bool { cell != padding and cell < @evicted }

fn Model.evict_until_the_rest_fit(edit self) {
  while @appended - @evicted > @capacity { @evicted += 1 }
}

fn Model.is_stored(self, run: Int) -> Bool {
  @runs[run].is_open or @runs[run].steps.any(cell => not @is_evicted(cell))
}

fn Model.windows(self) -> List<List<Int>> {
  var windows = List<List<Int>>()
  for run in @runs {
    after = if run.is_finished { @settings.pad_after } else { 0 }
    row = List.filled(@settings.pad_before, padding) + run.steps + List.filled(after, padding)
    var start = 0
    while start + @settings.length <= row.size {
      cells = row[start..start + @settings.length]
      if cells.any(cell => cell != padding) and not cells.any(cell => @is_evicted(cell)) {
        windows.push(cells)
      }

      start += @settings.stride
    }
  }

  windows
}

// Forgets the weights of windows that are no longer valid, and gives new ones the starting weight.
fn Model.reweigh(edit self) {
  @weights = Map.of(@windows(), cells => (cells, @weights.get(cells) else @starting_weight))
}

// A ring and a model that are given the same calls. `seen` has each window that this ring gave.
type Pair {
  ring: Ring<Int>,
  model: Model,
  ids: List<EpisodeId> = [],
  seen: Map<Handle, Window<Int>> = Map(),
}

fn shape_of(settings: Settings) -> Shape {
  Shape(settings.length, settings.stride, settings.pad_before, settings.pad_after)
}

fn Pair.new(capacity: Int, settings: Settings) -> Pair {
  Pair { ring: Ring<Int>.new(capacity, shape_of(settings)), model: Model { capacity, settings } }
}

fn Pair.open(edit self) -> Int {
  @ids.push(@ring.open())
  @model.runs.push(Run {})
  @ids.size - 1
}

fn Pair.append(edit self, run: Int) {
  if not @model.runs[run].is_open {
    expect @ring.append(@ids[run], 0) fails NotOpen { .. }
    return
  }

  @ring.append(@ids[run], @model.appended)
  @model.runs[run].steps.push(@model.appended)
  @model.appended += 1
  @model.evict_until_the_rest_fit()
  @model.reweigh()
}

fn Pair.close(edit self, run: Int, is_finished: Bool) {
  if is_finished { @ring.finish(@ids[run]) } else { @ring.abandon(@ids[run]) }
  @model.runs[run].is_open = false
  @model.runs[run].is_finished = is_finished
  @model.reweigh()
}

fn Pair.reshape(edit self, settings: Settings) {
  @ring.set_shape(shape_of(settings))
  @model.settings = settings
  @model.reweigh()
}

fn Pair.resize(edit self, capacity: Int) {
  evicted_before = @model.evicted
  @model.capacity = capacity
  @model.evict_until_the_rest_fit()
  @model.reweigh()
  expect @ring.set_capacity(capacity) == @model.evicted - evicted_before
}

fn Pair.set_starting_weight(edit self, weight: Int) {
  @ring.set_starting_weight(weight)
  @model.starting_weight = weight
}

fn Pair.set_weight(edit self, window: Window<Int>, weight: Int) {
  is_valid = @model.weights.has(window.steps)
  expect @ring.set_weight(window.handle, weight) == is_valid
  if is_valid { @model.weights[window.steps] = weight }
}

// Goes on with a duplicate in place of the ring. The model can't tell the difference.
fn Pair.duplicate(edit self) {
  @ring = @ring.duplicate()
  for handle, _ in @seen { expect @ring.is_evicted(handle) }
  @seen.clear()
  for run, id in copy @ids {
    found = @ring.find_episode(id.number)
    expect (found is not none) == @model.is_stored(run)
    @ids[run] = found else id
  }
}

fn Pair.compare(edit self) {
  expected = @model.windows()
  expect @ring.size() == @model.appended - @model.evicted and @ring.capacity() == @model.capacity
  for run, id in @ids {
    expect (@ring.extent(id) is not none) == @model.is_stored(run)
  }

  expect @ring.window_count() == expected.size and @ring.window(expected.size) is none
  for index, cells in expected {
    window = @ring.window(index, :constant(padding)) else panic("the index is in range")
    expect window.steps == cells and window.mask == cells.map(cell => cell != padding)
    expect @ring.window(index)?.steps == with_edges_repeated(cells)
    expect @seen.get_or_insert(window.handle, window) == window
  }

  for handle, window in @seen {
    is_evicted = window.steps.any(cell => @model.is_evicted(cell))
    expect @ring.is_evicted(handle) == is_evicted
    expect @ring.fetch(handle, :constant(padding)) == if is_evicted { none } else { some(window) }
    expect @ring.weight(handle) == @model.weights.get(window.steps)
  }

  var point = 0
  for index, cells in expected {
    for _ in 0..@model.weights[cells] {
      expect @ring.locate_point(point) == @ring.locate(index)
      point += 1
    }
  }

  expect @ring.total_weight() == point and @ring.locate_point(point) is none
  expect @ring.starting_weight() == @model.starting_weight
  @compare_draws()
}

// Each draw is one of the model's windows, padded just as that is.
fn Pair.compare_draws(self) {
  seed = @model.appended
  with_edges = @ring.draw_batch(4, seed).draws
  for at, draw in @ring.draw_batch(4, seed, :constant(padding)).draws {
    cells = draw.window.steps
    expect @model.weights.get(cells) == draw.weight and @seen.get(draw.window.handle) == draw.window
    expect draw.window.mask == cells.map(cell => cell != padding)
    expect with_edges[at].window == Window { ..draw.window, steps: with_edges_repeated(cells) }
  }
}

fn with_edges_repeated(cells: [Int]) -> List<Int> {
  var nearest = cells.first_where(cell => cell != padding) else panic("a window has a step")
  var filled = List<Int>()
  for cell in cells {
    if cell != padding { nearest = cell }
    filled.push(nearest)
  }

  filled
}

type Small = Int where 1 <= it <= 5
type Capacity = Int where 1 <= it <= 16
type Weight = Int where 0 <= it <= 4
type Producer = Int where 0 <= it < 3

// Four numbers that a test generates. Any four give valid settings, and all small settings arise.
data AnyShape { length: Small, stride: Small, before: Small, after: Small }

fn AnyShape.settings(self) -> Settings {
  Settings {
    length: @length,
    stride: @stride,
    pad_before: @before % @length,
    pad_after: @after % @length,
  }
}

// A producer opens a new episode whenever it closes one. `append_to_any` may pick a closed one, and
// `weigh_any` a window that's no longer valid.
type Action =
  | append(Producer, Small)
  | append_to_any(u8)
  | close(Producer, Bool)
  | reshape(AnyShape)
  | reshape_at_same_length(AnyShape)
  | resize(Capacity)
  | duplicate
  | weigh(u8, Weight)
  | weigh_any(u8, Weight)
  | start_at(Weight)

fn play(capacity: Int, settings: Settings, actions: [Action]) {
  var pair = Pair(capacity, settings)
  var runs = [pair.open(), pair.open(), pair.open()]
  for action in actions {
    match action {
      :append(producer, count) => for _ in 0..count { pair.append(runs[producer]) }
      :append_to_any(pick) => pair.append(Int(pick) % pair.ids.size)
      :reshape(shape) => pair.reshape(shape.settings())
      :reshape_at_same_length(shape) => {
        length = Small(pair.model.settings.length)
        pair.reshape(AnyShape { ..shape, length }.settings())
      }
      :resize(steps) => pair.resize(steps)
      :duplicate => pair.duplicate()
      :weigh(pick, weight) => if pair.ring.window_count() > 0 {
        window = pair.ring.window(Int(pick) % pair.ring.window_count(), :constant(padding))
        pair.set_weight(window else panic("the index is in range"), weight)
      }
      :weigh_any(pick, weight) => if not pair.seen.is_empty() {
        pair.set_weight(pair.seen.value_at(Int(pick) % pair.seen.size), weight)
      }
      :start_at(weight) => pair.set_starting_weight(weight)
      :close(producer, is_finished) => {
        pair.close(runs[producer], is_finished)
        runs[producer] = pair.open()
      }
    }

    pair.compare()
  }
}

test "it agrees with the model" (capacity: Capacity, shape: AnyShape, actions: List<Action>) {
  play(capacity, shape.settings(), actions)
}

test "it agrees through a long run, in which one slow episode outlives many others" {
  is_weighted = each(false, true)
  is_resized = each(false, true)
  var actions = List<Action>()
  for turn in 0..300 {
    producer = 1 + turn % 2
    actions.push(:append(producer, 1 + turn % 5))
    if turn % 3 == 0 { actions.push(:close(producer, turn % 7 != 0)) }
    if turn % 23 == 0 { actions.push(:append(0, 5)) }
    if is_weighted and turn % 4 == 0 { actions.push(:weigh(u8(turn % 251), turn % 5)) }
    if is_weighted and turn % 31 == 0 { actions.push(:start_at(turn % 3)) }
    if is_resized and turn % 13 == 12 { actions.push(:resize(1 + turn * 7 % 16)) }
  }

  play(
    each(1, 7, 40),
    Settings { length: 4, stride: each(1, 3), pad_before: 2, pad_after: 3 },
    actions,
  )
}
