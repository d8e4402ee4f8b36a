// Times a learner that draws by weight from a ring of a million steps, and updates what it drew.

import episodes { EpisodeId, Ring, Shape }

const capacity = 1_000_000
const rounds = 1000
const appends = 64
const draws = 256

// Appends to one episode at a time, and finishes each when it has `episode_length` steps.
type Producer { episode: EpisodeId, episode_length: Int, steps: Int = 0 }

fn Producer.produce(edit self, edit ring: Ring<Int>, count: Int) {
  for _ in 0..count {
    ring.append(@episode, @steps)
    @steps += 1
    if @steps % @episode_length == 0 {
      ring.finish(@episode)
      @episode = ring.open()
    }
  }
}

fn print_layout(ring: Ring<Int>) {
  total = ring.total_weight()
  first = ring.locate_point(0) else panic("the point is below the total")
  last = ring.locate_point(total - 1) else panic("the point is below the total")
  Console.print("  {ring.window_count()} windows weigh {total}, from {first.start} to {last.start}")
}

fn time_rounds(title: Str, episode_length: Int, shape: Shape) {
  var ring = Ring<Int>.new(capacity, shape)
  ring.set_starting_weight(2)
  var producer = Producer { episode: ring.open(), episode_length }
  producer.produce(edit ring, capacity * 3 / 2)
  Console.print(title)
  print_layout(ring)

  var appending = 0s, drawing = 0s, setting = 0s
  for round in 0..rounds {
    start = Clock.monotonic()
    producer.produce(edit ring, appends)
    appended = Clock.monotonic()
    batch = ring.draw_batch(draws, seed: round)
    drawn = Clock.monotonic()
    for at, draw in batch.draws { ring.set_weight(draw.window.handle, (round + at) % 10) }
    setting += Clock.monotonic() - drawn
    drawing += drawn - appended
    appending += appended - start
  }

  append_ns = appending.micros() * 1000 / (rounds * appends)
  draw_ns = drawing.micros() * 1000 / (rounds * draws)
  set_ns = setting.micros() * 1000 / (rounds * draws)
  Console.print("  append {append_ns} ns, draw {draw_ns} ns, set {set_ns} ns")
  Console.print("  all rounds: {(appending + drawing + setting).ms()} ms")
}

fn main() {
  time_rounds("one episode", Int.max_value(), Shape(32))
  for length in [1000, 10, 1] {
    time_rounds("episodes of {length}", length, Shape(32, pad_before: 31))
  }
}
