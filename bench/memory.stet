// Measures the resident memory of large rings, on Linux. Its argument names the case to run, since
// each needs a process of its own. slow/resident.sh runs them all.

import episodes { EpisodeId, Ring, Shape }
import io
import random
import tasks

type Large = [F32; 256]

const large: Large = [1.0; 256]

data UnknownCase {}

// Reads a size from the kernel's report on this process.
fn megabytes(field: Str) -> Int {
  status = io.read_text("/proc/self/status")
  line = status.lines().first_where(row => row.starts_with(field)) else panic("Linux reports it")
  kilobytes = line.words().get(1)?.to_int() else panic("the size follows the name")
  kilobytes / 1024
}

// The runtime returns freed memory to the system once the program is idle.
fn report<Step: Owned>(moment: Str, ring: Ring<Step>) {
  _ = tasks.sleep(3s)
  Console.print("{moment} MB: {megabytes("VmRSS")}")
  Console.print("{moment} peak MB: {megabytes("VmHWM")}")
  first = ring.locate(0) else panic("each case leaves a window")
  layout = "{ring.window_count()} windows weigh {ring.total_weight()}, from {first.start}"
  Console.print("{moment}: {layout}")
}

fn cut<Step: Owned>(edit ring: Ring<Step>, calls: Int, steps: Int) {
  start = Clock.monotonic()
  for _ in 0..calls {
    if ring.set_capacity(ring.capacity() - steps) != steps { panic("the ring was full") }
  }

  Console.print("cut ms: {(Clock.monotonic() - start).ms()}")
  report("cut", ring)
}

fn cut_open_episodes(producers: Int, appends: Int, calls: Int, steps: Int) {
  var ring = Ring<Large>.new(500_000, Shape(32)), rng = random.new(1)
  open = List.filled_by(producers, _ => ring.open())
  for _ in 0..appends { ring.append(open[rng.below(producers)], large) }
  report("full", ring)
  cut(edit ring, calls, steps)
  for _ in 0..1_500_000 { ring.append(open[rng.below(producers)], large) }
  report("later", ring)
}

fn add_episodes(edit ring: Ring<Int>, count: Int, length: Int) {
  for _ in 0..count {
    episode = ring.open()
    for step in 0..length { ring.append(episode, step) }
    ring.finish(episode)
  }
}

fn cut_weighted_episodes() {
  var ring = Ring<Int>.new(10_000_000, Shape(32))
  ring.set_starting_weight(2)
  add_episodes(edit ring, 10_000, 1000)
  report("full", ring)
  cut(edit ring, calls: 1, steps: 1_000_000)
}

fn lengthen_episodes(short_episodes: Int) {
  var ring = Ring<Int>.new(1_000_000, Shape(1))
  add_episodes(edit ring, short_episodes, 1)
  add_episodes(edit ring, 3000, 1000)
  report("full", ring)
}

fn join_one_at_a_time() {
  var ring = Ring<Large>.new(100_000, Shape(32)), open = List<EpisodeId>()
  for _ in 0..12 {
    open.push(ring.open())
    for turn in 0..200_000 { ring.append(open[turn % open.size], large) }
  }

  for turn in 0..3_000_000 { ring.append(open[turn % open.size], large) }
  report("full", ring)
}

// Each episode in turn has 4,097 steps, and then keeps just over a quarter of them.
fn keep_the_most_room() {
  (producers, burst, kept) = (94, 3071, 1026)
  var ring = Ring<Large>.new(burst + producers * kept, Shape(32))
  open = List.filled_by(producers, _ => ring.open())
  for busy in open {
    for _ in 0..burst { ring.append(busy, large) }
    for turn in 0..producers * kept { ring.append(open[turn / kept], large) }
  }

  report("full", ring)
}

fn main() {
  [name] = Env.args() else fail UnknownCase {}
  match "{name}" {
    "halved" => cut_open_episodes(1, 500_000, calls: 1, steps: 250_000)
    "deep" => cut_open_episodes(1, 500_000, calls: 1, steps: 370_000)
    "sixteen" => cut_open_episodes(16, 1_000_000, calls: 1, steps: 250_000)
    "gradual" => cut_open_episodes(16, 1_000_000, calls: 10_000, steps: 25)
    "weighted" => cut_weighted_episodes()
    "short-then-long" => lengthen_episodes(1_000_000)
    "only-long" => lengthen_episodes(0)
    "joining" => join_one_at_a_time()
    "roomiest" => keep_the_most_room()
    else => fail UnknownCase {}
  }
}
