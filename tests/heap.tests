// Helpers that count a ring's heap exactly, by running it in a task that has a memory limit.

import episodes { Ring, Shape }
import runtime
import sim
import tasks
import ./producers { Rig }

const heap_limit = 64 << 20

pub type Large = [F32; 256]

pub const large: Large = [1.0; 256]

// Runs `work` where `heap_with` can be called. The test fails if it goes over the limit.
pub fn metered<R: Copy + Owned, E: Copy>(work: concurrent fn() -> R fails E) -> R {
  tasks.isolated(limits: tasks.Limits { memory: heap_limit }, work)
}

fn heap_left() -> Int {
  runtime.read(:memory_left) else panic("it's called inside `metered`")
}

// The bytes that this `metered` call holds now, which include a few kilobytes of its own. It takes
// the ring because that would otherwise be freed after its last use.
pub fn heap_with<Step: Owned>(ring: Ring<Step>) -> Int {
  used = heap_limit - heap_left()
  expect used >= 8 * ring.size()
  used
}

// Makes a ring, puts it through `history`, and returns the heap that it's left with.
pub fn heap_after<Step: Owned + Copy, E: Copy>(
  step: Step,
  capacity: Int,
  shape: Shape,
  history: concurrent fn(edit Rig<Step>) fails E,
) -> Int {
  most_heap_in_rounds(step, capacity, shape, 1, (edit rig, _) => history(edit rig))
}

// The same for a history that comes in rounds. Returns the most heap that any of them leaves.
pub fn most_heap_in_rounds<Step: Owned + Copy, E: Copy>(
  step: Step,
  capacity: Int,
  shape: Shape,
  rounds: Int,
  play_round: concurrent fn(edit Rig<Step>, Int) fails E,
) -> Int {
  metered(() => {
    var rig = Rig<Step>.new(step, capacity, shape), most = 0
    for round in 0..rounds {
      play_round(edit rig, round)
      most = max(most, heap_with(rig.ring))
    }

    most
  })
}

// Runs `work` inside `metered`, and fails the test if the heap ever rises by more than `bytes`.
pub fn rising_at_most<E>(bytes: Int, work: fn() fails E) fails E {
  var ballast = List<u8>()
  ballast.reserve_exact(heap_left() - bytes)
  work()
  expect ballast.is_empty()  // This use keeps the ballast until now.
}

// Returns a number of bytes that the heap rises past during `work`, and that's within 1% of its
// peak. The runtime reports no peak, so this runs `work` under one limit after another.
pub fn nearly_peak_heap<E: Copy>(work: concurrent fn() fails E) -> Int {
  sim.allow_panics(64)
  var too_few = 1, enough = heap_limit / 2
  while enough - too_few > max(too_few / 100, 1) {
    bytes = max((too_few * enough).isqrt(), too_few + 1)
    if fits_in(bytes, work) { enough = bytes } else { too_few = bytes }
  }

  too_few
}

fn fits_in<E: Copy>(bytes: Int, work: concurrent fn() fails E) -> Bool {
  metered(() => rising_at_most(bytes, work)) catch tasks.StopReport(report) {
    expect report.reason is :memory
    return false
  }

  true
}
