// Helpers that count a ring's heap exactly, by running it in a task that has a memory limit.

import episodes { Ring }
import runtime
import tasks

const heap_limit = 64 << 20

pub type Large = [F32; 256]

pub const large: Large = [1.0; 256]

// Runs `work` where `heap_with` can be called. The test fails if it goes over the limit.
pub fn metered<R: Copy + Owned, E: Copy>(work: concurrent fn() -> R fails E) -> R {
  tasks.isolated(limits: tasks.Limits { memory: heap_limit }, work)
}

fn heap_left() -> Int {
  runtime.read(:memory_left) else panic("it's called inside `metered`")
}

// The bytes that this `metered` call holds now, which include a few kilobytes of its own. It takes
// the ring because that would otherwise be freed after its last use.
pub fn heap_with<Step: Owned>(ring: Ring<Step>) -> Int {
  used = heap_limit - heap_left()
  expect used >= 8 * ring.size()
  used
}

// Runs `work` inside `metered`, and fails the test if the heap ever rises by more than `bytes`.
pub fn rising_at_most<E>(bytes: Int, work: fn() fails E) fails E {
  var ballast = List<u8>()
  ballast.reserve_exact(heap_left() - bytes)
  work()
  expect ballast.is_empty()  // This use keeps the ballast until now.
}
