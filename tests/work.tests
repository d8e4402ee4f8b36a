// Calls stay cheap in a large ring. These tests count the runtime's steps, and not time, so a busy
// machine can't change their results.

import episodes { Ring, Shape }
import runtime
import ./rings { add_episode_of_length }

// The large size is 64 times the small one, but its logarithm is less than twice the small one's.
const small = 256
const large = 16_384

fn steps_so_far() -> Int {
  runtime.read(:test_steps) else panic("a test counts its steps")
}

// The mean work of `call` on each of `0..calls`.
fn mean_work<E>(calls: Int, call: fn(Int) fails E) -> Int {
  before = steps_so_far()
  for turn in 0..calls { call(turn) }
  (steps_so_far() - before) / calls
}

fn empty_ring(capacity: Int) -> Ring<Int> {
  Ring<Int>.new(capacity, Shape(2, pad_before: 1, pad_after: 1))
}

fn add_closed_episode(edit ring: Ring<Int>, length: Int) {
  episode = add_episode_of_length(edit ring, length)
  if episode.number % 3 == 0 { ring.abandon(episode) } else { ring.finish(episode) }
}

fn ring_of_episodes(count: Int) -> Ring<Int> {
  var ring = empty_ring(count)
  for _ in 0..count { add_closed_episode(edit ring, 1) }
  ring
}

// This runs long enough to pay for dropping the forgotten episodes from the numbering.
fn turnover_work(episodes: Int) -> Int {
  var ring = ring_of_episodes(episodes)
  mean_work(2 * episodes, _ => add_closed_episode(edit ring, 1))
}

test "opening, appending and closing take logarithmic work" {
  expect turnover_work(large) < 2 * turnover_work(small)
}

fn interleaving_work(producers: Int) -> Int {
  var ring = empty_ring(producers / 2)
  open = List.filled_by(producers, _ => ring.open())
  mean_work(2 * producers, turn => ring.append(open[turn % producers], turn))
}

test "appending takes logarithmic work when every episode is open" {
  expect interleaving_work(large) < 2 * interleaving_work(small)
}

fn fetching_work(episodes: Int) -> Int {
  ring = ring_of_episodes(episodes)
  mean_work(ring.window_count(), index => {
    expect index < ring.window_count() and ring.window(index) is not none
  })
}

test "counting and fetching windows take logarithmic work" {
  expect fetching_work(large) < 2 * fetching_work(small)
}

fn reshaping_work_per_episode(episodes: Int) -> Int {
  var ring = ring_of_episodes(episodes)
  mean_work(1, _ => ring.set_shape(Shape(1))) / episodes
}

test "a new shape takes linear work" {
  expect reshaping_work_per_episode(large) < 2 * reshaping_work_per_episode(small)
}

fn draining_work_per_step(steps: Int) -> Int {
  var ring = empty_ring(steps)
  add_closed_episode(edit ring, steps)
  mean_work(1, _ => add_closed_episode(edit ring, 2 * steps)) / steps
}

test "evicting a step takes no more work from a long episode" {
  expect draining_work_per_step(large) < 2 * draining_work_per_step(small)
}

// A full ring whose weights have never been changed.
fn ring_of_steps(steps: Int, is_one_episode: Bool) -> Ring<Int> {
  if not is_one_episode { return ring_of_episodes(steps) }
  var ring = empty_ring(steps)
  add_closed_episode(edit ring, steps)
  ring
}

// This includes the first change of a weight, which has the most to do.
fn weighing_work(steps: Int, is_one_episode: Bool) -> Int {
  var ring = ring_of_steps(steps, is_one_episode)
  mean_work(steps, turn => {
    handle = ring.locate_point(turn * 7919 % ring.total_weight()) else panic("it's below the total")
    weight = ring.weight(handle) else panic("the window is valid")
    expect ring.set_weight(handle, weight + 1)
  })
}

test "finding a point, and reading and setting a weight, take logarithmic work" {
  is_one_episode = each(true, false)
  expect weighing_work(large, is_one_episode) < 2 * weighing_work(small, is_one_episode)
}

fn weighted_turnover_work(steps: Int, episode_length: Int) -> Int {
  var ring = empty_ring(steps)
  ring.set_starting_weight(2)
  mean_work(3 * steps / episode_length, _ => add_closed_episode(edit ring, episode_length))
    / episode_length
}

test "a weighted ring takes logarithmic work for each step, in tiny episodes or a huge one" {
  expect weighted_turnover_work(large, 1) < 2 * weighted_turnover_work(small, 1)
  expect weighted_turnover_work(large, 3 * large) < 2 * weighted_turnover_work(small, 3 * small)
}

// Empty episodes are soon dropped from the numbering, which mustn't touch the long one's weights.
fn reopening_work(steps: Int) -> Int {
  var ring = empty_ring(steps)
  ring.set_starting_weight(2)
  add_closed_episode(edit ring, steps)
  mean_work(100, turn => {
    ring.set_starting_weight(turn % 3)
    add_closed_episode(edit ring, 0)
  })
}

test "a long weighted episode adds no work to opening others, or to a new starting weight" {
  expect reopening_work(large) < 2 * reopening_work(small)
}

fn resizing_work(steps: Int, is_one_episode: Bool, is_weighted: Bool, capacity: Int) -> Int {
  var ring = ring_of_steps(steps, is_one_episode)
  if is_weighted {
    ring.set_starting_weight(2)
    ring.set_shape(ring.shape)
  }

  mean_work(1, _ => ring.set_capacity(capacity))
}

test "a new capacity takes linear work" {
  (is_one_episode, is_weighted) = (each(true, false), each(true, false))
  percent = each(1, 50, 200)
  small_work = resizing_work(small, is_one_episode, is_weighted, small * percent / 100)
  large_work = resizing_work(large, is_one_episode, is_weighted, large * percent / 100)
  expect large_work < 2 * 64 * small_work
}

test "a new capacity takes no work for the steps that stay, while weights haven't changed" {
  change = each(-1, 1)
  expect resizing_work(large, true, false, large + change)
    < 2 * resizing_work(small, true, false, small + change)
}

fn small_cuts_work_per_step(steps: Int, producers: Int) -> Int {
  var ring = empty_ring(steps)
  open = List.filled_by(producers, _ => ring.open())
  for turn in 0..steps { ring.append(open[turn % producers], turn) }
  mean_work(steps * 3 / 4, turn => {
    ring.set_capacity(ring.capacity() - 1)
    ring.append(open[turn / 8 % producers], turn)
  })
}

test "over many small cuts, giving memory back takes work in proportion to the steps evicted" {
  producers = each(1, 4)
  expect small_cuts_work_per_step(large, producers) < 2 * small_cuts_work_per_step(small, producers)
}
