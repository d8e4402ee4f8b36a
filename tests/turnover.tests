// What has passed through a ring leaves no memory behind.

import episodes { EpisodeId, Ring, Shape }
import ./heap { heap_after, metered, nearly_peak_heap, rising_at_most }
import ./producers { Rig }
import ./rings { add_episode_of_length, add_finished_episodes }

const capacity = 10_000

// What a ring is given in each round.
type Round =
  | fill_and_stay_open
  | fill_and_trickle(Int)  // Each earlier episode gets a step as well, this many steps apart.
  | fill_the_first_episode
  | finish_after(Int)
  | abandon_empty

fn play(round: Round, rounds: Int, starting_weight: Int) {
  var ring = Ring<Int>.new(capacity, Shape(2)), open = List<EpisodeId>()
  ring.set_starting_weight(starting_weight)
  for _ in 0..rounds {
    match round {
      :fill_and_stay_open => add_episode_of_length(edit ring, capacity)
      :fill_and_trickle(gap) => {
        episode = ring.open()
        open.push(episode)
        for step in 0..capacity {
          ring.append(episode, step)
          if step % gap == 0 {
            for slow in open { ring.append(slow, step) }
          }
        }
      }
      :fill_the_first_episode => {
        open.push(ring.open())
        for step in 0..capacity { ring.append(open[0], step) }
      }
      :finish_after(length) => add_finished_episodes(edit ring, 1, length)
      :abandon_empty => ring.abandon(ring.open())
    }
  }
}

// Four times as many rounds may take only a quarter more memory at their peak.
fn expect_steady(round: Round, rounds: Int, starting_weight: Int = 1) {
  peak = nearly_peak_heap(() => play(round, rounds, starting_weight))
  metered(() => rising_at_most(peak * 5 / 4, () => play(round, 4 * rounds, starting_weight)))
}

test "episodes that fill the ring and then stay open give their room back" {
  expect_steady(:fill_and_stay_open, 5)
}

test "episodes that fill the ring and then keep a step or two in it give their room back" {
  expect_steady(:fill_and_trickle(5000), 5)
}

test "a turnover of finished episodes of one step takes no more memory as it goes on" {
  expect_steady(:finish_after(1), 30_000)
}

test "episodes that are abandoned with no steps leave nothing behind" {
  expect_steady(:abandon_empty, 1000)
}

test "weighted episodes that fill the ring and then keep a window in it give their room back" {
  expect_steady(:fill_and_trickle(3000), 5, starting_weight: 2)
}

test "a weighted episode that never ends takes no more memory as it goes on" {
  expect_steady(:fill_the_first_episode, 5, starting_weight: 2)
}

test "a turnover of weighted episodes of one window takes no more memory as it goes on" {
  expect_steady(:finish_after(2), 15_000, starting_weight: 2)
}

// Episodes of one window each are evicted by a long one, whose only window is evicted too.
fn lose_every_window(edit rig: Rig<Int>, weight: Int) {
  rig.ring.set_starting_weight(weight)
  add_finished_episodes(edit rig.ring, 2500, 1)
  add_episode_of_length(edit rig.ring, 2501)
  expect rig.ring.window_count() == 0
}

test "weights give their memory back as their windows go" {
  shape = Shape(1, stride: 1_000_000)
  weighted = heap_after(0, 2500, shape, (edit rig) => lose_every_window(edit rig, 2))
  plain = heap_after(0, 2500, shape, (edit rig) => lose_every_window(edit rig, 1))
  expect weighted < plain * 5 / 4
}
