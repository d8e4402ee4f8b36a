// Several tasks share one ring, as README.md describes.

import episodes { NotOpen, Ring, Shape }
import tasks

data Reading { episode: Int, position: Int }

shared port Replay = Ring<Reading> { open, append, finish, window_count, window, is_evicted, fetch }

const episode_length = 7

fn produce(pause: Duration) {
  for _ in 0..3 {
    episode = Replay.open()
    for position in 0..episode_length {
      Replay.append(episode, Reading { episode: episode.number, position })
      _ = tasks.sleep(pause)
    }

    Replay.finish(episode)
    expect Replay.append(episode, Reading { episode: -1, position: -1 }) fails NotOpen { .. }
    expect Replay.finish(episode) fails NotOpen { .. }
  }
}

// Fetches every window, lets the producers run, and then looks at what became of each.
fn learn() {
  var kept = 0, evicted = 0
  for _ in 0..20 {
    windows = List.filled_by(
      Replay.window_count(),
      index => Replay.window(index, :edge) else panic("no other task has run"),
    )
    _ = tasks.sleep(3ms)
    for window in windows {
      handle = window.handle
      for slot, step in window.steps {
        position = handle.start + slot
        expect step.episode == handle.episode.number
        expect window.mask[slot] == (0 <= position < episode_length)
        expect step.position == position.clamp(0, episode_length - 1)
      }

      if Replay.is_evicted(handle) {
        evicted += 1
      } else {
        kept += 1
        expect Replay.fetch(handle, :edge) == window
      }
    }
  }

  expect kept > 0 and evicted > 0
}

test "a learner reads sound windows while three producers write"
    with Replay = Ring<Reading>.new(12, Shape(3, pad_before: 2, pad_after: 2)) {
  simulate(() => {
    _ = tasks.all(() => produce(1ms), () => produce(2ms), () => produce(3ms), learn)
  })
}
