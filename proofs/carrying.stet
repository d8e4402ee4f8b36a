// Why a window keeps its weight. The weights are kept by rank, and a handle leads to just one rank.

part of episodes

proof fn ranks_carry_weights<Step: Owned>(before: Ring<Step>, after: Ring<Step>) {
  require after.shape == before.shape, after.store.tag == before.store.tag
  require every number: Size {
    every rank: Int {
      if ranks_of_episode(number, after.store, after.shape).has(rank) {
        after.weights.due(number, rank)
          == if ranks_of_episode(number, before.store, before.shape).has(rank) {
            before.weights.get(number, rank)
          } else {
            before.weights.starting
          }
      }
    }
  }

  claim after.carries_weights(before)

  valid_windows_have_their_due(after)
}

proof fn valid_windows_have_their_due<Step: Owned>(ring: Ring<Step>) {
  claim every number: Size {
    every rank: Int {
      if ranks_of_episode(number, ring.store, ring.shape).has(rank) {
        ring.weights.get(number, rank) == ring.weights.due(number, rank)
      }
    }
  }
}

// An append gives no window to any episode but its own, and a new capacity gives none at all.
proof fn only_one_episode_gains<Step: Owned>(
  before: Store<Step>,
  after: Store<Step>,
  episode: EpisodeId?,
  shape: Shape,
) {
  require after.tag == before.tag
  require every other: EpisodeId {
    if other != episode and after.extent(other) is some(now) {
      before.extent(other) is some(was)
        and now.first >= was.first
        and now.end == was.end
        and now.status == was.status
    }
  }

  claim every number: Size {
    every rank: Int {
      if before.id(number) != episode and ranks_of_episode(number, after, shape).has(rank) {
        ranks_of_episode(number, before, shape).has(rank)
      }
    }
  } by {
    // Any other episode can only have lost steps.
    if before.id(number) != episode
        and before.extent(before.id(number)) is some(was)
        and after.extent(after.id(number)) is some(now) {
      shapes.eviction_adds_no_window(was, now, shape)
    }
  }
}

// A new shape gives a window another rank, but its start still leads to the one that it had.
proof fn starts_carry_weights<Step: Owned>(before: Ring<Step>, after: Ring<Step>) {
  require identical(after.store, before.store)
  require every number in after.numbering.episodes {
    is_reshaped(
      after.weights.rows,
      before.weights,
      number,
      after.store.extent(after.store.id(number)),
      before.shape,
      after.shape,
    )
  }

  claim after.carries_weights(before)

  prove every handle: Handle {
    if after.weight(handle) is some(weight) {
      weight == (before.weight(handle) else before.starting_weight())
    }
  } by {
    extent = after.extent(handle.episode)
    if rank_of_handle(handle, extent, after.shape) is some(rank) {
      prove after.weights.get(handle.episode.number, rank) == before.weights.reshaped_weight(
        handle.episode.number, extent, before.shape, after.shape, rank,
      )
    }
  }
}
