// Keeps a ring's numbering and weights up to date with its store. A call changes the store first,
// then the numbering is brought up to date, and then the weights follow the numbering.

part of episodes

// This comes before an episode may gain windows. It needs a row for them, unless they'll weigh 1.
fn Ring.prepare_for_windows(edit self, episode: EpisodeId) {
  claim every number: Size {
    every rank: Int {
      if ranks_of_episode(number, @store, @shape).has(rank) {
        @weights.due(number, rank) == (old @weights).get(number, rank)
      } else if number == episode.number and @store.is_open(episode) {
        @weights.due(number, rank) == old @weights.starting
      }
    }
  }

  if @weights.starting != 1 and @store.is_open(episode) {
    @weights.ensure_row(episode.number, valid_ranks(@extent(episode), @shape), @numbering)
  }
}

// Catches up with a change to one episode's steps or status.
fn recount<Step: Owned>(
  edit numbering: Numbering,
  edit weights: WeightTable,
  episode: EpisodeId,
  store: Store<Step>,
  shape: Shape,
) {
  proved require store.owns(episode) and numbering.episodes.has(episode.number)
  proved require can_number(store, shape) and others_are_limited(numbering, episode, store, shape)
  proved require weights.follows(numbering) and weights.limit == limit_for(store.capacity, shape)
  claim weights.follows(numbering) and weights.limit == old weights.limit
  claim numbering.episodes == old numbering.episodes
  claim every at, number in numbering.episodes {
    numbering.counts()[at] <= most_windows(number, store, shape)
  }

  claim weights.has_changed_only(
    old weights,
    episode.number,
    valid_ranks(store.extent(episode), shape),
  )
  claim if weights.rows.has(episode.number) { store.extent(episode) is not none }
  claim every number: Size {
    every rank: Int {
      if ranks_of_episode(number, store, shape).has(rank) {
        weights.due(number, rank) == (old weights).due(number, rank)
      }
    }
  }

  proof recount_fits(numbering, episode, store, shape)
  ranks = valid_ranks(store.extent(episode), shape)
  numbering.set(episode.number, ranks.count())
  proof count_is_limited(episode.number, store, shape)
  proof total_can_be_weighed(numbering, store, shape)
  if weights.are_stored() { weights.follow_recount(episode.number, ranks, numbering) }
}

// Forgotten episodes stay in the numbering until they outnumber the rest, which spreads the cost.
fn Ring.drop_forgotten_episodes(edit self) {
  if @numbering.episodes.size > 2 * @store.episodes.size() {
    @numbering = renumbered(@numbering, @store, @shape)
    @weights.follow_renumbering(@numbering)
  }
}

// Counts each episode's windows afresh, and leaves out the episodes that the store has forgotten.
fn renumbered<Step: Owned>(stale: Numbering, store: Store<Step>, shape: Shape) -> Numbering {
  proved require can_number(store, shape)
  claim every number in result.episodes { stale.episodes.has(number) }
  claim every number in stale.episodes {
    store.extent(store.id(number)) is none or result.episodes.has(number)
  }

  claim has_right_counts(result, store, shape)
  claim can_weigh(result.total(), limit_for(store.capacity, shape))

  var fresh = Numbering()
  for at, number in stale.episodes {
    invariant every kept in fresh.episodes { stale.episodes[..at].has(kept) }

    if store.extent(store.id(number)) is some(extent) {
      proof next_count_fits(fresh, number, store, shape)
      fresh.push(number, valid_ranks(extent, shape).count())
    }
  }

  proof numbering_can_be_weighed(fresh, store, shape)
  fresh
}

spec fn has_right_counts<Step: Owned>(
  numbering: Numbering,
  store: Store<Step>,
  shape: Shape,
) -> Bool {
  every at, number in numbering.episodes {
    numbering.counts()[at] == ranks_of_episode(number, store, shape).count()
  }
}

spec fn ranks_of_episode<Step: Owned>(number: Size, store: Store<Step>, shape: Shape) -> Ranks {
  valid_ranks(store.extent(store.id(number)), shape)
}

// Each row is a stored episode's, and covers just its valid windows.
spec fn has_right_ranks<Step: Owned>(rows: LeanMap<Row>, store: Store<Step>, shape: Shape) -> Bool {
  every number: Size {
    if rows.get(number) is some(row) {
      store.extent(store.id(number)) is not none
        and row.ranks == ranks_of_episode(number, store, shape)
    }
  }
}
