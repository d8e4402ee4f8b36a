// Numbers the windows of many episodes in a row, given how many each of them has.

import ./tally { Tally, prefix, prefix_grows, sum_fits }

// The episodes' numbers are in the order that they were opened, and the tally has a count for each.
pub type Numbering { pub readonly episodes: List<Size>, tally: Tally }
  where episodes.size == tally.counts.size
  claim is_rising(@episodes)

pub spec fn is_rising(episodes: [Size]) -> Bool {
  every later in 0..episodes.size {
    every earlier in 0..later { episodes[earlier] < episodes[later] }
  }
}

pub fn Numbering.new() -> Numbering { Numbering { episodes: [], tally: Tally() } }

pub fn Numbering.total(self) -> Int { @tally.total }

pub spec fn Numbering.counts(self) -> [Int] { @tally.counts }

// The index of the first window of `episodes[at]`.
pub spec fn Numbering.first_index(self, at: Int) -> Int { prefix(@counts(), at) }

pub fn Numbering.push(edit self, episode: Size, count: Int) {
  require count >= 0
  proved require every listed in @episodes { listed < episode }
  proved require sum_fits(@counts() + [count])
  claim @episodes == old @episodes + [episode] and @counts() == old @counts() + [count]
  claim @total() == (old self).total() + count

  @episodes.push(episode)
  @tally.push(count)
}

pub fn Numbering.set(edit self, episode: Size, count: Int) {
  require count >= 0
  proved require @episodes.has(episode)
  proved require every at, listed in @episodes {
    if listed == episode { sum_fits(@counts().with_item_at(at, count)) }
  }

  claim @episodes == old @episodes
  claim every at, listed in @episodes {
    @counts()[at] == if listed == episode { count } else { (old @counts())[at] }
  }

  @tally.set(@place_of(episode), count)
}

// Where an episode is in `episodes`.
pub fn Numbering.place_of(self, episode: Size) -> Size {
  claim every at, listed in @episodes {
    if listed == episode { result == at }
  }

  @episodes.partition_point(listed => listed < episode)
}

pub fn Numbering.count_at(self, at: Int) -> Int {
  require 0 <= at < @episodes.size

  @tally.counts[at]
}

// Returns the episode that has this window, and how many of that episode's windows come before it.
pub fn Numbering.find(self, index: Int) -> (Size, Int) {
  require 0 <= index < @total()
  claim any at, listed in @episodes { listed == result.0 and 0 <= result.1 < @counts()[at] }

  (at, offset) = @tally.find(index)
  (@episodes[at], offset)
}

pub proof fn finds_in_order(numbering: Numbering, earlier: Int, later: Int) {
  require 0 <= earlier < later < numbering.total()

  spec a = numbering.find(earlier)
  spec b = numbering.find(later)
  claim a.0 < b.0 or (a.0 == b.0 and a.1 < b.1)
}

pub proof fn finds_every_window(numbering: Numbering, at: Int, offset: Int) {
  require 0 <= at < numbering.episodes.size, 0 <= offset < numbering.counts()[at]

  spec index = numbering.first_index(at) + offset
  claim 0 <= index < numbering.total() and numbering.find(index) == (numbering.episodes[at], offset)

  counts = numbering.counts()
  found = numbering.tally.find(index).0
  prefix_grows(counts, found + 1, at)
  prefix_grows(counts, at + 1, found)
}
