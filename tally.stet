// A list of counts that can say which of them holds the nth thing counted. It's a Fenwick tree, so
// finding that and changing a count both take logarithmic time.

// Nodes are numbered from 1. Each holds the sum of the `span(node)` counts that end with its own.
pub type Tally {
  pub readonly counts: List<Int> = [],
  pub readonly total: Int = 0,
  nodes: List<Int> = [],
} where nodes.size == counts.size
  claim every count in @counts { count >= 0 }
  claim @total == prefix(@counts, @counts.size)
  claim every at, sum in @nodes { sum == node_sum(@counts, at + 1) }

// The sum of the first `n` counts.
pub spec fn prefix(counts: [Int], n: Int) -> Int {
  if 0 < n <= counts.size { prefix(counts, n - 1) + counts[n - 1] } else { 0 }
}

pub spec fn sum_fits(counts: [Int]) -> Bool { prefix(counts, counts.size) <= Int.max_value() }

spec fn node_sum(counts: [Int], node: Size) -> Int {
  prefix(counts, node) - prefix(counts, node - span(node))
}

// The lowest bit that's set in `node`. If it's written as `node & -node`, `stet add` warns that
// two loops may not end.
fn span(node: Size) -> Size {
  claim result <= node and (node == 0 or result >= 1)

  node - (node & (node - 1))
}

pub fn Tally.new() -> Tally { Tally {} }

pub fn Tally.push(edit self, count: Int) {
  require count >= 0
  proved require sum_fits(@counts + [count])
  claim @counts == old @counts + [count]

  prove every n in 0..=@counts.size { prefix(@counts + [count], n) == prefix(@counts, n) }
  node = @nodes.size + 1
  var sum = count, child = @nodes.size
  while child > node - span(node) {
    invariant node - span(node) <= child < node
    invariant sum == count + @total - prefix(@counts, child)
    decreases child

    proof prefix_grows(@counts, 0, child - span(child))
    proof prefix_grows(@counts, child - span(child), @counts.size)
    sum += @nodes[child - 1]
    child -= span(child)
  }

  @counts.push(count)
  @nodes.push(sum)
  @total += count
}

pub fn Tally.set(edit self, at: Size, count: Int) {
  require at < @counts.size, count >= 0
  proved require sum_fits(@counts.with_item_at(at, count))
  claim @counts == (old @counts).with_item_at(at, count)

  change = count - @counts[at]
  if change == 0 { return }
  prove every n in 0..=@counts.size {
    prefix(@counts.with_item_at(at, count), n)
      == prefix(@counts, n) + if at < n { change } else { 0 }
  }

  proof nodes_are_within_total(@counts.with_item_at(at, count))
  add_to_nodes(edit @nodes, at, change)
  @counts[at] = count
  @total += change
}

// Adds `change` to each node whose sum includes the count at `at`.
fn add_to_nodes(edit nodes: [Int], at: Size, change: Int) {
  require at < nodes.size
  proved require every i, sum in nodes {
    if covers(i + 1, at) { 0 <= sum + change <= Int.max_value() }
  }

  claim every i, sum in nodes {
    sum == (old nodes)[i] + if covers(i + 1, at) { change } else { 0 }
  }

  var node: Size = at + 1
  while node <= nodes.size {
    // The loop climbs through the nodes that cover `at`, and has changed those below `node`.
    invariant covers(node, at) and every i, sum in nodes {
      sum == (old nodes)[i] + if i + 1 < node and covers(i + 1, at) { change } else { 0 }
    }

    decreases nodes.size - node

    proof parent_is_next(node, at)
    nodes[node - 1] += change
    node += span(node)
  }
}

// Returns which count holds the thing numbered `n`, and that thing's offset in it.
pub fn Tally.find(self, n: Int) -> (Size, Int) {
  require 0 <= n < @total
  claim result.0 < @counts.size and 0 <= result.1 < @counts[result.0]
  claim prefix(@counts, result.0) + result.1 == n

  var width: Size = 1
  while width <= @nodes.size {
    invariant width >= 1 and span(width) == width
    decreases @nodes.size - width

    width *= 2
  }

  // The answer is in `at..at + width`.
  var at: Size = 0, offset = n
  while width > 1 {
    invariant offset >= 0 and prefix(@counts, at) + offset == n
    invariant n < prefix(@counts, min(at + width, @counts.size))
    decreases width

    proof halves_are_aligned(at, width)
    width /= 2
    node = at + width
    if node <= @nodes.size and @nodes[node - 1] <= offset {
      offset -= @nodes[node - 1]
      at = node
    }
  }

  (at, offset)
}

spec fn covers(node: Size, at: Int) -> Bool { node - span(node) <= at < node }

// Whether `width` is a power of two that divides `at`.
spec fn is_aligned(at: Size, width: Size) -> Bool {
  width >= 1 and span(width) == width and (at == 0 or span(at) >= width)
}

pub proof fn prefix_grows(counts: [Int], fewer: Int, more: Int) {
  require every count in counts { count >= 0 }
  claim if 0 <= fewer <= more <= counts.size { prefix(counts, fewer) <= prefix(counts, more) }
}

proof fn nodes_are_within_total(counts: [Int]) {
  require counts.size <= Size.max_items(), every count in counts { count >= 0 }
  claim every at in 0..counts.size { 0 <= node_sum(counts, at + 1) <= prefix(counts, counts.size) }
}

proof fn parent_is_next(node: Size, at: Size) {
  require covers(node, at), node <= 1 << 55
  claim covers(node + span(node), at)
  claim every between in node + 1..node + span(node) { not covers(between, at) }
}

proof fn halves_are_aligned(at: Size, width: Size) {
  require is_aligned(at, width), width > 1, at <= 1 << 55
  claim width % 2 == 0 and span(at + width / 2) == width / 2
  claim is_aligned(at, width / 2) and is_aligned(at + width / 2, width / 2)
}
