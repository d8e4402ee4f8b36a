#!/bin/sh
# Checks that a ring's memory follows what it holds now, and not what has passed through it.
# `stet eval --cost` counts the heap's bytes exactly, which a test can't.
set -eu

last_heap_size() { sed -n 's/.* and \([0-9]*\) bytes of heap.*/\1/p' | tail -n 1; }

# Prints the most heap that a ring of 10,000 Ints holds, as the lines in $1 run $2 times.
peak_heap() {
  stet eval episodes.stet --cost << END | last_heap_size
var ring = Ring<Int>.new(10_000, Shape(2)), slow = List<EpisodeId>()
  for _ in 0..$2 {
    episode = ring.open()
    $1
  }
END
}

# Four times as many rounds may take only a quarter more memory.
expect_steady() {
  few=$(peak_heap "$3" "$2")
  many=$(peak_heap "$3" $((4 * $2)))
  echo "$1: $few bytes, and then $many"
  test "$many" -lt $((few * 5 / 4))
}

expect_steady "Episodes that fill the ring and then stay open" 5 \
  'for step in 0..10_000 { ring.append(episode, step) }'
expect_steady "Episodes that fill the ring and then keep a step or two in it" 5 \
  'slow.push(episode)
    for step in 0..10_000 {
      ring.append(episode, step)
      if step % 5000 == 0 { for other in slow { ring.append(other, step) } }
    }'
expect_steady "Finished episodes of one step" 30000 \
  'ring.append(episode, 0); ring.finish(episode)'
expect_steady "Episodes abandoned with no steps" 1000 \
  'ring.abandon(episode)'
expect_steady "Weighted episodes that fill the ring and then keep a window in it" 5 \
  'slow.push(episode); ring.set_starting_weight(2)
    for step in 0..10_000 {
      ring.append(episode, step)
      if step % 3000 == 0 { for other in slow { ring.append(other, step) } }
    }'
expect_steady "One weighted episode that never ends" 5 \
  'slow.push(episode); ring.set_starting_weight(2)
    for step in 0..10_000 { ring.append(slow[0], step) }'
expect_steady "Weighted episodes of one window" 15000 \
  'ring.set_starting_weight(2); ring.append(episode, 0); ring.append(episode, 1); ring.finish(episode)'

# Prints the most heap that 20 rings hold. Each had 2,500 episodes of one window that weighed $1,
# until a long episode with no valid window evicted them.
heap_after_windows_go() {
  stet eval episodes.stet --cost << END | last_heap_size
var rings = List<Ring<Int>>()
  for _ in 0..20 {
    var ring = Ring<Int>.new(2500, Shape(1, stride: 1_000_000))
    ring.set_starting_weight($1)
    for _ in 0..2500 { short = ring.open(); ring.append(short, 0); ring.finish(short) }
    long = ring.open()
    for step in 0..=2500 { ring.append(long, step) }
    rings.push(ring)
  }
END
}

plain=$(heap_after_windows_go 1)
weighted=$(heap_after_windows_go 2)
echo "Rings whose windows have gone: $plain bytes, or $weighted if they were weighted"
test "$weighted" -lt $((plain * 5 / 4))

# Prints the most heap held while $1 rings are made in turn, each by the line in $2.
heap_of_rings() {
  stet eval episodes.stet --cost << END | last_heap_size
var rings = List<Ring<Int>>()
  for _ in 0..$1 { $2; rings.push(ring) }
END
}

# Only a peak can be measured, and a second ring raises that by what the first still holds.
held_by_ring() { echo $(($(heap_of_rings 2 "$1") - $(heap_of_rings 1 "$1"))); }

# The ring that $2 fills holds less than a tenth as much after $3.
expect_shrunk() {
  full=$(held_by_ring "$2")
  shrunk=$(held_by_ring "$2; $3")
  echo "$1: $full bytes, and then $shrunk"
  test "$shrunk" -gt 0
  test "$shrunk" -lt $((full / 10))
}

expect_shrunk "A million weighted steps, cut to a thousand" \
  'var ring = Ring<Int>.new(1_000_000, Shape(32)); ring.set_starting_weight(2); episode = ring.open(); for step in 0..1_000_000 { ring.append(episode, step) }' \
  'ring.set_capacity(1000)'
expect_shrunk "Weighted episodes of one step, cut to a hundredth" \
  'var ring = Ring<Int>.new(10_000, Shape(1)); ring.set_starting_weight(2); for _ in 0..10_000 { short = ring.open(); ring.append(short, 0); ring.finish(short) }' \
  'ring.set_capacity(100)'
expect_shrunk "One episode, cut a little at a time" \
  'var ring = Ring<Int>.new(10_000, Shape(1)); episode = ring.open(); for step in 0..10_000 { ring.append(episode, step) }' \
  'for capacity in reverse 100..10_000 { ring.set_capacity(capacity) }'
