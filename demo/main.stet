// Two kilns log their temperatures into one ring, and a forecaster reads windows of three readings.

import episodes { Ring, Shape }

fn print_windows(title: Str, ring: Ring<Int>) {
  Console.print(title)
  for index in 0..ring.window_count() {
    window = ring.window(index, :constant(0)) else panic("the index is below the count")
    mask = window.mask.map(is_real => Int(is_real))
    Console.print("  {index}: episode {window.handle.episode.number} {window.steps} mask {mask}")
  }
}

fn main() {
  var ring = Ring<Int>.new(6, Shape(3, pad_before: 1, pad_after: 1))
  heating = ring.open()
  cooling = ring.open()
  for hour in 0..3 {
    ring.append(heating, 100 + 100 * hour)
    ring.append(cooling, 900 - 100 * hour)
  }

  ring.finish(heating)
  print_windows("Only episode 0 has finished, so only its end is padded:", ring)

  handle = ring.locate(0) else panic("there are windows")
  ring.append(cooling, 600)
  print_windows("A seventh step evicts the 100, and the cut isn't padded:", ring)
  Console.print("The old window 0 is evicted: {ring.is_evicted(handle)}")
}
