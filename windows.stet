// The calls that count a ring's windows, and fetch them by index or by handle.

part of episodes

// Names one window for good, whereas its index changes as steps come and go. The window covers the
// positions in `start..start + length`. Those in `first..end` are steps, and the rest are padding.
// Any ring but the one that it came from reports it as evicted.
pub type Handle {
  pub readonly episode: EpisodeId,
  pub readonly start: Int,
  pub readonly length: Size,
  pub readonly first: Size,
  pub readonly end: Size,
} where start <= first < end and end - length <= start

pub Handle is Equal

// A copy of one window. Both lists have its full length, and the mask is true for a real step and
// false for padding.
pub data Window<Step: Owned> { steps: List<Step>, mask: List<Bool>, handle: Handle }

// What a window's padding holds: copies of the nearest real step, or a value that you give.
pub type Fill<Step: Owned> = edge | constant(Step)

pub fn Ring.window_count(self) -> Int { @numbering.total() }

// Returns the handle of the window at `index`, or none if that's outside `0..window_count()`.
// Windows are numbered in the order that their episodes were opened, and then by their starts.
pub fn Ring.locate(self, index: Int) -> Handle? {
  claim (result is not none) == (0 <= index < @window_count())
  claim if result is some(handle) {
    @extent(handle.episode) is some(extent)
      and @shape.allows(extent, handle.start)
      and handle.length == @shape.length
      and handle.first == max(handle.start, 0)
      and handle.end == min(handle.start + handle.length, extent.end)
  }

  if not 0 <= index < @window_count() { return none }
  (number, offset) = @numbering.find(index)
  episode = @store.id(number)
  nth_handle(episode, @extent(episode), @shape, offset)
}

// Copies out the window at `index`, or returns none if that's outside `0..window_count()`.
pub fn Ring.window<Step: Owned + Copy>(
  self,
  index: Int,
  fill: Fill<Step> = :edge,
) -> Window<Step>? {
  claim (result is not none) == (0 <= index < @window_count())
  claim if result is some(window) {
    @locate(index) == window.handle and @is_true_copy(window, fill)
  }

  claim if result is some(window) { @pads_only_true_ends(window) }

  @fetch(try @locate(index), fill)
}

// Whether any step of this window has been evicted. That's true of another ring's handle too.
pub fn Ring.is_evicted(self, handle: Handle) -> Bool {
  claim result
    == any position in handle.first..handle.end { @step(handle.episode, position) is none }

  prove if @extent(handle.episode) is none { @step(handle.episode, handle.first) is none }
  extent = @extent(handle.episode) else return true
  prove if handle.first < extent.first { @step(handle.episode, handle.first) is none }
  prove if handle.end > extent.end { @step(handle.episode, handle.end - 1) is none }

  // A handle can only reach past the end if it's from another ring that drew the same tag.
  handle.first < extent.first or handle.end > extent.end
}

// Copies out the window that a handle names, or returns none if any of its steps has been evicted.
pub fn Ring.fetch<Step: Owned + Copy>(
  self,
  handle: Handle,
  fill: Fill<Step> = :edge,
) -> Window<Step>? {
  claim (result is none) == @is_evicted(handle)
  claim if result is some(window) { window.handle == handle and @is_true_copy(window, fill) }

  if @is_evicted(handle) { return none }
  copy_window(try @store.episode(handle.episode), handle, fill)
}

// Each slot has the step that the handle's episode has at that position, or else is masked and
// filled.
pub spec fn Ring.is_true_copy(self, window: Window<Step>, fill: Fill<Step>) -> Bool {
  handle = window.handle
  window.steps.size == handle.length
    and window.mask.size == handle.length
    and every slot, step in window.steps {
      window.mask[slot] == (handle.first <= handle.start + slot < handle.end)
        and if not window.mask[slot] and fill is :constant(value) {
          identical(step, value)
        } else {
          identical(
            some(step),
            @step(handle.episode, min(max(handle.start + slot, handle.first), handle.end - 1)),
          )
        }
    }
}

// Padding is only before a beginning that's still stored, or after the end of a finished episode.
pub spec fn Ring.pads_only_true_ends(self, window: Window<Step>) -> Bool {
  @extent(window.handle.episode) is some(extent) and every slot, is_real in window.mask {
    is_real
      or (window.handle.start + slot < 0 and extent.first == 0)
      or (window.handle.start + slot >= extent.end and extent.status is :finished)
  }
}

// This isn't generic, so its guards are proved once. In `locate`, a user's release rejected them.
fn nth_handle(episode: EpisodeId, extent: Extent?, shape: Shape, offset: Int) -> Handle {
  proved require 0 <= offset < valid_ranks(extent, shape).count()

  stored = extent else never
  start = start_of_rank(first_rank(stored, shape) + offset, shape)
  length = shape.length
  Handle { episode, start, length, first: max(start, 0), end: min(start + length, stored.end) }
}

fn copy_window<Step: Owned + Copy>(
  episode: Episode<Step>,
  handle: Handle,
  fill: Fill<Step>,
) -> Window<Step> {
  require episode.evicted <= handle.first and handle.end <= episode.evicted + episode.steps.size()

  mask = List.filled_by(handle.length, slot => handle.first <= handle.start + slot < handle.end)
  steps = List<Step>.filled_by(handle.length, slot => match fill {
    :constant(value) if not mask[slot] => value
    else =>
      episode.steps.at((handle.start + slot).clamp(handle.first, handle.end - 1) - episode.evicted)
  })

  Window { steps, mask, handle }
}
