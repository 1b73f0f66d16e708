// Proves what follows for someone who reads the render list, given that its entries are accurate.
// Nothing here runs.
import ../share/api { RenderEntry, Span }
import ../share/cut { Cut }
import ./deflicker { in_same_run, is_median, stored_exposure }
import ./exposure { Exposure, to_stops }
import ./frame_format { max_sequence, Sequence }
import ./render_entry_spec { are_exposures_in, is_accurate, is_near, is_window }
import ./render_selection { is_listed, position_of }
import ./state { Frames, is_stored }

// A window loses no frame that's within reach, and takes none from across a gap. It's never too
// long, and a full one is short only if it has every listed frame of its run.
pub proof fn window_has_the_right_frames(
  entry: RenderEntry,
  n: Int,
  frames: Frames,
  project: Str,
  cut: Cut,
) {
  require is_accurate(entry, frames, project, cut), is_listed(frames, project, cut, n)

  spec window = entry.window
  spec is_inside = window.first <= n <= window.last
  spec is_in_run = in_same_run(frames, project, n, entry.sequence)
  spec size = position_of(frames, project, cut, window.last)
    - position_of(frames, project, cut, window.first)
    + 1
  claim if is_near(frames, project, cut, entry.sequence, n) { is_inside }
  claim if is_inside { is_in_run }
  claim size <= 2 * cut.reach + 1
  claim if cut.full_windows and size < 2 * cut.reach + 1 { is_inside == is_in_run }

  render_selection.positions_follow_sequences(frames, project, cut, n, window.first)
  render_selection.positions_follow_sequences(frames, project, cut, n, window.last)
  render_selection.positions_follow_sequences(frames, project, cut, window.first, window.last)
}

// Every page and every batch of the CSV has only accurate entries, so they all agree on a frame.
pub proof fn a_frame_has_one_entry(
  a: RenderEntry,
  b: RenderEntry,
  frames: Frames,
  project: Str,
  cut: Cut,
) {
  require is_accurate(a, frames, project, cut), is_accurate(b, frames, project, cut)
  require a.sequence == b.sequence
  claim a.window == b.window and a.median == b.median and a.correction == b.correction

  a_frame_has_one_window(a.window, b.window, a.sequence, frames, project, cut)
  prove every xs: List<Exposure> {
    every ys: List<Exposure> {
      if are_exposures_in(xs, a.window, frames, project, cut)
          and are_exposures_in(ys, a.window, frames, project, cut) {
        xs == ys
      }
    }
  } by {
    if are_exposures_in(xs, a.window, frames, project, cut)
        and are_exposures_in(ys, a.window, frames, project, cut) {
      prove every i in 0..xs.size { xs[i] == ys[i] } by {
        position_is_taken(
          a.window.first,
          a.window.last + 1,
          position_of(frames, project, cut, a.window.first) + i,
          frames,
          project,
          cut,
        )
      }
    }
  }

  prove every exposures: List<Exposure> {
    every x: Int {
      every y: Int {
        if is_median(x, exposures) and is_median(y, exposures) { x == y }
      }
    }
  } by {
    deflicker.there_is_one_median(exposures, x, y)
  }
}

// Steady light is left alone, however bright the frames that are left out or across a gap are.
pub proof fn steady_run_is_not_corrected(
  shown: RenderEntry,
  frames: Frames,
  project: Str,
  cut: Cut,
) {
  require is_accurate(shown, frames, project, cut)
  require every n: Int {
    if is_listed(frames, project, cut, n) and in_same_run(frames, project, n, shown.sequence) {
      stored_exposure(frames, project, n) == stored_exposure(frames, project, shown.sequence)
    }
  }

  claim shown.correction == 0.0
}

// With the default cut, the list has the deflicker table's frames.
pub proof fn default_cut_lists_every_frame(frames: Frames, project: Str, sequence: Sequence) {
  claim is_listed(frames, project, Cut {}, sequence) == is_stored(frames, project, sequence)
}

// It has the table's values too.
pub proof fn default_cut_matches_the_table(entry: RenderEntry, frames: Frames, project: Str) {
  // A header has room for no other numbers.
  require every n: Int {
    if is_stored(frames, project, n) { 0 <= n <= max_sequence }
  }

  require is_accurate(entry, frames, project, Cut {})

  spec in_table = deflicker.adjustment(frames, project, entry.sequence)
  claim entry.window == in_table.window
  claim entry.median == to_stops(in_table.median)
  claim entry.correction == to_stops(in_table.correction)

  prove every n: Int {
    is_listed(frames, project, Cut {}, n) == is_stored(frames, project, n)
  } by {
    // No other number is stored or listed.
    if 0 <= n <= max_sequence { default_cut_lists_every_frame(frames, project, n) }
  }

  prove every n: Int {
    if deflicker.in_same_run(frames, project, n, entry.sequence) {
      position_of(frames, project, Cut {}, n) - position_of(frames, project, Cut {}, entry.sequence)
        == n - entry.sequence
    }
  } by {
    if deflicker.in_same_run(frames, project, n, entry.sequence) {
      positions_step_with_numbers(frames, project, min(n, entry.sequence), max(n, entry.sequence))
    }
  }

  prove entry.window == in_table.window
  prove every exposures: List<Exposure> {
    if are_exposures_in(exposures, entry.window, frames, project, Cut {}) {
      exposures == deflicker.exposures_in(frames, project, entry.window)
    }
  }

  prove every median: Int {
    if is_median(median, deflicker.exposures_in(frames, project, entry.window)) {
      median == in_table.median
    }
  } by {
    deflicker.there_is_one_median(
      deflicker.exposures_in(frames, project, entry.window),
      median,
      in_table.median,
    )
  }
}

// The rest are steps toward those promises.

proof fn a_frame_has_one_window(
  a: Span,
  b: Span,
  sequence: Int,
  frames: Frames,
  project: Str,
  cut: Cut,
) {
  require is_window(a, sequence, frames, project, cut), is_window(b, sequence, frames, project, cut)
  require is_listed(frames, project, cut, sequence)
  claim a == b

  render_selection.positions_follow_sequences(frames, project, cut, a.first, b.first)
  render_selection.positions_follow_sequences(frames, project, cut, a.last, b.last)
}

// The list has no holes, so some frame from `start` up to `end` has each position between theirs.
proof fn position_is_taken(
  start: Int,
  end: Int,
  position: Int,
  frames: Frames,
  project: Str,
  cut: Cut,
) {
  require 0 <= start <= end
  require position_of(frames, project, cut, start)
    <= position
    < position_of(frames, project, cut, end)
  claim any n in start..end {
    is_listed(frames, project, cut, n) and position_of(frames, project, cut, n) == position
  }

  if position < position_of(frames, project, cut, end - 1) {
    position_is_taken(start, end - 1, position, frames, project, cut)
  }
}

proof fn positions_step_with_numbers(frames: Frames, project: Str, first: Int, last: Int) {
  require 0 <= first <= last, every n in first..last { is_listed(frames, project, Cut {}, n) }
  claim position_of(frames, project, Cut {}, last) - position_of(frames, project, Cut {}, first)
    == last - first

  if first < last {
    positions_step_with_numbers(frames, project, first, last - 1)
  }
}
