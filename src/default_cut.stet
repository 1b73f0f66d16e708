// Proves that the default cut's list has the deflicker table's frames and values.
import ../share/api { RenderEntry }
import ../share/cut { Cut, Weekday }
import ./deflicker { is_median }
import ./exposure { Exposure, to_stops }
import ./frame_format { max_sequence, Sequence }
import ./render_selection { is_listed, position_of }
import ./render_entry { are_exposures_in, is_accurate }
import ./state { Frames, is_stored }

pub proof fn every_frame_is_listed(frames: Frames, project: Str, sequence: Sequence) {
  claim is_listed(frames, project, Cut {}, sequence) == is_stored(frames, project, sequence)
}

pub proof fn entries_match_the_table(entry: RenderEntry, frames: Frames, project: Str) {
  // A header has room for no other numbers.
  require every n: Int {
    if is_stored(frames, project, n) { 0 <= n <= max_sequence }
  }

  require is_accurate(entry, frames, project, Cut {})

  spec in_table = deflicker.adjustment(frames, project, entry.sequence)
  claim entry.window == in_table.window
  claim entry.median == to_stops(in_table.median)
  claim entry.correction == to_stops(in_table.correction)

  prove every n: Int {
    is_listed(frames, project, Cut {}, n) == is_stored(frames, project, n)
  } by {
    // No other number is stored or listed.
    if 0 <= n <= max_sequence { every_frame_is_listed(frames, project, n) }
  }

  prove every n: Int {
    if deflicker.in_same_run(frames, project, n, entry.sequence) {
      position_of(frames, project, Cut {}, n) - position_of(frames, project, Cut {}, entry.sequence)
        == n - entry.sequence
    }
  } by {
    if deflicker.in_same_run(frames, project, n, entry.sequence) {
      positions_step_with_numbers(frames, project, min(n, entry.sequence), max(n, entry.sequence))
    }
  }

  prove entry.window == in_table.window
  prove every exposures: List<Exposure> {
    if are_exposures_in(exposures, entry.window, frames, project, Cut {}) {
      exposures == deflicker.exposures_in(frames, project, entry.window)
    }
  }

  prove every median: Int {
    if is_median(median, deflicker.exposures_in(frames, project, entry.window)) {
      median == in_table.median
    }
  } by {
    deflicker.there_is_one_median(
      deflicker.exposures_in(frames, project, entry.window),
      median,
      in_table.median,
    )
  }
}

proof fn positions_step_with_numbers(frames: Frames, project: Str, first: Int, last: Int) {
  require 0 <= first <= last, every n in first..last { is_listed(frames, project, Cut {}, n) }
  claim position_of(frames, project, Cut {}, last) - position_of(frames, project, Cut {}, first)
    == last - first

  if first < last {
    positions_step_with_numbers(frames, project, first, last - 1)
  }
}
