// Works out a listed frame's window, median and correction from the listed frames around it.
part render_entry_proof

import ../share/api { RenderEntry, Span }
import ../share/cut { Cut }
import ./deflicker { Adjustment, in_same_run, stored_exposure }
import ./exposure { to_stops }
import ./render_entry_spec {
  are_exposures_in, is_accurate, is_full, is_near, is_plain, is_right, shows,
}
import ./render_selection { are_listed_from, is_listed, list_size, Listed, position_of }
import ./state { Frames }

pub fn entry(listed: [Listed], cut: Cut, at: Int) -> RenderEntry {
  require 0 <= at < listed.size
  claim result.exposure == to_stops(listed[at].exposure)
  claim shows(result, adjustment(listed, cut, at))
  claim (result.correction == 0.0) == (result.exposure == result.median)

  frame = listed[at]
  adjusted = adjustment(listed, cut, at)
  proof exposure.sum_survives_conversion(frame.exposure, adjusted.correction, adjusted.median)
  RenderEntry {
    position: frame.position,
    sequence: frame.sequence,
    captured_at: frame.captured_at,
    exposure: to_stops(frame.exposure),
    window: adjusted.window,
    median: to_stops(adjusted.median),
    correction: to_stops(adjusted.correction),
  }
}

fn adjustment(listed: [Listed], cut: Cut, at: Int) -> Adjustment {
  require 0 <= at < listed.size

  (first, last) = window_around(listed, cut, at)
  median = deflicker.median_of(listed[first..last + 1].map(near => near.exposure))
  window = Span { first: listed[first].sequence, last: listed[last].sequence }
  Adjustment { window, median, correction: median - listed[at].exposure }
}

// The most listed frames that a window can have on one side of its own frame.
pub fn widest_side(cut: Cut) -> Size {
  if cut.full_windows { 2 * cut.reach } else { cut.reach }
}

// Returns where in `listed` the window's first and last frames are.
fn window_around(listed: [Listed], cut: Cut, at: Int) -> (Int, Int) {
  require 0 <= at < listed.size
  claim never panics
  claim terminates

  // Each side may have `reach` frames, and as many more as the other side lacks.
  (first, last) = run_around(listed, widest_side(cut), at)
  lacking_before = max(cut.reach - (at - first), 0)
  lacking_after = max(cut.reach - (last - at), 0)
  (max(first, at - cut.reach - lacking_after), min(last, at + cut.reach + lacking_before))
}

// Returns where in `listed` this frame's run begins and ends, looking only `distance` frames each
// way.
fn run_around(listed: [Listed], distance: Size, at: Int) -> (Int, Int) {
  require 0 <= at < listed.size
  claim never panics
  claim terminates
  claim max(at - distance, 0) <= result.0 <= at <= result.1 <= min(at + distance, listed.size - 1)
  claim listed[result.0].run_start == listed[at].run_start
  claim listed[result.1].run_start == listed[at].run_start
  claim every i in max(at - distance, 0)..min(at + distance + 1, listed.size) {
    if listed[i].run_start == listed[at].run_start { result.0 <= i <= result.1 }
  }

  run_start = listed[at].run_start
  var first = max(at - distance, 0), last = min(at + distance, listed.size - 1)
  while listed[first].run_start != run_start { first += 1 }
  while listed[last].run_start != run_start { last -= 1 }
  (first, last)
}
