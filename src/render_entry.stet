// Works out a listed frame's window, median and correction from the listed frames around it.
import ../share/api { RenderEntry, Span }
import ../share/cut { Cut }
import ./deflicker { Adjustment, in_same_run, is_median, stored_exposure }
import ./exposure { Exposure, to_stops }
import ./render_selection { are_listed_from, is_listed, list_size, Listed, position_of }
import ./state { Frames }

// Whether frame `n` is within reach of frame `sequence`, with no gap between them.
pub spec fn is_near(frames: Frames, project: Str, cut: Cut, sequence: Int, n: Int) -> Bool {
  distance = position_of(frames, project, cut, n) - position_of(frames, project, cut, sequence)
  -cut.reach <= distance <= cut.reach and in_same_run(frames, project, n, sequence)
}

// Whether these are the exposures of the window's listed frames, once each, and no others.
pub spec fn are_exposures_in(
  exposures: [Exposure],
  window: Span,
  frames: Frames,
  project: Str,
  cut: Cut,
) -> Bool {
  start = position_of(frames, project, cut, window.first)
  exposures.size == position_of(frames, project, cut, window.last) - start + 1
    and (every i in 0..exposures.size {
      any n in window.first..window.last + 1 {
        is_listed(frames, project, cut, n) and exposures[i] == stored_exposure(frames, project, n)
      }
    })
    and every n in window.first..window.last + 1 {
      if is_listed(frames, project, cut, n) {
        exposures.get(position_of(frames, project, cut, n) - start) is some(shown)
          and shown == stored_exposure(frames, project, n)
      }
    }
}

// Whether the window has just the listed frames that are near enough.
spec fn is_plain(window: Span, sequence: Int, frames: Frames, project: Str, cut: Cut) -> Bool {
  every n: Int {
    if is_listed(frames, project, cut, n) {
      (window.first <= n <= window.last) == is_near(frames, project, cut, sequence, n)
    }
  }
}

// Whether the window is around its frame, with no gap and at most twice `reach` other frames. It
// leaves out a listed frame of its run only if it has that many, and at least `reach` on that side.
spec fn is_full(window: Span, sequence: Int, frames: Frames, project: Str, cut: Cut) -> Bool {
  position = position_of(frames, project, cut, sequence)
  before = position - position_of(frames, project, cut, window.first)
  after = position_of(frames, project, cut, window.last) - position
  window.first <= sequence <= window.last
    and in_same_run(frames, project, window.first, window.last)
    and before + after <= 2 * cut.reach
    and every n: Int {
      if is_listed(frames, project, cut, n) and in_same_run(frames, project, n, sequence) {
        (if n < window.first { before + after == 2 * cut.reach and before >= cut.reach })
          and if n > window.last { before + after == 2 * cut.reach and after >= cut.reach }
      }
    }
}

// Whether the window begins and ends at listed frames, and is of the kind that the cut asks for.
pub spec fn is_window(window: Span, sequence: Int, frames: Frames, project: Str, cut: Cut) -> Bool {
  is_listed(frames, project, cut, window.first)
    and is_listed(frames, project, cut, window.last)
    and if cut.full_windows {
      is_full(window, sequence, frames, project, cut)
    } else {
      is_plain(window, sequence, frames, project, cut)
    }
}

pub spec fn is_right(
  adjusted: Adjustment,
  sequence: Int,
  frames: Frames,
  project: Str,
  cut: Cut,
) -> Bool {
  is_window(adjusted.window, sequence, frames, project, cut)
    and stored_exposure(frames, project, sequence) + adjusted.correction == adjusted.median
    and any exposures: List<Exposure> {
      are_exposures_in(exposures, adjusted.window, frames, project, cut)
        and is_median(adjusted.median, exposures)
    }
}

spec fn shows(entry: RenderEntry, adjusted: Adjustment) -> Bool {
  entry.window == adjusted.window
    and entry.median == to_stops(adjusted.median)
    and entry.correction == to_stops(adjusted.correction)
}

// Whether the entry is about a listed frame, and shows that frame's own position, time, exposure
// and adjustment.
pub spec fn is_accurate(entry: RenderEntry, frames: Frames, project: Str, cut: Cut) -> Bool {
  is_listed(frames, project, cut, entry.sequence)
    and entry.position == position_of(frames, project, cut, entry.sequence)
    and frames.row((project, entry.sequence)) is some(frame)
    and entry.captured_at == frame.captured_at
    and entry.exposure == to_stops(frame.exposure)
    and (entry.correction == 0.0) == (entry.exposure == entry.median)
    and any adjusted: Adjustment {
      is_right(adjusted, entry.sequence, frames, project, cut) and shows(entry, adjusted)
    }
}

pub fn entry(listed: [Listed], cut: Cut, at: Int) -> RenderEntry {
  require 0 <= at < listed.size
  claim result.exposure == to_stops(listed[at].exposure)
  claim shows(result, adjustment(listed, cut, at))
  claim (result.correction == 0.0) == (result.exposure == result.median)

  frame = listed[at]
  adjusted = adjustment(listed, cut, at)
  proof exposure.sum_survives_conversion(frame.exposure, adjusted.correction, adjusted.median)
  RenderEntry {
    position: frame.position,
    sequence: frame.sequence,
    captured_at: frame.captured_at,
    exposure: to_stops(frame.exposure),
    window: adjusted.window,
    median: to_stops(adjusted.median),
    correction: to_stops(adjusted.correction),
  }
}

fn adjustment(listed: [Listed], cut: Cut, at: Int) -> Adjustment {
  require 0 <= at < listed.size

  (first, last) = window_around(listed, cut, at)
  median = deflicker.median_of(listed[first..last + 1].map(near => near.exposure))
  window = Span { first: listed[first].sequence, last: listed[last].sequence }
  Adjustment { window, median, correction: median - listed[at].exposure }
}

// The most listed frames that a window can have on one side of its own frame.
pub fn widest_side(cut: Cut) -> Size {
  if cut.full_windows { 2 * cut.reach } else { cut.reach }
}

// Returns where in `listed` the window's first and last frames are.
fn window_around(listed: [Listed], cut: Cut, at: Int) -> (Int, Int) {
  require 0 <= at < listed.size
  claim never panics
  claim terminates

  // Each side may have `reach` frames, and as many more as the other side lacks.
  (first, last) = run_around(listed, widest_side(cut), at)
  lacking_before = max(cut.reach - (at - first), 0)
  lacking_after = max(cut.reach - (last - at), 0)
  (max(first, at - cut.reach - lacking_after), min(last, at + cut.reach + lacking_before))
}

// Returns where in `listed` this frame's run begins and ends, looking only `reach` frames each way.
fn run_around(listed: [Listed], reach: Size, at: Int) -> (Int, Int) {
  require 0 <= at < listed.size
  claim never panics
  claim terminates
  claim max(at - reach, 0) <= result.0 <= at <= result.1 <= min(at + reach, listed.size - 1)
  claim listed[result.0].run_start == listed[at].run_start
  claim listed[result.1].run_start == listed[at].run_start
  claim every i in max(at - reach, 0)..min(at + reach + 1, listed.size) {
    if listed[i].run_start == listed[at].run_start { result.0 <= i <= result.1 }
  }

  run_start = listed[at].run_start
  var first = max(at - reach, 0), last = min(at + reach, listed.size - 1)
  while listed[first].run_start != run_start { first += 1 }
  while listed[last].run_start != run_start { last -= 1 }
  (first, last)
}

// Whether `listed` is a stretch of the list that has every frame that the one `at` may need.
pub spec fn surrounds(listed: [Listed], at: Int, frames: Frames, project: Str, cut: Cut) -> Bool {
  0 <= at < listed.size
    and are_listed_from(listed, listed[0].position, frames, project, cut)
    and (at >= widest_side(cut) or listed[0].position == 1)
    and (at + widest_side(cut) < listed.size
      or listed[0].position + listed.size - 1 == list_size(frames, project, cut))
}

pub proof fn entry_is_accurate(listed: [Listed], at: Int, frames: Frames, project: Str, cut: Cut) {
  require surrounds(listed, at, frames, project, cut)
  claim is_accurate(entry(listed, cut, at), frames, project, cut)

  (first, last) = window_around(listed, cut, at)
  adjusted = adjustment(listed, cut, at)
  if cut.full_windows {
    window_is_full(listed, at, frames, project, cut)
  } else {
    window_is_plain(listed, at, frames, project, cut)
  }

  exposures = listed[first..last + 1].map(near => near.exposure)
  prove every n in listed[first].sequence..listed[last].sequence + 1 {
    if is_listed(frames, project, cut, n) {
      exposures.get(position_of(frames, project, cut, n) - listed[first].position) is some(shown)
        and shown == stored_exposure(frames, project, n)
    }
  } by {
    if is_listed(frames, project, cut, n) { locate(listed, n, first, frames, project, cut) }
  }

  prove every i in 0..exposures.size {
    any n in listed[first].sequence..listed[last].sequence + 1 {
      is_listed(frames, project, cut, n) and exposures[i] == stored_exposure(frames, project, n)
    }
  } by {
    locate(listed, listed[first + i].sequence, first, frames, project, cut)
  }

  prove are_exposures_in(exposures, adjusted.window, frames, project, cut)
  prove is_right(adjusted, listed[at].sequence, frames, project, cut)
}

proof fn window_is_plain(listed: [Listed], at: Int, frames: Frames, project: Str, cut: Cut) {
  require surrounds(listed, at, frames, project, cut), not cut.full_windows
  claim is_plain(adjustment(listed, cut, at).window, listed[at].sequence, frames, project, cut)

  (first, last) = window_around(listed, cut, at)
  prove every n: Int {
    if is_listed(frames, project, cut, n) {
      (listed[first].sequence <= n <= listed[last].sequence)
        == is_near(frames, project, cut, listed[at].sequence, n)
    }
  } by {
    if is_listed(frames, project, cut, n) {
      locate(listed, n, first, frames, project, cut)
      locate(listed, n, last, frames, project, cut)
    }
  }
}

proof fn window_is_full(listed: [Listed], at: Int, frames: Frames, project: Str, cut: Cut) {
  require surrounds(listed, at, frames, project, cut), cut.full_windows
  claim is_full(adjustment(listed, cut, at).window, listed[at].sequence, frames, project, cut)

  (run_first, run_last) = run_around(listed, widest_side(cut), at)
  (first, last) = window_around(listed, cut, at)
  locate(listed, listed[run_first].sequence, first, frames, project, cut)
  locate(listed, listed[run_last].sequence, last, frames, project, cut)
  locate(listed, listed[first].sequence, at, frames, project, cut)
  locate(listed, listed[last].sequence, at, frames, project, cut)
  prove in_same_run(frames, project, listed[first].sequence, listed[last].sequence)

  // If the run goes on past the frames that were looked at, it has the farthest of those too.
  (low, high) = (max(at - widest_side(cut), 0), min(at + widest_side(cut), listed.size - 1))
  locate(listed, listed[low].sequence, at, frames, project, cut)
  locate(listed, listed[high].sequence, at, frames, project, cut)
  prove every n: Int {
    if is_listed(frames, project, cut, n) and in_same_run(frames, project, n, listed[at].sequence) {
      (if n < listed[first].sequence { run_first < first or run_first == at - 2 * cut.reach })
        and if n > listed[last].sequence { run_last > last or run_last == at + 2 * cut.reach }
    }
  } by {
    if is_listed(frames, project, cut, n) {
      locate(listed, n, low, frames, project, cut)
      locate(listed, n, first, frames, project, cut)
      locate(listed, n, last, frames, project, cut)
      locate(listed, n, high, frames, project, cut)
    }
  }
}

// Any listed frame `n` is where its position says, in relation to the stretch and to its frame
// `at`.
proof fn locate(listed: [Listed], n: Int, at: Int, frames: Frames, project: Str, cut: Cut) {
  require 0 <= at < listed.size, are_listed_from(listed, listed[0].position, frames, project, cut)
  require is_listed(frames, project, cut, n)

  spec index = position_of(frames, project, cut, n) - listed[0].position
  claim 1 <= position_of(frames, project, cut, n) <= list_size(frames, project, cut)
  claim (n < listed[at].sequence) == (index < at) and (n == listed[at].sequence) == (index == at)
  claim if 0 <= index < listed.size {
    listed[index].sequence == n
      and (listed[index].run_start == listed[at].run_start)
        == in_same_run(frames, project, n, listed[at].sequence)
  }

  if 0 <= index < listed.size {
    render_selection.positions_follow_sequences(frames, project, cut, n, listed[index].sequence)
  }
}
