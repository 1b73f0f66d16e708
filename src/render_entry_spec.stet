// Says what makes an entry of the render list right, in terms of the stored frames and the cut.
// render_entry_proof.stet proves that render_entry.stet meets this.
import ../share/api { RenderEntry, Span }
import ../share/cut { Cut }
import ./deflicker { Adjustment, in_same_run, is_median, stored_exposure }
import ./exposure { Exposure, to_stops }
import ./render_selection { is_listed, position_of }
import ./state { Frames }

// Whether frame `n` is within reach of frame `sequence`, with no gap between them.
pub spec fn is_near(frames: Frames, project: Str, cut: Cut, sequence: Int, n: Int) -> Bool {
  distance = position_of(frames, project, cut, n) - position_of(frames, project, cut, sequence)
  -cut.reach <= distance <= cut.reach and in_same_run(frames, project, n, sequence)
}

// Whether these are the exposures of the window's listed frames, once each, and no others.
pub spec fn are_exposures_in(
  exposures: [Exposure],
  window: Span,
  frames: Frames,
  project: Str,
  cut: Cut,
) -> Bool {
  start = position_of(frames, project, cut, window.first)
  exposures.size == position_of(frames, project, cut, window.last) - start + 1
    and (every i in 0..exposures.size {
      any n in window.first..window.last + 1 {
        is_listed(frames, project, cut, n) and exposures[i] == stored_exposure(frames, project, n)
      }
    })
    and every n in window.first..window.last + 1 {
      if is_listed(frames, project, cut, n) {
        exposures.get(position_of(frames, project, cut, n) - start) is some(shown)
          and shown == stored_exposure(frames, project, n)
      }
    }
}

// Whether the window has just the listed frames that are near enough.
pub spec fn is_plain(window: Span, sequence: Int, frames: Frames, project: Str, cut: Cut) -> Bool {
  every n: Int {
    if is_listed(frames, project, cut, n) {
      (window.first <= n <= window.last) == is_near(frames, project, cut, sequence, n)
    }
  }
}

// Whether the window is around its frame, with no gap and at most twice `reach` other frames. It
// leaves out a listed frame of its run only if it has that many, and at least `reach` on that side.
pub spec fn is_full(window: Span, sequence: Int, frames: Frames, project: Str, cut: Cut) -> Bool {
  position = position_of(frames, project, cut, sequence)
  before = position - position_of(frames, project, cut, window.first)
  after = position_of(frames, project, cut, window.last) - position
  window.first <= sequence <= window.last
    and in_same_run(frames, project, window.first, window.last)
    and before + after <= 2 * cut.reach
    and every n: Int {
      if is_listed(frames, project, cut, n) and in_same_run(frames, project, n, sequence) {
        (if n < window.first { before + after == 2 * cut.reach and before >= cut.reach })
          and if n > window.last { before + after == 2 * cut.reach and after >= cut.reach }
      }
    }
}

// Whether the window begins and ends at listed frames, and is of the kind that the cut asks for.
pub spec fn is_window(window: Span, sequence: Int, frames: Frames, project: Str, cut: Cut) -> Bool {
  is_listed(frames, project, cut, window.first)
    and is_listed(frames, project, cut, window.last)
    and if cut.full_windows {
      is_full(window, sequence, frames, project, cut)
    } else {
      is_plain(window, sequence, frames, project, cut)
    }
}

pub spec fn is_right(
  adjusted: Adjustment,
  sequence: Int,
  frames: Frames,
  project: Str,
  cut: Cut,
) -> Bool {
  is_window(adjusted.window, sequence, frames, project, cut)
    and stored_exposure(frames, project, sequence) + adjusted.correction == adjusted.median
    and any exposures: List<Exposure> {
      are_exposures_in(exposures, adjusted.window, frames, project, cut)
        and is_median(adjusted.median, exposures)
    }
}

pub spec fn shows(entry: RenderEntry, adjusted: Adjustment) -> Bool {
  entry.window == adjusted.window
    and entry.median == to_stops(adjusted.median)
    and entry.correction == to_stops(adjusted.correction)
}

// Whether the entry is about a listed frame, and shows that frame's own position, time, exposure
// and adjustment.
pub spec fn is_accurate(entry: RenderEntry, frames: Frames, project: Str, cut: Cut) -> Bool {
  is_listed(frames, project, cut, entry.sequence)
    and entry.position == position_of(frames, project, cut, entry.sequence)
    and frames.row((project, entry.sequence)) is some(frame)
    and entry.captured_at == frame.captured_at
    and entry.exposure == to_stops(frame.exposure)
    and (entry.correction == 0.0) == (entry.exposure == entry.median)
    and any adjusted: Adjustment {
      is_right(adjusted, entry.sequence, frames, project, cut) and shows(entry, adjusted)
    }
}
