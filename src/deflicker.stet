// Works out a frame's correction from a moving median of exposure. Everything here is in ticks
// (exposure.stet), so nothing is rounded.
import ../share/api { Span }
import ./exposure { Exposure, Ticks }
import ./frame_format { max_sequence, Sequence }
import ./state { Frames, is_stored }

// How many frames on each side of a frame count toward its median.
const radius = 3

// `median` is over the frames in `window`. Adding `correction` to the frame's exposure gives it.
pub data Adjustment { window: Span, median: Ticks, correction: Ticks }

pub spec fn stored_exposure(frames: Frames, project: Str, sequence: Int) -> Int {
  frames.row((project, sequence))?.exposure else 0
}

// Whether every number from `a` to `b`, in either direction, is stored.
pub spec fn in_same_run(frames: Frames, project: Str, a: Int, b: Int) -> Bool {
  every n in min(a, b)..max(a, b) + 1 { is_stored(frames, project, n) }
}

// Whether `value` would be at this position if the values were sorted.
spec fn has_rank(value: Int, values: [Int], rank: Int) -> Bool {
  values.count(other => other < value) <= rank < values.count(other => other <= value)
}

// The middle value, or else the point midway between the two middle values.
pub spec fn is_median(median: Int, values: [Int]) -> Bool {
  any low in values {
    any high in values {
      has_rank(low, values, (values.size - 1) / 2)
        and has_rank(high, values, values.size / 2)
        and 2 * median == low + high
    }
  }
}

pub fn adjustment(frames: Frames, project: Str, sequence: Sequence) -> Adjustment {
  require frames.has((project, sequence))
  claim never panics
  claim terminates

  // The window is the frames of this one's unbroken run that are at most three away from it.
  claim every n: Int {
    (result.window.first <= n <= result.window.last)
      == (sequence - 3 <= n <= sequence + 3 and in_same_run(frames, project, n, sequence))
  }

  claim is_median(result.median, exposures_in(frames, project, result.window))
  claim stored_exposure(frames, project, sequence) + result.correction == result.median

  // A frame whose exposure equals its median gets no correction, and any other frame gets one.
  claim (result.correction == 0) == (stored_exposure(frames, project, sequence) == result.median)

  window = window_around(frames, project, sequence)
  median = median_of(exposures_in(frames, project, window))
  Adjustment { window, median, correction: median - read_exposure(frames, project, sequence) }
}

fn window_around(frames: Frames, project: Str, sequence: Sequence) -> Span {
  claim sequence - radius <= result.first <= sequence <= result.last <= sequence + radius
  claim every n in result.first..result.last + 1 { n == sequence or is_stored(frames, project, n) }
  claim result.first == sequence - radius or not is_stored(frames, project, result.first - 1)
  claim result.last == sequence + radius or not is_stored(frames, project, result.last + 1)

  var first: Int = sequence, last: Int = sequence
  while first > sequence - radius and frames.has((project, first - 1)) { first -= 1 }
  while last < sequence + radius and frames.has((project, last + 1)) { last += 1 }
  Span { first, last }
}

fn read_exposure(frames: Frames, project: Str, sequence: Int) -> Exposure {
  frames.read((project, sequence), frame => frame.exposure) else panic("the frame isn't stored")
}

pub fn exposures_in(frames: Frames, project: Str, window: Span) -> List<Exposure> {
  require window.first <= window.last
  claim result.size == window.last - window.first + 1
  claim every i in 0..result.size {
    result[i] == stored_exposure(frames, project, window.first + i)
  }

  var exposures = List<Exposure>()
  for sequence in window.first..window.last + 1 {
    exposures.push(read_exposure(frames, project, sequence))
  }

  exposures
}

pub fn median_of(exposures: [Exposure]) -> Int {
  require not exposures.is_empty()
  claim is_median(result, exposures)

  in_order = exposures.sorted()
  (low, high) = ((in_order.size - 1) / 2, in_order.size / 2)
  proof sorting_finds_rank(exposures, in_order, low)
  proof sorting_finds_rank(exposures, in_order, high)
  (in_order[low] + in_order[high]) / 2
}

proof fn sorting_finds_rank(values: [Int], in_order: [Int], rank: Int) {
  require is_permutation(in_order, values), 0 <= rank < in_order.size
  require every j in 0..in_order.size {
    every i in 0..j { in_order[i] <= in_order[j] }
  }

  claim values.has(in_order[rank]) and has_rank(in_order[rank], values, rank)
}

pub proof fn there_is_one_median(values: [Int], a: Int, b: Int) {
  claim if is_median(a, values) and is_median(b, values) { a == b }
}

// Whatever is stored across a gap, or in another project, a frame's adjustment is the same. Here
// `a` and `b` agree on a run and on the missing number at each end of it, and on nothing else.
pub proof fn nothing_across_a_gap_matters(
  a: Frames,
  b: Frames,
  project: Str,
  run: Span,
  sequence: Sequence,
) {
  require 0 <= run.first <= sequence <= run.last <= max_sequence
  require every n in run.first..run.last + 1 {
    is_stored(a, project, n)
      and is_stored(b, project, n)
      and stored_exposure(a, project, n) == stored_exposure(b, project, n)
  }

  require not is_stored(a, project, run.first - 1), not is_stored(a, project, run.last + 1)
  require not is_stored(b, project, run.first - 1), not is_stored(b, project, run.last + 1)
  claim adjustment(a, project, sequence) == adjustment(b, project, sequence)
}

// Steady light is left alone, however bright the frames across a gap are.
pub proof fn steady_run_is_not_corrected(frames: Frames, project: Str, sequence: Sequence) {
  require is_stored(frames, project, sequence)
  require every n: Int {
    if in_same_run(frames, project, n, sequence) {
      stored_exposure(frames, project, n) == stored_exposure(frames, project, sequence)
    }
  }

  claim adjustment(frames, project, sequence).correction == 0
}
