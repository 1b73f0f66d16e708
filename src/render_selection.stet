// Finds the frames that a cut lists, and numbers them.
import ../share/cut { Cut }
import ./cut_rules { Sieve, Slot }
import ./exposure { Exposure }
import ./frame_format { max_sequence }
import ./state { Frames, is_stored }

spec fn capture_time(frames: Frames, project: Str, sequence: Int) -> Moment {
  frames.row((project, sequence))?.captured_at else Moment.epoch()
}

spec fn passes(frames: Frames, project: Str, cut: Cut, sequence: Int) -> Bool {
  0 <= sequence <= max_sequence
    and is_stored(frames, project, sequence)
    and cut_rules.lets_pass(cut, sequence, capture_time(frames, project, sequence))
}

// The capture time of the passing frame that has the highest number below `end`.
spec fn last_passing_time(frames: Frames, project: Str, cut: Cut, end: Int) -> Moment? {
  if end <= 0 { return none }
  if passes(frames, project, cut, end - 1) { return capture_time(frames, project, end - 1) }
  last_passing_time(frames, project, cut, end - 1)
}

pub spec fn is_listed(frames: Frames, project: Str, cut: Cut, sequence: Int) -> Bool {
  passes(frames, project, cut, sequence)
    and not (last_passing_time(frames, project, cut, sequence) is some(previous)
      and cut_rules.in_same_slot(cut, previous, capture_time(frames, project, sequence)))
}

// How many listed frames have a number below `end`.
pub spec fn count_below(frames: Frames, project: Str, cut: Cut, end: Int) -> Int {
  claim 0 <= result <= max(end, 0)

  if end <= 0 { return 0 }
  count_below(frames, project, cut, end - 1) + Int(is_listed(frames, project, cut, end - 1))
}

pub spec fn position_of(frames: Frames, project: Str, cut: Cut, sequence: Int) -> Int {
  count_below(frames, project, cut, sequence) + 1
}

pub spec fn list_size(frames: Frames, project: Str, cut: Cut) -> Int {
  count_below(frames, project, cut, max_sequence + 1)
}

// `run_start` is the lowest stored frame of this one's unbroken run, whether it's listed or not.
pub data Listed {
  position: Int,
  sequence: Int,
  run_start: Int,
  captured_at: Moment,
  exposure: Exposure,
}

pub spec fn Listed.is_accurate(self, frames: Frames, project: Str, cut: Cut) -> Bool {
  is_listed(frames, project, cut, @sequence)
    and @position == position_of(frames, project, cut, @sequence)
    and @run_start <= @sequence
    and begins_run(frames, project, @run_start, @sequence)
    and frames.row((project, @sequence)) is some(frame)
    and frame.captured_at == @captured_at
    and frame.exposure == @exposure
}

// Whether a run begins at `first`, and is unbroken as far as `last`.
spec fn begins_run(frames: Frames, project: Str, first: Int, last: Int) -> Bool {
  (first == 0 or (first > 0 and not is_stored(frames, project, first - 1)))
    and every n in first..last + 1 { is_stored(frames, project, n) }
}

// Whether these are the list's frames from position `from` on, with none left out.
pub spec fn are_listed_from(
  listed: [Listed],
  from: Int,
  frames: Frames,
  project: Str,
  cut: Cut,
) -> Bool {
  every i in 0..listed.size {
    listed[i].position == from + i and listed[i].is_accurate(frames, project, cut)
  }
}

// Some frames that are next to each other in the list. `count` is of the listed frames up to where
// the walk stopped.
pub data Stretch { listed: List<Listed>, count: Int }

// Where a walk stops. Only one that goes to the end counts the whole list.
pub type Stop = at_the_end | when_full

// Keeps `size` frames from position `from` on, or as many as there are. It keeps nothing for the
// others, so the list can be read even when frames have filled the server's memory. Given a frame
// that's listed before `from`, the walk begins `after` that one.
pub fn stretch(
  frames: Frames,
  project: Str,
  cut: Cut,
  after: Listed?,
  from: Int,
  size: Int,
  stop: Stop,
) -> Stretch {
  proved require from >= 1 and size >= 0
  proved require if after is some(known) {
    known.is_accurate(frames, project, cut) and known.position < from
  }

  claim are_listed_from(result.listed, from, frames, project, cut)
  claim result.listed.size == min(max(list_size(frames, project, cut) - from + 1, 0), size)
  claim if stop is :at_the_end { result.count == list_size(frames, project, cut) }

  var listed = List<Listed>(), sieve = Sieve(cut)
  var count = 0, last_seen = -1, run_start = 0, last_slot: Slot? = none
  if after is some(known) {
    count = known.position
    last_seen = known.sequence
    run_start = known.run_start
    last_slot = cut_rules.slot_of(cut, known.captured_at)
  }

  rows = frames.all().under(project)
  for row in rows.after((project, last_seen)).through((project, max_sequence)) {
    invariant -1 <= last_seen <= max_sequence
    invariant every n: Int {
      _rest.rows_left().has((project, n))
        == (is_stored(frames, project, n) and last_seen < n <= max_sequence)
    }

    invariant sieve.is_ready(cut, last_seen + 1)
    invariant run_start <= last_seen + 1 and begins_run(frames, project, run_start, last_seen)
    invariant last_slot == match last_passing_time(frames, project, cut, last_seen + 1) {
      some(previous) => cut_rules.slot_of(cut, previous)
      none => none
    }

    invariant count == count_below(frames, project, cut, last_seen + 1)
    invariant listed.size == min(max(count - from + 1, 0), size)
    invariant are_listed_from(listed, from, frames, project, cut)

    proof count_rises(frames, project, cut, last_seen + 1, max_sequence + 1)
    if stop is :when_full and listed.size == size { return Stretch { listed, count } }

    sequence = row.key().1
    proof gap_changes_nothing(frames, project, cut, last_seen + 1, sequence)
    if sequence > last_seen + 1 { run_start = sequence }
    last_seen = sequence

    (captured_at, exposure) = row.read(frame => (frame.captured_at, frame.exposure))
    if not sieve.passes(sequence, captured_at) { continue }

    slot = cut_rules.slot_of(cut, captured_at)
    if slot is not none and slot == last_slot { continue }
    last_slot = slot

    count += 1
    if count >= from and listed.size < size {
      listed.push(Listed { position: count, sequence, run_start, captured_at, exposure })
    }
  }

  proof gap_changes_nothing(frames, project, cut, last_seen + 1, max_sequence + 1)
  Stretch { listed, count }
}

proof fn gap_changes_nothing(frames: Frames, project: Str, cut: Cut, start: Int, end: Int) {
  require 0 <= start <= end, every n in start..end { not is_stored(frames, project, n) }
  claim count_below(frames, project, cut, end) == count_below(frames, project, cut, start)
  claim last_passing_time(frames, project, cut, end)
    == last_passing_time(frames, project, cut, start)

  if start < end { gap_changes_nothing(frames, project, cut, start, end - 1) }
}

proof fn count_rises(frames: Frames, project: Str, cut: Cut, start: Int, end: Int) {
  require 0 <= start <= end
  claim count_below(frames, project, cut, start) <= count_below(frames, project, cut, end)

  if start < end { count_rises(frames, project, cut, start, end - 1) }
}

// Every listed frame has a position of its own within the list, and they're in sequence order.
pub proof fn positions_follow_sequences(frames: Frames, project: Str, cut: Cut, a: Int, b: Int) {
  require is_listed(frames, project, cut, a), is_listed(frames, project, cut, b)
  claim 1 <= position_of(frames, project, cut, a) <= list_size(frames, project, cut)
  claim (a < b) == (position_of(frames, project, cut, a) < position_of(frames, project, cut, b))
  claim (a == b) == (position_of(frames, project, cut, a) == position_of(frames, project, cut, b))

  // The count goes up by one just past a listed frame, and never comes down again.
  if a < b { count_rises(frames, project, cut, a + 1, b) }
}
