// Finds the sequence numbers that a project is missing. It keeps nothing for each frame or each
// gap, so the gaps can be read even when frames have filled the server's memory.
import server/store
import ../share/api { Span }
import ./state { Frames, is_stored, StoredFrame }

spec fn is_in_a_gap(gaps: [Span], sequence: Int) -> Bool {
  any gap in gaps { gap.first <= sequence <= gap.last }
}

// No gap is empty, and each ends before the next begins, with a number between them.
spec fn are_ordered_and_merged(gaps: [Span]) -> Bool {
  (every gap in gaps { gap.first <= gap.last })
    and every i in 1..gaps.size { gaps[i - 1].last + 1 < gaps[i].first }
}

spec fn number_count(gaps: [Span]) -> Int { gaps.sum(gap => gap.last - gap.first + 1) }

// Whether `received` is the project's lowest and highest frame, or none if it has no frames.
spec fn is_received(received: Span?, frames: Frames, project: Str) -> Bool {
  (if received is some(span) {
    is_stored(frames, project, span.first) and is_stored(frames, project, span.last)
  })
    and every n: Int {
      if is_stored(frames, project, n) { received is some(span) and span.first <= n <= span.last }
    }
}

// Whether the gaps have every missing number in `within`, and no other number.
spec fn are_gaps_in(gaps: [Span], within: Span?, frames: Frames, project: Str) -> Bool {
  every n: Int {
    is_in_a_gap(gaps, n)
      == (within is some(span)
        and span.first <= n <= span.last
        and not is_stored(frames, project, n))
  }
}

spec fn size_of(span: Span?) -> Int {
  if span is some(it) { it.last - it.first + 1 } else { 0 }
}

pub data Totals { frame_count: Int, missing_count: Int, received: Span? }

pub fn totals(frames: Frames, project: Str) -> Totals {
  claim is_received(result.received, frames, project)
  claim result.frame_count == frames.count_in(:under(project))

  // Each number from the lowest frame to the highest is counted once, as received or as missing.
  claim result.frame_count + result.missing_count == size_of(result.received)

  frame_count = frames.count_under(project)
  first = lowest(frames, project)
    else return Totals { frame_count, missing_count: 0, received: none }
  last = highest(frames, project) else panic("a project that has a lowest frame has a highest")
  missing_count = last - first + 1 - frame_count
  Totals { frame_count, missing_count, received: Span { first, last } }
}

fn lowest(frames: Frames, project: Str) -> Int? {
  claim if result is some(first) { is_stored(frames, project, first) }
  claim every n: Int {
    if is_stored(frames, project, n) { result is some(first) and first <= n }
  }

  var rows = frames.all().under(project)
  (try rows.next()).key().1
}

fn highest(frames: Frames, project: Str) -> Int? {
  claim if result is some(last) { is_stored(frames, project, last) }
  claim every n: Int {
    if is_stored(frames, project, n) { result is some(last) and n <= last }
  }

  var rows = frames.all().under(project).reversed()
  (try rows.next()).key().1
}

// Goes up through a project's frames, and gives their gaps a batch at a time.
pub type Walk {
  frames: read Frames,
  project: Str,
  rows: store.Iter<(Text, Int), StoredFrame>,
  seen: Span? = none,
  given: ProofOnly<List<Span>> = proof_only([]),
}
  claim is_partway(@frames, @project, @rows, @seen, @given)

// Whether a walk has passed just the frames in `seen`, and has found just their gaps.
spec fn is_partway(
  frames: Frames,
  project: Str,
  rows: store.Iter<(Text, Int), StoredFrame>,
  seen: Span?,
  gaps: [Span],
) -> Bool {
  rows.plan.is_exact
    and not rows.plan.is_reversed
    and not rows.plan.is_limited
    and (every key: (Text, Int) {
      rows.rows_left().has(key)
        == (key.0 == project
          and is_stored(frames, project, key.1)
          and if seen is some(span) { key.1 > span.last })
    })
    and (if seen is some(span) {
      is_stored(frames, project, span.first)
        and is_stored(frames, project, span.last)
        and (every n: Int {
          if is_stored(frames, project, n) { span.first <= n }
        })
        and every gap in gaps { gap.last < span.last }
    } else {
      gaps.is_empty()
    })
    and are_gaps_in(gaps, seen, frames, project)
    and are_ordered_and_merged(gaps)
    and frames.count_in(:under(project)) - rows.rows_left().size() + number_count(gaps)
      == size_of(seen)
}

pub fn Walk.new(frames: Frames, project: Str) -> Walk {
  claim identical(result.frames, frames) and result.project == project and result.given == []

  Walk { frames, project, rows: frames.all().under(project) }
}

const frames_per_batch = 1_000

// Returns the gaps before each of the next frames, or none when there are no more frames.
pub fn Walk.next_batch(edit self) -> List<Span>? {
  claim identical(@frames, old @frames) and @project == old @project

  // `given` is all of the batches so far.
  claim @given == if result is some(batch) { old @given + batch } else { old @given }

  // In the end those have every missing number between the lowest and the highest frame, and no
  // other number. They're in order and merged, and `missing_count` counts their numbers.
  claim if result is none {
    whole = totals(@frames, @project)
    are_gaps_in(@given, whole.received, @frames, @project)
      and are_ordered_and_merged(@given)
      and whole.missing_count == number_count(@given)
  }

  var batch = List<Span>()
  for passed in 0..frames_per_batch {
    invariant is_partway(@frames, @project, @rows, @seen, @given)
    invariant @given == old @given + batch

    row = @rows.next() else return if passed == 0 { none } else { some(batch) }
    sequence = row.key().1
    if @seen is some(seen) and seen.last + 1 < sequence {
      gap = Span { first: seen.last + 1, last: sequence - 1 }
      batch.push(gap)
      @given = proof_only(@given + [gap])
    }

    @seen = Span { first: @seen?.first else sequence, last: sequence }
  }

  batch
}
