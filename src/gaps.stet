// Finds the sequence numbers that a project is missing.
import ../share/api { Span }
import ./state { Frames, is_stored }

spec fn is_listed(gaps: [Span], sequence: Int) -> Bool {
  any gap in gaps { gap.first <= sequence <= gap.last }
}

// No gap is empty, and each ends before the next begins, with a number between them.
spec fn are_ordered_and_merged(gaps: [Span]) -> Bool {
  (every gap in gaps { gap.first <= gap.last })
    and every i in 1..gaps.size { gaps[i - 1].last + 1 < gaps[i].first }
}

spec fn number_count(gaps: [Span]) -> Int { gaps.sum(gap => gap.last - gap.first + 1) }

pub fn report(frames: Frames, project: Str) -> api.GapReport {
  // `received` is the project's lowest and highest frame.
  claim if result.received is some(received) {
    is_stored(frames, project, received.first) and is_stored(frames, project, received.last)
  }

  claim every n: Int {
    if is_stored(frames, project, n) {
      result.received is some(received) and received.first <= n <= received.last
    }
  }

  // The gaps have every missing number between those two, and no other number.
  claim every n: Int {
    is_listed(result.gaps, n)
      == (result.received is some(received)
        and received.first <= n <= received.last
        and not is_stored(frames, project, n))
  }

  claim are_ordered_and_merged(result.gaps)

  // The counts are of the project's frames, and of the numbers in its gaps.
  claim result.frame_count == frames.count_in(:under(project))
  claim result.missing_count == number_count(result.gaps)

  // Each number from the lowest frame to the highest is counted once, as received or as missing.
  claim result.frame_count + result.missing_count
    == if result.received is some(received) { received.last - received.first + 1 } else { 0 }

  sequences = stored_sequences(frames, project)
  gaps = gaps_between(sequences)
  received = if sequences.is_empty() {
    none
  } else {
    some(Span { first: sequences[0], last: sequences[sequences.size - 1] })
  }

  api.GapReport {
    frame_count: sequences.size,
    missing_count: gaps.sum(gap => gap.last - gap.first + 1),
    received,
    gaps,
  }
}

spec fn is_rising(sequences: [Int]) -> Bool {
  every j in 0..sequences.size {
    every i in 0..j { sequences[i] < sequences[j] }
  }
}

fn stored_sequences(frames: Frames, project: Str) -> List<Int> {
  claim is_rising(result)
  claim result.size == frames.count_in(:under(project))
  claim every n: Int { result.has(n) == is_stored(frames, project, n) }

  keys = frames.all().under(project).keys()
  prove every key in keys { key.0 == project and is_stored(frames, project, key.1) }
  keys.map(key => key.1)
}

fn gaps_between(sequences: [Int]) -> List<Span> {
  proved require is_rising(sequences)
  claim every n: Int {
    is_listed(result, n)
      == (sequences.size > 0
        and sequences[0] <= n <= sequences[sequences.size - 1]
        and not sequences.has(n))
  }

  claim are_ordered_and_merged(result)
  claim if sequences.size > 0 {
    sequences.size + number_count(result) == sequences[sequences.size - 1] - sequences[0] + 1
  }

  var gaps = List<Span>()
  for at in 1..sequences.size {
    // The gaps so far are the missing numbers up to the previous frame.
    invariant every n: Int {
      is_listed(gaps, n)
        == (sequences.size > 0 and sequences[0] <= n <= sequences[at - 1] and not sequences.has(n))
    }

    invariant every gap in gaps { gap.last < sequences[at - 1] }

    // The frames so far and their gaps add up to every number up to the previous frame.
    invariant if sequences.size > 0 {
      at + number_count(gaps) == sequences[at - 1] - sequences[0] + 1
    }

    (previous, next) = (sequences[at - 1], sequences[at])
    if previous + 1 < next { gaps.push(Span { first: previous + 1, last: next - 1 }) }
  }

  gaps
}
