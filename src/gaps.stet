// Finds the sequence numbers that a project is missing.
import ../share/api { Span }
import ./state { Frames, is_stored }

spec fn is_listed(gaps: [Span], sequence: Int) -> Bool {
  any gap in gaps { gap.first <= sequence <= gap.last }
}

// No gap is empty, and each ends before the next begins, with a number between them.
spec fn are_ordered_and_merged(gaps: [Span]) -> Bool {
  (every gap in gaps { gap.first <= gap.last })
    and every i in 1..gaps.size { gaps[i - 1].last + 1 < gaps[i].first }
}

spec fn number_count(gaps: [Span]) -> Int { gaps.sum(gap => gap.last - gap.first + 1) }

pub fn report(frames: Frames, project: Str) -> api.GapReport {
  // `received` is the project's lowest and highest frame.
  claim if result.received is some(received) {
    is_stored(frames, project, received.first) and is_stored(frames, project, received.last)
  }

  claim every n: Int {
    if is_stored(frames, project, n) {
      result.received is some(received) and received.first <= n <= received.last
    }
  }

  // The gaps have every missing number between those two, and no other number.
  claim every n: Int {
    is_listed(result.gaps, n)
      == (result.received is some(received)
        and received.first <= n <= received.last
        and not is_stored(frames, project, n))
  }

  claim are_ordered_and_merged(result.gaps)

  // The counts are of the project's frames, and of the numbers in its gaps.
  claim result.frame_count == frames.count_in(:under(project))
  claim result.missing_count == number_count(result.gaps)

  // Each number from the lowest frame to the highest is counted once, as received or as missing.
  claim result.frame_count + result.missing_count
    == if result.received is some(received) { received.last - received.first + 1 } else { 0 }

  // This keeps nothing for each frame, so the gaps can be read even when frames have filled the
  // server's memory.
  walk = frames.all().under(project)
  spec rows = walk.rows_left()
  var gaps = List<Span>(), received: Span? = none, frame_count = 0
  for row in walk {
    // The frames that have been seen are those in `received`.
    invariant every n: Int {
      _rest.rows_left().has((project, n))
        == (is_stored(frames, project, n) and if received is some(seen) { n > seen.last })
    }

    invariant if received is some(seen) {
      is_stored(frames, project, seen.first)
        and is_stored(frames, project, seen.last)
        and (every n: Int {
          if is_stored(frames, project, n) { seen.first <= n }
        })
        and every gap in gaps { gap.last < seen.last }
    } else {
      gaps.is_empty()
    }

    invariant every n: Int {
      is_listed(gaps, n)
        == (received is some(seen)
          and seen.first <= n <= seen.last
          and not is_stored(frames, project, n))
    }

    invariant are_ordered_and_merged(gaps)
    invariant frame_count + _rest.rows_left().size() == rows.size()
    invariant frame_count + number_count(gaps)
      == if received is some(seen) { seen.last - seen.first + 1 } else { 0 }

    sequence = row.key().1
    if received is some(seen) and seen.last + 1 < sequence {
      gaps.push(Span { first: seen.last + 1, last: sequence - 1 })
    }

    received = Span { first: received?.first else sequence, last: sequence }
    frame_count += 1
  }

  missing_count = gaps.sum(gap => gap.last - gap.first + 1)
  api.GapReport { frame_count, missing_count, received, gaps }
}
