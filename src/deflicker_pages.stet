// Gives the deflicker table a page at a time, in stops. deflicker.stet works out each correction.
import server/http
import ../share/api
import ./deflicker
import ./exposure { to_stops }
import ./frame_format { Sequence }
import ./paging { default_page_size, max_page_size, PageSize }
import ./state { Frames, is_stored }

pub type Order = ascending | descending

pub data Wanted is http.Query {
  from: Sequence?,
  order: Order = :ascending,
  limit: PageSize = default_page_size,
}

spec fn precedes(order: Order, a: Int, b: Int) -> Bool {
  if order is :ascending { a < b } else { a > b }
}

// Whether this frame is stored, and isn't before the place where the reader asked to begin.
spec fn is_wanted(frames: Frames, project: Str, wanted: Wanted, sequence: Int) -> Bool {
  is_stored(frames, project, sequence)
    and not (wanted.from is some(from) and precedes(wanted.order, sequence, from))
}

// Each entry looks up its own neighbors, so it's the same wherever the pages are cut.
pub fn table_page(frames: Frames, project: Str, wanted: Wanted) -> api.TablePage {
  claim every entry in result.entries { is_accurate(entry, frames, project) }

  // A page has just the wanted frames that come before `next`, or all of them if it's the last.
  claim every n: Sequence {
    (any entry in result.entries { entry.sequence == n })
      == (is_wanted(frames, project, wanted, n)
        and if result.next is some(next) { precedes(wanted.order, n, next) })
  }

  // They're in the order that was asked for, so none comes twice.
  claim every i in 1..result.entries.size {
    precedes(wanted.order, result.entries[i - 1].sequence, result.entries[i].sequence)
  }

  // Only the last page is short, and `next` never leads to an empty one.
  claim result.entries.size <= wanted.limit
  claim if result.next is some(next) {
    result.entries.size == wanted.limit and is_wanted(frames, project, wanted, next)
  }

  // The extra row, if there is one, begins the next page.
  var sequences = first_wanted(frames, project, wanted, wanted.limit + 1)
  next = if sequences.size > wanted.limit { sequences.pop() } else { none }
  api.TablePage { entries: sequences.map(sequence => entry(frames, project, sequence)), next }
}

// Returns the first `count` wanted frames' numbers, or all of them if there are fewer.
fn first_wanted(frames: Frames, project: Str, wanted: Wanted, count: Int) -> List<Int> {
  require 1 <= count <= max_page_size + 1
  claim result.size <= count
  claim every n in result { is_wanted(frames, project, wanted, n) }
  claim every j in 0..result.size {
    every i in 0..j { precedes(wanted.order, result[i], result[j]) }
  }

  claim every n: Sequence {
    if is_wanted(frames, project, wanted, n) {
      result.has(n) or (result.size == count and precedes(wanted.order, result[count - 1], n))
    }
  }

  rows = frames.all().under(project)
  walk = match wanted.order {
    :ascending => rows.from((project, wanted.from else 0))
    :descending => rows.through((project, wanted.from else frame_format.max_sequence)).reversed()
  }

  keys = walk.limit(count).keys()
  prove every key in keys { key.0 == project }
  prove every key in keys { is_wanted(frames, project, wanted, key.1) }
  keys.map(key => key.1)
}

// Whether the entry is about a stored frame, and shows that frame's own time, exposure and
// adjustment.
spec fn is_accurate(entry: api.Entry, frames: Frames, project: Str) -> Bool {
  sequence = Sequence.of(entry.sequence) else return false
  frame = frames.row((project, sequence)) else return false
  adjustment = deflicker.adjustment(frames, project, sequence)
  entry.captured_at == frame.captured_at
    and entry.window == adjustment.window
    and entry.exposure == to_stops(frame.exposure)
    and entry.median == to_stops(adjustment.median)
    and entry.correction == to_stops(adjustment.correction)
}

fn entry(frames: Frames, project: Str, sequence: Sequence) -> api.Entry {
  claim result.sequence == sequence and is_accurate(result, frames, project)

  // The numbers that a reader sees agree with each other, even after they've become floats.
  claim (result.correction == 0.0) == (result.exposure == result.median)
  claim (result.exposure + result.correction - result.median).abs() <= 1e-8

  frame = frames.get((project, sequence)) else panic("the frame isn't stored")
  adjustment = deflicker.adjustment(frames, project, sequence)
  proof exposure.sum_survives_conversion(frame.exposure, adjustment.correction, adjustment.median)
  api.Entry {
    sequence,
    captured_at: frame.captured_at,
    exposure: to_stops(frame.exposure),
    window: adjustment.window,
    median: to_stops(adjustment.median),
    correction: to_stops(adjustment.correction),
  }
}
