// The list to render from: the frames that a cut lists, each with its correction.
import ../share/api { RenderEntry, Span }
import ../share/cut { Cut, Reach }
import ./deflicker
import ./exposure { to_stops }
import ./listing { Listed }
import ./reports { PageSize }
import ./state { Frames }

pub type Position = Int where it >= 1

pub fn page(
  frames: Frames,
  project: Str,
  cut: Cut,
  from: Position,
  limit: PageSize,
) -> api.RenderPage {
  // The entries' windows need up to `reach` more frames on each side.
  lead = min(cut.reach, from - 1)
  size = lead + limit + cut.reach
  stretch = listing.stretch(frames, project, cut, none, from - lead, size, :at_the_end)
  api.RenderPage {
    count: stretch.count,
    entries: entries(stretch.listed, cut.reach, lead, limit),
    next: if stretch.count - from >= limit { from + limit } else { none },
  }
}

// Where a batch begins. `resume_after` is the last listed frame that it doesn't need.
pub data Bookmark { from: Position = 1, resume_after: Listed? = none }

// `next` is none after the last batch.
pub data Batch { entries: List<RenderEntry>, next: Bookmark? }

const batch_size = 1_000

// Like a page, but it walks only the frames that it needs, so it suits reading the whole list. Its
// bookmark is only good for the same frames and cut.
pub fn batch(frames: Frames, project: Str, cut: Cut, start: Bookmark) -> Batch {
  lead = min(cut.reach, start.from - 1)
  size = lead + batch_size + cut.reach
  listed = listing.stretch(
    frames,
    project,
    cut,
    start.resume_after,
    start.from - lead,
    size,
    :when_full,
  ).listed
  found = entries(listed, cut.reach, lead, batch_size)
  if found.size < batch_size { return Batch { entries: found, next: none } }

  resume_after = listed[lead + batch_size - cut.reach - 1]
  Batch { entries: found, next: Bookmark { from: start.from + batch_size, resume_after } }
}

// Gives up to `limit` entries, for the frames that follow the first `lead`.
fn entries(listed: [Listed], reach: Reach, lead: Int, limit: PageSize) -> List<RenderEntry> {
  var found = List<RenderEntry>()
  for at in lead..min(lead + limit, listed.size) { found.push(entry(listed, reach, at)) }
  found
}

fn entry(listed: [Listed], reach: Reach, at: Int) -> RenderEntry {
  frame = listed[at]
  (first, last) = window_around(listed, reach, at)
  median = deflicker.median_of(listed[first..last + 1].map(near => near.exposure))
  RenderEntry {
    position: frame.position,
    sequence: frame.sequence,
    captured_at: frame.captured_at,
    exposure: to_stops(frame.exposure),
    window: Span { first: listed[first].sequence, last: listed[last].sequence },
    median: to_stops(median),
    correction: to_stops(median - frame.exposure),
  }
}

// Returns where in `listed` the window's first and last frames are.
fn window_around(listed: [Listed], reach: Reach, at: Int) -> (Int, Int) {
  run_start = listed[at].run_start
  var first = max(at - reach, 0), last = min(at + reach, listed.size - 1)
  while listed[first].run_start != run_start { first += 1 }
  while listed[last].run_start != run_start { last -= 1 }
  (first, last)
}
