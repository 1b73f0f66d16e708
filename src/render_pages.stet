// Gives the render list a page or a batch at a time. render_selection.stet finds its frames, and
// render_entry.stet works out each one's correction.
import ../share/api { RenderEntry }
import ../share/cut { Cut }
import ./paging { PageSize }
import ./render_entry { widest_side }
import ./render_entry_spec { is_accurate }
import ./render_selection { list_size, Listed, Stretch }
import ./state { Frames }

pub type Position = Int where it >= 1

// Whether these are the `limit` entries from position `from` on, or as many as the list has.
spec fn are_entries_from(
  found: [RenderEntry],
  from: Int,
  limit: Int,
  frames: Frames,
  project: Str,
  cut: Cut,
) -> Bool {
  found.size == min(max(list_size(frames, project, cut) - from + 1, 0), limit)
    and every i in 0..found.size {
      found[i].position == from + i and is_accurate(found[i], frames, project, cut)
    }
}

pub fn page(
  frames: Frames,
  project: Str,
  cut: Cut,
  from: Position,
  limit: PageSize,
) -> api.RenderPage {
  claim result.count == list_size(frames, project, cut)
  claim are_entries_from(result.entries, from, limit, frames, project, cut)

  // `next` is the position after the page's last, if the list has one.
  claim (result.next is not none) == (from + limit <= result.count)
  claim if result.next is some(next) { next == from + limit }

  Part { entries, count, next } =
    read_part(frames, project, cut, Bookmark { from }, limit, :at_the_end)
  api.RenderPage { count, entries, next: if next.from <= count { next.from } else { none } }
}

// Where to begin reading. `resume_after` is a listed frame from before the first entry's window.
pub data Bookmark { from: Position = 1, resume_after: Listed? = none }

pub spec fn Bookmark.suits(self, frames: Frames, project: Str, cut: Cut) -> Bool {
  if @resume_after is some(known) {
    known.is_accurate(frames, project, cut) and known.position < @from - widest_side(cut)
  }
}

// `next` is none after the last batch.
pub data Batch { entries: List<RenderEntry>, next: Bookmark? }

const batch_size = 1_000

// Like a page, but it walks only the frames that it needs, so it suits reading the whole list.
pub fn batch(frames: Frames, project: Str, cut: Cut, start: Bookmark) -> Batch {
  proved require start.suits(frames, project, cut)
  claim are_entries_from(result.entries, start.from, batch_size, frames, project, cut)

  // The next batch begins where this one ends, and the last one ends the list.
  claim match result.next {
    some(next) => next.from == start.from + result.entries.size and next.suits(frames, project, cut)
    none => start.from + result.entries.size > list_size(frames, project, cut)
  }

  Part { entries, next, .. } = read_part(frames, project, cut, start, batch_size, :when_full)
  Batch { next: if entries.size == batch_size { next } else { none }, entries }
}

data Part { entries: List<RenderEntry>, count: Int, next: Bookmark }

fn read_part(
  frames: Frames,
  project: Str,
  cut: Cut,
  start: Bookmark,
  limit: PageSize,
  stop: render_selection.Stop,
) -> Part {
  proved require start.suits(frames, project, cut)
  claim are_entries_from(result.entries, start.from, limit, frames, project, cut)
  claim if stop is :at_the_end { result.count == list_size(frames, project, cut) }
  claim result.next.from == start.from + result.entries.size
  claim result.next.suits(frames, project, cut)

  // The entries' windows need up to this many more frames on each side.
  margin = widest_side(cut)
  lead = min(margin, start.from - 1)
  (first, size) = (start.from - lead, lead + limit + margin)
  Stretch { listed, count } =
    render_selection.stretch(frames, project, cut, start.resume_after, first, size, stop)

  var entries = List<RenderEntry>()
  for at in lead..min(lead + limit, listed.size) {
    invariant entries.size == at - lead
    invariant every i in 0..entries.size {
      entries[i].position == start.from + i and is_accurate(entries[i], frames, project, cut)
    }

    proof render_entry.entry_is_accurate(listed, at, frames, project, cut)
    entries.push(render_entry.entry(listed, cut, at))
  }

  // The next part's first window may go back `margin` frames from its entry, so its walk has to
  // resume after the frame before those. If that isn't in `listed`, it starts from the top.
  next_at = lead + entries.size
  resume_after = listed.get(next_at - margin - 1)
  Part { next: Bookmark { from: start.from + entries.size, resume_after }, entries, count }
}
