// The routes that say what a project's frames add up to.
import server/http { Anyone, Request }
import server/updates
import server/verbs { Verbs }
import ../share/api
import ./deflicker
import ./exposure { to_stops }
import ./frame_format { Sequence }
import ./gaps
import ./projects
import ./state { database, Frames }

pub fn add_routes(edit router: http.Router<()>) {
  router.read("GET /api/projects/:project/gaps", list_gaps)
  router.read("GET /api/projects/:project/deflicker", show_table)
  router.stream("GET /api/projects/:project/events", watch)
}

fn list_gaps(_: Anyone, request: Request, project: Str) -> api.GapReport {
  database.read(request, state => {
    projects.check_exists(state, project)
    gaps.report(state.frames, project)
  })
}

type Order = ascending | descending
type PageSize = Int where 1 <= it <= 10_000
data Wanted is http.Query { from: Sequence?, order: Order = :ascending, limit: PageSize = 1_000 }

fn show_table(_: Anyone, request: Request, project: Str, wanted: Wanted) -> api.TablePage {
  database.read(request, state => {
    projects.check_exists(state, project)
    table_page(state.frames, project, wanted)
  })
}

// Each entry looks up its own neighbors, so it's the same wherever the pages are cut.
fn table_page(frames: Frames, project: Str, wanted: Wanted) -> api.TablePage {
  rows = frames.all().under(project)
  walk = match wanted.order {
    :ascending => rows.from((project, wanted.from else 0))
    :descending => rows.through((project, wanted.from else frame_format.max_sequence)).reversed()
  }

  // The extra row, if there is one, begins the next page.
  var sequences = walk.limit(wanted.limit + 1).keys().map(key => key.1)
  next = if sequences.size > wanted.limit { sequences.pop() } else { none }
  api.TablePage { entries: sequences.map(sequence => entry(frames, project, sequence)), next }
}

// Whether the entry is about a stored frame, and shows that frame's own time, exposure and
// adjustment.
spec fn is_accurate(entry: api.Entry, frames: Frames, project: Str) -> Bool {
  sequence = Sequence.of(entry.sequence) else return false
  frame = frames.row((project, sequence)) else return false
  adjustment = deflicker.adjustment(frames, project, sequence)
  entry.captured_at == frame.captured_at
    and entry.window == adjustment.window
    and entry.exposure == to_stops(frame.exposure)
    and entry.median == to_stops(adjustment.median)
    and entry.correction == to_stops(adjustment.correction)
}

fn entry(frames: Frames, project: Str, sequence: Sequence) -> api.Entry {
  claim result.sequence == sequence and is_accurate(result, frames, project)

  // The numbers that a reader sees agree with each other, even after they've become floats.
  claim (result.correction == 0.0) == (result.exposure == result.median)
  claim (result.exposure + result.correction - result.median).abs() <= 1e-8

  frame = frames.get((project, sequence)) else panic("the frame isn't stored")
  adjustment = deflicker.adjustment(frames, project, sequence)
  proof exposure.sum_survives_conversion(frame.exposure, adjustment.correction, adjustment.median)
  api.Entry {
    sequence,
    captured_at: frame.captured_at,
    exposure: to_stops(frame.exposure),
    window: adjustment.window,
    median: to_stops(adjustment.median),
    correction: to_stops(adjustment.correction),
  }
}

// Sends a `changed` event at once, and another whenever frames have arrived. Frames are only ever
// added, so their count rises with every change to the gaps or the table.
fn watch(_: Anyone, edit out: http.Stream, project: Str, request: Request) {
  projects.check_exists(database.state(), project)
  updates.notify_on_change(
    request,
    "",
    edit out,
    () => some(database.state().frames.count_under(project)),
  )
}
