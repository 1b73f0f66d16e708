// The routes that give a project's render list.
import time
import server/http { Anyone, Request }
import server/verbs { Verbs }
import ../share/api
import ./cuts
import ./paging { default_page_size, PageSize }
import ./projects
import ./render_pages { Bookmark, Position }
import ./state { database }

pub fn add_routes(edit router: http.Router<()>) {
  router.read("GET /api/projects/:project/render", show_page)

  // If a cut lists few frames, the download walks a whole project between two writes.
  router.with(http.Options { cpu: 30s }, group => {
    group.stream("GET /api/projects/:project/render.csv", download)
  })
}

data Wanted is http.Query { from: Position = 1, limit: PageSize = default_page_size }

fn show_page(_: Anyone, request: Request, project: Str, wanted: Wanted) -> api.RenderPage {
  database.read(request, state => {
    projects.check_exists(state, project)
    render_pages.page(state.frames, project, cuts.cut_of(state, project), wanted.from, wanted.limit)
  })
}

// Every batch comes from one State, which later changes don't touch. Holding it costs only the
// parts of the store that they replace, where a copy of the list would grow with the project.
fn download(_: Anyone, edit out: http.Stream, project: Str, request: Request) {
  state = database.state()
  projects.check_exists(state, project)
  cut = cuts.cut_of(state, project)

  head = http.bytes(200, "text/csv; charset=utf-8", []).as_attachment("{project}-render.csv")
  out.send_with(head, to => {
    to.add("position,sequence,captured_at,exposure,median,correction\n")
    var start = Bookmark {}
    loop {
      // A bookmark is only good for the frames and the cut that it came from.
      invariant start.suits(state.frames, project, cut)

      (lines, next) = request.compute(() => {
        prove start.suits(state.frames, project, cut)
        batch = render_pages.batch(state.frames, project, cut, start)
        (batch.entries.map(entry => csv_line(entry)).join(""), batch.next)
      })

      to.add(lines)
      start = next else break
    }
  })
}

// No cell needs quotes, and a float prints with all the digits that it takes to read it back.
fn csv_line(entry: api.RenderEntry) -> Text {
  "{entry.position},{entry.sequence},{time.format_ms(entry.captured_at)},"
    + "{entry.exposure},{entry.median},{entry.correction}\n"
}
