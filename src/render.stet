// The routes that give a project's render list.
import server/http { Anyone, Request }
import server/verbs { Verbs }
import ../share/api
import ./cuts
import ./projects
import ./render_list { Position }
import ./reports { PageSize }
import ./state { database }

pub fn add_routes(edit router: http.Router<()>) {
  router.read("GET /api/projects/:project/render", show_page)
}

data Wanted is http.Query { from: Position = 1, limit: PageSize = 1_000 }

fn show_page(_: Anyone, request: Request, project: Str, wanted: Wanted) -> api.RenderPage {
  database.read(request, state => {
    projects.check_exists(state, project)
    render_list.page(state.frames, project, cuts.cut_of(state, project), wanted.from, wanted.limit)
  })
}
