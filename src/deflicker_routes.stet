// The route that gives a project's deflicker table.
import server/http { Anyone, Request }
import server/verbs { Verbs }
import ../share/api
import ./deflicker_pages { Wanted }
import ./projects
import ./state { database }

pub fn add_routes(edit router: http.Router<()>) {
  router.read("GET /api/projects/:project/deflicker", show_table)
}

fn show_table(_: Anyone, request: Request, project: Str, wanted: Wanted) -> api.TablePage {
  database.read(request, state => {
    projects.check_exists(state, project)
    deflicker_pages.table_page(state.frames, project, wanted)
  })
}
