// The routes that say what a project's frames add up to.
import server/http { Anyone, Request }
import server/verbs { Verbs }
import ../share/api
import ./gaps
import ./projects
import ./state { database }

pub fn add_routes(edit router: http.Router<()>) {
  router.read("GET /api/projects/:project/gaps", list_gaps)
}

fn list_gaps(_: Anyone, request: Request, project: Str) -> api.GapReport {
  database.read(request, state => {
    projects.check_exists(state, project)
    gaps.report(state.frames, project)
  })
}
