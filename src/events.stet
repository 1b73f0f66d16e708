// The route that tells an open page when to read its project again.
import server/http { Anyone, Request }
import server/updates
import server/verbs { Verbs }
import ./cuts
import ./projects
import ./state { database }

pub fn add_routes(edit router: http.Router<()>) {
  router.stream("GET /api/projects/:project/events", watch)
}

// Sends a `changed` event at once, and another whenever frames have arrived or the cut has changed.
// Frames are only ever added, so their count rises with every change to the gaps or the table.
fn watch(_: Anyone, edit out: http.Stream, project: Str, request: Request) {
  projects.check_exists(database.state(), project)
  updates.notify_on_change(request, "", edit out, () => {
    state = database.state()
    some(state.frames.count_under(project) + cuts.revision_of(state, project))
  })
}
