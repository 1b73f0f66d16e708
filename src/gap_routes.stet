// The route that gives a project's gaps.
import json
import server/http { Anyone }
import server/verbs { Verbs }
import ../share/api
import ./gaps
import ./projects
import ./state { database }

pub fn add_routes(edit router: http.Router<()>) {
  // If there are few gaps, a whole project is walked between two writes.
  router.with(http.Options { cpu: 30s }, group => {
    group.stream("GET /api/projects/:project/gaps", list_gaps)
  })
}

// Sends an api.GapReport as it's worked out, since a full server has no room for a long one. It all
// comes from one State, which later changes don't touch.
fn list_gaps(_: Anyone, edit out: http.Stream, project: Str) {
  state = database.state()
  projects.check_exists(state, project)
  gaps.Totals { frame_count, missing_count, received } = gaps.totals(state.frames, project)
  without_gaps = json.encode(api.GapReport { frame_count, missing_count, received, gaps: [] })

  out.send_with(http.json(200, ""), to => {
    to.add(without_gaps.trim_suffix("]}"))
    var walk = gaps.Walk(state.frames, project), separator = ""
    while walk.next_batch() is some(batch) {
      var text = ""
      for gap in batch {
        text.add(separator)
        text.add(json.encode(gap))
        separator = ","
      }

      // Even with no text, this gives other requests a turn.
      to.add(text)
    }

    to.add("]}")
  })
}
