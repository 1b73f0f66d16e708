// The route that gives a project's gaps.
import json
import server/http { Anyone }
import server/verbs { Verbs }
import ../share/api
import ./gaps
import ./projects
import ./state { database }

pub fn add_routes(edit router: http.Router<()>) {
  // If there are few gaps, a whole project is walked between two writes.
  router.with(http.Options { cpu: 30s }, group => {
    group.stream("GET /api/projects/:project/gaps", list_gaps)
  })
}

// Sends an api.GapReport as it's worked out, since a full server has no room for a long one. It all
// comes from one State, which later changes don't touch.
fn list_gaps(_: Anyone, edit out: http.Stream, project: Str) {
  state = database.state()
  projects.check_exists(state, project)
  (opening, closing) = json_around_gaps(gaps.totals(state.frames, project))

  out.send_with(http.json(200, ""), to => {
    to.add(opening)
    var walk = gaps.Walk(state.frames, project), separator = ""
    while walk.next_batch() is some(batch) {
      var text = ""
      for gap in batch {
        text.add(separator)
        text.add(json.encode(gap))
        separator = ","
      }

      // Even with no text, this gives other requests a turn.
      to.add(text)
    }

    to.add(closing)
  })
}

// Returns the JSON of an api.GapReport up to its first gap, and from just after its last.
fn json_around_gaps(totals: gaps.Totals) -> (Text, Text) {
  gaps.Totals { frame_count, missing_count, received } = totals
  report = json.encode(api.GapReport { frame_count, missing_count, received, gaps: [] })
  (before, rest) = report.cut_text(`"gaps":[]`)
  after = rest else panic("a report has a list of gaps")
  (before + `"gaps":[`, "]" + after)
}
