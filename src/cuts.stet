// The routes that read and replace a project's cut.
import error
import server/http { Anyone, NoLimit, Request, Response }
import server/rules
import server/verbs { Verbs }
import ../share/cut { Cut }
import ./projects
import ./state { database, State, StoredCut }

// A cut with 1,000 ranges is about 100 KB if its JSON is indented.
const max_cut_bytes = 1 << 20

pub fn add_routes(edit router: http.Router<()>) {
  router.read("GET /api/projects/:project/cut", show)
  router.with(http.Options { max_body: max_cut_bytes }, group => {
    group.write("PUT /api/projects/:project/cut", replace_cut)
  })
}

fn show(_: Anyone, project: Str) -> Cut {
  state = database.state()
  projects.check_exists(state, project)
  cut_of(state, project)
}

fn replace_cut(
  _: Anyone<NoLimit>,
  request: Request,
  project: Str,
  body: http.Later<Cut>,
) -> Response {
  projects.check_exists(database.state(), project)
  cut = body.read()
  database.write(request, rules.no_caller(), (state, _) => {
    save(edit state, project, cut)
    http.json_of(200, cut)
  })
}

fn save(edit state: State, project: Str, cut: Cut) {
  // It's refused just if its dates are backward, and then nothing changes.
  claim fails
    == (cut.first_day is some(from)
      and cut.last_day is some(to)
      and to.day_number() < from.day_number())
  claim if fails { identical(state, old state) }
  claim if succeeds { cut_of(state, project) == cut }

  // The gaps and the table come from the frames alone, so they stay as they are too.
  claim identical(state, State { ..old state, cuts: state.cuts })
  claim state.cuts.differs_only_at((old state).cuts, project)

  if cut.first_day is some(first) and cut.last_day is some(last) and last < first {
    fail error.with_field(error.bad_request("can't be before the first day"), "last_day")
  }

  if cut == cut_of(state, project) { return }
  state.cuts.put(project, StoredCut { cut, revision: revision_of(state, project) + 1 })
}

pub fn cut_of(state: State, project: Str) -> Cut { state.cuts.get(project)?.cut else Cut {} }

// This rises whenever the project's cut changes, even if it changes back.
pub fn revision_of(state: State, project: Str) -> Int {
  state.cuts.read(project, stored => stored.revision) else 0
}
