// The routes for projects. A project is one camera's sequence of frames.
import error
import server/http { Anyone, Created, NoLimit, Reply, Request, Response }
import server/rules
import server/verbs { Verbs }
import ../share/api
import ./state { database, State, StoredProject }

pub fn add_routes(edit router: http.Router<()>) {
  router.read("GET /api/projects", list)
  router.write("POST /api/projects", create)
}

fn list(_: Anyone, request: Request) -> api.ProjectList {
  database.read(request, state => project_list(state))
}

fn project_list(state: State) -> api.ProjectList {
  // It has every project and no other, each with its own count of frames.
  claim every name: Text {
    (any project in result.projects { project.name == name })
      == (state.projects.row(name) is not none)
  }

  claim every project in result.projects {
    project.frame_count == state.frames.count_in(:under(project.name))
  }

  projects = state.projects.all().map(row => api.Project {
    name: row.key(),
    created_at: row.value().created_at,
    frame_count: state.frames.count_under(row.key()),
  })

  api.ProjectList { projects }
}

fn create(_: Anyone<NoLimit>, request: Request, new: api.NewProject) -> Response {
  database.write(request, rules.no_caller(), (state, tx) => {
    if state.projects.has(new.name) {
      fail error.conflict("There's already a project with that name.", code: "name_taken")
    }

    state.projects.insert(new.name, StoredProject { created_at: tx.now })
    Created(api.Project { name: new.name, created_at: tx.now, frame_count: 0 }).respond()
  })
}

pub fn check_exists(state: State, name: Str) {
  if not state.projects.has(name) {
    fail error.new(404, "There's no such project.", code: "not_found")
  }
}
