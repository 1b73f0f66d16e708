// The server's routes, as the page calls them.
import ../../share/api

pub port Backend at "/api" {
  projects() -> api.ProjectList at "GET /projects"
  create_project(name: Str) at "POST /projects"
}
