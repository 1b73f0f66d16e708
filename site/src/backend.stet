// The server's routes, as the page calls them.
import ../../share/api
import ../../share/cut { Cut }

pub port Backend at "/api" {
  projects() -> api.ProjectList at "GET /projects"
  create_project(name: Str) at "POST /projects"
  gaps(project: Str) -> api.GapReport at "GET /projects/{project}/gaps"

  newest_entries(project: Str, from: Int?, limit: Int) -> api.TablePage
    at "GET /projects/{project}/deflicker?order=descending"

  cut(project: Str) -> Cut at "GET /projects/{project}/cut"
  save_cut(project: Str, body cut: Cut) -> Cut at "PUT /projects/{project}/cut"
  list_start(project: Str) -> api.RenderPage at "GET /projects/{project}/render?limit=1"
}
