// The server's routes, as the page calls them.
import calls { CallError }
import json
import ../../share/api
import ../../share/cut { Cut }

pub port Backend at "/api" {
  projects() -> api.ProjectList at "GET /projects"
  create_project(name: Str) at "POST /projects"
  gaps(project: Str) -> api.GapReport at "GET /projects/{project}/gaps"

  newest_entries(project: Str, from: Int?, limit: Int) -> api.TablePage
    at "GET /projects/{project}/deflicker?order=descending"

  cut(project: Str) -> Cut at "GET /projects/{project}/cut"
  save_cut(project: Str, body cut: Cut) -> Cut at "PUT /projects/{project}/cut"
  list_start(project: Str) -> api.RenderPage at "GET /projects/{project}/render?limit=1"
}

// Puts the server's refusal beside the field that it names, or else beside `usual_field`. Any other
// error, such as a lost reply, stays as it is.
pub fn beside_field(error: CallError, usual_field: Str? = none) -> CallError {
  refusal = json.try_decode<api.Refusal>(error.reply else "") else return copy error
  field = refusal.field else usual_field else return copy error

  // The message of a refusal that names a field begins with that name.
  calls.invalid(refusal.message.trim_prefix("{field}: "), field)
}
