// A service that stores time-lapse frames, lists their gaps and builds a deflicker table. It also
// keeps each project's cut, gives the render list that the cut chooses, and serves a page for all
// this. Nobody signs in, so anyone who can reach it can use every route. NOTES.md lists what must
// always hold.

import cores
import error
import settings
import system
import server/auth
import server/built_page
import server/config
import server/http
import server/saved_state
import server/verbs { Verbs }
import ./cuts
import ./deflicker_routes
import ./events
import ./frames
import ./gap_routes
import ./projects
import ./render_routes
import ./state { database, State, store_options }

fn add_routes(edit router: http.Router<()>, page: http.StaticSite) {
  projects.add_routes(edit router)
  frames.add_routes(edit router)
  gap_routes.add_routes(edit router)
  deflicker_routes.add_routes(edit router)
  events.add_routes(edit router)
  cuts.add_routes(edit router)
  render_routes.add_routes(edit router)
  router.health("/healthz", () => true)

  // The page takes any address that's left over, and a program mustn't mistake it for an answer.
  router.read("GET /api", no_such_route)
  router.read("GET /api/*", no_such_route)
  router.public_site("GET /*", page)
}

fn no_such_route(_: http.Anyone) {
  fail error.new(404, "There's no such route.", code: "not_found")
}

pub fn main() {
  // A project gets the room that README.md promises. The tests of a full one call `serve` with
  // less.
  claim before saved_state.Database<State>.open(_, options) {
    options.files.max_files_per_owner == 1_000_000
      and options.files.max_bytes_per_owner == 16 << 40
      and options.files.max_bytes_total == system.no_limit
  }

  serve(store_options)
}

// HOSTS lists the names that the server answers to, and DATA is the folder for its data.
pub fn serve(options: saved_state.Options) {
  system.private_file_modes()  // so that this machine's other users can't read what it saves
  host = settings.host("HOST") else "127.0.0.1"
  port = settings.port("PORT") else 8080
  page = built_page.load()
  http_config = http.Config { max_body: 65_536 }

  // Check the settings first, since opening the data may upgrade it, and that can't be undone.
  http_config.validate(host)
  with saved_state.Store = database.open(options) {
    // Up to four cores serve requests. They share what's provided above, and each has its own
    // copy of anything that's created inside this call.
    cores.each(config.core_count(port), _ => {
      http.serve(
        host,
        port,
        http_config,
        auth.no_sign_in,
        http.coded_errors,
        router => add_routes(edit router, page),
        store: database.upkeep(),
      )
    })
  }
}
