// Steps that the scenario tests share. They run the real server on a simulated network, disk and
// clock.
import json
import server/scenarios { Reply, anonymous }
import ./main

pub fn with_server(scene: fn()) { scenarios.run(main.main, scene) }

pub fn create_project(name: Str) -> Reply {
  anonymous().post("/api/projects", json.object().put("name", name).finish())
}
