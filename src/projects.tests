import json
import tasks
import server/scenarios { anonymous, kill, start }
import ./helpers { create_project, frame, send_frame, with_server, with_tower }

with scenarios

test "a project survives a crash, and its name can't be used again" {
  with_server(() => {
    expect create_project("tower-2").text_at("name") == "tower-2"
    kill()
    start([])
    expect create_project("tower-2").text_at("error") == "name_taken"
  })
}

test "a name has 1 to 64 lower-case letters, digits and hyphens" {
  with_server(() => {
    for name in ["", "Tower", "a/b", "..", "a b", "é"] {
      expect create_project(name).status() == 400
    }

    expect create_project("a".repeat(65)).status() == 400
    expect create_project("a".repeat(64)).status() == 201
  })
}

test "when two requests want the same name, only one gets it" {
  with_server(() => {
    statuses = simulate(only: [], () => tasks.map_index(2, _ => create_project("tower").status()))
    expect statuses.sorted() == [201, 409]
  })
}

test "projects are listed by name, each with its own count of frames" {
  with_tower(() => {
    _ = create_project("bridge")
    for sequence in [1, 5] { _ = send_frame("tower", frame(sequence)) }
    listed = json.decode<api.ProjectList>(anonymous().get("/api/projects").body).projects
    expect listed.map(it => "{it.name} {it.frame_count}") == ["bridge 0", "tower 2"]
  })
}
