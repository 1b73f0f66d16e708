import server/scenarios { Reply, anonymous }
import ./helpers { frame, send_frame, with_tower }

with scenarios

fn get(path: Str) -> Reply { anonymous().get("/api/projects/{path}") }

test "gaps open, split and close as frames arrive in any order" {
  with_tower(() => {
    expect get("tower/gaps").body == `{"frame_count":0,"missing_count":0,"received":null,"gaps":[]}`

    for sequence in [9, 3] { _ = send_frame("tower", frame(sequence)) }
    expect get("tower/gaps").json_at("gaps") == `[{"first":4,"last":8}]`

    _ = send_frame("tower", frame(5))
    expect get("tower/gaps").body
      == `{"frame_count":3,"missing_count":4,`
        + `"received":{"first":3,"last":9},"gaps":[{"first":4,"last":4},{"first":6,"last":8}]}`

    for sequence in [8, 4, 6, 7] { _ = send_frame("tower", frame(sequence)) }
    expect get("tower/gaps").json_at("gaps") == "[]"
    expect get("bridge/gaps").status() == 404
  })
}
