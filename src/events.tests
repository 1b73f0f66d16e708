import server/scenarios { anonymous }
import ./helpers { create_project, frame, get, send_frame, with_tower }

with scenarios

test "a listener hears of each new frame in its project, and of nothing else" {
  with_tower(() => {
    _ = create_project("bridge")
    events = anonymous().stream("/api/projects/tower/events")
    expect events.read_for(2s).size == 1

    for sequence in [1, 3, 2] {
      _ = send_frame("tower", frame(sequence))
      expect events.next(100ms).header("event") == "changed"
    }

    expect send_frame("tower", frame(2)).status() == 409
    expect send_frame("bridge", frame(4)).status() == 201
    expect events.read_for(5s).is_empty()
    expect get("nowhere/events").status() == 404
  })
}
