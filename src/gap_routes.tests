import server/scenarios
import ./helpers { frame, get, get_with_pause, send_frame, shoot, with_tower }

with scenarios

test "gaps open, split and close as frames arrive in any order" {
  with_tower(() => {
    expect get("tower/gaps").body == `{"frame_count":0,"missing_count":0,"received":null,"gaps":[]}`

    for sequence in [9, 3] { _ = send_frame("tower", frame(sequence)) }
    expect get("tower/gaps").json_at("gaps") == `[{"first":4,"last":8}]`

    _ = send_frame("tower", frame(5))
    expect get("tower/gaps").body
      == `{"frame_count":3,"missing_count":4,`
        + `"received":{"first":3,"last":9},"gaps":[{"first":4,"last":4},{"first":6,"last":8}]}`

    for sequence in [8, 4, 6, 7] { _ = send_frame("tower", frame(sequence)) }
    expect get("tower/gaps").json_at("gaps") == "[]"
    expect get("bridge/gaps").status() == 404
  })
}

test "a long list of gaps is from one moment, though frames arrive as it's being read" {
  set_time_limit(120s)
  with_tower(() => {
    // The first 1,500 frames have no gap, and the other 2,500 each follow one.
    first = 4_000_000_000
    shoot(first, List.filled(1_500, 0.0))
    missing = List.filled_by(2_500, i => first + 1_500 + 2 * i)
    for number in missing { shoot(number + 1, [0.0]) }
    expected = json.encode(api.GapReport {
      frame_count: 4_000,
      missing_count: 2_500,
      received: api.Span { first, last: first + 6_499 },
      gaps: missing.map(number => api.Span { first: number, last: number }),
    })

    reply = get("tower/gaps")
    expect reply.header("content-type") == "application/json" and reply.body == expected

    paused = get_with_pause("tower/gaps", () => {
      for late in [first + 6_498, first + 7_000] { shoot(late, [0.0]) }
    })

    expect paused == expected.bytes
  })
}
