import json
import tasks
import server/scenarios { anonymous }
import server/store
import ./helpers { create_project, frame, get, get_with_pause, send_frame, shoot, with_tower }
import ./state { fake_frame }

with scenarios

test "gaps open, split and close as frames arrive in any order" {
  with_tower(() => {
    expect get("tower/gaps").body == `{"frame_count":0,"missing_count":0,"received":null,"gaps":[]}`

    for sequence in [9, 3] { _ = send_frame("tower", frame(sequence)) }
    expect get("tower/gaps").json_at("gaps") == `[{"first":4,"last":8}]`

    _ = send_frame("tower", frame(5))
    expect get("tower/gaps").body
      == `{"frame_count":3,"missing_count":4,`
        + `"received":{"first":3,"last":9},"gaps":[{"first":4,"last":4},{"first":6,"last":8}]}`

    for sequence in [8, 4, 6, 7] { _ = send_frame("tower", frame(sequence)) }
    expect get("tower/gaps").json_at("gaps") == "[]"
    expect get("bridge/gaps").status() == 404
  })
}

test "a long list of gaps is from one moment, though frames arrive as it's being read" {
  set_time_limit(120s)
  with_tower(() => {
    // The first 1,500 frames have no gap, and the other 2,500 each follow one.
    first = 4_000_000_000
    shoot(first, List.filled(1_500, 0.0))
    missing = List.filled_by(2_500, i => first + 1_500 + 2 * i)
    for number in missing { shoot(number + 1, [0.0]) }
    expected = json.encode(api.GapReport {
      frame_count: 4_000,
      missing_count: 2_500,
      received: api.Span { first, last: first + 6_499 },
      gaps: missing.map(number => api.Span { first: number, last: number }),
    })

    reply = get("tower/gaps")
    expect reply.header("content-type") == "application/json" and reply.body == expected

    paused = get_with_pause("tower/gaps", () => {
      for late in [first + 6_498, first + 7_000] { shoot(late, [0.0]) }
    })

    expect paused == expected.bytes
  })
}

fn read_table(query: Str = "") -> api.TablePage {
  json.decode<api.TablePage>(get("tower/deflicker?{query}").body)
}

test "the table gives each frame's window, median and correction in stops" {
  with_tower(() => {
    expect get("tower/deflicker").body == `{"entries":[],"next":null}`

    shoot(1, [1.0, 1.0, 2.5, -1.0, 1.25])
    expect get("tower/deflicker").json_at("entries.4")
      == `{"sequence":5,"captured_at":"2027-01-15T08:05:00.000Z","exposure":1.25,`
        + `"window":{"first":2,"last":5},"median":1.125,"correction":-0.125}`
    expect read_table().entries.map(it => it.correction) == [0.0, 0.0, -1.5, 2.0, -0.125]
    expect get("bridge/deflicker").status() == 404
  })
}

test "a median stops at a gap, until a late frame fills it" {
  with_tower(() => {
    shoot(1, [1.0, 1.0, 1.0])
    shoot(5, [4.0])
    expect read_table().entries.map(it => it.correction) == [0.0, 0.0, 0.0, 0.0]

    shoot(4, [1.0])
    expect read_table().entries.map(it => it.correction) == [0.0, 0.0, 0.0, 0.0, -3.0]
  })
}

test "the largest and smallest exposures are exact, at both ends of the sequence numbers" {
  with_tower(() => {
    tiniest = 1.0 / 16_777_216.0
    shoot(0, [-0.0, tiniest])
    shoot(0xffff_fffd, [65_504.0, 65_504.0, -65_504.0])
    expect read_table().entries.map(it => it.correction)
      == [tiniest / 2.0, -tiniest / 2.0, 0.0, 0.0, 131_008.0]
    expect read_table("order=descending").entries.size == 5
  })
}

// Follows `next` to the last page.
fn read_in_pages(order: Str, limit: Int) -> List<api.Entry> {
  var entries = List<api.Entry>(), from = ""
  loop {
    page = read_table("order={order}&limit={limit}&from={from}")
    expect 1 <= page.entries.size <= limit
    entries.extend(page.entries)
    from = "{page.next else return entries}"
  }
}

test "the table is the same however it's cut into pages" {
  with_tower(() => {
    for other in ["towe", "tower-2"] {
      _ = create_project(other)
      _ = send_frame(other, frame(6))
    }

    shoot(1, [3.0, 1.0, 4.0, 1.0, 5.0])
    shoot(8, [9.0, 2.0, 6.0])
    whole = read_table().entries
    expect whole.map(it => it.sequence) == [1, 2, 3, 4, 5, 8, 9, 10]
    for limit in [1, 3, 4, 8] {
      expect read_in_pages("ascending", limit) == whole
      expect read_in_pages("descending", limit) == whole.reversed()
    }

    // A page may begin inside a gap.
    expect read_table("from=6").entries == whole[5..]
    expect read_table("from=6&order=descending").entries == whole[..5].reversed()
    for query in ["limit=0", "limit=10001", "from=-1", "from=4294967296", "order=up"] {
      expect get("tower/deflicker?{query}").status() == 400
    }
  })
}

test "a page has 1,000 entries unless the reader asks for another number" {
  var frames: Frames = store.Table()
  for sequence in 0..1_001 { frames.put(("tower", sequence), fake_frame()) }
  page = table_page(frames, "tower", Wanted { from: none })
  expect page.entries.size == 1_000 and page.next == 1_000
}

test "frames that are uploaded at the same time all reach the gaps and the table" {
  with_tower(() => {
    shots = [(1, 1.0), (2, 3.0), (4, 8.0)]
    _ = simulate(
      only: [],
      () => tasks.map_index(3, i => send_frame("tower", frame(shots[i].0, shots[i].1))),
    )
    expect get("tower/gaps").json_at("gaps") == `[{"first":3,"last":3}]`
    expect read_table().entries.map(it => it.correction) == [1.0, -1.0, 0.0]
  })
}

test "a listener hears of each new frame in its project, and of nothing else" {
  with_tower(() => {
    _ = create_project("bridge")
    events = anonymous().stream("/api/projects/tower/events")
    expect events.read_for(2s).size == 1

    for sequence in [1, 3, 2] {
      _ = send_frame("tower", frame(sequence))
      expect events.next(100ms).header("event") == "changed"
    }

    expect send_frame("tower", frame(2)).status() == 409
    expect send_frame("bridge", frame(4)).status() == 201
    expect events.read_for(5s).is_empty()
    expect get("nowhere/events").status() == 404
  })
}
