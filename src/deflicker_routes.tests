import json
import tasks
import server/scenarios
import ./helpers { create_project, frame, get, send_frame, shoot, with_tower }

with scenarios

fn read_table(query: Str = "") -> api.TablePage {
  json.decode<api.TablePage>(get("tower/deflicker?{query}").body)
}

test "the table gives each frame's window, median and correction in stops" {
  with_tower(() => {
    expect get("tower/deflicker").body == `{"entries":[],"next":null}`

    shoot(1, [1.0, 1.0, 2.5, -1.0, 1.25])
    expect get("tower/deflicker").json_at("entries.4")
      == `{"sequence":5,"captured_at":"2027-01-15T08:05:00.000Z","exposure":1.25,`
        + `"window":{"first":2,"last":5},"median":1.125,"correction":-0.125}`
    expect read_table().entries.map(it => it.correction) == [0.0, 0.0, -1.5, 2.0, -0.125]
    expect get("bridge/deflicker").status() == 404
  })
}

test "a median stops at a gap, until a late frame fills it" {
  with_tower(() => {
    shoot(1, [1.0, 1.0, 1.0])
    shoot(5, [4.0])
    expect read_table().entries.map(it => it.correction) == [0.0, 0.0, 0.0, 0.0]

    shoot(4, [1.0])
    expect read_table().entries.map(it => it.correction) == [0.0, 0.0, 0.0, 0.0, -3.0]
  })
}

test "the largest and smallest exposures are exact, at both ends of the sequence numbers" {
  with_tower(() => {
    tiniest = 1.0 / 16_777_216.0
    shoot(0, [-0.0, tiniest])
    shoot(0xffff_fffd, [65_504.0, 65_504.0, -65_504.0])
    expect read_table().entries.map(it => it.correction)
      == [tiniest / 2.0, -tiniest / 2.0, 0.0, 0.0, 131_008.0]
    expect read_table("order=descending").entries.size == 5
  })
}

// Follows `next` to the last page.
fn read_in_pages(order: Str, limit: Int) -> List<api.Entry> {
  var entries = List<api.Entry>(), from = ""
  loop {
    page = read_table("order={order}&limit={limit}&from={from}")
    expect 1 <= page.entries.size <= limit
    entries.extend(page.entries)
    from = "{page.next else return entries}"
  }
}

test "the table is the same however it's cut into pages" {
  with_tower(() => {
    for other in ["towe", "tower-2"] {
      _ = create_project(other)
      _ = send_frame(other, frame(6))
    }

    shoot(1, [3.0, 1.0, 4.0, 1.0, 5.0])
    shoot(8, [9.0, 2.0, 6.0])
    whole = read_table().entries
    expect whole.map(it => it.sequence) == [1, 2, 3, 4, 5, 8, 9, 10]
    for limit in [1, 3, 4, 8] {
      expect read_in_pages("ascending", limit) == whole
      expect read_in_pages("descending", limit) == whole.reversed()
    }

    // A page may begin inside a gap.
    expect read_table("from=6").entries == whole[5..]
    expect read_table("from=6&order=descending").entries == whole[..5].reversed()
    for query in ["limit=0", "limit=10001", "from=-1", "from=4294967296", "order=up"] {
      expect get("tower/deflicker?{query}").status() == 400
    }
  })
}

test "frames that are uploaded at the same time all reach the gaps and the table" {
  with_tower(() => {
    shots = [(1, 1.0), (2, 3.0), (4, 8.0)]
    _ = simulate(
      only: [],
      () => tasks.map_index(3, i => send_frame("tower", frame(shots[i].0, shots[i].1))),
    )
    expect get("tower/gaps").json_at("gaps") == `[{"first":3,"last":3}]`
    expect read_table().entries.map(it => it.correction) == [1.0, -1.0, 0.0]
  })
}
