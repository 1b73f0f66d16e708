import json
import server/scenarios { kill, start }
import ./helpers {
  get, get_with_pause, put_cut, save_cut, shoot, shoot_at, with_long_weekend, with_tower,
  working_cut,
}

with scenarios

fn read_page(query: Str = "") -> api.RenderPage {
  json.decode<api.RenderPage>(get("tower/render?{query}").body)
}

fn sequences(query: Str = "") -> List<Int> { read_page(query).entries.map(it => it.sequence) }
fn medians() -> List<F64> { read_page().entries.map(it => it.median) }
fn corrections() -> List<F64> { read_page().entries.map(it => it.correction) }

fn windows() -> List<(Int, Int)> {
  read_page().entries.map(it => (it.window.first, it.window.last))
}

test "the working cut lists the working hours, and leaves the gaps and the table alone" {
  with_long_weekend(() => {
    (gaps, deflicker_table) = (get("tower/gaps").body, get("tower/deflicker").body)
    expect corrections() == [5.5, -1.0, -1.5, 1.0, 5.5, -3.0, -1.5, 0.5, -0.5]

    save_cut(working_cut())
    for _ in 0..2 {
      expect sequences() == [2, 3, 4, 7, 9, 10]
      expect read_page().entries.map(it => it.position) == [1, 2, 3, 4, 5, 6]
      expect windows() == [(2, 7), (2, 7), (2, 7), (2, 7), (9, 10), (9, 10)]
      expect medians() == [8.5, 8.5, 8.5, 8.5, 4.5, 4.5]
      expect corrections() == [0.5, -0.5, 1.5, -1.5, 0.5, -0.5]

      expect sequences("from=4&limit=2") == [7, 9]
      expect read_page("from=4&limit=2") is api.RenderPage { count: 6, next: some(6), .. }
      expect get("tower/render?from=7").body == `{"count":6,"entries":[],"next":null}`
      expect get("tower/render?from=6&limit=1").body
        == `{"count":6,"entries":[{"position":6,"sequence":10,`
          + `"captured_at":"2027-03-08T08:00:00.000Z","exposure":5,`
          + `"window":{"first":9,"last":10},"median":4.5,"correction":-0.5}],"next":null}`
      expect get("tower/gaps").body == gaps and get("tower/deflicker").body == deflicker_table

      kill()
      start([])
    }
  })
}

const heading = "position,sequence,captured_at,exposure,median,correction\n"

test "each slot lists its first passing frame" {
  with_long_weekend(() => {
    save_cut(working_cut(`"every": 60`))
    expect sequences() == [2, 4, 7, 10] and corrections() == [0.0, 1.0, -2.0, 0.0]

    save_cut(working_cut(`"every": 60, "skip": [{"first": 2, "last": 2}]`))
    expect sequences() == [3, 4, 7, 10]
    expect get("tower/render.csv").body
      == heading
        + "1,3,2027-03-05T07:20:00.000Z,9,9,0\n"
        + "2,4,2027-03-05T15:59:59.999Z,7,9,2\n"
        + "3,7,2027-03-08T07:00:00.000Z,10,9,-1\n"
        + "4,10,2027-03-08T08:00:00.000Z,5,5,0\n"
  })
}

test "a missing number is a gap even if it's skipped, and a skipped frame isn't one" {
  with_long_weekend(() => {
    save_cut(working_cut(`"reach": 1, "skip": [{"first": 7, "last": 8}]`))
    expect sequences() == [2, 3, 4, 9, 10] and corrections() == [0.5, -1.0, 1.0, 0.5, -0.5]

    shoot_at(8, "2027-03-08T07:20:00", 6.0)
    expect sequences() == [2, 3, 4, 9, 10]
    expect windows()[2..4] == [(3, 9), (4, 10)] and corrections()[2..4] == [0.0, 1.0]
  })
}

test "hours may run through midnight, and dates and weekdays are local" {
  with_long_weekend(() => {
    save_cut(`{"start": "16:00", "end": "07:00"}`)
    expect sequences() == [1, 5] and medians() == [2.5, 2.5]

    save_cut(`{"utc_offset": -480, "first_day": "2027-03-07", "last_day": "2027-03-07"}`)
    expect windows() == [(7, 7), (9, 9)] and corrections() == [0.0, 0.0]

    save_cut(`{"weekdays": ["sun"]}`)
    expect get("tower/render").body == `{"count":0,"entries":[],"next":null}`
    expect get("tower/render.csv").body == heading
  })
}

test "after a clock is reset, a slot may be used again, and a local date may be before 1970" {
  with_tower(() => {
    shoot_at(1, "2027-03-05T12:00:00")
    shoot_at(2, "1970-01-01T00:00:00")
    shoot_at(3, "2027-03-05T12:10:00")
    save_cut(`{"utc_offset": -60, "every": 60}`)
    expect sequences() == [1, 2, 3]

    save_cut(`{"utc_offset": -60, "weekdays": ["wed"]}`)
    expect sequences() == [2]
  })
}

test "a local date may be after the year 9999, at the highest sequence number" {
  with_tower(() => {
    shoot_at(0, "9999-12-31T09:59:59.999")
    shoot_at(0xffff_ffff, "9999-12-31T10:00:00")
    save_cut(`{"utc_offset": 840, "last_day": "9999-12-31"}`)
    expect sequences() == [0]

    save_cut(`{"utc_offset": 840, "weekdays": ["sat"]}`)
    expect sequences() == [0xffff_ffff]
  })
}

test "slots begin again at each local midnight, even if they don't divide the day" {
  with_tower(() => {
    for sequence, captured in ["05T22:19", "05T22:20", "05T22:59", "05T23:00", "05T23:49"] {
      shoot_at(sequence, "2027-03-{captured}:00")
    }

    save_cut(`{"utc_offset": 60, "every": 50}`)
    expect sequences() == [0, 1, 3]
  })
}

test "a wide enough reach evens out a passing cloud" {
  with_tower(() => {
    shoot(0, List.filled_by(30, i => if 12 <= i <= 16 { 8.0 } else { 10.0 }))
    save_cut(`{"reach": 4}`)
    expect corrections() == List.filled(30, 0.0)

    save_cut(`{"reach": 5}`)
    expect corrections() == List.filled_by(30, i => if 12 <= i <= 16 { 2.0 } else { 0.0 })
  })
}

const seven_frames: List<F64> = [4.0, 9.0, 7.0, 10.0, 6.0, 8.0, 12.0]

test "a full window makes up a short side from the other, and follows a frame that arrives" {
  with_tower(() => {
    shoot(1, seven_frames)
    expect put_cut("tower", `{"reach": 2}`).body.ends_with(`"full_windows":false}`)
    expect corrections() == [3.0, -1.0, 0.0, -2.0, 2.0, 1.0, -4.0]

    save_cut(`{"reach": 2, "full_windows": true}`)
    for _ in 0..2 {
      expect corrections() == [3.0, -2.0, 0.0, -2.0, 2.0, 0.0, -4.0]
      expect windows() == [(1, 5), (1, 5), (1, 5), (2, 6), (3, 7), (3, 7), (3, 7)]
      expect read_page("from=7&limit=1").entries.map(it => (it.sequence, it.window, it.median))
        == [(7, api.Span { first: 3, last: 7 }, 8.0)]

      kill()
      start([])
    }

    shoot(8, [5.0])
    expect windows()[5..] == [(4, 8), (4, 8), (4, 8)] and corrections()[5..] == [0.0, -4.0, 3.0]
  })
}

test "a full window takes only listed frames" {
  with_tower(() => {
    shoot(1, seven_frames)
    skip = `[{"first": 2, "last": 2}, {"first": 7, "last": 7}]`
    save_cut(`{"reach": 1, "full_windows": true, "skip": ` + skip + "}")
    expect sequences() == [1, 3, 4, 5, 6]
    expect windows() == [(1, 4), (1, 4), (3, 5), (4, 6), (4, 6)]
    expect corrections() == [3.0, 0.0, -3.0, 2.0, 0.0]
  })
}

test "a window that can't be filled takes all that it can, and one with no reach takes nothing" {
  with_tower(() => {
    shoot(1, seven_frames)
    save_cut(`{"reach": 5, "full_windows": true, "skip": [{"first": 7, "last": 7}]}`)
    expect windows() == List.filled(6, (1, 6)) and medians() == List.filled(6, 7.5)

    save_cut(`{"reach": 0, "full_windows": true}`)
    expect windows() == List.filled_by(7, i => (i + 1, i + 1))
    expect corrections() == List.filled(7, 0.0)
  })
}

test "a full window stops at a gap, even a skipped one, and makes up for it from its own run" {
  with_tower(() => {
    shoot(1, [4.0, 9.0, 7.0, 10.0])
    shoot(6, [1.0, 2.0])
    shoot(9, [6.0, 8.0, 12.0, 5.0])
    deflicker_table = get("tower/deflicker").body
    save_cut(`{"reach": 1, "full_windows": true, "skip": [{"first": 5, "last": 5}]}`)
    expect windows()
      == [(1, 3), (1, 3), (2, 4), (2, 4), (6, 7), (6, 7), (9, 11), (9, 11), (10, 12), (10, 12)]
    expect medians() == [7.0, 7.0, 9.0, 9.0, 1.5, 1.5, 8.0, 8.0, 8.0, 8.0]
    expect get("tower/deflicker").body == deflicker_table
  })
}

test "full windows even out a cloud over the first frames" {
  with_tower(() => {
    shoot(1, List.filled(5, 8.0) + List.filled(25, 10.0))
    save_cut(`{"reach": 5}`)
    expect corrections() == List.filled_by(30, i => if i == 4 { 1.0 } else { 0.0 })

    save_cut(`{"reach": 5, "full_windows": true}`)
    expect corrections() == List.filled(5, 2.0) + List.filled(25, 0.0)
  })
}

test "the widest full windows are the same on a short last page and in the CSV" {
  set_time_limit(120s)
  with_tower(() => {
    shoot(1, List.filled_by(1_002, i => F64(i + 1)))
    save_cut(`{"reach": 100, "full_windows": true}`)
    whole = read_page("limit=10000").entries
    found = whole.map(it => (it.window.first, it.window.last, it.median))
    expect found[..101] == List.filled(101, (1, 201, 101.0))
    expect found[901..] == List.filled(101, (802, 1_002, 902.0))
    expect read_page("limit=1").entries == whole[..1]

    last_page = read_page("from=1001").entries
    expect last_page == whole[1_000..] and last_page.map(it => it.correction) == [-99.0, -100.0]
    expect get("tower/render.csv").body.lines()[1_001..] == [
      "1001,1001,2027-01-16T00:41:00.000Z,1001,902,-99",
      "1002,1002,2027-01-16T00:42:00.000Z,1002,902,-100",
    ]
  })
}

test "a page has 1,000 entries by default, and a bad one or an unknown project is refused" {
  with_tower(() => {
    shoot(0, List.filled(1_001, 0.0))
    expect read_page().entries.size == 1_000 and read_page().next == 1_001
    expect sequences("limit=10000").size == 1_001
    expect sequences("from={Int.max_value()}").is_empty()
    for query in ["limit=0", "limit=10001", "from=0", "from=-1"] {
      expect get("tower/render?{query}").status() == 400
    }

    expect get("bridge/render").status() == 404
  })
}

test "the list takes no order, and a late frame moves the positions after it" {
  with_tower(() => {
    shoot(1, List.filled(6, 0.0))
    expect sequences("limit=3&order=descending") == [1, 2, 3]
    expect read_page("limit=3&order=descending") is api.RenderPage { count: 6, next: some(4), .. }

    shoot(0, [0.0])
    expect sequences("from=4&limit=3") == [3, 4, 5]
    expect read_page("from=4&limit=3") is api.RenderPage { count: 7, next: some(7), .. }
  })
}

test "the CSV is a download, with nothing rounded" {
  with_tower(() => {
    tiniest = 1.0 / 16_777_216.0
    shoot(0, [-0.0, tiniest])
    shoot(3, [65_504.0, 65_504.0, -65_504.0])
    reply = get("tower/render.csv")
    expect reply.header("content-type") == "text/csv; charset=utf-8"
    expect reply.header("content-disposition")
      .starts_with(`attachment; filename="tower-render.csv"`)
    expect reply.body.lines()[1..].map(line => line.cut_last(',').1?.to_float())
      == [tiniest / 2.0, -tiniest / 2.0, 0.0, 0.0, 131_008.0].map(it => some(it))
    expect get("bridge/render.csv").status() == 404
  })
}

test "the CSV writes a tiny number with an exponent" {
  with_tower(() => {
    shoot_at(1, "2027-01-15T08:00:00", 0.0)
    shoot_at(2, "2027-01-15T08:00:00", 1.0 / 16_777_216.0)
    expect get("tower/render.csv").body
      == heading
        + "1,1,2027-01-15T08:00:00.000Z,0,2.9802322387695312e-8,2.9802322387695312e-8\n"
        + "2,2,2027-01-15T08:00:00.000Z,5.960464477539063e-8,2.9802322387695312e-8,"
        + "-2.9802322387695312e-8\n"
  })
}

test "the CSV is the list at one moment, though a frame and a cut arrive as it's being read" {
  set_time_limit(120s)
  with_tower(() => {
    shoot(0, List.filled_by(3_000, i => F64(i % 7) / 16_777_216.0))
    shoot(3_001, [1.0])
    before = get("tower/render.csv").body
    expect before.lines().size == 3_002

    paused = get_with_pause("tower/render.csv", () => {
      shoot(3_000, [9.0])
      save_cut(`{"reach": 0}`)
    })

    expect paused == before.bytes
  })
}
