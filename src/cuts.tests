import tasks
import server/scenarios { anonymous, power_loss, start, wait }
import ./helpers { create_project, get, put_cut, save_cut, saved_cut, with_tower, working_cut }

with scenarios

const default_cut = `{"utc_offset":0,"first_day":null,"last_day":null,`
  + `"weekdays":["mon","tue","wed","thu","fri","sat","sun"],`
  + `"start":"00:00","end":"00:00","skip":[],"every":0,"reach":3,"full_windows":false}`

test "a cut comes back as it was sent, even after a power failure, until it's replaced whole" {
  with_tower(() => {
    _ = create_project("bridge")
    expect saved_cut() == default_cut

    whole = `{"utc_offset":-720,"first_day":"2027-03-05","last_day":"2027-03-05",`
      + `"weekdays":["sun","mon","sun"],"start":"23:59","end":"06:05",`
      + `"skip":[{"first":9,"last":4294967295},{"first":0,"last":9}],"every":1440,"reach":100,`
      + `"full_windows":true}`
    reply = put_cut("tower", whole)
    expect reply.status() == 200 and reply.body == whole

    power_loss()
    start([])
    expect saved_cut() == whole and get("bridge/cut").body == default_cut

    expect put_cut("tower", `{"last_day": null}`).body == default_cut
    expect saved_cut() == default_cut
  })
}

test "an unknown project has no cut, and can't be given one" {
  with_tower(() => {
    expect get("bridge/cut").status() == 404
    for cut in [`{"reach": 5}`, `{"reach": 101}`] { expect put_cut("bridge", cut).status() == 404 }
    _ = create_project("bridge")
    expect get("bridge/cut").body == default_cut
  })
}

// The longest numbers, with deep indents.
fn cut_with_ranges(count: Int) -> Text {
  indent = "\n".pad_end(17)
  range = "{indent}\{{indent}\"first\": 4294967294,{indent}\"last\": 4294967295{indent}}"
  "\{\"skip\": [{List.filled(count, range).join(",")}]}"
}

test "a bad cut gets 400 naming its field, and changes nothing" {
  with_tower(() => {
    save_cut(working_cut(each("", `"full_windows": true`)))
    saved = saved_cut()
    for (cut, field) in [
      (`{"reach": 101}`, "reach"),
      (`{"reach": -1}`, "reach"),
      (`{"reach": "5"}`, "reach"),
      (`{"reach": null}`, "reach"),
      (`{"raech": 5}`, "raech"),
      (`{"full_windows": "yes"}`, "full_windows"),
      (`{"full_windows": "true"}`, "full_windows"),
      (`{"full_windows": 1}`, "full_windows"),
      (`{"full_windows": null}`, "full_windows"),
      (`{"utc_offset": -721}`, "utc_offset"),
      (`{"utc_offset": 841}`, "utc_offset"),
      (`{"every": -1}`, "every"),
      (`{"every": 1441}`, "every"),
      (`{"every": 1.5}`, "every"),
      (`{"weekdays": []}`, "weekdays"),
      (`{"weekdays": ["mon", "Tue"]}`, "weekdays[1]"),
      (`{"end": "24:00"}`, "end"),
      (`{"end": "17:00:00"}`, "end"),
      (`{"start": "8:00"}`, "start"),
      (`{"start": "08:60"}`, "start"),
      (`{"first_day": "2027-02-29"}`, "first_day"),
      (`{"first_day": "2027-03-08", "last_day": "2027-03-05"}`, "last_day"),
      (`{"skip": [{"first": 5, "last": 4}]}`, "skip[0]"),
      (`{"skip": [{"first": -1, "last": 4}]}`, "skip[0].first"),
      (`{"skip": [{"first": 1, "last": 4294967296}]}`, "skip[0].last"),
      (`{"skip": null}`, "skip"),
    ] {
      reply = put_cut("tower", cut)
      expect reply.status() == 400 and reply.text_at("field") == field
      expect saved_cut() == saved
    }
  })
}

test "a cut may skip 1,000 ranges, and no more" {
  with_tower(() => {
    expect put_cut("tower", cut_with_ranges(1_000)).int_at("skip.size") == 1_000
    reply = put_cut("tower", cut_with_ranges(1_001))
    expect reply.status() == 400 and reply.text_at("field") == "skip"
  })
}

test "a cut's body may be 1 MiB, and no more" {
  with_tower(() => {
    save_cut(`{"reach": 5}`.pad_end(1_048_576))
    reply = put_cut("tower", `{"reach": 6}`.pad_end(1_048_577))
    expect reply.status() == 413 and reply.text_at("error") == "too_large"
    expect get("tower/cut").int_at("reach") == 5
  })
}

test "a listener hears of each different cut in its project, and of no other" {
  with_tower(() => {
    _ = create_project("bridge")
    events = anonymous().stream("/api/projects/tower/events")
    expect events.read_for(2s).size == 1

    for cut in [working_cut(), default_cut, `{"full_windows": true}`, default_cut] {
      save_cut(cut)
      expect events.next(100ms).header("event") == "changed"
    }

    save_cut(`{"reach": 3}`)
    expect put_cut("tower", `{"reach": 101}`).status() == 400
    expect put_cut("bridge", working_cut()).status() == 200
    expect events.read_for(5s).is_empty()
  })
}

test "of two cuts that are saved at once, one is kept whole" {
  with_tower(() => {
    cuts = [`{"reach": 1}`, `{"every": 5}`]
    replies = simulate(only: [], () => tasks.map_index(2, i => put_cut("tower", cuts[i])))
    kept = saved_cut()
    expect replies.all(reply => reply.status() == 200)
    expect replies.count(reply => reply.body == kept) == 1
  })
}

test "whatever fails, an acknowledged cut is kept, and any other is kept whole or not at all" {
  with_tower(() => {
    new = put_cut("tower", working_cut()).body
    earlier = put_cut("tower", `{"reach": 1}`).body
    reply = simulate(() => put_cut("tower", new))
    wait(10s)  // A save whose connection broke may still be on its way to the disk.
    kept = saved_cut()
    expect kept == new or (kept == earlier and reply.end is not :status(200))
  })
}
