// What the cut's form saves, refuses, keeps and follows. form_model.tests tries generated steps.
import test_tabs { BrowserTab, css, open_tab }
import server/scenarios { becomes_true, wait }
import ./helpers {
  save_cut, saved_cut, shoot, shoot_at, with_long_weekend, with_tower, working_cut,
}
import ./page_helpers { save_elsewhere, shows_soon, shows_video, ticked_days }

with scenarios, test_tabs

const cut_labels: List<Text> = [
  "UTC offset (minutes)",
  "First day",
  "Last day",
  "Start time",
  "End time",
  "Skip frames",
  "Every (minutes)",
  "Reach (frames)",
]

fn cut_fields(tab: BrowserTab) -> List<Text> { cut_labels.map(label => tab.value(label)) }

test "the form saves every field of the cut, and shows them again" {
  with_long_weekend(() => {
    tab = open_tab("/projects/tower")
    expect cut_fields(tab) == ["0", "", "", "00:00", "00:00", "", "0", "3"]

    typed: List<Text> = ["-30", "2027-03-05", "2027-03-09", "06:30", "17:05", "9, 2-3", "15", "7"]
    for i, label in cut_labels { tab.type(label, typed[i]) }
    for box in ["tue", "sat", "Full windows"] { tab.click(box) }
    tab.click("Save the cut")
    expect saved_cut()
      == `{"utc_offset":-30,"first_day":"2027-03-05","last_day":"2027-03-09",`
        + `"weekdays":["mon","wed","thu","fri","sun"],"start":"06:30","end":"17:05",`
        + `"skip":[{"first":9,"last":9},{"first":2,"last":3}],"every":15,"reach":7,`
        + `"full_windows":true}`
    expect shows_video(tab, "4 frames", "0.16")
    for _ in 0..2 {
      expect cut_fields(tab) == typed and ticked_days(tab) == "mon wed thu fri sun"
      expect tab.is_checked("Full windows")
      tab.reload()
    }

    for label in ["First day", "Last day", "Skip frames"] { tab.type(label, "") }
    tab.click("Save the cut")
    expect shows_video(tab, "7 frames", "0.28") and tab.is_visible("Saved.")
    tab.type("Reach (frames)", "8")
    expect not tab.is_visible("Saved.")
  })
}

test "a refusal is shown beside its field, and what was typed stays" {
  set_time_limit(120s)
  with_tower(() => {
    save_cut(`{"first_day": "2027-03-08", "weekdays": ["mon"]}`)
    before = saved_cut()
    tab = open_tab("/projects/tower")
    too_many = List.filled(1_001, "1").join(",")
    for (label, name, bad, message) in [
      ("Last day", "last_day", "2027-03-05", "can't be before the first day"),
      ("Reach (frames)", "reach", "101", "must be from 0 to 100 frames"),
      ("Every (minutes)", "every", "1441", "must be from 0 to 1,440 minutes"),
      ("UTC offset (minutes)", "utc_offset", "841", "must be from -720 to 840 minutes"),
      ("Skip frames", "skip", "5-4", "Write numbers or rising ranges, as in 7, 120-180."),
      ("Skip frames", "skip", too_many[..], "Use at most 1,000 ranges."),
    ] {
      tab.type(label, bad)
      tab.click("Save the cut")
      expect tab.texts(css("div:has([name={name}]) > .field-error")) == [message]
      expect tab.value(label) == bad and saved_cut() == before
      tab.reload()
    }

    tab.click("mon")
    tab.click("Save the cut")
    expect tab.texts(css("fieldset .field-error")) == ["must have at least one day"]
    expect saved_cut() == before
  })
}

test "a comma that could be inside a number is refused, and saves nothing" {
  with_tower(() => {
    before = saved_cut()
    tab = open_tab("/projects/tower")
    typed = each("1,001-1,050", "1,200-1,300", "12,345", "7,120-180")
    tab.type("Skip frames", typed)
    tab.click("Save the cut")
    expect tab.texts(css("div:has([name=skip]) > .field-error"))
      == ["Write 1050 without a comma, and put a space after each comma between frames."]
    expect tab.value("Skip frames") == typed and saved_cut() == before
  })
}

test "any other comma separates frames" {
  with_tower(() => {
    tab = open_tab("/projects/tower")
    for (typed, saved) in [
      ("12, 345", "12, 345"),
      ("1,2,30,1001-1050, 120", "1, 2, 30, 1001-1050, 120"),
      ("007, 0120-0180", "7, 120-180"),
    ] {
      tab.type("Skip frames", typed)
      tab.click("Save the cut")
      tab.reload()
      expect tab.value("Skip frames") == saved
    }
  })
}

test "the form follows a cut that's saved elsewhere, but nothing wipes what's being typed" {
  with_long_weekend(() => {
    save_cut(working_cut())
    tab = open_tab("/projects/tower")
    expect shows_video(tab, "6 frames", "0.24")
    tab.type("End time", "18:30")
    shoot_at(11, "2027-03-08T09:00:00")
    expect shows_video(tab, "7 frames", "0.28") and tab.value("End time") == "18:30"

    save_cut(`{"weekdays": ["sat"], "end": "20:00", "reach": 9, "skip": [{"first": 1, "last": 2}]}`)
    expect shows_video(tab, "1 frame", "0.04")
    expect cut_fields(tab) == ["0", "", "", "00:00", "18:30", "1-2", "0", "9"]
    expect ticked_days(tab) == "sat"

    // Once it's saved, the end time follows too.
    tab.click("Save the cut")
    expect saved_cut().contains(`"end":"18:30"`) and saved_cut().contains(`"reach":9`)
    save_cut(working_cut())
    expect shows_video(tab, "7 frames", "0.28") and tab.value("End time") == "17:00"
  })
}

test "ranges that I spelled another way follow the saved cut, so my save erases none" {
  with_tower(() => {
    tab = open_tab("/projects/tower")
    tab.type("Skip frames", "7, 120–180")
    ranges = `{"first":7,"last":7},{"first":120,"last":180}`
    save_elsewhere("\{\"skip\": [{ranges}]}")
    more_ranges = ranges + `,{"first":300,"last":310}`
    save_elsewhere("\{\"skip\": [{more_ranges}]}")
    expect tab.value("Skip frames") == "7, 120-180, 300-310"

    tab.type("Reach (frames)", "5")
    tab.click("Save the cut")
    expect saved_cut().contains("\"skip\":[{more_ranges}],\"every\":0,\"reach\":5,")
  })
}

test "the same ranges in another order are my own choice, which is kept and saved" {
  with_tower(() => {
    tab = open_tab("/projects/tower")
    save_elsewhere(`{"skip": [{"first": 7, "last": 7}, {"first": 9, "last": 9}]}`)
    tab.type("Skip frames", "9, 7")
    save_elsewhere(`{"skip": [{"first": 3, "last": 3}]}`)
    expect tab.value("Skip frames") == "9, 7"

    tab.click("Save the cut")
    expect saved_cut().contains(`"skip":[{"first":9,"last":9},{"first":7,"last":7}]`)
  })
}

test "a field that has the saved value follows its next change, and no other" {
  with_tower(() => {
    tab = open_tab("/projects/tower")
    for reach in ["9", "3"] { tab.type("Reach (frames)", reach) }
    save_elsewhere(`{"reach": 7}`)
    expect tab.value("Reach (frames)") == "7"

    tab.type("Reach (frames)", "09")
    save_elsewhere(`{"reach": 9}`)
    save_elsewhere(`{"reach": 4}`)
    expect tab.value("Reach (frames)") == "4"

    save_elsewhere(`{"skip": [{"first": 7, "last": 7}]}`)
    tab.type("Skip frames", "7, ")
    shoot(1, [0.0])
    save_elsewhere(`{"skip": [{"first": 7, "last": 7}], "reach": 8}`)
    expect tab.value("Skip frames") == "7, " and tab.value("Reach (frames)") == "8"
  })
}

test "the weekdays are kept or followed together, as a set of days" {
  with_tower(() => {
    tab = open_tab("/projects/tower")
    for day in ["sat", "sun"] { tab.click(day) }
    always(
      () => ticked_days(tab) == "mon tue wed thu fri",
      () => {
        save_elsewhere(`{"weekdays": ["mon", "sat", "sun"]}`)
        save_elsewhere(`{"weekdays": ["sat", "sun"], "reach": 9}`)
      },
    )

    expect tab.value("Reach (frames)") == "9"
    tab.click("Save the cut")
    expect saved_cut().contains(`"weekdays":["mon","tue","wed","thu","fri"]`)
    expect saved_cut().contains(`"reach":9`)

    tab.click("fri")
    save_elsewhere(`{"weekdays": ["thu", "wed", "tue", "mon", "mon"]}`)
    save_elsewhere(`{"weekdays": ["sun"]}`)
    expect ticked_days(tab) == "sun"

    // The days are saved in the week's order, whichever was ticked first.
    tab.click("mon")
    tab.click("Save the cut")
    expect saved_cut().contains(`"weekdays":["mon","sun"]`)
  })
}

test "a date or a time follows the saved cut while I'm in it, and keeps the focus" {
  with_tower(() => {
    (label, name, mine, theirs) = each(
      ("First day", "first_day", "2027-03-01", "2027-03-02"),
      ("Last day", "last_day", "2027-03-01", "2027-03-02"),
      ("Start time", "start", "08:00", "09:00"),
      ("End time", "end", "08:00", "09:00"),
    )

    tab = open_tab("/projects/tower")
    tab.type(label, mine)
    for value in [mine, theirs] { save_elsewhere("\{\"{name}\": \"{value}\"}") }
    expect tab.value(label) == theirs and tab.is_focused(label)
    tab.press("enter")
    expect tab.is_visible("Saved.") and saved_cut().contains("\"{name}\":\"{theirs}\"")
  })
}

test "a date that I'm in follows to no bound, and back" {
  with_tower(() => {
    dated = `{"first_day": "2027-03-01"}`
    save_cut(dated)
    tab = open_tab("/projects/tower")
    tab.focus("First day")
    for (cut, shown) in [(`{}`, ""), (dated, "2027-03-01")] {
      save_elsewhere(cut)
      expect tab.value("First day") == shown and tab.is_focused("First day")
    }
  })
}

test "a date that the browser can't show isn't erased by saving another field" {
  with_tower(() => {
    save_cut(`{"first_day": "0000-01-01"}`)
    tab = open_tab("/projects/tower")
    tab.type("Reach (frames)", "5")
    tab.click("Save the cut")
    expect saved_cut().contains(`"first_day":"0000-01-01"`) and saved_cut().contains(`"reach":5`)
  })
}

test "the box for full windows stays ticked until it's saved, and then follows the cut again" {
  with_tower(() => {
    shoot(1, [4.0, 9.0, 7.0, 10.0, 6.0, 8.0, 12.0])
    tab = open_tab("/projects/tower")
    expect not tab.is_checked("Full windows")
    tab.click("Full windows")
    shoot(8, [5.0])
    expect shows_video(tab, "8 frames", "0.32") and tab.is_checked("Full windows")
    expect saved_cut().contains(`"full_windows":false`)

    tab.click("Save the cut")
    expect saved_cut().contains(`"full_windows":true`)
    wait(5s)
    expect tab.is_checked("Full windows")
    save_cut(`{}`)
    expect becomes_true(3s, () => not tab.is_checked("Full windows"))
  })
}

test "the box for full windows follows a cut that's saved elsewhere, until it's cleared by hand" {
  with_tower(() => {
    tab = open_tab("/projects/tower")
    tab.type("Reach (frames)", "9")
    save_cut(`{"full_windows": true}`)
    expect becomes_true(3s, () => tab.is_checked("Full windows"))
    tab.click("Save the cut")
    expect saved_cut().contains(`"reach":9,"full_windows":true`) and tab.is_visible("Saved.")

    tab.click("Full windows")
    expect not tab.is_visible("Saved.")
    save_cut(`{"every": 5, "full_windows": true}`)
    expect becomes_true(3s, () => tab.value("Every (minutes)") == "5")
    expect not tab.is_checked("Full windows")

    // As with any field, it follows again once the saved cut has the same value, whoever saved it.
    if each(true, false) { tab.click("Save the cut") } else { save_cut(`{"every": 5}`) }
    wait(3s)
    expect saved_cut().contains(`"every":5,"reach":3,"full_windows":false`)
    save_cut(`{"full_windows": true}`)
    expect becomes_true(3s, () => tab.is_checked("Full windows"))
  })
}

test "what's typed outlasts the first frame, an outage and a time in the background" {
  with_tower(() => {
    tab = open_tab("/projects/tower")
    tab.type("Skip frames", "4-")
    tab.click("sun")
    shoot(1, [0.0])
    expect shows_video(tab, "1 frame", "0.04")

    tab.set_network(:offline)
    tab.hide()
    save_cut(`{"reach": 9}`)
    tab.show()
    wait(5s)
    tab.set_network(:ok)
    expect becomes_true(20s, () => tab.value("Reach (frames)") == "9")
    expect tab.value("Skip frames") == "4-" and not tab.is_checked("sun")
  })
}

test "a read from before a save doesn't put the old cut back in the form" {
  with_tower(() => {
    tab = open_tab("/projects/tower")
    wait(5s)
    tab.set_network(:late_reply(3s), only: "GET /api/projects/tower/cut")
    shoot(1, [0.0])
    wait(1s)
    tab.type("Reach (frames)", "9")
    tab.click("Save the cut")
    always(() => tab.value("Reach (frames)") == "9", () => wait(10s))
  })
}

test "a save that's lost says so, and can be made again" {
  with_tower(() => {
    tab = open_tab("/projects/tower")
    tab.set_network(each(:lost_request(1), :lost_reply(1)))
    tab.type("Reach (frames)", "9")
    tab.click("Save the cut")
    expect shows_soon(tab, "This may or may not have been saved. Please check.")
    tab.click("Save the cut")
    expect saved_cut().contains(`"reach":9`) and tab.count(css(".form-error")) == 0
  })
}

test "the form saves a cut at every limit just as it was" {
  with_tower(() => {
    skip = List.filled_by(1_000, i => "\{\"first\": {i}, \"last\": {0xffff_ffff - i}}").join(",")
    limits = `"utc_offset": -720, "last_day": "9999-12-31", "end": "23:59", "every": 1440`
    save_cut("\{{limits}, \"reach\": 100, \"skip\": [{skip}]}")
    before = saved_cut()
    tab = open_tab("/projects/tower")
    tab.click("Save the cut")
    expect tab.is_visible("Saved.") and saved_cut() == before
  })
}
