// These run the real page, in a simulated browser, against the real server.
import test_server
import test_tabs { BrowserTab, css, open_blank_tab, open_tab }
import server/scenarios { anonymous, becomes_true, kill, start, wait }
import ../share/cut { Weekday }
import ./helpers {
  create_project, frame, put_cut, save_cut, send_frame, shoot, shoot_at, with_long_weekend,
  with_server, with_tower, working_cut,
}

with scenarios, test_tabs

test "the first screen lists the projects, and adds one if its name is good and free" {
  with_tower(() => {
    _ = send_frame("tower", frame(1))
    tab = open_tab("/")
    for (name, message) in [
      ("Big Bridge", "Use 1 to 64 lower-case letters, digits and hyphens."),
      ("tower", "There's already a project with that name."),
    ] {
      tab.type("New project", name)
      tab.click("Add")
      expect tab.is_visible(message)
    }

    tab.type("New project", "bridge")
    tab.click("Add")
    expect tab.texts(css(".projects a")) == ["bridge", "tower"]
    expect tab.texts(css(".projects span")) == ["0 frames", "1 frame"]
  })
}

test "an empty server says what to do, and an unknown address says so" {
  with_server(() => {
    expect open_tab("/").is_visible("There are no projects yet. Add one for each camera.")
    expect open_tab("/nowhere").is_visible("There's no such page")
  })
}

test "the counts of frames are read again only when the tab comes back" {
  with_tower(() => {
    tab = open_tab("/")
    shoot(1, [0.0, 0.0])
    wait(10s)
    expect tab.texts(css(".projects span")) == ["0 frames"]

    tab.hide()
    tab.show()
    expect shows_soon(tab, "2 frames")
  })
}

fn column(tab: BrowserTab, number: Int) -> List<Text> {
  tab.texts(css("tbody tr > :nth-child({number})"))
}

fn shows_soon(tab: BrowserTab, text: Str) -> Bool { becomes_true(3s, () => tab.is_visible(text)) }

test "the gaps and the table follow the frames as they arrive" {
  with_tower(() => {
    tab = open_tab("/")
    tab.click("tower")
    expect tab.is_visible("/api/projects/tower/frames")

    shoot(1, [1.0, 2.5, 1.0])
    shoot(6, [-4.0])
    expect shows_soon(tab, "4 frames received (1–6), 2 missing")
    expect tab.texts(css(".gaps li")) == ["4–5 2 missing"]
    expect column(tab, 1) == ["6", "3", "2", "1"]
    expect column(tab, 2)[0] == "2027-01-15 08:06:00"
    expect column(tab, 3) == ["-4.000", "1.000", "2.500", "1.000"]
    expect column(tab, 4) == ["-4.000", "1.000", "1.000", "1.000"]
    expect column(tab, 5) == ["6", "1–3", "1–3", "1–3"]
    expect column(tab, 6) == ["none", "none", "-1.500", "none"]
    expect tab.texts(css(".starts-run th")) == ["6", "1"]

    shoot(4, [1.0, 1.0])
    expect shows_soon(tab, "There are no gaps.")
    expect column(tab, 6) == ["+5.000", "none", "none", "none", "-1.500", "none"]
  })
}

test "the page catches up after a restart, an outage and a time in the background" {
  with_tower(() => {
    tab = open_tab("/projects/tower")
    wait(5s)
    kill()
    expect shows_soon(tab, "Reconnecting. This may be out of date.")
    start([])
    shoot(1, [0.0])
    expect shows_soon(tab, "1 frame received (1), 0 missing")

    tab.set_network(:offline)
    shoot(2, [0.0])
    wait(20s)
    tab.set_network(:ok)
    expect becomes_true(20s, () => tab.is_visible("2 frames received (1–2), 0 missing"))

    tab.hide()
    shoot(3, [0.0])
    wait(5s)
    tab.show()
    expect shows_soon(tab, "3 frames received (1–3), 0 missing")
    expect tab.count(css(".problem")) == 0
  })
}

test "a frame that arrives while the page is reading isn't missed" {
  with_tower(() => {
    tab = open_tab("/projects/tower")
    wait(5s)
    tab.set_network(:late_reply(3s), only: "GET /api/projects/tower/gaps")
    shoot(1, [0.0])
    wait(1s)
    shoot(2, [0.0])
    expect becomes_true(10s, () => tab.is_visible("2 frames received (1–2), 0 missing"))
  })
}

test "a read that fails is tried again, though no more frames arrive" {
  with_tower(() => {
    tab = open_tab("/projects/tower")
    wait(5s)
    tab.set_network(:lost_request(3), only: "GET /api/projects/tower/{each("gaps", "deflicker")}")
    shoot(1, [0.0])
    expect becomes_true(2s, () => tab.count(css(".problem")) == 1)
    expect becomes_true(10s, () => tab.is_visible("1 frame received (1), 0 missing"))
    expect column(tab, 1) == ["1"] and tab.count(css(".problem")) == 0
  })
}

test "a page that can't read the gaps says so, keeps trying, and shows the cut and the table" {
  with_tower(() => {
    for sequence in [1, 2, 5] { shoot(sequence, [0.0]) }
    tab = open_blank_tab()
    tab.set_network(:lost_request(test_server.every_time), only: "GET /api/projects/tower/gaps")
    tab.visit("/projects/tower")
    wait(30s)
    expect tab.count(css(".problem")) == 1 and tab.is_visible("Save the cut")
    expect shows_video(tab, "3 frames", "0.12") and column(tab, 1) == ["5", "2", "1"]
    expect not tab.is_visible("There are no gaps.")

    tab.set_network(:ok)
    expect becomes_true(3s, () => tab.texts(css(".gaps li")) == ["3–4 2 missing"])
    expect tab.count(css(".problem")) == 0
  })
}

test "whatever befalls the gaps, the rest of the page keeps up, and old gaps don't contradict it" {
  with_tower(() => {
    if each(false, true) { shoot(1, [0.0]) }
    tab = open_blank_tab()
    is_open_first = each(false, true)
    if is_open_first {
      tab.visit("/projects/tower")
      wait(5s)
    }

    always_lost = test_server.every_time
    trouble: test_server.NetworkMode =
      each(:lost_request(always_lost), :lost_reply(always_lost), :late_request(1m), :late_reply(1m))
    tab.set_network(trouble, only: "GET /api/projects/tower/gaps")
    if not is_open_first { tab.visit("/projects/tower") }
    for sequence in [3, 5] {
      shoot(sequence, [0.0])
      save_elsewhere("\{\"reach\": {sequence}}")
      expect column(tab, 1).first() == "{sequence}" and tab.value("Reach (frames)") == "{sequence}"
      expect tab.texts(css(".listed"))[0].starts_with("{column(tab, 1).size} frame")
    }

    if trouble is :lost_request(_) | :lost_reply(_) {
      expect tab.count(css(".problem")) == 1
      for old_news in ["There are no gaps.", "No frames yet.", "0 missing"] {
        expect not tab.has_text(css("main"), old_news)
      }

      tab.set_network(:ok)
    } else {
      wait(5s)  // Just one request is late, and the page gives up on it after 10 seconds.
    }

    expect becomes_true(3s, () => tab.texts(css(".gaps li")).last() == "4 1 missing")
    always(
      () => tab.texts(css(".gaps li")).last() == "4 1 missing" and tab.count(css(".problem")) == 0,
      () => wait(1m),
    )
  })
}

test "a page that can't read the table stays as it was, under a warning" {
  with_tower(() => {
    for sequence in [1, 2, 5] { shoot(sequence, [0.0]) }
    tab = open_tab("/projects/tower")
    wait(5s)
    always_lost = test_server.every_time
    tab.set_network(:lost_request(always_lost), only: "GET /api/projects/tower/deflicker")
    shoot(9, [0.0])
    save_elsewhere(`{"reach": 7}`)
    wait(10s)
    expect tab.count(css(".problem")) == 1
    expect column(tab, 1) == ["5", "2", "1"] and tab.texts(css(".gaps a")) == ["3–4"]
    expect shows_video(tab, "3 frames", "0.12") and tab.value("Reach (frames)") == "3"

    tab.set_network(:ok)
    wait(3s)
    expect tab.count(css(".problem")) == 0
    expect column(tab, 1) == ["9", "5", "2", "1"] and tab.texts(css(".gaps a")) == ["3–4", "6–8"]
    expect shows_video(tab, "4 frames", "0.16") and tab.value("Reach (frames)") == "7"
  })
}

// How many times the page has been sent the gaps.
fn read_count(tab: BrowserTab) -> Int { tab.received_text().count(`"missing_count"`) }

test "the page reads at most once a second in a burst, and not at all while nothing changes" {
  with_tower(() => {
    tab = open_tab("/projects/tower")
    wait(5s)
    (count_before, began) = (read_count(tab), Clock.monotonic())
    for sequence in 1..=40 {
      shoot(sequence, [0.0])
      wait(100ms)
    }

    expect shows_soon(tab, "40 frames received (1–40), 0 missing")
    expect 3 <= read_count(tab) - count_before <= (Clock.monotonic() - began).seconds() + 1

    wait(2s)
    settled_count = read_count(tab)
    wait(1m)
    expect read_count(tab) == settled_count
  })
}

test "a hidden tab rests, even if its last read failed" {
  with_tower(() => {
    tab = open_tab("/projects/tower")
    wait(5s)
    if each(false, true) {
      tab.set_network(:lost_request(1), only: "GET /api/projects/tower/gaps")
    }

    shoot(1, [0.0])
    wait(300ms)
    tab.hide()

    count_when_hidden = read_count(tab)
    shoot(2, [0.0])
    wait(1m)
    expect read_count(tab) == count_when_hidden

    tab.show()
    expect shows_soon(tab, "2 frames received (1–2), 0 missing")
  })
}

test "a long table and a long list of gaps are shown a part at a time" {
  with_tower(() => {
    for sequence in 0..=204 by 2 { shoot(sequence, [0.0]) }
    tab = open_tab("/projects/tower")
    expect column(tab, 1).size == 50 and column(tab, 1).last() == "106"
    tab.click("Older frames")
    expect column(tab, 1).first() == "104"
    tab.click("Older frames")
    expect column(tab, 1) == ["4", "2", "0"] and not tab.is_visible("Older frames")
    tab.click("Newest frames")
    expect column(tab, 1).first() == "204"

    expect tab.texts(css(".gaps a")).first() == "5"
    tab.click("Show earlier gaps (2 more)")
    expect tab.count(css(".gaps a")) == 102
    tab.click("1")
    expect column(tab, 1) == ["10", "8", "6", "4", "2", "0"]
  })
}

test "an older part of the table stays put as the rest catches up, and so does what's typed" {
  with_tower(() => {
    shoot(1, List.filled(60, 0.0))
    tab = open_tab("/projects/tower")
    tab.type("Skip frames", "4-")
    tab.click("Older frames")
    save_cut(`{"reach": 9}`)
    shoot(61, [0.0])
    wait(3s)
    expect column(tab, 1) == List.filled_by(10, i => "{10 - i}")
    expect tab.is_visible("61 frames received (1–61), 0 missing")
    expect tab.value("Reach (frames)") == "9" and tab.value("Skip frames") == "4-"
  })
}

test "a project that doesn't exist says so" {
  with_server(() => {
    expect open_tab("/projects/nowhere").is_visible("There's no such project.")
  })
}

test "a project whose reply was lost is listed, so that its maker can check" {
  with_server(() => {
    tab = open_tab("/")
    tab.set_network(:lost_reply(1))
    tab.type("New project", "bridge")
    tab.click("Add")
    expect shows_soon(tab, "This may or may not have been saved. Please check.")
    expect tab.texts(css(".projects a")) == ["bridge"]
  })
}

fn lose_next(tab: BrowserTab, method: Str) {
  tab.set_network(each(:lost_request(1), :lost_reply(1)), only: "{method} /api/projects")
}

test "whichever request is lost, the first screen ends up with the projects that there are" {
  with_server(() => {
    tab = open_tab("/nowhere")
    method = each("GET", "POST")
    is_lost_on_arrival = each(true, false)
    if is_lost_on_arrival { lose_next(tab, method) }
    tab.click("All projects")
    wait(5s)
    expect tab.is_visible("There are no projects yet. Add one for each camera.")

    // Someone else may get to the name first.
    is_taken = each(false, true)
    if is_taken { expect create_project("bridge").status() == 201 }
    if not is_lost_on_arrival { lose_next(tab, method) }
    tab.type("New project", "bridge")
    tab.click("Add")
    wait(5s)

    exists = anonymous().get("/api/projects").int_at("projects.size") == 1
    expect tab.count(css(".projects a")) == Int(exists) and tab.count(css(".problem")) == 0

    // An Add that's known to have worked isn't offered again.
    expect (tab.value("New project") == "") == (method == "GET" and not is_taken)
  })
}

fn shows_video(tab: BrowserTab, frames: Str, seconds: Str) -> Bool {
  shows_soon(tab, "{frames} listed: {seconds} seconds at 25 frames a second")
}

test "the listed count and the video's length follow frames and cuts, beside a link to the CSV" {
  with_long_weekend(() => {
    tab = open_tab("/projects/tower")
    expect shows_video(tab, "9 frames", "0.36")
    expect tab.attribute("Download the list as CSV", "href") == "/api/projects/tower/render.csv"

    save_cut(working_cut())
    expect shows_video(tab, "6 frames", "0.24")
    shoot_at(11, "2027-03-08T09:00:00")
    expect shows_video(tab, "7 frames", "0.28")
    save_cut(`{"weekdays": ["sat"]}`)
    expect shows_video(tab, "1 frame", "0.04")
    expect tab.is_visible("10 frames received (1–11), 1 missing") and column(tab, 1).size == 10
  })
}

test "a count that can't be read is tried again, and doesn't hold up the gaps or the table" {
  with_tower(() => {
    tab = open_tab("/projects/tower")
    wait(5s)
    tab.set_network(:lost_request(2), only: "GET /api/projects/tower/render")
    shoot(1, [0.0])
    expect becomes_true(2s, () => tab.count(css(".problem")) == 1)
    expect column(tab, 1) == ["1"]
    expect shows_video(tab, "1 frame", "0.04") and tab.count(css(".problem")) == 0
  })
}

pub fn saved_cut() -> Text { anonymous().get("/api/projects/tower/cut").body }

const cut_labels: List<Text> = [
  "UTC offset (minutes)",
  "First day",
  "Last day",
  "Start time",
  "End time",
  "Skip frames",
  "Every (minutes)",
  "Reach (frames)",
]

fn cut_fields(tab: BrowserTab) -> List<Text> { cut_labels.map(label => tab.value(label)) }

pub fn ticked_days(tab: BrowserTab) -> Text {
  Weekday.all.map(day => "{day.name}").filter(day => tab.is_checked(day)).join(" ")
}

test "the form saves every field of the cut, and shows them again" {
  with_long_weekend(() => {
    tab = open_tab("/projects/tower")
    expect cut_fields(tab) == ["0", "", "", "00:00", "00:00", "", "0", "3"]

    typed: List<Text> = ["-30", "2027-03-05", "2027-03-09", "06:30", "17:05", "9, 2-3", "15", "7"]
    for i, label in cut_labels { tab.type(label, typed[i]) }
    for box in ["tue", "sat", "Full windows"] { tab.click(box) }
    tab.click("Save the cut")
    expect saved_cut()
      == `{"utc_offset":-30,"first_day":"2027-03-05","last_day":"2027-03-09",`
        + `"weekdays":["mon","wed","thu","fri","sun"],"start":"06:30","end":"17:05",`
        + `"skip":[{"first":9,"last":9},{"first":2,"last":3}],"every":15,"reach":7,`
        + `"full_windows":true}`
    expect shows_video(tab, "4 frames", "0.16")
    for _ in 0..2 {
      expect cut_fields(tab) == typed and ticked_days(tab) == "mon wed thu fri sun"
      expect tab.is_checked("Full windows")
      tab.reload()
    }

    for label in ["First day", "Last day", "Skip frames"] { tab.type(label, "") }
    tab.click("Save the cut")
    expect shows_video(tab, "7 frames", "0.28") and tab.is_visible("Saved.")
    tab.type("Reach (frames)", "8")
    expect not tab.is_visible("Saved.")
  })
}

test "a refusal is shown beside its field, and what was typed stays" {
  with_tower(() => {
    save_cut(`{"first_day": "2027-03-08", "weekdays": ["mon"]}`)
    before = saved_cut()
    tab = open_tab("/projects/tower")
    too_many = List.filled(1_001, "1").join(",")
    for (label, name, bad, message) in [
      ("Last day", "last_day", "2027-03-05", "can't be before the first day"),
      ("Reach (frames)", "reach", "101", "must be from 0 to 100 frames"),
      ("Every (minutes)", "every", "1441", "must be from 0 to 1,440 minutes"),
      ("UTC offset (minutes)", "utc_offset", "841", "must be from -720 to 840 minutes"),
      ("Skip frames", "skip", "5-4", "Write numbers or rising ranges, as in 7, 120-180."),
      ("Skip frames", "skip", too_many[..], "Use at most 1,000 ranges."),
    ] {
      tab.type(label, bad)
      tab.click("Save the cut")
      expect tab.texts(css("div:has([name={name}]) > .field-error")) == [message]
      expect tab.value(label) == bad and saved_cut() == before
      tab.reload()
    }

    tab.click("mon")
    tab.click("Save the cut")
    expect tab.texts(css("fieldset .field-error")) == ["must have at least one day"]
    expect saved_cut() == before
  })
}

test "a comma that could be inside a number is refused, and saves nothing" {
  with_tower(() => {
    before = saved_cut()
    tab = open_tab("/projects/tower")
    typed = each("1,001-1,050", "1,200-1,300", "12,345", "7,120-180")
    tab.type("Skip frames", typed)
    tab.click("Save the cut")
    expect tab.texts(css("div:has([name=skip]) > .field-error"))
      == ["Write 1050 without a comma, and put a space after each comma between frames."]
    expect tab.value("Skip frames") == typed and saved_cut() == before
  })
}

test "any other comma separates frames" {
  with_tower(() => {
    tab = open_tab("/projects/tower")
    for (typed, saved) in [
      ("12, 345", "12, 345"),
      ("1,2,30,1001-1050, 120", "1, 2, 30, 1001-1050, 120"),
      ("007, 0120-0180", "7, 120-180"),
    ] {
      tab.type("Skip frames", typed)
      tab.click("Save the cut")
      tab.reload()
      expect tab.value("Skip frames") == saved
    }
  })
}

test "the form follows a cut that's saved elsewhere, but nothing wipes what's being typed" {
  with_long_weekend(() => {
    save_cut(working_cut())
    tab = open_tab("/projects/tower")
    expect shows_video(tab, "6 frames", "0.24")
    tab.type("End time", "18:30")
    shoot_at(11, "2027-03-08T09:00:00")
    expect shows_video(tab, "7 frames", "0.28") and tab.value("End time") == "18:30"

    save_cut(`{"weekdays": ["sat"], "end": "20:00", "reach": 9, "skip": [{"first": 1, "last": 2}]}`)
    expect shows_video(tab, "1 frame", "0.04")
    expect cut_fields(tab) == ["0", "", "", "00:00", "18:30", "1-2", "0", "9"]
    expect ticked_days(tab) == "sat"

    // Once it's saved, the end time follows too.
    tab.click("Save the cut")
    expect saved_cut().contains(`"end":"18:30"`) and saved_cut().contains(`"reach":9`)
    save_cut(working_cut())
    expect shows_video(tab, "7 frames", "0.28") and tab.value("End time") == "17:00"
  })
}

// Saves a cut as someone else would, and gives the open page time to catch up.
pub fn save_elsewhere(cut: Str) {
  save_cut(cut)
  wait(3s)
}

test "ranges that I spelled another way follow the saved cut, so my save erases none" {
  with_tower(() => {
    tab = open_tab("/projects/tower")
    tab.type("Skip frames", "7, 120–180")
    ranges = `{"first":7,"last":7},{"first":120,"last":180}`
    save_elsewhere("\{\"skip\": [{ranges}]}")
    more_ranges = ranges + `,{"first":300,"last":310}`
    save_elsewhere("\{\"skip\": [{more_ranges}]}")
    expect tab.value("Skip frames") == "7, 120-180, 300-310"

    tab.type("Reach (frames)", "5")
    tab.click("Save the cut")
    expect saved_cut().contains("\"skip\":[{more_ranges}],\"every\":0,\"reach\":5,")
  })
}

test "the same ranges in another order are my own choice, which is kept and saved" {
  with_tower(() => {
    tab = open_tab("/projects/tower")
    save_elsewhere(`{"skip": [{"first": 7, "last": 7}, {"first": 9, "last": 9}]}`)
    tab.type("Skip frames", "9, 7")
    save_elsewhere(`{"skip": [{"first": 3, "last": 3}]}`)
    expect tab.value("Skip frames") == "9, 7"

    tab.click("Save the cut")
    expect saved_cut().contains(`"skip":[{"first":9,"last":9},{"first":7,"last":7}]`)
  })
}

test "a field that has the saved value follows its next change, and no other" {
  with_tower(() => {
    tab = open_tab("/projects/tower")
    for reach in ["9", "3"] { tab.type("Reach (frames)", reach) }
    save_elsewhere(`{"reach": 7}`)
    expect tab.value("Reach (frames)") == "7"

    tab.type("Reach (frames)", "09")
    save_elsewhere(`{"reach": 9}`)
    save_elsewhere(`{"reach": 4}`)
    expect tab.value("Reach (frames)") == "4"

    save_elsewhere(`{"skip": [{"first": 7, "last": 7}]}`)
    tab.type("Skip frames", "7, ")
    shoot(1, [0.0])
    save_elsewhere(`{"skip": [{"first": 7, "last": 7}], "reach": 8}`)
    expect tab.value("Skip frames") == "7, " and tab.value("Reach (frames)") == "8"
  })
}

test "the weekdays are kept or followed together, as a set of days" {
  with_tower(() => {
    tab = open_tab("/projects/tower")
    for day in ["sat", "sun"] { tab.click(day) }
    always(
      () => ticked_days(tab) == "mon tue wed thu fri",
      () => {
        save_elsewhere(`{"weekdays": ["mon", "sat", "sun"]}`)
        save_elsewhere(`{"weekdays": ["sat", "sun"], "reach": 9}`)
      },
    )

    expect tab.value("Reach (frames)") == "9"
    tab.click("Save the cut")
    expect saved_cut().contains(`"weekdays":["mon","tue","wed","thu","fri"]`)
    expect saved_cut().contains(`"reach":9`)

    tab.click("fri")
    save_elsewhere(`{"weekdays": ["thu", "wed", "tue", "mon", "mon"]}`)
    save_elsewhere(`{"weekdays": ["sun"]}`)
    expect ticked_days(tab) == "sun"

    // The days are saved in the week's order, whichever was ticked first.
    tab.click("mon")
    tab.click("Save the cut")
    expect saved_cut().contains(`"weekdays":["mon","sun"]`)
  })
}

test "a date or a time follows the saved cut while I'm in it, and keeps the focus" {
  with_tower(() => {
    (label, name, mine, theirs) = each(
      ("First day", "first_day", "2027-03-01", "2027-03-02"),
      ("Last day", "last_day", "2027-03-01", "2027-03-02"),
      ("Start time", "start", "08:00", "09:00"),
      ("End time", "end", "08:00", "09:00"),
    )

    tab = open_tab("/projects/tower")
    tab.type(label, mine)
    for value in [mine, theirs] { save_elsewhere("\{\"{name}\": \"{value}\"}") }
    expect tab.value(label) == theirs and tab.is_focused(label)
    tab.press("enter")
    expect tab.is_visible("Saved.") and saved_cut().contains("\"{name}\":\"{theirs}\"")
  })
}

test "a date that the browser can't show isn't erased by saving another field" {
  with_tower(() => {
    save_cut(`{"first_day": "0000-01-01"}`)
    tab = open_tab("/projects/tower")
    tab.type("Reach (frames)", "5")
    tab.click("Save the cut")
    expect saved_cut().contains(`"first_day":"0000-01-01"`) and saved_cut().contains(`"reach":5`)
  })
}

test "the box for full windows stays ticked until it's saved, and then follows the cut again" {
  with_tower(() => {
    shoot(1, [4.0, 9.0, 7.0, 10.0, 6.0, 8.0, 12.0])
    tab = open_tab("/projects/tower")
    expect not tab.is_checked("Full windows")
    tab.click("Full windows")
    shoot(8, [5.0])
    expect shows_video(tab, "8 frames", "0.32") and tab.is_checked("Full windows")
    expect saved_cut().contains(`"full_windows":false`)

    tab.click("Save the cut")
    saved = saved_cut()
    expect saved.contains(`"full_windows":true`)
    for bad in [`"yes"`, "1", "null"] {
      reply = put_cut("tower", "\{\"full_windows\": {bad}}")
      expect reply.status() == 400 and reply.text_at("field") == "full_windows"
      expect saved_cut() == saved
    }

    wait(5s)
    expect tab.is_checked("Full windows")
    save_cut(`{}`)
    expect becomes_true(3s, () => not tab.is_checked("Full windows"))
  })
}

test "the box for full windows follows a cut that's saved elsewhere, until it's cleared by hand" {
  with_tower(() => {
    tab = open_tab("/projects/tower")
    tab.type("Reach (frames)", "9")
    save_cut(`{"full_windows": true}`)
    expect becomes_true(3s, () => tab.is_checked("Full windows"))
    tab.click("Save the cut")
    expect saved_cut().contains(`"reach":9,"full_windows":true`) and tab.is_visible("Saved.")

    tab.click("Full windows")
    expect not tab.is_visible("Saved.")
    save_cut(`{"every": 5, "full_windows": true}`)
    expect becomes_true(3s, () => tab.value("Every (minutes)") == "5")
    expect not tab.is_checked("Full windows")

    // As with any field, it follows again once the saved cut has the same value, whoever saved it.
    if each(true, false) { tab.click("Save the cut") } else { save_cut(`{"every": 5}`) }
    wait(3s)
    expect saved_cut().contains(`"every":5,"reach":3,"full_windows":false`)
    save_cut(`{"full_windows": true}`)
    expect becomes_true(3s, () => tab.is_checked("Full windows"))
  })
}

test "what's typed outlasts the first frame, an outage and a time in the background" {
  with_tower(() => {
    tab = open_tab("/projects/tower")
    tab.type("Skip frames", "4-")
    tab.click("sun")
    shoot(1, [0.0])
    expect shows_video(tab, "1 frame", "0.04")

    tab.set_network(:offline)
    tab.hide()
    save_cut(`{"reach": 9}`)
    tab.show()
    wait(5s)
    tab.set_network(:ok)
    expect becomes_true(20s, () => tab.value("Reach (frames)") == "9")
    expect tab.value("Skip frames") == "4-" and not tab.is_checked("sun")
  })
}

test "a read from before a save doesn't put the old cut back in the form" {
  with_tower(() => {
    tab = open_tab("/projects/tower")
    wait(5s)
    tab.set_network(:late_reply(3s), only: "GET /api/projects/tower/cut")
    shoot(1, [0.0])
    wait(1s)
    tab.type("Reach (frames)", "9")
    tab.click("Save the cut")
    always(() => tab.value("Reach (frames)") == "9", () => wait(10s))
  })
}

test "a save that's lost says so, and can be made again" {
  with_tower(() => {
    tab = open_tab("/projects/tower")
    tab.set_network(each(:lost_request(1), :lost_reply(1)))
    tab.type("Reach (frames)", "9")
    tab.click("Save the cut")
    expect shows_soon(tab, "This may or may not have been saved. Please check.")
    tab.click("Save the cut")
    expect saved_cut().contains(`"reach":9`) and tab.count(css(".form-error")) == 0
  })
}

test "the form saves a cut at every limit just as it was" {
  with_tower(() => {
    skip = List.filled_by(1_000, i => "\{\"first\": {i}, \"last\": {0xffff_ffff - i}}").join(",")
    limits = `"utc_offset": -720, "last_day": "9999-12-31", "end": "23:59", "every": 1440`
    save_cut("\{{limits}, \"reach\": 100, \"skip\": [{skip}]}")
    before = saved_cut()
    tab = open_tab("/projects/tower")
    tab.click("Save the cut")
    expect tab.is_visible("Saved.") and saved_cut() == before
  })
}
