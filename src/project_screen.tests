// What a project's screen shows, and how it keeps up. The cut's form is in cut_form.tests.
import test_server
import test_tabs { BrowserTab, css, open_blank_tab, open_tab }
import server/scenarios { becomes_true, kill, start, wait }
import ./helpers {
  save_cut, shoot, shoot_at, with_long_weekend, with_server, with_tower, working_cut,
}
import ./page_helpers { save_elsewhere, shows_soon, shows_video }

with scenarios, test_tabs

fn column(tab: BrowserTab, number: Int) -> List<Text> {
  tab.texts(css("tbody tr > :nth-child({number})"))
}

test "the gaps and the table follow the frames as they arrive" {
  with_tower(() => {
    tab = open_tab("/")
    tab.click("tower")
    expect tab.is_visible("/api/projects/tower/frames")

    shoot(1, [1.0, 2.5, 1.0])
    shoot(6, [-4.0])
    expect shows_soon(tab, "4 frames received (1–6), 2 missing")
    expect tab.texts(css(".gaps li")) == ["4–5 2 missing"]
    expect column(tab, 1) == ["6", "3", "2", "1"]
    expect column(tab, 2)[0] == "2027-01-15 08:06:00"
    expect column(tab, 3) == ["-4.000", "1.000", "2.500", "1.000"]
    expect column(tab, 4) == ["-4.000", "1.000", "1.000", "1.000"]
    expect column(tab, 5) == ["6", "1–3", "1–3", "1–3"]
    expect column(tab, 6) == ["none", "none", "-1.500", "none"]
    expect tab.texts(css(".starts-run th")) == ["6", "1"]

    shoot(4, [1.0, 1.0])
    expect shows_soon(tab, "There are no gaps.")
    expect column(tab, 6) == ["+5.000", "none", "none", "none", "-1.500", "none"]
  })
}

test "the page catches up after a restart, an outage and a time in the background" {
  with_tower(() => {
    tab = open_tab("/projects/tower")
    wait(5s)
    kill()
    expect shows_soon(tab, "Reconnecting. This may be out of date.")
    start([])
    shoot(1, [0.0])
    expect shows_soon(tab, "1 frame received (1), 0 missing")

    tab.set_network(:offline)
    shoot(2, [0.0])
    wait(20s)
    tab.set_network(:ok)
    expect becomes_true(20s, () => tab.is_visible("2 frames received (1–2), 0 missing"))

    tab.hide()
    shoot(3, [0.0])
    wait(5s)
    tab.show()
    expect shows_soon(tab, "3 frames received (1–3), 0 missing")
    expect tab.count(css(".problem")) == 0
  })
}

test "a frame that arrives while the page is reading isn't missed" {
  with_tower(() => {
    tab = open_tab("/projects/tower")
    wait(5s)
    tab.set_network(:late_reply(3s), only: "GET /api/projects/tower/gaps")
    shoot(1, [0.0])
    wait(1s)
    shoot(2, [0.0])
    expect becomes_true(10s, () => tab.is_visible("2 frames received (1–2), 0 missing"))
  })
}

test "a read that fails is tried again, though no more frames arrive" {
  with_tower(() => {
    tab = open_tab("/projects/tower")
    wait(5s)
    tab.set_network(:lost_request(3), only: "GET /api/projects/tower/{each("gaps", "deflicker")}")
    shoot(1, [0.0])
    expect becomes_true(2s, () => tab.count(css(".problem")) == 1)
    expect becomes_true(10s, () => tab.is_visible("1 frame received (1), 0 missing"))
    expect column(tab, 1) == ["1"] and tab.count(css(".problem")) == 0
  })
}

test "a page that can't read the gaps says so, keeps trying, and shows the cut and the table" {
  with_tower(() => {
    for sequence in [1, 2, 5] { shoot(sequence, [0.0]) }
    tab = open_blank_tab()
    tab.set_network(:lost_request(test_server.every_time), only: "GET /api/projects/tower/gaps")
    tab.visit("/projects/tower")
    wait(30s)
    expect tab.count(css(".problem")) == 1 and tab.is_visible("Save the cut")
    expect shows_video(tab, "3 frames", "0.12") and column(tab, 1) == ["5", "2", "1"]
    expect not tab.is_visible("There are no gaps.")

    tab.set_network(:ok)
    expect becomes_true(3s, () => tab.texts(css(".gaps li")) == ["3–4 2 missing"])
    expect tab.count(css(".problem")) == 0
  })
}

test "whatever befalls the gaps, the rest of the page keeps up, and old gaps don't contradict it" {
  with_tower(() => {
    if each(false, true) { shoot(1, [0.0]) }
    tab = open_blank_tab()
    is_open_first = each(false, true)
    if is_open_first {
      tab.visit("/projects/tower")
      wait(5s)
    }

    always_lost = test_server.every_time
    trouble: test_server.NetworkMode =
      each(:lost_request(always_lost), :lost_reply(always_lost), :late_request(1m), :late_reply(1m))
    tab.set_network(trouble, only: "GET /api/projects/tower/gaps")
    if not is_open_first { tab.visit("/projects/tower") }
    for sequence in [3, 5] {
      shoot(sequence, [0.0])
      save_elsewhere("\{\"reach\": {sequence}}")
      expect column(tab, 1).first() == "{sequence}" and tab.value("Reach (frames)") == "{sequence}"
      expect tab.texts(css(".listed"))[0].starts_with("{column(tab, 1).size} frame")
    }

    if trouble is :lost_request(_) | :lost_reply(_) {
      expect tab.count(css(".problem")) == 1
      for old_news in ["There are no gaps.", "No frames yet.", "0 missing"] {
        expect not tab.has_text(css("main"), old_news)
      }

      tab.set_network(:ok)
    } else {
      wait(5s)  // Just one request is late, and the page gives up on it after 10 seconds.
    }

    expect becomes_true(3s, () => tab.texts(css(".gaps li")).last() == "4 1 missing")
    always(
      () => tab.texts(css(".gaps li")).last() == "4 1 missing" and tab.count(css(".problem")) == 0,
      () => wait(1m),
    )
  })
}

test "a page that can't read the table stays as it was, under a warning" {
  with_tower(() => {
    for sequence in [1, 2, 5] { shoot(sequence, [0.0]) }
    tab = open_tab("/projects/tower")
    wait(5s)
    always_lost = test_server.every_time
    tab.set_network(:lost_request(always_lost), only: "GET /api/projects/tower/deflicker")
    shoot(9, [0.0])
    save_elsewhere(`{"reach": 7}`)
    wait(10s)
    expect tab.count(css(".problem")) == 1
    expect column(tab, 1) == ["5", "2", "1"] and tab.texts(css(".gaps a")) == ["3–4"]
    expect shows_video(tab, "3 frames", "0.12") and tab.value("Reach (frames)") == "3"

    tab.set_network(:ok)
    wait(3s)
    expect tab.count(css(".problem")) == 0
    expect column(tab, 1) == ["9", "5", "2", "1"] and tab.texts(css(".gaps a")) == ["3–4", "6–8"]
    expect shows_video(tab, "4 frames", "0.16") and tab.value("Reach (frames)") == "7"
  })
}

test "a lost connection's warning outranks the gaps', and a failed read's outranks both" {
  with_tower(() => {
    tab = open_blank_tab()
    tab.set_network(:lost_request(test_server.every_time), only: "GET /api/projects/tower/gaps")
    tab.visit("/projects/tower")
    wait(5s)
    expect tab.texts(css(".problem")) == ["The gaps can't be read. Trying again."]

    kill()
    expect becomes_true(100ms, () => tab.is_visible("Reconnecting. This may be out of date."))
    wait(5s)
    expect tab.texts(css(".problem")) == ["The server can't be reached. Please try again."]
  })
}

// How many times the page has been sent the gaps.
fn read_count(tab: BrowserTab) -> Int { tab.received_text().count(`"missing_count"`) }

test "the page reads at most once a second in a burst, and not at all while nothing changes" {
  with_tower(() => {
    tab = open_tab("/projects/tower")
    wait(5s)
    (count_before, began) = (read_count(tab), Clock.monotonic())
    for sequence in 1..=40 {
      shoot(sequence, [0.0])
      wait(100ms)
    }

    expect shows_soon(tab, "40 frames received (1–40), 0 missing")
    expect 3 <= read_count(tab) - count_before <= (Clock.monotonic() - began).seconds() + 1

    wait(2s)
    settled_count = read_count(tab)
    wait(1m)
    expect read_count(tab) == settled_count
  })
}

test "a hidden tab rests, even if its last read failed" {
  with_tower(() => {
    tab = open_tab("/projects/tower")
    wait(5s)
    if each(false, true) {
      tab.set_network(:lost_request(1), only: "GET /api/projects/tower/gaps")
    }

    shoot(1, [0.0])
    wait(300ms)
    tab.hide()

    count_when_hidden = read_count(tab)
    shoot(2, [0.0])
    wait(1m)
    expect read_count(tab) == count_when_hidden

    tab.show()
    expect shows_soon(tab, "2 frames received (1–2), 0 missing")
  })
}

test "a long table and a long list of gaps are shown a part at a time" {
  with_tower(() => {
    for sequence in 0..=204 by 2 { shoot(sequence, [0.0]) }
    tab = open_tab("/projects/tower")
    expect column(tab, 1).size == 50 and column(tab, 1).last() == "106"
    tab.click("Older frames")
    expect column(tab, 1).first() == "104"
    tab.click("Older frames")
    expect column(tab, 1) == ["4", "2", "0"] and not tab.is_visible("Older frames")
    tab.click("Newest frames")
    expect column(tab, 1).first() == "204"

    expect tab.texts(css(".gaps a")).first() == "5"
    tab.click("Show earlier gaps (2 more)")
    expect tab.count(css(".gaps a")) == 102
    tab.click("1")
    expect column(tab, 1) == ["10", "8", "6", "4", "2", "0"]
  })
}

test "an older part of the table stays put as the rest catches up, and so does what's typed" {
  with_tower(() => {
    shoot(1, List.filled(60, 0.0))
    tab = open_tab("/projects/tower")
    tab.type("Skip frames", "4-")
    tab.click("Older frames")
    save_cut(`{"reach": 9}`)
    shoot(61, [0.0])
    wait(3s)
    expect column(tab, 1) == List.filled_by(10, i => "{10 - i}")
    expect tab.is_visible("61 frames received (1–61), 0 missing")
    expect tab.value("Reach (frames)") == "9" and tab.value("Skip frames") == "4-"
  })
}

test "a project that doesn't exist says so" {
  with_server(() => {
    expect open_tab("/projects/nowhere").is_visible("There's no such project.")
  })
}

test "the listed count and the video's length follow frames and cuts, beside a link to the CSV" {
  with_long_weekend(() => {
    tab = open_tab("/projects/tower")
    expect shows_video(tab, "9 frames", "0.36")
    expect tab.attribute("Download the list as CSV", "href") == "/api/projects/tower/render.csv"

    save_cut(working_cut())
    expect shows_video(tab, "6 frames", "0.24")
    shoot_at(11, "2027-03-08T09:00:00")
    expect shows_video(tab, "7 frames", "0.28")
    save_cut(`{"weekdays": ["sat"]}`)
    expect shows_video(tab, "1 frame", "0.04")
    expect tab.is_visible("10 frames received (1–11), 1 missing") and column(tab, 1).size == 10
  })
}

test "a count that can't be read is tried again, and doesn't hold up the gaps or the table" {
  with_tower(() => {
    tab = open_tab("/projects/tower")
    wait(5s)
    tab.set_network(:lost_request(2), only: "GET /api/projects/tower/render")
    shoot(1, [0.0])
    expect becomes_true(2s, () => tab.count(css(".problem")) == 1)
    expect column(tab, 1) == ["1"]
    expect shows_video(tab, "1 frame", "0.04") and tab.count(css(".problem")) == 0
  })
}
