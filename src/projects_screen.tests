// The first screen, which lists the projects and adds one.
import test_tabs { BrowserTab, css, open_tab }
import server/scenarios { anonymous, wait }
import ./helpers { create_project, frame, send_frame, shoot, with_server, with_tower }
import ./page_helpers { shows_soon }

with scenarios, test_tabs

test "the first screen lists the projects, and adds one if its name is good and free" {
  with_tower(() => {
    _ = send_frame("tower", frame(1))
    tab = open_tab("/")
    for (name, message) in [
      ("Big Bridge", "Use 1 to 64 lower-case letters, digits and hyphens."),
      ("tower", "There's already a project with that name."),
    ] {
      tab.type("New project", name)
      tab.click("Add")
      expect tab.is_visible(message)
    }

    tab.type("New project", "bridge")
    tab.click("Add")
    expect tab.texts(css(".projects a")) == ["bridge", "tower"]
    expect tab.texts(css(".projects span")) == ["0 frames", "1 frame"]
  })
}

test "an empty server says what to do, and an unknown address says so" {
  with_server(() => {
    expect open_tab("/").is_visible("There are no projects yet. Add one for each camera.")
    expect open_tab("/nowhere").is_visible("There's no such page")
  })
}

test "the counts of frames are read again only when the tab comes back" {
  with_tower(() => {
    tab = open_tab("/")
    shoot(1, [0.0, 0.0])
    wait(10s)
    expect tab.texts(css(".projects span")) == ["0 frames"]

    tab.hide()
    tab.show()
    expect shows_soon(tab, "2 frames")
  })
}

test "a project whose reply was lost is listed, so that its maker can check" {
  with_server(() => {
    tab = open_tab("/")
    tab.set_network(:lost_reply(1))
    tab.type("New project", "bridge")
    tab.click("Add")
    expect shows_soon(tab, "This may or may not have been saved. Please check.")
    expect tab.texts(css(".projects a")) == ["bridge"]
  })
}

fn lose_next(tab: BrowserTab, method: Str) {
  tab.set_network(each(:lost_request(1), :lost_reply(1)), only: "{method} /api/projects")
}

test "whichever request is lost, the first screen ends up with the projects that there are" {
  with_server(() => {
    tab = open_tab("/nowhere")
    method = each("GET", "POST")
    is_lost_on_arrival = each(true, false)
    if is_lost_on_arrival { lose_next(tab, method) }
    tab.click("All projects")
    wait(5s)
    expect tab.is_visible("There are no projects yet. Add one for each camera.")

    // Someone else may get to the name first.
    is_taken = each(false, true)
    if is_taken { expect create_project("bridge").status() == 201 }
    if not is_lost_on_arrival { lose_next(tab, method) }
    tab.type("New project", "bridge")
    tab.click("Add")
    wait(5s)

    exists = anonymous().get("/api/projects").int_at("projects.size") == 1
    expect tab.count(css(".projects a")) == Int(exists) and tab.count(css(".problem")) == 0

    // An Add that's known to have worked isn't offered again.
    expect (tab.value("New project") == "") == (method == "GET" and not is_taken)
  })
}
