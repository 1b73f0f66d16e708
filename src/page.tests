// These run the real page, in a simulated browser, against the real server.
import test_tabs { css, open_tab }
import server/scenarios
import ./helpers { frame, send_frame, with_server, with_tower }

with scenarios, test_tabs

test "the first screen lists the projects, and adds one if its name is good and free" {
  with_tower(() => {
    _ = send_frame("tower", frame(1))
    tab = open_tab("/")
    for (name, message) in [
      ("Big Bridge", "Use 1 to 64 lower-case letters, digits and hyphens."),
      ("tower", "There's already a project with that name."),
    ] {
      tab.type("New project", name)
      tab.click("Add")
      expect tab.is_visible(message)
    }

    tab.type("New project", "bridge")
    tab.click("Add")
    expect tab.texts(css(".projects a")) == ["bridge", "tower"]
    expect tab.texts(css(".projects span")) == ["0 frames", "1 frame"]
  })
}

test "an empty server says what to do, and an unknown address says so" {
  with_server(() => {
    expect open_tab("/").is_visible("There are no projects yet. Add one for each camera.")
    expect open_tab("/nowhere").is_visible("There's no such page")
  })
}
