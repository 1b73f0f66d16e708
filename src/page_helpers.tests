// Steps that the page's tests share. Those run the real page, in a simulated browser, against the
// real server.
import test_tabs { BrowserTab }
import server/scenarios { becomes_true, wait }
import ../share/cut { Weekday }
import ./helpers { save_cut }

pub fn shows_soon(tab: BrowserTab, text: Str) -> Bool {
  becomes_true(3s, () => tab.is_visible(text))
}

pub fn shows_video(tab: BrowserTab, frames: Str, seconds: Str) -> Bool {
  shows_soon(tab, "{frames} listed: {seconds} seconds at 25 frames a second")
}

pub fn ticked_days(tab: BrowserTab) -> Text {
  Weekday.all.map(day => "{day.name}").filter(day => tab.is_checked(day)).join(" ")
}

// Saves a cut as someone else would, and gives the open page time to catch up.
pub fn save_elsewhere(cut: Str) {
  save_cut(cut)
  wait(3s)
}
