import server/store
import ./state { fake_frame }

test "a page has 1,000 entries unless the reader asks for another number" {
  var frames: Frames = store.Table()
  for sequence in 0..1_001 { frames.put(("tower", sequence), fake_frame()) }
  page = table_page(frames, "tower", Wanted { from: none })
  expect page.entries.size == 1_000 and page.next == 1_000
}
