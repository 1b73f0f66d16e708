import server/store
import ../share/cut { Weekday }
import ./state { fake_frame, StoredFrame }

// Frames that are 20 seconds apart, with a gap after every 700.
fn long_shoot(count: Int) -> Frames {
  var frames: Frames = store.Table()
  for i in 0..count {
    frame = StoredFrame { ..fake_frame(i * i % 101 * 2), captured_at: Moment.from_ms(i * 20_000) }
    frames.put(("tower", i + i / 700), frame)
  }

  frames
}

test "the batches make up the whole list, wherever they cut its windows and its slots" {
  (count, minutes) = each((999, 0), (1_000, 0), (1_001, 0), (2_050, 0), (6_500, 1))
  frames = long_shoot(count)
  cut = Cut { every: minutes, reach: each(0, 3, 100), full_windows: each(false, true) }

  var found = List<RenderEntry>(), start = Bookmark {}
  loop {
    part = batch(frames, "tower", cut, start)
    found.extend(part.entries)
    start = part.next else break
  }

  expect found.size == count.ceil_div(max(3 * minutes, 1))
  expect found == page(frames, "tower", cut, 1, 10_000).entries
}

// Searching this cut's weekdays for each frame would take this test far past its time limit.
test "a weekday that's repeated as often as a request has room for doesn't slow the list" {
  weekdays = List.filled(170_000, Weekday.mon) + [Weekday.thu]
  expect page(long_shoot(250_000), "tower", Cut { weekdays }, 1, 1).count == 17 * 4_320
}
