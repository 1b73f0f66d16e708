// Finds the frames that a cut lists, and numbers them.
import ../share/cut { Cut }
import ./cut_rules { Skips }
import ./exposure { Exposure }
import ./frame_format { max_sequence }
import ./state { Frames }

// `run_start` is the lowest stored frame of this one's unbroken run, whether it's listed or not.
pub data Listed {
  position: Int,
  sequence: Int,
  run_start: Int,
  captured_at: Moment,
  exposure: Exposure,
}

// Some frames that are next to each other in the list, and how many the whole list has.
pub data Stretch { listed: List<Listed>, count: Int }

// Keeps `size` frames from position `from` on, or as many as there are. It keeps nothing for the
// others, so the list can be read even when frames have filled the server's memory.
pub fn stretch(frames: Frames, project: Str, cut: Cut, from: Int, size: Int) -> Stretch {
  var listed = List<Listed>(), skips = Skips(cut.skip)
  var count = 0, last_seen = -1, run_start = 0, last_slot: Int? = none
  for row in frames.all()
      .under(project)
      .after((project, last_seen))
      .through((project, max_sequence)) {
    sequence = row.key().1
    if sequence > last_seen + 1 { run_start = sequence }
    last_seen = sequence

    (captured_at, exposure) = row.read(frame => (frame.captured_at, frame.exposure))
    is_skipped = skips.advance_to(sequence)
    if is_skipped or not cut_rules.fits(cut, captured_at) { continue }

    slot = cut_rules.slot_of(cut, captured_at)
    if slot is not none and slot == last_slot { continue }
    last_slot = slot

    count += 1
    if count >= from and listed.size < size {
      listed.push(Listed { position: count, sequence, run_start, captured_at, exposure })
    }
  }

  Stretch { listed, count }
}
