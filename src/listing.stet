// Finds the frames that a cut lists, and numbers them.
import ../share/cut { Cut }
import ./cut_rules { Sieve }
import ./exposure { Exposure }
import ./frame_format { max_sequence }
import ./state { Frames }

// `run_start` is the lowest stored frame of this one's unbroken run, whether it's listed or not.
pub data Listed {
  position: Int,
  sequence: Int,
  run_start: Int,
  captured_at: Moment,
  exposure: Exposure,
}

// Some frames that are next to each other in the list. `count` is of the listed frames up to where
// the walk stopped.
pub data Stretch { listed: List<Listed>, count: Int }

// Where a walk stops. Only one that goes to the end counts the whole list.
pub type Stop = at_the_end | when_full

// Keeps `size` frames from position `from` on, or as many as there are. It keeps nothing for the
// others, so the list can be read even when frames have filled the server's memory. Given a frame
// that's listed before `from`, the walk begins `after` that one.
pub fn stretch(
  frames: Frames,
  project: Str,
  cut: Cut,
  after: Listed?,
  from: Int,
  size: Int,
  stop: Stop,
) -> Stretch {
  var listed = List<Listed>(), sieve = Sieve(cut)
  var count = 0, last_seen = -1, run_start = 0, last_slot: Int? = none
  if after is some(known) {
    count = known.position
    last_seen = known.sequence
    run_start = known.run_start
    last_slot = cut_rules.slot_of(cut, known.captured_at)
  }

  rows = frames.all().under(project)
  for row in rows.after((project, last_seen)).through((project, max_sequence)) {
    if stop is :when_full and listed.size == size { break }

    sequence = row.key().1
    if sequence > last_seen + 1 { run_start = sequence }
    last_seen = sequence

    (captured_at, exposure) = row.read(frame => (frame.captured_at, frame.exposure))
    if not sieve.passes(sequence, captured_at) { continue }

    slot = cut_rules.slot_of(cut, captured_at)
    if slot is not none and slot == last_slot { continue }
    last_slot = slot

    count += 1
    if count >= from and listed.size < size {
      listed.push(Listed { position: count, sequence, run_start, captured_at, exposure })
    }
  }

  Stretch { listed, count }
}
