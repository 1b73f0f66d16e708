import server/store
import ./state { fake_frame }

// Stores each exposure under its position, and leaves a gap for none. Then adjusts each frame.
fn adjust_all(shoot: [Exposure?]) -> List<Adjustment> {
  var frames: Frames = store.Table(), stored = List<Sequence>()
  for sequence, shot in shoot {
    frames.put(("other", sequence), fake_frame(1_000))
    frames.put(("tower", sequence), fake_frame(shot else continue))
    stored.push(sequence)
  }

  stored.map(sequence => adjustment(frames, "tower", sequence))
}

fn corrections(shoot: [Exposure?]) -> List<Int> { adjust_all(shoot).map(it => it.correction) }

expect corrections([8]) == [0]
expect corrections([2, 4]) == [1, -1]
expect corrections([2, 2, 2, 20, 2, 2, 2]) == [0, 0, 0, -18, 0, 0, 0]

// Across the gaps, the two bright frames would be outvoted.
expect corrections([2, 2, 2, none, 20, 20, none, 2, 2, 2]) == [0, 0, 0, 0, 0, 0, 0, 0]

// A steady rise, as at dawn, is kept, except near the run's ends, where the window is lopsided.
expect corrections([0, 2, 4, 6, 8, 10, 12, 14, 16]) == [3, 2, 1, 0, 0, 0, -1, -2, -3]

// Cuts the shoot into runs first, and finds each median by dropping the extremes in pairs.
fn plain_medians(shoot: [Exposure?]) -> List<Int> {
  var medians = List<Int>()
  for run in shoot.split_where(shot => shot is none) {
    for at in 0..run.size {
      var near: List<Int> = run[max(at - 3, 0)..min(at + 4, run.size)].filter_map(shot => shot)
      while near.size > 2 {
        _ = near.remove(near.find_min_by(it => it) else panic("it isn't empty"))
        _ = near.remove(near.find_max_by(it => it) else panic("it isn't empty"))
      }

      medians.push(near.sum() / near.size)
    }
  }

  medians
}

// About one frame in eight is missing, and so are those whose bits aren't a finite number.
test "the medians match a plain model's" (drawn: List<(u8, u16)>) {
  shoot = drawn.map(((luck, bits)) => if luck % 8 == 7 { none } else { exposure.from_half(bits) })
  expect adjust_all(shoot).map(it => it.median) == plain_medians(shoot)
}
