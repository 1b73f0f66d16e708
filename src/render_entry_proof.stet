// Proves that `entry` gives what render_entry_spec.stet asks for. Nothing here runs.
part of render_entry

// Whether `listed` is a stretch of the list that has every frame that the one `at` may need.
pub spec fn surrounds(listed: [Listed], at: Int, frames: Frames, project: Str, cut: Cut) -> Bool {
  0 <= at < listed.size
    and are_listed_from(listed, listed[0].position, frames, project, cut)
    and (at >= widest_side(cut) or listed[0].position == 1)
    and (at + widest_side(cut) < listed.size
      or listed[0].position + listed.size - 1 == list_size(frames, project, cut))
}

pub proof fn entry_is_accurate(listed: [Listed], at: Int, frames: Frames, project: Str, cut: Cut) {
  require surrounds(listed, at, frames, project, cut)
  claim is_accurate(entry(listed, cut, at), frames, project, cut)

  (first, last) = window_around(listed, cut, at)
  adjusted = adjustment(listed, cut, at)
  if cut.full_windows {
    window_is_full(listed, at, frames, project, cut)
  } else {
    window_is_plain(listed, at, frames, project, cut)
  }

  exposures = listed[first..last + 1].map(near => near.exposure)
  prove every n in listed[first].sequence..listed[last].sequence + 1 {
    if is_listed(frames, project, cut, n) {
      exposures.get(position_of(frames, project, cut, n) - listed[first].position) is some(shown)
        and shown == stored_exposure(frames, project, n)
    }
  } by {
    if is_listed(frames, project, cut, n) { locate(listed, n, first, frames, project, cut) }
  }

  prove every i in 0..exposures.size {
    any n in listed[first].sequence..listed[last].sequence + 1 {
      is_listed(frames, project, cut, n) and exposures[i] == stored_exposure(frames, project, n)
    }
  } by {
    locate(listed, listed[first + i].sequence, first, frames, project, cut)
  }

  prove are_exposures_in(exposures, adjusted.window, frames, project, cut)
  prove is_right(adjusted, listed[at].sequence, frames, project, cut)
}

proof fn window_is_plain(listed: [Listed], at: Int, frames: Frames, project: Str, cut: Cut) {
  require surrounds(listed, at, frames, project, cut), not cut.full_windows
  claim is_plain(adjustment(listed, cut, at).window, listed[at].sequence, frames, project, cut)

  (first, last) = window_around(listed, cut, at)
  prove every n: Int {
    if is_listed(frames, project, cut, n) {
      (listed[first].sequence <= n <= listed[last].sequence)
        == is_near(frames, project, cut, listed[at].sequence, n)
    }
  } by {
    if is_listed(frames, project, cut, n) {
      locate(listed, n, first, frames, project, cut)
      locate(listed, n, last, frames, project, cut)
    }
  }
}

proof fn window_is_full(listed: [Listed], at: Int, frames: Frames, project: Str, cut: Cut) {
  require surrounds(listed, at, frames, project, cut), cut.full_windows
  claim is_full(adjustment(listed, cut, at).window, listed[at].sequence, frames, project, cut)

  (run_first, run_last) = run_around(listed, widest_side(cut), at)
  (first, last) = window_around(listed, cut, at)
  locate(listed, listed[run_first].sequence, first, frames, project, cut)
  locate(listed, listed[run_last].sequence, last, frames, project, cut)
  locate(listed, listed[first].sequence, at, frames, project, cut)
  locate(listed, listed[last].sequence, at, frames, project, cut)
  prove in_same_run(frames, project, listed[first].sequence, listed[last].sequence)

  // If the run goes on past the frames that were looked at, it has the farthest of those too.
  (low, high) = (max(at - widest_side(cut), 0), min(at + widest_side(cut), listed.size - 1))
  locate(listed, listed[low].sequence, at, frames, project, cut)
  locate(listed, listed[high].sequence, at, frames, project, cut)
  prove every n: Int {
    if is_listed(frames, project, cut, n) and in_same_run(frames, project, n, listed[at].sequence) {
      (if n < listed[first].sequence { run_first < first or run_first == at - 2 * cut.reach })
        and if n > listed[last].sequence { run_last > last or run_last == at + 2 * cut.reach }
    }
  } by {
    if is_listed(frames, project, cut, n) {
      locate(listed, n, low, frames, project, cut)
      locate(listed, n, first, frames, project, cut)
      locate(listed, n, last, frames, project, cut)
      locate(listed, n, high, frames, project, cut)
    }
  }
}

// Any listed frame `n` is where its position says, in relation to the stretch and to its frame
// `at`.
proof fn locate(listed: [Listed], n: Int, at: Int, frames: Frames, project: Str, cut: Cut) {
  require 0 <= at < listed.size, are_listed_from(listed, listed[0].position, frames, project, cut)
  require is_listed(frames, project, cut, n)

  spec index = position_of(frames, project, cut, n) - listed[0].position
  claim 1 <= position_of(frames, project, cut, n) <= list_size(frames, project, cut)
  claim (n < listed[at].sequence) == (index < at) and (n == listed[at].sequence) == (index == at)
  claim if 0 <= index < listed.size {
    listed[index].sequence == n
      and (listed[index].run_start == listed[at].run_start)
        == in_same_run(frames, project, n, listed[at].sequence)
  }

  if 0 <= index < listed.size {
    render_selection.positions_follow_sequences(frames, project, cut, n, listed[index].sequence)
  }
}
