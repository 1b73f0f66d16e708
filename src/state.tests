// Each test breaks a rule in `State.rules` on purpose, so that it's noticed if one is weakened.
import server/attachments { fake_file }

pub fn fake_frame(exposure: Exposure = 0) -> StoredFrame {
  StoredFrame { captured_at: Moment.epoch(), exposure, file: fake_file() }
}

// Returns whether the rules allow this edit, starting from a State that has one frame.
fn is_allowed(make_edit: fn(edit State)) -> Bool {
  var before = State {}
  before.frames.insert(("tower", 1), fake_frame())
  var after = copy before, tx = saved_state.fake_tx("", Moment.epoch())
  make_edit(edit after)
  saved_state.run_rules(before, after, edit tx)
  tx.broken_rule is none
}

test "a stored frame is never replaced or removed" {
  expect is_allowed(state => state.frames.put(("tower", 2), fake_frame(2)))
  expect not is_allowed(state => state.frames.put(("tower", 1), fake_frame(2)))
  expect not is_allowed(state => state.frames.remove(("tower", 1)))
}

fn add_projects(edit state: State, count: Int) {
  for i in 0..count {
    state.projects.insert("p{i}", StoredProject { created_at: Moment.epoch() })
  }
}

test "there are at most 1,000 projects" {
  expect is_allowed(state => add_projects(edit state, 1_000))
  expect not is_allowed(state => add_projects(edit state, 1_001))
}
