// The stored data, and the rules that every change to it follows.
import server/attachments
import server/saved_state { Tx }
import server/store
import ../share/cut { Cut }
import ./exposure { Exposure }

const max_projects = 1_000
const max_frames_per_project = 1_000_000
const max_bytes_per_project = 16 << 40

pub data StoredProject { created_at: Moment }

// `file` is the whole upload, including its header.
pub data StoredFrame { captured_at: Moment, exposure: Exposure, file: attachments.File }

// A frame's key is its project's name and its sequence number.
pub type Frames = store.Table<(Text, Int), StoredFrame>

pub spec fn is_stored(frames: Frames, project: Str, sequence: Int) -> Bool {
  frames.row((project, sequence)) is not none
}

// `revision` counts the saves that have changed the project's cut.
pub data StoredCut { cut: Cut, revision: Int }

pub type State {
  pub projects: store.Table<Text, StoredProject> = store.Table(),  // by name
  pub frames: Frames = store.Table(),
  // by project, unless it has never changed
  pub cuts: store.Table<Text, StoredCut> = store.Table(),
}

pub State is store.Tables

pub const database = saved_state.Database<State>.new()

// Each project is the owner of its frames' files.
pub const store_options = saved_state.Options {
  files: attachments.Options {
    max_bytes_per_owner: max_bytes_per_project,
    max_files_per_owner: max_frames_per_project,
  },
}

pub State is saved_state.Stored {
  keeps_files = true

  fn rules(before: State, after: State, edit tx: Tx) {
    // A new table won't compile until it's listed here.
    State { projects, frames, cuts: _ } = after

    frames_are_fixed = frames.all_old_rows(before.frames, _ => false)
    kept_frames = tx.keeps_rule("a stored frame is never replaced or removed", frames_are_fixed)

    // No route can replace or remove a stored frame.
    proved require kept_frames

    tx.guard_rule(
      "the number of projects is limited",
      projects.size() <= max_projects,
      message: "There are too many projects.",
    )
  }
}
