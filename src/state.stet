// The stored data, and the rules that every change to it follows.
import server/saved_state { Tx }
import server/store

const max_projects = 1_000

pub data StoredProject { created_at: Moment }

pub type State {
  pub projects: store.Table<Text, StoredProject> = store.Table(),  // by name
}

pub State is store.Tables

pub const database = saved_state.Database<State>.new()

pub State is saved_state.Stored {
  fn rules(_before: State, after: State, edit tx: Tx) {
    // A new table won't compile until it's listed here.
    State { projects } = after

    tx.guard_rule(
      "the number of projects is limited",
      projects.size() <= max_projects,
      message: "There are too many projects.",
    )
  }
}
