// The stored data, and the rules that every change to it follows.
import server/saved_state { Tx }
import server/store
import ./roles { Role }

pub type Title = Text where 1 <= it.size <= 200

// How long a student may go without passing a new check before they count as stuck.
pub type StuckMinutes = Int where 1 <= it <= 1440

pub data Lab { title: Title, stuck_after_minutes: StuckMinutes, opened_at: Moment }

pub type State { pub labs: store.Table<Text, Lab> = store.Table() }
pub State is store.Tables

pub const database = saved_state.Database<State>.new()

pub State is saved_state.Stored {
  keeps_members = true

  fn rules(before: State, after: State, edit tx: Tx) {
    // A new table won't compile until it's listed here.
    State { labs } = after

    is_instructor = tx.role >= Role.instructor.rank
    tx.guard_rule(
      "only the instructor changes a lab",
      labs.all_changes(before.labs, (_, _, _) => is_instructor),
    )
  }
}
