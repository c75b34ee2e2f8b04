// The saved data, and the rules that every change to it has to follow.
import server/saved_state
import server/store
import ./plan { Name, Plan }

pub type State { pub plans: store.Table<Name, Plan> = store.Table() }

pub State is store.Tables

pub const database = saved_state.Database<State>.new()

pub State is saved_state.Stored {
  fn rules(before: State, after: State, edit tx: saved_state.Tx) {
    tx.guard_rule("a plan never changes", after.plans.all_old_rows(before.plans, _ => false))
  }
}
