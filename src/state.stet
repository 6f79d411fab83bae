// The stored data, and the rules that every change to it has to pass.
import server/saved_state { Tx }
import server/store
import ./shelter { Shelter }

pub type State { pub shelters: store.Table<Text, Shelter> = store.Table() }
pub State is store.Tables

pub const database = saved_state.Database<State>.new()

pub State is saved_state.Stored {
  fn rules(before: State, after: State, edit tx: Tx) {
    // A new table won't compile until it's listed here. Give it a rule, or write `name: _`.
    State { shelters } = after

    none_removed = shelters.all_changes(before.shelters, (_, _, shelter) => shelter is not none)
    tx.guard_rule("a shelter is never removed", none_removed)
  }
}
