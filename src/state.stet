// The stored records, and the rules that every change to them follows.
import server/saved_state { Tx }
import server/store
import ./rules/bylaws { Bylaws }

pub type State {
  pub bylaws: store.Table<Int, Bylaws> = store.Table(),  // by the number of the effective day
}

pub State is store.Tables

pub const database = saved_state.Database<State>.new()

pub State is saved_state.Stored {
  keeps_members = true

  fn rules(before: State, after: State, edit tx: Tx) {
    // A new table won't compile until it's listed here.
    State { bylaws } = after

    never_edited = bylaws.all_changes(before.bylaws, (_, was, now) => was is none or now is none)
    tx.guard_rule("a version of the bylaws is never edited", never_edited)
  }
}
