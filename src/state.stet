// The stored records, and the rules that every change to them follows.
import server/saved_state { Tx }
import server/store
import ./rules/bylaws { Bylaws, Rulebook }
import ./rules/calendar { Day }

// What an officer recorded, and when. `about` has the ids of the people and memberships concerned.
pub data Minute { recorded_on: Day, officer: Text, about: List<Text>, text: Text }

pub data MinuteIndexes { about: store.Index<Text> }

pub MinuteIndexes is store.Indexes<Text, Minute> {
  fn add_keys(edit self, _id: Text, minute: Minute) {
    for id in minute.about { @about.add(id) }
  }
}

// Ids come from `tx.new_id()`, so rows are in the order that they were recorded.
pub type State {
  pub bylaws: store.Table<Int, Bylaws> = store.Table(),  // by the number of the effective day
  pub minutes: store.Table<Text, Minute, store.InMemory, MinuteIndexes> = store.Table(),
}

pub State is store.Tables

pub const database = saved_state.Database<State>.new()

pub fn State.rulebook(self) -> Rulebook? {
  versions = @bylaws.all().values()
  if versions.is_empty() { none } else { Rulebook { versions } }
}

pub State is saved_state.Stored {
  keeps_members = true

  fn rules(before: State, after: State, edit tx: Tx) {
    // A new table won't compile until it's listed here.
    State { bylaws, minutes } = after

    never_edited = bylaws.all_changes(before.bylaws, (_, was, now) => was is none or now is none)
    tx.guard_rule("a version of the bylaws is never edited", never_edited)

    tx.guard_rule("the minutes are never altered", minutes.all_old_rows(before.minutes, _ => false))

    is_unchanged = bylaws.all_changes(before.bylaws, (_, _, _) => false)
    is_minuted = minutes.size() > before.minutes.size() and tx.user_id != ""
    tx.guard_rule("every change is an officer's, and is in the minutes", is_unchanged or is_minuted)
  }
}
