// The stored tables. Each part in state/ has the rows of one subject and the rules that every
// change to them follows, except that records.stet reads them.
part state/bylaws
part state/households
part state/receipts
part state/moved_payments
part state/turns
part state/warnings
part state/lapses
part state/exceptions
part state/payouts
part state/minutes
part state/records

import settings
import zone
import server/saved_state { Tx }
import server/store
import ./rules/benefits { Sums }
import ./rules/bylaws { Bylaws, Relation, Rulebook }
import ./rules/calendar { Day, day_of, Run }
import ./rules/coverage { Exception, Relative, Status, Terms }
import ./rules/lapses {
  agree_through, Lapse, Warning, find_lapses, is_lapsed, lapse_follows_a_full_warning, paid_toward,
  lapsed_runs, lifted_by, WarningTerms,
}
import ./rules/ledger { charge, Credit, dues_between, Ledger }
import ./rules/lives { Life, Stay }
import ./rules/money { Amount, Money, PositiveAmount }
import ./rules/standing { Account }

// A membership's id, and then the id of one of its rows.
pub type RowKey = (Text, Text)

// Ids come from `tx.new_id()`, so rows are in the order that they were recorded. A key with two
// parts is a membership's id and the row's own.
pub type State {
  pub bylaws: store.Table<Int, Bylaws> = store.Table(),  // by the number of the effective day
  pub people: store.Table<Text, Person, store.InMemory, PersonIndexes> = store.Table(),
  pub memberships: store.Table<Text, Membership> = store.Table(),
  pub receipts: store.Table<(Text, Text), Receipt> = store.Table(),
  pub turns: store.Table<(Text, Text), Turn> = store.Table(),
  pub warnings: store.Table<(Text, Text), SavedWarning> = store.Table(),
  pub reprieves: store.Table<(Text, Text), Reprieve> = store.Table(),  // by the warning's key
  pub rulings: store.Table<(Text, Text), Ruling> = store.Table(),
  pub payouts: store.Table<Text, Payout, store.InMemory, PayoutIndexes> = store.Table(),
  pub minutes: store.Table<Text, Minute, store.InMemory, MinuteIndexes> = store.Table(),
}

pub State is store.Tables { warnings as "notices" }

pub const database = saved_state.Database<State>.new()

// The date at the parish.
pub fn day_at(moment: Moment) -> Day {
  day_of(settings.Given<zone.Zone>.get().to_local(moment).date)
}

pub State is saved_state.Stored {
  keeps_members = true

  // The first rule that a change breaks is the one that's reported. An honest request can break two
  // of those on households, and gets their message, so they have to stay near the top.
  fn rules(before: State, after: State, edit tx: Tx) {
    today = day_at(tx.now)
    guard_bylaws(before, after, edit tx, today)
    guard_households(before, after, edit tx)
    guard_receipts(before, after, edit tx, today)
    guard_moved_payments(before, after, edit tx, today)
    guard_turns(before, after, edit tx, today)
    guard_warnings(before, after, edit tx, today)
    guard_lapses(before, after, edit tx, today)
    guard_exceptions(before, after, edit tx, today)
    guard_payouts(before, after, edit tx, today)

    // One proved rule has to stay here, since a function passes the `proved require` lines of its
    // helpers on to its callers, which are the routes, only if it has such a line of its own.
    never_altered = after.minutes.all_old_rows(before.minutes, _ => false)
    kept_never_altered = tx.keeps_rule("the minutes are never altered", never_altered)
    proved require kept_never_altered
    guard_minutes(before, after, edit tx, today)
  }
}

// Whether some row that was added, edited or removed passes `is_wanted`. The store only has
// `all_changes`, which is the one way to read just the rows that changed, so this negates that.
fn any_change<K: store.SavedKey, V: Copy + Owned + Equal, By: store.Indexes<K, V>>(
  before: store.Table<K, V, store.InMemory, By>,
  after: store.Table<K, V, store.InMemory, By>,
  is_wanted: fn(K, V?, V?) -> Bool,
) -> Bool {
  not after.all_changes(before, (key, was, now) => not is_wanted(key, was, now))
}
