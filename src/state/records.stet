// Gathers stored rows into the plain values that rules/ works on.
part of state

pub fn State.has_bylaws_on(self, day: Day) -> Bool { @bylaws.all().through(Int(day)).count() > 0 }

pub fn State.rulebook(self) -> Rulebook {
  versions = @bylaws.all().values()
  if versions.is_empty() { panic("bylaws come before any membership") }
  Rulebook { versions }
}

// The latest day that's known to have come. That's `today`, unless something was recorded on a
// later one before the date was set back.
pub fn State.day_reached(self, today: Day) -> Day {
  ahead = @minutes.all_by(it => it.recorded_on).after(Int(today))
  ahead.reversed().limit(1).values().first()?.recorded_on else today
}

pub data Resident { id: Text, person: Person, stay: Stay }

pub fn Resident.relative(self) -> Relative { Relative { id: @id, life: @person.life, stay: @stay } }

spec fn State.is_resident(self, id: Str, membership_id: Str, day: Day) -> Bool {
  @people.row(id) is some(person)
    and any stay in person.life.stays { stay.has(day) and stay.membership_id == membership_id }
}

// Those who are in a household on a day, with its holder first.
pub fn State.household(self, membership_id: Str, day: Day) -> List<Resident> {
  claim every resident in result {
    @people.row(resident.id) == resident.person
      and resident.person.life.stays.has(resident.stay)
      and resident.stay.has(day)
      and resident.stay.membership_id == membership_id
  }

  // Nobody who was there is left out.
  claim every id: Text {
    if @is_resident(id, membership_id, day) {
      any resident in result { resident.id == id }
    }
  }

  var residents = List<Resident>()
  for row in @people.all_with_key(it => it.membership, membership_id) {
    invariant every id: Text {
      if @is_resident(id, membership_id, day) {
        _rest.rows_left().has(id) or any resident in residents { resident.id == id }
      }
    }

    person = row.value()
    if person.life.stay_on(day) is some(stay) and stay.membership_id == membership_id {
      residents.push(Resident { id: row.key(), person, stay })
    }
  }

  residents.sorted_by(resident => Int(resident.stay.relation))
}

// Every stay that anyone has had in a household.
fn State.stays_in(self, membership_id: Str) -> List<Stay> {
  @people
    .all_with_key(it => it.membership, membership_id)
    .values()
    .flat_map(person => person.life.stays.filter(stay => stay.membership_id == membership_id))
}

// One of a membership's rows, with its key.
pub type Row<T> = (RowKey, T)

// Whether `rows` are all that `table` has for a membership, each once, and nobody else's.
spec fn are_rows_of<T: Copy + Owned>(
  rows: [Row<T>],
  table: store.Table<(Text, Text), T>,
  id: Str,
) -> Bool {
  are_in_order(rows)
    and every (key, value) in rows { key.0 == id and identical(table.row(key), some(value)) }
    and every row_id: Text {
      table.row((id, row_id)) is none or any (key, _) in rows { key.1 == row_id }
    }
}

// The order of their ids is the order that they were recorded in, as `State.rules` checks.
spec fn are_in_order<T: Copy + Owned>(rows: [Row<T>]) -> Bool {
  every later in 0..rows.size {
    every earlier in 0..later { rows[earlier].0.1 < rows[later].0.1 }
  }
}

pub fn State.receipts_of(self, id: Str) -> List<Row<Receipt>> {
  @receipts.all().under(id).to_list()
}

pub fn State.warnings_of(self, id: Str) -> List<Row<SavedWarning>> {
  @warnings.all().under(id).to_list()
}

pub proof fn finds_every_row(state: State, id: Str) {
  claim are_rows_of(state.receipts_of(id), state.receipts, id)
  claim are_rows_of(state.warnings_of(id), state.warnings, id)
}

// Whether a membership has a credit or a warning that's dated after `day`.
pub fn State.has_entry_after(self, id: Str, day: Day) -> Bool {
  // The routes and `State.rules` both call this, so they'd share a slip in it.
  claim result == any key: RowKey {
    key.0 == id
      and ((@receipts.row(key) is some(receipt) and receipt.credit.on > day)
        or (@warnings.row(key) is some(saved) and saved.terms.given_on > day))
  }

  proof finds_every_row(self, id)
  @receipts_of(id).any(((_, receipt)) => receipt.credit.on > day)
    or @warnings_of(id).any(((_, saved)) => saved.terms.given_on > day)
}

// This is quicker than `receipts_of`, since it doesn't copy the keys.
fn State.credits(self, id: Str) -> List<Credit> {
  claim result == @receipts_of(id).map(((_, receipt)) => receipt.counted())

  receipts = @receipts.all().under(id).values()
  prove if @receipts_of(id) returns rows { receipts == rows.map(row => row.1) }
  receipts.map(receipt => receipt.counted())
}

// A membership's credits and fines, and its dues as far as the day `through`.
pub fn State.ledger(self, id: Str, membership: Membership, through: Day) -> Ledger {
  // No payment or waiver is left out, counted twice, or taken from another family.
  claim result.credits == @receipts_of(id).map(((_, receipt)) => receipt.counted())

  rulebook = @rulebook()
  var charges = dues_between(rulebook, membership.dues_from, membership.last_day(through))
  for turn in @turns.all().under(id).values() {
    if turn.fine is some(fine) {
      charges.push(charge(rulebook, :fine, fine.due_on, fine.amount))
    }
  }

  Ledger(charges, @credits(id))
}

// How many of a membership's credits were recorded before a warning.
fn State.credits_before(self, id: Str, warning_id: Str) -> Size {
  claim result <= @receipts_of(id).size
  claim every at, (key, _) in @receipts_of(id) { (at < result) == (key.1 < warning_id) }

  earlier = @receipts.all().under(id).before((id, warning_id))
  spec found = earlier.plan.rows
  count = earlier.count()
  prove every key in found.keys() {
    key.0 == id and key.1 < warning_id and @receipts.row(key) is not none
  }

  proof {
    if @receipts_of(id) returns rows {
      prove every key in found.keys() {
        any row in rows { row.0 == key }
      }

      prove every (key, _) in rows { key.1 >= warning_id or found.has(key) }
      earlier_rows_come_first(rows, found.keys(), warning_id)
    }
  }

  count
}

// `keys` are those of the rows that were recorded before a warning, in any order.
proof fn earlier_rows_come_first(rows: [Row<Receipt>], keys: [(Text, Text)], warning_id: Str) {
  require are_in_order(rows), keys.all_distinct(key => key)
  require every key in keys {
    key.1 < warning_id and any row in rows { row.0 == key }
  }

  require every (key, _) in rows { key.1 >= warning_id or keys.has(key) }
  claim keys.size <= rows.size
  claim every at, (key, _) in rows { (at < keys.size) == (key.1 < warning_id) }

  split = rows.find_where(((key, _)) => key.1 >= warning_id) else rows.size
  pigeonhole(rows[..split], ((key, _)) => key, keys)
  pigeonhole(keys, key => key, rows[..split].map(((key, _)) => key))
}

spec fn recorded_after(receipts: [Row<Receipt>], warning_id: Str) -> [Credit] {
  receipts.filter(((key, _)) => key.1 >= warning_id).map(((_, receipt)) => receipt.counted())
}

fn State.warning(self, id: Str, warning_id: Str, saved: SavedWarning) -> Warning {
  claim result.id == warning_id
  claim result.terms == saved.terms and result.asked_for == saved.asked_for
  claim result.reprieved_on == @reprieves.row((id, warning_id))?.cleared_on
  claim result.credits_before <= @receipts_of(id).size
  claim @receipts_of(id).map(((_, receipt)) => receipt.counted())[result.credits_before..]
    == recorded_after(@receipts_of(id), warning_id)

  credits_before = @credits_before(id, warning_id)
  proof {
    if @receipts_of(id) returns rows {
      filter_none(rows[..credits_before], ((key, _)) => key.1 >= warning_id)
    }
  }

  reprieved_on = @reprieves.get((id, warning_id))?.cleared_on
  SavedWarning { terms, asked_for, .. } = saved
  Warning { id: warning_id, terms, asked_for, credits_before, reprieved_on }
}

// A membership's ledger, warnings and lapses, with its dues as far as `through`. That mustn't be
// before today, or a lapse could seem to be paid off when it wasn't. Today is enough to tell who is
// covered on any day, even a later one, since only a credit ends a lapse and none is saved ahead of
// its day.
pub fn State.account(self, id: Str, membership: Membership, through: Day) -> Account {
  claim result.ledger == @ledger(id, membership, through)
  claim result.lapses == find_lapses(result.ledger, result.warnings)

  // Each stored warning is in the account, and just the credits that were recorded after it can
  // count toward it.
  claim result.warnings.size == @warnings_of(id).size
  claim if @receipts_of(id) returns receipts {
    every at, (key, saved) in @warnings_of(id) {
      Warning { id: warning_id, terms, asked_for, credits_before, reprieved_on } =
        result.warnings[at]
      warning_id == key.1
        and terms == saved.terms
        and asked_for == saved.asked_for
        and reprieved_on == @reprieves.row(key)?.cleared_on
        and credits_before <= result.ledger.credits.size
        and result.ledger.credits[credits_before..] == recorded_after(receipts, key.1)
    }
  }

  warnings = @warnings_of(id).map(((key, saved)) => @warning(id, key.1, saved))
  Account(@ledger(id, membership, through), warnings)
}

// A standing gives what's owed on `day`, so one for a later day also needs the dues until then.
pub fn State.account_for_standing(
  self,
  id: Str,
  membership: Membership,
  day: Day,
  today: Day,
) -> Account {
  @account(id, membership, max(day, today))
}

// We're lapsed only if the records have a warning of ours that has run out, and on no day of its
// period did the payments and waivers that were recorded after it reach the sum that we were told.
// That leaves out a payment that it had allowed for, and that was moved away and back.
pub proof fn stored_lapse_follows_an_unmet_warning(
  state: State,
  id: Str,
  membership: Membership,
  through: Day,
  day: Day,
) {
  claim if state.account(id, membership, through) returns account
      and state.receipts_of(id) returns receipts
      and state.warnings_of(id) returns warnings
      and is_lapsed(account.lapses, day) {
    any (key, saved) in warnings {
      pay_by = saved.terms.given_on + Day(saved.terms.warning_days)
      pay_by < day and every chance: Day {
        if saved.terms.given_on <= chance <= pay_by {
          paid_toward(key.1, recorded_after(receipts, key.1), chance) < saved.asked_for
        }
      }
    }
  }

  if state.account(id, membership, through) returns account and is_lapsed(account.lapses, day) {
    lapse_follows_a_full_warning(account.ledger, account.warnings, day)
  }
}

pub fn State.terms(self, id: Str, account: Account) -> Terms {
  exceptions = @rulings.all().under(id).values().map(ruling => ruling.exception)
  Terms { rulebook: @rulebook(), lapses: account.lapses, exceptions }
}

// Someone's death and their status on that day, if the records now show that it was covered.
pub fn State.covered_death(self, id: Str, today: Day) -> (Death, Status)? {
  // The routes and `State.rules` both call this, so they'd share a slip in it.
  claim if result is some((death, status)) {
    status.is_covered
      and @people.row(id)?.life is some(life)
      and life.died_on == death.died_on
      and life.stay_on(death.died_on) is some(stay)
      and (stay.membership_id, stay.relation) == (death.membership_id, death.relation)
      and @memberships.row(stay.membership_id) is some(membership)
      and status
        == @terms(stay.membership_id, @account(stay.membership_id, membership, today))
          .status(Relative { id, life, stay }, death.died_on)
  }

  life = (try @people.get(id)).life
  died_on = try life.died_on
  stay = try life.stay_on(died_on)
  Stay { membership_id, relation, .. } = stay
  account = @account(membership_id, @membership(membership_id), today)
  status = @terms(membership_id, account).status(Relative { id, life, stay }, died_on)
  if not status.is_covered { return none }
  (Death { died_on, membership_id, relation }, status)
}

fn State.membership(self, id: Str) -> Membership {
  @memberships.get(id) else panic("a stay is in a membership, and none is ever removed")
}

// The payout that stands for someone, and its id.
pub fn State.payout_for(self, id: Str) -> (Text, Payout)? {
  @payouts.find(it => it.standing_for, id)
}

pub fn State.benefit_for(self, death: Death) -> PositiveAmount? {
  @rulebook().on(death.died_on).benefit_for(death.relation)
}

// How a benefit is divided, if it's paid on the day `on`.
pub fn State.sums_for(self, death: Death, benefit: Amount, on: Day) -> Sums {
  Death { died_on, membership_id, .. } = death
  ledger = @ledger(membership_id, @membership(membership_id), died_on)
  Sums(benefit, @rulebook().on(died_on), ledger, died_on, on)
}

// Few memberships have had a warning, and the rest needn't have their accounts worked out.
pub fn State.lapses(self, id: Str, today: Day) -> List<Lapse> {
  if @warnings.count_under(id) == 0 { return [] }
  @account(id, @memberships.get(id) else return [], today).lapses
}
