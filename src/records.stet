// Gathers stored rows into the plain values that rules/ works on.
part of state

pub fn State.has_bylaws_on(self, day: Day) -> Bool { @bylaws.all().through(Int(day)).count() > 0 }

pub fn State.rulebook(self) -> Rulebook {
  versions = @bylaws.all().values()
  if versions.is_empty() { panic("bylaws come before any membership") }
  Rulebook { versions }
}

pub data Resident { id: Text, person: Person, stay: Stay }

pub fn Resident.relative(self) -> Relative { Relative { id: @id, life: @person.life, stay: @stay } }

// Those who are in a household on a day, with its holder first.
pub fn State.household(self, membership_id: Str, day: Day) -> List<Resident> {
  var residents = List<Resident>()
  for row in @people.all_with_key(it => it.membership, membership_id) {
    person = row.value()
    if person.life.stay_on(day) is some(stay) and stay.membership_id == membership_id {
      residents.push(Resident { id: row.key(), person, stay })
    }
  }

  residents.sorted_by(resident => Int(resident.stay.relation))
}

// Every stay that anyone has had in a household.
fn State.stays_in(self, membership_id: Str) -> List<Stay> {
  @people
    .all_with_key(it => it.membership, membership_id)
    .values()
    .flat_map(person => person.life.stays.filter(stay => stay.membership_id == membership_id))
}

// A membership's credits and fines, and its dues as far as the day `through`.
pub fn State.ledger(self, id: Str, membership: Membership, through: Day) -> Ledger {
  last = if membership.closed_on is some(closed) { min(closed - 1, through) } else { through }
  rulebook = @rulebook()
  var charges = dues_between(rulebook, membership.dues_from, last)
  for turn in @turns.all().under(id).values() {
    if turn.fine is some(fine) {
      charges.push(charge(rulebook, :fine, fine.due_on, fine.amount))
    }
  }

  Ledger(charges, @receipts.all().under(id).values().map(receipt => receipt.credit))
}

// Ids sort in the order that they were made, so they tell which credits came before a warning.
fn State.demand(self, id: Str, warning_id: Str, notice: Notice) -> Demand {
  credits_before = @receipts.all().under(id).before((id, warning_id)).count()
  Demand { warning: notice.warning, asked_for: notice.asked_for, credits_before }
}

// `through` mustn't be before today, or a lapse could seem to be paid off when it wasn't.
pub fn State.account(self, id: Str, membership: Membership, through: Day) -> Account {
  notices = @notices.all().under(id).to_list()
  demands = notices.map((((_, warning_id), notice)) => @demand(id, warning_id, notice))
  Account(@ledger(id, membership, through), demands)
}

pub fn State.terms(self, id: Str, account: Account) -> Terms {
  exceptions = @rulings.all().under(id).values().map(ruling => ruling.exception)
  Terms { rulebook: @rulebook(), lapses: account.lapses, exceptions }
}
