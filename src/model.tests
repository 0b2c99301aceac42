// A plain society that lives through one day at a time, and writes down each day's coverage at
// midnight. It never edits that diary, so if the server agrees with it, the server's past hasn't
// changed. It calls nothing of the server's.

pub type Home = Int where 0 <= it <= 1
pub type Who = Int where 0 <= it <= 3  // The first two hold the two homes, and the others move.

pub const waiting_days = 6
pub const grace_days = 1
pub const warning_days = 3
pub const reinstatement_days = 2
pub const dues = 20
pub const fine = 15
pub const dues_days = [0, 31, 61, 92, 122]  // the first of each month, counting from 2027-03-01

data Charge { due_on: Int, late_on: Int, amount: Int }
pub data Warned { last_chance: Int, asked_for: Int }

// A line of a family's journal. A payment or a warning goes by the number of its line.
type Entry =
  | charged(Charge)
  | paid(Int)
  | bounced(line: Int)
  | warned(Warned)
  | withdrawn(line: Int)

// A family's money and warnings at one moment.
data Books {
  today: Int = 0,
  charges: List<Charge> = [],
  payments: Map<Int, Int> = Map(),
  warnings: Map<Int, Warned> = Map(),
  lapsed_through: Int = -1,
  was_lapsed: List<Bool> = [],  // on each day before today
}

fn Books.enter(edit self, line: Int, entry: Entry) {
  match entry {
    :charged(charge) => @charges.push(charge)
    :paid(amount) => @payments[line] = amount
    :bounced(payment) => { _ = @payments.swap_remove(payment) }
    :warned(warned) => @warnings[line] = warned
    :withdrawn(warning) => { _ = @warnings.swap_remove(warning) }
  }
}

// The charges that are left once the payments have gone to the oldest.
fn Books.unpaid(self) -> List<Charge> {
  var cash = @payments.values().sum(), unpaid = List<Charge>()
  for charge in @charges {
    if charge.amount > cash {
      unpaid.push(Charge { ..charge, amount: charge.amount - cash })
    }

    cash = max(cash - charge.amount, 0)
  }

  unpaid
}

fn Books.owed(self) -> Int { @unpaid().sum(charge => charge.amount) }

fn Books.arrears(self) -> Int {
  @unpaid().filter(charge => charge.late_on <= @today).sum(charge => charge.amount)
}

// The warnings that haven't been met, each with what's left to pay as its `asked_for`.
fn Books.unmet(self) -> Map<Int, Warned> {
  var unmet = Map<Int, Warned>()
  for line, warned in @warnings {
    paid_since = @payments.filter_map((at, amount) => if at > line { amount } else { none }).sum()
    left = if @today > warned.last_chance { @arrears() } else { warned.asked_for - paid_since }
    if left > 0 { unmet[line] = Warned { ..warned, asked_for: left } }
  }

  unmet
}

fn Books.is_lapsed(self) -> Bool {
  @today <= @lapsed_through or @warnings.any((_, warned) => warned.last_chance < @today)
}

fn Books.end_day(edit self) {
  @was_lapsed.push(@is_lapsed())
  unmet = @unmet()
  for line, warned in @warnings {
    if warned.last_chance < @today and not unmet.has(line) {
      @lapsed_through = @today + reinstatement_days
    }
  }

  @warnings.retain((line, _) => unmet.has(line))
  @today += 1
}

// Lives through a journal from the first day, so that a backdated line takes effect on its date.
fn relive(journal: [(Int, Entry)], today: Int) -> Books {
  var books = Books {}
  loop {
    for line, (day, entry) in journal {
      if day == books.today { books.enter(line, entry) }
    }

    if books.today == today { return books }
    books.end_day()
  }
}

data Family {
  journal: List<(Int, Entry)> = [],
  books: Books = Books {},
  is_excepted_today: Bool = false,
}

// Returns the number of the new line.
fn Family.record(edit self, entry: Entry) -> Int {
  @books.enter(@journal.size, entry)
  @journal.push((@books.today, entry))
  @journal.size - 1
}

data Member { home: Home?, is_listed: Bool = true, days_served: Int = 0 }

pub type Society {
  pub readonly today: Int = 0,
  pub readonly diary: List<List<Text>> = [],  // each past day's status of each person
  families: List<Family> = [Family {}, Family {}],
  members: List<Member> = [
    Member { home: 0 },
    Member { home: 1 },
    Member { home: 0 },
    Member { home: none },
  ],
}

pub fn Society.new() -> Society {
  var society = Society {}
  society.begin_day()
  society
}

fn Society.charge(edit self, home: Home, amount: Int) {
  charge = Charge { due_on: @today, late_on: @today + grace_days + 1, amount }
  _ = @families[home].record(:charged(charge))
}

// Of the warnings that stand, the one that runs out first, or of several, the one with most left.
pub fn Society.told_to_pay(self, home: Home) -> Warned? {
  @families[home].books.unmet().values().sorted_by(it => (it.last_chance, -it.asked_for)).first()
}

// The stage and what there is to pay, as in "warned 20.00".
pub fn Society.standing(self, home: Home) -> Text {
  books = @families[home].books
  if @told_to_pay(home) is some(warned) {
    return "{if warned.last_chance < @today { "lapsed" } else { "warned" }} {warned.asked_for}.00"
  }

  if books.arrears() > 0 { return "needs_warning {books.arrears()}.00" }
  if books.owed() > 0 { "in_grace {books.owed()}.00" } else { "paid_up 0.00" }
}

// Returns the payment's line, or none if its date would cover a day that has lapsed.
pub fn Society.pay(edit self, home: Home, amount: Int, on: Int) -> Int? {
  edit family = @families[home]
  journal = family.journal + [(on, Entry.paid(amount))]
  (was, now) = (family.books, relive(journal, family.books.today))
  if (was.was_lapsed, was.is_lapsed()) != (now.was_lapsed, now.is_lapsed()) { return none }
  family.journal = journal
  family.books = now
  family.journal.size - 1
}

pub fn Society.bounce(edit self, home: Home, line: Int) {
  _ = @families[home].record(:bounced(line))
}

pub fn Society.miss_turn(edit self, home: Home) { @charge(home, fine) }
pub fn Society.except_today(edit self, home: Home) { @families[home].is_excepted_today = true }

// Returns the warning's line and what it tells them, if there was anything to warn them about.
pub fn Society.warn(edit self, home: Home) -> (Int, Warned)? {
  asked_for = @families[home].books.arrears()
  if asked_for == 0 or @told_to_pay(home) is not none { return none }
  warned = Warned { last_chance: @today + warning_days, asked_for }
  (@families[home].record(:warned(warned)), warned)
}

// Returns whether the warning could still be withdrawn.
pub fn Society.withdraw_warning(edit self, home: Home, line: Int) -> Bool {
  (_, :warned(warned)) = @families[home].journal[line] else panic("that line isn't a warning")
  if warned.last_chance < @today { return false }
  _ = @families[home].record(:withdrawn(line))
  true
}

pub fn Society.move(edit self, who: Who, home: Home?, is_listed: Bool) {
  @members[who].home = home
  @members[who].is_listed = is_listed
}

fn Society.status(self, member: Member) -> Text {
  family = @families[member.home else return "none"]
  if not member.is_listed { return "not_eligible" }
  if member.days_served < waiting_days { return "waiting" }
  if not family.books.is_lapsed() { return "covered" }
  if family.is_excepted_today { "covered_by_exception" } else { "lapsed" }
}

fn Society.begin_day(edit self) {
  if not dues_days.has(@today) { return }
  for home in 0..2 { @charge(home, dues) }
}

pub fn Society.end_day(edit self) {
  @diary.push(@members.map(member => @status(member)))
  for edit member in @members {
    if member.home is not none { member.days_served += 1 }
  }

  for edit family in @families {
    family.books.end_day()
    family.is_excepted_today = false
  }

  @today += 1
  @begin_day()
}
