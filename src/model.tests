// A plain society that lives through one day at a time, and writes down each day's coverage at
// midnight. It never looks back, so if the server agrees with it, the server's past hasn't changed.
// It calls nothing of the server's.

pub type Home = Int where 0 <= it <= 1
pub type Who = Int where 0 <= it <= 3  // The first two hold the two homes, and the others move.

pub const waiting_days = 6
pub const grace_days = 1
pub const warning_days = 3
pub const reinstatement_days = 2
pub const dues = 20
pub const fine = 15
pub const dues_days = [0, 31, 61, 92, 122]  // the first of each month, counting from 2027-03-01

// `paid_since` has the amount of each payment and waiver that has come in since, by its receipt.
data Warned { last_chance: Int, asked_for: Int, paid_since: Map<Text, Int> = Map() }

data Books {
  charges: List<(Int, Int)> = [(0, dues)],  // the day and the amount
  paid: Int = 0,
  warnings: List<Warned> = [],
  lapsed_through: Int = -1,
  is_excepted_today: Bool = false,
}

data Member { home: Home?, is_listed: Bool = true, days_served: Int = 0 }

pub type Society {
  pub readonly today: Int = 0,
  pub readonly diary: List<List<Text>> = [],  // each past day's status of each person
  books: List<Books> = [Books {}, Books {}],
  members: List<Member> = [
    Member { home: 0 },
    Member { home: 1 },
    Member { home: 0 },
    Member { home: none },
  ],
}

pub fn Society.new() -> Society { Society {} }

fn Books.late(self, today: Int) -> Int {
  @charges.sum(((day, amount)) => if today - day > grace_days { amount } else { 0 })
}

fn Books.left_to_pay(self, warned: Warned, today: Int) -> Int {
  if today > warned.last_chance { return @late(today) - @paid }
  warned.asked_for - warned.paid_since.values().sum()
}

fn Books.has_cleared(self, warned: Warned, today: Int) -> Bool { @left_to_pay(warned, today) <= 0 }

// What's left to pay on the warnings that stand and run out first, if there are any.
pub fn Society.told_to_pay(self, home: Home) -> Int? {
  books = @books[home]
  unmet = books.warnings.filter(warned => not books.has_cleared(warned, @today))
  soonest = try unmet.map(warned => warned.last_chance).min()
  due_first = unmet.filter(warned => warned.last_chance == soonest)
  due_first.map(warned => books.left_to_pay(warned, @today)).max()
}

pub fn Society.pay(edit self, home: Home, receipt: Str, amount: Int) {
  @books[home].paid += amount
  for edit warned in @books[home].warnings { warned.paid_since[receipt] = amount }
}

pub fn Society.bounce(edit self, home: Home, receipt: Str, amount: Int) {
  @books[home].paid -= amount
  for edit warned in @books[home].warnings { _ = warned.paid_since.swap_remove(receipt) }
}

pub fn Society.miss_turn(edit self, home: Home) { @books[home].charges.push((@today, fine)) }
pub fn Society.except_today(edit self, home: Home) { @books[home].is_excepted_today = true }

// Returns whether there was anything to warn them about.
pub fn Society.warn(edit self, home: Home) -> Bool {
  today = @today
  edit books = @books[home]
  if books.paid >= books.late(today) { return false }
  if books.warnings.any(warned => not books.has_cleared(warned, today)) { return false }
  asked_for = books.late(today) - books.paid
  books.warnings.push(Warned { last_chance: today + warning_days, asked_for })
  true
}

pub fn Society.move(edit self, who: Who, home: Home?, is_listed: Bool) {
  @members[who].home = home
  @members[who].is_listed = is_listed
}

fn Society.status(self, member: Member) -> Text {
  books = @books[member.home else return "none"]
  if not member.is_listed { return "not_eligible" }
  if member.days_served < waiting_days { return "waiting" }
  has_run_out = books.warnings.any(warned => warned.last_chance < @today)
  if not has_run_out and books.lapsed_through < @today { return "covered" }
  if books.is_excepted_today { "covered_by_exception" } else { "lapsed" }
}

pub fn Society.end_day(edit self) {
  today = @today
  @diary.push(@members.map(member => @status(member)))
  for edit member in @members {
    if member.home is not none { member.days_served += 1 }
  }

  for edit books in @books {
    if books.warnings.any(
      warned => warned.last_chance < today and books.has_cleared(warned, today)
    ) {
      books.lapsed_through = today + reinstatement_days
    }

    books.warnings = books.warnings.filter(warned => not books.has_cleared(warned, today))
    books.is_excepted_today = false
    if dues_days.has(today + 1) { books.charges.push((today + 1, dues)) }
  }

  @today += 1
}
