// A plain society that lives through one day at a time, and writes down each day's coverage at
// midnight. It edits that diary only for a family that gains a backdated payment or deduction with
// a reason, so if the server agrees with it, nothing else has changed the server's past. It calls
// nothing of the server's.

pub type Home = Int where 0 <= it <= 1
pub type Who = Int where 0 <= it <= 4

// The versions of the bylaws that can be adopted. Any two differ in every column.
pub table Edition | waiting_days: Int | grace_days: Int | warning_days: Int
    | reinstatement_days: Int | dues: Int | due_day: Int | fine: Int | covers: Str {
  first   | 6  | 1 | 3 | 2 | 20 | 1 | 15 | "spouse child"
  strict  | 12 | 0 | 1 | 4 | 30 | 3 | 25 | "spouse sibling_in_law"
  lenient | 2  | 7 | 5 | 0 | 10 | 6 | 5  | "child child_in_law sibling other"
}

// In the first version, a child's benefit is less than a month's dues.
pub table benefit_in(edition: Edition, relation: Str) -> Int? {
  :first   | "holder" => 300
  :first   | "child"  => 15
  :strict  | "holder" => 400
  :strict  | "spouse" => 25
  :lenient | "spouse" => 200
  :lenient | "child"  => 100
  _        | _        => none
}

pub fn Edition.deducts_arrears(self) -> Bool { self != :lenient }

const first_days_of_months = [0, 31, 61, 92, 122, 153]  // counting from 2027-03-01

type Reason = dues | fine
data Charge { reason: Reason, due_on: Int, late_on: Int, amount: Int }

// A payment keeps its `serial` wherever it's moved.
data Payment { serial: Int, amount: Int }

// `allowed_for` has the serials of the payments that the family had when it was warned.
pub data Warned {
  last_chance: Int,
  asked_for: Int,
  reinstatement_days: Int,
  allowed_for: List<Int>,
}

// A line of a family's journal. A payment or a warning goes by the number of its line.
type Entry =
  | charged(Charge)
  | paid(Payment)
  | bounced(line: Int)
  | warned(Warned)
  | withdrawn(line: Int)
  | let_off_warning(line: Int)
  | let_off_dues
  | erased

// A family's money and warnings at one moment.
data Books {
  today: Int = 0,
  charges: List<Charge> = [],
  payments: Map<Int, Payment> = Map(),
  warnings: Map<Int, Warned> = Map(),
  let_off: Set<Int> = Set(),
  cleared_on: Map<Int, Int> = Map(),  // by the warning's line
  lapsed_through: Int = -1,
  was_lapsed: List<Bool> = [],  // on each day before today
}

fn Books.enter(edit self, line: Int, entry: Entry) {
  match entry {
    :charged(charge) => @charges.push(charge)
    :paid(payment) => @payments[line] = payment
    :bounced(payment) => { _ = @payments.swap_remove(payment) }
    :let_off_dues => @charges.retain(charge => charge.reason != :dues or charge.due_on != @today)
    :warned(warned) => @warnings[line] = warned
    :withdrawn(warning) => { _ = @warnings.swap_remove(warning) }
    :let_off_warning(warning) => { @let_off.add(warning) }
    :erased => {}
  }
}

// The charges that are left once the payments have gone to the oldest.
fn Books.unpaid(self) -> List<Charge> {
  var cash = @payments.values().sum(payment => payment.amount), unpaid = List<Charge>()
  for charge in @charges {
    if charge.amount > cash {
      unpaid.push(Charge { ..charge, amount: charge.amount - cash })
    }

    cash = max(cash - charge.amount, 0)
  }

  unpaid
}

fn Books.owed(self) -> Int { @unpaid().sum(charge => charge.amount) }

fn Books.arrears(self) -> Int {
  @unpaid().filter(charge => charge.late_on <= @today).sum(charge => charge.amount)
}

// The warnings that haven't been met, each with what's left to pay as its `asked_for`.
fn Books.unmet(self) -> Map<Int, Warned> {
  var unmet = Map<Int, Warned>()
  for line, warned in @warnings {
    toward = @payments.values().filter(payment => not warned.allowed_for.has(payment.serial))
    paid_since = toward.sum(payment => payment.amount)
    left = if @today > warned.last_chance { @arrears() } else { warned.asked_for - paid_since }
    if left > 0 and not @let_off.has(line) { unmet[line] = Warned { ..warned, asked_for: left } }
  }

  unmet
}

fn Books.is_lapsed(self) -> Bool {
  @today <= @lapsed_through or @warnings.any((_, warned) => warned.last_chance < @today)
}

// Whether each day was lapsed, up to and including today.
fn Books.lapsed_days(self) -> List<Bool> { @was_lapsed + [@is_lapsed()] }

fn Books.end_day(edit self) {
  @was_lapsed.push(@is_lapsed())
  unmet = @unmet()
  for line, warned in @warnings {
    if unmet.has(line) { continue }
    @cleared_on[line] = @today
    if warned.last_chance < @today {
      @lapsed_through = max(@lapsed_through, @today + warned.reinstatement_days)
    }
  }

  @warnings.retain((line, _) => unmet.has(line))
  @today += 1
}

// Lives through a journal from the first day, so that a backdated line takes effect on its date.
fn relive(journal: [(Int, Entry)], today: Int) -> Books {
  var books = Books {}
  loop {
    for line, (day, entry) in journal {
      if day == books.today { books.enter(line, entry) }
    }

    if books.today == today { return books }
    books.end_day()
  }
}

data Family {
  journal: List<(Int, Entry)> = [],
  books: Books = Books {},
  exceptions: List<(Int, Int)> = [],  // the first and last day of each
  closed_on: Int? = none,
}

// Returns the number of the new line.
fn Family.record(edit self, entry: Entry) -> Int {
  @books.enter(@journal.size, entry)
  @journal.push((@books.today, entry))
  @journal.size - 1
}

data Member {
  home: Home?,
  relation: Text = "other",
  died_on: Int? = none,  // They're still at home on the day of their death.
  days_served: Int = 0,
  wait: Int? = none,  // the waiting period that applies to them, once they have joined
}

fn Member.has_died(self) -> Bool { @died_on is not none }

// `line` is the deduction's, in the family's journal.
pub data Payout {
  who: Who,
  home: Home,
  on: Int,
  paid: Int,
  deducted: Int,
  line: Int?,
  stands: Bool = true,
}

pub type Society {
  pub readonly today: Int = 0,
  pub readonly diary: List<List<Text>> = [],  // each past day's `whereabouts` of each person
  pub readonly payouts: List<Payout> = [],
  editions: Map<Int, Edition> = Map.of_pairs([(0, Edition.first)]),  // by the day that each starts
  months_dues: (Int, Int) = (0, 0),                                  // the day and the amount
  last_serial: Int = 0,
  families: List<Family> = [Family {}, Family {}],
  members: List<Member> = [
    Member { home: 0, relation: "holder" },
    Member { home: 1, relation: "holder" },
    Member { home: 0, relation: "child" },
    Member { home: 0, relation: "spouse" },
    Member { home: none },
  ],
}

pub fn Society.new() -> Society {
  var society = Society {}
  society.begin_day()
  society
}

fn Society.bylaws_on(self, day: Int) -> Edition {
  for earlier in reverse 0..=day {
    if @editions.get(earlier) is some(edition) { return edition }
  }

  panic("there are bylaws from the first day")
}

fn Society.bylaws(self) -> Edition { @bylaws_on(@today) }

// These two return whether that's allowed.
pub fn Society.amend(edit self, edition: Edition, starts: Int) -> Bool {
  if starts <= @today + @bylaws().warning_days or @editions.has(starts) { return false }
  @editions[starts] = edition
  true
}

pub fn Society.withdraw_amendment(edit self, starts: Int) -> Bool {
  starts > @today and @editions.swap_remove(starts) is not none
}

// A charge is never late before an older one is.
fn Society.charge(edit self, home: Home, reason: Reason, amount: Int) {
  older = @families[home].books.charges.last()?.late_on else 0
  charge = Charge {
    reason,
    due_on: @today,
    late_on: max(@today + @bylaws().grace_days + 1, older),
    amount,
  }

  _ = @families[home].record(:charged(charge))
}

fn Society.is_closed(self, home: Home) -> Bool { @families[home].closed_on is not none }

// Of the warnings that stand, the one that runs out first, or of several, the one with most left.
pub fn Society.told_to_pay(self, home: Home) -> Warned? {
  @families[home].books.unmet().values().sorted_by(it => (it.last_chance, -it.asked_for)).first()
}

// The stage and what there is to pay, as in "warned 20.00".
pub fn Society.standing(self, home: Home) -> Text {
  books = @families[home].books
  if @is_closed(home) { return "closed {books.owed()}.00" }
  if @told_to_pay(home) is some(warned) {
    return "{if warned.last_chance < @today { "lapsed" } else { "warned" }} {warned.asked_for}.00"
  }

  if books.arrears() > 0 { return "needs_warning {books.arrears()}.00" }
  if books.owed() > 0 { "in_grace {books.owed()}.00" } else { "paid_up 0.00" }
}

// Returns the payment's line, or none if its date would cover a day that has lapsed and there's no
// reason for that.
pub fn Society.pay(edit self, home: Home, amount: Int, on: Int, has_reason: Bool) -> Int? {
  @last_serial += 1
  @credit(home, Payment { serial: @last_serial, amount }, on, has_reason)
}

fn Society.credit(edit self, home: Home, payment: Payment, on: Int, has_reason: Bool) -> Int? {
  journal = @families[home].journal + [(on, Entry.paid(payment))]
  books = relive(journal, @today)
  (was, now) = (@families[home].books.lapsed_days(), books.lapsed_days())
  if was != now and not has_reason { return none }

  var runs = List<(Int, Int)>()
  for day in 0..=@today {
    if was[day] == now[day] { continue }
    first = if runs.last()?.1 == day - 1 { runs.remove(runs.size - 1).0 } else { day }
    runs.push((first, day))
    if day < @today { @strike_out_lapse(home, day) }
  }

  edit family = @families[home]
  family.exceptions += runs
  family.journal = journal
  family.books = books
  family.journal.size - 1
}

fn Society.strike_out_lapse(edit self, home: Home, day: Int) {
  for edit entry in @diary[day] {
    if entry.starts_with("{home} ") {
      entry = entry.replace("lapsed", "covered").replace("covered_by_exception", "covered")
    }
  }
}

pub fn Society.bounce(edit self, home: Home, line: Int) {
  _ = @families[home].record(:bounced(line))
}

// Moves a payment to the family `to`, and returns its line there. It's erased from this one's
// journal. They're let off any warning that they met on an earlier day, and any that would then
// lapse a day that has come.
pub fn Society.move_payment(edit self, home: Home, line: Int, to: Home) -> Int {
  edit family = @families[home]
  (on, :paid(payment)) = copy family.journal[line] else panic("that line isn't a payment")
  family.journal[line].1 = :erased

  was = family.books.lapsed_days()
  open_days = family.closed_on else @today + 1
  for warning, day in family.books.cleared_on {
    var alone = copy family.journal
    for at, (_, entry) in family.journal {
      if entry is :warned(_) and at != warning { alone[at].1 = :erased }
    }

    now = relive(alone, @today).lapsed_days()
    was_met = family.journal[warning].1 is :warned(warned) and day <= warned.last_chance
    if was_met or any past in 0..open_days { now[past] and not was[past] } {
      family.journal.push((day, :let_off_warning(warning)))
    }
  }

  family.books = relive(family.journal, @today)
  @credit(to, payment, on, has_reason: true) else panic("a move has a reason")
}

// Returns whether the membership was open on that day.
pub fn Society.miss_turn(edit self, home: Home, on: Int) -> Bool {
  if @families[home].closed_on is some(closed) and closed <= on { return false }
  @charge(home, :fine, @bylaws_on(on).fine)
  true
}

pub fn Society.except_today(edit self, home: Home) {
  @families[home].exceptions.push((@today, @today))
}

pub fn Society.exceptions(self, home: Home) -> List<(Int, Int)> { @families[home].exceptions }

// Returns the warning's line and what it tells them, if there was anything to warn them about.
pub fn Society.warn(edit self, home: Home) -> (Int, Warned)? {
  asked_for = @families[home].books.arrears()
  if asked_for == 0 or @is_closed(home) or @told_to_pay(home) is not none { return none }
  bylaws = @bylaws()
  warned = Warned {
    last_chance: @today + bylaws.warning_days,
    asked_for,
    reinstatement_days: bylaws.reinstatement_days,
    allowed_for: @families[home].books.payments.map((_, payment) => payment.serial),
  }

  (@families[home].record(:warned(warned)), warned)
}

// Returns whether the warning could still be withdrawn.
pub fn Society.withdraw_warning(edit self, home: Home, line: Int) -> Bool {
  (_, :warned(warned)) = @families[home].journal[line] else panic("that line isn't a warning")
  if warned.last_chance < @today { return false }
  _ = @families[home].record(:withdrawn(line))
  true
}

// Who is a household's holder, say, or their spouse.
pub fn Society.find(self, home: Home, relation: Str) -> Who? {
  Who(try @members.find_where(member => member.home == home and member.relation == relation))
}

// Each of these returns whether it's allowed, and changes nothing if it isn't.
pub fn Society.move(edit self, who: Who, home: Home, relation: Str) -> Bool {
  if @members[who].has_died() or @is_closed(home) { return false }
  if relation == "holder" and @find(home, "holder") is some(holder) and holder != who {
    return false
  }

  @members[who].home = home
  @members[who].relation = relation
  true
}

pub fn Society.leave(edit self, who: Who) -> Bool {
  if @members[who].has_died() or @members[who].home is none { return false }
  @members[who].home = none
  true
}

pub fn Society.die(edit self, who: Who) -> Bool {
  if @members[who].has_died() { return false }
  @members[who].died_on = @today
  true
}

pub fn Society.marry(edit self, who: Who, newcomer: Who) -> Bool {
  member = @members[who]
  home = member.home else return false
  if @find(home, "holder") == newcomer { return false }
  match member.relation {
    "holder" => @find(home, "spouse") is none and @move(newcomer, home, "spouse")
    "child" | "sibling" => @move(newcomer, home, "{member.relation}_in_law")
    else => @move(newcomer, home, "other")
  }
}

// A living holder becomes the spouse of a spouse who takes over, and anyone else's parent.
pub fn Society.take_over(edit self, home: Home, who: Who) -> Bool {
  successor = @members[who]
  if successor.home != home or successor.relation == "holder" or successor.has_died() {
    return false
  }

  if @find(home, "holder") is some(holder) {
    becomes = if successor.relation == "spouse" { "spouse" } else { "parent" }
    if not @move(holder, home, becomes) { return false }
  }

  @move(who, home, "holder")
}

pub fn Society.close(edit self, home: Home) -> Bool {
  if @is_closed(home) or @members.any(member => member.home == home and member.has_died()) {
    return false
  }

  for edit member in @members {
    if member.home == home { member.home = none }
  }

  @families[home].closed_on = @today
  _ = @families[home].record(:let_off_dues)
  true
}

pub fn Society.relation(self, who: Who) -> Text { @members[who].relation }

// Returns the status, and then the three sums or the refusal.
pub fn Society.pay_benefit(edit self, who: Who, on: Int, amount: Int?, has_reason: Bool) -> Text {
  died_on = @members[who].died_on else return "409 no_death"
  if @payouts.any(payout => payout.who == who and payout.stands) { return "409 already_paid" }

  var at_midnight = copy self
  at_midnight.end_day()
  [home_text, relation, "covered" | "covered_by_exception"] =
    at_midnight.diary[died_on][who].words().list() else return "409 not_covered"
  home = Home(home_text.to_int() else panic("an entry begins with the household"))

  bylaws = @bylaws_on(died_on)
  set = benefit_in(bylaws, relation)
  if set is none and (amount is none or not has_reason) { return "409 no_benefit" }
  if set is not none and amount is not none { return "409 benefit_is_set" }
  if on < died_on { return "409 too_soon" }

  benefit = set else amount else panic("one of them is given")
  deducted = if bylaws.deducts_arrears() {
    @families[home].behind(died_on, on).clamp(0, benefit)
  } else {
    0
  }

  var line: Int? = none
  if deducted > 0 {
    line = @pay(home, deducted, on, has_reason) else return "409 would_cover_the_past"
  }

  @payouts.push(Payout { who, home, on, paid: benefit - deducted, deducted, line })
  "201 {benefit}.00 {deducted}.00 {benefit - deducted}.00"
}

// What was late by one day, less what was paid by another and hasn't bounced.
fn Family.behind(self, late_by: Int, paid_by: Int) -> Int {
  var behind =
    @books.charges.filter(charge => charge.late_on <= late_by).sum(charge => charge.amount)
  for line, payment in @books.payments {
    if @journal[line].0 <= paid_by { behind -= payment.amount }
  }

  behind
}

// Returns whether it stood.
pub fn Society.reverse_payout(edit self, at: Size) -> Bool {
  if not replace(edit @payouts[at].stands, false) { return false }
  if @payouts[at].line is some(line) { @bounce(@payouts[at].home, line) }
  true
}

// Whoever could be paid for today without an amount, as in "person 2 15.00 15.00 0.00".
pub fn Society.unpaid(self) -> List<Text> {
  var found = List<(Int, Text)>()
  for who, member in @members {
    var supposed = copy self
    outcome = supposed.pay_benefit(Who(who), @today, none, has_reason: false)
    if (member.died_on, outcome.strip_prefix("201 ")) is (some(died_on), some(sums)) {
      found.push((died_on, "person {who} {sums}"))
    }
  }

  found.sorted().map(((_, text)) => text)
}

// The lapsed days, from `on` until yesterday, that someone spent in a household other than `to`.
pub fn Society.lapsed_days_away(self, who: Who, to: Home?, on: Int) -> List<Int> {
  var days = List<Int>()
  for day in on..@today {
    for home in 0..2 {
      was_there = @diary[day][who].starts_with("{home} ")
      if was_there and to != Home(home) and @families[home].books.was_lapsed[day] { days.push(day) }
    }
  }

  days
}

// As in "0 child covered", for the first household.
fn Society.whereabouts(self, member: Member) -> Text {
  home = member.home else return "none"
  "{home} {member.relation} {@status(member, @families[home])}"
}

fn Society.status(self, member: Member, family: Family) -> Text {
  is_eligible = member.relation == "holder" or @bylaws().covers.words().has(member.relation)
  if not is_eligible { return "not_eligible" }
  if member.days_served < (member.wait else panic("they have joined")) { return "waiting" }
  if not family.books.is_lapsed() { return "covered" }
  is_excepted = family.exceptions.any(((first, last)) => first <= @today <= last)
  if is_excepted { "covered_by_exception" } else { "lapsed" }
}

fn Society.begin_day(edit self) {
  if first_days_of_months.has(@today) {
    @months_dues = (@today + @bylaws().due_day - 1, @bylaws().dues)
  }

  (due_on, amount) = @months_dues
  if due_on != @today { return }
  for home in 0..2 {
    if not @is_closed(home) { @charge(home, :dues, amount) }
  }
}

pub fn Society.end_day(edit self) {
  waiting_days = @bylaws().waiting_days
  for edit member in @members {
    if member.wait is some(wait) {
      member.wait = min(wait, waiting_days)
    } else if member.home is not none {
      member.wait = waiting_days
    }
  }

  @diary.push(@members.map(member => @whereabouts(member)))
  for edit member in @members {
    if member.home is not none { member.days_served += 1 }
    if member.has_died() { member.home = none }
  }

  for edit family in @families { family.books.end_day() }

  @today += 1
  @begin_day()
}
