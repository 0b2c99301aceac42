// The bylaws that officers enter.
import json { Json }
import ./calendar { Day }
import ./money { Amount, PositiveAmount }

// What someone is to the holder of the membership that they live under.
pub table Relation | words: Str {
  holder           | "holder"
  spouse           | "spouse"
  child            | "child"
  child_in_law     | "child-in-law"
  grandchild       | "grandchild"
  parent           | "parent"
  parent_in_law    | "parent-in-law"
  grandparent      | "grandparent"
  sibling          | "sibling"
  sibling_in_law   | "sibling-in-law"
  other            | "other relative"
}

pub type DayCount = Int where 0 <= it <= 3_660
pub type WarningDays = Int where 1 <= it <= 3_660
pub type DayOfMonth = Int where 1 <= it <= 31
pub type Age = Int where 1 <= it <= 150

// A kind of relative that's covered. With `under_age`, that ends on the birthday of that age.
pub data Covered { relation: Relation, under_age: Age? = none }

pub type CoveredList = List<Covered>
  where names_each_once(it),
    "must name each relation once, and not the holder, who's always covered"

fn names_each_once(covers: [Covered]) -> Bool {
  Relation.all.all(relation => covers.count(covered => covered.relation == relation) <= 1)
    and covers.all(covered => covered.relation != :holder)
}

// What's paid for the death of a kind of relative. One who isn't covered would need an exception.
pub data Benefit { relation: Relation, amount: PositiveAmount }

pub type BenefitList = List<Benefit> where has_one_for_each(it), "must name each relation once"

fn has_one_for_each(benefits: [Benefit]) -> Bool {
  Relation.all.all(relation => benefits.count(benefit => benefit.relation == relation) <= 1)
}

// One version of the bylaws. It's in force from `effective_on` until the next version is.
pub data Bylaws {
  effective_on: Day,
  covers: CoveredList,
  waiting_days: DayCount,
  newborns_wait: Bool = true,
  monthly_dues: Amount,
  due_day: DayOfMonth = 1,
  missed_turn_fine: Amount = 0,
  grace_days: DayCount,
  warning_days: WarningDays,
  reinstatement_days: DayCount = 0,
  benefits: BenefitList = [],
  deducts_arrears: Bool = false,
}

pub Bylaws is Json

pub fn Bylaws.terms_for(self, relation: Relation) -> Covered? {
  @covers.first_where(covered => covered.relation == relation)
}

pub fn Bylaws.benefit_for(self, relation: Relation) -> PositiveAmount? {
  claim every benefit in @benefits { benefit.relation != relation or result is not none }
  claim if result is some(amount) { @benefits.has(Benefit { relation, amount }) }

  @benefits.first_where(benefit => benefit.relation == relation)?.amount
}

// Every version of the bylaws, oldest first.
pub data Rulebook { versions: List<Bylaws> } where versions.size > 0

// The first version also stands for the days before it, when there were no memberships.
pub fn Rulebook.on(self, day: Day) -> Bylaws {
  // The routes, the claims and `State.rules` all call this, so they'd share a slip in it.
  claim any at, version in @versions {
    version == result
      and (version.effective_on <= day or at == 0)
      and every later in @versions[at + 1..] { later.effective_on > day }
  }

  @versions.last_where(version => version.effective_on <= day) else @versions[0]
}

// A decision that could take coverage away, such as an amendment, waits as long as a lapse would.
pub fn Rulebook.last_day_of_notice(self, today: Day) -> Day { today + Day(@on(today).warning_days) }
