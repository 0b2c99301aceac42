// These tests run the real server on a simulated network, disk and clock. Each starts on
// 2027-03-01.
import json
import tasks
import server/access_test { Customer }
import server/request_search
import server/scenarios { Reply, TestClient, as_user, kill, start }
import ./model { benefit_in, Edition, Home, Society, Who }
import ./rules/bylaws { Relation }
import ./rules/money { Money }
import ./scenes/parish { enroll, enroll_parish, Family, Parish, pass_along, with_parish }
import ./scenes/requests {
  add_person, appoint, benefit_bylaws, body, bylaws_from, date_after, exceptions_of, first_bylaws,
  giving, household, last_minute, log_in, march, moving, open_membership, opening, outcome,
  pass_days, refusal, set_date_back, status_on, unpaid_deaths, wedding,
}

pub fn with_server(scene: fn()) {
  scenarios.run(main, settings: ["CHAIR_NAME=abebe", "CHAIR_PASSWORD=abebe password"], scene)
}

// It's March 10. The scene is given the Bekeles' 60.00, which was posted to the Dawits on March 2.
fn with_mistake(scene: fn(Parish, Str)) {
  with_parish(parish => {
    pass_days(1)
    payment = `{"amount": 60, "note": "receipt 41"}`
    id = parish.chair.post("/memberships/{parish.dawits.id}/payments", payment).text_at("id")
    pass_days(8)
    scene(parish, id)
  }, benefit_bylaws)
}

test "a moved payment is the right family's from its date, and never was the other's"
    with scenarios {
  with_mistake((parish, id) => {
    Parish { chair, bekeles, dawits, .. } = parish
    credit =
      `"kind":"payment","on":"2027-03-02","amount":60.00,"note":"receipt 41","reversed_on":null`
    minutes = chair.get("/minutes").int_at("items.size")
    moved = dawits.try_to_transfer(id, bekeles.id)
    expect moved.status() == 201 and moved.text_at("id") != id
    expect moved.body.ends_with("{credit},\"moved_from\":\"{dawits.id}\",\"moved_to\":null}")
    expect bekeles.statement().json_at("credits") == "[{moved.body}]"
    expect dawits.statement().json_at("credits")
      == "[\{\"id\":\"{id}\",{credit},\"moved_from\":null,\"moved_to\":\"{bekeles.id}\"}]"

    expect parish.owed() == "20.00 80.00"
    expect bekeles.stage() == "in_grace 20.00"
    expect dawits.stage() == "needs_warning 60.00"
    expect chair.get("/minutes").int_at("items.size") == minutes + 1
    for about in [bekeles.id, dawits.id] {
      expect last_minute(chair, about)
        == "Moved the payment of 60.00 on 2027-03-02 from the Dawit household to the Bekele household. Reason: wrong account"
    }

    expect parish.owed(march(5)) == "20.00 80.00" and parish.owed(march(1)) == "80.00 80.00"
    earlier = dawits.statement(march(5))
    expect [0, 1, 2, 3].all(at => earlier.json_at("charges.{at}.settled") == "0.00")
  })
}

test "a moved payment counts toward a warning, even one that was given after its date"
    with scenarios {
  with_parish(parish => {
    Parish { chair, bekeles, dawits, bekele, .. } = parish
    (amount, is_early) = (Money(each(60, 25)), each(false, true))
    var id = if is_early { dawits.pay(amount, "2027-02-20") } else { "" }
    expect bekeles.warn() == "60.00 by 2027-03-15"
    pass_days(1)
    if not is_early { id = dawits.pay(amount) }
    pass_days(13)
    _ = dawits.transfer(id, bekeles)
    expect bekeles.stage() == if amount == 60 { "needs_warning 20.00" } else { "warned 35.00" }

    pass_days(1)
    expect (status_on(chair, bekele, march(16)), bekeles.stage())
      == if amount == 60 { ("covered", "needs_warning 20.00") } else { ("lapsed", "lapsed 55.00") }
  })
}

test "a payment that has moved can't be moved or reversed, but the new credit can move back"
    with scenarios {
  with_mistake((parish, id) => {
    Parish { bekeles, dawits, .. } = parish
    new_id = dawits.transfer(id, bekeles)
    pass_days(1)
    expect refusal(dawits.try_to_transfer(id, each(bekeles.id, dawits.id))) == "409 moved"
    expect refusal(dawits.try_to_reverse(id)) == "409 moved"
    expect bekeles.try_to_transfer(new_id, dawits.id).text_at("moved_from") == bekeles.id

    expect parish.owed() == "80.00 20.00" and parish.owed(march(5)) == "80.00 20.00"
    (twice, once) = (dawits.statement(), bekeles.statement())
    expect (twice.int_at("credits.size"), once.int_at("credits.size")) == (2, 1)
    expect [0, 1].all(at => twice.json_at("credits.{at}.amount") == "60.00")
    expect ["from", "to"].all(way => once.text_at("credits.0.moved_{way}") == dawits.id)
  })
}

test "a moved payment is reversed as any other is, and then can't be moved" with scenarios {
  with_mistake((parish, id) => {
    Parish { bekeles, dawits, .. } = parish
    new_id = dawits.transfer(id, bekeles)
    pass_days(2)
    expect bekeles.try_to_reverse(new_id).text_at("moved_from") == dawits.id
    expect parish.owed() == "80.00 80.00" and parish.owed(march(11)) == "20.00 80.00"
    expect refusal(bekeles.try_to_transfer(new_id, each(dawits.id, bekeles.id))) == "409 reversed"
  })
}

test "a move that's refused saves nothing" with scenarios {
  with_mistake((parish, id) => {
    Parish { chair, bekeles, dawits, .. } = parish
    opened =
      [2, 3].map(day => open_membership(chair, add_person(chair, "Hana", "1990-01-01"), march(day)))
    waiver_id = dawits.waive(5)
    expect dawits.try_to_reverse(waiver_id).status() == 200
    minutes = chair.get("/minutes").body

    expect refusal(dawits.try_to_transfer(id, dawits.id)) == "409 same_membership"
    expect refusal(dawits.try_to_transfer(id, opened[1])) == "409 too_soon"
    expect refusal(dawits.try_to_transfer(waiver_id, dawits.id)) == "409 not_a_payment"
    for (from, credit_id, to) in [
      (dawits, id, "nowhere"),
      (dawits, waiver_id, "nowhere"),
      (Family { ..dawits, id: "nowhere" }, id, bekeles.id),
      (dawits, "nothing", bekeles.id),
      (bekeles, id, dawits.id),
    ] {
      expect from.try_to_transfer(credit_id, to).status() == 404
    }

    expect dawits.try_to_transfer(id, bekeles.id, reason: " ").status() == 400
    unexplained = body([("membership_id", bekeles.id)])
    expect chair.post("/memberships/{dawits.id}/credits/{id}/transfer", unexplained).status() == 400
    expect chair.get("/minutes").body == minutes and parish.owed() == "80.00 20.00"
    expect dawits.try_to_transfer(id, opened[0]).status() == 201
  })
}

test "a closed membership gives and receives a payment" with scenarios {
  with_mistake((parish, id) => {
    Parish { chair, bekeles, dawits, .. } = parish
    closing = body([("on", march(5)), ("reason", "moved away")])
    for family in [bekeles, dawits] {
      expect chair.post("/memberships/{family.id}/closing", closing).status() == 200
    }

    _ = dawits.transfer(id, bekeles)
    expect parish.owed() == "20.00 80.00"
  })
}

test "a later benefit goes by the family's own money, and its deduction can't be moved"
    with scenarios {
  with_mistake((parish, id) => {
    Parish { chair, bekeles, dawits, dawit, .. } = parish
    parish.record_death(dawit, march(5))
    expect outcome(chair.get("/people/{dawit}/benefit")) == "200 3000.00 0.00 3000.00"
    _ = dawits.transfer(id, bekeles)
    expect outcome(chair.get("/people/{dawit}/benefit")) == "200 3000.00 60.00 2940.00"

    payout_id = chair.post("/people/{dawit}/benefit", `{"paid_to": "Hana"}`).text_at("id")
    expect refusal(dawits.try_to_transfer(payout_id, bekeles.id)) == "409 not_a_payment"
  })
}

test "a move that takes the right family's days out of a lapse records them" with scenarios {
  with_parish(parish => {
    Parish { chair, bekeles, dawits, bekele, .. } = parish
    _ = bekeles.warn()
    id = dawits.pay(60)
    pass_days(17)
    expect status_on(chair, bekele, march(16)) == "lapsed"
    _ = dawits.transfer(id, bekeles)
    expect exceptions_of(chair, bekeles.id) == ["2027-03-16 2027-03-18 wrong account"]
    expect exceptions_of(chair, dawits.id).is_empty()
    expect status_on(chair, bekele, march(16)) == "covered"
    expect bekeles.stage() == "needs_warning 20.00"
  })
}

// The Dawits are warned on March 1, and the Bekeles' 60.00 is posted to them the next day.
fn with_mistake_in_warning(scene: fn(Parish, Str)) {
  with_parish(parish => {
    dawits = parish.dawits
    expect dawits.warn() == "60.00 by 2027-03-15"
    pass_days(1)
    scene(parish, dawits.pay(60))
  })
}

test "a warning that's still running stands again only on the day that a moved payment met it"
    with scenarios {
  with_mistake_in_warning((parish, id) => {
    Parish { chair, bekeles, dawits, dawit, .. } = parish
    days = each(0, 1, 8, 13)
    pass_days(days)
    _ = dawits.transfer(id, bekeles)
    expect (dawits.stage(), status_on(chair, dawit, march(16))) == match days {
      0 => ("warned 60.00", "lapsed")
      13 => ("needs_warning 80.00", "covered")
      else => ("needs_warning 60.00", "covered")
    }
  })
}

const stays_cleared = " The warning of 2027-03-01 to the Dawit household stays cleared. "

test "a warning that was met on an earlier day stays met, and the debt takes a new one"
    with scenarios {
  with_parish(parish => {
    Parish { chair, bekeles, dawits, dawit, .. } = parish
    expect dawits.warn() == "60.00 by 2027-03-15"
    pass_days(1)
    id = dawits.pay(25)
    pass_days(3)
    _ = dawits.pay(35)
    pass_days(10)
    _ = dawits.transfer(id, bekeles)
    expect last_minute(chair, dawits.id).contains(stays_cleared)

    pass_days(1)
    expect status_on(chair, dawit, march(16)) == "covered"
    expect dawits.stage() == "needs_warning 45.00"
    expect dawits.warn() == "45.00 by 2027-03-30"
    expect [30, 31].map(day => status_on(chair, dawit, march(day))) == ["covered", "lapsed"]
  })
}

test "a warning that was met stays met after the family has met the next" with scenarios {
  with_mistake_in_warning((parish, id) => {
    Parish { chair, bekeles, dawits, dawit, .. } = parish
    pass_days(10)
    expect dawits.warn() == "20.00 by 2027-03-26"
    _ = dawits.pay(20)
    pass_days(3)
    _ = dawits.transfer(id, bekeles)
    pass_days(1)
    expect status_on(chair, dawit, march(16)) == "covered"
    expect dawits.stage() == "needs_warning 60.00"
  })
}

test "a warning that wasn't met, or was only today, stands when a payment toward it is moved"
    with scenarios {
  with_parish(parish => {
    Parish { chair, bekeles, dawits, dawit, .. } = parish
    (amount, days) = each((60, 0), (25, 8))
    _ = dawits.warn()
    pass_days(1)
    id = dawits.pay(Money(amount))
    pass_days(days)
    _ = dawits.transfer(id, bekeles)
    expect not last_minute(chair, dawits.id).contains(stays_cleared)
    expect dawits.stage() == "warned 60.00"
    expect status_on(chair, dawit, march(16)) == "lapsed"
  })
}

test "a warning that has run out stays met when the payment that met it is moved" with scenarios {
  with_mistake_in_warning((parish, id) => {
    Parish { chair, bekeles, dawits, dawit, .. } = parish
    days_late = each(1, 5)
    pass_days(13 + days_late)
    _ = dawits.transfer(id, bekeles)
    expect last_minute(chair, dawits.id)
      == "Moved the payment of 60.00 on 2027-03-02 from the Dawit household to the Bekele household."
        + " The warning of 2027-03-01 to the Dawit household stays cleared. Reason: wrong account"

    kill()
    start([])
    expect dawits.lapses() == "[]" and exceptions_of(chair, dawits.id).is_empty()
    expect dawits.stage() == "needs_warning 80.00"
    expect parish.owed(march(5)) == "20.00 80.00"

    pay_by = 29 + days_late
    expect dawits.warn() == "80.00 by {date_after(pay_by - 1)}"
    expect [16, pay_by, pay_by + 1].map(day => status_on(chair, dawit, date_after(day - 1)))
      == ["covered", "covered", "lapsed"]
  })
}

test "paying what the standing said was left is enough, though the rest is moved afterward"
    with scenarios {
  with_parish(parish => {
    Parish { chair, bekeles, dawits, dawit, .. } = parish
    _ = dawits.warn()
    ids = [10, 15].map(amount => dawits.pay(Money(amount)))
    expect dawits.stage() == "warned 35.00"
    _ = dawits.pay(35)
    pass_days(17)
    parish.record_death(dawit, march(17))
    for id in ids { _ = dawits.transfer(id, bekeles) }
    expect dawits.lapses() == "[]"
    expect outcome(chair.get("/people/{dawit}/benefit")) == "200 3000.00 45.00 2955.00"
  }, benefit_bylaws)
}

test "moving a payment that a warning allowed for adds nothing to what it asks" with scenarios {
  with_parish(parish => {
    Parish { bekeles, dawits, .. } = parish
    id = dawits.pay(25)
    expect dawits.warn() == "35.00 by 2027-03-15"
    _ = dawits.pay(5)
    _ = dawits.transfer(id, bekeles)
    expect dawits.stage() == "warned 30.00"
    _ = dawits.pay(30)
    expect dawits.stage() == "needs_warning 25.00" and dawits.lapses() == "[]"
  })
}

// The Dawits paid 40.00 on February 20, and are warned on March 1 to pay the other 20.00.
fn with_part_paid(scene: fn(Parish, Str)) {
  with_parish(parish => {
    dawits = parish.dawits
    id = dawits.pay(40, "2027-02-20")
    expect dawits.warn() == "20.00 by 2027-03-15"
    scene(parish, id)
  }, benefit_bylaws)
}

test "a payment that a warning allowed for doesn't count toward it when it's moved back"
    with scenarios {
  with_part_paid((parish, id) => {
    Parish { chair, bekeles, dawits, dawit, .. } = parish
    pass_days(2)
    pass_along(id, [dawits, bekeles, dawits, bekeles, dawits][..each(3, 5)])
    kill()
    start([])
    expect dawits.stage() == "warned 20.00"

    pass_days(12)
    _ = dawits.pay(20)
    pass_days(1)
    expect status_on(chair, dawit, march(16)) == "covered"
  })
}

test "a lapse stays when the family's payment is moved away and back, by any route" with scenarios {
  with_part_paid((parish, id) => {
    Parish { chair, bekeles, dawits, dawit, .. } = parish
    third = enroll(chair, "Hana", dues_from: "2026-01-01")
    pass_days(19)
    parish.record_death(dawit, march(20))
    pass_days(5)
    pass_along(id, [dawits, bekeles, third, dawits])
    expect dawits.stage() == "lapsed 40.00" and exceptions_of(chair, dawits.id).is_empty()
    expect outcome(chair.get("/people/{dawit}/benefit")) == "409 not_covered"
  })
}

test "a payment that was elsewhere when the family was warned counts when it's moved back"
    with scenarios {
  with_parish(parish => {
    Parish { bekeles, dawits, .. } = parish
    id = dawits.transfer(dawits.pay(40, "2027-02-20"), bekeles)
    expect dawits.warn() == "60.00 by 2027-03-15"
    pass_days(2)
    pass_along(id, [bekeles, dawits, bekeles, dawits][..each(2, 4)])
    expect dawits.stage() == "warned 20.00"
  })
}

test "a payment that's moved back pays off a lapse, with what was paid while it was away"
    with scenarios {
  with_part_paid((parish, id) => {
    Parish { chair, bekeles, dawits, .. } = parish
    pass_days(17)
    away = dawits.transfer(id, bekeles)
    _ = dawits.pay(40)
    pass_days(2)
    pass_along(away, [bekeles, dawits])
    expect dawits.lapses() == `[{"first_day":"2027-03-16","last_day":"2027-03-18"}]`
    expect exceptions_of(chair, dawits.id) == ["2027-03-19 2027-03-20 wrong account"]
  })
}

test "a lapse that a moved payment paid off goes on, unless coverage has resumed" with scenarios {
  with_parish(
    parish => {
      Parish { bekeles, dawits, .. } = parish
      _ = dawits.warn()
      pass_days(17)
      id = dawits.pay(80)
      days_later = each(0, 2, 3)
      pass_days(days_later)
      _ = dawits.transfer(id, bekeles)
      (stage, last_day) = if days_later > 2 {
        ("needs_warning", `"2027-03-20"`)
      } else {
        ("lapsed", "null")
      }

      expect dawits.stage() == "{stage} 80.00"
      expect dawits.lapses() == "[\{\"first_day\":\"2027-03-16\",\"last_day\":{last_day}}]"
    },
    bylaws: benefit_bylaws.replace(`"covers"`, `"reinstatement_days": 2, "covers"`),
  )
}

test "a warning stays met from its day, though the family has since paid it too, or closed"
    with scenarios {
  with_mistake_in_warning((parish, id) => {
    Parish { chair, bekeles, dawits, .. } = parish
    pass_days(13)
    if each(false, true) {
      _ = dawits.pay(60)
    } else {
      _ = chair.post("/memberships/{dawits.id}/closing", `{"reason": "moved away"}`)
    }

    pass_days(5)
    _ = dawits.transfer(id, bekeles)
    expect last_minute(chair, dawits.id).contains(stays_cleared)
    expect dawits.standing(march(5)).text_at("dues.stage") == "needs_warning"
  })
}

test "a warning gets no reprieve if it was met without the payment that's moved" with scenarios {
  with_mistake_in_warning((parish, _) => {
    Parish { chair, bekeles, dawits, .. } = parish
    pass_days(each(0, 1))
    id = dawits.pay(60)
    pass_days(each(1, 20))
    _ = dawits.transfer(id, bekeles)
    expect not last_minute(chair, dawits.id).contains(stays_cleared)
    expect dawits.lapses() == "[]"
  })
}

test "a lapse that a moved payment paid off goes on, if the family closed before it ended"
    with scenarios {
  with_parish(parish => {
    Parish { chair, bekeles, dawits, .. } = parish
    _ = dawits.warn()
    pass_days(17)
    id = dawits.pay(80)
    _ = chair.post("/memberships/{dawits.id}/closing", `{"reason": "moved away"}`)
    pass_days(5)
    _ = dawits.transfer(id, bekeles)
    expect not last_minute(chair, dawits.id).contains(stays_cleared)
    expect dawits.lapses() == `[{"first_day":"2027-03-16","last_day":null}]`
  })
}

test "a warning that stays met can still be withdrawn" with scenarios {
  with_parish(parish => {
    Parish { chair, bekeles, dawits, .. } = parish
    warning = bekeles.try_to_warn().text_at("id")
    id = bekeles.pay(60)
    pass_days(1)
    expect bekeles.try_to_transfer(id, dawits.id).status() == 201
    withdrawal = "/memberships/{bekeles.id}/warnings/{warning}/withdrawal"
    expect chair.post(withdrawal, `{"reason": "wrong number"}`).status() == 204
    expect bekeles.stage() == "needs_warning 60.00"
  })
}

test "a payment isn't moved ahead of its day when a new time zone sets the date back"
    with scenarios {
  with_parish(parish => {
    Parish { bekeles, dawits, .. } = parish
    id = dawits.pay(60)
    set_date_back()
    expect refusal(dawits.try_to_transfer(id, bekeles.id)) == "409 too_soon"
    pass_days(1)
    expect dawits.try_to_transfer(id, bekeles.id).text_at("on") == march(1)
  })
}

test "a met warning stays met if the date goes back to its day, once a later one has records"
    with scenarios {
  with_mistake_in_warning((parish, id) => {
    Parish { chair, bekeles, dawits, dawit, .. } = parish
    pass_days(1)
    has_records = each(true, false)
    if has_records { _ = bekeles.pay(5) }
    set_date_back()
    _ = dawits.transfer(id, bekeles)
    expect status_on(chair, dawit, march(16)) == if has_records { "covered" } else { "lapsed" }
  })
}

test "when officers move and reverse one payment at once, only one succeeds" with scenarios {
  with_mistake((parish, id) => {
    Parish { bekeles, dawits, .. } = parish
    statuses = simulate(only: [], () => tasks.map_index(3, officer => match officer {
      0 => dawits.try_to_reverse(id).status()
      else => dawits.try_to_transfer(id, bekeles.id).status()
    }))

    expect (statuses.sorted()[..], parish.owed()[..]) is ([200, 409, 409], "80.00 80.00")
      | ([201, 409, 409], "20.00 80.00")
  })
}

// Each run has a different fault: a crash, a power loss, a full disk or a failed sync.
test "whatever fails, a payment that's being moved counts for just one family" with scenarios {
  set_time_limit(120s)
  with_mistake((parish, id) => {
    Parish { bekeles, dawits, .. } = parish
    replies = simulate(() => tasks.map_index(2, _ => dawits.try_to_transfer(id, bekeles.id)))
    saved = bekeles.statement()
    for reply in replies {
      if reply.end is :status(201) { expect saved.json_at("credits") == "[{reply.body}]" }
    }

    was_saved = saved.int_at("credits.size") > 0
    expect parish.owed() == if was_saved { "20.00 80.00" } else { "80.00 20.00" }
    expect dawits.try_to_transfer(id, bekeles.id).status() == if was_saved { 409 } else { 201 }
    expect parish.owed() == "20.00 80.00"
  })
}

type Installment = Int where 1 <= it <= 8
type DaysAgo = Int where 1 <= it <= 6

// How many to skip, going back from the last.
type Skipped = Int where 0 <= it <= 2

type DuesAction =
  | pay(Home, Installment)
  | waive(Home, Installment)
  | pay_as_told(Home)
  | backdate(Home, Installment, DaysAgo)
  | backdate_with_reason(Home, Installment, DaysAgo)
  | bounce(Skipped)
  | transfer(Skipped)
  | transfer_by_detour(Skipped, to: Home)
  | warn(Home)
  | withdraw_warning(Skipped)
  | miss_turn(Home)
  | make_exception(Home)

type Kin = holder | spouse | child | sibling | other

type HouseholdAction =
  | move(Who, Home, Kin)
  | leave(Who)
  | die(Who)
  | marry(member: Who, newcomer: Who)
  | take_over(Home, Who)
  | close(Home)

type DaysAhead = Int where 1 <= it <= 8
type BylawsAction = amend(Edition, DaysAhead) | withdraw_amendment(Skipped)
type Action = dues(DuesAction) | household(HouseholdAction) | bylaws(BylawsAction)
type Pause = Int where 0 <= it <= 5
type Steps = List<(Action, Pause)> where it.size <= 20
type HouseholdSteps = List<(HouseholdAction, Pause)> where it.size <= 20
type DuesSteps = List<(DuesAction, Pause)> where it.size <= 20

// A credit or a warning, with the server's path for it and its line in the model's journal.
data Recorded { home: Home, path: Text, line: Int, is_waiver: Bool = false }

// The server and the model, side by side.
type Trial {
  chair: TestClient,
  society: Society,
  people: List<Text>,
  homes: List<Text>,
  detour: Text,                   // a third membership, which payments only pass through
  credits: List<Recorded> = [],   // that haven't been reversed or moved
  warnings: List<Recorded> = [],  // that haven't been withdrawn
  amendments: List<Int> = [],     // the days on which those that haven't been withdrawn start
  payouts: List<Text> = [],       // the ids of the model's
}

fn edition_json(edition: Edition, effective_on: Str) -> Text {
  covers = edition.covers.words().map(relation => body([("relation", relation)]))
  benefits = Relation.all.filter_map(it => {
    json.object().put("relation", it.name).put("amount", try benefit_in(edition, it.name)).finish()
  })

  json.object()
    .put("effective_on", effective_on)
    .put("waiting_days", edition.waiting_days)
    .put("grace_days", edition.grace_days)
    .put("warning_days", edition.warning_days)
    .put("reinstatement_days", edition.reinstatement_days)
    .put("monthly_dues", edition.dues)
    .put("due_day", edition.due_day)
    .put("missed_turn_fine", edition.fine)
    .put("covers", json.decode<json.Tree>("[{covers.join(",")}]"))
    .put("benefits", json.decode<json.Tree>("[{benefits.join(",")}]"))
    .put("deducts_arrears", edition.deducts_arrears())
    .finish()
}

fn Trial.new() -> Trial {
  chair = log_in("abebe")
  expect chair.post("/bylaws", edition_json(:first, "2027-01-01")).status() == 201

  people = List.filled_by(5, who => add_person(chair, "person {who}", "2000-01-01"))
  homes = List.filled_by(2, home => open_membership(chair, people[home], date_after(0)))
  _ = chair.post("/people/{people[2]}/moves", moving(homes[0], "child", date_after(0)))
  _ = chair.post("/people/{people[3]}/moves", moving(homes[0], "spouse", date_after(0)))
  detour = open_membership(chair, add_person(chair, "Hana", "2000-01-01"), date_after(0))
  Trial { chair, society: Society(), people, homes, detour }
}

fn Trial.path(self, home: Home) -> Text { "/memberships/{@homes[home]}" }

fn Trial.add_credit(
  edit self,
  home: Home,
  amount: Int,
  days_ago: Int = 0,
  is_waiver: Bool = false,
  reason: Str? = none,
) {
  (on, credit) = (max(@society.today - days_ago, 0), json.object().put("amount", amount))
  reply = if is_waiver {
    @chair.post("{@path(home)}/waivers", credit.put("reason", "hardship").finish())
  } else {
    @chair.post("{@path(home)}/payments", giving(reason, credit.put("on", date_after(on)).finish()))
  }

  if @society.pay(home, amount, on, has_reason: reason is not none) is some(line) {
    path = "{@path(home)}/credits/{reply.text_at("id")}"
    @credits.push(Recorded { home, path, line, is_waiver })
  } else {
    expect reply.text_at("error") == "would_cover_the_past"
  }
}

fn Trial.post_transfer(self, path: Str, membership_id: Str) -> Reply {
  @chair.post("{path}/transfer", body([("membership_id", membership_id), ("reason", "hardship")]))
}

// Moves a credit straight to the other family, or else by the detour to either one.
fn Trial.transfer(edit self, skipped: Skipped, by_detour_to: Home? = none) {
  if skipped >= @credits.size { return }
  at = @credits.size - 1 - skipped
  Recorded { home, path, line, is_waiver } = @credits[at]
  to = by_detour_to else Home(1 - home)
  var reply = @post_transfer(path, if by_detour_to is none { @homes[to] } else { @detour })
  if is_waiver {
    expect refusal(reply) == "409 not_a_payment"
    return
  }

  if by_detour_to is not none {
    reply = @post_transfer("/memberships/{@detour}/credits/{reply.text_at("id")}", @homes[to])
  }

  new_line = @society.move_payment(home, line, to)
  @credits[at] = Recorded {
    home: to,
    path: "{@path(to)}/credits/{reply.text_at("id")}",
    line: new_line,
  }
}

fn Trial.warn(edit self, home: Home) {
  reply = @chair.post("{@path(home)}/warnings", `{"how": "phoned"}`)
  if @society.warn(home) is some((line, warned)) {
    expect reply.json_at("asked_for") == "{warned.asked_for}.00"
    expect reply.text_at("pay_by") == date_after(warned.last_chance)
    @warnings.push(Recorded { home, path: "{@path(home)}/warnings/{reply.text_at("id")}", line })
  } else {
    expect reply.status() == 409
  }
}

fn Trial.record_dues(edit self, action: DuesAction) {
  match action {
    :pay(home, installment) => @add_credit(home, installment * 5)
    :waive(home, installment) => @add_credit(home, installment * 5, is_waiver: true)
    :backdate(home, installment, days_ago) => @add_credit(home, installment * 5, days_ago)
    :backdate_with_reason(home, installment, days_ago) =>
      @add_credit(home, installment * 5, days_ago, reason: "hardship")
    :pay_as_told(home) => if @society.told_to_pay(home) is some(warned) {
      @add_credit(home, warned.asked_for)
    }
    :bounce(skipped) => if skipped < @credits.size {
      Recorded { home, path, line, .. } = @credits.remove(@credits.size - 1 - skipped)
      expect @chair.post("{path}/reversal", `{"reason": "bounced"}`).status() == 200
      @society.bounce(home, line)
    }
    :transfer(skipped) => @transfer(skipped)
    :transfer_by_detour(skipped, to) => @transfer(skipped, by_detour_to: to)
    :warn(home) => @warn(home)
    :withdraw_warning(skipped) => if skipped < @warnings.size {
      Recorded { home, path, line, .. } = @warnings.remove(@warnings.size - 1 - skipped)
      status = @chair.post("{path}/withdrawal", `{"reason": "wrong number"}`).status()
      expect status == if @society.withdraw_warning(home, line) { 204 } else { 409 }
    }
    :miss_turn(home) => {
      (turns, on) = ("{@path(home)}/turns", max(@society.today - 2, 0))
      turn = @chair.post(turns, body([("on", date_after(on)), ("duty", "cooking")]))
      if @society.miss_turn(home, on) {
        outcome = "{turns}/{turn.text_at("id")}/outcome"
        expect @chair.post(outcome, `{"outcome": "missed"}`).status() == 200
      } else {
        expect turn.text_at("error") == "not_open"
      }
    }
    :make_exception(home) => {
      exception = json.object()
        .put("first_day", date_after(@society.today))
        .put("last_day", date_after(@society.today))
        .put("waives", ["lapse"])
        .put("reason", "hardship")
      expect @chair.post("{@path(home)}/exceptions", exception.finish()).status() == 201
      @society.except_today(home)
    }
  }
}

// Unless their spouse takes over, this has to say what the holder becomes.
fn Trial.takeover(self, home: Home, who: Who) -> Text {
  var relations = List<Text>()
  if @society.find(home, "holder") is some(holder) and @society.relation(who) != "spouse" {
    relations.push(body([("person_id", @people[holder]), ("relation", "parent")]))
  }

  "\{\"successor_id\": \"{@people[who]}\", \"relations\": [{relations.join(",")}]}"
}

fn Trial.record_household(edit self, action: HouseholdAction) {
  today = date_after(@society.today)
  (reply, is_allowed) = match action {
    :move(who, home, kin) => (
      @chair.post("/people/{@people[who]}/moves", moving(@homes[home], kin.name, today)),
      @society.move(who, home, kin.name),
    )
    :leave(who) => (@chair.post("/people/{@people[who]}/departure", "\{}"), @society.leave(who))
    :die(who) => (@chair.post("/people/{@people[who]}/death", "\{}"), @society.die(who))
    :marry(who, newcomer) => {
      reply = @chair.post("/marriages", wedding(@people[who], @people[newcomer], today))
      expect reply.status()
        == if who == newcomer { 400 } else if @society.marry(who, newcomer) { 201 } else { 409 }
      return
    }
    :take_over(home, who) =>
      (@chair.post("{@path(home)}/takeover", @takeover(home, who)), @society.take_over(home, who))
    :close(home) =>
      (@chair.post("{@path(home)}/closing", `{"reason": "moved away"}`), @society.close(home))
  }

  expect reply.status() == if is_allowed { 200 } else { 409 }
}

fn Trial.record_bylaws(edit self, action: BylawsAction) {
  match action {
    :amend(edition, days_ahead) => {
      starts = @society.today + days_ahead
      status = @chair.post("/bylaws", edition_json(edition, date_after(starts))).status()
      expect status == if @society.amend(edition, starts) { 201 } else { 409 }
      if status == 201 { @amendments.push(starts) }
    }
    :withdraw_amendment(skipped) => if skipped < @amendments.size {
      starts = @amendments.remove(@amendments.size - 1 - skipped)
      status = @chair.delete("/bylaws/{date_after(starts)}").status()
      expect status == if @society.withdraw_amendment(starts) { 204 } else { 409 }
    }
  }
}

fn Trial.record(edit self, action: Action) {
  match action {
    :dues(recorded) => @record_dues(recorded)
    :household(recorded) => @record_household(recorded)
    :bylaws(recorded) => @record_bylaws(recorded)
  }
}

fn Trial.compare_standings(self) {
  for home in 0..2 {
    reply = @chair.get("{@path(home)}/standing")
    expect "{reply.text_at("dues.stage")} {reply.json_at("dues.to_pay")}" == @society.standing(home)
  }
}

fn Trial.pass_days(edit self, days: Int) {
  session = @society.today / 20
  for _ in 0..days { @society.end_day() }
  pass_days(days)
  if @society.today / 20 != session { @chair = log_in("abebe") }
}

// Puts the period or the relative at `path` in the words of the model's diary.
fn diary_entry(home: Int, reply: Reply, path: Str) -> Text {
  "{home} {reply.text_at("{path}.relation")} {reply.text_at("{path}.status")}"
}

// Each day's entry for someone, from their periods of coverage.
fn Trial.days_of(self, who: Int) -> List<Text> {
  days = @society.today
  reply = @chair.get("/people/{@people[who]}/coverage?through={date_after(days - 1)}")
  var entries = List.filled(days, Text("none"))
  for at in 0..reply.int_at("periods.size") {
    period = "periods.{at}"
    (first, last) = (reply.text_at("{period}.first_day"), reply.text_at("{period}.last_day"))
    home = @homes.find(reply.text_at("{period}.membership_id")) else panic("no such membership")
    for day in 0..days {
      if first <= date_after(day) <= last { entries[day] = diary_entry(home, reply, period) }
    }
  }

  entries
}

// Everyone's entry for one day, from each household's coverage.
fn Trial.everyone_on(self, day: Int) -> List<Text> {
  var entries = List.filled(@people.size, Text("none"))
  for home in 0..2 {
    reply = @chair.get("{@path(home)}/coverage?on={date_after(day)}")
    for at in 0..reply.int_at("relatives.size") {
      who = @people.find(reply.text_at("relatives.{at}.person_id")) else panic("no such person")
      expect entries[who] == "none"
      entries[who] = diary_entry(home, reply, "relatives.{at}")
    }
  }

  entries
}

fn Trial.compare_diaries(self) {
  diary = @society.diary
  for who in 0..@people.size { expect @days_of(who) == diary.map(entries => entries[who]) }
  for day in 0..diary.size by 4 { expect @everyone_on(day) == diary[day] }
}

fn Trial.compare_exceptions(self) {
  for home in 0..2 {
    expect exceptions_of(@chair, @homes[home]) == @society.exceptions(home)
      .map(((first, last)) => "{date_after(first)} {date_after(last)} hardship")
  }
}

fn live_through(steps: [(Action, Pause)]) -> Trial {
  var trial = Trial()
  for (action, pause) in steps {
    trial.record(action)
    trial.compare_standings()
    trial.pass_days(pause)
  }

  trial
}

// The last days are a forecast.
fn Trial.compare_days(edit self) {
  for _ in 0..8 { @society.end_day() }
  @compare_diaries()
  @compare_exceptions()
}

fn check_against_model(steps: [(Action, Pause)]) {
  var trial = live_through(steps)
  trial.compare_days()
}

fn as_steps(steps: [(DuesAction, Pause)]) -> List<(Action, Pause)> {
  steps.map(((action, pause)) => (Action.dues(action), pause))
}

// One family is under a warning, since few generated runs would get that far.
fn warned_opening() -> List<(Action, Pause)> { as_steps([(:miss_turn(1), 4), (:warn(0), 1)]) }

test "coverage agrees with a society that's lived through day by day" (steps: Steps)
    with scenarios {
  set_time_limit(120s)
  with_server(() => check_against_model(warned_opening() + steps))
}

// The steps come close together, so that many fall within one warning's period, or on one day.
test "a warning takes what the family was told, whatever is recorded around it" (steps: DuesSteps)
    with scenarios {
  set_time_limit(120s)
  opening_steps: List<(DuesAction, Pause)> = [
    (:pay(0, 1), 2),
    (:waive(1, 1), 0),
    (:warn(0), 0),
    (:warn(1), 0),
  ]
  busy_steps: List<(DuesAction, Pause)> = steps.map(((action, pause)) => (action, Pause(pause % 2)))
  with_server(() => check_against_model(as_steps(opening_steps + busy_steps)))
}

// One family has just lapsed, and the other is on the last day of its warning.
test "a backdated payment is refused just when it would cover a lapsed day" (
  payments: [(Home, Installment, DaysAgo, Pause); 4],
  steps: DuesSteps,
) with scenarios {
  set_time_limit(120s)
  var all: List<(DuesAction, Pause)> = [(:pay(0, 1), 2), (:warn(0), 1), (:warn(1), 3)]
  for (home, installment, days_ago, pause) in payments {
    all.push((:backdate(home, installment, days_ago), Pause(pause % 2)))
  }

  with_server(() => check_against_model(as_steps(all + steps)))
}

// Both families have lapsed, two days apart.
test "with a reason, a payment counts from its date, and exceptions name just the days that change" (
  payments: [(Home, Installment, DaysAgo, Pause); 4],
  steps: DuesSteps,
) with scenarios {
  set_time_limit(120s)
  var all: List<(DuesAction, Pause)> = [(:pay(0, 1), 2), (:warn(0), 2), (:warn(1), 4)]
  for (home, installment, days_ago, pause) in payments {
    all.push((:backdate_with_reason(home, installment, days_ago), Pause(pause % 3)))
  }

  with_server(() => check_against_model(as_steps(all + steps)))
}

// Both families are warned and pay something, and then a payment is moved on each day as the
// warnings run out.
test "moved payments agree with the model, and put no day that has come into a lapse" (
  paid: [Installment; 2],
  wait: Pause,
  moves: [(Skipped, DuesAction); 6],
  steps: DuesSteps,
) with scenarios {
  set_time_limit(120s)
  var all: List<(DuesAction, Pause)> = [(:pay(0, 1), 2), (:warn(0), 1), (:warn(1), 0)]
  all += [(:pay(1, paid[1]), 0), (:pay(0, paid[0]), wait)]
  for (skipped, action) in moves { all += [(:transfer(skipped), 0), (action, 1)] }

  with_server(() => check_against_model(as_steps(all + steps)))
}

// Each family has paid part of its dues. Those payments then wander, and a family is warned between
// moves whenever it can be.
test "wherever a payment goes, it counts toward just the warnings that didn't allow for it" (
  moves: [(Skipped, Home, Home, DuesAction, Pause); 6],
) with scenarios {
  set_time_limit(120s)
  var all: List<(DuesAction, Pause)> = [(:pay(0, 1), 0), (:pay(1, 2), 2)]
  for (skipped, to, warned, action, pause) in moves {
    all += [(:warn(warned), 0), (:transfer_by_detour(skipped, to), 0), (action, Pause(pause % 3))]
  }

  with_server(() => check_against_model(as_steps(all)))
}

// Two amendments take effect around the turn of a month, while one family is under a warning and a
// newcomer is waiting.
test "an amendment changes only what it should, from its day on" (
  amendments: [(Edition, DaysAhead); 2],
  steps: Steps,
) with scenarios {
  set_time_limit(120s)
  var all = as_steps(List.filled(5, (DuesAction.pay(1, 1), Pause(5))))
  for (edition, days_ahead) in amendments { all.push((:bylaws(:amend(edition, days_ahead)), 1)) }
  all.push((:household(:move(4, 1, :child)), 0))
  all += as_steps([(:warn(0), 2), (:miss_turn(1), 3), (:miss_turn(1), 1)])
  with_server(() => check_against_model(all + steps))
}

// Everyone is partway through their wait, and the first family's warning is about to run out.
test "coverage follows each person as a household changes hands" (
  event: HouseholdAction,
  successor: Who,
  steps: HouseholdSteps,
) with scenarios {
  set_time_limit(120s)
  events: List<(HouseholdAction, Pause)> = [(event, 1), (:take_over(0, successor), 0)]
  changes = (events + steps).map(((action, pause)) => (Action.household(action), Pause(pause % 3)))
  with_server(() => check_against_model(as_steps([(:pay(1, 4), 2), (:warn(0), 0)]) + changes))
}

type LateMove = departure | opening | move(Home) | marriage(holder: Home)

// Returns the path and the body, and the household that they'd go to if it's one of the model's.
fn Trial.late_move(self, late: LateMove, who: Who, on: Str) -> (Text, Text, Home?) {
  id = @people[who]
  match late {
    :departure => ("/people/{id}/departure", body([("on", on)]), none)
    :opening => ("/memberships", opening(id, on), none)
    :move(home) => ("/people/{id}/moves", moving(@homes[home], "other", on), home)
    :marriage(home) => ("/marriages", wedding(@people[home], id, on), home)
  }
}

// The days that a minute gives as lapsed, as in "2027-03-20 through 2027-03-24".
fn days_named(minute: Str, today: Int) -> List<Int> {
  var days = List<Int>()
  for first in 0..=today {
    for last in first..=today {
      if not minute.contains("{date_after(first)} through {date_after(last)}") { continue }
      for day in first..=last { days.push(day) }
    }
  }

  days
}

// The first family lapses on day 6 and the second on day 8, unless the steps prevent it. The model
// can't live through a backdated move, so that comes last.
test "a backdated move needs a reason just when it leaves lapsed days, and its minute has them" (
  steps: [(DuesAction, Pause); 4],
  late: LateMove,
  who: Who,
  days_ago: DaysAgo,
) with scenarios {
  set_time_limit(120s)
  first_steps: List<(DuesAction, Pause)> = [(:pay(0, 1), 2), (:warn(0), 2), (:warn(1), 1)]
  with_server(() => {
    trial = live_through(as_steps(first_steps + steps))
    (chair, today) = (trial.chair, trial.society.today)
    on = max(today - days_ago, 0)
    (path, request, to) = trial.late_move(late, who, date_after(on))
    lapsed_days = trial.society.lapsed_days_away(who, to, on)

    var reply = chair.post(path, request)
    needed_reason = reply.contains("would_cover_the_past")
    if needed_reason { reply = chair.post(path, giving("told late", request)) }
    if reply.status() is 200 | 201 {
      expect needed_reason == not lapsed_days.is_empty()
      expect days_named(last_minute(chair, trial.people[who]), today) == lapsed_days
    } else {
      expect not needed_reason
      expect reply.text_at("error") is "not_in_a_household" | "already_married" | "bad_request"
    }
  })
}

test "a widow takes over a lapsed membership, remarries and closes it, as the model says"
    with scenarios {
  steps: List<(Action, Pause)> = [
    (:household(:die(0)), 0),
    (:household(:take_over(0, 3)), 0),
    (:household(:close(0)), 1),
    (:household(:take_over(0, 3)), 2),
    (:household(:marry(3, 4)), 2),
    (:dues(:pay_as_told(0)), 5),
    (:household(:move(2, 1, :child)), 5),
    (:household(:marry(2, 4)), 5),
    (:dues(:miss_turn(0)), 5),
    (:dues(:pay(0, 1)), 1),
    (:household(:close(0)), 1),  // on the day that April's dues would fall due
    (:dues(:warn(0)), 0),
  ]

  with_server(() => check_against_model(warned_opening() + steps))
}

type PayoutAge = Int where 0 <= it <= 6
data Claim { who: Who, days_ago: PayoutAge, has_reason: Bool }

type FuneralAction =
  | die(Who)
  | pay_out(Claim)
  | reverse_payout(Skipped)
  | dues(DuesAction)
  | other(Action)

type FuneralSteps = List<(FuneralAction, Pause)> where it.size <= 12

// It's sent without an amount and then with one, so that one or the other suits the bylaws.
fn Trial.pay_out(edit self, claimed: Claim) {
  Claim { who, days_ago, has_reason } = claimed
  on = max(@society.today - days_ago, 0)
  for amount in [none, some(40)] {
    var request = json.object().put("paid_to", "the family").put("on", date_after(on))
    if amount is some(given) { request = request.put("amount", given) }
    if has_reason { request = request.put("reason", "hardship") }
    reply = @chair.post("/people/{@people[who]}/benefit", request.finish())
    expect outcome(reply) == @society.pay_benefit(who, on, amount, has_reason)
    if reply.status() == 201 { @payouts.push(reply.text_at("id")) }
  }
}

fn Trial.record_funeral(edit self, action: FuneralAction) {
  match action {
    :die(who) => @record_household(:die(who))
    :pay_out(claimed) => @pay_out(claimed)
    :reverse_payout(skipped) => if skipped < @payouts.size {
      at = @payouts.size - 1 - skipped
      status = @chair.post("/benefits/{@payouts[at]}/reversal", `{"reason": "a mistake"}`).status()
      expect status == if @society.reverse_payout(at) { 200 } else { 409 }
    }
    :dues(recorded) => @record_dues(recorded)
    :other(recorded) => @record(recorded)
  }
}

// The model has no corrections, so nothing should ever flag a payout.
fn Trial.compare_payouts(self) {
  reply = @chair.get("/benefits")
  payouts = @society.payouts
  expected = List.filled_by(payouts.size, at => (payouts[at].on, at)).sorted()
  expect List.filled_by(reply.int_at("items.size"), at => reply.text_at("items.{at}.id"))
    == expected.map(((_, at)) => @payouts[at])
  expect not reply.contains(`"records_changed":true`)

  that_stand = payouts.filter(payout => payout.stands)
  expect reply.json_at("total_paid") == "{that_stand.sum(payout => payout.paid)}.00"
  expect reply.json_at("total_deducted") == "{that_stand.sum(payout => payout.deducted)}.00"
}

// Everyone's wait ends as the first family is warned. Up to three people then die, and are paid
// for, around the days on which it lapses and an amendment takes effect.
test "benefits and their deductions agree with the model" (
  amendment: (Edition, DaysAhead),
  deaths: [(Who, Pause); 3],
  claims: [(PayoutAge, Bool, Pause); 3],
  steps: FuneralSteps,
) with scenarios {
  set_time_limit(120s)
  var all: List<(FuneralAction, Pause)> = [
    (:dues(:miss_turn(0)), 5),
    (:other(:bylaws(:amend(amendment.0, amendment.1))), 1),
    (:dues(:warn(0)), 0),
  ]

  for (who, pause) in deaths { all.push((:die(who), Pause(pause % 3))) }
  for at, (days_ago, has_reason, pause) in claims {
    all.push((:pay_out(Claim { who: deaths[at].0, days_ago, has_reason }), Pause(pause % 3)))
  }

  with_server(() => {
    var trial = Trial()
    for (action, pause) in all + steps {
      trial.record_funeral(action)
      trial.compare_standings()
      expect unpaid_deaths(trial.chair) == trial.society.unpaid()
      trial.pass_days(pause)
    }

    trial.compare_payouts()
    trial.compare_days()
  })
}

// Everything is shared among officers, so what this checks is that nobody else gets in.
fn set_up_officers(name: Str) -> Customer {
  chair = log_in("abebe")
  passwords = body([("old_password", "{name} password"), ("new_password", "{name} new password")])
  officer = as_user(name).with_login(appoint(chair, name).0.post("/password", passwords))
  (former, former_id) = appoint(chair, "former{name}")
  _ = chair.delete("/officers/{former_id}")
  _ = log_in("abebe").post("/logout", "")
  Parish { bekeles, dawits, bekele, tsehay, almaz, .. } = enroll_parish(officer, "2026-01-01")
  path = "/memberships/{bekeles.id}"
  amendment = bylaws_from(if name == access_test.names[0] { "2030-01-01" } else { "2031-01-01" })
  benefits =
    Relation.all.map(it => json.object().put("relation", it.name).put("amount", 50).finish())
  options = `{"newborns_wait": false, "due_day": 5, "reinstatement_days": 3, `
    + "\"benefits\": [{benefits.join(",")}], \"deducts_arrears\": false, \"effective_on\""
  _ = officer.post("/bylaws", amendment.replace(`{"effective_on"`, options))
  _ = officer.post(bekeles.assign_turn("2027-01-10"), `{"outcome": "missed"}`)
  _ = bekeles.assign_turn("2027-02-10")
  bekeles.reverse_credit(bekeles.pay(20))
  _ = bekeles.pay(20, "2027-01-01")
  _ = officer.post("{path}/credits/{bekeles.pay(20)}/transfer", body([
    ("membership_id", dawits.id),
    ("reason", "wrong account"),
  ]))
  _ = officer.post(
    "{path}/warnings/{bekeles.try_to_warn().text_at("id")}/withdrawal",
    `{"reason": "no answer"}`,
  )
  _ = bekeles.warn()
  _ = bekeles.grant(tsehay, "2027-01-01", "2029-01-01")
  yonas = add_person(officer, "Yonas", "2003-01-01")
  _ = officer.post(
    "/people/{yonas}/moves",
    giving("told late", moving(dawits.id, "child", "2026-06-01")),
  )
  _ = officer.post("/marriages", wedding(almaz, yonas, "2027-01-10"))
  _ = officer.post("/people/{yonas}/departure", `{"on": "2027-02-20", "reason": "told late"}`)
  _ = officer.post(
    "/people/{add_person(officer, "Tesfaye", "1930-01-01")}/death",
    `{"on": "2027-02-20"}`,
  )
  _ = bekeles.take_over(tsehay, "2027-02-01")
  stays = officer.get("/people/{yonas}").json_at("stays")
  corrected =
    `"name": "Jonas", "born_on": "2003-01-01", "phone": "555-0103", "died_on": "2027-02-25"`
  _ = officer.put("/people/{yonas}", giving("misheard", "\{{corrected}, \"stays\": {stays}}"))
  _ = officer.post("/people/{bekele}/death", `{"on": "2027-02-20"}`)
  benefit = "/people/{bekele}/benefit"
  payout = `{"paid_to": "Tsehay", "on": "2027-02-22", "amount": 100, "reason": "agreed"}`
  mistaken = officer.post(benefit, payout).text_at("id")
  _ = officer.post("/benefits/{mistaken}/reversal", `{"reason": "a mistake"}`)
  _ = officer.post(benefit, payout)
  Customer {
    people: [chair, officer],
    refused: [(officer, "POST DELETE /officers/*"), (former, "/* except /login /join /healthz")],
  }
}

fn with_society(scene: fn()) {
  with_server(() => {
    deducting = first_bylaws.replace(`"covers"`, `"deducts_arrears": true, "covers"`)
    expect log_in("abebe").post("/bylaws", deducting).status() == 201
    scene()
  })
}

test "only officers can use the routes" with scenarios {
  set_time_limit(5m)
  access_test.run(with_society, set_up_officers, [:shared("/*")])
}

// This sends thousands of generated requests, and fails if one breaks a rule in state.stet, causes
// a panic or gets a 500.
test "no sequence of requests breaks a rule" (seed: request_search.Seed) with scenarios {
  set_time_limit(5m)
  request_search.run(with_society, seed, set_up_officers)
}
