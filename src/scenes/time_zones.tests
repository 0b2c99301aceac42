// The parish's date, which a new time zone can set back. The scenes of bylaws, benefits and moved
// payments also set it back.
import time
import server/scenarios
import ../main { with_server }
import ../rules/money { Money }
import ./parish { Parish, with_check, with_parish }
import ./requests {
  benefit_bylaws, found_society, march, outcome, pass_days, refusal, set_date_back,
}

test "today is the date in the parish's time zone" with scenarios {
  with_server(() => {
    set_date_back()
    expect found_society().get("/minutes").text_at("items.0.recorded_on") == "2027-02-28"
  })
}

// `State.rules` goes by the parish's date, so this checks that it refuses no honest change then.
test "officers can go on recording when a new time zone sets the date back" with scenarios {
  with_check((parish, check_id) => {
    Parish { chair, bekeles, .. } = parish
    withdrawal =
      "/memberships/{bekeles.id}/warnings/{bekeles.try_to_warn().text_at("id")}/withdrawal"
    payment_id = bekeles.pay(10)
    set_date_back()

    expect bekeles.try_to_pay(5).text_at("on") == "2027-02-28"
    for id in [payment_id, check_id] { bekeles.reverse_credit(id) }
    missed = chair.post(bekeles.assign_turn("2027-02-10"), `{"outcome": "missed"}`)
    expect missed.text_at("fine.due_on") == "2027-02-28"
    expect chair.post(withdrawal, `{"reason": "wrong number"}`).status() == 204
    expect bekeles.try_to_warn().text_at("error") == "too_soon"
    pass_days(1)
    expect bekeles.warn() == "95.00 by 2027-03-15"
  })
}

test "a family isn't warned while it has a credit or a warning that's dated after today"
    with scenarios {
  with_parish(parish => {
    Parish { chair, bekeles, dawits, bekele, .. } = parish
    _ = bekeles.pay(120)
    _ = dawits.warn()
    set_date_back()
    minutes = chair.get("/minutes").body
    for family in [bekeles, dawits] { expect refusal(family.try_to_warn()) == "409 too_soon" }
    expect chair.get("/minutes").body == minutes

    pass_days(20)
    parish.record_death(bekele, march(20))
    expect outcome(chair.get("/people/{bekele}/benefit")) == "200 3000.00 0.00 3000.00"
  }, benefit_bylaws)
}

test "a warning's other refusals come before too_soon, which ends on the credit's day"
    with scenarios {
  with_parish(parish => {
    Parish { chair, dawits, .. } = parish
    code = each("closed", "no_arrears", "already_warned", "too_soon")
    match code {
      "closed" => {
        _ = chair.post("/memberships/{dawits.id}/closing", `{"reason": "moved away"}`)
      }
      "no_arrears" => { _ = dawits.pay(60) }
      "already_warned" => { _ = dawits.warn() }
      else => {}
    }

    pass_days(1)
    _ = dawits.waive(5)
    set_date_back()
    expect refusal(dawits.try_to_warn()) == "409 {code}"

    pass_days(1)
    if code == "too_soon" { expect dawits.warn() == "55.00 by 2027-03-16" }
  })
}

type Months = Int where 1 <= it <= 6
type DayShift = Int where -2 <= it <= 2
type Errand = pay(Months) | waive(Months) | warn | reverse_last | move_last_away | move_in(Months)

// Any of these may be refused, as too soon or otherwise, but none may panic or break a rule.
fn Parish.run_errand(self, errand: Errand) {
  Parish { bekeles, dawits, .. } = self
  listed = dawits.statement("2027-12-31")
  count = listed.int_at("credits.size")
  last_id = if count > 0 { listed.text_at("credits.{count - 1}.id") } else { "none" }
  reply = match errand {
    :pay(months) => dawits.try_to_pay(Money(months * 20))
    :waive(months) => dawits.try_to_waive(Money(months * 20))
    :warn => dawits.try_to_warn()
    :reverse_last => dawits.try_to_reverse(last_id)
    :move_last_away => dawits.try_to_transfer(last_id, bekeles.id)
    :move_in(months) => bekeles.try_to_transfer(bekeles.pay(Money(months * 20)), dawits.id)
  }

  expect reply.status() is 200 | 201 | 404 | 409
}

// Officers try to warn the family whenever the date has changed.
test "however the date goes back and forth, a lapse begins only with dues unpaid" (
  steps: [(Errand, DayShift); 5],
) with scenarios {
  set_time_limit(120s)
  with_parish(parish => {
    dawits = parish.dawits
    for (errand, days) in steps {
      parish.run_errand(errand)
      pass_days(days)
      parish.run_errand(:warn)
    }

    reply = dawits.standing(march(31))
    for at in 0..reply.int_at("lapses.size") {
      first_day = time.Date.parse(reply.text_at("lapses.{at}.first_day"))
      last_chance = first_day?.plus_days(-1) else panic("that isn't a date")
      expect dawits.statement("{last_chance}").json_at("arrears") != "0.00"
    }

    expect (reply.text_at("dues.stage"), reply.json_at("dues.to_pay")) != ("lapsed", "0.00")
  })
}
