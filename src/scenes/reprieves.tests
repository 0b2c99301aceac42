// What becomes of a family's warnings and lapses when a payment is moved away from it.
import server/scenarios { kill, start }
import ../rules/money { Money }
import ./parish { Parish, pass_along, with_parish }
import ./requests {
  benefit_bylaws, date_after, exceptions_of, last_minute, lenient_bylaws, march, outcome, pass_days,
  set_date_back, status_on,
}

// The Dawits are warned on March 1, and the Bekeles' 60.00 is posted to them the next day.
fn with_mistake_in_warning(scene: fn(Parish, Str)) {
  with_parish(parish => {
    dawits = parish.dawits
    expect dawits.warn() == "60.00 by 2027-03-15"
    pass_days(1)
    scene(parish, dawits.pay(60))
  })
}

const stays_cleared = " The warning of 2027-03-01 to the Dawit household stays cleared. "

test "a warning that's still running stands again only on the day that a moved payment met it"
    with scenarios {
  with_mistake_in_warning((parish, id) => {
    Parish { chair, bekeles, dawits, dawit, .. } = parish
    days = each(0, 1, 8, 13)
    pass_days(days)
    _ = dawits.transfer(id, bekeles)
    expect (dawits.stage(), status_on(chair, dawit, march(16))) == match days {
      0 => ("warned 60.00", "lapsed")
      13 => ("needs_warning 80.00", "covered")
      else => ("needs_warning 60.00", "covered")
    }
  })
}

test "a warning that was met on an earlier day stays met, and the debt takes a new one"
    with scenarios {
  with_parish(parish => {
    Parish { chair, bekeles, dawits, dawit, .. } = parish
    expect dawits.warn() == "60.00 by 2027-03-15"
    pass_days(1)
    id = dawits.pay(25)
    pass_days(3)
    _ = dawits.pay(35)
    pass_days(10)
    _ = dawits.transfer(id, bekeles)
    expect last_minute(chair, dawits.id).contains(stays_cleared)

    pass_days(1)
    expect status_on(chair, dawit, march(16)) == "covered"
    expect dawits.stage() == "needs_warning 45.00"
    expect dawits.warn() == "45.00 by 2027-03-30"
    expect [30, 31].map(day => status_on(chair, dawit, march(day))) == ["covered", "lapsed"]
  })
}

test "a warning that was met stays met after the family has met the next" with scenarios {
  with_mistake_in_warning((parish, id) => {
    Parish { chair, bekeles, dawits, dawit, .. } = parish
    pass_days(10)
    expect dawits.warn() == "20.00 by 2027-03-26"
    _ = dawits.pay(20)
    pass_days(3)
    _ = dawits.transfer(id, bekeles)
    pass_days(1)
    expect status_on(chair, dawit, march(16)) == "covered"
    expect dawits.stage() == "needs_warning 60.00"
  })
}

test "a warning that wasn't met, or was only today, stands when a payment toward it is moved"
    with scenarios {
  with_parish(parish => {
    Parish { chair, bekeles, dawits, dawit, .. } = parish
    (amount, days) = each((60, 0), (25, 8))
    _ = dawits.warn()
    pass_days(1)
    id = dawits.pay(Money(amount))
    pass_days(days)
    _ = dawits.transfer(id, bekeles)
    expect not last_minute(chair, dawits.id).contains(stays_cleared)
    expect dawits.stage() == "warned 60.00"
    expect status_on(chair, dawit, march(16)) == "lapsed"
  })
}

test "a warning that has run out stays met when the payment that met it is moved" with scenarios {
  with_mistake_in_warning((parish, id) => {
    Parish { chair, bekeles, dawits, dawit, .. } = parish
    days_late = each(1, 5)
    pass_days(13 + days_late)
    _ = dawits.transfer(id, bekeles)
    expect last_minute(chair, dawits.id)
      == "Moved the payment of 60.00 on 2027-03-02 from the Dawit household to the Bekele household."
        + " The warning of 2027-03-01 to the Dawit household stays cleared. Reason: wrong account"

    kill()
    start([])
    expect dawits.lapses() == "[]" and exceptions_of(chair, dawits.id).is_empty()
    expect dawits.stage() == "needs_warning 80.00"
    expect parish.owed(march(5)) == "20.00 80.00"

    pay_by = 29 + days_late
    expect dawits.warn() == "80.00 by {date_after(pay_by - 1)}"
    expect [16, pay_by, pay_by + 1].map(day => status_on(chair, dawit, date_after(day - 1)))
      == ["covered", "covered", "lapsed"]
  })
}

test "paying what the standing said was left is enough, though the rest is moved afterward"
    with scenarios {
  with_parish(parish => {
    Parish { chair, bekeles, dawits, dawit, .. } = parish
    _ = dawits.warn()
    ids = [10, 15].map(amount => dawits.pay(Money(amount)))
    expect dawits.stage() == "warned 35.00"
    _ = dawits.pay(35)
    pass_days(17)
    parish.record_death(dawit, march(17))
    for id in ids { _ = dawits.transfer(id, bekeles) }
    expect dawits.lapses() == "[]"
    expect outcome(chair.get("/people/{dawit}/benefit")) == "200 3000.00 45.00 2955.00"
  }, benefit_bylaws)
}

test "moving a payment that a warning allowed for adds nothing to what it asks" with scenarios {
  with_parish(parish => {
    Parish { bekeles, dawits, .. } = parish
    id = dawits.pay(25)
    expect dawits.warn() == "35.00 by 2027-03-15"
    _ = dawits.pay(5)
    _ = dawits.transfer(id, bekeles)
    expect dawits.stage() == "warned 30.00"
    _ = dawits.pay(30)
    expect dawits.stage() == "needs_warning 25.00" and dawits.lapses() == "[]"
  })
}

test "a warning stays met from its day, though the family has since paid it too, or closed"
    with scenarios {
  with_mistake_in_warning((parish, id) => {
    Parish { chair, bekeles, dawits, .. } = parish
    pass_days(13)
    if each(false, true) {
      _ = dawits.pay(60)
    } else {
      _ = chair.post("/memberships/{dawits.id}/closing", `{"reason": "moved away"}`)
    }

    pass_days(5)
    _ = dawits.transfer(id, bekeles)
    expect last_minute(chair, dawits.id).contains(stays_cleared)
    expect dawits.standing(march(5)).text_at("dues.stage") == "needs_warning"
  })
}

test "a warning gets no reprieve if it was met without the payment that's moved" with scenarios {
  with_mistake_in_warning((parish, _) => {
    Parish { chair, bekeles, dawits, .. } = parish
    pass_days(each(0, 1))
    id = dawits.pay(60)
    pass_days(each(1, 20))
    _ = dawits.transfer(id, bekeles)
    expect not last_minute(chair, dawits.id).contains(stays_cleared)
    expect dawits.lapses() == "[]"
  })
}

test "a warning that stays met can still be withdrawn" with scenarios {
  with_parish(parish => {
    Parish { chair, bekeles, dawits, .. } = parish
    warning = bekeles.try_to_warn().text_at("id")
    id = bekeles.pay(60)
    pass_days(1)
    expect bekeles.try_to_transfer(id, dawits.id).status() == 201
    withdrawal = "/memberships/{bekeles.id}/warnings/{warning}/withdrawal"
    expect chair.post(withdrawal, `{"reason": "wrong number"}`).status() == 204
    expect bekeles.stage() == "needs_warning 60.00"
  })
}

test "a met warning stays met if the date goes back to its day, once a later one has records"
    with scenarios {
  with_mistake_in_warning((parish, id) => {
    Parish { chair, bekeles, dawits, dawit, .. } = parish
    pass_days(1)
    has_records = each(true, false)
    if has_records { _ = bekeles.pay(5) }
    set_date_back()
    _ = dawits.transfer(id, bekeles)
    expect status_on(chair, dawit, march(16)) == if has_records { "covered" } else { "lapsed" }
  })
}

test "a lapse that a moved payment paid off goes on, unless coverage has resumed" with scenarios {
  with_parish(
    parish => {
      Parish { bekeles, dawits, .. } = parish
      _ = dawits.warn()
      pass_days(17)
      id = dawits.pay(80)
      days_later = each(0, 2, 3)
      pass_days(days_later)
      _ = dawits.transfer(id, bekeles)
      (stage, last_day) = if days_later > 2 {
        ("needs_warning", `"2027-03-20"`)
      } else {
        ("lapsed", "null")
      }

      expect dawits.stage() == "{stage} 80.00"
      expect dawits.lapses() == "[\{\"first_day\":\"2027-03-16\",\"last_day\":{last_day}}]"
    },
    bylaws: benefit_bylaws.replace(`"covers"`, `"reinstatement_days": 2, "covers"`),
  )
}

test "a lapse that a moved payment paid off goes on, if the family closed before it ended"
    with scenarios {
  with_parish(parish => {
    Parish { chair, bekeles, dawits, .. } = parish
    _ = dawits.warn()
    pass_days(17)
    id = dawits.pay(80)
    _ = chair.post("/memberships/{dawits.id}/closing", `{"reason": "moved away"}`)
    pass_days(5)
    _ = dawits.transfer(id, bekeles)
    expect not last_minute(chair, dawits.id).contains(stays_cleared)
    expect dawits.lapses() == `[{"first_day":"2027-03-16","last_day":null}]`
  })
}

test "the standing says that a lapse was paid off, though that payment has since been moved"
    with scenarios {
  with_parish(parish => {
    Parish { bekeles, dawits, .. } = parish
    _ = dawits.warn()
    pass_days(19)
    id = dawits.pay(80)
    pass_days(5)
    _ = dawits.transfer(id, bekeles)

    reply = dawits.standing(march(20))
    expect (reply.json_at("is_lapsed"), reply.text_at("dues.stage")) == ("true", "needs_warning")
    expect (reply.json_at("dues.to_pay"), reply.text_at("dues.resumes_on")) == ("80.00", march(21))
    expect reply.text_at("message").contains("A lapse has been paid off")
  }, lenient_bylaws)
}

test "an earlier payment that's moved in and straight out again leaves a warning met"
    with scenarios {
  with_parish(parish => {
    Parish { chair, bekeles, dawits, dawit, .. } = parish
    _ = dawits.warn()
    pass_days(1)
    id = bekeles.pay(60)
    pass_days(8)
    pass_along(id, [bekeles, dawits, bekeles])
    expect dawits.stage() == "needs_warning 60.00"
    expect status_on(chair, dawit, march(16)) == "covered"
    expect parish.owed() == "20.00 80.00"
  }, lenient_bylaws)
}
