// Warnings, what counts toward them, and the lapses that follow.
import tasks
import server/scenarios { kill, start }
import ./parish { enroll, Family, Parish, with_check, with_long_arrears, with_parish }
import ./requests { bylaws_from, coverage, explanation, lenient_bylaws, log_in, march, pass_days }

test "a family goes from arrears to a warning to a lapse, and pays it off" with scenarios {
  with_long_arrears(parish => {
    bekeles = parish.bekeles
    expect bekeles.standing("2026-01-11").text_at("message")
      == "20.00 is due, and isn't late yet. After a warning, coverage could lapse on 2026-01-27."
    expect bekeles.standing().text_at("message")
      == "280.00 is in arrears, and the family has to be warned. Coverage can't lapse before 2027-03-16."
    expect bekeles.standing("2040-01-01").json_at("is_lapsed") == "false"

    expect bekeles.try_to_warn().text_at("pay_by") == "2027-03-15"
    expect bekeles.try_to_warn().text_at("error") == "already_warned"
    _ = bekeles.pay(80)
    pass_days(14)
    expect bekeles.standing().text_at("message")
      == "Pay 200.00 by 2027-03-15, or coverage lapses on 2027-03-16."

    pass_days(1)
    expect bekeles.standing().text_at("message")
      == "Coverage lapsed on 2027-03-16, after a warning. It takes 220.00 to clear the arrears."
    _ = bekeles.pay(220)
    expect bekeles.standing().text_at("message")
      == "The dues are paid up. A lapse has been paid off, and coverage resumes on 2027-03-17."
    expect bekeles.lapses() == `[{"first_day":"2027-03-16","last_day":"2027-03-16"}]`
    expect bekeles.try_to_warn().text_at("error") == "no_arrears"
  })
}

test "the earliest lapse allows for an amendment that shortens the warning" with scenarios {
  with_long_arrears(parish => {
    Parish { chair, bekeles, .. } = parish
    amendment = bylaws_from("2027-03-16").replace(`"warning_days": 14`, `"warning_days": 3`)
    expect chair.post("/bylaws", amendment).status() == 201
    in_grace = enroll(chair, "Girma", dues_from: "2027-03-01")
    expect bekeles.standing().text_at("dues.lapses_on") == "2027-03-16"

    pass_days(10)
    expect bekeles.standing().text_at("message")
      == "280.00 is in arrears, and the family has to be warned. Coverage can't lapse before 2027-03-20."
    expect in_grace.standing().text_at("message")
      == "20.00 is due, and isn't late yet. After a warning, coverage could lapse on 2027-03-20."

    pass_days(5)
    _ = bekeles.warn()
    pass_days(4)
    expect bekeles.lapses() == `[{"first_day":"2027-03-20","last_day":null}]`
  })
}

test "a warning can be withdrawn until it has run out" with scenarios {
  with_long_arrears(parish => {
    Parish { chair, bekeles, .. } = parish
    path = "/memberships/{bekeles.id}/warnings/{bekeles.try_to_warn().text_at("id")}/withdrawal"
    days = each(14, 15)
    pass_days(days)
    status = chair.post(path, `{"reason": "wrong number"}`).status()
    expect (status, bekeles.standing().int_at("lapses.size"))
      == if days == 14 { (204, 0) } else { (409, 1) }
  })
}

test "when two officers warn a family at once, there's one warning" with scenarios {
  with_long_arrears(parish => {
    bekeles = parish.bekeles
    statuses = simulate(only: [], () => tasks.map_index(2, _ => bekeles.try_to_warn().status()))
    expect statuses.sorted() == [201, 409]
  })
}

// Bekele's status today, with the stage and what's left to pay, as in "covered, warned, 60.00". The
// coverage, the explanation, the standing and the alerts have to agree on those.
fn position(bekeles: Family) -> Text {
  Family { chair, id, holder } = bekeles
  status = chair.get("/people/{holder}/explanation").text_at("status")
  expect coverage(chair, id, "")[0] == "Bekele {status}"

  reply = bekeles.standing()
  stage = reply.text_at("dues.stage")
  expect reply.json_at("is_lapsed") == "{status == "lapsed"}"
  expect chair.get("/alerts?stage={stage}").json_at("items.0.dues") == reply.json_at("dues")
  "{status}, {stage}, {reply.json_at("dues.to_pay")}"
}

test "an earlier check that bounces adds nothing to a warning, and needs a new one" with scenarios {
  with_check((parish, check_id) => {
    Parish { chair, bekeles, bekele, .. } = parish
    expect bekeles.warn() == "60.00 by 2027-03-15"
    pass_days(13)
    bekeles.reverse_credit(check_id)
    expect position(bekeles) == "covered, warned, 60.00"
    expect bekeles.try_to_warn().text_at("error") == "already_warned"

    pass_days(1)
    _ = bekeles.pay(60)
    pass_days(1)
    expect position(bekeles) == "covered, needs_warning, 60.00"
    expect bekeles.lapses() == "[]"
    expect explanation(chair, bekele)[4..] == [
      "The membership hadn't lapsed. Its standing at the end of that day: 60.00 is in arrears, and the family has to be warned. Coverage can't lapse before 2027-03-31.",
    ]

    expect bekeles.warn() == "60.00 by 2027-03-30"
    signed_in_again = Family { ..bekeles, chair: log_in("abebe") }
    pass_days(14)
    expect position(signed_in_again) == "covered, warned, 60.00"
    pass_days(1)
    expect position(signed_in_again) == "lapsed, lapsed, 60.00"
  })
}

test "a warning stays met when an earlier check bounces later that day" with scenarios {
  with_check((parish, check_id) => {
    bekeles = parish.bekeles
    _ = bekeles.warn()
    pass_days(14)
    _ = bekeles.pay(60)
    bekeles.reverse_credit(check_id)
    pass_days(1)
    expect position(bekeles) == "covered, needs_warning, 60.00"
  })
}

test "a check that bounces just after a warning adds nothing to it" with scenarios {
  with_check((parish, check_id) => {
    bekeles = parish.bekeles
    _ = bekeles.warn()
    bekeles.reverse_credit(check_id)
    expect position(bekeles) == "covered, warned, 60.00"
    pass_days(14)
    _ = bekeles.pay(60)
    pass_days(1)
    expect position(bekeles) == "covered, needs_warning, 60.00"
  })
}

test "a check that bounces just before a warning is part of what it asks" with scenarios {
  with_check((parish, check_id) => {
    bekeles = parish.bekeles
    bekeles.reverse_credit(check_id)
    expect bekeles.warn() == "100.00 by 2027-03-15"
    pass_days(14)
    _ = bekeles.pay(60)
    pass_days(1)
    expect position(bekeles) == "lapsed, lapsed, 60.00"
  })
}

test "once a warning has run out unmet, the bounced check has to be paid too" with scenarios {
  with_check((parish, check_id) => {
    bekeles = parish.bekeles
    _ = bekeles.warn()
    pass_days(13)
    bekeles.reverse_credit(check_id)
    pass_days(1)
    _ = bekeles.pay(59.99)
    pass_days(1)
    expect position(bekeles) == "lapsed, lapsed, 60.01"
  })
}

test "a payment toward a warning stops counting when it's reversed" with scenarios {
  with_check((parish, _) => {
    bekeles = parish.bekeles
    _ = bekeles.warn()
    pass_days(4)
    id = bekeles.pay(30)
    pass_days(5)
    bekeles.reverse_credit(id)
    expect position(bekeles) == "covered, warned, 60.00"
    pass_days(5)
    _ = bekeles.pay(30)
    pass_days(1)
    expect position(bekeles) == "lapsed, lapsed, 50.00"
  })
}

test "what counts toward a warning goes by when it was recorded, and not by its date"
    with scenarios {
  with_check((parish, _) => {
    bekeles = parish.bekeles
    waiver_id = bekeles.waive(10)
    expect bekeles.warn() == "50.00 by 2027-03-15"
    expect position(bekeles) == "covered, warned, 50.00"
    bekeles.reverse_credit(waiver_id)
    expect position(bekeles) == "covered, warned, 50.00"

    kill()
    start([])
    _ = bekeles.pay(20, "2027-02-01")
    expect position(bekeles) == "covered, warned, 30.00"
    _ = bekeles.waive(30)
    expect position(bekeles) == "covered, needs_warning, 10.00"
  })
}

test "after a check bounces, what a warning asked still can't be backdated into its period"
    with scenarios {
  with_check((parish, check_id) => {
    bekeles = parish.bekeles
    _ = bekeles.warn()
    bekeles.reverse_credit(check_id)
    pass_days(15)
    expect bekeles.try_to_pay(60, "2027-03-15").text_at("error") == "would_cover_the_past"
    expect position(bekeles) == "lapsed, lapsed, 120.00"
  })
}

test "when officers warn, take a payment and reverse a check at once, each counts once"
    with scenarios {
  with_check((parish, check_id) => {
    bekeles = parish.bekeles
    _ = simulate(only: [], () => tasks.map_index(3, officer => match officer {
      0 => { expect bekeles.try_to_warn().status() == 201 }
      1 => { expect bekeles.try_to_pay(25).status() == 201 }
      else => bekeles.reverse_credit(check_id)
    }))

    // The payment is off what was asked or off what's left, and the check is in both or neither.
    reply = bekeles.standing()
    expect (reply.json_at("warnings.0.asked_for"), reply.json_at("dues.to_pay")) is (
      "60.00" | "35.00",
      "35.00",
    ) | ("100.00" | "75.00", "75.00")
  })
}

test "of two warnings that stand, the standing follows the one that runs out first" with scenarios {
  with_check((parish, check_id) => {
    Parish { chair, bekeles, .. } = parish
    amendment = bylaws_from("2027-03-16").replace(`"warning_days": 14`, `"warning_days": 3`)
    expect chair.post("/bylaws", amendment).status() == 201
    pass_days(14)
    expect bekeles.warn() == "80.00 by 2027-03-29"

    // The first warning is met and then revived on one day, and a second is given in between.
    pass_days(1)
    payment_id = bekeles.pay(80)
    bekeles.reverse_credit(check_id)
    expect bekeles.warn() == "40.00 by 2027-03-19"
    bekeles.reverse_credit(payment_id)
    expect bekeles.standing().text_at("message")
      == "Pay 40.00 by 2027-03-19, or coverage lapses on 2027-03-20."

    pass_days(4)
    expect position(bekeles) == "lapsed, lapsed, 120.00"
  })
}

test "of two warnings that run out together, the standing asks enough for both" with scenarios {
  with_check((parish, check_id) => {
    bekeles = parish.bekeles
    _ = bekeles.pay(30)
    expect bekeles.warn() == "30.00 by 2027-03-15"
    payment_id = bekeles.pay(30)
    bekeles.reverse_credit(check_id)
    expect bekeles.warn() == "40.00 by 2027-03-15"
    bekeles.reverse_credit(payment_id)
    expect position(bekeles) == "covered, warned, 40.00"

    _ = bekeles.pay(40)
    expect bekeles.lapses() == "[]"
  })
}

test "waiving a fine counts toward a warning that didn't ask for the fine" with scenarios {
  with_parish(parish => {
    Parish { chair, dawits, .. } = parish
    _ = dawits.warn()
    pass_days(4)
    missed = chair.post(dawits.assign_turn(march(5)), `{"outcome": "missed"}`)
    expect missed.json_at("fine.amount") == "15.00"
    _ = dawits.waive(15)
    expect dawits.stage() == "warned 45.00"
    expect dawits.statement().json_at("owed") == "80.00"
  }, lenient_bylaws)
}
