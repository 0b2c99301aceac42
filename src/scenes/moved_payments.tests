// Moving a payment to the family that paid it. reprieves.tests has what becomes of the other
// family's warnings.
import tasks
import server/scenarios { kill, start }
import ../rules/money { Money }
import ./parish { enroll, Family, Parish, pass_along, with_parish }
import ./requests {
  add_person, benefit_bylaws, body, exceptions_of, last_minute, march, open_membership, outcome,
  pass_days, refusal, set_date_back, status_on,
}

// It's March 10. The scene is given the Bekeles' 60.00, which was posted to the Dawits on March 2.
fn with_mistake(scene: fn(Parish, Str)) {
  with_parish(parish => {
    pass_days(1)
    payment = `{"amount": 60, "note": "receipt 41"}`
    id = parish.chair.post("/memberships/{parish.dawits.id}/payments", payment).text_at("id")
    pass_days(8)
    scene(parish, id)
  }, benefit_bylaws)
}

test "a moved payment is the right family's from its date, and never was the other's"
    with scenarios {
  with_mistake((parish, id) => {
    Parish { chair, bekeles, dawits, .. } = parish
    credit =
      `"kind":"payment","on":"2027-03-02","amount":60.00,"note":"receipt 41","reversed_on":null`
    minutes = chair.get("/minutes").int_at("items.size")
    moved = dawits.try_to_transfer(id, bekeles.id)
    expect moved.status() == 201 and moved.text_at("id") != id
    expect moved.body.ends_with("{credit},\"moved_from\":\"{dawits.id}\",\"moved_to\":null}")
    expect bekeles.statement().json_at("credits") == "[{moved.body}]"
    expect dawits.statement().json_at("credits")
      == "[\{\"id\":\"{id}\",{credit},\"moved_from\":null,\"moved_to\":\"{bekeles.id}\"}]"

    expect parish.owed() == "20.00 80.00"
    expect bekeles.stage() == "in_grace 20.00"
    expect dawits.stage() == "needs_warning 60.00"
    expect chair.get("/minutes").int_at("items.size") == minutes + 1
    for about in [bekeles.id, dawits.id] {
      expect last_minute(chair, about)
        == "Moved the payment of 60.00 on 2027-03-02 from the Dawit household to the Bekele household. Reason: wrong account"
    }

    expect parish.owed(march(5)) == "20.00 80.00" and parish.owed(march(1)) == "80.00 80.00"
    earlier = dawits.statement(march(5))
    expect [0, 1, 2, 3].all(at => earlier.json_at("charges.{at}.settled") == "0.00")
  })
}

test "a moved payment counts toward a warning, even one that was given after its date"
    with scenarios {
  with_parish(parish => {
    Parish { chair, bekeles, dawits, bekele, .. } = parish
    (amount, is_early) = (Money(each(60, 25)), each(false, true))
    var id = if is_early { dawits.pay(amount, "2027-02-20") } else { "" }
    expect bekeles.warn() == "60.00 by 2027-03-15"
    pass_days(1)
    if not is_early { id = dawits.pay(amount) }
    pass_days(13)
    _ = dawits.transfer(id, bekeles)
    expect bekeles.stage() == if amount == 60 { "needs_warning 20.00" } else { "warned 35.00" }

    pass_days(1)
    expect (status_on(chair, bekele, march(16)), bekeles.stage())
      == if amount == 60 { ("covered", "needs_warning 20.00") } else { ("lapsed", "lapsed 55.00") }
  })
}

test "a payment that has moved can't be moved or reversed, but the new credit can move back"
    with scenarios {
  with_mistake((parish, id) => {
    Parish { bekeles, dawits, .. } = parish
    new_id = dawits.transfer(id, bekeles)
    pass_days(1)
    expect refusal(dawits.try_to_transfer(id, each(bekeles.id, dawits.id))) == "409 moved"
    expect refusal(dawits.try_to_reverse(id)) == "409 moved"
    expect bekeles.try_to_transfer(new_id, dawits.id).text_at("moved_from") == bekeles.id

    expect parish.owed() == "80.00 20.00" and parish.owed(march(5)) == "80.00 20.00"
    (twice, once) = (dawits.statement(), bekeles.statement())
    expect (twice.int_at("credits.size"), once.int_at("credits.size")) == (2, 1)
    expect [0, 1].all(at => twice.json_at("credits.{at}.amount") == "60.00")
    expect ["from", "to"].all(way => once.text_at("credits.0.moved_{way}") == dawits.id)
  })
}

test "a moved payment is reversed as any other is, and then can't be moved" with scenarios {
  with_mistake((parish, id) => {
    Parish { bekeles, dawits, .. } = parish
    new_id = dawits.transfer(id, bekeles)
    pass_days(2)
    expect bekeles.try_to_reverse(new_id).text_at("moved_from") == dawits.id
    expect parish.owed() == "80.00 80.00" and parish.owed(march(11)) == "20.00 80.00"
    expect refusal(bekeles.try_to_transfer(new_id, each(dawits.id, bekeles.id))) == "409 reversed"
  })
}

test "a move that's refused saves nothing" with scenarios {
  with_mistake((parish, id) => {
    Parish { chair, bekeles, dawits, .. } = parish
    opened =
      [2, 3].map(day => open_membership(chair, add_person(chair, "Hana", "1990-01-01"), march(day)))
    waiver_id = dawits.waive(5)
    expect dawits.try_to_reverse(waiver_id).status() == 200
    minutes = chair.get("/minutes").body

    expect refusal(dawits.try_to_transfer(id, dawits.id)) == "409 same_membership"
    expect refusal(dawits.try_to_transfer(id, opened[1])) == "409 too_soon"
    expect refusal(dawits.try_to_transfer(waiver_id, dawits.id)) == "409 not_a_payment"
    for (from, credit_id, to) in [
      (dawits, id, "nowhere"),
      (dawits, waiver_id, "nowhere"),
      (Family { ..dawits, id: "nowhere" }, id, bekeles.id),
      (dawits, "nothing", bekeles.id),
      (bekeles, id, dawits.id),
    ] {
      expect from.try_to_transfer(credit_id, to).status() == 404
    }

    expect dawits.try_to_transfer(id, bekeles.id, reason: " ").status() == 400
    unexplained = body([("membership_id", bekeles.id)])
    expect chair.post("/memberships/{dawits.id}/credits/{id}/transfer", unexplained).status() == 400
    expect chair.get("/minutes").body == minutes and parish.owed() == "80.00 20.00"
    expect dawits.try_to_transfer(id, opened[0]).status() == 201
  })
}

test "a closed membership gives and receives a payment" with scenarios {
  with_mistake((parish, id) => {
    Parish { chair, bekeles, dawits, .. } = parish
    closing = body([("on", march(5)), ("reason", "moved away")])
    for family in [bekeles, dawits] {
      expect chair.post("/memberships/{family.id}/closing", closing).status() == 200
    }

    _ = dawits.transfer(id, bekeles)
    expect parish.owed() == "20.00 80.00"
  })
}

test "a later benefit goes by the family's own money, and its deduction can't be moved"
    with scenarios {
  with_mistake((parish, id) => {
    Parish { chair, bekeles, dawits, dawit, .. } = parish
    parish.record_death(dawit, march(5))
    expect outcome(chair.get("/people/{dawit}/benefit")) == "200 3000.00 0.00 3000.00"
    _ = dawits.transfer(id, bekeles)
    expect outcome(chair.get("/people/{dawit}/benefit")) == "200 3000.00 60.00 2940.00"

    payout_id = chair.post("/people/{dawit}/benefit", `{"paid_to": "Hana"}`).text_at("id")
    expect refusal(dawits.try_to_transfer(payout_id, bekeles.id)) == "409 not_a_payment"
  })
}

test "a move that takes the right family's days out of a lapse records them" with scenarios {
  with_parish(parish => {
    Parish { chair, bekeles, dawits, bekele, .. } = parish
    _ = bekeles.warn()
    id = dawits.pay(60)
    pass_days(17)
    expect status_on(chair, bekele, march(16)) == "lapsed"
    _ = dawits.transfer(id, bekeles)
    expect exceptions_of(chair, bekeles.id) == ["2027-03-16 2027-03-18 wrong account"]
    expect exceptions_of(chair, dawits.id).is_empty()
    expect status_on(chair, bekele, march(16)) == "covered"
    expect bekeles.stage() == "needs_warning 20.00"
  })
}

test "a payment isn't moved ahead of its day when a new time zone sets the date back"
    with scenarios {
  with_parish(parish => {
    Parish { bekeles, dawits, .. } = parish
    id = dawits.pay(60)
    set_date_back()
    expect refusal(dawits.try_to_transfer(id, bekeles.id)) == "409 too_soon"
    pass_days(1)
    expect dawits.try_to_transfer(id, bekeles.id).text_at("on") == march(1)
  })
}

test "when officers move and reverse one payment at once, only one succeeds" with scenarios {
  with_mistake((parish, id) => {
    Parish { bekeles, dawits, .. } = parish
    statuses = simulate(only: [], () => tasks.map_index(3, officer => match officer {
      0 => dawits.try_to_reverse(id).status()
      else => dawits.try_to_transfer(id, bekeles.id).status()
    }))

    expect (statuses.sorted()[..], parish.owed()[..]) is ([200, 409, 409], "80.00 80.00")
      | ([201, 409, 409], "20.00 80.00")
  })
}

// Each run has a different fault: a crash, a power loss, a full disk or a failed sync.
test "whatever fails, a payment that's being moved counts for just one family" with scenarios {
  set_time_limit(120s)
  with_mistake((parish, id) => {
    Parish { bekeles, dawits, .. } = parish
    replies = simulate(() => tasks.map_index(2, _ => dawits.try_to_transfer(id, bekeles.id)))
    saved = bekeles.statement()
    for reply in replies {
      if reply.end is :status(201) { expect saved.json_at("credits") == "[{reply.body}]" }
    }

    was_saved = saved.int_at("credits.size") > 0
    expect parish.owed() == if was_saved { "20.00 80.00" } else { "80.00 20.00" }
    expect dawits.try_to_transfer(id, bekeles.id).status() == if was_saved { 409 } else { 201 }
    expect parish.owed() == "20.00 80.00"
  })
}

// The Dawits paid 40.00 on February 20, and are warned on March 1 to pay the other 20.00.
fn with_part_paid(scene: fn(Parish, Str)) {
  with_parish(parish => {
    dawits = parish.dawits
    id = dawits.pay(40, "2027-02-20")
    expect dawits.warn() == "20.00 by 2027-03-15"
    scene(parish, id)
  }, benefit_bylaws)
}

test "a payment that a warning allowed for doesn't count toward it when it's moved back"
    with scenarios {
  with_part_paid((parish, id) => {
    Parish { chair, bekeles, dawits, dawit, .. } = parish
    pass_days(2)
    pass_along(id, [dawits, bekeles, dawits, bekeles, dawits][..each(3, 5)])
    kill()
    start([])
    expect dawits.stage() == "warned 20.00"

    pass_days(12)
    _ = dawits.pay(20)
    pass_days(1)
    expect status_on(chair, dawit, march(16)) == "covered"
  })
}

test "a lapse stays when the family's payment is moved away and back, by any route" with scenarios {
  with_part_paid((parish, id) => {
    Parish { chair, bekeles, dawits, dawit, .. } = parish
    third = enroll(chair, "Hana", dues_from: "2026-01-01")
    pass_days(19)
    parish.record_death(dawit, march(20))
    pass_days(5)
    pass_along(id, [dawits, bekeles, third, dawits])
    expect dawits.stage() == "lapsed 40.00" and exceptions_of(chair, dawits.id).is_empty()
    expect outcome(chair.get("/people/{dawit}/benefit")) == "409 not_covered"
  })
}

test "a payment that was elsewhere when the family was warned counts when it's moved back"
    with scenarios {
  with_parish(parish => {
    Parish { bekeles, dawits, .. } = parish
    id = dawits.transfer(dawits.pay(40, "2027-02-20"), bekeles)
    expect dawits.warn() == "60.00 by 2027-03-15"
    pass_days(2)
    pass_along(id, [bekeles, dawits, bekeles, dawits][..each(2, 4)])
    expect dawits.stage() == "warned 20.00"
  })
}

test "a payment that's moved back pays off a lapse, with what was paid while it was away"
    with scenarios {
  with_part_paid((parish, id) => {
    Parish { chair, bekeles, dawits, .. } = parish
    pass_days(17)
    away = dawits.transfer(id, bekeles)
    _ = dawits.pay(40)
    pass_days(2)
    pass_along(away, [bekeles, dawits])
    expect dawits.lapses() == `[{"first_day":"2027-03-16","last_day":"2027-03-18"}]`
    expect exceptions_of(chair, dawits.id) == ["2027-03-19 2027-03-20 wrong account"]
  })
}
