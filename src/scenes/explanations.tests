// The wording of an explanation.
import server/scenarios { TestClient }
import ../rules/money { Money }
import ./parish { Parish, pass_along, with_long_arrears, with_parish }
import ./requests {
  add_person, explanation, lenient_bylaws, march, open_membership, pass_days, status_on,
}

test "a death during a lapse is explained, before and after an exception" with scenarios {
  with_long_arrears(parish => {
    Parish { chair, bekeles, bekele, .. } = parish
    _ = bekeles.warn()
    pass_days(20)
    _ = chair.post("/people/{bekele}/death", `{"on": "2027-03-19"}`)
    expect explanation(chair, bekele).last() == "The arrears haven't been cleared."

    _ = bekeles.pay(300)
    expect explanation(chair, bekele) == [
      "Bekele was not covered on 2027-03-19, because of a lapse for arrears.",
      "Bekele is recorded in the Bekele household as holder from 2026-01-01.",
      "The bylaws of 2020-01-01 cover the holder.",
      "The waiting period had been served by 2026-04-01.",
      "On 2027-03-01 the family was warned (phoned) to pay 280.00 by 2027-03-15. That wasn't paid in time, so coverage lapsed on 2027-03-16.",
      "The arrears were cleared on 2027-03-21, which ends the lapse after 2027-03-21. Paying late doesn't cover earlier days, and only an exception can.",
    ]

    _ = bekeles.grant(bekele, "2027-03-19", "2027-03-19")
    excepted = explanation(chair, bekele)
    expect excepted[0] == "Bekele was covered on 2027-03-19, by the officers' exception."
    expect excepted.last()
      == "On 2027-03-21, abebe recorded an exception (lapse) for 2027-03-19 through 2027-03-19: he was in hospital"

    history = chair.get("/people/{bekele}/explanation")
    expect history.int_at("history.size") == 8
    expect history.text_at("history.6.text")
      == "the Bekele household had a payment of 300.00 on 2027-03-21."
  })
}

test "waiting, age limits and absences are explained" with scenarios {
  with_parish(parish => {
    Parish { chair, almaz, .. } = parish
    waiting = explanation(chair, almaz, "2026-02-01")
    expect waiting[0] == "Almaz was not covered on 2026-02-01, because of the waiting period."
    expect waiting[3]
      == "By that day, 31 of the 90 waiting days had been served. The first day after the wait is 2026-04-01."

    grown = explanation(chair, almaz, "2027-06-15")
    expect grown[0].starts_with("Almaz will not be covered on 2027-06-15, because the bylaws")
    expect grown[2]
      == "The bylaws of 2020-01-01 cover any child under 25, and on that day Almaz is 25."

    _ = chair.post("/people/{almaz}/departure", `{"on": "2027-01-01"}`)
    _ = open_membership(chair, almaz, "2027-03-01")
    expect explanation(chair, almaz, "2025-12-31")[1]
      == "Almaz first joined a member household on 2026-01-01."
    expect explanation(chair, almaz, "2027-01-01")[1]
      == "Almaz was last in a member household on 2026-12-31."
    settled = explanation(chair, almaz)
    expect settled[0] == "Almaz is covered on 2027-03-01."
    expect settled[3]
      == "The waiting period had been served by 2026-04-01, counting all their stays."
  })
}

test "an explanation says when a lapse was ended by a payment that has since been moved away"
    with scenarios {
  with_parish(parish => {
    Parish { chair, bekeles, dawits, dawit, .. } = parish
    _ = dawits.warn()
    pass_days(19)
    own = Money(each(0, 50))
    id = dawits.pay(80 - own)
    if own > 0 { _ = dawits.pay(own) }
    pass_days(5)
    away = dawits.transfer(id, bekeles)
    expect [20, 21].map(day => status_on(chair, dawit, march(day))) == ["lapsed", "covered"]

    // Paying now doesn't make it true that they had paid then.
    if each(false, true) { _ = dawits.pay(80) }
    late = " Paying late doesn't cover earlier days, and only an exception can."
    expect explanation(chair, dawit, march(18))[5..]
      == ["The lapse was ended after 2027-03-20 by a payment that has since been moved away.{late}"]

    pass_along(away, [bekeles, dawits])
    expect explanation(chair, dawit, march(18))[5..]
      == ["The arrears were cleared on 2027-03-20, which ends the lapse after 2027-03-20.{late}"]
  })
}

test "someone who is unborn, dead or never enrolled has that as their one reason" with scenarios {
  with_parish(parish => {
    Parish { chair, bekele, .. } = parish
    parish.record_death(bekele, "2027-02-10")
    hana = add_person(chair, "Hana", "2003-01-01")
    for (id, on, reason) in [
      (bekele, "1960-04-30", "Bekele was born on 1960-05-01."),
      (bekele, "2027-02-11", "Bekele died on 2027-02-10."),
      (hana, "2027-03-01", "Hana has never been in a member household."),
    ] {
      expect explanation(chair, id, on)[1..] == [reason]
      expect status_on(chair, id, on) == "not_in_a_household"
    }
  }, lenient_bylaws)
}

// The texts of the minutes in an explanation.
fn history(officer: TestClient, person_id: Str, on: Str) -> List<Text> {
  reply = officer.get("/people/{person_id}/explanation?on={on}")
  List.filled_by(reply.int_at("history.size"), at => reply.text_at("history.{at}.text"))
}

test "a history has all of the person's minutes, and the household's for 365 days" with scenarios {
  with_parish(parish => {
    Parish { chair, bekeles, bekele, .. } = parish
    _ = bekeles.pay(20)
    (within, beyond) = (history(chair, bekele, "2028-02-29"), history(chair, bekele, "2028-03-01"))
    payment = "the Bekele household had a payment of 20.00 on 2027-03-01."
    expect within.has(payment) and not beyond.has(payment)
    for texts in [within, beyond] { expect texts.has("Added Bekele, born on 1960-05-01.") }
  }, lenient_bylaws)
}
