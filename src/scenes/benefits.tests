// Working out, paying, reversing and listing funeral benefits.
import tasks
import server/scenarios { Reply }
import ./parish { Family, Parish, with_warning }
import ./requests {
  benefit_bylaws, body, each_item, exceptions_of, last_minute, march, outcome, pass_days,
  set_date_back, status_on, unpaid_deaths,
}

fn with_benefits(scene: fn(Parish)) { with_warning(scene, benefit_bylaws) }

// These bylaws neither cover a parent nor set a benefit for one.
fn add_mother(family: Family) -> Text { family.add("Wubit", "parent", born_on: "1940-05-01") }

fn Parish.benefit(self, id: Str) -> Reply { @chair.get("/people/{id}/benefit") }

// `fields` are JSON, each followed by a comma.
fn Parish.pay_out(self, id: Str, fields: Str = "", paid_to: Str = "Tsehay") -> Reply {
  @chair.post("/people/{id}/benefit", "\{{fields}\"paid_to\": \"{paid_to}\"}")
}

fn dated(day: Int) -> Text { "\"on\": \"{march(day)}\"," }

// The statement's credits, as in ["deduction 60.00 2027-03-10"], without those that are reversed.
fn credits_of(family: Family) -> List<Text> {
  reply = family.statement()
  List
    .filled_by(reply.int_at("credits.size"), at => "credits.{at}")
    .filter(path => reply.json_at("{path}.reversed_on") == "null")
    .map(path => {
      "{reply.text_at("{path}.kind")} {reply.json_at("{path}.amount")} {reply.text_at("{path}.on")}"
    })
}

// It's March 10. Bekele died on March 5, and the scene is given his payout.
fn with_payout(scene: fn(Parish, Reply)) {
  with_benefits(parish => {
    pass_days(9)
    parish.record_death(parish.bekele, march(5))
    payout = parish.pay_out(parish.bekele)
    expect outcome(payout) == "201 3000.00 60.00 2940.00"
    scene(parish, payout)
  })
}

test "reading a benefit gives today's sums or refusal, and saves nothing" with scenarios {
  with_benefits(parish => {
    Parish { chair, bekeles, bekele, tsehay, .. } = parish
    wubit = add_mother(bekeles)
    pass_days(9)
    expect parish.benefit("nobody").status() == 404
    expect outcome(parish.benefit(bekele)) == "409 no_death"
    parish.record_death(bekele, march(5))
    minutes = chair.get("/minutes").body
    expect unpaid_deaths(chair) == ["Bekele 3000.00 60.00 2940.00"]
    expect outcome(parish.benefit(bekele)) == "200 3000.00 60.00 2940.00"
    expect chair.get("/minutes").body == minutes

    parish.record_death(wubit, march(5))
    expect outcome(parish.benefit(wubit)) == "409 not_covered"
    expect bekeles.grant(wubit, march(5), march(5), waives: "eligibility").status() == 201
    expect outcome(parish.benefit(wubit)) == "409 no_benefit"

    expect chair.post("/people/{tsehay}/departure", body([("on", march(5))])).status() == 200
    parish.record_death(tsehay, march(5))
    expect outcome(parish.benefit(tsehay)) == "409 not_covered"
  })
}

test "a death is paid once, and its deduction meets the warning" with scenarios {
  with_payout((parish, payout) => {
    Parish { chair, bekeles, bekele, tsehay, .. } = parish
    expect outcome(parish.pay_out(bekele)) == "409 already_paid"
    expect parish.benefit(bekele).body == payout.body
    expect unpaid_deaths(chair).is_empty()
    expect credits_of(bekeles) == ["deduction 60.00 2027-03-10"]
    expect bekeles.statement().json_at("owed") == "20.00"
    for about in [bekele, bekeles.id] {
      expect last_minute(chair, about)
        == "Recorded the benefit of 3000.00 for Bekele of the Bekele household, with a deduction of 60.00 and 2940.00 paid to Tsehay on 2027-03-10."
    }

    pass_days(6)
    expect status_on(chair, tsehay, march(16)) == "covered"
  })
}

test "a payout keeps the death, and the explanation as it read before the deduction"
    with scenarios {
  with_benefits(parish => {
    Parish { chair, bekeles, bekele, .. } = parish
    pass_days(9)
    parish.record_death(bekele, march(10))
    explained = chair.get("/people/{bekele}/explanation")
    payout = parish.pay_out(bekele, `"reason": "in cash",`)
    for name in ["summary", "reasons"] { expect payout.json_at(name) == explained.json_at(name) }
    expect chair.get("/people/{bekele}/explanation").json_at("reasons") != payout.json_at("reasons")

    expect (payout.text_at("person_id"), payout.text_at("membership_id")) == (bekele, bekeles.id)
    expect ["died_on", "relation", "status", "paid_to", "on", "reason", "officer"]
        .map(name => payout.text_at(name))
        .join(", ")
      == "2027-03-10, holder, covered, Tsehay, 2027-03-10, in cash, abebe"
    expect last_minute(chair, bekele).ends_with("Reason: in cash")
  })
}

test "each of two deaths has deducted what was late by then, and is still unpaid" with scenarios {
  with_benefits(parish => {
    Parish { chair, bekeles, bekele, tsehay, .. } = parish
    pass_days(13)
    _ = bekeles.pay(25)
    parish.record_death(bekele, march(11))
    parish.record_death(tsehay, march(12))
    expect unpaid_deaths(chair) == ["Bekele 3000.00 35.00 2965.00", "Tsehay 2000.00 55.00 1945.00"]
    expect outcome(parish.pay_out(bekele)) == "201 3000.00 35.00 2965.00"
    expect outcome(parish.pay_out(tsehay)) == "201 2000.00 20.00 1980.00"
    expect bekeles.stage() == "paid_up 0.00"
  })
}

test "a payout whose date takes days out of a lapse needs a reason, and records them"
    with scenarios {
  with_benefits(parish => {
    Parish { chair, bekeles, bekele, tsehay, .. } = parish
    pass_days(19)
    parish.record_death(bekele, march(5))
    minutes = chair.get("/minutes").body
    expect [4, 21, 7].map(day => outcome(parish.pay_out(bekele, dated(day))))
      == ["409 too_soon", "400 in_the_future", "409 would_cover_the_past"]
    expect chair.get("/minutes").body == minutes and credits_of(bekeles).is_empty()

    if each(true, false) {
      payout = parish.pay_out(bekele, dated(7) + `"reason": "handed over at the funeral",`)
      expect outcome(payout) == "201 3000.00 60.00 2940.00"
      expect exceptions_of(chair, bekeles.id)
        == ["2027-03-16 2027-03-20 handed over at the funeral"]
      expect status_on(chair, tsehay, march(16)) == "covered"
    } else {
      expect outcome(parish.pay_out(bekele, dated(20))) == "201 3000.00 60.00 2940.00"
      expect exceptions_of(chair, bekeles.id).is_empty()
      expect bekeles.stage() == "lapsed 20.00"
    }
  })
}

test "a death in a lapse is paid only after an exception, and its deduction ends the lapse"
    with scenarios {
  with_benefits(parish => {
    Parish { chair, bekeles, tsehay, almaz, .. } = parish
    pass_days(19)
    parish.record_death(tsehay, march(16))
    expect outcome(parish.pay_out(tsehay)) == "409 not_covered"
    expect unpaid_deaths(chair).is_empty()
    expect bekeles.grant(tsehay, march(16), march(16)).status() == 201
    payout = parish.pay_out(tsehay)
    expect outcome(payout) == "201 2000.00 80.00 1920.00"
    expect payout.text_at("status") == "covered_by_exception"
    expect [20, 21].map(day => status_on(chair, almaz, march(day))) == ["lapsed", "covered"]
  })
}

test "an officer gives an amount, with a reason, just when the bylaws set none" with scenarios {
  with_benefits(parish => {
    Parish { bekeles, bekele, almaz, .. } = parish
    wubit = add_mother(bekeles)
    pass_days(9)
    for id in [almaz, wubit] { parish.record_death(id, march(5)) }
    (amount, reason) = (`"amount": 500.00,`, `"reason": "agreed at the meeting",`)
    expect outcome(parish.pay_out(bekele, amount + reason)) == "409 no_death"
    expect outcome(parish.pay_out(almaz, amount + reason)) == "409 benefit_is_set"
    expect outcome(parish.pay_out(almaz)) == "201 50.00 50.00 0.00"
    expect outcome(parish.pay_out(almaz, amount + reason)) == "409 already_paid"
    expect bekeles.stage() == "warned 10.00"

    expect outcome(parish.pay_out(wubit, each("", amount + reason))) == "409 not_covered"
    expect bekeles.grant(wubit, march(5), march(5), waives: "eligibility").status() == 201
    for part in ["", amount, reason] {
      expect outcome(parish.pay_out(wubit, part)) == "409 no_benefit"
    }

    expect parish.pay_out(wubit, `"amount": 0,` + reason).status() == 400
    expect parish.pay_out(wubit, amount + reason, paid_to: " ").status() == 400
    expect outcome(parish.pay_out(wubit, amount + reason)) == "201 500.00 10.00 490.00"
  })
}

test "a payout follows the bylaws of the day of death, even after a closing" with scenarios {
  with_benefits(parish => {
    Parish { chair, bekeles, bekele, .. } = parish
    amendment = benefit_bylaws.replace("2020-01-01", march(16)).replace("3000", "4000")
    expect chair.post("/bylaws", amendment.replace("true", "false")).status() == 201
    pass_days(1)
    _ = bekeles.pay(60)
    pass_days(18)
    (died_on, expected, deductions) =
      each((15, "201 3000.00 20.00 2980.00", 1), (16, "201 4000.00 0.00 4000.00", 0))

    parish.record_death(bekele, march(died_on))
    expect chair.post("/memberships/{bekeles.id}/closing", `{"reason": "moved away"}`).status()
      == 200
    expect outcome(parish.pay_out(bekele)) == expected
    expect credits_of(bekeles).count(credit => credit.starts_with("deduction")) == deductions
  })
}

test "when two officers pay at once, a death is paid once and arrears are deducted once"
    with scenarios {
  with_benefits(parish => {
    Parish { bekeles, bekele, tsehay, .. } = parish
    pass_days(9)
    dead = [bekele, tsehay]
    for id in dead { parish.record_death(id, march(5)) }
    replies = simulate(only: [], () => tasks.map_index(4, at => parish.pay_out(dead[at % 2])))
    expect replies.count(reply => reply.status() == 201) == 2
    expect replies.count(reply => outcome(reply) == "409 already_paid") == 2
    expect credits_of(bekeles) == ["deduction 60.00 2027-03-10"]
  })
}

fn Parish.reverse_payout(self, payout: Reply) -> Reply {
  @chair.post("/benefits/{payout.text_at("id")}/reversal", `{"reason": "paid to the wrong person"}`)
}

test "a payout is reversed once, with its deduction, and the death can be paid again"
    with scenarios {
  with_payout((parish, payout) => {
    Parish { chair, bekeles, bekele, .. } = parish
    pass_days(2)
    deduction =
      "/memberships/{bekeles.id}/credits/{bekeles.statement().text_at("credits.0.id")}/reversal"
    expect outcome(chair.post(deduction, `{"reason": "a mistake"}`)) == "409 is_deduction"
    expect chair.post("/benefits/nothing/reversal", `{"reason": "a mistake"}`).status() == 404
    expect chair.post("/benefits/{payout.text_at("id")}/reversal", "\{}").status() == 400

    reversed = parish.reverse_payout(payout)
    expect reversed.status() == 200
    expect reversed.body == payout.body.replace(`"reversed_on":null`, `"reversed_on":"2027-03-12"`)
    expect outcome(parish.reverse_payout(payout)) == "409 reversed"
    expect bekeles.statement().text_at("credits.0.reversed_on") == march(12)
    expect bekeles.stage() == "needs_warning 80.00"
    expect unpaid_deaths(chair) == ["Bekele 3000.00 60.00 2940.00"]
    for about in [bekele, bekeles.id] {
      expect last_minute(chair, about)
        == "Reversed the benefit of 3000.00 for Bekele of the Bekele household, with a deduction of 60.00 and 2940.00 paid to Tsehay on 2027-03-10. Reason: paid to the wrong person"
    }

    again = parish.pay_out(bekele, dated(10), paid_to: "Almaz")
    expect outcome(again) == "201 3000.00 60.00 2940.00"
    expect parish.benefit(bekele).body == again.body
    expect parish.payouts("first_day={march(10)}&last_day={march(10)}")
      == ["Tsehay 2940.00 60.00", "Almaz 2940.00 60.00"]
    expect chair.get("/benefits").json_at("items.0") == reversed.body
    expect credits_of(bekeles) == ["deduction 60.00 2027-03-10"]
  })
}

test "a reversed deduction counts until its reversal, beside the one that replaces it"
    with scenarios {
  with_benefits(parish => {
    Parish { bekeles, almaz, .. } = parish
    pass_days(9)
    parish.record_death(almaz, march(5))
    payout = parish.pay_out(almaz)
    pass_days(2)
    expect parish.reverse_payout(payout).status() == 200
    expect bekeles.stage() == "warned 60.00"
    expect outcome(parish.pay_out(almaz, dated(10))) == "201 50.00 50.00 0.00"
    expect bekeles.stage() == "needs_warning 30.00"
  })
}

test "a payout isn't dated before its death when a new time zone sets the date back"
    with scenarios {
  with_benefits(parish => {
    Parish { chair, bekele, tsehay, .. } = parish
    for id in [bekele, tsehay] { parish.record_death(id, march(1)) }
    payout = parish.pay_out(bekele)
    set_date_back()
    expect outcome(parish.pay_out(tsehay)) == "409 too_soon"
    expect parish.benefit(bekele).body == payout.body
    expect parish.reverse_payout(payout).text_at("reversed_on") == "2027-02-28"
    expect unpaid_deaths(chair) == ["Bekele 3000.00 60.00 2940.00", "Tsehay 2000.00 60.00 1940.00"]
  })
}

test "when officers reverse a payout and pay it again at once, at most one stands" with scenarios {
  with_payout((parish, payout) => {
    Parish { bekeles, bekele, .. } = parish
    statuses = simulate(only: [], () => tasks.map_index(4, at => {
      (if at % 2 == 0 { parish.reverse_payout(payout) } else { parish.pay_out(bekele) }).status()
    }))

    expect statuses.count(status => status == 200) == 1
    expect statuses.all(status => status is 200 | 201 | 409)
    paid_again = statuses.count(status => status == 201)
    expect paid_again <= 1 and credits_of(bekeles).size == paid_again
  })
}

// Each run has a different fault: a crash, a power loss, a full disk or a failed sync.
test "whatever fails, a payout and its deduction are saved together, and only once" with scenarios {
  set_time_limit(120s)
  with_benefits(parish => {
    Parish { bekeles, bekele, .. } = parish
    pass_days(9)
    parish.record_death(bekele, march(5))
    replies = simulate(() => tasks.map_index(2, _ => parish.pay_out(bekele)))
    saved = parish.benefit(bekele)
    for reply in replies {
      if reply.end is :status(201) { expect saved.body == reply.body }
    }

    was_saved = saved.contains("paid_to")
    expect credits_of(bekeles).size == if was_saved { 1 } else { 0 }
    expect parish.pay_out(bekele).status() == if was_saved { 409 } else { 201 }
    expect credits_of(bekeles) == ["deduction 60.00 2027-03-10"]
  })
}

fn death_on(day: Int) -> Text { "\"died_on\": \"{march(day)}\"," }

fn with_changed_records(payout: Reply) -> Text {
  payout.body.replace(`"records_changed":false`, `"records_changed":true`)
}

test "a corrected death leaves its payout as it was, and flags it meanwhile" with scenarios {
  with_payout((parish, payout) => {
    bekele = parish.bekele
    pass_days(2)
    expect payout.json_at("records_changed") == "false"
    expect parish.correct_bekele(death_on(6), replacing: (march(5), march(6))).status() == 200
    expect parish.benefit(bekele).body == with_changed_records(payout)
    expect outcome(parish.pay_out(bekele)) == "409 already_paid"
    expect parish.correct_bekele(death_on(5), replacing: (march(6), march(5))).status() == 200
    expect parish.benefit(bekele).body == payout.body
  })
}

test "a payout is flagged by no death, another relation or household, or no coverage"
    with scenarios {
  with_payout((parish, payout) => {
    Parish { chair, bekeles, dawits, bekele, dawit, .. } = parish
    expect parish.correct_bekele(death_on(5), replacing: ("Bekele", "Bekele Tadesse")).status()
      == 200
    expect parish.benefit(bekele).body == payout.body

    expect chair.post("/people/{dawit}/departure", `{"on": "2026-01-01"}`).status() == 200
    (was, now, refusal) = each(
      (`"2027-03-05"`, Text("null"), "409 no_death"),
      ("holder", "spouse", "409 already_paid"),
      (bekeles.id[..], dawits.id, "409 already_paid"),
      ("2026-01-01", "2027-02-01", "409 already_paid"),
    )

    expect parish.correct_bekele(death_on(5), replacing: (was, now)).status() == 200
    expect parish.benefit(bekele).body == with_changed_records(payout)
    expect outcome(parish.pay_out(bekele)) == refusal
    expect parish.reverse_payout(payout).status() == 200
    expect credits_of(bekeles).is_empty()
  })
}

test "a payout isn't flagged when a late payment covers what an exception had" with scenarios {
  with_benefits(parish => {
    Parish { chair, bekeles, tsehay, .. } = parish
    pass_days(19)
    parish.record_death(tsehay, march(16))
    expect bekeles.grant(tsehay, march(16), march(16)).status() == 201
    payout = parish.pay_out(tsehay)
    _ = bekeles.pay(60, march(14), "mislaid")
    expect status_on(chair, tsehay, march(16)) == "covered"
    expect parish.benefit(tsehay).body == payout.body
  })
}

// Whom each payout went to, and the totals on its page, as in ["Tsehay 2940.00 60.00"].
fn Parish.payouts(self, range: Str) -> List<Text> {
  each_item(@chair, "/benefits?{range}&", page => {
    "{page.text_at("items.0.paid_to")} {page.json_at("total_paid")} {page.json_at("total_deducted")}"
  })
}

test "the unpaid list has the oldest death first, and then goes by id" with scenarios {
  with_benefits(parish => {
    Parish { chair, bekeles, bekele, tsehay, almaz, .. } = parish
    wubit = add_mother(bekeles)
    pass_days(9)
    for (id, day) in [(tsehay, 6), (bekele, 6), (almaz, 5), (wubit, 5)] {
      parish.record_death(id, march(day))
    }

    expect bekeles.grant(wubit, march(5), march(5), waives: "eligibility").status() == 201
    expect unpaid_deaths(chair)
      == ["Almaz 50.00 50.00 0.00", "Bekele 3000.00 60.00 2940.00", "Tsehay 2000.00 60.00 1940.00"]

    first = chair.get("/benefits/unpaid")
    expect ["person_id", "membership_id", "household", "died_on"].map(
      name => first.text_at("items.0.{name}")
    ) == [almaz, bekeles.id, "the Bekele household", march(5)]
  })
}

test "payouts are listed by their day, and then as recorded, with the range's totals"
    with scenarios {
  with_benefits(parish => {
    Parish { chair, bekele, tsehay, almaz, .. } = parish
    pass_days(9)
    for id in [bekele, tsehay, almaz] { parish.record_death(id, march(5)) }
    expect outcome(parish.pay_out(almaz, dated(8), "first")) == "201 50.00 50.00 0.00"
    expect outcome(parish.pay_out(bekele, dated(8), "second")) == "201 3000.00 10.00 2990.00"
    expect outcome(parish.pay_out(tsehay, dated(7), "earlier")) == "201 2000.00 60.00 1940.00"

    expect parish.payouts("") == ["earlier", "first", "second"].map(to => "{to} 4930.00 120.00")
    expect parish.payouts("first_day={march(8)}") == ["first 2990.00 60.00", "second 2990.00 60.00"]
    expect parish.payouts("last_day={march(7)}") == ["earlier 1940.00 60.00"]
    expect chair.get("/benefits?first_day={march(9)}&last_day={march(7)}").body
      == `{"items":[],"next":null,"total_paid":0.00,"total_deducted":0.00}`
  })
}
