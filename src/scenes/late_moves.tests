// A change of household that is entered after its date, and may leave lapsed days behind.
import tasks
import server/scenarios
import ./parish { Parish, with_warning }
import ./requests { body, giving, last_minute, moving, opening, pass_days, status_on, wedding }

test "nobody is taken out of a lapsed household for a past day without a reason" with scenarios {
  with_warning(parish => {
    Parish { chair, dawits, bekele, almaz, .. } = parish
    pass_days(24)
    minutes = chair.get("/minutes").body
    for (path, request) in [
      (Text("/memberships"), opening(bekele, "2027-03-10")),
      ("/people/{almaz}/departure", body([("on", "2027-03-10")])),
      ("/memberships", opening(almaz, "2027-03-24")),
      ("/people/{almaz}/moves", moving(dawits.id, "other", "2027-03-24")),
    ] {
      refused = chair.post(path, request)
      expect refused.status() == 409
      expect refused.text_at("error") == "would_cover_the_past"
      expect chair.post(path, giving(" ", request)).status() == 400
    }

    expect chair.get("/minutes").body == minutes
    expect chair.post("/memberships", opening(almaz, "2027-03-25")).status() == 201
    expect [24, 25].map(day => status_on(chair, almaz, "2027-03-{day}")) == ["lapsed", "covered"]
  })
}

test "a marriage that's entered late is minuted with its reason and the lapsed days"
    with scenarios {
  with_warning(parish => {
    Parish { chair, bekeles, almaz, dawit, .. } = parish
    pass_days(24)
    marriage = wedding(dawit, almaz, "2027-03-20")
    expect chair.post("/marriages", marriage).status() == 409
    expect chair.post("/marriages", giving("the certificate came late", marriage)).status() == 201
    expect [19, 20].map(day => status_on(chair, almaz, "2027-03-{day}")) == ["lapsed", "covered"]
    expect last_minute(chair, each(almaz, bekeles.id))
      == "Almaz is in the Dawit household as spouse from 2027-03-20. That takes them out of the Bekele household while it was lapsed, 2027-03-20 through 2027-03-24. Reason: the certificate came late"
  })
}

test "a lapse that begins today calls for no reason, though one that's given is minuted"
    with scenarios {
  with_warning(parish => {
    Parish { chair, dawits, almaz, dawit, .. } = parish
    pass_days(15)
    (path, request, status) = each(
      (Text("/marriages"), wedding(dawit, almaz, "2027-03-10"), 201),
      (Text("/memberships"), opening(almaz, "2027-03-10"), 201),
      ("/people/{almaz}/moves", moving(dawits.id, "other", "2027-03-10"), 200),
      ("/people/{almaz}/departure", body([("on", "2027-03-10")]), 200),
    )

    reason: Str? = each(none, some("told late"))
    expect chair.post(path, giving(reason, request)).status() == status
    expect last_minute(chair, almaz).ends_with(". Reason: told late") == (reason is not none)
    expect not last_minute(chair, almaz).contains("lapsed")
  })
}

test "a death, a takeover, a new relation and a closing are backdated into a lapse as they are"
    with scenarios {
  with_warning(parish => {
    Parish { chair, bekeles, bekele, almaz, .. } = parish
    pass_days(24)
    on = "2027-03-18"
    (path, request) = each(
      ("/people/{bekele}/death", body([("on", on)])),
      ("/people/{almaz}/moves", moving(bekeles.id, "other", on)),
      ("/memberships/{bekeles.id}/closing", body([("on", on), ("reason", "moved away")])),
    )

    expect chair.post(path, request).status() == 200
    expect not chair.get("/minutes").contains("lapsed")
    if path.ends_with("death") {
      takeover = body([("successor_id", almaz), ("on", "2027-03-19")])
      expect chair.post("/memberships/{bekeles.id}/takeover", takeover).status() == 200
    }
  })
}

test "a departure that's moved earlier takes a reason for just the days that it removes"
    with scenarios {
  with_warning(parish => {
    Parish { chair, bekeles, almaz, .. } = parish
    pass_days(24)
    closing = `{"on": "2027-03-22", "reason": "moved away"}`
    expect chair.post("/memberships/{bekeles.id}/closing", closing).status() == 200
    (path, earlier) = ("/people/{almaz}/departure", `{"on": "2027-03-10"}`)
    expect chair.post(path, earlier).status() == 409
    expect chair.post(path, giving("she left first", earlier)).status() == 200
    expect last_minute(chair, almaz).contains("lapsed, 2027-03-16 through 2027-03-21. Reason")
  })
}

test "of a late payment and a backdated departure at once, each sees what the other saved"
    with scenarios {
  with_warning(parish => {
    Parish { chair, bekeles, almaz, .. } = parish
    pass_days(24)
    statuses = simulate(only: [], () => tasks.map_index(2, officer => match officer {
      0 => bekeles.try_to_pay(60, "2027-03-14", "came late").status()
      else => chair.post("/people/{almaz}/departure", `{"on": "2027-03-10"}`).status()
    }))

    // She leaves without a reason only if the payment has already undone the lapse.
    has_left = chair.get("/minutes").text_at("items.0.text").starts_with("Almaz left")
    expect statuses == [201, if has_left { 200 } else { 409 }]
  })
}
