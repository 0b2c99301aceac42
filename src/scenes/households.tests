// Enrolling people, and their moves, marriages, deaths, takeovers and closings.
import server/scenarios
import ../main { with_server }
import ./parish { Parish, with_parish }
import ./requests {
  add_person, body, explanation, found_society, household, moving, open_membership, opening,
  wedding,
}

test "people are found by name, and a membership opens with its holder in it" with scenarios {
  with_server(() => {
    chair = found_society()
    bekele = add_person(chair, "Bekele በቀለ", "1960-05-01")
    _ = add_person(chair, "Tsehay", "1964-02-01")
    found = chair.get("/people?name=bek")
    expect found.int_at("items.size") == 1 and found.text_at("items.0.name") == "Bekele በቀለ"
    next = chair.get("/people?limit=1").text_at("next")
    expect chair.get("/people?from={next}").text_at("items.0.name") == "Tsehay"

    expect chair.post("/memberships", opening(bekele, "2019-12-31")).text_at("error") == "no_bylaws"
    expect chair.post("/memberships", opening(bekele, "2027-03-02")).status() == 400
    expect chair.post("/memberships", opening("nobody", "2026-01-01")).status() == 404
    id = open_membership(chair, bekele, "2026-01-01")
    expect chair.get("/memberships/{id}").text_at("household.0.relation") == "holder"
    expect chair.get("/memberships").int_at("items.size") == 1
    expect chair.get("/minutes?about={bekele}").int_at("items.size") == 2
  })
}

test "people move, leave and die" with scenarios {
  with_parish(parish => {
    Parish { chair, bekeles, bekele, tsehay, almaz, .. } = parish
    expect household(chair, bekeles.id) == ["Bekele holder", "Tsehay spouse", "Almaz child"]

    expect chair.post("/people/{almaz}/moves", moving(bekeles.id, "holder", "2027-01-01")).status()
      == 409
    own = open_membership(chair, almaz, "2027-01-01")
    expect chair.post("/people/{tsehay}/moves", moving(own, "parent", "2026-12-31")).status() == 409
    early = chair.post("/people/{almaz}/moves", moving(bekeles.id, "child", "2026-12-31"))
    expect early.text_at("error") == "out_of_order"

    expect chair.post("/people/{tsehay}/departure", "\{}").text_at("stays.0.last_day")
      == "2027-02-28"
    expect chair.post("/people/{bekele}/death", "\{}").text_at("stays.0.last_day") == "2027-03-01"
    expect chair.post("/people/{bekele}/death", "\{}").text_at("error") == "after_death"
    expect household(chair, bekeles.id) == ["Bekele holder"]
    expect household(chair, own) == ["Almaz holder"]
  })
}

test "a marriage brings the newcomer in as a spouse or an in-law" with scenarios {
  with_parish(parish => {
    Parish { chair, bekeles, bekele, almaz, .. } = parish
    yonas = add_person(chair, "Yonas", "2003-01-01")
    for (member, newcomer, refusal) in [
      (bekele, yonas, "already_married"),
      (yonas, almaz, "not_in_a_household"),
      (almaz, bekele, "is_holder"),
    ] {
      expect chair.post("/marriages", wedding(member, newcomer, "2027-01-10")).text_at("error")
        == refusal
    }

    expect chair.post("/marriages", wedding(almaz, almaz, "2027-01-10")).status() == 400
    if each(true, false) {
      own = open_membership(chair, almaz, "2027-01-01")
      expect chair.post("/marriages", wedding(almaz, yonas, "2027-01-10")).status() == 201
      expect household(chair, own) == ["Almaz holder", "Yonas spouse"]
    } else {
      expect chair.post("/marriages", wedding(almaz, yonas, "2027-01-10")).status() == 201
      expect household(chair, bekeles.id).last() == "Yonas child_in_law"
    }
  })
}

test "a widow takes over from the day after the death" with scenarios {
  with_parish(parish => {
    Parish { chair, bekeles, bekele, tsehay, .. } = parish
    _ = chair.post("/people/{bekele}/death", `{"on": "2027-02-01"}`)
    expect bekeles.take_over(tsehay, "2027-02-01")
      .contains("the earliest takeover is on 2027-02-02")
    expect bekeles.take_over(bekele, "2027-02-02").text_at("error") == "not_in_the_household"
    expect bekeles.take_over(tsehay, "2027-02-02").status() == 200
    expect household(chair, bekeles.id) == ["Tsehay holder", "Almaz child"]
  })
}

test "a living holder hands over, and stays in the household" with scenarios {
  with_parish(parish => {
    Parish { chair, bekeles, bekele, tsehay, almaz, .. } = parish
    expect bekeles.take_over(tsehay, "2027-01-01").status() == 200
    expect household(chair, bekeles.id) == ["Tsehay holder", "Bekele spouse", "Almaz child"]

    expect bekeles.take_over(almaz, "2027-02-01").status() == 400
    parents = [bekele, tsehay].map(id => body([("person_id", id), ("relation", "parent")]))
    takeover = "\{\"successor_id\": \"{almaz}\", \"relations\": [{parents.join(",")}]}"
    expect chair.post("/memberships/{bekeles.id}/takeover", takeover).status() == 200
    expect household(chair, bekeles.id) == ["Almaz holder", "Bekele parent", "Tsehay parent"]
  })
}

test "closing a membership empties its household, but can't erase a death in it" with scenarios {
  with_parish(parish => {
    Parish { chair, bekeles, tsehay, almaz, .. } = parish
    _ = chair.post("/people/{tsehay}/death", `{"on": "2027-02-01"}`)
    path = "/memberships/{bekeles.id}/closing"
    expect chair.post(path, `{"on": "2027-02-01", "reason": "moved away"}`).status() == 409
    expect chair.post(path, `{"reason": "moved away"}`).text_at("closed_on") == "2027-03-01"
    expect household(chair, bekeles.id).is_empty()
    expect chair.post(path, `{"reason": "moved away"}`).text_at("error") == "closed"
    expect chair.post("/people/{almaz}/moves", moving(bekeles.id, "child", "2027-03-01")).status()
      == 409
  })
}

test "nothing that's backdated brings back someone who has left" with scenarios {
  with_parish(parish => {
    Parish { chair, bekeles, dawits, bekele, tsehay, dawit, .. } = parish
    _ = chair.post("/people/{bekele}/departure", `{"on": "2026-09-01"}`)
    on = each("2026-06-01", "2026-08-31")
    reply = match each("move", "takeover", "marriage", "opening") {
      "move" => chair.post("/people/{bekele}/moves", moving(dawits.id, "parent", on))
      "takeover" => bekeles.take_over(tsehay, on)
      "marriage" => chair.post("/marriages", wedding(dawit, bekele, on))
      else => chair.post("/memberships", opening(bekele, on))
    }

    expect explanation(chair, bekele)[0]
      == "Bekele is not covered on 2027-03-01, being in no member household."
    expect reply.text_at("error") == "out_of_order"
    expect household(chair, bekeles.id) == ["Tsehay spouse", "Almaz child"]

    // He can come back from the day that he left.
    expect chair.post("/people/{bekele}/moves", moving(bekeles.id, "holder", "2026-09-01")).status()
      == 200
  })
}
