// What the minutes say, and whom they are listed under.
import json
import server/scenarios
import ./parish { Parish, with_parish, with_warning }
import ./requests { add_person, last_minute, moving, open_membership, pass_days }

test "a household's minutes say how each relative left it" with scenarios {
  with_parish(parish => {
    Parish { chair, bekeles, dawits, almaz, .. } = parish
    _ = open_membership(chair, almaz, "2027-01-01")
    expect last_minute(chair, bekeles.id).starts_with("Almaz opened")

    // Hana's stay is undone on its first day, so only the minutes show that she was ever in it.
    hana = add_person(chair, "Hana", "2003-01-01")
    _ = chair.post("/people/{hana}/moves", moving(bekeles.id, "child", "2027-03-01"))
    if each(true, false) {
      _ = chair.post("/people/{hana}/departure", "\{}")
      expect last_minute(chair, bekeles.id) == "Hana left their household on 2027-03-01."
    } else {
      _ = chair.post("/people/{hana}/moves", moving(dawits.id, "spouse", "2027-03-01"))
      expect last_minute(chair, bekeles.id)
        == "Hana is in the Dawit household as spouse from 2027-03-01."
    }
  })
}

test "a person's minutes and explanation say that their exception was ended" with scenarios {
  with_parish(parish => {
    Parish { chair, bekeles, almaz, .. } = parish
    id = bekeles.grant(almaz, each("2027-01-01", "2028-01-01"), "2035-01-01").text_at("id")
    _ = chair.post("/memberships/{bekeles.id}/exceptions/{id}/ending", `{"reason": "back at work"}`)
    expect last_minute(chair, almaz).ends_with("won't apply after 2027-03-15: back at work")
    expect chair.get("/people/{almaz}/explanation?on=2030-01-01").contains("back at work")
  })
}

test "the minutes of a reversal, a withdrawal and an ending name the membership" with scenarios {
  with_warning(parish => {
    Parish { chair, bekeles, almaz, .. } = parish
    pass_days(9)
    path = "/memberships/{bekeles.id}"
    payment = bekeles.pay(5, "2027-03-10")
    warning = bekeles.standing().text_at("warnings.0.id")
    granted = json.object()
      .put("first_day", "2027-03-10")
      .put("last_day", "2027-12-31")
      .put("waives", ["lapse"])
      .put("reason", "hardship")
    whole_or_one = each(granted.finish(), granted.put("person_id", almaz).finish())
    exception = chair.post("{path}/exceptions", whole_or_one).text_at("id")
    undoings = [
      "credits/{payment}/reversal",
      "warnings/{warning}/withdrawal",
      "exceptions/{exception}/ending",
    ]
    minutes = undoings.map(undoing => {
      _ = chair.post("{path}/{undoing}", `{"reason": "a mistake"}`)
      chair.get("/minutes").text_at("items.0.text")
    })

    expect minutes == [
      "Reversed the payment of 5.00 on 2027-03-10 for the Bekele household: a mistake",
      "Withdrew the warning of 2027-03-01 to the Bekele household: a mistake",
      "The exception of 2027-03-10 to 2027-12-31 in the Bekele household won't apply after 2027-03-24: a mistake",
    ]
  })
}
