// Correcting a person's record.
import server/scenarios { Reply }
import ./parish { Parish, with_parish, with_warning }
import ./requests { body, explanation, household, march, pass_days }

test "a death that was recorded by mistake can be corrected" with scenarios {
  with_parish(parish => {
    Parish { chair, bekeles, tsehay, .. } = parish
    stays = chair.get("/people/{tsehay}").json_at("stays")
    _ = chair.post("/people/{tsehay}/death", `{"on": "2027-02-01"}`)
    correction =
      `{"name": "Tsehay", "born_on": "1964-02-01", "died_on": null, "reason": "another Tsehay", `
        + "\"stays\": {stays}}"

    expect chair.put("/people/{tsehay}", correction.replace("spouse", "holder")).status() == 409
    expect chair.put("/people/{tsehay}", correction.replace("2026", "2028")).status() == 400
    expect chair.put("/people/{tsehay}", correction.replace(bekeles.id, "nowhere")).status() == 404
    unmentioned = chair.put("/people/{tsehay}", correction.replace(`"died_on": null,`, ""))
    expect unmentioned.text_at("error") == "after_death"
    expect chair.put("/people/{tsehay}", correction).status() == 200
    expect household(chair, bekeles.id).has("Tsehay spouse")
    expect chair.get("/minutes?about={bekeles.id}").text_at("items.0.text").contains("2027-02-01")
  })
}

// The day of death, the last day of the first stay and the phone, as JSON.
fn death_and_phone(person: Reply) -> Text {
  ["died_on", "stays.0.last_day", "phone"].map(path => person.json_at(path)).join(" ")
}

// It's March 10. Bekele has a phone, and his death has been entered as March 5.
fn with_death(scene: fn(Parish)) {
  with_warning(parish => {
    expect parish.correct_bekele(`"phone": "555-0101",`).status() == 200
    pass_days(9)
    parish.record_death(parish.bekele, march(5))
    scene(parish)
  })
}

test "a correction that moves a death moves the end of the stay with it" with scenarios {
  with_death(parish => {
    Parish { chair, bekele, .. } = parish
    expect parish.correct_bekele(`"died_on": "2027-03-06",`).status() == 200
    expect explanation(chair, bekele)[0] == "Bekele was covered on 2027-03-06."
    expect death_and_phone(chair.get("/people/{bekele}")) == `"2027-03-06" "2027-03-06" "555-0101"`
    expect death_and_phone(parish.correct_bekele(`"died_on": "2027-03-04",`))
      == `"2027-03-04" "2027-03-04" "555-0101"`
    expect death_and_phone(parish.correct_bekele()) == `"2027-03-04" "2027-03-04" "555-0101"`
    expect death_and_phone(parish.correct_bekele(`"died_on": null, "phone": null,`))
      == "null null null"
  })
}

test "a correction keeps a death and a phone number that it doesn't mention" with scenarios {
  with_death(parish => {
    expect death_and_phone(parish.correct_bekele()) == `"2027-03-05" "2027-03-05" "555-0101"`
    expect death_and_phone(parish.correct_bekele(`"phone": "555-0102",`))
      == `"2027-03-05" "2027-03-05" "555-0102"`
  })
}

test "a death isn't corrected if the stay that follows it would break another rule" with scenarios {
  with_death(parish => {
    Parish { chair, bekeles, bekele, almaz, .. } = parish
    (path, request) = each(
      ("/memberships/{bekeles.id}/takeover", body([("successor_id", almaz), ("on", "2027-03-06")])),
      ("/memberships/{bekeles.id}/closing", body([("reason", "none left"), ("on", "2027-03-06")])),
    )

    expect chair.post(path, request).status() == 200
    record = chair.get("/people/{bekele}").body
    for died_on in [`"2027-03-06"`, "null", `"2025-12-31"`] {
      expect parish.correct_bekele("\"died_on\": {died_on},").status() == 409
    }

    expect parish.correct_bekele(`"died_on": "2027-03-11",`).text_at("error") == "in_the_future"
    expect chair.get("/people/{bekele}").body == record
  })
}
