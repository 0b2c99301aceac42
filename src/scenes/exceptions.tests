// Granting an exception, and ending it early.
import server/scenarios
import ./parish { Parish, with_long_arrears, with_parish }
import ./requests {
  add_person, coverage, lenient_bylaws, march, open_membership, pass_days, status_on,
}

test "an exception covers a day that had lapsed" with scenarios {
  with_long_arrears(parish => {
    Parish { chair, bekeles, bekele, .. } = parish
    _ = bekeles.warn()
    pass_days(20)
    expect bekeles.grant(bekele, "2027-03-18", "2027-03-17").status() == 400
    stranger = add_person(chair, "Hana", "2003-01-01")
    expect bekeles.grant(stranger, "2027-03-18", "2027-03-18").status() == 409
    expect bekeles.grant(bekele, "2027-03-18", "2027-03-18").text_at("officer") == "abebe"
    expect coverage(chair, bekeles.id, "2027-03-18")
      == ["Bekele covered_by_exception", "Tsehay lapsed", "Almaz lapsed"]
    expect coverage(chair, bekeles.id, "2027-03-19")[0] == "Bekele lapsed"
  })
}

test "an exception that's ended early runs on for the warning period" with scenarios {
  with_parish(parish => {
    Parish { chair, bekeles, .. } = parish
    exceptions = "/memberships/{bekeles.id}/exceptions"
    running = bekeles.grant(none, "2027-01-01", "2028-01-01").text_at("id")
    distant = bekeles.grant(none, "2027-03-16", "2028-01-01").text_at("id")
    statuses = [running, distant, running].map(id => {
      chair.post("{exceptions}/{id}/ending", `{"reason": "back at work"}`).status()
    })

    expect statuses == [204, 204, 409]
    left = chair.get(exceptions)
    expect left.int_at("exceptions.size") == 1
      and left.text_at("exceptions.0.last_day") == "2027-03-15"
  })
}

test "an exception for one person doesn't follow them to another household" with scenarios {
  with_parish(parish => {
    Parish { chair, bekeles, .. } = parish
    hana = bekeles.add("Hana", "child", born_on: "2003-01-01", since: "2027-01-01")
    expect bekeles.grant(hana, "2027-01-01", "2027-12-31", waives: "waiting").status() == 201
    _ = open_membership(chair, hana, march(1))
    expect ["2027-02-28", march(1), march(31), "2027-04-01"].map(on => status_on(chair, hana, on))
      == ["covered_by_exception", "waiting", "waiting", "covered"]
  }, lenient_bylaws)
}
