// Who was covered, and in which periods.
import server/scenarios
import ./parish { Parish, with_long_arrears, with_parish }
import ./requests {
  add_person, coverage, explanation, lenient_bylaws, open_membership, pass_days, periods, status_on,
  wedding,
}

test "a grown child starts a household without waiting again, and their spouse waits"
    with scenarios {
  with_parish(parish => {
    Parish { chair, bekeles, almaz, .. } = parish
    own = open_membership(chair, almaz, "2027-02-01")
    _ = chair.post(
      "/marriages",
      wedding(almaz, add_person(chair, "Yonas", "2003-01-01"), "2027-02-07"),
    )

    expect periods(chair, almaz)
      == ["2026-01-01 child waiting", "2026-04-01 child covered", "2027-02-01 holder covered"]
    expect coverage(chair, bekeles.id, "2027-01-31")
      == ["Bekele covered", "Tsehay covered", "Almaz covered"]
    expect coverage(chair, bekeles.id, "2027-02-01") == ["Bekele covered", "Tsehay covered"]
    expect coverage(chair, own, "2027-05-07") == ["Almaz covered", "Yonas waiting"]
    expect coverage(chair, own, "2027-05-08") == ["Almaz covered", "Yonas covered"]
  })
}

test "a widow who takes over keeps the days that she had earned" with scenarios {
  with_parish(parish => {
    Parish { chair, bekeles, bekele, tsehay, .. } = parish
    _ = chair.post("/people/{bekele}/death", `{"on": "2026-02-01"}`)
    _ = bekeles.take_over(tsehay, "2026-03-01")
    expect periods(chair, tsehay)
      == ["2026-01-01 spouse waiting", "2026-03-01 holder waiting", "2026-04-01 holder covered"]
    expect coverage(chair, bekeles.id, "2026-04-01") == ["Tsehay covered", "Almaz covered"]
  })
}

test "paying after a death doesn't cover it" with scenarios {
  with_long_arrears(parish => {
    Parish { chair, bekeles, bekele, tsehay, .. } = parish
    _ = bekeles.warn()
    pass_days(20)
    _ = chair.post("/people/{bekele}/death", "\{}")
    _ = bekeles.pay(300)
    expect coverage(chair, bekeles.id, "2027-03-21")
      == ["Bekele lapsed", "Tsehay lapsed", "Almaz lapsed"]
    expect periods(chair, tsehay, "2027-03-22").last_items(2)
      == ["2027-03-16 spouse lapsed", "2027-03-22 spouse covered"]
  })
}

test "a newborn is spared the wait only if they're enrolled from birth" with scenarios {
  with_parish(parish => {
    Parish { chair, bekeles, .. } = parish
    first = bekeles.add("Selam", "child", born_on: "2027-02-01", since: "2027-02-01")
    expect status_on(chair, first, "2027-02-01") == "covered"
    expect explanation(chair, first, "2027-02-01").has("There is no waiting period.")

    twin = bekeles.add("Liya", "child", born_on: "2027-02-01", since: "2027-02-02")
    expect ["2027-05-02", "2027-05-03"].map(on => status_on(chair, twin, on))
      == ["waiting", "covered"]
  }, lenient_bylaws)
}
