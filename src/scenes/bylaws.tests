// Entering, amending and withdrawing the bylaws.
import server/scenarios { anonymous, kill, start }
import ../main { with_server }
import ./parish { Parish, with_parish }
import ./requests {
  add_person, benefit_bylaws, bylaws_from, first_bylaws, found_society, log_in, march,
  open_membership, pass_days, refusal, set_date_back,
}

test "only an officer enters bylaws, and they survive a crash" with scenarios {
  with_server(() => {
    expect anonymous().post("/bylaws", first_bylaws).status() == 401
    chair = log_in("abebe")
    expect chair.post("/bylaws", first_bylaws).text_at("effective_on") == "2020-01-01"
    kill()
    start([])
    expect chair.post("/bylaws", first_bylaws).text_at("error") == "day_taken"
  })
}

test "bylaws that make no sense are refused" with scenarios {
  with_server(() => {
    chair = log_in("abebe")
    for (good, bad) in [
      (`"warning_days": 14`, `"warning_days": 0`),
      (`"monthly_dues": 20`, `"monthly_dues": -1`),
      (`"monthly_dues": 20`, `"monthly_dues": 0.001`),
      ("2020-01-01", "2020-02-30"),
      ("parent", "spouse"),
      ("parent", "holder"),
    ] {
      expect chair.post("/bylaws", first_bylaws.replace(good, bad)).status() == 400
    }
  })
}

test "bylaws set no benefits unless they say so, and at most one for any relation" with scenarios {
  with_server(() => {
    chair = log_in("abebe")
    plain = chair.post("/bylaws", bylaws_from("2010-01-01"))
    expect (plain.json_at("benefits"), plain.json_at("deducts_arrears")) == ("[]", "false")

    for bad in [`"holder", "amount": 50`, `"child", "amount": 0`, `"child", "amount": -1`] {
      expect chair.post("/bylaws", benefit_bylaws.replace(`"child", "amount": 50`, bad)).status()
        == 400
    }

    uncovered = benefit_bylaws.replace(`"child", "amount"`, `"parent", "amount"`)
    expect chair.post("/bylaws", uncovered).status() == 201
    expect chair.get("/bylaws").json_at("versions.1.benefits.2")
      == `{"relation":"parent","amount":50.00}`
  })
}

test "past years' bylaws can be entered until there's a membership" with scenarios {
  with_server(() => {
    chair = found_society()
    expect chair.post("/bylaws", bylaws_from("2010-01-01")).status() == 201
    expect chair.delete("/bylaws/2020-01-01").status() == 204
  })
}

test "an amendment waits out the warning period, and can be withdrawn until then" with scenarios {
  with_server(() => {
    chair = found_society()
    _ = open_membership(chair, add_person(chair, "Bekele", "1960-05-01"), "2026-01-01")
    refused = chair.post("/bylaws", bylaws_from(each("2019-01-01", "2027-03-15")))
    expect refused.text_at("message") == "an amendment can't take effect before 2027-03-16"
    expect chair.post("/bylaws", bylaws_from("2027-03-16")).status() == 201
    expect chair.get("/bylaws").int_at("versions.size") == 2

    expect chair.delete("/bylaws/2020-01-01").text_at("error") == "in_force"
    expect chair.delete("/bylaws/2027-03-16").status() == 204
    expect chair.get("/bylaws").int_at("versions.size") == 1

    minutes = chair.get("/minutes")
    expect minutes.int_at("items.size") == 5
    expect minutes.text_at("items.0.text").starts_with("Withdrew")
    expect minutes.text_at("items.0.officer") == "abebe"
  })
}

test "a society's only bylaws aren't withdrawn when the date goes back before them" with scenarios {
  with_server(() => {
    chair = log_in("abebe")
    expect chair.post("/bylaws", bylaws_from(march(1))).status() == 201
    home = open_membership(chair, add_person(chair, "Bekele", "1960-05-01"), march(1))
    set_date_back()
    expect refusal(chair.delete("/bylaws/{march(1)}")) == "409 in_force"
    for path in ["/alerts", "/memberships/{home}/statement", "/memberships/{home}/coverage"] {
      expect chair.get(path).status() == 200
    }
  })
}

test "an amendment isn't withdrawn once something was recorded on its day" with scenarios {
  with_parish(parish => {
    Parish { chair, bekeles, .. } = parish
    for day in [16, 17] {
      expect chair.post("/bylaws", bylaws_from(march(day))).status() == 201
    }

    pass_days(15)
    _ = bekeles.pay(20)
    set_date_back()
    expect chair.delete("/bylaws/{march(17)}").status() == 204
    expect refusal(chair.delete("/bylaws/{march(16)}")) == "409 in_force"
  })
}
