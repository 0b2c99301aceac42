// These tests run the real server on a simulated network, disk and clock. Each starts on
// 2027-03-01.
import server/scenarios { TestClient, anonymous, as_user, kill, start }

fn with_server(scene: fn()) {
  scenarios.run(main, settings: ["CHAIR_NAME=abebe", "CHAIR_PASSWORD=abebe password"], scene)
}

fn log_in(name: Str) -> TestClient {
  as_user(name)
    .with_login(anonymous().post("/login", "name={name}&password={name}+password", :form))
}

const first_bylaws = """
  \{"effective_on": "2020-01-01", "waiting_days": 90, "monthly_dues": 20, "missed_turn_fine": 15,
  "grace_days": 10, "warning_days": 14, "covers": [\{"relation": "spouse"},
  \{"relation": "child", "under_age": 25}, \{"relation": "parent"}]}
  """

test "only an officer enters bylaws, and they survive a crash" with scenarios {
  with_server(() => {
    expect anonymous().post("/bylaws", first_bylaws).status() == 401
    chair = log_in("abebe")
    expect chair.post("/bylaws", first_bylaws).text_at("effective_on") == "2020-01-01"
    kill()
    start([])
    expect chair.post("/bylaws", first_bylaws).text_at("error") == "day_taken"
  })
}

test "bylaws that make no sense are refused" with scenarios {
  with_server(() => {
    chair = log_in("abebe")
    for (good, bad) in [
      (`"warning_days": 14`, `"warning_days": 0`),
      (`"monthly_dues": 20`, `"monthly_dues": -1`),
      (`"monthly_dues": 20`, `"monthly_dues": 0.001`),
      ("2020-01-01", "2020-02-30"),
      ("parent", "spouse"),
      ("parent", "holder"),
    ] {
      expect chair.post("/bylaws", first_bylaws.replace(good, bad)).status() == 400
    }
  })
}

// Returns the chair of a society that has its first bylaws.
fn found_society() -> TestClient {
  chair = log_in("abebe")
  expect chair.post("/bylaws", first_bylaws).status() == 201
  chair
}

fn bylaws_from(date: Str) -> Text { first_bylaws.replace("2020-01-01", date) }

test "an amendment waits out the warning period, and can be withdrawn until then" with scenarios {
  with_server(() => {
    chair = found_society()
    refused = chair.post("/bylaws", bylaws_from(each("2019-01-01", "2027-03-15")))
    expect refused.text_at("message") == "an amendment can't take effect before 2027-03-16"
    expect chair.post("/bylaws", bylaws_from("2027-03-16")).status() == 201
    expect chair.get("/bylaws").int_at("versions.size") == 2

    expect chair.delete("/bylaws/2020-01-01").text_at("error") == "in_force"
    expect chair.delete("/bylaws/2027-03-16").status() == 204
    expect chair.get("/bylaws").int_at("versions.size") == 1

    minutes = chair.get("/minutes")
    expect minutes.int_at("items.size") == 3
    expect minutes.text_at("items.0.text").starts_with("Withdrew")
    expect minutes.text_at("items.0.officer") == "abebe"
  })
}

test "today is the date in the parish's time zone" with scenarios {
  with_server(() => {
    kill()
    start(["TIME_ZONE=Pacific/Honolulu"])
    expect found_society().get("/minutes").text_at("items.0.recorded_on") == "2027-02-28"
  })
}
