// Dues, payments and the statement.
import tasks
import server/scenarios { Reply }
import ./parish { Family, Parish, with_long_arrears, with_parish }
import ./requests { body }

test "a statement shows the oldest dues settled first, as of any day" with scenarios {
  with_long_arrears(parish => {
    bekeles = parish.bekeles
    expect bekeles.statement().json_at("owed") == "300.00"
    expect bekeles.try_to_pay(30, "2026-02-10").status() == 201
    _ = bekeles.waive(250)

    earlier = bekeles.statement("2026-03-31")
    expect [0, 1, 2].map(at => earlier.json_at("charges.{at}.settled"))
      == ["20.00", "10.00", "0.00"]
    expect earlier.int_at("credits.size") == 1
    expect bekeles.statement().json_at("owed") == "20.00"
    expect bekeles.statement().json_at("arrears") == "0.00"

    expect bekeles.try_to_pay(0).status() == 400
    expect bekeles.try_to_pay(20, "2027-03-02").text_at("error") == "in_the_future"
    expect bekeles.try_to_pay(20, "2025-12-31").text_at("error") == "too_soon"
  })
}

test "dues run from `dues_from` until the membership closes" with scenarios {
  with_parish(parish => {
    Parish { chair, almaz, .. } = parish
    dates = [("on", "2026-06-01"), ("dues_from", "2027-01-01")]
    own = chair.post("/memberships", body(dates + [("name", "own"), ("holder_id", almaz)]))
      .text_at("id")
    _ = chair.post("/memberships/{own}/closing", `{"reason": "moved away"}`)
    expect chair.get("/memberships/{own}/statement?on=2028-01-01").json_at("owed") == "40.00"
    expect chair.get("/memberships/{own}/standing").text_at("message")
      == "The membership is closed, and owes 40.00."
  })
}

// `simulate` runs this many times, with the server's tasks in different orders.
test "when two officers reverse one payment, only one succeeds" with scenarios {
  with_long_arrears(parish => {
    bekeles = parish.bekeles
    id = bekeles.pay(300, "2027-02-01")
    statuses =
      simulate(only: [], () => tasks.map_index(2, _ => bekeles.try_to_reverse(id).status()))
    expect statuses.sorted() == [200, 409]
    expect bekeles.statement().json_at("owed") == "300.00"
    expect bekeles.statement("2027-02-28").json_at("paid_ahead") == "20.00"
  })
}

fn pay_with_key(family: Family, key: Int) -> Reply {
  family.chair.with_header("idempotency-key", "key-{key}")
    .post("/memberships/{family.id}/payments", `{"amount": 20}`)
}

// Each run has a different fault: a crash, a power loss, a full disk or a failed sync.
test "whatever fails, a payment with a receipt is kept, and a retry doesn't count it twice"
    with scenarios {
  set_time_limit(120s)
  with_long_arrears(parish => {
    bekeles = parish.bekeles
    replies = simulate(() => tasks.map_index(3, key => pay_with_key(bekeles, key)))
    saved = bekeles.statement()
    for reply in replies {
      if reply.end is :status(201) { expect saved.contains(reply.text_at("id")) }
    }

    expect tasks.map_index(3, key => pay_with_key(bekeles, key).status()) == [201, 201, 201]
    expect bekeles.statement().json_at("owed") == "240.00"
  })
}
