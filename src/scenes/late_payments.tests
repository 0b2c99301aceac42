// A payment that is entered after its date, and may take days out of a lapse.
import tasks
import server/scenarios
import ./parish { Family, Parish, with_long_arrears, with_warning }
import ./requests { exceptions_of, explanation, last_minute, log_in, pass_days, status_on }

test "a payment is backdated only if that leaves every lapsed day lapsed" with scenarios {
  with_long_arrears(parish => {
    bekeles = parish.bekeles
    _ = bekeles.warn()
    pass_days(17)
    expect bekeles.try_to_pay(300, each("2027-02-01", "2027-03-15", "2027-03-17")).text_at("error")
      == "would_cover_the_past"
    expect bekeles.try_to_pay(100, "2027-03-10").status() == 201
    expect bekeles.try_to_pay(200).status() == 201
    expect bekeles.lapses() == `[{"first_day":"2027-03-16","last_day":"2027-03-18"}]`
  })
}

test "a payment that was made in time and recorded late prevents the lapse, given a reason"
    with scenarios {
  with_warning(parish => {
    Parish { chair, bekeles, bekele, .. } = parish
    pass_days(16)
    refused = bekeles.try_to_pay(60, "2027-03-14")
    expect (refused.status(), refused.text_at("error")) == (409, "would_cover_the_past")
    expect bekeles.try_to_pay(60, "2027-03-14", "the receipt book came late").status() == 201
    expect refused.text_at("message").contains("reason")

    expect exceptions_of(chair, bekeles.id) == ["2027-03-16 2027-03-17 the receipt book came late"]
    expect last_minute(chair, bekeles.id)
      == "Made an exception (lapse) for the Bekele household from 2027-03-16 through 2027-03-17: the receipt book came late"
    expect status_on(chair, bekele, "2027-03-16") == "covered"
    explained = explanation(chair, bekele, "2027-03-16")
    expect explained.last()
      == "On 2027-03-17, abebe recorded an exception (lapse) for 2027-03-16 through 2027-03-17: the receipt book came late"
    expect not explained.any(sentence => sentence.contains("paid in time"))
    expect bekeles.lapses() == "[]"
    expect bekeles.stage() == "needs_warning 20.00"

    pass_days(13)
    expect status_on(chair, bekele, "2027-03-30") == "covered"
  })
}

test "a payment that was made during a lapse and recorded late ends it on its own date"
    with scenarios {
  with_warning(parish => {
    Parish { chair, bekeles, bekele, .. } = parish
    pass_days(24)
    expect bekeles.try_to_pay(80, "2027-03-20", "left in a drawer").status() == 201
    expect exceptions_of(chair, bekeles.id) == ["2027-03-21 2027-03-25 left in a drawer"]
    expect [16, 20, 21].map(day => status_on(chair, bekele, "2027-03-{day}"))
      == ["lapsed", "lapsed", "covered"]
  })
}

test "a late payment that undoes two lapses has an exception for each" with scenarios {
  with_warning(parish => {
    bekeles = parish.bekeles
    pass_days(17)
    check_id = bekeles.pay(80, "2027-03-18")
    pass_days(1)
    bekeles.reverse_credit(check_id)
    _ = bekeles.warn()
    pass_days(16)
    later = Family { ..bekeles, chair: log_in("abebe") }
    expect later.try_to_pay(80, "2027-03-14", "mislaid").status() == 201
    expect exceptions_of(later.chair, bekeles.id)
      == ["2027-03-16 2027-03-18 mislaid", "2027-04-03 2027-04-04 mislaid"]
  })
}

test "a payment's reason is minuted even if no day changes, and can't be blank" with scenarios {
  with_warning(parish => {
    Parish { chair, bekeles, .. } = parish
    pass_days(16)
    expect bekeles.try_to_pay(59.99, "2027-03-14", each(" ", "")).status() == 400
    expect bekeles.try_to_pay(59.99, "2027-03-14", "found in the box").status() == 201
    expect last_minute(chair, bekeles.id)
      == "the Bekele household had a payment of 59.99 on 2027-03-14. Reason: found in the box"
    expect exceptions_of(chair, bekeles.id).is_empty()
    expect bekeles.stage() == "lapsed 20.01"
  })
}

test "when two officers enter late payments at once, the lapsed days get one exception"
    with scenarios {
  with_warning(parish => {
    Parish { chair, bekeles, .. } = parish
    pass_days(16)
    statuses = simulate(only: [], () => {
      tasks.map_index(2, _ => bekeles.try_to_pay(60, "2027-03-14", "came late").status())
    })

    expect statuses == [201, 201]
    expect exceptions_of(chair, bekeles.id) == ["2027-03-16 2027-03-17 came late"]
  })
}
