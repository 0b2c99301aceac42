// Values that several tests start from.
import ./bylaws { Bylaws, Covered }
import ./calendar { Day }

pub fn day(text: Str) -> Day { Day.read(text) else panic("that isn't a date") }

pub fn sample_bylaws() -> Bylaws {
  Bylaws {
    effective_on: day("2020-01-01"),
    covers: [Covered { relation: :spouse }, Covered { relation: :child, under_age: 25 }],
    waiting_days: 90,
    monthly_dues: 20,
    missed_turn_fine: 15,
    grace_days: 10,
    warning_days: 14,
  }
}
