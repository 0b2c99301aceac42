// Days on the parish's calendar. Coverage is decided for whole days, so nothing here has a time.
import time

// Days since 1970-01-01. It's read and shown as a date, such as 2027-03-01.
pub type Day = distinct Int

// Dates from outside are kept to these years, so that walking a life day by day stays quick.
const first_year = 1850
const last_year = 2200

pub Day is Shown {
  fn text(self) -> Text { "{@date()}" }
}

pub Day is FromText {
  misfit = "must be a date from 1850 to 2200, such as 2027-03-01"

  fn read(text: Str) -> Day? {
    date = try time.Date.parse(text)
    if first_year <= date.year <= last_year { day_of(date) } else { none }
  }

  fn read_saved(text: Str) -> Day? { day_of(try time.Date.parse(text)) }
}

pub fn day_of(date: time.Date) -> Day { Day(date.day_number()) }
pub fn Day.date(self) -> time.Date { time.Date.from_day_number(Int(self)) }

// Days in a row, including both ends.
pub data Run { first_day: Day, last_day: Day }

pub spec fn Run.has(self, day: Day) -> Bool { @first_day <= day <= @last_day }

expect Day.read("1970-01-02") == Day(1)
expect "{Day(-1)}" == "1969-12-31"
expect Day.read("2027-02-29") is none
expect Day.read("0027-03-01") is none
