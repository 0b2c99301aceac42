// What all the routes share: the date, the minutes, and the shapes of requests and lists.
import error
import json { Json }
import server/http
import server/saved_state { Tx }
import ../rules/calendar { Day }
import ../state { day_at, Minute, State }

// The day that something happened, which is today unless the officer gave an earlier one.
pub fn day_so_far(tx: Tx, given: Day?) -> Day {
  today = day_at(tx.now)
  day = given else today
  if day > today {
    fail error.bad_request("{day} is in the future", code: "in_the_future")
  }

  day
}

pub fn officer_name(tx: Tx) -> Text {
  tx.members.get(tx.user_id)?.name else panic("a change is made by an officer")
}

// Every change to the records has to call this, or `State.rules` refuses it.
pub fn add_minute(edit state: State, edit tx: Tx, about: [Text], text: Str, reason: Str? = none) {
  minute = Minute { recorded_on: day_at(tx.now), officer: officer_name(tx), about, text, reason }
  state.minutes.insert(tx.new_id(), minute)
}

// A minute's text, followed by the officer's reason if they gave one.
pub fn with_reason(text: Str, reason: Str?) -> Text {
  if reason is some(given) { "{text} Reason: {given}" } else { text }
}

pub type Name = Text where not it.is_blank() and it.size <= 500, "must be 1 to 500 bytes of text"
pub type Note = Text where not it.is_blank() and it.size <= 4_000, "must be 1 to 4000 bytes of text"

pub data OnDay { on: Day? }
pub OnDay is http.Query

pub type PageSize = Int where 1 <= it <= 200

// To get the following page, pass `next` as `from`.
pub data Page<T> { items: List<T>, next: Text? }
pub Page<T: Json> is Json { writes_null = true }
