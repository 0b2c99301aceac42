// Reading the minutes: who recorded what, and when.
import json { Json }
import server/http { Request, SignedIn }
import server/verbs { Verbs }
import ../rules/calendar { Day }
import ../state { database, Minute }
import ./common { Page, PageSize }

pub fn add_routes(edit router: http.Router<Text>) { router.read("GET /minutes", list) }

data Wanted is http.Query { about: Text?, from: Text = "", limit: PageSize = 50 }

pub data MinuteView { recorded_on: Day, officer: Text, text: Text }
pub MinuteView is Json

pub fn minute_view(minute: Minute) -> MinuteView {
  MinuteView { recorded_on: minute.recorded_on, officer: minute.officer, text: minute.text }
}

// Newest first.
fn list(_: SignedIn<Text>, request: Request, wanted: Wanted) -> Page<MinuteView> {
  database.read(request, state => {
    page = if wanted.about is some(id) {
      rows = state.minutes.all_with_key(it => it.about, id)
      rows.reversed().page(wanted.from, wanted.limit, (_, minute) => minute_view(minute))
    } else {
      state.minutes.all()
        .reversed()
        .page(wanted.from, wanted.limit, (_, minute) => minute_view(minute))
    }

    Page { items: page.items, next: page.next }
  })
}
