// Runs the built server with a large parish and with the longest history that its dates allow, and
// checks that the records are really on the disk.
import exec
import json { Json }
import settings
import unix
import web

const households = 300
const relatives_each = 4
const payments = 1_200
const moves = 101

data Made is Json { id: Text }
data Session is Json { token: Text }
data Answer is Json { is_covered: Bool }
data Period is Json { status: Text }
data Periods is Json { periods: List<Period> }
data Alert is Json { membership_id: Text }
data Alerts is Json { items: List<Alert>, next: Text? }
data Statement is Json { owed: F64 }
data Unpaid is Json { person_id: Text }
data UnpaidPage is Json { items: List<Unpaid>, next: Text? }
data Payouts is Json { items: List<Made>, total_paid: F64, total_deducted: F64 }

// Starts the server, and waits until it says that it's ready.
fn start() -> exec.Child {
  program = settings.program("PROGRAM") else panic("PROGRAM isn't set")
  options = exec.Start {
    output: :pipe,
    error: :discard,
    settings: [
      exec.EnvVar { name: "CHAIR_NAME", value: "abebe" },
      exec.EnvVar { name: "CHAIR_PASSWORD", value: "a long password" },
    ],
    overrides: exec.any_environment(),
  }

  :started(server) = exec.start(program, options) else panic("the server didn't start")
  if Exec.stream(server, :output)?.next() is none { panic("the server didn't start") }
  server
}

fn add(api: web.Client, path: Url, fields: [(Str, Str)]) -> Text {
  var object = json.object()
  for (name, value) in fields { object = object.put(name, value) }
  api.post_json<Made>(path, object.finish()).id
}

// Returns the ids of the membership and of its holder.
fn enroll(api: web.Client, since: Str) -> (Text, Text) {
  holder = add(api, "/people", [("name", "holder"), ("born_on", "1850-01-01")])
  home = add(api, "/memberships", [("name", "household"), ("holder_id", holder), ("on", since)])
  for _ in 0..relatives_each {
    child = add(api, "/people", [("name", "child"), ("born_on", since)])
    move = json.object().put("membership_id", home).put("relation", "child").put("on", since)
    _ = api.post_json<Made>("/people/{child}/moves", move.finish())
  }

  (home, holder)
}

fn count_alerts(api: web.Client) -> Int {
  var count = 0, from = Text("")
  loop {
    page = api.get_json<Alerts>("/alerts?limit=200&within_days=3660&from={from}")
    count += page.items.size
    from = page.next else return count
  }
}

const bylaws = `{"effective_on": "1850-01-01", "waiting_days": 90, "monthly_dues": 20,`
  + `"grace_days": 10, "warning_days": 14, "covers": [{"relation": "child", "under_age": 25}],`
  + `"benefits": [{"relation": "holder", "amount": 100000000}], "deducts_arrears": true}`

// Every holder dies when 12 months' dues are late, and is paid for from the unpaid list.
fn pay_for_funerals(api: web.Client, holders: [Text]) {
  for id in holders { _ = add(api, "/people/{id}/death", [("on", "2007-12-31")]) }

  var from = Text("")
  loop {
    page = api.get_json<UnpaidPage>("/benefits/unpaid?limit=200&from={from}")
    for death in page.items {
      _ = add(api, "/people/{death.person_id}/benefit", [("paid_to", "the widow")])
    }

    from = page.next else return
  }
}

// The earliest covered death, with the longest texts and the largest amount.
fn pay_and_reverse_earliest(api: web.Client, home: Str, reason: Str) {
  child = add(api, "/people", [("name", "c".repeat(500)), ("born_on", "1850-01-01")])
  move = [("membership_id", home), ("relation", "child"), ("on", "1850-01-01")]
  _ = add(api, "/people/{child}/moves", move)
  _ = add(api, "/people/{child}/death", [("on", "1850-04-01")])
  request = json.object()
    .put("paid_to", "p".repeat(500))
    .put("on", "1850-04-01")
    .put("amount", 100_000_000)
    .put("reason", reason)
  payout = api.post_json<Made>("/people/{child}/benefit", request.finish()).id
  _ = add(api, "/benefits/{payout}/reversal", [("reason", reason)])
}

// Sends a payment back and forth between two memberships, an odd number of times.
fn move_around(api: web.Client, first_id: Str, homes: [Text; 2], reason: Str) {
  var id = Text(first_id)
  for turn in 0..moves {
    fields = [("membership_id", homes[(turn + 1) % 2][..]), ("reason", reason)]
    id = add(api, "/memberships/{homes[turn % 2]}/credits/{id}/transfer", fields)
  }
}

fn owed_in_the_end(api: web.Client, home: Str) -> F64 {
  api.get_json<Statement>("/memberships/{home}/statement?on=2200-12-31").owed
}

fn main() {
  url = settings.url("URL") else panic("URL isn't set")
  var api = web.Client { site: web.site(url) }, server = start()
  login = `{"name": "abebe", "password": "a long password"}`
  api.auth = web.bearer_from_secret(api.post_json<Session>("/login", login).token, url)
  _ = api.post_json<json.Tree>("/bylaws", bylaws)

  holders = List.filled_by(households, _ => enroll(api, "2007-01-01").1)
  (oldest, holder) = enroll(api, "1850-01-01")
  for _ in 0..payments {
    _ = api.post_json<Made>("/memberships/{oldest}/payments", `{"amount": 20}`)
  }

  _ = api.post_json<Made>("/memberships/{oldest}/warnings", `{"how": "by letter"}`)

  _ = exec.stop(server, :kill, 0s)
  server = start()

  if count_alerts(api) != households + 1 { panic("a household in arrears has no alert") }
  periods = api.get_json<Periods>("/people/{holder}/coverage?through=2200-12-31").periods
  if periods.map(period => period.status) != ["waiting", "covered", "lapsed"] {
    panic("the periods are wrong")
  }

  if not api.get_json<Answer>("/people/{holder}/explanation").is_covered {
    panic("coverage lapsed during the warning period")
  }

  owed = owed_in_the_end(api, oldest)
  if owed != F64((351 * 12 - payments) * 20) { panic("a payment is lost") }

  // These are backdated as far as they can be, with the longest reason.
  reason = "r".repeat(4_000)
  late = json.object().put("amount", 20).put("on", "1850-01-01").put("reason", reason)
  late_id = api.post_json<Made>("/memberships/{oldest}/payments", late.finish()).id
  opening = [
    ("name", "another"),
    ("holder_id", holder[..]),
    ("on", "1850-01-01"),
    ("reason", reason[..]),
  ]
  another = add(api, "/memberships", opening)
  move_around(api, late_id, [oldest, another], reason)

  pay_for_funerals(api, holders)
  pay_and_reverse_earliest(api, oldest, reason)
  _ = exec.stop(server, :kill, 0s)
  server = start()

  if owed_in_the_end(api, oldest) != owed
      or owed_in_the_end(api, another) != F64((351 * 12 - 1) * 20) {
    panic("a moved payment doesn't count once")
  }

  listed = api.get_json<Payouts>("/benefits?limit=200")
  if listed.items.size != 200
      or listed.total_deducted != F64(households * 240)
      or listed.total_paid != F64(households * (100_000_000 - 240)) {
    panic("a payout is lost")
  }

  // On Windows, :term is a kill.
  stopped = exec.stop(server, :term, 10s)
  if stopped is not :exited(0) and Process.system() is not :windows {
    panic("the server didn't stop cleanly")
  }
}
