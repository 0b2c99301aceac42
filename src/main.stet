// The membership service of an iddir, a parish burial society. rules/ works out coverage from plain
// values, state.stet and state/ have the stored records, and routes/ has the HTTP API.

import cores
import settings
import system
import tzdata
import zone
import server/auth
import server/config
import server/http
import server/members
import server/saved_state
import ./routes/alerts
import ./routes/amendments
import ./routes/benefits
import ./routes/exceptions
import ./routes/explanations
import ./routes/households
import ./routes/inquiries
import ./routes/memberships
import ./routes/minutes
import ./routes/moved_payments
import ./routes/officers
import ./routes/payments
import ./routes/people
import ./routes/turns
import ./routes/warnings
import ./state { database }

fn add_routes(edit router: http.Router<Text>) {
  // No other route is open to someone who isn't signed in.
  claim before http.Router.adds(_, route, _) {
    route.entry is :credential | :staff
      or route.text is "POST /login" | "POST /join" | "GET /healthz"
  }

  officers.add_routes(edit router)
  amendments.add_routes(edit router)
  people.add_routes(edit router)
  memberships.add_routes(edit router)
  households.add_routes(edit router)
  payments.add_routes(edit router)
  moved_payments.add_routes(edit router)
  turns.add_routes(edit router)
  warnings.add_routes(edit router)
  inquiries.add_routes(edit router)
  exceptions.add_routes(edit router)
  alerts.add_routes(edit router)
  explanations.add_routes(edit router)
  benefits.add_routes(edit router)
  minutes.add_routes(edit router)
  router.health("/healthz", () => true)
}

fn sign_in(request: http.SignInRequest) -> auth.SignIn<Text> {
  members.identify_caller(request, database.members())
}

fn main() {
  system.private_file_modes()  // so that this machine's other users can't read what it saves
  host = settings.host("HOST") else "127.0.0.1"
  port = settings.port("PORT") else 8080
  parish_zone = settings.parsed("TIME_ZONE", tzdata.load, "a name such as Africa/Addis_Ababa")
    else zone.Zone.new_utc()
  http_config = http.Config {
    max_body: 65_536,
    logged_params: ["id"],
    staff_role: officers.chair_role,
  }

  // Check the settings first, since opening the data may upgrade it, and that can't be undone.
  http_config.validate(host)
  with saved_state.Store = database.open(), settings.Given = settings.give(parish_zone) {
    members.add_admin_from_env("CHAIR_NAME", "CHAIR_PASSWORD", database)
    cores.each(config.core_count(port), _ => {
      http.serve(
        host,
        port,
        http_config,
        sign_in,
        http.coded_errors,
        add_routes,
        store: database.upkeep(),
      )
    })
  }
}
