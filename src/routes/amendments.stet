// Entering the bylaws.
import error
import server/http { Created, Reply, Request, Response, SignedIn }
import server/verbs { Verbs }
import ../rules/bylaws { Bylaws }
import ../state { database }

// allow(mass-assignment): officers write every field of the bylaws.
pub fn add_routes(edit router: http.Router<Text>) { router.write("POST /bylaws", adopt) }

fn adopt(caller: SignedIn<Text>, request: Request, version: Bylaws) -> Response {
  database.write(request, caller, (state, _) => {
    if state.bylaws.has(Int(version.effective_on)) {
      fail error.conflict("another version takes effect on that day", code: "day_taken")
    }

    state.bylaws.insert(Int(version.effective_on), version)
    Created(version).respond()
  })
}
