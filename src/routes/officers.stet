// Officers' accounts. Nobody can sign up, so everyone who is signed in is an officer. A chair is an
// officer who can also invite and remove others.
import error
import json { Json }
import server/account
import server/auth
import server/http { Anyone, Created, NoLimit, Reply, Request, Response, SignedIn, Staff }
import server/members
import server/password_reset
import server/verbs { Verbs }
import ../state { database }
import ./common { add_minute }

pub const chair_role = 1

pub fn add_routes(edit router: http.Router<Text>) {
  router.write("POST /logout", log_out)
  router.read("GET /officers", list)
  router.write("POST /officers", invite)
  router.write("DELETE /officers/:id", remove)

  // These hash a password, so they get a longer time limit.
  router.with(members.slow, group => {
    group.write("POST /login", log_in)
    group.write("POST /join", join)
    group.write("POST /password", change_password)
  })
}

// server/members limits wrong guesses itself, here and in `join`.
fn log_in(_: Anyone<NoLimit>, request: Request) -> Response {
  members.log_in_by_name(request, database)
}

fn log_out(caller: SignedIn<Text>, request: Request) -> Response {
  members.log_out(request, caller, database)
}

data Officer is Json { id: Text, name: Text, is_chair: Bool, has_joined: Bool }
data Officers is Json { officers: List<Officer> }

fn view(member: members.Member) -> Officer {
  Officer {
    id: member.id,
    name: member.name,
    is_chair: member.role >= chair_role,
    has_joined: not member.invited,
  }
}

fn list(_: SignedIn<Text>) -> Officers {
  Officers { officers: database.members().list().items.map(view) }
}

data Invitation is Json { name: Text }

// The chair hands over the code in the response, and the new officer chooses a password with it.
fn invite(chair: Staff<Text>, request: Request, invitation: Invitation) -> Response {
  code = auth.new_token()
  response = database.write(request, chair, (state, tx) => {
    permission = members.as_staff(chair)
    member = password_reset.invite_by_hand(edit tx, invitation.name, code, permission, database)
    add_minute(edit state, edit tx, [], "Invited {member.name} to be an officer.")
    Created(view(member)).respond()
  })

  response.with_token("code", code)
}

data Joining is Json { code: Text, password: account.Password }

fn join(_: Anyone<NoLimit>, request: Request, joining: Joining) -> Response {
  password_reset.finish(
    request,
    joining.code,
    joining.password,
    database,
    (_, _) => http.empty(204),
  )
}

data NewPassword is Json { old_password: account.Password, new_password: account.Password }

fn change_password(caller: SignedIn<Text>, request: Request, sent: NewPassword) -> Response {
  members.new_password(
    request,
    caller,
    sent.old_password,
    sent.new_password,
    database,
    (_, member) => { Reply.respond(view(member)) },
  )
}

// One chair may remove another, so that the office can be handed on. Nobody removes themselves, so
// a chair is always left.
fn remove(chair: Staff<Text>, request: Request, id: Str) -> Response {
  database.write(request, chair, (state, tx) => {
    member = error.found(tx.members.get(id))
    if id == tx.user_id {
      fail error.conflict("a chair can't remove themselves", code: "self")
    }

    members.remove_account(edit tx, id, members.allowed_by_app(), database)
    add_minute(edit state, edit tx, [], "Removed the officer {member.name}.")

    // A chair who kept an invitation's code could otherwise use it to get back in.
    if member.role >= chair_role {
      for invitee in tx.members.list().items.filter(other => other.invited) {
        members.remove_account(edit tx, invitee.id, members.as_staff(chair), database)
        add_minute(edit state, edit tx, [], "Withdrew the invitation to {invitee.name}.")
      }
    }

    http.empty(204)
  })
}
