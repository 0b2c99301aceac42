// Appointing and removing officers. src/main.tests checks that nobody else gets in.
import json
import server/scenarios { anonymous, as_user, kill, start }
import ../main { with_server }
import ./requests { appoint, first_bylaws, log_in }

test "the chair alone appoints and removes officers" with scenarios {
  with_server(() => {
    chair = log_in("abebe")
    (treasurer, id) = appoint(chair, "tigist")
    expect treasurer.post("/bylaws", first_bylaws).status() == 201
    expect treasurer.post("/officers", `{"name": "friend"}`).status() == 403
    expect treasurer.delete("/officers/{id}").status() == 403
    expect chair.post("/officers", `{"name": "tigist"}`).status() == 409

    chair_id = chair.get("/officers").text_at("officers.0.id")
    expect chair.delete("/officers/{chair_id}").text_at("error") == "self"
    expect chair.delete("/officers/{id}").status() == 204
    expect treasurer.get("/bylaws").status() == 401
    expect chair.get("/minutes").text_at("items.1.officer") == "tigist"
  })
}

test "a withdrawn invitation's code doesn't work" with scenarios {
  with_server(() => {
    chair = log_in("abebe")
    invited = chair.post("/officers", `{"name": "tigist"}`)
    expect chair.delete("/officers/{invited.text_at("id")}").status() == 204
    joining = json.object().put("code", invited.text_at("code")).put("password", "tigist password")
    expect anonymous().post("/join", joining.finish()).status() == 403
  })
}

test "a new chair removes the old one and their invitations, and changes password" with scenarios {
  with_server(() => {
    old_chair = log_in("abebe")
    old_id = old_chair.get("/officers").text_at("officers.0.id")
    expect old_chair.post("/officers", `{"name": "spare"}`).status() == 201
    kill()
    start(["CHAIR_NAME=marta", "CHAIR_PASSWORD=marta password"])
    chair = log_in("marta")
    expect chair.delete("/officers/{old_id}").status() == 204

    passwords = `{"old_password": "marta password", "new_password": "only marta knows"}`
    renewed = as_user("marta").with_login(chair.post("/password", passwords))
    expect chair.get("/officers").status() == 401
    expect renewed.get("/officers").int_at("officers.size") == 1
  })
}
