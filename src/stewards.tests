import json
import server/scenarios { anonymous, as_user, kill, start }
import ./scenes { new_recorder, sign_up, upload, with_server, withdraw }

test "a steward's name is matched as at login" with scenarios {
  (joined, listed) =
    each(("Sue Smith", "sUE smith"), ("sue@example.com", "Sue@example.com"), ("Éva", "e\u{301}va"))
  with_server(() => {
    login = json.object().put("name", joined).put("password", "a long password").finish()
    sue = as_user("sue").with_login(anonymous().post("/join", login))
    (bob, _) = (sign_up("bob"), sign_up("dee"))
    id = upload(new_recorder(sign_up("ann")), []).text_at("id")
    kill()
    start(["STEWARDS=dee, {listed} ,"])

    expect withdraw(bob, id).status() == 403
    reply = withdraw(sue, id)
    expect reply.status() == 202 and reply.text_at("withdrawal.by") == joined
  })
}

test "a steward who's no longer listed can't withdraw another's pass" with scenarios {
  with_server(() => {
    sue = sign_up("sue")
    id = upload(new_recorder(sign_up("ann")), []).text_at("id")
    for setting in ["STEWARDS=sue", each("STEWARDS=", "STEWARDS= , ")] {
      kill()
      start([setting])
    }

    expect withdraw(sue, id).status() == 403
  })
}

test "the server doesn't start with a steward who never joined, and says who" with scenarios {
  with_server(() => {
    _ = sign_up("Sue")
    kill()
    server = scenarios.start_command("STEWARDS=Sue,Zed")
    expect server.wait_for_exit(10s) == 2
    expect server.stderr().contains("STEWARDS: nobody has joined as Zed")
  })
}
