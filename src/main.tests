// These tests find every route by themselves, including any that's added later.
import server/access_test { Customer }
import server/request_search
import server/scenarios { anonymous, as_user }
import ./recorder { recording }
import ./scenes { issue_key, recorder_with, register, sign_up, upload, with_server }

fn set_up_operator(name: Str) -> Customer {
  operator = sign_up(name)
  recorder = recorder_with(issue_key(operator, register(operator, "{name}'s station")))
  _ = upload(recorder, recording([(1_000, "{name}'s frame"), (2_000, "beacon")]))
  login = anonymous().post("/login", "name={name}&password={name}+password", :form)
  spare = as_user(name).with_login(login)
  Customer {
    people: [operator, recorder],
    leavers: [(spare, spare.new_request("POST", "/logout", ""))],
  }
}

test "each route keeps operators apart" with scenarios {
  set_time_limit(5m)
  pooled: List<access_test.Exception> = [:shared("GET /passes/*"), :shared("GET /leaderboard/*")]
  access_test.run(with_server, set_up_operator, pooled)
}

test "no sequence of requests breaks a rule" (seed: request_search.Seed) with scenarios {
  request_search.run(with_server, seed, set_up_operator)
}
