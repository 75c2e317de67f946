import server/access_test { Customer }
import server/request_search
import server/scenarios { TestClient, anonymous, as_user }
import ./recorder { recording }
import ./scenes {
  appoint_stewards, issue_key, recorder_with, register, sign_up, upload, with_server,
}

fn with_stewards(scene: fn()) {
  with_server(() => {
    _ = appoint_stewards()
    scene()
  })
}

fn log_in(name: Str) -> TestClient {
  as_user(name)
    .with_login(anonymous().post("/login", "name={name}&password={name}+password", :form))
}

fn set_up_operator(name: Str) -> Customer {
  operator = sign_up(name)
  recorder = recorder_with(issue_key(operator, register(operator, "{name}'s station")))
  _ = upload(recorder, recording([(1_000, "{name}'s frame"), (2_000, "beacon")]))
  spare = log_in(name)
  Customer {
    people: [operator, recorder],
    staff: [log_in("sue")],
    staff_only: ["POST /stations/:number/suspend", "POST /stations/:number/reinstate"],
    leavers: [(spare, spare.new_request("POST", "/logout", ""))],
  }
}

// This test and the next find every route by themselves, including any that's added later.
test "each route keeps operators apart" with scenarios {
  set_time_limit(5m)
  pooled: List<access_test.Exception> = [
    :shared("GET /stations/:number"),
    :shared("GET /passes/*"),
    :shared("GET /frames/*"),
    :shared("GET /leaderboard/*"),

    // Whoever heard a frame earlier takes its credit, and makes its holder a runner-up.
    :shared_table("ledger.frames"),
    :shared_table("ledger.scores"),
    :shared_table("ledger.runners_up"),
  ]
  access_test.run(with_stewards, set_up_operator, pooled)
}

test "no sequence of requests breaks a rule" (seed: request_search.Seed) with scenarios {
  request_search.run(with_stewards, seed, set_up_operator)
}
