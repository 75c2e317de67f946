import system { FakeEnv }
import tasks
import time
import server/scenarios { Reply, TestClient, anonymous, checkpoint, move_clock, power_loss, start }
import ./main
import ./recorder { recording, three_frames }
import ./scenes { decoded, new_recorder, scores, sign_up, upload, with_settings }

// Ann has stations 1 and 2, and Bob has station 3.
fn three_stations(ann: TestClient) -> (TestClient, TestClient, TestClient) {
  (new_recorder(ann), new_recorder(ann), new_recorder(sign_up("bob")))
}

fn is_over_limit(reply: Reply) -> Bool {
  reply.status() == 429 and reply.text_at("error") == "daily_limit"
}

// Sets the server's clock to a time in UTC. A scene starts on the morning of 2027-03-01.
fn set_clock(to: Str) {
  moment = time.parse(to) else panic("it's a time")
  move_clock(moment - Moment.from_ms(checkpoint().at))
}

test "an operator's stations share a day's passes, which midnight renews and a restart doesn't"
    with scenarios {
  with_settings(["PASSES_PER_DAY=3"], () => {
    (ann, capture) = (sign_up("ann"), three_frames())
    (one, two, three) = three_stations(ann)
    accepted = [
      upload(one, capture, 0, 25544),
      upload(one, capture, 1, 25544),
      upload(two, capture, 0, 25544),
    ]
    for reply in accepted { expect reply.status() == 202 }
    expect is_over_limit(upload(two, capture, -5, 25544))

    repeat = upload(one, capture, 1, 25544)
    expect repeat.status() == 200 and repeat.text_at("id") == accepted[1].text_at("id")
    bobs = upload(three, capture, 7, 25544)
    expect bobs.status() == 202

    for reply in accepted { _ = decoded(ann, reply) }
    _ = decoded(ann, bobs)
    expect ann.get("/passes").int_at("passes.size") == 4
    expect scores(anonymous().get("/leaderboard")) == [(1, 3)]

    power_loss()
    start([])
    set_clock("2027-03-01T23:59:00Z")
    refused = upload(two, capture, -5, 25544)
    expect is_over_limit(refused) and refused.header("retry-after") == "60"

    set_clock("2027-03-02T00:00:00Z")
    renewed = upload(two, capture, -5, 25544)
    expect renewed.status() == 202
    _ = decoded(ann, renewed)
    expect scores(anonymous().get("/leaderboard")) == [(2, 3)]
  })
}

fn zeros(count: Size) -> List<u8> { List.filled(count, u8(0)) }

test "an operator's stations share a day's bytes, and may use the last of them" with scenarios {
  with_settings(["BYTES_PER_DAY=100"], () => {
    (one, two, _) = three_stations(sign_up("ann"))
    expect upload(one, zeros(60)).status() == 202
    expect is_over_limit(upload(two, zeros(41)))
    expect upload(two, zeros(40)).status() == 202
    expect is_over_limit(upload(two, zeros(1)))
    expect upload(two, zeros(0)).status() == 202
  })
}

test "stations that upload at once get no more than the allowance between them" with scenarios {
  set_time_limit(2m)
  with_settings(["PASSES_PER_DAY=5"], () => {
    ann = sign_up("ann")
    (one, two, _) = three_stations(ann)
    replies = simulate(only: [], () => {
      tasks.map_index(20, i => upload(if i < 10 { one } else { two }, recording([(1, "{i}")])))
    })

    expect replies.count(reply => reply.status() == 202) == 5 and replies.count(is_over_limit) == 15
    expect ann.get("/passes").int_at("passes.size") == 5
  })
}

test "the server doesn't start with an allowance that isn't a whole number of at least 1"
    with scenarios {
  (name, value) = (each("PASSES_PER_DAY", "BYTES_PER_DAY"), each("0", "many", "-1", "1.5"))
  scenarios.run(main.main, autostart: false, settings: ["{name}={value}"], () => {
    server = scenarios.start_command("")
    expect server.wait_for_exit(10s) == 2
    expect server.stderr().contains(name)
  })
}

// A scene can't try this, since there "NAME=" unsets the variable.
test "an empty setting is refused too" with Env = FakeEnv.new() {
  Env.vars[each("PASSES_PER_DAY", "BYTES_PER_DAY")] = ""
  expect from_settings() fails settings.Invalid { .. }
}

test "with no settings, the allowance is 5,000 passes and 4 GiB" with Env = FakeEnv.new() {
  expect from_settings() == Allowance { passes: 5_000, bytes: 4_294_967_296 }
}
