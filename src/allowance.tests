import random
import system { FakeEnv }
import tasks
import time
import server/scenarios {
  Reply, TestClient, checkpoint, count_files_containing, move_clock, power_loss, start,
}
import ./main
import ./recorder { recording, three_frames }
import ./scenes {
  board, decoded, is_receipt, is_refusal, new_recorder, pass_count, scores, sign_up, upload,
  with_settings,
}

// Ann has stations 1 and 2, and Bob has station 3.
fn three_stations(ann: TestClient) -> (TestClient, TestClient, TestClient) {
  (new_recorder(ann), new_recorder(ann), new_recorder(sign_up("bob")))
}

fn is_over_limit(reply: Reply) -> Bool { is_refusal(reply, 429, "daily_limit") }

// Sets the server's clock to a time in UTC. A scene starts on the morning of 2027-03-01.
fn set_clock(to: Str) {
  moment = time.parse(to) else panic("it's a time")
  move_clock(moment - Moment.from_ms(checkpoint().at))
}

test "an operator's stations share a day's passes, which midnight renews and a restart doesn't"
    with scenarios {
  with_settings(["PASSES_PER_DAY=3"], () => {
    (ann, capture) = (sign_up("ann"), three_frames())
    (one, two, three) = three_stations(ann)
    accepted = [
      upload(one, capture, 0, 25544),
      upload(one, capture, 1, 25544),
      upload(two, capture, 0, 25544),
    ]
    for reply in accepted { expect reply.status() == 202 }
    expect is_over_limit(upload(two, capture, -5, 25544))

    repeat = upload(one, capture, 1, 25544)
    expect is_receipt(repeat, 200, accepted[1].text_at("id"))
    bobs = upload(three, capture, 7, 25544)
    expect bobs.status() == 202

    for reply in accepted { _ = decoded(ann, reply) }
    _ = decoded(ann, bobs)
    expect pass_count(ann) == 4
    expect scores(board()) == [(1, 3)]

    power_loss()
    start([])
    set_clock("2027-03-01T23:59:00Z")
    refused = upload(two, capture, -5, 25544)
    expect is_over_limit(refused) and refused.header("retry-after") == "60"

    set_clock("2027-03-02T00:00:00Z")
    renewed = upload(two, capture, -5, 25544)
    expect renewed.status() == 202
    _ = decoded(ann, renewed)
    expect scores(board()) == [(2, 3)]
  })
}

fn zeros(count: Size) -> List<u8> { List.filled(count, u8(0)) }

test "an operator's stations share a day's bytes, and may use the last of them" with scenarios {
  with_settings(["BYTES_PER_DAY=100"], () => {
    (one, two, _) = three_stations(sign_up("ann"))
    expect upload(one, zeros(60)).status() == 202
    expect is_over_limit(upload(two, zeros(41)))
    expect upload(two, zeros(40)).status() == 202
    expect is_over_limit(upload(two, zeros(1)))
    expect upload(two, zeros(0)).status() == 202
  })
}

test "stations that upload at once get no more than the allowance between them" with scenarios {
  set_time_limit(2m)
  with_settings(["PASSES_PER_DAY=5"], () => {
    ann = sign_up("ann")
    (one, two, _) = three_stations(ann)
    replies = simulate(only: [], () => {
      tasks.map_index(20, i => upload(if i < 10 { one } else { two }, recording([(1, "{i}")])))
    })

    expect replies.count(reply => reply.status() == 202) == 5 and replies.count(is_over_limit) == 15
    expect pass_count(ann) == 5
  })
}

test "the server doesn't start with an allowance that isn't a whole number of at least 1"
    with scenarios {
  (name, value) = (each("PASSES_PER_DAY", "BYTES_PER_DAY"), each("0", "many", "-1", "1.5"))
  scenarios.run(main.main, autostart: false, settings: ["{name}={value}"], () => {
    server = scenarios.start_command("")
    expect server.wait_for_exit(10s) == 2
    expect server.stderr().contains(name)
  })
}

// A scene can't try this, since there "NAME=" unsets the variable.
test "an empty setting is refused too" with Env = FakeEnv.new() {
  Env.vars[each("PASSES_PER_DAY", "BYTES_PER_DAY")] = ""
  expect from_settings() fails settings.Invalid { .. }
}

test "with no settings, the allowance is 5,000 passes and 4 GiB" with Env = FakeEnv.new() {
  expect from_settings() == Allowance { passes: 5_000, bytes: 4_294_967_296 }
}

// The model is a list of these, one for each upload that got 202.
data Saved { id: Text, station: Int, offset: Int, bytes: Size, day: Int }

fn operator_of(station: Int) -> Str {
  if station == 3 { "bob" } else { "ann" }
}

// Times of day, and the seconds from each to midnight, rounded up. They're over a minute apart, and
// the test after this one sets the clock back by less.
const times: List<(Text, Text)> = [
  ("00:00:00", "86400"),
  ("11:59:59.4", "43201"),
  ("23:58:59.4", "61"),
]

test "uploads are accepted or refused as a plain model says, even if the clock goes back" (
  seed: u32,
) with scenarios {
  set_time_limit(5m)
  with_settings(["PASSES_PER_DAY=3", "BYTES_PER_DAY=4"], () => {
    ann = sign_up("ann")
    (one, two, three) = three_stations(ann)
    var rng = random.new(seed), saved = List<Saved>(), max_passes = 3, max_bytes = 4
    for _ in 0..24 {
      if rng.chance(0.1) {
        (max_passes, max_bytes) = (rng.between(1, 4), rng.between(1, 6))
        power_loss()
        start(["PASSES_PER_DAY={max_passes}", "BYTES_PER_DAY={max_bytes}"])
      }

      day = rng.between(2, 3)
      (time_of_day, seconds_left) = times[rng.below(times.size)]
      set_clock("2027-03-0{day}T{time_of_day}Z")

      (station, offset, bytes) = (rng.between(1, 3), rng.below(2), rng.below(4))
      reply = upload([one, two, three][station - 1], zeros(bytes), offset)
      today =
        saved.filter(pass => pass.day == day and operator_of(pass.station) == operator_of(station))
      earlier = saved.first_where(
        pass => (pass.station, pass.offset, pass.bytes) == (station, offset, bytes)
      )?.id
      if earlier is some(id) {
        expect is_receipt(reply, 200, id)
      } else if today.size + 1 > max_passes or today.sum(pass => pass.bytes) + bytes > max_bytes {
        expect is_over_limit(reply) and reply.header("retry-after") == seconds_left
      } else {
        expect reply.status() == 202
        saved.push(Saved { id: reply.text_at("id"), station, offset, bytes, day })
      }

      expect pass_count(ann) == saved.size
    }
  })
}

test "a clock that slips back over midnight doesn't bring back the day before" with scenarios {
  with_settings(["PASSES_PER_DAY=1"], () => {
    recorder = new_recorder(sign_up("ann"))
    set_clock("2027-03-01T23:59:59.4Z")
    expect upload(recorder, zeros(1)).status() == 202
    expect upload(recorder, zeros(2)).header("retry-after") == "1"

    set_clock("2027-03-02T00:00:00Z")
    expect upload(recorder, zeros(2)).status() == 202
    set_clock("2027-03-01T23:59:59.4Z")
    expect upload(recorder, zeros(3)).header("retry-after") == "86400"
  })
}

test "a refused upload leaves no file behind" with scenarios {
  with_settings(["PASSES_PER_DAY=1"], () => {
    recorder = new_recorder(sign_up("ann"))
    expect upload(recorder, "kept".repeat(10_000)).status() == 202
    expect is_over_limit(upload(recorder, "refused".repeat(10_000)))
    expect count_files_containing("keptkept") > 0 and count_files_containing("refusedrefused") == 0
  })
}
