// Starts the built server on older_data/, which was saved by the last build that couldn't withdraw
// a pass. Ann, Bob and Cy have stations 1 to 3 there, and uploaded these in this order:
// - A, with offset 0: x@11000, y@12000.
// - B, with offset 0: x@11000, y@11900, z@13000.
// - C, with offset -5000: x@11600, y@12300, z@13500, w@14500.
import io
import json { Json }
import system
import web
import ./support/steps {
  correct, decoded, join, Leaderboard, log_in, max_capture_bytes, Receipt, record, recorder_for,
  start, stop, withdraw, withdrawn,
}

const older_data = embed "older_data/"

data Reception is Json { station: Int, pass: Text, heard_at_us: Int }
data Frame is Json { id: Text, credit: Reception }
data Frames is Json { frames: List<Frame> }
data Receptions is Json { receptions: List<Reception> }
data Passes is Json { passes: List<Receipt> }
data Upload is Json { satellite: Int }
data Refusal is Json { error: Text }

// Runs `scene` on a fresh copy of the data, and passes it Cy and the ids of A, B and C. Sue has
// joined since, and is a steward.
fn on_older_data<E>(scene: fn(web.Client, Text, Text, Text) fails E) {
  io.make_folders("data/blobs")
  io.make_folders("data/store")
  for (name, bytes) in older_data { io.save(system.any_path("data/{name}"), bytes) }
  var server = start()
  _ = join("sue")
  stop(server)
  server = start(stewards: "sue")
  cy = log_in("cy")
  [c, b, a] = cy.get_json<Passes>("/passes").passes else panic("passes were lost")
  scene(cy, a.id, b.id, c.id)
  stop(server)
  io.remove_tree("data")
}

fn frames_of(operator: web.Client, pass: Str) -> List<Frame> {
  operator.get_json<Frames>("/passes/{pass}/frames").frames
}

// The station and time that hold the credit for each of a pass's frames, in the order heard.
fn credits(operator: web.Client, pass: Str) -> List<(Int, Int)> {
  frames_of(operator, pass).map(frame => (frame.credit.station, frame.credit.heard_at_us))
}

fn check_leaderboard(operator: web.Client, frames: Int, scores: [(Int, Int)]) {
  board = operator.get_json<Leaderboard>("/leaderboard")
  if board.frames != frames or board.stations.map(it => (it.station, it.credits)) != scores {
    panic("the leaderboard is wrong")
  }
}

fn check_suspension(cy: web.Client, c: Str) {
  for number in 1..=3 {
    if not cy.get("/stations/{number}").body.contains(`"suspension":null`) {
      panic("a station started out suspended")
    }
  }

  shown = log_in("sue").post_json<json.RawJson>("/stations/3/suspend", `{"reason":"bad clock"}`)
  if not shown.text().contains(`"by":"sue"`)
      or log_in("bob").get("/stations/3").body != shown.text().bytes
      or not cy.get("/stations").body.contains(shown.text()) {
    panic("the suspension isn't shown")
  }

  satellite = cy.get_json<Upload>("/passes/{c}").satellite
  (one, three) = (recorder_for(log_in("ann"), 1), recorder_for(cy, 3))
  for capture in [record(15_000, "v"), List.filled(max_capture_bytes, u8('x'))] {
    (status, body) = send_capture(three, capture, satellite, 0)
    if status != 403 or json.decode<Refusal>(body).error != "station_suspended" {
      panic("a suspended station's upload wasn't refused")
    }
  }

  (status, body) = send_capture(three, cy.get("/passes/{c}/capture").body, satellite, -5_000)
  if status != 200 or json.decode<Receipt>(body).id != c { panic("a repeat wasn't answered") }
  if cy.get_json<Passes>("/passes").passes.size != 3 { panic("a pass was added") }
  check_leaderboard(cy, 4, [(3, 4)])

  _ = decoded(cy, json.decode<Receipt>(send_capture(one, record(1_000, "x"), satellite, 0).1).id)
  check_leaderboard(cy, 4, [(3, 3), (1, 1)])
}

// Returns the reply's status and body.
fn send_capture(
  recorder: web.Client,
  capture: [u8],
  satellite: Int,
  offset: Int,
) -> (Int, List<u8>) {
  request = web.Request { method: "POST", body: :bytes("application/octet-stream", capture) }
  :response(reply) = recorder.send(
    "/passes?satellite={satellite}&clock_offset_us={offset}",
    request,
  ) else panic("the server didn't answer")
  (reply.status, reply.body)
}

fn main() {
  on_older_data((cy, a, b, c) => {
    x = frames_of(cy, a)[0].id
    heard = cy.get_json<Receptions>("/frames/{x}/receptions").receptions
    if heard.map(it => (it.pass, it.heard_at_us)) != [(c, 6_600), (a, 11_000), (b, 11_000)] {
      panic("the receptions of x are wrong")
    }

    w = frames_of(cy, c)[3].id
    withdraw(cy, c)
    if withdrawn(cy, c).frames != 0 { panic("frames were left") }
    if credits(cy, b) != [(1, 11_000), (2, 11_900), (2, 13_000)] { panic("a credit went astray") }
    check_leaderboard(cy, 3, [(2, 2), (1, 1)])
    if cy.send("/frames/{w}/receptions", web.Request {}).status() != some(404) {
      panic("w is still in the pool")
    }
  })

  on_older_data((cy, _, _, c) => {
    d = correct(cy, c, -500)
    _ = withdrawn(cy, c)
    _ = decoded(cy, d)
    if credits(cy, d) != [(1, 11_000), (3, 11_800), (2, 13_000), (3, 14_000)] {
      panic("a credit went astray")
    }

    check_leaderboard(cy, 4, [(3, 2), (1, 1), (2, 1)])
    if correct(cy, c, -500) != d or correct(cy, d, -500) != d { panic("a repeat added a pass") }
  })

  on_older_data((cy, _, _, c) => check_suspension(cy, c))
}
