// Starts the built server on older_data/, which was saved by the last build that couldn't withdraw
// a pass. Ann, Bob and Cy have stations 1 to 3 there, and uploaded these in this order:
// - A, with offset 0: x@11000, y@12000.
// - B, with offset 0: x@11000, y@11900, z@13000.
// - C, with offset -5000: x@11600, y@12300, z@13500, w@14500.
import json { Json }
import web
import ./support/saved_data { unpack }
import ./support/steps {
  Receipt, check_credits, check_leaderboard, correct, decoded, frames_of, log_in, max_capture_bytes,
  pass_ids, receptions_of, record, recorder_for, send_capture, suspend, upload, with_steward,
  withdraw, withdrawn,
}

const older_data = embed "older_data/"

data Upload is Json { satellite: Int }
data Refusal is Json { error: Text }

// Runs `scene` on a fresh copy of the data, and passes it Cy and the ids of A, B and C. Sue has
// joined since, and is a steward.
fn on_older_data<E>(scene: fn(web.Client, Text, Text, Text) fails E) {
  unpack(older_data)
  with_steward(_ => {
    cy = log_in("cy")
    [c, b, a] = pass_ids(cy) else panic("passes were lost")
    scene(cy, a, b, c)
  })
}

fn check_suspension(cy: web.Client, c: Str) {
  for number in 1..=3 {
    if not cy.get("/stations/{number}").body.contains(`"suspension":null`) {
      panic("a station started out suspended")
    }
  }

  shown = suspend(log_in("sue"), 3)
  if not shown.contains(`"by":"sue"`)
      or log_in("bob").get("/stations/3").body != shown.bytes
      or not cy.get("/stations").body.contains(shown) {
    panic("the suspension isn't shown")
  }

  satellite = cy.get_json<Upload>("/passes/{c}").satellite
  (one, three) = (recorder_for(log_in("ann"), 1), recorder_for(cy, 3))
  for capture in [record(15_000, "v"), List.filled(max_capture_bytes, u8('x'))] {
    (status, body) = send_capture(three, capture, 0, satellite)
    if status != 403 or json.decode<Refusal>(body).error != "station_suspended" {
      panic("a suspended station's upload wasn't refused")
    }
  }

  (status, body) = send_capture(three, cy.get("/passes/{c}/capture").body, -5_000, satellite)
  if status != 200 or json.decode<Receipt>(body).id != c { panic("a repeat wasn't answered") }
  if pass_ids(cy).size != 3 { panic("a pass was added") }
  check_leaderboard(cy, 4, [(3, 4)])

  _ = decoded(cy, upload(one, record(1_000, "x"), 0, satellite))
  check_leaderboard(cy, 4, [(3, 3), (1, 1)])
}

fn main() {
  on_older_data((cy, a, b, c) => {
    x = frames_of(cy, a)[0].id
    heard = receptions_of(cy, x)
    if heard.map(it => (it.pass, it.heard_at_us)) != [(c, 6_600), (a, 11_000), (b, 11_000)] {
      panic("the receptions of x are wrong")
    }

    w = frames_of(cy, c)[3].id
    withdraw(cy, c)
    if withdrawn(cy, c).frames != 0 { panic("frames were left") }
    check_credits(cy, b, [(1, 11_000), (2, 11_900), (2, 13_000)])
    check_leaderboard(cy, 3, [(2, 2), (1, 1)])
    if cy.send("/frames/{w}/receptions", web.Request {}).status() != some(404) {
      panic("w is still in the pool")
    }
  })

  on_older_data((cy, _, _, c) => {
    d = correct(cy, c, -500)
    _ = withdrawn(cy, c)
    _ = decoded(cy, d)
    check_credits(cy, d, [(1, 11_000), (3, 11_800), (2, 13_000), (3, 14_000)])
    check_leaderboard(cy, 4, [(3, 2), (1, 1), (2, 1)])
    if correct(cy, c, -500) != d or correct(cy, d, -500) != d { panic("a repeat added a pass") }
  })

  on_older_data((cy, _, _, c) => check_suspension(cy, c))
}
