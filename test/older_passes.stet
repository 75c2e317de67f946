// Starts the built server on older_data/, which was saved by the last build that couldn't withdraw
// a pass. Ann, Bob and Cy have stations 1 to 3 there, and uploaded these in this order:
// - A, with offset 0: x@11000, y@12000.
// - B, with offset 0: x@11000, y@11900, z@13000.
// - C, with offset -5000: x@11600, y@12300, z@13500, w@14500.
import io
import json { Json }
import system
import web
import ./support/steps {
  correct, decoded, Leaderboard, log_in, Receipt, start, stop, withdraw, withdrawn,
}

const older_data = embed "older_data/"

data Reception is Json { station: Int, pass: Text, heard_at_us: Int }
data Frame is Json { id: Text, credit: Reception }
data Frames is Json { frames: List<Frame> }
data Receptions is Json { receptions: List<Reception> }
data Passes is Json { passes: List<Receipt> }

// Runs `scene` on a fresh copy of the data, and passes it Cy and the ids of A, B and C.
fn on_older_data<E>(scene: fn(web.Client, Text, Text, Text) fails E) {
  io.make_folders("data/blobs")
  io.make_folders("data/store")
  for (name, bytes) in older_data { io.save(system.any_path("data/{name}"), bytes) }
  server = start()
  cy = log_in("cy")
  [c, b, a] = cy.get_json<Passes>("/passes").passes else panic("passes were lost")
  scene(cy, a.id, b.id, c.id)
  stop(server)
  io.remove_tree("data")
}

fn frames_of(operator: web.Client, pass: Str) -> List<Frame> {
  operator.get_json<Frames>("/passes/{pass}/frames").frames
}

// The station and time that hold the credit for each of a pass's frames, in the order heard.
fn credits(operator: web.Client, pass: Str) -> List<(Int, Int)> {
  frames_of(operator, pass).map(frame => (frame.credit.station, frame.credit.heard_at_us))
}

fn check_leaderboard(operator: web.Client, frames: Int, scores: [(Int, Int)]) {
  board = operator.get_json<Leaderboard>("/leaderboard")
  if board.frames != frames or board.stations.map(it => (it.station, it.credits)) != scores {
    panic("the leaderboard is wrong")
  }
}

fn main() {
  on_older_data((cy, a, b, c) => {
    x = frames_of(cy, a)[0].id
    heard = cy.get_json<Receptions>("/frames/{x}/receptions").receptions
    if heard.map(it => (it.pass, it.heard_at_us)) != [(c, 6_600), (a, 11_000), (b, 11_000)] {
      panic("the receptions of x are wrong")
    }

    w = frames_of(cy, c)[3].id
    withdraw(cy, c)
    if withdrawn(cy, c).frames != 0 { panic("frames were left") }
    if credits(cy, b) != [(1, 11_000), (2, 11_900), (2, 13_000)] { panic("a credit went astray") }
    check_leaderboard(cy, 3, [(2, 2), (1, 1)])
    if cy.send("/frames/{w}/receptions", web.Request {}).status() != some(404) {
      panic("w is still in the pool")
    }
  })

  on_older_data((cy, _, _, c) => {
    d = correct(cy, c, -500)
    _ = withdrawn(cy, c)
    _ = decoded(cy, d)
    if credits(cy, d) != [(1, 11_000), (3, 11_800), (2, 13_000), (3, 14_000)] {
      panic("a credit went astray")
    }

    check_leaderboard(cy, 4, [(3, 2), (1, 1), (2, 1)])
    if correct(cy, c, -500) != d or correct(cy, d, -500) != d { panic("a repeat added a pass") }
  })
}
