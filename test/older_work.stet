// Starts the built server on older_work/, kills it at once, and starts it again. That data was left
// by killing the last build that had a job for each pass, which was slowed to stop just here. Ann
// has stations 1 to 3, and Bob has station 4. Frame n is stamped 1000 + n.
// - Station 4 heard frames 0 to 19, with offset 0.
// - Station 1 heard the same, with offset -5. That's withdrawn, and has 16 receptions left.
// - Station 2 heard 10 to 29, with offset -9. Its correction to offset 5 has replayed 4 of them.
// - Station 3 heard 30 to 39, with offset -1. The first of its two windows is decoded.
import exec
import io
import json { Json }
import system
import ./support/steps { Leaderboard, Receipt, Standing, decoded, log_in, start, stop, withdrawn }

const older_work = embed "older_work/"

data Passes is Json { passes: List<Receipt> }
data Credit is Json { station: Int, heard_at_us: Int }
data Frame is Json { credit: Credit }
data Frames is Json { frames: List<Frame> }

fn credits(station: Int, first_frame: Int, offset: Int) -> List<Credit> {
  List.filled_by(10, i => Credit { station, heard_at_us: 1_000 + first_frame + i + offset })
}

fn main() {
  io.make_folders("data/blobs")
  io.make_folders("data/store")
  for (name, bytes) in older_work { io.save(system.any_path("data/{name}"), bytes) }
  _ = exec.stop(start(), :kill, 0s)
  server = start()

  ann = log_in("ann")
  [correction, three, two, one, four] =
    ann.get_json<Passes>("/passes").passes else panic("passes were lost")
  for pass in [one, two] { _ = withdrawn(ann, pass.id) }
  for (pass, expected) in [
    (four, credits(4, 0, 0) + credits(4, 10, 0)),
    (correction, credits(4, 10, 0) + credits(2, 20, 5)),
    (three, credits(3, 30, -1)),
  ] {
    _ = decoded(ann, pass.id)
    if ann.get_json<Frames>("/passes/{pass.id}/frames").frames.map(it => it.credit) != expected {
      panic("a credit went astray")
    }
  }

  stations =
    [(4, 20), (2, 10), (3, 10)].map(((station, held)) => Standing { station, credits: held })
  if ann.get_json<Leaderboard>("/leaderboard") != (Leaderboard { frames: 40, stations }) {
    panic("the leaderboard is wrong")
  }

  stop(server)
}
