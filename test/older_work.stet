// Starts the built server on data that has work left, kills it at once, and starts it again.
// older_work/ was left by killing the last build that had a job for each pass, and older_turns/ by
// killing the first that had one for each operator. Both were slowed to stop just here. Ann has
// stations 1 to 3, and Bob has station 4. Frame n is stamped 1000 + n.
// - Station 4 heard frames 0 to 19, with offset 0.
// - Station 1 heard the same, with offset -5. That's withdrawn, and has 16 receptions left.
// - Station 2 heard 10 to 29, with offset -9. Its correction to offset 5 has replayed 4 of them.
// - Station 3 heard 30 to 39, with offset -1. The first of its two windows is decoded.
import io
import ./support/saved_data { unpack }
import ./support/steps {
  check_credits, check_leaderboard, decoded, kill, log_in, pass_ids, start, stop, withdrawn,
}

const older_work = embed "older_work/"
const older_turns = embed "older_turns/"

// Ten frames in a row that are credited to this station, whose pass has this offset.
fn ten_credits(station: Int, first_frame: Int, offset: Int) -> List<(Int, Int)> {
  List.filled_by(10, i => (station, 1_000 + first_frame + i + offset))
}

fn finish_work_in(saved: [(Str, [u8])]) {
  unpack(saved)
  kill(start())
  server = start()

  ann = log_in("ann")
  [correction, three, two, one, four] = pass_ids(ann) else panic("passes were lost")
  for pass in [one, two] { _ = withdrawn(ann, pass) }
  for (pass, expected) in [
    (four, ten_credits(4, 0, 0) + ten_credits(4, 10, 0)),
    (correction, ten_credits(4, 10, 0) + ten_credits(2, 20, 5)),
    (three, ten_credits(3, 30, -1)),
  ] {
    _ = decoded(ann, pass)
    check_credits(ann, pass, expected)
  }

  check_leaderboard(ann, 40, [(4, 20), (2, 10), (3, 10)])
  stop(server)
  io.remove_tree("data")
}

fn main() {
  finish_work_in(older_work)
  finish_work_in(older_turns)
}
