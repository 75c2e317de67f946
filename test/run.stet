// Sends the built server the largest capture, with about as many frames as fit in it, and kills the
// server while that's being decoded. It starts in an empty folder, with the program's path in
// PROGRAM, a free port in PORT, and its address in URL.
import exec
import ./support/steps {
  Leaderboard, Pass, Standing, capture_of, decoded, join, max_capture_bytes, new_recorder, start,
  stop, upload,
}

const frame_count = 1_040_000

fn main() {
  var server = start()
  ann = join("ann")
  (busy, quiet) = (new_recorder(ann), new_recorder(ann))

  var largest = capture_of(frame_count)
  largest.grow_to(max_capture_bytes, 0xc0)
  id = upload(busy, largest, offset: 0)

  _ = decoded(ann, upload(quiet, capture_of(10), offset: -1))
  if ann.get_json<Pass>("/passes/{id}").status != "decoding" {
    panic("the quiet station had to wait")
  }

  _ = exec.stop(server, :kill, 0s)
  server = start()
  if decoded(ann, id) != (Pass { status: "decoded", frames: frame_count, damaged_records: 0 }) {
    panic("frames were lost")
  }

  stations: List<Standing> = [
    Standing { station: 1, credits: frame_count - 10 },
    Standing { station: 2, credits: 10 },
  ]

  if ann.get_json<Leaderboard>("/leaderboard") != (Leaderboard { frames: frame_count, stations }) {
    panic("the credits are wrong")
  }

  stop(server)
}
