// Sends the built server the largest capture, with about as many frames as fit in it, and kills the
// server while that's being decoded. It starts in an empty folder, with the program's path in
// PROGRAM, a free port in PORT, and its address in URL.
import ./support/steps {
  Pass, check_leaderboard, decoded, join, kill, max_capture_bytes, new_recorder, read_pass,
  short_frames, start, stop, upload,
}

const frame_count = 1_040_000

fn main() {
  var server = start()
  ann = join("ann")
  (busy, quiet) = (new_recorder(ann), new_recorder(ann))

  var largest = short_frames(frame_count, frame_bytes: 3)
  largest.grow_to(max_capture_bytes, 0xc0)
  id = upload(busy, largest, offset: 0)

  _ = decoded(ann, upload(quiet, short_frames(10, frame_bytes: 3), offset: -1))
  if read_pass(ann, id).status != "decoding" { panic("the quiet station had to wait") }

  kill(server)
  server = start()
  if decoded(ann, id) != (Pass { status: "decoded", frames: frame_count, damaged_records: 0 }) {
    panic("frames were lost")
  }

  check_leaderboard(ann, frame_count, [(1, frame_count - 10), (2, 10)])
  stop(server)
}
