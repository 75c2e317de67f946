// Withdraws the largest capture partway through its decoding, and kills the built server before
// that work is done. Then it corrects that capture. run.stet says how this is run.
import ./support/steps {
  check_leaderboard, correct, decoded, join, kill, max_capture_bytes, new_recorder, read_pass,
  record, recording, short_frames, start, stop, upload, wait_for, withdraw, withdrawn,
}

fn main() {
  var server = start()
  (ann, bob, cy) = (join("ann"), join("bob"), join("cy"))
  (one, two, three) = (new_recorder(ann), new_recorder(bob), new_recorder(cy))
  _ = decoded(ann, upload(one, recording([(11_000, "x"), (12_000, "y")]), 0))
  _ = decoded(bob, upload(two, recording([(11_000, "x"), (11_900, "y"), (13_000, "z")]), 0))
  heard_by_three = recording([(11_600, "x"), (12_300, "y"), (13_500, "z"), (14_500, "w")])
  _ = decoded(cy, upload(three, heard_by_three, -5_000))

  var largest = record(1, "x") + short_frames(1_040_000, frame_bytes: 3)
  largest.grow_to(max_capture_bytes, 0xc0)
  id = upload(two, largest, offset: 0)
  if wait_for(bob, id, pass => pass.frames >= 150_000).status != "decoding" {
    panic("it was decoded before it could be withdrawn")
  }

  withdraw(bob, id)
  _ = decoded(ann, upload(one, recording([(15_000, "v")]), 0))
  if read_pass(bob, id).status != "withdrawing" { panic("the other station had to wait") }

  kill(server)
  server = start()
  if withdrawn(bob, id).frames != 0 { panic("frames were left") }
  check_leaderboard(ann, 5, [(3, 4), (1, 1)])

  if bob.get("/passes/{correct(bob, id, 1)}/capture").body != largest {
    panic("the correction has another capture")
  }

  stop(server)
}
