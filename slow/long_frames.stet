// Ann's 8 stations each have 16 MiB of the longest frames decoded, corrected and withdrawn, and
// each of Bob's passes has to be decoded within a second meanwhile. run.sh says how this is run.
import error
import web
import ../test/support/steps {
  check_leaderboard, correct, decoded, join, new_recorder, read_pass, record, upload, with_steward,
  withdraw,
}

const station_count = 8
const frame_count = 4_040

fn long_capture() -> List<u8> {
  var capture = List<u8>()
  for stamp in 0..frame_count { capture.extend(record(stamp, Random.bytes(4_096))) }
  capture
}

// Bob uploads one new frame after another, and counts them.
type Bob { operator: web.Client, recorder: web.Client, sent: Int = 0 }

fn Bob.upload_until(edit self, ids: [Text], status: Literal) {
  while not ids.all(id => read_pass(@operator, id).status == status) {
    began = Clock.monotonic()
    _ = decoded(@operator, upload(@recorder, record(0, u32(@sent).be_bytes()), offset: 0))
    waited = Clock.monotonic() - began
    if waited > 1s {
      fail error.other("Bob waited {waited}, before Ann's passes were {status}")
    }

    @sent += 1
  }
}

fn run(sue: web.Client, is_corrected: Bool) {
  (ann, operator) = (join("ann"), join("bob"))
  var bob = Bob { recorder: new_recorder(operator), operator }
  busy = List.filled_by(station_count, _ => (new_recorder(ann), long_capture()))
  uploads = busy.map(((recorder, capture)) => upload(recorder, capture, offset: 0))
  bob.upload_until(uploads, "decoded")

  latest = if is_corrected { uploads.map(id => correct(ann, id, 5)) } else { uploads }
  bob.upload_until(latest, "decoded")
  if latest.any(id => decoded(ann, id).frames != frame_count) { panic("frames were lost") }

  for id in latest { withdraw(sue, id) }
  bob.upload_until(uploads + latest, "withdrawn")
  check_leaderboard(ann, bob.sent, [(1, bob.sent)])
}

fn main() {
  for is_corrected in [true, false] { with_steward(sue => run(sue, is_corrected)) }
}
