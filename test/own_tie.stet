// A station hears a frame at the same time in two passes, and the later upload is decoded first.
// That one keeps the credit, though it's listed second. run.stet says how this is run.
import ./support/steps {
  decoded, frames_of, join, new_recorder, read_pass, receptions_of, record, short_frames, start,
  stop, upload,
}

fn main() {
  server = start()
  ann = join("ann")
  recorder = new_recorder(ann)
  long = upload(recorder, short_frames(200_000) + record(100, "v"), offset: 0)
  short = upload(recorder, record(100, "v"), offset: 0)
  _ = decoded(ann, short)
  if read_pass(ann, long).status != "decoding" { panic("the short pass had to wait") }

  _ = decoded(ann, long)
  [v] = frames_of(ann, short) else panic("the short pass has one frame")
  if v.credit.pass != short { panic("a tie moved the credit") }
  if receptions_of(ann, v.id, limit: 1).map(heard => heard.pass) != [long, short] {
    panic("the receptions of v are wrong")
  }

  stop(server)
}
