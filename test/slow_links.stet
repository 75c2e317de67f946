// After a pass, many stations send their captures at once, over slow links. Here those add up to
// more than all of the server's memory, and each has to be accepted. run.stet says how this is run.
import exec
import tasks
import web
import ./support/steps { join, max_capture_bytes, new_recorder, start, stop }

const station_count = 20
const chunk_bytes = 1 << 20

// Sends most of a capture, and the rest after a pause, so that all of them are partway at once.
fn is_accepted_slowly(recorder: web.Client) -> Bool {
  path: Url = "/passes?satellite=7&clock_offset_us=0"
  reply = recorder.upload(path, web.Request { method: "POST" }, max_capture_bytes, sent => {
    if sent == max_capture_bytes { return none }
    if sent == max_capture_bytes - chunk_bytes { _ = tasks.sleep(15s) }
    sent += chunk_bytes
    List.filled(chunk_bytes, u8('x'))
  })

  reply.status() == some(202)
}

fn main() {
  server = start([exec.EnvVar { name: "STET_MEMORY", value: "256M" }])
  ann = join("ann")
  recorders = List.filled_by(station_count, _ => new_recorder(ann))

  dropped = tasks.map(recorders, it => is_accepted_slowly(it)).count(accepted => not accepted)
  if dropped > 0 { panic("{dropped} of {station_count} uploads were dropped") }
  stop(server)
}
