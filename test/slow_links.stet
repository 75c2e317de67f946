// After a pass, many stations send their captures at once, over slow links. Here those add up to
// more than all of the server's memory, and each has to be accepted. run.stet says how this is run.
import exec
import json { Json }
import settings
import tasks
import web

data Joined is Json { token: Text }
data Registered is Json { number: Int }
data Issued is Json { key: Text }

const station_count = 20
const capture_bytes = 16 << 20
const chunk_bytes = 1 << 20

fn start() -> exec.Child {
  program = settings.program("PROGRAM") else panic("PROGRAM isn't set")
  options = exec.Start {
    output: :pipe,
    error: :inherit,
    settings: [exec.EnvVar { name: "STET_MEMORY", value: "256M" }],
    overrides: exec.any_environment(),
  }

  :started(server) = exec.start(program, options) else panic("the server didn't start")
  if Exec.stream(server, :output)?.next() is none { panic("the server didn't start") }
  server
}

fn new_key(operator: web.Client) -> Text {
  number = operator.post_json<Registered>("/stations", `{"name":"Hilltop"}`).number
  wanted = `{"label":"shed","password":"a long password"}`
  operator.post_json<Issued>("/stations/{number}/keys", wanted).key
}

// Sends most of a capture, and the rest after a pause, so that all of them are partway at once.
fn is_accepted_slowly(url: Url, key: Text) -> Bool {
  recorder = web.Client { site: web.site(url), auth: web.bearer_from_secret(copy key, url) }
  path: Url = "/passes?satellite=7&clock_offset_us=0"
  reply = recorder.upload(path, web.Request { method: "POST" }, capture_bytes, sent => {
    if sent == capture_bytes { return none }
    if sent == capture_bytes - chunk_bytes { _ = tasks.sleep(15s) }
    sent += chunk_bytes
    List.filled(chunk_bytes, u8('x'))
  })

  reply.status() == some(202)
}

fn main() {
  url = settings.url("URL") else panic("URL isn't set")
  var ann = web.Client { site: web.site(url) }, server = start()
  token = ann.post_json<Joined>("/join", `{"name":"ann","password":"a long password"}`).token
  ann.auth = web.bearer_from_secret(copy token, url)
  keys = List.filled_by(station_count, _ => new_key(ann))

  dropped = tasks.map(keys, key => is_accepted_slowly(url, key)).count(accepted => not accepted)
  if dropped > 0 { panic("{dropped} of {station_count} uploads were dropped") }
  if exec.stop(server, :term, 10s) is not :exited(0) { panic("the server didn't stop cleanly") }
}
