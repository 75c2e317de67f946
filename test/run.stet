// Sends the built server the largest capture, with about as many frames as fit in it, and kills the
// server while that's being decoded. It starts in an empty folder, with the program's path in
// PROGRAM, a free port in PORT, and its address in URL.
import crc
import exec
import json { Json }
import settings
import tasks
import web

data Joined is Json { token: Text }
data Registered is Json { number: Int }
data Issued is Json { key: Text }
data Receipt is Json { id: Text }
data Pass is Json { status: Text, frames: Int, damaged_records: Int }
data Standing is Json { station: Int, credits: Int }
data Leaderboard is Json { frames: Int, stations: List<Standing> }

const max_capture_bytes = 16 << 20
const frame_count = 1_040_000

// Starts the server, and waits until it says that it's ready.
fn start() -> exec.Child {
  program = settings.program("PROGRAM") else panic("PROGRAM isn't set")
  options = exec.Start { output: :pipe, error: :inherit, overrides: exec.any_environment() }
  :started(server) = exec.start(program, options) else panic("the server didn't start")
  if Exec.stream(server, :output)?.next() is none { panic("the server didn't start") }
  server
}

// Frame n is the three bytes of n, and is stamped n.
fn capture_of(count: Int) -> List<u8> {
  var capture = List<u8>()
  for n in 0..count {
    var record = concat([u64(n).be_bytes(), u32(n).be_bytes()[1..]])
    record.put_be32(crc.crc32(0, record))
    capture.push(0xc0)
    capture.extend(record.replace([0xdb], [0xdb, 0xdd]).replace([0xc0], [0xdb, 0xdc]))
  }

  capture
}

fn new_recorder(operator: web.Client, url: Url) -> web.Client {
  number = operator.post_json<Registered>("/stations", `{"name":"Hilltop"}`).number
  wanted = `{"label":"shed","password":"a long password"}`
  key = operator.post_json<Issued>("/stations/{number}/keys", wanted).key
  web.Client { site: web.site(url), auth: web.bearer_from_secret(copy key, url) }
}

fn upload(recorder: web.Client, capture: [u8], offset: Int) -> Text {
  body = web.Body.bytes("application/octet-stream", capture)
  json.decode<Receipt>(recorder.post("/passes?satellite=7&clock_offset_us={offset}", body).body).id
}

fn decoded(operator: web.Client, id: Str) -> Pass {
  for _ in 0..3_000 {
    pass = operator.get_json<Pass>("/passes/{id}")
    if pass.status == "decoded" { return pass }
    _ = tasks.sleep(100ms)
  }

  panic("the pass wasn't decoded in five minutes")
}

fn main() {
  url = settings.url("URL") else panic("URL isn't set")
  var ann = web.Client { site: web.site(url) }, server = start()
  token = ann.post_json<Joined>("/join", `{"name":"ann","password":"a long password"}`).token
  ann.auth = web.bearer_from_secret(copy token, url)
  (busy, quiet) = (new_recorder(ann, url), new_recorder(ann, url))

  var largest = capture_of(frame_count)
  largest.grow_to(max_capture_bytes, 0xc0)
  id = upload(busy, largest, offset: 0)

  _ = decoded(ann, upload(quiet, capture_of(10), offset: -1))
  if ann.get_json<Pass>("/passes/{id}").status != "decoding" {
    panic("the quiet station had to wait")
  }

  _ = exec.stop(server, :kill, 0s)
  server = start()
  if decoded(ann, id) != (Pass { status: "decoded", frames: frame_count, damaged_records: 0 }) {
    panic("frames were lost")
  }

  stations: List<Standing> = [
    Standing { station: 1, credits: frame_count - 10 },
    Standing { station: 2, credits: 10 },
  ]

  if ann.get_json<Leaderboard>("/leaderboard") != (Leaderboard { frames: frame_count, stations }) {
    panic("the credits are wrong")
  }

  if exec.stop(server, :term, 10s) is not :exited(0) { panic("the server didn't stop cleanly") }
}
