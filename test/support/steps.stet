// Steps that the scripts share. run.stet says how those are run.
import crc
import exec
import io
import json { Json }
import settings
import tasks
import web

data Joined is Json { token: Text }
data Registered is Json { number: Int }
data Issued is Json { key: Text }
pub data Receipt is Json { id: Text }
pub data Pass is Json { status: Text, frames: Int, damaged_records: Int }
data Passes is Json { passes: List<Receipt> }
pub data Reception is Json { station: Int, pass: Text, heard_at_us: Int }
pub data Frame is Json { id: Text, credit: Reception }
data Frames is Json { frames: List<Frame> }
data Receptions is Json { receptions: List<Reception>, next: Text? }
pub data Standing is Json { station: Int, credits: Int }
pub data Leaderboard is Json { frames: Int, stations: List<Standing> }

pub const max_capture_bytes = 16 << 20

fn url() -> Url { settings.url("URL") else panic("URL isn't set") }

// Starts the server, and waits until it says that it's ready.
pub fn start(take given: List<exec.EnvVar> = []) -> exec.Child {
  program = settings.program("PROGRAM") else panic("PROGRAM isn't set")
  options = exec.Start {
    output: :pipe,
    error: :inherit,
    settings: given,
    overrides: exec.any_environment(),
  }

  :started(server) = exec.start(program, options) else panic("the server didn't start")
  if Exec.stream(server, :output)?.next() is none { panic("the server didn't start") }
  server
}

pub fn stop(server: exec.Child) {
  if exec.stop(server, :term, 10s) is not :exited(0) { panic("the server didn't stop cleanly") }
}

pub fn kill(server: exec.Child) { _ = exec.stop(server, :kill, 0s) }

// Runs `scene` on a server where Sue has joined and is a steward, and passes it Sue. It then
// removes the data, so the next server starts with none.
pub fn with_steward<T: Owned, E>(scene: fn(web.Client) -> T fails E) -> T {
  var server = start()
  sue = join("sue")
  stop(server)
  server = start([exec.EnvVar { name: "STEWARDS", value: "sue" }])
  outcome = scene(sue)
  stop(server)
  io.remove_tree("data")
  outcome
}

pub fn client_with(token: Text) -> web.Client {
  web.Client { site: web.site(url()), auth: web.bearer_from_secret(copy token, url()) }
}

fn credentials(name: Str) -> Text {
  json.object().put("name", name).put("password", "a long password").finish()
}

pub fn join(name: Str) -> web.Client {
  client_with(
    web.Client { site: web.site(url()) }.post_json<Joined>("/join", credentials(name)).token
  )
}

pub fn log_in(name: Str) -> web.Client {
  client_with(
    web.Client { site: web.site(url()) }.post_json<Joined>("/login", credentials(name)).token
  )
}

// Registers a station, and returns a key for it.
pub fn new_key(operator: web.Client) -> Text {
  key_for(operator, operator.post_json<Registered>("/stations", `{"name":"Hilltop"}`).number)
}

fn key_for(operator: web.Client, number: Int) -> Text {
  wanted = `{"label":"shed","password":"a long password"}`
  operator.post_json<Issued>("/stations/{number}/keys", wanted).key
}

pub fn new_recorder(operator: web.Client) -> web.Client { client_with(new_key(operator)) }

pub fn recorder_for(operator: web.Client, number: Int) -> web.Client {
  client_with(key_for(operator, number))
}

pub fn record(stamp: Int, frame: [u8]) -> List<u8> {
  var plain = concat([u64(stamp).be_bytes(), frame])
  plain.put_be32(crc.crc32(0, plain))
  concat([[0xc0], plain.replace([0xdb], [0xdb, 0xdd]).replace([0xc0], [0xdb, 0xdc])])
}

// A capture of these stamps and frames.
pub fn recording(heard: [(Int, Str)]) -> List<u8> {
  heard.flat_map(((stamp, frame)) => record(stamp, frame))
}

// Frame n is the last `frame_bytes` of n's four bytes, and is stamped n.
pub fn short_frames(count: Int, frame_bytes: Size = 4) -> List<u8> {
  var capture = List<u8>()
  for n in 0..count {
    capture.extend(record(n, u32(n).be_bytes().last_items(frame_bytes)))
  }

  capture
}

// Uploads a capture that may be refused, and returns the reply's status and body.
pub fn send_capture(
  recorder: web.Client,
  capture: [u8],
  offset: Int,
  satellite: Int = 7,
) -> (Int, List<u8>) {
  path: Url = "/passes?satellite={satellite}&clock_offset_us={offset}"
  request = web.Request { method: "POST", body: :bytes("application/octet-stream", capture) }
  :response(reply) = recorder.send(path, request) else panic("the server didn't answer")
  (reply.status, reply.body)
}

// Returns the pass's id.
pub fn upload(recorder: web.Client, capture: [u8], offset: Int, satellite: Int = 7) -> Text {
  body = web.Body.bytes("application/octet-stream", capture)
  reply = recorder.post("/passes?satellite={satellite}&clock_offset_us={offset}", body)
  json.decode<Receipt>(reply.body).id
}

pub fn read_pass(operator: web.Client, id: Str) -> Pass { operator.get_json<Pass>("/passes/{id}") }

pub fn wait_for(operator: web.Client, id: Str, is_ready: fn(Pass) -> Bool) -> Pass {
  for _ in 0..3_000 {
    pass = read_pass(operator, id)
    if is_ready(pass) { return pass }
    _ = tasks.sleep(100ms)
  }

  panic("the pass wasn't ready in five minutes")
}

pub fn decoded(operator: web.Client, id: Str) -> Pass {
  wait_for(operator, id, pass => pass.status == "decoded")
}

pub fn withdrawn(operator: web.Client, id: Str) -> Pass {
  wait_for(operator, id, pass => pass.status == "withdrawn")
}

pub fn withdraw(operator: web.Client, id: Str) {
  _ = operator.post_json<Receipt>("/passes/{id}/withdraw", `{"reason":"typo"}`)
}

// Returns the new pass's id.
pub fn correct(operator: web.Client, id: Str, offset: Int) -> Text {
  body = json.object().put("clock_offset_us", offset).put("reason", "slip").finish()
  operator.post_json<Receipt>("/passes/{id}/correct", body).id
}

// Returns the station, as JSON.
pub fn suspend(steward: web.Client, station: Int) -> Text {
  steward.post_json<json.RawJson>("/stations/{station}/suspend", `{"reason":"bad clock"}`).text()
}

// The latest upload comes first.
pub fn pass_ids(operator: web.Client) -> List<Text> {
  operator.get_json<Passes>("/passes").passes.map(pass => pass.id)
}

pub fn frames_of(operator: web.Client, id: Str) -> List<Frame> {
  operator.get_json<Frames>("/passes/{id}/frames").frames
}

// Reads all of a frame's receptions, in pages of this size.
pub fn receptions_of(operator: web.Client, frame: Str, limit: Int = 50) -> List<Reception> {
  var found = List<Reception>(), from = ""
  loop {
    page = operator.get_json<Receptions>("/frames/{frame}/receptions?limit={limit}&from={from}")
    found.extend(page.receptions)
    from = page.next else return found
  }
}

// `expected` has the station and time that hold the credit for each of the pass's frames, in the
// order that it heard them.
pub fn check_credits(operator: web.Client, id: Str, expected: [(Int, Int)]) {
  found = frames_of(operator, id).map(frame => (frame.credit.station, frame.credit.heard_at_us))
  if found != expected { panic("a credit went astray") }
}

pub fn leaderboard(operator: web.Client) -> Leaderboard {
  operator.get_json<Leaderboard>("/leaderboard")
}

// `scores` has each station and its credits, in the order of their ranks.
pub fn check_leaderboard(operator: web.Client, frames: Int, scores: [(Int, Int)]) {
  board = leaderboard(operator)
  if board.frames != frames or board.stations.map(it => (it.station, it.credits)) != scores {
    panic("the leaderboard is wrong")
  }
}
