// Steps that the scenes share. A scene runs the real server on a simulated network, disk and clock.
import json
import server/scenarios { Reply, TestClient, anonymous, as_user, becomes_true, kill, start }
import ./main

pub fn with_server(scene: fn()) { with_settings([], scene) }

pub fn with_settings(settings: [Str], scene: fn()) {
  scenarios.run(main.main, settings: settings, scene)
}

pub fn sign_up(name: Str) -> TestClient {
  as_user(name).with_login(anonymous().post("/join", "name={name}&password={name}+password", :form))
}

// Has Sue and Raj join, and restarts the server with them as its stewards.
pub fn appoint_stewards() -> (TestClient, TestClient) {
  stewards = (sign_up("sue"), sign_up("raj"))
  kill()
  start(["STEWARDS=sue,raj"])
  stewards
}

// Returns the new station's number.
pub fn register(operator: TestClient, name: Str) -> Int {
  operator.post("/stations", json.object().put("name", name).finish()).int_at("number")
}

pub fn issue_key(operator: TestClient, station: Int) -> Reply {
  body = json.object()
    .put("label", "{operator.name}'s recorder")
    .put("password", "{operator.name} password")
  operator.post("/stations/{station}/keys", body.finish())
}

// The client that signs in with the key in this reply.
pub fn recorder_with(key: Reply) -> TestClient {
  as_user("recorder").with_header("authorization", "Bearer {key.text_at("key")}")
}

// Registers a station, and returns its recorder.
pub fn new_recorder(operator: TestClient) -> TestClient {
  recorder_with(issue_key(operator, register(operator, "Hilltop")))
}

// Registers a station, and returns a key for it.
pub fn new_key(operator: TestClient) -> Text {
  issue_key(operator, register(operator, "Hilltop")).text_at("key")
}

pub const usual_query = "satellite=7&clock_offset_us=0"

// The head of an upload that a scene sends by hand. `lines` are its last headers, with CR LF
// between.
pub fn upload_head(key: Str, lines: [u8], query: Str = usual_query) -> List<u8> {
  opening = "POST /passes?{query} HTTP/1.1\r\nhost: localhost\r\nauthorization: Bearer {key}\r\n"
  concat([opening, lines, "\r\n\r\n"])
}

pub fn upload(recorder: TestClient, capture: [u8], offset: Int = 0, satellite: Int = 7) -> Reply {
  recorder.call_with_bytes(
    "POST",
    "/passes?satellite={satellite}&clock_offset_us={offset}",
    capture,
  )
}

// The reply has this status, and is about this pass.
pub fn is_receipt(reply: Reply, status: Int, pass: Str) -> Bool {
  reply.status() == status and reply.text_at("id") == pass
}

pub fn is_refusal(reply: Reply, status: Int, code: Str) -> Bool {
  reply.status() == status and reply.text_at("error") == code
}

pub fn is_barred(reply: Reply) -> Bool { is_refusal(reply, 403, "station_suspended") }

// This counts only the list's first page, of 50.
pub fn pass_count(operator: TestClient) -> Int { operator.get("/passes").int_at("passes.size") }

pub fn is_decoded(operator: TestClient, pass: Str) -> Bool {
  status_of(operator, pass) == "decoded"
}

// Waits until the pass in this reply to an upload has been decoded, and returns its id.
pub fn decoded(operator: TestClient, uploaded: Reply) -> Text {
  id = uploaded.text_at("id")
  expect becomes_true(15m, () => is_decoded(operator, id))
  id
}

pub fn board() -> Reply { anonymous().get("/leaderboard") }

// Each station on a leaderboard, and its credits.
pub fn scores(ranking: Reply) -> List<(Int, Int)> {
  List.filled_by(ranking.int_at("stations.size"), i => {
    (ranking.int_at("stations.{i}.station"), ranking.int_at("stations.{i}.credits"))
  })
}

pub fn status_of(operator: TestClient, pass: Str) -> Text {
  operator.get("/passes/{pass}").text_at("status")
}

pub fn withdraw(operator: TestClient, pass: Str, reason: Str = "typo") -> Reply {
  operator.post("/passes/{pass}/withdraw", json.object().put("reason", reason).finish())
}

// Waits until no pass is being decoded or withdrawn.
pub fn settle(operator: TestClient) {
  expect becomes_true(15m, () => {
    listed = operator.get("/passes?limit=200")
    not listed.contains(`"status":"decoding"`) and not listed.contains(`"status":"withdrawing"`)
  })
}

pub fn correct(operator: TestClient, pass: Str, offset: Int, reason: Str = "slip") -> Reply {
  body = json.object().put("clock_offset_us", offset).put("reason", reason)
  operator.post("/passes/{pass}/correct", body.finish())
}

pub fn suspend(steward: TestClient, station: Int, reason: Str = "bad clock") -> Reply {
  steward.post("/stations/{station}/suspend", json.object().put("reason", reason).finish())
}

pub fn reinstate(steward: TestClient, station: Int) -> Reply {
  steward.post("/stations/{station}/reinstate", "")
}
