// What an upload and a correction share: the room to save a new pass, its checks, and the reply.
import error
import json { Json }
import settings
import server/http { Response }
import server/slots
import ./allowance { Allowance, Usage }
import ./credit { StationNumber }
import ./quota
import ./state { State, Upload }

// That's over a quarter of an hour at 115,200 baud.
pub const max_capture_bytes = 16 << 20

// Enough to hash and save the largest capture.
pub const cpu_to_save = 2s

// Saving a capture takes several times its size in memory, so large ones wait for each other.
pub inline fn with_memory_for<E>(capture_bytes: Size, work: fn() -> Response fails E) -> Response {
  slots.run_when_free_by_size("uploads", capture_bytes, max_capture_bytes, forever, work)
    else fail error.unavailable("the request was canceled")
}

// Refuses a new pass, or else counts it toward its operator's allowance. If several refusals apply,
// the caller gets the first.
pub fn admit(edit state: State, upload: Upload, now: Moment, corrects_withdrawn: Bool = false) {
  check_not_suspended(state, upload.station)
  if corrects_withdrawn { check_none_stands(state, upload) }
  spend_allowance(edit state, upload, now)
  quota.check_room(state, upload)
}

fn check_not_suspended(state: State, number: StationNumber) {
  claim succeeds == (state.stations.row(number)?.suspension is none)

  if state.is_suspended(number) {
    fail error.forbidden("a steward has suspended this station", code: "station_suspended")
  }
}

// Otherwise both passes would stand, and the one with the earlier offset would keep the credits.
fn check_none_stands(state: State, upload: Upload) {
  same = state.passes.all_with_key(it => it.standing, upload.recording())
  latest = same.reversed().limit(1).keys().first() else return

  // The id is the server's own, so the message has no text from outside.
  fail error.conflict(
    error.any_text("pass {latest} already stands for this capture, so correct that one"),
    code: "already_corrected",
  )
}

pub fn spend_allowance(edit state: State, upload: Upload, now: Moment) {
  key = state.usage_key(upload.station, now)
  used = state.usage.get(key) else Usage {}
  allowed = settings.Given<Allowance>.get()
  spent = allowed.add_pass(used, upload.capture.blob.size) else fail allowance.over_limit(now)
  state.usage.put(key, spent)
}

data Receipt is Json { id: Text }

pub fn receipt(id: Str, is_new: Bool) -> Response {
  http.json_of(if is_new { 202 } else { 200 }, Receipt { id })
}
