// These tests break each rule in `State.rules` on purpose. The routes never do, so nothing else
// would notice if a rule were weakened or removed.

import server/attachments { fake_file }
import ./clock { Corrected }
import ./credit { Reception }

with settings.Given = settings.give(Allowance { passes: 3, bytes: 10 })
with settings.Given = settings.give(Stewards { ids: ["sue"] })

// Ann has station 1, which heard a beacon at time 5 in pass "p1".
fn sample_state() -> State {
  var state = State {}
  add_station(edit state, 1, "ann")
  add_pass(edit state, "p1", 1, 0)
  hear_beacon(edit state, 5)
  state
}

// Returns the rule that stops `user_id` from making this edit to the sample state, or "" if none
// does.
fn broken_rule(user_id: Str, make_edit: fn(edit State)) -> Text {
  broken_rule_from(sample_state(), user_id, make_edit)
}

fn broken_rule_from(before: State, user_id: Str, make_edit: fn(edit State)) -> Text {
  var after = copy before, tx = saved_state.fake_tx(user_id, Moment.epoch())
  make_edit(edit after)
  saved_state.run_rules(before, after, edit tx)
  if tx.broken_rule is some(rule) { "{rule.text()}" } else { "" }
}

fn add_station(edit state: State, number: StationNumber, operator: Str) {
  state.stations.put(number, Station { name: "Hilltop", operator })
}

// The capture is the id, so it has one window, which for "p1" is two bytes.
fn add_pass(edit state: State, id: Str, station: StationNumber, clock_offset: Offset) {
  upload = Upload { station, satellite: 7, clock_offset, capture: fake_file(id) }
  state.passes.put(id, Pass { upload, uploaded_at: Moment.epoch() })
  state.undecoded.put((id, 0), copy id.bytes)
  key = state.usage_key(station, Moment.epoch())
  used = state.usage.get(key) else Usage {}
  state.usage.put(key, Usage { passes: used.passes + 1, bytes: used.bytes + id.size })
}

fn hear_beacon(edit state: State, at: Corrected, pass: Str = "p1") {
  state.ledger.hear(ledger.frame_id(7, "beacon"), "beacon", Reception { at, station: 1, pass })
}

// ledger.tests breaks the ledger's other rules, whose tables only that module can edit.
test "a credit can't be made later by starting the ledger again" {
  expect broken_rule("", state => hear_beacon(edit state, 4)) == ""
  expect broken_rule("", state => {
    state.ledger = Ledger.new()
    hear_beacon(edit state, 6)
  }) == "a credit moves only to a reception that beats it"
}

test "a reception can't be dropped, even when another pass takes its credit" {
  expect broken_rule("", state => {
    add_pass(edit state, "p2", 1, 0)
    state.ledger = Ledger.new()
    hear_beacon(edit state, 4, pass: "p2")
  }) == "a pass keeps its earliest reception of a frame"
}

test "a reception is from a saved pass, and that pass's station" {
  rule = "a reception is from a saved pass, and that pass's station"
  expect broken_rule("", state => hear_beacon(edit state, 4, pass: "p9")) == rule

  // `hear_beacon` says that station 1 heard it.
  station = each(1, 2)
  expect broken_rule("bo", state => {
    add_station(edit state, 2, "bo")
    add_pass(edit state, "p9", station, 0)
    hear_beacon(edit state, 4, pass: "p9")
  }) == if station == 1 { "" } else { rule }
}

test "a pass is from a registered station" {
  expect broken_rule("", state => add_pass(edit state, "p9", 2, 0))
    == "a pass is from a registered station"
}

test "a pass keeps what was uploaded" {
  rule = "a pass keeps what was uploaded"
  expect broken_rule("", state => add_pass(edit state, "p9", 1, 0)) == ""
  expect broken_rule("", state => add_pass(edit state, "p1", 1, -5)) == rule
  expect broken_rule("", state => state.passes.remove("p1")) == rule
}

test "a pass keeps the time that it was saved" {
  id = each("p1", "p9")
  expect broken_rule("", state => {
    add_pass(edit state, "p9", 1, 0)
    expect state.passes.update(id, pass => pass.uploaded_at += 24h)
  }) == "a pass keeps the time that it was saved"
}

fn set_progress(edit state: State, id: Str, decoded_bytes: Size, damaged_records: Int = 0) {
  expect state.passes.update(id, pass => pass = Pass { ..pass, decoded_bytes, damaged_records })
}

test "a pass is decoded from its start, and never goes back" {
  rule = "a pass is decoded from its start, and never goes back"
  var finished = sample_state()
  set_progress(edit finished, "p1", 2, damaged_records: 1)
  expect broken_rule_from(finished, "", state => set_progress(edit state, "p1", 0, 1)) == rule
  expect broken_rule_from(finished, "", state => set_progress(edit state, "p1", 2, 0)) == rule
  expect broken_rule("", state => {
    add_pass(edit state, "p9", 1, 0)
    set_progress(edit state, "p9", 2)
  }) == rule
}

test "a correction starts only where its withdrawn source stopped" {
  var before = sample_state()
  set_progress(edit before, "p1", 2)
  withdraw_pass(edit before, "p1")
  (start, replay) = each(
    (2, Replay { source: "p1" }),
    (1, Replay { source: "p1" }),
    (2, Replay { source: "p1", parts_done: 1 }),
    (2, Replay { source: "p9" }),
  )
  expect broken_rule_from(before, "ann", state => {
    add_correction(edit state, _ => {})
    expect state.passes.update("p9", pass => pass = Pass { ..pass, decoded_bytes: start, replay })
  })
    == if (start, replay) == (2, Replay { source: "p1" }) {
      ""
    } else {
      "a pass is decoded from its start, and never goes back"
    }
}

test "an unfinished pass has its next window" {
  rule = "an unfinished pass has its next window"
  expect broken_rule("", state => set_progress(edit state, "p1", each(1, 3))) == rule
  expect broken_rule("", state => {
    add_pass(edit state, "p9", 1, 0)
    state.undecoded.remove(("p9", 0))
  }) == rule
}

test "a window stays as it is until it's decoded" {
  rule = "a window stays as it is until it's decoded"
  expect broken_rule("", state => state.undecoded.remove(("p1", 0))) == rule
  expect broken_rule("", state => state.undecoded.put(("p1", 0), ['x', 'x'])) == rule
  expect broken_rule("", state => {
    set_progress(edit state, "p1", 2)
    state.undecoded.remove(("p1", 0))
  }) == ""
}

fn withdraw_pass(edit state: State, id: Str, reason: Reason = "typo") {
  withdrawal = Withdrawal { by: "someone", at: Moment.epoch(), reason }
  expect state.passes.update(id, pass => pass.withdrawal = withdrawal)
}

fn forget_beacon(edit state: State) { _ = state.ledger.forget("p1", ledger.frame_id(7, "beacon")) }

test "only a withdrawn pass gives up its credit" {
  var before = sample_state()
  add_pass(edit before, "p2", 1, 0)
  withdrawn = each("p1", "p2")
  withdraw_pass(edit before, withdrawn)
  expect broken_rule_from(before, "", state => forget_beacon(edit state))
    == if withdrawn == "p1" { "" } else { "a credit moves only to a reception that beats it" }
}

test "only its operator or a steward withdraws a pass" {
  expect broken_rule(each("ann", "sue"), state => withdraw_pass(edit state, "p1")) == ""
  expect broken_rule(each("bo", ""), state => withdraw_pass(edit state, "p1"))
    == "only its operator or a steward withdraws a pass"
}

test "a withdrawn pass stays as it is, and hears no more" {
  rule = "a withdrawn pass stays as it is, and hears no more"
  var before = sample_state()
  withdraw_pass(edit before, "p1")
  expect broken_rule_from(before, "ann", state => withdraw_pass(edit state, "p1", "again")) == rule
  expect broken_rule_from(before, "ann", state => add_pass(edit state, "p1", 1, 0)) == rule
  expect broken_rule_from(before, "ann", state => set_progress(edit state, "p1", 2)) == rule
  expect broken_rule_from(before, "ann", state => hear_beacon(edit state, 4)) == rule
}

test "a transcript is only added to" {
  rule = "a transcript is only added to"
  var before = sample_state()
  before.transcripts.put(("p1", 0), [Record { stamp: 5, frame: ['a'] }])
  expect broken_rule_from(before, "", state => state.transcripts.put(("p1", 1), [])) == ""
  expect broken_rule_from(before, "", state => state.transcripts.put(("p1", 0), [])) == rule
  expect broken_rule_from(before, "", state => state.transcripts.remove(("p1", 0))) == rule
}

// Adds "p9" as a correction of "p1", and lets `spoil` edit it.
fn add_correction(edit state: State, spoil: fn(edit Upload)) {
  add_pass(edit state, "p9", 1, -5)
  expect state.passes.update("p9", pass => {
    pass.corrects = "p1"
    pass.upload.capture = fake_file("p1")
    spoil(edit pass.upload)
  })
}

test "a correction is its operator's copy of a withdrawn pass" {
  rule = "a correction is its operator's copy of a withdrawn pass"
  expect broken_rule("ann", state => add_correction(edit state, _ => {})) == rule
  expect broken_rule("ann", state => _ = state.passes.update("p1", pass => pass.corrects = "p1"))
    == rule

  var before = sample_state()
  add_station(edit before, 2, "ann")
  withdraw_pass(edit before, "p1")
  expect broken_rule_from(before, "ann", state => add_correction(edit state, _ => {})) == ""
  expect broken_rule_from(
    before,
    each("sue", "bo", ""),
    state => add_correction(edit state, _ => {}),
  ) == rule

  spoiled = each("station", "satellite", "capture")
  expect broken_rule_from(
    before,
    "ann",
    state => add_correction(edit state, upload => match spoiled {
      "station" => upload.station = 2
      "satellite" => upload.satellite = 8
      else => upload.capture = fake_file("p9")
    }),
  ) == rule
}

test "a withdrawn pass's correction stands alone" {
  (was_withdrawn, rival_stands) = (each(false, true), each(false, true))
  var before = sample_state()
  add_pass(edit before, "p2", 1, 3)
  expect before.passes.update("p2", pass => pass.upload.capture = fake_file("p1"))
  if was_withdrawn { withdraw_pass(edit before, "p1") }
  if not rival_stands { withdraw_pass(edit before, "p2") }
  expect broken_rule_from(before, "ann", state => {
    withdraw_pass(edit state, "p1")
    add_correction(edit state, _ => {})
  })
    == if was_withdrawn and rival_stands {
      "a withdrawn pass's correction stands alone"
    } else {
      ""
    }
}

test "a station stays with the operator who registered it" {
  rule = "a station stays with the operator who registered it"
  expect broken_rule("bo", state => add_station(edit state, 9, "bo")) == ""
  expect broken_rule("bo", state => add_station(edit state, 9, "ann")) == rule
  expect broken_rule("bo", state => add_station(edit state, 1, "bo")) == rule
  expect broken_rule("ann", state => state.stations.remove(1)) == rule
}

fn suspend(edit state: State, number: StationNumber, reason: Reason = "bad clock") {
  suspension = Suspension { by: "someone", at: Moment.epoch(), reason }
  expect state.stations.update(number, station => station.suspension = suspension)
}

fn reinstate(edit state: State, number: StationNumber) {
  expect state.stations.update(number, station => station.suspension = none)
}

fn suspended_state() -> State {
  var state = sample_state()
  suspend(edit state, 1)
  state
}

test "only a steward suspends or reinstates a station" {
  user_id = each("sue", "ann", "bo", "")
  rule = if user_id == "sue" { "" } else { "only a steward suspends or reinstates a station" }
  expect broken_rule(user_id, state => suspend(edit state, 1)) == rule
  expect broken_rule_from(suspended_state(), user_id, state => reinstate(edit state, 1)) == rule
}

test "a suspension stays as it is until it's ended" {
  expect broken_rule_from(suspended_state(), "sue", state => suspend(edit state, 1, "again"))
    == "a suspension stays as it is until it's ended"
}

test "no pass is added to a suspended station" {
  rule = "no pass is added to a suspended station"
  var before = suspended_state()
  add_station(edit before, 2, "ann")
  expect broken_rule_from(before, "", state => add_pass(edit state, "p9", 1, 0)) == rule
  expect broken_rule_from(before, "", state => add_pass(edit state, "p9", 2, 0)) == ""
  expect broken_rule_from(before, "ann", state => withdraw_pass(edit state, "p1")) == ""

  // Nor by the very change that suspends or reinstates it.
  station = each(1, 2)
  expect broken_rule_from(before, "sue", state => {
    if station == 1 { reinstate(edit state, 1) } else { suspend(edit state, 2) }
    add_pass(edit state, "p9", station, 0)
  }) == rule
}

test "an operator has at most 100 stations" {
  expect broken_rule("cy", state => for n in 101..=200 { add_station(edit state, n, "cy") }) == ""
  expect broken_rule("cy", state => for n in 101..=201 { add_station(edit state, n, "cy") })
    == "You have too many stations."
}

test "a pass counts toward its operator's day, and no other" {
  rule = "a pass counts toward its operator's day, and no other"
  expect broken_rule("", state => state.usage.remove(("ann", 0))) == rule
  expect broken_rule("", state => state.usage.put(("bo", 0), Usage { passes: 1 })) == rule
  expect broken_rule("", state => state.usage.put(("ann", 1), Usage { bytes: 1 })) == rule

  (passes, bytes) = (each(1, 2, 3), each(2, 4, 5))
  expect broken_rule("", state => {
    add_pass(edit state, "p9", 1, 0)
    state.usage.put(("ann", 0), Usage { passes, bytes })
  }) == if (passes, bytes) == (2, 4) { "" } else { rule }
}

test "a pass from before the allowance can be decoded, though it was never counted" {
  var before = sample_state()
  before.usage.remove(("ann", 0))
  expect broken_rule_from(before, "", state => {
    set_progress(edit state, "p1", 2)
    state.undecoded.remove(("p1", 0))
  }) == ""
}

test "an operator stays within the daily allowance" {
  rule = "an operator stays within the daily allowance"
  expect broken_rule("", state => for id in ["a", "b"] { add_pass(edit state, id, 1, 0) }) == ""
  expect broken_rule("", state => for id in ["a", "b", "c"] { add_pass(edit state, id, 1, 0) })
    == rule
  expect broken_rule("", state => add_pass(edit state, "12345678", 1, 0)) == ""
  expect broken_rule("", state => add_pass(edit state, "123456789", 1, 0)) == rule
}
