// Builds a state with no server, so that a test can take a pass's turns one at a time. The upload
// is pass "p", and its correction is "q".
import server/attachments { fake_file }
import server/saved_state { Tx }
import ./clock { Offset }
import ./decoding
import ./replaying
import ./state { State, Station, Upload, Withdrawal }
import ./turns
import ./withdrawals

// Nothing runs the jobs that are added to this.
fn unsaved_tx() -> Tx { saved_state.fake_tx("", Moment.epoch()) }

// `fake_file` takes only text, which a capture isn't. Decoding reads a file's size and not its
// bytes, so any text of that size will do.
pub fn upload_of(capture: [u8], offset: Offset = 0) -> Upload {
  file = fake_file("x".repeat(capture.size))
  Upload { station: 1, satellite: 7, clock_offset: offset, capture: file }
}

pub fn state_with_p(capture: [u8], offset: Offset = 0) -> State {
  var state = State {}, tx = unsaved_tx()
  state.stations.put(1, Station { name: "Hilltop", operator: "ann" })
  decoding.add_pass(edit state, edit tx, "p", upload_of(capture, offset), capture)
  state
}

pub fn withdraw_p(edit state: State) {
  var tx = unsaved_tx()
  withdrawal = Withdrawal { by: "ann", at: tx.now, reason: "typo" }
  withdrawals.withdraw_pass(edit state, edit tx, "p", withdrawal)
}

// Adds "q", once "p" has been withdrawn.
pub fn correct_p(edit state: State, offset: Offset) {
  var tx = unsaved_tx()
  sent = state.passes.get("p")?.upload else panic("it was saved")
  replaying.add_correction(edit state, edit tx, "q", Upload { ..sent, clock_offset: offset }, "p")
}

// Takes one turn of a pass, and checks that it handles no more frames than a window holds.
pub fn take_turn(edit state: State, id: Str) {
  before = copy state.ledger
  turns.advance(edit state, id, turns.next_turn(state, id))
  var frame_bytes = 0
  _ = state.ledger.receptions.all_changes(before.receptions, ((_, frame), _, _) => {
    saved = before.frames.get(frame) else state.ledger.frames.get(frame) else panic("it was heard")
    frame_bytes += saved.bytes.size
    true
  })

  // That's 16 KiB, and the rest of a frame that starts in it.
  expect frame_bytes < (16 << 10) + 4_096
}

pub fn take_turns_until_decoded(edit state: State, id: Str) {
  while state.passes.get(id) is some(pass) and not pass.is_finished() { take_turn(edit state, id) }
}
