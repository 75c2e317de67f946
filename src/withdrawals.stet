// Withdrawing a pass stops its decoding. It then gives up its receptions and their credits, some in
// each of its turns.
import error
import json { Json }
import server/http { Request, Response, SignedIn }
import server/saved_state { Tx }
import server/verbs { Verbs }
import ./access
import ./capture { Record }
import ./clock { Stamp }
import ./ledger { FrameId, Ledger }
import ./passes
import ./state { database, Pass, Reason, State, Upload, Withdrawal }
import ./turns

pub fn add_routes(edit router: http.Router<Text>) {
  router.write("POST /passes/:id/withdraw", withdraw)
}

data WithdrawalRequest is Json { reason: Reason }

fn withdraw(
  caller: SignedIn<Text>,
  request: Request,
  id: Str,
  asked: WithdrawalRequest,
) -> Response {
  database.write(request, caller, (state, tx) => {
    pass = error.found(state.passes.get(id))
    if not (access.is_steward(tx) or state.operates(tx.user_id, pass)) {
      fail access.not_your_pass()
    }

    status: u16 = if withdraw_once(edit state, edit tx, id, asked.reason) { 202 } else { 200 }
    http.json_of(status, passes.pass_view(state, id, error.found(state.passes.get(id))))
  })
}

// Withdraws the pass in the caller's name. Returns false if it had been withdrawn already.
pub fn withdraw_once(edit state: State, edit tx: Tx, id: Str, reason: Reason) -> Bool {
  claim state.passes.row(id) is some(pass) and pass.withdrawal is not none
  claim state.passes.differs_only_at((old state).passes, id)
  claim state.counts_its_passes(old state) and identical(state.stations, (old state).stations)

  if state.is_withdrawn(id) { return false }

  by = access.caller_name(tx)
  withdraw_pass(edit state, edit tx, id, Withdrawal { by, at: tx.now, reason })
  true
}

// Stops a pass's decoding, and saves the work of forgetting what it heard.
pub fn withdraw_pass(edit state: State, edit tx: Tx, id: Str, take withdrawal: Withdrawal) {
  claim (old state).passes.row(id) is some(was)
    and state.passes.row(id) == some(Pass { ..was, withdrawal: old withdrawal })
  claim turns.line_up(id: id) called
  claim state.passes.differs_only_at((old state).passes, id)
  claim if (old state).is_valid() { state.is_valid() }

  var pass = state.passes.get(id) else panic("no pass is ever removed")
  pass.withdrawal = withdrawal
  state.announce(pass.upload.satellite)
  state.passes.put(id, pass)
  turns.line_up(edit state, edit tx, id)
}

// That's about as many receptions as a window can hold.
pub const forgotten_per_turn = 1_000

// Nothing differs but receptions of this pass that have gone, and frames whose credits it held.
spec fn only_forgets(after: Ledger, before: Ledger, pass: Str) -> Bool {
  every key: (Text, FrameId) {
    after.receptions.row(key) == before.receptions.row(key)
      or (key.0 == pass and after.receptions.row(key) is none)
  }
    and every id: FrameId {
      after.frames.row(id) == before.frames.row(id)
        or (before.frames.row(id) is some(frame) and frame.credit.pass == pass)
    }
}

// Moves some of a withdrawn pass's receptions out of the ledger, and into its transcript. One
// that's a correction needs none, since it heard only what its upload did.
pub fn forget_some(edit state: State, id: Str) {
  require state.is_withdrawn(id)
  claim only_forgets(state.ledger, (old state).ledger, id)
  claim if (old state).is_valid() { state.is_valid() }

  Pass { upload, corrects, .. } = state.passes.get(id) else panic("no pass is ever removed")
  frames = next_to_forget(state.ledger, id)
  if corrects is none {
    part = frames.map(frame => record_of(state.ledger, id, frame, upload))
    state.transcripts.insert((id, state.transcripts.count_under(id)), part)
  }

  spec before = state.ledger
  spec was_valid = state.is_valid()
  for frame in frames {
    invariant if was_valid { state.is_valid() }
    invariant only_forgets(state.ledger, before, id)

    heir = state.ledger.forget(id, frame) else continue
    if state.passes.read(heir.pass, pass => pass.upload.satellite) != some(upload.satellite) {
      panic("two satellites' frames never have the same SHA-256")
    }
  }

  state.announce(upload.satellite)
}

fn next_to_forget(all: Ledger, pass: Str) -> List<FrameId> {
  frames = all.receptions.all().under(pass).limit(forgotten_per_turn).keys().map(key => key.1)
  turns.first_window(frames, id => {
    all.frames.read(id, frame => frame.bytes.size) else panic("a reception is saved with its frame")
  })
}

// The record that a pass's reception was decoded from.
fn record_of(all: Ledger, pass: Str, id: FrameId, upload: Upload) -> Record {
  claim all.receptions.row((pass, id)) is some(heard)
    and heard.at == result.stamp + upload.clock_offset
  claim all.frames.row(id)?.bytes == some(result.frame)

  at = all.receptions.get((pass, id))?.at else panic("it was just listed")
  Record {
    stamp: Stamp.of(at - upload.clock_offset) else panic("it's a stamp plus this offset"),
    frame: all.frames.get(id)?.bytes else panic("a reception is saved with its frame"),
  }
}
