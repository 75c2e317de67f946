// An operator corrects a pass's offset, which withdraws it and saves its capture as a new pass.
import error
import json { Json }
import server/http { Request, Response, SignedIn }
import server/saved_state { Tx }
import server/verbs { Verbs }
import ./access
import ./clock { Offset }
import ./new_passes
import ./replaying
import ./state { database, Reason, State, Upload }
import ./withdrawals

pub fn add_routes(edit router: http.Router<Text>) {
  options = http.Options { cpu: new_passes.cpu_to_save }
  router.with(options, group => group.write("POST /passes/:id/correct", correct))
}

data Correction is Json { clock_offset_us: Offset, reason: Reason }

fn correct(caller: SignedIn<Text>, request: Request, id: Str, asked: Correction) -> Response {
  // The new pass gets a copy of the windows that its source has left.
  bytes_to_copy = database.read(request, state => {
    _ = own_upload(state, caller.id, id)
    source = state.passes.get(state.source_of(id)) else panic("no pass is ever removed")
    source.upload.capture.blob.size - source.decoded_bytes
  })

  new_passes.with_memory_for(bytes_to_copy, () => database.write(request, caller, (state, tx) => {
    claim before save(_, _, named, given) { named == id and given == asked }

    (corrected_id, is_new) = save(edit state, edit tx, id, asked)
    new_passes.receipt(corrected_id, is_new)
  }))
}

fn own_upload(state: State, member: Str, id: Str) -> Upload {
  pass = error.found(state.passes.get(id))
  if not state.operates(member, pass) { fail access.not_your_pass() }
  pass.upload
}

// Returns the id of the pass that has the corrected offset, and whether that's a new one.
fn save(edit state: State, edit tx: Tx, id: Str, asked: Correction) -> (Text, Bool) {
  // It's refused unless it's for the pass's operator. A pass that isn't withdrawn then has the old
  // one's recording and the new offset, and the old one is withdrawn unless it's that very pass.
  claim if succeeds {
    (old state).passes.row(id) is some(was)
      and state.stations.row(was.upload.station)?.operator == some(tx.user_id)
      and state.passes.row(result.0) is some(pass)
      and pass.withdrawal is none
      and pass.upload.fingerprint()
        == (Upload { ..was.upload, clock_offset: asked.clock_offset_us }).fingerprint()
      and (result.0 == id or state.passes.row(id)?.withdrawal is not none)
  }

  // A pass that was already withdrawn gains no correction while another of its recording stands.
  claim every other: Text {
    if succeeds
        and (old state).passes.row(id) is some(was)
        and was.withdrawal is not none
        and (old state).passes.row(other) is some(rival)
        and rival.withdrawal is none
        and rival.upload.station == was.upload.station
        and rival.upload.satellite == was.upload.satellite
        and rival.upload.capture.sha256 == was.upload.capture.sha256 {
      identical(state.passes, (old state).passes)
    }
  }

  // These split up the proof that a correction keeps `State.rules`.
  claim if succeeds { state.counts_its_passes(old state) }
  claim if succeeds and (old state).is_valid() { state.is_valid() }

  upload = Upload { ..own_upload(state, tx.user_id, id), clock_offset: asked.clock_offset_us }
  was_withdrawn = state.is_withdrawn(id)
  standing = state.passes.find(it => it.fingerprint, upload.fingerprint()).map(found => found.0)
  if standing != some(id) {
    _ = withdrawals.withdraw_once(edit state, edit tx, id, asked.reason)
  }

  if standing is some(same) { return (same, false) }

  (add_if_admitted(edit state, edit tx, upload, id, was_withdrawn), true)
}

// Returns the new pass's id.
fn add_if_admitted(
  edit state: State,
  edit tx: Tx,
  upload: Upload,
  corrects: Str,
  was_withdrawn: Bool,
) -> Text {
  claim if succeeds {
    state.passes.row(result) is some(pass)
      and pass.upload == upload
      and pass.withdrawal is none
      and (old state).passes.row(result) is none
      and state.passes.differs_only_at((old state).passes, result)
  }

  claim every other: Text {
    if succeeds and was_withdrawn and (old state).passes.row(other) is some(rival) {
      rival.withdrawal is not none or rival.upload.recording() != upload.recording()
    }
  }

  claim if succeeds { state.counts_its_passes(old state) }
  claim identical(state.stations, (old state).stations)

  new_passes.admit(edit state, upload, tx.now, corrects_withdrawn: was_withdrawn)
  id = tx.new_id()
  replaying.add_correction(edit state, edit tx, id, upload, corrects)
  id
}
