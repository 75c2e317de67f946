// An operator corrects a pass's offset, which withdraws it and saves its capture as a new pass.
import error
import json { Json }
import server/attachments
import server/blobs
import server/http { Request, Response, SignedIn }
import server/rules
import server/saved_state { Tx }
import server/verbs { Verbs }
import ./access
import ./clock { Offset }
import ./credit { StationNumber }
import ./decoding
import ./state { database, Reason, State, Upload }
import ./uploads { Receipt }
import ./withdrawals

pub fn add_routes(edit router: http.Router<Text>) {
  options = http.Options { cpu: uploads.cpu_to_save }
  router.with(options, group => group.write("POST /passes/:id/correct", correct))
}

data Correction is Json { clock_offset_us: Offset, reason: Reason }

fn correct(caller: SignedIn<Text>, request: Request, id: Str, asked: Correction) -> Response {
  claim before store_again(by, named, given, _, _) {
    by == caller and named == id and given == asked
  }

  original = database.read(request, state => own_upload(state, caller.id, id))
  uploads.in_turn(original.capture.blob.size, () => {
    store_again(caller, id, asked, original.station, read_capture(original.capture))
  })
}

// A new pass gets its own copy of the capture, which is how it counts toward its station's quota.
fn store_again(
  caller: SignedIn<Text>,
  id: Str,
  asked: Correction,
  station: StationNumber,
  bytes: [u8],
) -> Response {
  // The bytes that are decoded are those that the copy is made from.
  claim before save(_, _, named, given, _, decoded) {
    named == id and given == asked and decoded == bytes
  }

  claim before attachments.create_many<State, (Text, Bool)>(_, _, _, contents, _, _) {
    contents.size == 1 and contents[0] == bytes
  }

  (corrected_id, is_new) = attachments.create_many(
    rules.caller(caller),
    access.key_team(station),
    database.upload_folder(),
    [bytes],
    database,
    (state, tx, files) => save(edit state, edit tx, id, asked, files[0], bytes),
  )

  http.json_of(if is_new { 202 } else { 200 }, Receipt { id: corrected_id })
}

fn own_upload(state: State, member: Str, id: Str) -> Upload {
  pass = error.found(state.passes.get(id))
  if not state.operates(member, pass) { fail access.not_your_pass() }
  pass.upload
}

fn read_capture(capture: attachments.File) -> List<u8> {
  var bytes = List<u8>()
  bytes.reserve(capture.blob.size)
  blobs.read(
    database.upload_folder(),
    capture.blob,
    0,
    capture.blob.size,
    chunk => bytes.extend(chunk),
  )
  bytes
}

// Returns the id of the pass that has the corrected offset, and whether that's a new one.
fn save(
  edit state: State,
  edit tx: Tx,
  id: Str,
  asked: Correction,
  capture: attachments.File,
  bytes: [u8],
) -> (Text, Bool) {
  // It's refused unless it's for the pass's operator. A pass that isn't withdrawn then has the old
  // one's recording and the new offset, and the old one is withdrawn unless it's that very pass.
  claim if succeeds {
    (old state).passes.row(id) is some(was)
      and state.stations.row(was.upload.station)?.operator == some(tx.user_id)
      and state.passes.row(result.0) is some(pass)
      and pass.withdrawal is none
      and pass.upload.fingerprint()
        == (Upload { ..was.upload, clock_offset: asked.clock_offset_us }).fingerprint()
      and (result.0 == id or state.passes.row(id)?.withdrawal is not none)
  }

  claim before decoding.add_pass(_, _, _, upload, decoded, corrects) {
    upload.capture == capture and decoded == bytes and corrects == some(id)
  }

  claim if succeeds { state.counts_its_passes(old state) }

  original = own_upload(state, tx.user_id, id)
  upload = Upload { ..original, clock_offset: asked.clock_offset_us, capture }
  if not upload.has_recording_of(original) { fail error.unavailable("a capture changed on disk") }

  standing = state.passes.find(it => it.fingerprint, upload.fingerprint()).map(found => found.0)
  if standing != some(id) {
    _ = withdrawals.withdraw_once(edit state, edit tx, id, asked.reason)
  }

  if standing is some(same) { return (same, false) }

  prove state.passes.row(id) is some(pass) and pass.withdrawal is not none
  (uploads.add_within_allowance(edit state, edit tx, upload, bytes, corrects: id), true)
}
