// Recorders upload raw captures, which wait on disk until they've arrived whole.
import error
import file_changes
import sha256
import server/attachments
import server/http { Request, Response, SignedIn }
import server/rules
import server/verbs { Verbs }
import ./access
import ./clock { Offset }
import ./decoding
import ./ledger { Satellite }
import ./new_passes { cpu_to_save, max_capture_bytes }
import ./state { database, State, Upload }
import ./unfinished { Unfinished }
import ./wrapping

// More of an upload than this waits on disk for the rest to arrive.
const max_held_bytes = 16 << 10

pub fn add_routes(edit router: http.Router<Text>) {
  from_recorders = http.Options {
    caller_kinds: ["team_key"],
    max_body: max_capture_bytes,
    stream_body: true,
    cpu: cpu_to_save,
  }

  router.with(from_recorders, group => group.write_stream("POST /passes", receive))
}

// The offset has no default, since a forgotten one would silently misplace credits.
data Details is http.Query { satellite: Satellite, clock_offset_us: Offset }

fn receive(caller: SignedIn<Text>, edit out: http.Stream, request: Request, details: Details) {
  claim before save(by, given, _) { by == caller and given == details }

  // The prover can't see through the spool's file, so this rests on the check in `read_back`.
  claim before save(_, _, sent) {
    last http.Stream.next_chunk returned none
      and sent.size == body_so_far().size
      and sha256.sha256_of(sent) == sha256.sha256_of(body_so_far())
  }

  // No body is read until there's room for it among its operator's unfinished uploads.
  claim before http.Stream.next_chunk(_, _) { Unfinished.add returned some(_) }

  wrapping.check_headers(request)
  operator = database.state().operator_of(access.station_of(database.members(), caller))
  reply = unfinished.counting(operator, most_bytes_in(request), () => {
    file_changes.spool_with(database.upload_folder().path, max_held_bytes, spool => {
      digest = spool_body(edit out, request, edit spool)
      new_passes.with_memory_for(spool.size, () => {
        sent = read_back(edit spool, digest)
        wrapping.check_body(sent)
        save(caller, details, sent)
      })
    })
  })

  out.send(reply)
}

fn most_bytes_in(request: Request) -> Size {
  length = request.header("content-length") else return max_capture_bytes
  Size.of(length.to_int() else panic("the library refuses a malformed length"))
    else panic("the library refuses a length past `max_body`")
}

// The chunks of the request's body that have arrived, in order.
spec fn body_so_far() -> [u8] {
  http.Stream.next_chunk.calls.flat_map(call => {
    if call.result is some(some(chunk)) { chunk } else { [] }
  })
}

data Digest { size: Size, sha256: [u8; 32] }

spec fn Digest.is_of(self, bytes: [u8]) -> Bool {
  @size == bytes.size and @sha256 == sha256.sha256_of(bytes)
}

// Adds the whole body to the spool, and returns its digest as it arrived.
fn spool_body(edit out: http.Stream, request: Request, edit spool: file_changes.Spool) -> Digest {
  claim if succeeds {
    last http.Stream.next_chunk returned none and result.is_of(body_so_far())
  }

  var size: Size = 0, hash = sha256.Sha256.new()
  while out.next_chunk(request) is some(chunk) {
    invariant size == body_so_far().size and hash.has_input(body_so_far())

    spool.add(chunk)
    size += chunk.size
    hash.add(chunk)
  }

  Digest { size, sha256: hash.digest() }
}

fn read_back(edit spool: file_changes.Spool, arrived: Digest) -> List<u8> {
  claim if succeeds { arrived.is_of(result) }

  var bytes = List<u8>(), at: Size = 0
  bytes.reserve(spool.size)
  while spool.next(edit at) is some(chunk) { bytes.extend(chunk) }
  if arrived != (Digest { size: bytes.size, sha256: sha256.sha256(bytes) }) {
    fail error.unavailable("an upload changed as it waited on disk")
  }

  bytes
}

fn save(caller: SignedIn<Text>, details: Details, sent: [u8]) -> Response {
  // A pass is saved as it was sent, for the station whose key sent it.
  claim before decoding.add_pass(_, _, _, upload, bytes) {
    any access.station_of(_, asked) returned station {
      asked == caller and station == upload.station
    }
      and upload.satellite == details.satellite
      and upload.clock_offset == details.clock_offset_us
      and bytes == sent
  }

  // Its attachment, which is what operators download, is made from those bytes too.
  claim before attachments.create_many<State, (Text, Bool)>(_, _, _, contents, _, _) {
    contents.size == 1 and contents[0] == sent
  }

  station = access.station_of(database.members(), caller)
  quota_owner = access.key_team(station)
  folder = database.upload_folder()
  (id, is_new) = attachments.create_many(
    rules.caller(caller),
    quota_owner,
    folder,
    [sent],
    database,
    (state, tx, files) => {
      claim before decoding.add_pass(_, _, _, upload, _) { files.first() == some(upload.capture) }

      Details { satellite, clock_offset_us } = details
      upload = Upload { station, satellite, clock_offset: clock_offset_us, capture: files[0] }

      // A recorder that got no reply sends its capture again.
      if latest_match(state, upload) is some(earlier) { return (earlier, false) }

      new_passes.admit(edit state, upload, tx.now)
      new_id = tx.new_id()
      decoding.add_pass(edit state, edit tx, new_id, upload, sent)
      (new_id, true)
    },
  )

  new_passes.receipt(id, is_new)
}

// A pass is only added while all that match it are withdrawn, so one that isn't is the latest.
fn latest_match(state: State, upload: Upload) -> Text? {
  key = upload.fingerprint()
  if state.passes.find(it => it.fingerprint, key) is some((id, _)) { return id }
  state.passes.all_with_key(it => it.withdrawn, key).reversed().limit(1).keys().first()
}
