// Recorders upload raw captures, and operators download them.
import error
import json { Json }
import server/attachments
import server/http { Request, Response, SignedIn }
import server/rules
import server/verbs { Verbs }
import ./access
import ./clock { Offset }
import ./decoding
import ./ledger { Satellite }
import ./state { database, Upload }

// That's over a quarter of an hour at 115,200 baud.
const max_capture_bytes = 16 << 20

// Captures are never deleted, so this has to last a busy station for years.
pub const station_quota = attachments.Options {
  max_bytes_per_owner: 64 << 30,
  max_files_per_owner: 1_000_000,
}

pub fn add_routes(edit router: http.Router<Text>) {
  from_recorders = http.Options {
    caller_kinds: ["team_key"],
    max_body: max_capture_bytes,
    cpu: 2s,  // to hash and save the largest capture
  }

  router.with(from_recorders, group => group.write("POST /passes", receive))
  router.stream("GET /passes/:id/capture", download)
}

// The offset has no default, since a forgotten one would silently misplace credits.
data Details is http.Query { satellite: Satellite, clock_offset_us: Offset }
data Receipt is Json { id: Text }

fn receive(caller: SignedIn<Text>, details: Details, body: http.Body) -> Response {
  // A pass is saved as it was sent, for the station whose key sent it.
  claim before decoding.add_pass(_, _, _, upload, bytes) {
    any access.station_of(_, asked) returned station {
      asked == caller and station == upload.station
    }
      and upload.satellite == details.satellite
      and upload.clock_offset == details.clock_offset_us
      and bytes == body.bytes
  }

  station = access.station_of(database.members(), caller)
  quota_owner = access.key_team(station)
  folder = database.upload_folder()
  (id, is_new) = attachments.create_many(
    rules.caller(caller),
    quota_owner,
    folder,
    [body.bytes],
    database,
    (state, tx, files) => {
      Details { satellite, clock_offset_us } = details
      upload = Upload { station, satellite, clock_offset: clock_offset_us, capture: files[0] }

      // A recorder that got no reply sends its capture again.
      if state.passes.find(it => it.fingerprint, upload.fingerprint()) is some((earlier, _)) {
        return (earlier, false)
      }

      new_id = tx.new_id()
      decoding.add_pass(edit state, edit tx, new_id, upload, body.bytes)
      (new_id, true)
    },
  )

  http.json_of(if is_new { 202 } else { 200 }, Receipt { id })
}

fn download(_: SignedIn<Text>, edit out: http.Stream, request: Request, id: Str) {
  capture = database.read(request, state => error.found(state.passes.get(id)).upload.capture)
  folder = database.upload_folder()
  attachments.send(request, folder, capture, "application/octet-stream", "{id}.capture", edit out)
}
