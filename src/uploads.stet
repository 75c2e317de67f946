// Recorders upload raw captures, and operators download them.
import error
import json { Json }
import server/attachments
import server/http { Request, SignedIn }
import server/rules
import server/verbs { Verbs }
import ./access
import ./clock { Offset }
import ./decoding
import ./ledger { Satellite }
import ./state { database, Pass, Upload }

// That's over a quarter of an hour at 115,200 baud.
const max_capture_bytes = 16 << 20

// Captures are never deleted, so this has to last a busy station for years.
pub const station_quota = attachments.Options {
  max_bytes_per_owner: 64 << 30,
  max_files_per_owner: 1_000_000,
}

pub fn add_routes(edit router: http.Router<Text>) {
  from_recorders = http.Options {
    caller_kinds: ["team_key"],
    stream_body: true,
    max_body: max_capture_bytes,
    time_limit: 12h,  // for the largest capture on a slow link
  }

  router.with(from_recorders, group => group.write_stream("POST /passes", receive))
  router.stream("GET /passes/:id/capture", download)
}

// The offset has no default, since a forgotten one would silently misplace credits.
data Details is http.Query { satellite: Satellite, clock_offset_us: Offset }
data Receipt is Json { id: Text }

fn receive(caller: SignedIn<Text>, edit out: http.Stream, request: Request, details: Details) {
  station = access.station_of(database.members(), caller)
  attachments.receive(
    request,
    rules.caller(caller),
    database.upload_folder(),
    max_capture_bytes,
    edit out,
    database,
    (_, _) => access.key_team(station),  // whose quota it counts against
    (state, tx, capture) => {
      Details { satellite, clock_offset_us } = details
      upload = Upload { station, satellite, clock_offset: clock_offset_us, capture }

      // A recorder that got no reply sends its capture again.
      if state.passes.find(it => it.fingerprint, upload.fingerprint()) is some((id, _)) {
        return http.json_of(200, Receipt { id })
      }

      (id, pass) = (tx.new_id(), Pass { upload, uploaded_at: tx.now })
      decoding.queue_rest(edit tx, id, pass)
      state.passes.insert(id, pass)
      http.json_of(202, Receipt { id })
    },
  )
}

fn download(_: SignedIn<Text>, edit out: http.Stream, request: Request, id: Str) {
  capture = database.read(request, state => error.found(state.passes.get(id)).upload.capture)
  folder = database.upload_folder()
  attachments.send(request, folder, capture, "application/octet-stream", "{id}.capture", edit out)
}
