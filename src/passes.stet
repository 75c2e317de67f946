// Operators browse the pooled passes.
import error
import json { Json }
import server/http { Request, SignedIn }
import server/verbs { Verbs }
import ./state { database, Pass, State }

pub fn add_routes(edit router: http.Router<Text>) { router.read("GET /passes/:id", show) }

type Status = decoding | decoded

data PassView is Json {
  id: Text,
  station: Int,
  satellite: Int,
  clock_offset_us: Int,
  uploaded_at: Moment,
  capture_bytes: Int,
  status: Status,
  frames: Int,
  damaged_records: Int,
}

fn pass_view(state: State, id: Str, pass: Pass) -> PassView {
  PassView {
    id,
    station: pass.upload.station,
    satellite: pass.upload.satellite,
    clock_offset_us: pass.upload.clock_offset,
    uploaded_at: pass.uploaded_at,
    capture_bytes: pass.upload.capture.blob.size,
    status: if pass.is_decoded() { :decoded } else { :decoding },
    frames: state.ledger.receptions.count_under(id),
    damaged_records: pass.damaged_records,
  }
}

fn show(_: SignedIn<Text>, request: Request, id: Str) -> PassView {
  database.read(request, state => pass_view(state, id, error.found(state.passes.get(id))))
}
