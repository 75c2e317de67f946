// Operators browse the pooled passes, and see who holds the credit for each of their frames.
import codec
import error
import json { Json }
import server/attachments
import server/http { Request, SignedIn }
import server/updates
import server/verbs { Verbs }
import ./clock { Corrected }
import ./credit { Reception, StationNumber }
import ./ledger { FrameId, Satellite }
import ./paging { Paging }
import ./state { Pass, State, Status, Withdrawal, any_number, database }

pub fn add_routes(edit router: http.Router<Text>) {
  router.read("GET /passes", list)
  router.read("GET /passes/:id", show)
  router.read("GET /passes/:id/frames", list_frames)
  router.stream("GET /passes/:id/capture", download)
  router.stream("GET /passes/:id/live", watch)
  router.read("GET /frames/:id/receptions", list_receptions)
}

pub data PassView {
  id: Text,
  station: Int,
  satellite: Int,
  clock_offset_us: Int,
  uploaded_at: Moment,
  capture_bytes: Int,
  status: Status,
  frames: Int,
  damaged_records: Int,
  withdrawal: Withdrawal?,
  corrects: Text?,
}

pub PassView is Json { writes_null = true }

pub fn pass_view(state: State, id: Str, pass: Pass) -> PassView {
  PassView {
    id,
    station: pass.upload.station,
    satellite: pass.upload.satellite,
    clock_offset_us: pass.upload.clock_offset,
    uploaded_at: pass.uploaded_at,
    capture_bytes: pass.upload.capture.blob.size,
    status: state.status_of(id, pass),
    frames: state.ledger.receptions.count_under(id),
    damaged_records: pass.damaged_records,
    withdrawal: pass.withdrawal,
    corrects: pass.corrects,
  }
}

fn show(_: SignedIn<Text>, request: Request, id: Str) -> PassView {
  database.read(request, state => pass_view(state, id, error.found(state.passes.get(id))))
}

data Filter is http.Query { satellite: Satellite?, station: StationNumber? }

fn or_any(number: Int?) -> Int { number else any_number }

data PassList { passes: List<PassView>, next: Text? }
PassList is Json { writes_null = true }

// The latest upload comes first.
fn list(_: SignedIn<Text>, request: Request, filter: Filter, wanted: Paging) -> PassList {
  database.read(request, state => {
    key = (or_any(filter.satellite), or_any(filter.station))
    rows = state.passes.all_with_key(it => it.filter, key).reversed()
    page = rows.page(wanted.from, wanted.limit, (id, pass) => pass_view(state, id, pass))
    PassList { passes: page.items, next: page.next }
  })
}

data ReceptionView is Json { station: Int, station_name: Text, pass: Text, heard_at_us: Int }

fn reception_view(state: State, heard: Reception) -> ReceptionView {
  Reception { at, station, pass } = heard
  ReceptionView { station, station_name: state.station_name(station), pass, heard_at_us: at }
}

// `heard_at_us` is this pass's corrected time, and `credit` may be another pass's.
data FrameView is Json { id: Text, hex: Text, heard_at_us: Int, credit: ReceptionView }

fn frame_view(state: State, id: FrameId, heard: Reception) -> FrameView {
  frame = state.ledger.frames.get(id) else panic("a reception is saved with its frame")
  FrameView {
    id: codec.hex(id),
    hex: codec.hex(frame.bytes),
    heard_at_us: heard.at,
    credit: reception_view(state, frame.credit),
  }
}

data FrameList { frames: List<FrameView>, next: Text? }
FrameList is Json { writes_null = true }

// Frames come in the order that this pass first heard them.
fn list_frames(_: SignedIn<Text>, request: Request, id: Str, wanted: Paging) -> FrameList {
  database.read(request, state => {
    if not state.passes.has(id) { fail error.not_found() }
    rows = state.ledger.receptions.all_by(it => it.in_pass).under(id)
    page =
      rows.page(wanted.from, wanted.limit, ((_, frame), heard) => frame_view(state, frame, heard))
    FrameList { frames: page.items, next: page.next }
  })
}

data ReceptionList { receptions: List<ReceptionView>, next: Text? }
ReceptionList is Json { writes_null = true }

// The earliest comes first, then the lower station, and then the earlier upload.
fn list_receptions(_: SignedIn<Text>, request: Request, id: Str, wanted: Paging) -> ReceptionList {
  frame = error.found(parse_frame_id(id))
  database.read(request, state => {
    last = parse_cursor(id, wanted.from)
    heard = error.found(state.ledger.receptions_of(frame, last, wanted.limit + 1))
    ReceptionList {
      receptions: heard.first_items(wanted.limit).map(it => reception_view(state, it)),
      next: if heard.size > wanted.limit { cursor(id, heard[wanted.limit - 1]) } else { none },
    }
  })
}

fn cursor(frame: Str, last: Reception) -> Text { "{frame}.{last.at}.{last.station}.{last.pass}" }

// As in the store's own pages, anything that isn't this list's cursor gets its first page.
fn parse_cursor(frame: Str, from: Str) -> Reception? {
  [at, station, pass] = (try from.strip_prefix("{frame}.")).split('.').list() else return none
  Reception {
    at: try Corrected.of(try at.to_int()),
    station: try StationNumber.of(try station.to_int()),
    pass,
  }
}

fn parse_frame_id(hex: Str) -> FrameId? {
  bytes = try codec.from_hex(hex)
  var id: FrameId = [0; 32]
  if bytes.size != id.size { return none }
  for at, byte in bytes { id[at] = byte }
  id
}

fn download(_: SignedIn<Text>, edit out: http.Stream, request: Request, id: Str) {
  capture = database.read(request, state => error.found(state.passes.get(id)).upload.capture)
  folder = database.upload_folder()
  attachments.send(request, folder, capture, "application/octet-stream", "{id}.capture", edit out)
}

// Tells a page to read the pass again. Any pass of the same satellite may take one of its credits.
fn watch(caller: SignedIn<Text>, edit out: http.Stream, request: Request, id: Str) {
  satellite = database.read(request, state => error.found(state.passes.get(id)).upload.satellite)
  updates.notify_on_change(request, caller.id, edit out, () => database.state().revision(satellite))
}
