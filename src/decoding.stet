// Decodes passes in the background, one window of a capture at a time.
//
// A pass that isn't finished has one job, which is saved with its upload or with its last window.
// So a restart loses none, which it would in server/work_queue. Stations take turns by the window,
// so neither a backlog nor one long capture holds up the others.
import server/http
import server/jobs
import server/saved_state { Tx }
import server/store
import ./capture
import ./clock
import ./credit { Reception }
import ./ledger { FrameId, Ledger }
import ./state { any_number, database, Pass, State, Upload }

// Other writers wait while a window is saved, and this holds about 1,200 frames at most.
const window_bytes = 16 << 10

expect window_bytes >= capture.lookahead_bytes  // so a record never reaches past the next window

const decodes_at_once = 4

// Each job is a pass's id.
data Decodes {}
Decodes is jobs.Queue { name = "decodes" }

pub fn add_worker(edit router: http.Router<Text>) {
  options = jobs.Options {
    give_up: :not_ever,
    max_concurrent: decodes_at_once,
    max_concurrent_per_owner: 1,
  }

  router.background(() => Decodes {}.run(database, :exact, decode_next, save_window, options))
}

// Saves a new pass, along with the work of decoding its capture's bytes.
pub fn add_pass(edit state: State, edit tx: Tx, id: Str, take pass: Pass, bytes: [u8]) {
  require state.stations.has(pass.upload.station)

  for start in 0..bytes.size by window_bytes {
    state.undecoded.insert((id, start), bytes[start..].first_items(window_bytes))
  }

  queue_rest(edit tx, id, pass)
  state.passes.insert(id, pass)
}

inline fn queue_rest(edit tx: Tx, id: Str, pass: Pass) {
  if not pass.is_decoded() { Decodes {}.add(edit tx, "{pass.upload.station}", id) }
}

data Heard { id: FrameId, bytes: List<u8>, reception: Reception }

spec fn Heard.is_from(self, pass: Str, upload: Upload) -> Bool {
  @reception.pass == pass
    and @reception.station == upload.station
    and ledger.is_frame_id(@id, upload.satellite, @bytes)
}

// What was found in the next window of `pass`, which is that row as it was read. It stops at `end`.
type Window { id: Text, pass: Pass, end: Size, heard: List<Heard>, damaged: Int }
  claim every heard in @heard { heard.is_from(@id, @pass.upload) }

fn decode_next(job: jobs.Job<Text>) -> Window {
  id = job.value
  (pass, bytes, following) = store.read_state(database.state(), state => {
    found = state.passes.get(id) else panic("no pass is ever removed")
    start = found.decoded_bytes
    window = state.undecoded.get((id, start)) else panic("a pass with a job has a window left")
    (found, window, state.undecoded.get((id, start + window.size)) else [])
  })

  decoded = capture.decode(bytes + following, bytes.size)
  heard = decoded.records.map(record => heard_in(id, pass.upload, record))
  Window { id, pass, end: pass.decoded_bytes + bytes.size, heard, damaged: decoded.damaged }
}

fn heard_in(pass: Str, upload: Upload, record: capture.Record) -> Heard {
  claim result.reception.at == record.stamp + upload.clock_offset
  claim result.bytes == record.frame
  claim result.is_from(pass, upload)

  at = clock.correct(record.stamp, upload.clock_offset)
  Heard {
    id: ledger.frame_id(upload.satellite, record.frame),
    bytes: record.frame,
    reception: Reception { at, station: upload.station, pass },
  }
}

// Each reception in `after` was in `before`, or is one of those `found`.
spec fn only_adds(after: Ledger, before: Ledger, found: [Heard]) -> Bool {
  every key: (Text, FrameId) {
    after.receptions.row(key) == before.receptions.row(key) or any heard in found {
      key == (heard.reception.pass, heard.id) and after.receptions.row(key) == some(heard.reception)
    }
  }
}

fn save_window(edit state: State, edit tx: Tx, id: Text, window: Window) {
  // Every reception in the window is recorded, and nothing else is.
  claim every heard in window.heard { state.ledger.has_recorded(heard.id, heard.reception) }
  claim only_adds(state.ledger, (old state).ledger, window.heard)

  var pass = state.passes.get(id) else panic("no pass is ever removed")
  if id != window.id or pass != window.pass { panic("only a pass's own job changes it") }

  spec before = state.ledger
  spec was_valid = state.is_valid()
  for done, heard in window.heard {
    invariant if was_valid { state.is_valid() }
    invariant every i in 0..done {
      state.ledger.has_recorded(window.heard[i].id, window.heard[i].reception)
    }

    invariant only_adds(state.ledger, before, window.heard)

    state.ledger.hear(heard.id, heard.bytes, heard.reception)
  }

  state.undecoded.remove((id, pass.decoded_bytes))
  pass.decoded_bytes = window.end
  pass.damaged_records += window.damaged
  for satellite in [Int(pass.upload.satellite), any_number] {
    state.revisions.put(satellite, state.revision(satellite) + 1)
  }

  queue_rest(edit tx, id, pass)
  state.passes.put(id, pass)
}
