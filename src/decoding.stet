// Decodes passes in the background, one window of a capture at a time, and undoes that for a pass
// that's withdrawn.
//
// A pass that has work left waits in `State.turns`. An operator with any such pass has one job, for
// their next turn, and operators' jobs take turns. All of that is saved with the upload, withdrawal
// or turn that left the work, so a restart loses none, which it would in server/work_queue.
part replaying

import server/http
import server/jobs
import server/saved_state { Tx }
import server/store
import ./capture
import ./clock { Stamp }
import ./credit { Reception }
import ./ledger { FrameId, Ledger }
import ./state { database, Pass, Replay, State, Upload, window_bytes, Withdrawal }
import ./turns { Line, Work }

expect window_bytes >= capture.lookahead_bytes  // so a record never reaches past the next window

const turns_at_once = 4

// That's about as many as a window can hold.
const forgotten_per_turn = 1_000

// Returns the items whose frames start in the first `window_bytes` of them all, so that a turn
// which withdraws or replays those takes about as long as one that decodes a window.
fn first_window<T>(items: [T], frame_size: fn(T) -> Size) -> [T] {
  claim result.size <= items.size and (items.is_empty() or not result.is_empty())

  var bytes = 0
  for at, item in items {
    if bytes >= window_bytes { return items[..at] }
    bytes += frame_size(item)
  }

  items
}

// Each job is the id of the pass whose turn it is.
data NextTurns {}
NextTurns is jobs.Queue { name = "turns" }

pub fn add_worker(edit router: http.Router<Text>) {
  options = jobs.Options { give_up: :not_ever, max_concurrent: turns_at_once }
  router.background(() => NextTurns {}.run(database, :exact, begin_turn, save_turn, options))
}

// Saves a new pass, along with the work of decoding its capture's bytes.
pub fn add_pass(edit state: State, edit tx: Tx, id: Str, take upload: Upload, bytes: [u8]) {
  require state.stations.has(upload.station), bytes.size == upload.capture.blob.size
  claim state.passes.row(id) == some(Pass { upload: old upload, uploaded_at: (old tx).now })
  claim state.has_one_more_pass(old state, old upload, (old tx).now)
  claim holds_windows(state, id, bytes, 0, bytes.size)
  claim if (old state).is_valid() { state.is_valid() }
  claim (line_up(id: id) called) == (bytes.size > 0)

  spec before = state.undecoded
  for index in 0..bytes.size.ceil_div(window_bytes) {
    invariant holds_windows(state, id, bytes, 0, index * window_bytes)
    invariant every key: (Text, Int) {
      if not (key.0 == id and 0 <= key.1 < index * window_bytes and key.1 % window_bytes == 0) {
        state.undecoded.row(key) == before.row(key)
      }
    }

    start = index * window_bytes
    state.undecoded.insert((id, start), bytes[start..].first_items(window_bytes))
  }

  state.passes.insert(id, Pass { upload, uploaded_at: tx.now })
  if bytes.size > 0 { line_up(edit state, edit tx, id) }
}

// The pass's windows that start in `first..end` are saved, and are those parts of `bytes`.
spec fn holds_windows(state: State, id: Text, bytes: [u8], first: Size, end: Int) -> Bool {
  every start in first..min(end, bytes.size) {
    if start % window_bytes == 0 {
      state.undecoded.row((id, start)) is some(window)
        and window == bytes[start..min(start + window_bytes, bytes.size)]
    }
  }
}

// Has a pass wait for its turn, which is now if its operator had no other work.
pub inline fn line_up(edit state: State, edit tx: Tx, id: Str) {
  claim state.turns.places.row(id) is not none
  claim state.turns.places.differs_only_at((old state).turns.places, id)
  claim (jobs.Queue.add called) == every other: Text { not waits_beside(old state, other, id) }

  line = line_of(state, id)
  has_job = state.turns.is_busy(line.operator)
  state.turns.join(id, line)
  if not has_job { add_job(edit state, edit tx, line.operator) }
}

// `other` is waiting for a turn of the operator whose pass `id` is.
spec fn waits_beside(state: State, other: Text, id: Str) -> Bool {
  state.passes.row(id) is some(pass)
    and state.stations.row(pass.upload.station) is some(station)
    and state.turns.is_waiting(other, station.operator)
}

fn line_of(state: State, id: Str) -> Line {
  station = state.passes.read(id, pass => pass.upload.station) else panic("no pass is ever removed")
  work: Work = if state.is_withdrawn(id) { :withdrawing } else { :decoding }
  Line { operator: state.operator_of(station), work, station }
}

inline fn add_job(edit state: State, edit tx: Tx, operator: Str) {
  if state.turns.give_next(operator) is some(id) { NextTurns {}.add(edit tx, operator, id) }
}

data Heard { id: FrameId, bytes: List<u8>, reception: Reception }

spec fn Heard.is_from(self, pass: Str, upload: Upload) -> Bool {
  @reception.pass == pass
    and @reception.station == upload.station
    and ledger.is_frame_id(@id, upload.satellite, @bytes)
}

// What was found in the next window of `pass`, which is that row as it was read.
pub type Window { id: Text, pass: Pass, heard: List<Heard>, damaged: Size }
  claim every heard in @heard { heard.is_from(@id, @pass.upload) }

// What a turn does to its pass. A window is decoded before its change begins, so that other writers
// don't wait for that.
pub type Turn = decode(Window) | replay | withdraw | missed

// A pass whose turn has failed misses it, and tries again at its next. Retrying the job instead
// would hold up all of its operator's other passes.
fn begin_turn(job: jobs.Job<Text>) -> Turn {
  if job.earlier_tries > 0 { return :missed }

  store.read_state(database.state(), state => next_turn(state, job.value))
}

pub fn next_turn(state: State, id: Str) -> Turn {
  if state.is_withdrawn(id) { return :withdraw }
  if state.passes.read(id, pass => pass.is_replaying()) == some(true) { return :replay }

  next = next_window(state, id) else panic("a pass that's in line has work left")
  :decode(decode_window(id, next))
}

fn save_turn(edit state: State, edit tx: Tx, id: Text, turn: Turn) {
  advance(edit state, id, turn)
  end_turn(edit state, edit tx, id)
}

pub fn advance(edit state: State, id: Text, turn: Turn) {
  // These split up the proof that every turn keeps `State.rules`.
  claim if (old state).is_valid() { state.is_valid() }
  claim state.counts_its_passes(old state) and identical(state.stations, (old state).stations)

  match turn {
    :missed => {}
    :withdraw => forget_some(edit state, id)

    // The pass was withdrawn after its turn began.
    _ if state.is_withdrawn(id) => forget_some(edit state, id)
    :replay => replay_part(edit state, id)
    :decode(window) => save_window(edit state, id, window)
  }
}

inline fn end_turn(edit state: State, edit tx: Tx, id: Str) {
  // The pass waits for another turn just if it has work left, and no other loses its place.
  claim state.passes.row(id) is some(pass)
    and (state.turns.places.row(id) is not none)
      == if pass.withdrawal is none {
        not pass.is_finished()
      } else {
        state.ledger.receptions.count_in(:under(id)) > 0
      }

  claim state.turns.places.differs_only_at((old state).turns.places, id)
  claim (jobs.Queue.add called) == any other: Text { waits_beside(state, other, id) }

  line = line_of(state, id)
  status = state.status_of(id, state.passes.get(id) else panic("no pass is ever removed"))
  if status.has_work_left { state.turns.join(id, line) } else { state.turns.leave(id) }
  add_job(edit state, edit tx, line.operator)
}

// A pass's next window, and the one after it, where its last record may end.
data Undecoded { pass: Pass, bytes: List<u8>, following: List<u8> }

fn next_window(state: State, id: Str) -> Undecoded? {
  claim if state.is_valid() {
    (result is not none) == (state.passes.row(id) is some(pass) and pass.wants_window())
  }

  claim if result is some(next) { state.passes.row(id) == some(next.pass) }
  claim every sent: [u8] {
    if state.is_valid()
        and result is some(next)
        and sent.size == next.pass.upload.capture.blob.size
        and holds_windows(state, id, sent, next.pass.decoded_bytes, sent.size) {
      next.is_cut_from(sent)
    }
  }

  pass = try state.passes.get(id)
  if not pass.wants_window() { return none }

  bytes = try state.undecoded.get((id, pass.decoded_bytes))
  following = state.undecoded.get((id, pass.decoded_bytes + bytes.size)) else []
  Undecoded { pass, bytes, following }
}

// These are the windows that `add_pass` cuts from the capture `sent`, where the pass has got to.
spec fn Undecoded.is_cut_from(self, sent: [u8]) -> Bool {
  start = @pass.decoded_bytes
  start < sent.size
    and @bytes == sent[start..min(start + window_bytes, sent.size)]
    and @following == sent[start + @bytes.size..min(start + 2 * window_bytes, sent.size)]
}

// The record starts in this window of the whole capture, wherever it ends.
spec fn Undecoded.has_record(self, sent: [u8], record: capture.Record) -> Bool {
  any at in @pass.decoded_bytes..@pass.decoded_bytes + @bytes.size {
    capture.has_record_at(sent, at, record)
  }
}

spec fn Heard.is_of(self, record: capture.Record, upload: Upload) -> Bool {
  @bytes == record.frame and @reception.at == record.stamp + upload.clock_offset
}

fn decode_window(id: Str, next: Undecoded) -> Window {
  claim result.id == id and result.pass == next.pass

  // Each of the window's records is heard, at its corrected time, and nothing else is.
  claim every sent: [u8] {
    every record: capture.Record {
      if next.is_cut_from(sent) and next.has_record(sent, record) {
        any heard in result.heard { heard.is_of(record, next.pass.upload) }
      }
    }
  }

  claim every sent: [u8] {
    every heard in result.heard {
      if next.is_cut_from(sent) {
        any record: capture.Record {
          next.has_record(sent, record) and heard.is_of(record, next.pass.upload)
        }
      }
    }
  }

  decoded = capture.decode(next.bytes + next.following, next.bytes.size)
  heard = decoded.records.map(record => heard_in(id, next.pass.upload, record))
  Window { id, pass: next.pass, heard, damaged: decoded.damaged }
}

fn heard_in(pass: Str, upload: Upload, record: capture.Record) -> Heard {
  claim result.reception.at == record.stamp + upload.clock_offset
  claim result.bytes == record.frame
  claim result.is_from(pass, upload)

  at = clock.correct(record.stamp, upload.clock_offset)
  Heard {
    id: ledger.frame_id(upload.satellite, record.frame),
    bytes: record.frame,
    reception: Reception { at, station: upload.station, pass },
  }
}

// Each reception in `after` was in `before`, or is one of those `found`.
spec fn only_adds(after: Ledger, before: Ledger, found: [Heard]) -> Bool {
  every key: (Text, FrameId) {
    after.receptions.row(key) == before.receptions.row(key) or any heard in found {
      key == (heard.reception.pass, heard.id) and after.receptions.row(key) == some(heard.reception)
    }
  }
}

fn hear_all(edit state: State, found: [Heard]) {
  claim every heard in found { state.ledger.has_recorded(heard.id, heard.reception) }
  claim only_adds(state.ledger, (old state).ledger, found)
  claim if (old state).is_valid() and are_from_saved_passes(old state, found) { state.is_valid() }

  spec before = state.ledger
  spec stays_valid = state.is_valid() and are_from_saved_passes(state, found)
  for heard in found {
    invariant if stays_valid { state.is_valid() }
    invariant only_adds(state.ledger, before, found)

    state.ledger.hear(heard.id, heard.bytes, heard.reception)
  }
}

spec fn are_from_saved_passes(state: State, found: [Heard]) -> Bool {
  every heard in found {
    state.passes.row(heard.reception.pass) is some(pass)
      and heard.is_from(heard.reception.pass, pass.upload)
  }
}

fn save_window(edit state: State, id: Text, window: Window) {
  // Every reception in the window is recorded, and nothing else is.
  claim every heard in window.heard { state.ledger.has_recorded(heard.id, heard.reception) }
  claim only_adds(state.ledger, (old state).ledger, window.heard)
  claim if (old state).is_valid() { state.is_valid() }
  claim state.counts_its_passes(old state) and identical(state.stations, (old state).stations)

  // The pass moves on by just this window.
  claim state.passes.row(id) is some(saved)
    and (old state).undecoded.row((id, window.pass.decoded_bytes)) is some(bytes)
    and saved.decoded_bytes == window.pass.decoded_bytes + bytes.size
    and saved.damaged_records == window.pass.damaged_records + window.damaged

  var pass = state.passes.get(id) else panic("no pass is ever removed")
  if id != window.id or pass != window.pass { panic("a pass moves on only in its own turn") }

  hear_all(edit state, window.heard)
  key = (id, pass.decoded_bytes)
  pass.decoded_bytes += state.undecoded.read(key, bytes => bytes.size)
    else panic("it was just decoded")
  state.undecoded.remove(key)
  pass.damaged_records += window.damaged
  state.announce(pass.upload.satellite)
  state.passes.put(id, pass)
}

// Stops a pass's decoding, and saves the work of forgetting what it heard.
pub fn withdraw_pass(edit state: State, edit tx: Tx, id: Str, take withdrawal: Withdrawal) {
  claim (old state).passes.row(id) is some(was)
    and state.passes.row(id) == some(Pass { ..was, withdrawal: old withdrawal })
  claim line_up(id: id) called
  claim state.passes.differs_only_at((old state).passes, id)
  claim if (old state).is_valid() { state.is_valid() }

  var pass = state.passes.get(id) else panic("no pass is ever removed")
  pass.withdrawal = withdrawal
  state.announce(pass.upload.satellite)
  state.passes.put(id, pass)
  line_up(edit state, edit tx, id)
}

// Nothing differs but receptions of this pass that have gone, and frames whose credits it held.
spec fn only_forgets(after: Ledger, before: Ledger, pass: Str) -> Bool {
  every key: (Text, FrameId) {
    after.receptions.row(key) == before.receptions.row(key)
      or (key.0 == pass and after.receptions.row(key) is none)
  }
    and every id: FrameId {
      after.frames.row(id) == before.frames.row(id)
        or (before.frames.row(id) is some(frame) and frame.credit.pass == pass)
    }
}

// Moves some of a withdrawn pass's receptions out of the ledger, and into its transcript. One
// that's a correction needs none, since it heard only what its upload did.
fn forget_some(edit state: State, id: Str) {
  require state.is_withdrawn(id)
  claim only_forgets(state.ledger, (old state).ledger, id)
  claim if (old state).is_valid() { state.is_valid() }

  Pass { upload, corrects, .. } = state.passes.get(id) else panic("no pass is ever removed")
  frames = next_to_forget(state.ledger, id)
  if corrects is none {
    part = frames.map(frame => record_of(state.ledger, id, frame, upload))
    state.transcripts.insert((id, state.transcripts.count_under(id)), part)
  }

  spec before = state.ledger
  spec was_valid = state.is_valid()
  for frame in frames {
    invariant if was_valid { state.is_valid() }
    invariant only_forgets(state.ledger, before, id)

    heir = state.ledger.forget(id, frame) else continue
    if state.passes.read(heir.pass, pass => pass.upload.satellite) != some(upload.satellite) {
      panic("two satellites' frames never have the same SHA-256")
    }
  }

  state.announce(upload.satellite)
}

fn next_to_forget(all: Ledger, pass: Str) -> List<FrameId> {
  frames = all.receptions.all().under(pass).limit(forgotten_per_turn).keys().map(key => key.1)
  first_window(frames, id => {
    all.frames.read(id, frame => frame.bytes.size) else panic("a reception is saved with its frame")
  })
}

// The record that a pass's reception was decoded from.
fn record_of(all: Ledger, pass: Str, id: FrameId, upload: Upload) -> capture.Record {
  claim all.receptions.row((pass, id)) is some(heard)
    and heard.at == result.stamp + upload.clock_offset
  claim all.frames.row(id)?.bytes == some(result.frame)

  at = all.receptions.get((pass, id))?.at else panic("it was just listed")
  capture.Record {
    stamp: Stamp.of(at - upload.clock_offset) else panic("it's a stamp plus this offset"),
    frame: all.frames.get(id)?.bytes else panic("a reception is saved with its frame"),
  }
}
