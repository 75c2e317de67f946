// Decodes a pass one window of its capture at a time.
import server/saved_state { Tx }
import ./capture
import ./clock
import ./credit { Reception }
import ./ledger { FrameId, Ledger }
import ./state { Pass, State, Upload, window_bytes }
import ./turns

expect window_bytes >= capture.lookahead_bytes  // so a record never reaches past the next window

// Saves a new pass, along with the work of decoding its capture's bytes.
pub fn add_pass(edit state: State, edit tx: Tx, id: Str, take upload: Upload, bytes: [u8]) {
  require state.stations.has(upload.station), bytes.size == upload.capture.blob.size
  claim state.passes.row(id) == some(Pass { upload: old upload, uploaded_at: (old tx).now })
  claim state.has_one_more_pass(old state, old upload, (old tx).now)
  claim holds_windows(state, id, bytes, 0, bytes.size)
  claim if (old state).is_valid() { state.is_valid() }
  claim (turns.line_up(id: id) called) == (bytes.size > 0)

  spec before = state.undecoded
  for index in 0..bytes.size.ceil_div(window_bytes) {
    invariant holds_windows(state, id, bytes, 0, index * window_bytes)
    invariant every key: (Text, Int) {
      if not (key.0 == id and 0 <= key.1 < index * window_bytes and key.1 % window_bytes == 0) {
        state.undecoded.row(key) == before.row(key)
      }
    }

    start = index * window_bytes
    state.undecoded.insert((id, start), bytes[start..].first_items(window_bytes))
  }

  state.passes.insert(id, Pass { upload, uploaded_at: tx.now })
  if bytes.size > 0 { turns.line_up(edit state, edit tx, id) }
}

// The pass's windows that start in `first..end` are saved, and are those parts of `bytes`.
spec fn holds_windows(state: State, id: Text, bytes: [u8], first: Size, end: Int) -> Bool {
  every start in first..min(end, bytes.size) {
    if start % window_bytes == 0 {
      state.undecoded.row((id, start)) is some(window)
        and window == bytes[start..min(start + window_bytes, bytes.size)]
    }
  }
}

pub data Heard { id: FrameId, bytes: List<u8>, reception: Reception }

spec fn Heard.is_from(self, pass: Str, upload: Upload) -> Bool {
  @reception.pass == pass
    and @reception.station == upload.station
    and ledger.is_frame_id(@id, upload.satellite, @bytes)
}

// What was found in the next window of `pass`, which is that row as it was read.
pub type Window { id: Text, pass: Pass, pub readonly heard: List<Heard>, damaged: Size }
  claim every heard in @heard { heard.is_from(@id, @pass.upload) }

// A pass's next window, and the one after it, where its last record may end.
pub data Undecoded { pass: Pass, bytes: List<u8>, following: List<u8> }

pub fn next_window(state: State, id: Str) -> Undecoded? {
  claim if state.is_valid() {
    (result is not none) == (state.passes.row(id) is some(pass) and pass.wants_window())
  }

  claim if result is some(next) { state.passes.row(id) == some(next.pass) }
  claim every sent: [u8] {
    if state.is_valid()
        and result is some(next)
        and sent.size == next.pass.upload.capture.blob.size
        and holds_windows(state, id, sent, next.pass.decoded_bytes, sent.size) {
      next.is_cut_from(sent)
    }
  }

  pass = try state.passes.get(id)
  if not pass.wants_window() { return none }

  bytes = try state.undecoded.get((id, pass.decoded_bytes))
  following = state.undecoded.get((id, pass.decoded_bytes + bytes.size)) else []
  Undecoded { pass, bytes, following }
}

// These are the windows that `add_pass` cuts from the capture `sent`, where the pass has got to.
spec fn Undecoded.is_cut_from(self, sent: [u8]) -> Bool {
  start = @pass.decoded_bytes
  start < sent.size
    and @bytes == sent[start..min(start + window_bytes, sent.size)]
    and @following == sent[start + @bytes.size..min(start + 2 * window_bytes, sent.size)]
}

// The record starts in this window of the whole capture, wherever it ends.
spec fn Undecoded.has_record(self, sent: [u8], record: capture.Record) -> Bool {
  any at in @pass.decoded_bytes..@pass.decoded_bytes + @bytes.size {
    capture.has_record_at(sent, at, record)
  }
}

spec fn Heard.is_of(self, record: capture.Record, upload: Upload) -> Bool {
  @bytes == record.frame and @reception.at == record.stamp + upload.clock_offset
}

pub fn decode_window(id: Str, next: Undecoded) -> Window {
  claim result.id == id and result.pass == next.pass

  // Each of the window's records is heard, at its corrected time, and nothing else is.
  claim every sent: [u8] {
    every record: capture.Record {
      if next.is_cut_from(sent) and next.has_record(sent, record) {
        any heard in result.heard { heard.is_of(record, next.pass.upload) }
      }
    }
  }

  claim every sent: [u8] {
    every heard in result.heard {
      if next.is_cut_from(sent) {
        any record: capture.Record {
          next.has_record(sent, record) and heard.is_of(record, next.pass.upload)
        }
      }
    }
  }

  decoded = capture.decode(next.bytes + next.following, next.bytes.size)
  heard = decoded.records.map(record => heard_in(id, next.pass.upload, record))
  Window { id, pass: next.pass, heard, damaged: decoded.damaged }
}

fn heard_in(pass: Str, upload: Upload, record: capture.Record) -> Heard {
  claim result.reception.at == record.stamp + upload.clock_offset
  claim result.bytes == record.frame
  claim result.is_from(pass, upload)

  at = clock.correct(record.stamp, upload.clock_offset)
  Heard {
    id: ledger.frame_id(upload.satellite, record.frame),
    bytes: record.frame,
    reception: Reception { at, station: upload.station, pass },
  }
}

// Each reception in `after` was in `before`, or is one of those `found`.
spec fn only_adds(after: Ledger, before: Ledger, found: [Heard]) -> Bool {
  every key: (Text, FrameId) {
    after.receptions.row(key) == before.receptions.row(key) or any heard in found {
      key == (heard.reception.pass, heard.id) and after.receptions.row(key) == some(heard.reception)
    }
  }
}

fn hear_all(edit state: State, found: [Heard]) {
  claim every heard in found { state.ledger.has_recorded(heard.id, heard.reception) }
  claim only_adds(state.ledger, (old state).ledger, found)
  claim if (old state).is_valid() and are_from_saved_passes(old state, found) { state.is_valid() }

  spec before = state.ledger
  for heard in found {
    invariant only_adds(state.ledger, before, found)

    state.ledger.hear(heard.id, heard.bytes, heard.reception)
  }
}

spec fn are_from_saved_passes(state: State, found: [Heard]) -> Bool {
  every heard in found {
    state.passes.row(heard.reception.pass) is some(pass)
      and heard.is_from(heard.reception.pass, pass.upload)
  }
}

pub fn save_window(edit state: State, id: Text, window: Window) {
  // Every reception in the window is recorded, and nothing else is.
  claim every heard in window.heard { state.ledger.has_recorded(heard.id, heard.reception) }
  claim only_adds(state.ledger, (old state).ledger, window.heard)
  claim if (old state).is_valid() { state.is_valid() }
  claim state.counts_its_passes(old state) and identical(state.stations, (old state).stations)

  // The pass moves on by just this window.
  claim state.passes.row(id) is some(saved)
    and (old state).undecoded.row((id, window.pass.decoded_bytes)) is some(bytes)
    and saved.decoded_bytes == window.pass.decoded_bytes + bytes.size
    and saved.damaged_records == window.pass.damaged_records + window.damaged

  var pass = state.passes.get(id) else panic("no pass is ever removed")
  if id != window.id or pass != window.pass { panic("a pass moves on only in its own turn") }

  hear_all(edit state, window.heard)
  key = (id, pass.decoded_bytes)
  pass.decoded_bytes += state.undecoded.read(key, bytes => bytes.size)
    else panic("it was just decoded")
  state.undecoded.remove(key)
  pass.damaged_records += window.damaged
  state.announce(pass.upload.satellite)
  state.passes.put(id, pass)
}

// Hears records that were decoded earlier, as a correction does.
pub fn hear_records(edit state: State, id: Str, upload: Upload, records: [capture.Record]) {
  // Each is recorded at its stamp plus this pass's offset, and nothing else is.
  claim every record in records {
    heard = heard_in(id, upload, record)
    state.ledger.has_recorded(heard.id, heard.reception)
  }

  claim only_adds(
    state.ledger,
    (old state).ledger,
    records.map(record => heard_in(id, upload, record)),
  )

  claim if (old state).is_valid() and state.passes.row(id)?.upload == some(upload) {
    state.is_valid()
  }

  hear_all(edit state, records.map(record => heard_in(id, upload, record)))
}
