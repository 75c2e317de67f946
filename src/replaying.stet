// A correction shares its capture with the upload that it goes back to, its source. It replays what
// the source had heard by the time that was withdrawn, and then decodes the windows that were left.
import server/saved_state { Tx }
import ./capture { Record }
import ./decoding
import ./state { Pass, Replay, State, Upload }
import ./turns
import ./withdrawals

// Saves a new pass that corrects the withdrawn pass `corrects`, along with the work of decoding it.
pub fn add_correction(edit state: State, edit tx: Tx, id: Str, upload: Upload, corrects: Str) {
  claim state.passes.row(id) is some(pass)
    and pass.upload == upload
    and pass.withdrawal is none
    and pass.corrects == some(corrects)
  claim (old state).passes.row(id) is none and state.passes.differs_only_at((old state).passes, id)
  claim state.has_one_more_pass(old state, upload, (old tx).now)
  claim if (old state).is_valid() { state.is_valid() }
  claim turns.line_up(id: id) called

  source_id = state.source_of(corrects)
  source = state.passes.get(source_id) else panic("no pass is ever removed")
  if source.withdrawal is none or not upload.differs_only_in_offset(source.upload) {
    panic("a correction goes back to a withdrawn upload of its capture")
  }

  Pass { decoded_bytes, damaged_records, .. } = source
  state.passes.insert(id, Pass {
    upload,
    uploaded_at: tx.now,
    decoded_bytes,
    damaged_records,
    corrects,
    replay: Replay { source: source_id },
  })

  copy_windows(edit state, source_id, id)
  turns.line_up(edit state, edit tx, id)
}

fn copy_windows(edit state: State, source: Str, id: Str) {
  require source != id
  claim identical(state, State { ..old state, undecoded: state.undecoded })
  claim every key: (Text, Int) {
    state.undecoded.row(key)
      == if key.0 == id and (old state).undecoded.row((source, key.1)) is some(window) {
        some(window)
      } else {
        (old state).undecoded.row(key)
      }
  }

  spec before = state.undecoded
  keys = state.undecoded.keys_in(:under(source))
  for done, key in keys {
    invariant every i in 0..done { state.undecoded.row((id, keys[i].1)) == before.row(keys[i]) }
    invariant every other: (Text, Int) {
      state.undecoded.row(other) == before.row(other)
        or (other.0 == id
          and before.row((source, other.1)) is some(window)
          and state.undecoded.row(other) == some(window))
    }

    state.undecoded.put((id, key.1), state.undecoded.get(key) else panic("it was just listed"))
  }
}

// One turn of a correction, until it has caught up with its source.
pub fn replay_part(edit state: State, id: Str) {
  // It isn't done while its source has more to give.
  claim state.passes.row(id) is some(saved)
    and saved.replay is some(now)
    and if now.is_done and (old state).passes.row(id)?.replay?.is_done == some(false) {
      state.transcripts.row((now.source, now.parts_done)) is none
        and state.ledger.receptions.count_in(:under(now.source)) == 0
    }

  claim if (old state).is_valid() { state.is_valid() }
  claim state.counts_its_passes(old state) and identical(state.stations, (old state).stations)

  var pass = state.passes.get(id) else panic("no pass is ever removed")
  var replay = pass.replay else panic("only a correction has a source")
  if not state.is_withdrawn(replay.source) { panic("a correction's source is withdrawn") }

  if next_to_replay(state, replay) is some((records, then)) {
    decoding.hear_records(edit state, id, pass.upload, records)
    replay = then
  } else if state.ledger.receptions.count_under(replay.source) > 0 {
    // The next part isn't written yet, so this turn writes it.
    withdrawals.forget_some(edit state, replay.source)
  } else {
    replay.is_done = true
  }

  pass.replay = replay
  state.announce(pass.upload.satellite)
  state.passes.put(id, pass)
}

// Returns a turn's records and how far they take the replay, or none if its next part isn't
// written. A turn takes a whole part, except for the longer ones that earlier builds saved.
fn next_to_replay(state: State, replay: Replay) -> (List<Record>, Replay)? {
  claim (result is none) == (state.transcripts.row((replay.source, replay.parts_done)) is none)
  claim if result is some((_, then)) {
    then.source == replay.source and then.is_done == replay.is_done
  }

  state.transcripts.read((replay.source, replay.parts_done), part => {
    records = turns.first_window(part[replay.records_done..], record => record.frame.size)
    records_done = replay.records_done + records.size
    (
      copy records,
      if records_done < part.size {
        Replay { ..replay, records_done }
      } else {
        Replay { ..replay, parts_done: replay.parts_done + 1, records_done: 0 }
      },
    )
  })
}
