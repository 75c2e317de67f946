// The stored data, and the rules that every change to it has to pass.
part state_rules

import settings
import server/attachments
import server/saved_state { Tx }
import server/store
import ./allowance { Allowance, Day, Usage }
import ./capture { Record }
import ./clock { Offset }
import ./credit { StationNumber }
import ./ledger { FrameId, Ledger, Satellite }
import ./stewards { Stewards }
import ./turns { Turns }

pub type StationName = Text where not it.is_blank() and it.char_count() <= 80

// `by` is the name of the steward who asked for it.
pub data Suspension { by: Text, at: Moment, reason: Reason }

// `operator` is the id of the member who registered it.
pub data Station { name: StationName, operator: Text, suspension: Suspension? = none }

pub data StationIndexes { operator: store.Index<Text> }

pub StationIndexes is store.Indexes<StationNumber, Station> {
  fn add_keys(edit self, _number: StationNumber, station: Station) {
    @operator.add(station.operator)
  }
}

// What a recorder sent.
pub data Upload {
  station: StationNumber,
  satellite: Satellite,
  clock_offset: Offset,
  capture: attachments.File,
}

// Two uploads with the same fingerprint would decode to the same receptions.
pub type Fingerprint = (StationNumber, Satellite, Offset, Text)

pub fn Upload.fingerprint(self) -> Fingerprint {
  (@station, @satellite, @clock_offset, @capture.sha256)
}

// A fingerprint without its offset. Two uploads of the same bytes have the same recording.
pub type Recording = (StationNumber, Satellite, Text)

pub fn Upload.recording(self) -> Recording { (@station, @satellite, @capture.sha256) }

// That's more than having the same recording, since they also share one stored file, as a
// correction does with its source.
pub fn Upload.differs_only_in_offset(self, other: Upload) -> Bool {
  self == (Upload { ..other, clock_offset: @clock_offset })
}

pub type Reason = Text where not it.is_blank() and it.char_count() <= 200

// `by` is the name of the operator who asked for it.
pub data Withdrawal { by: Text, at: Moment, reason: Reason }

// How far a correction has got through the transcript of `source`, the upload that it goes back to.
pub data Replay {
  source: Text,
  parts_done: Int = 0,
  records_done: Int = 0,  // of the part after those
  is_done: Bool = false,
}

// One station's recording of a satellite's pass.
pub data Pass {
  upload: Upload,
  uploaded_at: Moment,
  decoded_bytes: Size = 0,
  damaged_records: Int = 0,
  withdrawal: Withdrawal? = none,
  corrects: Text? = none,  // the id of the pass that it was saved to correct
  replay: Replay? = none,
}

pub fn Pass.is_decoded(self) -> Bool { @decoded_bytes == @upload.capture.blob.size }

pub fn Pass.is_replaying(self) -> Bool { @replay is some(replay) and not replay.is_done }

pub fn Pass.is_finished(self) -> Bool { @is_decoded() and not @is_replaying() }

pub fn Pass.wants_window(self) -> Bool {
  @withdrawal is none and not @is_replaying() and not @is_decoded()
}

pub table Status | has_work_left: Bool {
  decoding       | true
  decoded        | false
  withdrawing    | true
  withdrawn      | false
}

// A pass is in `fingerprint` and `standing` until it's withdrawn, and then in `withdrawn`. `filter`
// is a satellite and a station, where `any_number` stands for all of them. `stored` adds up each
// station's captures.
pub data PassIndexes {
  fingerprint: store.Index<Fingerprint>,
  standing: store.Index<Recording>,
  withdrawn: store.Index<Fingerprint>,
  filter: store.Index<(Int, Int)>,
  stored: store.Index<StationNumber>,
}

pub const any_number = 0

pub PassIndexes is store.Indexes<Text, Pass> {
  fn add_keys(edit self, _id: Text, pass: Pass) {
    key = pass.upload.fingerprint()
    if pass.withdrawal is none {
      @fingerprint.add_unique(key)
      @standing.add(pass.upload.recording())
    } else {
      @withdrawn.add(key)
    }

    @stored.add_amount(pass.upload.station, pass.upload.capture.blob.size)
    for satellite in [Int(pass.upload.satellite), any_number] {
      for station in [Int(pass.upload.station), any_number] { @filter.add((satellite, station)) }
    }
  }
}

// A capture is decoded in windows of this size. Other writers wait while one is saved, and it holds
// about 1,200 frames at most.
pub const window_bytes = 16 << 10

pub type State {
  pub stations: store.Table<StationNumber, Station, store.InMemory, StationIndexes> = store.Table(),
  pub passes: store.Table<Text, Pass, store.InMemory, PassIndexes> = store.Table(),
  pub ledger: Ledger = Ledger.new(),
  pub turns: Turns = Turns.new(),

  // The windows of each capture that are still to be decoded, by pass and first byte. The pass's
  // attachment is the copy that's kept.
  pub undecoded: store.Table<(Text, Int), List<u8>, store.OnDisk> = store.Table(),

  // What a withdrawn upload had heard, by pass and in numbered parts. With the windows that it had
  // left, this stands in for its capture when it's corrected, since an attachment can only be sent.
  pub transcripts: store.Table<(Text, Int), List<Record>, store.OnDisk> = store.Table(),

  // Rises whenever part of a satellite's pass is decoded or withdrawn, which is how open pages find
  // out. The row for `any_number` counts every satellite.
  pub revisions: store.Table<Int, Int> = store.Table(),

  // By operator and day. Earlier days are kept, so that a clock that's set back renews nothing.
  pub usage: store.Table<(Text, Day), Usage> = store.Table(),
}

pub State is store.Tables

pub fn State.station_name(self, number: StationNumber) -> Text {
  @stations.get(number)?.name else panic("no station is ever removed")
}

pub fn State.operator_of(self, number: StationNumber) -> Text {
  @stations.get(number)?.operator else panic("no station is ever removed")
}

pub fn State.is_suspended(self, number: StationNumber) -> Bool {
  claim result == (@stations.row(number)?.suspension is not none)

  @stations.get(number)?.suspension is not none
}

pub fn State.revision(self, satellite: Int) -> Int { @revisions.get(satellite) else 0 }

pub fn State.announce(edit self, satellite: Satellite) {
  claim identical(self, State { ..old self, revisions: @revisions })

  for key in [Int(satellite), any_number] { @revisions.put(key, @revision(key) + 1) }
}

pub fn State.operates(self, member: Str, pass: Pass) -> Bool {
  claim result == (@stations.row(pass.upload.station)?.operator == some(member))

  @stations.get(pass.upload.station) is some(station) and station.operator == member
}

// It has a `withdrawal`, though it may still have receptions to give up.
pub fn State.is_withdrawn(self, id: Str) -> Bool {
  claim result == (@passes.row(id)?.withdrawal is not none)

  @passes.read(id, pass => pass.withdrawal is not none) == some(true)
}

pub fn State.status_of(self, id: Str, pass: Pass) -> Status {
  // By the time that it shows as withdrawn, nothing that it heard is left.
  claim every frame: FrameId {
    if result is :withdrawn { @ledger.receptions.row((id, frame)) is none }
  }

  if pass.withdrawal is none {
    return if pass.is_finished() { :decoded } else { :decoding }
  }

  if @ledger.receptions.count_under(id) > 0 { :withdrawing } else { :withdrawn }
}

// The uploaded pass that this one goes back to, which is itself unless it's a correction.
pub fn State.source_of(self, id: Str) -> Text { @passes.get(id)?.replay?.source else id }

// The row of `usage` that a station's pass counts toward, if it's saved at this time.
pub fn State.usage_key(self, station: StationNumber, at: Moment) -> (Text, Day) {
  // `State.rules` also asks this of a pass with no station, which it then refuses.
  (@stations.get(station)?.operator else "", allowance.day_of(at))
}

// `usage_follows_passes`, for the prover: each row of `usage` has risen by as much as the passes
// that count toward it.
pub spec fn State.counts_its_passes(self, before: State) -> Bool {
  every key: (Text, Day) {
    used = @usage.row(key) else Usage {}
    was_used = before.usage.row(key) else Usage {}
    @has_gained(before, key, used.passes - was_used.passes, used.bytes - was_used.bytes)
  }
}

// The passes have gained just this upload, saved at this time.
pub spec fn State.has_one_more_pass(self, before: State, upload: Upload, at: Moment) -> Bool {
  every key: (Text, Day) {
    if key == @usage_key(upload.station, at) {
      @has_gained(before, key, 1, upload.capture.blob.size)
    } else {
      @has_gained(before, key, 0, 0)
    }
  }
}

// The passes that count toward this row of `usage` have risen by this many, and this many bytes.
spec fn State.has_gained(self, before: State, key: (Text, Day), passes: Int, bytes: Int) -> Bool {
  stations = @stations
  @passes.sum_change(before.passes, pass => if counts_toward(stations, pass, key) { 1 } else { 0 })
      == some(passes)
    and @passes.sum_change(before.passes, pass => if counts_toward(stations, pass, key) {
      pass.upload.capture.blob.size
    } else {
      0
    }) == some(bytes)
}

spec fn counts_toward(
  stations: store.Table<StationNumber, Station, store.InMemory, StationIndexes>,
  pass: Pass,
  key: (Text, Day),
) -> Bool {
  key.0 == (stations.row(pass.upload.station)?.operator else "")
    and key.1 == allowance.day_of(pass.uploaded_at)
}

// What's true of all the rows at once. `State.rules` proves that every change keeps it true.
pub spec fn State.is_valid(self) -> Bool {
  @ledger.is_valid()
    and @receptions_belong_to_passes()
    and @frames_are_under_their_ids()
    and @has_just_the_windows_left()
}

pub proof fn a_new_state_is_valid() { claim State {}.is_valid() }

spec fn State.receptions_belong_to_passes(self) -> Bool {
  every key: (Text, FrameId) {
    if @ledger.receptions.row(key) is some(heard) {
      heard.pass == key.0
        and @passes.row(key.0) is some(pass)
        and heard.station == pass.upload.station
    }
  }
}

// A frame's satellite is that of the pass that holds its credit.
spec fn State.frames_are_under_their_ids(self) -> Bool {
  every id: FrameId {
    if @ledger.frames.row(id) is some(frame) {
      @passes.row(frame.credit.pass) is some(pass)
        and ledger.is_frame_id(id, pass.upload.satellite, frame.bytes)
    }
  }
}

// Each pass has stopped at a window's edge or at its end. From there on, its windows are saved
// whole, and no others are.
spec fn State.has_just_the_windows_left(self) -> Bool {
  every id: Text {
    if @passes.row(id) is some(pass) and not pass.is_decoded() {
      pass.decoded_bytes < pass.upload.capture.blob.size and pass.decoded_bytes % window_bytes == 0
    }
  }
    and every key: (Text, Int) {
      if @passes.row(key.0) is some(pass)
          and pass.decoded_bytes <= key.1 < pass.upload.capture.blob.size
          and key.1 % window_bytes == 0 {
        @undecoded.row(key) is some(window)
          and window.size == min(window_bytes, pass.upload.capture.blob.size - key.1)
      } else {
        @undecoded.row(key) is none
      }
    }
}

// Nobody scores with another station's pass, and no frame is saved twice.
pub proof fn credits_are_earned_once(state: State, id: FrameId, other_id: FrameId) {
  require state.is_valid()
  claim if state.ledger.frames.row(id) is some(frame) {
    state.passes.row(frame.credit.pass)?.upload.station == some(frame.credit.station)
  }

  claim if state.ledger.frames.row(id) is some(frame)
      and state.ledger.frames.row(other_id) is some(other)
      and frame.bytes == other.bytes
      and state.passes.row(frame.credit.pass)?.upload.satellite
        == state.passes.row(other.credit.pass)?.upload.satellite {
    id == other_id
  }
}

pub const database = saved_state.Database<State>.new()

pub State is saved_state.Stored {
  keeps_members = true
  keeps_files = true
  keeps_jobs = true

  fn rules(before: State, after: State, edit tx: Tx) {
    // A new table won't compile until it's listed here, so give it its rules then.
    State {
      stations: _,
      passes: _,
      ledger: _,
      turns: _,
      undecoded: _,
      transcripts: _,
      revisions: _,
      usage: _,
    } = after

    // These are in state_rules.stet.
    credit_rules(before, after, edit tx)
    pass_rules(before, after, edit tx)
    withdrawal_rules(before, after, edit tx)
    correction_rules(before, after, edit tx)
    window_rules(before, after, edit tx)
    station_rules(before, after, edit tx)
    allowance_rules(before, after, edit tx)

    if not tx.skips_proof {
      proved require if before.is_valid() { after.is_valid() }
    }
  }
}
