// Every unique frame, who heard it, and who holds its credit. Only this module changes these.
import sha256
import server/store
import ./clock { Corrected }
import ./credit { Reception, StationNumber }

// A NORAD catalog number, which has up to nine digits.
pub type Satellite = Int where 1 <= it <= 999_999_999

pub type FrameId = [u8; 32]

// The same bytes from another satellite are another frame.
pub fn frame_id(satellite: Satellite, bytes: [u8]) -> FrameId {
  sha256.sha256(concat([u32(satellite).be_bytes(), bytes]))
}

pub spec fn is_frame_id(id: FrameId, satellite: Satellite, bytes: [u8]) -> Bool {
  frame_id(satellite, bytes) returns _ and frame_id(satellite, bytes) == id
}

pub data Frame { bytes: List<u8>, credit: Reception }

pub data ReceptionIndexes { in_pass: store.Index<(Text, Corrected)> }

pub ReceptionIndexes is store.Indexes<(Text, FrameId), Reception> {
  fn add_keys(edit self, _key: (Text, FrameId), heard: Reception) {
    @in_pass.add((heard.pass, heard.at))
  }
}

// A frame, and then a reception's time, station and pass. A later pass has a greater id.
type Place = (FrameId, Corrected, StationNumber, Text)

fn place_of(id: FrameId, heard: Reception) -> Place { (id, heard.at, heard.station, heard.pass) }

fn reception_at(place: Place) -> Reception {
  Reception { at: place.1, station: place.2, pass: place.3 }
}

pub data ScoreIndexes { rank: store.Index<(Int, Int)> }

// Walked in reverse, this gives the highest score first, and of equal ones, the lower station.
pub ScoreIndexes is store.Indexes<StationNumber, Int> {
  fn add_keys(edit self, station: StationNumber, score: Int) { @rank.add((score, -station)) }
}

pub type Ledger {
  pub readonly frames: store.Table<FrameId, Frame, store.OnDisk> = store.Table(),

  // Each pass's earliest reception of each frame.
  pub readonly receptions: store.Table<(Text, FrameId), Reception, store.OnDisk, ReceptionIndexes> =
    store.Table(),

  // The receptions that don't hold their frame's credit, in the order that they're in line for it.
  // An index of all the receptions would slow the decoding of every new frame, and a proof couldn't
  // tell which of its rows comes first.
  pub readonly runners_up: store.Table<Place, (), store.OnDisk> = store.Table(),

  // How many credits each station holds. One that holds none has no row.
  pub readonly scores: store.Table<StationNumber, Int, store.InMemory, ScoreIndexes> =
    store.Table(),
}

pub Ledger is store.Tables

pub fn Ledger.new() -> Ledger { Ledger {} }

// Each frame's credit is one of its receptions, and none of the others is earlier, or as early from
// a lower station. This is written from the spec, without `beats`.
pub spec fn Ledger.is_fair(self) -> Bool {
  every id: FrameId {
    if @frames.row(id) is some(frame) {
      @receptions.row((frame.credit.pass, id)) == some(frame.credit)
    }
  }
    and every key: (Text, FrameId) {
      if @receptions.row(key) is some(heard) {
        @frames.row(key.1) is some(frame)
          and frame.credit.at <= heard.at
          and if frame.credit.at == heard.at { frame.credit.station <= heard.station }
      }
    }
}

// Each reception is either its frame's credit or a runner-up, and there are no other runners-up.
pub spec fn Ledger.runners_up_are_exact(self) -> Bool {
  every key: (Text, FrameId) {
    if @receptions.row(key) is some(heard) {
      heard.pass == key.0
        and (@frames.row(key.1)?.credit == some(heard) or @is_runner_up(key.1, heard))
    }
  }
    and every place: Place {
      if @runners_up.row(place) is not none {
        @receptions.row((place.3, place.0)) == some(reception_at(place))
          and @frames.row(place.0)?.credit != some(reception_at(place))
      }
    }
}

spec fn Ledger.is_runner_up(self, id: FrameId, heard: Reception) -> Bool {
  @runners_up.row(place_of(id, heard)) is not none
}

pub spec fn Ledger.is_valid(self) -> Bool {
  @is_fair() and @runners_up_are_exact() and @scores_are_exact()
}

// Each station's score is the number of frames credited to it, and one with none has no row.
pub spec fn Ledger.scores_are_exact(self) -> Bool {
  every station: StationNumber {
    (@scores.row(station) else 0) == @credits_of(station) and @scores.row(station) != some(0)
  }
}

spec fn Ledger.credits_of(self, station: StationNumber) -> Int {
  @frames.sum(frame => if frame.credit.station == station { 1 } else { 0 })
}

// The pass that `heard` is from has a saved reception of the frame, and it's no later than `heard`.
pub spec fn Ledger.has_recorded(self, id: FrameId, heard: Reception) -> Bool {
  @receptions.row((heard.pass, id)) is some(saved) and saved.at <= heard.at
}

// Records one reception of a frame. It's safe to repeat.
pub fn Ledger.hear(edit self, id: FrameId, bytes: [u8], heard: Reception) {
  // The pass keeps the earlier of this reception and the one that it had.
  claim @receptions.row((heard.pass, id))
    == some(credit.award((old @receptions).row((heard.pass, id)), heard))
  claim @receptions.differs_only_at(old @receptions, (heard.pass, id))
  claim @has_recorded(id, heard)

  claim @frames.row(id)?.credit == some(credit.award((old @frames).row(id)?.credit, heard))
  claim @frames.row(id) == (old @frames).row(id) or @frames.row(id)?.bytes == some(bytes)
  claim @frames.differs_only_at(old @frames, id)
  claim if (old self).is_fair() { @is_fair() }
  claim if (old self).is_fair() and (old self).runners_up_are_exact() { @runners_up_are_exact() }
  claim if (old self).scores_are_exact() { @scores_are_exact() }

  // Hearing a frame again, no earlier than before, changes nobody's score.
  claim if (old @frames).row(id) is some(frame) and not heard.beats(frame.credit) {
    identical(@frames, old @frames) and identical(@scores, old @scores)
  }

  key = (heard.pass, id)
  earlier = @receptions.get(key)
  holder = @frames.get(id)?.credit
  winner = credit.award(holder, heard)
  if earlier is none or (earlier is some(known) and heard.beats(known)) {
    @receptions.put(key, heard)
    if holder is some(held) {
      @runners_up.put(place_of(id, if winner == held { heard } else { held }), ())
    }

    if earlier is some(replaced) { @runners_up.remove(place_of(id, replaced)) }
  }

  if some(winner) == holder { return }

  @frames.put(id, Frame { bytes, credit: winner })
  if holder is some(loser) { @add_to_score(loser.station, -1) }
  @add_to_score(winner.station, 1)
}

// Removes a pass's reception of a frame, if it has one. If that held the credit, this hands it to
// the first runner-up, and returns that. With no runner-up, the frame leaves the pool.
pub fn Ledger.forget(edit self, pass: Str, id: FrameId) -> Reception? {
  claim @receptions.row((pass, id)) is none
  claim @receptions.differs_only_at(old @receptions, (pass, id))
  claim if (old self).is_valid() { @is_valid() }

  // No frame changes but one that this pass held, and that goes to what's returned.
  claim @frames.differs_only_at(old @frames, id)
  claim if @frames.row(id) != (old @frames).row(id) {
    (old @frames).row(id) is some(was)
      and was.credit.pass == pass
      and @frames.row(id)?.credit == result
      and (result is none or @frames.row(id)?.bytes == some(was.bytes))
  }

  // No remaining reception is earlier, or as early from a lower station or an earlier pass.
  claim every other: Text {
    if (old self).is_valid()
        and result is some(heir)
        and @receptions.row((other, id)) is some(rival) {
      (heir.at, heir.station, heir.pass) <= (rival.at, rival.station, rival.pass)
    }
  }

  heard = try @receptions.get((pass, id))
  @receptions.remove((pass, id))
  frame = @frames.get(id) else panic("a reception is saved with its frame")
  if frame.credit.pass != pass {
    @runners_up.remove(place_of(id, heard))
    return none
  }

  @add_to_score(frame.credit.station, -1)
  heir = @first_runner_up(id) else {
    @frames.remove(id)
    return none
  }

  @runners_up.remove(place_of(id, heir))
  @frames.put(id, Frame { ..frame, credit: heir })
  @add_to_score(heir.station, 1)
  heir
}

fn Ledger.first_runner_up(self, id: FrameId) -> Reception? {
  claim if result is some(first) { @is_runner_up(id, first) }
  claim every place: Place {
    if place.0 == id and @runners_up.row(place) is not none {
      result is some(first) and (first.at, first.station, first.pass) <= (place.1, place.2, place.3)
    }
  }

  var line = @runners_up.all().under(id)
  reception_at((try line.next()).key())
}

// Returns up to `limit` of a frame's receptions in the order of their places, starting after
// `last`. Returns none if the frame isn't in the pool.
pub fn Ledger.receptions_of(self, id: FrameId, last: Reception?, limit: Size) -> List<Reception>? {
  start = last.map(heard => place_of(id, heard))
  credited = place_of(id, try @frames.read(id, frame => frame.credit))
  var places = @runners_up.all().under(id).after(start).limit(limit).keys()
  if start is none or (start is some(passed) and passed < credited) { places.push(credited) }

  // The credit needn't be first, if its station tied with itself in an earlier upload.
  places.sort()
  places.first_items(limit).map(reception_at)
}

// Puts a reception in line for its frame's credit, if it was saved before there were runners-up.
pub fn Ledger.place(edit self, pass: Str, id: FrameId) {
  claim if (old self).is_valid() { @is_valid() }

  heard = @receptions.get((pass, id)) else return
  if @frames.get(id)?.credit != some(heard) { @runners_up.put(place_of(id, heard), ()) }
}

pub fn Ledger.is_all_placed(self) -> Bool {
  @runners_up.size() == @receptions.size() - @frames.size()
}

fn Ledger.add_to_score(edit self, station: StationNumber, change: Int) {
  score = (@scores.get(station) else 0) + change
  if score == 0 { @scores.remove(station) } else { @scores.put(station, score) }
}

// Credits follow from the receptions alone, and not from what else has been heard and forgotten.
pub proof fn history_leaves_no_mark(a: Ledger, b: Ledger, id: FrameId) {
  require a.is_fair(), b.is_fair()
  require every pass: Text { a.receptions.row((pass, id)) == b.receptions.row((pass, id)) }
  claim a.frames.row(id)?.credit.at == b.frames.row(id)?.credit.at
  claim a.frames.row(id)?.credit.station == b.frames.row(id)?.credit.station
}

// These say whether a change from `before` to this ledger is allowed. `State.rules` asks each.

pub fn Ledger.credits_only_improve(self, before: Ledger, is_withdrawn: fn(Str) -> Bool) -> Bool {
  @frames.all_changes(before.frames, (_, was, now) => match (was, now) {
    (none, _) => true
    (some(old_frame), none) => is_withdrawn(old_frame.credit.pass)
    (some(old_frame), some(frame)) =>
      frame.credit.beats(old_frame.credit) or is_withdrawn(old_frame.credit.pass)
  })
}

pub fn Ledger.receptions_only_improve(self, before: Ledger, is_withdrawn: fn(Str) -> Bool) -> Bool {
  @receptions.all_changes(before.receptions, ((pass, _), was, now) => match (was, now) {
    (none, _) => true
    (some(_), none) => is_withdrawn(pass)
    (some(old_heard), some(heard)) => heard.beats(old_heard)
  })
}

pub fn Ledger.no_reception_beats_its_credit(self, before: Ledger) -> Bool {
  @receptions.all_changes(before.receptions, ((_, id), _, now) => {
    now is none
      or (now is some(heard) and @frames.get(id) is some(frame) and not heard.beats(frame.credit))
  })
}

pub fn Ledger.scores_count_credits(self, before: Ledger) -> Bool {
  @frames.totals_match(
    before.frames,
    key: frame => frame.credit.station,
    amount: _ => 1,
    totals: @scores,
    totals_before: before.scores,
    total: score => score,
  )
}
