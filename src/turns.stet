// Which of an operator's unfinished passes has their next turn. Decoding and withdrawing alternate.
// For each of those, the busy stations go round in the order of their numbers, and a station's
// passes wait in a line.
import server/store
import ./credit { StationNumber }

// The names are saved in keys. Replaying a correction counts as decoding.
pub type Work = decoding | withdrawing

pub data Line { operator: Text, work: Work, station: StationNumber }

// The lowest ticket is at the front of its line.
pub data Place { line: Line, ticket: Int }

pub data PlaceIndexes { order: store.Index<(Text, Text, StationNumber, Int)> }

pub PlaceIndexes is store.Indexes<Text, Place> {
  fn add_keys(edit self, _pass: Text, place: Place) {
    @order.add((place.line.operator, place.line.work.name, place.line.station, place.ticket))
  }
}

pub type Turns {
  // By pass. One keeps its place until its turn has been saved.
  pub readonly places: store.Table<Text, Place, store.InMemory, PlaceIndexes> = store.Table(),

  // What each operator's last turn was for, and which station had their last of each kind.
  last_work: store.Table<Text, Work> = store.Table(),
  last_station: store.Table<(Text, Text), StationNumber> = store.Table(),
}

pub Turns is store.Tables

pub fn Turns.new() -> Turns { Turns {} }

pub spec fn Turns.is_waiting(self, pass: Text, operator: Str) -> Bool {
  @places.row(pass) is some(place) and place.line.operator == operator
}

pub fn Turns.is_busy(self, operator: Str) -> Bool {
  claim result == any pass: Text { @is_waiting(pass, operator) }

  @places.all_by(it => it.order).under(operator).limit(1).to_list().first() is not none
}

// Puts a pass at the back of a line, in place of wherever it was.
pub fn Turns.join(edit self, pass: Str, line: Line) {
  claim @places.row(pass)?.line == some(line) and @places.differs_only_at(old @places, pass)

  ahead = @places.all_by(it => it.order).under((line.operator, line.work.name, line.station))
  last = ahead.reversed().limit(1).values().first()?.ticket else 0
  @places.put(pass, Place { line, ticket: last + 1 })
}

pub fn Turns.leave(edit self, pass: Str) { @places.remove(pass) }

// Gives out an operator's next turn, and returns the pass that has it.
pub fn Turns.give_next(edit self, operator: Str) -> Text? {
  claim identical(@places, old @places)
  claim if result is some(pass) { @is_waiting(pass, operator) }
  claim if result is none {
    every pass: Text { not @is_waiting(pass, operator) }
  }

  last = @last_work.get(operator) else :decoding
  other: Work = if last is :decoding { :withdrawing } else { :decoding }
  (pass, place) = try (@next_for(operator, other) else @next_for(operator, last))
  @last_work.put(operator, place.line.work)
  @last_station.put((operator, place.line.work.name), place.line.station)
  pass
}

// The front of the next station's line, going back to the first station after the last.
fn Turns.next_for(self, operator: Str, work: Work) -> (Text, Place)? {
  claim if result is some((pass, place)) {
    @places.row(pass) == some(place) and place.line.operator == operator and place.line.work == work
  }

  claim every pass: Text {
    if @is_waiting(pass, operator) and @places.row(pass)?.line.work == some(work) {
      result is not none
    }
  }

  last = @last_station.get((operator, work.name)) else 0
  waiting = @places.all_by(it => it.order).under((operator, work.name))
  waiting.after((operator, work.name, last)).limit(1).to_list().first()
    else waiting.limit(1).to_list().first()
}
