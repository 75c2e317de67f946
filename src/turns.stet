// Which of an operator's unfinished passes has their next turn. Their busy stations go round in the
// order of their numbers, and each station's passes wait in a line.
import server/store
import ./credit { StationNumber }

pub data Line { operator: Text, station: StationNumber }

// The lowest ticket is at the front of its line.
pub data Place { line: Line, ticket: Int }

pub data PlaceIndexes { order: store.Index<(Text, StationNumber, Int)> }

pub PlaceIndexes is store.Indexes<Text, Place> {
  fn add_keys(edit self, _pass: Text, place: Place) {
    @order.add((place.line.operator, place.line.station, place.ticket))
  }
}

pub type Turns {
  // By pass. One keeps its place until its turn has been saved.
  pub readonly places: store.Table<Text, Place, store.InMemory, PlaceIndexes> = store.Table(),

  // By operator, the station that had their last turn.
  last_station: store.Table<Text, StationNumber> = store.Table(),
}

pub Turns is store.Tables

pub fn Turns.new() -> Turns { Turns {} }

pub fn Turns.is_busy(self, operator: Str) -> Bool {
  @places.all_by(it => it.order).under(operator).count() > 0
}

// Puts a pass at the back of a line, in place of wherever it was.
pub fn Turns.join(edit self, pass: Str, line: Line) {
  ahead = @places.all_by(it => it.order).under((line.operator, line.station))
  last = ahead.reversed().limit(1).values().first()?.ticket else 0
  @places.put(pass, Place { line, ticket: last + 1 })
}

pub fn Turns.leave(edit self, pass: Str) { @places.remove(pass) }

// Gives out an operator's next turn, and returns the pass that has it.
pub fn Turns.give_next(edit self, operator: Str) -> Text? {
  (pass, place) =
    try (@first_after(operator, @last_station.get(operator)) else @first_after(operator, none))
  @last_station.put(operator, place.line.station)
  pass
}

// The front of the first line after that station's, or with no station, of the first line of all.
fn Turns.first_after(self, operator: Str, station: StationNumber?) -> (Text, Place)? {
  var rest = @places.all_by(it => it.order).under(operator)
  if station is some(number) { rest = rest.after((operator, number)) }
  rest.limit(1).to_list().first()
}
