// Which reception of a frame gets the credit.
import ./clock { Corrected }

pub type StationNumber = Int where it >= 1

// A station heard a frame at this time, in the pass that has this id.
pub data Reception { at: Corrected, station: StationNumber, pass: Text }

// Of two receptions by one station at one time, neither beats the other.
pub fn Reception.beats(self, other: Reception) -> Bool {
  claim result == (@at < other.at or (@at == other.at and @station < other.station))

  (@at, @station) < (other.at, other.station)
}

// Returns who holds a frame's credit once `heard` is known. `holder` is none for a new frame.
pub fn award(holder: Reception?, heard: Reception) -> Reception {
  claim result == heard or some(result) == holder
  claim not heard.beats(result)
  claim if holder is some(held) { result == held or result.beats(held) }

  // Whatever `beats` says, a credit never gets later.
  claim if holder is some(held) { result.at <= held.at }

  if holder is some(held) and not heard.beats(held) { held } else { heard }
}

// A slow link costs a station nothing: swapping two uploads changes neither the credit's station
// nor its time.
pub proof fn order_does_not_matter(holder: Reception?, a: Reception, b: Reception) {
  claim award(award(holder, a), b).station == award(award(holder, b), a).station
  claim award(award(holder, a), b).at == award(award(holder, b), a).at
}

pub proof fn a_repeat_changes_nothing(holder: Reception?, heard: Reception) {
  claim award(award(holder, heard), heard) == award(holder, heard)
}
