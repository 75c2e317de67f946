// The stored data, and the rules that every change to it has to pass.
import server/saved_state { Tx }
import server/store
import ./credit { StationNumber }

pub type StationName = Text where not it.is_blank() and it.char_count() <= 80

// `operator` is the id of the member who registered it.
pub data Station { name: StationName, operator: Text }

pub data StationIndexes { operator: store.Index<Text> }

pub StationIndexes is store.Indexes<StationNumber, Station> {
  fn add_keys(edit self, _number: StationNumber, station: Station) {
    @operator.add(station.operator)
  }
}

pub type State {
  pub stations: store.Table<StationNumber, Station, store.InMemory, StationIndexes> = store.Table(),
}

pub State is store.Tables

pub const database = saved_state.Database<State>.new()

pub State is saved_state.Stored {
  keeps_members = true

  fn rules(before: State, after: State, edit tx: Tx) {
    // A new table won't compile until it's listed here.
    State { stations } = after

    keeps_operator = stations.all_changes(before.stations, (_, was, now) => {
      now is some(station) and station.operator == (was?.operator else tx.user_id)
    })

    tx.guard_rule("a station stays with the operator who registered it", keeps_operator)

    within_limit = stations.all_new_values(
      before.stations,
      station => station.operator,
      operator => stations.count_by(it => it.operator, operator) <= 100,
    )
    tx.guard_rule(
      "an operator has at most 100 stations",
      within_limit,
      message: "You have too many stations.",
    )
  }
}
