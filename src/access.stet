// Who may act for a station. Everything that's been decoded is pooled, so any operator may read it.
import error
import ./credit { StationNumber }
import ./state { State }

// A station's keys belong to a "team" of server/api_keys that has this id.
pub fn key_team(station: StationNumber) -> Text { "{station}" }

pub fn check_operates(state: State, member: Str, number: StationNumber) {
  claim succeeds == (state.stations.row(number) is some(station) and station.operator == member)

  if error.found(state.stations.get(number)).operator != member {
    fail error.forbidden("that's another operator's station", code: "not_your_station")
  }
}
