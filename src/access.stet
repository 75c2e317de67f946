// Who may act for a station. Everything that's been decoded is pooled, so any operator may read it.
import error
import settings
import server/api_keys
import server/http { SignedIn }
import server/members
import server/saved_state { Tx }
import ./credit { StationNumber }
import ./state { State }
import ./stewards { Stewards }

// A station's keys belong to a "team" of server/api_keys that has this id.
pub fn key_team(station: StationNumber) -> Text {
  claim result.to_int() == some(station)  // So no two stations share one.

  "{station}"
}

pub fn check_operates(state: State, member: Str, number: StationNumber) {
  claim succeeds == (state.stations.row(number) is some(station) and station.operator == member)

  if error.found(state.stations.get(number)).operator != member {
    fail error.forbidden("that's another operator's station", code: "not_your_station")
  }
}

pub inline fn is_steward(tx: Tx) -> Bool { settings.Given<Stewards>.get().ids.has(tx.user_id) }

// The name that a withdrawal or a suspension shows as `by`.
pub fn caller_name(tx: Tx) -> Text {
  tx.members.get(tx.user_id)?.name else panic("no operator is ever removed")
}

pub fn not_your_pass() -> error.Error {
  error.forbidden("that's another operator's pass", code: "not_your_pass")
}

// Returns the station whose key the caller signed in with. Fails if it has been revoked since.
pub fn station_of(all: members.Members, caller: SignedIn<Text>) -> StationNumber {
  claim if succeeds {
    any api_keys.team_of(_, asked) returned some(team) {
      asked == caller and team.to_int() == some(result)
    }
  }

  team =
    api_keys.team_of(all, caller) else fail error.new(401, "the key has ended", code: "key_ended")
  number = team.to_int() else panic("a key's team is a station's number")
  number
}
