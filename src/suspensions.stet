// A steward can suspend a station, which then gains no pass until a steward reinstates it.
import error
import json { Json }
import server/http { Request, Response, SignedIn }
import server/saved_state { Tx }
import server/verbs { Verbs }
import ./access
import ./credit { StationNumber }
import ./state { database, Reason, State, Station, Suspension }
import ./stations

pub fn add_routes(edit router: http.Router<Text>) {
  router.write("POST /stations/:number/suspend", suspend)
  router.write("POST /stations/:number/reinstate", reinstate)
}

data SuspensionRequest is Json { reason: Reason }

// `number` is any Int, so that a bad reason gets its 400 even for a number that no station can
// have.
fn suspend(
  caller: SignedIn<Text>,
  request: Request,
  number: Int,
  asked: SuspensionRequest,
) -> Response {
  database.write(request, caller, (state, tx) => {
    suspension = Suspension { by: access.caller_name(tx), at: tx.now, reason: asked.reason }
    set_suspension(edit state, edit tx, error.found(StationNumber.of(number)), suspension)
  })
}

fn reinstate(caller: SignedIn<Text>, request: Request, number: StationNumber) -> Response {
  database.write(request, caller, (state, tx) => set_suspension(edit state, edit tx, number, none))
}

// Replies with the station. One that's suspended already keeps the suspension that it has.
fn set_suspension(
  edit state: State,
  edit tx: Tx,
  number: StationNumber,
  wanted: Suspension?,
) -> Response {
  // The station ends up as it was asked to be, and nothing else changes.
  claim if succeeds {
    (old state).stations.row(number) is some(was)
      and state.stations.row(number) == some(Station {
        ..was,
        suspension: if wanted is none { none } else { was.suspension else wanted },
      })
  }

  claim state.stations.differs_only_at((old state).stations, number)
  claim identical(state, State { ..old state, stations: state.stations })

  var station = error.found(state.stations.get(number))
  if not access.is_steward(tx) {
    fail error.forbidden("only a steward may do that", code: "not_a_steward")
  }

  if (station.suspension is none) != (wanted is none) {
    tx.allow_when_full()  // The station's uploads may be what filled the store.
    station.suspension = wanted
    state.stations.put(number, station)
  }

  http.json_of(200, stations.station_view(number, station))
}
