// Operators register their stations.
import json { Json }
import server/http { Created, Reply, Request, Response, SignedIn }
import server/verbs { Verbs }
import ./state { database, Station, StationName, StationNumber }

pub fn add_routes(edit router: http.Router<Text>) { router.write("POST /stations", create) }

data NewStation is Json { name: StationName }
data StationView is Json { number: StationNumber, name: Text }

fn create(caller: SignedIn<Text>, request: Request, new: NewStation) -> Response {
  database.write(request, caller, (state, tx) => {
    // No station is ever removed, so this number is free. Nobody can pick a low one to win ties.
    number = state.stations.size() + 1
    state.stations.insert(number, Station { name: new.name, operator: tx.user_id })
    Created(StationView { number, name: new.name }).respond()
  })
}
