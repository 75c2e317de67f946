// Operators register their stations, and make keys for their unattended recorders.
import error
import json { Json }
import server/account
import server/api_keys
import server/http { Created, Reply, Request, Response, SignedIn }
import server/members
import server/verbs { Verbs }
import ./access
import ./credit { StationNumber }
import ./state { database, State, Station, StationName, Suspension }

pub fn add_routes(edit router: http.Router<Text>) {
  router.write("POST /stations", create)
  router.read("GET /stations", list_own)
  router.read("GET /stations/:number", show)
  router.with(members.slow, group => group.write("POST /stations/:number/keys", create_key))
  router.read("GET /stations/:number/keys", list_keys)
  router.write("DELETE /stations/:number/keys/:id", revoke_key)
}

data NewStation is Json { name: StationName }

pub data StationView { number: StationNumber, name: Text, suspension: Suspension? }
pub StationView is Json { writes_null = true }

pub fn station_view(number: StationNumber, station: Station) -> StationView {
  StationView { number, name: station.name, suspension: station.suspension }
}

fn create(caller: SignedIn<Text>, request: Request, new: NewStation) -> Response {
  database.write(request, caller, (state, tx) => {
    // No station is ever removed, so this number is free. Nobody can pick a low one to win ties.
    number = state.stations.size() + 1
    station = Station { name: new.name, operator: tx.user_id }
    state.stations.insert(number, station)
    Created(station_view(number, station)).respond()
  })
}

data StationList is Json { stations: List<StationView> }

fn list_own(caller: SignedIn<Text>, request: Request) -> StationList {
  database.read(request, state => {
    own = state.stations.all_with_key(it => it.operator, caller.id)
    StationList { stations: own.map(row => station_view(row.key(), row.value())) }
  })
}

fn show(_: SignedIn<Text>, request: Request, number: StationNumber) -> StationView {
  database.read(request, state => station_view(number, error.found(state.stations.get(number))))
}

data NewKey is Json { label: Text, password: account.Password }

// This needs the password, so that a stolen session can't make a key that outlasts it. The library
// adds the key to the response as "key", which is the only time that it's shown.
fn create_key(
  caller: SignedIn<Text>,
  request: Request,
  number: StationNumber,
  new: NewKey,
) -> Response {
  // The library's refusals depend on the station's keys, so it's only asked for their operator.
  claim before api_keys.create<State>(_, asker, _, _, _, _, _, rights, _, _, _, _) {
    rights is :team(team) and team == access.key_team(number) and is_own_team(:team(team), asker.id)
  }

  database.read(request, state => access.check_operates(state, caller.id, number))
  api_keys.create(
    request,
    caller,
    new.password,
    new.label,
    database,
    password_grace: 0s,
    (state, tx, key) => {
      // The key is saved only if this succeeds.
      claim if succeeds { state.stations.row(number)?.operator == some(tx.user_id) }

      access.check_operates(state, tx.user_id, number)
      Created(key).respond()
    },
    rights: :team(access.key_team(number)),
  )
}

// `member` has been found to operate the station whose keys these are.
spec fn is_own_team(owner: members.KeyOwner, member: Str) -> Bool {
  any access.check_operates(_, checked, number) returned _ {
    checked == member and owner is :team(team) and team == access.key_team(number)
  }
}

data KeyList is Json { keys: List<api_keys.Key> }

fn list_keys(caller: SignedIn<Text>, request: Request, number: StationNumber) -> KeyList {
  claim before api_keys.list(_, owner) { is_own_team(owner, caller.id) }

  database.read(request, state => access.check_operates(state, caller.id, number))
  KeyList { keys: api_keys.list(database.members(), :team(access.key_team(number))) }
}

fn revoke_key(
  caller: SignedIn<Text>,
  request: Request,
  number: StationNumber,
  id: Str,
) -> Response {
  database.write(request, caller, (state, tx) => {
    claim before api_keys.revoke(change, owner, _, _) { is_own_team(owner, change.user_id) }

    access.check_operates(state, tx.user_id, number)
    api_keys.revoke(edit tx, :team(access.key_team(number)), id)
    http.empty(204)
  })
}
