// A service where ground stations pool their recordings of satellite passes, and each frame is
// credited to the station that heard it first. NOTES.md lists what must always hold, and README.md
// says what checks each rule.

import cores
import settings
import system
import server/api_keys
import server/attachments
import server/auth
import server/config
import server/http
import server/members
import server/saved_state
import server/saved_state_disk
import ./accounts
import ./allowance
import ./corrections
import ./quota
import ./replaying
import ./turns
import ./decoding
import ./leaderboard
import ./passes
import ./state { database }
import ./stations
import ./stewards
import ./suspensions
import ./unfinished { Tally, Unfinished }
import ./upgrading
import ./uploads
import ./withdrawals

// These routes' claims say who may do each of these, so no other route may.
claim never uses decoding.add_pass except [uploads.save]
claim never uses replaying.add_correction except [corrections.save]
claim never uses corrections.save except [corrections.correct]
claim never uses uploads.save except [uploads.receive]
claim never uses api_keys.add except [stations.create_key]
claim never uses api_keys.list except [stations.list_keys]

// It can replace a key.
claim never uses api_keys.revoke except [stations.revoke_key, api_keys.add]

fn add_routes(edit router: http.Router<Text>) {
  // A large body may take hours to arrive, so no route may hold one in memory as it does.
  claim before http.Router.with(_, options, _) { options.max_body is none or options.stream_body }

  accounts.add_routes(edit router)
  stations.add_routes(edit router)
  suspensions.add_routes(edit router)
  uploads.add_routes(edit router)
  passes.add_routes(edit router)
  withdrawals.add_routes(edit router)
  corrections.add_routes(edit router)
  leaderboard.add_routes(edit router)
  turns.add_worker(edit router)
  upgrading.add_worker(edit router)
  router.health("/healthz", () => true)
}

fn sign_in(request: http.SignInRequest) -> auth.SignIn<Text> {
  members.identify_caller(request, database.members())
}

fn main() { serve(quota.per_station) }

// HOSTS lists the names that the server answers to, and DATA is the folder for its data.
pub fn serve(station_quota: attachments.Options) {
  system.private_file_modes()  // so that this machine's other users can't read what it saves
  host = settings.host("HOST") else "127.0.0.1"
  port = settings.port("PORT") else 8080
  http_config = http.Config { max_body: 65_536 }

  // Check the settings first, since opening the data may upgrade it, and that can't be undone.
  http_config.validate(host)
  allowed = allowance.from_settings()
  store_options = saved_state.Options { files: station_quota }
  with settings.Given = settings.give(allowed),
      settings.Given = settings.give(station_quota),
      Unfinished = Tally.new(),
      saved_state.Store = saved_state_disk.open(database, store_options) {
    with settings.Given = settings.give(stewards.from_settings(database.members())) {
      upgrading.place_older_receptions()
      cores.each(config.core_count(port), _ => {
        http.serve(
          host,
          port,
          http_config,
          sign_in,
          http.coded_errors,
          add_routes,
          store: database.upkeep(),
        )
      })
    }
  }
}
