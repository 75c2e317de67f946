// The public ranking of stations, by how many frames each heard first.
import json { Json }
import server/http { Anyone, Request }
import server/updates
import server/verbs { Verbs }
import ./paging { Paging }
import ./state { any_number, database, State }

pub fn add_routes(edit router: http.Router<Text>) {
  router.read("GET /leaderboard", show)
  router.stream("GET /leaderboard/live", watch)
}

// Stations with equal credits share a rank.
data Standing is Json { rank: Int, station: Int, name: Text, credits: Int }

data Leaderboard { frames: Int, stations: List<Standing>, next: Text? }
Leaderboard is Json { writes_null = true }

fn leaderboard_page(state: State, wanted: Paging) -> Leaderboard {
  scores = state.ledger.scores
  page = scores
    .all_by(it => it.rank)
    .reversed()
    .page(wanted.from, wanted.limit, (station, credits) => {
      rank = scores.all_by(it => it.rank).after(credits).count() + 1
      Standing { rank, station, name: state.station_name(station), credits }
    })

  Leaderboard { frames: state.ledger.frames.size(), stations: page.items, next: page.next }
}

fn show(_: Anyone, request: Request, wanted: Paging) -> Leaderboard {
  database.read(request, state => leaderboard_page(state, wanted))
}

// Tells a page to read the leaderboard again.
fn watch(_: Anyone, edit out: http.Stream, request: Request) {
  updates.notify_on_change(request, "", edit out, () => database.state().revision(any_number))
}
