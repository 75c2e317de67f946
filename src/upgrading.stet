// Brings data that an earlier build saved up to date.
import server/http
import server/jobs
import server/rules
import server/store
import ./ledger { FrameId }
import ./state { database }
import ./turns

const receptions_per_change = 10_000

// Earlier builds kept receptions only by pass. This runs before the server takes any request,
// and if it's cut short, the next start does it again.
pub fn place_older_receptions() {
  if store.read_state(database.state(), state => state.ledger.is_all_placed()) { return }

  Log.line("listing the saved receptions by frame, which is done only once")
  var last: (Text, FrameId)? = none
  loop {
    last = database.change(rules.no_caller(), (state, _) => {
      keys = state.ledger.receptions.all().after(last).limit(receptions_per_change).keys()
      for (pass, frame) in keys { state.ledger.place(pass, frame) }

      keys.last()
    })

    if last is none { return }
  }
}

// Earlier builds kept a job here for each pass that had work left. Nothing adds to it any more.
data OlderJobs {}
OlderJobs is jobs.Queue { name = "decodes" }

pub fn add_worker(edit router: http.Router<Text>) {
  router.background(
    () => OlderJobs {}.run(
      database,
      :exact,
      _ => (),
      (state, tx, id, _) => turns.line_up(edit state, edit tx, id),
      jobs.Options { give_up: :not_ever },
    )
  )
}
