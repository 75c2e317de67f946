// Brings data that an earlier build saved up to date, before the server takes any request.
import server/rules
import server/store
import ./ledger { FrameId }
import ./state { database }

const receptions_per_change = 10_000

// Earlier builds kept receptions only by pass. If this is cut short, the next start does it again.
pub fn place_older_receptions() {
  if store.read_state(database.state(), state => state.ledger.is_all_placed()) { return }

  Log.line("listing the saved receptions by frame, which is done only once")
  var last: (Text, FrameId)? = none
  loop {
    last = database.change(rules.no_caller(), (state, _) => {
      keys = state.ledger.receptions.all().after(last).limit(receptions_per_change).keys()
      for (pass, frame) in keys { state.ledger.place(pass, frame) }

      keys.last()
    })

    if last is none { return }
  }
}
