// A pass can be withdrawn, which gives its credits back.
import error
import json { Json }
import settings
import server/http { Request, Response, SignedIn }
import server/saved_state { Tx }
import server/verbs { Verbs }
import ./access
import ./decoding
import ./passes
import ./state { database, Reason, State, Withdrawal }
import ./stewards { Stewards }

pub fn add_routes(edit router: http.Router<Text>) {
  router.write("POST /passes/:id/withdraw", withdraw)
}

data WithdrawalRequest is Json { reason: Reason }

fn withdraw(
  caller: SignedIn<Text>,
  request: Request,
  id: Str,
  asked: WithdrawalRequest,
) -> Response {
  database.write(request, caller, (state, tx) => {
    pass = error.found(state.passes.get(id))
    is_steward = settings.Given<Stewards>.get().ids.has(tx.user_id)
    if not (is_steward or state.operates(tx.user_id, pass)) { fail access.not_your_pass() }

    status: u16 = if withdraw_once(edit state, edit tx, id, asked.reason) { 202 } else { 200 }
    http.json_of(status, passes.pass_view(state, id, error.found(state.passes.get(id))))
  })
}

// Withdraws the pass in the caller's name. Returns false if it had been withdrawn already.
pub fn withdraw_once(edit state: State, edit tx: Tx, id: Str, reason: Reason) -> Bool {
  claim state.passes.row(id) is some(pass) and pass.withdrawal is not none
  claim state.passes.differs_only_at((old state).passes, id)
  claim state.counts_its_passes(old state) and identical(state.stations, (old state).stations)

  if state.is_withdrawn(id) { return false }

  by = tx.members.get(tx.user_id)?.name else panic("no operator is ever removed")
  decoding.withdraw_pass(edit state, edit tx, id, Withdrawal { by, at: tx.now, reason })
  true
}
