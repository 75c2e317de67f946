// What every change has to keep, by subject. A `keeps_rule` is proved for every route and job, as
// well as checked at each change. If a change breaks several, the first is the one that's logged.
part of state

inline fn credit_rules(before: State, after: State, edit tx: Tx) {
  // These two let a withdrawn pass give up its own credits and receptions.
  credits_improve = after.ledger.credits_only_improve(before.ledger, id => after.is_withdrawn(id))
  credits_kept = tx.keeps_rule("a credit moves only to a reception that beats it", credits_improve)
  proved require credits_kept

  receptions_improve =
    after.ledger.receptions_only_improve(before.ledger, id => after.is_withdrawn(id))
  receptions_kept =
    tx.keeps_rule("a pass keeps its earliest reception of a frame", receptions_improve)
  proved require receptions_kept

  scores_add_up = after.ledger.scores_count_credits(before.ledger)
  scores_kept = tx.keeps_rule("a station's score is the number of its credits", scores_add_up)
  proved require scores_kept

  // This checks the receptions that changed, and `is_valid` covers all of them.
  credits_are_earliest = after.ledger.no_reception_beats_its_credit(before.ledger)
  tx.guard_rule("no reception beats its frame's credit", credits_are_earliest)

  receptions_match_passes = after.ledger.receptions.all_changes(
    before.ledger.receptions,
    ((id, _), _, now) => {
      heard = now else return true
      heard.pass == id and after.passes.read(id, pass => pass.upload.station) == some(heard.station)
    },
  )

  passes_kept = tx.keeps_rule(
    "a reception is from a saved pass, and that pass's station",
    receptions_match_passes,
  )
  proved require passes_kept
}

inline fn pass_rules(before: State, after: State, edit tx: Tx) {
  same_upload = after.passes.all_changes(before.passes, (_, was, now) => {
    now is some(pass) and pass.upload == (was?.upload else pass.upload)
  })

  uploads_kept = tx.keeps_rule("a pass keeps what was uploaded", same_upload)
  proved require uploads_kept

  dated_when_saved = after.passes.all_changes(before.passes, (_, was, now) => {
    now is some(pass) and pass.uploaded_at == (was?.uploaded_at else tx.now)
  })

  dates_kept = tx.keeps_rule("a pass keeps the time that it was saved", dated_when_saved)
  proved require dates_kept

  station_is_registered = after.passes.all_new_values(
    before.passes,
    pass => pass.upload.station,
    number => after.stations.has(number),
  )

  stations_kept = tx.keeps_rule("a pass is from a registered station", station_is_registered)
  proved require stations_kept

  decoding_moves_forward = after.passes.all_changes(
    before.passes,
    (_, was, now) => match (was, now) {
      (_, none) => false
      (none, some(pass)) => pass.decoded_bytes == 0 or after.takes_over_from_its_source(pass)
      (some(earlier), some(pass)) => pass.decoded_bytes >= earlier.decoded_bytes
        and pass.damaged_records >= earlier.damaged_records
    },
  )

  progress_kept =
    tx.keeps_rule("a pass is decoded from its start, and never goes back", decoding_moves_forward)
  proved require progress_kept
}

// A correction's windows start where those of its withdrawn source stopped, and it has all of the
// source's transcript still to replay.
fn State.takes_over_from_its_source(self, pass: Pass) -> Bool {
  pass.replay is some(replay)
    and replay == (Replay { source: replay.source })
    and @passes.get(replay.source) is some(source)
    and source.withdrawal is not none
    and pass.upload.differs_only_in_offset(source.upload)
    and pass.decoded_bytes == source.decoded_bytes
}

inline fn withdrawal_rules(before: State, after: State, edit tx: Tx) {
  by_operator_or_steward = after.passes.all_changes(before.passes, (_, was, now) => {
    now is some(pass)
      and (pass.withdrawal == was?.withdrawal
        or after.operates(tx.user_id, pass)
        or is_by_steward(tx))
  })

  rights_kept =
    tx.keeps_rule("only its operator or a steward withdraws a pass", by_operator_or_steward)
  proved require rights_kept

  stays_as_it_is = after.passes.all_old_rows(before.passes, pass => pass.withdrawal is none)
  hears_no_more = after.ledger.receptions.all_changes(
    before.ledger.receptions,
    ((id, _), _, now) => { now is none or not after.is_withdrawn(id) },
  )

  withdrawals_kept = tx.keeps_rule(
    "a withdrawn pass stays as it is, and hears no more",
    stays_as_it_is and hears_no_more,
  )
  proved require withdrawals_kept

  transcripts_only_grow = after.transcripts.all_old_rows(before.transcripts, _ => false)
  transcripts_kept = tx.keeps_rule("a transcript is only added to", transcripts_only_grow)
  proved require transcripts_kept
}

// The routes ask `access.is_steward`. The rules check those, so they don't share it.
inline fn is_by_steward(tx: Tx) -> Bool { settings.Given<Stewards>.get().ids.has(tx.user_id) }

inline fn correction_rules(before: State, after: State, edit tx: Tx) {
  copies_own_withdrawn_pass = after.passes.all_changes(before.passes, (_, was, now) => {
    pass = now else return false
    if was is some(earlier) { return pass.corrects == earlier.corrects }
    id = pass.corrects else return true
    after.passes.get(id) is some(original)
      and after.operates(tx.user_id, original)
      and original.withdrawal is not none
      and pass.upload.differs_only_in_offset(original.upload)
  })

  corrections_kept = tx.keeps_rule(
    "a correction is its operator's copy of a withdrawn pass",
    copies_own_withdrawn_pass,
  )
  proved require corrections_kept

  // `corrections.save` proves this, and nothing else adds a correction.
  no_other_stands = after.passes.all_changes(before.passes, (_, was, now) => {
    pass = now else return true
    id = pass.corrects else return true
    was is not none
      or not before.is_withdrawn(id)
      or after.passes.count_by(it => it.standing, pass.upload.recording()) <= 1
  })

  tx.guard_rule("a withdrawn pass's correction stands alone", no_other_stands)
}

inline fn window_rules(before: State, after: State, edit tx: Tx) {
  has_next_window = after.passes.all_changes(before.passes, (id, _, now) => {
    now is some(pass) and (pass.is_decoded() or after.undecoded.has((id, pass.decoded_bytes)))
  })

  tx.guard_rule("an unfinished pass has its next window", has_next_window)

  stays_until_decoded = after.undecoded.all_changes(before.undecoded, ((id, start), was, now) => {
    was is none
      or (now is none and after.passes.get(id) is some(pass) and pass.decoded_bytes > start)
  })

  tx.guard_rule("a window stays as it is until it's decoded", stays_until_decoded)

  // These two rest on rows that a change doesn't read, so they're proved from `is_valid`.
  if not tx.skips_proof {
    proved require if before.is_valid() { has_next_window and stays_until_decoded }
  }
}

inline fn station_rules(before: State, after: State, edit tx: Tx) {
  same_operator = after.stations.all_changes(before.stations, (_, was, now) => {
    now is some(station) and station.operator == (was?.operator else tx.user_id)
  })

  operators_kept =
    tx.keeps_rule("a station stays with the operator who registered it", same_operator)
  proved require operators_kept

  only_stewards_suspend = after.stations.all_changes(before.stations, (_, was, now) => {
    now?.suspension == was?.suspension or is_by_steward(tx)
  })

  stewards_kept =
    tx.keeps_rule("only a steward suspends or reinstates a station", only_stewards_suspend)
  proved require stewards_kept

  same_suspension = after.stations.all_changes(before.stations, (_, was, now) => {
    was?.suspension is none or now?.suspension is none or now?.suspension == was?.suspension
  })

  suspensions_kept = tx.keeps_rule("a suspension stays as it is until it's ended", same_suspension)
  proved require suspensions_kept

  suspended_gains_no_pass = after.passes.all_new_values(
    before.passes,
    pass => pass.upload.station,
    number => not before.is_suspended(number) and not after.is_suspended(number),
  )

  suspended_passes_kept =
    tx.keeps_rule("no pass is added to a suspended station", suspended_gains_no_pass)
  proved require suspended_passes_kept

  within_station_limit = after.stations.all_new_values(
    before.stations,
    station => station.operator,
    operator => after.stations.count_by(it => it.operator, operator) <= 100,
  )

  tx.guard_rule(
    "an operator has at most 100 stations",
    within_station_limit,
    message: "You have too many stations.",
  )
}

// Together, these keep the passes that an operator saves in a day within the allowance.
inline fn allowance_rules(before: State, after: State, edit tx: Tx) {
  passes_are_counted = after.usage_follows_passes(before)
  tx.guard_rule("a pass counts toward its operator's day, and no other", passes_are_counted)
  if not tx.skips_proof {
    proved require after.counts_its_passes(before)
  }

  allowed = settings.Given<Allowance>.get()
  within_allowance = after.usage.all_changes(before.usage, (_, _, now) => {
    now is some(used) and used.passes <= allowed.passes and used.bytes <= allowed.bytes
  })

  allowance_kept = tx.keeps_rule("an operator stays within the daily allowance", within_allowance)
  proved require allowance_kept
}

fn State.usage_follows_passes(self, before: State) -> Bool {
  @passes.totals_match(
    before.passes,
    key: pass => @usage_key(pass.upload.station, pass.uploaded_at),
    amount: _ => 1,
    totals: @usage,
    totals_before: before.usage,
    total: used => used.passes,
  )
    and @passes.totals_match(
      before.passes,
      key: pass => @usage_key(pass.upload.station, pass.uploaded_at),
      amount: pass => pass.upload.capture.blob.size,
      totals: @usage,
      totals_before: before.usage,
      total: used => used.bytes,
    )
}
