import tasks
import server/scenarios { Reply, anonymous, kill, set_disk_fault, start, wait }
import ./by_hand { correct_p, state_with_p, take_turn, take_turns_until_decoded, withdraw_p }
import ./capture { Record }
import ./credit { Reception }
import ./recorder { long_capture, record, recording }
import ./rivals { capture_c, Rivals, satellite, with_c, with_c_corrected, with_rivals, without_c }
import ./scenes {
  board, is_receipt, is_refusal, new_recorder, pass_count, scores, settle, sign_up, status_of,
  upload, with_server, withdraw,
}

// The refusal says to correct this pass instead.
fn points_to(reply: Reply, id: Str) -> Bool {
  is_refusal(reply, 409, "already_corrected") and reply.text_at("message").contains(id)
}

test "a correction replaces a pass, and another can undo it" with scenarios {
  with_rivals([], rivals => {
    Rivals { cy, three, c, .. } = rivals
    reply = scenes.correct(cy, c, -500)
    expect reply.status() == 202
    d = reply.text_at("id")
    settle(cy)

    shown = cy.get("/passes/{d}")
    expect shown.text_at("corrects") == c and shown.json_at("withdrawal") == "null"
    expect shown.int_at("station") == 3 and shown.int_at("satellite") == satellite
    expect shown.int_at("clock_offset_us") == -500
    expect cy.get("/passes/{d}/capture").bytes() == capture_c()
    old_pass = cy.get("/passes/{c}")
    expect old_pass.text_at("status") == "withdrawn" and old_pass.json_at("corrects") == "null"
    expect old_pass.text_at("withdrawal.by") == "cy"
      and old_pass.text_at("withdrawal.reason") == "slip"

    expect rivals.credits() == with_c_corrected
    ranking = board()
    expect scores(ranking) == [(3, 2), (1, 1), (2, 1)]
    expect [0, 1, 2].map(i => ranking.int_at("stations.{i}.rank")) == [1, 2, 2]

    for pass in [c, d] { expect is_receipt(scenes.correct(cy, pass, -500), 200, d) }
    expect status_of(cy, d) == "decoded" and pass_count(cy) == 4

    undone = scenes.correct(cy, d, -5_000)
    e = undone.text_at("id")
    expect undone.status() == 202 and e != c
    settle(cy)
    expect status_of(cy, c) == "withdrawn" and status_of(cy, d) == "withdrawn"
    expect rivals.credits() == with_c
    for i in 0..4 {
      expect cy.get("/passes/{e}/frames").text_at("frames.{i}.credit.pass") == e
    }

    expect is_receipt(upload(three, capture_c(), -5_000, satellite), 200, e)
    expect withdraw(cy, e).status() == 202
    expect is_receipt(upload(three, capture_c(), -5_000, satellite), 200, e)
  })
}

test "only its operator corrects a pass, even once a steward has withdrawn it" with scenarios {
  with_rivals([], rivals => {
    Rivals { bob, cy, sue, three, c, .. } = rivals
    before = cy.get("/passes").body
    for other in [bob, sue] {
      refused = scenes.correct(other, c, each(-500, -5_000))
      expect is_refusal(refused, 403, "not_your_pass")
    }

    for stranger in [three, anonymous()] {
      expect scenes.correct(stranger, c, -500).status() == 401
    }

    for reason in [" ", "x".repeat(201)] {
      expect scenes.correct(cy, c, -500, reason).status() == 400
    }

    for offset in [(1 << 52) + 1, -(1 << 52) - 1] {
      expect scenes.correct(cy, c, offset).status() == 400
    }

    expect cy.post("/passes/{c}/correct", `{"reason":"slip"}`).status() == 400
    expect scenes.correct(cy, "nothing", -500).status() == 404
    expect cy.get("/passes").body == before and rivals.credits() == with_c

    withdrawn = withdraw(sue, c, "copied")
    expect withdrawn.status() == 202 and withdrawn.text_at("withdrawal.by") == "sue"
    settle(cy)
    expect rivals.credits() == without_c

    expect scenes.correct(cy, c, -500).status() == 202
    settle(cy)
    expect rivals.credits() == with_c_corrected
    expect cy.get("/passes/{c}").json_at("withdrawal") == withdrawn.json_at("withdrawal")
  })
}

test "a correction needs the allowance only if it adds a pass" with scenarios {
  with_rivals([each("PASSES_PER_DAY=2", "BYTES_PER_DAY={2 * capture_c().size}")], rivals => {
    Rivals { cy, three, c, .. } = rivals
    d = scenes.decoded(cy, upload(three, capture_c(), -500, satellite))
    refused = scenes.correct(cy, c, -400)
    expect is_refusal(refused, 429, "daily_limit")
    expect refused.header("retry-after").to_int() is not none
    expect status_of(cy, c) == "decoded" and rivals.credits() == with_c

    expect is_receipt(scenes.correct(cy, c, -500), 200, d)
    settle(cy)
    expect status_of(cy, c) == "withdrawn" and rivals.credits() == with_c_corrected
    expect upload(three, "new").status() == 429
  })
}

test "corrections and an upload that agree, all at once, add one pass" with scenarios {
  with_rivals([], rivals => {
    Rivals { cy, three, c, .. } = rivals
    replies = simulate(only: [], () => tasks.map_index(3, i => {
      if i == 0 { upload(three, capture_c(), -500, satellite) } else { scenes.correct(cy, c, -500) }
    }))

    expect replies.map(reply => reply.status()).sorted() == [200, 200, 202]
    expect replies.all(reply => reply.text_at("id") == replies[0].text_at("id"))
    settle(cy)
    expect rivals.credits() == with_c_corrected
  })
}

test "whatever fails, a correction happens whole or not at all" with scenarios {
  set_time_limit(5m)
  with_rivals([], rivals => {
    Rivals { cy, c, .. } = rivals
    reply = simulate(() => {
      sent = scenes.correct(cy, c, -500)
      wait(1s)
      sent
    })

    settle(cy)
    listed = cy.get("/passes")
    if reply.end is :status(202) or listed.int_at("passes.size") != 3 {
      expect listed.int_at("passes.size") == 4 and listed.text_at("passes.0.corrects") == c
      expect status_of(cy, c) == "withdrawn" and rivals.credits() == with_c_corrected
      expect cy.get("/passes/{listed.text_at("passes.0.id")}/capture").bytes() == capture_c()
    } else {
      expect status_of(cy, c) == "decoded" and rivals.credits() == with_c
    }
  })
}

test "a pass that's been corrected can't be corrected again while that stands" with scenarios {
  with_rivals([], rivals => {
    Rivals { cy, c, .. } = rivals
    d = scenes.decoded(cy, scenes.correct(cy, c, -500))
    settle(cy)
    before = cy.get("/passes")
    for offset in [-50, -5_000] { expect points_to(scenes.correct(cy, c, offset), d) }
    expect cy.get("/passes").body == before.body and before.int_at("passes.size") == 4
    expect rivals.credits() == with_c_corrected
    expect is_receipt(scenes.correct(cy, c, -500), 200, d)

    again = scenes.correct(cy, d, -50)
    expect again.status() == 202
    e = again.text_at("id")
    settle(cy)
    expect rivals.credits() == ["w@14450 by 3", "x@11000 by 1", "y@11900 by 2", "z@13000 by 2"]
    expect points_to(scenes.correct(cy, c, -500), e)

    expect withdraw(cy, e).status() == 202
    settle(cy)
    expect scenes.correct(cy, c, -500).status() == 202
  })
}

test "a second correction is refused after the 403s, and ahead of the allowance" with scenarios {
  with_rivals(["PASSES_PER_DAY=3"], rivals => {
    Rivals { bob, cy, sue, three, c, .. } = rivals
    d = scenes.decoded(cy, upload(three, capture_c(), -500, satellite))
    first = scenes.correct(cy, c, -400)
    expect first.status() == 202
    settle(cy)

    second = scenes.correct(cy, c, -300)
    expect points_to(second, first.text_at("id")) and not second.contains(d)
    expect scenes.correct(bob, c, -300).text_at("error") == "not_your_pass"
    expect scenes.suspend(sue, 3).status() == 200
    expect scenes.correct(cy, c, -300).text_at("error") == "station_suspended"
  })
}

test "of twenty corrections of one pass at once, one is saved" with scenarios {
  with_rivals([], rivals => {
    Rivals { cy, c, .. } = rivals
    replies = tasks.map_index(20, i => scenes.correct(cy, c, i + 1))
    saved = replies.first_where(reply => reply.status() == 202) else panic("none was saved")
    expect replies.count(reply => points_to(reply, saved.text_at("id"))) == 19
    expect pass_count(cy) == 4
  })
}

test "a pass of another station, satellite or capture doesn't stop a correction" with scenarios {
  with_rivals([], rivals => {
    Rivals { cy, three, c, .. } = rivals
    expect withdraw(cy, c).status() == 202
    expect upload(new_recorder(cy), capture_c(), 0, satellite).status() == 202
    expect upload(three, capture_c(), 0, satellite + 1).status() == 202
    expect upload(three, capture_c() + [0xc0], 0, satellite).status() == 202
    expect scenes.correct(cy, c, -500).status() == 202
  })
}

test "a withdrawn pass keeps its count of damaged records, and its correction has the same"
    with scenarios {
  with_rivals([], rivals => {
    Rivals { cy, three, .. } = rivals
    id = scenes.decoded(cy, upload(three, concat([recording([(100, "v")]), [0xc0], "static"])))
    expect withdraw(cy, id).status() == 202
    settle(cy)
    old_pass = cy.get("/passes/{id}")
    expect old_pass.text_at("status") == "withdrawn"
    expect old_pass.int_at("frames") == 0 and old_pass.int_at("damaged_records") == 1

    reply = scenes.correct(cy, id, -101)
    expect reply.status() == 202
    path = "/passes/{scenes.decoded(cy, reply)}"
    expect cy.get(path).int_at("frames") == 1 and cy.get(path).int_at("damaged_records") == 1
    expect cy.get("{path}/frames").int_at("frames.0.heard_at_us") == -1
  })
}

test "a correction to a pass that's already saved withdraws the old one, and leaves that as it is"
    with scenarios {
  with_rivals([], rivals => {
    Rivals { cy, three, c, .. } = rivals
    uploaded = upload(three, capture_c(), -500, satellite)
    expect uploaded.status() == 202
    d = scenes.decoded(cy, uploaded)

    expect is_receipt(scenes.correct(cy, c, -500, "slip"), 200, d)
    settle(cy)
    expect status_of(cy, c) == "withdrawn"
    expect cy.get("/passes/{c}").text_at("withdrawal.reason") == "slip"
    expect cy.get("/passes/{d}").json_at("corrects") == "null"
  })
}

test "a capture's lost file isn't replaced by sending it again, and a correction doesn't need it"
    with scenarios {
  with_server(() => {
    ann = sign_up("ann")
    (recorder, sent) = (new_recorder(ann), long_capture(100))
    id = scenes.decoded(ann, upload(recorder, sent))
    scenarios.main_host().edit_disk(disk => disk.files.retain((_, it) => not it.starts_with(sent)))
    expect ann.get("/passes/{id}/capture").status() == 503
    expect is_receipt(upload(recorder, sent), 200, id)
    expect ann.get("/passes/{id}/capture").status() == 503

    reply = scenes.correct(ann, id, 5)
    expect reply.status() == 202
    expect ann.get("/passes/{scenes.decoded(ann, reply)}").int_at("frames") == 100
  })
}

test "a correction hears the whole capture, however far the passes before it had got"
    with scenarios {
  set_time_limit(2m)
  pause = each(0s, 3s, 6s, 1m)
  with_server(() => {
    ann = sign_up("ann")
    (recorder, frames) = (new_recorder(ann), 3 * withdrawals.forgotten_per_turn + 1)
    sent = List.filled_by(
      frames,
      i => record(u64(i), "{i}") + if i % 1_000 == 0 { [0xc0, 'x'] } else { [] },
    )
    set_disk_fault(:slow(1s))
    var id = upload(recorder, sent.join(""), offset: 7).text_at("id")
    for offset in [-5, 100] {
      wait(pause)
      id = scenes.correct(ann, id, offset).text_at("id")
    }

    wait(pause)
    kill()
    set_disk_fault(:ok)
    start([])
    settle(ann)
    pass = ann.get("/passes/{id}")
    expect pass.int_at("frames") == frames and pass.int_at("damaged_records") == 4
    first = ann.get("/passes/{id}/frames?limit=1")
    expect first.int_at("frames.0.heard_at_us") == 100
      and first.text_at("frames.0.credit.pass") == id
    expect scores(board()) == [(1, frames)]
  })
}

test "a correction that's ahead of its source's withdrawal takes that work on" {
  var state = state_with_p(recording([(5, "a")]))
  take_turn(edit state, "p")
  withdraw_p(edit state)
  correct_p(edit state, offset: 2)

  for _ in 0..3 { take_turn(edit state, "q") }
  expect state.passes.get("q") is some(pass) and pass.is_finished()
  expect state.ledger.receptions.all().values() == [Reception { at: 7, station: 1, pass: "q" }]
}

test "a long part of a transcript, as an earlier build saved, is replayed a window at a time" {
  var state = state_with_p([])
  withdraw_p(edit state)
  counts = [each(0, 4, 5, 21), 9]
  for part, count in counts {
    state.transcripts.put(("p", part), List.filled_by(count, i => {
      Record { stamp: 1, frame: "{part} {i}".pad_end(4_096).into_bytes() }
    }))
  }

  correct_p(edit state, offset: 2)
  take_turns_until_decoded(edit state, "q")
  expect state.ledger.receptions.count_under("q") == counts.sum()
}
