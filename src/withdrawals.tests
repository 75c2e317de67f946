import tasks
import time
import server/scenarios { anonymous, checkpoint, consistently, kill, set_disk_fault, start, wait }
import ./by_hand { state_with_p, take_turn, withdraw_p }
import ./decoding
import ./recorder { long_capture, record, recording }
import ./rivals { capture_c, Rivals, satellite, with_c, with_rivals, without_c }
import ./scenes {
  board, is_receipt, is_refusal, new_recorder, pass_count, scores, settle, sign_up, status_of,
  upload, with_server,
}
import ./state { window_bytes }

test "a withdrawn pass gives its credits back, and stays listed" with scenarios {
  with_rivals([], rivals => {
    Rivals { cy, sue, three, a, c, .. } = rivals
    expect rivals.credits() == with_c
    w = cy.get("/passes/{c}/frames").text_at("frames.3.id")
    pages = [anonymous().stream("/leaderboard/live"), cy.stream("/passes/{a}/live")]
    for page in pages { expect page.read_for(2s).size == 1 }

    asked_at = Moment.from_ms(checkpoint().at)
    reply = scenes.withdraw(cy, c, "typo")
    expect is_receipt(reply, 202, c)
    expect reply.text_at("status") == "withdrawing"
    settle(cy)

    expect rivals.credits() == without_c
    ranking = board()
    expect ranking.int_at("frames") == 3 and scores(ranking) == [(2, 2), (1, 1)]
    expect cy.get("/frames/{w}/receptions").status() == 404
    for page in pages { expect not page.read_for(2s).is_empty() }

    shown = cy.get("/passes/{c}")
    expect shown.text_at("status") == "withdrawn" and shown.int_at("frames") == 0
    expect shown.text_at("withdrawal.by") == "cy" and shown.text_at("withdrawal.reason") == "typo"
    expect time.parse(shown.text_at("withdrawal.at")) is some(at) and 0s <= at - asked_at < 1s
    expect cy.get("/passes/{a}").json_at("withdrawal") == "null"
    expect cy.get("/passes/{c}/capture").bytes() == capture_c()

    again = scenes.withdraw(sue, c, "again")
    expect again.status() == 200 and again.body == shown.body

    repeat = upload(three, capture_c(), -5_000, satellite)
    expect is_receipt(repeat, 200, c)
    settle(cy)
    expect rivals.credits() == without_c and pass_count(cy) == 3
  })
}

test "a refused withdrawal changes nothing" with scenarios {
  with_rivals([], rivals => {
    Rivals { bob, cy, three, c, .. } = rivals
    before = cy.get("/passes").body
    refused = scenes.withdraw(bob, c)
    expect is_refusal(refused, 403, "not_your_pass")
    for stranger in [three, anonymous()] { expect scenes.withdraw(stranger, c).status() == 401 }
    for reason in ["", " \t\u{3000}", "x".repeat(201)] {
      expect scenes.withdraw(cy, c, reason).status() == 400
    }

    expect cy.post("/passes/{c}/withdraw", `{}`).status() == 400
    expect scenes.withdraw(cy, "nothing").status() == 404
    expect cy.get("/passes").body == before and rivals.credits() == with_c

    // The limit is in characters. Asking again is still only for those who may ask.
    expect scenes.withdraw(cy, c, "é".repeat(200)).status() == 202
    expect scenes.withdraw(bob, c).status() == 403
  })
}

test "a withdrawal uses none of the allowance, and refunds none" with scenarios {
  with_rivals(["PASSES_PER_DAY=2"], rivals => {
    Rivals { cy, three, c, .. } = rivals
    expect scenes.withdraw(cy, c).status() == 202
    empty = upload(three, [])
    expect empty.status() == 202

    reply = scenes.withdraw(cy, empty.text_at("id"))
    expect reply.status() == 202 and reply.text_at("status") == "withdrawn"
    expect upload(three, "more").status() == 429
  })
}

test "a full disk refuses a withdrawal, and even an upload that's a repeat" with scenarios {
  with_rivals([], rivals => {
    Rivals { cy, sue, three, c, .. } = rivals
    scenarios.main_host().edit_disk(disk => disk.free_bytes = 0)
    for asker in [cy, sue] { expect scenes.withdraw(asker, c).status() == 507 }
    expect upload(three, capture_c(), -5_000, satellite).status() == 507
    expect rivals.credits() == with_c
  })
}

test "a steward can empty the pool, and a frame that's heard again has its old id" with scenarios {
  with_rivals([], rivals => {
    Rivals { sue, one, a, b, c, .. } = rivals
    w = sue.get("/passes/{c}/frames").text_at("frames.3.id")
    set_disk_fault(:slow(100ms))
    replies = simulate(only: [], () => tasks.map([c, a, b], pass => scenes.withdraw(sue, pass)))
    for reply in replies {
      expect reply.status() == 202 and reply.text_at("withdrawal.by") == "sue"
    }

    settle(sue)
    expect board().body == `{"frames":0,"stations":[],"next":null}`

    id = scenes.decoded(sue, upload(one, recording([(20_000, "w")]), 0, satellite))
    expect rivals.credits() == ["w@20000 by 1"]
    expect sue.get("/passes/{id}/frames").text_at("frames.0.id") == w
  })
}

test "of two who withdraw a pass at once, one gets 202 and is named" with scenarios {
  with_rivals([], rivals => {
    Rivals { cy, sue, c, .. } = rivals
    replies = simulate(only: [], () => tasks.map([cy, sue], asker => scenes.withdraw(asker, c)))
    expect replies.map(reply => reply.status()).sorted() == [200, 202]
    for reply in replies {
      expect reply.text_at("withdrawal.by") == if replies[0].status() == 202 { "cy" } else { "sue" }
    }
  })
}

test "whatever fails, an acknowledged withdrawal is finished" with scenarios {
  set_time_limit(5m)
  with_rivals([], rivals => {
    Rivals { cy, c, .. } = rivals
    reply = simulate(() => {
      sent = scenes.withdraw(cy, c)
      wait(1s)
      sent
    })

    settle(cy)
    is_withdrawn = reply.end is :status(202) or status_of(cy, c) == "withdrawn"
    expect rivals.credits() == if is_withdrawn { without_c } else { with_c }
    expect scores(board()) == if is_withdrawn { [(2, 2), (1, 1)] } else { [(3, 4)] }
  })
}

test "a pass that's withdrawn as it decodes goes no further, even after a crash" with scenarios {
  with_server(() => {
    ann = sign_up("ann")
    recorder = new_recorder(ann)
    set_disk_fault(:slow(1s))
    id = upload(recorder, long_capture(200)).text_at("id")
    wait(4s)
    reply = scenes.withdraw(ann, id)
    expect reply.text_at("status") == "withdrawing" and 0 < reply.int_at("frames") < 200

    if each(true, false) {
      kill()
      set_disk_fault(:ok)
      start([])
    }

    expect consistently(
      20s,
      () => ann.get("/passes/{id}").int_at("frames") <= reply.int_at("frames"),
    )
    expect status_of(ann, id) == "withdrawn"
    expect board().body == `{"frames":0,"stations":[],"next":null}`
  })
}

test "a window that was decoded before its pass was withdrawn isn't saved" {
  var state = state_with_p(recording([(1, "a")]))
  turn = turns.next_turn(state, "p")
  withdraw_p(edit state)
  turns.advance(edit state, "p", turn)
  expect turn is :decode(window) and window.heard.size == 1
  expect state.ledger.frames.size() == 0
}

test "a withdrawn pass keeps what it heard as it was stamped, and the windows that it had left" {
  var sent = recording([(9, "a"), (5, "a")])
  sent.grow_to(window_bytes + 1, 0xc0)
  var state = state_with_p(sent, offset: -40)
  take_turn(edit state, "p")
  withdraw_p(edit state)

  expect decoding.next_window(state, "p") is none
  take_turn(edit state, "p")
  expect state.transcripts.get(("p", 0)) == some([Record { stamp: 5, frame: ['a'] }])
  expect state.undecoded.all().keys() == [("p", window_bytes)]
}

test "a long withdrawal holds up no other station, and its scores always add up" with scenarios {
  set_time_limit(2m)
  with_server(() => {
    ann = sign_up("ann")
    (busy, rival, quiet) = (new_recorder(ann), new_recorder(ann), new_recorder(ann))
    frames = 10 * forgotten_per_turn + 1
    sent = List.filled_by(frames, i => record(u64(i), "{i}"))
    id = scenes.decoded(ann, upload(busy, sent.join("")))
    _ = scenes.decoded(ann, upload(rival, sent[..300].join(""), offset: 1))

    set_disk_fault(:slow(1s))
    expect scenes.withdraw(ann, id).status() == 202
    _ = scenes.decoded(ann, upload(quiet, recording([(1, "a")])))
    expect status_of(ann, id) == "withdrawing"

    // Each turn is announced.
    live = anonymous().stream("/leaderboard/live")
    expect live.read_for(3s).size > 1
    ranking = board()
    expect scores(ranking).sum(((_, credits)) => credits) == ranking.int_at("frames") < frames
    expect status_of(ann, id) == "withdrawing"

    kill()
    set_disk_fault(:ok)
    start([])
    settle(ann)
    expect scores(board()) == [(2, 300), (3, 1)]
  })
}
