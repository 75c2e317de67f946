import tasks
import time
import server/scenarios {
  Reply, TestClient, anonymous, checkpoint, kill, set_disk_fault, start, wait,
}
import ./recorder { long_capture, recording }
import ./rivals { capture_c, Rivals, satellite, with_c, with_c_corrected, with_rivals, without_c }
import ./scenes {
  board, correct, is_barred, is_decoded, is_receipt, is_refusal, issue_key, new_recorder,
  pass_count, recorder_with, scores, settle, sign_up, status_of, upload, with_server, withdraw,
}

fn capture_v() -> List<u8> { recording([(15_000, "v")]) }

fn upload_v(recorder: TestClient) -> Reply { upload(recorder, capture_v(), 0, satellite) }

fn is_suspended(operator: TestClient, station: Int) -> Bool {
  operator.get("/stations/{station}").json_at("suspension") != "null"
}

test "a suspended station shows who suspended it, when and why" with scenarios {
  with_rivals([], rivals => {
    Rivals { bob, cy, sue, .. } = rivals
    asked_at = Moment.from_ms(checkpoint().at)
    reply = scenes.suspend(sue, 3, "bad clock")
    expect reply.status() == 200
    expect reply.int_at("number") == 3 and reply.text_at("name") == "Hilltop"
    expect reply.text_at("suspension.by") == "sue"
    expect reply.text_at("suspension.reason") == "bad clock"
    expect time.parse(reply.text_at("suspension.at")) is some(at) and 0s <= at - asked_at < 1s

    expect cy.get("/stations").json_at("stations.0") == reply.body
    expect bob.get("/stations/3").body == reply.body
    expect not is_suspended(bob, 1)
  })
}

test "a suspension outlasts a restart and its steward, and any steward ends it" with scenarios {
  with_rivals([], rivals => {
    Rivals { sue, raj, .. } = rivals
    first = scenes.suspend(sue, 3, "bad clock")
    kill()
    start(["STEWARDS=raj"])
    expect is_refusal(scenes.reinstate(sue, 3), 403, "not_a_steward")

    again = scenes.suspend(raj, 3, "again")
    expect again.status() == 200 and again.body == first.body
    for _ in 0..2 {
      ended = scenes.reinstate(raj, 3)
      expect ended.status() == 200
      expect ended.body == `{"number":3,"name":"Hilltop","suspension":null}`
    }

    expect scenes.suspend(raj, 3, "again").text_at("suspension.by") == "raj"
  })
}

test "only a steward suspends or reinstates, and a 400 or a 404 comes first" with scenarios {
  with_rivals([], rivals => {
    Rivals { bob, cy, sue, three, .. } = rivals
    for other in [bob, cy] {
      expect is_refusal(scenes.suspend(other, 3), 403, "not_a_steward")
      expect is_refusal(scenes.reinstate(other, 3), 403, "not_a_steward")
    }

    for stranger in [three, anonymous()] {
      expect scenes.suspend(stranger, 3).status() == 401
      expect scenes.reinstate(stranger, 3).status() == 401
      expect stranger.get("/stations/3").status() == 401
    }

    for asker in [sue, bob] {
      for station in [3, 99, 0] {
        for reason in ["", " \t\u{3000}", "x".repeat(201)] {
          expect scenes.suspend(asker, station, reason).status() == 400
        }

        expect asker.post("/stations/{station}/suspend", `{}`).status() == 400
      }

      for unknown in [99, 0] {
        expect scenes.suspend(asker, unknown).status() == 404
        expect scenes.reinstate(asker, unknown).status() == 404
        expect asker.get("/stations/{unknown}").status() == 404
      }
    }

    expect not is_suspended(cy, 3)

    // The limit is in characters.
    expect scenes.suspend(sue, 3, "é".repeat(200)).status() == 200
    expect is_refusal(scenes.suspend(cy, 3), 403, "not_a_steward")
    expect is_refusal(scenes.reinstate(cy, 3), 403, "not_a_steward")
    expect is_suspended(cy, 3) and is_barred(upload_v(three))
  })
}

test "two stewards who suspend a station at once are shown the same suspension" with scenarios {
  with_rivals([], rivals => {
    Rivals { cy, sue, raj, .. } = rivals
    replies = simulate(only: [], () => tasks.map([sue, raj], asker => scenes.suspend(asker, 3)))
    expect is_suspended(cy, 3)
    for reply in replies {
      expect reply.status() == 200 and reply.body == cy.get("/stations/3").body
    }
  })
}

test "a station can be suspended and reinstated on a full disk" with scenarios {
  with_rivals([], rivals => {
    Rivals { cy, sue, .. } = rivals
    scenarios.main_host().edit_disk(disk => disk.free_bytes = 0)
    expect cy.post("/stations", `{"name":"Harbor"}`).status() == 507
    expect scenes.suspend(sue, 3).status() == 200 and is_suspended(cy, 3)
    expect scenes.reinstate(sue, 3).status() == 200 and not is_suspended(cy, 3)
  })
}

test "a suspended station adds no pass, and keeps its credits until they're beaten" with scenarios {
  with_rivals([], rivals => {
    Rivals { cy, sue, one, three, c, .. } = rivals
    expect scenes.suspend(sue, 3).status() == 200
    expect is_barred(upload_v(three)) and is_barred(upload(three, []))
    repeat = upload(three, capture_c(), -5_000, satellite)
    expect is_receipt(repeat, 200, c)
    settle(cy)
    expect pass_count(cy) == 3 and scores(board()) == [(3, 4)] and rivals.credits() == with_c
    expect cy.get("/passes/{c}/capture").bytes() == capture_c()

    _ = scenes.decoded(cy, upload(one, recording([(1_000, "x")]), 0, satellite))
    expect scores(board()) == [(3, 3), (1, 1)]
  })
}

test "a suspended station can't undo a withdrawal until it's reinstated" with scenarios {
  with_rivals([], rivals => {
    Rivals { cy, sue, raj, three, c, .. } = rivals
    first = scenes.suspend(sue, 3, "bad clock")
    expect is_barred(correct(cy, c, -500))
    same = correct(cy, c, -5_000)
    expect is_receipt(same, 200, c)
    settle(cy)
    expect status_of(cy, c) == "decoded" and cy.get("/passes/{c}").json_at("withdrawal") == "null"

    expect withdraw(sue, c).status() == 202
    settle(cy)
    expect scores(board()) == [(2, 2), (1, 1)]
    expect is_barred(correct(cy, c, -5_000))
    expect upload(three, capture_c(), -5_000, satellite).status() == 200
    settle(cy)
    expect rivals.credits() == without_c and pass_count(cy) == 3

    kill()
    start(["STEWARDS=raj"])
    key = issue_key(cy, 3)
    for recorder in [three, recorder_with(key)] { expect is_barred(upload_v(recorder)) }
    expect cy.delete("/stations/3/keys/{key.text_at("id")}").status() == 204
    expect scenes.suspend(raj, 3, "again").body == first.body

    for _ in 0..2 {
      expect scenes.reinstate(raj, 3).json_at("suspension") == "null"
    }

    expect correct(cy, c, -500).status() == 202
    settle(cy)
    expect upload_v(three).status() == 202
    settle(cy)
    expect rivals.credits() == ["v@15000 by 3"] + with_c_corrected
  })
}

test "a suspended station's correction to a pass that it has still withdraws the old one"
    with scenarios {
  with_rivals([], rivals => {
    Rivals { cy, sue, three, c, .. } = rivals
    d = scenes.decoded(cy, upload(three, capture_c(), -500, satellite))
    expect scenes.suspend(sue, 3).status() == 200
    reply = correct(cy, c, -500)
    expect is_receipt(reply, 200, d)
    settle(cy)
    expect status_of(cy, c) == "withdrawn" and rivals.credits() == with_c_corrected
    expect withdraw(cy, d).status() == 202
  })
}

test "a withdrawn credit goes to the earliest reception, even a suspended station's"
    with scenarios {
  with_rivals([], rivals => {
    Rivals { sue, c, .. } = rivals
    expect scenes.suspend(sue, 2).status() == 200
    expect withdraw(sue, c).status() == 202
    settle(sue)
    expect rivals.credits() == without_c and scores(board()) == [(2, 2), (1, 1)]
  })
}

test "a suspension comes ahead of the allowance, and leaves other stations theirs" with scenarios {
  with_rivals(["PASSES_PER_DAY=2"], rivals => {
    Rivals { cy, sue, three, c, .. } = rivals
    four = new_recorder(cy)
    expect scenes.suspend(sue, 3).status() == 200
    expect is_barred(upload_v(three))
    expect upload_v(four).status() == 202
    expect is_barred(upload_v(three)) and is_barred(correct(cy, c, -500))

    expect scenes.reinstate(sue, 3).status() == 200
    expect is_refusal(upload_v(three), 429, "daily_limit")
  })
}

test "an upload that's still arriving is judged when it ends" with scenarios {
  ends_suspended = each(true, false)
  with_rivals([], rivals => {
    Rivals { cy, sue, three, .. } = rivals
    if not ends_suspended { expect scenes.suspend(sue, 3).status() == 200 }
    (slow, _) = tasks.all(
      () => upload_v(three.with_slow_body(10s)),
      () => {
        wait(5s)
        reply = if ends_suspended { scenes.suspend(sue, 3) } else { scenes.reinstate(sue, 3) }
        expect reply.status() == 200
      },
    )

    if ends_suspended {
      expect is_barred(slow) and pass_count(cy) == 3
    } else {
      expect slow.status() == 202 and pass_count(cy) == 4
    }
  })
}

test "an upload and a correction that race a suspension are saved before it, or refused"
    with scenarios {
  set_time_limit(5m)
  with_rivals([], rivals => {
    Rivals { cy, sue, three, c, .. } = rivals
    (uploaded, corrected, once_suspended) = simulate(
      only: [],
      () => tasks.all(
        () => upload_v(three),
        () => correct(cy, c, -500),
        () => {
          expect scenes.suspend(sue, 3).status() == 200
          pass_count(sue)
        },
      ),
    )

    settle(cy)
    for reply in [uploaded, corrected] { expect reply.status() == 202 or is_barred(reply) }
    added = [uploaded, corrected].count(reply => reply.status() == 202)
    expect once_suspended == 3 + added and pass_count(cy) == once_suspended
    expect status_of(cy, c) == if corrected.status() == 202 { "withdrawn" } else { "decoded" }
  })
}

test "whatever fails, an acknowledged suspension holds" with scenarios {
  set_time_limit(5m)
  with_rivals([], rivals => {
    Rivals { cy, sue, three, .. } = rivals
    reply = simulate(() => scenes.suspend(sue, 3))
    scenarios.power_loss()
    start([])
    if reply.end is :status(200) or is_suspended(cy, 3) {
      expect is_suspended(cy, 3) and is_barred(upload_v(three))
    } else {
      expect upload_v(three).status() == 202
    }
  })
}

test "a steward can suspend and reinstate their own station" with scenarios {
  with_server(() => {
    (ann, bob, cy) = (sign_up("ann"), sign_up("bob"), sign_up("cy"))
    (_, _, three) = (new_recorder(ann), new_recorder(bob), new_recorder(cy))
    kill()
    start(["STEWARDS=cy"])

    expect scenes.suspend(cy, 3).text_at("suspension.by") == "cy"
    expect is_barred(upload(three, recording([(100, "v")])))
    expect scenes.reinstate(cy, 3).status() == 200
    expect upload(three, recording([(100, "v")])).status() == 202
  })
}

test "a pass that was saved before its station was suspended is still decoded" with scenarios {
  (is_corrected, is_killed) = (each(false, true), each(false, true))
  with_server(() => {
    (sue, _) = scenes.appoint_stewards()
    ann = sign_up("ann")
    recorder = new_recorder(ann)
    set_disk_fault(:slow(1s))
    var id = upload(recorder, long_capture(200)).text_at("id")
    if is_corrected { id = correct(ann, id, 1).text_at("id") }
    expect scenes.suspend(sue, 1).status() == 200
    expect ann.get("/passes/{id}").int_at("frames") < 200

    if is_killed { kill() }
    set_disk_fault(:ok)
    if is_killed { start([]) }
    settle(ann)
    expect is_decoded(ann, id) and scores(board()) == [(1, 200)]
  })
}
