import tasks
import time
import server/scenarios { Reply, TestClient, anonymous, checkpoint, kill, start, wait }
import ./rivals { Rivals, with_rivals }
import ./scenes

fn is_refusal(reply: Reply, status: Int, code: Str) -> Bool {
  reply.status() == status and reply.text_at("error") == code
}

fn is_suspended(operator: TestClient, station: Int) -> Bool {
  operator.get("/stations/{station}").json_at("suspension") != "null"
}

test "a suspended station shows who suspended it, when and why" with scenarios {
  with_rivals([], rivals => {
    Rivals { bob, cy, sue, .. } = rivals
    asked_at = Moment.from_ms(checkpoint().at)
    reply = scenes.suspend(sue, 3, "bad clock")
    expect reply.status() == 200
    expect reply.int_at("number") == 3 and reply.text_at("name") == "Hilltop"
    expect reply.text_at("suspension.by") == "sue"
    expect reply.text_at("suspension.reason") == "bad clock"
    expect time.parse(reply.text_at("suspension.at")) is some(at) and 0s <= at - asked_at < 1s

    expect cy.get("/stations").json_at("stations.0") == reply.body
    expect bob.get("/stations/3").body == reply.body
    expect not is_suspended(bob, 1)
  })
}

test "a suspension outlasts a restart and its steward, and any steward ends it" with scenarios {
  with_rivals([], rivals => {
    Rivals { sue, raj, .. } = rivals
    first = scenes.suspend(sue, 3, "bad clock")
    kill()
    start(["STEWARDS=raj"])
    expect is_refusal(scenes.reinstate(sue, 3), 403, "not_a_steward")

    again = scenes.suspend(raj, 3, "again")
    expect again.status() == 200 and again.body == first.body
    for _ in 0..2 {
      ended = scenes.reinstate(raj, 3)
      expect ended.status() == 200
      expect ended.body == `{"number":3,"name":"Hilltop","suspension":null}`
    }

    expect scenes.suspend(raj, 3, "again").text_at("suspension.by") == "raj"
  })
}

test "only a steward suspends or reinstates, and a 400 or a 404 comes first" with scenarios {
  with_rivals([], rivals => {
    Rivals { bob, cy, sue, three, .. } = rivals
    for other in [bob, cy] {
      expect is_refusal(scenes.suspend(other, 3), 403, "not_a_steward")
      expect is_refusal(scenes.reinstate(other, 3), 403, "not_a_steward")
    }

    for stranger in [three, anonymous()] {
      expect scenes.suspend(stranger, 3).status() == 401
      expect scenes.reinstate(stranger, 3).status() == 401
      expect stranger.get("/stations/3").status() == 401
    }

    for asker in [sue, bob] {
      for station in [3, 99, 0] {
        for reason in ["", " \t\u{3000}", "x".repeat(201)] {
          expect scenes.suspend(asker, station, reason).status() == 400
        }

        expect asker.post("/stations/{station}/suspend", `{}`).status() == 400
      }

      for unknown in [99, 0] {
        expect scenes.suspend(asker, unknown).status() == 404
        expect scenes.reinstate(asker, unknown).status() == 404
        expect asker.get("/stations/{unknown}").status() == 404
      }
    }

    expect not is_suspended(cy, 3)

    // The limit is in characters.
    expect scenes.suspend(sue, 3, "é".repeat(200)).status() == 200
    expect is_refusal(scenes.suspend(cy, 3), 403, "not_a_steward")
    expect is_refusal(scenes.reinstate(cy, 3), 403, "not_a_steward")
    expect is_suspended(cy, 3)
  })
}

test "two stewards who suspend a station at once are shown the same suspension" with scenarios {
  with_rivals([], rivals => {
    Rivals { cy, sue, raj, .. } = rivals
    replies = simulate(only: [], () => tasks.map([sue, raj], asker => scenes.suspend(asker, 3)))
    expect is_suspended(cy, 3)
    for reply in replies {
      expect reply.status() == 200 and reply.body == cy.get("/stations/3").body
    }
  })
}

test "a station can be suspended and reinstated on a full disk" with scenarios {
  with_rivals([], rivals => {
    Rivals { cy, sue, .. } = rivals
    scenarios.main_host().edit_disk(disk => disk.free_bytes = 0)
    expect cy.post("/stations", `{"name":"Harbor"}`).status() == 507
    expect scenes.suspend(sue, 3).status() == 200 and is_suspended(cy, 3)
    expect scenes.reinstate(sue, 3).status() == 200 and not is_suspended(cy, 3)
  })
}
