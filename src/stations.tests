import tasks
import server/scenarios { anonymous, checkpoint, count_writes_containing, kill, start }
import server/two_worlds
import ./scenes { issue_key, new_recorder, recorder_with, register, sign_up, upload, with_server }

test "stations are numbered in the order that they register, across a crash" with scenarios {
  with_server(() => {
    (ann, bo) = (sign_up("ann"), sign_up("bo"))
    expect register(ann, "Hilltop") == 1
    kill()
    start([])
    expect register(bo, "Harbor") == 2
  })
}

test "stations that register at the same time get different numbers" with scenarios {
  with_server(() => {
    ann = sign_up("ann")
    numbers = simulate(only: [], () => tasks.map_index(3, _ => register(ann, "Hilltop")))
    expect numbers.sorted() == [1, 2, 3]
  })
}

test "a station needs an operator and a name" with scenarios {
  with_server(() => {
    expect anonymous().post("/stations", `{"name":"Hilltop"}`).status() == 401
    expect sign_up("ann").post("/stations", `{"name":" "}`).status() == 400
  })
}

test "an operator's 101st station is refused, and uses up no number" with scenarios {
  with_server(() => {
    ann = sign_up("ann")
    for number in 1..=100 { expect register(ann, "Hilltop") == number }
    expect ann.post("/stations", `{"name":"Harbor"}`).status() == 409
    expect register(sign_up("bo"), "Harbor") == 101
  })
}

test "an operator's list has only their own stations" with scenarios {
  with_server(() => {
    (ann, bo) = (sign_up("ann"), sign_up("bo"))
    _ = register(ann, "Hilltop")
    _ = register(bo, "Harbor")
    expect bo.get("/stations").body
      == `{"stations":[{"number":2,"name":"Harbor","suspension":null}]}`
  })
}

test "any operator can see a station, as its own operator's list shows it" with scenarios {
  with_server(() => {
    (ann, bo) = (sign_up("ann"), sign_up("bo"))
    recorder = new_recorder(ann)
    for operator in [ann, bo] {
      expect operator.get("/stations/1").body == ann.get("/stations").json_at("stations.0")
    }

    for unknown in ["2", "0", "one"] { expect bo.get("/stations/{unknown}").status() == 404 }
    for stranger in [recorder, anonymous()] { expect stranger.get("/stations/1").status() == 401 }
  })
}

test "only a station's operator can make, list or revoke its keys" with scenarios {
  with_server(() => {
    (ann, bo) = (sign_up("ann"), sign_up("bo"))
    (hilltop, harbor) = (register(ann, "Hilltop"), register(bo, "Harbor"))
    id = issue_key(ann, hilltop).text_at("id")

    expect issue_key(bo, hilltop).status() == 403
    expect issue_key(bo, 3).status() == 404
    expect bo.get("/stations/{hilltop}/keys").status() == 403
    expect bo.delete("/stations/{hilltop}/keys/{id}").status() == 403
    expect bo.delete("/stations/{harbor}/keys/{id}").status() == 404
    expect ann.get("/stations/{hilltop}/keys").int_at("keys.size") == 1

    expect ann.delete("/stations/{hilltop}/keys/{id}").status() == 204
    expect ann.get("/stations/{hilltop}/keys").int_at("keys.size") == 0
  })
}

test "making a key takes the password, and a key can't manage stations" with scenarios {
  with_server(() => {
    ann = sign_up("ann")
    keys = "/stations/{register(ann, "Hilltop")}/keys"
    expect ann.post(keys, `{"label":"shed","password":"a wrong guess"}`).status() == 403

    recorder = recorder_with(issue_key(ann, 1))
    expect recorder.get(keys).status() == 401
    expect recorder.post("/stations", `{"name":"Harbor"}`).status() == 401
  })
}

test "nobody else can tell whether a station has a key" with scenarios {
  set_time_limit(5m)
  two_worlds.run(with_server, worlds => {
    (ann, bo) = (sign_up("ann"), sign_up("bo"))
    hilltop = register(ann, "Hilltop")
    rival = new_recorder(bo)
    _ = worlds.secretly(
      owner: ann,
      outsiders: [bo, rival, anonymous()],
      () => issue_key(ann, hilltop),
    )
    worlds.also_get(["/stations/{hilltop}/keys"])
  })
}

test "a stranger's refusal doesn't show that a station has all of its keys" with scenarios {
  with_server(() => {
    (ann, bo) = (sign_up("ann"), sign_up("bo"))
    hilltop = register(ann, "Hilltop")
    with_no_keys = issue_key(bo, hilltop)
    for _ in 0..100 { expect issue_key(ann, hilltop).status() == 201 }
    expect issue_key(ann, hilltop).status() == 409

    with_all_keys = issue_key(bo, hilltop)
    expect with_all_keys.status() == 403 and with_all_keys.body == with_no_keys.body
  })
}

test "a key or a password is never saved or logged" with scenarios {
  with_server(() => {
    since = checkpoint()
    ann = sign_up("ann")
    key = issue_key(ann, register(ann, "Hilltop"))
    expect upload(recorder_with(key), []).status() == 202
    expect upload(recorder_with(key), [], satellite: 0).status() == 400

    expect count_writes_containing("Hilltop") > 0  // So the search can find what is saved.
    for secret in [key.text_at("key"), "ann password", "ann+password"] {
      expect count_writes_containing(secret) == 0 and since.places_reached(secret).is_empty()
    }
  })
}
