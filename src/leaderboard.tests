import tasks
import server/scenarios { anonymous, wait }
import ./recorder { recording }
import ./scenes { board, decoded, new_recorder, pass_count, scores, sign_up, upload, with_server }

test "stations are ranked by their credits, and a late upload moves them" with scenarios {
  with_server(() => {
    expect board().body == `{"frames":0,"stations":[],"next":null}`
    ann = sign_up("ann")
    (one, two, three) = (new_recorder(ann), new_recorder(ann), new_recorder(ann))
    _ = decoded(ann, upload(three, recording([(5, "a"), (5, "b")])))
    _ = decoded(ann, upload(two, recording([(5, "c")])))
    _ = decoded(ann, upload(one, recording([(5, "d"), (6, "a")])))
    expect scores(board()) == [(3, 2), (1, 1), (2, 1)]
    expect [0, 1, 2].map(i => board().int_at("stations.{i}.rank")) == [1, 2, 2]

    next = anonymous().get("/leaderboard?limit=2").text_at("next")
    expect anonymous().get("/leaderboard?from={next}").json_at("stations")
      == `[{"rank":2,"station":2,"name":"Hilltop","credits":1}]`

    _ = decoded(ann, upload(two, recording([(4, "a"), (4, "b")])))
    expect scores(board()) == [(2, 3), (1, 1)] and board().int_at("frames") == 4
  })
}

test "decoding a capture again counts no frame twice" with scenarios {
  with_server(() => {
    ann = sign_up("ann")
    (station, sent) = (new_recorder(ann), recording([(5, "a"), (6, "b")]))

    // A new offset or a spare marker makes a new pass, which is decoded from the start.
    for offset in [0, 0, 1, -1] { _ = decoded(ann, upload(station, sent, offset)) }
    _ = decoded(ann, upload(station, sent + [0xc0]))
    expect scores(board()) == [(1, 2)] and board().int_at("frames") == 2
  })
}

// By station. Station 1 wins "tie", 2 wins "b", and 3 wins "a" and "c".
fn rival_captures() -> List<List<u8>> {
  [
    recording([(9, "a"), (5, "tie")]),
    recording([(8, "a"), (3, "b"), (5, "tie")]),
    recording([(7, "a"), (4, "b"), (5, "tie"), (1, "c")]),
  ]
}

test "stations that upload at the same time get the same credits in any order" with scenarios {
  with_server(() => {
    ann = sign_up("ann")
    stations = List.filled_by(3, _ => new_recorder(ann))
    simulate(only: [], () => {
      tasks.each_index(3, i => { _ = decoded(ann, upload(stations[i], rival_captures()[i])) })
    })

    expect scores(board()) == [(3, 2), (1, 1), (2, 1)]
  })
}

test "whatever fails, an acknowledged upload is decoded and a retry counts nothing twice"
    with scenarios {
  set_time_limit(5m)
  with_server(() => {
    ann = sign_up("ann")
    stations = List.filled_by(3, _ => new_recorder(ann))

    // The padding puts the frames in a second window, after one with a damaged record.
    captures = rival_captures().map(frames => concat([[0xc0], "x".repeat(20_000), frames]))
    replies = simulate(() => {
      sent = tasks.map_index(3, i => upload(stations[i], captures[i]))
      wait(1s)
      sent
    })

    for reply in replies {
      if reply.end is :status(202) { _ = decoded(ann, reply) }
    }

    // A recorder that got no reply can't tell if its upload was saved, so it sends it again.
    for i in 0..3 {
      pass = ann.get("/passes/{decoded(ann, upload(stations[i], captures[i]))}")
      expect pass.int_at("frames") == i + 2 and pass.int_at("damaged_records") == 1
    }

    expect pass_count(ann) == 3
    expect scores(board()) == [(3, 2), (1, 1), (2, 1)] and board().int_at("frames") == 4
  })
}

test "an open page is told of each new leaderboard, even hours later" with scenarios {
  with_server(() => {
    ann = sign_up("ann")
    (one, two) = (new_recorder(ann), new_recorder(ann))
    live = anonymous().stream("/leaderboard/live")
    expect live.read_for(2s).size == 1

    _ = upload(one, recording([(5, "a")]))
    expect live.read_for(2s).size == 1 and scores(board()) == [(1, 1)]

    wait(3h)
    expect live.read_for(30s).is_empty()
    _ = upload(two, recording([(4, "a")]))
    expect live.read_for(2s).size == 1 and scores(board()) == [(2, 1)]
  })
}
