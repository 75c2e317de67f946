import error
import settings
import sim
import system { FakeDisk }
import tasks
import server/rules
import server/saved_state_disk
import server/scenarios { TestClient, anonymous, consistently, kill, set_disk_fault, start, wait }
import ./allowance { Allowance }
import ./by_hand {
  correct_p, state_with_p, take_turn, take_turns_until_decoded, upload_of, withdraw_p,
}
import ./recorder { long_capture, record, recording }
import ./scenes {
  board, is_decoded, new_recorder, scores, settle, sign_up, status_of, upload, with_server,
  withdraw,
}
import ./state { Station }
import ./stewards { Stewards }
import ./uploads

test "a pass counts its unique frames and its damaged records" with scenarios {
  with_server(() => {
    ann = sign_up("ann")
    sent = concat([recording([(1, "a"), (2, "b"), (3, "a")]), [0xc0], "static"])
    id = scenes.decoded(ann, upload(new_recorder(ann), sent, offset: -40, satellite: 9))

    pass = ann.get("/passes/{id}")
    expect pass.int_at("frames") == 2 and pass.int_at("damaged_records") == 1
    expect pass.int_at("station") == 1 and pass.int_at("satellite") == 9
    expect pass.int_at("clock_offset_us") == -40 and pass.int_at("capture_bytes") == sent.size
    expect ann.get("/passes/nothing").status() == 404
  })
}

test "a capture with no records is a pass with no frames" with scenarios {
  with_server(() => {
    ann = sign_up("ann")
    id = scenes.decoded(ann, upload(new_recorder(ann), "x".repeat(each(0, 1, window_bytes))))
    expect ann.get("/passes/{id}").int_at("frames") == 0
  })
}

test "a long capture is finished after a crash in the middle of decoding" with scenarios {
  with_server(() => {
    ann = sign_up("ann")
    recorder = new_recorder(ann)
    set_disk_fault(:slow(1s))
    reply = upload(recorder, long_capture(200))
    path = "/passes/{reply.text_at("id")}"
    wait(4s)
    expect 0 < ann.get(path).int_at("frames") < 200

    kill()
    set_disk_fault(:ok)
    start([])
    _ = scenes.decoded(ann, reply)
    expect ann.get(path).int_at("frames") == 200 and ann.get(path).int_at("damaged_records") == 0
  })
}

test "credits count, and open pages are told, before a pass is finished" with scenarios {
  with_server(() => {
    ann = sign_up("ann")
    recorder = new_recorder(ann)
    set_disk_fault(:slow(2s))
    id = upload(recorder, long_capture(200)).text_at("id")
    pages = [anonymous().stream("/leaderboard/live"), ann.stream("/passes/{id}/live")]
    for page in pages { expect page.read_for(4s).size > 1 }  // The first is sent as it opens.

    expect scores(board()) is [(1, credits)] and 0 < credits < 200
    expect not is_decoded(ann, id)
  })
}

test "a busy station doesn't hold up another" with scenarios {
  with_server(() => {
    ann = sign_up("ann")
    (busy, quiet) = (new_recorder(ann), new_recorder(ann))
    set_disk_fault(:slow(100ms))
    backlog = tasks.map_index(6, i => upload(busy, long_capture(160, "{i}-")).text_at("id"))

    id = upload(quiet, recording([(1, "a")])).text_at("id")
    wait(1s)
    expect is_decoded(ann, id)
    expect backlog.count(pass => is_decoded(ann, pass)) <= 1
  })
}

// How many frames each station's passes have had decoded, all read at one moment.
fn frames_by_station(operator: TestClient, stations: Size) -> List<Int> {
  listed = operator.get("/passes?limit=200")
  var frames = List.filled(stations, 0)
  for i in 0..listed.int_at("passes.size") {
    frames[listed.int_at("passes.{i}.station") - 1] += listed.int_at("passes.{i}.frames")
  }

  frames
}

// At most this many of `long_capture`'s frames start in one window.
const window_frames = 17

test "with more busy stations than turns at once, each gets a window in turn" with scenarios {
  set_time_limit(2m)
  are_all_anns = each(false, true)
  with_server(() => {
    ann = sign_up("ann")
    busy = List.filled_by(2 * turns_at_once + 1, i => {
      new_recorder(if are_all_anns { ann } else { sign_up("operator{i}") })
    })

    quiet = new_recorder(ann)
    set_disk_fault(:slow(100ms))

    // The first station splits its backlog into six passes, which mustn't earn it more turns.
    tasks.each_index(busy.size + 5, i => {
      _ = upload(busy[max(i - 5, 0)], long_capture(30 * 16, "{i}-"))
    })

    // Decoding goes on as the quiet station uploads, so count from when that's acknowledged.
    id = upload(quiet, recording([(1, "a")])).text_at("id")
    at_upload = frames_by_station(ann, busy.size + 1)
    while not is_decoded(ann, id) { wait(20ms) }
    when_decoded = frames_by_station(ann, busy.size + 1)
    for i in 0..busy.size { expect when_decoded[i] - at_upload[i] <= 2 * window_frames }

    wait(if are_all_anns { 8s } else { 3s })  // One operator has one turn at a time.
    later = frames_by_station(ann, busy.size + 1)
    gains = List.filled_by(busy.size, i => later[i] - when_decoded[i])
    expect gains.all(gain => gain >= 4 * window_frames)
    expect gains.all(gain => gains.all(other => gain - other <= 2 * window_frames))
  })
}

// Pass "p" has a whole window to decode, and then one more byte.
fn state_with_two_windows() -> State { state_with_p("x".repeat(window_bytes + 1)) }

fn decode_from(state: State) -> Window {
  decode_window("p", next_window(state, "p") else panic("a window is left"))
}

test "a window's bytes are dropped once it has been decoded" {
  var state = state_with_two_windows()
  for left in [1, 0] {
    save_window(edit state, "p", decode_from(state))
    expect state.undecoded.size() == left
  }
}

test "a window that's saved twice can't make its pass skip the next" {
  var state = state_with_two_windows()
  window = decode_from(state)
  save_window(edit state, "p", window)
  sim.allow_panics(1)
  expect tasks.isolated(() => {
    var again = copy state
    save_window(edit again, "p", window)
  }) fails tasks.StopReport { .. }
}

test "a pass that's withdrawn as it decodes goes no further, even after a crash" with scenarios {
  with_server(() => {
    ann = sign_up("ann")
    recorder = new_recorder(ann)
    set_disk_fault(:slow(1s))
    id = upload(recorder, long_capture(200)).text_at("id")
    wait(4s)
    reply = withdraw(ann, id)
    expect reply.text_at("status") == "withdrawing" and 0 < reply.int_at("frames") < 200

    if each(true, false) {
      kill()
      set_disk_fault(:ok)
      start([])
    }

    expect consistently(
      20s,
      () => ann.get("/passes/{id}").int_at("frames") <= reply.int_at("frames"),
    )
    expect status_of(ann, id) == "withdrawn"
    expect board().body == `{"frames":0,"stations":[],"next":null}`
  })
}

test "a window that was decoded before its pass was withdrawn isn't saved" {
  var state = state_with_p(recording([(1, "a")]))
  turn = next_turn(state, "p")
  withdraw_p(edit state)
  advance(edit state, "p", turn)
  expect turn is :decode(window) and window.heard.size == 1
  expect state.ledger.frames.size() == 0
}

test "a withdrawn pass keeps what it heard as it was stamped, and the windows that it had left" {
  var sent = recording([(9, "a"), (5, "a")])
  sent.grow_to(window_bytes + 1, 0xc0)
  var state = state_with_p(sent, offset: -40)
  take_turn(edit state, "p")
  withdraw_p(edit state)

  expect next_window(state, "p") is none
  take_turn(edit state, "p")
  expect state.transcripts.get(("p", 0)) == some([capture.Record { stamp: 5, frame: ['a'] }])
  expect state.undecoded.all().keys() == [("p", window_bytes)]
}

test "a long withdrawal holds up no other station, and its scores always add up" with scenarios {
  set_time_limit(2m)
  with_server(() => {
    ann = sign_up("ann")
    (busy, rival, quiet) = (new_recorder(ann), new_recorder(ann), new_recorder(ann))
    frames = 10 * forgotten_per_turn + 1
    sent = List.filled_by(frames, i => record(u64(i), "{i}"))
    id = scenes.decoded(ann, upload(busy, sent.join("")))
    _ = scenes.decoded(ann, upload(rival, sent[..300].join(""), offset: 1))

    set_disk_fault(:slow(1s))
    expect withdraw(ann, id).status() == 202
    _ = scenes.decoded(ann, upload(quiet, recording([(1, "a")])))
    expect status_of(ann, id) == "withdrawing"

    // Each turn is announced.
    live = anonymous().stream("/leaderboard/live")
    expect live.read_for(3s).size > 1
    ranking = board()
    expect scores(ranking).sum(((_, credits)) => credits) == ranking.int_at("frames") < frames
    expect status_of(ann, id) == "withdrawing"

    kill()
    set_disk_fault(:ok)
    start([])
    settle(ann)
    expect scores(board()) == [(2, 300), (3, 1)]
  })
}

test "a correction hears the whole capture, however far the passes before it had got"
    with scenarios {
  set_time_limit(2m)
  pause = each(0s, 3s, 6s, 1m)
  with_server(() => {
    ann = sign_up("ann")
    (recorder, frames) = (new_recorder(ann), 3 * forgotten_per_turn + 1)
    sent = List.filled_by(
      frames,
      i => record(u64(i), "{i}") + if i % 1_000 == 0 { [0xc0, 'x'] } else { [] },
    )
    set_disk_fault(:slow(1s))
    var id = upload(recorder, sent.join(""), offset: 7).text_at("id")
    for offset in [-5, 100] {
      wait(pause)
      id = scenes.correct(ann, id, offset).text_at("id")
    }

    wait(pause)
    kill()
    set_disk_fault(:ok)
    start([])
    settle(ann)
    pass = ann.get("/passes/{id}")
    expect pass.int_at("frames") == frames and pass.int_at("damaged_records") == 4
    first = ann.get("/passes/{id}/frames?limit=1")
    expect first.int_at("frames.0.heard_at_us") == 100
      and first.text_at("frames.0.credit.pass") == id
    expect scores(board()) == [(1, frames)]
  })
}

test "a correction that's ahead of its source's withdrawal takes that work on" {
  var state = state_with_p(recording([(5, "a")]))
  take_turn(edit state, "p")
  withdraw_p(edit state)
  correct_p(edit state, offset: 2)

  for _ in 0..3 { take_turn(edit state, "q") }
  expect state.passes.get("q") is some(pass) and pass.is_finished()
  expect state.ledger.receptions.all().values() == [Reception { at: 7, station: 1, pass: "q" }]
}

test "a pass that was saved before its station was suspended is still decoded" with scenarios {
  (is_corrected, is_killed) = (each(false, true), each(false, true))
  with_server(() => {
    (sue, _) = scenes.appoint_stewards()
    ann = sign_up("ann")
    recorder = new_recorder(ann)
    set_disk_fault(:slow(1s))
    var id = upload(recorder, long_capture(200)).text_at("id")
    if is_corrected { id = scenes.correct(ann, id, 1).text_at("id") }
    expect scenes.suspend(sue, 1).status() == 200
    expect ann.get("/passes/{id}").int_at("frames") < 200

    if is_killed { kill() }
    set_disk_fault(:ok)
    if is_killed { start([]) }
    settle(ann)
    expect is_decoded(ann, id) and scores(board()) == [(1, 200)]
  })
}

table FrameLength | bytes: Size {
  short           | 4
  medium          | 300
  long            | 4_095
  longest         | 4_096
}

test "no turn handles more frames than a window holds, whatever their length" (
  runs: List<(FrameLength, u8)>,
  is_withdrawn_first: Bool,
) {
  set_time_limit(2m)
  lengths = runs.first_items(4).flat_map(((length, n)) => List.filled(n % 16, length.bytes))
  sent = List.filled_by(lengths.size, i => record(1, "{i}".pad_end(lengths[i]))).join("")

  // `take_turn` checks each turn.
  var state = state_with_p(sent)
  take_turns_until_decoded(edit state, "p")
  withdraw_p(edit state)
  while is_withdrawn_first and state.ledger.receptions.size() > 0 { take_turn(edit state, "p") }

  correct_p(edit state, offset: 2)
  take_turns_until_decoded(edit state, "q")
  expect state.ledger.receptions.count_under("q") == lengths.size
}

test "a long part of a transcript, as an earlier build saved, is replayed a window at a time" {
  var state = state_with_p([])
  withdraw_p(edit state)
  counts = [each(0, 4, 5, 21), 9]
  for part, count in counts {
    state.transcripts.put(("p", part), List.filled_by(count, i => {
      capture.Record { stamp: 1, frame: "{part} {i}".pad_end(4_096).into_bytes() }
    }))
  }

  correct_p(edit state, offset: 2)
  take_turns_until_decoded(edit state, "q")
  expect state.ledger.receptions.count_under("q") == counts.sum()
}

test "a pass whose turns fail doesn't stop its operator's others, and is finished once they work"
    with Fs, Disk, FileInfo, FileControl = FakeDisk.new() {
  with settings.Given = settings.give(Allowance { passes: 2, bytes: 1 << 20 }),
      settings.Given = settings.give(Stewards { ids: [] }),
      saved_state.Store = saved_state_disk.open_in(database, "data") {
    database.change(rules.no_caller(), (state, tx) => {
      state.stations.put(1, Station { name: "Hilltop", operator: tx.user_id })
      for id in ["bad", "good"] {
        sent = id.repeat(window_bytes)
        uploads.spend_allowance(edit state, upload_of(sent), tx.now)
        add_pass(edit state, edit tx, id, upload_of(sent), sent)
      }
    })

    mended_at = Clock.now() + 1m
    tasks.cancel_when(
      () => {
        _ = tasks.sleep(50s)
        expect database.state().turns.places.all().keys() == ["bad"]
        _ = tasks.sleep(15s)
        expect database.state().passes.all().values().all(pass => pass.is_decoded())
      },
      () => NextTurns {}.run(database, :exact, job => {
        turn = begin_turn(job)
        if job.value == "bad" and turn is not :missed and Clock.now() < mended_at {
          fail error.unavailable("its window can't be read")
        }

        turn
      }, save_turn),
    )
  }
}
