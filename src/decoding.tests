import sim
import tasks
import server/scenarios { anonymous, kill, set_disk_fault, start, wait }
import ./by_hand { state_with_p }
import ./recorder { long_capture, recording }
import ./scenes { board, is_decoded, new_recorder, scores, sign_up, upload, with_server }

test "a pass counts its unique frames and its damaged records" with scenarios {
  with_server(() => {
    ann = sign_up("ann")
    sent = concat([recording([(1, "a"), (2, "b"), (3, "a")]), [0xc0], "static"])
    id = scenes.decoded(ann, upload(new_recorder(ann), sent, offset: -40, satellite: 9))

    pass = ann.get("/passes/{id}")
    expect pass.int_at("frames") == 2 and pass.int_at("damaged_records") == 1
    expect pass.int_at("station") == 1 and pass.int_at("satellite") == 9
    expect pass.int_at("clock_offset_us") == -40 and pass.int_at("capture_bytes") == sent.size
    expect ann.get("/passes/nothing").status() == 404
  })
}

test "a capture with no records is a pass with no frames" with scenarios {
  with_server(() => {
    ann = sign_up("ann")
    id = scenes.decoded(ann, upload(new_recorder(ann), "x".repeat(each(0, 1, window_bytes))))
    expect ann.get("/passes/{id}").int_at("frames") == 0
  })
}

test "a long capture is finished after a crash in the middle of decoding" with scenarios {
  with_server(() => {
    ann = sign_up("ann")
    recorder = new_recorder(ann)
    set_disk_fault(:slow(1s))
    reply = upload(recorder, long_capture(200))
    path = "/passes/{reply.text_at("id")}"
    wait(4s)
    expect 0 < ann.get(path).int_at("frames") < 200

    kill()
    set_disk_fault(:ok)
    start([])
    _ = scenes.decoded(ann, reply)
    expect ann.get(path).int_at("frames") == 200 and ann.get(path).int_at("damaged_records") == 0
  })
}

test "credits count, and open pages are told, before a pass is finished" with scenarios {
  with_server(() => {
    ann = sign_up("ann")
    recorder = new_recorder(ann)
    set_disk_fault(:slow(2s))
    id = upload(recorder, long_capture(200)).text_at("id")
    pages = [anonymous().stream("/leaderboard/live"), ann.stream("/passes/{id}/live")]
    for page in pages { expect page.read_for(4s).size > 1 }  // The first is sent as it opens.

    expect scores(board()) is [(1, credits)] and 0 < credits < 200
    expect not is_decoded(ann, id)
  })
}

// Pass "p" has a whole window to decode, and then one more byte.
fn state_with_two_windows() -> State { state_with_p("x".repeat(window_bytes + 1)) }

fn decode_from(state: State) -> Window {
  decode_window("p", next_window(state, "p") else panic("a window is left"))
}

test "a window's bytes are dropped once it has been decoded" {
  var state = state_with_two_windows()
  for left in [1, 0] {
    save_window(edit state, "p", decode_from(state))
    expect state.undecoded.size() == left
  }
}

test "a window that's saved twice can't make its pass skip the next" {
  var state = state_with_two_windows()
  window = decode_from(state)
  save_window(edit state, "p", window)
  sim.allow_panics(1)
  expect tasks.isolated(() => {
    var again = copy state
    save_window(edit again, "p", window)
  }) fails tasks.StopReport { .. }
}
