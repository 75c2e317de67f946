import gzip
import server/scenarios { anonymous }
import ./recorder { three_frames }
import ./scenes { decoded, new_recorder, sign_up, upload, with_server }

// What `curl -F capture=@file` sends, with the boundary "x".
fn in_form(capture: [u8]) -> List<u8> {
  head = "--x\r\nContent-Disposition: form-data; name=\"capture\"; filename=\"file\"\r\n\r\n"
  concat([head, capture, "\r\n--x--\r\n"])
}

test "a capture that's in a form or compressed is refused, and saves nothing" with scenarios {
  with_server(() => {
    ann = sign_up("ann")
    (recorder, capture) = (new_recorder(ann), three_frames())
    form = recorder.with_header("content-type", "multipart/form-data; boundary=x")
    replies = [
      upload(form, in_form(capture), satellite: 25544),
      upload(
        recorder.with_header("content-encoding", "gzip"),
        gzip.compress(capture),
        satellite: 25544,
      ),
      upload(recorder, gzip.compress(capture), satellite: 25544),
      upload(recorder.with_header("content-encoding", "br"), capture, satellite: 25544),
    ]

    expect replies.map(reply => reply.status()) == [415, 415, 415, 415]
    for reply in replies {
      expect reply.text_at("error") == "not_a_raw_capture"
      expect reply.text_at("message").contains("--data-binary")
    }

    expect ann.get("/passes").int_at("passes.size") == 0
    expect anonymous().get("/leaderboard").int_at("frames") == 0
  })
}

test "a raw capture is accepted as curl sends it, even if it starts much like gzip" with scenarios {
  with_server(() => {
    ann = sign_up("ann")
    recorder = new_recorder(ann)
      .with_header("content-type", "application/x-www-form-urlencoded")
      .with_header("content-encoding", "identity")
    for sent in [three_frames(), concat([[0x1f, 0x8b], three_frames()])] {
      reply = upload(recorder, sent, satellite: 25544)
      expect reply.status() == 202
      pass = ann.get("/passes/{decoded(ann, reply)}")
      expect pass.int_at("frames") == 3 and pass.int_at("damaged_records") == 0
    }
  })
}
