import gzip
import random { Rng }
import server/scenarios
import ./recorder { recording, three_frames }
import ./scenes {
  board, decoded, is_refusal, new_key, new_recorder, pass_count, sign_up, upload, upload_head,
  with_server,
}

// What `curl -F capture=@file` sends, with the boundary "x".
fn in_form(capture: [u8]) -> List<u8> {
  head = "--x\r\nContent-Disposition: form-data; name=\"capture\"; filename=\"file\"\r\n\r\n"
  concat([head, capture, "\r\n--x--\r\n"])
}

test "a capture that's in a form or compressed is refused, and saves nothing" with scenarios {
  with_server(() => {
    ann = sign_up("ann")
    (recorder, capture) = (new_recorder(ann), three_frames())
    form = recorder.with_header("content-type", "multipart/form-data; boundary=x")
    replies = [
      upload(form, in_form(capture), satellite: 25544),
      upload(
        recorder.with_header("content-encoding", "gzip"),
        gzip.compress(capture),
        satellite: 25544,
      ),
      upload(recorder, gzip.compress(capture), satellite: 25544),
      upload(recorder.with_header("content-encoding", "br"), capture, satellite: 25544),
    ]

    expect replies.map(reply => reply.status()) == [415, 415, 415, 415]
    for reply in replies {
      expect reply.text_at("error") == "not_a_raw_capture"
      expect reply.text_at("message").contains("--data-binary")
    }

    expect pass_count(ann) == 0
    expect board().int_at("frames") == 0
  })
}

test "a raw capture is accepted as curl sends it, even if it starts much like gzip" with scenarios {
  with_server(() => {
    ann = sign_up("ann")
    recorder = new_recorder(ann)
      .with_header("content-type", "application/x-www-form-urlencoded")
      .with_header("content-encoding", "identity")
    for sent in [three_frames(), concat([[0x1f, 0x8b], three_frames()])] {
      reply = upload(recorder, sent, satellite: 25544)
      expect reply.status() == 202
      pass = ann.get("/passes/{decoded(ann, reply)}")
      expect pass.int_at("frames") == 3 and pass.int_at("damaged_records") == 0
    }
  })
}

const raw_types: List<Text> = ["", "application/octet-stream", "text/plain", "x-multipart/raw"]
const form_types: List<Text> = ["multipart/form-data", "multipart/mixed", "multipart/x-new"]
const parameters: List<Text> = ["", ";boundary=x", "; boundary=x", `; was="multipart/mixed"`]
const no_codings: List<Text> = ["", "identity", "identity, identity"]
const codings: List<Text> = ["gzip", "br", "deflate", "zstd", "identity, x-new", "x-new,identity"]

// Noise before the first record, which is ignored. None of it is all of gzip's first bytes.
const noises: List<List<u8>> = [[], [0x1f], [0x1f, 0x8b], [0x1f, 0x8b, 9], [0, 0x1f, 0x8b, 8]]

// One of these, with some of its letters in upper case.
fn spelling(edit rng: Rng, words: [Text]) -> Text {
  var spelled = Text()
  for char in words[rng.below(words.size)].chars {
    spelled.push_char(if rng.chance(0.3) { char.upper_ascii() } else { char })
  }

  spelled
}

test "however a capture is sent, all its frames are kept, or it's refused" (seed: u32)
    with scenarios {
  set_time_limit(2m)
  with_server(() => {
    ann = sign_up("ann")
    recorder = new_recorder(ann)
    var rng = random.new(seed), passes = 0, frames = 0
    for round in 0..6 {
      // Some captures are long enough to wait on disk.
      heard = List.filled_by(rng.below(7), i => (i, "{round}.{i}".pad_end(rng.between(1, 4_096))))
      var body =
        noises[rng.below(noises.size)] + recording(heard.map(((at, frame)) => (at, frame[..])))

      (is_gzipped, is_form, is_encoded) = (rng.chance(0.2), rng.chance(0.2), rng.chance(0.2))
      if is_gzipped { body = gzip.compress(body) }
      if is_form { body = in_form(body) }
      if is_encoded { body.reverse() }  // Any coding will do, since the server undoes none.

      var media_type = spelling(edit rng, if is_form { form_types } else { raw_types })
      if not media_type.is_empty() { media_type += spelling(edit rng, parameters) }
      coding = spelling(edit rng, if is_encoded { codings } else { no_codings })
      sender =
        recorder.with_header("content-type", media_type).with_header("content-encoding", coding)

      reply = upload(sender, body, offset: round)
      if is_gzipped or is_form or is_encoded {
        expect is_refusal(reply, 415, "not_a_raw_capture")
      } else {
        pass = ann.get("/passes/{decoded(ann, reply)}")
        expect pass.int_at("frames") == heard.size and pass.int_at("damaged_records") == 0
        passes += 1
        frames += heard.size
      }

      expect pass_count(ann) == passes
      expect board().int_at("frames") == frames
    }
  })
}

// Uploads a raw capture with just these header lines, and returns the response's status.
fn status_with(lines: [u8]) -> Int {
  length = "content-length: {three_frames().size}\r\n"
  head = upload_head(new_key(sign_up("ann")), concat([length, lines]))
  response = scenarios.write_bytes("link", head + three_frames(), 5s)
  response.bytes()[9..12].parse_digits(10) else panic("a response starts with its status")
}

test "a header that's repeated, empty or not UTF-8 is refused only if it names a wrapping"
    with scenarios {
  cases: List<(List<u8>, Int)> = [
    (concat(["Content-Type: text/plain\r\nContent-Type: text/plain"]), 202),
    (concat(["Content-Type: text/plain\r\nContent-Type: Multipart/Mixed"]), 415),
    (concat(["Content-Type: text/plain; name=", [0xe9]]), 202),
    (concat(["Content-Type: multipart/mixed; name=", [0xe9]]), 415),
    (concat(["Content-Encoding: identity\r\nContent-Encoding: identity"]), 202),
    (concat(["Content-Encoding: identity\r\nContent-Encoding: gzip"]), 415),
    (concat(["Content-Encoding:"]), 202),
    (concat(["Content-Encoding: ", [0xe9]]), 415),
  ]

  (lines, status) = each(cases)
  with_server(() => expect status_with(lines) == status)
}
