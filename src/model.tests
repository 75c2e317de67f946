// Sends drawn captures through the routes, and compares what they then show with a plain model. The
// model is told what was written into each capture, so it shares no code with the server.
import codec
import json { Json }
import random { Rng }
import tasks
import server/scenarios { TestClient, anonymous, power_loss, start }
import ./recorder { record }
import ./scenes {
  appoint_stewards, board, correct, is_barred, is_receipt, is_refusal, new_recorder, reinstate,
  settle, sign_up, suspend, upload, with_server, withdraw,
}

const station_count = 3
const window_bytes = 16 << 10

// A capture, with the stamp and frame of each whole record in it, and the number of damaged ones.
data Capture { bytes: List<u8> = [], written: List<(Int, List<u8>)> = [], damaged: Int = 0 }

data Sent { station: Int, satellite: Int, offset: Int, capture: Capture }

// Few frames, stamps and offsets make ties and repeats common. The last frame is the longest there
// can be, and escaping doubles it.
const payloads: List<List<u8>> = [['a'], ['b'], ['a', 0xc0, 0xdb], List.filled(4_096, u8(0xc0))]

fn Capture.add_record(edit self, edit rng: Rng) {
  (stamp, frame) = (rng.below(4), payloads[rng.below(payloads.size)])
  whole = record(u64(stamp), frame)
  spoiled: List<List<u8>> = [
    whole + ['x'],
    whole + [0xdb],
    copy whole[..rng.between(2, whole.size - 1)],
    record(u64(stamp), "x".repeat(4_097)),
  ]

  if rng.chance(0.2) {
    @bytes.extend(spoiled[rng.below(spoiled.size)])
    @damaged += 1
  } else {
    @bytes.extend(whole)
    @written.push((stamp, frame))
  }
}

// Fills the capture so that the next record starts at a window's edge, or ends at or after it. The
// filling is spare markers, or static that counts as one damaged record.
fn Capture.fill_window(edit self, edit rng: Rng) {
  lead = [0, 1, 2, 13, 14, 15, 8_000][rng.below(7)]
  end = (@bytes.size + lead + 2).round_up(window_bytes) - lead
  is_static = rng.chance(0.7)
  @bytes.push(0xc0)
  @bytes.grow_to(end, if is_static { 'x' } else { 0xc0 })
  if is_static { @damaged += 1 }
}

// One upload in five reuses an earlier capture, and half of those are exact repeats.
fn draw_upload(edit rng: Rng, earlier: [Sent]) -> Sent {
  var capture = Capture {}
  if rng.chance(0.2) and rng.choice(earlier) is some(reused) {
    if rng.chance(0.5) { return reused }
    capture = reused.capture
  } else {
    for _ in 0..rng.below(7) {
      if rng.chance(0.4) { capture.fill_window(edit rng) }
      capture.add_record(edit rng)
    }
  }

  Sent {
    station: rng.between(1, station_count),
    satellite: rng.between(7, 8),
    offset: rng.between(-2, 2),
    capture,
  }
}

// The model is a list of these. A round's uploads are sent together, and decoded before the next.
data Pass { id: Text, sent: Sent, round: Int, is_withdrawn: Bool = false }

data Credit is Json { station: Int, pass: Text, heard_at_us: Int }

// A withdrawn pass is as if it had never been uploaded.
fn Pass.first_heard(self, frame: [u8]) -> Int? {
  if @is_withdrawn { return none }
  matching = @sent.capture.written.filter(((_, bytes)) => bytes == frame)
  matching.map(((stamp, _)) => stamp + @sent.offset).min()
}

// The credits that the rules allow. There's more than one only if a station ties with itself within
// a round, where either pass may be decoded first.
fn fair_credits(passes: [Pass], satellite: Int, frame: [u8]) -> List<Credit> {
  rivals = passes
    .filter(pass => pass.sent.satellite == satellite)
    .filter_map(
      pass => pass.first_heard(frame).map(at => ((at, pass.sent.station, pass.round), pass.id))
    )
  best = rivals.map(rival => rival.0).min() else return []
  rivals
    .filter(rival => rival.0 == best)
    .map(rival => Credit { station: best.1, pass: rival.1, heard_at_us: best.0 })
}

fn receptions(passes: [Pass], satellite: Int, frame: [u8], latest_first: [Text]) -> List<Credit> {
  passes
    .filter(pass => pass.sent.satellite == satellite)
    .filter_map(pass => pass.first_heard(frame)
      .map(at => Credit { station: pass.sent.station, pass: pass.id, heard_at_us: at }))
    .sorted_by(
      heard => (
        heard.heard_at_us,
        heard.station,
        -(latest_first.find(heard.pass) else panic("it's listed")),
      )
    )
}

data Listed is Json { id: Text }
data FrameView is Json { id: Text, hex: Text, heard_at_us: Int, credit: Credit }
data Standing is Json { rank: Int, station: Int, credits: Int }

// Reads a whole list two items at a time, so that paging is compared too.
fn read_list<T: Json + Owned>(client: TestClient, path: Str, field: Str) -> List<T> {
  var items = List<T>(), from = ""
  loop {
    page = client.get("{path}?limit=2&from={from}")
    items.append(json.decode<List<T>>(page.json_at(field)))
    if page.json_at("next") == "null" { return items }
    from = page.text_at("next")
  }
}

fn compare_pass(operator: TestClient, passes: [Pass], pass: Pass, latest_first: [Text]) {
  expected = payloads.filter_map(frame => pass.first_heard(frame).map(at => (codec.hex(frame), at)))
  summary = operator.get("/passes/{pass.id}")
  expect summary.int_at("frames") == expected.size
  expect summary.text_at("status") == if pass.is_withdrawn { "withdrawn" } else { "decoded" }
  if not pass.is_withdrawn {
    expect summary.int_at("damaged_records") == pass.sent.capture.damaged
  }

  shown = read_list<FrameView>(operator, "/passes/{pass.id}/frames", "frames")
  expect shown.map(frame => (frame.hex, frame.heard_at_us)).sorted() == expected.sorted()
  expect shown.map(frame => frame.heard_at_us).is_sorted()
  for frame in shown {
    bytes = codec.from_hex(frame.hex) else panic("it was compared with hex above")
    expect fair_credits(passes, pass.sent.satellite, bytes).has(frame.credit)
    expect read_list<Credit>(operator, "/frames/{frame.id}/receptions", "receptions")
      == receptions(passes, pass.sent.satellite, bytes, latest_first)
  }
}

fn compare_leaderboard(passes: [Pass]) {
  holders = [7, 8].flat_map(satellite => {
    payloads.filter_map(frame => fair_credits(passes, satellite, frame).first()?.station)
  })

  scores = List.filled_by(station_count, i => holders.count(holder => holder == i + 1))
  var expected = List<Standing>()
  for i, credits in scores {
    rank = 1 + scores.count(other => other > credits)
    if credits > 0 { expected.push(Standing { rank, station: i + 1, credits }) }
  }

  expect read_list<Standing>(anonymous(), "/leaderboard", "stations")
    == expected.sorted_by(standing => (standing.rank, standing.station))
  expect board().int_at("frames") == holders.size
}

// Suspends or reinstates a station, whose passes may still be decoding. No credit depends on that.
fn review_station(steward: TestClient, edit suspended: Set<Int>, edit rng: Rng) {
  station = rng.between(1, station_count)
  if rng.chance(0.5) {
    expect suspend(steward, station).status() == 200
    suspended.add(station)
  } else {
    expect reinstate(steward, station).status() == 200
    suspended.retain(other => other != station)
  }
}

// Withdraws or corrects one of the passes, which may still be decoding or withdrawing.
fn amend(
  operator: TestClient,
  edit passes: List<Pass>,
  suspended: Set<Int>,
  edit rng: Rng,
  round: Int,
) {
  at = rng.below(passes.size)
  pass = passes[at]
  if rng.chance(0.5) {
    expect withdraw(operator, pass.id).status() == if pass.is_withdrawn { 200 } else { 202 }
    passes[at].is_withdrawn = true
    return
  }

  sent = Sent { ..pass.sent, offset: rng.between(-2, 2) }
  reply = correct(operator, pass.id, sent.offset)
  standing = passes.filter(other => {
    not other.is_withdrawn and sent == (Sent { ..other.sent, offset: sent.offset })
  })

  if standing.first_where(other => other.sent == sent)?.id is some(same) {
    expect is_receipt(reply, 200, same)
  } else if suspended.has(sent.station) {
    expect is_barred(reply)
    return
  } else if pass.is_withdrawn and not standing.is_empty() {
    expect is_refusal(reply, 409, "already_corrected")

    // Uploads that were sent together may have been saved in any order.
    listed = read_list<Listed>(operator, "/passes", "passes")
    expect listed.first_where(it => standing.any(other => other.id == it.id)) is some(latest)
      and reply.text_at("message").contains(latest.id)
    return
  } else {
    expect reply.status() == 202
    passes.push(Pass { id: reply.text_at("id"), sent, round })
  }

  if reply.text_at("id") != pass.id { passes[at].is_withdrawn = true }
}

test "frames, credits and ranks match a plain model" (seed: u32) with scenarios {
  set_time_limit(5m)
  with_server(() => {
    (sue, _) = appoint_stewards()
    ann = sign_up("ann")
    recorders = List.filled_by(station_count, _ => new_recorder(ann))
    var rng = random.new(seed), passes = List<Pass>(), suspended = Set<Int>()
    for round in 0..3 {
      earlier = passes.map(pass => pass.sent)
      batch = List.filled_by(rng.between(1, 4), _ => draw_upload(edit rng, earlier))
      replies = tasks.map(batch, sent => {
        upload(recorders[sent.station - 1], sent.capture.bytes, sent.offset, sent.satellite)
      })

      for i, sent in batch {
        match passes.last_where(pass => pass.sent == sent)?.id {
          some(latest_id) => expect replies[i].text_at("id") == latest_id
          none if suspended.has(sent.station) => expect is_barred(replies[i])
          none => passes.push(Pass { id: replies[i].text_at("id"), sent, round })
        }
      }

      for _ in 0..rng.below(3) { review_station(sue, edit suspended, edit rng) }
      for _ in 0..rng.below(6) { amend(ann, edit passes, suspended, edit rng, round) }
      if rng.chance(0.3) {
        power_loss()
        start([])
      }

      settle(ann)
      latest_first = read_list<Listed>(ann, "/passes", "passes").map(pass => pass.id)
      expect latest_first.size == passes.size
      for pass in passes { compare_pass(ann, passes, pass, latest_first) }
      compare_leaderboard(passes)
    }
  })
}
