import server/scenarios { Reply, TestClient, anonymous, wait }
import ./recorder { recording }
import ./scenes { decoded, new_recorder, sign_up, upload, with_server }

// Returns one field of each item in the reply's list.
fn column(reply: Reply, items: Str, field: Str) -> List<Text> {
  List.filled_by(reply.int_at("{items}.size"), i => reply.text_at("{items}.{i}.{field}"))
}

// The station, pass and time that hold the credit for a pass's first frame.
fn holder(operator: TestClient, pass: Str) -> (Int, Text, Int) {
  frames = operator.get("/passes/{pass}/frames")
  (
    frames.int_at("frames.0.credit.station"),
    frames.text_at("frames.0.credit.pass"),
    frames.int_at("frames.0.credit.heard_at_us"),
  )
}

test "credit follows the corrected time, however late the upload" with scenarios {
  with_server(() => {
    ann = sign_up("ann")
    (one, two, three) = (new_recorder(ann), new_recorder(ann), new_recorder(ann))
    first = decoded(ann, upload(two, recording([(1_000, "a")])))
    expect holder(ann, first) == (2, first, 1_000)

    // A slow clock's stamp is earlier, but its corrected time isn't.
    slow = decoded(ann, upload(one, recording([(900, "a")]), offset: 101))
    expect holder(ann, slow) == (2, first, 1_000)
    expect ann.get("/passes/{slow}/frames").int_at("frames.0.heard_at_us") == 1_001

    wait(6h)
    late = decoded(ann, upload(three, recording([(5_000, "a")]), offset: -4_001))
    expect holder(ann, first) == (3, late, 999)

    tied = decoded(ann, upload(one, recording([(999, "a")])))
    expect holder(ann, first) == (1, tied, 999)

    // The same bytes from another satellite are another frame.
    other = decoded(ann, upload(three, recording([(1, "a")]), satellite: 8))
    expect holder(ann, other) == (3, other, 1) and holder(ann, first) == (1, tied, 999)
  })
}

test "the most extreme times are corrected exactly" with scenarios {
  with_server(() => {
    ann = sign_up("ann")
    station = new_recorder(ann)
    latest = decoded(ann, upload(station, recording([((1 << 52) - 1, "a")]), offset: 1 << 52))
    expect holder(ann, latest).2 == 9_007_199_254_740_991
    _ = decoded(ann, upload(station, recording([(0, "a")]), offset: -(1 << 52)))
    expect holder(ann, latest).2 == -4_503_599_627_370_496
  })
}

test "a pass lists each frame once, in the order that it was first heard" with scenarios {
  with_server(() => {
    ann = sign_up("ann")
    sent = recording([(40, "a"), (20, "b"), (30, "c"), (10, "a"), (50, "b")])
    path = "/passes/{decoded(ann, upload(new_recorder(ann), sent, offset: -25))}/frames"

    page = ann.get("{path}?limit=2")
    expect column(page, "frames", "hex") == ["61", "62"]
    expect column(page, "frames", "heard_at_us") == ["-15", "-5"]
    expect page.text_at("frames.0.credit.station_name") == "Hilltop"

    rest = ann.get("{path}?limit=2&from={page.text_at("next")}")
    expect column(rest, "frames", "hex") == ["63"] and rest.json_at("next") == "null"
    expect anonymous().get(path).status() == 401
    expect ann.get("/passes/nothing/frames").status() == 404
  })
}

test "passes are listed latest first, by satellite, station or both" with scenarios {
  with_server(() => {
    ann = sign_up("ann")
    (one, two) = (new_recorder(ann), new_recorder(ann))
    a = upload(one, [], satellite: 7).text_at("id")
    b = upload(two, [], satellite: 7).text_at("id")
    c = upload(one, [], satellite: 8).text_at("id")

    expect column(ann.get("/passes"), "passes", "id") == [c, b, a]
    expect column(ann.get("/passes?satellite=7"), "passes", "id") == [b, a]
    expect column(ann.get("/passes?station=1"), "passes", "id") == [c, a]
    expect column(ann.get("/passes?station=1&satellite=7"), "passes", "id") == [a]

    next = ann.get("/passes?limit=2").text_at("next")
    expect column(ann.get("/passes?from={next}"), "passes", "id") == [a]
  })
}

test "a pass's open page is told when another pass takes its credit" with scenarios {
  with_server(() => {
    ann = sign_up("ann")
    (one, two) = (new_recorder(ann), new_recorder(ann))
    first = decoded(ann, upload(one, recording([(5, "a")])))
    live = ann.stream("/passes/{first}/live")
    expect live.read_for(2s).size == 1

    _ = upload(two, recording([(4, "a")]), satellite: 8)
    expect live.read_for(5s).is_empty()

    late = upload(two, recording([(4, "a")])).text_at("id")
    expect live.read_for(2s).size == 1 and holder(ann, first) == (2, late, 4)
    expect ann.stream("/passes/nothing/live").response.status() == 404
  })
}

test "a frame lists each pass that heard it, by time, then station, then upload" with scenarios {
  with_server(() => {
    ann = sign_up("ann")
    (one, two) = (new_recorder(ann), new_recorder(ann))
    tied_higher = decoded(ann, upload(two, recording([(5, "a")])))
    tied_first = decoded(ann, upload(one, recording([(5, "a"), (6, "b")])))
    tied_second = decoded(ann, upload(one, recording([(4, "a")]), offset: 1))
    earliest = decoded(ann, upload(two, recording([(20, "a"), (3, "a")]), offset: -10))
    _ = decoded(ann, upload(one, recording([(1, "a")]), satellite: 8))

    path = "/frames/{ann.get("/passes/{earliest}/frames").text_at("frames.0.id")}/receptions"
    bo = sign_up("bo")
    page = bo.get("{path}?limit=3")
    expect column(page, "receptions", "pass") == [earliest, tied_first, tied_second]
    expect column(page, "receptions", "heard_at_us") == ["-7", "5", "5"]

    rest = bo.get("{path}?from={page.text_at("next")}")
    expect column(rest, "receptions", "pass") == [tied_higher] and rest.json_at("next") == "null"
    expect rest.int_at("receptions.0.station") == 2
    expect rest.text_at("receptions.0.station_name") == "Hilltop"

    expect bo.get("{path}?limit=3&from=nonsense").body == page.body
    expect anonymous().get(path).status() == 401 and one.get(path).status() == 401
    for id in ["nothing", "00", "00".repeat(32), "00".repeat(33)] {
      expect bo.get("/frames/{id}/receptions").status() == 404
    }
  })
}
