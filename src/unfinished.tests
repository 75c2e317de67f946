import tasks
import server/scenarios { Reply, wait }
import ./scenes { is_refusal, new_key, new_recorder, sign_up, upload, upload_head, with_server }

const largest = 16 << 20

// Sends just the head of an upload, on a connection of this name. With no length, it's chunked.
fn begin(
  link: Str,
  key: Str,
  length: Int?,
  query: Str = scenes.usual_query,
  more: Str = "",
) -> Reply {
  framing = if length is some(n) { "content-length: {n}" } else { "transfer-encoding: chunked" }
  scenarios.write(link, upload_head(key, "{more}{framing}", query).utf8_lossy(), 100ms)[0]
}

// The server is waiting for the body.
fn is_let_in(reply: Reply) -> Bool { reply.end is :gave_up }

fn is_one_too_many(reply: Reply) -> Bool {
  not is_let_in(reply)
    and is_refusal(reply, 429, "too_many_uploads")
    and reply.header("retry-after").to_int() is some(1..=60)
}

// Begins 512 MiB of uploads, on the connections "0" to "31".
fn fill_up(key: Str, length: Int? = largest) {
  for link in 0..32 { expect is_let_in(begin("{link}", key, length)) }
}

test "an operator's unfinished uploads come to 512 MiB at most, and use no allowance"
    with scenarios {
  length: Int? = each(some(largest), none)
  scenes.with_settings(["PASSES_PER_DAY=1"], () => {
    (ann, bob) = (sign_up("ann"), sign_up("bob"))
    (one, second, bobs) = (new_key(ann), new_recorder(ann), new_recorder(bob))
    fill_up(one, length)
    expect is_one_too_many(upload(second, "a"))
    expect is_one_too_many(begin("33rd", one, length))
    expect upload(bobs, "a").status() == 202

    scenarios.close("0")
    wait(1s)
    expect upload(second, "a").status() == 202
  })
}

test "a repeat and a suspended station's upload are one too many, like any other" with scenarios {
  with_server(() => {
    (sue, _) = scenes.appoint_stewards()
    ann = sign_up("ann")
    (one, two) = (new_key(ann), new_recorder(ann))
    expect upload(two, "a").status() == 202
    expect scenes.suspend(sue, 1).status() == 200
    fill_up(one)
    expect is_one_too_many(begin("33rd", one, none))
    expect is_one_too_many(upload(two, "a"))
  })
}

test "a refusal that the address and headers decide comes ahead of one too many" with scenarios {
  with_server(() => {
    key = new_key(sign_up("ann"))
    fill_up(key)
    expect begin("a", "{key}x", 1).status() == 401
    expect begin("b", key, 1, query: "satellite=7").status() == 400
    expect begin("c", key, largest + 1).status() == 413
    expect begin("d", key, 1, more: "content-encoding: gzip\r\n").status() == 415
    expect is_one_too_many(begin("e", key, 1))
  })
}

test "uploads that go silent count until they're dropped" with scenarios {
  with_server(() => {
    ann = sign_up("ann")
    (one, two) = (new_key(ann), new_recorder(ann))
    fill_up(one)
    wait(40s)
    expect is_one_too_many(upload(two, "a"))
    wait(25s)
    at_once = tasks.map_index(33, i => begin("again {i}", one, largest))
    expect at_once.count(is_let_in) == 32 and at_once.count(is_one_too_many) == 1
  })
}

test "an empty upload fits beside 512 MiB, and one byte is told to wait ten seconds"
    with scenarios {
  with_server(() => {
    key = new_key(sign_up("ann"))
    fill_up(key)
    refused = begin("one byte", key, 1)
    expect is_one_too_many(refused) and refused.header("retry-after") == "10"
    expect begin("empty", key, 0).status() == 202
  })
}

test "a Content-Length may have leading zeros, but no sign" with scenarios {
  (length, status) = each(("+5", 400), ("-5", 400), ("005", 202))
  with_server(() => {
    (anns, bobs) = (new_key(sign_up("ann")), new_key(sign_up("bob")))
    fill_up(anns)
    head = upload_head(bobs, "content-length: {length}").utf8_lossy()
    expect scenarios.write("link", "{head}hello", 1s)[0].status() == status
  })
}

type Length = Int where 0 <= it <= largest

// Ann has stations 0 and 1, and Bob has station 2.
type Station = Int where 0 <= it <= 2

type Step =
  | begin(Station, Length?)
  | send(Station, u8)  // a whole upload of that many bytes
  | cut_off(u8)

test "an upload is refused just if it would take its own operator past 512 MiB" (
  spare: u8,
  steps: List<Step>,
) with scenarios {
  set_time_limit(2m)
  with_server(() => {
    (ann, bob) = (sign_up("ann"), sign_up("bob"))
    keys = [new_key(ann), new_key(ann), new_key(bob)]

    // Ann starts with just `spare` bytes to go, and Bob with about two uploads.
    filling = List.filled(31, Step.begin(0, largest))
      + [Step.begin(1, largest - Int(spare))]
      + List.filled(30, Step.begin(2, none))

    // Each upload that's still arriving: its connection, whether it's Ann's, and what it counts as.
    var open = List<(Text, Bool, Int)>()
    for at, step in filling + steps.first_items(30) {
      (station, length) = match step {
        :begin(station, length) => (station, length)
        :send(station, length) => (station, some(Int(length)))
        :cut_off(which) => {
          scenarios.close(open.remove(Int(which) % open.size).0)
          wait(100ms)
          continue
        }
      }

      (link, is_anns, bytes) = ("{at}", station < 2, length else largest)
      reply = begin(link, keys[station], length)
      if open.filter(it => it.1 == is_anns).sum(it => it.2) + bytes > 512 << 20 {
        expect is_one_too_many(reply)
      } else if bytes == 0 {
        expect reply.status() is 200 | 202
      } else if step is :send(_, _) {
        expect scenarios.write(link, "x".repeat(bytes), 1s)[0].status() is 200 | 202
      } else {
        expect is_let_in(reply)
        open.push((link, is_anns, bytes))
      }
    }
  })
}
