import tasks
import server/scenarios { TestClient, anonymous, power_loss, start, wait }
import ./recorder { recording }
import ./scenes {
  issue_key, new_key, new_recorder, pass_count, recorder_with, register, sign_up, upload,
  upload_head, with_server,
}

fn sample() -> List<u8> { recording([(1_000, "hello")]) }

test "an acknowledged capture survives a power loss, and any operator can download it"
    with scenarios {
  with_server(() => {
    reply = upload(new_recorder(sign_up("ann")), sample())
    expect reply.status() == 202
    power_loss()
    start([])

    (bo, path) = (sign_up("bo"), "/passes/{reply.text_at("id")}/capture")
    expect bo.get(path).bytes() == sample()
    expect anonymous().get(path).status() == 401
    expect bo.get("/passes/nothing/capture").status() == 404
  })
}

test "the same upload twice is one pass, even at the same time" with scenarios {
  with_server(() => {
    recorder = new_recorder(sign_up("ann"))
    replies = simulate(only: [], () => tasks.map_index(2, _ => upload(recorder, sample())))
    expect replies.map(reply => reply.status()).sorted() == [200, 202]
    expect replies[0].text_at("id") == replies[1].text_at("id")
  })
}

test "another station, satellite, offset or capture makes another pass" with scenarios {
  with_server(() => {
    ann = sign_up("ann")
    recorder = new_recorder(ann)
    expect upload(recorder, sample()).status() == 202
    expect upload(new_recorder(ann), sample()).status() == 202
    expect upload(recorder, sample(), satellite: 8).status() == 202
    expect upload(recorder, sample(), offset: 1).status() == 202
    expect upload(recorder, []).status() == 202
  })
}

test "a capture that differs in just one byte isn't taken for a repeat" with scenarios {
  with_server(() => {
    (recorder, first) = (new_recorder(sign_up("ann")), List.filled(40_000, u8(0)))
    expect upload(recorder, first).status() == 202
    for at in [0, first.size / 2, first.size - 1] {
      var changed = copy first
      changed[at] = 1
      expect upload(recorder, changed).status() == 202
    }
  })
}

test "an upload needs a satellite and a whole offset, both in range" with scenarios {
  with_server(() => {
    recorder = new_recorder(sign_up("ann"))
    for query in ["satellite=7", "clock_offset_us=0", "satellite=7&clock_offset_us=0.5"] {
      expect recorder.call_with_bytes("POST", "/passes?{query}", sample()).status() == 400
    }

    for offset in [Int.min_value(), -(1 << 52) - 1, (1 << 52) + 1, Int.max_value()] {
      expect upload(recorder, sample(), offset).status() == 400
    }

    expect upload(recorder, sample(), satellite: 0).status() == 400
    expect pass_count(sign_up("bo")) == 0
  })
}

test "only a live key can upload, even if it's revoked partway through" with scenarios {
  with_server(() => {
    ann = sign_up("ann")
    key = issue_key(ann, register(ann, "Hilltop"))
    expect upload(anonymous(), sample()).status() == 401
    expect upload(ann, sample()).status() == 401

    (slow, _) = tasks.all(
      () => upload(recorder_with(key).with_slow_body(10s), sample()),
      () => {
        wait(2s)
        expect ann.delete("/stations/1/keys/{key.text_at("id")}").status() == 204
      },
    )

    expect slow.status() == 401
    expect upload(recorder_with(key), sample()).status() == 401
    expect pass_count(sign_up("bo")) == 0
  })
}

test "a capture over 16 MiB is refused" with scenarios {
  with_server(() => {
    expect upload(new_recorder(sign_up("ann")), List.filled((16 << 20) + 1, u8(0))).status() == 413
  })
}

// Sends just the head of an upload of 120,000 bytes, on the connection "link". Each write waits for
// a reply, which comes only after the last.
fn begin_upload(operator: TestClient) {
  head = upload_head(new_key(operator), "content-length: 120000")
  _ = scenarios.write("link", head.utf8_lossy(), 30s)
}

test "an upload may trickle in for an hour" with scenarios {
  with_server(() => {
    begin_upload(sign_up("ann"))
    for _ in 0..119 { _ = scenarios.write("link", "x".repeat(1_000), 30s) }
    expect scenarios.write("link", "x".repeat(1_000), 30s)[0].status() == 202
  })
}

test "an upload that goes silent for a minute is dropped, and saves no pass" with scenarios {
  with_server(() => {
    ann = sign_up("ann")
    begin_upload(ann)
    expect scenarios.write("link", "x".repeat(1_000), 55s)[0].end is :gave_up
    expect scenarios.write("link", "", 10s)[0].status() == 408
    expect pass_count(ann) == 0
  })
}

test "a long upload is refused by a full disk, and saved byte for byte once there's room"
    with scenarios {
  with_server(() => {
    ann = sign_up("ann")
    (recorder, sent) = (new_recorder(ann), List.filled_by(300_000, i => u8(i % 251)))
    scenarios.set_disk_fault(:full)
    expect upload(recorder, sent).status() == 507
    scenarios.set_disk_fault(:ok)
    expect pass_count(ann) == 0

    id = upload(recorder.with_slow_body(10s), sent).text_at("id")
    expect ann.get("/passes/{id}/capture").bytes() == sent
  })
}

test "an upload that's damaged as it waits on disk saves nothing, and can be sent again"
    with scenarios {
  with_server(() => {
    ann = sign_up("ann")
    (recorder, sent) = (new_recorder(ann), List.filled(1_000_000, u8('x')))
    (damaged, _) = tasks.all(
      () => upload(recorder.with_slow_body(10s), sent),
      () => {
        wait(8s)
        scenarios.main_host().edit_disk(disk => {
          // The file has no name, so it's found by what it holds.
          for name in disk.files.keys() {
            edit bytes = disk.files.get(name) else continue
            if bytes.starts_with("xxxx") { bytes[bytes.size / 2] = 'y' }
          }
        })
      },
    )

    expect damaged.status() == 503
    expect pass_count(ann) == 0

    id = upload(recorder, sent).text_at("id")
    expect ann.get("/passes/{id}/capture").bytes() == sent
  })
}
