import codec
import ./recorder { record, recording }

fn decode_whole(capture: [u8]) -> Decoded { decode(capture, capture.size) }

fn decode_in_windows(capture: [u8], window: Int) -> Decoded {
  var total = Decoded {}
  for start in 0..capture.size by window {
    part = decode(capture[start..].first_items(window + lookahead_bytes), window)
    total.records.extend(part.records)
    total.damaged += part.damaged
  }

  total
}

fn stamps(decoded: Decoded) -> List<Int> { decoded.records.map(found => found.stamp) }

test "a record that Python's struct and zlib wrote" {
  capture = codec.from_hex("c00006651728988000dbdc6869dbdd11bc16ec") else panic("it's hex")
  expect decode_whole(capture).records
    == [Record { stamp: 1_800_000_000_000_000, frame: [0xc0, 'h', 'i', 0xdb] }]
}

test "whatever a recorder writes is read back" (written: List<Record>) {
  records = written.filter(one => 1 <= one.frame.size <= 4_096)
  expect decode_whole(records.flat_map(one => record(u64(one.stamp), one.frame)))
    == Decoded { records }
}

test "a header and spare markers are skipped" {
  decoded = decode_whole(concat(["header", [0xc0, 0xc0], record(1, "a"), [0xc0]]))
  expect stamps(decoded) == [1] and decoded.damaged == 0
  expect decode_whole([]) == Decoded {}
}

test "a flipped bit costs only the record that it's in" {
  var middle = record(2, [0xc0, 'b', 0xdb])
  middle[each(1..middle.size)] ^= u8(1) << each(0..8)
  decoded = decode_whole(record(1, "a") + middle + record(3, "c"))
  expect stamps(decoded) == [1, 3] and decoded.damaged >= 1
}

test "a recording that was cut off keeps its whole records" {
  last = record(2, [0xdb, 'b'])
  decoded = decode_whole(concat([record(1, "a"), last[..each(2..last.size)]]))
  expect stamps(decoded) == [1] and decoded.damaged == 1
}

test "a record with no frame, too long a frame or too large a stamp is damaged" {
  for bad in [
    record(1, ""),
    record(1, "x".repeat(4_097)),
    record(1 << 52, "a"),
    record(1 << 63, "a"),
  ] {
    expect decode_whole(bad) == Decoded { damaged: 1 }
  }

  expect stamps(decode_whole(record((1 << 52) - 1, "x".repeat(4_096)))) == [(1 << 52) - 1]
}

test "windows of any size find the same records" (parts: List<(Record, List<u8>)>, size: u8) {
  capture = parts.flat_map(((one, noise)) => record(u64(one.stamp), one.frame) + noise)
  expect decode_in_windows(capture, Int(size) + 1) == decode_whole(capture)
}

test "the longest record is found when it starts on a window's last byte" {
  longest = record(0x000c_c0c0_c0c0_c0c0, List.filled(4_096, u8(0xc0)))
  capture = concat(["x".repeat(99), longest, recording([(1, "a")])])
  expect decode_in_windows(capture, 100).records.map(found => found.frame.size) == [4_096, 1]
}
