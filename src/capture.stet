// Decodes the capture format, which README.md describes. Records are framed as in SLIP (RFC 1055),
// so damage to one doesn't cost the rest, and decoding can start anywhere.
must only panic explicitly

part capture_lemmas

import crc
import ./clock { Stamp }

const marker: u8 = 0xc0
const escape: u8 = 0xdb
const escaped_marker: u8 = 0xdc
const escaped_escape: u8 = 0xdd

const stamp_bytes = 8
const checksum_bytes = 4
const max_frame_bytes = 4_096
const max_record_bytes = stamp_bytes + max_frame_bytes + checksum_bytes

// How far past a window `decode` has to see. Escapes can double a record's size, and one more byte
// shows whether it ends there.
pub const lookahead_bytes = 2 * max_record_bytes + 1

pub data Record { stamp: Stamp, frame: List<u8> }
pub data Decoded { records: List<Record> = [], damaged: Size = 0 }

// These say what README.md does about writing a capture. They have their own copies of its numbers,
// so that a slip in the constants above doesn't change them too.

// The marker at `at` is followed by just this record, and then by another marker or the end.
pub spec fn has_record_at(bytes: [u8], at: Int, record: Record) -> Bool {
  body = with_escapes(fields(record))
  end = at + 1 + body.size
  1 <= record.frame.size <= 4_096
    and 0 <= at
    and end <= bytes.size
    and bytes[at] == 0xc0
    and bytes[at + 1..end] == body
    and (end == bytes.size or bytes[end] == 0xc0)
}

spec fn fields(record: Record) -> [u8] {
  checked = big_endian_bytes(record.stamp, 8) + record.frame
  checked + big_endian_bytes(crc.crc32_of(0, checked), 4)
}

spec fn with_escapes(plain: [u8]) -> [u8] {
  claim plain.size <= result.size <= 2 * plain.size
  claim every byte in result { byte != 0xc0 }

  last = plain.last() else return []
  with_escapes(plain[..plain.size - 1])
    + if last == 0xc0 { [0xdb, 0xdc] } else if last == 0xdb { [0xdb, 0xdd] } else { [last] }
}

// Decodes the records whose marker is in the first `window` bytes, so windows that are side by side
// find each record once. `bytes` goes on for `lookahead_bytes` more, or to the end of the capture.
pub fn decode(bytes: [u8], window: Size) -> Decoded {
  // No record is made up, and none is missed, whatever is around it.
  claim every record in result.records {
    any start in 0..window { has_record_at(bytes, start, record) }
  }

  claim every start in 0..window {
    every record: Record {
      if has_record_at(bytes, start, record) { result.records.has(record) }
    }
  }

  // A failed turn is only tried again, so a capture that crashed this would never be finished.
  claim never panics
  claim terminates

  var decoded = Decoded {}, at = bytes.find_or_end(marker)
  while at < min(window, bytes.size) {
    invariant decoded.damaged <= at
    invariant 0 <= at <= bytes.size and (at == bytes.size or bytes[at] == marker)
    invariant every record in decoded.records {
      any start in 0..window { has_record_at(bytes, start, record) }
    }

    invariant every start in 0..at {
      every record: Record {
        if has_record_at(bytes, start, record) { decoded.records.has(record) }
      }
    }

    rest = bytes[at + 1..]
    escaped = rest[..rest.find_or_end(marker)]
    prove every record: Record {
      has_record_at(bytes, at, record) == is_written_as(record, escaped)
    } by {
      record_ends_at_marker(bytes, at, escaped.size, record)
    }

    at += 1 + escaped.size
    if escaped.is_empty() { continue }

    match read_record(escaped) {
      some(record) => decoded.records.push(record)
      none => decoded.damaged += 1
    }
  }

  decoded
}

// A window that starts at `start` and sees as far as `end` has the same records as the capture.
pub proof fn lookahead_is_enough(bytes: [u8], start: Int, end: Int, at: Int, record: Record) {
  require 0 <= start <= at < end <= bytes.size
  require end == bytes.size or end > at + lookahead_bytes
  claim has_record_at(bytes[start..end], at - start, record) == has_record_at(bytes, at, record)
}

// Returns none if the record is damaged.
fn read_record(escaped: [u8]) -> Record? {
  proved require not escaped.has(marker)
  claim if result is some(record) { is_written_as(record, escaped) }
  claim every record: Record {
    if is_written_as(record, escaped) { result == some(record) }
  }

  bytes = try unescape(escaped)
  read_fields(bytes)
}

fn read_fields(bytes: [u8]) -> Record? {
  claim if result is some(record) { 1 <= record.frame.size <= 4_096 and fields(record) == bytes }
  claim every record: Record {
    if 1 <= record.frame.size <= 4_096 and fields(record) == bytes { result == some(record) }
  }

  if not (stamp_bytes + checksum_bytes < bytes.size <= max_record_bytes) { return none }

  checked = bytes[..bytes.size - checksum_bytes]
  if bytes.be32(checked.size) != some(crc.crc32(0, checked)) { return none }

  stamp = try Stamp.of(try Int.of(try checked.be64(0)))
  proof {
    loads_64(checked, 0)
    loads_32(bytes, checked.size)
    big_endian_order(big_endian_bytes(stamp, 8), checked[..8])
    big_endian_order(big_endian_bytes(crc.crc32_of(0, checked), 4), bytes[checked.size..])
    prove big_endian_bytes(stamp, 8) + checked[8..] == checked
  }

  Record { stamp, frame: checked[stamp_bytes..] }
}

fn unescape(escaped: [u8]) -> List<u8>? {
  proved require not escaped.has(marker)
  claim if result is some(plain) { with_escapes(plain) == escaped }
  claim if result is none { not has_valid_escapes(escaped) }

  var bytes = List<u8>(), is_escaping = false
  for at, byte in escaped {
    invariant if is_escaping {
      at > 0 and escaped[at - 1] == escape and with_escapes(bytes) == escaped[..at - 1]
    } else {
      with_escapes(bytes) == escaped[..at]
    }

    if is_escaping {
      bytes.push(try escaped_byte(byte))
      is_escaping = false
    } else if byte == escape {
      is_escaping = true
    } else {
      bytes.push(byte)
    }
  }

  if is_escaping { none } else { bytes }
}

fn escaped_byte(code: u8) -> u8? {
  if code == escaped_marker { marker } else if code == escaped_escape { escape } else { none }
}
