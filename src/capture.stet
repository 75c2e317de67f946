// Decodes the capture format, which README.md describes. Records are framed as in SLIP (RFC 1055),
// so damage to one doesn't cost the rest, and decoding can start anywhere.
must only panic explicitly

import crc
import ./clock { Stamp }

const marker: u8 = 0xc0
const escape: u8 = 0xdb
const escaped_marker: u8 = 0xdc
const escaped_escape: u8 = 0xdd

const stamp_bytes = 8
const checksum_bytes = 4
const max_frame_bytes = 4_096
const max_record_bytes = stamp_bytes + max_frame_bytes + checksum_bytes

// How far past a window `decode` has to see. Escapes can double a record's size, and one more byte
// shows whether it ends there.
pub const lookahead_bytes = 2 * max_record_bytes + 1

pub data Record { stamp: Stamp, frame: List<u8> }
pub data Decoded { records: List<Record> = [], damaged: Size = 0 }

// Decodes the records whose marker is in the first `window` bytes, so windows that are side by side
// find each record once. `bytes` goes on for `lookahead_bytes` more, or to the end of the capture.
pub fn decode(bytes: [u8], window: Size) -> Decoded {
  var decoded = Decoded {}, at = bytes.find_or_end(marker)
  while at < min(window, bytes.size) {
    rest = bytes[at + 1..]
    escaped = rest[..rest.find_or_end(marker)]
    at += 1 + escaped.size
    if escaped.is_empty() { continue }

    match read_record(escaped) {
      some(record) => decoded.records.push(record)
      none => decoded.damaged += 1
    }
  }

  decoded
}

// Returns none if the record is damaged.
fn read_record(escaped: [u8]) -> Record? {
  bytes = try unescape(escaped)
  if not (stamp_bytes + checksum_bytes < bytes.size <= max_record_bytes) { return none }

  checked = bytes[..bytes.size - checksum_bytes]
  if bytes.be32(checked.size) != some(crc.crc32(0, checked)) { return none }

  stamp = try Stamp.of(try Int.of(try checked.be64(0)))
  Record { stamp, frame: checked[stamp_bytes..] }
}

fn unescape(escaped: [u8]) -> List<u8>? {
  var bytes = List<u8>(), is_escaping = false
  for byte in escaped {
    if is_escaping {
      bytes.push(try escaped_byte(byte))
      is_escaping = false
    } else if byte == escape {
      is_escaping = true
    } else {
      bytes.push(byte)
    }
  }

  if is_escaping { none } else { bytes }
}

fn escaped_byte(code: u8) -> u8? {
  if code == escaped_marker { marker } else if code == escaped_escape { escape } else { none }
}
