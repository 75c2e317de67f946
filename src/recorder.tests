// Writes captures as a station's recorder would. It follows README.md, and shares no code with the
// decoder.
import crc

pub fn record(stamp: u64, frame: [u8]) -> List<u8> {
  var plain = concat([stamp.be_bytes(), frame]), out: List<u8> = [0xc0]
  plain.put_be32(crc.crc32(0, plain))
  for byte in plain {
    match byte {
      0xc0 => out.extend([0xdb, 0xdc])
      0xdb => out.extend([0xdb, 0xdd])
      else => out.push(byte)
    }
  }

  out
}

// A capture of these stamps and frames.
pub fn recording(heard: [(Int, Str)]) -> List<u8> {
  heard.flat_map(((stamp, frame)) => record(u64(stamp), frame))
}

// A small capture with nothing wrong with it.
pub fn three_frames() -> List<u8> {
  recording([(1_000, "one"), (2_000, "two"), (3_000, "three")])
}

// Frames of about 1,000 bytes that all differ, so sixteen or so fill a window.
pub fn long_capture(frames: Int, name: Str = "") -> List<u8> {
  var bytes = List<u8>()
  for i in 0..frames { bytes.extend(record(u64(i), "{name}{i}".pad_end(1_000))) }
  bytes
}
