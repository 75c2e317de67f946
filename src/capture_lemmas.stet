// Lemmas for the claims in capture.stet.
part of capture

spec fn is_written_as(record: Record, escaped: [u8]) -> Bool {
  1 <= record.frame.size <= 4_096 and with_escapes(fields(record)) == escaped
}

spec fn has_valid_escapes(escaped: [u8]) -> Bool {
  every i in 0..escaped.size {
    if escaped[i] == escape {
      i + 1 < escaped.size
        and (escaped[i + 1] == escaped_marker or escaped[i + 1] == escaped_escape)
    }
  }
}

proof fn escapes_are_valid(plain: [u8]) {
  about with_escapes(plain)
  claim has_valid_escapes(with_escapes(plain))

  if plain.size > 0 { escapes_are_valid(plain[..plain.size - 1]) }
}

proof fn escapes_are_unambiguous(a: [u8], b: [u8]) {
  about with_escapes(a), with_escapes(b)
  claim if with_escapes(a) == with_escapes(b) { a == b }

  if a.size > 0 and b.size > 0 {
    escapes_are_valid(a[..a.size - 1])
    escapes_are_valid(b[..b.size - 1])
    escapes_are_unambiguous(a[..a.size - 1], b[..b.size - 1])
  }
}

// A record has no marker in it, so it's all of the `size` bytes up to the next one.
proof fn record_ends_at_marker(bytes: [u8], at: Int, size: Int, record: Record) {
  require 0 <= at, 0 <= size, at + 1 + size <= bytes.size, bytes[at] == marker
  require every i in at + 1..at + 1 + size { bytes[i] != marker }
  require at + 1 + size == bytes.size or bytes[at + 1 + size] == marker
  claim has_record_at(bytes, at, record) == is_written_as(record, bytes[at + 1..at + 1 + size])
}
