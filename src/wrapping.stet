// Refuses an upload that isn't a raw capture. Decoding it would lose frames, and its recorder would
// take the 202 for success.
import error
import server/http { Request }

pub fn check_headers(request: Request) {
  is_form = header_lines(request, "content-type").any(line => line.starts_with("multipart/"))
  is_encoded = header_lines(request, "content-encoding").any(line => {
    line.split(',').any(coding => not coding.trim().is_empty() and coding.trim() != "identity")
  })

  if is_form or is_encoded { fail not_raw() }
}

pub fn check_body(body: [u8]) {
  if body.starts_with([0x1f, 0x8b, 0x08]) { fail not_raw() }  // That's how gzip begins.
}

// In lower case. `Request.header` would refuse a header that's repeated or isn't UTF-8, though a
// raw capture may come with either.
fn header_lines(request: Request, name: Str) -> List<List<u8>> {
  header = http.HeaderToRead.of(name)
  only_line = request.header_bytes(header) catch error.Error { status: 400, .. } {
    return request.headers_to_forward([name]).map(((_, line)) => line.bytes.lower_ascii())
  }

  if only_line is some(line) { [line.lower_ascii()] } else { [] }
}

fn not_raw() -> error.Error {
  error.new(
    415,
    "send the capture as the whole body, not compressed or in a form, as curl --data-binary does",
    code: "not_a_raw_capture",
  )
}
