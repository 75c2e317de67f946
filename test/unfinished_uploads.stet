// Has a station stop 32 of the largest uploads just short of their ends, on the built server.
// run.stet says how this is run.
import net
import settings
import tasks
import web
import ./support/steps {
  client_with, join, max_capture_bytes, new_key, new_recorder, record, send_capture, start, stop,
}

const short_by = 100

// Sends an upload's head and this many of its bytes. `satellite` keeps it from being a repeat.
fn begin(key: Str, satellite: Int, length: Size, sent: Size) -> net.Conn {
  link = net.connect("127.0.0.1", settings.port("PORT") else panic("PORT isn't set"))
  link.add("POST /passes?satellite={satellite}&clock_offset_us=0 HTTP/1.1\r\nhost: localhost\r\n")
  link.add("authorization: Bearer {key}\r\ncontent-length: {length}\r\n\r\n")
  link.add(List.filled(sent, u8('x')))
  link
}

fn is_answered(link: net.Conn, status: Int) -> Bool {
  tasks.limit_waits(50s, () => link.next()) is some(reply)
    and reply.starts_with("HTTP/1.1 {status}")
}

fn is_accepted_once_finished(link: net.Conn) -> Bool {
  link.add(List.filled(short_by, u8('x')))
  is_answered(link, 202)
}

// Returns the reply's status.
fn send_a_frame(recorder: web.Client) -> Int { send_capture(recorder, record(1, "a"), offset: 0).0 }

fn main() {
  server = start()
  (ann, bob) = (join("ann"), join("bob"))
  keys = List.filled_by(100, _ => new_key(ann))
  (one, second, bobs) = (keys[0], client_with(keys[1]), new_recorder(bob))
  var links =
    List.filled_by(32, i => begin(one, i + 1, max_capture_bytes, max_capture_bytes - short_by))
  if send_a_frame(second) != 429 { panic("Ann's second station wasn't refused") }
  if not is_answered(begin(one, 33, max_capture_bytes, 0), 429) { panic("a 33rd wasn't refused") }
  if send_a_frame(bobs) != 202 { panic("Bob was refused") }

  _ = links.pop()
  _ = tasks.sleep(3s)
  if send_a_frame(second) != 202 { panic("an upload that was dropped still counts") }
  if not is_accepted_once_finished(links[0]) { panic("a finished upload wasn't accepted") }

  links.clear()
  _ = tasks.sleep(3s)
  links = keys.map(key => begin(key, 100, 1_000_000, 1_000_000 - short_by))
  for link in links {
    if not is_accepted_once_finished(link) { panic("one of 100 smaller uploads was refused") }
  }

  stop(server)
}
