// Times a pass while another operator has 100 busy stations, and then while another of its own
// operator's stations has a backlog. run.sh says how this is run.
import error
import tasks
import web
import ../test/support/steps { decoded, join, new_recorder, short_frames, upload, with_steward }

fn time_to_decode(operator: web.Client, recorder: web.Client, frames: Int) -> Duration {
  (capture, began) = (short_frames(frames), Clock.monotonic())
  if decoded(operator, upload(recorder, capture, offset: 0)).frames != frames {
    panic("frames were lost")
  }

  Clock.monotonic() - began
}

// How long Bob's 60,000 frames take, once this many of Ann's stations have each sent 100,000.
fn time_beside(station_count: Int) -> Duration {
  with_steward(_ => {
    (ann, bob, capture) = (join("ann"), join("bob"), short_frames(100_000))
    (busy, quiet) = (List.filled_by(station_count, _ => new_recorder(ann)), new_recorder(bob))
    tasks.each_index(station_count, max_tasks: 4, i => _ = upload(busy[i], capture, 0, 100 + i))
    time_to_decode(bob, quiet, 60_000)
  })
}

fn main() {
  (beside_one, beside_many) = (time_beside(1), time_beside(100))
  if beside_many > beside_one * 3 {
    fail error.other("Bob waited {beside_many} beside 100 stations, and {beside_one} beside one")
  }

  with_steward(_ => {
    (ann, capture) = (join("ann"), short_frames(50_000))
    (busy, quiet) = (new_recorder(ann), new_recorder(ann))
    tasks.each_index(200, max_tasks: 4, i => _ = upload(busy, capture, 0, 100 + i))
    waited = time_to_decode(ann, quiet, 1)
    if waited > 1s { fail error.other("Ann's second station waited {waited}") }
  })
}
