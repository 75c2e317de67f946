// Times a steward's withdrawal of a copied pass, on an idle server and behind 1,000 more of the
// cheat's passes. run.sh says how this is run.
import error
import tasks
import ../test/support/steps {
  decoded, join, leaderboard, new_recorder, short_frames, suspend, upload, with_steward, withdraw,
  withdrawn,
}

const frame_count = 100_000

// Ann's other passes come from this many of her stations.
fn time_to_withdraw(station_count: Int, pass_count: Int) -> Duration {
  with_steward(sue => {
    (ann, bob, copied) = (join("ann"), join("bob"), short_frames(frame_count))
    (one, two) = (new_recorder(ann), new_recorder(bob))
    _ = decoded(bob, upload(two, copied, offset: 0))
    id = upload(one, copied, offset: -5)
    _ = decoded(ann, id)

    (busy, capture) =
      ([one] + List.filled_by(station_count - 1, _ => new_recorder(ann)), short_frames(50_000))
    tasks.each_index(
      pass_count,
      max_tasks: 4,
      i => _ = upload(busy[i % busy.size], capture, 0, 100 + i),
    )
    _ = suspend(sue, 1)

    (before, began) = (leaderboard(sue), Clock.monotonic())
    withdraw(sue, id)
    _ = withdrawn(sue, id)
    (taken, after) = (Clock.monotonic() - began, leaderboard(sue))
    if after.stations.first_where(it => it.station == 2)?.credits != some(frame_count) {
      panic("Bob's credits didn't come back")
    }

    if pass_count > 0 and after.frames < before.frames + frame_count / 2 {
      panic("the decoding didn't go on")
    }

    taken
  })
}

fn main() {
  idle = time_to_withdraw(1, 0)
  for station_count in [1, 50] {
    busy = time_to_withdraw(station_count, 1_000)
    if busy > idle * 3 {
      fail error.other("it took {busy} behind {station_count} stations, and {idle} when idle")
    }
  }
}
