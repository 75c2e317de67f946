import error
import random { Rng }
import settings
import system { FakeDisk }
import tasks
import server/rules
import server/saved_state_disk
import server/scenarios { TestClient, set_disk_fault, wait }
import ./allowance { Allowance }
import ./by_hand {
  correct_p, state_with_p, take_turn, take_turns_until_decoded, upload_of, withdraw_p,
}
import ./new_passes
import ./recorder { long_capture, record, recording }
import ./scenes { is_decoded, new_recorder, sign_up, upload, with_server }
import ./state { Station }
import ./stewards { Stewards }

// Each turn decodes or withdraws this many of the longest frames.
const frames_per_turn = 4

// Uploads a pass that takes this many turns, for a satellite of its own. Returns its id.
fn send_work(recorder: TestClient, turns: Int, satellite: Int) -> Text {
  capture = List.filled_by(turns * frames_per_turn, i => record(1, "{i}".pad_end(4_096))).join("")
  upload(recorder, capture, 0, satellite).text_at("id")
}

fn frames_by_pass(operator: TestClient) -> Map<Text, Int> {
  listed = operator.get("/passes?limit=200")
  Map.of_pairs(List.filled_by(listed.int_at("passes.size"), i => {
    (listed.text_at("passes.{i}.id"), listed.int_at("passes.{i}.frames"))
  }))
}

// Waits, and returns how many turns each pass had meanwhile.
fn turns_over(operator: TestClient, time: Duration) -> Map<Text, Int> {
  before = frames_by_pass(operator)
  wait(time)
  turns_since(operator, before)
}

fn turns_since(operator: TestClient, before: Map<Text, Int>) -> Map<Text, Int> {
  Map.of_pairs(frames_by_pass(operator).map((id, frames) => {
    (copy id, (frames - (before.get(id) else panic("it was listed"))).abs() / frames_per_turn)
  }))
}

fn turns_of(turns: Map<Text, Int>, passes: [Text]) -> Int {
  passes.sum(id => turns.get(id) else panic("it was listed"))
}

// Operators' turns run side by side. One that just misses a sync of the disk waits for the next, so
// an operator may get as few as half of another's, whatever stations they have.
fn are_fair(by_operator: [Int]) -> Bool {
  by_operator.all(turns => by_operator.all(other => turns <= 2 * other + 1))
}

test "an operator's many stations get no more turns than another's one" with scenarios {
  with_server(() => {
    (ann, bob) = (sign_up("ann"), sign_up("bob"))
    recorders = [new_recorder(bob)] + List.filled_by(8, _ => new_recorder(ann))
    set_disk_fault(:slow(1s))
    ids = tasks.map_index(9, i => send_work(recorders[i], if i == 0 { 24 } else { 8 }, i + 1))

    turns = turns_over(bob, 12s)
    (bobs, anns) = (turns_of(turns, ids[..1]), turns_of(turns, ids[1..]))
    expect bobs >= 5 and are_fair([anns, bobs])
  })
}

test "a cheat's backlog doesn't stall a steward's withdrawal, and is still decoded" with scenarios {
  (station_count, is_decoded_first) = (each(1, 4), each(true, false))
  with_server(() => {
    (sue, _) = scenes.appoint_stewards()
    ann = sign_up("ann")
    recorders = List.filled_by(station_count, _ => new_recorder(ann))
    if not is_decoded_first { set_disk_fault(:slow(1s)) }
    copied = send_work(recorders[0], 12, 1)
    if is_decoded_first { scenes.settle(ann) } else { wait(3s) }

    set_disk_fault(:slow(1s))
    backlog = tasks.map_index(20, i => send_work(recorders[i % station_count], 2, i + 2))
    expect scenes.suspend(sue, 1).status() == 200
    reply = scenes.withdraw(sue, copied)
    needed = reply.int_at("frames") / frames_per_turn
    expect needed >= 3

    // A turn takes a second.
    turns = turns_over(sue, 2s * needed + 1s)
    expect scenes.status_of(sue, copied) == "withdrawn" and turns_of(turns, backlog) >= needed - 1
  })
}

// A pass that has `turns` of work to do. `operator` and `recorder` are positions in a scene's
// lists.
data Backlog { operator: Int, recorder: Int, is_withdrawn: Bool, turns: Int }

// Adds up the turns that the passes of each key had.
fn totals_by<K: Key + Copy + Owned>(had: [(Backlog, Int)], key: fn(Backlog) -> K) -> List<Int> {
  had.group_by(((pass, _)) => key(pass)).map((_, group) => group.sum(((_, n)) => n))
}

fn are_even(totals: [Int]) -> Bool { totals.all(total => totals.all(other => total - other <= 1)) }

// An operator's decoding, withdrawals or both, each from some of these recorders. There's enough to
// keep them all busy for 18 turns.
fn draw_backlog(edit rng: Rng, operator: Int, first_recorder: Int, count: Int) -> List<Backlog> {
  kinds: List<Bool> = if rng.chance(0.5) { [false, true] } else { [rng.chance(0.5)] }
  var passes = List<Backlog>()
  for is_withdrawn in kinds {
    station_count = if rng.chance(0.5) { count } else { rng.between(1, count) }
    for recorder in first_recorder..first_recorder + station_count {
      pass_count = rng.between(1, 3)
      turns = 18.ceil_div(kinds.size * station_count * pass_count)
      passes.grow_by(pass_count, Backlog { operator, recorder, is_withdrawn, turns })
    }
  }

  passes
}

test "turns are shared among operators, then their kinds of work, and then their stations" (
  seed: u32,
) with scenarios {
  set_time_limit(2m)
  with_server(() => {
    var rng = random.new(seed), recorders = List<TestClient>(), passes = List<Backlog>()

    // That may be more than there are turns at once.
    operators = List.filled_by(rng.between(2, 5), i => sign_up("operator{i}"))
    for operator, client in operators {
      station_count = [1, 2, 6][rng.below(3)]
      passes.append(draw_backlog(edit rng, operator, recorders.size, station_count))
      for _ in 0..station_count { recorders.push(new_recorder(client)) }
    }

    decoded_first = List.filled_by(passes.size, i => {
      Backlog { recorder, is_withdrawn, turns, .. } = passes[i]
      if is_withdrawn { some(send_work(recorders[recorder], turns, i + 1)) } else { none }
    })

    scenes.settle(operators[0])
    set_disk_fault(:slow(1s))
    ids = tasks.map_index(passes.size, i => match decoded_first[i] {
      some(id) => {
        wait(3s)  // An upload takes that much longer to save.
        scenes.withdraw(operators[passes[i].operator], id).text_at("id")
      }
      none => send_work(recorders[passes[i].recorder], passes[i].turns, i + 1)
    })

    // This counts until every operator has had four turns, which takes longer if there are more.
    before = frames_by_pass(operators[0])
    var had = List<(Backlog, Int)>()
    expect scenarios.becomes_true(20s, () => {
      turns = turns_since(operators[0], before)
      had = List.filled_by(passes.size, i => (passes[i], turns_of(turns, [ids[i]])))
      totals_by(had, pass => pass.operator).all(total => total >= 4)
    })

    expect are_fair(totals_by(had, pass => pass.operator))
    for _, own in had.group_by(((pass, _)) => pass.operator) {
      expect are_even(totals_by(own, pass => pass.is_withdrawn))
      for _, same_kind in own.group_by(((pass, _)) => pass.is_withdrawn) {
        expect are_even(totals_by(same_kind, pass => pass.recorder))
      }
    }
  })
}

test "an operator's work goes on, and takes in a new pass, after the clock is set back"
    with scenarios {
  with_server(() => {
    ann = sign_up("ann")
    recorder = new_recorder(ann)
    set_disk_fault(:slow(1s))
    first = send_work(recorder, 6, 1)
    is_killed = each(false, true)
    if is_killed { scenarios.kill() }
    scenarios.move_clock(-48h)
    set_disk_fault(:ok)
    if is_killed { scenarios.start([]) }
    second = send_work(recorder, 1, 2)
    wait(30s)
    expect is_decoded(ann, first) and is_decoded(ann, second)
  })
}

test "a busy station doesn't hold up another" with scenarios {
  with_server(() => {
    ann = sign_up("ann")
    (busy, quiet) = (new_recorder(ann), new_recorder(ann))
    set_disk_fault(:slow(100ms))
    backlog = tasks.map_index(6, i => upload(busy, long_capture(160, "{i}-")).text_at("id"))

    id = upload(quiet, recording([(1, "a")])).text_at("id")
    wait(1s)
    expect is_decoded(ann, id)
    expect backlog.count(pass => is_decoded(ann, pass)) <= 1
  })
}

// How many frames each station's passes have had decoded, all read at one moment.
fn frames_by_station(operator: TestClient, stations: Size) -> List<Int> {
  listed = operator.get("/passes?limit=200")
  var frames = List.filled(stations, 0)
  for i in 0..listed.int_at("passes.size") {
    frames[listed.int_at("passes.{i}.station") - 1] += listed.int_at("passes.{i}.frames")
  }

  frames
}

// At most this many of `long_capture`'s frames start in one window.
const window_frames = 17

test "with more busy stations than turns at once, each gets a window in turn" with scenarios {
  set_time_limit(2m)
  are_all_anns = each(false, true)
  with_server(() => {
    ann = sign_up("ann")
    busy = List.filled_by(2 * turns_at_once + 1, i => {
      new_recorder(if are_all_anns { ann } else { sign_up("operator{i}") })
    })

    quiet = new_recorder(ann)
    set_disk_fault(:slow(100ms))

    // The first station splits its backlog into six passes, which mustn't earn it more turns.
    tasks.each_index(busy.size + 5, i => {
      _ = upload(busy[max(i - 5, 0)], long_capture(30 * 16, "{i}-"))
    })

    // Decoding goes on as the quiet station uploads, so count from when that's acknowledged.
    id = upload(quiet, recording([(1, "a")])).text_at("id")
    at_upload = frames_by_station(ann, busy.size + 1)
    while not is_decoded(ann, id) { wait(20ms) }
    when_decoded = frames_by_station(ann, busy.size + 1)
    for i in 0..busy.size { expect when_decoded[i] - at_upload[i] <= 2 * window_frames }

    wait(if are_all_anns { 8s } else { 3s })  // One operator has one turn at a time.
    later = frames_by_station(ann, busy.size + 1)
    gains = List.filled_by(busy.size, i => later[i] - when_decoded[i])
    expect gains.all(gain => gain >= 4 * window_frames)
    expect gains.all(gain => gains.all(other => gain - other <= 2 * window_frames))
  })
}

table FrameLength | bytes: Size {
  short           | 4
  medium          | 300
  long            | 4_095
  longest         | 4_096
}

test "no turn handles more frames than a window holds, whatever their length" (
  runs: List<(FrameLength, u8)>,
  is_withdrawn_first: Bool,
) {
  set_time_limit(2m)
  lengths = runs.first_items(4).flat_map(((length, n)) => List.filled(n % 16, length.bytes))
  sent = List.filled_by(lengths.size, i => record(1, "{i}".pad_end(lengths[i]))).join("")

  // `take_turn` checks each turn.
  var state = state_with_p(sent)
  take_turns_until_decoded(edit state, "p")
  withdraw_p(edit state)
  while is_withdrawn_first and state.ledger.receptions.size() > 0 { take_turn(edit state, "p") }

  correct_p(edit state, offset: 2)
  take_turns_until_decoded(edit state, "q")
  expect state.ledger.receptions.count_under("q") == lengths.size
}

test "a pass whose turns fail doesn't stop its operator's others, and is finished once they work"
    with Fs, Disk, FileInfo, FileControl = FakeDisk.new() {
  with settings.Given = settings.give(Allowance { passes: 2, bytes: 1 << 20 }),
      settings.Given = settings.give(Stewards { ids: [] }),
      saved_state.Store = saved_state_disk.open_in(database, "data") {
    database.change(rules.no_caller(), (state, tx) => {
      state.stations.put(1, Station { name: "Hilltop", operator: tx.user_id })
      for id in ["bad", "good"] {
        sent = id.repeat(window_bytes)
        new_passes.spend_allowance(edit state, upload_of(sent), tx.now)
        decoding.add_pass(edit state, edit tx, id, upload_of(sent), sent)
      }
    })

    mended_at = Clock.now() + 1m
    tasks.cancel_when(
      () => {
        _ = tasks.sleep(50s)
        expect database.state().turns.places.all().keys() == ["bad"]
        _ = tasks.sleep(15s)
        expect database.state().passes.all().values().all(pass => pass.is_decoded())
      },
      () => NextTurns {}.run(database, :exact, job => {
        turn = begin_turn(job)
        if job.value == "bad" and turn is not :missed and Clock.now() < mended_at {
          fail error.unavailable("its window can't be read")
        }

        turn
      }, save_turn),
    )
  }
}
