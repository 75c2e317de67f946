import random { Rng }
import tasks
import server/scenarios { TestClient, set_disk_fault, wait }
import ./recorder { record }
import ./scenes { new_recorder, sign_up, upload, with_server }

// Each turn decodes or withdraws this many of the longest frames.
const frames_per_turn = 4

// Uploads a pass that takes this many turns, for a satellite of its own. Returns its id.
fn send_work(recorder: TestClient, turns: Int, satellite: Int) -> Text {
  capture = List.filled_by(turns * frames_per_turn, i => record(1, "{i}".pad_end(4_096))).join("")
  upload(recorder, capture, 0, satellite).text_at("id")
}

fn frames_by_pass(operator: TestClient) -> Map<Text, Int> {
  listed = operator.get("/passes?limit=200")
  Map.of_pairs(List.filled_by(listed.int_at("passes.size"), i => {
    (listed.text_at("passes.{i}.id"), listed.int_at("passes.{i}.frames"))
  }))
}

// Waits, and returns how many turns each pass had meanwhile.
fn turns_over(operator: TestClient, time: Duration) -> Map<Text, Int> {
  before = frames_by_pass(operator)
  wait(time)
  turns_since(operator, before)
}

fn turns_since(operator: TestClient, before: Map<Text, Int>) -> Map<Text, Int> {
  Map.of_pairs(frames_by_pass(operator).map((id, frames) => {
    (copy id, (frames - (before.get(id) else panic("it was listed"))).abs() / frames_per_turn)
  }))
}

fn turns_of(turns: Map<Text, Int>, passes: [Text]) -> Int {
  passes.sum(id => turns.get(id) else panic("it was listed"))
}

// Operators' turns run side by side. One that just misses a sync of the disk waits for the next, so
// an operator may get as few as half of another's, whatever stations they have.
fn are_fair(by_operator: [Int]) -> Bool {
  by_operator.all(turns => by_operator.all(other => turns <= 2 * other + 1))
}

test "an operator's many stations get no more turns than another's one" with scenarios {
  with_server(() => {
    (ann, bob) = (sign_up("ann"), sign_up("bob"))
    recorders = [new_recorder(bob)] + List.filled_by(8, _ => new_recorder(ann))
    set_disk_fault(:slow(1s))
    ids = tasks.map_index(9, i => send_work(recorders[i], if i == 0 { 24 } else { 8 }, i + 1))

    turns = turns_over(bob, 12s)
    (bobs, anns) = (turns_of(turns, ids[..1]), turns_of(turns, ids[1..]))
    expect bobs >= 5 and are_fair([anns, bobs])
  })
}

test "a cheat's backlog doesn't stall a steward's withdrawal, and is still decoded" with scenarios {
  (station_count, is_decoded_first) = (each(1, 4), each(true, false))
  with_server(() => {
    (sue, _) = scenes.appoint_stewards()
    ann = sign_up("ann")
    recorders = List.filled_by(station_count, _ => new_recorder(ann))
    if not is_decoded_first { set_disk_fault(:slow(1s)) }
    copied = send_work(recorders[0], 12, 1)
    if is_decoded_first { scenes.settle(ann) } else { wait(3s) }

    set_disk_fault(:slow(1s))
    backlog = tasks.map_index(20, i => send_work(recorders[i % station_count], 2, i + 2))
    expect scenes.suspend(sue, 1).status() == 200
    reply = scenes.withdraw(sue, copied)
    needed = reply.int_at("frames") / frames_per_turn
    expect needed >= 3

    // A turn takes a second.
    turns = turns_over(sue, 2s * needed + 1s)
    expect scenes.status_of(sue, copied) == "withdrawn" and turns_of(turns, backlog) >= needed - 1
  })
}

// A pass that has `turns` of work to do. `operator` and `recorder` are positions in a scene's
// lists.
data Backlog { operator: Int, recorder: Int, is_withdrawn: Bool, turns: Int }

// Adds up the turns that the passes of each key had.
fn totals_by<K: Key + Copy + Owned>(had: [(Backlog, Int)], key: fn(Backlog) -> K) -> List<Int> {
  had.group_by(((pass, _)) => key(pass)).map((_, group) => group.sum(((_, n)) => n))
}

fn are_even(totals: [Int]) -> Bool { totals.all(total => totals.all(other => total - other <= 1)) }

// An operator's decoding, withdrawals or both, each from some of these recorders. There's enough to
// keep them all busy for 18 turns.
fn draw_backlog(edit rng: Rng, operator: Int, first_recorder: Int, count: Int) -> List<Backlog> {
  kinds: List<Bool> = if rng.chance(0.5) { [false, true] } else { [rng.chance(0.5)] }
  var passes = List<Backlog>()
  for is_withdrawn in kinds {
    station_count = if rng.chance(0.5) { count } else { rng.between(1, count) }
    for recorder in first_recorder..first_recorder + station_count {
      pass_count = rng.between(1, 3)
      turns = 18.ceil_div(kinds.size * station_count * pass_count)
      passes.grow_by(pass_count, Backlog { operator, recorder, is_withdrawn, turns })
    }
  }

  passes
}

test "turns are shared among operators, then their kinds of work, and then their stations" (
  seed: u32,
) with scenarios {
  set_time_limit(2m)
  with_server(() => {
    var rng = random.new(seed), recorders = List<TestClient>(), passes = List<Backlog>()

    // That may be more than there are turns at once.
    operators = List.filled_by(rng.between(2, 5), i => sign_up("operator{i}"))
    for operator, client in operators {
      station_count = [1, 2, 6][rng.below(3)]
      passes.append(draw_backlog(edit rng, operator, recorders.size, station_count))
      for _ in 0..station_count { recorders.push(new_recorder(client)) }
    }

    decoded_first = List.filled_by(passes.size, i => {
      Backlog { recorder, is_withdrawn, turns, .. } = passes[i]
      if is_withdrawn { some(send_work(recorders[recorder], turns, i + 1)) } else { none }
    })

    scenes.settle(operators[0])
    set_disk_fault(:slow(1s))
    ids = tasks.map_index(passes.size, i => match decoded_first[i] {
      some(id) => {
        wait(3s)  // An upload takes that much longer to save.
        scenes.withdraw(operators[passes[i].operator], id).text_at("id")
      }
      none => send_work(recorders[passes[i].recorder], passes[i].turns, i + 1)
    })

    // This counts until every operator has had four turns, which takes longer if there are more.
    before = frames_by_pass(operators[0])
    var had = List<(Backlog, Int)>()
    expect scenarios.becomes_true(20s, () => {
      turns = turns_since(operators[0], before)
      had = List.filled_by(passes.size, i => (passes[i], turns_of(turns, [ids[i]])))
      totals_by(had, pass => pass.operator).all(total => total >= 4)
    })

    expect are_fair(totals_by(had, pass => pass.operator))
    for _, own in had.group_by(((pass, _)) => pass.operator) {
      expect are_even(totals_by(own, pass => pass.is_withdrawn))
      for _, same_kind in own.group_by(((pass, _)) => pass.is_withdrawn) {
        expect are_even(totals_by(same_kind, pass => pass.recorder))
      }
    }
  })
}

test "an operator's work goes on, and takes in a new pass, after the clock is set back"
    with scenarios {
  with_server(() => {
    ann = sign_up("ann")
    recorder = new_recorder(ann)
    set_disk_fault(:slow(1s))
    first = send_work(recorder, 6, 1)
    is_killed = each(false, true)
    if is_killed { scenarios.kill() }
    scenarios.move_clock(-48h)
    set_disk_fault(:ok)
    if is_killed { scenarios.start([]) }
    second = send_work(recorder, 1, 2)
    wait(30s)
    expect scenes.is_decoded(ann, first) and scenes.is_decoded(ann, second)
  })
}
