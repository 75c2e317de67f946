import tasks
import server/scenarios { TestClient, set_disk_fault, wait }
import ./recorder { record }
import ./scenes { new_recorder, sign_up, upload, with_server }

// Each turn decodes or withdraws this many of the longest frames.
const frames_per_turn = 4

// Uploads a pass that takes this many turns, for a satellite of its own. Returns its id.
fn send_work(recorder: TestClient, turns: Int, satellite: Int) -> Text {
  capture = List.filled_by(turns * frames_per_turn, i => record(1, "{i}".pad_end(4_096))).join("")
  upload(recorder, capture, 0, satellite).text_at("id")
}

fn frames_by_pass(operator: TestClient) -> Map<Text, Int> {
  listed = operator.get("/passes?limit=200")
  Map.of_pairs(List.filled_by(listed.int_at("passes.size"), i => {
    (listed.text_at("passes.{i}.id"), listed.int_at("passes.{i}.frames"))
  }))
}

// Waits, and returns how many turns each pass had meanwhile.
fn turns_over(operator: TestClient, time: Duration) -> Map<Text, Int> {
  before = frames_by_pass(operator)
  wait(time)
  Map.of_pairs(frames_by_pass(operator).map((id, frames) => {
    (copy id, (frames - (before.get(id) else panic("it was listed"))).abs() / frames_per_turn)
  }))
}

fn turns_of(turns: Map<Text, Int>, passes: [Text]) -> Int {
  passes.sum(id => turns.get(id) else panic("it was listed"))
}

test "an operator's many stations get no more turns than another's one" with scenarios {
  with_server(() => {
    (ann, bob) = (sign_up("ann"), sign_up("bob"))
    recorders = [new_recorder(bob)] + List.filled_by(8, _ => new_recorder(ann))
    set_disk_fault(:slow(1s))
    ids = tasks.map_index(9, i => send_work(recorders[i], if i == 0 { 24 } else { 8 }, i + 1))

    turns = turns_over(bob, 12s)
    (bobs, anns) = (turns_of(turns, ids[..1]), turns_of(turns, ids[1..]))
    expect bobs >= 8 and (anns - bobs).abs() <= 1
  })
}
