// Shares the background work among operators, in turns that each handle about a window of one pass.
//
// A pass that has work left waits in `State.turns`. An operator with any such pass has one job, for
// their next turn, and operators' jobs take turns. All of that is saved with the upload, withdrawal
// or turn that left the work, so a restart loses none, which it would in server/work_queue.
//
// Within an operator's turns, decoding and withdrawing alternate. For each of those, the busy
// stations go round in the order of their numbers, and a station's passes wait in a line.
import server/http
import server/jobs
import server/saved_state { Tx }
import server/store
import ./credit { StationNumber }
import ./decoding { Window }
import ./replaying
import ./state { database, State, window_bytes }
import ./withdrawals

// The names are saved in keys. Replaying a correction counts as decoding.
pub type Work = decoding | withdrawing

pub data Line { operator: Text, work: Work, station: StationNumber }

// The lowest ticket is at the front of its line.
pub data Place { line: Line, ticket: Int }

pub data PlaceIndexes { order: store.Index<(Text, Text, StationNumber, Int)> }

pub PlaceIndexes is store.Indexes<Text, Place> {
  fn add_keys(edit self, _pass: Text, place: Place) {
    @order.add((place.line.operator, place.line.work.name, place.line.station, place.ticket))
  }
}

pub type Turns {
  // By pass. One keeps its place until its turn has been saved.
  pub readonly places: store.Table<Text, Place, store.InMemory, PlaceIndexes> = store.Table(),

  // What each operator's last turn was for, and which station had their last of each kind.
  last_work: store.Table<Text, Work> = store.Table(),
  last_station: store.Table<(Text, Text), StationNumber> = store.Table(),
}

pub Turns is store.Tables

pub fn Turns.new() -> Turns { Turns {} }

spec fn Turns.is_waiting(self, pass: Text, operator: Str) -> Bool {
  @places.row(pass) is some(place) and place.line.operator == operator
}

fn Turns.is_busy(self, operator: Str) -> Bool {
  claim result == any pass: Text { @is_waiting(pass, operator) }

  @places.all_by(it => it.order).under(operator).limit(1).to_list().first() is not none
}

// Puts a pass at the back of a line, in place of wherever it was.
fn Turns.join(edit self, pass: Str, line: Line) {
  claim @places.row(pass)?.line == some(line) and @places.differs_only_at(old @places, pass)

  ahead = @places.all_by(it => it.order).under((line.operator, line.work.name, line.station))
  last = ahead.reversed().limit(1).values().first()?.ticket else 0
  @places.put(pass, Place { line, ticket: last + 1 })
}

fn Turns.leave(edit self, pass: Str) { @places.remove(pass) }

// Gives out an operator's next turn, and returns the pass that has it.
fn Turns.give_next(edit self, operator: Str) -> Text? {
  claim identical(@places, old @places)
  claim if result is some(pass) { @is_waiting(pass, operator) }
  claim if result is none {
    every pass: Text { not @is_waiting(pass, operator) }
  }

  last = @last_work.get(operator) else :decoding
  other: Work = if last is :decoding { :withdrawing } else { :decoding }
  (pass, place) = try (@next_for(operator, other) else @next_for(operator, last))
  @last_work.put(operator, place.line.work)
  @last_station.put((operator, place.line.work.name), place.line.station)
  pass
}

// The front of the next station's line, going back to the first station after the last.
fn Turns.next_for(self, operator: Str, work: Work) -> (Text, Place)? {
  claim if result is some((pass, place)) {
    @places.row(pass) == some(place) and place.line.operator == operator and place.line.work == work
  }

  claim every pass: Text {
    if @is_waiting(pass, operator) and @places.row(pass)?.line.work == some(work) {
      result is not none
    }
  }

  last = @last_station.get((operator, work.name)) else 0
  waiting = @places.all_by(it => it.order).under((operator, work.name))
  waiting.after((operator, work.name, last)).limit(1).to_list().first()
    else waiting.limit(1).to_list().first()
}

// An operator's job holds the id of the pass whose turn it is.
data NextTurns {}
NextTurns is jobs.Queue { name = "turns" }

// Has a pass wait for its turn, which is now if its operator had no other work.
pub inline fn line_up(edit state: State, edit tx: Tx, id: Str) {
  claim state.turns.places.row(id) is not none
  claim state.turns.places.differs_only_at((old state).turns.places, id)
  claim (jobs.Queue.add called) == every other: Text { not waits_beside(old state, other, id) }

  line = line_of(state, id)
  has_job = state.turns.is_busy(line.operator)
  state.turns.join(id, line)
  if not has_job { add_job(edit state, edit tx, line.operator) }
}

// `other` is waiting for a turn of the operator whose pass `id` is.
spec fn waits_beside(state: State, other: Text, id: Str) -> Bool {
  state.passes.row(id) is some(pass)
    and state.stations.row(pass.upload.station) is some(station)
    and state.turns.is_waiting(other, station.operator)
}

fn line_of(state: State, id: Str) -> Line {
  station = state.passes.read(id, pass => pass.upload.station) else panic("no pass is ever removed")
  work: Work = if state.is_withdrawn(id) { :withdrawing } else { :decoding }
  Line { operator: state.operator_of(station), work, station }
}

inline fn add_job(edit state: State, edit tx: Tx, operator: Str) {
  if state.turns.give_next(operator) is some(id) { NextTurns {}.add(edit tx, operator, id) }
}

const turns_at_once = 4

pub fn add_worker(edit router: http.Router<Text>) {
  options = jobs.Options { give_up: :not_ever, max_concurrent: turns_at_once }
  router.background(() => NextTurns {}.run(database, :exact, begin_turn, save_turn, options))
}

// What a turn does to its pass. A window is decoded before its change begins, so that other writers
// don't wait for that.
pub type Turn = decode(Window) | replay | withdraw | missed

// A pass whose turn has failed misses it, and tries again at its next. Retrying the job instead
// would hold up all of its operator's other passes.
fn begin_turn(job: jobs.Job<Text>) -> Turn {
  if job.earlier_tries > 0 { return :missed }

  store.read_state(database.state(), state => next_turn(state, job.value))
}

pub fn next_turn(state: State, id: Str) -> Turn {
  if state.is_withdrawn(id) { return :withdraw }
  if state.passes.read(id, pass => pass.is_replaying()) == some(true) { return :replay }

  next = decoding.next_window(state, id) else panic("a pass that's in line has work left")
  :decode(decoding.decode_window(id, next))
}

fn save_turn(edit state: State, edit tx: Tx, id: Text, turn: Turn) {
  advance(edit state, id, turn)
  end_turn(edit state, edit tx, id)
}

pub fn advance(edit state: State, id: Text, turn: Turn) {
  // These split up the proof that every turn keeps `State.rules`.
  claim if (old state).is_valid() { state.is_valid() }
  claim state.counts_its_passes(old state) and identical(state.stations, (old state).stations)

  match turn {
    :missed => {}
    :withdraw => withdrawals.forget_some(edit state, id)

    // The pass was withdrawn after its turn began.
    _ if state.is_withdrawn(id) => withdrawals.forget_some(edit state, id)
    :replay => replaying.replay_part(edit state, id)
    :decode(window) => decoding.save_window(edit state, id, window)
  }
}

inline fn end_turn(edit state: State, edit tx: Tx, id: Str) {
  // The pass waits for another turn just if it has work left, and no other loses its place.
  claim state.passes.row(id) is some(pass)
    and (state.turns.places.row(id) is not none)
      == if pass.withdrawal is none {
        not pass.is_finished()
      } else {
        state.ledger.receptions.count_in(:under(id)) > 0
      }

  claim state.turns.places.differs_only_at((old state).turns.places, id)
  claim (jobs.Queue.add called) == any other: Text { waits_beside(state, other, id) }

  line = line_of(state, id)
  status = state.status_of(id, state.passes.get(id) else panic("no pass is ever removed"))
  if status.has_work_left { state.turns.join(id, line) } else { state.turns.leave(id) }
  add_job(edit state, edit tx, line.operator)
}

// Returns the items whose frames start in the first `window_bytes` of them all, so that a turn
// which withdraws or replays those takes about as long as one that decodes a window.
pub fn first_window<T>(items: [T], frame_size: fn(T) -> Size) -> [T] {
  claim result.size <= items.size and (items.is_empty() or not result.is_empty())

  var bytes = 0
  for at, item in items {
    if bytes >= window_bytes { return items[..at] }
    bytes += frame_size(item)
  }

  items
}
