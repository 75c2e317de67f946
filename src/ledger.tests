type Few = Int where 1 <= it <= 3

// Small numbers make ties and repeats common.
data Event { frame: Few, station: Few, pass: Few, at: Few }

fn Event.id(self) -> FrameId { frame_id(7, "{@frame}") }

fn Event.reception(self) -> Reception {
  Reception { at: @at, station: @station, pass: "{@station}-{@pass}" }
}

fn ledger_after(events: [Event]) -> Ledger {
  var ledger = Ledger {}
  for event in events { ledger.hear(event.id(), "{event.frame}", event.reception()) }
  ledger
}

// The spec's rule, worked out from the whole history at once.
fn first_to_hear(events: [Event], frame: Int) -> (Int, Int)? {
  heard = events.filter(event => event.frame == frame)
  earliest = try heard.map(event => event.at).min()
  (earliest, try heard.filter(event => event.at == earliest).map(event => event.station).min())
}

test "credits and scores match a plain model, in any order and with repeats" (events: List<Event>) {
  ledger = ledger_after(each(events, events.reversed(), events + events))
  firsts = [1, 2, 3].filter_map(frame => first_to_hear(events, frame))
  expect ledger.frames.size() == firsts.size

  for event in events {
    held = ledger.frames.get(event.id())?.credit else panic("a frame that was heard has a credit")
    expect first_to_hear(events, event.frame) is some((at, station))
      and held.at == at
      and held.station == station
    expect ledger.receptions.get((held.pass, event.id())) == some(held)
  }

  for station in 1..=3 {
    score = firsts.count(((_, holder)) => holder == station)
    expect ledger.scores.get(station) == if score == 0 { none } else { some(score) }
  }
}

// Reads them one at a time, as the smallest pages would.
fn all_receptions(ledger: Ledger, id: FrameId) -> List<Reception> {
  var found = List<Reception>()
  while ledger.receptions_of(id, found.last(), 1) is some([next]) { found.push(next) }
  found
}

test "a frame's receptions are each pass's earliest, by time, station and pass" (
  events: List<Event>,
) {
  ledger = ledger_after(events)
  expect ledger.is_all_placed()
  for event in events {
    heard = events.filter(other => other.frame == event.frame).map(other => other.reception())
    var expected = List<Reception>()
    for it in heard.sorted_by(it => (it.at, it.station, it.pass[..])) {
      if not expected.any(earlier => earlier.pass == it.pass) { expected.push(it) }
    }

    expect all_receptions(ledger, event.id()) == expected
  }
}

test "a ledger that was saved with no runners-up gets the same ones" (events: List<Event>) {
  ledger = ledger_after(events)
  var older = copy ledger
  older.runners_up.clear()
  for (pass, id) in older.receptions.all().keys() {
    expect older.is_all_placed() == (older.runners_up.size() == ledger.runners_up.size())
    older.place(pass, id)
  }

  expect older.runners_up.all().keys() == ledger.runners_up.all().keys()
}

fn standings(ledger: Ledger) -> List<(FrameId, Int, Int)> {
  ledger.frames.all()
    .map(row => (row.key(), Int(row.value().credit.at), Int(row.value().credit.station)))
}

test "forgetting some passes leaves the ledger as if they had never been heard" (
  earlier: List<Event>,
  later: List<Event>,
  gone: List<Event>,
) {
  passes = gone.first_items(3).map(event => event.reception().pass)
  var ledger = ledger_after(earlier), kept = List<Event>()
  for event in earlier {
    pass = event.reception().pass
    if passes.has(pass) { _ = ledger.forget(pass, event.id()) } else { kept.push(event) }
  }

  for event in later { ledger.hear(event.id(), "{event.frame}", event.reception()) }
  expected = ledger_after(kept + later)
  expect standings(ledger) == standings(expected)
  expect ledger.scores.all().to_list() == expected.scores.all().to_list()
  for event in earlier + later {
    expect all_receptions(ledger, event.id()) == all_receptions(expected, event.id())
  }
}

test "a forgotten credit goes to the earliest, then the lower station, then the earlier pass" {
  holder = Event { frame: 1, station: 3, pass: 1, at: 1 }
  heir = Event { frame: 1, station: 2, pass: 1, at: 2 }
  others: List<Event> = [
    Event { ..heir, pass: 2 },
    Event { ..heir, station: 3, pass: 2 },
    Event { ..heir, station: 1, at: 3 },
  ]
  var ledger = ledger_after(others + [heir, holder])
  expect ledger.forget(holder.reception().pass, holder.id()) == some(heir.reception())
  expect ledger.frames.get(holder.id()) == some(Frame { bytes: ['1'], credit: heir.reception() })
}

test "the same bytes from two satellites are two frames" {
  expect frame_id(7, "beacon") != frame_id(8, "beacon")
}

test "every byte of a frame, and its size, tell it from another" {
  longest = List.filled(4_096, u8(0))
  var ids = Set<FrameId>()
  for at in 0..longest.size {
    var changed = copy longest
    changed[at] = 1
    ids.add(frame_id(7, changed))
    ids.add(frame_id(7, longest[..at + 1]))
  }

  expect ids.size == 2 * longest.size
}

// The rest break each rule on purpose, which `hear` never does.
const first = Event { frame: 1, station: 2, pass: 1, at: 2 }

fn with_credit(at: Corrected, station: StationNumber) -> Ledger {
  var ledger = ledger_after([first])
  ledger.frames.put(first.id(), Frame {
    bytes: [],
    credit: Reception { at, station, pass: "late" },
  })

  ledger
}

test "a credit can't get later, go to a higher station in a tie, or disappear" {
  before = ledger_after([first])
  expect with_credit(at: 1, station: 3).credits_only_improve(before, _ => false)
  expect not with_credit(at: 3, station: 1).credits_only_improve(before, _ => false)
  expect not with_credit(at: 2, station: 3).credits_only_improve(before, _ => false)

  var emptied = copy before
  emptied.frames.remove(first.id())
  expect not emptied.credits_only_improve(before, _ => false)
}

test "a pass's reception can't get later or disappear" {
  before = ledger_after([first])
  key = (first.reception().pass, first.id())
  var after = copy before
  after.receptions.put(key, Event { ..first, at: 1 }.reception())
  expect after.receptions_only_improve(before, _ => false)

  after.receptions.put(key, Event { ..first, at: 3 }.reception())
  expect not after.receptions_only_improve(before, _ => false)

  after.receptions.remove(key)
  expect not after.receptions_only_improve(before, _ => false)
}

test "only its own pass's withdrawal lets a credit get later or end, or a reception go" {
  before = ledger_after([first])
  var emptied = copy before
  _ = emptied.forget(first.reception().pass, first.id())

  withdrawn = each(first.reception().pass, "late")
  is_allowed = withdrawn != "late"
  expect with_credit(at: 3, station: 1).credits_only_improve(before, pass => pass == withdrawn)
    == is_allowed
  expect emptied.credits_only_improve(before, pass => pass == withdrawn) == is_allowed
  expect emptied.receptions_only_improve(before, pass => pass == withdrawn) == is_allowed
}

test "an earlier reception can't be saved without its credit" {
  before = ledger_after([first])
  var after = copy before
  earlier = Event { ..first, pass: 2, at: 1 }.reception()
  after.receptions.put((earlier.pass, first.id()), earlier)
  expect not after.no_reception_beats_its_credit(before)
}

test "a score can't move without a credit, nor a credit without the scores" {
  before = ledger_after([first])
  var inflated = copy before
  inflated.scores.put(2, 2)
  expect not inflated.scores_count_credits(before)
  expect not with_credit(at: 1, station: 3).scores_count_credits(before)
}
