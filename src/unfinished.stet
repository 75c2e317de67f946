// Limits each operator's uploads that haven't been answered yet, since those wait on disk. Nothing
// here is saved, because a restart drops them all.

// A panic in one of the tally's methods would end the server.
must only panic explicitly

import error

// The claims below spell this out as 536_870_912, so that a slip here doesn't change them too.
const max_bytes_per_operator = 512 << 20

data Counted { operator: Text, bytes: Size }

pub type Tally {
  uploads: Map<Int, Counted> = Map(),
  by_operator: Map<Text, Int> = Map(),
  last_id: Int = 0,
}
  claim every operator: Text { 0 <= @bytes_of(operator) <= 536_870_912 }
  claim every operator: Text { (@by_operator.get(operator) else 0) == @bytes_of(operator) }
  claim every id, _ in @uploads { id <= @last_id }  // So a new upload never replaces another.

pub fn Tally.new() -> Tally { Tally {} }

pub locked port Unfinished = Tally { add, remove }

// An upload counts until this is dropped, however its request ends.
unique type Share { id: Int } cleanup Unfinished.remove(id)

spec fn Tally.bytes_of(self, operator: Str) -> Int {
  @uploads.values().sum(upload => if upload.operator == operator { upload.bytes } else { 0 })
}

fn Tally.add(edit self, operator: Str, bytes: Size) -> Share? {
  // It's refused just if it would go past the limit, and counts toward nobody else's.
  claim (result is none) == ((old self).bytes_of(operator) + bytes > 536_870_912)
  claim every other: Text {
    @bytes_of(other)
      == (old self).bytes_of(other)
        + if other == operator and result is not none { bytes } else { 0 }
  }

  held = @by_operator.get(operator) else 0
  if bytes > max_bytes_per_operator - held { return none }

  @by_operator[operator] = held + bytes
  @last_id += 1
  @uploads[@last_id] = Counted { operator, bytes }
  Share { id: @last_id }
}

fn Tally.remove(edit self, id: Int) {
  upload = @uploads.swap_remove(id) else return
  @by_operator.get_or_insert(upload.operator, 0) -= upload.bytes
}

// Counts an upload toward its operator's limit while `receive` runs, or refuses it if it won't fit.
pub inline fn counting<T: Owned, E>(operator: Str, bytes: Size, receive: fn() -> T fails E) -> T {
  share = Unfinished.add(operator, bytes) else fail too_many()
  answer = receive()
  _ = take share
  answer
}

fn too_many() -> error.Error {
  message: error.Sentence = "its operator has too many unfinished uploads"
  error.with_retry_after(error.new(429, message, code: "too_many_uploads"), 10s)
}
