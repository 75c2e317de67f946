// Limits each operator's uploads that haven't been answered yet, since those wait on disk. Nothing
// here is saved, because a restart drops them all.

// A panic in one of the tally's methods would end the server.
must only panic explicitly

import error

const max_bytes_per_operator = 512 << 20

data Counted { operator: Text, bytes: Size }

pub type Tally { uploads: Map<Int, Counted> = Map(), last_id: Int = 0 }

pub fn Tally.new() -> Tally { Tally {} }

pub locked port Unfinished = Tally { add, remove }

// An upload counts until this is dropped, however its request ends.
unique type Share { id: Int } cleanup Unfinished.remove(id)

fn Tally.bytes_of(self, operator: Str) -> Int {
  @uploads.values().sum(upload => if upload.operator == operator { upload.bytes } else { 0 })
}

fn Tally.add(edit self, operator: Str, bytes: Size) -> Share? {
  if bytes > max_bytes_per_operator - @bytes_of(operator) { return none }

  @last_id += 1
  @uploads[@last_id] = Counted { operator, bytes }
  Share { id: @last_id }
}

fn Tally.remove(edit self, id: Int) { @uploads.swap_remove(id) }

// Counts an upload toward its operator's limit while `receive` runs, or refuses it if it won't fit.
pub inline fn counting<T: Owned, E>(operator: Str, bytes: Size, receive: fn() -> T fails E) -> T {
  share = Unfinished.add(operator, bytes) else fail too_many()
  answer = receive()
  _ = take share
  answer
}

fn too_many() -> error.Error {
  message: error.Sentence = "its operator has too many unfinished uploads"
  error.with_retry_after(error.new(429, message, code: "too_many_uploads"), 10s)
}
