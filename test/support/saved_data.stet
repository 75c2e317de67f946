// This is apart from steps.stet so that only the scripts that need it use `system.any_path`.
import io
import system

// Fills the server's data folder with a copy of one that an earlier build saved.
pub fn unpack(saved: [(Str, [u8])]) {
  io.make_folders("data/blobs")
  io.make_folders("data/store")
  for (name, bytes) in saved { io.save(system.any_path("data/{name}"), bytes) }
}
