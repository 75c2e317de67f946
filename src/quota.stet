// How much each station may store. main gives the quota to the library, and as a setting.
import error
import settings
import server/attachments
import ./state { State, Upload }

// Captures are never deleted, so this has to last a busy station for years.
pub const per_station = attachments.Options {
  max_bytes_per_owner: 64 << 30,
  max_files_per_owner: 1_000_000,
}

// The library's own quota counts each file once, but a correction counts its capture again.
pub fn check_room(state: State, upload: Upload) {
  quota = settings.Given<attachments.Options>.get()
  stored = state.passes.sum_by(it => it.stored, upload.station)
  if stored + upload.capture.blob.size > quota.max_bytes_per_owner {
    fail error.forbidden("over_quota", code: "over_quota")
  }

  if state.passes.count_by(it => it.stored, upload.station) >= quota.max_files_per_owner {
    fail error.new(507, "this station has too many captures", code: "too_many_files")
  }
}
