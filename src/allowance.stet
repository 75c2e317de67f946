// Each operator's daily allowance, which all of their stations share.
import settings

// What an operator may save in a day.
pub data Allowance { passes: Int, bytes: Int }

pub fn from_settings() -> Allowance {
  Allowance {
    passes: settings.int("PASSES_PER_DAY", min: 1) else 5_000,
    bytes: settings.int("BYTES_PER_DAY", min: 1) else (4 << 30),
  }
}

// What an operator has saved in a day: their new passes, and the bytes of those captures.
pub data Usage { passes: Int = 0, bytes: Int = 0 }

// A UTC day, counted from the start of 1970.
pub type Day = Int

pub fn day_of(at: Moment) -> Day {
  claim result * 86_400_000_000 <= at.micros() < (result + 1) * 86_400_000_000

  at.seconds().floor_div(86_400)
}
