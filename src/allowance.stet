// Each operator's daily allowance, which all of their stations share.
import error
import settings

// What an operator may save in a day.
pub data Allowance { passes: Int, bytes: Int }

pub fn from_settings() -> Allowance {
  Allowance {
    passes: limit("PASSES_PER_DAY") else 5_000,
    bytes: limit("BYTES_PER_DAY") else (4 << 30),
  }
}

fn limit(name: Literal) -> Int? {
  number = settings.int(name, min: 1)

  // `settings.int` takes an empty value for no value.
  if number is none and Env.get(name) is not none { fail settings.invalid(name, "is empty") }
  number
}

// What an operator has saved in a day: their new passes, and the bytes of those captures.
pub data Usage { passes: Int = 0, bytes: Int = 0 }

// Returns the usage with one more pass, or none if that would go past either limit.
pub fn Allowance.add_pass(self, used: Usage, capture_bytes: Size) -> Usage? {
  claim (result is none) == (used.passes + 1 > @passes or used.bytes + capture_bytes > @bytes)

  if used.passes >= @passes or used.bytes > @bytes - capture_bytes { return none }
  Usage { passes: used.passes + 1, bytes: used.bytes + capture_bytes }
}

pub fn over_limit(now: Moment) -> error.Error {
  refusal = error.new(429, "this would go past its operator's daily allowance", code: "daily_limit")
  error.with_retry_after(refusal, 24h - (now - now.round_down(24h)))
}

// A UTC day, counted from the start of 1970.
pub type Day = Int

pub fn day_of(at: Moment) -> Day {
  claim result * 86_400_000_000 <= at.micros() < (result + 1) * 86_400_000_000

  at.seconds().floor_div(86_400)
}
