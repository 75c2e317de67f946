// Times, in whole microseconds since the start of 1970 (UTC).
//
// A stamp and an offset each have about 142 years of range, which covers a clock that has reset to
// 1970. Their sum then stays under 2^53, so even a page's JavaScript reads it exactly.

// What a station's own clock read.
pub type Stamp = Int where 0 <= it < 1 << 52

// What to add to a station's clock to get the true time. It's negative if that clock is fast.
pub type Offset = Int where -(1 << 52) <= it <= 1 << 52

pub type Corrected = Int where -(1 << 52) <= it < 1 << 53

pub fn correct(stamp: Stamp, offset: Offset) -> Corrected {
  claim result == stamp + offset  // A claim's arithmetic is exact.
  claim never panics

  stamp + offset
}

expect correct(1_800_000_000_000_000, -1) == 1_799_999_999_999_999
expect correct(4_503_599_627_370_495, 4_503_599_627_370_496) == 9_007_199_254_740_991
expect correct(0, -4_503_599_627_370_496) == -4_503_599_627_370_496
