const held = Reception { at: 100, station: 5, pass: "first" }

fn takes_credit(at: Corrected, station: StationNumber) -> Bool {
  award(held, Reception { at, station, pass: "late" }).pass == "late"
}

test "the first reception of a frame gets its credit" { expect award(none, held) == held }

test "one microsecond decides, whatever the stations' numbers" {
  expect takes_credit(99, each(4, 5, 6))
  expect not takes_credit(101, each(4, 5, 6))
}

test "equal times go to the lower station number, even if it uploads late" {
  expect takes_credit(100, 4)
  expect not takes_credit(100, 6)
}

test "a station that ties with itself leaves the credit where it is" {
  expect not takes_credit(100, 5)
}
