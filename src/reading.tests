// The test set is 5,000 m along a cable of 50,000 m.
fn allowed(toward: Shore, meters: Meters, error: Meters, excess: Excess) -> (Int, Int)? {
  stretch = try Reading { origin: 5000, toward, meters, error, excess }.stretch(50_000)
  (stretch.start, stretch.end)
}

test "a reading allows its error either way, beyond the test set" {
  expect allowed(:last, 1000, 30, 0) == (5970, 6030)
  expect allowed(:first, 1000, 30, 0) == (3970, 4030)
  expect allowed(each(Shore.all), 0, 0, 10) == (5000, 5000)
}

// 2117 ÷ 1.007 is 2102.3, and 2515 ÷ 1.007 is 2497.5.
test "fiber is turned into cable, and rounded outward from either direction" {
  expect allowed(:last, 2316, 199, 0.7) == (7102, 7498)
  expect allowed(:first, 2316, 199, 0.7) == (2502, 2898)
}

// In floats, 5035 ÷ 1.007 is just over 5000, and 1100 ÷ 1.1 is just under 1000.
test "a whole number of meters isn't rounded" {
  expect allowed(:last, 5035, 0, 0.7) == (10_000, 10_000)
  expect allowed(:last, 1100, 0, 10) == (6000, 6000)
}

test "a stretch is trimmed at the test set and at the shore" {
  expect allowed(:last, 500, 900, 0) == (5000, 6400)
  expect allowed(:first, 500, 900, 0) == (3600, 5000)
  expect allowed(:first, 5100, 100, 0) == (0, 0)
  expect allowed(:last, 45_100, 100, 0) == (50_000, 50_000)
  expect allowed(:last, max_meters, max_meters, 0.01) == (5000, 50_000)
}

test "nothing is left of a reading that's past the shore" {
  expect allowed(:first, 5101, 100, 0) is none
  expect allowed(:last, 45_101, 100, 0) is none
  expect allowed(each(Shore.all), max_meters, 0, 10) is none
}
