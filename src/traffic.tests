import ./helpers { narrow }

test "in single file she stays a stride behind" {
  expect allowed_speed([narrow(10, 90, 1)], [24_000], 18_000, 5000) == 4500
  expect allowed_speed([narrow(10, 90, 1)], [60_000], 18_000, 5000) == 5000
}

test "two abreast, she can pass one runner but not a pair" {
  expect allowed_speed([narrow(10, 90, 2)], [60_000, 22_000], 18_000, 5000) == 5000
  expect allowed_speed([narrow(10, 90, 2)], [22_000, 22_000], 18_000, 5000) == 2500
}

test "she can run up to the way in, and waits there for room" {
  expect allowed_speed([narrow(10, 90, 1)], [10_500], 7000, 5000) == 3000
  expect allowed_speed([narrow(10, 90, 1)], [10_500], 10_000, 5000) == 0
}

test "a stretch that's shorter than her step still counts" {
  expect allowed_speed([narrow(10, 11, 1)], [13_000], 9000, 5000) == 2500
}

test "the narrowest of two stretches decides" {
  expect allowed_speed([narrow(0, 90, 4), narrow(10, 30, 1)], [24_000], 18_000, 5000) == 4500
}

test "shelter is behind another runner, and not beside her or far back" {
  expect sheltered([20_000, 19_900, 18_000, 15_000, 11_999]) == [false, false, true, true, false]
}

test "shelter matches looking at every pair" (spots: List<u8>) {
  positions = spots.map(spot => Int(spot) * 250).sorted().reversed()
  expect sheltered(positions)
    == positions.map(own => positions.any(other => 500 <= other - own <= 3000))
}
