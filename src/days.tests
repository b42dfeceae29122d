import ./trials

const usual = Fitness { sustainable: 4000, capacity: 200_000 }
const field = List.filled(10, usual)

test "a seed and a race number always give the same day" (seed: Int, race_number: u16) {
  day = draw(field, Variation {}, seed, race_number)
  expect day == draw(field, Variation {}, seed, race_number)
  expect day.start_order.sorted() == [0, 1, 2, 3, 4, 5, 6, 7, 8, 9]
}

test "another seed or another race gives another day" {
  expect draw(field, Variation {}, 1, 1) != draw(field, Variation {}, 2, 1)
  expect draw(field, Variation {}, 1, 1) != draw(field, Variation {}, 1, 2)
}

test "with no variation every day is a usual one" {
  expect draw(field, Variation { speed_percent: 0, reserve_percent: 0 }, 1, 1).fitness == field
}

test "days center on the usual, with the spread that was asked for" {
  runners = draw(List.filled(10_000, usual), Variation {}, 1, 1).fitness
  speeds = runners.map(runner => runner.sustainable - 4000)
  expect (speeds.sum() / speeds.size).abs() <= 3
  expect 78 <= (speeds.sum(change => change * change) / speeds.size).isqrt() <= 82
  reserves = runners.map(runner => runner.capacity - 200_000)
  expect 19_500 <= (reserves.sum(change => change * change) / reserves.size).isqrt() <= 20_500
}

test "a wider variation spreads the days further" {
  runners = draw(
    List.filled(10_000, usual),
    Variation { speed_percent: 8, reserve_percent: 25 },
    1,
    1,
  ).fitness
  expect 312 <= (runners.sum(day => (day.sustainable - 4000).pow(2)) / 10_000).isqrt() <= 328
  expect 48_750 <= (runners.sum(day => (day.capacity - 200_000).pow(2)) / 10_000).isqrt() <= 51_250
}

test "everyone gets her share of the best starts" {
  firsts = List.filled_by(1000, number => draw(field, Variation {}, 1, number).start_order[0])
  for id in 0..10 { expect 70 <= firsts.count(first => first == id) <= 130 }
}

test "the slowest and fastest runners that trials allow can have the widest days" {
  extreme = Fitness { sustainable: each(trials.slowest, trials.fastest), capacity: 1000 }
  widest = Variation { speed_percent: 10, reserve_percent: 30 }
  expect draw(List.filled(10_000, extreme), widest, 1, 1).fitness.all(day => day.capacity >= 100)
}
