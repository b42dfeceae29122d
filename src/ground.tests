// A meter of flat, a meter at three times the cost, and a meter at half. Shelter saves a tenth.
const bank = Ground {
  sections: [
    Section { from: 0, to: 1000, cost: 10_000, sheltered_cost: 9000, work_after: 3500 },
    Section { from: 1000, to: 2000, cost: 30_000, sheltered_cost: 27_000, work_after: 500 },
    Section { from: 2000, to: 3000, cost: 5000, sheltered_cost: 4500, work_after: 0 },
  ],
}

test "a step pays for each section that it crosses" {
  expect bank.step(500, 2000, 9000 * flat_cost, false)
    == Step { length: 2000, work: 3750 * flat_cost, next_cost: 5000 }
  expect bank.step(500, 2000, 9000 * flat_cost, true).work == 3375 * flat_cost
}

test "a step ends where its budget does" {
  expect bank.step(500, 2000, 2000 * flat_cost, false).length == 1000
  expect bank.step(500, 2000, 502 * flat_cost, false)
    == Step { length: 500, work: 500 * flat_cost, next_cost: 30_000 }
}

test "the last section carries on past the finish" {
  expect bank.step(2500, 4000, 1000 * flat_cost, false).length == 2000
}
