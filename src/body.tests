import ./ground { Cost, Section }

// Ground that costs the same all the way.
fn even(cost: Cost) -> Ground {
  Ground { sections: [Section { from: 0, to: 1, cost, sheltered_cost: cost, work_after: 0 }] }
}

// She can hold 4 m/s, and has 100 m in reserve.
fn fresh() -> Body { Body.new(Fitness { sustainable: 4000, capacity: 100_000 }) }

fn emptied(cost: Cost) -> Body {
  var body = fresh()
  while body.reserve > 0 { body.run(9000, even(cost)) }
  body
}

test "her sustainable speed costs her nothing" {
  var body = fresh()
  for _ in 0..1000 { body.run(4000, even(flat_cost)) }
  expect (body.position, body.reserve) == (4_000_000, 100_000)
}

test "an extra meter a second empties 100 m of reserve in 100 seconds, and then she slows" {
  var body = fresh()
  for _ in 0..100 { body.run(5000, even(flat_cost)) }
  expect (body.position, body.reserve) == (500_000, 0)
  body.run(5000, even(flat_cost))
  expect body.speed == 3600
}

test "the same speed drains her on a hill" {
  var body = fresh()
  body.run(4000, even(12_500))
  expect body.reserve == 99_000
}

test "she can't sprint without limit" {
  expect fresh().speed_at(9000, even(flat_cost), false) == 6000
}

test "an empty reserve slows her even as the ground turns downhill" {
  var body = emptied(20_000)
  expect body.speed == 3000
  body.run(9000, even(8500))
  expect body.speed == 2700
}

test "she jogs until a fifth of her reserve is back, and can then race again" {
  var body = emptied(flat_cost)
  for _ in 0..200 {
    body.run(5000, even(flat_cost))
    expect body.speed == 3600
  }

  expect body.reserve == 20_000
  body.run(5000, even(flat_cost))
  expect body.speed == 5000
}

// At this cost 4004 mm/s is an effort that she can give and 4005 isn't, so she can't spend the last
// millimeter of her reserve.
test "a crumb of reserve that's left by rounding doesn't keep her going up a hill" {
  var body = Body.new(Fitness { sustainable: 4004, capacity: 100_000 })
  for _ in 0..50 { body.run(9000, even(12_100)) }
  expect body.reserve == 1 and body.is_spent
  climbing = body.speed
  body.run(9000, even(12_100))
  expect body.speed < climbing and body.speed * 12_100 <= 3604 * flat_cost
}

type Slope = Int where 5000 <= it <= 130_000

test "anyone who goes flat out, on any ground, is soon spent" (cost: Slope, extra: u8) {
  var body = Body.new(Fitness { sustainable: 4000 + Int(extra), capacity: 100_000 })
  for _ in 0..60 {
    if not body.is_spent { body.run(20_000, even(cost)) }
  }

  expect body.is_spent
}
