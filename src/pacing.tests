import ./body { Fitness }
import ./course { Compass }
import ./helpers { point, wind_from }
import ./setups { Grade, Gust, flat, profile_of, setup_for, usual_race }
import ./trials

type Believable = Int where trials.slowest <= it <= trials.fastest
type Leg = Int where 1 <= it <= 3000  // in meters
type Legs = List<(Leg, Grade, Compass)> where 1 <= it.size <= 6

fn expect_to_last(legs: Legs, gust: Gust, fitness: Fitness) {
  profile = profile_of(legs.map(((length, grade, heading)) => (length * meter, grade, heading)))
  setup = setup_for(profile, [fitness], wind: wind_from(:n, gust))
  expect usual_race(setup).traces[0].ran_out_at is none
}

test "alone at her own pace on a usual day, nobody with 10 m of reserve runs out on any course" (
  legs: Legs,
  gust: Gust,
  sustainable: Believable,
  extra_meters: u8,
) {
  expect_to_last(legs, gust, Fitness { sustainable, capacity: (10 + Int(extra_meters)) * meter })
}

// Little of her reserve is left by then, and a millimeter of such a climb costs about 13 of it.
test "nor at the top of the hardest climb, just before the final sprint, whatever the rounding" {
  legs: Legs = [(1000, 50, :n), (each(48, 51), -10, :s)]
  for sustainable in trials.slowest..=trials.fastest by 61 {
    expect_to_last(legs, 20, Fitness { sustainable, capacity: 10 * meter })
  }
}

// Her speed for the next second at her own pace, once this much of 100 m of reserve is left.
fn own_speed_with(reserve: Int, course: Course) -> Int {
  var runner = Body(Fitness { sustainable: 4000, capacity: 100 * meter })
  paved = Course(flat(5000), none).ground
  while runner.reserve > reserve {
    runner.run(4000 + min(runner.reserve - reserve, 2000), paved)
  }

  own_speed(runner, 4000, course, false)
}

// The climb costs 1.21 times the flat, and her even effort is 4016.
test "she stops pushing up a hill when her reserve is down to 20%, and not before" {
  hill = Course([point(0, 0), point(2500, 125), point(5000, 0)], none)
  expect own_speed_with(20 * meter, hill) == 4016 * 100 / 121
  expect own_speed_with(20 * meter + 1, hill) > 4150 * 100 / 121
}

test "with a low reserve she still eases off down a hill" {
  dip = Course([point(0, 125), point(2500, 0), point(5000, 125)], none)
  expect own_speed_with(20 * meter, dip) == own_speed_with(20 * meter + 1, dip)
  expect own_speed_with(20 * meter, dip) < 3900 * 100 / 88  // The descent costs 0.88 of the flat.
}
