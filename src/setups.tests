// Races for the tests that step one themselves, with no meet file.

import ./body { Fitness }
import ./course { Compass, Course, Point, Wind }
import ./days { Day }
import ./helpers { millimeters, point }
import ./packs { Plan }
import ./race { Outcome, Setup }
import ./traffic { Narrow }

pub type Grade = Int where -50 <= it <= 50  // in percent
pub type Gust = Int where 0 <= it <= 20     // in meters a second

pub fn setup_for(
  profile: [Point],
  usual: [Fitness],
  narrows: [Narrow] = [],
  wind: Wind? = none,
) -> Setup {
  course = Course(profile, wind)
  Setup { course, narrows, usual, checkpoints: [course.length / 2, course.length] }
}

pub fn flat(length: Int) -> List<Point> { [point(0, 0, :n), point(length, 0)] }

// A usual day, on which the first runner has the best of the start.
pub fn usual_day(setup: Setup) -> Day {
  Day { fitness: setup.usual, start_order: List.filled_by(setup.usual.size, id => id) }
}

pub const no_packs = Plan { name: "no packs" }

pub fn usual_race(setup: Setup, plan: Plan = no_packs) -> Outcome {
  race.run(setup, plan, usual_day(setup))
}

// Joins legs end to end. Each is a length in millimeters, a grade and a heading.
pub fn profile_of(legs: [(Int, Grade, Compass?)]) -> List<Point> {
  var profile = List<Point>(), at = 0, elevation = 0
  for (length, grade, heading) in legs {
    profile.push(Point { at: millimeters(at), elevation: millimeters(elevation), heading })
    at += length
    elevation += length * grade / 100
  }

  profile + [Point { at: millimeters(at), elevation: millimeters(elevation) }]
}
