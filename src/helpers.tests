import ./comparison { PlanTally }
import ./course { Compass, Point, Wind }
import ./standings { Standing }
import ./traffic { Narrow }
import ./units { Length, WindSpeed }

pub const invitational: Str = embed "../examples/invitational.json"

pub fn meters(count: Int) -> Length { Length { millimeters: count * 1000, written: "{count} m" } }

pub fn millimeters(count: Int) -> Length { Length { millimeters: count, written: "{count} mm" } }

pub fn point(at: Int, elevation: Int, heading: Compass? = none) -> Point {
  Point { at: meters(at), elevation: meters(elevation), heading }
}

pub fn wind_from(from: Compass, meters_a_second: Int) -> Wind {
  Wind {
    speed: WindSpeed { per_second: meters_a_second * 1000, written: "{meters_a_second} m/s" },
    from,
  }
}

pub fn narrow(from: Int, to: Int, abreast: Int) -> Narrow {
  Narrow { from: meters(from), to: meters(to), abreast }
}

// The tally of a plan that had these scores, one in each race.
pub fn tally_of(scores: [Int]) -> PlanTally {
  PlanTally { standings: scores.map(score => Standing { score, place: 1 }), runners: [] }
}

// Thirty races, with each of two scores in half of them.
pub fn thirty(first: Int, second: Int) -> PlanTally {
  tally_of(List.filled(15, first) + List.filled(15, second))
}

pub const no_score = tally_of([])
