// Works out a runner's sustainable speed and reserve from her time trials, by the critical speed
// model: an all-out run covers `sustainable speed * time + reserve`.

import ./body { Fitness }
import ./units { Length, Milliseconds, meter, second }

pub data Trial { distance: Length, time: Milliseconds }

pub Trial is Shown {
  fn text(self) -> Text { "{@distance} in {units.clock_tenths(@time)}" }
}

pub Trial is FromText {
  misfit = "must be a distance and a time, such as 1600 m in 5:45"

  fn read(text: Str) -> Trial? {
    (length, some(time)) = text.cut_text(" in ") else return none
    distance = try Length.read(length)
    if distance.millimeters <= 0 { return none }
    Trial { distance, time: try units.read_time(time) }
  }
}

pub const typical_reserve = 200 * meter

// The believable sustainable speeds, 0.5 and 6.5 m/s. They leave room within a Fitness for a good
// or a bad day.
pub const slowest = meter / 2
pub const fastest = 13 * meter / 2

// With the fastest sustainable speed, this much reserve would beat every world record.
const record_reserve = 250 * meter
const fastest_sprint = 12 * meter  // a second

// Sprints alone can't predict a long race, so a runner needs one trial that's at least this long.
fn length_needed(race: Length) -> Length {
  enough = Length { millimeters: 1500 * meter, written: "1500 m" }
  if race.millimeters < enough.millimeters { race } else { enough }
}

pub type Problem = no_trials | too_short(needed: Length) | too_fast | no_reserve | unlikely_speed

// The rest of a sentence that begins with the runner's name.
pub fn Problem.message(self) -> Text {
  match self {
    :no_trials => "needs at least one time trial"
    :too_short(needed) => "needs a trial of at least {needed}"
    :too_fast => "has a trial that's faster than the world record, so check its distance and time"
    :no_reserve => "has a longer trial at a pace as fast as a shorter one, which leaves no reserve"
    :unlikely_speed =>
      "has trials that give no believable speed, so check their distances and times"
  }
}

fn Trial.is_much_longer_than(self, other: Trial) -> Bool {
  2 * @distance.millimeters >= 3 * other.distance.millimeters
}

// Trials of much the same distance can't tell speed from reserve: a few seconds either way would
// move the reserve by hundreds of meters.
pub fn can_measure_reserve(trials: [Trial]) -> Bool {
  trials.any(long => trials.any(short => long.is_much_longer_than(short)))
}

// Nobody who ran the short one all out could keep up its pace for much longer.
fn Trial.contradicts(self, short: Trial) -> Bool {
  @is_much_longer_than(short)
    and @time * short.distance.millimeters <= short.time * @distance.millimeters
}

fn Trial.millimeters(self) -> F64 { F64(@distance.millimeters) }
fn Trial.seconds(self) -> F64 { F64(@time) / F64(second) }

fn Trial.is_too_fast(self) -> Bool {
  distance = @distance.millimeters
  distance * second > fastest_sprint * @time
    or (distance - record_reserve) * second > fastest * @time
}

// The slope of the least-squares line. It fits time to distance, as the noise is in the times.
fn fitted_speed(trials: [Trial], mean_distance: F64, mean_time: F64) -> F64 {
  trials.sum(trial => (trial.millimeters() - mean_distance).powi(2))
    / trials.sum(trial => (trial.millimeters() - mean_distance) * (trial.seconds() - mean_time))
}

spec fn Trial.is_as_good_as(self, meters: Int, seconds: Int) -> Bool {
  @distance.millimeters >= meters * meter and @time <= seconds * second
}

// Her pace is slower in any trial that's at least half as long again as another.
pub spec fn slows_with_distance(trials: [Trial]) -> Bool {
  every long in trials {
    every short in trials {
      if 2 * long.distance.millimeters >= 3 * short.distance.millimeters {
        long.time * short.distance.millimeters > short.time * long.distance.millimeters
      }
    }
  }
}

pub fn fit(trials: [Trial]) -> Fitness {
  claim if succeeds {
    every trial in trials { trial.distance.millimeters <= 12 * trial.time }
  }

  // Nobody is taken to have run 1500 m in 3:10, 3 km in 7:00 or 5 km in 12:00, or to be able to
  // sustain the last of those. Each is well beyond the world record.
  claim if succeeds {
    result.sustainable * 720 < 5000 * meter and every trial in trials {
      not trial.is_as_good_as(1500, 190)
        and not trial.is_as_good_as(3000, 420)
        and not trial.is_as_good_as(5000, 720)
    }
  }

  claim if not slows_with_distance(trials) { fails Problem.no_reserve }

  if trials.is_empty() { fail Problem.no_trials }

  // Each pair is checked, since a third trial can pull the fit back to a believable one.
  if trials.any(long => trials.any(short => long.contradicts(short))) { fail Problem.no_reserve }

  mean_distance = trials.sum(trial => trial.millimeters()) / F64(trials.size)
  mean_time = trials.sum(trial => trial.seconds()) / F64(trials.size)
  speed = if can_measure_reserve(trials) {
    fitted_speed(trials, mean_distance, mean_time)
  } else {
    (mean_distance - F64(typical_reserve)) / mean_time
  }

  sustainable = speed.round().to_int(slowest, fastest) else fail Problem.unlikely_speed
  reserve = (mean_distance - speed * mean_time).round().to_int() else panic("the speed is in range")
  if reserve < meter { fail Problem.no_reserve }

  // A slip in one trial can hide in a believable fit, as a huge reserve.
  if trials.any(trial => trial.is_too_fast()) { fail Problem.too_fast }

  Fitness { sustainable, capacity: reserve }
}

// Applies every rule for one runner's trials, for a race of this length.
pub fn fit_for(trials: [Trial], race: Length) -> Fitness {
  claim if succeeds {
    any trial in trials {
      trial.distance.millimeters >= min(1500 * meter, race.millimeters)
    }
  }

  longest = trials.map(trial => trial.distance.millimeters).max()
  needed = length_needed(race)
  if longest is some(distance) and distance < needed.millimeters { fail Problem.too_short(needed) }
  fit(trials)
}
