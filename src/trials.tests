fn fit_of(written: [Str]) -> Fitness {
  fit(written.map(text => Trial.read(text) else panic("that isn't a trial")))
}

const four_and_150 = Fitness { sustainable: 4000, capacity: 150 * meter }

test "two trials give the line through both, in either order" {
  expect fit_of(["1350 m in 5:00", "4950 m in 20:00"]) == four_and_150
  expect fit_of(["4950 m in 20:00", "1350 m in 5:00"]) == four_and_150
}

test "repeats of a distance are averaged" {
  expect fit_of(["1350 m in 4:55", "1350 m in 5:05", "4950 m in 20:00"]) == four_and_150
}

test "one trial, or several of much the same distance, get a typical reserve" {
  typical = Fitness { sustainable: 4000, capacity: 200 * meter }
  expect fit_of(["5 km in 20:00"]) == typical
  expect fit_of(["5 km in 19:30", "5 km in 20:30"]) == typical
  expect fit_of(["3 mi in 19:00", "5 km in 19:50"]).capacity == 200 * meter
}

test "the reserve is measured from a trial half as long again, and has to be a meter" {
  expect fit_of(["2150 m in 8:20", "3225 m in 12:48.75"]) == four_and_150
  expect fit_of(["2150 m in 8:20", "3224 m in 12:48.5"]).capacity == typical_reserve
  expect fit_of(["1601 m in 6:40", "3201 m in 13:20"]).capacity == meter
  expect fit_of(["1600.9 m in 6:40", "3200.9 m in 13:20"]) fails :no_reserve
}

test "trials that no runner could have run are refused" {
  expect fit_of([]) fails :no_trials
  expect fit_of(["1600 m in 7:00", "3200 m in 13:00"]) fails :no_reserve
  expect fit_of(["1600 m in 6:00", "3200 m in 12:00"]) fails :no_reserve
  expect fit_of(["1600 m in 6:00", each("3200 m in 6:00", "3200 m in 5:00")]) fails :no_reserve
  expect fit_of([each("5 m in 20:00", "5 km in 0:20")]) fails :unlikely_speed
}

test "trials whose fitted time doesn't rise with the distance give no speed" {
  twice = each("1400 m in 3:35", "1400 m in 3:30")  // The line is level, or it falls.
  expect fit_of(["1 km in 10:00", twice, twice, "1500 m in 15:30"]) fails :unlikely_speed
}

test "trials contradict each other from exactly half as far again, at exactly the same pace" {
  expect fit_of(["2000 m in 7:20", "3000 m in 11:00", "5 km in 19:50"]) fails :no_reserve
  expect fit_of(["2000 m in 7:20", "3000 m in 11:00.001", "5 km in 19:50"]) succeeds
  expect fit_of(["2000 m in 7:20", "2999.999 m in 10:50", "5 km in 19:50"]) succeeds
}

test "an impossible trial is refused, even if the others make up for it" {
  expect fit_of(["1600 m in 5:52", "3200 m in 2:25", "5 km in 19:50"]) fails :no_reserve
  expect fit_of(["1600 m in 5:52", "2000 m in 2:25", "5 km in 19:50"]) fails :too_fast
  expect fit_of(["1600 m in 1:00", "5 km in 21:45"]) fails :too_fast
  expect fit_of(["240 m in 0:20", "5 km in 21:45"]) succeeds  // That's exactly 12 m/s.
  expect fit_of(["241 m in 0:20", "5 km in 21:45"]) fails :too_fast
  expect fit_of(["900 m in 1:40", "5 km in 21:45"]) succeeds  // That's 6.5 m/s, and 250 m more.
  expect fit_of([each("901 m in 1:40", "1200 m in 1:40"), "5 km in 21:45"]) fails :too_fast
}

test "a slip that would make her a world record holder is refused" {
  expect fit_of([each("5 km in 9:55", "5 mi in 19:55")]) fails Problem(_)
  expect fit_of(["5 km in 19:50", "5 km in 9:50"]) fails Problem(_)
  expect fit_of(["1600 m in 2:32", "5 km in 19:05"]) fails Problem(_)
  expect fit_of(["1600 m in 5:52", "3200 m in 5:25", "5 km in 19:50"]) fails Problem(_)
}

test "two sprints don't give a speed that nobody could sustain" {
  expect fit_of(["200 m in 0:26", "400 m in 0:54"]) fails :unlikely_speed
}

test "a trial is a distance and a time" {
  expect Trial.read(each("5 km", "5 km 20:00", "0 m in 1:00", "5 km in 20")) is none
}

// In milliseconds a meter. Times that are drawn freely almost never make a trial that can be run.
type Pace = Int where 80 <= it <= 2000

test "any trials either fit or are refused" (
  runs: List<(u16, Milliseconds)>,
  paced: List<(u16, Pace)>,
) {
  written =
    each(runs, paced.map(((meters, pace)) => (meters, Milliseconds((Int(meters) + 1) * pace))))
  trials = written.map(((meters, time)) => {
    Trial { distance: Length { millimeters: 1 + Int(meters) * meter, written: "" }, time }
  })

  fitness = fit(trials) catch Problem(_) { return }
  expect trials.any(trial => trial.distance.millimeters > fitness.capacity)
}

// The men's world records on the track, to the second below.
table Record | trial: Str {
  m800       | "800 m in 1:40"
  m1500      | "1500 m in 3:26"
  mile       | "1 mi in 3:43"
  m3000      | "3 km in 7:17"
  m5000      | "5 km in 12:35"
  m10000     | "10 km in 26:11"
}

test "a world record is accepted, alone or with the 5 km one" {
  record = each(Record.all)
  expect fit_of([record.trial]) succeeds
  expect fit_of([record.trial, Record.m5000.trial]) succeeds
}

type Share = Int where 1 <= it <= 80

test "a trial that takes a fifth or more off a record is refused, whatever else she has run" (
  record: Record,
  percent: Share,
  has_run: (Bool, Bool, Bool),
) {
  best = Trial.read(record.trial) else panic("that isn't a trial")
  var trials: List<Trial> = [Trial { ..best, time: best.time * percent / 100 }]
  for (has, text) in [
    (has_run.0, "1600 m in 5:52"),
    (has_run.1, "3200 m in 12:25"),
    (has_run.2, "5 km in 19:50"),
  ] {
    if has {
      trials.push(Trial.read(text) else panic("that isn't a trial"))
    }
  }

  expect fit(trials) fails Problem(_)
}
