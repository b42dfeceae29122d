import ../drafts { MeetDraft, small_meet, team }

test "runners are numbered through the teams, and the anonymous by position" {
  meet = small_meet.read()
  expect meet.runners.map(runner => runner.name) == ["#1", "#2", "#3", "Ada", "Bea", "Cleo", "#1"]
  expect meet.our_runners() == [3, 4, 5]
}

test "each runner keeps her own team and trials" {
  meet = small_meet.read()
  expect meet.teams == ["Blues", "Reds", "Greens"] and meet.our_team == 1
  expect meet.runners.map(runner => runner.team) == [0, 0, 0, 1, 1, 1, 2]

  // With one trial of 5 km, that's 4800 m over its time. Ada's two are 3400 m and 830 s apart.
  expect meet.setup.usual.map(usual => usual.sustainable)
    == [4034, 3934, 3810, 4096, 3902, 3636, 4571]
}

test "mistakes in the teams" {
  [blues, reds, greens] = small_meet.teams else panic("there are three")
  expect MeetDraft { ..small_meet, teams: [blues, reds, team("reds", greens.runners)] }.complaint()
    == "reds appears twice in the teams"
  expect MeetDraft { ..small_meet, our_team: "Golds" }.complaint()
    == "our_team is Golds, which isn't one of the teams"
  expect MeetDraft { ..small_meet, teams: [blues, team("Reds", []), greens] }.complaint()
    == "Reds has no runners to plan for"
}

test "mistakes in the runners" {
  expect small_meet.with_name("Bea of Reds", "Ada").complaint() == "Ada appears twice in Reds"
  expect small_meet.with_trials("#2 of Blues", []).complaint()
    == "#2 of Blues needs at least one time trial"
}

// A runner from each of the small meet's teams.
table Entrant | called: Str {
  rival       | "#2 of Blues"
  ours        | "Bea of Reds"
  unscored    | "#1 of Greens"
}

type Laps = Int where 4 <= it <= 12  // of 400 m
type LapSeconds = Int where 90 <= it <= 99

test "a much longer trial that's no slower is refused, wherever it comes among her trials" (
  entrant: Entrant,
  runs: List<(Laps, LapSeconds)>,
) {
  written = runs.map(((laps, lap)) => "{laps * 400} m in {units.clock(laps * lap * 1000)}")
  if runs.any(long => runs.any(short => F64(long.0) / F64(short.0) >= 1.5 and long.1 <= short.1)) {
    expect small_meet.with_trials(entrant.called, written)
      .complaint()
      .starts_with("{entrant.called} has a longer trial at a pace as fast as a shorter one")
  }
}

type Hundreds = Int where 3 <= it <= 18  // of meters
type Finish = Int where 11 <= it <= 20   // in hundreds of meters, past the small meet's turn
type Runs = List<Hundreds> where it.size > 0

test "a runner is refused just when she has run neither 1500 m nor the course's length" (
  entrant: Entrant,
  finish: Finish,
  runs: Runs,
) {
  // These are all true times for 4 m/s and a reserve of 100 m.
  written = runs.map(run => "{run * 100} m in {units.clock((run - 1) * 25_000)}")
  draft = small_meet.with_points_at(["0 m", "1 km", "{finish * 100} m"])
    .with_trials(entrant.called, written)
  expect draft.complaint()
    == if runs.any(run => run >= 15 or run >= finish) {
      "accepted"
    } else {
      "{entrant.called} needs a trial of at least {min(finish, 15) * 100} m"
    }
}

fn complaint_on_course(length: Str, trial: Str) -> Text {
  small_meet.with_points_at(["0 m", "500 m", length])
    .with_plans([drafts.own_pace])
    .with_trials("Bea of Reds", [trial])
    .complaint()
}

test "a trial's length counts to the millimeter, and a short course is named as it was written" {
  needs = "Bea of Reds needs a trial of at least"
  length = each("2 km", "1.5 km")
  expect complaint_on_course(length, "1.5 km in 5:30") == "accepted"
  expect complaint_on_course(length, "1499.999 m in 5:30") == "{needs} 1500 m"
  expect complaint_on_course("0.5 mi", "880 yd in 2:40") == "accepted"
  expect complaint_on_course("0.5 mi", "804.671 m in 2:40") == "{needs} 0.5 mi"
}

test "a sprint that's too short to fit at all is refused for its length" {
  expect small_meet.with_trials("Bea of Reds", ["100 m in 0:14"]).complaint()
    == "Bea of Reds needs a trial of at least 1500 m"
}
