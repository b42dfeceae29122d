// Meet files for the tests, written as values. A draft has the file's fields in the coach's own
// spelling, so it can hold a mistake, and a field that's none is left out. It shares no type with
// the reader that it tests.

import json { Json }
import ./meet { Meet }
import ./meet_file
import ./units

pub data MeetDraft {
  our_team: Text = "North",
  course: CourseDraft,
  wind: WindDraft? = none,
  scoring: ScoringDraft,
  variation: VariationDraft? = none,
  teams: List<TeamDraft>,
  unit: Text? = none,
  splits: List<Text>? = none,
  plans: List<PlanDraft> = [own_pace],  // last, so that a plan can be pasted at the end
}

pub MeetDraft is Json

pub data CourseDraft { profile: List<PointDraft>, narrows: List<NarrowDraft>? = none }
pub data PointDraft { at: Text, elevation: Text = "0 m", heading: Text? = none }
pub data NarrowDraft { from: Text, to: Text, abreast: Int }
pub data WindDraft { speed: Text, from: Text }
pub data ScoringDraft { scorers: Int, displacers: Int, tiebreaks: List<Text>, places: Text? }
pub type Percent = Decimal(2)
pub data VariationDraft { speed_percent: Percent? = none, reserve_percent: Percent? = none }
pub data TeamDraft { name: Text, runners: List<RunnerDraft> }
pub data RunnerDraft { name: Text? = none, trials: List<Text> }
pub data PlanDraft { name: Text, rests: List<Text>?, packs: List<PackDraft>? }
pub data PackDraft { runners: List<Text>?, pacer: Text?, until: Text }

pub fn MeetDraft.written(self) -> Text { json.encode(self) }

// The file once this text has been pasted after its last plan.
pub fn MeetDraft.written_with(self, pasted: Str) -> Text {
  start = @written()
  "{start.strip_suffix("]}") else panic("the plans come last")}, {pasted}]}"
}

pub fn MeetDraft.read(self) -> Meet { meet_file.read(@written()) }

// What the coach is told about this file, or "accepted".
pub fn MeetDraft.complaint(self) -> Text {
  _ = @read() catch mistake { return mistake.message }
  "accepted"
}

pub fn MeetDraft.with_plans(self, take plans: List<PlanDraft>) -> MeetDraft {
  MeetDraft { ..self, plans }
}

pub fn MeetDraft.with_scorers(self, scorers: Int) -> MeetDraft {
  MeetDraft { ..self, scoring: ScoringDraft { ..@scoring, scorers } }
}

pub fn MeetDraft.with_splits(self, take splits: List<Text>) -> MeetDraft {
  MeetDraft { ..self, splits }
}

// This becomes the course's only narrow stretch.
pub fn MeetDraft.with_narrow(self, from: Str, to: Str, abreast: Int) -> MeetDraft {
  var draft = self
  draft.course.narrows = [NarrowDraft { from, to, abreast }]
  draft
}

// Moves the points of the profile to these distances.
pub fn MeetDraft.with_points_at(self, distances: [Str]) -> MeetDraft {
  require distances.size == @course.profile.size

  var draft = self
  for at, distance in distances { draft.course.profile[at].at = distance }
  draft
}

// `called` is as in a message, such as "Bea of Reds" or "#2 of Blues".
fn MeetDraft.runner_called(self, called: Str) -> edit RunnerDraft {
  for team_at, entered in @teams {
    for at, entrant in entered.runners {
      if "{entrant.name else "#{at + 1}"} of {entered.name}" == called {
        return @teams[team_at].runners[at]
      }
    }
  }

  panic("nobody is called that")
}

pub fn MeetDraft.with_trials(self, called: Str, take trials: List<Text>) -> MeetDraft {
  var draft = self
  draft.runner_called(called).trials = trials
  draft
}

pub fn MeetDraft.with_name(self, called: Str, take name: Text?) -> MeetDraft {
  var draft = self
  draft.runner_called(called).name = name
  draft
}

pub const no_variation = VariationDraft { speed_percent: 0, reserve_percent: 0 }

// It's flat, and runs north to the turn and then south.
pub fn out_and_back(turn: Str, finish: Str) -> CourseDraft {
  CourseDraft {
    profile: [
      PointDraft { at: "0 m", heading: "N" },
      PointDraft { at: turn, heading: "S" },
      PointDraft { at: finish },
    ],
  }
}

pub fn flat_course(length: Str) -> CourseDraft {
  CourseDraft { profile: [PointDraft { at: "0 m" }, PointDraft { at: length }] }
}

pub fn north_wind(speed: Str) -> WindDraft { WindDraft { speed, from: "N" } }

pub fn scored_by(
  scorers: Int,
  displacers: Int = 0,
  take tiebreaks: List<Text> = [],
  take places: Text? = none,
) -> ScoringDraft {
  ScoringDraft { scorers, displacers, tiebreaks, places }
}

pub fn team(name: Str, take runners: List<RunnerDraft>) -> TeamDraft { TeamDraft { name, runners } }

pub fn runner(name: Str, take trials: List<Text>) -> RunnerDraft { RunnerDraft { name, trials } }

// Runners with these names, and these times for 5 km.
pub fn named(entrants: [(Str, Str)]) -> List<RunnerDraft> {
  entrants.map(((name, time)) => runner(name, ["5 km in {time}"]))
}

// Runners with no names, and one trial each of this length.
pub fn anonymous(times: [Str], length: Str = "5 km") -> List<RunnerDraft> {
  times.map(time => RunnerDraft { trials: ["{length} in {time}"] })
}

pub fn plan(
  name: Str,
  take packs: List<PackDraft>? = none,
  take rests: List<Text>? = none,
) -> PlanDraft {
  PlanDraft { name, rests, packs }
}

pub fn pack(until: Str, take runners: List<Text>? = none, take pacer: Text? = none) -> PackDraft {
  PackDraft { runners, pacer, until }
}

pub const own_pace = plan("Own pace")

// Two teams of three, and a lone runner who can't score. Ours are numbered 3, 4 and 5.
pub const small_meet = MeetDraft {
  our_team: "Reds",
  course: CourseDraft {
    profile: [
      PointDraft { at: "0 m", heading: "N" },
      PointDraft { at: "1 km", elevation: "20 m", heading: "S" },
      PointDraft { at: "2 km" },
    ],
    narrows: [NarrowDraft { from: "300 m", to: "400 m", abreast: 1 }],
  },
  wind: north_wind("8 mph"),
  scoring: scored_by(2, displacers: 1, tiebreaks: ["next_runner"]),
  teams: [
    team("Blues", anonymous(["19:50", "20:20", "21:00"])),
    team("Reds", [
      runner("Ada", ["1600 m in 5:40", "5 km in 19:30"]),
      runner("Bea", ["5 km in 20:30"]),
      runner("Cleo", ["5 km in 22:00"]),
    ]),
    team("Greens", anonymous(["17:30"])),
  ],
  plans: [own_pace, plan("Pack", [pack("1 km")])],
}

// The small meet, with these packs and rests in its second plan, which is called Pack.
pub fn small_meet_packing(
  take packs: List<PackDraft>,
  take rests: List<Text>? = none,
) -> MeetDraft {
  small_meet.with_plans([own_pace, plan("Pack", packs, rests)])
}

// Runners with these sustainable paces, in seconds a kilometer. Each has only 30 m of reserve, so
// that she can run out in a short race.
fn at_paces(paces: [Int]) -> List<RunnerDraft> {
  paces.map(pace => {
    (short, long) = (units.clock_tenths(pace * 500), units.clock_tenths(pace * 2000))
    RunnerDraft { trials: ["530 m in {short}", "2030 m in {long}"] }
  })
}

// 300 m into a strong wind and 300 m back, which is quick to search. Ours are numbered from 4.
pub fn short_meet(paces: [Int], scorers: Int, displacers: Int = 0) -> MeetDraft {
  MeetDraft {
    course: out_and_back("300 m", "600 m"),
    wind: north_wind("25 mph"),
    scoring: scored_by(scorers, displacers),
    teams: [team("South", at_paces([226, 234, 262, 270])), team("North", at_paces(paces))],
    splits: ["300 m"],
  }
}
