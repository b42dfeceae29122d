// The meets that the tests of several commands share. A meet for one test is written in that test.

import ../drafts {
  CourseDraft, MeetDraft, NarrowDraft, PlanDraft, PointDraft, RunnerDraft, anonymous, flat_course,
  named, no_variation, north_wind, out_and_back, pack, plan, runner, scored_by, team,
}

// 5 km that rises 125 m to halfway, and comes back down.
pub const long_climb = CourseDraft {
  profile: [
    PointDraft { at: "0 m" },
    PointDraft { at: "2500 m", elevation: "125 m" },
    PointDraft { at: "5 km" },
  ],
}

pub const ada = runner("Ada", ["1600 m in 5:32", "5 km in 19:05"])
pub const bea = runner("Bea", ["1600 m in 5:52", "5 km in 19:50"])

pub fn ada_alone(course: CourseDraft, take trials: List<Text>) -> MeetDraft {
  MeetDraft {
    course,
    scoring: scored_by(1),
    variation: no_variation,
    teams: [team("North", [runner("Ada", trials)])],
  }
}

// Ada and Bea have no rivals, and run as a pack for some of 2 km.
pub fn together_until(until: Str) -> MeetDraft {
  MeetDraft {
    course: flat_course("2 km"),
    scoring: scored_by(1),
    variation: no_variation,
    teams: [team("North", named([("Ada", "19:40"), ("Bea", "20:20")]))],
    plans: [plan("Together", [pack(until)])],
  }
}

pub const ada_to_dara =
  named([("Ada", "19:40"), ("Bea", "20:20"), ("Cleo", "20:45"), ("Dara", "21:30")])

// These runners against three of South, with no variation.
pub fn steady_dual(take north: List<RunnerDraft>, take plans: List<PlanDraft>) -> MeetDraft {
  MeetDraft {
    course: out_and_back("1600 m", "3200 m"),
    wind: north_wind("12 mph"),
    scoring: scored_by(2, displacers: 1, tiebreaks: ["next_runner"]),
    variation: no_variation,
    teams: [team("North", north), team("South", anonymous(["19:55", "20:32", "21:10"]))],
    plans,
  }
}

// Three teams of four, who all score. North's runners aren't listed in order of speed.
pub const three_fours = MeetDraft {
  course: out_and_back("1600 m", "3200 m"),
  wind: north_wind("8 mph"),
  scoring: scored_by(4),
  teams: [
    team("North", named([
      ("Bea", "20:20"),
      ("Ada", "19:40"),
      ("Dara", "21:20"),
      ("Cleo", "20:40"),
    ])),
    team("South", anonymous(["19:35", "20:10", "20:35", "21:10"])),
    team("East", anonymous(["19:50", "20:25", "20:50", "21:25"])),
  ],
}

// Three against three, up a narrow hill into the wind and down again.
pub const hill_dual = MeetDraft {
  course: CourseDraft {
    profile: [
      PointDraft { at: "0 m", elevation: "10 m", heading: "N" },
      PointDraft { at: "1200 m", elevation: "40 m", heading: "S" },
      PointDraft { at: "3 km", elevation: "10 m" },
    ],
    narrows: [NarrowDraft { from: "400 m", to: "600 m", abreast: 2 }],
  },
  wind: north_wind("15 km/h"),
  scoring: scored_by(2, displacers: 1, tiebreaks: ["next_runner"]),
  teams: [
    team("North", [ada, bea, runner("Cleo", ["5 km in 20:40"])]),
    team("South", anonymous(["19:20", "19:55", "20:25"])),
  ],
}
