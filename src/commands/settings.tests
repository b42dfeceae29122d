// Settings in the meet file that more than one command has to follow.

import server/scenarios
import ../drafts {
  MeetDraft, ScoringDraft, VariationDraft, anonymous, flat_course, no_variation, plan, scored_by,
  team,
}
import ../main { rows_of, xcplan }
import ./meets { ada_alone }

// These finish in the order Greens, Reds, Blues, Blues, Reds, Blues. So the two complete teams are
// level, Reds have the better first runner, and Blues the better last scorer.
const level_meet = MeetDraft {
  our_team: "Reds",
  course: flat_course("1 km"),
  scoring: scored_by(2, displacers: 1),
  variation: no_variation,
  teams: [
    team("Reds", anonymous(["3:10", "3:40"], length: "1 km")),
    team("Blues", anonymous(["3:20", "3:30", "3:50"], length: "1 km")),
    team("Greens", anonymous(["3:00"], length: "1 km")),
  ],
}

// `sheet` is the rows of the two complete teams in one race, and `averages` is our row over many.
data Ruling { scoring: ScoringDraft, sheet: List<Text>, averages: Text }

test "both commands score by the file's rules" with scenarios {
  ruling = each(
    Ruling {
      scoring: scored_by(2, displacers: 1, tiebreaks: ["first_runner", "last_scorer"]),
      sheet: ["1 Reds 5 1 4", "2 Blues 5 2 3 (5)"],
      averages: "Own pace 5.0 5-5 1.0 100%",
    },
    Ruling {
      scoring: scored_by(2, displacers: 1, tiebreaks: ["last_scorer", "first_runner"]),
      sheet: ["1 Blues 5 2 3 (5)", "2 Reds 5 1 4"],
      averages: "Own pace 5.0 5-5 2.0 0%",
    },
    Ruling {
      scoring: scored_by(2),
      sheet: ["1 Reds 5 1 4", "1 Blues 5 2 3"],
      averages: "Own pace 5.0 5-5 1.0 100%",
    },
    Ruling {
      scoring: scored_by(2, tiebreaks: ["next_runner"], places: "overall"),
      sheet: ["1 Blues 7 3 4 (6)", "2 Reds 7 2 5"],
      averages: "Own pace 7.0 7-7 2.0 0%",
    },
  )

  draft = MeetDraft { ..level_meet, scoring: ruling.scoring }
  expect rows_of(xcplan("race meet.json", draft))[3..6] == ruling.sheet + ["- Greens - incomplete"]
  expect rows_of(xcplan("compare meet.json --races 3", draft)).has(ruling.averages)
}

test "the seed changes the times only as far as the file's variation allows" with scenarios {
  variation = each(no_variation, VariationDraft { ..no_variation, speed_percent: 1 })
  draft = MeetDraft { ..level_meet, variation }
  first = rows_of(xcplan("race meet.json --seed 1", draft))
  second = rows_of(xcplan("race meet.json --seed 2", draft))
  expect (first[1..] == second[1..]) == (variation == no_variation)
}

test "a plan may rest the only runner in the meet" with scenarios {
  draft = ada_alone(flat_course("1 km"), ["1000 m in 3:20"])
    .with_plans([plan("Stay home", rests: ["Ada"])])
  expect rows_of(xcplan("race meet.json", draft))[3..]
    == ["- North - incomplete", "", "Finish Points Runner Team Time"]
  expect xcplan("compare meet.json", draft).stdout.contains("Runs out at\nResting: Ada\n")
  expect xcplan("suggest meet.json --races 2", draft).stdout
    .contains("Only Suggested has a team score")
}
