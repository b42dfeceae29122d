// The suggest command.

import server/scenarios { CommandResult }
import ../drafts {
  CourseDraft, MeetDraft, PointDraft, anonymous, named, no_variation, north_wind, out_and_back,
  own_pace, pack, plan, scored_by, team,
}
import ../main { xcplan }
import ./meets { ada_to_dara, hill_dual, steady_dual, three_fours }

const team_pack: Str = embed "../../test/suggest_team_pack.txt"
const at_any_risk: Str = embed "../../test/suggest_any_risk.txt"
const already_planned: Str = embed "../../test/suggest_already_planned.txt"
const two_packs: Str = embed "../../test/suggest_two_packs.txt"
const no_packs: Str = embed "../../test/suggest_no_packs.txt"
const past_short_split: Str = embed "../../test/suggest_no_short_pack.txt"
const beside_rests: Str = embed "../../test/rests_suggest.txt"
const no_packs_beside_rest: Str = embed "../../test/suggest_beside_rest.txt"

test "suggest prints a safe plan and its report, and leaves the file alone" with scenarios {
  expect xcplan("suggest meet.json", three_fours) == CommandResult { stdout: team_pack }
}

test "a higher risk allows a faster pacer" with scenarios {
  expect xcplan("suggest meet.json --risk 100 --races 100", three_fours)
    == CommandResult { stdout: at_any_risk }
}

test "a plan that's already in the file is named, and isn't added again" with scenarios {
  draft = three_fours.with_plans([
    own_pace,
    plan("Chase Ada", [pack("1 mi", pacer: "Ada")]),
    plan("Team pack", [pack("1760 yd")]),
  ])

  expect xcplan("suggest meet.json --races 50", draft) == CommandResult { stdout: already_planned }
}

test "a team with a gap in it is given two packs" with scenarios {
  draft = MeetDraft {
    course: out_and_back("1600 m", "3200 m"),
    wind: north_wind("20 mph"),
    scoring: scored_by(3, displacers: 1),
    teams: [
      team("North", anonymous(["22:10", "19:00", "22:30", "19:15", "22:35"])),
      team("South", anonymous(["18:55", "19:10", "22:05", "22:20"])),
      team("East", anonymous(["19:05", "19:20", "22:15", "22:30"])),
    ],
    unit: "km",
    splits: ["800 m", "1600 m"],
  }

  expect xcplan("suggest meet.json --seed 3 --races 10", draft)
    == CommandResult { stdout: two_packs }
}

test "a plan with no packs is suggested if none helps" with scenarios {
  draft = MeetDraft {
    course: out_and_back("1600 m", "3200 m"),
    scoring: scored_by(2),
    teams: [
      team("North", named([("Ada", "19:00"), ("Bea", "22:00")])),
      team("South", anonymous(["19:10", "21:50"])),
    ],
    plans: [plan("suggested", [pack("1 mi")])],
  }

  expect xcplan("suggest meet.json --races 30", draft) == CommandResult { stdout: no_packs }
}

test "suggest doesn't end a pack at a split that's short of 100 m" with scenarios {
  draft = MeetDraft {
    course: CourseDraft {
      profile: [PointDraft { at: "0 m", heading: "N" }, PointDraft { at: "2 km" }],
    },
    wind: north_wind("10 mph"),
    scoring: scored_by(2),
    variation: no_variation,
    teams: [
      team("North", named([("Ada", "20:05"), ("Bea", "20:09")])),
      team("South", anonymous(["20:07", "20:10"])),
    ],
    splits: ["50 m", "1 km"],
  }

  expect xcplan("suggest meet.json --races 30", draft) == CommandResult { stdout: past_short_split }
}

test "suggest searches with the whole team, and reports on the plans with their rests"
    with scenarios {
  draft = steady_dual(ada_to_dara, [own_pace, plan("Rest Ada", rests: ["Ada"])])
  expect xcplan("suggest meet.json --races 30", draft) == CommandResult { stdout: beside_rests }
}

test "a plan with no packs is added if the file's only one like it rests someone" with scenarios {
  var draft = hill_dual.with_plans([plan("Rest Cleo", rests: ["Cleo"])])
  draft.teams[1] = team("South", anonymous(["24:20", "24:55"]))
  expect xcplan("suggest meet.json --races 30", draft)
    == CommandResult { stdout: no_packs_beside_rest }
}

test "an incomplete team is told that there's no plan to suggest" with scenarios {
  expect xcplan("suggest meet.json", three_fours.with_scorers(5))
    == CommandResult { stdout: "North is incomplete, so there is no plan to suggest.\n" }
}
