// The compare command.

import server/scenarios { CommandResult, run_command }
import ../drafts {
  MeetDraft, VariationDraft, anonymous, flat_course, own_pace, pack, plan, runner, scored_by,
  small_meet, team,
}
import ../helpers { invitational }
import ../main { with_meet, xcplan }
import ./meets { ada, ada_to_dara, bea, hill_dual, long_climb, steady_dual }

const small_meet_report: Str = embed "../../test/small_meet_compare.txt"
const report_of_29: Str = embed "../../test/two_pairs_29_races.txt"
const report_of_30: Str = embed "../../test/two_pairs_30_races.txt"
const long_climb_report: Str = embed "../../test/long_climb_compare.txt"
const one_race_in_km: Str = embed "../../test/one_race_in_km.txt"
const rests_report: Str = embed "../../test/rests_compare.txt"
const anonymous_rests_report: Str = embed "../../test/rests_anonymous.txt"
const first_plan_incomplete: Str = embed "../../test/first_plan_incomplete.txt"
const one_plan_scores: Str = embed "../../test/one_plan_scores.txt"
const no_plan_scores: Str = embed "../../test/no_plan_scores.txt"

test "compare prints the same report for the same seed, and another for another" with scenarios {
  expect xcplan("compare meet.json --races 20", small_meet)
    == CommandResult { stdout: small_meet_report }
  other = xcplan("compare meet.json --races 20 --seed 2", small_meet).stdout
  expect other.contains("from seed 2") and other.replace("seed 2", "seed 1") != small_meet_report
}

test "a plan and its twin tie on every day, however wild the days are" with scenarios {
  draft = MeetDraft {
    ..small_meet,
    variation: VariationDraft { speed_percent: 10, reserve_percent: 30 },
    plans: [plan("Twin", [pack("1 km")]), plan("Pack", [pack("1 km")])],
  }

  expect xcplan("compare meet.json --races 70", draft).stdout.contains("better in 0%, worse in 0%")
}

test "a best plan is named from 30 races, and not from 29" with scenarios {
  draft = MeetDraft {
    course: flat_course("3 km"),
    scoring: scored_by(2),
    teams: [
      team("North", [ada, runner("Bea", ["1600 m in 6:18", "5 km in 21:20"])]),
      team("South", anonymous(["19:30", "20:10"])),
    ],
    plans: [own_pace, plan("Together", [pack("2 km")])],
  }

  expect xcplan("compare meet.json --races 30", draft) == CommandResult { stdout: report_of_30 }
  expect xcplan("compare meet.json --races 29", draft) == CommandResult { stdout: report_of_29 }
}

test "two lucky races in the example name no best plan" with scenarios {
  with_meet(invitational, () => {
    report = run_command("compare meet.json --races 2 --seed 10").stdout
    expect not report.contains("scores best")
    expect report.lines().has("Too few races to name a best plan: run at least 30.")
  })
}

test "compare gives the range of places where a reserve gets low or runs out" with scenarios {
  draft = MeetDraft {
    course: long_climb,
    scoring: scored_by(3),
    teams: [
      team("North", [ada, bea, runner("Cleo", ["1600 m in 6:10", "5 km in 20:35"])]),
      team("South", anonymous(["19:20", "19:55", "20:25"])),
    ],
    plans: [own_pace, plan("Team pack", [pack("1 mi")])],
  }

  expect xcplan("compare meet.json --races 40", draft)
    == CommandResult { stdout: long_climb_report }
}

test "one race of one plan is reported in kilometers, with each split once and in order"
    with scenarios {
  draft = MeetDraft {
    ..hill_dual,
    plans: [plan("Chase Ada", [pack("3 km", pacer: "Ada")])],
    unit: "km",
    splits: ["2 km", "440 yd", "3000 m", "2000 m"],
  }

  expect xcplan("compare meet.json --races 1", draft) == CommandResult { stdout: one_race_in_km }
}

test "compare shows what resting a runner costs, with or without a pack" with scenarios {
  draft = steady_dual(ada_to_dara, [
    plan("Together", [pack("1 mi")]),
    plan("No Dara", [pack("1 mi")], rests: ["Dara"]),
    plan("Rest Bea", rests: ["Bea"]),
  ])

  expect xcplan("compare meet.json --races 30", draft) == CommandResult { stdout: rests_report }
}

test "anonymous runners keep their numbers when others rest" with scenarios {
  dual = steady_dual(anonymous(["19:40", "20:20", "20:45", "21:30"]), [
    plan("Rest two", rests: ["#3", "#1"]),
    plan("Everyone"),
  ])

  draft = MeetDraft { ..dual.with_narrow("300 m", "1200 m", 1), unit: "km" }
  expect xcplan("compare meet.json --races 40 --seed 5", draft)
    == CommandResult { stdout: anonymous_rests_report }
}

const rest_two = plan("Rest two", rests: ["Ada", "Bea"])
const together = plan("Together", [pack("1 km")])

test "if the first plan rests too many, the others are set against the second" with scenarios {
  draft = hill_dual.with_plans([rest_two, own_pace, together])
  expect xcplan("compare meet.json --races 40", draft)
    == CommandResult { stdout: first_plan_incomplete }
}

test "if just one plan has a score, the verdict says so, even from a few races" with scenarios {
  draft = hill_dual.with_plans([rest_two, together])
  expect xcplan("compare meet.json --races 5", draft) == CommandResult { stdout: one_plan_scores }
}

test "a team that enters too few has no scores, but still gets splits" with scenarios {
  draft = MeetDraft { ..hill_dual, scoring: scored_by(5, displacers: 2), plans: [together] }
  expect xcplan("compare meet.json --races 10", draft) == CommandResult { stdout: no_plan_scores }
}
