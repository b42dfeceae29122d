// What the commands refuse: a mistake in the meet file, a bad option or a missing file.

import server/scenarios { CommandResult }
import ../drafts {
  MeetDraft, RunnerDraft, flat_course, own_pace, pack, plan, scored_by, small_meet, team,
}
import ../main { xcplan }
import ./meets { ada_alone, ada_to_dara, hill_dual, steady_dual, three_fours, together_until }

fn refusal(message: Str) -> CommandResult {
  CommandResult { exit_code: 1, stderr: "xcplan: meet.json: {message}\n" }
}

// Ada over a flat 5 km, against one runner of South who has these trials.
fn against_south(take trials: List<Text>) -> MeetDraft {
  var draft = ada_alone(flat_course("5 km"), ["5 km in 20:00"])
  draft.teams.push(team("South", [RunnerDraft { trials }]))
  draft
}

test "a mistake in the meet exits with 1, and prints no results" with scenarios {
  expect xcplan("race meet.json", small_meet.with_name("Bea of Reds", "Ada"))
    == refusal("Ada appears twice in Reds")
}

test "a slip in one of a rival's three trials is refused" with scenarios {
  command = each("compare", "race")
  draft = against_south(["1600 m in 5:52", "3200 m in 10:25", "5 km in 19:50"])
  expect xcplan("{command} meet.json", draft) == refusal(
    "#1 of South has a longer trial at a pace as fast as a shorter one, which leaves no reserve"
  )
}

test "sprints alone are refused for a long race, on any team" with scenarios {
  command = each("compare", "race")
  (draft, sprinter) = each(
    (against_south(["400 m in 1:10"]), "#1 of South"),
    (ada_alone(flat_course("5 km"), ["400 m in 1:10", "800 m in 2:35"]), "Ada of North"),
  )

  expect xcplan("{command} meet.json", draft)
    == refusal("{sprinter} needs a trial of at least 1500 m")
}

test "a trial that's too short is reported before earlier trials, splits and plans" with scenarios {
  var draft = hill_dual.with_splits(["4 km"]).with_plans([plan("Sore", rests: ["Zoe"])])
  draft.teams[1] = team("South", [
    RunnerDraft { trials: ["1600 m in 6:30", "5 km in 19:20"] },
    RunnerDraft { trials: ["800 m in 2:40"] },
  ])

  expect xcplan("compare meet.json", draft)
    == refusal("#2 of South needs a trial of at least 1500 m")
}

test "a pacer has to be in her pack" with scenarios {
  draft = hill_dual.with_plans([plan("Pair", [pack("1 km", ["Ada", "Bea"], pacer: "Cleo")])])
  expect xcplan("compare meet.json", draft)
    == refusal(`Cleo paces a pack in plan "Pair" that she isn't in`)
}

test "a pack of one meter is a mistake" with scenarios {
  command = each("compare", "race", "suggest")
  expect xcplan("{command} meet.json", together_until("1 m")) == refusal(
    `a pack in plan "Together" ends at 1 m, but has to last at least 100 m or the whole race, and end no later than the finish at 2 km`
  )
}

test "a mistake in the rests names the runner and the plan" with scenarios {
  command = each("compare", "race", "suggest")
  (sore, message) = each(
    (plan("Sore", rests: ["Zoe"]), `plan "Sore" names Zoe, who isn't in North`),
    (plan("Sore", rests: ["Bea", "Bea"]), `Bea appears twice in the rests of plan "Sore"`),
    (
      plan("Sore", [pack("1 mi", ["Ada", "Bea", "Cleo"])], rests: ["Cleo"]),
      `plan "Sore" rests Cleo, but names her in a pack`,
    ),
  )

  expect xcplan("{command} meet.json", steady_dual(ada_to_dara, [sore])) == refusal(message)
}

test "suggest points out a mistake in a plan, even if the team is incomplete" with scenarios {
  draft = MeetDraft {
    ..three_fours,
    scoring: scored_by(each(4, 5)),
    plans: [own_pace, plan("Pair", [pack("1 mi", ["Ada", "Zoe"])])],
  }

  expect xcplan("suggest meet.json", draft) == refusal(`plan "Pair" names Zoe, who isn't in North`)
}

test "a missing file or a bad option exits with 2" with scenarios {
  arguments = each("race none.json", "race meet.json --number 0", "")
  expect xcplan(arguments, small_meet).exit_code == 2
}

test "suggest refuses a bad option" with scenarios {
  (option, value) = each(("--risk", "101"), ("--risk", "-1"), ("--risk", "2.5"), ("--races", "0"))
  answer = xcplan("suggest meet.json {option} {value}", three_fours)
  expect answer.exit_code == 2 and answer.stdout.is_empty() and answer.stderr.contains(option)
}
