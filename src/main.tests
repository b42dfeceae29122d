// These tests run the real main on a simulated machine.
import server/scenarios { CommandResult, run_command }
import ./drafts { MeetDraft }
import ./helpers { small_meet, small_meet_with }

pub fn with_meet(text: Str, scene: fn()) {
  files: [(Str, [u8])] = [("meet.json", text)]
  scenarios.run(main, autostart: false, files: files, scene)
}

// Runs one command, with this draft as meet.json. No command may change that file.
pub fn xcplan(arguments: Str, draft: MeetDraft) -> CommandResult {
  var answer = CommandResult {}
  with_meet(draft.written(), () => {
    answer = run_command(arguments)
    expect scenarios.read_file("meet.json") == draft.written()
  })

  answer
}

// With no variation these finish in the order Greens, Reds, Blues, Blues, Reds, Blues. So the two
// complete teams are level, Reds have the better first runner, and Blues the better last scorer.
fn level_meet(scoring: Str) -> Text {
  """
    \{"our_team": "Reds", "scoring": \{"scorers": 2, {scoring}},
    "variation": \{"speed_percent": 0, "reserve_percent": 0},
    "course": \{"profile": [\{"at": "0 m", "elevation": "0 m"}, \{"at": "1 km", "elevation": "0 m"}]},
    "plans": [\{"name": "Own pace"}],
    "teams": [
      \{"name": "Reds", "runners": [\{"trials": ["1 km in 3:10"]}, \{"trials": ["1 km in 3:40"]}]},
      \{"name": "Blues", "runners": [
        \{"trials": ["1 km in 3:20"]}, \{"trials": ["1 km in 3:30"]}, \{"trials": ["1 km in 3:50"]}
      ]},
      \{"name": "Greens", "runners": [\{"trials": ["1 km in 3:00"]}]}
    ]}
    """
}

// The lines of a report, with single spaces between their columns.
pub fn rows_of(answer: CommandResult) -> List<Text> {
  answer.stdout.lines().map(line => line.words().list().join(" "))
}

// `sheet` is the rows of the two complete teams in one race, and `averages` is our row over many.
data Ruling { scoring: Text, sheet: List<Text>, averages: Text }

test "both commands score by the file's rules" with scenarios {
  ruling = each(
    Ruling {
      scoring: `"displacers": 1, "tiebreaks": ["first_runner", "last_scorer"]`,
      sheet: ["1 Reds 5 1 4", "2 Blues 5 2 3 (5)"],
      averages: "Own pace 5.0 5-5 1.0 100%",
    },
    Ruling {
      scoring: `"displacers": 1, "tiebreaks": ["last_scorer", "first_runner"]`,
      sheet: ["1 Blues 5 2 3 (5)", "2 Reds 5 1 4"],
      averages: "Own pace 5.0 5-5 2.0 0%",
    },
    Ruling {
      scoring: `"displacers": 0, "tiebreaks": []`,
      sheet: ["1 Reds 5 1 4", "1 Blues 5 2 3"],
      averages: "Own pace 5.0 5-5 1.0 100%",
    },
    Ruling {
      scoring: `"displacers": 0, "tiebreaks": ["next_runner"], "places": "overall"`,
      sheet: ["1 Blues 7 3 4 (6)", "2 Reds 7 2 5"],
      averages: "Own pace 7.0 7-7 2.0 0%",
    },
  )

  with_meet(level_meet(ruling.scoring), () => {
    expect rows_of(run_command("race meet.json"))[3..6] == ruling.sheet + ["- Greens - incomplete"]
    expect rows_of(run_command("compare meet.json --races 3")).has(ruling.averages)
  })
}

test "the seed changes the times only as far as the file's variation allows" with scenarios {
  steady = level_meet(`"displacers": 1, "tiebreaks": []`)
  text = each(steady, steady.replace(`"speed_percent": 0`, `"speed_percent": 1`))
  with_meet(text, () => {
    first = rows_of(run_command("race meet.json --seed 1"))
    second = rows_of(run_command("race meet.json --seed 2"))
    expect (first[1..] == second[1..]) == (text == steady)
  })
}

test "a mistake in the meet exits with 1, and prints no results" with scenarios {
  with_meet(small_meet_with(`"Bea"`, `"Ada"`), () => {
    expect run_command("race meet.json")
      == CommandResult { exit_code: 1, stderr: "xcplan: meet.json: Ada appears twice in Reds\n" }
  })
}

// Ada of North on a flat course with no variation. `rivals` is the rest of the list of teams.
fn flat_meet(length: Str, trials: Str, rivals: Str = "") -> Text {
  """
    \{"our_team": "North", "scoring": \{"scorers": 1, "displacers": 0, "tiebreaks": []},
    "variation": \{"speed_percent": 0, "reserve_percent": 0},
    "course": \{"profile": [
      \{"at": "0 m", "elevation": "0 m"}, \{"at": "{length}", "elevation": "0 m"}
    ]},
    "plans": [\{"name": "Own pace"}],
    "teams": [\{"name": "North", "runners": [\{"name": "Ada", "trials": [{trials}]}]}{rivals}]}
    """
}

fn against_south(trials: Str) -> Text {
  south = ", \{\"name\": \"South\", \"runners\": [\{\"trials\": [{trials}]}]}"
  flat_meet("5 km", `"5 km in 20:00"`, south)
}

fn refusal(message: Str) -> CommandResult {
  CommandResult { exit_code: 1, stderr: "xcplan: meet.json: {message}\n" }
}

test "a slip in one of a rival's three trials is refused" with scenarios {
  command = each("compare", "race")
  with_meet(against_south(`"1600 m in 5:52", "3200 m in 10:25", "5 km in 19:50"`), () => {
    expect run_command("{command} meet.json") == refusal(
      "#1 of South has a longer trial at a pace as fast as a shorter one, which leaves no reserve"
    )
  })
}

test "sprints alone are refused for a long race, on any team" with scenarios {
  command = each("compare", "race")
  (text, runner) = each(
    (against_south(`"400 m in 1:10"`), "#1 of South"),
    (flat_meet("5 km", `"400 m in 1:10", "800 m in 2:35"`), "Ada of North"),
  )

  with_meet(text, () => {
    expect run_command("{command} meet.json")
      == refusal("{runner} needs a trial of at least 1500 m")
  })
}

test "a missing file or a bad option exits with 2" with scenarios {
  with_meet(small_meet, () => {
    expect run_command("race none.json").exit_code == 2
    expect run_command("race meet.json --number 0").exit_code == 2
    expect run_command("").exit_code == 2
  })
}

// A mile to the north and a mile back. `fields` is the rest of the file.
fn out_and_back(fields: Str) -> Text {
  """
    \{"our_team": "North",
    "course": \{"profile": [
      \{"at": "0 m", "elevation": "0 m", "heading": "N"},
      \{"at": "1600 m", "elevation": "0 m", "heading": "S"},
      \{"at": "3200 m", "elevation": "0 m"}
    ]},
    {fields}}
    """
}

fn three_fours(scorers: Int = 4, plans: Str = `{"name": "Own pace"}`) -> Text {
  out_and_back("""
    "wind": \{"speed": "8 mph", "from": "N"},
    "scoring": \{"scorers": {scorers}, "displacers": 0, "tiebreaks": []},
    "plans": [{plans}],
    "teams": [
      \{"name": "North", "runners": [
        \{"name": "Bea", "trials": ["5 km in 20:20"]}, \{"name": "Ada", "trials": ["5 km in 19:40"]},
        \{"name": "Dara", "trials": ["5 km in 21:20"]}, \{"name": "Cleo", "trials": ["5 km in 20:40"]}
      ]},
      {anonymous_team("South", ["19:35", "20:10", "20:35", "21:10"])},
      {anonymous_team("East", ["19:50", "20:25", "20:50", "21:25"])}
    ]
    """)
}

// `times` are for 5 km.
fn anonymous(times: [Str]) -> Text {
  times.map(time => "\{\"trials\": [\"5 km in {time}\"]}").join(", ")
}

fn anonymous_team(name: Str, times: [Str]) -> Text {
  "\{\"name\": \"{name}\", \"runners\": [{anonymous(times)}]}"
}

test "suggest refuses a bad option" with scenarios {
  (option, value) = each(("--risk", "101"), ("--risk", "-1"), ("--risk", "2.5"), ("--races", "0"))
  with_meet(three_fours(), () => {
    answer = run_command("suggest meet.json {option} {value}")
    expect answer.exit_code == 2 and answer.stdout.is_empty() and answer.stderr.contains(option)
  })
}

test "suggest points out a mistake in a plan, even if the team is incomplete" with scenarios {
  plans = `{"name": "Own pace"}, {"name": "Pair", "packs": [{"runners": ["Ada", "Zoe"], "until": "1 mi"}]}`
  with_meet(three_fours(each(4, 5), plans), () => {
    expect run_command("suggest meet.json") == refusal(`plan "Pair" names Zoe, who isn't in North`)
  })
}

// The JSON for runners with these names and times for 5 km.
fn named(runners: [(Str, Str)]) -> Text {
  runners
    .map(((name, time)) => "\{\"name\": \"{name}\", \"trials\": [\"5 km in {time}\"]}")
    .join(", ")
}

// North against three of South, with no variation.
fn steady_dual(north: Str, plans: Str) -> Text {
  out_and_back("""
    "wind": \{"speed": "12 mph", "from": "N"},
    "variation": \{"speed_percent": 0, "reserve_percent": 0},
    "scoring": \{"scorers": 2, "displacers": 1, "tiebreaks": ["next_runner"]},
    "plans": [{plans}],
    "teams": [
      \{"name": "North", "runners": [{north}]},
      {anonymous_team("South", ["19:55", "20:32", "21:10"])}
    ]
    """)
}

const four_named = named([("Ada", "19:40"), ("Bea", "20:20"), ("Cleo", "20:45"), ("Dara", "21:30")])

test "a mistake in the rests names the runner and the plan" with scenarios {
  command = each("compare", "race", "suggest")
  (fields, message) = each(
    (`"rests": ["Zoe"]`, `plan "Sore" names Zoe, who isn't in North`),
    (`"rests": ["Bea", "Bea"]`, `Bea appears twice in the rests of plan "Sore"`),
    (
      `"rests": ["Cleo"], "packs": [{"runners": ["Ada", "Bea", "Cleo"], "until": "1 mi"}]`,
      `plan "Sore" rests Cleo, but names her in a pack`,
    ),
  )

  with_meet(steady_dual(four_named, "\{\"name\": \"Sore\", {fields}}"), () => {
    expect run_command("{command} meet.json") == refusal(message)
  })
}

test "a plan may rest the only runner in the meet" with scenarios {
  text =
    flat_meet("1 km", `"1000 m in 3:20"`).replace(`"Own pace"`, `"Stay home", "rests": ["Ada"]`)
  with_meet(text, () => {
    expect rows_of(run_command("race meet.json"))[3..]
      == ["- North - incomplete", "", "Finish Points Runner Team Time"]
    expect run_command("compare meet.json").stdout.contains("Runs out at\nResting: Ada\n")
    expect run_command("suggest meet.json --races 2").stdout
      .contains("Only Suggested has a team score")
  })
}

// Ada and Bea on a flat 2 km to the north, with no variation. `fields` has the scoring and plans.
fn steady_pair(times: (Str, Str), fields: Str, rivals: Str = "") -> Text {
  """
    \{"our_team": "North", {fields},
    "variation": \{"speed_percent": 0, "reserve_percent": 0},
    "course": \{"profile": [
      \{"at": "0 m", "elevation": "0 m", "heading": "N"}, \{"at": "2 km", "elevation": "0 m"}
    ]},
    "teams": [\{"name": "North", "runners": [{named([("Ada", times.0), ("Bea", times.1)])}]}{rivals}]}
    """
}

fn together_until(until: Str) -> Text {
  steady_pair(("19:40", "20:20"), """
    "scoring": \{"scorers": 1, "displacers": 0, "tiebreaks": []},
    "plans": [\{"name": "Together", "packs": [\{"until": "{until}"}]}]
    """)
}

test "a pack of one meter is a mistake" with scenarios {
  command = each("compare", "race", "suggest")
  with_meet(together_until("1 m"), () => {
    expect run_command("{command} meet.json") == refusal(
      `a pack in plan "Together" ends at 1 m, but has to last at least 100 m or the whole race, and end no later than the finish at 2 km`
    )
  })
}
