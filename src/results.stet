// One seeded race under every plan, and its results sheet.

import unicode
import ./days
import ./meet { Meet }
import ./race { Outcome }
import ./scoring
import ./standings { Standing }
import ./units

// `standings` has one for each team.
pub data Results { outcome: Outcome, standings: List<Standing?> }

fn teams_in_order(meet: Meet, outcome: Outcome) -> List<Int> {
  outcome.finish_order.map(id => meet.runners[id].team)
}

// Returns each plan's results. The day is drawn once, and all the plans are run on it.
pub fn run_plans(meet: Meet, seed: Int, race_number: Int) -> List<Results> {
  day = days.draw(meet.setup.usual, meet.variation, seed, race_number)
  meet.plans.map(plan => {
    outcome = race.run(meet.setup, plan, day)
    ranked = standings.rank(teams_in_order(meet, outcome), meet.teams.size, meet.rules)
    Results { outcome, standings: ranked }
  })
}

// Complete teams come first, in order of place.
fn team_table(meet: Meet, results: Results, finishers: [scoring.Finisher]) -> Text {
  var rows: List<List<Text>> = [["Place", "Team", "Score", "Places"]]
  teams = List.filled_by(meet.teams.size, team => team)
  for team in teams.sorted_by(team => results.standings[team]?.place else Int.max_value()) {
    if results.standings[team] is some(standing) {
      places = finishers
        .filter(finisher => finisher.team == team)
        .filter_map(finisher => place_text(finisher))
      rows.push(["{standing.place}", meet.teams[team], "{standing.score}", places.join(" ")])
    } else {
      rows.push(["-", meet.teams[team], "-", "incomplete"])
    }
  }

  unicode.format_table(rows, [:right, :left, :right])
}

// A place that doesn't score is in parentheses.
fn place_text(finisher: scoring.Finisher) -> Text? {
  place = try finisher.place
  if finisher.is_scorer { "{place}" } else { "({place})" }
}

fn runner_table(meet: Meet, outcome: Outcome, finishers: [scoring.Finisher]) -> Text {
  var rows: List<List<Text>> = [["Finish", "Points", "Runner", "Team", "Time"]]
  for at, id in outcome.finish_order {
    runner = meet.runners[id]
    time = units.clock_tenths(outcome.traces[id].finish_time())
    rows.push([
      "{at + 1}",
      place_text(finishers[at]) else "-",
      runner.name,
      meet.teams[runner.team],
      time,
    ])
  }

  unicode.format_table(rows, [:right, :right, :left, :left, :right])
}

pub fn sheet(meet: Meet, seed: Int, race_number: Int) -> Text {
  var parts = List<Text>()
  for plan, results in run_plans(meet, seed, race_number) {
    finishers =
      scoring.number_places(teams_in_order(meet, results.outcome), meet.teams.size, meet.rules)
    parts.push("Race {race_number} of seed {seed}: {meet.plans[plan].name}\n")
    parts.push(team_table(meet, results, finishers))
    parts.push(runner_table(meet, results.outcome, finishers))
  }

  parts.join("\n")
}
