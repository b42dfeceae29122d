// One seeded race under every plan, and its results sheet.

import unicode
import ./days { Day }
import ./meet { Meet, Runner }
import ./packs { Plan }
import ./race { Outcome }
import ./scoring
import ./standings { Standing }
import ./units

// `standings` has one for each team.
pub data Results { outcome: Outcome, standings: List<Standing?> }

fn teams_in_order(meet: Meet, outcome: Outcome) -> List<Int> {
  claim result.size == outcome.finish_order.size
  claim every at, id in outcome.finish_order {
    0 <= id < meet.runners.size and result[at] == meet.runners[id].team
  }

  outcome.finish_order.map(id => meet.runners[id].team)
}

fn run_plan(meet: Meet, plan: Plan, day: Day) -> Results {
  proved require day.has_everyone(meet.runners.size)
  claim result.standings.size == meet.teams.size and every team, standing in result.standings {
    (standing is not none) == meet.has_enough(team, plan)
  }

  outcome = race.run(meet.setup, plan, day)
  order = teams_in_order(meet, outcome)

  // The finishers are the starters in another order, so each team has as many of both.
  prove every team in 0..meet.teams.size {
    outcome.finish_order.count(id => meet.runners[id].team == team)
      == plan.starters(meet.runners.size).count(id => meet.runners[id].team == team)
  }

  prove order == outcome.finish_order.map(id => meet.runners[id].team)
  prove every team in 0..meet.teams.size {
    order.count(other => other == team)
      == plan.starters(meet.runners.size).count(id => meet.runners[id].team == team)
  }

  Results { outcome, standings: standings.rank(order, meet.teams.size, meet.rules) }
}

// Returns each plan's results. The day is drawn once, and all the plans are run on it.
pub fn run_plans(meet: Meet, seed: Int, race_number: Int) -> List<Results> {
  claim result.size == meet.plans.size

  // Every plan is raced on one day, which the plans have no part in drawing.
  spec today = days.draw(meet.setup.usual, meet.variation, seed, race_number)
  claim every at, plan in meet.plans { result[at].outcome.was_run_on(today, plan) }
  claim every at, plan in meet.plans {
    identical(result[at].outcome, race.run(meet.setup, plan, today))
  }

  // It's scored by the meet's rules, and a team scores if and only if it starts enough runners.
  claim every results in result {
    results.standings
      == standings.rank(teams_in_order(meet, results.outcome), meet.teams.size, meet.rules)
  }

  claim every at, plan in meet.plans {
    result[at].standings.size == meet.teams.size and every team, standing in result[at].standings {
      (standing is not none) == meet.has_enough(team, plan)
    }
  }

  day = days.draw(meet.setup.usual, meet.variation, seed, race_number)
  meet.plans.map(plan => run_plan(meet, plan, day))
}

// Complete teams come first, in order of place.
fn team_table(meet: Meet, results: Results, finishers: [scoring.Finisher]) -> Text {
  var rows: List<List<Text>> = [["Place", "Team", "Score", "Places"]]
  teams = List.filled_by(meet.teams.size, team => team)
  for team in teams.sorted_by(team => results.standings[team]?.place else Int.max_value()) {
    if results.standings[team] is some(standing) {
      places = finishers
        .filter(finisher => finisher.team == team)
        .filter_map(finisher => place_text(finisher))
      rows.push(["{standing.place}", meet.teams[team], "{standing.score}", places.join(" ")])
    } else {
      rows.push(["-", meet.teams[team], "-", "incomplete"])
    }
  }

  unicode.format_table(rows, [:right, :left, :right])
}

// A place that doesn't score is in parentheses.
fn place_text(finisher: scoring.Finisher) -> Text? {
  place = try finisher.place
  if finisher.is_scorer { "{place}" } else { "({place})" }
}

fn runner_table(meet: Meet, outcome: Outcome, finishers: [scoring.Finisher]) -> Text {
  var rows: List<List<Text>> = [["Finish", "Points", "Runner", "Team", "Time"]]
  for at, id in outcome.finish_order {
    runner = meet.runners[id]
    time = units.clock_tenths(outcome.traces[id].finish_time())
    rows.push([
      "{at + 1}",
      place_text(finishers[at]) else "-",
      runner.name,
      meet.teams[runner.team],
      time,
    ])
  }

  unicode.format_table(rows, [:right, :right, :left, :left, :right])
}

pub fn sheet(meet: Meet, seed: Int, race_number: Int) -> Text {
  var parts = List<Text>()
  for plan, results in run_plans(meet, seed, race_number) {
    finishers =
      scoring.number_places(teams_in_order(meet, results.outcome), meet.teams.size, meet.rules)
    parts.push("Race {race_number} of seed {seed}: {meet.plans[plan].name}\n")
    parts.push(team_table(meet, results, finishers))
    parts.push(runner_table(meet, results.outcome, finishers))
  }

  parts.join("\n")
}
