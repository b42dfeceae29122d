// The report that compares the plans.

import unicode
import ./chart
import ./comparison { PlanTally }
import ./figures { average, middle_range, percent }
import ./meet { Meet }
import ./packs { Plan }
import ./splits
import ./units { meter }
import ./verdict

fn heading(meet: Meet, seed: Int, races: Int) -> Text {
  wind = if meet.wind is some(blowing) {
    "wind {blowing.speed} from the {blowing.from.name.upper_ascii()}"
  } else {
    "no wind"
  }

  """
    {meet.teams[meet.our_team]}: {meet.unit.distance(meet.setup.course.length)}, {wind}, {meet.runners.size.with_noun("runner", "runners")} in {meet.teams.size.with_noun("team", "teams")}
    Every plan runs the same {races.with_noun("race", "races")}, from seed {seed}.

    """
}

fn fitness_table(meet: Meet) -> Text {
  var rows: List<List<Text>> = [["Runner", "Sustainable pace", "Reserve"]]
  for id in meet.our_runners() {
    (runner, usual) = (meet.runners[id], meet.setup.usual[id])
    rows.push([
      runner.name,
      meet.unit.pace(usual.sustainable),
      "{(usual.capacity + meter / 2) / meter} m",
      if runner.is_reserve_measured { "" } else { "assumed: add a much shorter or longer trial" },
    ])
  }

  unicode.format_table(rows, [:left, :right, :right])
}

// The scores that the middle eight races in ten fall between.
fn usual_range(plan: PlanTally) -> Text {
  (lowest, highest) = middle_range(plan.standings.map(standing => standing.score))
  "{lowest}-{highest}"
}

// Each plan is set against the first that has a score.
fn score_table(meet: Meet, tallies: [PlanTally], races: Int) -> Text {
  first = tallies.find_where(plan => plan.has_score()) else panic("some plan has a score")
  var rows: List<List<Text>> = [
    ["Plan", "Score", "Usually", "Place", "Wins", "Against {meet.plans[first].name}"],
  ]
  for at, plan in tallies {
    if not plan.has_score() {
      rows.push([meet.plans[at].name, "-", "-", "-", "-", "incomplete"])
      continue
    }

    change = comparison.difference(plan.standings, tallies[first].standings)
    rows.push([
      meet.plans[at].name,
      average(plan.total_score(), races),
      usual_range(plan),
      average(plan.standings.sum(standing => standing.place), races),
      percent(plan.standings.count(standing => standing.place == 1), races),
      if at == first {
        ""
      } else {
        "better in {percent(change.better_days, races)}, worse in {percent(change.worse_days, races)}"
      },
    ])
  }

  unicode.format_table(rows, [:left, :right, :right, :right, :right])
}

fn why_no_scores(meet: Meet) -> Text {
  (team, entered, needed) = (meet.teams[meet.our_team], meet.our_runners().size, meet.rules.scorers)
  if entered < needed {
    return "{team} has {entered.with_noun("runner", "runners")} and needs {needed} to score, so no plan has a team score.\n"
  }

  "{team} needs {needed} to score, and every plan rests too many, so no plan has a team score.\n"
}

fn score_sections(meet: Meet, tallies: [PlanTally], races: Int) -> List<Text> {
  // Under 30 races, all that follows the table of two or more scores is that there are too few.
  claim if races < 30 and tallies.count(plan => not plan.standings.is_empty()) > 1 {
    result.size == 2 and result[1] == "Too few races to name a best plan: run at least 30.\n"
  }

  if not tallies.any(plan => plan.has_score()) { return [why_no_scores(meet)] }

  [
    "Team scores (averages, and lower is better)\n" + score_table(meet, tallies, races),
    verdict.line(meet, tallies, races),
  ]
}

fn resting_line(meet: Meet, plan: Plan) -> Text {
  if plan.rests.is_empty() { return "" }
  "Resting: {plan.rests.map(id => meet.runners[id].name).join(", ")}\n"
}

pub fn compare(meet: Meet, seed: Int, races: Int) -> Text {
  tallies = comparison.run(meet, seed, races)
  var sections: List<Text> = [heading(meet, seed, races), fitness_table(meet)]
  sections.append(score_sections(meet, tallies, races))
  sections.push(splits.legend)
  for at, plan in tallies {
    sections.push(
      "Target splits: {meet.plans[at].name}\n"
        + splits.table_for(meet, plan, races)
        + resting_line(meet, meet.plans[at])
    )
  }

  sections.push(chart.draw(meet, tallies, races))
  sections.join("\n")
}
