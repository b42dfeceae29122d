// The report that compares the plans.

import unicode
import ./chart
import ./comparison { PlanTally }
import ./figures { average, middle_range, percent }
import ./meet { Meet }
import ./packs { Plan }
import ./splits
import ./units { meter }

fn heading(meet: Meet, seed: Int, races: Int) -> Text {
  wind = if meet.wind is some(blowing) {
    "wind {blowing.speed} from the {blowing.from.name.upper_ascii()}"
  } else {
    "no wind"
  }

  """
    {meet.teams[meet.our_team]}: {meet.unit.distance(meet.setup.course.length)}, {wind}, {meet.runners.size.with_noun("runner", "runners")} in {meet.teams.size.with_noun("team", "teams")}
    Every plan runs the same {races.with_noun("race", "races")}, from seed {seed}.

    """
}

fn fitness_table(meet: Meet) -> Text {
  var rows: List<List<Text>> = [["Runner", "Sustainable pace", "Reserve"]]
  for id in meet.our_runners() {
    (runner, usual) = (meet.runners[id], meet.setup.usual[id])
    rows.push([
      runner.name,
      meet.unit.pace(usual.sustainable),
      "{(usual.capacity + meter / 2) / meter} m",
      if runner.is_reserve_measured { "" } else { "assumed: add a much shorter or longer trial" },
    ])
  }

  unicode.format_table(rows, [:left, :right, :right])
}

// The scores that the middle eight races in ten fall between.
fn usual_range(plan: PlanTally) -> Text {
  (lowest, highest) = middle_range(plan.standings.map(standing => standing.score))
  "{lowest}-{highest}"
}

// Each plan is set against the first that has a score.
fn score_table(meet: Meet, tallies: [PlanTally], races: Int) -> Text {
  first = tallies.find_where(plan => plan.has_score()) else panic("some plan has a score")
  var rows: List<List<Text>> = [
    ["Plan", "Score", "Usually", "Place", "Wins", "Against {meet.plans[first].name}"],
  ]
  for at, plan in tallies {
    if not plan.has_score() {
      rows.push([meet.plans[at].name, "-", "-", "-", "-", "incomplete"])
      continue
    }

    change = comparison.difference(plan.standings, tallies[first].standings)
    rows.push([
      meet.plans[at].name,
      average(plan.total_score(), races),
      usual_range(plan),
      average(plan.standings.sum(standing => standing.place), races),
      percent(plan.standings.count(standing => standing.place == 1), races),
      if at == first {
        ""
      } else {
        "better in {percent(change.better_days, races)}, worse in {percent(change.worse_days, races)}"
      },
    ])
  }

  unicode.format_table(rows, [:left, :right, :right, :right, :right])
}

// A handful of days can agree by chance, and then the margin for chance is itself too small.
const least_races = 30

// It has a score, and leads every other plan that has one by more than chance.
spec fn is_clear_winner(tallies: [PlanTally], best: Int) -> Bool {
  tallies.get(best) is some(winner) and winner.has_score() and every at, other in tallies {
    if at != best and other.has_score() {
      winner.standings.size == other.standings.size
        and winner.standings.sum(standing => standing.score)
          <= other.standings.sum(standing => standing.score)
        and if comparison.difference(winner.standings, other.standings) returns change {
          change.is_beyond_chance
        }
    }
  }
}

// Sets the plan with the lowest average score against each of the others, from the lowest up.
fn verdict(meet: Meet, tallies: [PlanTally], races: Int) -> Text {
  // Either it says that plans are too close to call, or it names one that leads every other.
  claim if races >= 30 and tallies.count(plan => plan.has_score()) > 1 {
    result.ends_with(" too close to call from these races.\n") or any best in 0..tallies.size {
      is_clear_winner(tallies, best)
        and meet.plans.get(best) is some(plan)
        and result.starts_with(plan.name)
    }
  }

  if tallies.size == 1 { return "Add a second plan to compare with this one.\n" }
  ranked = List
    .filled_by(tallies.size, at => at)
    .filter(at => tallies[at].has_score())
    .sorted_by(at => tallies[at].total_score())
  [best, next, ..] = ranked
    else return "Only {meet.plans[ranked[0]].name} has a team score, since every other plan rests too many.\n"
  if races < least_races {
    return "Too few races to name a best plan: run at least {least_races}.\n"
  }

  (best_name, next_name) = (meet.plans[best].name, meet.plans[next].name)
  close = ranked[1..].first_where(at => not tallies[best].leads(tallies[at]))

  if close == next {
    return "{best_name} and {next_name} score best, and are too close to call from these races.\n"
  }

  if close is some(later) {
    return "{best_name} scores lowest, but it and {meet.plans[later].name} are too close to call from these races.\n"
  }

  prove every at, plan in tallies {
    if at != best and plan.has_score() { ranked[1..].has(at) }
  }

  prove every at in ranked { tallies[best].total_score() <= tallies[at].total_score() }
  prove is_clear_winner(tallies, best)
  lead = comparison.difference(tallies[next].standings, tallies[best].standings).mean
  "{best_name} scores best, {lead.to_fixed(2)} points lower than {next_name} on average.\n"
}

fn why_no_scores(meet: Meet) -> Text {
  (team, entered, needed) = (meet.teams[meet.our_team], meet.our_runners().size, meet.rules.scorers)
  if entered < needed {
    return "{team} has {entered.with_noun("runner", "runners")} and needs {needed} to score, so no plan has a team score.\n"
  }

  "{team} needs {needed} to score, and every plan rests too many, so no plan has a team score.\n"
}

fn score_sections(meet: Meet, tallies: [PlanTally], races: Int) -> List<Text> {
  // Under 30 races, all that follows the table of two or more scores is that there are too few.
  claim if races < 30 and tallies.count(plan => not plan.standings.is_empty()) > 1 {
    result.size == 2 and result[1] == "Too few races to name a best plan: run at least 30.\n"
  }

  if not tallies.any(plan => plan.has_score()) { return [why_no_scores(meet)] }

  [
    "Team scores (averages, and lower is better)\n" + score_table(meet, tallies, races),
    verdict(meet, tallies, races),
  ]
}

fn resting_line(meet: Meet, plan: Plan) -> Text {
  if plan.rests.is_empty() { return "" }
  "Resting: {plan.rests.map(id => meet.runners[id].name).join(", ")}\n"
}

pub fn compare(meet: Meet, seed: Int, races: Int) -> Text {
  tallies = comparison.run(meet, seed, races)
  var sections: List<Text> = [heading(meet, seed, races), fitness_table(meet)]
  sections.append(score_sections(meet, tallies, races))
  sections.push(splits.legend)
  for at, plan in tallies {
    sections.push(
      "Target splits: {meet.plans[at].name}\n"
        + splits.table_for(meet, plan, races)
        + resting_line(meet, meet.plans[at])
    )
  }

  sections.push(chart.draw(meet, tallies, races))
  sections.join("\n")
}
