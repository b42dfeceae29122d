// The line under the table of scores, which says whether any plan is best.

import ./comparison { PlanTally }
import ./meet { Meet }

// A handful of days can agree by chance, and then the margin for chance is itself too small.
const least_races = 30

// Each Int is a plan's position in the meet.
type Verdict =
  | one_plan
  | one_score(only: Int)
  | too_few_races
  | runner_up_is_close(lowest: Int, runner_up: Int)
  | later_is_close(lowest: Int, later: Int)
  | clear_winner(best: Int, runner_up: Int)

// It has a score, and leads every other plan that has one by more than chance.
spec fn is_clear_winner(tallies: [PlanTally], best: Int) -> Bool {
  tallies.get(best) is some(winner) and winner.has_score() and every at, other in tallies {
    if at != best and other.has_score() {
      winner.standings.size == other.standings.size
        and winner.standings.sum(standing => standing.score)
          <= other.standings.sum(standing => standing.score)
        and if comparison.difference(winner.standings, other.standings) returns change {
          change.is_beyond_chance
        }
    }
  }
}

// The plans that have a score, from the lowest up, with equals in the meet's order.
fn ranking(tallies: [PlanTally]) -> List<Int> {
  List
    .filled_by(tallies.size, at => at)
    .filter(at => tallies[at].has_score())
    .sorted_by(at => tallies[at].total_score())
}

// Sets the plan with the lowest score against each of the others. Some plan has to have a score.
fn decide(tallies: [PlanTally], races: Int) -> Verdict {
  claim if result is :clear_winner(best, _) { is_clear_winner(tallies, best) }

  if tallies.size == 1 { return :one_plan }
  ranked = ranking(tallies)
  [lowest, runner_up, ..] = ranked else return :one_score(ranked[0])
  if races < least_races { return :too_few_races }

  match ranked[1..].first_where(at => not tallies[lowest].leads(tallies[at])) {
    some(close) if close == runner_up => :runner_up_is_close(lowest, close)
    some(close) => :later_is_close(lowest, close)
    none => :clear_winner(lowest, runner_up)
  }
}

pub fn line(meet: Meet, tallies: [PlanTally], races: Int) -> Text {
  // Either it says that plans are too close to call, or it names one that leads every other.
  claim if races >= 30 and tallies.count(plan => plan.has_score()) > 1 {
    result.ends_with(" too close to call from these races.\n") or any best in 0..tallies.size {
      is_clear_winner(tallies, best)
        and meet.plans.get(best) is some(plan)
        and result.starts_with(plan.name)
    }
  }

  plans = meet.plans
  match decide(tallies, races) {
    :one_plan => "Add a second plan to compare with this one.\n"
    :one_score(only) =>
      "Only {plans[only].name} has a team score, since every other plan rests too many.\n"
    :too_few_races => "Too few races to name a best plan: run at least {least_races}.\n"
    :runner_up_is_close(lowest, close) => "{plans[lowest].name} and {plans[close].name} score best, and are too close to call from these races.\n"
    :later_is_close(lowest, close) => "{plans[lowest].name} scores lowest, but it and {plans[close].name} are too close to call from these races.\n"
    :clear_winner(best, next) => {
      lead = comparison.difference(tallies[next].standings, tallies[best].standings).mean
      "{plans[best].name} scores best, {lead.to_fixed(2)} points lower than {plans[next].name} on average.\n"
    }
  }
}
