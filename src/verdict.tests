import ./drafts { plan, small_meet }
import ./helpers { no_score, tally_of, thirty }

// The verdict takes only the plans' names from the meet.
fn four_plans() -> Meet {
  small_meet.with_plans(["A", "B", "C", "D"].map(name => plan(name))).read()
}

test "the verdict names the lower score, unless chance could explain it" {
  entered = small_meet.read()
  expect line(entered, [thirty(30, 60), thirty(28, 58)], 30)
    == "Pack scores best, 2.00 points lower than Own pace on average.\n"
  expect line(entered, [thirty(30, 60), thirty(25, 64)], 30).contains("too close to call")
  expect line(entered, [tally_of([30, 60])], 2).starts_with("Add a second plan")
  expect line(entered, [thirty(30, 60)], 30).starts_with("Add a second plan")
}

test "a third plan that's steadily worse doesn't make a winner of two that are too close to call" {
  tallies = [thirty(30, 60), thirty(27, 66), thirty(31, 61)]
  expect line(four_plans(), tallies[..2], 30)
    == "A and B score best, and are too close to call from these races.\n"
  expect line(four_plans(), tallies, 30)
    == "A scores lowest, but it and B are too close to call from these races.\n"
}

// A plan's scores over thirty races, as its three scores that take turns. None has no score.
type Points = Int where 20 <= it <= 26
type ScoredPlans = List<(Points, Points, Points)?> where 2 <= it.size <= 4

// Whether the mean lead is over two standard errors. Both are squared, and scaled to whole numbers.
fn leads_by_hand(plan: PlanTally, other: PlanTally) -> Bool {
  leads = List.filled_by(30, race => other.standings[race].score - plan.standings[race].score)
  total = leads.sum()
  total > 0 and total * total * 30 * 29 > 4 * leads.sum(lead => (30 * lead - total).pow(2))
}

test "a plan is called best just when it leads every other, or else the first that's close is named" (
  plans: ScoredPlans,
) {
  tallies = plans.map(plan => {
    (first, second, third) = plan else return no_score
    tally_of(List.filled_by(30, race => [first, second, third][race % 3]))
  })

  entered = four_plans()
  ranked = List
    .filled_by(plans.size, at => at)
    .filter(at => plans[at] is not none)
    .sorted_by(at => (tallies[at].total_score(), at))
  [lowest, runner_up, ..] = ranked else return
  (name, said) = (entered.plans[lowest].name, line(entered, tallies, 30))
  close = ranked[1..].first_where(at => not leads_by_hand(tallies[lowest], tallies[at]))
  expect said.starts_with(match close {
    none => "{name} scores best, "
    some(at) if at == runner_up =>
      "{name} and {entered.plans[at].name} score best, and are too close"
    some(at) => "{name} scores lowest, but it and {entered.plans[at].name} are too close"
  })
}
