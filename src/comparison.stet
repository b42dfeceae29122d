// Runs many seeded races under each plan, and keeps what the coach's team made of them.

import parallel
import ./meet { Meet }
import ./race { Trace }
import ./results { Results }
import ./standings { Standing }

// How often something happened, and the sum of the positions where it did.
pub data Occurrences { count: Int = 0, positions: Int = 0 }

fn Occurrences.add(edit self, position: Int?) {
  @positions += position else return
  @count += 1
}

// Sums over all the races, for one runner. `times` and `reserves` have one for each mark.
pub data RunnerTotals {
  id: Int,
  times: List<Int>,
  reserves: List<Int>,
  finishes: Int = 0,
  low: Occurrences = Occurrences {},
  empty: Occurrences = Occurrences {},
}

fn RunnerTotals.add(edit self, trace: Trace, finish: Int) {
  for mark, reading in trace.readings {
    @times[mark] += reading.time
    @reserves[mark] += reading.reserve_per_mille
  }

  @finishes += finish
  @low.add(trace.low_at)
  @empty.add(trace.empty_at)
}

// `standings` has the team's standing in each race, in order. It's empty if the team is incomplete.
pub data PlanTotals { standings: List<Standing>, runners: List<RunnerTotals> }

fn PlanTotals.new(meet: Meet) -> PlanTotals {
  zeros = List.filled(meet.setup.marks.size, 0)
  PlanTotals {
    standings: [],
    runners: meet.our_runners().map(id => RunnerTotals { id, times: zeros, reserves: zeros }),
  }
}

fn PlanTotals.add(edit self, race: Results, our_team: Int) {
  if race.standings[our_team] is some(standing) { @standings.push(standing) }
  for edit runner in @runners {
    ahead = race.outcome.finish_order.find(runner.id) else panic("everyone finishes")
    runner.add(race.outcome.traces[runner.id], ahead + 1)
  }
}

// Enough to keep the cores busy, without holding every race's traces at once.
const batch_size = 64

// Returns each plan's totals over races 1 to `races`.
pub fn run(meet: Meet, seed: Int, races: Int) -> List<PlanTotals> {
  var totals = List.filled(meet.plans.size, PlanTotals(meet))
  for done in 0..races by batch_size {
    batch = parallel.filled_by(
      min(batch_size, races - done),
      at => results.run_plans(meet, seed, done + at + 1),
    )
    for day in batch {
      for plan, race in day { totals[plan].add(race, meet.our_team) }
    }
  }

  totals
}

pub fn PlanTotals.total_score(self) -> Int { @standings.sum(standing => standing.score) }

// How a plan's score differs from another's on the same days. Negative is better. `margin` is two
// standard errors of the mean, and is none after a single race.
pub data Difference { mean: F64, margin: F64?, better_days: Int, worse_days: Int }

pub fn difference(plan: [Standing], other: [Standing]) -> Difference {
  require plan.size == other.size and plan.size > 0

  changes = List.filled_by(plan.size, race => plan[race].score - other[race].score)
  count = F64(changes.size)
  mean = F64(changes.sum()) / count
  squares = changes.sum(change => (F64(change) - mean).powi(2))
  Difference {
    mean,
    margin: if changes.size > 1 { 2.0 * (squares / (count - 1.0) / count).sqrt() } else { none },
    better_days: changes.count(change => change < 0),
    worse_days: changes.count(change => change > 0),
  }
}

pub fn Difference.is_beyond_chance(self) -> Bool {
  @margin is some(margin) and @mean.abs() > margin
}
