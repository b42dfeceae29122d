// Runs many seeded races under each plan, and keeps what the coach's team made of them.

import parallel
import ./meet { Meet }
import ./packs { Plan }
import ./race { Trace }
import ./results { Results }
import ./standings { Standing }

// One runner's races under one plan.
pub data RunnerTally {
  id: Int,
  time_sums: List<Int>,     // one for each checkpoint
  reserve_sums: List<Int>,  // one for each checkpoint
  place_sum: Int = 0,       // of her places in the whole field
  low_positions: List<Int> = [],
  ran_out_positions: List<Int> = [],
}

fn RunnerTally.add(edit self, trace: Trace, place: Int) {
  for checkpoint, reading in trace.readings {
    @time_sums[checkpoint] += reading.time
    @reserve_sums[checkpoint] += reading.reserve_per_mille
  }

  @place_sum += place
  if trace.low_at is some(position) { @low_positions.push(position) }
  if trace.ran_out_at is some(position) { @ran_out_positions.push(position) }
}

pub fn RunnerTally.days_run_out(self) -> Int { @ran_out_positions.size }

// `standings` has the team's standing in each race, in order. It's empty if the team is incomplete.
// `runners` has those of ours who start.
pub data PlanTally { standings: List<Standing>, runners: List<RunnerTally> }

fn PlanTally.new(meet: Meet, plan: Plan) -> PlanTally {
  zeros = List.filled(meet.setup.checkpoints.size, 0)
  PlanTally {
    standings: [],
    runners: meet.our_starters(plan.rests)
      .map(id => RunnerTally { id, time_sums: zeros, reserve_sums: zeros }),
  }
}

fn PlanTally.add(edit self, race: Results, our_team: Int) {
  if race.standings[our_team] is some(standing) { @standings.push(standing) }
  for edit runner in @runners {
    ahead = race.outcome.finish_order.find(runner.id) else panic("every starter finishes")
    runner.add(race.outcome.traces[runner.id], ahead + 1)
  }
}

spec fn PlanTally.covers(self, meet: Meet, seed: Int, plan: Int, races: Int) -> Bool {
  0 <= plan < meet.plans.size
    and @standings.size
      == (if meet.has_enough(meet.our_team, meet.plans[plan]) { races } else { 0 })
    and every nth, standing in @standings {
      if results.run_plans(meet, seed, nth + 1) returns day {
        day.get(plan)?.standings.get(meet.our_team) == some(some(standing))
      }
    }
}

spec fn is_tallied(tallies: [PlanTally], meet: Meet, seed: Int, races: Int) -> Bool {
  tallies.size == meet.plans.size
    and every at, tally in tallies { tally.covers(meet, seed, at, races) }
}

// Enough to keep the cores busy, without holding every race's traces at once.
const batch_size = 64

// Returns each plan's tallies over races 1 to `races`.
pub fn run(meet: Meet, seed: Int, races: Int) -> List<PlanTally> {
  require races >= 0
  claim result.size == meet.plans.size
  claim every at, plan in result {
    plan.standings.size == if meet.has_enough(meet.our_team, meet.plans[at]) { races } else { 0 }
  }

  // Each plan's nth standing comes from race n, so plans are compared on the same days.
  claim every at, plan in result {
    every nth, standing in plan.standings {
      results.run_plans(meet, seed, nth + 1)[at].standings[meet.our_team] == standing
    }
  }

  var tallies = meet.plans.map(plan => PlanTally(meet, plan))
  for done in 0..races by batch_size {
    invariant is_tallied(tallies, meet, seed, done)

    batch = parallel.filled_by(
      min(batch_size, races - done),
      at => results.run_plans(meet, seed, done + at + 1),
    )
    for nth, day in batch {
      invariant is_tallied(tallies, meet, seed, done + nth)

      for plan, race in day {
        invariant tallies.size == meet.plans.size
        invariant every at, tally in tallies {
          tally.covers(meet, seed, at, done + nth + Int(at < plan))
        }

        tallies[plan].add(race, meet.our_team)
      }
    }
  }

  tallies
}

pub fn PlanTally.has_score(self) -> Bool { not @standings.is_empty() }

pub fn PlanTally.total_score(self) -> Int { @standings.sum(standing => standing.score) }

// How a plan's score differs from another's on the same days. Negative is better. It's beyond
// chance if the mean is more than two standard errors from zero, which it never is after a single
// race.
pub data Difference { mean: F64, is_beyond_chance: Bool, better_days: Int, worse_days: Int }

pub fn difference(plan: [Standing], other: [Standing]) -> Difference {
  require plan.size == other.size and plan.size > 0

  changes = List.filled_by(plan.size, race => plan[race].score - other[race].score)
  (count, total) = (i128(changes.size), i128(changes.sum()))
  squares = i128(changes.sum(change => change * change))
  Difference {
    mean: F64(changes.sum()) / F64(changes.size),

    // That's `mean² > 4 * variance / count` in whole numbers, so that rounding can't decide it.
    is_beyond_chance: total * total * (count - 1) > 4 * (count * squares - total * total),
    better_days: changes.count(change => change < 0),
    worse_days: changes.count(change => change > 0),
  }
}

// Whether it scores lower than another plan on the same days, by more than chance.
pub fn PlanTally.leads(self, other: PlanTally) -> Bool {
  @total_score() < other.total_score() and difference(@standings, other.standings).is_beyond_chance
}
