// Good and bad days. Nothing here knows about plans, so every plan gets the same ones.

import random
import ./body { Fitness }

pub type Percent = Decimal(2)

// A day is at most three times this far from usual, so these leave every runner able to run.
pub type SpeedSpread = Percent where 0 <= it <= 10
pub type ReserveSpread = Percent where 0 <= it <= 30

// How much a runner changes from day to day, as standard deviations.
pub data Variation { speed_percent: SpeedSpread = 2, reserve_percent: ReserveSpread = 10 }

// `start_order` says who gets the better of it when runners are level.
pub data Day { fitness: List<Fitness>, start_order: List<Int> }

pub spec fn Day.has_everyone(self, runners: Int) -> Bool {
  @fitness.size == runners and is_permutation(@start_order, range_list(0, runners))
}

// Three even draws add up to a bell curve with no freak days, whose standard deviation is `spread`.
fn vary(usual: Int, spread: Percent, edit rng: random.Rng) -> Int {
  var basis_points = 10_000
  for _ in 0..3 { basis_points += rng.between(-spread.units, spread.units) }
  usual * basis_points / 10_000
}

// Each race has a stream of its own, so it comes out the same however many others are run.
pub fn draw(usual: [Fitness], variation: Variation, seed: Int, race_number: Int) -> Day {
  claim result.has_everyone(usual.size)

  var rng = random.stream(seed, race_number), fitness = List<Fitness>()
  for runner in usual {
    sustainable = vary(runner.sustainable, variation.speed_percent, edit rng)
    capacity = vary(runner.capacity, variation.reserve_percent, edit rng)
    fitness.push(Fitness { sustainable, capacity })
  }

  var start_order = List.filled_by(usual.size, runner => runner)
  rng.shuffle(edit start_order)
  Day { fitness, start_order }
}
