import random
import ./comparison { RunnerTally }
import ./days
import ./drafts { MeetDraft, PackDraft, plan, short_meet, small_meet }
import ./results
import ./standings { Standing }

expect next_seed(1) == 2 and next_seed(-1) == 0 and next_seed(Int.max_value()) == 0

test "no day of the search is among the first 2,000 of the report" {
  seed = each(Int.min_value(), -1, 0, 1, Int.max_value())
  entered = small_meet.read()
  searched = List.filled_by(final_races, at => {
    days.draw(entered.setup.usual, entered.variation, next_seed(seed), at + 1)
  })

  for number in 1..=2000 {
    expect not searched.has(days.draw(entered.setup.usual, entered.variation, seed, number))
  }
}

// Each runner ran out on this many days.
fn running_out(days: [Size]) -> PlanTally {
  PlanTally {
    standings: [],
    runners: List.filled_by(days.size, id => {
      RunnerTally {
        id,
        time_sums: [],
        reserve_sums: [],
        ran_out_positions: List.filled(days[id], 0),
      }
    }),
  }
}

test "a runner may run out on as many more days as the risk allows, and no more" {
  (risk, races, allowed) = each((10, 20, 2), (10, 100, 10), (14, 20, 2), (15, 20, 3), (0, 100, 0))
  unpacked = running_out([9, 5])
  expect is_safe(running_out([9 + allowed, 5 + allowed]), unpacked, risk, races)
  expect not is_safe(running_out([9 + allowed + 1, 0]), unpacked, risk, races)
  expect not is_safe(running_out([0, 5 + allowed + 1]), unpacked, risk, races)
}

expect is_safe(running_out([20]), running_out([0]), 100, 20)

test "a team with one counting runner gets no packs" {
  expect choose_packs(short_meet([228, 232], scorers: 1).read(), 1, 100).is_empty()
}

test "a team that always wins gets no packs" {
  expect choose_packs(short_meet([180, 182, 184], scorers: 3).read(), 1, 100).is_empty()
}

test "the slowest runner only chases the fastest if the coach accepts the risk" {
  (risk, runners) = each((10, [4, 5, 6][..]), (100, [4, 5, 6, 7][..]))
  entered = short_meet([228, 238, 246, 276], scorers: 4).read()
  expect choose_packs(entered, 2, risk)
    == [Candidate { runners, pacer: 4, until: entered.splits[0] }]
}

// A slow search, written from the rules in README.md and NOTES.md. It reads each plan from a meet
// file, and runs one race at a time. `first` and `pacer` are positions in the ranking.
data ModelPack { until: Int, size: Int, first: Int, pacer: Int }
data ModelSearch { draft: MeetDraft, ranked: List<Int>, seed: Int, risk: Int }
data ModelRaces { standings: List<Standing>, days_run_out: Map<Int, Int> }

fn ModelSearch.runners(self, pack: ModelPack) -> [Int] {
  @ranked[pack.first..pack.first + pack.size]
}

fn ModelSearch.race(self, packs: [ModelPack], races: Int) -> ModelRaces {
  names = @draft.read().runners.map(runner => runner.name)
  written = packs.map(pack => PackDraft {
    runners: @runners(pack).map(id => names[id]),
    pacer: names[@ranked[pack.pacer]],
    until: "{pack.until} m",
  })

  entered = @draft.with_plans([plan("Model", written)]).read()
  var tally = ModelRaces { standings: [], days_run_out: Map() }
  for number in 1..=races {
    race = results.run_plans(entered, @seed, number)[0]
    tally.standings.push(race.standings[entered.our_team] else panic("the team is complete"))
    for id in entered.our_runners() {
      tally.days_run_out.get_or_insert(id, 0) += Int(race.outcome.traces[id].ran_out_at is not none)
    }
  }

  tally
}

fn ModelSearch.best(
  self,
  chosen: [ModelPack],
  packs: [ModelPack],
  races: Int,
  count: Int,
) -> List<ModelPack> {
  alone = @race([], races)
  var safe = List<(Int, ModelPack)>()
  for pack in packs {
    tally = @race(chosen + [pack], races)
    if tally.days_run_out.all((id, days) => days <= alone.days_run_out[id] + races * @risk / 100) {
      safe.push((tally.standings.sum(standing => standing.score), pack))
    }
  }

  safe.sort_by(((total, pack)) => (total, (pack.until, pack.size, pack.first, pack.pacer)))
  safe.first_items(count).map(((_, pack)) => pack)
}

fn ModelSearch.choose(self) -> List<ModelPack> {
  var open = List<ModelPack>(), chosen = List<ModelPack>()
  for first in 0..@ranked.size {
    for last in first + 1..@ranked.size {
      for pacer in first..=last {
        for until in [600, 300] {
          open.push(ModelPack { until, size: last - first + 1, first, pacer })
        }
      }
    }
  }

  while @best(chosen, @best(chosen, open, 20, 10), 100, 1) is [winner] {
    change =
      comparison.difference(@race(chosen + [winner], 100).standings, @race(chosen, 100).standings)
    if change.mean > 0.0 or not change.is_beyond_chance { break }
    chosen.push(winner)
    open.retain(pack => @runners(pack).all(id => not @runners(winner).has(id)))
  }

  chosen
}

// Our runners have the same reserve, so pace ranks them.
fn expect_model_agrees(paces: [Int], scorers: Int, displacers: Int, seed: Int, risk: Risk) {
  draft = short_meet(paces, scorers, displacers)
  entered = draft.read()
  ours = entered.our_runners()
  ranked = ours.sorted_by(id => (paces[id - ours[0]], id)).first_items(scorers + displacers)
  model = ModelSearch { draft, ranked, seed: seed + 1, risk }
  expected = model.choose()
  expect choose_packs(entered, seed, risk)
      .map(pack => (pack.runners, pack.pacer, Int(pack.until.millimeters)))
    == expected.map(pack => (copy model.runners(pack), ranked[pack.pacer], pack.until * 1000))
}

test "the search agrees with the slow one, on teams with twins, gaps and spare runners" {
  set_time_limit(120s)
  var rng = random.new(each(0..20))
  paces = List.filled_by(rng.between(2, 6), _ => [200, 228, 232, 240, 264, 268, 320][rng.below(7)])
  scorers = rng.between(2, paces.size)
  expect_model_agrees(
    paces,
    scorers,
    rng.below(3),
    rng.between(-2, 9),
    [0, 5, 10, 100][rng.below(4)],
  )
}

test "the search agrees with the slow one, where a fine point of the rules decides the plan" {
  set_time_limit(120s)
  (paces, scorers, displacers, seed, risk) = each(
    ([216, 232, 258, 268][..], 4, 2, 31, 100),            // finalists tie, after unequal heats
    ([242, 264, 268, 276, 278, 280][..], 2, 2, 11, 100),  // an eleventh finalist would have won
    // a race more or less in the heat would change it
    ([232, 264, 264, 278, 288][..], 4, 2, 18, 5),
    ([222, 222, 264, 264, 276][..], 3, 1, 2, 100),  // and so would one in the final
    ([218, 232, 264, 272, 284][..], 4, 2, 12, 10),  // safety is judged against no packs at all
  )

  expect_model_agrees(paces, scorers, displacers, seed, risk)
}
