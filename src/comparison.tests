import random
import ./drafts { pack, small_meet, small_meet_packing }
import ./helpers { invitational, tally_of }
import ./meet_file

test "the tallies are those of the races that the race command shows, across batches" {
  entered = small_meet.read()
  races = batch_size + 2
  singly = List.filled_by(races, at => results.run_plans(entered, 7, at + 1)[1])
  tally = run(entered, 7, races)[1]
  expect tally.standings == singly.filter_map(race => race.standings[1])

  cleo = tally.runners[2]
  traces = singly.map(race => race.outcome.traces[5])
  expect cleo.time_sums.last() == traces.sum(trace => trace.finish_time())
  expect cleo.low_positions == traces.filter_map(trace => trace.low_at)
}

test "the tallies say how often a runner ran out, and where" {
  entered = small_meet_packing([pack("2 km", pacer: "Ada")]).read()
  run_outs = List
    .filled_by(5, at => results.run_plans(entered, 7, at + 1)[1])
    .filter_map(race => race.outcome.traces[5].ran_out_at)
  expect not run_outs.is_empty()
  expect run(entered, 7, 5)[1].runners[2].ran_out_positions == run_outs
}

test "a plan's tallies in the example don't depend on which plans come before it" {
  entered = meet_file.read(invitational)
  alone = entered.plans.map(plan => run(Meet { ..entered, plans: [plan] }, 5, 2)[0])
  expect run(entered, 5, 2) == alone
  expect run(Meet { ..entered, plans: entered.plans.reversed() }, 5, 2) == alone.reversed()
}

test "an incomplete team has no standings, but its runners have times" {
  tally = run(small_meet.with_scorers(4).read(), 1, 3)[0]
  expect tally.standings.is_empty() and tally.runners.all(runner => runner.time_sums[0] > 0)
}

fn difference_of(scores: [Int], others: [Int]) -> Difference {
  difference(tally_of(scores).standings, tally_of(others).standings)
}

test "plans are compared day by day, so a steady gain shows through days that vary widely" {
  steady = difference_of([29, 58, 89], [30, 60, 90])
  expect (steady.better_days, steady.worse_days) == (3, 0) and steady.is_beyond_chance
  mixed = difference_of([27, 61], [30, 60])
  expect mixed == Difference { mean: -1.0, is_beyond_chance: false, better_days: 1, worse_days: 1 }
}

test "leads of 2 and 6 are right on the margin for chance, and 3 and 7 are beyond it" {
  expect not difference_of([20, 30], [22, 36]).is_beyond_chance
  expect difference_of([20, 30], [23, 37]).is_beyond_chance
}

test "one race, or no difference at all, settles nothing" {
  expect not difference_of([15], [50]).is_beyond_chance
  expect not difference_of([30, 40], [30, 40]).is_beyond_chance
}

// These add up to 20 and their squares to 110, so the mean is 2/3 and its standard error is 1/3.
test "a lead of exactly two standard errors isn't beyond chance, in any order of the days" (
  seed: Int,
) {
  var leads: List<Int> = [5, 5, 5, 2, 2, 2, 2, 2, 1, 1, 1, -1, -1, -1, -1, -2, -2]
  leads.grow_to(30, 0)
  var rng = random.new(seed)
  rng.shuffle(edit leads)
  expect not difference_of(leads.map(lead => 50 - lead), List.filled(30, 50)).is_beyond_chance
}

test "to lead another, a plan has to be better, and by more than chance" {
  other = tally_of([30, 60, 90])
  expect tally_of([29, 58, 89]).leads(other)
  expect not tally_of([31, 62, 91]).leads(other)
  expect not tally_of([25, 62, 90]).leads(other)
  expect not other.leads(other)
}
