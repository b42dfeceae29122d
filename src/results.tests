import ./drafts { small_meet }

// All of a race's results that the program works out, which leaves out only the history.
fn Results.seen(self) -> (List<Int>, List<race.Trace>, List<Standing?>) {
  (@outcome.finish_order, @outcome.traces, @standings)
}

test "a plan's results don't depend on the other plans, or on its name" (
  seed: Int,
  race_number: u8,
) {
  entered = small_meet.read()
  [own_pace, pack] = entered.plans else panic("there are two plans")
  usual = run_plans(entered, seed, race_number).map(plan => plan.seen())
  shuffled = Meet { ..entered, plans: [pack, Plan { ..pack, name: "again" }, own_pace] }
  expect run_plans(shuffled, seed, race_number).map(plan => plan.seen())
    == [usual[1], usual[1], usual[0]]
}

test "the sheet shows the race and the seed that were asked for" {
  entered = small_meet.read()
  (seed, race_number) = (each(1, 9), each(1, 2, 70))
  times = run_plans(entered, seed, race_number).flat_map(plan => {
    plan.outcome.finish_order.map(id => units.clock_tenths(plan.outcome.traces[id].finish_time()))
  })

  last_columns = sheet(entered, seed, race_number).lines().filter_map(line => line.cut_last(' ').1)
  expect last_columns.filter(word => word.has(':')).join(" ") == times.join(" ")
}

test "a runner whom no plan touches has the same day under each" (seed: Int, race_number: u8) {
  // The lone runner is made so fast that she's clear of the field from the first second.
  entered = small_meet.with_trials("#1 of Greens", ["5 km in 12:20"]).read()
  [apart, packed] = run_plans(entered, seed, race_number) else panic("there are two plans")
  expect apart.outcome.traces[6] == packed.outcome.traces[6]
  expect apart.outcome.traces[3] != packed.outcome.traces[3]
}

test "a rested runner is off the sheet, and a team that rests too many has no score" {
  entered = small_meet.read()
  rests: List<Int> = each([3], [3, 5], [3, 4, 5])
  resting = Meet { ..entered, plans: [Plan { name: "Rest", rests }] }
  text = sheet(resting, 1, 1)
  for id in entered.our_runners() {
    expect text.count(entered.runners[id].name) == Int(not rests.has(id))
  }

  expect (run_plans(resting, 1, 1)[0].standings[entered.our_team] is none) == (rests.size > 1)
}
