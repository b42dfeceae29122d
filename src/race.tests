import ./course { Compass }
import ./days { Variation }
import ./ground { flat_cost }
import ./helpers { narrow, point, wind_from }
import ./setups { Grade, Gust, flat, no_packs, profile_of, setup_for, usual_day, usual_race }
import ./trials { Trial }

// Everyone in the race runs as one pack.
fn together(setup: Setup, until: Int, pacer: Int? = none) -> Plan {
  everyone = usual_day(setup).start_order
  Plan {
    name: "pack",
    packs: [Pack(everyone, pacer, until * meter, setup.usual, setup.course.length)],
  }
}

fn holding(sustainable: Int) -> Fitness { Fitness { sustainable, capacity: 200 * meter } }

test "alone on the flat, a runner repeats her time trials at an even pace" {
  both = ["1600 m in 5:45", "5 km in 19:40"].filter_map(text => Trial.read(text))
  trial = both[each(0, 1)]
  trace =
    usual_race(setup_for(flat(trial.distance.millimeters / meter), [trials.fit(both)])).traces[0]
  expect (trace.finish_time() - trial.time).abs() <= 200
  expect (trace.readings[0].time - trial.time / 2).abs() <= 200
  expect (trace.readings[0].reserve_per_mille - 500).abs() <= 5
  expect trace.ran_out_at is none
}

test "on an even course her reserve gets low four fifths of the way round" {
  low_at = usual_race(setup_for(flat(5000), [holding(4000)])).traces[0].low_at else panic("it does")
  expect 3990 * meter <= low_at <= 4020 * meter
}

test "a hill and a wind each cost time, even there and back" {
  hill = [point(0, 0), point(2500, 100), point(5000, 0)]
  there_and_back = [point(0, 0, :n), point(2500, 0, :s), point(5000, 0)]
  setup = each(
    setup_for(hill, [holding(4000)]),
    setup_for(there_and_back, [holding(4000)], wind: wind_from(:n, 5)),
  )

  trace = usual_race(setup).traces[0]
  expect 1230 * second < trace.finish_time() < 1260 * second  // It's 1200 on the flat.
  expect trace.readings[0].reserve_per_mille < 400
}

// Each bank is 2 m at 50%, which costs 7.15 times the flat, and then 100 m down at 1%. That's 5092
// m of work in all. She has 200 m in reserve, so at 4 m/s the rest takes her 1223 s at the least.
test "a bank that's shorter than her step still has to be climbed, wherever her feet land" {
  shift = each(0..4)
  banks = List
    .filled_by(10, nth => 400 * (nth + 1) + shift)
    .flat_map(foot => [point(foot, 0), point(foot + 2, 1), point(foot + 102, 0)])
  setup = setup_for([point(0, 0)] + banks + [point(5000, 0)], [holding(4000)])
  expect 1222 * second < usual_race(setup).traces[0].finish_time() < 1225 * second
}

test "on a bad day she starts too fast, and on a good day too slowly" {
  setup = setup_for(flat(5000), [holding(4000)])
  bad = run(setup, no_packs, Day { fitness: [holding(3880)], start_order: [0] }).traces[0]
  good = run(setup, no_packs, Day { fitness: [holding(4120)], start_order: [0] }).traces[0]
  expect 2 * bad.readings[0].time < bad.finish_time() and bad.readings[0].reserve_per_mille < 450
  expect 2 * good.readings[0].time > good.finish_time() and good.readings[0].reserve_per_mille > 550
}

test "in a headwind, shelter lets a slower runner keep up" {
  wind = wind_from(:n, 5)
  alone = usual_race(setup_for(flat(5000), [holding(3900)], wind: wind)).traces[0]
  towed = usual_race(setup_for(flat(5000), [holding(3900), holding(4000)], wind: wind)).traces[0]
  expect towed.finish_time() < alone.finish_time() - 20 * second
}

test "a runner who was towed loses touch in the home straight" {
  setup = setup_for(flat(5000), [holding(3900), holding(4000)], wind: wind_from(:n, 5))
  expect second < spread(usual_race(setup), 1) < 3 * second
}

test "a faster runner is stuck in single file, but gets by where there's room for two" {
  runners = [holding(3500), holding(4500)]
  expect usual_race(setup_for(flat(1000), runners, [narrow(0, 1000, 1)])).finish_order == [0, 1]
  expect usual_race(setup_for(flat(1000), runners, [narrow(0, 1000, 2)])).finish_order == [1, 0]
  expect usual_race(setup_for(flat(1000), runners, [narrow(0, 500, 1)])).finish_order == [1, 0]
}

fn spread(outcome: Outcome, checkpoint: Int) -> Int {
  times = outcome.traces.map(trace => trace.readings[checkpoint].time).sorted()
  times[times.size - 1] - times[0]
}

const trio = [holding(4000), holding(4400), holding(3700)]

test "a pack stays together at its slowest runner's pace, and then breaks up" {
  setup = setup_for(flat(5000), trio)
  packed = usual_race(setup, together(setup, 2500))
  expect spread(packed, 0) < second and spread(packed, 1) > 90 * second
  expect packed.finish_order == [1, 0, 2]
  expect packed.traces.all(trace => trace.ran_out_at is none)

  // The fastest runner pays for waiting, and the slowest gains by the shelter.
  apart = usual_race(setup)
  expect packed.traces[1].finish_time() > apart.traces[1].finish_time() + 30 * second
  expect packed.traces[2].finish_time() < apart.traces[2].finish_time() - 3 * second
}

test "a pack can run all the way to the line" {
  setup = setup_for(flat(5000), trio)
  expect spread(usual_race(setup, together(setup, 5000)), 1) < 2 * second
}

test "too fast a pacer empties a slower runner, who drops off and finishes worse for it" {
  setup = setup_for(flat(5000), trio)
  dragged = usual_race(setup, together(setup, 2500, pacer: 1)).traces[2]
  expect dragged.ran_out_at is some(position) and 1000 * meter < position < 1200 * meter
  expect dragged.low_at is some(low) and low < 1000 * meter
  expect dragged.finish_time() > usual_race(setup).traces[2].finish_time() + 20 * second
}

test "a runner who's dragged up a long hill is seen to run out, whatever the rounding" {
  setup = setup_for([point(0, 0), point(2000, 100)], [holding(each(3700..3740)), holding(4600)])
  dragged = usual_race(setup, together(setup, 2000, pacer: 1)).traces[0]
  expect dragged.ran_out_at is some(position) and position < 700 * meter
}

test "each of a plan's packs stays together" {
  setup = setup_for(flat(5000), [holding(4400), holding(4200), holding(3800), holding(3600)])
  pairs =
    [[0, 1], [2, 3]].map(pair => Pack(pair, none, 2500 * meter, setup.usual, setup.course.length))
  halfway = usual_race(setup, Plan { name: "pairs", packs: pairs }).traces
    .map(trace => trace.readings[0].time)
  expect (halfway[0] - halfway[1]).abs() < second and (halfway[2] - halfway[3]).abs() < second
  expect halfway[2] > halfway[1] + 60 * second
}

test "a member stops following once she has run out, or her pacer has reached the end" {
  setup = setup_for(flat(5000), [holding(4000), holding(3900)])
  pack = together(setup, 100, pacer: 0).packs[0]
  var race = Race(usual_day(setup))
  reason = each("none", "ran out", "pacer is through")
  if reason == "ran out" { race.traces[1].ran_out_at = 0 }
  while reason == "pacer is through" and race.bodies[0].position < pack.until {
    race.bodies[0].run(4000, setup.course.ground)
  }

  alone = race.choose_intents(setup)
  var intents = copy alone
  race.follow_pacer(pack, setup, edit intents)
  expect (intents == alone) == (reason != "none")
}

test "of two who finish in the same millisecond, the one who was ahead wins" {
  setup = setup_for(flat(1000), [holding(4000), holding(4000)])
  start_order: List<Int> = each([0, 1], [1, 0])
  outcome = run(setup, no_packs, Day { fitness: setup.usual, start_order })
  expect outcome.traces[0] == outcome.traces[1] and outcome.finish_order == start_order
}

// She spends her whole reserve in her first step, which is of 5 m.
fn emptied_with(meters_to_go: Int) -> Trace {
  fitness = Fitness { sustainable: 4000, capacity: meter }
  var runner = Body(fitness), trace = Trace {}
  setup = setup_for(flat(5 + meters_to_go), [fitness])
  runner.run(5000, setup.course.ground)
  trace.record(runner, 0, setup)
  trace
}

test "running out isn't reported in the last 50 m, nor getting low on the line" {
  expect (emptied_with(51).low_at, emptied_with(51).ran_out_at) == (5000, 5000)
  expect (emptied_with(50).low_at, emptied_with(50).ran_out_at) == (5000, none)
  expect (emptied_with(0).low_at, emptied_with(0).ran_out_at) == (none, none)
}

test "a pack doesn't jam itself in a narrow stretch" {
  seven = List.filled_by(7, id => holding(4300 - 50 * id))
  setup = setup_for(flat(5000), seven, [narrow(0, 2500, each(1, 2, 3))])
  packed = usual_race(setup, together(setup, 2500))
  expect packed.traces[6].readings[0].time <= 600 * second  // That's her split when she's alone.
}

type Pace = Int where 500 <= it <= 12_000
type Spot = Int where 0 <= it < 200
type Lanes = Int where 1 <= it <= 3

data Entry { sustainable: Pace, reserve_meters: u8 }
type Entries = List<Entry> where 1 <= it.size <= 12
data Conditions { grade: Grade, narrows: List<(Spot, Spot, Lanes)>, wind: (Compass, Gust)? }

fn Entry.fitness(self) -> Fitness {
  Fitness { sustainable: @sustainable, capacity: 100 + Int(@reserve_meters) * meter }
}

fn Conditions.setup(self, entries: Entries) -> Setup {
  setup_for(
    [point(0, 0, :n), point(100, @grade, :se), point(200, 0)],
    entries.map(entry => entry.fitness()),
    @narrows.map(((a, b, lanes)) => narrow(min(a, b), max(a, b) + 1, lanes)),
    @wind.map(((from, speed)) => wind_from(from, speed)),
  )
}

fn check_step(before: Race, after: Race, setup: Setup) {
  for rank, id in before.running {
    (was, now) = (before.bodies[id], after.bodies[id])
    if was.is_empty { expect now.speed < was.speed }

    // Even with shelter, the ground that she has covered takes this much effort.
    work = setup.course.ground.sections.sum(section => {
      end = if section.to == setup.course.length {
        now.position
      } else {
        min(section.to, now.position)
      }

      max(end - max(section.from, was.position), 0) * section.sheltered_cost
    })

    effort = work / flat_cost
    if was.is_spent { expect effort < was.fitness.sustainable }
    expect effort <= was.fitness.sustainable + max(was.reserve - now.reserve, 0)

    is_in_single_file = setup.narrows.any(stretch => {
      stretch.abreast == 1
        and was.position < stretch.to.millimeters
        and now.position > stretch.from.millimeters
    })

    if is_in_single_file {
      order = after.finished + after.running
      still_ahead = order[..order.find(id) else panic("nobody is lost")]
      expect before.running[..rank].all(other => still_ahead.has(other))
    }
  }
}

// Where N fit abreast, no more than N runners are within 1.5 m of each other.
fn check_room(race: Race, setup: Setup) {
  for stretch in setup.narrows {
    inside = race.running
      .map(id => race.bodies[id].position)
      .filter(position => stretch.from.millimeters < position < stretch.to.millimeters)
    for at in stretch.abreast..inside.size {
      expect inside[at - stretch.abreast] - inside[at] >= 1500
    }
  }
}

fn check_race(setup: Setup, plan: Plan, day: Day) {
  var race = Race(day)
  while not race.running.is_empty() {
    before = copy race
    race.step(setup, plan)
    check_step(before, race, setup)
    check_room(race, setup)
  }

  expect race.finished.sorted() == usual_day(setup).start_order
  expect race.finished.map(id => race.traces[id].finish_time()).is_sorted()
}

test "in any race everyone finishes in order of time, the empty slow down, and single file holds" (
  conditions: Conditions,
  entries: Entries,
  pack_until: Spot,
  first_sets_pace: Bool,
) {
  setup = conditions.setup(entries)
  plan = together(setup, pack_until + 1, if first_sets_pace { 0 } else { none })
  check_race(setup, plan, usual_day(setup))
}

// Deals the runners out to the packs in turn, and leaves a share of them to run alone.
fn dealt(setup: Setup, packs: [(Spot, u8?)]) -> Plan {
  var plan = Plan { name: "packs" }
  for at, (until, pacer) in packs {
    members = usual_day(setup).start_order.filter(id => id % (packs.size + 1) == at)
    if members.size < 2 { continue }
    chosen = pacer.map(nth => members[nth % members.size])
    plan.packs.push(Pack(members, chosen, (until + 1) * meter, setup.usual, setup.course.length))
  }

  plan
}

type Packs = List<(Spot, u8?)> where it.size <= 3

const wild_days = Variation { speed_percent: 10, reserve_percent: 30 }

test "the same goes for good and bad days, and for several packs" (
  conditions: Conditions,
  entries: Entries,
  packs: Packs,
  seed: Int,
) {
  setup = conditions.setup(entries)
  check_race(setup, dealt(setup, packs), days.draw(setup.usual, wild_days, seed, 1))
}

test "a course that's all single file finishes in the order that it started" (
  grade: Grade,
  entries: Entries,
  packs: Packs,
  seed: Int,
) {
  setup = Conditions { grade, narrows: [(0, 199, 1)], wind: none }.setup(entries)
  day = days.draw(setup.usual, wild_days, seed, 1)
  expect run(setup, dealt(setup, packs), day).finish_order == day.start_order
}

// In millimeters. That's about as long as a step, or much shorter.
type ShortLeg = Int where 1 <= it <= 12_000

test "the same rules hold on rough ground" (
  first: (ShortLeg, Grade),
  rest: List<(ShortLeg, Grade)>,
  entries: Entries,
  first_sets_pace: Bool,
) {
  legs = [first] + rest + [(12_000, 0)]
  profile = profile_of(legs.map(((length, grade)) => (length, grade, none)))
  setup = setup_for(profile, entries.map(entry => entry.fitness()))
  check_race(setup, together(setup, 12, if first_sets_pace { 0 } else { none }), usual_day(setup))
}

test "a rested runner neither blocks a faster one in single file, nor shelters a slower one" {
  (rested, other, narrows) = each(
    (holding(3500), holding(4500), [narrow(0, 1000, 1)][..]),
    (holding(4000), holding(3900), [narrow(0, 1, 2)][..]),
  )

  wind = wind_from(:n, 5)
  alone = usual_race(setup_for(flat(1000), [other], narrows, wind)).traces[0]
  both = setup_for(flat(1000), [rested, other], narrows, wind)
  expect usual_race(both).traces[1] != alone
  outcome = usual_race(both, Plan { name: "rest", rests: [0] })
  expect outcome.finish_order == [1] and outcome.traces == [Trace {}, alone]
}

// Numbers a pack's runners as `ids` does.
fn renumbered(pack: Pack, ids: [Int]) -> Pack {
  Pack {
    members: pack.members.map(at => ids[at]),
    pacer: ids[pack.pacer],
    strongest: ids[pack.strongest],
    until: pack.until,
  }
}

test "a race with rests is the race that the others would have that day in a field of their own" (
  conditions: Conditions,
  entries: Entries,
  resting: u16,
  packs: Packs,
  seed: Int,
) {
  setup = conditions.setup(entries)
  day = days.draw(setup.usual, wild_days, seed, 1)
  rests = usual_day(setup).start_order.filter(id => ((resting >> id) & 1) == 1)
  others = usual_day(setup).start_order.filter(id => not rests.has(id))

  smaller = Setup { ..setup, usual: others.map(id => setup.usual[id]) }
  plan = dealt(smaller, packs)
  expected = run(smaller, plan, Day {
    fitness: others.map(id => day.fitness[id]),
    start_order: day.start_order.filter_map(id => others.find(id)),
  })

  outcome = run(
    setup,
    Plan { name: "rests", packs: plan.packs.map(pack => renumbered(pack, others)), rests },
    day,
  )
  expect outcome.finish_order == expected.finish_order.map(at => others[at])
  expect others.map(id => outcome.traces[id]) == expected.traces
}
