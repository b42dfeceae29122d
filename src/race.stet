// Steps one race, a second at a time. Runners are numbered by their position in `Setup.usual`.

part proofs/race

import ./body { Body, Fitness }
import ./course { Course }
import ./days { Day }
import ./pacing { final_sprint }
import ./packs { Pack, Plan }
import ./traffic { Narrow }
import ./units { meter, second }

// What's the same in every race. `checkpoints` are where readings are taken, in order, and the last
// one is the finish.
pub data Setup {
  course: Course,
  narrows: List<Narrow>,
  usual: List<Fitness>,
  checkpoints: List<Int>,
}
  where checkpoints.last() == course.length
    and checkpoints.all(checkpoint => 0 < checkpoint <= course.length)

// Runners fan out to race for the line, and give up their shelter.
const home_straight = 200 * meter

// A reading gives the reserve in thousandths of that day's.
pub const full_reserve_per_mille = 1000

pub data Reading { time: Int, reserve_per_mille: Int }

// One runner's race, with a reading for each checkpoint, and where her reserve first got low and
// ran out. It only counts as running out if it's empty before the final sprint.
pub data Trace { readings: List<Reading> = [], low_at: Int? = none, ran_out_at: Int? = none }

spec fn Trace.time(self) -> Int { @readings.last()?.time else 0 }

pub fn Trace.finish_time(self) -> Int {
  claim result == @time()

  @readings[@readings.size - 1].time
}

// Notes the step that she has just run, which began `seconds` after the start.
fn Trace.record(edit self, runner: Body, seconds: Int, setup: Setup) {
  proved require @readings.size < setup.checkpoints.size
    and runner.position - runner.speed < setup.course.length
  claim @is_up_to_date(runner, seconds, setup)

  while setup.checkpoints.get(@readings.size) is some(checkpoint)
      and checkpoint <= runner.position {
    into_step = runner.speed - (runner.position - checkpoint)
    @readings.push(Reading {
      time: seconds * second + into_step * second / runner.speed,
      reserve_per_mille: runner.reserve * full_reserve_per_mille / runner.fitness.capacity,
    })
  }

  to_go = setup.course.length - runner.position
  if @low_at is none and runner.is_low() and to_go > 0 { @low_at = runner.position }

  if @ran_out_at is none and runner.is_empty and to_go > final_sprint {
    @ran_out_at = runner.position
  }
}

// A rested runner's trace is empty. `history` is the race as it stood at each second. It's only for
// the claims, and is never built.
pub data Outcome { finish_order: List<Int>, traces: List<Trace>, history: ProofOnly<List<Race>> }

pub type Race {
  bodies: List<Body>,
  traces: List<Trace>,
  running: List<Int>,  // those still on the course, the leader first
  finished: List<Int> = [],
  seconds: Int = 0,
}

// Only those in `running` ever move, give shelter or get in the way, so a rested runner does none.
fn Race.new(day: Day, rests: [Int] = []) -> Race {
  Race {
    bodies: day.fitness.map(fitness => Body(fitness)),
    traces: List.filled(day.fitness.size, Trace {}),
    running: day.start_order.filter(id => not rests.has(id)),
  }
}

// What a runner means to do in the next second, before the traffic has its say.
type Intent { is_sheltered: Bool, wanted: Int }

// Everyone decides before anyone moves. A runner who isn't on the course has no intent.
fn Race.choose_intents(self, setup: Setup) -> List<Intent?> {
  var intents = List<Intent?>.filled(@bodies.size, none)
  is_tucked_in = traffic.sheltered(@running.map(id => @bodies[id].position))
  for rank, id in @running {
    has_fanned_out = setup.course.length - @bodies[id].position <= home_straight
    is_sheltered = is_tucked_in[rank] and not has_fanned_out
    wanted = pacing.own_speed(@bodies[id], setup.usual[id].sustainable, setup.course, is_sheltered)
    intents[id] = Intent { is_sheltered, wanted }
  }

  intents
}

// A member follows the pacer until either of them reaches the end of the pack running, or until she
// has run out in trying to.
fn Race.follow_pacer(self, pack: Pack, setup: Setup, edit intents: [Intent?]) {
  pacer_position = @bodies[pack.pacer].position
  if pacer_position >= pack.until { return }
  pacer_speed = intents[pack.pacer]?.wanted else panic("a pack ends by the finish")
  for id in pack.members {
    position = @bodies[id].position
    if id == pack.pacer or position >= pack.until or @traces[id].ran_out_at is not none { continue }
    edit intent = intents[id] else panic("a pack ends by the finish")
    may_wait = pack.has_room_to_wait(setup.narrows, position)
    intent.wanted = pack.member_speed(id, pacer_position - position, pacer_speed, may_wait)
  }
}

// Moves the runners from the front back, so that each sees where those ahead of her end up.
fn Race.move(edit self, setup: Setup, intents: [Intent?]) {
  proved require @is_sound(setup)
  claim has_moved(old self, self, setup)

  var ahead = List<Int>()
  spec before = self
  for rank, id in @running {
    invariant leaves_others_alone(before, self)

    invariant every done in 0..rank { has_run(before, self, setup, @running[done]) }
    invariant every next in rank..@running.size {
      @bodies[@running[next]] == before.bodies[@running[next]]
        and @traces[@running[next]] == before.traces[@running[next]]
    }

    invariant ahead.size == rank and every spot in ahead { spot >= ahead[ahead.size - 1] }
    invariant every done in 0..rank { @position(@running[done]) >= ahead[ahead.size - 1] }
    invariant if rank > 0 { ahead[ahead.size - 1] >= before.position(@running[rank - 1]) }
    invariant every done in 0..rank { keeps_file(before, self, setup, done) }

    intent = intents[id] else panic("she's still running")
    edit runner = @bodies[id]
    runner.run(
      traffic.allowed_speed(setup.narrows, ahead, runner.position, intent.wanted),
      setup.course.ground,
      intent.is_sheltered,
    )
    @traces[id].record(runner, @seconds, setup)
    ahead.insert(ahead.partition_point(other => other >= runner.position), runner.position)
  }
}

// Both sorts are stable, so of two who are level, the one who was ahead stays ahead.
fn Race.step(edit self, setup: Setup, plan: Plan) {
  proved require @is_sound(setup)
  claim @is_sound(setup) and is_fair_second(old self, self, setup)
  claim is_permutation(@finished + @running, old @finished + old @running)
  claim every id, runner in @bodies { runner.fitness == (old @bodies)[id].fitness }

  spec before = self
  var intents = @choose_intents(setup)
  for pack in plan.packs { @follow_pacer(pack, setup, edit intents) }
  @move(setup, intents)
  spec moved = self
  crossed = @running.filter(id => @bodies[id].position >= setup.course.length)
  @finished.append(crossed.sorted_by(id => @traces[id].finish_time()))
  @running.retain(id => @bodies[id].position < setup.course.length)
  @running.sort_by(id => -@bodies[id].position)
  @seconds += 1
  prove is_sorted_out(moved, self, setup)
  proof stays_sound(before, moved, self, setup)
  proof stays_fair(before, moved, self, setup)
}

spec fn is_in_time_order(order: [Int], traces: [Trace]) -> Bool {
  (every id in order { 0 <= id < traces.size }) and every behind in 0..order.size {
    every at in 0..behind { traces[order[at]].time() <= traces[order[behind]].time() }
  }
}

// She has today's fitness, and an empty reserve slows her down until a fifth of it is back.
spec fn obeys_reserve(was: Body, now: Body) -> Bool {
  now.fitness == was.fitness
    and now.position == was.position + now.speed
    and (if was.is_empty { now.speed < was.speed })
    and (if was.is_spent and now.reserve * 5 < now.fitness.capacity { now.is_spent })
}

// She pays for all the ground that her step covers, either in shelter or out of it.
spec fn pays_for_ground(was: Body, now: Body, setup: Setup) -> Bool {
  body.has_paid(was, now, setup.course.ground.work(was.position, now.position, false))
    or body.has_paid(was, now, setup.course.ground.work(was.position, now.position, true))
}

spec fn is_in_single_file(was: Body, now: Body, setup: Setup) -> Bool {
  any narrow in setup.narrows {
    narrow.abreast == 1
      and was.position < narrow.to.millimeters
      and now.position > narrow.from.millimeters
  }
}

// What every second of a race has to keep to. A runner whose step touches a single-file stretch
// stays behind everyone who was ahead of her, both on the ground and in the order.
spec fn is_fair_second(before: Race, after: Race, setup: Setup) -> Bool {
  after.bodies.size == before.bodies.size
    and before.finished.is_prefix_of(after.finished)
    and (every id in before.running {
      0 <= id < before.bodies.size
        and obeys_reserve(before.bodies[id], after.bodies[id])
        and pays_for_ground(before.bodies[id], after.bodies[id], setup)
    })
    and every rank, id in before.running {
      if is_in_single_file(before.bodies[id], after.bodies[id], setup) {
        every ahead in 0..rank {
          after.bodies[id].position <= after.bodies[before.running[ahead]].position
            and appears_before(after.finished + after.running, before.running[ahead], id)
        }
      }
    }
}

spec fn Race.position(self, id: Int) -> Int { @bodies.get(id)?.position else 0 }

// Those who are running are just the ones who aren't rested and haven't reached the line, and
// they're listed leader first.
spec fn Race.is_in_order(self, setup: Setup, plan: Plan) -> Bool {
  (every id, runner in @bodies {
    @running.has(id) == (not plan.rests.has(id) and runner.position < setup.course.length)
  }) and @running.sorted((a, b) => @position(a) > @position(b))
}

spec fn Race.is_start_of(self, day: Day, plan: Plan) -> Bool {
  @running == day.start_order.filter(id => not plan.rests.has(id)) and every runner in @bodies {
    runner.position == 0 and runner.reserve == runner.fitness.capacity and not runner.is_spent
  }
}

spec fn Race.is_on_day(self, day: Day) -> Bool {
  @bodies.size == day.fitness.size
    and every id, runner in @bodies { runner.fitness == day.fitness[id] }
}

// The starters lined up fresh in this day's order, and each had this day's fitness all the way.
pub spec fn Outcome.was_run_on(self, day: Day, plan: Plan) -> Bool {
  @history.first() is some(start)
    and start.is_start_of(day, plan)
    and every now in @history { now.is_on_day(day) }
}

pub fn run(setup: Setup, plan: Plan, day: Day) -> Outcome {
  proved require day.has_everyone(setup.usual.size)

  // Every starter finishes exactly once, with a reading at each checkpoint, and in order of time.
  claim is_permutation(result.finish_order, plan.starters(setup.usual.size))
  claim result.traces.size == setup.usual.size and every id, trace in result.traces {
    plan.rests.has(id) or trace.readings.size == setup.checkpoints.size
  }

  claim is_in_time_order(result.finish_order, result.traces)

  // A rested runner doesn't finish, and is never among those on the course.
  claim every id in plan.rests { not result.finish_order.has(id) }
  claim every now in result.history {
    every id in plan.rests { not now.running.has(id) }
  }

  // The history leads from this day's start line to this result, and its every second is fair.
  claim result.was_run_on(day, plan)
  claim result.history.last() is some(end)
    and end.running.is_empty()
    and (end.finished, end.traces) == (result.finish_order, result.traces)
  claim every now in result.history { now.is_in_order(setup, plan) }
  claim every at in 1..result.history.size {
    is_fair_second(result.history[at - 1], result.history[at], setup)
  }

  var race = Race(day, plan.rests)
  spec var history: List<Race> = [race]
  proof starts_sound(race, setup)
  proof only_starters_run(race, setup, plan)
  while not race.running.is_empty() {
    invariant race.is_sound(setup) and race.is_on_day(day)
    invariant is_permutation(race.finished + race.running, plan.starters(setup.usual.size))
    invariant history.size > 0
      and history[0].is_start_of(day, plan)
      and history[history.size - 1] == race

    invariant every now in history { now.is_in_order(setup, plan) }

    // Each step adds one fair second to the history.
    invariant every at in 1..history.size { is_fair_second(history[at - 1], history[at], setup) }

    race.step(setup, plan)
    proof only_starters_run(race, setup, plan)
    spec history = history + [race]
  }

  Outcome { finish_order: race.finished, traces: race.traces, history: proof_only(history) }
}
