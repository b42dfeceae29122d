// Why a race keeps its rules from one second to the next.

part of race

// What's true between steps.
spec fn Race.is_sound(self, setup: Setup) -> Bool {
  @traces.size == @bodies.size
    and (@finished + @running).all_distinct(id => id)
    and is_in_time_order(@finished, @traces)
    and @running.sorted((a, b) => @position(a) > @position(b))
    and (every id in @finished {
      @bodies[id].position >= setup.course.length
        and @traces[id].readings.size == setup.checkpoints.size
        and @traces[id].time() <= @seconds * second
    })
    and every id in @running {
      0 <= id < @bodies.size
        and @bodies[id].position < setup.course.length
        and @traces[id].readings.size < setup.checkpoints.size
    }
}

// When she reached the line, in the step that she has just run.
spec fn crossing_time(runner: Body, seconds: Int, setup: Setup) -> Int {
  to_go = setup.course.length - (runner.position - runner.speed)
  if runner.speed <= 0 { 0 } else { seconds * second + to_go * second / runner.speed }
}

spec fn Trace.is_up_to_date(self, runner: Body, seconds: Int, setup: Setup) -> Bool {
  if runner.position < setup.course.length { return @readings.size < setup.checkpoints.size }
  @readings.size == setup.checkpoints.size
    and @time() == crossing_time(runner, seconds, setup)
    and seconds * second <= @time() <= (seconds + 1) * second
}

spec fn has_run(before: Race, moved: Race, setup: Setup, id: Int) -> Bool {
  0 <= id < moved.bodies.size
    and id < moved.traces.size
    and id < before.bodies.size
    and obeys_reserve(before.bodies[id], moved.bodies[id])
    and pays_for_ground(before.bodies[id], moved.bodies[id], setup)
    and moved.traces[id].is_up_to_date(moved.bodies[id], before.seconds, setup)
}

spec fn keeps_file(before: Race, moved: Race, setup: Setup, rank: Int) -> Bool {
  if before.running.get(rank) is some(id)
      and before.bodies.get(id) is some(was)
      and moved.bodies.get(id) is some(now)
      and is_in_single_file(was, now, setup) {
    every ahead in 0..rank { now.position <= moved.position(before.running[ahead]) }
  }
}

// Nothing happens to anyone who has finished, or who never started.
spec fn leaves_others_alone(before: Race, moved: Race) -> Bool {
  every id in 0..before.bodies.size {
    before.running.has(id)
      or (moved.traces.get(id) == before.traces.get(id)
        and moved.bodies.get(id) == before.bodies.get(id))
  }
}

// The first half of a step, in which the runners move but keep their order.
spec fn has_moved(before: Race, moved: Race, setup: Setup) -> Bool {
  (moved.running, moved.finished, moved.seconds)
      == (before.running, before.finished, before.seconds)
    and moved.bodies.size == before.bodies.size
    and moved.traces.size == before.traces.size
    and leaves_others_alone(before, moved)
    and (every id in before.running { has_run(before, moved, setup, id) })
    and every rank in 0..before.running.size { keeps_file(before, moved, setup, rank) }
}

spec fn Race.time(self, id: Int) -> Int {
  if 0 <= id < @traces.size { @traces[id].time() } else { 0 }
}

// The second half, in which they're put in their new order.
spec fn is_sorted_out(moved: Race, after: Race, setup: Setup) -> Bool {
  (after.bodies, after.traces, after.seconds) == (moved.bodies, moved.traces, moved.seconds + 1)
    and moved.finished.is_prefix_of(after.finished)
    and is_stably_sorted(
      after.finished[moved.finished.size..],
      moved.running.filter(id => moved.position(id) >= setup.course.length),
      id => moved.time(id),
    )
    and is_stably_sorted(
      after.running,
      moved.running.filter(id => moved.position(id) < setup.course.length),
      id => -moved.position(id),
    )
}

spec fn is_stably_sorted(sorted: [Int], original: [Int], key: fn(Int) -> Int) -> Bool {
  sorted.sorted((a, b) => key(a) < key(b))
    and keeps_ties(sorted, original, (a, b) => key(a) < key(b))
}

proof fn starts_sound(race: Race, setup: Setup) {
  require race.finished.size == 0, race.traces.size == race.bodies.size
  require race.running.all_distinct(id => id)
  require every id in race.running { 0 <= id < race.bodies.size }
  require every runner in race.bodies { runner.position == 0 }
  require every trace in race.traces { trace.readings.size == 0 }
  claim race.is_sound(setup)
}

proof fn each_once(race: Race, setup: Setup) {
  require race.is_sound(setup)
  claim race.running.all_distinct(id => id)
  claim every a in race.finished {
    every b in race.running { a != b }
  }
}

proof fn only_starters_run(race: Race, setup: Setup, plan: Plan) {
  require race.is_sound(setup)
  require is_permutation(race.finished + race.running, plan.starters(race.bodies.size))
  claim race.is_in_order(setup, plan)

  prove every id in 0..race.bodies.size {
    (race.finished + race.running).has(id) == not plan.rests.has(id)
  }
}

proof fn stays_sound(before: Race, moved: Race, after: Race, setup: Setup) {
  require before.is_sound(setup),
    has_moved(before, moved, setup),
    is_sorted_out(moved, after, setup)
  claim after.is_sound(setup)
  claim is_permutation(after.finished + after.running, before.finished + before.running)

  spec crossed = after.finished[moved.finished.size..]
  prove after.finished == before.finished + crossed
  permutation_partition(
    moved.running,
    id => moved.position(id) >= setup.course.length,
    id => moved.position(id) < setup.course.length,
  )
  prove is_permutation(crossed + after.running, before.running)
  prove is_permutation(after.finished + after.running, before.finished + before.running)
  prove every id in crossed {
    has_run(before, moved, setup, id) and moved.position(id) >= setup.course.length
  }

  prove every id in after.running {
    has_run(before, moved, setup, id) and moved.position(id) < setup.course.length
  }

  prove is_in_time_order(after.finished, after.traces)
}

// A runner who's behind at both ends of a step can't reach the line first during it.
proof fn crosses_no_sooner(
  was_ahead: Body,
  ahead: Body,
  was: Body,
  now: Body,
  seconds: Int,
  setup: Setup,
) {
  require obeys_reserve(was_ahead, ahead), obeys_reserve(was, now)
  require was.position <= was_ahead.position < setup.course.length <= now.position <= ahead.position
  claim crossing_time(ahead, seconds, setup) <= crossing_time(now, seconds, setup)

  spec near = setup.course.length - was_ahead.position
  spec far = setup.course.length - was.position
  smaller_fraction(near * second, ahead.speed, far * second, now.speed)
}

proof fn smaller_fraction(a: Int, b: Int, c: Int, d: Int) {
  require a >= 0, c >= 0, b > 0, d > 0, a * d <= c * b
  claim a / b <= c / d

  prove a / b * b * d <= a * d
}

proof fn filter_keeps_order(ids: [Int], keep: fn(Int) -> Bool, ahead: Int, behind: Int) {
  require 0 <= ahead < behind < ids.size, keep(ids[ahead]), keep(ids[behind])
  claim appears_before(ids.filter(keep), ids[ahead], ids[behind])
}

proof fn sort_keeps_order(sorted: [Int], original: [Int], key: fn(Int) -> Int, a: Int, b: Int) {
  require is_stably_sorted(sorted, original, key), original.all_distinct(id => id)
  require appears_before(original, a, b), key(a) <= key(b)
  claim appears_before(sorted, a, b)
}

proof fn stays_behind(before: Race, moved: Race, after: Race, setup: Setup, ahead: Int, rank: Int) {
  require before.is_sound(setup),
    has_moved(before, moved, setup),
    is_sorted_out(moved, after, setup)
  require 0 <= ahead < rank < before.running.size

  spec a = before.running[ahead]
  spec b = before.running[rank]

  require moved.position(b) <= moved.position(a)

  claim appears_before(after.finished + after.running, a, b)

  each_once(before, setup)
  spec crossed = after.finished[moved.finished.size..]
  spec over = moved.running.filter(id => moved.position(id) >= setup.course.length)
  spec short = moved.running.filter(id => moved.position(id) < setup.course.length)
  prove after.finished == before.finished + crossed
  if moved.position(b) >= setup.course.length {
    crosses_no_sooner(
      before.bodies[a],
      moved.bodies[a],
      before.bodies[b],
      moved.bodies[b],
      before.seconds,
      setup,
    )
    filter_keeps_order(moved.running, id => moved.position(id) >= setup.course.length, ahead, rank)
    sort_keeps_order(crossed, over, id => moved.time(id), a, b)
  } else if moved.position(a) < setup.course.length {
    filter_keeps_order(moved.running, id => moved.position(id) < setup.course.length, ahead, rank)
    sort_keeps_order(after.running, short, id => -moved.position(id), a, b)
  }
}

proof fn stays_fair(before: Race, moved: Race, after: Race, setup: Setup) {
  require before.is_sound(setup),
    has_moved(before, moved, setup),
    is_sorted_out(moved, after, setup)
  claim is_fair_second(before, after, setup)
  claim every id, runner in after.bodies { runner.fitness == before.bodies[id].fitness }

  prove every rank in 0..before.running.size {
    every ahead in 0..rank {
      if moved.position(before.running[rank]) <= moved.position(before.running[ahead]) {
        appears_before(after.finished + after.running, before.running[ahead], before.running[rank])
      }
    }
  } by {
    stays_behind(before, moved, after, setup, ahead, rank)
  }
}
