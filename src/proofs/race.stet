// Why a race keeps its rules from one second to the next.

part of race

// What's true between steps.
spec fn Race.is_sound(self, setup: Setup) -> Bool {
  @traces.size == @bodies.size
    and is_permutation(@finished + @running, range_list(0, @bodies.size))
    and is_in_time_order(@finished, @traces)
    and (every id in @finished {
      @traces[id].readings.size == setup.marks.size and @traces[id].time() <= @seconds * second
    })
    and every id in @running {
      0 <= id < @bodies.size
        and @bodies[id].position < setup.course.length
        and @traces[id].readings.size < setup.marks.size
    }
}

// When she reached the line, in the step that she has just run.
spec fn crossing_time(runner: Body, seconds: Int, setup: Setup) -> Int {
  to_go = setup.course.length - (runner.position - runner.speed)
  if runner.speed <= 0 { 0 } else { seconds * second + to_go * second / runner.speed }
}

spec fn Trace.is_up_to_date(self, runner: Body, seconds: Int, setup: Setup) -> Bool {
  if runner.position < setup.course.length { return @readings.size < setup.marks.size }
  @readings.size == setup.marks.size
    and @time() == crossing_time(runner, seconds, setup)
    and seconds * second <= @time() <= (seconds + 1) * second
}

spec fn has_run(before: Race, moved: Race, setup: Setup, id: Int) -> Bool {
  0 <= id < moved.bodies.size
    and id < moved.traces.size
    and moved.traces[id].is_up_to_date(moved.bodies[id], before.seconds, setup)
}

// The first half of a step, in which the runners move but keep their order.
spec fn has_moved(before: Race, moved: Race, setup: Setup) -> Bool {
  (moved.running, moved.finished, moved.seconds)
      == (before.running, before.finished, before.seconds)
    and moved.bodies.size == before.bodies.size
    and moved.traces.size == before.traces.size
    and (every id in before.finished { moved.traces.get(id) == before.traces.get(id) })
    and every id in before.running { has_run(before, moved, setup, id) }
}

spec fn Race.position(self, id: Int) -> Int { @bodies.get(id)?.position else 0 }

spec fn Race.time(self, id: Int) -> Int {
  if 0 <= id < @traces.size { @traces[id].time() } else { 0 }
}

// The second half, in which they're put in their new order.
spec fn is_sorted_out(moved: Race, after: Race, setup: Setup) -> Bool {
  (after.bodies, after.traces, after.seconds) == (moved.bodies, moved.traces, moved.seconds + 1)
    and moved.finished.is_prefix_of(after.finished)
    and is_permutation(
      after.finished[moved.finished.size..],
      moved.running.filter(id => moved.position(id) >= setup.course.length),
    )
    and after.finished[moved.finished.size..].sorted((a, b) => moved.time(a) < moved.time(b))
    and is_permutation(
      after.running,
      moved.running.filter(id => moved.position(id) < setup.course.length),
    )
}

proof fn starts_sound(race: Race, setup: Setup) {
  require race.finished.size == 0, race.traces.size == race.bodies.size
  require is_permutation(race.running, range_list(0, race.bodies.size))
  require every runner in race.bodies { runner.position == 0 }
  require every trace in race.traces { trace.readings.size == 0 }
  claim race.is_sound(setup)
}

proof fn each_once(race: Race, setup: Setup) {
  require race.is_sound(setup)
  claim race.running.all_distinct(id => id)
  claim every a in race.finished {
    every b in race.running { a != b }
  }

  claim every id in 0..race.bodies.size { race.finished.has(id) or race.running.has(id) }

  spec order = race.finished + race.running
  permutation_distinct(order, range_list(0, race.bodies.size), id => id)
  permutation_has_same_items(order, range_list(0, race.bodies.size))
  prove every at in 0..race.running.size { order[race.finished.size + at] == race.running[at] }
  prove every at in 0..race.finished.size { order[at] == race.finished[at] }
}

proof fn stays_sound(before: Race, moved: Race, after: Race, setup: Setup) {
  require before.is_sound(setup),
    has_moved(before, moved, setup),
    is_sorted_out(moved, after, setup)
  claim after.is_sound(setup)

  spec crossed = after.finished[moved.finished.size..]
  prove after.finished == before.finished + crossed
  permutation_partition(
    moved.running,
    id => moved.position(id) >= setup.course.length,
    id => moved.position(id) < setup.course.length,
  )
  prove is_permutation(crossed + after.running, before.running)
  prove is_permutation(after.finished + after.running, before.finished + before.running)
  prove every id in crossed {
    has_run(before, moved, setup, id) and moved.position(id) >= setup.course.length
  }

  prove every id in after.running {
    has_run(before, moved, setup, id) and moved.position(id) < setup.course.length
  }

  prove is_in_time_order(after.finished, after.traces)
}
