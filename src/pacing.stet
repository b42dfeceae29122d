// How fast a runner wants to go. Her body and the traffic then decide how fast she does.

import ./body { Body }
import ./course { Course }
import ./ground { flat_cost }
import ./units { meter }

// Emptying the reserve this near the line is good pacing, and isn't reported as running out.
pub const final_sprint = 50 * meter

// She starts out as if it were a usual day, and by halfway has felt what sort of day it is.
fn believed_sustainable(runner: Body, usual: Int, course_length: Int) -> Int {
  today = runner.fitness.sustainable
  if 2 * runner.position >= course_length { return today }
  usual + (today - usual) * 2 * runner.position / course_length
}

// Runners push on hard ground and ease off on easy ground. Her effort takes up a quarter of the
// difference from the rest of the course, and changes by a tenth at most.
fn lean_into(effort: Int, cost: Int, average_cost: Int) -> Int {
  effort + (effort * (cost - average_cost) / (4 * average_cost)).clamp(-effort / 10, effort / 10)
}

// `even` spends what's left of her reserve evenly, so that it runs out on the finish line. `here`
// is that effort once she has leaned into the ground that she's on.
data OwnEffort { even: Int, here: Int }

fn own_effort(runner: Body, sustainable: Int, course: Course) -> OwnEffort {
  section = course.section_at(runner.position)
  work = section.work_left(runner.position)
  if work <= runner.reserve {
    return OwnEffort { even: runner.top_effort(), here: runner.top_effort() }
  }

  even = sustainable * work / (work - runner.reserve)
  average_cost = work * flat_cost / (course.length - runner.position)
  OwnEffort { even, here: lean_into(even, section.cost, average_cost) }
}

// With a low reserve she still eases off on easy ground, but doesn't push on hard ground.
//
// A reserve that can't pay for the next millimeter counts as empty, and on a very steep climb even
// spending can bring it to that. So she also keeps that much back until the final sprint.
fn low_reserve_effort(own: OwnEffort, runner: Body, sustainable: Int, course: Course) -> Int {
  without_pushing = min(own.here, own.even)
  if course.length - runner.position <= final_sprint { return without_pushing }
  kept_back = course.highest_cost.ceil_div(flat_cost)
  min(without_pushing, sustainable + runner.reserve - kept_back)
}

// She makes use of any shelter that she has now, but doesn't count on having it later.
pub fn own_speed(runner: Body, usual_sustainable: Int, course: Course, is_sheltered: Bool) -> Int {
  // On a usual day and short of the final sprint, a low reserve can pay for more than this step.
  claim if runner.reserve * 5 <= runner.fitness.capacity
      and usual_sustainable == runner.fitness.sustainable
      and runner.position + 50 * meter < course.length {
    course.ground.work(runner.position, runner.position + result + 1, is_sheltered)
      <= (runner.fitness.sustainable + runner.reserve) * flat_cost
  }

  sustainable = believed_sustainable(runner, usual_sustainable, course.length)
  own = own_effort(runner, sustainable, course)
  effort = if runner.is_low() {
    low_reserve_effort(own, runner, sustainable, course)
  } else {
    own.here
  }

  runner.speed_at(effort, course.ground, is_sheltered)
}
