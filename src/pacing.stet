// How fast a runner wants to go. Her body and the traffic then decide how fast she does.

import ./body { Body }
import ./course { Course }
import ./ground { flat_cost }

// She starts out as if it were a usual day, and by halfway has felt what sort of day it is.
fn believed_sustainable(runner: Body, usual: Int, course_length: Int) -> Int {
  today = runner.fitness.sustainable
  if 2 * runner.position >= course_length { return today }
  usual + (today - usual) * 2 * runner.position / course_length
}

// Runners push on hard ground and ease off on easy ground. Her effort takes up a quarter of the
// difference from the rest of the course, and changes by a tenth at most.
fn lean_into(effort: Int, cost: Int, average_cost: Int) -> Int {
  effort + (effort * (cost - average_cost) / (4 * average_cost)).clamp(-effort / 10, effort / 10)
}

// Her own pace spends what's left of her reserve evenly, so that it runs out on the finish line.
// She makes use of any shelter that she has now, but doesn't count on having it later.
pub fn own_speed(runner: Body, usual_sustainable: Int, course: Course, is_sheltered: Bool) -> Int {
  section = course.section_at(runner.position)
  work = section.work_left(runner.position)
  if work <= runner.reserve {
    return runner.speed_at(runner.top_effort(), course.ground, is_sheltered)
  }

  sustainable = believed_sustainable(runner, usual_sustainable, course.length)
  even_effort = sustainable * work / (work - runner.reserve)
  average_cost = work * flat_cost / (course.length - runner.position)
  effort = lean_into(even_effort, section.cost, average_cost)
  runner.speed_at(effort, course.ground, is_sheltered)
}
