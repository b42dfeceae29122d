// One runner's speed and reserve, a second at a time. Lengths are in millimeters, and speeds in
// millimeters a second.
//
// Effort is the speed that the same work would give her alone, on the flat and in still air. The
// reserve is a length: how far she can get ahead of her sustainable speed before she has to slow.

import ./ground { Ground, Step, flat_cost }
import ./units { meter }

pub type Sustainable = Int where meter / 10 <= it <= 20 * meter
pub type Capacity = Int where it >= 1
pub data Fitness { sustainable: Sustainable, capacity: Capacity }

const sprint_percent = 150    // her greatest effort, of her sustainable speed
const spent_percent = 90      // her greatest effort while she's spent
const recovered_percent = 20  // she's spent until this much of her reserve is back
pub const low_percent = 20    // her reserve is low with this much of it left, or less

// Only `run` can move a runner, so no plan or traffic rule can get around her reserve.
pub type Body {
  pub readonly fitness: Fitness,
  pub readonly reserve: Int,
  pub readonly position: Int = 0,
  pub readonly speed: Int = 0,
  pub readonly is_empty: Bool = false,  // her last second used up the reserve
  pub readonly is_spent: Bool = false,
}
  claim 0 <= @reserve <= @fitness.capacity and @position >= 0 and @speed >= 0
  claim if @reserve == 0 { @is_empty }
  claim if @is_empty { @is_spent and @speed > 0 }

pub fn Body.new(fitness: Fitness) -> Body { Body { fitness, reserve: fitness.capacity } }

pub fn Body.is_low(self) -> Bool { @reserve * 100 <= @fitness.capacity * low_percent }

pub fn Body.top_effort(self) -> Int {
  sustainable = @fitness.sustainable
  if @is_spent { return sustainable * spent_percent / 100 }
  min(sustainable * sprint_percent / 100, sustainable + @reserve)
}

// The step that she'd take in the next second, with no more than this speed and this effort.
fn Body.step(self, speed: Int, effort: Int, ground: Ground, is_sheltered: Bool) -> Step {
  // If she empties at the top of a hill, even a jog down it could be faster than her climb.
  longest = if @is_empty { min(speed, @speed * spent_percent / 100) } else { speed }
  ground.step(@position, longest, min(effort, @top_effort()) * flat_cost, is_sheltered)
}

// How fast she'd go in the next second, at as much of this effort as she can give.
pub fn Body.speed_at(self, effort: Int, ground: Ground, is_sheltered: Bool) -> Int {
  @step(Int.max_value(), effort, ground, is_sheltered).length
}

// Whether a second that took this much work has left her the right reserve. All effort above the
// sustainable comes out of it, at most a quarter of any slack goes back, and there's always some
// slack while she's spent.
pub spec fn has_paid(was: Body, now: Body, work: Int) -> Bool {
  over = work - was.fitness.sustainable * flat_cost
  if over > 0 {
    return not was.is_spent and was.reserve - now.reserve == over.ceil_div(flat_cost)
  }

  0 <= (now.reserve - was.reserve) * 4 * flat_cost <= -over and if was.is_spent { over < 0 }
}

// Runs for one second, as near to the wanted speed as she can.
pub fn Body.run(edit self, wanted: Int, ground: Ground, is_sheltered: Bool = false) {
  require wanted >= 0
  claim @speed <= wanted
  claim @position == old @position + @speed and @fitness == old @fitness
  claim has_paid(old self, self, ground.work(old @position, @position, is_sheltered))

  // An empty reserve slows her down, and she's spent until a fifth of it is back.
  claim if old @is_empty { @speed < old @speed }
  claim if old @is_spent and @reserve * 5 < @fitness.capacity { @is_spent }

  // She only falls short of what's asked at her greatest effort, or when she has just emptied.
  claim ground.work(old @position, @position, is_sheltered) <= (old self).top_effort() * flat_cost
  claim @speed == wanted
    or ground.work(old @position, @position + 1, is_sheltered) > (old self).top_effort() * flat_cost
    or (old @is_empty and @speed == old @speed * spent_percent / 100)

  // Short of a sprint, only a spent runner fails to give what's asked. But she's never called empty
  // while she could pay for another millimeter.
  claim if 0 < @speed < wanted
      and ground.work(old @position, @position + 1, is_sheltered)
        <= @fitness.sustainable * 3 / 2 * flat_cost {
    old @is_spent or @is_spent
  }

  claim if @is_empty {
    @reserve * flat_cost < ground.cost_at(@position, is_sheltered)
  }

  step = @step(wanted, @top_effort(), ground, is_sheltered)
  @speed = step.length
  @position += @speed
  spare = @fitness.sustainable - step.work.ceil_div(flat_cost)

  // Speeds are whole millimeters, so on a climb she may be left a crumb that she can't spend.
  has_given_all =
    @speed > 0 and step.work + step.next_cost > (@fitness.sustainable + @reserve) * flat_cost

  // Easing off puts back only a quarter of what the same surge takes out.
  @reserve = if spare < 0 { @reserve + spare } else { min(@reserve + spare / 4, @fitness.capacity) }
  @is_empty = @reserve == 0 or has_given_all
  @is_spent = @is_empty or (@is_spent and @reserve * 100 < @fitness.capacity * recovered_percent)
}
