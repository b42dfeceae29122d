// What the ground costs to run. Positions are in millimeters from the start.

part proofs/ground

// The work that a stretch of ground takes, where `flat_cost` is flat ground in still air.
pub type Cost = Int where it >= 1
pub const flat_cost = 10_000

// The ground between two points of the profile. Work is measured in millimeters of flat ground.
pub data Section { from: Int, to: Int, cost: Cost, sheltered_cost: Cost, work_after: Int }

fn Section.cost_in(self, is_sheltered: Bool) -> Cost {
  if is_sheltered { @sheltered_cost } else { @cost }
}

// The work from this position to the finish, without shelter.
pub fn Section.work_left(self, position: Int) -> Int {
  @work_after + ((@to - position) * @cost).ceil_div(flat_cost)
}

pub data Ground { sections: List<Section> }
  where sections.size > 0 and sections.map(section => section.to).is_sorted()

// The last section carries on past the finish, for the step that crosses the line.
fn Ground.index_at(self, position: Int) -> Int {
  min(@sections.partition_point(section => section.to <= position), @sections.size - 1)
}

pub fn Ground.section_at(self, position: Int) -> Section { @sections[@index_at(position)] }

// What the millimeter after this position costs.
pub spec fn Ground.cost_at(self, position: Int, is_sheltered: Bool) -> Int {
  section =
    @sections[@sections.find_where(section => position < section.to) else @sections.size - 1]
  if is_sheltered { section.sheltered_cost } else { section.cost }
}

// The cost of every millimeter between two positions, added up.
pub spec fn Ground.work(self, from: Int, to: Int, is_sheltered: Bool) -> Int {
  range_list(from, to).sum(position => @cost_at(position, is_sheltered))
}

// `next_cost` is what one more millimeter would have taken.
pub data Step { length: Int, work: Int, next_cost: Cost }

// Goes as far as the budget of work pays for, up to `longest`. A step can cross many sections.
pub fn Ground.step(self, from: Int, longest: Int, budget: Int, is_sheltered: Bool) -> Step {
  require longest >= 0, budget >= 0
  claim 0 <= result.length <= longest and result.length <= result.work <= budget
  claim result.work == @work(from, from + result.length, is_sheltered)
  claim result.next_cost == @cost_at(from + result.length, is_sheltered)
  claim result.length == longest or result.work + result.next_cost > budget

  var at = @index_at(from), length = 0, work = 0
  loop {
    invariant 0 <= length <= longest and length <= work <= budget
    invariant work == @work(from, from + length, is_sheltered)

    // `at` is the section that she has got to.
    invariant 0 <= at < @sections.size and @has_passed(at, from + length)
    invariant at == @sections.size - 1 or from + length <= @sections[at].to
    decreases @sections.size - at

    section = @sections[at]
    cost = section.cost_in(is_sheltered)
    more = min(longest - length, (budget - work) / cost)
    rest = section.to - (from + length)
    if more < rest or at == @sections.size - 1 {
      proof even_going(self, at, from, from + length, more, is_sheltered)
      return Step { length: length + more, work: work + more * cost, next_cost: cost }
    }

    proof even_going(self, at, from, from + length, rest, is_sheltered)
    length += rest
    work += rest * cost
    at += 1
  }
}
