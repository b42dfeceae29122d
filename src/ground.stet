// What the ground costs to run. Positions are in millimeters from the start.

// The work that a stretch of ground takes, where `flat_cost` is flat ground in still air.
pub type Cost = Int where it >= 1
pub const flat_cost = 10_000

// The ground between two points of the profile. Work is measured in millimeters of flat ground.
pub data Section { from: Int, to: Int, cost: Cost, sheltered_cost: Cost, work_after: Int }

// The work from this position to the finish, without shelter.
pub fn Section.work_left(self, position: Int) -> Int {
  @work_after + ((@to - position) * @cost).ceil_div(flat_cost)
}

pub data Ground { sections: List<Section> }
  where sections.size > 0 and sections.map(section => section.to).is_sorted()

// The last section carries on past the finish, for the step that crosses the line.
pub fn Ground.section_at(self, position: Int) -> Section {
  @sections[min(@sections.partition_point(section => section.to <= position), @sections.size - 1)]
}

// What the millimeter after this position costs.
spec fn Ground.cost_at(self, position: Int, is_sheltered: Bool) -> Int {
  section =
    @sections[@sections.find_where(section => position < section.to) else @sections.size - 1]
  if is_sheltered { section.sheltered_cost } else { section.cost }
}

// The cost of every millimeter between two positions, added up.
pub spec fn Ground.work(self, from: Int, to: Int, is_sheltered: Bool) -> Int {
  range_list(from, to).sum(position => @cost_at(position, is_sheltered))
}
