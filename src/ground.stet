// What the ground costs to run. Positions are in millimeters from the start.

// The work that a stretch of ground takes, where `flat_cost` is flat ground in still air.
pub type Cost = Int where it >= 1
pub const flat_cost = 10_000

// The ground between two points of the profile. Work is measured in millimeters of flat ground.
pub data Section { from: Int, to: Int, cost: Cost, sheltered_cost: Cost, work_after: Int }

// The work from this position to the finish, without shelter.
pub fn Section.work_left(self, position: Int) -> Int {
  @work_after + ((@to - position) * @cost).ceil_div(flat_cost)
}

pub data Ground { sections: List<Section> }
  where sections.size > 0 and sections.map(section => section.to).is_sorted()

// The last section carries on past the finish, for the step that crosses the line.
pub fn Ground.section_at(self, position: Int) -> Section {
  @sections[min(@sections.partition_point(section => section.to <= position), @sections.size - 1)]
}
