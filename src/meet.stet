// A meet that's ready to be raced, as every command uses it. meet_file.stet reads one.

import ./course { Wind }
import ./days { Variation }
import ./packs { Plan }
import ./race { Setup }
import ./scoring { Rules }
import ./units { Length, Unit, meter }

pub data Runner { name: Text, team: Int, is_reserve_measured: Bool }

// `runners` is numbered like `setup.usual`, and `our_team` is a position in `teams`.
pub data Meet {
  setup: Setup,
  wind: Wind?,
  rules: Rules,
  variation: Variation,
  teams: List<Text>,
  our_team: Int,
  runners: List<Runner>,
  unit: Unit,
  splits: List<Length>,  // in order, and short of the finish
  plans: List<Plan> = [],
} where runners.size == setup.usual.size

// Whether a team starts enough runners to score under this plan.
pub spec fn Meet.has_enough(self, team: Int, plan: Plan) -> Bool {
  plan.starters(@runners.size).count(id => @runners[id].team == team) >= @rules.scorers
}

// The rule that the claims hold packs to, kept apart from the code that applies it.
pub spec fn Meet.allows_pack_until(self, until: Int) -> Bool {
  until >= 100 * meter or until == @setup.course.length
}

pub const shortest_pack = 100 * meter

// A pack that ends so soon is likely a slip, such as "1 m" for "1 mi".
pub fn Meet.is_too_short_for_pack(self, until: Length) -> Bool {
  until.millimeters < shortest_pack and until.millimeters != @setup.course.length
}

pub fn Meet.our_runners(self) -> List<Int> {
  List.filled_by(@runners.size, id => id).filter(id => @runners[id].team == @our_team)
}

pub fn Meet.our_starters(self, rests: [Int]) -> List<Int> {
  @our_runners().filter(id => not rests.has(id))
}

// Which of a runner's readings is the one at this checkpoint.
pub fn Meet.reading_at(self, position: Int) -> Int {
  @setup.checkpoints.find(position) else panic("a reading was asked for there")
}
