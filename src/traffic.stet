// How runners get in each other's way, and keep the wind off each other.

import ./units { Length, meter }

pub type Abreast = Int where it >= 1

// A stretch where only so many can run side by side. Where two overlap, both apply.
pub data Narrow { from: Length, to: Length, abreast: Abreast }

// The least gap behind the runner in front, in a narrow stretch.
pub const stride = 3 * meter / 2

const nearest_shelter = meter / 2
const farthest_shelter = 3 * meter

// Whether a step would take her onto any of this stretch.
fn Narrow.meets_step(self, position: Int, speed: Int) -> Bool {
  position < @to.millimeters and position + speed > @from.millimeters
}

// Returns how much of her wanted speed there's room for. `ahead` has where the runners who were
// ahead of her end this second, the leader first.
//
// With room for N abreast, she stays a stride behind the Nth of them from the back. So she can pass
// at most N - 1 runners in a second, and a crowd has to queue at the way in.
pub fn allowed_speed(narrows: [Narrow], ahead: [Int], position: Int, wanted: Int) -> Int {
  require wanted >= 0
  claim 0 <= result <= wanted

  // In single file she doesn't get past the last runner ahead of her.
  claim every narrow in narrows {
    if narrow.abreast == 1
        and ahead.size > 0
        and position <= ahead[ahead.size - 1]
        and position < narrow.to.millimeters
        and position + result > narrow.from.millimeters {
      position + result <= ahead[ahead.size - 1]
    }
  }

  // She's never held up on open ground, or where there's room for everyone.
  claim if narrows.all(
    narrow => narrow.abreast > ahead.size or not narrow.meets_step(position, wanted)
  ) {
    result == wanted
  }

  var allowed = wanted
  for narrow in narrows {
    if narrow.abreast > ahead.size or not narrow.meets_step(position, wanted) { continue }
    furthest = max(ahead[ahead.size - narrow.abreast] - stride, narrow.from.millimeters)
    allowed = min(allowed, max(furthest - position, 0))
  }

  allowed
}

// Says who is close enough behind another runner, of any team, to shelter. `positions` has the
// leader first.
pub fn sheltered(positions: [Int]) -> List<Bool> {
  var answers = List<Bool>(), clear_ahead = 0
  for position in positions {
    while positions[clear_ahead] - position >= nearest_shelter { clear_ahead += 1 }
    answers.push(clear_ahead > 0 and positions[clear_ahead - 1] - position <= farthest_shelter)
  }

  answers
}
