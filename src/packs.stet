// Pack running. One member sets the pace, the strongest takes the wind a stride ahead of her, and
// the rest tuck in a stride behind her.

import ./body { Fitness }
import ./traffic { Narrow, stride }

// `members` are in the team's order, and `until` is the position at which the pack breaks up.
pub data Pack { members: List<Int>, pacer: Int, strongest: Int, until: Int }

// `rests` are those who don't start, in the team's order. Anyone else who is in none of the packs
// runs at her own pace.
pub data Plan { name: Text, packs: List<Pack> = [], rests: List<Int> = [] }

pub spec fn Plan.starters(self, runners: Int) -> [Int] {
  range_list(0, runners).filter(id => not @rests.has(id))
}

// Unless the coach chooses a pacer it's the slowest, since only her pace is one that all can hold.
pub fn Pack.new(
  runners: [Int],
  pacer: Int?,
  until: Int,
  usual: [Fitness],
  course_length: Int,
) -> Pack {
  require runners.size > 0

  members = runners.sorted()
  ranked = fastest_first(members, usual, course_length)
  Pack { members, pacer: pacer else ranked[members.size - 1], strongest: ranked[0], until }
}

// The same runners make the very same pack, so their order can't reach a race or a report.
pub proof fn order_is_ignored(
  listed: [Int],
  reordered: [Int],
  pacer: Int?,
  until: Int,
  usual: [Fitness],
  course_length: Int,
) {
  require listed.size > 0, is_permutation(listed, reordered)
  claim if Pack(listed, pacer, until, usual, course_length) returns pack {
    if Pack(reordered, pacer, until, usual, course_length) returns other { pack == other }
  }

  permutation_sorted(listed.sorted(), reordered.sorted(), (a, b) => a < b)
}

// Equals stay in the order that they're given in.
pub fn fastest_first(runners: [Int], usual: [Fitness], course_length: Int) -> List<Int> {
  runners.sorted_by(id => flat_time(usual[id], course_length))
}

fn flat_time(runner: Fitness, length: Int) -> F64 {
  F64(length - runner.capacity) / F64(runner.sustainable)
}

// Whether they have the same rests, and the same packs in any order. No plan has a pack twice.
pub fn Plan.is_same_as(self, other: Plan) -> Bool {
  @rests == other.rests
    and @packs.size == other.packs.size
    and @packs.all(pack => other.packs.has(pack))
}

const seconds_to_close_gap = 5

// The speed that brings a member to her place beside the pacer, who is `gap` ahead of her. She
// changes pace by a tenth at most to get there.
pub fn Pack.member_speed(self, member: Int, gap: Int, pacer_speed: Int, may_wait: Bool) -> Int {
  place = if member == @strongest { stride } else { -stride }
  most = pacer_speed / 10
  pacer_speed + ((gap + place) / seconds_to_close_gap).clamp(if may_wait { -most } else { 0 }, most)
}

// Where the pack can't fit side by side, a member who waited would block the pacer she's waiting
// for.
pub fn Pack.has_room_to_wait(self, narrows: [Narrow], position: Int) -> Bool {
  not narrows.any(narrow => {
    narrow.abreast < @members.size and narrow.from.millimeters <= position < narrow.to.millimeters
  })
}
