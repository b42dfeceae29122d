// Reads the plans, and finds the runners whom they name.

import ../meet { Meet, shortest_pack }
import ../mistake { Mistake }
import ../names { check_distinct }
import ../packs { Pack, Plan }
import ../units { Length, meter }
import ./distances { check_on_course }
import ./format { PackEntry, PlanEntry }

pub fn check_names(entries: [PlanEntry]) {
  if entries.is_empty() {
    fail Mistake { message: "there has to be at least one plan" }
  }

  check_distinct(entries.map(plan => plan.name), "the plans")
}

fn find_ours(meet: Meet, name: Str, plan: Str) -> Int {
  meet.runners.find_where(
    runner => runner.team == meet.our_team and names.are_same(runner.name, name)
  )
    else fail Mistake {
      message: "plan \"{plan}\" names {name}, who isn't in {meet.teams[meet.our_team]}",
    }
}

fn find_starter(meet: Meet, name: Str, plan: Str, rests: [Int]) -> Int {
  id = find_ours(meet, name, plan)
  if rests.has(id) {
    fail Mistake {
      message: "plan \"{plan}\" rests {meet.runners[id].name}, but names her in a pack",
    }
  }

  id
}

fn check_pack_end(meet: Meet, until: Length, plan: Str) {
  if meet.is_too_short_for_pack(until) {
    fail Mistake {
      message: "a pack in plan \"{plan}\" ends at {until}, but has to last at least {shortest_pack / meter} m or the whole race, and end no later than the finish at {meet.setup.course.finish()}",
    }
  }

  check_on_course("a pack in plan \"{plan}\" ends", until, meet.setup.course)
}

fn read_pack(meet: Meet, entry: PackEntry, plan: Str, rests: [Int]) -> Pack {
  claim if succeeds {
    every id in rests { not result.members.has(id) and result.pacer != id }
  }

  check_pack_end(meet, entry.until, plan)
  members = if entry.runners is some(listed) {
    listed.map(name => find_starter(meet, name, plan, rests))
  } else {
    meet.our_starters(rests)
  }

  prove every id in members { not rests.has(id) }
  if members.size < 2 {
    fail Mistake { message: "a pack in plan \"{plan}\" needs at least two runners" }
  }

  pacer = if entry.pacer is some(name) { some(find_starter(meet, name, plan, rests)) } else { none }
  if pacer is some(id) and not members.has(id) {
    fail Mistake {
      message: "{meet.runners[id].name} paces a pack in plan \"{plan}\" that she isn't in",
    }
  }

  Pack(members, pacer, entry.until.millimeters, meet.setup.usual, meet.setup.course.length)
}

// It rests only our runners, and has none of them in a pack.
pub spec fn rests_soundly(meet: Meet, plan: Plan) -> Bool {
  every id in plan.rests {
    0 <= id < meet.runners.size
      and meet.runners[id].team == meet.our_team
      and every pack in plan.packs { not pack.members.has(id) and pack.pacer != id }
  }
}

pub fn read_plan(meet: Meet, entry: PlanEntry) -> Plan {
  claim if succeeds { rests_soundly(meet, result) }

  rests = entry.rests.map(name => find_ours(meet, name, entry.name)).sorted()
  check_distinct(rests.map(id => meet.runners[id].name), "the rests of plan \"{entry.name}\"")
  plan = Plan {
    name: entry.name,
    packs: entry.packs.map(pack => read_pack(meet, pack, entry.name, rests)),
    rests,
  }

  packed = plan.packs.flat_map(pack => pack.members.map(id => meet.runners[id].name))
  check_distinct(packed, "the packs of plan \"{plan.name}\"")
  plan
}
