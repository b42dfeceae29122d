// The plan that the search chose, ready to paste, and the report that compares it with the others.

import json
import ./candidates { Candidate }
import ./meet { Meet }
import ./names
import ./report
import ./search { Risk }

fn free_name(meet: Meet) -> Text {
  var name = "Suggested", number = 1
  while meet.plans.any(plan => names.are_same(plan.name, name)) {
    number += 1
    name = "Suggested {number}"
  }

  name
}

fn pack_json(meet: Meet, pack: Candidate) -> Text {
  runners = pack.runners.map(id => json.quote(meet.runners[id].name)).join(", ")
  (pacer, until) = (json.quote(meet.runners[pack.pacer].name), json.quote(pack.until.written))
  "\{\"runners\": [{runners}], \"pacer\": {pacer}, \"until\": {until}}"
}

fn plan_json(meet: Meet, name: Str, chosen: [Candidate]) -> Text {
  packs = chosen.map(pack => pack_json(meet, pack)).join(", ")
  "\{\"name\": {json.quote(name)}, \"packs\": [{packs}]}"
}

fn present(meet: Meet, chosen: [Candidate], seed: Int, races: Int) -> Text {
  plan = candidates.plan_of(meet, free_name(meet), chosen)
  if meet.plans.first_where(own => own.is_same_as(plan)) is some(own) {
    return "The search chose a plan that you already have: {own.name}.\n\n"
      + report.compare(meet, seed, races)
  }

  "Add this to your plans:\n{plan_json(meet, plan.name, chosen)}\n\n"
    + report.compare(Meet { ..meet, plans: meet.plans + [plan] }, seed, races)
}

pub fn suggest(meet: Meet, seed: Int, races: Int, risk: Risk) -> Text {
  // The search keeps off the days of the seed that it's given, and those are the ones reported on.
  claim before search.choose_packs(_, avoided, allowed) { avoided == seed and allowed == risk }
  claim before report.compare(_, reported, count) { reported == seed and count == races }

  if meet.our_runners().size < meet.rules.scorers {
    return "{meet.teams[meet.our_team]} is incomplete, so there is no plan to suggest.\n"
  }

  present(meet, search.choose_packs(meet, seed, risk), seed, races)
}
