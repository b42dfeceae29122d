// Searches for a plan, by adding one pack at a time for as long as that safely lowers the score.

import ./candidates { Candidate }
import ./comparison { PlanTally }
import ./meet { Meet }

// On how many more days a runner may run out than she does with no packs, as a percentage of races.
pub type Risk = Int where 0 <= it <= 100

const heat_races = 20
const finalists = 10
const final_races = 100

// The search has days of its own, so that a lucky plan isn't judged on the days that picked it.
fn next_seed(seed: Int) -> Int {
  if seed == Int.max_value() { 0 } else { seed + 1 }
}

// Nobody rests, so the tally has each of our runners, packed or not.
fn try_packs(meet: Meet, packs: [Candidate], seed: Int, races: Int) -> PlanTally {
  comparison.run(Meet { ..meet, plans: [candidates.plan_of(meet, "", packs)] }, seed, races)[0]
}

// The claims' own `total_score` and `is_safe`, kept apart from the code that they check.
spec fn points(tally: PlanTally) -> Int { tally.standings.sum(standing => standing.score) }

spec fn is_within(tally: PlanTally, unpacked: PlanTally, more_days: Int) -> Bool {
  every at, runner in tally.runners {
    at < unpacked.runners.size
      and runner.ran_out_positions.size <= unpacked.runners[at].ran_out_positions.size + more_days
  }
}

fn is_safe(tally: PlanTally, unpacked: PlanTally, risk: Risk, races: Int) -> Bool {
  claim if result and races >= 0 { is_within(tally, unpacked, risk * races / 100) }

  for at, runner in tally.runners {
    more_days = runner.days_run_out() - unpacked.runners[at].days_run_out()
    if more_days * 100 > risk * races { return false }
  }

  true
}

// How the chosen packs fared with one more, which is at this position among the entrants.
data Attempt { at: Int, tally: PlanTally }

// Adds each entrant in turn to the chosen packs, and returns up to `count` that are safe, with the
// lowest total first. Equal totals stay in the entrants' order.
fn best_safe(
  meet: Meet,
  chosen: [Candidate],
  entrants: [Candidate],
  seed: Int,
  races: Int,
  risk: Risk,
  count: Size,
) -> List<Attempt> {
  // Each has its entrant's real tally, which is safe. Bounding `chosen.size` lets a caller's claim
  // write `chosen + [pack]`.
  claim every attempt in result {
    0 <= attempt.at < entrants.size
      and chosen.size < Size.max_items()
      and try_packs(meet, chosen + [entrants[attempt.at]], seed, races) == attempt.tally
      and is_within(attempt.tally, try_packs(meet, [], seed, races), risk * races / 100)
  }

  unpacked = try_packs(meet, [], seed, races)
  var best = List<Attempt>()
  for at, entrant in entrants {
    invariant every attempt in best {
      0 <= attempt.at < entrants.size
        and chosen.size < Size.max_items()
        and try_packs(meet, chosen + [entrants[attempt.at]], seed, races) == attempt.tally
        and is_within(attempt.tally, unpacked, risk * races / 100)
    }

    tally = try_packs(meet, chosen + [entrant], seed, races)
    if not is_safe(tally, unpacked, risk, races) { continue }

    // Keeping every tally until the end would take a lot of memory in a meet with many splits.
    best.push(Attempt { at, tally })
    best.sort_by(attempt => attempt.tally.total_score())
    best.truncate(count)
  }

  best
}

spec fn are_apart(packs: [Candidate], other: Candidate) -> Bool {
  every pack in packs {
    every id in pack.runners { not other.runners.has(id) }
  }
}

// Runs one round, and returns the pack to add, if any is worth it.
fn next_pack(meet: Meet, chosen: [Candidate], seed: Int, risk: Risk) -> Candidate? {
  claim if result is some(pack) {
    is_within(try_packs(meet, chosen + [pack], seed, 100), try_packs(meet, [], seed, 100), risk)
      and points(try_packs(meet, chosen + [pack], seed, 100))
        < points(try_packs(meet, chosen, seed, 100))
  }

  claim if result is some(pack) { are_apart(chosen, pack) }

  open = candidates.list(meet).filter(candidate => not chosen.any(pack => pack.overlaps(candidate)))
  prove every candidate in open { are_apart(chosen, candidate) }
  if open.is_empty() { return none }
  heat = best_safe(meet, chosen, open, seed, heat_races, risk, finalists)

  // The finalists go back in their first order, so that the heat doesn't settle a tie in the final.
  shortlist = heat.map(attempt => attempt.at).sorted().map(at => open[at])
  [winner] = best_safe(meet, chosen, shortlist, seed, final_races, risk, 1) else return none
  so_far = try_packs(meet, chosen, seed, final_races)
  if winner.tally.leads(so_far) { shortlist[winner.at] } else { none }
}

// Returns the packs in the order that they were chosen. `seed` is the report's.
pub fn choose_packs(meet: Meet, seed: Int, risk: Risk) -> List<Candidate> {
  // Over the 100 search races, they're safe for every runner, and score no worse than no packs.
  claim is_within(
    try_packs(meet, result, next_seed(seed), 100),
    try_packs(meet, [], next_seed(seed), 100),
    risk,
  )
  claim points(try_packs(meet, result, next_seed(seed), 100))
    <= points(try_packs(meet, [], next_seed(seed), 100))

  // Nobody is in two of them.
  claim every at, pack in result { are_apart(result[..at], pack) }

  // No race of the search is from the report's seed.
  claim before comparison.run(_, searched, _) { searched != seed }

  var chosen = List<Candidate>()
  while next_pack(meet, chosen, next_seed(seed), risk) is some(pack) { chosen.push(pack) }
  chosen
}
