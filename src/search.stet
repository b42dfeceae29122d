// Searches for a plan, by adding one pack at a time for as long as that safely lowers the score.

import ./candidates { Candidate }
import ./comparison
import ./meet { Meet }
import ./standings { Standing }

// On how many more days a runner may run out than she does with no packs, as a percentage of races.
pub type Risk = Int where 0 <= it <= 100

const heat_races = 20
const finalists = 10
const final_races = 100

// The search has days of its own, so that a lucky plan isn't judged on the days that picked it.
fn next_seed(seed: Int) -> Int {
  if seed == Int.max_value() { 0 } else { seed + 1 }
}

// How some packs fared. `days_empty` has a count for each of our runners, packed or not.
type Showing { standings: List<Standing>, days_empty: List<Int> }

fn try_packs(meet: Meet, packs: [Candidate], seed: Int, races: Int) -> Showing {
  totals =
    comparison.run(Meet { ..meet, plans: [candidates.plan_of(meet, "", packs)] }, seed, races)[0]
  Showing {
    standings: totals.standings,
    days_empty: totals.runners.map(runner => runner.ran_out_positions.size),
  }
}

spec fn Showing.points(self) -> Int { @standings.sum(standing => standing.score) }

spec fn Showing.is_within(self, unpacked: Showing, more_days: Int) -> Bool {
  every at, days in @days_empty {
    at < unpacked.days_empty.size and days <= unpacked.days_empty[at] + more_days
  }
}

fn Showing.total(self) -> Int { @standings.sum(standing => standing.score) }

fn Showing.is_safe(self, unpacked: Showing, risk: Risk, races: Int) -> Bool {
  for at, days in @days_empty {
    if (days - unpacked.days_empty[at]) * 100 > risk * races { return false }
  }

  true
}

fn Showing.beats(self, other: Showing) -> Bool {
  @total() < other.total() and comparison.difference(@standings, other.standings).is_beyond_chance
}

// Adds each entrant in turn to the chosen packs, and returns the positions of those that are safe,
// with the lowest total first. Equal totals stay in the entrants' order.
fn rank_safe(
  meet: Meet,
  chosen: [Candidate],
  entrants: [Candidate],
  seed: Int,
  races: Int,
  risk: Risk,
) -> List<Int> {
  claim every at in result {
    0 <= at < entrants.size
      and try_packs(meet, chosen + [entrants[at]], seed, races)
        .is_within(try_packs(meet, [], seed, races), risk * races / 100)
  }

  unpacked = try_packs(meet, [], seed, races)
  showings = entrants.map(entrant => try_packs(meet, chosen + [entrant], seed, races))
  List
    .filled_by(entrants.size, at => at)
    .filter(at => showings[at].is_safe(unpacked, risk, races))
    .sorted_by(at => showings[at].total())
}

spec fn are_apart(packs: [Candidate], other: Candidate) -> Bool {
  every pack in packs {
    every id in pack.runners { not other.runners.has(id) }
  }
}

// Runs one round, and returns the pack to add, if any is worth it.
fn next_pack(meet: Meet, chosen: [Candidate], seed: Int, risk: Risk) -> Candidate? {
  claim if result is some(pack) {
    try_packs(meet, chosen + [pack], seed, 100).is_within(try_packs(meet, [], seed, 100), risk)
      and try_packs(meet, chosen + [pack], seed, 100).points()
        < try_packs(meet, chosen, seed, 100).points()
  }

  claim if result is some(pack) { are_apart(chosen, pack) }

  open = candidates.list(meet).filter(candidate => not chosen.any(pack => pack.overlaps(candidate)))
  prove every candidate in open { are_apart(chosen, candidate) }
  if open.is_empty() { return none }
  heat = rank_safe(meet, chosen, open, seed, heat_races, risk)

  // The finalists go back in their first order, so that the heat doesn't settle a tie in the final.
  shortlist = heat.first_items(finalists).sorted().map(at => open[at])
  winner = shortlist[try rank_safe(meet, chosen, shortlist, seed, final_races, risk).first()]
  so_far = try_packs(meet, chosen, seed, final_races)
  if try_packs(meet, chosen + [winner], seed, final_races).beats(so_far) { winner } else { none }
}

// Returns the packs in the order that they were chosen. `seed` is the report's.
pub fn choose_packs(meet: Meet, seed: Int, risk: Risk) -> List<Candidate> {
  // Over the 100 search races, they're safe for every runner, and score no worse than no packs.
  claim try_packs(meet, result, next_seed(seed), 100)
    .is_within(try_packs(meet, [], next_seed(seed), 100), risk)
  claim try_packs(meet, result, next_seed(seed), 100).points()
    <= try_packs(meet, [], next_seed(seed), 100).points()

  // Nobody is in two of them.
  claim every at, pack in result { are_apart(result[..at], pack) }

  // No race of the search is from the report's seed.
  claim before comparison.run(_, searched, _) { searched != seed }

  var chosen = List<Candidate>()
  while next_pack(meet, chosen, next_seed(seed), risk) is some(pack) { chosen.push(pack) }
  chosen
}
