// The packs that the search for a plan tries.

import ./meet { Meet }
import ./packs { Pack, Plan }
import ./units { Length }

// `runners` has the fastest first.
pub data Candidate { runners: List<Int>, pacer: Int, until: Length }

// As many of our runners as the scorers and displacers together, fastest first.
fn ranking(meet: Meet) -> List<Int> {
  ranked = packs.fastest_first(meet.our_runners(), meet.setup.usual, meet.setup.course.length)

  // Either number may be as large as an Int can be.
  ranked[..meet.rules.scorers + min(meet.rules.displacers, ranked.size - meet.rules.scorers)]
}

// Lists them in the order that settles equal totals: the one that ends sooner, then the smaller
// one, then the one with faster runners, then the faster pacer.
pub fn list(meet: Meet) -> List<Candidate> {
  claim every candidate in result { meet.allows_pack_until(candidate.until.millimeters) }

  ranked = ranking(meet)
  var candidates = List<Candidate>()
  for until in meet.splits + [meet.setup.course.finish()] {
    if meet.is_too_short_for_pack(until) { continue }
    for size in 2..=ranked.size {
      for first in 0..=ranked.size - size {
        runners = ranked[first..first + size]
        for pacer in runners { candidates.push(Candidate { runners, pacer, until }) }
      }
    }
  }

  candidates
}

pub fn Candidate.overlaps(self, other: Candidate) -> Bool {
  @runners.any(id => other.runners.has(id))
}

// The plan that a meet file would give, if it listed these packs.
pub fn plan_of(meet: Meet, name: Str, chosen: [Candidate]) -> Plan {
  Plan {
    name,
    packs: chosen.map(pack => {
      Pack(
        pack.runners, pack.pacer, pack.until.millimeters, meet.setup.usual,
        meet.setup.course.length,
      )
    }),
  }
}
