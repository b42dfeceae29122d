import ./days
import ./helpers { short_meet, small_meet }

expect next_seed(1) == 2 and next_seed(-1) == 0 and next_seed(Int.max_value()) == 0

test "no day of the search is among the first 2,000 of the report" {
  seed = each(Int.min_value(), -1, 0, 1, Int.max_value())
  entered = meet.read(small_meet)
  searched = List.filled_by(final_races, at => {
    days.draw(entered.setup.usual, entered.variation, next_seed(seed), at + 1)
  })

  for number in 1..=2000 {
    expect not searched.has(days.draw(entered.setup.usual, entered.variation, seed, number))
  }
}

fn running_out(days_empty: [Int]) -> Showing { Showing { standings: [], days_empty } }

test "a runner may run out on as many more days as the risk allows, and no more" {
  (risk, races, allowed) = each((10, 20, 2), (10, 100, 10), (14, 20, 2), (15, 20, 3), (0, 100, 0))
  unpacked = running_out([9, 5])
  expect running_out([9 + allowed, 5 + allowed]).is_safe(unpacked, risk, races)
  expect not running_out([9 + allowed + 1, 0]).is_safe(unpacked, risk, races)
  expect not running_out([0, 5 + allowed + 1]).is_safe(unpacked, risk, races)
}

expect running_out([20]).is_safe(running_out([0]), 100, 20)

fn scoring(scores: [Int]) -> Showing {
  Showing { standings: scores.map(score => Standing { score, place: 1 }), days_empty: [] }
}

test "a pack has to be better, and by more than chance" {
  so_far = scoring([30, 60, 90])
  expect scoring([29, 58, 89]).beats(so_far)
  expect not scoring([31, 62, 91]).beats(so_far)
  expect not scoring([25, 62, 90]).beats(so_far)
  expect not so_far.beats(so_far)
}

test "a team with one counting runner gets no packs" {
  expect choose_packs(meet.read(short_meet([228, 232], scorers: 1)), 1, 100).is_empty()
}

test "a team that always wins gets no packs" {
  expect choose_packs(meet.read(short_meet([180, 182, 184], scorers: 3)), 1, 100).is_empty()
}

test "the team only chases its fastest runner if the coach accepts the risk" {
  (risk, pacer) = each((10, 7), (100, 4))
  entered = meet.read(short_meet([228, 238, 246, 276], scorers: 4))
  expect choose_packs(entered, 2, risk)
    == [Candidate { runners: [4, 5, 6, 7], pacer, until: entered.splits[0] }]
}
