// Turns an order of finish into team scores. Throughout, `order` lists the team of each finisher,
// from the winner on, and teams are numbered from 0.

pub type Scorers = Int where it >= 1
pub type Displacers = Int where it >= 0

// Team places are numbered among the scorers and displacers of complete teams, and overall places
// among all the finishers.
pub type Numbering = team | overall

// standings.stet says what each of these compares.
pub type Tiebreak = next_runner | last_scorer | all_but_last_scorer | first_runner | head_to_head

pub data Rules {
  scorers: Scorers,           // how many of a team's runners add up to its score
  displacers: Displacers,     // how many more take up a place without scoring
  tiebreaks: List<Tiebreak>,  // tried in order
  places: Numbering = :team,
}

pub data Finisher { team: Int, place: Size?, is_scorer: Bool }

pub spec fn is_complete(order: [Int], rules: Rules, team: Int) -> Bool {
  order.count(other => other == team) >= rules.scorers
}

spec fn teammates_ahead(order: [Int], at: Int) -> Int {
  order[..at].count(other => other == order[at])
}

spec fn takes_place(order: [Int], rules: Rules, at: Int) -> Bool {
  rules.places is :overall
    or (is_complete(order, rules, order[at])
      and teammates_ahead(order, at) < rules.scorers + rules.displacers)
}

spec fn places_taken(order: [Int], rules: Rules, end: Int) -> Int {
  range_list(0, end).count(at => takes_place(order, rules, at))
}

spec fn scores(order: [Int], rules: Rules, at: Int) -> Bool {
  is_complete(order, rules, order[at]) and teammates_ahead(order, at) < rules.scorers
}

// The sum of the places of a team's scorers, among the first `end` finishers.
pub spec fn points(order: [Int], rules: Rules, team: Int, end: Int) -> Int {
  range_list(0, end).sum(at => {
    if order[at] == team and scores(order, rules, at) {
      1 + places_taken(order, rules, at)
    } else {
      0
    }
  })
}

// Gives each finisher her place, if she takes one up, and says whether it counts for her team.
pub fn number_places(order: [Int], team_count: Size, rules: Rules) -> List<Finisher> {
  require every team in order { 0 <= team < team_count }
  claim result.size == order.size
  claim every at in 0..order.size {
    result[at].team == order[at]
      and result[at].is_scorer == scores(order, rules, at)
      and (result[at].place is not none) == takes_place(order, rules, at)
      and if result[at].place is some(place) { place == 1 + places_taken(order, rules, at) }
  }

  // Nobody is charged more than where she finished, or as much as someone she beat.
  claim every at in 0..order.size {
    if result[at].place is some(place) { 1 <= place <= at + 1 }
  }

  claim every behind in 0..order.size {
    every at in 0..behind {
      if result[at].place is some(better) and result[behind].place is some(worse) { better < worse }
    }
  }

  var team_sizes = List<Int>.filled(team_count, 0)
  for at, team in order {
    invariant team_sizes.size == team_count
    invariant every each in 0..team_count {
      team_sizes[each] == order[..at].count(other => other == each)
    }

    team_sizes[team] += 1
  }

  var finishers = List<Finisher>(), finished = List<Int>.filled(team_count, 0), taken = 0
  for at, team in order {
    invariant finished.size == team_count
    invariant every each in 0..team_count {
      finished[each] == order[..at].count(other => other == each)
    }

    invariant taken == places_taken(order, rules, at)

    is_whole_team = team_sizes[team] >= rules.scorers
    has_place = rules.places is :overall
      or (is_whole_team and finished[team] - rules.scorers < rules.displacers)
    if has_place { taken += 1 }
    finishers.push(Finisher {
      team,
      place: if has_place { taken } else { none },
      is_scorer: is_whole_team and finished[team] < rules.scorers,
    })

    finished[team] += 1
  }

  finishers
}

// Returns each team's score, which is none for an incomplete team.
pub fn team_scores(order: [Int], team_count: Size, rules: Rules) -> List<Int?> {
  require every team in order { 0 <= team < team_count }
  claim result.size == team_count
  claim every team in 0..team_count {
    (result[team] is not none) == is_complete(order, rules, team)
      and if result[team] is some(score) { score == points(order, rules, team, order.size) }
  }

  finishers = number_places(order, team_count, rules)
  var totals = List<Int>.filled(team_count, 0)
  for at, finisher in finishers {
    invariant every team in 0..team_count { totals[team] == points(order, rules, team, at) }

    if finisher.is_scorer {
      totals[finisher.team] += finisher.place else panic("a scorer has a place")
    }
  }

  List.filled_by(team_count, team => {
    if order.count(other => other == team) >= rules.scorers { some(totals[team]) } else { none }
  })
}
