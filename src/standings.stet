// Ranks teams by their scores, and settles equal scores by the supplied tiebreaks.

import ./scoring { Finisher, Rules, Tiebreak }

// Teams that no tiebreak can separate share a place.
pub data Standing { score: Int, place: Int }

// A complete team. It gets a mark for each tiebreak in turn, and the lower mark wins.
type Contender { score: Int, marks: List<Int> }

fn Contender.beats(self, other: Contender) -> Bool {
  @score < other.score or (@score == other.score and @marks < other.marks)
}

fn scorer_places(finishers: [Finisher], team: Int) -> List<Int> {
  finishers
    .filter(finisher => finisher.team == team and finisher.is_scorer)
    .map(scorer => scorer.place else panic("a scorer has a place"))
}

// A team with no runner after its scorers comes behind every team that has one.
fn next_runner_position(finishers: [Finisher], team: Int) -> Int {
  finishers.find_where(finisher => finisher.team == team and not finisher.is_scorer)
    else finishers.size
}

// Sets first against first, second against second and so on.
fn matchups_lost(finishers: [Finisher], team: Int, rival: Int) -> Int {
  ours = scorer_places(finishers, team)
  theirs = scorer_places(finishers, rival)
  var lost = 0
  for rank, place in ours {
    if theirs[rank] < place { lost += 1 }
  }

  lost
}

// `tied` has the teams that are still level with this one. Head to head adds up the matchups
// against all of them, since three teams can each beat the next in a circle.
fn mark(tiebreak: Tiebreak, finishers: [Finisher], team: Int, tied: [Int]) -> Int {
  places = scorer_places(finishers, team)
  match tiebreak {
    :next_runner => next_runner_position(finishers, team)
    :last_scorer => places[places.size - 1]
    :all_but_last_scorer => places[..places.size - 1].sum()
    :first_runner => places[0]
    :head_to_head => tied.sum(rival => matchups_lost(finishers, team, rival))
  }
}

// Returns each team's marks, which are empty for an incomplete team.
fn tiebreak_marks(finishers: [Finisher], scores: [Int?], tiebreaks: [Tiebreak]) -> List<List<Int>> {
  var marks = List.filled(scores.size, List<Int>())
  teams = List.filled_by(scores.size, team => team)
  for tiebreak in tiebreaks {
    earlier = copy marks
    for team, score in scores {
      if score is none { continue }
      tied = teams.filter(other => scores[other] == score and earlier[other] == earlier[team])
      marks[team].push(mark(tiebreak, finishers, team, tied))
    }
  }

  marks
}

// Returns each team's standing, which is none for an incomplete team.
pub fn rank(order: [Int], team_count: Size, rules: Rules) -> List<Standing?> {
  require every team in order { 0 <= team < team_count }
  claim result.size == team_count
  claim every team in 0..team_count {
    (result[team] is not none) == scoring.is_complete(order, rules, team)
      and if result[team] is some(standing) {
        standing.score == scoring.points(order, rules, team, order.size)
      }
  }

  // No tiebreak can overturn a score.
  claim every a in 0..team_count {
    every b in 0..team_count {
      if result[a] is some(low) and result[b] is some(high) and low.score < high.score {
        low.place < high.place
      }
    }
  }

  scores = scoring.team_scores(order, team_count, rules)
  marks = tiebreak_marks(scoring.number_places(order, team_count, rules), scores, rules.tiebreaks)
  contenders = List.filled_by(team_count, team => {
    scores[team].map(score => Contender { score, marks: marks[team] })
  })

  contenders.map(contender => contender.map(team => Standing {
    score: team.score,
    place: place_of(team, contenders),
  }))
}

fn place_of(team: Contender, contenders: [Contender?]) -> Int {
  1 + contenders.count(other => other is some(rival) and rival.beats(team))
}
