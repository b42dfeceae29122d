// Ranks teams by their scores, and settles equal scores by the supplied tiebreaks.

part proofs/standings

import ./scoring { Finisher, Rules, Tiebreak }

// Teams that no tiebreak can separate share a place.
pub data Standing { score: Int, place: Int }

// The tiebreak rules, for the claims. `sheet` is the numbered order of finish, and `tied` has the
// teams that are still level.
spec fn counted(sheet: [Finisher], team: Int) -> [Int] {
  sheet
    .filter(runner => runner.team == team and runner.is_scorer)
    .map(runner => runner.place else 0)
}

spec fn wins_against(sheet: [Finisher], team: Int, rival: Int) -> Int {
  (ours, theirs) = (counted(sheet, team), counted(sheet, rival))
  range_list(0, ours.size).count(nth => nth < theirs.size and ours[nth] < theirs[nth])
}

// What a tiebreak compares. The lower figure wins.
spec fn figure(tiebreak: Tiebreak, sheet: [Finisher], tied: [Int], team: Int) -> Int {
  opaque
  places = counted(sheet, team)
  match tiebreak {
    :next_runner =>
      sheet.find_where(runner => runner.team == team and not runner.is_scorer) else sheet.size
    :last_scorer => places.last() else 0
    :all_but_last_scorer => places.sum() - (places.last() else 0)
    :first_runner => places.first() else 0
    :head_to_head => -tied.sum(rival => wins_against(sheet, team, rival))
  }
}

// The first tiebreak decides if it can. Otherwise the rest do, among the teams that it left level.
spec fn wins_tie(
  tiebreaks: [Tiebreak],
  sheet: [Finisher],
  tied: [Int],
  team: Int,
  rival: Int,
) -> Bool {
  decreases tiebreaks.size

  first = tiebreaks.first() else return false
  (ours, theirs) = (figure(first, sheet, tied, team), figure(first, sheet, tied, rival))
  if ours != theirs { return ours < theirs }
  still_tied = tied.filter(other => figure(first, sheet, tied, other) == ours)
  wins_tie(tiebreaks[1..], sheet, still_tied, team, rival)
}

spec fn level_on_points(scores: [Int?], team: Int) -> [Int] {
  require 0 <= team < scores.size

  range_list(0, scores.size).filter(other => scores[other] == scores[team])
}

spec fn is_above(
  tiebreaks: [Tiebreak],
  sheet: [Finisher],
  scores: [Int?],
  team: Int,
  rival: Int,
) -> Bool {
  require 0 <= team < scores.size, 0 <= rival < scores.size

  scores[team] is some(ours)
    and scores[rival] is some(theirs)
    and (ours < theirs
      or (ours == theirs
        and wins_tie(tiebreaks, sheet, level_on_points(scores, team), team, rival)))
}

// A complete team. It gets a mark for each tiebreak in turn, and the lower mark wins.
type Contender { score: Int, marks: List<Int> }

fn Contender.beats(self, other: Contender) -> Bool {
  @score < other.score or (@score == other.score and @marks < other.marks)
}

fn scorer_places(finishers: [Finisher], team: Int) -> List<Int> {
  claim result == counted(finishers, team)

  finishers
    .filter(finisher => finisher.team == team and finisher.is_scorer)
    .map(scorer => scorer.place else panic("a scorer has a place"))
}

// A team with no runner after its scorers comes behind every team that has one.
fn next_runner_position(finishers: [Finisher], team: Int) -> Int {
  finishers.find_where(finisher => finisher.team == team and not finisher.is_scorer)
    else finishers.size
}

// Sets first against first, second against second and so on.
fn matchups_won(finishers: [Finisher], team: Int, rival: Int) -> Int {
  claim result == wins_against(finishers, team, rival)

  ours = scorer_places(finishers, team)
  theirs = scorer_places(finishers, rival)
  var won = 0
  for rank, place in ours {
    if place < theirs[rank] { won += 1 }
  }

  won
}

// `tied` has the teams that are still level with this one. Head to head adds up the matchups
// against all of them, since three teams can each beat the next in a circle.
fn mark(tiebreak: Tiebreak, finishers: [Finisher], team: Int, tied: [Int]) -> Int {
  claim result == figure(tiebreak, finishers, tied, team)

  places = scorer_places(finishers, team)
  match tiebreak {
    :next_runner => next_runner_position(finishers, team)
    :last_scorer => places[places.size - 1]
    :all_but_last_scorer => places[..places.size - 1].sum()
    :first_runner => places[0]
    :head_to_head => -tied.sum(rival => matchups_won(finishers, team, rival))
  }
}

// Returns each team's marks, which are empty for an incomplete team.
fn tiebreak_marks(finishers: [Finisher], scores: [Int?], tiebreaks: [Tiebreak]) -> List<List<Int>> {
  claim result.size == scores.size
  claim every a in 0..scores.size {
    every b in 0..scores.size {
      if scores[a] is not none and scores[a] == scores[b] {
        (result[a] < result[b]) == wins_tie(tiebreaks, finishers, level_on_points(scores, a), a, b)
      }
    }
  }

  var marks = List.filled(scores.size, List<Int>())
  teams = List.filled_by(scores.size, team => team)
  for round, tiebreak in tiebreaks {
    // The marks so far and the remaining tiebreaks together settle each tie.
    invariant marks.size == scores.size
      and settled_so_far(tiebreaks, round, finishers, scores, marks)

    earlier = copy marks
    for team, score in scores {
      invariant marks.size == scores.size
      invariant every done in 0..team {
        if scores[done] is not none {
          marks[done]
            == earlier[done] + [figure(tiebreak, finishers, level(scores, earlier, done), done)]
        }
      }

      invariant every left in team..scores.size { marks[left] == earlier[left] }

      if score is none { continue }
      tied = teams.filter(other => scores[other] == score and earlier[other] == earlier[team])
      prove tied == level(scores, earlier, team)
      marks[team].push(mark(tiebreak, finishers, team, tied))
    }

    proof after_a_tiebreak(tiebreaks, round, finishers, scores, earlier, marks)
  }

  marks
}

// Returns each team's standing, which is none for an incomplete team.
pub fn rank(order: [Int], team_count: Size, rules: Rules) -> List<Standing?> {
  require every team in order { 0 <= team < team_count }
  claim result.size == team_count
  claim every team in 0..team_count {
    (result[team] is not none) == scoring.is_complete(order, rules, team)
      and if result[team] is some(standing) {
        standing.score == scoring.points(order, rules, team, order.size)
      }
  }

  // No tiebreak can overturn a score.
  claim every a in 0..team_count {
    every b in 0..team_count {
      if result[a] is some(low) and result[b] is some(high) and low.score < high.score {
        low.place < high.place
      }
    }
  }

  // Equal scores are settled by the supplied tiebreaks, in their order, and by nothing else. A
  // team's place is one more than the number of teams above it.
  spec sheet = scoring.number_places(order, team_count, rules)
  spec totals = scoring.team_scores(order, team_count, rules)
  claim every team in 0..team_count {
    if result[team] is some(standing) {
      standing.place
        == 1 + range_list(0, team_count)
          .count(rival => is_above(rules.tiebreaks, sheet, totals, rival, team))
    }
  }

  claim every a in 0..team_count {
    every b in 0..team_count {
      if result[a] is some(ours) and result[b] is some(theirs) {
        (ours.place < theirs.place) == is_above(rules.tiebreaks, sheet, totals, a, b)
      }
    }
  }

  scores = scoring.team_scores(order, team_count, rules)
  marks = tiebreak_marks(scoring.number_places(order, team_count, rules), scores, rules.tiebreaks)
  contenders = List.filled_by(team_count, team => {
    scores[team].map(score => Contender { score, marks: marks[team] })
  })

  prove every a in 0..team_count {
    every b in 0..team_count {
      if contenders[a] is some(ours) and contenders[b] is some(theirs) {
        (place_of(ours, contenders) < place_of(theirs, contenders))
          == is_above(rules.tiebreaks, sheet, totals, a, b)
      }
    }
  } by {
    places_follow_beating(contenders, a, b)
  }

  contenders.map(contender => contender.map(team => Standing {
    score: team.score,
    place: place_of(team, contenders),
  }))
}

fn place_of(team: Contender, contenders: [Contender?]) -> Int {
  1 + contenders.count(other => other is some(rival) and rival.beats(team))
}
