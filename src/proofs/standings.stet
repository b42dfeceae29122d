// Why comparing lists of marks is the same as trying the tiebreaks one after another.

part of standings

// The teams with the same score and the same marks as this one.
spec fn level(scores: [Int?], marks: [List<Int>], team: Int) -> [Int] {
  range_list(0, scores.size)
    .filter(other => scores.get(other) == scores.get(team) and marks.get(other) == marks.get(team))
}

// After some rounds, a tie is either settled by the marks or left to the remaining tiebreaks.
spec fn settled_so_far(
  tiebreaks: [Tiebreak],
  rounds: Int,
  sheet: [Finisher],
  scores: [Int?],
  marks: [List<Int>],
) -> Bool {
  require marks.size == scores.size, 0 <= rounds <= tiebreaks.size

  every a in 0..scores.size {
    every b in 0..scores.size {
      if scores[a] is not none and scores[a] == scores[b] {
        marks[a].size == rounds
          and wins_tie(tiebreaks, sheet, level_on_points(scores, a), a, b)
            == (marks[a] < marks[b]
              or (marks[a] == marks[b]
                and wins_tie(tiebreaks[rounds..], sheet, level(scores, marks, a), a, b)))
      }
    }
  }
}

proof fn one_more_mark(a: [Int], b: [Int], x: Int, y: Int) {
  require a.size == b.size
  claim (a + [x] < b + [y]) == (a < b or (a == b and x < y))
  claim (a + [x] == b + [y]) == (a == b and x == y)
}

spec fn marked(
  tiebreak: Tiebreak,
  sheet: [Finisher],
  scores: [Int?],
  earlier: [List<Int>],
  marks: [List<Int>],
) -> Bool {
  earlier.size == scores.size and marks.size == scores.size and every team in 0..scores.size {
    if scores[team] is not none {
      marks[team] == earlier[team] + [figure(tiebreak, sheet, level(scores, earlier, team), team)]
    }
  }
}

proof fn same_level(scores: [Int?], marks: [List<Int>], a: Int, b: Int) {
  require marks.size == scores.size, 0 <= a < scores.size, 0 <= b < scores.size
  claim if scores[a] == scores[b] and marks[a] == marks[b] {
    level(scores, marks, a) == level(scores, marks, b)
  }
}

proof fn level_narrows(
  tiebreak: Tiebreak,
  sheet: [Finisher],
  scores: [Int?],
  earlier: [List<Int>],
  marks: [List<Int>],
  team: Int,
) {
  require marked(tiebreak, sheet, scores, earlier, marks),
    0 <= team < scores.size,
    scores[team] is not none

  spec tied = level(scores, earlier, team)
  claim level(scores, marks, team) == tied.filter(
    other => figure(tiebreak, sheet, tied, other) == figure(tiebreak, sheet, tied, team)
  )

  prove every other in 0..scores.size {
    if scores[other] == scores[team] {
      (marks[other] == marks[team])
        == (earlier[other] == earlier[team]
          and figure(tiebreak, sheet, tied, other) == figure(tiebreak, sheet, tied, team))
    }
  }

  filter_twice(
    range_list(0, scores.size),
    other => scores.get(other) == scores.get(team) and earlier.get(other) == earlier.get(team),
    other => figure(tiebreak, sheet, tied, other) == figure(tiebreak, sheet, tied, team),
    other => scores.get(other) == scores.get(team) and marks.get(other) == marks.get(team),
  )
}

proof fn after_a_tiebreak(
  tiebreaks: [Tiebreak],
  round: Int,
  sheet: [Finisher],
  scores: [Int?],
  earlier: [List<Int>],
  marks: [List<Int>],
) {
  require 0 <= round < tiebreaks.size, marked(tiebreaks[round], sheet, scores, earlier, marks)
  require settled_so_far(tiebreaks, round, sheet, scores, earlier)
  claim settled_so_far(tiebreaks, round + 1, sheet, scores, marks)

  prove every a in 0..scores.size {
    every b in 0..scores.size {
      if scores[a] is not none and scores[a] == scores[b] {
        marks[a].size == round + 1
          and wins_tie(tiebreaks, sheet, level_on_points(scores, a), a, b)
            == (marks[a] < marks[b]
              or (marks[a] == marks[b]
                and wins_tie(tiebreaks[round + 1..], sheet, level(scores, marks, a), a, b)))
      }
    }
  } by {
    same_level(scores, earlier, a, b)
    level_narrows(tiebreaks[round], sheet, scores, earlier, marks, a)
    one_more_mark(earlier[a], earlier[b], marks[a][round], marks[b][round])
  }
}

proof fn filter_twice(
  xs: [Int],
  first: fn(Int) -> Bool,
  second: fn(Int) -> Bool,
  both: fn(Int) -> Bool,
) {
  require every x in xs { both(x) == (first(x) and second(x)) }
  claim xs.filter(first).filter(second) == xs.filter(both)
}

proof fn places_follow_beating(contenders: [Contender?], a: Int, b: Int) {
  require 0 <= a < contenders.size, 0 <= b < contenders.size
  claim if contenders[a] is some(ours) and contenders[b] is some(theirs) {
    (contenders.count(other => other is some(rival) and rival.beats(ours))
        < contenders.count(other => other is some(rival) and rival.beats(theirs)))
      == ours.beats(theirs)
  }
}
