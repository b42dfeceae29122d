const five_and_two = Rules { scorers: 5, displacers: 2, tiebreaks: [] }

// Reads an order of finish such as "ABBA", where A is team 0.
fn order_of(letters: Str) -> List<Int> { letters.bytes.map(letter => Int(letter) - Int('A')) }

test "a perfect score is 15, and two displacers push the other team to 50" {
  expect team_scores(order_of("AAAAAAABBBBB"), 2, five_and_two) == [15, 50]
}

test "an eighth runner displaces nobody" {
  expect team_scores(order_of("AAAAAAAAAABBBBB"), 2, five_and_two) == [15, 50]
}

test "an incomplete team doesn't score, and its runners take up no team places" {
  expect team_scores(order_of("CCCCABABABABAB"), 3, five_and_two) == [25, 30, none]
  expect team_scores([], 2, five_and_two) == [none, none]
}

test "with overall places everyone displaces, but an incomplete team still doesn't score" {
  rules = Rules { ..five_and_two, places: :overall }
  expect team_scores(order_of("CCCCABABABABAB"), 3, rules) == [45, 50, none]
  expect team_scores(order_of("AAAAAAAABBBBB"), 2, rules) == [15, 55]
}

type Team = Int where 0 <= it < 4
type Few = Int where 0 <= it <= 3

// Strikes runners from the results, as a scorer with a pencil would, and numbers those who are
// left.
test "matches scoring by hand" (teams: List<Team>, extra_scorers: Few, displacers: Few) {
  order = teams.map(team => Int(team))
  rules = Rules { scorers: 1 + extra_scorers, displacers, tiebreaks: [] }
  var sheet = order.filter(team => order.count(other => other == team) >= rules.scorers)
  for team in 0..4 {
    while sheet.count(other => other == team) > rules.scorers + displacers {
      _ = sheet.remove(sheet.find_last_where(other => other == team) else panic("it was counted"))
    }
  }

  for team, score in team_scores(order, 4, rules) {
    var places = List<Int>()
    for at, other in sheet {
      if other == team { places.push(at + 1) }
    }

    expect score == if places.is_empty() { none } else { some(places[..rules.scorers].sum()) }
  }
}
