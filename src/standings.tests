// Returns the team places for an order of finish such as "ABBA", where A is team 0.
fn places(letters: Str, scorers: Int, tiebreaks: [Tiebreak]) -> List<Int?> {
  order = letters.bytes.map(letter => Int(letter) - Int('A'))
  team_count = 1 + (order.max() else panic("somebody finished"))
  rank(order, team_count, Rules { scorers, displacers: 2, tiebreaks })
    .map(standing => standing?.place)
}

// Both teams score 28: A with 1, 2, 6, 8 and 11, and B with 3, 4, 5, 7 and 9.
const level = "AABBBABABBAA"

test "equal scores share a place if there's no tiebreak" {
  expect places(level, 5, []) == [1, 1]
  expect places("ABBACC", 2, []) == [1, 1, 3]
}

test "each tiebreak compares its own runners" {
  expect places(level, 5, [:next_runner]) == [2, 1]
  expect places(level, 5, [:last_scorer]) == [2, 1]
  expect places(level, 5, [:all_but_last_scorer]) == [1, 2]
  expect places(level, 5, [:first_runner]) == [1, 2]
  expect places(level, 5, [:head_to_head]) == [2, 1]
}

test "the first tiebreak that separates two teams decides" {
  expect places(level, 5, [:first_runner, :next_runner]) == [1, 2]
  expect places(level, 5, [:next_runner, :first_runner]) == [2, 1]
  expect places("ABBA", 2, [:next_runner, :head_to_head]) == [1, 1]
  expect places("ABBA", 2, [:next_runner, :head_to_head, :last_scorer]) == [2, 1]
}

test "a team with a next runner beats one without" {
  expect places("ABBAA", 2, [:next_runner, :last_scorer]) == [1, 2]
  expect places("ABBAB", 2, [:next_runner, :first_runner]) == [2, 1]
}

test "three teams that beat each other in a circle stay level head to head" {
  expect places("ABCCABBCA", 3, [:head_to_head]) == [1, 1, 1]
  expect places("ABCCABBCA", 3, [:head_to_head, :last_scorer]) == [3, 1, 2]
}

test "head to head leaves out a team that an earlier tiebreak separated" {
  // All three score 15. Only B has a fourth runner, and then C wins two of three matchups with A.
  expect places("ABCCABBCAB", 3, [:next_runner, :head_to_head]) == [3, 1, 2]
}

test "an incomplete team has no place, even if it finishes first" {
  expect places("AABBB", 3, [:first_runner]) == [none, 1]
}

type Team = Int where 0 <= it < 4

test "a team's place is one more than the number of teams above it" (
  teams: List<Team>,
  tiebreaks: List<Tiebreak>,
) {
  rules = Rules { scorers: 2, displacers: 1, tiebreaks }
  ranked = rank(teams.map(team => Int(team)), 4, rules).filter_map(standing => standing)
  for standing in ranked {
    expect standing.place == 1 + ranked.count(other => other.place < standing.place)
  }
}
