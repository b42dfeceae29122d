import random
import ./scoring { Numbering }

// Returns the team places for an order of finish such as "ABBA", where A is team 0.
fn places(letters: Str, scorers: Int, tiebreaks: [Tiebreak]) -> List<Int?> {
  order = letters.bytes.map(letter => Int(letter) - Int('A'))
  team_count = 1 + (order.max() else panic("somebody finished"))
  rank(order, team_count, Rules { scorers, displacers: 2, tiebreaks })
    .map(standing => standing?.place)
}

// Both teams score 28: A with 1, 2, 6, 8 and 11, and B with 3, 4, 5, 7 and 9.
const level = "AABBBABABBAA"

test "equal scores share a place if there's no tiebreak" {
  expect places(level, 5, []) == [1, 1]
  expect places("ABBACC", 2, []) == [1, 1, 3]
}

test "each tiebreak compares its own runners" {
  expect places(level, 5, [:next_runner]) == [2, 1]
  expect places(level, 5, [:last_scorer]) == [2, 1]
  expect places(level, 5, [:all_but_last_scorer]) == [1, 2]
  expect places(level, 5, [:first_runner]) == [1, 2]
  expect places(level, 5, [:head_to_head]) == [2, 1]
}

test "the first tiebreak that separates two teams decides" {
  expect places(level, 5, [:first_runner, :next_runner]) == [1, 2]
  expect places(level, 5, [:next_runner, :first_runner]) == [2, 1]
  expect places("ABBA", 2, [:next_runner, :head_to_head]) == [1, 1]
  expect places("ABBA", 2, [:next_runner, :head_to_head, :last_scorer]) == [2, 1]
}

test "a team with a next runner beats one without" {
  expect places("ABBAA", 2, [:next_runner, :last_scorer]) == [1, 2]
  expect places("ABBAB", 2, [:next_runner, :first_runner]) == [2, 1]
}

test "three teams that beat each other in a circle stay level head to head" {
  expect places("ABCCABBCA", 3, [:head_to_head]) == [1, 1, 1]
  expect places("ABCCABBCA", 3, [:head_to_head, :last_scorer]) == [3, 1, 2]
}

test "head to head leaves out a team that an earlier tiebreak separated" {
  // All three score 15. Only B has a fourth runner, and then C wins two of three matchups with A.
  expect places("ABCCABBCAB", 3, [:next_runner, :head_to_head]) == [3, 1, 2]
}

test "an incomplete team has no place, even if it finishes first" {
  expect places("AABBB", 3, [:first_runner]) == [none, 1]
}

type Team = Int where 0 <= it < 4

test "a team's place is one more than the number of teams above it" (
  teams: List<Team>,
  tiebreaks: List<Tiebreak>,
) {
  rules = Rules { scorers: 2, displacers: 1, tiebreaks }
  ranked = rank(teams.map(team => Int(team)), 4, rules).filter_map(standing => standing)
  for standing in ranked {
    expect standing.place == 1 + ranked.count(other => other.place < standing.place)
  }
}

// A team's card, as an official would fill it in. `next` is where its first non-scorer finished.
data Card { team: Int, places: List<Int>, next: Int? }

fn Card.wins_over(self, tied: [Card]) -> Int {
  tied.sum(
    rival => List.filled_by(@places.size, nth => @places[nth] < rival.places[nth]).count(won => won)
  )
}

// README.md's table of tiebreaks.
fn Card.is_better(self, other: Card, tiebreak: Tiebreak, tied: [Card]) -> Bool {
  last = @places.size - 1
  match tiebreak {
    :next_runner =>
      @next is some(ours) and (other.next is none or (other.next is some(theirs) and ours < theirs))
    :last_scorer => @places[last] < other.places[last]
    :all_but_last_scorer => @places[..last].sum() < other.places[..last].sum()
    :first_runner => @places[0] < other.places[0]
    :head_to_head => @wins_over(tied) > other.wins_over(tied)
  }
}

fn Card.place_among(self, cards: [Card], tiebreaks: [Tiebreak]) -> Int {
  var place = 1 + cards.count(other => other.places.sum() < @places.sum())
  var tied = cards.filter(other => other.places.sum() == @places.sum())
  for tiebreak in tiebreaks {
    place += tied.count(other => other.is_better(self, tiebreak, tied))
    tied = tied.filter(
      other => not other.is_better(self, tiebreak, tied) and not @is_better(other, tiebreak, tied)
    )
  }

  place
}

fn cards_for(order: [Int], team_count: Size, rules: Rules) -> List<Card> {
  var cards = List.filled_by(team_count, team => Card { team, places: [], next: none })
  for at, finisher in scoring.number_places(order, team_count, rules) {
    edit card = cards[finisher.team]
    if card.places.size < rules.scorers {
      card.places.push(finisher.place else 0)
    } else if card.next is none {
      card.next = at
    }
  }

  cards.filter(card => card.places.size == rules.scorers)
}

type Few = Int where 0 <= it <= 3

// Each team has one finisher in each wave of four, which makes ties of two, three and four common.
test "matches an official who settles ties by hand" (
  seed: Int,
  tiebreaks: List<Tiebreak>,
  extra_scorers: Few,
  displacers: Few,
  numbering: Numbering,
) {
  rules = Rules { scorers: 2 + extra_scorers, displacers, tiebreaks, places: numbering }
  var rng = random.new(seed)
  for _ in 0..20 {
    var order = List<Int>(), wave = [0, 1, 2, 3]
    for _ in 0..=rules.scorers {
      rng.shuffle(edit wave)
      order.extend(wave)
    }

    order.truncate(order.size - rng.below(6))  // Some have no next runner, and one may be short.
    cards = cards_for(order, 4, rules)
    expect rank(order, 4, rules).filter_map(standing => standing?.place)
      == cards.map(card => card.place_among(cards, tiebreaks))
  }
}
