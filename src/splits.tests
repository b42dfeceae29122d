import ./comparison
import ./drafts { pack, small_meet, small_meet_packing }
import ./results

test "a row has a runner's averages, and says how often if it isn't always" {
  entered = small_meet.read()
  cleo = RunnerTally {
    id: 5,
    time_sums: entered.setup.checkpoints.map(
      checkpoint => 4 * if checkpoint == units.mile { 400_000 } else { 505_000 }
    ),
    reserve_sums: entered.setup.checkpoints.map(checkpoint => if checkpoint == units.mile {
      4 * 250
    } else {
      0
    }),
    place_sum: 26,
    low_positions: List.filled(4, units.mile),
    ran_out_positions: [1_900_000],
  }

  expect row_for(entered, cleo, 4)
    == ["Cleo", "6:40  25%", "8:25", "6.5", "1.00 mi", "1.18 mi on 25% of days"]
  expect where_and_how_often([], 4, :mi) == "never"
}

test "the table has a row for each of our runners" {
  entered = small_meet.read()
  text = table_for(entered, comparison.run(entered, 1, 2)[0], 2)
  expect text.lines().map(line => line.cut(' ').0) == ["Runner", "Ada", "Bea", "Cleo"]
}

// The figures in a cell such as "0.88-1.09 mi on 3% of days", each with its unit.
fn places_in(cell: Str) -> List<Text> {
  [figures, unit, ..] = cell.words().list() else return []
  figures.split('-').map(figure => "{figure} {unit}")
}

// Drops the earliest and the latest once for each ten, and gives the first and last that remain.
fn ends_by_hand(places: [Int], unit: Unit) -> List<Text> {
  var left = places.sorted()
  for _ in 0..places.size / 10 { left = copy left[1..left.size - 1] }
  var ends = [left.first(), left.last()].filter_map(end => end.map(at => unit.distance(at)))
  ends.dedup()
  ends
}

type Races = Int where 1 <= it <= 32
type Hundreds = Int where 1 <= it <= 20  // of meters

test "every place in the table is one where it happened, at an end of the middle 80% of the days" (
  races: Races,
  seed: Int,
  until: Hundreds,
  unit: Unit,
) {
  chase = small_meet_packing([pack("{until * 100} m", pacer: "Ada")])
  entered = Meet { ..chase.read(), unit }
  outcomes = List.filled_by(races, at => results.run_plans(entered, seed, at + 1)[1].outcome)
  for runner in comparison.run(entered, seed, races)[1].runners {
    [.., low_cell, run_out_cell] = row_for(entered, runner, races) else panic("it has those")
    lows = outcomes.filter_map(outcome => outcome.traces[runner.id].low_at)
    run_outs = outcomes.filter_map(outcome => outcome.traces[runner.id].ran_out_at)
    for (cell, happened) in [(low_cell, lows), (run_out_cell, run_outs)] {
      expect places_in(cell).all(place => happened.any(at => unit.distance(at) == place))
      expect places_in(cell) == ends_by_hand(happened, unit)
    }
  }
}
