import ./comparison
import ./helpers { small_meet }

test "a row has a runner's averages, and says how often if it isn't always" {
  entered = meet.read(small_meet)
  cleo = RunnerTotals {
    id: 5,
    times: entered.setup.marks.map(mark => 4 * if mark == units.mile { 400_000 } else { 505_000 }),
    reserves: entered.setup.marks.map(mark => if mark == units.mile { 4 * 250 } else { 0 }),
    finishes: 26,
    low: Occurrences { count: 4, positions: 4 * units.mile },
    empty: Occurrences { count: 1, positions: 1_900_000 },
  }

  expect row_for(entered, cleo, 4)
    == ["Cleo", "6:40  25%", "8:25", "6.5", "1.00 mi", "1.18 mi on 25% of days"]
  expect where_and_how_often(Occurrences {}, 4, :mi) == "never"
}

test "the table has a row for each of our runners" {
  entered = meet.read(small_meet)
  text = table_for(entered, comparison.run(entered, 1, 2)[0], 2)
  expect text.lines().map(line => line.cut(' ').0) == ["Runner", "Ada", "Bea", "Cleo"]
}
