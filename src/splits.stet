// Target splits for one plan, and where each runner's reserve gets low.

import unicode
import ./body { low_percent }
import ./comparison { PlanTally, RunnerTally }
import ./figures { average, middle_range, percent }
import ./meet { Meet }
import ./pacing { final_sprint }
import ./race { full_reserve_per_mille }
import ./units { Unit, meter }

pub const legend: Text = """
  A split is her average time from the start, with the reserve that she has left. The reserve is
  low at {low_percent}%, and runs out if it's empty more than {final_sprint / meter} m from the finish.
  A range of places covers the middle 80% of the days on which it happened.

  """

// Says between which places it usually happened, and how often if that isn't every time.
fn where_and_how_often(positions: [Int], races: Int, unit: Unit) -> Text {
  if positions.is_empty() { return "never" }
  (first, last) = middle_range(positions)
  places = unit.range(first, last)
  if positions.size == races {
    places
  } else {
    "{places} on {percent(positions.size, races)} of days"
  }
}

fn row_for(meet: Meet, runner: RunnerTally, races: Int) -> List<Text> {
  var row: List<Text> = [meet.runners[runner.id].name]
  for split in meet.splits {
    checkpoint = meet.reading_at(split.millimeters)
    reserve = percent(runner.reserve_sums[checkpoint], full_reserve_per_mille * races)
    row.push("{units.clock(runner.time_sums[checkpoint] / races)} {reserve.pad_start(4)}")
  }

  row + [
    units.clock(runner.time_sums[meet.reading_at(meet.setup.course.length)] / races),
    average(runner.place_sum, races),
    where_and_how_often(runner.low_positions, races, meet.unit),
    where_and_how_often(runner.ran_out_positions, races, meet.unit),
  ]
}

pub fn table_for(meet: Meet, plan: PlanTally, races: Int) -> Text {
  var header: List<Text> = ["Runner"], alignments: List<unicode.Align> = [:left]
  header.append(meet.splits.map(split => split.written))
  header.append(["Finish", "Overall", "Reserve low at", "Runs out at"])
  alignments.grow_by(meet.splits.size + 2, :right)
  unicode.format_table(
    [header] + plan.runners.map(runner => row_for(meet, runner, races)),
    alignments,
  )
}
