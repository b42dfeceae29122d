// A picture of each runner's reserve along the course, under its hills and narrow stretches.

import unicode
import ./body { low_percent }
import ./comparison { PlanTally, RunnerTally }
import ./course { Course }
import ./meet { Meet }
import ./race { full_reserve_per_mille }
import ./traffic { Narrow }

const bars: List<Text> = ["▁", "▂", "▃", "▄", "▅", "▆", "▇", "█"]

const columns = 50

// Where on the course each column ends. The last is at the finish.
pub fn column_ends(course: Course) -> List<Int> {
  List.filled_by(columns, column => ((column + 1) * course.length).ceil_div(columns))
}

fn bar(height: Int, full: Int) -> Text {
  require 0 <= height <= full

  if height == 0 { bars[0] } else { bars[(height * bars.size).ceil_div(full) - 1] }
}

fn hills(course: Course) -> Text {
  heights = column_ends(course).map(end => course.elevation_at(end))
  sorted = heights.sorted()
  (bottom, top) = (sorted[0], sorted[sorted.size - 1])
  heights.map(height => bar(height - bottom, top - bottom)).join("")
}

// Each column has the fewest that can run abreast anywhere in it.
fn widths(course: Course, narrows: [Narrow]) -> Text {
  var row = "", start = 0
  for end in column_ends(course) {
    here = narrows.filter(narrow => narrow.from.millimeters < end and narrow.to.millimeters > start)
    row.add(match here.map(narrow => narrow.abreast).min() {
      none => " "
      some(abreast) if abreast <= 9 => "{abreast}"
      some(_) => "+"
    })

    start = end
  }

  row.trim_end()
}

// Marks the splits. One that would run into the label before it is left out.
fn axis(meet: Meet) -> Text {
  ends = column_ends(meet.setup.course)
  var row = ""
  for split in meet.splits {
    column = ends.partition_point(end => end < split.millimeters)
    if row.is_empty() or column > row.size { row = "{row.pad_end(column)}|{split.written}" }
  }

  row
}

fn reserves(meet: Meet, runner: RunnerTally, races: Int) -> Text {
  full = full_reserve_per_mille * races
  column_ends(meet.setup.course)
    .map(end => runner.reserve_sums[meet.reading_at(end)])
    .map(reserve => if reserve * 100 <= full * low_percent { "·" } else { bar(reserve, full) })
    .join("")
}

pub fn draw(meet: Meet, tallies: [PlanTally], races: Int) -> Text {
  var rows: List<List<Text>> = [["Hills", hills(meet.setup.course)]]
  if not meet.setup.narrows.is_empty() {
    rows.push(["Abreast", widths(meet.setup.course, meet.setup.narrows)])
  }

  for at, plan in tallies {
    rows.push([])
    rows.push([meet.plans[at].name, axis(meet)])
    for runner in plan.runners {
      rows.push(["  {meet.runners[runner.id].name}", reserves(meet, runner, races)])
    }
  }

  "Average reserve from start to finish (· is low)\n" + unicode.format_table(rows, [])
}
