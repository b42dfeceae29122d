// Shares, averages and ranges as the reports print them.

// Only all or none is shown as 100% or 0%.
pub fn percent(count: Int, total: Int) -> Text {
  rounded = (200 * count + total) / (2 * total)
  if rounded == 0 and count > 0 { return "<1%" }
  if rounded == 100 and count < total { return ">99%" }
  "{rounded}%"
}

pub fn average(sum: Int, count: Int) -> Text { (F64(sum) / F64(count)).to_fixed(1) }

// The lowest and the highest that remain, without the lowest tenth and the highest tenth.
pub fn middle_range(values: [Int]) -> (Int, Int) {
  require values.size > 0
  claim values.has(result.0) and values.has(result.1) and result.0 <= result.1

  sorted = values.sorted()
  tail = sorted.size / 10
  (sorted[tail], sorted[sorted.size - 1 - tail])
}
