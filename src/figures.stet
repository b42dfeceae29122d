// Shares and averages as the reports print them.

// Only all or none is shown as 100% or 0%.
pub fn percent(count: Int, total: Int) -> Text {
  rounded = (200 * count + total) / (2 * total)
  if rounded == 0 and count > 0 { return "<1%" }
  if rounded == 100 and count < total { return ">99%" }
  "{rounded}%"
}

pub fn average(sum: Int, count: Int) -> Text { (F64(sum) / F64(count)).to_fixed(1) }
