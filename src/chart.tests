import ./drafts { small_meet }
import ./helpers { narrow, point }

const level = Course([point(0, 5), point(500, 5)], none)

test "the hills are scaled to the course, and a flat one lies along the bottom" {
  expect hills(level) == "▁".repeat(50)
  climb = hills(Course([point(0, -5), point(500, 5)], none))
  expect climb.starts_with("▁") and climb.ends_with("█") and climb.char_list().is_sorted()
}

test "even a short narrow stretch shows, with its width" {
  expect widths(level, [narrow(0, 30, 3), narrow(12, 13, 1), narrow(40, 50, 12)]) == "313 +"
}

test "labels that would collide are left out of the axis" {
  crowded = small_meet.with_splits(["200 m", "240 m", "600 m"])
  expect axis(crowded.read()) == "    |200 m    |600 m"
}
