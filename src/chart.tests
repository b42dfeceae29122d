import ./helpers { narrow, point, small_meet_with }
import ./meet_file

const level = Course([point(0, 5), point(500, 5)], none)

test "the hills are scaled to the course, and a flat one lies along the bottom" {
  expect hills(level) == "▁".repeat(50)
  climb = hills(Course([point(0, -5), point(500, 5)], none))
  expect climb.starts_with("▁") and climb.ends_with("█") and climb.char_list().is_sorted()
}

test "even a short narrow stretch shows, with its width" {
  expect widths(level, [narrow(0, 30, 3), narrow(12, 13, 1), narrow(40, 50, 12)]) == "313 +"
}

test "labels that would collide are left out of the axis" {
  crowded = small_meet_with(`"wind"`, `"splits": ["200 m", "240 m", "600 m"], "wind"`)
  expect axis(meet_file.read(crowded)) == "    |200 m    |600 m"
}
