import ./helpers { point, wind_from }

fn northward(rise: Int, wind: Wind? = none) -> Section {
  Course([point(0, 0, :n), point(1000, rise)], wind).section_at(0)
}

test "flat ground in still air is what the trials were run on, and shelter saves a little" {
  expect northward(0).cost == flat_cost
  expect northward(0).sheltered_cost == 9862
}

test "a climb costs more than the same descent gives back" {
  expect northward(50).cost == 12_100
  expect northward(-50).cost == 8800
}

test "wind is named for where it comes from, and shelter is worth more in a headwind" {
  headwind = northward(0, wind_from(:n, 5))
  expect (headwind.cost, headwind.sheltered_cost) == (10_953, 10_339)
  tailwind = northward(0, wind_from(:s, 5))
  expect (tailwind.cost, tailwind.sheltered_cost) == (9721, 9721)
  expect northward(0, wind_from(each(:e, :w), 5)).cost == 10_136
}

test "a heading lasts until the next one" {
  course =
    Course([point(0, 0, :n), point(100, 0), point(200, 0, :s), point(300, 0)], wind_from(:n, 5))
  expect course.section_at(199_999).cost == 10_953
  expect course.section_at(200_000).cost == 9721
}

test "the work that's left counts the hills ahead" {
  course = Course([point(0, 0), point(1000, 0), point(2000, 50), point(3000, 0)], none)
  expect course.section_at(500_000).work_left(500_000) == 500_000 + 1_210_000 + 880_000
}

test "the steepest slopes in the strongest winds have a cost" {
  section = northward(each(-500, -92, 500), wind_from(each(Compass.all), 20))
  expect 4000 < section.sheltered_cost <= section.cost
}

fn complaint(profile: [Point], wind: Wind? = none) -> Text {
  _ = Course(profile, wind) catch mistake { return mistake.message }
  ""
}

test "a profile that can't be run is refused" {
  expect complaint([]).contains("needs a first point")
  expect complaint([point(0, 0)]).contains("needs a first point")
  expect complaint([point(10, 0), point(20, 0)]).contains("needs a first point")
  expect complaint([point(0, 0), point(20, 0), point(20, 0)]).contains("20 m comes after 20 m")
  expect complaint([point(0, 0), point(20, -11)]).contains("from 0 m to 20 m is over 50%")
  expect complaint([point(0, 0), point(20, 0)], wind_from(:n, 1)).contains("needs a heading")
  expect complaint([point(0, 0), point(20, 0)], wind_from(:n, 0)) == ""
}

test "a point with no heading carries on the latest one" {
  turning = [point(0, 0, :n), point(100, 0, :s), point(200, 0), point(300, 0)]
  course = Course(turning, wind_from(:n, 5))
  expect course.section_at(250 * meter).cost == course.section_at(150 * meter).cost
  expect course.section_at(250 * meter).cost < course.section_at(50 * meter).cost
}
