fn millimeters(text: Str) -> Int? { Length.read(text)?.millimeters }

test "a length can be in any of five units" {
  expect millimeters("400 m") == 400_000
  expect millimeters("5km") == 5_000_000
  expect millimeters("3.1 mi") == 4_988_966
  expect millimeters("440 yd") == 402_336
  expect millimeters("-10 ft") == -3048
}

test "a length needs a number and a unit" {
  expect millimeters(each("400", "m", "", "4 0 m", "5 k", "5 mm", "1001 km", "9e12 mi")) is none
}

test "wind speeds" {
  expect WindSpeed.read("10 mph")?.per_second == 4470
  expect WindSpeed.read("36 km/h")?.per_second == 10_000
  expect WindSpeed.read("20 m/s")?.per_second == 20_000
  expect WindSpeed.read(each("-1 mph", "45 mph", "3")) is none
}

test "a time is minutes and seconds" {
  expect read_time("19:42") == 1_182_000
  expect read_time("5:31.4") == 331_400
  expect read_time("0:59.05") == 59_050
  expect read_time(each("1942", "19:4", "19:60", "0:00", "5:31.", "1:02:03", "-5:30", "5:31.4567"))
    is none
}

test "a time rounds up into the next minute" {
  expect clock(359_500) == "6:00"
  expect clock_tenths(359_949) == "5:59.9"
  expect clock_tenths(359_950) == "6:00.0"
}

test "a printed time reads back" (tenths: u16) {
  time = 100 + Int(tenths) * 100
  expect read_time(clock_tenths(time)) == time
}

test "distances and paces are in the report's unit" {
  expect (Unit.mi.distance(5 * kilometer), Unit.km.distance(mile)) == ("3.11 mi", "1.61 km")
  expect (Unit.mi.pace(4000), Unit.km.pace(4000)) == ("6:42/mi", "4:10/km")
}

test "a range has one figure if its ends print alike" {
  expect Unit.km.range(996 * meter, 1004 * meter) == "1.00 km"
  expect Unit.km.range(1004 * meter, 1006 * meter) == "1.00-1.01 km"
}
