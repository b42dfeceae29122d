fn millimeters(text: Str) -> Int? { Length.read(text)?.millimeters }

test "a length can be in any of five units" {
  expect millimeters("400 m") == 400_000
  expect millimeters("5km") == 5_000_000
  expect millimeters("3.1 mi") == 4_988_966
  expect millimeters("440 yd") == 402_336
  expect millimeters("-10 ft") == -3048
}

test "a length needs a number and a unit" {
  expect millimeters(each("400", "m", "", "4 0 m", "5 k", "5 mm", "1001 km", "9e12 mi")) is none
}

test "wind speeds" {
  expect WindSpeed.read("10 mph")?.per_second == 4470
  expect WindSpeed.read("36 km/h")?.per_second == 10_000
  expect WindSpeed.read("20 m/s")?.per_second == 20_000
  expect WindSpeed.read(each("-1 mph", "45 mph", "3")) is none
}

// Each unit's size, in millimeters or in millimeters a second, is `size / per`.
table Measure | written: Str | size: Int | per: Int {
  m           | "m"          | 1000      | 1
  km          | "km"         | 1_000_000 | 1
  ft          | "ft"         | 3048      | 10
  yd          | "yd"         | 9144      | 10
  mi          | "mi"         | 1_609_344 | 1
  m_s         | "m/s"        | 1000      | 1
  km_h        | "km/h"       | 1_000_000 | 3600
  mph         | "mph"        | 44_704    | 100
}

fn Measure.read(self, number: Str) -> Int? {
  text = "{number} {@written}"
  if self is :m_s | :km_h | :mph { WindSpeed.read(text)?.per_second } else { millimeters(text) }
}

// `top / bottom` by long division, cut off after this many decimals.
fn long_division(top: Int, bottom: Int, decimals: Int) -> Text {
  var text = "{top / bottom}.", rest = top % bottom
  for _ in 0..decimals {
    text.add_int(rest * 10 / bottom)
    rest = rest * 10 % bottom
  }

  text
}

type Count = Int where 0 <= it < 20_000
type Hair = Int where 1 <= it <= 9

// They're a tenth of a millimeter from halfway, or as little as a billionth.
test "with any number of decimals, a length or a wind speed is taken to the nearest millimeter" (
  measure: Measure,
  count: Count,
  hair: Hair,
  more_decimals: u8,
) {
  (parts, decimals) = (10.pow(hair), 8 + hair + Int(more_decimals))
  halfway = count * parts + parts / 2
  for (top, nearest) in [(halfway - 1, count), (halfway + 1, count + 1)] {
    expect measure.read(long_division(top * measure.per, parts * measure.size, decimals)) == nearest
  }
}

test "the last of thousands of decimals can decide, and exactly half goes to the even millimeter" {
  (sign, way) = each(("", 1), ("-", -1))
  expect millimeters("{sign}0.0025{"0".repeat(6000)}1 m") == 3 * way
  expect millimeters("{sign}0.0025{"0".repeat(6000)} m") == 2 * way
  expect millimeters("{sign}0.0034{"9".repeat(6000)} m") == 3 * way
  expect millimeters("{sign}0.0035 m") == 4 * way
}

test "a number may have a sign, a bare point or an exponent" {
  expect ["+1 m", ".5 m", "5. m", "1e3 m", "1.0240000153E2 m", "5.5e-17 m", "1e-999 mi"].map(
    text => millimeters(text)
  ) == [1000, 500, 5000, 1_000_000, 102_400, 0, 0]
  expect millimeters(each(". m", "1.2.3 m", "1,5 m", "1e m", "1e999 m", "1e-99999999999 m")) is none
}

test "the limits apply to the nearest millimeter" {
  expect millimeters("1000.0000004 km") == 1000 * kilometer
  expect millimeters("1000.0000006 km") is none
  expect WindSpeed.read("20.0004999999 m/s")?.per_second == 20_000
  expect WindSpeed.read("20.0005000001 m/s") is none
}

test "a time is minutes and seconds" {
  expect read_time("19:42") == 1_182_000
  expect read_time("5:31.4") == 331_400
  expect read_time("0:59.05") == 59_050
  expect read_time(each("1942", "19:4", "19:60", "0:00", "5:31.", "1:02:03", "-5:30", "5:31.4567"))
    is none
}

test "a time rounds up into the next minute" {
  expect clock(359_500) == "6:00"
  expect clock_tenths(359_949) == "5:59.9"
  expect clock_tenths(359_950) == "6:00.0"
}

test "a printed time reads back" (tenths: u16) {
  time = 100 + Int(tenths) * 100
  expect read_time(clock_tenths(time)) == time
}

test "distances and paces are in the report's unit" {
  expect (Unit.mi.distance(5 * kilometer), Unit.km.distance(mile)) == ("3.11 mi", "1.61 km")
  expect (Unit.mi.pace(4000), Unit.km.pace(4000)) == ("6:42/mi", "4:10/km")
}

test "a range has one figure if its ends print alike" {
  expect Unit.km.range(996 * meter, 1004 * meter) == "1.00 km"
  expect Unit.km.range(1004 * meter, 1006 * meter) == "1.00-1.01 km"
}
