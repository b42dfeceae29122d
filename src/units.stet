// Lengths, speeds and times as a coach writes and reads them. Inside the program they're whole
// millimeters and milliseconds.

import big
import decimal

pub const meter = 1000
pub const kilometer = 1_000_000
pub const mile = 1_609_344
pub const second = 1000

// The ranges are far beyond any race, and keep the arithmetic from overflowing.
pub type Millimeters = Int where -1000 * kilometer <= it <= 1000 * kilometer
pub type Milliseconds = Int where 0 < it <= 1_000_000 * second

// The whole number that's nearest to `number * numerator / denominator`. It's only rounded once, so
// every decimal counts.
fn nearest(number: decimal.Written, numerator: Int, denominator: Int) -> Int? {
  // An exponent has up to three digits, as in a Decimal, or its power of ten could fill the memory.
  if number.exponent.abs() > 999 { return none }

  (digits, scale, ten) = (number.digits(), number.scale(), big.Integer.from_int(10))
  amount = try big.Integer.parse_decimal(digits, digits.size)
  top = amount.mul(ten.pow(max(scale, 0)))
    .mul_int(if number.is_negative { -numerator } else { numerator })
  bottom = ten.pow(max(-scale, 0)).mul_int(denominator)
  (try top.div_rounded(bottom, :half_even)).to_int()
}

// Reads a number and a unit, such as "1.5 mi". Each unit has its name and its size as a fraction.
fn read_quantity(text: Str, units: [(Str, Int, Int)]) -> Int? {
  for (name, numerator, denominator) in units {
    if text.strip_suffix(name) is some(rest) and decimal.split(rest.trim_end()) is some(number) {
      return nearest(number, numerator, denominator)
    }
  }

  none
}

const length_units: [(Str, Int, Int)] = [
  ("m", meter, 1),
  ("km", kilometer, 1),
  ("ft", mile, 5280),
  ("yd", mile, 1760),
  ("mi", mile, 1),
]

// It keeps the coach's spelling, for headings and messages.
pub data Length { millimeters: Millimeters, written: Text }

pub Length is Shown {
  fn text(self) -> Text { @written }
}

pub Length is FromText {
  misfit = "must be a length of up to 1000 km, in m, km, ft, yd or mi, such as 400 m"

  fn read(text: Str) -> Length? {
    Length { millimeters: try Millimeters.of(try read_quantity(text, length_units)), written: text }
  }
}

// In millimeters a second. The model of the air doesn't hold in a stronger tailwind.
pub type Breeze = Int where 0 <= it <= 20 * meter
pub data WindSpeed { per_second: Breeze, written: Text }

const speed_units: [(Str, Int, Int)] = [
  ("m/s", meter, 1),
  ("km/h", kilometer, 3600),
  ("mph", mile, 3600),
]

pub WindSpeed is Shown {
  fn text(self) -> Text { @written }
}

pub WindSpeed is FromText {
  misfit = "must be a speed of up to 20 m/s, 72 km/h or 44 mph, such as 10 mph"

  fn read(text: Str) -> WindSpeed? {
    WindSpeed { per_second: try Breeze.of(try read_quantity(text, speed_units)), written: text }
  }
}

// Reads minutes and seconds, such as "19:42" or "5:31.4".
pub fn read_time(text: Str) -> Milliseconds? {
  (minutes_text, some(seconds_text)) = text.cut(':') else return none
  (whole, fraction) = seconds_text.cut('.')
  decimals = fraction else "0"
  if whole.size != 2 or not (1 <= decimals.size <= 3) { return none }
  minutes = try u16.of(try minutes_text.parse_digits(10))
  seconds = try whole.parse_digits(10)
  if seconds >= 60 { return none }
  thousandths = try decimals.pad_end(3, '0').parse_digits(10)
  Milliseconds.of((Int(minutes) * 60 + seconds) * second + thousandths)
}

// Such as "19:42", to the nearest second.
pub fn clock(milliseconds: Int) -> Text {
  seconds = (milliseconds + second / 2) / second
  "{seconds / 60}:{(seconds % 60).zero_pad(2)}"
}

// Such as "19:41.6", to the nearest tenth.
pub fn clock_tenths(milliseconds: Int) -> Text {
  tenths = (milliseconds + 50) / 100
  "{clock(tenths / 10 * second)}.{tenths % 10}"
}

// The unit that a report is in.
pub table Unit | millimeters: Int {
  mi           | mile
  km           | kilometer
}

fn Unit.figure(self, millimeters: Int) -> Text {
  (F64(millimeters) / F64(@millimeters)).to_fixed(2)
}

// Such as "2.48 mi".
pub fn Unit.distance(self, millimeters: Int) -> Text { "{@figure(millimeters)} {@name}" }

// Such as "0.88-1.09 mi", or just one figure if both ends print alike.
pub fn Unit.range(self, from: Int, to: Int) -> Text {
  if @figure(from) == @figure(to) { @distance(to) } else { "{@figure(from)}-{@distance(to)}" }
}

// Such as "6:42/mi", for a speed in millimeters a second.
pub fn Unit.pace(self, speed: Int) -> Text { "{clock(@millimeters * second / speed)}/{@name}" }
