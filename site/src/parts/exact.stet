// Sizes are whole counts of ten-millionths, and never floats. That holds every fraction down to
// 1/128 exactly. A number that doesn't fit, such as 1/3, is refused and never rounded.

const places = 7
pub const scale = 10_000_000

// This is far beyond any fastener, and keeps the arithmetic on sizes from overflowing.
pub const largest = 100_000

pub type Units = Int where 0 <= it <= largest * scale
pub data Exact { units: Units }

pub fn from_fraction(top: Size, bottom: Size) -> Exact? {
  claim if result is some(number) { number.units * bottom == top * scale }
  claim (result is none) == (bottom == 0 or top > largest * bottom or top * scale % bottom != 0)

  scaled = i128(top) * scale
  if bottom == 0 or scaled % i128(bottom) != 0 { return none }
  units = scaled / i128(bottom)
  if units > largest * scale { return none }
  Exact { units: Int(units) }
}

// A decimal is read as a fraction too, so this covers 1/4 against 0.250, which is 250/1000.
pub proof fn equal_just_when_worth_the_same(a: Size, b: Size, c: Size, d: Size) {
  require from_fraction(a, b) is not none and d > 0
  claim (from_fraction(a, b) == from_fraction(c, d)) == (a * d == c * b)
}

// Reads "3", "3/8", "0.375" or ".375".
pub fn read(text: Str) -> Exact? {
  if text.cut('/') is (top, some(bottom)) {
    return from_fraction(try read_digits(top), try read_digits(bottom))
  }

  (whole, some(decimals)) = text.cut('.') else return from_fraction(try read_digits(text), 1)
  zeros = "0".repeat(decimals.size)
  from_fraction(try read_digits("{whole}{decimals}"), try read_digits("1{zeros}"))
}

fn read_digits(text: Str) -> Size? { Size.of(try text.parse_digits(10)) }

pub fn Exact.is_whole(self) -> Bool { @units % scale == 0 }

// This is for drawing, and for judging whether a size is believable. Matching never uses it.
pub fn Exact.roughly(self) -> F64 { F64(@units) / F64(scale) }

pub fn Exact.as_decimal(self) -> Text {
  "{@units / scale}.{(@units % scale).zero_pad(places)}".without_trailing_zeros()
}

// Writes a size as it's marked on an inch ruler, such as "1-1/4", or else as a decimal.
pub fn Exact.as_fraction(self) -> Text {
  (whole, rest) = (@units / scale, @units % scale)
  common = rest.gcd(scale)
  (top, bottom) = (rest / common, scale / common)
  if rest == 0 or 128 % bottom != 0 { return @as_decimal() }
  if whole == 0 { "{top}/{bottom}" } else { "{whole}-{top}/{bottom}" }
}
