// Decimal numbers that are never rounded, unless a caller asks for it by name.
import big

// A number as the clerk enters it.
pub type Number = Decimal(9)

pub type Positive = Number where it > 0, "must be more than 0"
pub type NotNegative = Number where it >= 0, "can't be negative"

// The longest product is a wire's drop. It has five Numbers in it, of which one is a percentage and
// one is per thousand: 5 × 9 + 2 + 3 places.
const places = 50

// A computed voltage or current, in units of 10^-50.
pub data Exact { units: big.Integer }

// For claims about every value in an Exact's units, since `every value: Int` stops at 64 bits.
pub spec data Amount { value: Int }

// A Number has 9 places, and a product of two has 18. Each billion adds 9 more, up to 45, and
// five_places then makes up an Exact's 50.
const billion = 1_000_000_000
const five_places = 100_000

pub spec fn Exact.value(self) -> Int { @units.value() }

// A Number in the units of an Exact.
pub spec fn value_of(number: Number) -> Int {
  number.units * billion * billion * billion * billion * five_places
}

// The product of two Numbers, in the units of an Exact.
pub spec fn product_of(first: Number, second: Number) -> Int {
  first.units * second.units * billion * billion * billion * five_places
}

// Its last 21 places are zeros, so thousandths_of loses no digit of it.
pub spec fn has_spare_places(value: Int) -> Bool { value % (1000 * billion * billion) == 0 }

// value × first × second / 1000.
pub spec fn thousandths_of(value: Int, first: Number, second: Number) -> Int {
  value / (1000 * billion * billion) * first.units * second.units
}

pub fn Exact.of(number: Number) -> Exact {
  claim result.value() == value_of(number)

  units = big.Integer.from_int(number.units)
  Exact { units: units.mul_int(billion * billion).mul_int(billion * billion).mul_int(five_places) }
}

pub fn Exact.product(first: Number, second: Number) -> Exact {
  claim result.value() == product_of(first, second)

  units = big.Integer.from_int(first.units).mul_int(second.units)
  Exact { units: units.mul_int(billion * billion).mul_int(billion * five_places) }
}

pub fn Exact.plus(self, other: Exact) -> Exact {
  claim result.value() == @value() + other.value()

  Exact { units: @units.add(other.units) }
}

pub fn Exact.minus(self, other: Exact) -> Exact {
  claim result.value() == @value() - other.value()

  Exact { units: @units.sub(other.units) }
}

pub fn Exact.times(self, count: Int) -> Exact {
  claim result.value() == @value() * count

  Exact { units: @units.mul_int(count) }
}

pub fn Exact.thousandths(self, first: Number, second: Number) -> Exact {
  proved require has_spare_places(@value())
  claim result.value() == thousandths_of(@value(), first, second)

  // Nothing is rounded.
  claim result.value() * 1000 * billion * billion == @value() * first.units * second.units

  scale = Exact { units: big.Integer.from_int(billion * billion).mul_int(1000) }
  Exact { units: @whole_steps(scale).mul_int(first.units).mul_int(second.units) }
}

pub fn Exact.is_at_most(self, other: Exact) -> Bool {
  claim result == (@value() <= other.value())

  @units.compare(other.units) <= 0
}

pub fn Exact.is_positive(self) -> Bool {
  claim result == (@value() > 0)

  @units.sign() > 0
}

// `figure` differs from `value` by at most this percentage of `value`.
pub spec fn is_within_percent(figure: Int, percent: Number, value: Int) -> Bool {
  value * (100 * billion - percent.units)
    <= figure * 100 * billion
    <= value * (100 * billion + percent.units)
}

// It doesn't divide, since a percentage of a drop can have more places than an Exact.
pub fn Exact.is_within(self, percent: Number, other: Exact) -> Bool {
  claim result == is_within_percent(@value(), percent, other.value())

  difference = if @is_at_most(other) { other.minus(self) } else { @minus(other) }
  difference.times(100 * billion).is_at_most(other.times(percent.units))
}

// How many whole steps fit in this number. It's negative if the number is.
pub fn Exact.whole_steps(self, step: Exact) -> big.Integer {
  proved require step.value() > 0
  claim result.value() * step.value() <= @value() < (result.value() + 1) * step.value()

  division = @units.div_rem_floor(step.units) else panic("a step isn't zero")
  division.quotient
}

// Rounds the quotient to an Exact's last place, toward plus infinity.
pub fn Exact.divided_rounding_up(self, divisor: Int) -> Exact {
  proved require divisor > 0
  claim (result.value() - 1) * divisor < @value() <= result.value() * divisor

  quotient = @units.div_rounded(big.Integer.from_int(divisor), :ceiling)
  Exact { units: quotient else panic("the divisor isn't zero") }
}

// Rounds to a multiple of `step`, toward minus infinity.
pub fn Exact.rounded_down(self, step: Number = 0.01) -> Exact {
  proved require step > 0
  claim result.value() <= @value() < result.value() + value_of(step)
  claim (result.value() >= 0) == (@value() >= 0)
  claim result.value() % value_of(step) == 0

  division = @units.div_rem_floor(Exact.of(step).units) else panic("a step isn't zero")
  Exact { units: @units.sub(division.remainder) }
}

// The same, toward plus infinity.
pub fn Exact.rounded_up(self, step: Number = 0.01) -> Exact {
  proved require step > 0
  claim result.value() - value_of(step) < @value() <= result.value()
  claim result.value() % value_of(step) == 0

  @times(-1).rounded_down(step).times(-1)
}

// It's none if it has too many places or is too large to be entered.
pub fn Exact.to_number(self) -> Number? {
  claim every other: Number { (result == other) == (value_of(other) == @value()) }

  number = Number.units(try @whole_steps(Exact.of(Number.units(1))).to_int())
  if @is_at_most(Exact.of(number)) { number } else { none }
}

// The text is this value in decimal, with its point at this position.
spec fn spells_with_point(text: [u8], value: Int, point: Int) -> Bool {
  start = if value < 0 { 1 } else { 0 }
  if not (start < point < text.size) { return false }
  fraction = text[point + 1..]
  digits = text[start..point] + fraction + repeated_byte('0', places - fraction.size)
  (value >= 0 or text[0] == '-')
    and text[point] == '.'
    and 2 <= fraction.size <= places
    and (every digit in digits { '0' <= digit <= '9' })
    and value_of_digits(digits, 10) == max(value, -value)
}

pub spec fn spells(text: [u8], value: Int) -> Bool {
  any point in 0..text.size { spells_with_point(text, value, point) }
}

// Writes every digit, with at least two decimal places. It never rounds.
pub fn Exact.text(self) -> Text {
  claim spells(result, @value())

  sign = if @units.negative { "-" } else { "" }
  digits = @units.magnitude.decimal().pad_start(places + 1, '0')
  proof padding_keeps_the_value(@units.magnitude.value(), places + 1)
  prove value_of_digits(digits, 10) == max(@value(), -@value())
  prove @units.negative == (@value() < 0)
  point = digits.size - places
  var end = digits.size
  while end > point + 2 and digits[end - 1] == '0' { end -= 1 }
  prove digits.bytes[end..] == repeated_byte('0', digits.size - end)
  "{sign}{digits[..point]}.{digits[point..end]}"
}

// These two write every digit too, but no trailing zeros.
pub fn plain(number: Number) -> Text { number.text().without_trailing_zeros() }
pub fn in_full(value: Exact) -> Text { value.text().without_trailing_zeros() }

proof fn padding_keeps_the_value(number: Int, width: Int) {
  require number >= 0

  claim value_of_digits(decimal(number).pad_start(width, '0'), 10) == number
}
