// Decimal numbers that are never rounded, unless a caller asks for it by name.
import big

// A number as the clerk enters it.
pub type Number = Decimal(9)

// The longest product has five Numbers in it, and one is a percentage: 5 × 9 + 2 places.
const places = 47

// A computed voltage or current, in units of 10^-47.
pub data Exact { units: big.Integer }

const billion = 1_000_000_000

pub spec fn Exact.value(self) -> Int { @units.value() }

// A Number in the units of an Exact.
pub spec fn value_of(number: Number) -> Int {
  number.units * billion * billion * billion * billion * 100
}

pub fn Exact.of(number: Number) -> Exact {
  claim result.value() == value_of(number)

  units = big.Integer.from_int(number.units)
  Exact { units: units.mul_int(billion * billion).mul_int(billion * billion).mul_int(100) }
}

pub fn Exact.plus(self, other: Exact) -> Exact {
  claim result.value() == @value() + other.value()

  Exact { units: @units.add(other.units) }
}

pub fn Exact.minus(self, other: Exact) -> Exact {
  claim result.value() == @value() - other.value()

  Exact { units: @units.sub(other.units) }
}

pub fn Exact.times(self, count: Int) -> Exact {
  claim result.value() == @value() * count

  Exact { units: @units.mul_int(count) }
}

pub fn Exact.is_at_most(self, other: Exact) -> Bool {
  claim result == (@value() <= other.value())

  @units.compare(other.units) <= 0
}

pub fn Exact.is_positive(self) -> Bool {
  claim result == (@value() > 0)

  @units.sign() > 0
}

// How many whole steps fit in this number. It's negative if the number is.
pub fn Exact.whole_steps(self, step: Exact) -> big.Integer {
  proved require step.value() > 0
  claim result.value() * step.value() <= @value() < (result.value() + 1) * step.value()

  division = @units.div_rem_floor(step.units) else panic("a step isn't zero")
  division.quotient
}

// Rounds to hundredths, toward minus infinity.
pub fn Exact.rounded_down(self) -> Exact {
  claim result.value() <= @value() < result.value() + value_of(0.01)
  claim (result.value() >= 0) == (@value() >= 0)

  division = @units.div_rem_floor(Exact.of(0.01).units) else panic("a hundredth isn't zero")
  Exact { units: @units.sub(division.remainder) }
}

// Rounds to hundredths, toward plus infinity.
pub fn Exact.rounded_up(self) -> Exact {
  claim result.value() - value_of(0.01) < @value() <= result.value()

  @times(-1).rounded_down().times(-1)
}

// Writes every digit, with at least two decimal places. It never rounds.
pub fn Exact.text(self) -> Text {
  sign = if @units.negative { "-" } else { "" }
  digits = @units.magnitude.decimal().pad_start(places + 1, '0')
  point = digits.size - places
  var end = digits.size
  while end > point + 2 and digits[end - 1] == '0' { end -= 1 }
  "{sign}{digits[..point]}.{digits[point..end]}"
}
