// One line of the worksheet: a value against its limit, and how that's rounded for printing.
import ./equipment { Equipment, Shortfall }
import ./exact { Exact, Number, Positive, value_of }
import ./panel

pub type Limit = at_most(Exact) | at_least(Exact) | carried_by(Equipment)

// `submitted` is the installer's figure for the same value.
pub data Check { value: Exact, limit: Limit, submitted: Number? }

pub spec fn Check.compares(self, value: Int, submitted: Number?) -> Bool {
  @value.value() == value and @submitted == submitted
}

pub spec fn Limit.is_maximum(self, value: Int) -> Bool {
  self is :at_most(highest) and highest.value() == value
}

pub spec fn Limit.is_minimum(self, value: Int) -> Bool {
  self is :at_least(lowest) and lowest.value() == value
}

pub spec fn Limit.is_met_by(self, value: Int) -> Bool {
  match self {
    :at_most(highest) => value <= highest.value()
    :at_least(lowest) => value >= lowest.value()
    :carried_by(equipment) => equipment.can_carry(value)
  }
}

pub spec fn Check.meets_its_limit(self) -> Bool { @limit.is_met_by(@value.value()) }

// How far `value` is on the safe side of `bound`.
pub spec fn Limit.room(self, value: Int, bound: Int) -> Int {
  if self is :at_least(_) { value - bound } else { bound - value }
}

fn Limit.distance(self, value: Exact, bound: Exact) -> Exact {
  if self is :at_least(_) { value.minus(bound) } else { bound.minus(value) }
}

// The number that a value is compared with. It's none if there's no equipment that could be used.
pub fn Limit.bound(self, value: Exact) -> Exact? {
  claim if self is :at_most(number) | :at_least(number) { result == number }
  claim if self is :carried_by(equipment) {
    if equipment.size_in_use(value) is some(size) {
      result is some(bound) and bound.value() == value_of(size)
    } else {
      result is none
    }
  }

  match self {
    :at_most(number) | :at_least(number) => number
    :carried_by(equipment) => Exact.of(try equipment.size_in_use(value))
  }
}

fn Limit.margin(self, value: Exact) -> Exact? { @distance(value, try @bound(value)) }

pub fn Limit.allows(self, value: Exact) -> Bool {
  claim result == @is_met_by(value.value())

  bound = @bound(value) else return false
  if self is :at_least(_) { bound.is_at_most(value) } else { value.is_at_most(bound) }
}

pub fn Check.passes(self) -> Bool {
  claim result == @meets_its_limit()

  @limit.allows(@value)
}

pub fn Check.printed_value(self) -> Exact {
  // It's on the worse side of the true value, by less than a hundredth.
  claim 0 <= @limit.room(@value.value(), result.value()) < value_of(0.01)
  claim result.value() % value_of(0.01) == 0

  @rounded_to(0.01)
}

// The true value, rounded toward caution.
pub fn Check.rounded_to(self, step: Positive) -> Exact {
  claim 0 <= @limit.room(@value.value(), result.value()) < value_of(step)
  claim result.value() % value_of(step) == 0

  if @limit is :at_least(_) { @value.rounded_down(step) } else { @value.rounded_up(step) }
}

pub fn Check.printed_margin(self) -> Exact? {
  claim (result is none) == (@limit.bound(@value) is none)
  claim if result is some(margin) { margin.value() % value_of(0.01) == 0 }

  // It's never larger than the true margin, and is less than a hundredth short of it.
  claim if result is some(margin) and @limit.bound(@value) is some(bound) {
    margin.value() <= @limit.room(@value.value(), bound.value()) < margin.value() + value_of(0.01)
  }

  // Nobody sees a failure with room to spare, or a pass with a negative margin.
  claim (result is some(margin) and margin.value() >= 0) == @meets_its_limit()

  (try @limit.margin(@value)).rounded_down()
}

// The check fails, and would pass if this were its value.
pub spec fn Check.is_hidden_by(self, figure: Int) -> Bool {
  @limit.is_met_by(figure) and not @meets_its_limit()
}

// The check passes, and would fail if this were its value.
pub spec fn Check.is_failed_by(self, figure: Int) -> Bool {
  @meets_its_limit() and not @limit.is_met_by(figure)
}

// This figure looks safer than the true value.
pub spec fn Check.is_flattered_by(self, figure: Int) -> Bool {
  @limit.room(figure, @value.value()) > 0
}

// The check passes, but this figure would choose too small a size for it.
pub spec fn Check.is_undersized_by(self, figure: Int) -> Bool {
  @limit is :carried_by(equipment)
    and equipment.can_carry(@value.value())
    and equipment.is_undersized_by(figure, @value.value())
}

pub fn Check.would_be_hidden_by(self, figure: Exact) -> Bool {
  claim result == @is_hidden_by(figure.value())

  @limit.allows(figure) and not @passes()
}

pub fn Check.would_be_failed_by(self, figure: Exact) -> Bool {
  claim result == @is_failed_by(figure.value())

  not @limit.allows(figure) and @passes()
}

pub fn Check.would_be_flattered_by(self, figure: Exact) -> Bool {
  claim result == @is_flattered_by(figure.value())

  @limit.distance(figure, @value).is_positive()
}

// How the size that this figure would choose falls short. It's none if the check isn't of a size.
pub fn Check.shortfall(self, figure: Exact) -> Shortfall? {
  claim (result is not none) == @is_undersized_by(figure.value())

  :carried_by(equipment) = @limit else return none
  equipment.shortfall(figure, @value)
}
