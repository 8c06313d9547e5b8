// One line of the worksheet: a value against its limit, and how that's rounded for printing.
import ./equipment { Equipment, Shortfall }
import ./exact { Exact, Number, is_within_percent, value_of }
import ./panel

pub type Limit = at_most(Exact) | at_least(Exact) | carried_by(Equipment)

// How far a submitted figure may be from the true value, as a percentage of that value.
pub type Tolerance = exact.Positive where it <= 5, "can't be more than 5"

// `submitted` is the installer's figure for the same value.
pub data Check { value: Exact, limit: Limit, submitted: Number? }

// What's wrong with a submitted figure.
pub type Flag =
  | hides_failure  // It passes, and the true value fails.
  | hides_breaker_failure  // The breaker passes if it's sized from this figure, and really fails.
  | hides_wire_failure  // A row of its wire passes if this is taken as the need, and really fails.
  | needs_larger_size(Shortfall)  // Equipment that's sized from this figure is too small.
  | false_alarm  // It fails, and the true value passes.
  | too_favorable  // It looks safer than the true value, but has the same result.
  | fails_breaker  // The breaker fails if it's sized from this figure, and really passes.
  | fails_wire  // A row of its wire fails if this is taken as the need, and really passes.

pub fn is_hiding(flag: Flag?) -> Bool {
  flag == :hides_failure or flag == :hides_breaker_failure or flag == :hides_wire_failure
}

pub fn is_undersizing(flag: Flag?) -> Bool { flag is some(:needs_larger_size(_)) }

pub spec fn Check.compares(self, value: Int, submitted: Number?) -> Bool {
  @value.value() == value and @submitted == submitted
}

pub spec fn Limit.is_maximum(self, value: Int) -> Bool {
  self is :at_most(highest) and highest.value() == value
}

pub spec fn Limit.is_minimum(self, value: Int) -> Bool {
  self is :at_least(lowest) and lowest.value() == value
}

pub spec fn Limit.is_met_by(self, value: Int) -> Bool {
  match self {
    :at_most(highest) => value <= highest.value()
    :at_least(lowest) => value >= lowest.value()
    :carried_by(equipment) => equipment.can_carry(value)
  }
}

pub spec fn Check.meets_its_limit(self) -> Bool { @limit.is_met_by(@value.value()) }

// How far `value` is on the safe side of `bound`.
pub spec fn Limit.room(self, value: Int, bound: Int) -> Int {
  if self is :at_least(_) { value - bound } else { bound - value }
}

fn Limit.distance(self, value: Exact, bound: Exact) -> Exact {
  if self is :at_least(_) { value.minus(bound) } else { bound.minus(value) }
}

// The number that a value is compared with. It's none if there's no equipment that could be used.
pub fn Limit.bound(self, value: Exact) -> Exact? {
  claim if self is :at_most(number) | :at_least(number) { result == number }
  claim if self is :carried_by(equipment) {
    if equipment.size_in_use(value) is some(size) {
      result is some(bound) and bound.value() == value_of(size)
    } else {
      result is none
    }
  }

  match self {
    :at_most(number) | :at_least(number) => number
    :carried_by(equipment) => Exact.of(try equipment.size_in_use(value))
  }
}

fn Limit.margin(self, value: Exact) -> Exact? { @distance(value, try @bound(value)) }

pub fn Limit.allows(self, value: Exact) -> Bool {
  claim result == @is_met_by(value.value())

  @margin(value) is some(margin) and Exact.of(0).is_at_most(margin)
}

pub fn Check.passes(self) -> Bool {
  claim result == @meets_its_limit()

  @limit.allows(@value)
}

pub fn Check.printed_value(self) -> Exact {
  // It's on the worse side of the true value, by less than a hundredth.
  claim 0 <= @limit.room(@value.value(), result.value()) < value_of(0.01)
  claim result.value() % value_of(0.01) == 0

  @rounded_to(0.01)
}

// The true value, rounded toward caution.
pub fn Check.rounded_to(self, step: exact.Positive) -> Exact {
  claim 0 <= @limit.room(@value.value(), result.value()) < value_of(step)
  claim result.value() % value_of(step) == 0

  if @limit is :at_least(_) { @value.rounded_down(step) } else { @value.rounded_up(step) }
}

pub fn Check.printed_margin(self) -> Exact? {
  claim (result is none) == (@limit.bound(@value) is none)
  claim if result is some(margin) { margin.value() % value_of(0.01) == 0 }

  // It's never larger than the true margin, and is less than a hundredth short of it.
  claim if result is some(margin) and @limit.bound(@value) is some(bound) {
    margin.value() <= @limit.room(@value.value(), bound.value()) < margin.value() + value_of(0.01)
  }

  // Nobody sees a failure with room to spare, or a pass with a negative margin.
  claim (result is some(margin) and margin.value() >= 0) == @meets_its_limit()

  (try @limit.margin(@value)).rounded_down()
}

// The check fails, and would pass if this were its value.
pub spec fn Check.is_hidden_by(self, figure: Int) -> Bool {
  @limit.is_met_by(figure) and not @meets_its_limit()
}

// The check passes, and would fail if this were its value.
pub spec fn Check.is_failed_by(self, figure: Int) -> Bool {
  @meets_its_limit() and not @limit.is_met_by(figure)
}

pub spec fn Check.hides_its_failure(self) -> Bool {
  @submitted is some(figure) and @is_hidden_by(value_of(figure))
}

// The check passes, but this figure would choose too small a size for it.
pub spec fn Check.is_undersized_by(self, figure: Int) -> Bool {
  @limit is :carried_by(equipment)
    and equipment.can_carry(@value.value())
    and equipment.is_undersized_by(figure, @value.value())
}

pub spec fn Check.undersizes_its_equipment(self) -> Bool {
  @submitted is some(figure) and @is_undersized_by(value_of(figure))
}

// How the size that this figure would choose falls short. It's none if the check isn't of a size.
pub fn Check.shortfall(self, figure: Exact) -> Shortfall? {
  claim (result is not none) == @is_undersized_by(figure.value())

  :carried_by(equipment) = @limit else return none
  equipment.shortfall(figure, @value)
}

pub fn Check.flag(self) -> Flag? {
  claim (result == :hides_failure) == @hides_its_failure()
  claim result != :hides_breaker_failure and result != :hides_wire_failure
  claim result != :fails_breaker and result != :fails_wire
  claim is_undersizing(result) == @undersizes_its_equipment()
  claim (result == :false_alarm) == (@submitted is some(figure) and @is_failed_by(value_of(figure)))

  // No figure that looks safer than the truth goes without some flag.
  claim if @submitted is some(figure) and @limit.room(value_of(figure), @value.value()) > 0 {
    result is not none
  }

  claim if result == :too_favorable {
    @submitted is some(figure) and @limit.room(value_of(figure), @value.value()) > 0
  }

  submitted = Exact.of(try @submitted)
  if @shortfall(submitted) is some(shortfall) { return :needs_larger_size(shortfall) }
  match (@limit.allows(submitted), @passes()) {
    (true, false) => :hides_failure
    (false, true) => :false_alarm
    else => if @limit.distance(submitted, @value).is_positive() { :too_favorable } else { none }
  }
}

pub spec fn Check.is_close_enough(self, tolerance: Tolerance?) -> Bool {
  tolerance is some(percent)
    and @submitted is some(figure)
    and is_within_percent(value_of(figure), percent, @value.value())
}

// Whether the tolerance spares the submitted figure this flag's line. A figure that hides a failure
// or leads to too small a size is usually very close, and does no less harm for that.
pub fn Check.is_excused(self, flag: Flag, tolerance: Tolerance?) -> Bool {
  claim result == (flag == :too_favorable and @is_close_enough(tolerance))

  flag is :too_favorable
    and tolerance is some(percent)
    and @submitted is some(figure)
    and Exact.of(figure).is_within(percent, @value)
}
