// What the clerk is told to put in place of a flagged figure.
import ./checks { Check }
import ./exact { Exact, value_of }
import ./panel { Positive }
import ./wire_sheet { Dependents }

// From two places to nine, which is the most that can be entered.
const steps: List<Positive> = [
  0.01, 0.001, 0.0001, 0.00001, 0.000001, 0.0000001, 0.00000001, 0.000000001,
]

// It would be accepted, and would fail no row that the true value passes. A figure that errs toward
// caution can get no other line.
fn is_usable(rounded: Exact, check: Check, dependents: Dependents) -> Bool {
  rounded.to_number() is some(figure)
    and figure > 0
    and (check.limit.allows(rounded) or not check.passes())
    and dependents.note(figure) is none
}

// The true value, rounded toward caution to the fewest places that are usable, or else unrounded.
pub fn correction(check: Check, dependents: Dependents) -> Exact {
  // It neither hides a failure nor makes one, and is on the worse side by less than a hundredth.
  claim check.limit.is_met_by(result.value()) == check.limit.is_met_by(check.value.value())
  claim 0 <= check.limit.room(check.value.value(), result.value()) < value_of(0.01)

  claim is_usable(result, check, dependents)
    or (result == check.value
      and every step in steps { not is_usable(check.rounded_to(step), check, dependents) })

  for step in steps {
    rounded = check.rounded_to(step)
    if is_usable(rounded, check, dependents) { return rounded }
  }

  check.value
}
