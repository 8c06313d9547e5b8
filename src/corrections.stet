// What the clerk is told to put in place of a flagged figure.
import ./checks { Check }
import ./equipment
import ./exact { Exact, Number, product_of, value_of }
import ./panel
import ./wire_sheet { Dependents, WireSheet, need_flag }
import ./worksheet { Design, GroupSheet }

// From two places to nine, which is the most that can be entered.
const steps: List<exact.Positive> = [
  0.01, 0.001, 0.0001, 0.00001, 0.000001, 0.0000001, 0.00000001, 0.000000001,
]

// It would be accepted, and would fail no row that the true value passes. A figure that errs toward
// caution can get no other line.
fn is_usable(rounded: Exact, check: Check, dependents: Dependents) -> Bool {
  // The claims below call this, so they wouldn't notice if it allowed too much or too little.
  claim result == any entered: exact.Positive {
    value_of(entered) == rounded.value()
      and not check.is_failed_by(rounded.value())
      and not dependents.is_failed_by(entered)
  }

  rounded.to_number() is some(figure)
    and figure > 0
    and (check.limit.allows(rounded) or not check.passes())
    and dependents.note(figure) is none
}

// It's the true value, or else it errs toward caution and fails no row that the true value passes.
spec fn is_harmless(figure: Number, check: Check, dependents: Dependents) -> Bool {
  excess = check.limit.room(check.value.value(), value_of(figure))
  excess == 0
    or (excess > 0
      and not check.is_failed_by(value_of(figure))
      and not dependents.is_failed_by(figure))
}

// The true value, rounded toward caution to the fewest places that are usable, or else unrounded.
pub fn correction(check: Check, dependents: Dependents) -> Exact {
  // It neither hides a failure nor makes one, and is on the worse side by less than a hundredth.
  claim check.limit.is_met_by(result.value()) == check.meets_its_limit()
  claim 0 <= check.limit.room(check.value.value(), result.value()) < value_of(0.01)

  claim is_usable(result, check, dependents)
    or (result == check.value
      and every step in steps { not is_usable(check.rounded_to(step), check, dependents) })
  claim every figure: Number {
    if value_of(figure) == result.value() { is_harmless(figure, check, dependents) }
  }

  for step in steps {
    rounded = check.rounded_to(step)
    if is_usable(rounded, check, dependents) { return rounded }
  }

  check.value
}

// The rest shows that such a figure gets no line once it's submitted, for each kind of row.
spec fn is_corrected(check: Check, dependents: Dependents) -> Bool {
  check.submitted is some(figure) and is_harmless(figure, check, dependents)
}

pub proof fn a_corrected_figure_suits_its_own_row(check: Check, dependents: Dependents) {
  require is_corrected(check, dependents)

  claim check.flag() is none
}

pub proof fn corrected_wire_amps_get_no_line(wire: WireSheet, needs: [Exact]) {
  require is_corrected(wire.amps, Dependents {})

  claim if wire.amps.flag() returns _ { wire.amps_flag(needs) is none }
}

pub proof fn a_corrected_need_gets_no_line(need: Check, wire: Box<WireSheet>?) {
  require need.limit is :carried_by(_), is_corrected(need, Dependents { wire })
  require if wire is some(rows) { rows.needed.value() == need.value.value() }

  claim if need.flag() returns _ { need_flag(need, wire) is none }

  if wire is some(rows) and need.submitted is some(figure) {
    more_need_hides_nothing(rows.value, value_of(figure))
  }
}

pub proof fn a_corrected_current_gets_no_line(design: Design, at: Size, figure: Number) {
  require at < design.groups.size

  spec sheet = design.worksheet().groups[at]
  claim if sheet.current.submitted == figure
      and is_harmless(figure, sheet.current, sheet.current_dependents()) {
    sheet.current_flag() is none
  }

  worksheet.the_breaker_needs_the_current_times_the_factor(design, at)
  if sheet.current.submitted == figure
      and is_harmless(figure, sheet.current, sheet.current_dependents()) {
    a_harmless_current_has_no_flag(sheet, figure)
  }
}

proof fn a_harmless_current_has_no_flag(sheet: GroupSheet, figure: Number) {
  spec amps = sheet.current.value.value()
  spec needed = sheet.breaker.value.value()

  require sheet.current.submitted == figure,
    is_harmless(figure, sheet.current, sheet.current_dependents())
  require sheet.current.limit is :at_most(_), sheet.breaker.limit is :carried_by(_)
  require sheet.equipment_factor > 0, needed * 1_000_000_000 == amps * sheet.equipment_factor.units
  require if sheet.wire is some(rows) { rows.needed.value() == needed }

  claim sheet.current_flag() is none

  on_paper = product_of(figure, sheet.equipment_factor)
  prove on_paper >= needed
  if sheet.wire is some(rows) { more_need_hides_nothing(rows.value, on_paper) }
  prove not sheet.current_dependents().is_failed_by(figure)
  prove not sheet.current_hides_a_failure()
}

proof fn more_need_hides_nothing(wire: WireSheet, need: Int) {
  require need >= wire.needed.value()

  claim not wire.is_hidden_by(need)

  equipment.more_need_never_lowers_the_minimum(wire.equipment, wire.needed.value(), need)
}
