// What the clerk is told to put in place of a flagged figure.
import ./checks { Check }
import ./equipment
import ./exact { Exact, Number, Positive, product_of, value_of }
import ./flags { Figure }
import ./panel
import ./wire_sheet { WireSheet }
import ./worksheet { Design, GroupSheet }

// From two places to nine, which is the most that can be entered.
const steps: List<Positive> = [
  0.01, 0.001, 0.0001, 0.00001, 0.000001, 0.0000001, 0.00000001, 0.000000001,
]

// It would be accepted, and would fail no row that the true value passes. A figure that errs toward
// caution can get no other line.
fn is_usable(rounded: Exact, figure: Figure) -> Bool {
  // The claims below call this, so they wouldn't notice if it allowed too much or too little.
  claim result == any entered: Positive {
    value_of(entered) == rounded.value() and not figure.fails_a_row_as(entered)
  }

  rounded.to_number() is some(number) and number > 0 and not figure.would_fail_a_row_as(number)
}

// It's the true value, or else it errs toward caution and fails no row that the true value passes.
spec fn is_harmless(number: Number, figure: Figure) -> Bool {
  excess = figure.check.limit.room(figure.check.value.value(), value_of(number))
  excess == 0 or (excess > 0 and not figure.fails_a_row_as(number))
}

// The true value, rounded toward caution to the fewest places that are usable, or else unrounded.
pub fn correction(figure: Figure) -> Exact {
  spec check = figure.check

  // It neither hides a failure nor makes one, and is on the worse side by less than a hundredth.
  claim check.limit.is_met_by(result.value()) == check.meets_its_limit()
  claim 0 <= check.limit.room(check.value.value(), result.value()) < value_of(0.01)

  claim is_usable(result, figure)
    or (result == check.value
      and every step in steps { not is_usable(check.rounded_to(step), figure) })
  claim every number: Number {
    if value_of(number) == result.value() { is_harmless(number, figure) }
  }

  for step in steps {
    rounded = figure.check.rounded_to(step)
    if is_usable(rounded, figure) { return rounded }
  }

  figure.check.value
}

// The rest shows that such a number gets no line once it's submitted, for each kind of figure.
spec fn is_corrected(figure: Figure) -> Bool {
  figure.check.submitted is some(number) and is_harmless(number, figure)
}

pub proof fn corrected_volts_get_no_line(check: Check) {
  require is_corrected(Figure.of_volts(check))

  claim Figure.of_volts(check).flag() is none
}

pub proof fn corrected_wire_amps_get_no_line(wire: WireSheet, needs: List<Exact>) {
  spec figure = Figure.of_wire_amps(wire, needs)
  claim if is_corrected(figure) { figure.flag() is none }
}

pub proof fn a_corrected_need_gets_no_line(need: Check, wire: Box<WireSheet>?) {
  require need.limit is :carried_by(_), is_corrected(Figure.of_need(need, wire))
  require if wire is some(rows) { rows.needed.value() == need.value.value() }

  claim Figure.of_need(need, wire).flag() is none

  if wire is some(rows) and need.submitted is some(number) {
    more_need_hides_nothing(rows.value, value_of(number))
  }
}

pub proof fn a_corrected_current_gets_no_line(design: Design, at: Size, number: Number) {
  require at < design.groups.size

  spec sheet = design.worksheet().groups[at]
  claim if sheet.current.submitted == number and is_harmless(number, Figure.of_current(sheet)) {
    Figure.of_current(sheet).flag() is none
  }

  worksheet.the_breaker_needs_the_current_times_the_factor(design, at)
  if sheet.current.submitted == number and is_harmless(number, Figure.of_current(sheet)) {
    a_harmless_current_has_no_flag(sheet, number)
  }
}

proof fn a_harmless_current_has_no_flag(sheet: GroupSheet, number: Number) {
  spec amps = sheet.current.value.value()
  spec needed = sheet.breaker.value.value()

  require sheet.current.submitted == number, is_harmless(number, Figure.of_current(sheet))
  require sheet.current.limit is :at_most(_), sheet.breaker.limit is :carried_by(_)
  require sheet.equipment_factor > 0, needed * 1_000_000_000 == amps * sheet.equipment_factor.units
  require if sheet.wire is some(rows) { rows.needed.value() == needed }

  claim Figure.of_current(sheet).flag() is none

  on_paper = product_of(number, sheet.equipment_factor)
  prove on_paper >= needed
  if sheet.wire is some(rows) { more_need_hides_nothing(rows.value, on_paper) }
  prove not Figure.of_current(sheet).fails_a_row_as(number)
  prove not Figure.of_current(sheet).hides_a_failure()
}

proof fn more_need_hides_nothing(wire: WireSheet, need: Int) {
  require need >= wire.needed.value()

  claim not wire.is_hidden_by(need)

  equipment.more_need_never_lowers_the_minimum(wire.equipment, wire.needed.value(), need)
}
