// Judges the installer's figures. Figure.flag says which line each one gets.
import ./checks { Check }
import ./equipment { Equipment, Shortfall }
import ./exact { Exact, Number, is_within_percent, product_of, value_of }
import ./wire_sheet { WireSheet }
import ./worksheet { GroupSheet, Tolerance }

// What's wrong with a submitted figure.
pub type Flag =
  | hides_failure  // It passes, and the true value fails.
  | hides_breaker_failure  // The breaker passes if it's sized from this figure, and really fails.
  | hides_wire_failure  // A row of its wire passes if this is taken as the need, and really fails.
  | needs_larger_size(Shortfall)  // Equipment that's sized from this figure is too small.
  | false_alarm  // It fails, and the true value passes.
  | too_favorable  // It looks safer than the true value, but has the same result.
  | fails_breaker  // The breaker fails if it's sized from this figure, and really passes.
  | fails_wire  // A row of its wire fails if this is taken as the need, and really passes.

pub fn is_hiding(flag: Flag?) -> Bool {
  flag == :hides_failure or flag == :hides_breaker_failure or flag == :hides_wire_failure
}

pub fn is_undersizing(flag: Flag?) -> Bool { flag is some(:needs_larger_size(_)) }

// A figure that the installer may submit, with every row that it's tried on. `check` is its own
// row, which holds the number. `breaker` and `wire` are sized from that number times `factor`.
pub data Figure {
  check: read Check,
  factor: Number = 1,
  breaker: read Check? = none,
  wire: read Box<WireSheet>? = none,
  on_paper: PaperNeeds? = none,
}

// The installer's figures for what a wire's fuse or breaker has to carry. Each leads to a minimum
// for the wire, which its submitted amps are tried against.
pub data PaperNeeds { equipment: read Equipment, needs: List<Exact> }

// A voltage or a drop, from which nothing is sized. Other claims call this and the next three, so
// they wouldn't notice if one left a row out.
pub fn Figure.of_volts(check: Check) -> Figure {
  claim result.check == check
  claim result.breaker is none and result.wire is none and result.on_paper is none

  Figure { check }
}

// `need` is the row of a fuse or a breaker, and `wire` is what that protects.
pub fn Figure.of_need(need: Check, wire: Box<WireSheet>?) -> Figure {
  claim result.check == need and result.factor == 1 and identical(result.wire, wire)
  claim result.breaker is none and result.on_paper is none

  Figure { check: need, wire }
}

pub fn Figure.of_current(group: GroupSheet) -> Figure {
  claim result.check == group.current and result.factor == group.equipment_factor
  claim result.breaker == group.breaker and identical(result.wire, group.wire)
  claim result.on_paper is none

  Figure {
    check: group.current,
    factor: group.equipment_factor,
    breaker: group.breaker,
    wire: group.wire,
  }
}

pub fn Figure.of_wire_amps(wire: WireSheet, take needs: List<Exact>) -> Figure {
  claim result.check == wire.amps and result.breaker is none and result.wire is none
  claim result.on_paper is some(paper)
    and paper.equipment == wire.equipment
    and paper.needs == old needs

  Figure { check: wire.amps, on_paper: PaperNeeds { equipment: wire.equipment, needs } }
}

// A figure gets one line at most, and the first of these that applies wins.
pub fn Figure.flag(self) -> Flag? {
  claim if @check.submitted is none { result is none }
  claim (result == :hides_failure) == @hides_its_own_failure()
  claim is_hiding(result) == @hides_a_failure()
  claim is_undersizing(result) == @only_undersizes()
  claim if not (is_hiding(result) or is_undersizing(result)) { result == @note() }

  // No figure that looks safer than the truth goes without some flag.
  claim if @check.submitted is some(number) and @check.is_flattered_by(value_of(number)) {
    result is not none
  }

  number = try @check.submitted
  (submitted, need) = (Exact.of(number), @need_from(number))
  (passes, would_pass) = (@check.passes(), @check.limit.allows(submitted))

  // HIDES A FAILURE
  if not passes and (would_pass or @passes_with_a_need(submitted)) { return :hides_failure }
  if @breaker is some(row) and row.would_be_hidden_by(need) { return :hides_breaker_failure }
  if @wire is some(rows) and rows.would_be_hidden_by(need) { return :hides_wire_failure }

  // NEEDS A LARGER SIZE
  if @check.shortfall(submitted) is some(shortfall) { return :needs_larger_size(shortfall) }
  if @breaker?.shortfall(need) is some(shortfall) { return :needs_larger_size(shortfall) }

  // Note
  if passes and not would_pass { return :false_alarm }
  if @check.would_be_flattered_by(submitted) { return :too_favorable }
  if @breaker is some(row) and row.would_be_failed_by(need) { return :fails_breaker }
  if @wire is some(rows) and rows.would_be_failed_by(need) { return :fails_wire }
  none
}

// A wire's submitted amps and a submitted need can pass its row together, though neither would
// alone.
fn Figure.passes_with_a_need(self, amps: Exact) -> Bool {
  claim result == @carries_only_on_paper(amps.value())

  paper = @on_paper else return false
  paper.needs.any(need => {
    minimum = paper.equipment.wire_minimum(need)
    minimum.is_at_most(amps) and not minimum.is_at_most(@check.value)
  })
}

// Whether this number, in the figure's place, would fail a row that the true value passes.
pub fn Figure.would_fail_a_row_as(self, number: Number) -> Bool {
  claim result == @fails_a_row_as(number)

  @check.would_be_failed_by(Exact.of(number))
    or (@breaker is some(row) and row.would_be_failed_by(@need_from(number)))
    or (@wire is some(rows) and rows.would_be_failed_by(@need_from(number)))
}

fn Figure.need_from(self, number: Number) -> Exact { Exact.product(number, @factor) }

// Whether the tolerance spares the figure this flag's line. A figure that hides a failure or leads
// to too small a size is usually very close, and does no less harm for that.
pub fn Figure.is_excused(self, flag: Flag, tolerance: Tolerance?) -> Bool {
  claim result == (flag == :too_favorable and @is_close_enough(tolerance))

  flag is :too_favorable
    and tolerance is some(percent)
    and @check.submitted is some(number)
    and Exact.of(number).is_within(percent, @check.value)
}

// The rest are the terms that the claims use.
pub spec fn Figure.is_close_enough(self, tolerance: Tolerance?) -> Bool {
  tolerance is some(percent)
    and @check.submitted is some(number)
    and is_within_percent(value_of(number), percent, @check.value.value())
}

// These amps meet the minimum that a submitted need leads to, and the true amps don't.
spec fn Figure.carries_only_on_paper(self, amps: Int) -> Bool {
  @on_paper is some(paper)
    and paper.needs.any(
      need => @check.value.value() < paper.equipment.wire_minimum_for(need.value()) <= amps
    )
}

spec fn Figure.hides_its_own_failure(self) -> Bool {
  number = @check.submitted else return false
  @check.is_hidden_by(value_of(number))
    or (not @check.meets_its_limit() and @carries_only_on_paper(value_of(number)))
}

pub spec fn Figure.hides_a_failure(self) -> Bool {
  number = @check.submitted else return false
  need = product_of(number, @factor)
  @hides_its_own_failure()
    or (@breaker is some(row) and row.is_hidden_by(need))
    or (@wire is some(rows) and rows.is_hidden_by(need))
}

// It would choose too small a size, but hides no failure.
pub spec fn Figure.only_undersizes(self) -> Bool {
  number = @check.submitted else return false
  not @hides_a_failure()
    and (@check.is_undersized_by(value_of(number))
      or (@breaker is some(row) and row.is_undersized_by(product_of(number, @factor))))
}

// The note for a figure that neither hides a failure nor leads to too small a size.
pub spec fn Figure.note(self) -> Flag? {
  number = try @check.submitted
  need = product_of(number, @factor)
  if @check.is_failed_by(value_of(number)) { return :false_alarm }
  if @check.is_flattered_by(value_of(number)) { return :too_favorable }
  if @breaker is some(row) and row.is_failed_by(need) { return :fails_breaker }
  if @wire is some(rows) and rows.is_failed_by(need) { :fails_wire } else { none }
}

pub spec fn Figure.fails_a_row_as(self, number: Number) -> Bool {
  need = product_of(number, @factor)
  @check.is_failed_by(value_of(number))
    or (@breaker is some(row) and row.is_failed_by(need))
    or (@wire is some(rows) and rows.is_failed_by(need))
}
