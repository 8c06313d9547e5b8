// What must never happen to someone who relies on the installer's figures.
part of findings

import ./chains { Chain, Group, parallel_amps, series_volts }
import ./checks { Check }
import ./exact { Exact, Number, product_of, value_of }
import ./flags { Figure, is_hiding, is_undersizing }
import ./rows { Row, row_blocks, rows_of }
import ./wire_sheet { WireSheet }
import ./wires { Demand, Wire }
import ./worksheet {
  ChainSheet, Design, GroupSheet, Office, Tolerance, breakers_for, chain_demand, fuses_for,
  group_demand, is_groups_wire, is_sound_chain, is_sound_group,
}

// If a chain is ever outside a voltage limit, a submitted figure that's within that limit is
// flagged.
pub proof fn a_voltage_that_hides_a_failure_is_flagged(
  design: Design,
  group_at: Size,
  chain_at: Size,
  celsius: Number,
) {
  require design.has_chain(group_at, chain_at), design.site.reaches(celsius)

  spec chain = design.groups[group_at].chains[chain_at]
  spec rows = design.worksheet().groups[group_at].chains[chain_at]
  spec open = chains.open_volts_at(chain.runs, celsius)
  spec working = chains.working_volts_at(chain.runs, celsius)
  claim if max(open, working) > value_of(design.office.max_volts)
      and chain.submitted.highest_volts is some(figure)
      and figure <= design.office.max_volts {
    Figure.of_volts(rows.highest_volts).flag() == :hides_failure
  }

  claim if min(open, working) < value_of(design.office.min_volts)
      and chain.submitted.lowest_volts is some(figure)
      and figure >= design.office.min_volts {
    Figure.of_volts(rows.lowest_volts).flag() == :hides_failure
  }

  chains.chain_voltages_are_the_worst_case(
    chain.runs, design.site, design.office.safety_factors, celsius,
  )
  prove rows.is_for(chain, design.office)
}

spec fn on_paper(submitted: Number?, otherwise: Int) -> Int {
  if submitted is some(figure) { value_of(figure) } else { otherwise }
}

// The first row compares two figures, and may trust the wire's amps, the need or both.
spec fn wire_passes_on_paper(
  entered: Wire?,
  amps: Number?,
  drop: Number?,
  really: Demand,
  as_filed: Demand,
) -> Bool {
  wire = entered else return true
  named = wire.submitted_size else return wire.can_meet(as_filed)
  capacity = wire.route.capacity_of(named.size)
  (on_paper(amps, capacity) >= really.minimum
      or capacity >= as_filed.minimum
      or on_paper(amps, capacity) >= as_filed.minimum)
    and on_paper(drop, wire.route.drop_of(named.size, really.bare_amps))
      <= wire.max_drop_at(really.lowest_volts)
}

spec fn chain_passes_on_paper(chain: Chain, office: Office) -> Bool {
  submitted = chain.submitted
  highest = on_paper(submitted.highest_volts, series_volts(chain.runs, :highest))
  lowest = on_paper(submitted.lowest_volts, series_volts(chain.runs, :lowest))
  needed = on_paper(submitted.fuse_needed_amps, chain.amps(:equipment).value())
  highest <= value_of(office.max_volts)
    and lowest >= value_of(office.min_volts)
    and fuses_for(chain, office).can_carry(needed)
    and wire_passes_on_paper(
      chain.wire,
      submitted.wire_amps,
      submitted.drop_volts,
      chain_demand(chain, office, chain.amps(:equipment).value()),
      chain_demand(chain, office, needed),
    )
}

spec fn breaker_need_on_paper(group: Group, office: Office) -> Int {
  worked_out = if group.submitted.amps is some(figure) {
    product_of(figure, office.safety_factors.equipment)
  } else {
    parallel_amps(group.chains, :equipment).value()
  }

  on_paper(group.submitted.breaker_needed_amps, worked_out)
}

// The group passes for someone who trusts the installer's figures, and works out the rest from
// them.
spec fn passes_on_paper(group: Group, office: Office) -> Bool {
  submitted = group.submitted
  amps = on_paper(submitted.amps, parallel_amps(group.chains, :design).value())
  needed = breaker_need_on_paper(group, office)
  group.chains.all(chain => chain_passes_on_paper(chain, office))
    and amps <= value_of(office.max_amps)
    and breakers_for(group, office).can_carry(needed)
    and wire_passes_on_paper(
      group.wire,
      submitted.wire_amps,
      submitted.drop_volts,
      group_demand(group, office, parallel_amps(group.chains, :equipment).value()),
      group_demand(group, office, needed),
    )
}

spec fn passes_only_on_paper(group: Group, office: Office) -> Bool {
  passes_on_paper(group, office) and not is_sound_group(group, office)
}

spec fn warns(row: Row, office: Office) -> Bool {
  findings_for(row, office.tolerance_percent)
    .any(line => line.starts_with("HIDES A FAILURE: {row.label}: "))
}

// A group that passes only on the installer's figures never goes without a warning.
pub proof fn passing_only_on_paper_is_flagged(group: Group, office: Office, sheet: GroupSheet) {
  require sheet.is_for(group, office), passes_only_on_paper(group, office)

  // Memory doesn't run out.
  require every row in rows_of(sheet) { findings_for(row, office.tolerance_percent) returns _ }

  claim rows_of(sheet).any(row => warns(row, office))

  some_figure_hides_the_failure(group, office, sheet)
  at = sheet.chains.find_where(chain => chain_hides_a_failure(chain)) else sheet.chains.size
  prove row_blocks(sheet)[at].any(row => is_hiding(row.flag) and row.check().submitted is not none)
}

spec fn is_hidden_by_its_figure(check: Check) -> Bool {
  check.submitted is some(figure) and check.is_hidden_by(value_of(figure))
}

spec fn wire_hides_a_failure(sheet: Box<WireSheet>?, needs: List<Exact>) -> Bool {
  sheet is some(wire)
    and (Figure.of_wire_amps(wire, needs).hides_a_failure()
      or Figure.of_volts(wire.drop).hides_a_failure())
}

spec fn chain_hides_a_failure(sheet: ChainSheet) -> Bool {
  Figure.of_volts(sheet.highest_volts).hides_a_failure()
    or Figure.of_volts(sheet.lowest_volts).hides_a_failure()
    or Figure.of_need(sheet.fuse, sheet.wire).hides_a_failure()
    or wire_hides_a_failure(sheet.wire, sheet.submitted_needs())
}

proof fn some_figure_hides_the_failure(group: Group, office: Office, sheet: GroupSheet) {
  require sheet.is_for(group, office), passes_only_on_paper(group, office)

  claim Figure.of_current(sheet).hides_a_failure()
    or Figure.of_need(sheet.breaker, sheet.wire).hides_a_failure()
    or wire_hides_a_failure(sheet.wire, sheet.submitted_needs())
    or sheet.chains.any(chain => chain_hides_a_failure(chain))

  if group.chains.find_where(chain => not is_sound_chain(chain, office)) is some(at) {
    some_figure_hides_the_chains_failure(group.chains[at], office, sheet.chains[at])
  } else {
    some_figure_hides_the_groups_own_failure(group, office, sheet)
  }
}

proof fn some_figure_hides_the_groups_own_failure(group: Group, office: Office, sheet: GroupSheet) {
  require sheet.is_for(group, office), passes_only_on_paper(group, office)
  require group.chains.all(chain => is_sound_chain(chain, office))

  claim Figure.of_current(sheet).hides_a_failure()
    or Figure.of_need(sheet.breaker, sheet.wire).hides_a_failure()
    or wire_hides_a_failure(sheet.wire, sheet.submitted_needs())

  prove is_groups_wire(sheet.wire, group, breakers_for(group, office))

  if not sheet.current.meets_its_limit() {
    // Only its own figure can make the current pass.
    prove is_hidden_by_its_figure(sheet.current)
  } else if not sheet.breaker.meets_its_limit() {
    // The breaker's need was submitted, or worked out from the current.
    prove Figure.of_current(sheet).hides_a_failure() or is_hidden_by_its_figure(sheet.breaker)
  } else if sheet.wire is some(wire) {
    needed = breaker_need_on_paper(group, office)
    prove wire.demand_for(needed) == group_demand(group, office, needed)
    prove not wire.circuit.wire.can_meet(wire.demand_for(wire.needed.value()))
    some_figure_hides_the_wires_failure(wire.value, needed)
    prove needed == wire.needed.value()
      or sheet.submitted_needs().any(need => need.value() == needed)
  }
}

proof fn some_figure_hides_the_chains_failure(chain: Chain, office: Office, sheet: ChainSheet) {
  require sheet.is_for(chain, office)
  require chain_passes_on_paper(chain, office), not is_sound_chain(chain, office)

  claim chain_hides_a_failure(sheet)

  if sheet.wire is some(wire) {
    needed = on_paper(chain.submitted.fuse_needed_amps, wire.needed.value())
    some_figure_hides_the_wires_failure(wire.value, needed)
  }
}

proof fn some_figure_hides_the_wires_failure(sheet: WireSheet, needed: Int) {
  spec really = sheet.demand_for(sheet.needed.value())

  require wire_passes_on_paper(
    sheet.circuit.wire,
    sheet.amps.submitted,
    sheet.drop.submitted,
    really,
    sheet.demand_for(needed),
  )

  claim sheet.circuit.wire.can_meet(really)
    or is_hidden_by_its_figure(sheet.amps)
    or is_hidden_by_its_figure(sheet.drop)
    or (needed != sheet.needed.value() and sheet.is_hidden_by(needed))
    or (needed != sheet.needed.value()
      and not sheet.amps.passes()
      and sheet.amps.submitted is some(amps)
      and sheet.amps.value.value() < sheet.equipment.wire_minimum_for(needed) <= value_of(amps))
}

// The installer named no size, so they may fit this one, which doesn't carry the true current.
spec fn could_fit_too_small_a_fuse(chain: Chain, office: Office, size: Number) -> Bool {
  chain.submitted.fuse_size is none
    and office.fuse_sizes.any(supplied => supplied == size)
    and size <= chain.largest_fuse()
    and value_of(size) < chain.amps(:equipment).value()
}

spec fn could_fit_too_small_a_breaker(group: Group, office: Office, size: Number) -> Bool {
  group.submitted.breaker_size is none
    and office.breaker_sizes.any(supplied => supplied == size)
    and value_of(size) < parallel_amps(group.chains, :equipment).value()
}

spec fn warns_of_its_size(row: Row, office: Office) -> Bool {
  warns(row, office)
    or findings_for(row, office.tolerance_percent)
      .any(line => line.starts_with("NEEDS A LARGER SIZE: {row.label}: "))
}

// An installer who goes by their own figure never fits too small a fuse without a warning.
pub proof fn too_small_a_fuse_is_flagged(
  group: Group,
  office: Office,
  sheet: GroupSheet,
  at: Size,
  size: Number,
) {
  require sheet.is_for(group, office), at < group.chains.size
  require could_fit_too_small_a_fuse(group.chains[at], office, size)
  require group.chains[at].submitted.fuse_needed_amps is some(figure) and figure <= size

  // Memory doesn't run out.
  require every row in rows_of(sheet) { findings_for(row, office.tolerance_percent) returns _ }

  claim warns_of_its_size(row_blocks(sheet)[at][2], office)

  a_figure_for_too_small_a_fuse_misleads(group, office, sheet, at, size)
  a_misleading_row_warns(office, sheet, at, 2)
}

// Nor too small a breaker, whether they go by their figure for its need or for the current.
pub proof fn too_small_a_breaker_is_flagged(
  group: Group,
  office: Office,
  sheet: GroupSheet,
  size: Number,
) {
  require sheet.is_for(group, office), could_fit_too_small_a_breaker(group, office, size)

  // Memory doesn't run out.
  require every row in rows_of(sheet) { findings_for(row, office.tolerance_percent) returns _ }

  spec rows = row_blocks(sheet)[sheet.chains.size]
  claim if group.submitted.breaker_needed_amps is some(figure) and figure <= size {
    warns_of_its_size(rows[1], office)
  }

  claim if group.submitted.amps is some(figure)
      and product_of(figure, office.safety_factors.equipment) <= value_of(size) {
    warns_of_its_size(rows[0], office)
  }

  if group.submitted.amps is some(figure) {
    a_figure_for_too_small_a_breaker_misleads(
      group,
      office,
      sheet,
      size,
      product_of(figure, sheet.equipment_factor),
    )
  }

  if group.submitted.breaker_needed_amps is some(figure) {
    a_figure_for_too_small_a_breaker_misleads(group, office, sheet, size, value_of(figure))
  }

  a_misleading_row_warns(office, sheet, sheet.chains.size, 0)
  a_misleading_row_warns(office, sheet, sheet.chains.size, 1)
}

proof fn a_figure_for_too_small_a_fuse_misleads(
  group: Group,
  office: Office,
  sheet: GroupSheet,
  at: Size,
  size: Number,
) {
  require sheet.is_for(group, office), at < group.chains.size
  require could_fit_too_small_a_fuse(group.chains[at], office, size)
  require group.chains[at].submitted.fuse_needed_amps is some(figure) and figure <= size

  spec need = Figure.of_need(sheet.chains[at].fuse, sheet.chains[at].wire)
  claim need.hides_a_failure() or need.only_undersizes()
}

proof fn a_figure_for_too_small_a_breaker_misleads(
  group: Group,
  office: Office,
  sheet: GroupSheet,
  size: Number,
  figure: Int,
) {
  require sheet.is_for(group, office), could_fit_too_small_a_breaker(group, office, size)

  claim if figure <= value_of(size) {
    sheet.breaker.is_hidden_by(figure) or sheet.breaker.is_undersized_by(figure)
  }
}

proof fn a_misleading_row_warns(office: Office, sheet: GroupSheet, block: Size, at: Size) {
  require block < row_blocks(sheet).size, at < row_blocks(sheet)[block].size
  require every row in rows_of(sheet) { findings_for(row, office.tolerance_percent) returns _ }

  spec row = row_blocks(sheet)[block][at]
  claim if row.check().submitted is not none and (is_hiding(row.flag) or is_undersizing(row.flag)) {
    warns_of_its_size(row, office)
  }
}

// A figure that's outside the tolerance gets the same line as with none. So does one that does more
// than look safer, however close it is.
pub proof fn a_tolerance_only_drops_a_close_figures_note(row: Row, tolerance: Tolerance) {
  require not row.figure.is_close_enough(tolerance) or row.flag != :too_favorable

  claim findings_for(row, tolerance) == findings_for(row, none)
}
