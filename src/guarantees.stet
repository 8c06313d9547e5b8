// What must never happen to someone who relies on a design's worksheet.
part of worksheet

spec fn Design.has_chain(self, group_at: Size, chain_at: Size) -> Bool {
  group_at < @groups.size and chain_at < @groups[group_at].chains.size
}

pub proof fn voltage_rows_never_mislead(
  design: Design,
  group_at: Size,
  chain_at: Size,
  celsius: Number,
) {
  require design.has_chain(group_at, chain_at), design.site.reaches(celsius)

  spec chain = design.groups[group_at].chains[chain_at]
  spec rows = design.worksheet().groups[group_at].chains[chain_at]
  spec open = chains.open_volts_at(chain.runs, celsius)
  spec working = chains.working_volts_at(chain.runs, celsius)
  spec room_above = value_of(design.office.max_volts) - max(open, working)
  spec room_below = min(open, working) - value_of(design.office.min_volts)

  // A chain that passes is never outside the limits.
  claim if rows.highest_volts.passes() { room_above >= 0 }
  claim if rows.lowest_volts.passes() { room_below >= 0 }

  // It never has less room than its margins say.
  claim rows.highest_volts.printed_margin() is some(margin) and margin.value() <= room_above
  claim rows.lowest_volts.printed_margin() is some(margin) and margin.value() <= room_below

  // If it's ever outside a limit, a submitted figure that's within that limit is flagged.
  claim if room_above < 0
      and chain.submitted.highest_volts is some(figure)
      and figure <= design.office.max_volts {
    Figure.of_volts(rows.highest_volts).flag() == :hides_failure
  }

  claim if room_below < 0
      and chain.submitted.lowest_volts is some(figure)
      and figure >= design.office.min_volts {
    Figure.of_volts(rows.lowest_volts).flag() == :hides_failure
  }

  chains.chain_voltages_are_the_worst_case(
    chain.runs, design.site, design.office.safety_factors, celsius,
  )
}

// A fuse that passes is a supplied size, which carries each panel's current with both factors, and
// which each panel allows.
pub proof fn a_passing_fuse_is_safe(
  design: Design,
  group_at: Size,
  chain_at: Size,
  run: Run,
  celsius: Number,
) {
  require design.has_chain(group_at, chain_at), design.site.reaches(celsius)
  require design.groups[group_at].chains[chain_at].runs.has(run)

  spec fuse = design.worksheet().groups[group_at].chains[chain_at].fuse
  spec factors = design.office.safety_factors
  spec amps = run.worst_case.panel.amps_at(celsius, factors.current, factors.equipment)
  claim if fuse.passes() {
    fuse.limit.bound(fuse.value) is some(size)
      and design.office.fuse_sizes.any(supplied => value_of(supplied) == size.value())
      and size.value() <= value_of(run.worst_case.panel.max_fuse_amps)
      and fuse.printed_margin() is some(margin)
      and 0 <= margin.value() <= size.value() - amps
  }

  panel.currents_are_the_worst_case(run.worst_case, design.site, factors, celsius)
  prove run.amps(:equipment).value() <= fuse.value.value()
  prove amps <= fuse.value.value()
  chain = design.groups[group_at].chains[chain_at]
  prove fuse.limit == :carried_by(fuses_for(chain, design.office))
  prove chain.largest_fuse() <= run.worst_case.panel.max_fuse_amps
}

// A breaker that passes is a supplied size, which carries all of the group's chains at their
// hottest.
pub proof fn a_passing_breaker_is_safe(design: Design, group_at: Size) {
  require group_at < design.groups.size

  spec breaker = design.worksheet().groups[group_at].breaker
  spec amps = parallel_amps(design.groups[group_at].chains, :equipment).value()
  claim if breaker.passes() {
    breaker.limit.bound(breaker.value) is some(size)
      and design.office.breaker_sizes.any(supplied => value_of(supplied) == size.value())
      and breaker.printed_margin() is some(margin)
      and 0 <= margin.value() <= size.value() - amps
  }
}

pub proof fn the_breaker_needs_the_current_times_the_factor(design: Design, at: Size) {
  require at < design.groups.size

  spec sheet = design.worksheet().groups[at]
  claim sheet.breaker.value.value() * 1_000_000_000
    == sheet.current.value.value() * sheet.equipment_factor.units

  chains.the_factor_applies_to_the_sum(
    design.groups[at].chains,
    design.site,
    design.office.safety_factors,
  )
}

// If the clerk changes a count and checks the chain again, its voltage rows pass exactly when that
// count was offered.
pub proof fn an_offered_length_passes(chain: Chain, office: Office, run_at: Size, count: Count) {
  require run_at < chain.runs.size

  spec runs = chain.runs.with_item_at(run_at, Run { ..chain.runs[run_at], count })
  spec again = check_chain(Chain { ..chain, runs }, office)
  claim lengths.lists(check_chain(chain, office).counts[run_at], count)
    == (again.highest_volts.passes() and again.lowest_volts.passes())

  prove series_volts(runs, :highest)
    == lengths.series_volts_with(chain, chain.runs[run_at], count, :highest)
  prove series_volts(runs, :lowest)
    == lengths.series_volts_with(chain, chain.runs[run_at], count, :lowest)
  prove again.highest_volts.passes() == (series_volts(runs, :highest) <= value_of(office.max_volts))
  prove again.lowest_volts.passes() == (series_volts(runs, :lowest) >= value_of(office.min_volts))
}

spec fn on_paper(submitted: Number?, otherwise: Int) -> Int {
  if submitted is some(figure) { value_of(figure) } else { otherwise }
}

// The first row compares two figures, and may trust the wire's amps, the need or both.
spec fn wire_passes_on_paper(
  entered: Wire?,
  amps: Number?,
  drop: Number?,
  really: Demand,
  as_filed: Demand,
) -> Bool {
  wire = entered else return true
  named = wire.submitted_size else return wire.can_meet(as_filed)
  capacity = wire.route.capacity_of(named.size)
  (on_paper(amps, capacity) >= really.minimum
      or capacity >= as_filed.minimum
      or on_paper(amps, capacity) >= as_filed.minimum)
    and on_paper(drop, wire.route.drop_of(named.size, really.bare_amps))
      <= wire.max_drop_at(really.lowest_volts)
}

spec fn chain_passes_on_paper(chain: Chain, office: Office) -> Bool {
  submitted = chain.submitted
  highest = on_paper(submitted.highest_volts, series_volts(chain.runs, :highest))
  lowest = on_paper(submitted.lowest_volts, series_volts(chain.runs, :lowest))
  needed = on_paper(submitted.fuse_needed_amps, chain.amps(:equipment).value())
  highest <= value_of(office.max_volts)
    and lowest >= value_of(office.min_volts)
    and fuses_for(chain, office).can_carry(needed)
    and wire_passes_on_paper(
      chain.wire,
      submitted.wire_amps,
      submitted.drop_volts,
      chain_demand(chain, office, chain.amps(:equipment).value()),
      chain_demand(chain, office, needed),
    )
}

spec fn breaker_need_on_paper(group: Group, office: Office) -> Int {
  worked_out = if group.submitted.amps is some(figure) {
    product_of(figure, office.safety_factors.equipment)
  } else {
    parallel_amps(group.chains, :equipment).value()
  }

  on_paper(group.submitted.breaker_needed_amps, worked_out)
}

// The group passes for someone who trusts the installer's figures, and works out the rest from
// them.
spec fn passes_on_paper(group: Group, office: Office) -> Bool {
  submitted = group.submitted
  amps = on_paper(submitted.amps, parallel_amps(group.chains, :design).value())
  needed = breaker_need_on_paper(group, office)
  group.chains.all(chain => chain_passes_on_paper(chain, office))
    and amps <= value_of(office.max_amps)
    and breakers_for(group, office).can_carry(needed)
    and wire_passes_on_paper(
      group.wire,
      submitted.wire_amps,
      submitted.drop_volts,
      group_demand(group, office, parallel_amps(group.chains, :equipment).value()),
      group_demand(group, office, needed),
    )
}

pub spec fn passes_only_on_paper(group: Group, office: Office) -> Bool {
  passes_on_paper(group, office) and not is_sound_group(group, office)
}

spec fn is_hidden_by_its_figure(check: Check) -> Bool {
  check.submitted is some(figure) and check.is_hidden_by(value_of(figure))
}

spec fn wire_hides_a_failure(sheet: Box<WireSheet>?, needs: List<Exact>) -> Bool {
  sheet is some(wire)
    and (Figure.of_wire_amps(wire, needs).hides_a_failure()
      or Figure.of_volts(wire.drop).hides_a_failure())
}

pub spec fn ChainSheet.hides_a_failure(self) -> Bool {
  Figure.of_volts(@highest_volts).hides_a_failure()
    or Figure.of_volts(@lowest_volts).hides_a_failure()
    or Figure.of_need(@fuse, @wire).hides_a_failure()
    or wire_hides_a_failure(@wire, @submitted_needs())
}

pub proof fn some_figure_hides_the_failure(group: Group, office: Office, sheet: GroupSheet) {
  require sheet.is_for(group, office), passes_only_on_paper(group, office)

  claim Figure.of_current(sheet).hides_a_failure()
    or Figure.of_need(sheet.breaker, sheet.wire).hides_a_failure()
    or wire_hides_a_failure(sheet.wire, sheet.submitted_needs())
    or sheet.chains.any(chain => chain.hides_a_failure())

  if group.chains.find_where(chain => not is_sound_chain(chain, office)) is some(at) {
    some_figure_hides_the_chains_failure(group.chains[at], office, sheet.chains[at])
  } else {
    some_figure_hides_the_groups_own_failure(group, office, sheet)
  }
}

proof fn some_figure_hides_the_groups_own_failure(group: Group, office: Office, sheet: GroupSheet) {
  require sheet.is_for(group, office), passes_only_on_paper(group, office)
  require group.chains.all(chain => is_sound_chain(chain, office))

  claim Figure.of_current(sheet).hides_a_failure()
    or Figure.of_need(sheet.breaker, sheet.wire).hides_a_failure()
    or wire_hides_a_failure(sheet.wire, sheet.submitted_needs())

  prove is_groups_wire(sheet.wire, group, breakers_for(group, office))

  if not sheet.current.meets_its_limit() {
    // Only its own figure can make the current pass.
    prove is_hidden_by_its_figure(sheet.current)
  } else if not sheet.breaker.meets_its_limit() {
    // The breaker's need was submitted, or worked out from the current.
    prove Figure.of_current(sheet).hides_a_failure() or is_hidden_by_its_figure(sheet.breaker)
  } else if sheet.wire is some(wire) {
    needed = breaker_need_on_paper(group, office)
    prove wire.demand_for(needed) == group_demand(group, office, needed)
    prove not wire.circuit.wire.can_meet(wire.demand_for(wire.needed.value()))
    some_figure_hides_the_wires_failure(wire.value, needed)
    prove needed == wire.needed.value()
      or sheet.submitted_needs().any(need => need.value() == needed)
  }
}

proof fn some_figure_hides_the_chains_failure(chain: Chain, office: Office, sheet: ChainSheet) {
  require sheet.is_for(chain, office)
  require chain_passes_on_paper(chain, office), not is_sound_chain(chain, office)

  claim sheet.hides_a_failure()

  if sheet.wire is some(wire) {
    needed = on_paper(chain.submitted.fuse_needed_amps, wire.needed.value())
    some_figure_hides_the_wires_failure(wire.value, needed)
  }
}

proof fn some_figure_hides_the_wires_failure(sheet: WireSheet, needed: Int) {
  spec really = sheet.demand_for(sheet.needed.value())

  require wire_passes_on_paper(
    sheet.circuit.wire,
    sheet.amps.submitted,
    sheet.drop.submitted,
    really,
    sheet.demand_for(needed),
  )

  claim sheet.circuit.wire.can_meet(really)
    or is_hidden_by_its_figure(sheet.amps)
    or is_hidden_by_its_figure(sheet.drop)
    or (needed != sheet.needed.value() and sheet.is_hidden_by(needed))
    or (needed != sheet.needed.value()
      and not sheet.amps.passes()
      and sheet.amps.submitted is some(amps)
      and sheet.amps.value.value() < sheet.equipment.wire_minimum_for(needed) <= value_of(amps))
}

// The installer named no size, so they may fit this one, which doesn't carry the true current.
pub spec fn could_fit_too_small_a_fuse(chain: Chain, office: Office, size: Number) -> Bool {
  chain.submitted.fuse_size is none
    and office.fuse_sizes.any(supplied => supplied == size)
    and size <= chain.largest_fuse()
    and value_of(size) < chain.amps(:equipment).value()
}

pub spec fn could_fit_too_small_a_breaker(group: Group, office: Office, size: Number) -> Bool {
  group.submitted.breaker_size is none
    and office.breaker_sizes.any(supplied => supplied == size)
    and value_of(size) < parallel_amps(group.chains, :equipment).value()
}

pub proof fn a_figure_for_too_small_a_fuse_misleads(
  group: Group,
  office: Office,
  sheet: GroupSheet,
  at: Size,
  size: Number,
) {
  require sheet.is_for(group, office), at < group.chains.size
  require could_fit_too_small_a_fuse(group.chains[at], office, size)
  require group.chains[at].submitted.fuse_needed_amps is some(figure) and figure <= size

  spec need = Figure.of_need(sheet.chains[at].fuse, sheet.chains[at].wire)
  claim need.hides_a_failure() or need.only_undersizes()
}

pub proof fn a_figure_for_too_small_a_breaker_misleads(
  group: Group,
  office: Office,
  sheet: GroupSheet,
  size: Number,
  figure: Int,
) {
  require sheet.is_for(group, office), could_fit_too_small_a_breaker(group, office, size)

  claim if figure <= value_of(size) {
    sheet.breaker.is_hidden_by(figure) or sheet.breaker.is_undersized_by(figure)
  }
}

// The rows, the sizes, the lengths and the result all come from the worksheet.
pub proof fn a_tolerance_never_changes_the_worksheet(strict: Design, tolerant: Design) {
  require identical(strict.groups, tolerant.groups)
  require identical(strict.office, Office { ..tolerant.office, tolerance_percent: none })

  claim identical(strict.worksheet(), tolerant.worksheet())
  claim strict.is_sound() == tolerant.is_sound()
}

// Only a Design has a worksheet. This covers all of its models, even those that no chain uses.
pub proof fn no_design_has_a_refused_number(design: Design) {
  claim design.site.highest_c <= 60
  claim every _, worst_case in design.models {
    not (-0.05 < worst_case.panel.voc_percent_per_c < 0)
      and not (-0.05 < worst_case.panel.vmp_percent_per_c < 0)
      and not (0 < worst_case.panel.isc_percent_per_c < 0.002)
  }
}
