// What must never happen to someone who relies on a design's worksheet.
part of worksheet

pub spec fn Design.has_chain(self, group_at: Size, chain_at: Size) -> Bool {
  group_at < @groups.size and chain_at < @groups[group_at].chains.size
}

pub proof fn voltage_rows_never_mislead(
  design: Design,
  group_at: Size,
  chain_at: Size,
  celsius: Number,
) {
  require design.has_chain(group_at, chain_at), design.site.reaches(celsius)

  spec chain = design.groups[group_at].chains[chain_at]
  spec rows = design.worksheet().groups[group_at].chains[chain_at]
  spec open = chains.open_volts_at(chain.runs, celsius)
  spec working = chains.working_volts_at(chain.runs, celsius)
  spec room_above = value_of(design.office.max_volts) - max(open, working)
  spec room_below = min(open, working) - value_of(design.office.min_volts)

  // A chain that passes is never outside the limits.
  claim if rows.highest_volts.passes() { room_above >= 0 }
  claim if rows.lowest_volts.passes() { room_below >= 0 }

  // It never has less room than its margins say.
  claim rows.highest_volts.printed_margin() is some(margin) and margin.value() <= room_above
  claim rows.lowest_volts.printed_margin() is some(margin) and margin.value() <= room_below

  chains.chain_voltages_are_the_worst_case(
    chain.runs, design.site, design.office.safety_factors, celsius,
  )
}

// A fuse that passes is a supplied size, which carries each panel's current with both factors, and
// which each panel allows.
pub proof fn a_passing_fuse_is_safe(
  design: Design,
  group_at: Size,
  chain_at: Size,
  run: Run,
  celsius: Number,
) {
  require design.has_chain(group_at, chain_at), design.site.reaches(celsius)
  require design.groups[group_at].chains[chain_at].runs.has(run)

  spec fuse = design.worksheet().groups[group_at].chains[chain_at].fuse
  spec factors = design.office.safety_factors
  spec amps = run.worst_case.panel.amps_at(celsius, factors.current, factors.equipment)
  claim if fuse.passes() {
    fuse.limit.bound(fuse.value) is some(size)
      and design.office.fuse_sizes.any(supplied => value_of(supplied) == size.value())
      and size.value() <= value_of(run.worst_case.panel.max_fuse_amps)
      and fuse.printed_margin() is some(margin)
      and 0 <= margin.value() <= size.value() - amps
  }

  panel.currents_are_the_worst_case(run.worst_case, design.site, factors, celsius)
  prove run.amps(:equipment).value() <= fuse.value.value()
  prove amps <= fuse.value.value()
  chain = design.groups[group_at].chains[chain_at]
  prove fuse.limit == :carried_by(fuses_for(chain, design.office))
  prove chain.largest_fuse() <= run.worst_case.panel.max_fuse_amps
}

// A breaker that passes is a supplied size, which carries all of the group's chains at their
// hottest.
pub proof fn a_passing_breaker_is_safe(design: Design, group_at: Size) {
  require group_at < design.groups.size

  spec breaker = design.worksheet().groups[group_at].breaker
  spec amps = parallel_amps(design.groups[group_at].chains, :equipment).value()
  claim if breaker.passes() {
    breaker.limit.bound(breaker.value) is some(size)
      and design.office.breaker_sizes.any(supplied => value_of(supplied) == size.value())
      and breaker.printed_margin() is some(margin)
      and 0 <= margin.value() <= size.value() - amps
  }
}

pub proof fn the_breaker_needs_the_current_times_the_factor(design: Design, at: Size) {
  require at < design.groups.size

  spec sheet = design.worksheet().groups[at]
  claim sheet.breaker.value.value() * 1_000_000_000
    == sheet.current.value.value() * sheet.equipment_factor.units

  chains.the_factor_applies_to_the_sum(
    design.groups[at].chains,
    design.site,
    design.office.safety_factors,
  )
}

// If the clerk changes a count and checks the chain again, its voltage rows pass exactly when that
// count was offered.
pub proof fn an_offered_length_passes(chain: Chain, office: Office, run_at: Size, count: Count) {
  require run_at < chain.runs.size

  spec runs = chain.runs.with_item_at(run_at, Run { ..chain.runs[run_at], count })
  spec again = check_chain(Chain { ..chain, runs }, office)
  claim lengths.lists(check_chain(chain, office).counts[run_at], count)
    == (again.highest_volts.passes() and again.lowest_volts.passes())

  prove series_volts(runs, :highest)
    == lengths.series_volts_with(chain, chain.runs[run_at], count, :highest)
  prove series_volts(runs, :lowest)
    == lengths.series_volts_with(chain, chain.runs[run_at], count, :lowest)
  prove again.highest_volts.passes() == (series_volts(runs, :highest) <= value_of(office.max_volts))
  prove again.lowest_volts.passes() == (series_volts(runs, :lowest) >= value_of(office.min_volts))
}

// The rows, the sizes, the lengths and the result all come from the worksheet.
pub proof fn a_tolerance_never_changes_the_worksheet(strict: Design, tolerant: Design) {
  require identical(strict.groups, tolerant.groups)
  require identical(strict.office, Office { ..tolerant.office, tolerance_percent: none })

  claim identical(strict.worksheet(), tolerant.worksheet())
  claim strict.is_sound() == tolerant.is_sound()
}

// Only a Design has a worksheet. This covers all of its models, even those that no chain uses.
pub proof fn no_design_has_a_refused_number(design: Design) {
  claim design.site.highest_c <= 60
  claim every _, worst_case in design.models {
    not (-0.05 < worst_case.panel.voc_percent_per_c < 0)
      and not (-0.05 < worst_case.panel.vmp_percent_per_c < 0)
      and not (0 < worst_case.panel.isc_percent_per_c < 0.002)
  }
}
