// Which checks a design has to pass, and whether it does.
part guarantees, wire_guarantees

import json { Json }
import ./chains { Chain, Count, Current, Group, Run, parallel_amps, series_volts }
import ./checks { Check }
import ./equipment { Equipment }
import ./exact { Exact, NotNegative, Number, Positive, product_of, value_of }
import ./lengths { Counts, are_passing_counts }
import ./panel { WorstCase, SafetyFactors, Site }
import ./wire_sheet { WireSheet }
import ./wires { Circuit, Demand, Percent, SubmittedWire, Wire, WireSize, WireSizes }

// How far a submitted figure may be from the true value, as a percentage of that value.
pub type Tolerance = Positive where it <= 5, "can't be more than 5"

// The voltage limits apply to each chain, and the current limit to each group.
pub data Office is Json {
  max_volts: Positive,
  min_volts: NotNegative,
  max_amps: Positive,
  safety_factors: SafetyFactors,
  fuse_sizes: List<Positive>,
  breaker_sizes: List<Positive>,
  max_drop_percent: Percent? = none,
  wire_sizes: WireSizes = Frozen.of(Map()),
  tolerance_percent: Tolerance? = none,
} where min_volts <= max_volts, "min_volts is above max_volts"

pub type Design {
  pub readonly title: Text,
  pub readonly site: Site,
  pub readonly office: Office,
  pub readonly models: Map<Text, WorstCase>,
  pub readonly groups: List<Group>,
}
  // Every chain's true values come from this design's own site and factors.
  claim every _, worst_case in @models { worst_case.is_for(@site, @office.safety_factors) }
  claim every group in @groups { group.is_made_of(@models) }

// `counts` has an entry for each of the chain's runs. The wire is boxed so that a sheet without one
// stays small.
pub data ChainSheet {
  highest_volts: Check,
  lowest_volts: Check,
  fuse: Check,
  wire: Box<WireSheet>?,
  counts: List<Counts?>,
}

pub data GroupSheet {
  chains: List<ChainSheet>,  // in the order of the group's
  current: Check,
  breaker: Check,
  wire: Box<WireSheet>?,
  equipment_factor: Number,  // The breaker has to carry the current times this.
}

pub data Worksheet { groups: List<GroupSheet> }

pub fn Design.new(
  take title: Text,
  site: Site,
  take office: Office,
  take models: Map<Text, WorstCase>,
  take groups: List<Group>,
) -> Design {
  proved require every _, worst_case in models { worst_case.is_for(site, office.safety_factors) }
  proved require every group in groups { group.is_made_of(models) }

  Design { title, site, office, models, groups }
}

pub spec fn fuses_for(chain: Chain, office: Office) -> Equipment {
  Equipment {
    kind: :fuse,
    sizes: office.fuse_sizes,
    largest_allowed: chain.largest_fuse(),
    submitted_size: chain.submitted.fuse_size,
  }
}

pub spec fn breakers_for(group: Group, office: Office) -> Equipment {
  Equipment {
    kind: :breaker,
    sizes: office.breaker_sizes,
    largest_allowed: none,
    submitted_size: group.submitted.breaker_size,
  }
}

// What's asked of the chain's wire, if its fuse has this need.
pub spec fn chain_demand(chain: Chain, office: Office, needed: Int) -> Demand {
  Demand {
    minimum: fuses_for(chain, office).wire_minimum_for(needed),
    bare_amps: chain.amps(:bare).value(),
    lowest_volts: series_volts(chain.runs, :lowest),
  }
}

pub spec fn group_demand(group: Group, office: Office, needed: Int) -> Demand {
  Demand {
    minimum: breakers_for(group, office).wire_minimum_for(needed),
    bare_amps: parallel_amps(group.chains, :bare).value(),
    lowest_volts: chains.lowest_volts_among(group.chains),
  }
}

spec fn is_sound_wire(wire: Wire?, demand: Demand) -> Bool { wire?.can_meet(demand) else true }

pub spec fn is_sound_chain(chain: Chain, office: Office) -> Bool {
  series_volts(chain.runs, :highest) <= value_of(office.max_volts)
    and series_volts(chain.runs, :lowest) >= value_of(office.min_volts)
    and fuses_for(chain, office).can_carry(chain.amps(:equipment).value())
    and is_sound_wire(chain.wire, chain_demand(chain, office, chain.amps(:equipment).value()))
}

pub spec fn is_sound_group(group: Group, office: Office) -> Bool {
  opaque
  needed = parallel_amps(group.chains, :equipment).value()
  group.chains.all(chain => is_sound_chain(chain, office))
    and parallel_amps(group.chains, :design).value() <= value_of(office.max_amps)
    and breakers_for(group, office).can_carry(needed)
    and is_sound_wire(group.wire, group_demand(group, office, needed))
}

pub spec fn Design.is_sound(self) -> Bool { @groups.all(group => is_sound_group(group, @office)) }

// The rows are those of this chain's wire, with its own fuse, current, voltage and figures.
spec fn is_chains_wire(sheet: Box<WireSheet>?, chain: Chain, fuses: Equipment) -> Bool {
  rows = sheet else return chain.wire is none
  chain.wire is some(wire)
    and identical(rows.circuit.wire, wire)
    and rows.circuit.bare_amps.value() == chain.amps(:bare).value()
    and rows.circuit.lowest_volts.value() == series_volts(chain.runs, :lowest)
    and rows.equipment == fuses
    and rows.needed.value() == chain.amps(:equipment).value()
    and rows.amps.submitted == chain.submitted.wire_amps
    and rows.drop.submitted == chain.submitted.drop_volts
}

pub spec fn is_groups_wire(sheet: Box<WireSheet>?, group: Group, breakers: Equipment) -> Bool {
  rows = sheet else return group.wire is none
  group.wire is some(wire)
    and identical(rows.circuit.wire, wire)
    and rows.circuit.bare_amps.value() == parallel_amps(group.chains, :bare).value()
    and rows.circuit.lowest_volts.value() == chains.lowest_volts_among(group.chains)
    and rows.equipment == breakers
    and rows.needed.value() == parallel_amps(group.chains, :equipment).value()
    and rows.amps.submitted == group.submitted.wire_amps
    and rows.drop.submitted == group.submitted.drop_volts
}

// Each row has this chain's true value, the office's limit and the installer's figure, and the
// lengths are the ones that this chain could have.
pub spec fn ChainSheet.is_for(self, chain: Chain, office: Office) -> Bool {
  highest = series_volts(chain.runs, :highest)
  lowest = series_volts(chain.runs, :lowest)
  needed = chain.amps(:equipment).value()
  submitted = chain.submitted
  @highest_volts.compares(highest, submitted.highest_volts)
    and @highest_volts.limit.is_maximum(value_of(office.max_volts))
    and @lowest_volts.compares(lowest, submitted.lowest_volts)
    and @lowest_volts.limit.is_minimum(value_of(office.min_volts))
    and @fuse.compares(needed, submitted.fuse_needed_amps)
    and @fuse.limit == :carried_by(fuses_for(chain, office))
    and is_chains_wire(@wire, chain, fuses_for(chain, office))
    and are_passing_counts(@counts, chain, office.min_volts, office.max_volts)
}

// The same for a group's own rows, and all of its chains are there, in order.
pub spec fn GroupSheet.is_for(self, group: Group, office: Office) -> Bool {
  opaque
  amps = parallel_amps(group.chains, :design).value()
  needed = parallel_amps(group.chains, :equipment).value()
  @current.compares(amps, group.submitted.amps)
    and @current.limit.is_maximum(value_of(office.max_amps))
    and @breaker.compares(needed, group.submitted.breaker_needed_amps)
    and @breaker.limit == :carried_by(breakers_for(group, office))
    and is_groups_wire(@wire, group, breakers_for(group, office))
    and @equipment_factor == office.safety_factors.equipment
    and @chains.size == group.chains.size
    and every at, chain in group.chains { @chains[at].is_for(chain, office) }
}

// The sheet has lengths for each run of each of the group's chains.
pub spec fn GroupSheet.has_every_length(self, group: Group) -> Bool {
  @chains.size == group.chains.size
    and every at, chain in group.chains { @chains[at].counts.size == chain.runs.size }
}

// All of the design's groups are there, in order.
pub spec fn Worksheet.is_for(self, design: Design) -> Bool {
  @groups.size == design.groups.size
    and every at, group in design.groups { @groups[at].is_for(group, design.office) }
}

pub fn ChainSheet.passes(self) -> Bool {
  @highest_volts.passes()
    and @lowest_volts.passes()
    and @fuse.passes()
    and (@wire?.passes() else true)
}

pub fn GroupSheet.passes(self) -> Bool {
  @chains.all(chain => chain.passes())
    and @current.passes()
    and @breaker.passes()
    and (@wire?.passes() else true)
}

// The checks that a chain's length has no effect on.
pub fn GroupSheet.currents_pass(self) -> Bool {
  @chains.all(chain => chain.fuse.passes() and (chain.wire?.amps.passes() else true))
    and @current.passes()
    and @breaker.passes()
    and (@wire?.amps.passes() else true)
}

// What the installer says that the fuse has to carry.
pub fn ChainSheet.submitted_needs(self) -> List<Exact> {
  claim every amps: Int {
    result.any(need => need.value() == amps)
      == (@fuse.submitted is some(figure) and value_of(figure) == amps)
  }

  if @fuse.submitted is some(figure) { [Exact.of(figure)] } else { [] }
}

// The installer can give the breaker's need in two ways, which needn't agree.
pub fn GroupSheet.submitted_needs(self) -> List<Exact> {
  claim every amps: Int {
    result.any(need => need.value() == amps)
      == ((@breaker.submitted is some(figure) and value_of(figure) == amps)
        or (@current.submitted is some(figure) and product_of(figure, @equipment_factor) == amps))
  }

  var needs = List<Exact>()
  if @breaker.submitted is some(figure) { needs.push(Exact.of(figure)) }
  if @current.submitted is some(figure) { needs.push(Exact.product(figure, @equipment_factor)) }
  needs
}

pub fn Worksheet.passes(self) -> Bool { @groups.all(group => group.passes()) }

fn check_wire(
  take circuit: Circuit?,
  protection: Equipment,
  needed: Exact,
  submitted: SubmittedWire,
) -> Box<WireSheet>? {
  claim (result is none) == (old circuit is none)
  claim if result is some(rows) and old circuit is some(given) {
    identical(rows.circuit, given)
      and rows.equipment == protection
      and rows.needed == needed
      and rows.amps.submitted == submitted.amps
      and rows.drop.submitted == submitted.drop_volts
  }

  Box.of(WireSheet(try circuit, protection, needed, submitted))
}

fn check_chain(chain: Chain, office: Office) -> ChainSheet {
  claim result.passes() == is_sound_chain(chain, office)
  claim result.is_for(chain, office)

  submitted = chain.submitted
  fuses = Equipment {
    kind: :fuse,
    sizes: office.fuse_sizes,
    largest_allowed: chain.largest_fuse(),
    submitted_size: submitted.fuse_size,
  }

  needed = chain.amps(:equipment)
  wire = check_wire(chain.circuit(), fuses, needed, submitted.wire())
  ChainSheet {
    highest_volts: Check {
      value: chain.volts(:highest),
      limit: :at_most(Exact.of(office.max_volts)),
      submitted: submitted.highest_volts,
    },
    lowest_volts: Check {
      value: chain.volts(:lowest),
      limit: :at_least(Exact.of(office.min_volts)),
      submitted: submitted.lowest_volts,
    },
    fuse: Check { value: needed, limit: :carried_by(fuses), submitted: submitted.fuse_needed_amps },
    wire,
    counts: lengths.passing_counts(chain, office.min_volts, office.max_volts),
  }
}

fn check_group(group: Group, office: Office) -> GroupSheet {
  claim result.passes() == is_sound_group(group, office)
  claim result.is_for(group, office)

  submitted = group.submitted
  breakers = Equipment {
    kind: :breaker,
    sizes: office.breaker_sizes,
    largest_allowed: none,
    submitted_size: submitted.breaker_size,
  }

  needed = parallel_amps(group.chains, :equipment)
  wire = check_wire(group.circuit(), breakers, needed, submitted.wire())
  GroupSheet {
    chains: group.chains.map(chain => check_chain(chain, office)),
    current: Check {
      value: parallel_amps(group.chains, :design),
      limit: :at_most(Exact.of(office.max_amps)),
      submitted: submitted.amps,
    },
    breaker: Check {
      value: needed,
      limit: :carried_by(breakers),
      submitted: submitted.breaker_needed_amps,
    },
    wire,
    equipment_factor: office.safety_factors.equipment,
  }
}

pub fn Design.worksheet(self) -> Worksheet {
  claim result.passes() == @is_sound()
  claim result.is_for(self)

  Worksheet { groups: @groups.map(group => check_group(group, @office)) }
}
