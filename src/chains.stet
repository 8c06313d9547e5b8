// Voltages add along a chain of panels, and currents add across a group's parallel chains.
import json { Json }
import ./exact { Exact, Number, Positive, has_spare_places }
import ./panel { WorstCase, SafetyFactors, Site }
import ./wires { Circuit, SubmittedWire, Wire }

pub type Count = Int where it >= 1, "must be at least 1"

// The panels of one model in a chain.
pub data Run { model: Text, worst_case: WorstCase, count: Count }

// What the installer's worksheet says. Any of it may be left out.
//
// This and SubmittedGroup each list the wire's three fields. A shared format.Flat record would be
// read after the other fields, so the mistake that's reported might not be the first in the file.
pub data SubmittedChain is Json {
  highest_volts: Positive? = none,
  lowest_volts: Positive? = none,
  fuse_needed_amps: Positive? = none,
  fuse_size: Positive? = none,
  wire_size: Text? = none,
  wire_amps: Positive? = none,
  drop_volts: Positive? = none,
}
  where has_its_size(wire_amps, wire_size), "wire_amps needs a wire_size",
    has_its_size(drop_volts, wire_size), "drop_volts needs a wire_size"

pub data SubmittedGroup is Json {
  amps: Positive? = none,
  breaker_needed_amps: Positive? = none,
  breaker_size: Positive? = none,
  wire_size: Text? = none,
  wire_amps: Positive? = none,
  drop_volts: Positive? = none,
}
  where has_its_size(wire_amps, wire_size), "wire_amps needs a wire_size",
    has_its_size(drop_volts, wire_size), "drop_volts needs a wire_size"

// A figure for a wire can only be checked if the installer says which size it's for.
fn has_its_size(figure: Positive?, wire_size: Text?) -> Bool {
  figure is none or wire_size is not none
}

pub fn SubmittedChain.wire(self) -> SubmittedWire {
  SubmittedWire { amps: @wire_amps, drop_volts: @drop_volts }
}

pub fn SubmittedGroup.wire(self) -> SubmittedWire {
  SubmittedWire { amps: @wire_amps, drop_volts: @drop_volts }
}

// `copies` is how many chains like this one the group has. Each has its own wire.
pub data Chain {
  runs: List<Run>,
  copies: Count,
  submitted: SubmittedChain = SubmittedChain {},
  wire: Wire? = none,
} where runs.size > 0

pub data Group {
  name: Text,
  chains: List<Chain>,
  submitted: SubmittedGroup = SubmittedGroup {},
  wire: Wire? = none,
} where chains.size > 0

// What's measured at the two ends of a chain.
pub type Voltage = highest | lowest

// The current without either safety factor, the one that's compared with the office's limit, and
// the one that equipment has to carry.
pub type Current = bare | design | equipment

// Each run has the worst case of the model that it names.
pub spec fn Chain.is_made_of(self, models: Map<Text, WorstCase>) -> Bool {
  every run in @runs { models.get(run.model) == run.worst_case }
}

pub spec fn Group.is_made_of(self, models: Map<Text, WorstCase>) -> Bool {
  every chain in @chains { chain.is_made_of(models) }
}

pub fn Run.volts_each(self, voltage: Voltage) -> Exact {
  // Other claims call this, so they wouldn't notice if it picked the wrong value.
  claim result
    == if voltage is :highest { @worst_case.highest_volts } else { @worst_case.lowest_volts }

  match voltage {
    :highest => @worst_case.highest_volts
    :lowest => @worst_case.lowest_volts
  }
}

pub fn Run.amps(self, current: Current) -> Exact {
  // Other claims call this, so they wouldn't notice if it picked the wrong value.
  claim if current is :bare { result == @worst_case.bare_amps }
  claim if current is :design { result == @worst_case.amps }
  claim if current is :equipment { result == @worst_case.equipment_amps }

  match current {
    :bare => @worst_case.bare_amps
    :design => @worst_case.amps
    :equipment => @worst_case.equipment_amps
  }
}

pub spec fn series_volts(runs: [Run], voltage: Voltage) -> Int {
  runs.sum(run => run.count * run.volts_each(voltage).value())
}

pub fn Chain.volts(self, voltage: Voltage) -> Exact {
  claim result.value() == series_volts(@runs, voltage)
  claim if voltage is :lowest { has_spare_places(result.value()) }

  var total = Exact.of(0)
  for run in @runs { total = total.plus(run.volts_each(voltage).times(run.count)) }

  total
}

pub spec fn lowest_volts_among(chains: [Chain]) -> Int {
  claim every chain in chains { result <= series_volts(chain.runs, :lowest) }
  claim chains.is_empty() or any chain in chains { result == series_volts(chain.runs, :lowest) }

  last = chains.last() else return 0
  volts = series_volts(last.runs, :lowest)
  if chains.size == 1 { volts } else { min(volts, lowest_volts_among(chains[..chains.size - 1])) }
}

pub fn Group.lowest_volts(self) -> Exact {
  claim result.value() == lowest_volts_among(@chains)
  claim has_spare_places(result.value())

  var lowest = @chains[0].volts(:lowest)
  for at, chain in @chains {
    invariant lowest.value() == lowest_volts_among(@chains[..max(at, 1)])

    volts = chain.volts(:lowest)
    if volts.is_at_most(lowest) { lowest = volts }
  }

  lowest
}

// A weaker panel can be bypassed, so the cautious current is that of the strongest.
pub fn Chain.amps(self, current: Current) -> Exact {
  claim every run in @runs { run.amps(current).value() <= result.value() }
  claim any run in @runs { run.amps(current).value() == result.value() }

  var highest = @runs[0].amps(current)
  for run in @runs {
    if highest.is_at_most(run.amps(current)) { highest = run.amps(current) }
  }

  highest
}

// The fuse has to protect every panel in the chain.
pub fn Chain.largest_fuse(self) -> Number {
  claim every run in @runs { result <= run.worst_case.panel.max_fuse_amps }
  claim any run in @runs { result == run.worst_case.panel.max_fuse_amps }

  @runs.map(run => run.worst_case.panel.max_fuse_amps).min() else panic("a chain has panels")
}

pub fn parallel_amps(chains: [Chain], current: Current) -> Exact {
  claim result.value() == chains.sum(chain => chain.copies * chain.amps(current).value())
  claim if current is :bare { has_spare_places(result.value()) and result.value() >= 0 }

  var total = Exact.of(0)
  for chain in chains { total = total.plus(chain.amps(current).times(chain.copies)) }
  total
}

// These two are none if there's no wire.
pub fn Chain.circuit(self) -> Circuit? { Circuit(try @wire, @amps(:bare), @volts(:lowest)) }

pub fn Group.circuit(self) -> Circuit? {
  Circuit(try @wire, parallel_amps(@chains, :bare), @lowest_volts())
}

pub spec fn open_volts_at(runs: [Run], celsius: Number) -> Int {
  runs.sum(run => run.count * run.worst_case.panel.open_volts_at(celsius))
}

pub spec fn working_volts_at(runs: [Run], celsius: Number) -> Int {
  runs.sum(run => run.count * run.worst_case.panel.working_volts_at(celsius))
}

// No weather between the extremes takes a chain outside the voltages that are checked.
pub proof fn chain_voltages_are_the_worst_case(
  runs: [Run],
  site: Site,
  factors: SafetyFactors,
  celsius: Number,
) {
  require site.reaches(celsius)
  require every run in runs { run.worst_case.is_for(site, factors) }

  claim series_volts(runs, :lowest)
    <= working_volts_at(runs, celsius)
    <= open_volts_at(runs, celsius)
    <= series_volts(runs, :highest)

  if runs.last() is some(last) {
    chain_voltages_are_the_worst_case(runs[..runs.size - 1], site, factors, celsius)
    panel.voltages_are_the_worst_case(last.worst_case, site, factors, celsius)
  }
}

// It's that group, with `count` panels in one run of the chain at `at`.
pub spec fn Group.is_recount_of(self, group: Group, at: Size, run_at: Size, count: Count) -> Bool {
  chain = group.chains.get(at) else return false
  run = chain.runs.get(run_at) else return false
  runs = chain.runs.with_item_at(run_at, Run { ..run, count })
  identical(self, Group { ..group, chains: group.chains.with_item_at(at, Chain { ..chain, runs }) })
}

pub proof fn a_count_changes_no_current(
  group: Group,
  changed: Group,
  at: Size,
  run_at: Size,
  count: Count,
) {
  require changed.is_recount_of(group, at, run_at, count)

  spec before = group.chains[at]
  spec after = changed.chains[at]
  claim after.largest_fuse() == before.largest_fuse()
  claim every current: Current { after.amps(current).value() == before.amps(current).value() }
  claim every current: Current {
    parallel_amps(changed.chains, current).value() == parallel_amps(group.chains, current).value()
  }
}

// The equipment factor multiplies each panel's current, and so a whole group's.
pub proof fn the_factor_applies_to_the_sum(chains: [Chain], site: Site, factors: SafetyFactors) {
  require every chain in chains {
    every run in chain.runs { run.worst_case.is_for(site, factors) }
  }

  claim chains.sum(chain => chain.copies * chain.amps(:equipment).value()) * 1_000_000_000
    == chains.sum(chain => chain.copies * chain.amps(:design).value()) * factors.equipment.units

  if chains.last() is some(last) {
    the_factor_applies_to_the_sum(chains[..chains.size - 1], site, factors)
    the_factor_applies_to_a_chain(last, site, factors)
  }
}

proof fn the_factor_applies_to_a_chain(chain: Chain, site: Site, factors: SafetyFactors) {
  require every run in chain.runs { run.worst_case.is_for(site, factors) }

  spec factor = factors.equipment.units
  claim chain.amps(:equipment).value() * 1_000_000_000 == chain.amps(:design).value() * factor
}
