// A wire's two checks: what it carries, and how much voltage it drops.
import ./checks { Check }
import ./equipment { Equipment }
import ./exact { Amount, Exact }
import ./wires { Circuit, Demand, NamedSize, SubmittedWire }

// `equipment` is the wire's fuse or breaker, and `needed` is that one's true need.
pub type WireSheet {
  pub readonly circuit: Circuit,
  pub readonly equipment: Equipment,
  pub readonly needed: Exact,
  pub readonly in_use: NamedSize,
  pub readonly amps: Check,
  pub readonly drop: Check,
}
  // Both rows have the true values and limits of the size in use.
  claim @circuit.wire.uses(@in_use, @demand_for(@needed.value()))
  claim @amps.value.value() == @circuit.wire.route.capacity_of(@in_use.size)
  claim @amps.limit.is_minimum(@equipment.wire_minimum_for(@needed.value()))
  claim @drop.value.value() == @circuit.wire.route.drop_of(@in_use.size, @circuit.bare_amps.value())
  claim @drop.limit.is_maximum(@circuit.max_drop.value())

  // No other size would do better.
  claim @amps.meets_its_limit()
    == @circuit.wire.can_carry(@equipment.wire_minimum_for(@needed.value()))
  claim (@amps.meets_its_limit() and @drop.meets_its_limit())
    == @circuit.wire.can_meet(@demand_for(@needed.value()))

pub spec fn WireSheet.demand_for(self, needed: Int) -> Demand {
  @circuit.demand(@equipment.wire_minimum_for(needed))
}

pub fn WireSheet.new(
  take circuit: Circuit,
  take equipment: Equipment,
  take needed: Exact,
  submitted: SubmittedWire = SubmittedWire {},
) -> WireSheet {
  claim identical(result.circuit, old circuit)
  claim result.equipment == old equipment and result.needed == old needed
  claim result.amps.submitted == submitted.amps and result.drop.submitted == submitted.drop_volts

  minimum = equipment.wire_minimum(needed)
  in_use = circuit.size_in_use(minimum)
  proof wires.the_size_in_use_decides(circuit.wire, in_use, circuit.demand(minimum.value()))
  size = in_use.size
  amps = Check {
    value: circuit.capacity(size),
    limit: :at_least(minimum),
    submitted: submitted.amps,
  }

  drop = Check {
    value: circuit.drop(size),
    limit: :at_most(circuit.max_drop),
    submitted: submitted.drop_volts,
  }

  WireSheet { circuit, equipment, needed, in_use, amps, drop }
}

pub fn WireSheet.passes(self) -> Bool {
  claim result == @circuit.wire.can_meet(@demand_for(@needed.value()))

  @amps.passes() and @drop.passes()
}

// The drop row would pass at this voltage, with the size in use or one that would then be chosen.
pub spec fn WireSheet.drop_passes_at(self, volts: Int) -> Bool {
  wire = @circuit.wire
  minimum = @equipment.wire_minimum_for(@needed.value())
  wire.may_drop(@drop.value.value(), volts)
    or (wire.submitted_size is none and any _, size in wire.sizes {
      wire.route.capacity_of(size) >= minimum
        and wire.may_drop(wire.route.drop_of(size, @circuit.bare_amps.value()), volts)
    })
}

// The lowest voltage at which the drop row would pass.
pub fn WireSheet.least_volts(self) -> Exact {
  claim every volts: Amount {
    @drop_passes_at(volts.value) == (result.value() <= volts.value)
  }

  wire = @circuit.wire

  // No other size could be chosen if this one is submitted, or if even the largest carries too
  // little.
  if wire.submitted_size is not none or not @amps.passes() {
    return wire.least_volts_for(@drop.value)
  }

  best = @circuit.least_resistant(@equipment.wire_minimum(@needed), @in_use.size)
  wire.least_volts_for(@circuit.drop(best))
}

// The two sheets differ only in their voltage.
pub proof fn a_drop_passes_as_foreseen(sheet: WireSheet, again: WireSheet) {
  spec wire = sheet.circuit.wire
  spec amps = sheet.circuit.bare_amps.value()
  spec volts = again.circuit.lowest_volts.value()

  require identical(again.circuit.wire, wire), again.circuit.bare_amps.value() == amps
  require again.equipment == sheet.equipment, again.needed.value() == sheet.needed.value()

  claim again.drop.meets_its_limit() == sheet.drop_passes_at(volts)

  prove wire.max_drop_at(volts) * 100 * 1_000_000_000 == volts * wire.max_drop_percent.units
  one = sheet.demand_for(sheet.needed.value())
  other = again.demand_for(sheet.needed.value())
  if not wire.can_meet(one) and not wire.can_meet(other) {
    wires.every_failure_shows_one_size(wire, sheet.in_use, one, again.in_use, other)
  }
}

// The wire would carry enough, or pass altogether, with the first need but not with the second.
pub spec fn WireSheet.turns(self, passing: Int, failing: Int) -> Bool {
  wire = @circuit.wire
  (first, second) = (@demand_for(passing), @demand_for(failing))
  (wire.can_carry(first.minimum) and not wire.can_carry(second.minimum))
    or (wire.can_meet(first) and not wire.can_meet(second))
}

pub spec fn WireSheet.is_hidden_by(self, figure: Int) -> Bool { @turns(figure, @needed.value()) }
pub spec fn WireSheet.is_failed_by(self, figure: Int) -> Bool { @turns(@needed.value(), figure) }

// Whether either row would turn from FAIL to PASS, if the sizes were chosen again for this need.
pub fn WireSheet.would_be_hidden_by(self, figure: Exact) -> Bool {
  claim result == @is_hidden_by(figure.value())

  if @passes() { return false }
  a_row_turns(WireSheet(@circuit, @equipment, figure), self)
}

// The same, from PASS to FAIL.
pub fn WireSheet.would_be_failed_by(self, figure: Exact) -> Bool {
  claim result == @is_failed_by(figure.value())

  // If the size in use carries the new minimum, no row can get worse, so the sizes needn't be
  // searched again.
  if @equipment.wire_minimum(figure).is_at_most(@amps.value) { return false }
  a_row_turns(self, WireSheet(@circuit, @equipment, figure))
}

// Either row passes on the first sheet, and fails on the second.
fn a_row_turns(first: WireSheet, second: WireSheet) -> Bool {
  proved require identical(first.circuit, second.circuit), first.equipment == second.equipment
  claim result == first.turns(first.needed.value(), second.needed.value())

  // The claim is about every supplied size, but the code only reads the rows of the two in use.
  proof the_rows_say_what_turns(first, second)
  (first.amps.passes() and not second.amps.passes())
    or (first.drop.passes() and not second.drop.passes())
}

spec fn turns_to_fail(first: Check, second: Check) -> Bool {
  first.meets_its_limit() and not second.meets_its_limit()
}

proof fn the_rows_say_what_turns(first: WireSheet, second: WireSheet) {
  require identical(first.circuit, second.circuit), first.equipment == second.equipment

  claim first.turns(first.needed.value(), second.needed.value())
    == (turns_to_fail(first.amps, second.amps) or turns_to_fail(first.drop, second.drop))

  wire = first.circuit.wire
  one = first.demand_for(first.needed.value())
  other = first.demand_for(second.needed.value())
  if not wire.can_meet(one) and not wire.can_meet(other) {
    wires.every_failure_shows_one_size(wire, first.in_use, one, second.in_use, other)
  }
}
