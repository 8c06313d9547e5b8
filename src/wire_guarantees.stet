// What must never happen to someone who fits the wire that a worksheet describes.
part of worksheet

// These two are multiplied out from the numbers as they were entered, so they share no arithmetic
// with the code. A Number has 9 decimal places, and an Exact has 50.
spec fn carries(wire: Wire, size: WireSize, amps: Int) -> Bool {
  derated = size.amps.units * wire.route.heat_factor.units * wire.route.bundle_factor.units
  derated * 1_000_000_000 * 1_000_000_000 * 100_000 >= amps
}

spec fn keeps_its_drop(wire: Wire, size: WireSize, bare_amps: Int, volts: Int) -> Bool {
  2 * wire.route.length_m.units * size.ohms_per_km.units * bare_amps * 100
    <= wire.max_drop_percent.units * volts * 1000 * 1_000_000_000
}

// `protection` is the row of the wire's fuse or breaker.
spec fn is_safe_size(
  wire: Wire,
  size: WireSize,
  protection: Check,
  bare_amps: Int,
  volts: Int,
) -> Bool {
  carries(wire, size, protection.value.value())
    and protection.limit.bound(protection.value) is some(fitted)
    and carries(wire, size, fitted.value())
    and keeps_its_drop(wire, size, bare_amps, volts)
}

pub proof fn a_passing_chains_wire_is_safe(chain: Chain, office: Office, sheet: ChainSheet) {
  require sheet.is_for(chain, office), sheet.passes()

  spec amps = chain.amps(:bare).value()
  claim if chain.wire is some(wire) {
    sheet.wire is some(rows)
      and is_safe_size(wire, rows.in_use.size, sheet.fuse, amps, series_volts(chain.runs, :lowest))
  }

  if sheet.wire is some(rows) { passing_rows_are_safe(rows.value, sheet.fuse) }
}

pub proof fn a_passing_groups_wire_is_safe(group: Group, office: Office, sheet: GroupSheet) {
  require sheet.is_for(group, office), sheet.passes()

  spec amps = parallel_amps(group.chains, :bare).value()
  spec volts = chains.lowest_volts_among(group.chains)
  claim if group.wire is some(wire) {
    sheet.wire is some(rows) and is_safe_size(wire, rows.in_use.size, sheet.breaker, amps, volts)
  }

  if sheet.wire is some(rows) { passing_rows_are_safe(rows.value, sheet.breaker) }
}

proof fn passing_rows_are_safe(sheet: WireSheet, protection: Check) {
  require protection.limit == :carried_by(sheet.equipment)
  require protection.value.value() == sheet.needed.value(), protection.passes(), sheet.passes()

  spec circuit = sheet.circuit
  claim is_safe_size(
    circuit.wire,
    sheet.in_use.size,
    protection,
    circuit.bare_amps.value(),
    circuit.lowest_volts.value(),
  )

  minimum = sheet.equipment.wire_minimum_for(sheet.needed.value())
  equipment.the_minimum_covers_each_size(sheet.equipment, protection.value)
  nothing_is_rounded(circuit, sheet.in_use.size, minimum)
}

// Even in a design that fails, a wire whose row passes carries the size in its fuse's or breaker's
// row, and the one that's advised in place of it.
pub proof fn a_passing_wire_carries_what_is_advised(sheet: WireSheet, size: Number) {
  require sheet.amps.passes()
  require sheet.equipment.size_in_use(sheet.needed) == size
    or sheet.equipment.smallest_suitable(sheet.needed) == size

  claim carries(sheet.circuit.wire, sheet.in_use.size, value_of(size))

  equipment.the_minimum_covers_each_size(sheet.equipment, sheet.needed)
  capacity_is_not_rounded(sheet.circuit.wire, sheet.in_use.size, value_of(size))
}

// Nobody is failed for want of a wire, or told to buy a larger one, when a supplied size would do.
pub proof fn no_suitable_wire_is_passed_over(sheet: WireSheet, name: Text, size: WireSize) {
  spec circuit = sheet.circuit
  spec minimum = sheet.equipment.wire_minimum_for(sheet.needed.value())

  require circuit.wire.submitted_size is none, circuit.wire.sizes.get(name) == size
  require carries(circuit.wire, size, minimum)
  require keeps_its_drop(
    circuit.wire,
    size,
    circuit.bare_amps.value(),
    circuit.lowest_volts.value(),
  )

  claim sheet.passes() and circuit.wire.supplies(sheet.in_use)
  claim sheet.in_use.size.amps <= size.amps

  nothing_is_rounded(circuit, size, minimum)
}

proof fn nothing_is_rounded(circuit: Circuit, size: WireSize, minimum: Int) {
  spec wire = circuit.wire
  spec amps = circuit.bare_amps.value()
  spec volts = circuit.lowest_volts.value()
  claim wire.suits(size, circuit.demand(minimum))
    == (carries(wire, size, minimum) and keeps_its_drop(wire, size, amps, volts))

  capacity_is_not_rounded(wire, size, minimum)
}

proof fn capacity_is_not_rounded(wire: Wire, size: WireSize, amps: Int) {
  claim (wire.route.capacity_of(size) >= amps) == carries(wire, size, amps)
}
