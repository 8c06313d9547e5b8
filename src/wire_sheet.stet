// A wire's two checks: what it carries, and how much voltage it drops.
import ./checks { Check }
import ./equipment { Equipment }
import ./exact { Exact, Number }
import ./wires { Circuit, Demand, NamedSize }

// `equipment` is the wire's fuse or breaker, and `needed` is that one's true need.
pub type WireSheet {
  pub readonly circuit: Circuit,
  pub readonly equipment: Equipment,
  pub readonly needed: Exact,
  pub readonly in_use: NamedSize,
  pub readonly amps: Check,
  pub readonly drop: Check,
}
  // Both rows have the true values and limits of the size in use.
  claim @circuit.wire.uses(@in_use, @demand_for(@needed.value()))
  claim @amps.value.value() == @circuit.wire.route.capacity_of(@in_use.size)
  claim @amps.limit.is_minimum(@equipment.wire_minimum_for(@needed.value()))
  claim @drop.value.value() == @circuit.wire.route.drop_of(@in_use.size, @circuit.bare_amps.value())
  claim @drop.limit.is_maximum(@circuit.max_drop.value())

pub spec fn WireSheet.demand_for(self, needed: Int) -> Demand {
  @circuit.demand(@equipment.wire_minimum_for(needed))
}

pub fn WireSheet.new(
  take circuit: Circuit,
  take equipment: Equipment,
  take needed: Exact,
  submitted_amps: Number?,
  submitted_drop: Number?,
) -> WireSheet {
  minimum = equipment.wire_minimum(needed)
  in_use = circuit.size_in_use(minimum)
  size = in_use.size
  amps = Check {
    value: circuit.capacity(size),
    limit: :at_least(minimum),
    submitted: submitted_amps,
  }

  drop = Check {
    value: circuit.drop(size),
    limit: :at_most(circuit.max_drop),
    submitted: submitted_drop,
  }

  WireSheet { circuit, equipment, needed, in_use, amps, drop }
}

pub fn WireSheet.passes(self) -> Bool {
  claim result == @circuit.wire.can_meet(@demand_for(@needed.value()))

  @amps.passes() and @drop.passes()
}
