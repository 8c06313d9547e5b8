// A wire's two checks: what it carries, and how much voltage it drops.
import ./checks { Check, Flag, is_hiding, is_undersizing }
import ./equipment { Equipment }
import ./exact { Exact, Number, value_of }
import ./wires { Circuit, Demand, NamedSize }

// `equipment` is the wire's fuse or breaker, and `needed` is that one's true need.
pub type WireSheet {
  pub readonly circuit: Circuit,
  pub readonly equipment: Equipment,
  pub readonly needed: Exact,
  pub readonly in_use: NamedSize,
  pub readonly amps: Check,
  pub readonly drop: Check,
}
  // Both rows have the true values and limits of the size in use.
  claim @circuit.wire.uses(@in_use, @demand_for(@needed.value()))
  claim @amps.value.value() == @circuit.wire.route.capacity_of(@in_use.size)
  claim @amps.limit.is_minimum(@equipment.wire_minimum_for(@needed.value()))
  claim @drop.value.value() == @circuit.wire.route.drop_of(@in_use.size, @circuit.bare_amps.value())
  claim @drop.limit.is_maximum(@circuit.max_drop.value())

  // No other size would do better.
  claim @amps.limit.is_met_by(@amps.value.value())
    == @circuit.wire.can_carry(@equipment.wire_minimum_for(@needed.value()))
  claim (@amps.limit.is_met_by(@amps.value.value()) and @drop.limit.is_met_by(@drop.value.value()))
    == @circuit.wire.can_meet(@demand_for(@needed.value()))

pub spec fn WireSheet.demand_for(self, needed: Int) -> Demand {
  @circuit.demand(@equipment.wire_minimum_for(needed))
}

pub fn WireSheet.new(
  take circuit: Circuit,
  take equipment: Equipment,
  take needed: Exact,
  submitted_amps: Number?,
  submitted_drop: Number?,
) -> WireSheet {
  claim identical(result.circuit, old circuit)
  claim result.equipment == old equipment and result.needed == old needed
  claim result.amps.submitted == submitted_amps and result.drop.submitted == submitted_drop

  minimum = equipment.wire_minimum(needed)
  in_use = circuit.size_in_use(minimum)
  proof wires.the_size_in_use_decides(circuit.wire, in_use, circuit.demand(minimum.value()))
  size = in_use.size
  amps = Check {
    value: circuit.capacity(size),
    limit: :at_least(minimum),
    submitted: submitted_amps,
  }

  drop = Check {
    value: circuit.drop(size),
    limit: :at_most(circuit.max_drop),
    submitted: submitted_drop,
  }

  WireSheet { circuit, equipment, needed, in_use, amps, drop }
}

pub fn WireSheet.passes(self) -> Bool {
  claim result == @circuit.wire.can_meet(@demand_for(@needed.value()))

  @amps.passes() and @drop.passes()
}

// With this figure as the need, the wire would carry enough, or pass altogether, and really
// doesn't.
pub spec fn WireSheet.is_hidden_by(self, figure: Int) -> Bool {
  wire = @circuit.wire
  on_paper = @demand_for(figure)
  really = @demand_for(@needed.value())
  (wire.can_carry(on_paper.minimum) and not wire.can_carry(really.minimum))
    or (wire.can_meet(on_paper) and not wire.can_meet(really))
}

// Whether either row would turn from FAIL to PASS, if the sizes were chosen again for this need.
pub fn WireSheet.would_be_hidden_by(self, figure: Exact) -> Bool {
  claim result == @is_hidden_by(figure.value())

  if @passes() { return false }
  on_paper = WireSheet(@circuit, @equipment, figure, none, none)
  proof the_rows_say_what_is_hidden(self, on_paper)
  (on_paper.amps.passes() and not @amps.passes()) or (on_paper.drop.passes() and not @drop.passes())
}

spec fn turns_to_pass(really: Check, on_paper: Check) -> Bool {
  on_paper.limit.is_met_by(on_paper.value.value())
    and not really.limit.is_met_by(really.value.value())
}

proof fn the_rows_say_what_is_hidden(really: WireSheet, on_paper: WireSheet) {
  require identical(on_paper.circuit, really.circuit), on_paper.equipment == really.equipment

  claim really.is_hidden_by(on_paper.needed.value())
    == (turns_to_pass(really.amps, on_paper.amps) or turns_to_pass(really.drop, on_paper.drop))

  wire = really.circuit.wire
  as_filed = really.demand_for(on_paper.needed.value())
  demand = really.demand_for(really.needed.value())
  if not wire.can_meet(demand) and not wire.can_meet(as_filed) {
    wires.every_failure_shows_one_size(wire, really.in_use, demand, on_paper.in_use, as_filed)
  }
}

// The submitted amps meet the minimum that this need leads to, and the true amps don't.
pub spec fn WireSheet.carries_only_on_paper(self, need: Int) -> Bool {
  @amps.submitted is some(figure)
    and @amps.value.value() < @equipment.wire_minimum_for(need) <= value_of(figure)
}

// `needs` are the installer's figures for what the wire's fuse or breaker has to carry.
pub spec fn WireSheet.amps_hide_a_failure(self, needs: [Exact]) -> Bool {
  @amps.hides_its_failure()
    or (not @amps.limit.is_met_by(@amps.value.value())
      and needs.any(need => @carries_only_on_paper(need.value())))
}

// The submitted amps and a submitted need can pass the row together, though neither would alone.
pub fn WireSheet.amps_flag(self, needs: [Exact]) -> Flag? {
  claim is_hiding(result) == @amps_hide_a_failure(needs) and not is_undersizing(result)
  claim result == if is_hiding(result) { some(:hides_failure) } else { @amps.flag() }

  submitted = Exact.of(try @amps.submitted)
  hides = not @amps.passes() and needs.any(need => {
    minimum = @equipment.wire_minimum(need)
    minimum.is_at_most(submitted) and not minimum.is_at_most(@amps.value)
  })

  if hides { :hides_failure } else { @amps.flag() }
}

// `need` is the row of a fuse or a breaker, and `wire` is what that protects.
pub spec fn need_hides_a_failure(need: Check, wire: Box<WireSheet>?) -> Bool {
  need.hides_its_failure()
    or (need.submitted is some(figure)
      and wire is some(rows)
      and rows.is_hidden_by(value_of(figure)))
}

pub spec fn need_only_undersizes(need: Check, wire: Box<WireSheet>?) -> Bool {
  need.undersizes_its_equipment() and not need_hides_a_failure(need, wire)
}

pub fn need_flag(need: Check, wire: Box<WireSheet>?) -> Flag? {
  claim is_hiding(result) == need_hides_a_failure(need, wire)
  claim is_undersizing(result) == need_only_undersizes(need, wire)
  claim if need.hides_its_failure() or not is_hiding(result) { result == need.flag() }

  flag = need.flag()
  if is_hiding(flag) { return flag }
  if wire is some(rows) and rows.would_be_hidden_by(Exact.of(try need.submitted)) {
    :hides_wire_failure
  } else {
    flag
  }
}
