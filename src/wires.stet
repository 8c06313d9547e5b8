// Choosing a wire from the office's sizes, by what it has to carry and how much voltage it drops.
import json { Json }
import ./exact { Amount, Exact, Number, Positive, has_spare_places, thousandths_of, value_of }
import ./panel

pub type WireFactor = Positive where it <= 1, "can't be more than 1"
pub type Percent = Positive where it <= 100, "can't be more than 100"

pub data WireSize is Json { amps: Positive, ohms_per_km: Positive }
pub data NamedSize { name: Text, size: WireSize }

// The office's sizes, which every wire shares.
pub type WireSizes = Frozen<Map<Text, WireSize>>

// How far a wire goes, one way, and how much of its rating heat and bundling leave it.
pub data Route is Json { length_m: Positive, heat_factor: WireFactor, bundle_factor: WireFactor }

// `submitted_size` is the one that the installer means to fit.
pub data Wire {
  route: Route,
  sizes: WireSizes,
  max_drop_percent: Percent,
  submitted_size: NamedSize?,
} where sizes.size > 0

// What the installer's worksheet says for a wire's two rows, be it a chain's wire or a group's.
pub data SubmittedWire { amps: Number? = none, drop_volts: Number? = none }

// A wire at work in a chain or a group.
pub type Circuit {
  pub readonly wire: Wire,
  pub readonly bare_amps: Exact,
  pub readonly lowest_volts: Exact,
  pub readonly max_drop: Exact,
}
  claim has_spare_places(@bare_amps.value()) and has_spare_places(@lowest_volts.value())
  claim @bare_amps.value() >= 0
  claim @max_drop.value() == @wire.max_drop_at(@lowest_volts.value())

// What's asked of a wire, in the units of an Exact. It has to carry `minimum`.
pub spec data Demand { minimum: Int, bare_amps: Int, lowest_volts: Int }

// The size's amps times both factors, in the units of an Exact.
pub spec fn Route.capacity_of(self, size: WireSize) -> Int {
  opaque
  1000 * thousandths_of(value_of(size.amps), @heat_factor, @bundle_factor)
}

// The current goes there and back.
pub spec fn Route.drop_of(self, size: WireSize, bare_amps: Int) -> Int {
  opaque
  2 * thousandths_of(bare_amps, @length_m, size.ohms_per_km)
}

// One percent is ten thousandths.
pub spec fn Wire.max_drop_at(self, lowest_volts: Int) -> Int {
  opaque
  thousandths_of(lowest_volts, @max_drop_percent, 10)
}

const hundred: Number = 100

pub spec fn Wire.may_drop(self, drop: Int, volts: Int) -> Bool {
  drop * hundred.units <= volts * @max_drop_percent.units
}

// The lowest voltage that allows this drop. Rounding it up to an Exact's last place loses nothing,
// since no voltage has more places.
pub fn Wire.least_volts_for(self, drop: Exact) -> Exact {
  claim every volts: Amount {
    @may_drop(drop.value(), volts.value) == (result.value() <= volts.value)
  }

  drop.times(hundred.units).divided_rounding_up(@max_drop_percent.units)
}

pub fn Circuit.new(take wire: Wire, take bare_amps: Exact, take lowest_volts: Exact) -> Circuit {
  proved require has_spare_places(bare_amps.value()), has_spare_places(lowest_volts.value())
  proved require bare_amps.value() >= 0

  max_drop = lowest_volts.thousandths(wire.max_drop_percent, 10)
  Circuit { wire, bare_amps, lowest_volts, max_drop }
}

pub fn Circuit.capacity(self, size: WireSize) -> Exact {
  claim result.value() == @wire.route.capacity_of(size)

  Exact.of(size.amps).thousandths(@wire.route.heat_factor, @wire.route.bundle_factor).times(1000)
}

pub fn Circuit.drop(self, size: WireSize) -> Exact {
  claim result.value() == @wire.route.drop_of(size, @bare_amps.value())

  @bare_amps.thousandths(@wire.route.length_m, size.ohms_per_km).times(2)
}

pub spec fn Circuit.demand(self, minimum: Int) -> Demand {
  Demand { minimum, bare_amps: @bare_amps.value(), lowest_volts: @lowest_volts.value() }
}

// This size passes both rows.
pub spec fn Wire.suits(self, size: WireSize, demand: Demand) -> Bool {
  @route.capacity_of(size) >= demand.minimum
    and @route.drop_of(size, demand.bare_amps) <= @max_drop_at(demand.lowest_volts)
}

// The installer's size suits, or if they named none, some supplied size does.
pub spec fn Wire.can_meet(self, demand: Demand) -> Bool {
  if @submitted_size is some(named) {
    @suits(named.size, demand)
  } else {
    any _, size in @sizes { @suits(size, demand) }
  }
}

// The same, whatever the drop is.
pub spec fn Wire.can_carry(self, minimum: Int) -> Bool {
  if @submitted_size is some(named) {
    @route.capacity_of(named.size) >= minimum
  } else {
    any _, size in @sizes { @route.capacity_of(size) >= minimum }
  }
}

fn WireSize.is_smaller_than(self, other: WireSize) -> Bool {
  @amps < other.amps or (@amps == other.amps and @ohms_per_km < other.ohms_per_km)
}

fn WireSize.is_larger_than(self, other: WireSize) -> Bool {
  @amps > other.amps or (@amps == other.amps and @ohms_per_km < other.ohms_per_km)
}

pub spec fn Wire.supplies(self, named: NamedSize) -> Bool { @sizes.get(named.name) == named.size }

spec fn Wire.is_smallest_suitable(self, chosen: NamedSize, demand: Demand) -> Bool {
  @supplies(chosen) and @suits(chosen.size, demand) and every _, size in @sizes {
    if @suits(size, demand) {
      chosen.size.amps <= size.amps
        and if chosen.size.amps == size.amps { chosen.size.ohms_per_km <= size.ohms_per_km }
    }
  }
}

spec fn Wire.is_largest(self, chosen: NamedSize) -> Bool {
  @supplies(chosen) and every _, size in @sizes {
    chosen.size.amps >= size.amps
      and if chosen.size.amps == size.amps { chosen.size.ohms_per_km <= size.ohms_per_km }
  }
}

// This is the size whose rows are shown.
pub spec fn Wire.uses(self, chosen: NamedSize, demand: Demand) -> Bool {
  opaque
  if @submitted_size is some(named) { return chosen == named }
  if @can_meet(demand) { @is_smallest_suitable(chosen, demand) } else { @is_largest(chosen) }
}

// A tie goes to the lower resistance, and then to the first entered.
fn Circuit.smallest_suitable(self, minimum: Exact) -> NamedSize? {
  spec demand = @demand(minimum.value())
  claim (result is not none) == any _, size in @wire.sizes { @wire.suits(size, demand) }
  claim if result is some(chosen) { @wire.is_smallest_suitable(chosen, demand) }

  var smallest: NamedSize? = none
  for name, size in @wire.sizes {
    if smallest is some(best) and not size.is_smaller_than(best.size) { continue }
    if minimum.is_at_most(@capacity(size)) and @drop(size).is_at_most(@max_drop) {
      smallest = NamedSize { name, size }
    }
  }

  smallest
}

// Ties go the same way here.
fn Wire.largest(self) -> NamedSize {
  claim @is_largest(result)

  var largest: NamedSize? = none
  for name, size in @sizes {
    invariant if largest is some(best) { @supplies(best) } else { _rest.size() == @sizes.size }

    if largest is some(best) and not size.is_larger_than(best.size) { continue }
    largest = NamedSize { name, size }
  }

  largest else panic("a wire has sizes")
}

pub fn Circuit.size_in_use(self, minimum: Exact) -> NamedSize {
  claim @wire.uses(result, @demand(minimum.value()))

  @wire.submitted_size else @smallest_suitable(minimum) else @wire.largest()
}

// Of the supplied sizes that carry the minimum, as `known` does, this one drops the least.
pub fn Circuit.least_resistant(self, minimum: Exact, known: WireSize) -> WireSize {
  spec route = @wire.route
  proved require route.capacity_of(known) >= minimum.value()
  claim result == known or any _, size in @wire.sizes { size == result }
  claim route.capacity_of(result) >= minimum.value()
  claim every _, size in @wire.sizes {
    if route.capacity_of(size) >= minimum.value() {
      route.drop_of(result, @bare_amps.value()) <= route.drop_of(size, @bare_amps.value())
    }
  }

  var best = known
  for _, size in @wire.sizes {
    proof sizes_compare_by_their_ratings(route, size, best, @bare_amps.value())
    if size.ohms_per_km >= best.ohms_per_km { continue }
    if size.amps >= best.amps or minimum.is_at_most(@capacity(size)) { best = size }
  }

  best
}

proof fn sizes_compare_by_their_ratings(route: Route, one: WireSize, other: WireSize, amps: Int) {
  require amps >= 0

  spec extra_drop = route.drop_of(one, amps) - route.drop_of(other, amps)
  claim if one.amps >= other.amps { route.capacity_of(one) >= route.capacity_of(other) }
  claim if one.ohms_per_km >= other.ohms_per_km { extra_drop >= 0 } else { extra_drop <= 0 }
}

// If some size would pass a wire's first row, or both rows, then the size in use does.
pub proof fn the_size_in_use_decides(wire: Wire, chosen: NamedSize, demand: Demand) {
  require wire.uses(chosen, demand)

  claim wire.suits(chosen.size, demand) == wire.can_meet(demand)
  claim (wire.route.capacity_of(chosen.size) >= demand.minimum) == wire.can_carry(demand.minimum)
}

// It's the submitted size, or else the largest.
pub proof fn every_failure_shows_one_size(
  wire: Wire,
  first: NamedSize,
  first_demand: Demand,
  second: NamedSize,
  second_demand: Demand,
) {
  require wire.uses(first, first_demand), not wire.can_meet(first_demand)
  require wire.uses(second, second_demand), not wire.can_meet(second_demand)

  claim first.size == second.size
}
