import ./samples { typical_wire }

// It carries 10 A, and may drop 8 V.
fn circuit_of(take wire: Wire) -> Circuit { Circuit(wire, Exact.of(10), Exact.of(400)) }

fn chosen(take wire: Wire, minimum: Number) -> Text {
  circuit_of(wire).size_in_use(Exact.of(minimum)).name
}

fn with_sizes(sizes: [(Str, Positive, Positive)]) -> Wire {
  var named = Map<Text, WireSize>()
  for (name, amps, ohms_per_km) in sizes { named[name] = WireSize { amps, ohms_per_km } }
  Wire { ..typical_wire(80), sizes: Frozen.of(named) }
}

test "a wire's capacity has both factors, and its drop is there and back" {
  route = Route { length_m: 46.3, heat_factor: 0.82, bundle_factor: 0.8 }
  circuit = circuit_of(Wire { ..typical_wire(1), route })
  size = WireSize { amps: 30, ohms_per_km: 6.5 }
  expect circuit.capacity(size).text() == "19.68"
  expect circuit.drop(size).text() == "6.019"
  expect circuit.max_drop.text() == "8.00"
}

test "the smallest size that carries the minimum is chosen, from an unsorted list" {
  expect chosen(typical_wire(1), 30) == "12 AWG"
  expect chosen(typical_wire(1), 30.000000001) == "10 AWG"
  expect chosen(typical_wire(1), 41) == "8 AWG"
}

test "a size that drops too much is passed over, even if a smaller one wouldn't" {
  wire = with_sizes([("small", 20, 4), ("lossy", 30, 5.000000001), ("big", 40, 5), ("top", 50, 1)])
  expect chosen(wire, 20) == "small"
  expect chosen(wire, 21) == "big"
}

test "if no size suits, the one with the most amps is used" {
  expect chosen(typical_wire(1), 76) == "6 AWG"
  expect chosen(with_sizes([("small", 20, 6), ("lossy", 30, 9)]), 1) == "lossy"
}

test "a tie goes to the lower resistance, and then to the first entered" {
  wire = with_sizes([("Alloy", 25, 4.5), ("Red", 25, 4), ("Black", 25, 4), ("White", 25, 4)])
  expect chosen(wire, each(25, 26)) == "Red"
}

test "a submitted size is used, whether or not it suits" {
  expect chosen(typical_wire(1, "10 AWG"), each(1, 50, 100)) == "10 AWG"
}
