import ./samples {
  groups_printed_for, replaced, steady_run, typical_office, typical_site, typical_wire, with_model,
  with_one_size, worksheet_for,
}
import ./wires { Wire }
import ./worksheet { Design }

// Each panel has 32.5 V, of which a wire may drop 0.65 V. From 7 to 12 of them are listed.
fn chain_of(count: Count, take wire: Wire? = none) -> Chain {
  Chain { runs: [steady_run(count, 50, 32.5)], copies: 1, wire }
}

fn failing(take chains: List<Chain>, take wire: Wire? = none) -> Text {
  models = Map.of(chains.flat_map(chain => chain.runs), run => (run.model, run.worst_case))
  group = Group { name: "roof", chains, wire }
  sheet = Design("", typical_site, typical_office(), models, [group]).worksheet().groups[0]
  largest_failing(group, sheet)
    .map(counts => counts.map(count => count?.decimal() else "none").join(" "))
    .join(", ")
}

// 10 A drops 6.5 V in 50 m of 12 AWG.
test "a length that puts the drop exactly on its limit passes, whatever the length is now" {
  now = each(1, 10, 40)
  expect failing([chain_of(now, typical_wire(50, "12 AWG"))]) == "9"
  expect failing([chain_of(now, typical_wire(50.000000001, "12 AWG"))]) == "10"
}

test "only a listed length is given" {
  expect failing([chain_of(10, typical_wire(35, "12 AWG"))]) == "none"
  expect failing([chain_of(10, typical_wire(36, "12 AWG"))]) == "7"
  expect failing([chain_of(10, typical_wire(999, "12 AWG"))]) == "12"
}

test "a wire is chosen again, unless its size is submitted" {
  expect failing([chain_of(10, typical_wire(50))]) == "none"
  expect failing([chain_of(12, typical_wire(150))]) == "7"
}

// Three chains drop 5.85 V in 15 m, which takes 9 panels in each.
test "every length fails if another chain is too short for the group's wire" {
  wire = typical_wire(15, "12 AWG")
  expect failing([chain_of(9), chain_of(9), chain_of(9)], wire) == "8, 8, 8"
  expect failing([chain_of(9), chain_of(8), chain_of(9)], wire) == "12, 8, 12"
  expect failing([chain_of(8), chain_of(9), chain_of(8)], wire) == "12, 12, 12"
}

test "a chain's copies all change together" {
  expect failing([Chain { ..chain_of(9), copies: 2 }], typical_wire(25, "12 AWG")) == "9"
}

test "each model of a mixed chain is varied with the others left alone" {
  var chain = chain_of(8, typical_wire(50, "12 AWG"))
  chain.runs.push(Run { ..steady_run(6, 25, 16.25), model: "half" })
  expect failing([chain]) == "6 3"
}

test "the list says so if every length would fail a drop" {
  groups = """
    \{"name": "South roof",
      "chains": [
        \{"panels": \{"SR-400": 11},
          "copies": 2,
          "wire": \{"length_m": 80, "heat_factor": 1, "bundle_factor": 1}}]}
    """
  source = with_one_size(groups)
  expect groups_printed_for(source) == """
    Group South roof
      Chain 1: 11 × SR-400 (2 such chains in parallel)
      Chain 1 wire: 10 AWG, 40 A × 1 × 1, 80 m at 4.07 ohms/km

      Check                      Unrounded   Rounded           Limit    Margin  Result  Submitted
      Chain 1 highest voltage     600.3657  600.37 V       max 600 V   -0.37 V  FAIL            -
      Chain 1 lowest voltage      384.9934  384.99 V       min 200 V  184.99 V  PASS            -
      Chain 1 fuse             18.19546875   18.20 A       size 20 A    1.80 A  PASS            -
      Chain 1 wire                   40.00   40.00 A        min 20 A   20.00 A  PASS            -
      Chain 1 drop              7.58328912    7.59 V  max 7.699868 V    0.11 V  PASS            -
      Group current               29.11275   29.12 A        max 40 A   10.88 A  PASS            -
      Group breaker             36.3909375   36.40 A       size 40 A    3.60 A  PASS            -

      FAIL: Chain 1 highest voltage: 600.37 V is over the limit of 600 V.

      Chain lengths that pass the voltage limits
        Chain 1, SR-400: 6 to 10 (a drop would fail at 10 or fewer)

    Result: FAIL
    """
}

test "a length can fail its own chain's drop or its group's, in a design that passes" {
  groups = """
    \{"name": "South roof",
      "chains": [
        \{"panels": \{"SR-400": 10}, "copies": 1},
        \{"panels": \{"SR-400": 10},
          "wire": \{"length_m": 62, "heat_factor": 1, "bundle_factor": 1}}],
      "wire": \{"length_m": 27, "heat_factor": 1, "bundle_factor": 1}}
    """
  source = with_one_size(groups)
  expect groups_printed_for(source) == """
    Group South roof
      Chain 1: 10 × SR-400
      Chain 2: 10 × SR-400
      Chain 2 wire: 10 AWG, 40 A × 1 × 1, 62 m at 4.07 ohms/km
      Group wire: 10 AWG, 40 A × 1 × 1, 27 m at 4.07 ohms/km

      Check                      Unrounded   Rounded          Limit    Margin  Result  Submitted
      Chain 1 highest voltage      545.787  545.79 V      max 600 V   54.21 V  PASS            -
      Chain 1 lowest voltage       349.994  349.99 V      min 200 V  149.99 V  PASS            -
      Chain 1 fuse             18.19546875   18.20 A      size 20 A    1.80 A  PASS            -
      Chain 2 highest voltage      545.787  545.79 V      max 600 V   54.21 V  PASS            -
      Chain 2 lowest voltage       349.994  349.99 V      min 200 V  149.99 V  PASS            -
      Chain 2 fuse             18.19546875   18.20 A      size 20 A    1.80 A  PASS            -
      Chain 2 wire                   40.00   40.00 A       min 20 A   20.00 A  PASS            -
      Chain 2 drop             5.877049068    5.88 V  max 6.99988 V    1.12 V  PASS            -
      Group current               29.11275   29.12 A       max 40 A   10.88 A  PASS            -
      Group breaker             36.3909375   36.40 A      size 40 A    3.60 A  PASS            -
      Group wire                     40.00   40.00 A       min 40 A    0.00 A  PASS            -
      Group drop               5.118720156    5.12 V  max 6.99988 V    1.88 V  PASS            -

      Chain lengths that pass the voltage limits
        Chain 1, SR-400: 6 to 10 (a drop would fail at 7 or fewer)
        Chain 2, SR-400: 6 to 10 (a drop would fail at 8 or fewer)

    Result: PASS
    """
}

test "in a mixed chain, only the model whose lengths can fail a drop gets the warning" {
  half_size = `{"voc_volts": 24.8, "vmp_volts": 20.6, "isc_amps": 11.9, "max_fuse_amps": 25, `
    + `"voc_percent_per_c": -0.29, "vmp_percent_per_c": -0.38, "isc_percent_per_c": 0.04}`
  groups = """
    \{"name": "South roof",
      "chains": [
        \{"panels": \{"SR-400": 8, "HL-200": 4},
          "wire": \{"length_m": 60, "heat_factor": 1, "bundle_factor": 1}}]}
    """
  untitled = replaced(with_one_size(groups), `"title": "14 Alder Street",`, "")
  source = with_model("HL-200", half_size, untitled)
  expect worksheet_for(source) == """
    Solar worksheet
    Results come from unrounded values. Rounded values and margins lean toward caution.
    Panels run from -13 °C to 68 °C (38 °C air + 30 °C in the sun).

    Panel SR-400
      Highest voltage  49.5 V × (1 - 0.27% × (-13 - 25)) = 54.5787 V
      Lowest voltage   41.2 V × (1 - 0.35% × (68 - 25)) = 34.9994 V
      Current          11.4 A × (1 + 0.05% × (68 - 25)) × 1.25 = 14.556375 A
      For equipment    14.556375 A × 1.25 = 18.19546875 A
      Largest fuse     20 A

    Panel HL-200
      Highest voltage  24.8 V × (1 - 0.29% × (-13 - 25)) = 27.53296 V
      Lowest voltage   20.6 V × (1 - 0.38% × (68 - 25)) = 17.23396 V
      Current          11.9 A × (1 + 0.04% × (68 - 25)) × 1.25 = 15.13085 A
      For equipment    15.13085 A × 1.25 = 18.9135625 A
      Largest fuse     25 A

    Group South roof
      Chain 1: 8 × SR-400 + 4 × HL-200
      Chain 1 wire: 10 AWG, 40 A × 1 × 1, 60 m at 4.07 ohms/km

      Check                      Unrounded   Rounded            Limit    Margin  Result  Submitted
      Chain 1 highest voltage    546.76144  546.77 V        max 600 V   53.23 V  PASS            -
      Chain 1 lowest voltage     348.93104  348.93 V        min 200 V  148.93 V  PASS            -
      Chain 1 fuse              18.9135625   18.92 A        size 20 A    1.08 A  PASS            -
      Chain 1 wire                   40.00   40.00 A         min 20 A   20.00 A  PASS            -
      Chain 1 drop             5.911925712    5.92 V  max 6.9786208 V    1.06 V  PASS            -
      Group current               15.13085   15.14 A         max 40 A   24.86 A  PASS            -
      Group breaker             18.9135625   18.92 A        size 20 A    1.08 A  PASS            -

      Chain lengths that pass the voltage limits
        Chain 1, SR-400 (with its other panels unchanged): 4 to 8 (a drop would fail at 6 or fewer)
        Chain 1, HL-200 (with its other panels unchanged): 1 to 5

    Result: PASS

    """
}

test "if one chain is too short for the group's drop, no length of another cures it" {
  groups = """
    \{"name": "South roof",
      "chains": [\{"panels": \{"SR-400": 10}}, \{"panels": \{"SR-400": 7}}],
      "wire": \{"length_m": 27, "heat_factor": 1, "bundle_factor": 1}}
    """
  source = with_one_size(groups)
  expect groups_printed_for(source) == """
    Group South roof
      Chain 1: 10 × SR-400
      Chain 2: 7 × SR-400
      Group wire: none suits, and the largest is 10 AWG, 40 A × 1 × 1, 27 m at 4.07 ohms/km

      Check                      Unrounded   Rounded           Limit    Margin  Result  Submitted
      Chain 1 highest voltage      545.787  545.79 V       max 600 V   54.21 V  PASS            -
      Chain 1 lowest voltage       349.994  349.99 V       min 200 V  149.99 V  PASS            -
      Chain 1 fuse             18.19546875   18.20 A       size 20 A    1.80 A  PASS            -
      Chain 2 highest voltage     382.0509  382.06 V       max 600 V  217.94 V  PASS            -
      Chain 2 lowest voltage      244.9958  244.99 V       min 200 V   44.99 V  PASS            -
      Chain 2 fuse             18.19546875   18.20 A       size 20 A    1.80 A  PASS            -
      Group current               29.11275   29.12 A        max 40 A   10.88 A  PASS            -
      Group breaker             36.3909375   36.40 A       size 40 A    3.60 A  PASS            -
      Group wire                     40.00   40.00 A        min 40 A    0.00 A  PASS            -
      Group drop               5.118720156    5.12 V  max 4.899916 V   -0.22 V  FAIL            -

      FAIL: Group drop: 5.12 V is over the limit of 4.899916 V.

      Chain lengths that pass the voltage limits
        Chain 1, SR-400: 6 to 10 (a drop would fail at 10 or fewer)
        Chain 2, SR-400: 6 to 10 (a drop would fail at 7 or fewer)

    Result: FAIL
    """
}
