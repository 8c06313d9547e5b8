import ./samples { steady_run, typical_office, typical_site, typical_wire }
import ./wires { Wire }
import ./worksheet { Design }

// Each panel has 32.5 V, of which a wire may drop 0.65 V. From 7 to 12 of them are listed.
fn chain_of(count: wiring.Count, take wire: Wire? = none) -> Chain {
  Chain { runs: [steady_run(count, 50, 32.5)], copies: 1, wire }
}

fn failing(take chains: List<Chain>, take wire: Wire? = none) -> Text {
  models = Map.of(chains.flat_map(chain => chain.runs), run => (run.model, run.figures))
  group = Group { name: "roof", chains, wire }
  sheet = Design("", typical_site, typical_office(), models, [group]).worksheet().groups[0]
  largest_failing(group, sheet)
    .map(counts => counts.map(count => count?.decimal() else "none").join(" "))
    .join(", ")
}

// 10 A drops 6.5 V in 50 m of 12 AWG.
test "a length that puts the drop exactly on its limit passes, whatever the length is now" {
  now = each(1, 10, 40)
  expect failing([chain_of(now, typical_wire(50, "12 AWG"))]) == "9"
  expect failing([chain_of(now, typical_wire(50.000000001, "12 AWG"))]) == "10"
}

test "only a listed length is given" {
  expect failing([chain_of(10, typical_wire(35, "12 AWG"))]) == "none"
  expect failing([chain_of(10, typical_wire(36, "12 AWG"))]) == "7"
  expect failing([chain_of(10, typical_wire(999, "12 AWG"))]) == "12"
}

test "a wire is chosen again, unless its size is submitted" {
  expect failing([chain_of(10, typical_wire(50))]) == "none"
  expect failing([chain_of(12, typical_wire(150))]) == "7"
}

// Three chains drop 5.85 V in 15 m, which takes 9 panels in each.
test "every length fails if another chain is too short for the group's wire" {
  wire = typical_wire(15, "12 AWG")
  expect failing([chain_of(9), chain_of(9), chain_of(9)], wire) == "8, 8, 8"
  expect failing([chain_of(9), chain_of(8), chain_of(9)], wire) == "12, 8, 12"
  expect failing([chain_of(8), chain_of(9), chain_of(8)], wire) == "12, 12, 12"
}

test "a chain's copies all change together" {
  expect failing([Chain { ..chain_of(9), copies: 2 }], typical_wire(25, "12 AWG")) == "9"
}

test "each model of a mixed chain is varied with the others left alone" {
  var chain = chain_of(8, typical_wire(50, "12 AWG"))
  chain.runs.push(Run { ..steady_run(6, 25, 16.25), model: "half" })
  expect failing([chain]) == "6 3"
}
