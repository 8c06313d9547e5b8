import ./chains { Count, Run, SubmittedChain, SubmittedGroup }
import ./samples { at_most, steady_run, typical_office, typical_site, typical_wire }

fn group_of(take run: Run, copies: Count = 1) -> Group {
  Group { name: "roof", chains: [Chain { runs: [run], copies }] }
}

// The group comes after a sound one, which mustn't hide it.
fn passes(take group: Group, take office: Office = typical_office()) -> Bool {
  sound = Run { ..steady_run(10, 50, 40), model: "sound" }
  models = Map.of([sound, group.chains[0].runs[0]], run => (run.model, run.worst_case))
  Design("", typical_site, office, models, [group_of(sound), group]).worksheet().passes()
}

test "a design that's exactly on its limits passes" {
  expect passes(group_of(steady_run(10, 60, 20, isc_amps: 8), copies: 4))
}

test "a design that's just past any one limit fails" {
  expect not passes(group_of(steady_run(10, 60.000000001, 20, isc_amps: 8), copies: 4))
  expect not passes(group_of(steady_run(10, 60, 19.999999999, isc_amps: 8), copies: 4))
  expect not passes(group_of(steady_run(10, 60, 20, isc_amps: 8.000000001), copies: 4))
}

test "having no suitable fuse or breaker is a failure" {
  expect not passes(group_of(steady_run(10, 50, 40, max_fuse_amps: 19)))
  office = Office { ..typical_office(), breaker_sizes: [20, 30] }
  expect passes(group_of(steady_run(10, 50, 40)), office)
  expect not passes(group_of(steady_run(10, 50, 40), copies: 2), office)
}

test "a submitted size can fail a design, but a submitted figure can't" {
  var group = group_of(steady_run(10, 50, 40))
  group.chains[0].submitted = SubmittedChain { highest_volts: 900, fuse_size: 20 }
  group.submitted = SubmittedGroup { amps: 900, breaker_size: 60 }
  expect passes(group)
  expect not passes(Group { ..group, submitted: SubmittedGroup { breaker_size: 50 } })
  group.chains[0].submitted.fuse_size = 15
  expect not passes(group)
}

test "a wire has to carry its breaker's size" {
  group = Group { ..group_of(steady_run(10, 50, 40)), wire: typical_wire(1, "10 AWG") }
  expect passes(Group { ..group, submitted: SubmittedGroup { breaker_size: 40 } })
  expect not passes(Group { ..group, submitted: SubmittedGroup { breaker_size: 60 } })
}

// 2% of 325 V is 6.5 V, which is what 10 A drops in 50 m of 12 AWG.
test "each copy of a chain has its own wire, and the group's carries them all" {
  excess: Number = each(0, 0.000000001)
  var group = group_of(steady_run(10, 50, 32.5), copies: 2)
  office = Office { ..typical_office(), breaker_sizes: [32] }
  var wire = typical_wire(25 + excess, "12 AWG")
  if edit wire.submitted_size is some(named) { named.size.amps = 32 }
  expect passes(Group { ..group, wire }, office) == (excess == 0)
  group.chains[0].wire = typical_wire(50 + excess, "12 AWG")
  expect passes(group) == (excess == 0)
}

test "a group's drop is measured against its lowest chain" {
  chains = [8, 6, 10].map(count => Chain { runs: [steady_run(count, 50, 40)], copies: 1 })
  sheet = check_group(Group { name: "roof", chains, wire: typical_wire(1) }, typical_office())
  expect sheet.wire?.drop.limit == :at_most(Exact.of(4.8))
}
