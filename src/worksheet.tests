import ./samples { steady_run, typical_office, typical_site }
import ./wiring { Count, Run, SubmittedChain, SubmittedGroup }

fn group_of(take run: Run, copies: Count = 1) -> Group {
  Group { name: "roof", chains: [Chain { runs: [run], copies }] }
}

// The group comes after a sound one, which mustn't hide it.
fn passes(take group: Group, take office: Office = typical_office) -> Bool {
  sound = Run { ..steady_run(10, 50, 40), model: "sound" }
  models = Map.of([sound, group.chains[0].runs[0]], run => (run.model, run.figures))
  Design("", typical_site, office, models, [group_of(sound), group]).worksheet().passes()
}

test "a design that's exactly on its limits passes" {
  expect passes(group_of(steady_run(10, 60, 20, isc_amps: 8), copies: 4))
}

test "a design that's just past any one limit fails" {
  expect not passes(group_of(steady_run(10, 60.000000001, 20, isc_amps: 8), copies: 4))
  expect not passes(group_of(steady_run(10, 60, 19.999999999, isc_amps: 8), copies: 4))
  expect not passes(group_of(steady_run(10, 60, 20, isc_amps: 8.000000001), copies: 4))
}

test "having no suitable fuse or breaker is a failure" {
  expect not passes(group_of(steady_run(10, 50, 40, max_fuse_amps: 19)))
  office = Office { ..typical_office, breaker_sizes: [20, 30] }
  expect passes(group_of(steady_run(10, 50, 40)), office)
  expect not passes(group_of(steady_run(10, 50, 40), copies: 2), office)
}

test "a submitted size can fail a design, but a submitted figure can't" {
  var group = group_of(steady_run(10, 50, 40))
  group.chains[0].submitted = SubmittedChain { highest_volts: 900, fuse_size: 20 }
  group.submitted = SubmittedGroup { amps: 900, breaker_size: 60 }
  expect passes(group)
  expect not passes(Group { ..group, submitted: SubmittedGroup { breaker_size: 50 } })
  group.chains[0].submitted.fuse_size = 15
  expect not passes(group)
}
