import ./samples { steady_run }

fn mixed_chain() -> Chain {
  weak = steady_run(10, 40.001, 30.001, isc_amps: 8, max_fuse_amps: 15)
  strong = steady_run(2, 50, 45, isc_amps: 12, max_fuse_amps: 25)
  Chain { runs: [weak, strong], copies: 2 }
}

test "voltages add along a chain" {
  expect mixed_chain().volts(:highest).text() == "500.01"
  expect mixed_chain().volts(:lowest).text() == "390.01"
}

test "a mixed chain has the highest current and the lowest fuse rating of its panels" {
  expect mixed_chain().amps(:bare).text() == "12.00"
  expect mixed_chain().amps(:design).text() == "15.00"
  expect mixed_chain().amps(:equipment).text() == "18.75"
  expect mixed_chain().largest_fuse() == 15
}

test "currents add across parallel chains" {
  chains = [mixed_chain(), Chain { runs: [steady_run(5, 40, 30, isc_amps: 10)], copies: 1 }]
  expect parallel_amps(chains, :bare).text() == "34.00"
  expect parallel_amps(chains, :design).text() == "42.50"
  expect parallel_amps(chains, :equipment).text() == "53.125"
}
