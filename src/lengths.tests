import ./samples { example, lines_of, steady_run }

fn listed(take runs: List<Run>, min_volts: Number, max_volts: Number) -> Text {
  passing_counts(Chain { runs, copies: 1 }, min_volts, max_volts)
    .map(counts => if counts is some(range) { "{range.fewest}-{range.most}" } else { "none" })
    .join(" ")
}

test "a length that lands exactly on a limit is listed, whatever the chain's length is now" {
  expect listed([steady_run(each(1, 8, 40), 50, 40)], 200, 600) == "5-12"
}

test "a length that's past a limit by any amount isn't listed" {
  expect listed([steady_run(12, 50.000000001, 39.999999999)], 200, 600) == "6-11"
}

test "a chain has at least one panel" { expect listed([steady_run(3, 50, 40)], 0, 600) == "1-12" }

test "there may be no length" {
  expect listed([steady_run(3, 50, 40)], 590, 600) == "none"
  expect listed([steady_run(3, 50, 40)], 0, 49) == "none"
}

test "each model of a mixed chain is varied with the others left alone" {
  expect listed([steady_run(10, 50, 40), steady_run(6, 25, 20)], 200, 600) == "2-9 1-4"
}

test "lengths aren't offered as a cure for too much current" {
  warning = "Length doesn't change current, so the current or equipment failure would remain."
  change = each(
    ("max_amps", "29"),
    ("fuse_sizes", "[10, 15, 25, 30]"),
    ("breaker_sizes", "[20, 30, 50, 60]"),
  )
  expect lines_of(example([change])).has(warning)
  expect not lines_of(example()).has(warning)
}
