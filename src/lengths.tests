import ./samples { example, lines_of, steady_run, with_model, worksheet_for }

fn listed(take runs: List<Run>, min_volts: Number, max_volts: Number) -> Text {
  passing_counts(Chain { runs, copies: 1 }, min_volts, max_volts)
    .map(counts => if counts is some(range) { "{range.fewest}-{range.most}" } else { "none" })
    .join(" ")
}

test "a length that lands exactly on a limit is listed, whatever the chain's length is now" {
  expect listed([steady_run(each(1, 8, 40), 50, 40)], 200, 600) == "5-12"
}

test "a length that's past a limit by any amount isn't listed" {
  expect listed([steady_run(12, 50.000000001, 39.999999999)], 200, 600) == "6-11"
}

test "a chain has at least one panel" { expect listed([steady_run(3, 50, 40)], 0, 600) == "1-12" }

test "there may be no length" {
  expect listed([steady_run(3, 50, 40)], 590, 600) == "none"
  expect listed([steady_run(3, 50, 40)], 0, 49) == "none"
}

test "each model of a mixed chain is varied with the others left alone" {
  expect listed([steady_run(10, 50, 40), steady_run(6, 25, 20)], 200, 600) == "2-9 1-4"
}

test "lengths aren't offered as a cure for too much current" {
  warning = "Length doesn't change current, so the current or equipment failure would remain."
  change = each(
    ("max_amps", "29"),
    ("fuse_sizes", "[10, 15, 25, 30]"),
    ("breaker_sizes", "[20, 30, 50, 60]"),
  )
  expect lines_of(example([change])).has(warning)
  expect not lines_of(example()).has(warning)
}

test "a chain may have no length that passes, or only one" {
  stronger = `{"voc_volts": 50, "vmp_volts": 41.8, "isc_amps": 11.4, "max_fuse_amps": 20, `
    + `"voc_percent_per_c": -0.27, "vmp_percent_per_c": -0.35, "isc_percent_per_c": 0.05}`
  groups: Str = """
    [\{"name": "South roof",
      "chains": [\{"panels": \{"SR-400": 10}, "submitted": \{"lowest_volts": 350}}]},
    \{"name": "South roof", "chains": [\{"panels": \{"SR-410": 10}}]}]
    """
  source = with_model("SR-410", stronger, example([("min_volts", "350"), ("groups", groups)]))
  expect worksheet_for(source) == """
    Solar worksheet: 14 Alder Street
    Results come from unrounded values. Rounded values and margins lean toward caution.
    Panels run from -13 °C to 68 °C (38 °C air + 30 °C in the sun).

    Panel SR-400
      Highest voltage  49.5 V × (1 - 0.27% × (-13 - 25)) = 54.5787 V
      Lowest voltage   41.2 V × (1 - 0.35% × (68 - 25)) = 34.9994 V
      Current          11.4 A × (1 + 0.05% × (68 - 25)) × 1.25 = 14.556375 A
      For equipment    14.556375 A × 1.25 = 18.19546875 A
      Largest fuse     20 A

    Panel SR-410
      Highest voltage  50 V × (1 - 0.27% × (-13 - 25)) = 55.13 V
      Lowest voltage   41.8 V × (1 - 0.35% × (68 - 25)) = 35.5091 V
      Current          11.4 A × (1 + 0.05% × (68 - 25)) × 1.25 = 14.556375 A
      For equipment    14.556375 A × 1.25 = 18.19546875 A
      Largest fuse     20 A

    Group South roof
      Chain 1: 10 × SR-400

      Check                      Unrounded   Rounded      Limit   Margin  Result  Submitted
      Chain 1 highest voltage      545.787  545.79 V  max 600 V  54.21 V  PASS            -
      Chain 1 lowest voltage       349.994  349.99 V  min 350 V  -0.01 V  FAIL        350 V
      Chain 1 fuse             18.19546875   18.20 A  size 20 A   1.80 A  PASS            -
      Group current              14.556375   14.56 A   max 40 A  25.44 A  PASS            -
      Group breaker            18.19546875   18.20 A  size 20 A   1.80 A  PASS            -

      FAIL: Chain 1 lowest voltage: 349.99 V is under the minimum of 350 V.
      HIDES A FAILURE: Chain 1 lowest voltage: the submitted 350 V would pass, but the true value fails. It should read 349.99 V.

      Chain lengths that pass the voltage limits
        Chain 1, SR-400: none

    Group South roof
      Chain 1: 10 × SR-410

      Check                      Unrounded   Rounded      Limit   Margin  Result  Submitted
      Chain 1 highest voltage       551.30  551.30 V  max 600 V  48.70 V  PASS            -
      Chain 1 lowest voltage       355.091  355.09 V  min 350 V   5.09 V  PASS            -
      Chain 1 fuse             18.19546875   18.20 A  size 20 A   1.80 A  PASS            -
      Group current              14.556375   14.56 A   max 40 A  25.44 A  PASS            -
      Group breaker            18.19546875   18.20 A  size 20 A   1.80 A  PASS            -

      Chain lengths that pass the voltage limits
        Chain 1, SR-410: only 10

    Result: FAIL (1 submitted figure hides a failure)

    """
}
