// The owner's examples of worksheets whose advice can be followed without a new failure.
import ./samples { groups_printed_for, wired_example, with_one_size }

test "the chosen wire carries the fuse that's advised in place of a submitted one" {
  groups = """
    \{"name": "South roof",
      "chains": [
        \{"panels": \{"SR-400": 10},
          "copies": 2,
          "wire": \{"length_m": 20, "heat_factor": 0.82, "bundle_factor": 0.8},
          "submitted": \{"fuse_size": 15}}]}
    """
  sizes =
    `{"10 AWG": {"amps": 40, "ohms_per_km": 4.07}, "12 AWG": {"amps": 30, "ohms_per_km": 6.5}}`
  source = wired_example(groups, [("isc_amps", "9.4"), ("wire_sizes", sizes)])
  expect groups_printed_for(source) == """
    Group South roof
      Chain 1: 10 × SR-400 (2 such chains in parallel)
      Chain 1 wire: 10 AWG, 40 A × 0.82 × 0.8, 20 m at 4.07 ohms/km

      Check                      Unrounded   Rounded          Limit    Margin  Result  Submitted
      Chain 1 highest voltage      545.787  545.79 V      max 600 V   54.21 V  PASS            -
      Chain 1 lowest voltage       349.994  349.99 V      min 200 V  149.99 V  PASS            -
      Chain 1 fuse             15.00328125   15.01 A      size 15 A   -0.01 A  FAIL            -
      Chain 1 wire                   26.24   26.24 A       min 20 A    6.24 A  PASS            -
      Chain 1 drop              1.56322188    1.57 V  max 6.99988 V    5.43 V  PASS            -
      Group current               24.00525   24.01 A       max 40 A   15.99 A  PASS            -
      Group breaker             30.0065625   30.01 A      size 40 A    9.99 A  PASS            -

      FAIL: Chain 1 fuse: the submitted 15 A is too small, and the smallest suitable size is 20 A.

      Chain lengths that pass the voltage limits
        Chain 1, SR-400: 6 to 10
        Length doesn't change current, so the current or equipment failure would remain.

    Result: FAIL
    """
}

test "a submitted wire fails if it doesn't carry the advised breaker" {
  groups = """
    \{"name": "South roof",
      "chains": [\{"panels": \{"SR-400": 10}, "copies": 2}],
      "wire": \{"length_m": 10, "heat_factor": 0.91, "bundle_factor": 1},
      "submitted": \{"breaker_size": 35, "wire_size": "10 AWG"}}
    """
  source = with_one_size(groups, [("isc_amps", "9.4")])
  expect groups_printed_for(source) == """
    Group South roof
      Chain 1: 10 × SR-400 (2 such chains in parallel)
      Group wire: 10 AWG, 40 A × 0.91 × 1, 10 m at 4.07 ohms/km

      Check                      Unrounded   Rounded          Limit    Margin  Result  Submitted
      Chain 1 highest voltage      545.787  545.79 V      max 600 V   54.21 V  PASS            -
      Chain 1 lowest voltage       349.994  349.99 V      min 200 V  149.99 V  PASS            -
      Chain 1 fuse             15.00328125   15.01 A      size 20 A    4.99 A  PASS            -
      Group current               24.00525   24.01 A       max 40 A   15.99 A  PASS            -
      Group breaker             30.0065625   30.01 A        no size         -  FAIL            -
      Group wire                     36.40   36.40 A       min 40 A   -3.60 A  FAIL            -
      Group drop                1.56322188    1.57 V  max 6.99988 V    5.43 V  PASS            -

      FAIL: Group breaker: the submitted 35 A isn't a supplied size, and the smallest suitable size is 40 A.
      FAIL: Group wire: 36.40 A is under the minimum of 40 A.

      Chain lengths that pass the voltage limits
        Chain 1, SR-400: 6 to 10
        Length doesn't change current, so the current or equipment failure would remain.

    Result: FAIL
    """
}

test "the list says so if every length would fail a drop" {
  groups = """
    \{"name": "South roof",
      "chains": [
        \{"panels": \{"SR-400": 11},
          "copies": 2,
          "wire": \{"length_m": 80, "heat_factor": 1, "bundle_factor": 1}}]}
    """
  source = with_one_size(groups)
  expect groups_printed_for(source) == """
    Group South roof
      Chain 1: 11 × SR-400 (2 such chains in parallel)
      Chain 1 wire: 10 AWG, 40 A × 1 × 1, 80 m at 4.07 ohms/km

      Check                      Unrounded   Rounded           Limit    Margin  Result  Submitted
      Chain 1 highest voltage     600.3657  600.37 V       max 600 V   -0.37 V  FAIL            -
      Chain 1 lowest voltage      384.9934  384.99 V       min 200 V  184.99 V  PASS            -
      Chain 1 fuse             18.19546875   18.20 A       size 20 A    1.80 A  PASS            -
      Chain 1 wire                   40.00   40.00 A        min 20 A   20.00 A  PASS            -
      Chain 1 drop              7.58328912    7.59 V  max 7.699868 V    0.11 V  PASS            -
      Group current               29.11275   29.12 A        max 40 A   10.88 A  PASS            -
      Group breaker             36.3909375   36.40 A       size 40 A    3.60 A  PASS            -

      FAIL: Chain 1 highest voltage: 600.37 V is over the limit of 600 V.

      Chain lengths that pass the voltage limits
        Chain 1, SR-400: 6 to 10 (a drop would fail at 10 or fewer)

    Result: FAIL
    """
}

test "a length can fail its own chain's drop or its group's, in a design that passes" {
  groups = """
    \{"name": "South roof",
      "chains": [
        \{"panels": \{"SR-400": 10}, "copies": 1},
        \{"panels": \{"SR-400": 10},
          "wire": \{"length_m": 62, "heat_factor": 1, "bundle_factor": 1}}],
      "wire": \{"length_m": 27, "heat_factor": 1, "bundle_factor": 1}}
    """
  source = with_one_size(groups)
  expect groups_printed_for(source) == """
    Group South roof
      Chain 1: 10 × SR-400
      Chain 2: 10 × SR-400
      Chain 2 wire: 10 AWG, 40 A × 1 × 1, 62 m at 4.07 ohms/km
      Group wire: 10 AWG, 40 A × 1 × 1, 27 m at 4.07 ohms/km

      Check                      Unrounded   Rounded          Limit    Margin  Result  Submitted
      Chain 1 highest voltage      545.787  545.79 V      max 600 V   54.21 V  PASS            -
      Chain 1 lowest voltage       349.994  349.99 V      min 200 V  149.99 V  PASS            -
      Chain 1 fuse             18.19546875   18.20 A      size 20 A    1.80 A  PASS            -
      Chain 2 highest voltage      545.787  545.79 V      max 600 V   54.21 V  PASS            -
      Chain 2 lowest voltage       349.994  349.99 V      min 200 V  149.99 V  PASS            -
      Chain 2 fuse             18.19546875   18.20 A      size 20 A    1.80 A  PASS            -
      Chain 2 wire                   40.00   40.00 A       min 20 A   20.00 A  PASS            -
      Chain 2 drop             5.877049068    5.88 V  max 6.99988 V    1.12 V  PASS            -
      Group current               29.11275   29.12 A       max 40 A   10.88 A  PASS            -
      Group breaker             36.3909375   36.40 A      size 40 A    3.60 A  PASS            -
      Group wire                     40.00   40.00 A       min 40 A    0.00 A  PASS            -
      Group drop               5.118720156    5.12 V  max 6.99988 V    1.88 V  PASS            -

      Chain lengths that pass the voltage limits
        Chain 1, SR-400: 6 to 10 (a drop would fail at 7 or fewer)
        Chain 2, SR-400: 6 to 10 (a drop would fail at 8 or fewer)

    Result: PASS
    """
}

test "a correction has few enough places to be entered" {
  groups = """
    \{"name": "South roof",
      "chains": [
        \{"panels": \{"SR-400": 9},
          "copies": 2,
          "wire": \{"length_m": 49.8, "heat_factor": 1, "bundle_factor": 1},
          "submitted": \{"wire_size": "10 AWG", "drop_volts": 4.73}}]}
    """
  source = with_one_size(groups, [
    ("vmp_volts", "41.23"),
    ("vmp_percent_per_c", "-0.347"),
    ("highest_c", "38.3"),
    ("max_drop_percent", "1.5"),
  ])
  expect groups_printed_for(source) == """
    Group South roof
      Chain 1: 9 × SR-400 (2 such chains in parallel)
      Chain 1 wire: 10 AWG, 40 A × 1 × 1, 49.8 m at 4.07 ohms/km

      Check                        Unrounded   Rounded                Limit    Margin  Result  Submitted
      Chain 1 highest voltage       491.2083  491.21 V            max 600 V  108.79 V  PASS            -
      Chain 1 lowest voltage    315.31636143  315.31 V            min 200 V  115.31 V  PASS            -
      Chain 1 fuse              18.198140625   18.20 A            size 20 A    1.80 A  PASS            -
      Chain 1 wire                     40.00   40.00 A             min 20 A   20.00 A  PASS            -
      Chain 1 drop             4.72129066332    4.73 V  max 4.72974542145 V    0.00 V  PASS       4.73 V
      Group current                29.117025   29.12 A             max 40 A   10.88 A  PASS            -
      Group breaker              36.39628125   36.40 A            size 40 A    3.60 A  PASS            -

      Note: Chain 1 drop: the submitted 4.73 V would fail, but the true value passes. It should read 4.722 V.

      Chain lengths that pass the voltage limits
        Chain 1, SR-400: 6 to 10 (a drop would fail at 8 or fewer)

    Result: PASS
    """
}

test "a corrected current doesn't fail its breaker" {
  groups = """
    \{"name": "South roof",
      "chains": [\{"panels": \{"SR-400": 10}, "copies": 2}],
      "submitted": \{"amps": 23, "breaker_size": 30}},
    \{"name": "East roof",
      "chains": [\{"panels": \{"SR-400": 10}, "copies": 2}],
      "submitted": \{"amps": 23.08, "breaker_size": 30}},
    \{"name": "West roof",
      "chains": [\{"panels": \{"SR-400": 10}, "copies": 2}],
      "submitted": \{"amps": 23.076, "breaker_size": 30}}
    """
  source = with_one_size(groups, [("isc_amps", "9.036"), ("equipment", "1.3")])
  expect groups_printed_for(source) == """
    Group South roof
      Chain 1: 10 × SR-400 (2 such chains in parallel)

      Check                      Unrounded   Rounded      Limit    Margin  Result  Submitted
      Chain 1 highest voltage      545.787  545.79 V  max 600 V   54.21 V  PASS            -
      Chain 1 lowest voltage       349.994  349.99 V  min 200 V  149.99 V  PASS            -
      Chain 1 fuse             14.99919525   15.00 A  size 15 A    0.00 A  PASS            -
      Group current              23.075685   23.08 A   max 40 A   16.92 A  PASS         23 A
      Group breaker             29.9983905   30.00 A  size 30 A    0.00 A  PASS            -

      Note: Group current: the submitted 23 A looks safer than the true value. It should read 23.076 A.

      Chain lengths that pass the voltage limits
        Chain 1, SR-400: 6 to 10

    Group East roof
      Chain 1: 10 × SR-400 (2 such chains in parallel)

      Check                      Unrounded   Rounded      Limit    Margin  Result  Submitted
      Chain 1 highest voltage      545.787  545.79 V  max 600 V   54.21 V  PASS            -
      Chain 1 lowest voltage       349.994  349.99 V  min 200 V  149.99 V  PASS            -
      Chain 1 fuse             14.99919525   15.00 A  size 15 A    0.00 A  PASS            -
      Group current              23.075685   23.08 A   max 40 A   16.92 A  PASS      23.08 A
      Group breaker             29.9983905   30.00 A  size 30 A    0.00 A  PASS            -

      Note: Group current: the submitted 23.08 A would fail the breaker check, but the true value passes it. It should read 23.076 A.

      Chain lengths that pass the voltage limits
        Chain 1, SR-400: 6 to 10

    Group West roof
      Chain 1: 10 × SR-400 (2 such chains in parallel)

      Check                      Unrounded   Rounded      Limit    Margin  Result  Submitted
      Chain 1 highest voltage      545.787  545.79 V  max 600 V   54.21 V  PASS            -
      Chain 1 lowest voltage       349.994  349.99 V  min 200 V  149.99 V  PASS            -
      Chain 1 fuse             14.99919525   15.00 A  size 15 A    0.00 A  PASS            -
      Group current              23.075685   23.08 A   max 40 A   16.92 A  PASS     23.076 A
      Group breaker             29.9983905   30.00 A  size 30 A    0.00 A  PASS            -

      Chain lengths that pass the voltage limits
        Chain 1, SR-400: 6 to 10

    Result: PASS
    """
}

test "the slips that README.md calls undetectable aren't refused" {
  group = `{"name": "Roof", "chains": [{"panels": {"SR-400": 10}}]}`
  slip = each(
    ("voc_percent_per_c", "-0.134"),
    ("isc_percent_per_c", "0.0057"),
    ("10 AWG.ohms_per_km", "1.24"),
    ("breaker_sizes", "[20, 31,5, 40, 50, 60]"),
  )
  expect groups_printed_for(wired_example(group, [slip])).ends_with("Result: PASS")
}
