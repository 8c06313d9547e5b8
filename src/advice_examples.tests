// The owner's examples of worksheets whose advice can be followed without a new failure.
import ./samples { groups_printed_for, with_one_size }

test "a correction has few enough places to be entered" {
  groups = """
    \{"name": "South roof",
      "chains": [
        \{"panels": \{"SR-400": 9},
          "copies": 2,
          "wire": \{"length_m": 49.8, "heat_factor": 1, "bundle_factor": 1},
          "submitted": \{"wire_size": "10 AWG", "drop_volts": 4.73}}]}
    """
  source = with_one_size(groups, [
    ("vmp_volts", "41.23"),
    ("vmp_percent_per_c", "-0.347"),
    ("highest_c", "38.3"),
    ("max_drop_percent", "1.5"),
  ])
  expect groups_printed_for(source) == """
    Group South roof
      Chain 1: 9 × SR-400 (2 such chains in parallel)
      Chain 1 wire: 10 AWG, 40 A × 1 × 1, 49.8 m at 4.07 ohms/km

      Check                        Unrounded   Rounded                Limit    Margin  Result  Submitted
      Chain 1 highest voltage       491.2083  491.21 V            max 600 V  108.79 V  PASS            -
      Chain 1 lowest voltage    315.31636143  315.31 V            min 200 V  115.31 V  PASS            -
      Chain 1 fuse              18.198140625   18.20 A            size 20 A    1.80 A  PASS            -
      Chain 1 wire                     40.00   40.00 A             min 20 A   20.00 A  PASS            -
      Chain 1 drop             4.72129066332    4.73 V  max 4.72974542145 V    0.00 V  PASS       4.73 V
      Group current                29.117025   29.12 A             max 40 A   10.88 A  PASS            -
      Group breaker              36.39628125   36.40 A            size 40 A    3.60 A  PASS            -

      Note: Chain 1 drop: the submitted 4.73 V would fail, but the true value passes. It should read 4.722 V.

      Chain lengths that pass the voltage limits
        Chain 1, SR-400: 6 to 10 (a drop would fail at 8 or fewer)

    Result: PASS
    """
}

test "a corrected current doesn't fail its breaker" {
  groups = """
    \{"name": "South roof",
      "chains": [\{"panels": \{"SR-400": 10}, "copies": 2}],
      "submitted": \{"amps": 23, "breaker_size": 30}},
    \{"name": "East roof",
      "chains": [\{"panels": \{"SR-400": 10}, "copies": 2}],
      "submitted": \{"amps": 23.08, "breaker_size": 30}},
    \{"name": "West roof",
      "chains": [\{"panels": \{"SR-400": 10}, "copies": 2}],
      "submitted": \{"amps": 23.076, "breaker_size": 30}}
    """
  source = with_one_size(groups, [("isc_amps", "9.036"), ("equipment", "1.3")])
  expect groups_printed_for(source) == """
    Group South roof
      Chain 1: 10 × SR-400 (2 such chains in parallel)

      Check                      Unrounded   Rounded      Limit    Margin  Result  Submitted
      Chain 1 highest voltage      545.787  545.79 V  max 600 V   54.21 V  PASS            -
      Chain 1 lowest voltage       349.994  349.99 V  min 200 V  149.99 V  PASS            -
      Chain 1 fuse             14.99919525   15.00 A  size 15 A    0.00 A  PASS            -
      Group current              23.075685   23.08 A   max 40 A   16.92 A  PASS         23 A
      Group breaker             29.9983905   30.00 A  size 30 A    0.00 A  PASS            -

      Note: Group current: the submitted 23 A looks safer than the true value. It should read 23.076 A.

      Chain lengths that pass the voltage limits
        Chain 1, SR-400: 6 to 10

    Group East roof
      Chain 1: 10 × SR-400 (2 such chains in parallel)

      Check                      Unrounded   Rounded      Limit    Margin  Result  Submitted
      Chain 1 highest voltage      545.787  545.79 V  max 600 V   54.21 V  PASS            -
      Chain 1 lowest voltage       349.994  349.99 V  min 200 V  149.99 V  PASS            -
      Chain 1 fuse             14.99919525   15.00 A  size 15 A    0.00 A  PASS            -
      Group current              23.075685   23.08 A   max 40 A   16.92 A  PASS      23.08 A
      Group breaker             29.9983905   30.00 A  size 30 A    0.00 A  PASS            -

      Note: Group current: the submitted 23.08 A would fail the breaker check, but the true value passes it. It should read 23.076 A.

      Chain lengths that pass the voltage limits
        Chain 1, SR-400: 6 to 10

    Group West roof
      Chain 1: 10 × SR-400 (2 such chains in parallel)

      Check                      Unrounded   Rounded      Limit    Margin  Result  Submitted
      Chain 1 highest voltage      545.787  545.79 V  max 600 V   54.21 V  PASS            -
      Chain 1 lowest voltage       349.994  349.99 V  min 200 V  149.99 V  PASS            -
      Chain 1 fuse             14.99919525   15.00 A  size 15 A    0.00 A  PASS            -
      Group current              23.075685   23.08 A   max 40 A   16.92 A  PASS     23.076 A
      Group breaker             29.9983905   30.00 A  size 30 A    0.00 A  PASS            -

      Chain lengths that pass the voltage limits
        Chain 1, SR-400: 6 to 10

    Result: PASS
    """
}
