import ./samples { groups_printed_for, wired_example, with_one_size }

test "each wire gets the smallest size that passes both of its rows" {
  groups = """
    \{"name": "South roof",
      "chains": [
        \{"panels": \{"SR-400": 10},
          "copies": 2,
          "wire": \{"length_m": 20, "heat_factor": 0.82, "bundle_factor": 0.8}}],
      "wire": \{"length_m": 60, "heat_factor": 1, "bundle_factor": 1}},
    \{"name": "Garage",
      "chains": [
        \{"panels": \{"SR-400": 8}},
        \{"panels": \{"SR-400": 7},
          "wire": \{"length_m": 10, "heat_factor": 1, "bundle_factor": 1}}],
      "wire": \{"length_m": 10, "heat_factor": 1, "bundle_factor": 1}}
    """
  expect groups_printed_for(wired_example(groups)) == """
    Group South roof
      Chain 1: 10 × SR-400 (2 such chains in parallel)
      Chain 1 wire: 10 AWG, 40 A × 0.82 × 0.8, 20 m at 4.07 ohms/km
      Group wire: 6 AWG, 75 A × 1 × 1, 60 m at 1.61 ohms/km

      Check                      Unrounded   Rounded          Limit    Margin  Result  Submitted
      Chain 1 highest voltage      545.787  545.79 V      max 600 V   54.21 V  PASS            -
      Chain 1 lowest voltage       349.994  349.99 V      min 200 V  149.99 V  PASS            -
      Chain 1 fuse             18.19546875   18.20 A      size 20 A    1.80 A  PASS            -
      Chain 1 wire                   26.24   26.24 A       min 20 A    6.24 A  PASS            -
      Chain 1 drop              1.89582228    1.90 V  max 6.99988 V    5.10 V  PASS            -
      Group current               29.11275   29.12 A       max 40 A   10.88 A  PASS            -
      Group breaker             36.3909375   36.40 A      size 40 A    3.60 A  PASS            -
      Group wire                     75.00   75.00 A       min 40 A   35.00 A  PASS            -
      Group drop                4.49966664    4.50 V  max 6.99988 V    2.50 V  PASS            -

      Chain lengths that pass the voltage limits
        Chain 1, SR-400: 6 to 10 (a drop would fail at 6 or fewer)

    Group Garage
      Chain 1: 8 × SR-400
      Chain 2: 7 × SR-400
      Chain 2 wire: 12 AWG, 30 A × 1 × 1, 10 m at 6.5 ohms/km
      Group wire: 10 AWG, 40 A × 1 × 1, 10 m at 4.07 ohms/km

      Check                      Unrounded   Rounded           Limit    Margin  Result  Submitted
      Chain 1 highest voltage     436.6296  436.63 V       max 600 V  163.37 V  PASS            -
      Chain 1 lowest voltage      279.9952  279.99 V       min 200 V   79.99 V  PASS            -
      Chain 1 fuse             18.19546875   18.20 A       size 20 A    1.80 A  PASS            -
      Chain 2 highest voltage     382.0509  382.06 V       max 600 V  217.94 V  PASS            -
      Chain 2 lowest voltage      244.9958  244.99 V       min 200 V   44.99 V  PASS            -
      Chain 2 fuse             18.19546875   18.20 A       size 20 A    1.80 A  PASS            -
      Chain 2 wire                   30.00   30.00 A        min 20 A   10.00 A  PASS            -
      Chain 2 drop                1.513863    1.52 V  max 4.899916 V    3.38 V  PASS            -
      Group current               29.11275   29.12 A        max 40 A   10.88 A  PASS            -
      Group breaker             36.3909375   36.40 A       size 40 A    3.60 A  PASS            -
      Group wire                     40.00   40.00 A        min 40 A    0.00 A  PASS            -
      Group drop                1.89582228    1.90 V  max 4.899916 V    3.00 V  PASS            -

      Chain lengths that pass the voltage limits
        Chain 1, SR-400: 6 to 10
        Chain 2, SR-400: 6 to 10

    Result: PASS
    """
}

test "a wire has to carry a submitted fuse or breaker, even one that's unsuitable" {
  groups = """
    \{"name": "South roof",
      "chains": [
        \{"panels": \{"SR-400": 10},
          "copies": 2,
          "wire": \{"length_m": 10, "heat_factor": 0.76, "bundle_factor": 1},
          "submitted": \{"fuse_size": 25}}],
      "wire": \{"length_m": 15, "heat_factor": 1, "bundle_factor": 1},
      "submitted": \{"breaker_size": 60,
        "wire_size": "8 AWG",
        "wire_amps": 55,
        "drop_volts": 1.7}}
    """
  expect groups_printed_for(wired_example(groups)) == """
    Group South roof
      Chain 1: 10 × SR-400 (2 such chains in parallel)
      Chain 1 wire: 10 AWG, 40 A × 0.76 × 1, 10 m at 4.07 ohms/km
      Group wire: 8 AWG, 55 A × 1 × 1, 15 m at 2.55 ohms/km

      Check                      Unrounded   Rounded          Limit    Margin  Result  Submitted
      Chain 1 highest voltage      545.787  545.79 V      max 600 V   54.21 V  PASS            -
      Chain 1 lowest voltage       349.994  349.99 V      min 200 V  149.99 V  PASS            -
      Chain 1 fuse             18.19546875   18.20 A        no size         -  FAIL            -
      Chain 1 wire                   30.40   30.40 A       min 25 A    5.40 A  PASS            -
      Chain 1 drop              0.94791114    0.95 V  max 6.99988 V    6.05 V  PASS            -
      Group current               29.11275   29.12 A       max 40 A   10.88 A  PASS            -
      Group breaker             36.3909375   36.40 A      size 60 A   23.60 A  PASS            -
      Group wire                     55.00   55.00 A       min 60 A   -5.00 A  FAIL         55 A
      Group drop                 1.7817003    1.79 V  max 6.99988 V    5.21 V  PASS        1.7 V

      FAIL: Chain 1 fuse: the submitted 25 A is larger than the panels allow, and the smallest suitable size is 20 A.
      FAIL: Group wire: 55.00 A is under the minimum of 60 A.
      Note: Group drop: the submitted 1.7 V looks safer than the true value. It should read 1.79 V.

      Chain lengths that pass the voltage limits
        Chain 1, SR-400: 6 to 10
        Length doesn't change current, so the current or equipment failure would remain.

    Result: FAIL
    """
}

test "if no wire suits, the largest is shown and the design fails" {
  groups = """
    \{"name": "Barn",
      "chains": [\{"panels": \{"SR-400": 10}, "copies": 2}],
      "wire": \{"length_m": 120, "heat_factor": 1, "bundle_factor": 1}},
    \{"name": "Attic",
      "chains": [\{"panels": \{"SR-400": 10}, "copies": 2}],
      "wire": \{"length_m": 5, "heat_factor": 0.71, "bundle_factor": 0.7}}
    """
  expect groups_printed_for(wired_example(groups)) == """
    Group Barn
      Chain 1: 10 × SR-400 (2 such chains in parallel)
      Group wire: none suits, and the largest is 6 AWG, 75 A × 1 × 1, 120 m at 1.61 ohms/km

      Check                      Unrounded   Rounded          Limit    Margin  Result  Submitted
      Chain 1 highest voltage      545.787  545.79 V      max 600 V   54.21 V  PASS            -
      Chain 1 lowest voltage       349.994  349.99 V      min 200 V  149.99 V  PASS            -
      Chain 1 fuse             18.19546875   18.20 A      size 20 A    1.80 A  PASS            -
      Group current               29.11275   29.12 A       max 40 A   10.88 A  PASS            -
      Group breaker             36.3909375   36.40 A      size 40 A    3.60 A  PASS            -
      Group wire                     75.00   75.00 A       min 40 A   35.00 A  PASS            -
      Group drop                8.99933328    9.00 V  max 6.99988 V   -2.00 V  FAIL            -

      FAIL: Group drop: 9.00 V is over the limit of 6.99988 V.

      Chain lengths that pass the voltage limits
        Chain 1, SR-400: 6 to 10 (a drop would fail at 10 or fewer)

    Group Attic
      Chain 1: 10 × SR-400 (2 such chains in parallel)
      Group wire: none suits, and the largest is 6 AWG, 75 A × 0.71 × 0.7, 5 m at 1.61 ohms/km

      Check                      Unrounded   Rounded          Limit    Margin  Result  Submitted
      Chain 1 highest voltage      545.787  545.79 V      max 600 V   54.21 V  PASS            -
      Chain 1 lowest voltage       349.994  349.99 V      min 200 V  149.99 V  PASS            -
      Chain 1 fuse             18.19546875   18.20 A      size 20 A    1.80 A  PASS            -
      Group current               29.11275   29.12 A       max 40 A   10.88 A  PASS            -
      Group breaker             36.3909375   36.40 A      size 40 A    3.60 A  PASS            -
      Group wire                    37.275   37.27 A       min 40 A   -2.73 A  FAIL            -
      Group drop                0.37497222    0.38 V  max 6.99988 V    6.62 V  PASS            -

      FAIL: Group wire: 37.27 A is under the minimum of 40 A.

      Chain lengths that pass the voltage limits
        Chain 1, SR-400: 6 to 10
        Length doesn't change current, so the current or equipment failure would remain.

    Result: FAIL
    """
}

test "a wire on its limits passes, and with no breaker it has to carry the need" {
  sizes = """
    \{"Alloy": \{"amps": 25, "ohms_per_km": 5.5},
      "Red": \{"amps": 25, "ohms_per_km": 5},
      "Black": \{"amps": 25, "ohms_per_km": 5},
      "Tinned": \{"amps": 40, "ohms_per_km": 4.2},
      "Bare": \{"amps": 40, "ohms_per_km": 4}}
    """
  values: List<(Str, Str)> = [
    ("wire_sizes", sizes),
    ("breaker_sizes", "[15]"),
    ("vmp_volts", "40"),
    ("isc_amps", "10"),
    ("vmp_percent_per_c", "0"),
    ("isc_percent_per_c", "0"),
  ]
  groups = """
    \{"name": "On the limits",
      "chains": [
        \{"panels": \{"SR-400": 10},
          "wire": \{"length_m": 80, "heat_factor": 0.8, "bundle_factor": 1}}],
      "wire": \{"length_m": 80.000000001, "heat_factor": 0.8, "bundle_factor": 1}}
    """
  expect groups_printed_for(wired_example(groups, values)) == """
    Group On the limits
      Chain 1: 10 × SR-400
      Chain 1 wire: Red, 25 A × 0.8 × 1, 80 m at 5 ohms/km
      Group wire: Bare, 40 A × 0.8 × 1, 80.000000001 m at 4 ohms/km

      Check                        Unrounded   Rounded         Limit    Margin  Result  Submitted
      Chain 1 highest voltage        545.787  545.79 V     max 600 V   54.21 V  PASS            -
      Chain 1 lowest voltage          400.00  400.00 V     min 200 V  200.00 V  PASS            -
      Chain 1 fuse                    15.625   15.63 A     size 20 A    4.37 A  PASS            -
      Chain 1 wire                     20.00   20.00 A      min 20 A    0.00 A  PASS            -
      Chain 1 drop                      8.00    8.00 V       max 8 V    0.00 V  PASS            -
      Group current                    12.50   12.50 A      max 40 A   27.50 A  PASS            -
      Group breaker                   15.625   15.63 A       no size         -  FAIL            -
      Group wire                       32.00   32.00 A  min 15.625 A   16.37 A  PASS            -
      Group drop               6.40000000008    6.41 V       max 8 V    1.59 V  PASS            -

      FAIL: Group breaker: no supplied size carries 15.63 A.

      Chain lengths that pass the voltage limits
        Chain 1, SR-400: 5 to 10 (a drop would fail at 8 or fewer)
        Length doesn't change current, so the current or equipment failure would remain.

    Result: FAIL
    """
}

test "the chosen wire carries the fuse that's advised in place of a submitted one" {
  groups = """
    \{"name": "South roof",
      "chains": [
        \{"panels": \{"SR-400": 10},
          "copies": 2,
          "wire": \{"length_m": 20, "heat_factor": 0.82, "bundle_factor": 0.8},
          "submitted": \{"fuse_size": 15}}]}
    """
  sizes =
    `{"10 AWG": {"amps": 40, "ohms_per_km": 4.07}, "12 AWG": {"amps": 30, "ohms_per_km": 6.5}}`
  source = wired_example(groups, [("isc_amps", "9.4"), ("wire_sizes", sizes)])
  expect groups_printed_for(source) == """
    Group South roof
      Chain 1: 10 × SR-400 (2 such chains in parallel)
      Chain 1 wire: 10 AWG, 40 A × 0.82 × 0.8, 20 m at 4.07 ohms/km

      Check                      Unrounded   Rounded          Limit    Margin  Result  Submitted
      Chain 1 highest voltage      545.787  545.79 V      max 600 V   54.21 V  PASS            -
      Chain 1 lowest voltage       349.994  349.99 V      min 200 V  149.99 V  PASS            -
      Chain 1 fuse             15.00328125   15.01 A      size 15 A   -0.01 A  FAIL            -
      Chain 1 wire                   26.24   26.24 A       min 20 A    6.24 A  PASS            -
      Chain 1 drop              1.56322188    1.57 V  max 6.99988 V    5.43 V  PASS            -
      Group current               24.00525   24.01 A       max 40 A   15.99 A  PASS            -
      Group breaker             30.0065625   30.01 A      size 40 A    9.99 A  PASS            -

      FAIL: Chain 1 fuse: the submitted 15 A is too small, and the smallest suitable size is 20 A.

      Chain lengths that pass the voltage limits
        Chain 1, SR-400: 6 to 10
        Length doesn't change current, so the current or equipment failure would remain.

    Result: FAIL
    """
}

test "a submitted wire fails if it doesn't carry the advised breaker" {
  groups = """
    \{"name": "South roof",
      "chains": [\{"panels": \{"SR-400": 10}, "copies": 2}],
      "wire": \{"length_m": 10, "heat_factor": 0.91, "bundle_factor": 1},
      "submitted": \{"breaker_size": 35, "wire_size": "10 AWG"}}
    """
  source = with_one_size(groups, [("isc_amps", "9.4")])
  expect groups_printed_for(source) == """
    Group South roof
      Chain 1: 10 × SR-400 (2 such chains in parallel)
      Group wire: 10 AWG, 40 A × 0.91 × 1, 10 m at 4.07 ohms/km

      Check                      Unrounded   Rounded          Limit    Margin  Result  Submitted
      Chain 1 highest voltage      545.787  545.79 V      max 600 V   54.21 V  PASS            -
      Chain 1 lowest voltage       349.994  349.99 V      min 200 V  149.99 V  PASS            -
      Chain 1 fuse             15.00328125   15.01 A      size 20 A    4.99 A  PASS            -
      Group current               24.00525   24.01 A       max 40 A   15.99 A  PASS            -
      Group breaker             30.0065625   30.01 A        no size         -  FAIL            -
      Group wire                     36.40   36.40 A       min 40 A   -3.60 A  FAIL            -
      Group drop                1.56322188    1.57 V  max 6.99988 V    5.43 V  PASS            -

      FAIL: Group breaker: the submitted 35 A isn't a supplied size, and the smallest suitable size is 40 A.
      FAIL: Group wire: 36.40 A is under the minimum of 40 A.

      Chain lengths that pass the voltage limits
        Chain 1, SR-400: 6 to 10
        Length doesn't change current, so the current or equipment failure would remain.

    Result: FAIL
    """
}

test "with no fuse sizes, a chain's wire has to carry the unrounded need" {
  groups = """
    \{"name": "South roof",
      "chains": [
        \{"panels": \{"SR-400": 10},
          "wire": \{"length_m": 20, "heat_factor": 1, "bundle_factor": 1}}]}
    """
  source = with_one_size(groups, [("fuse_sizes", "[]")])
  expect groups_printed_for(source) == """
    Group South roof
      Chain 1: 10 × SR-400
      Chain 1 wire: 10 AWG, 40 A × 1 × 1, 20 m at 4.07 ohms/km

      Check                      Unrounded   Rounded              Limit    Margin  Result  Submitted
      Chain 1 highest voltage      545.787  545.79 V          max 600 V   54.21 V  PASS            -
      Chain 1 lowest voltage       349.994  349.99 V          min 200 V  149.99 V  PASS            -
      Chain 1 fuse             18.19546875   18.20 A            no size         -  FAIL            -
      Chain 1 wire                   40.00   40.00 A  min 18.19546875 A   21.80 A  PASS            -
      Chain 1 drop              1.89582228    1.90 V      max 6.99988 V    5.10 V  PASS            -
      Group current              14.556375   14.56 A           max 40 A   25.44 A  PASS            -
      Group breaker            18.19546875   18.20 A          size 20 A    1.80 A  PASS            -

      FAIL: Chain 1 fuse: no supplied size carries 18.20 A within the panels' largest fuse of 20 A.

      Chain lengths that pass the voltage limits
        Chain 1, SR-400: 6 to 10
        Length doesn't change current, so the current or equipment failure would remain.

    Result: FAIL
    """
}
