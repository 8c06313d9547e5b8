// Which lines the office's tolerance removes, and which it leaves.
import ./flag_samples {
  breaker_warning, current_warning, flags_in, fuse_warning, hidden_wire_warning, just_over_a_size,
  with_fuse_need,
}
import ./samples {
  example, groups_printed_for, lines_of, wired_example, with_one_size, with_tolerance,
  worksheet_for,
}

test "a figure that's close enough is shown in its cell, and gets no note" {
  expect worksheet_for(with_tolerance("0.1", example())) == """
    Solar worksheet: 14 Alder Street
    Results come from unrounded values. Rounded values and margins lean toward caution.
    Panels run from -13 °C to 68 °C (38 °C air + 30 °C in the sun).
    The office's tolerance for submitted figures is 0.1%.

    Panel SR-400
      Highest voltage  49.5 V × (1 - 0.27% × (-13 - 25)) = 54.5787 V
      Lowest voltage   41.2 V × (1 - 0.35% × (68 - 25)) = 34.9994 V
      Current          11.4 A × (1 + 0.05% × (68 - 25)) × 1.25 = 14.556375 A
      For equipment    14.556375 A × 1.25 = 18.19546875 A
      Largest fuse     20 A

    Group South roof
      Chain 1: 11 × SR-400 (2 such chains in parallel)

      Check                      Unrounded   Rounded      Limit    Margin  Result  Submitted
      Chain 1 highest voltage     600.3657  600.37 V  max 600 V   -0.37 V  FAIL      599.5 V
      Chain 1 lowest voltage      384.9934  384.99 V  min 200 V  184.99 V  PASS        385 V
      Chain 1 fuse             18.19546875   18.20 A  size 20 A    1.80 A  PASS            -
      Group current               29.11275   29.12 A   max 40 A   10.88 A  PASS      29.12 A
      Group breaker             36.3909375   36.40 A  size 40 A    3.60 A  PASS            -

      FAIL: Chain 1 highest voltage: 600.37 V is over the limit of 600 V.
      HIDES A FAILURE: Chain 1 highest voltage: the submitted 599.5 V would pass, but the true value fails. It should read 600.37 V.

      Chain lengths that pass the voltage limits
        Chain 1, SR-400: 6 to 10

    Result: FAIL (1 submitted figure hides a failure)

    """
}

test "the tolerance covers every kind of figure" {
  groups = """
    \{"name": "South roof",
      "chains": [
        \{"panels": \{"SR-400": 10},
          "copies": 2,
          "wire": \{"length_m": 20, "heat_factor": 0.82, "bundle_factor": 0.8},
          "submitted": \{"highest_volts": 545, "lowest_volts": 350, "fuse_needed_amps": 18.19,
            "wire_size": "10 AWG", "wire_amps": 26.3, "drop_volts": 1.89}}],
      "wire": \{"length_m": 30, "heat_factor": 0.91, "bundle_factor": 1},
      "submitted": \{"amps": 29.1, "breaker_needed_amps": 36.3,
        "wire_size": "8 AWG", "wire_amps": 50.1, "drop_volts": 3.5}}
    """
  source = with_tolerance("0.5", wired_example(groups))
  expect groups_printed_for(source) == """
    Group South roof
      Chain 1: 10 × SR-400 (2 such chains in parallel)
      Chain 1 wire: 10 AWG, 40 A × 0.82 × 0.8, 20 m at 4.07 ohms/km
      Group wire: 8 AWG, 55 A × 0.91 × 1, 30 m at 2.55 ohms/km

      Check                      Unrounded   Rounded          Limit    Margin  Result  Submitted
      Chain 1 highest voltage      545.787  545.79 V      max 600 V   54.21 V  PASS        545 V
      Chain 1 lowest voltage       349.994  349.99 V      min 200 V  149.99 V  PASS        350 V
      Chain 1 fuse             18.19546875   18.20 A      size 20 A    1.80 A  PASS      18.19 A
      Chain 1 wire                   26.24   26.24 A       min 20 A    6.24 A  PASS       26.3 A
      Chain 1 drop              1.89582228    1.90 V  max 6.99988 V    5.10 V  PASS       1.89 V
      Group current               29.11275   29.12 A       max 40 A   10.88 A  PASS       29.1 A
      Group breaker             36.3909375   36.40 A      size 40 A    3.60 A  PASS       36.3 A
      Group wire                     50.05   50.05 A       min 40 A   10.05 A  PASS       50.1 A
      Group drop                 3.5634006    3.57 V  max 6.99988 V    3.43 V  PASS        3.5 V

      Note: Group drop: the submitted 3.5 V looks safer than the true value. It should read 3.57 V.

      Chain lengths that pass the voltage limits
        Chain 1, SR-400: 6 to 10

    Result: PASS
    """
}

test "a figure that's exactly on the tolerance is close enough, and one just past it isn't" {
  groups = """
    \{"name": "South roof",
      "chains": [
        \{"panels": \{"SR-400": 10},
          "submitted": \{"highest_volts": 545.241213, "lowest_volts": 350.343994}},
        \{"panels": \{"SR-400": 10},
          "submitted": \{"highest_volts": 545.241212999, "lowest_volts": 350.343994001}}]}
    """
  source = with_tolerance("0.1", wired_example(groups))
  expect groups_printed_for(source) == """
    Group South roof
      Chain 1: 10 × SR-400
      Chain 2: 10 × SR-400

      Check                      Unrounded   Rounded      Limit    Margin  Result        Submitted
      Chain 1 highest voltage      545.787  545.79 V  max 600 V   54.21 V  PASS       545.241213 V
      Chain 1 lowest voltage       349.994  349.99 V  min 200 V  149.99 V  PASS       350.343994 V
      Chain 1 fuse             18.19546875   18.20 A  size 20 A    1.80 A  PASS                  -
      Chain 2 highest voltage      545.787  545.79 V  max 600 V   54.21 V  PASS    545.241212999 V
      Chain 2 lowest voltage       349.994  349.99 V  min 200 V  149.99 V  PASS    350.343994001 V
      Chain 2 fuse             18.19546875   18.20 A  size 20 A    1.80 A  PASS                  -
      Group current               29.11275   29.12 A   max 40 A   10.88 A  PASS                  -
      Group breaker             36.3909375   36.40 A  size 40 A    3.60 A  PASS                  -

      Note: Chain 2 highest voltage: the submitted 545.241212999 V looks safer than the true value. It should read 545.79 V.
      Note: Chain 2 lowest voltage: the submitted 350.343994001 V looks safer than the true value. It should read 349.99 V.

      Chain lengths that pass the voltage limits
        Chain 1, SR-400: 6 to 10
        Chain 2, SR-400: 6 to 10

    Result: PASS
    """
}

test "a figure that's close enough keeps the note that it would fail" {
  groups = """
    \{"name": "South roof",
      "chains": [
        \{"panels": \{"SR-400": 10},
          "copies": 2,
          "submitted": \{"highest_volts": 546, "lowest_volts": 350}}]}
    """
  source = with_tolerance("1", wired_example(groups, [("max_volts", "545.8")]))
  expect groups_printed_for(source) == """
    Group South roof
      Chain 1: 10 × SR-400 (2 such chains in parallel)

      Check                      Unrounded   Rounded        Limit    Margin  Result  Submitted
      Chain 1 highest voltage      545.787  545.79 V  max 545.8 V    0.01 V  PASS        546 V
      Chain 1 lowest voltage       349.994  349.99 V    min 200 V  149.99 V  PASS        350 V
      Chain 1 fuse             18.19546875   18.20 A    size 20 A    1.80 A  PASS            -
      Group current               29.11275   29.12 A     max 40 A   10.88 A  PASS            -
      Group breaker             36.3909375   36.40 A    size 40 A    3.60 A  PASS            -

      Note: Chain 1 highest voltage: the submitted 546 V would fail, but the true value passes. It should read 545.79 V.

      Chain lengths that pass the voltage limits
        Chain 1, SR-400: 6 to 10

    Result: PASS
    """
}

test "a size has no tolerance" {
  groups = """
    \{"name": "South roof",
      "chains": [
        \{"panels": \{"SR-400": 11},
          "copies": 2,
          "submitted": \{"lowest_volts": 400, "fuse_size": 19.9}}],
      "submitted": \{"amps": 29}}
    """
  source = with_tolerance("5", wired_example(groups))
  expect groups_printed_for(source) == """
    Group South roof
      Chain 1: 11 × SR-400 (2 such chains in parallel)

      Check                      Unrounded   Rounded      Limit    Margin  Result  Submitted
      Chain 1 highest voltage     600.3657  600.37 V  max 600 V   -0.37 V  FAIL            -
      Chain 1 lowest voltage      384.9934  384.99 V  min 200 V  184.99 V  PASS        400 V
      Chain 1 fuse             18.19546875   18.20 A    no size         -  FAIL            -
      Group current               29.11275   29.12 A   max 40 A   10.88 A  PASS         29 A
      Group breaker             36.3909375   36.40 A  size 40 A    3.60 A  PASS            -

      FAIL: Chain 1 highest voltage: 600.37 V is over the limit of 600 V.
      FAIL: Chain 1 fuse: the submitted 19.9 A isn't a supplied size, and the smallest suitable size is 20 A.

      Chain lengths that pass the voltage limits
        Chain 1, SR-400: 6 to 10
        Length doesn't change current, so the current or equipment failure would remain.

    Result: FAIL
    """
}

test "a tolerance is the heading's fourth line, with no trailing zeros" {
  (entered, printed) = each(("0.10", "0.1"), ("5.0", "5"), ("1e-9", "0.000000001"))
  expect lines_of(with_tolerance(entered, example()))[3..5]
    == ["The office's tolerance for submitted figures is {printed}%.", ""]
}

test "a figure that's close enough is still flagged and counted if it hides a failure" {
  lines = lines_of(with_tolerance("5", example()))
  expect flags_in(lines) == [
    "HIDES A FAILURE: Chain 1 highest voltage: the submitted 599.5 V would pass, "
      + "but the true value fails. It should read 600.37 V.",
  ]
  expect lines.last() == "Result: FAIL (1 submitted figure hides a failure)"
}

test "a figure within the tolerance is still flagged and counted if it hides a failure" {
  source = with_tolerance("0.5", example())
  expect groups_printed_for(source) == """
    Group South roof
      Chain 1: 11 × SR-400 (2 such chains in parallel)

      Check                      Unrounded   Rounded      Limit    Margin  Result  Submitted
      Chain 1 highest voltage     600.3657  600.37 V  max 600 V   -0.37 V  FAIL      599.5 V
      Chain 1 lowest voltage      384.9934  384.99 V  min 200 V  184.99 V  PASS        385 V
      Chain 1 fuse             18.19546875   18.20 A  size 20 A    1.80 A  PASS            -
      Group current               29.11275   29.12 A   max 40 A   10.88 A  PASS      29.12 A
      Group breaker             36.3909375   36.40 A  size 40 A    3.60 A  PASS            -

      FAIL: Chain 1 highest voltage: 600.37 V is over the limit of 600 V.
      HIDES A FAILURE: Chain 1 highest voltage: the submitted 599.5 V would pass, but the true value fails. It should read 600.37 V.

      Chain lengths that pass the voltage limits
        Chain 1, SR-400: 6 to 10

    Result: FAIL (1 submitted figure hides a failure)
    """
}

test "a figure that's close enough is still flagged if it hides another row's failure" {
  source = just_over_a_size("", `"amps": 24, "breaker_size": 30`)
  expect flags_in(lines_of(with_tolerance("5", source))) == [
    "HIDES A FAILURE: Group current: the submitted 24 A would pass the breaker check, "
      + "but the true value fails it. It should read 24.01 A.",
  ]
  sizes = `{"Thin": {"amps": 15, "ohms_per_km": 9}}`
  lines = lines_of(with_tolerance("5", with_fuse_need(:too_low, sizes)))
  expect flags_in(lines) == [hidden_wire_warning]
}

test "two figures that are close enough are still flagged if they pass a wire together" {
  sizes = `{"Thin": {"amps": 14.76, "ohms_per_km": 9}}`
  filed = ("submitted", `{"fuse_needed_amps": 15, "wire_size": "Thin", "wire_amps": 15}`)
  expect lines_of(with_tolerance("5", with_fuse_need(:too_low, sizes, [filed])))[4..]
    == lines_of(with_fuse_need(:too_low, sizes, [filed]))[3..]
}

test "a figure that's close enough is still flagged and counted if it leads to too small a size" {
  group = `"amps": 24, "breaker_needed_amps": 30`
  lines = lines_of(with_tolerance("5", just_over_a_size(`"fuse_needed_amps": 15`, group)))
  expect flags_in(lines) == [fuse_warning, current_warning, breaker_warning]
  expect lines.last() == "Result: PASS (3 submitted figures lead to too small a size)"
}

test "a need that's close enough keeps the note that it would fail its wire" {
  groups = """
    \{"name": "South roof",
      "chains": [
        \{"panels": \{"SR-400": 10},
          "wire": \{"length_m": 20, "heat_factor": 0.48, "bundle_factor": 1},
          "submitted": \{"fuse_needed_amps": 15.1, "wire_size": "10 AWG"}}]}
    """
  source = with_tolerance("5", with_one_size(groups, [("isc_amps", "9.3")]))
  expect groups_printed_for(source) == """
    Group South roof
      Chain 1: 10 × SR-400
      Chain 1 wire: 10 AWG, 40 A × 0.48 × 1, 20 m at 4.07 ohms/km

      Check                       Unrounded   Rounded          Limit    Margin  Result  Submitted
      Chain 1 highest voltage       545.787  545.79 V      max 600 V   54.21 V  PASS            -
      Chain 1 lowest voltage        349.994  349.99 V      min 200 V  149.99 V  PASS            -
      Chain 1 fuse             14.843671875   14.85 A      size 15 A    0.15 A  PASS       15.1 A
      Chain 1 wire                    19.20   19.20 A       min 15 A    4.20 A  PASS            -
      Chain 1 drop               1.54659186    1.55 V  max 6.99988 V    5.45 V  PASS            -
      Group current              11.8749375   11.88 A       max 40 A   28.12 A  PASS            -
      Group breaker            14.843671875   14.85 A      size 20 A    5.15 A  PASS            -

      Note: Chain 1 fuse: the submitted 15.1 A would fail the wire check, but the true value passes it. It should read 14.85 A.

      Chain lengths that pass the voltage limits
        Chain 1, SR-400: 6 to 10

    Result: PASS
    """
}
