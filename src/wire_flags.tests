// Which line a submitted figure gets when it's tried on a wire's rows.
import ./exact { Number }
import ./flag_samples { flags_in, fuse_warning, hidden_wire_warning, with_fuse_need }
import ./samples {
  groups_printed_for, lines_of, roof, short_wire, wired_example, with_one_size, with_tolerance,
}

test "a wire's submitted figures can hide its failures" {
  groups = """
    \{"name": "South roof",
      "chains": [
        \{"panels": \{"SR-400": 10},
          "wire": \{"length_m": 46.3, "heat_factor": 0.82, "bundle_factor": 0.8},
          "submitted": \{"fuse_size": 20,
            "wire_size": "12 AWG",
            "wire_amps": 20,
            "drop_volts": 6.98}}]}
    """
  expect groups_printed_for(wired_example(groups)) == """
    Group South roof
      Chain 1: 10 × SR-400
      Chain 1 wire: 12 AWG, 30 A × 0.82 × 0.8, 46.3 m at 6.5 ohms/km

      Check                      Unrounded   Rounded          Limit    Margin  Result  Submitted
      Chain 1 highest voltage      545.787  545.79 V      max 600 V   54.21 V  PASS            -
      Chain 1 lowest voltage       349.994  349.99 V      min 200 V  149.99 V  PASS            -
      Chain 1 fuse             18.19546875   18.20 A      size 20 A    1.80 A  PASS            -
      Chain 1 wire                   19.68   19.68 A       min 20 A   -0.32 A  FAIL         20 A
      Chain 1 drop              7.00918569    7.01 V  max 6.99988 V   -0.01 V  FAIL       6.98 V
      Group current              14.556375   14.56 A       max 40 A   25.44 A  PASS            -
      Group breaker            18.19546875   18.20 A      size 20 A    1.80 A  PASS            -

      FAIL: Chain 1 wire: 19.68 A is under the minimum of 20 A.
      HIDES A FAILURE: Chain 1 wire: the submitted 20 A would pass, but the true value fails. It should read 19.68 A.
      FAIL: Chain 1 drop: 7.01 V is over the limit of 6.99988 V.
      HIDES A FAILURE: Chain 1 drop: the submitted 6.98 V would pass, but the true value fails. It should read 7.01 V.

      Chain lengths that pass the voltage limits
        Chain 1, SR-400: 6 to 10 (a drop would fail at 10 or fewer)
        Length doesn't change current, so the current or equipment failure would remain.

    Result: FAIL (2 submitted figures hide a failure)
    """
}

test "a need or a current can hide its own wire's failure" {
  groups = """
    \{"name": "South roof",
      "chains": [
        \{"panels": \{"SR-400": 10},
          "copies": 2,
          "wire": \{"length_m": 10, "heat_factor": 0.82, "bundle_factor": 0.8},
          "submitted": \{"fuse_needed_amps": 15, "wire_size": "12 AWG"}}],
      "wire": \{"length_m": 10, "heat_factor": 0.71, "bundle_factor": 0.7},
      "submitted": \{"amps": 24, "breaker_needed_amps": 30}},
    \{"name": "West roof",
      "chains": [
        \{"panels": \{"SR-400": 10},
          "wire": \{"length_m": 10, "heat_factor": 0.82, "bundle_factor": 0.8},
          "submitted": \{"fuse_needed_amps": 15}}]}
    """
  expect groups_printed_for(wired_example(groups, [("isc_amps", "9.4")])) == """
    Group South roof
      Chain 1: 10 × SR-400 (2 such chains in parallel)
      Chain 1 wire: 12 AWG, 30 A × 0.82 × 0.8, 10 m at 6.5 ohms/km
      Group wire: none suits, and the largest is 6 AWG, 75 A × 0.71 × 0.7, 10 m at 1.61 ohms/km

      Check                      Unrounded   Rounded          Limit    Margin  Result  Submitted
      Chain 1 highest voltage      545.787  545.79 V      max 600 V   54.21 V  PASS            -
      Chain 1 lowest voltage       349.994  349.99 V      min 200 V  149.99 V  PASS            -
      Chain 1 fuse             15.00328125   15.01 A      size 20 A    4.99 A  PASS         15 A
      Chain 1 wire                   19.68   19.68 A       min 20 A   -0.32 A  FAIL            -
      Chain 1 drop                1.248273    1.25 V  max 6.99988 V    5.75 V  PASS            -
      Group current               24.00525   24.01 A       max 40 A   15.99 A  PASS         24 A
      Group breaker             30.0065625   30.01 A      size 40 A    9.99 A  PASS         30 A
      Group wire                    37.275   37.27 A       min 40 A   -2.73 A  FAIL            -
      Group drop                0.61837524    0.62 V  max 6.99988 V    6.38 V  PASS            -

      HIDES A FAILURE: Chain 1 fuse: the submitted 15 A would pass the wire check, but the true value fails it. It should read 15.01 A.
      FAIL: Chain 1 wire: 19.68 A is under the minimum of 20 A.
      HIDES A FAILURE: Group current: the submitted 24 A would pass the wire check, but the true value fails it. It should read 24.01 A.
      HIDES A FAILURE: Group breaker: the submitted 30 A would pass the wire check, but the true value fails it. It should read 30.01 A.
      FAIL: Group wire: 37.27 A is under the minimum of 40 A.

      Chain lengths that pass the voltage limits
        Chain 1, SR-400: 6 to 10
        Length doesn't change current, so the current or equipment failure would remain.

    Group West roof
      Chain 1: 10 × SR-400
      Chain 1 wire: 10 AWG, 40 A × 0.82 × 0.8, 10 m at 4.07 ohms/km

      Check                      Unrounded   Rounded          Limit    Margin  Result  Submitted
      Chain 1 highest voltage      545.787  545.79 V      max 600 V   54.21 V  PASS            -
      Chain 1 lowest voltage       349.994  349.99 V      min 200 V  149.99 V  PASS            -
      Chain 1 fuse             15.00328125   15.01 A      size 20 A    4.99 A  PASS         15 A
      Chain 1 wire                   26.24   26.24 A       min 20 A    6.24 A  PASS            -
      Chain 1 drop              0.78161094    0.79 V  max 6.99988 V    6.21 V  PASS            -
      Group current              12.002625   12.01 A       max 40 A   27.99 A  PASS            -
      Group breaker            15.00328125   15.01 A      size 20 A    4.99 A  PASS            -

      NEEDS A LARGER SIZE: Chain 1 fuse: the submitted 15 A leads to fuse size 15 A, but the true value needs 20 A. It should read 15.01 A.

      Chain lengths that pass the voltage limits
        Chain 1, SR-400: 6 to 10

    Result: FAIL (3 submitted figures hide a failure; 1 submitted figure leads to too small a size)
    """
}

test "a need hides a wire row's failure, even if the drop would still fail" {
  sizes = `{"Lossy": {"amps": 15, "ohms_per_km": 99}}`
  lines = lines_of(with_fuse_need(:too_low, sizes))
  expect lines.count(line => line.starts_with("FAIL: ")) == 2
  expect flags_in(lines) == [hidden_wire_warning]
}

test "a need hides a drop's failure, if it would choose a wire with less resistance" {
  sizes = `{"Lossy": {"amps": 30, "ohms_per_km": 99}, "Thin": {"amps": 15, "ohms_per_km": 9}}`
  lines = lines_of(with_fuse_need(:too_low, sizes))
  expect lines.filter(line => line.starts_with("FAIL: "))
    == ["FAIL: Chain 1 drop: 19.02 V is over the limit of 6.99988 V."]
  expect flags_in(lines) == [hidden_wire_warning]
}

test "a need that hides its fuse's failure and its wire's gets the fuse's line, and counts once" {
  sizes = `{"Thin": {"amps": 15, "ohms_per_km": 9}}`
  lines = lines_of(with_fuse_need(:too_low, sizes, [("fuse_sizes", "[10, 15, 25, 30]")]))
  expect lines.has("FAIL: Chain 1 wire: 15.00 A is under the minimum of 15.00328125 A.")
  expect flags_in(lines) == [
    "HIDES A FAILURE: Chain 1 fuse: the submitted 15 A would pass, but the true value fails. "
      + "It should read 15.01 A.",
  ]
  expect lines.last() == "Result: FAIL (1 submitted figure hides a failure)"
}

test "a current that hides its breaker's failure and its wire's gets the breaker's line" {
  group = roof(`"copies": 2`, short_wire + `, "submitted": {"amps": 24, "wire_size": "12 AWG"}`)
  lines = lines_of(wired_example(group, [("isc_amps", "9.4"), ("breaker_sizes", "[20, 30]")]))
  expect lines.has("FAIL: Group wire: 30.00 A is under the minimum of 30.0065625 A.")
  expect flags_in(lines) == [
    "HIDES A FAILURE: Group current: the submitted 24 A would pass the breaker check, "
      + "but the true value fails it. It should read 24.01 A.",
  ]
}

test "a wire's amps can hide a failure together with a need or a current" {
  groups = """
    \{"name": "South roof",
      "chains": [
        \{"panels": \{"SR-400": 10},
          "wire": \{"length_m": 10, "heat_factor": 0.82, "bundle_factor": 0.6},
          "submitted": \{"fuse_needed_amps": 15, "wire_size": "12 AWG", "wire_amps": 15}},
        \{"panels": \{"SR-400": 10},
          "wire": \{"length_m": 10, "heat_factor": 0.87, "bundle_factor": 0.6},
          "submitted": \{"fuse_needed_amps": 15, "wire_size": "12 AWG", "wire_amps": 16}}],
      "wire": \{"length_m": 10, "heat_factor": 0.91, "bundle_factor": 0.8},
      "submitted": \{"amps": 24, "wire_size": "10 AWG", "wire_amps": 30}}
    """
  expect groups_printed_for(wired_example(groups, [("isc_amps", "9.4")])) == """
    Group South roof
      Chain 1: 10 × SR-400
      Chain 1 wire: 12 AWG, 30 A × 0.82 × 0.6, 10 m at 6.5 ohms/km
      Chain 2: 10 × SR-400
      Chain 2 wire: 12 AWG, 30 A × 0.87 × 0.6, 10 m at 6.5 ohms/km
      Group wire: 10 AWG, 40 A × 0.91 × 0.8, 10 m at 4.07 ohms/km

      Check                      Unrounded   Rounded          Limit    Margin  Result  Submitted
      Chain 1 highest voltage      545.787  545.79 V      max 600 V   54.21 V  PASS            -
      Chain 1 lowest voltage       349.994  349.99 V      min 200 V  149.99 V  PASS            -
      Chain 1 fuse             15.00328125   15.01 A      size 20 A    4.99 A  PASS         15 A
      Chain 1 wire                   14.76   14.76 A       min 20 A   -5.24 A  FAIL         15 A
      Chain 1 drop                1.248273    1.25 V  max 6.99988 V    5.75 V  PASS            -
      Chain 2 highest voltage      545.787  545.79 V      max 600 V   54.21 V  PASS            -
      Chain 2 lowest voltage       349.994  349.99 V      min 200 V  149.99 V  PASS            -
      Chain 2 fuse             15.00328125   15.01 A      size 20 A    4.99 A  PASS         15 A
      Chain 2 wire                   15.66   15.66 A       min 20 A   -4.34 A  FAIL         16 A
      Chain 2 drop                1.248273    1.25 V  max 6.99988 V    5.75 V  PASS            -
      Group current               24.00525   24.01 A       max 40 A   15.99 A  PASS         24 A
      Group breaker             30.0065625   30.01 A      size 40 A    9.99 A  PASS            -
      Group wire                     29.12   29.12 A       min 40 A  -10.88 A  FAIL         30 A
      Group drop                1.56322188    1.57 V  max 6.99988 V    5.43 V  PASS            -

      NEEDS A LARGER SIZE: Chain 1 fuse: the submitted 15 A leads to fuse size 15 A, but the true value needs 20 A. It should read 15.01 A.
      FAIL: Chain 1 wire: 14.76 A is under the minimum of 20 A.
      HIDES A FAILURE: Chain 1 wire: the submitted 15 A would pass, but the true value fails. It should read 14.76 A.
      HIDES A FAILURE: Chain 2 fuse: the submitted 15 A would pass the wire check, but the true value fails it. It should read 15.01 A.
      FAIL: Chain 2 wire: 15.66 A is under the minimum of 20 A.
      Note: Chain 2 wire: the submitted 16 A looks safer than the true value. It should read 15.66 A.
      NEEDS A LARGER SIZE: Group current: the submitted 24 A leads to breaker size 30 A, but the true value needs 40 A. It should read 24.01 A.
      FAIL: Group wire: 29.12 A is under the minimum of 40 A.
      HIDES A FAILURE: Group wire: the submitted 30 A would pass, but the true value fails. It should read 29.12 A.

      Chain lengths that pass the voltage limits
        Chain 1, SR-400: 6 to 10
        Chain 2, SR-400: 6 to 10
        Length doesn't change current, so the current or equipment failure would remain.

    Result: FAIL (3 submitted figures hide a failure; 2 submitted figures lead to too small a size)
    """
}

test "a wire's amps that only pass together with a need hide a failure" {
  sizes = `{"Thin": {"amps": 14.76, "ohms_per_km": 9}}`
  lines = lines_of(with_fuse_need(:too_low, sizes, [
    ("submitted", `{"fuse_needed_amps": 15, "wire_size": "Thin", "wire_amps": 15}`),
  ]))
  expect flags_in(lines) == [
    fuse_warning,
    "HIDES A FAILURE: Chain 1 wire: the submitted 15 A would pass, but the true value fails. "
      + "It should read 14.76 A.",
  ]
  expect lines.last()
    == "Result: FAIL (1 submitted figure hides a failure; "
      + "1 submitted figure leads to too small a size)"
}

// How the lines about a group's wire_amps begin. The true need is 30.007 A, which takes a 40 A
// breaker.
fn group_wire_tags(true_amps: Number, wire_amps: Number, figures: Str) -> List<Text> {
  submitted = `"submitted": {"wire_size": "Thin", "wire_amps": ` + "{wire_amps}, {figures}}"
  sizes = `{"Thin": {"ohms_per_km": 9, "amps": ` + "{true_amps}}}"
  group = roof(`"copies": 2`, "{short_wire}, {submitted}")
  flags_in(lines_of(wired_example(group, [("isc_amps", "9.4"), ("wire_sizes", sizes)])))
    .filter(line => line.contains("Group wire"))
    .map(line => "{line.cut(':').0}")
}

test "a group's wire_amps are tried with both its need and its current" {
  figures = each(
    `"amps": 24`,
    `"breaker_needed_amps": 30`,
    `"amps": 24, "breaker_needed_amps": 30`,
    `"amps": 24, "breaker_needed_amps": 30.01`,
    `"amps": 24, "breaker_needed_amps": 20`,
    `"amps": 24.01, "breaker_needed_amps": 30`,
    `"amps": 16, "breaker_needed_amps": 30`,
  )
  expect group_wire_tags(29.9, 30, figures) == ["HIDES A FAILURE"]
  expect group_wire_tags(29.9, 29.999999999, figures) == ["Note"]
}

test "a wire's amps have to meet the submitted size, and the one that the need would choose" {
  expect group_wire_tags(28, 29, `"breaker_needed_amps": 29`) == ["Note"]
  expect group_wire_tags(28, 30, `"breaker_needed_amps": 29, "breaker_size": 40`) == ["Note"]
  expect group_wire_tags(28, 29, `"breaker_needed_amps": 29, "breaker_size": 20`) == ["Note"]
  expect group_wire_tags(28, 30, `"breaker_needed_amps": 29, "breaker_size": 20`)
    == ["HIDES A FAILURE"]
}

test "a wire's amps hide nothing if the true amps would do as well, or if the row passes" {
  expect group_wire_tags(30, 31, `"breaker_needed_amps": 30`) == ["Note"]
  expect group_wire_tags(40, 50, `"breaker_needed_amps": 45`) == ["Note"]
}

const too_high_note: Text = "Note: Chain 1 fuse: the submitted 19 A would fail the wire check, "
  + "but the true value passes it. It should read 18.20 A."

test "a need that's too high for its wire gets a note, however close it is, and isn't counted" {
  sizes = `{"Thin": {"amps": 19, "ohms_per_km": 9}}`
  lines = lines_of(with_tolerance("5", with_fuse_need(:too_high, sizes)))
  expect flags_in(lines) == [too_high_note]
  expect lines.last() == "Result: PASS"
}

test "a need that's too high gets that note for either row, even if the other fails already" {
  sizes = each(
    `{"Lossy": {"amps": 19, "ohms_per_km": 99}}`,
    `{"Lossy": {"amps": 30, "ohms_per_km": 99}, "Thin": {"amps": 19, "ohms_per_km": 9}}`,
  )
  expect flags_in(lines_of(with_fuse_need(:too_high, sizes))) == [too_high_note]
}

test "a need that's too high gets no note if a larger wire would suit, or if none suits now" {
  sizes = each(
    `{"Thick": {"amps": 30, "ohms_per_km": 9}, "Thin": {"amps": 19, "ohms_per_km": 9}}`,
    `{"Thin": {"amps": 18, "ohms_per_km": 9}}`,
  )
  expect flags_in(lines_of(with_fuse_need(:too_high, sizes))).is_empty()
}

test "a need that would fail its own row and its wire's gets its own row's note" {
  sizes = `{"Thin": {"amps": 18.5, "ohms_per_km": 9}}`
  lines = lines_of(with_fuse_need(:too_high, sizes, [("fuse_sizes", "[10, 18.5, 25, 30]")]))
  expect flags_in(lines) == [
    "Note: Chain 1 fuse: the submitted 19 A would fail, but the true value passes. "
      + "It should read 18.20 A.",
  ]
}

test "a figure that's too high for its breaker or its wire gets a note" {
  groups = """
    \{"name": "South roof",
      "chains": [\{"panels": \{"SR-400": 10}, "copies": 2}],
      "wire": \{"length_m": 10, "heat_factor": 1, "bundle_factor": 1},
      "submitted": \{"amps": 32.1, "breaker_needed_amps": 41, "wire_size": "10 AWG"}},
    \{"name": "East roof",
      "chains": [\{"panels": \{"SR-400": 10}, "copies": 2}],
      "wire": \{"length_m": 10, "heat_factor": 1, "bundle_factor": 1},
      "submitted": \{"amps": 32.1, "breaker_size": 40, "wire_size": "10 AWG"}},
    \{"name": "West roof",
      "chains": [\{"panels": \{"SR-400": 10}, "copies": 2}],
      "wire": \{"length_m": 10, "heat_factor": 1, "bundle_factor": 1},
      "submitted": \{"amps": 32, "breaker_needed_amps": 40, "wire_size": "10 AWG"}}
    """
  source = with_one_size(groups)
  expect groups_printed_for(source) == """
    Group South roof
      Chain 1: 10 × SR-400 (2 such chains in parallel)
      Group wire: 10 AWG, 40 A × 1 × 1, 10 m at 4.07 ohms/km

      Check                      Unrounded   Rounded          Limit    Margin  Result  Submitted
      Chain 1 highest voltage      545.787  545.79 V      max 600 V   54.21 V  PASS            -
      Chain 1 lowest voltage       349.994  349.99 V      min 200 V  149.99 V  PASS            -
      Chain 1 fuse             18.19546875   18.20 A      size 20 A    1.80 A  PASS            -
      Group current               29.11275   29.12 A       max 40 A   10.88 A  PASS       32.1 A
      Group breaker             36.3909375   36.40 A      size 40 A    3.60 A  PASS         41 A
      Group wire                     40.00   40.00 A       min 40 A    0.00 A  PASS            -
      Group drop                1.89582228    1.90 V  max 6.99988 V    5.10 V  PASS            -

      Note: Group current: the submitted 32.1 A would fail the wire check, but the true value passes it. It should read 29.12 A.
      Note: Group breaker: the submitted 41 A would fail the wire check, but the true value passes it. It should read 36.40 A.

      Chain lengths that pass the voltage limits
        Chain 1, SR-400: 6 to 10

    Group East roof
      Chain 1: 10 × SR-400 (2 such chains in parallel)
      Group wire: 10 AWG, 40 A × 1 × 1, 10 m at 4.07 ohms/km

      Check                      Unrounded   Rounded          Limit    Margin  Result  Submitted
      Chain 1 highest voltage      545.787  545.79 V      max 600 V   54.21 V  PASS            -
      Chain 1 lowest voltage       349.994  349.99 V      min 200 V  149.99 V  PASS            -
      Chain 1 fuse             18.19546875   18.20 A      size 20 A    1.80 A  PASS            -
      Group current               29.11275   29.12 A       max 40 A   10.88 A  PASS       32.1 A
      Group breaker             36.3909375   36.40 A      size 40 A    3.60 A  PASS            -
      Group wire                     40.00   40.00 A       min 40 A    0.00 A  PASS            -
      Group drop                1.89582228    1.90 V  max 6.99988 V    5.10 V  PASS            -

      Note: Group current: the submitted 32.1 A would fail the breaker check, but the true value passes it. It should read 29.12 A.

      Chain lengths that pass the voltage limits
        Chain 1, SR-400: 6 to 10

    Group West roof
      Chain 1: 10 × SR-400 (2 such chains in parallel)
      Group wire: 10 AWG, 40 A × 1 × 1, 10 m at 4.07 ohms/km

      Check                      Unrounded   Rounded          Limit    Margin  Result  Submitted
      Chain 1 highest voltage      545.787  545.79 V      max 600 V   54.21 V  PASS            -
      Chain 1 lowest voltage       349.994  349.99 V      min 200 V  149.99 V  PASS            -
      Chain 1 fuse             18.19546875   18.20 A      size 20 A    1.80 A  PASS            -
      Group current               29.11275   29.12 A       max 40 A   10.88 A  PASS         32 A
      Group breaker             36.3909375   36.40 A      size 40 A    3.60 A  PASS         40 A
      Group wire                     40.00   40.00 A       min 40 A    0.00 A  PASS            -
      Group drop                1.89582228    1.90 V  max 6.99988 V    5.10 V  PASS            -

      Chain lengths that pass the voltage limits
        Chain 1, SR-400: 6 to 10

    Result: PASS
    """
}
