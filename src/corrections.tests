import ./exact { Number }
import ./samples { at_least, at_most, example, groups_printed_for, lines_of, with_one_size }

type Fraction = Int where 0 <= it <= 999_999_999
type Places = Int where 2 <= it <= 9

// With small ratings, a value can round down to 0.
table Scale | divisor: Int {
  usual     | 1
  small     | 100_000
}

// A limit or a size is the nearest number above or below a true value that has this many places.
data Near { places: Places, is_above: Bool }

// Numbers have up to nine places, so the true values and the drop limits have many more.
data Case {
  scale: Scale,
  volts: Fraction,
  amps: Fraction,
  factor: Fraction,
  limits: [Near; 8],
  names_sizes: Bool,
}

// Each figure starts out looking far safer than it is.
table Field           | label: Str                | is_chains: Bool | at_first: Str {
  highest_volts       | "Chain 1 highest voltage" | true            | "0.000000001"
  lowest_volts        | "Chain 1 lowest voltage"  | true            | "9000"
  fuse_needed_amps    | "Chain 1 fuse"            | true            | "0.000000001"
  wire_amps           | "Chain 1 wire"            | true            | "9000"
  drop_volts          | "Chain 1 drop"            | true            | "0.000000001"
  group_amps          | "Group current"           | false           | "0.000000001"
  breaker_needed_amps | "Group breaker"           | false           | "0.000000001"
  group_wire_amps     | "Group wire"              | false           | "9000"
  group_drop_volts    | "Group drop"              | false           | "0.000000001"
}

fn Near.to(self, value: Number) -> Number {
  near = value.round(@places, if @is_above { :ceiling } else { :floor }) else panic("it's small")
  if near > 0 { near } else { value }
}

fn times(first: Number, second: Number) -> Number {
  first.mul(second, :ceiling) else panic("they're small")
}

fn over(first: Number, second: Number) -> Number {
  first.mul_div_decimal(Number.units(1_000_000_000), second, :ceiling) else panic("they're small")
}

// One group of two like chains of 10 panels. `figures` are in the order of Field.all.
fn Case.json(self, figures: [Text]) -> Text {
  volts = Number.units((40_000_000_000 + @volts) / @scale.divisor)
  amps = Number.units((9_000_000_000 + @amps) / @scale.divisor)
  factor = Number.units(1_000_000_000 + @factor)
  (fuse, breaker) = (@limits[0].to(times(amps, factor)), @limits[1].to(times(amps * 2, factor)))
  var chain = `"wire_size": "thin"`, group = `"wire_size": "thick"`
  if @names_sizes {
    chain += ", \"fuse_size\": {fuse}"
    group += ", \"breaker_size\": {breaker}"
  }

  for at, figure in Field.all {
    edit fields = if figure.is_chains { chain } else { group }
    fields += ", \"{figure.name.trim_prefix("group_")}\": {figures[at]}"
  }

  """
    \{"site": \{"lowest_c": 25, "highest_c": 25, "panel_heating_c": 33},
    "office": \{"max_volts": {@limits[2].to(volts * 10)},
      "min_volts": {min(@limits[3].to(times(volts, 8.845)), @limits[2].to(volts * 10))},
      "max_amps": {@limits[4].to(amps * 2)},
      "safety_factors": \{"current": 1, "equipment": {factor}},
      "fuse_sizes": [{fuse}, 90], "breaker_sizes": [{breaker}, 90],
      "max_drop_percent": {@limits[5].to(over(amps * 8, volts))},
      "wire_sizes": \{
        "thin": \{"amps": {@limits[6].to(over(fuse, 0.91))}, "ohms_per_km": 8.845},
        "thick": \{"amps": {@limits[7].to(over(breaker, 0.91))}, "ohms_per_km": 8.845}}},
    "panels": \{"P": \{"voc_volts": {volts}, "vmp_volts": {volts}, "isc_amps": {amps},
      "max_fuse_amps": 90, "voc_percent_per_c": 0, "vmp_percent_per_c": -0.35, "isc_percent_per_c": 0}},
    "groups": [\{"name": "Roof",
      "chains": [\{"panels": \{"P": 10}, "copies": 2, "submitted": \{{chain}},
        "wire": \{"length_m": 40, "heat_factor": 0.91, "bundle_factor": 1}}],
      "wire": \{"length_m": 20, "heat_factor": 0.91, "bundle_factor": 1}, "submitted": \{{group}}}]}
    """
}

fn correction_in(worksheet: Str, figure: Field) -> Text? {
  line = try worksheet.lines()
    .first_where(line => line.contains(": {figure.label}: ") and line.contains("It should read "))
  "{(try line.cut_text("It should read ").1).cut(' ').0}"
}

// Does what the clerk does with a correction: enters it as it's printed, and checks again.
test "a correction of up to nine places is accepted, and gets no line" (case: Case) {
  var figures = Field.all.map(figure => "{figure.at_first}"), entered = List<Field>()
  before = groups_printed_for(case.json(figures))
  for at, figure in Field.all {
    correction = correction_in(before, figure) else panic("every figure is wrong at first")
    if correction.cut('.').1 is some(places) and places.size <= 9 {
      figures[at] = correction
      entered.push(figure)
    }
  }

  // These two have nine places unrounded, so they can always be corrected.
  expect entered.has(:highest_volts) and entered.has(:group_amps)
  after = groups_printed_for(case.json(figures))
  for figure in entered { expect correction_in(after, figure) is none }
}

fn corrected(take value: Exact, take limit: checks.Limit) -> Text {
  check = Check { value, limit, submitted: none }
  correction(Figure { check }).text()
}

test "a correction has the fewest places that pass" {
  (limit, expected): (Number, Str) =
    each((2, "1.12"), (1.119, "1.112"), (1.1111115, "1.1111112"), (1.111111112, "1.111111112"))
  expect corrected(Exact.product(11.111111111, 0.1), :at_most(Exact.of(limit))) == expected
}

test "a correction isn't rounded to a number that's refused" {
  expect corrected(Exact.of(0.00047), :at_least(Exact.of(0))) == "0.0004"
  expect corrected(Exact.of(9223372036.8541), :at_most(Exact.of(1))) == "9223372036.8541"
}

test "the value is given unrounded if no rounding of it can be used" {
  on_its_limit = Exact.product(11.111111111, 0.1)
  expect corrected(on_its_limit, :at_most(on_its_limit)) == "1.1111111111"
  expect corrected(Exact.product(0.000000001, 0.5), :at_least(Exact.of(0))) == "0.0000000005"
  expect corrected(Exact.of(5000000000.001).times(2), :at_most(Exact.of(1))) == "10000000000.002"
}

test "a correction meets a limit that has more places than can be entered" {
  limit = Exact.product(0.999999999, 0.999999999)
  expect corrected(Exact.of(0.999999998), :at_most(limit)) == "0.999999998"
}

// The true values are 545.787 V, 349.994 V and 18.19546875 A, which all pass. Their roundings
// don't.
test "a correction doesn't fail where the true value passes" {
  lines = lines_of(example([
    ("chains.SR-400", "10"),
    ("max_volts", "545.788"),
    ("min_volts", "349.992"),
    ("fuse_sizes", "[10, 15, 18.196, 25, 30]"),
    ("chains.submitted", `{"highest_volts": 545.79, "lowest_volts": 385, "fuse_needed_amps": 18}`),
  ]))
  expect lines.last() == "Result: PASS"
  expect lines.filter_map(line => line.cut_text("It should read ").1.map(advice => "{advice}"))
    == ["545.787 V.", "349.994 V.", "18.196 A."]
}

test "a correction has few enough places to be entered" {
  groups = """
    \{"name": "South roof",
      "chains": [
        \{"panels": \{"SR-400": 9},
          "copies": 2,
          "wire": \{"length_m": 49.8, "heat_factor": 1, "bundle_factor": 1},
          "submitted": \{"wire_size": "10 AWG", "drop_volts": 4.73}}]}
    """
  source = with_one_size(groups, [
    ("vmp_volts", "41.23"),
    ("vmp_percent_per_c", "-0.347"),
    ("highest_c", "38.3"),
    ("max_drop_percent", "1.5"),
  ])
  expect groups_printed_for(source) == """
    Group South roof
      Chain 1: 9 × SR-400 (2 such chains in parallel)
      Chain 1 wire: 10 AWG, 40 A × 1 × 1, 49.8 m at 4.07 ohms/km

      Check                        Unrounded   Rounded                Limit    Margin  Result  Submitted
      Chain 1 highest voltage       491.2083  491.21 V            max 600 V  108.79 V  PASS            -
      Chain 1 lowest voltage    315.31636143  315.31 V            min 200 V  115.31 V  PASS            -
      Chain 1 fuse              18.198140625   18.20 A            size 20 A    1.80 A  PASS            -
      Chain 1 wire                     40.00   40.00 A             min 20 A   20.00 A  PASS            -
      Chain 1 drop             4.72129066332    4.73 V  max 4.72974542145 V    0.00 V  PASS       4.73 V
      Group current                29.117025   29.12 A             max 40 A   10.88 A  PASS            -
      Group breaker              36.39628125   36.40 A            size 40 A    3.60 A  PASS            -

      Note: Chain 1 drop: the submitted 4.73 V would fail, but the true value passes. It should read 4.722 V.

      Chain lengths that pass the voltage limits
        Chain 1, SR-400: 6 to 10 (a drop would fail at 8 or fewer)

    Result: PASS
    """
}

test "a corrected current doesn't fail its breaker" {
  groups = """
    \{"name": "South roof",
      "chains": [\{"panels": \{"SR-400": 10}, "copies": 2}],
      "submitted": \{"amps": 23, "breaker_size": 30}},
    \{"name": "East roof",
      "chains": [\{"panels": \{"SR-400": 10}, "copies": 2}],
      "submitted": \{"amps": 23.08, "breaker_size": 30}},
    \{"name": "West roof",
      "chains": [\{"panels": \{"SR-400": 10}, "copies": 2}],
      "submitted": \{"amps": 23.076, "breaker_size": 30}}
    """
  source = with_one_size(groups, [("isc_amps", "9.036"), ("equipment", "1.3")])
  expect groups_printed_for(source) == """
    Group South roof
      Chain 1: 10 × SR-400 (2 such chains in parallel)

      Check                      Unrounded   Rounded      Limit    Margin  Result  Submitted
      Chain 1 highest voltage      545.787  545.79 V  max 600 V   54.21 V  PASS            -
      Chain 1 lowest voltage       349.994  349.99 V  min 200 V  149.99 V  PASS            -
      Chain 1 fuse             14.99919525   15.00 A  size 15 A    0.00 A  PASS            -
      Group current              23.075685   23.08 A   max 40 A   16.92 A  PASS         23 A
      Group breaker             29.9983905   30.00 A  size 30 A    0.00 A  PASS            -

      Note: Group current: the submitted 23 A looks safer than the true value. It should read 23.076 A.

      Chain lengths that pass the voltage limits
        Chain 1, SR-400: 6 to 10

    Group East roof
      Chain 1: 10 × SR-400 (2 such chains in parallel)

      Check                      Unrounded   Rounded      Limit    Margin  Result  Submitted
      Chain 1 highest voltage      545.787  545.79 V  max 600 V   54.21 V  PASS            -
      Chain 1 lowest voltage       349.994  349.99 V  min 200 V  149.99 V  PASS            -
      Chain 1 fuse             14.99919525   15.00 A  size 15 A    0.00 A  PASS            -
      Group current              23.075685   23.08 A   max 40 A   16.92 A  PASS      23.08 A
      Group breaker             29.9983905   30.00 A  size 30 A    0.00 A  PASS            -

      Note: Group current: the submitted 23.08 A would fail the breaker check, but the true value passes it. It should read 23.076 A.

      Chain lengths that pass the voltage limits
        Chain 1, SR-400: 6 to 10

    Group West roof
      Chain 1: 10 × SR-400 (2 such chains in parallel)

      Check                      Unrounded   Rounded      Limit    Margin  Result  Submitted
      Chain 1 highest voltage      545.787  545.79 V  max 600 V   54.21 V  PASS            -
      Chain 1 lowest voltage       349.994  349.99 V  min 200 V  149.99 V  PASS            -
      Chain 1 fuse             14.99919525   15.00 A  size 15 A    0.00 A  PASS            -
      Group current              23.075685   23.08 A   max 40 A   16.92 A  PASS     23.076 A
      Group breaker             29.9983905   30.00 A  size 30 A    0.00 A  PASS            -

      Chain lengths that pass the voltage limits
        Chain 1, SR-400: 6 to 10

    Result: PASS
    """
}

test "a tiny value's correction has more places, and one too large to enter is unrounded" {
  groups = """
    \{"name": "South roof",
      "chains": [
        \{"panels": \{"SR-400": 10},
          "wire": \{"length_m": 20, "heat_factor": 0.00012, "bundle_factor": 1},
          "submitted": \{"wire_size": "10 AWG", "wire_amps": 40}},
        \{"panels": \{"SR-400": 200000001}, "submitted": \{"highest_volts": 600}}]}
    """
  source = with_one_size(groups)
  expect groups_printed_for(source) == """
    Group South roof
      Chain 1: 10 × SR-400
      Chain 1 wire: 10 AWG, 40 A × 0.00012 × 1, 20 m at 4.07 ohms/km
      Chain 2: 200000001 × SR-400

      Check                           Unrounded           Rounded          Limit             Margin  Result  Submitted
      Chain 1 highest voltage           545.787          545.79 V      max 600 V            54.21 V  PASS            -
      Chain 1 lowest voltage            349.994          349.99 V      min 200 V           149.99 V  PASS            -
      Chain 1 fuse                  18.19546875           18.20 A      size 20 A             1.80 A  PASS            -
      Chain 1 wire                       0.0048            0.00 A       min 20 A           -20.00 A  FAIL         40 A
      Chain 1 drop                   1.89582228            1.90 V  max 6.99988 V             5.10 V  PASS            -
      Chain 2 highest voltage  10915740054.5787  10915740054.58 V      max 600 V  -10915739454.58 V  FAIL        600 V
      Chain 2 lowest voltage    6999880034.9994   6999880034.99 V      min 200 V    6999879834.99 V  PASS            -
      Chain 2 fuse                  18.19546875           18.20 A      size 20 A             1.80 A  PASS            -
      Group current                    29.11275           29.12 A       max 40 A            10.88 A  PASS            -
      Group breaker                  36.3909375           36.40 A      size 40 A             3.60 A  PASS            -

      FAIL: Chain 1 wire: 0.00 A is under the minimum of 20 A.
      HIDES A FAILURE: Chain 1 wire: the submitted 40 A would pass, but the true value fails. It should read 0.004 A.
      FAIL: Chain 2 highest voltage: 10915740054.58 V is over the limit of 600 V.
      HIDES A FAILURE: Chain 2 highest voltage: the submitted 600 V would pass, but the true value fails. It should read 10915740054.5787 V.

      Chain lengths that pass the voltage limits
        Chain 1, SR-400: 6 to 10
        Chain 2, SR-400: 6 to 10
        Length doesn't change current, so the current or equipment failure would remain.

    Result: FAIL (2 submitted figures hide a failure)
    """
}
