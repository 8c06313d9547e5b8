import ./exact { Number }
import ./samples { groups_printed_for }

type Fraction = Int where 0 <= it <= 999_999_999
type Places = Int where 2 <= it <= 9

// With small ratings, a value can round down to 0.
table Scale | divisor: Int {
  usual     | 1
  small     | 100_000
}

// A limit or a size is the nearest number above or below a true value that has this many places.
data Near { places: Places, is_above: Bool }

// Numbers have up to nine places, so the true values and the drop limits have many more.
data Case {
  scale: Scale,
  volts: Fraction,
  amps: Fraction,
  factor: Fraction,
  limits: [Near; 8],
  names_sizes: Bool,
}

// Each figure starts out looking far safer than it is.
table Figure          | label: Str                | is_chains: Bool | at_first: Str {
  highest_volts       | "Chain 1 highest voltage" | true            | "0.000000001"
  lowest_volts        | "Chain 1 lowest voltage"  | true            | "9000"
  fuse_needed_amps    | "Chain 1 fuse"            | true            | "0.000000001"
  wire_amps           | "Chain 1 wire"            | true            | "9000"
  drop_volts          | "Chain 1 drop"            | true            | "0.000000001"
  group_amps          | "Group current"           | false           | "0.000000001"
  breaker_needed_amps | "Group breaker"           | false           | "0.000000001"
  group_wire_amps     | "Group wire"              | false           | "9000"
  group_drop_volts    | "Group drop"              | false           | "0.000000001"
}

fn Near.to(self, value: Number) -> Number {
  near = value.round(@places, if @is_above { :ceiling } else { :floor }) else panic("it's small")
  if near > 0 { near } else { value }
}

fn times(first: Number, second: Number) -> Number {
  first.mul(second, :ceiling) else panic("they're small")
}

fn over(first: Number, second: Number) -> Number {
  first.mul_div_decimal(Number.units(1_000_000_000), second, :ceiling) else panic("they're small")
}

// One group of two like chains of 10 panels. `figures` are in the order of Figure.all.
fn Case.json(self, figures: [Text]) -> Text {
  volts = Number.units((40_000_000_000 + @volts) / @scale.divisor)
  amps = Number.units((9_000_000_000 + @amps) / @scale.divisor)
  factor = Number.units(1_000_000_000 + @factor)
  (fuse, breaker) = (@limits[0].to(times(amps, factor)), @limits[1].to(times(amps * 2, factor)))
  var chain = `"wire_size": "thin"`, group = `"wire_size": "thick"`
  if @names_sizes {
    chain += ", \"fuse_size\": {fuse}"
    group += ", \"breaker_size\": {breaker}"
  }

  for at, figure in Figure.all {
    edit fields = if figure.is_chains { chain } else { group }
    fields += ", \"{figure.name.trim_prefix("group_")}\": {figures[at]}"
  }

  """
    \{"site": \{"lowest_c": 25, "highest_c": 25, "panel_heating_c": 33},
    "office": \{"max_volts": {@limits[2].to(volts * 10)},
      "min_volts": {min(@limits[3].to(times(volts, 8.845)), @limits[2].to(volts * 10))},
      "max_amps": {@limits[4].to(amps * 2)},
      "safety_factors": \{"current": 1, "equipment": {factor}},
      "fuse_sizes": [{fuse}, 90], "breaker_sizes": [{breaker}, 90],
      "max_drop_percent": {@limits[5].to(over(amps * 8, volts))},
      "wire_sizes": \{
        "thin": \{"amps": {@limits[6].to(over(fuse, 0.91))}, "ohms_per_km": 8.845},
        "thick": \{"amps": {@limits[7].to(over(breaker, 0.91))}, "ohms_per_km": 8.845}}},
    "panels": \{"P": \{"voc_volts": {volts}, "vmp_volts": {volts}, "isc_amps": {amps},
      "max_fuse_amps": 90, "voc_percent_per_c": 0, "vmp_percent_per_c": -0.35, "isc_percent_per_c": 0}},
    "groups": [\{"name": "Roof",
      "chains": [\{"panels": \{"P": 10}, "copies": 2, "submitted": \{{chain}},
        "wire": \{"length_m": 40, "heat_factor": 0.91, "bundle_factor": 1}}],
      "wire": \{"length_m": 20, "heat_factor": 0.91, "bundle_factor": 1}, "submitted": \{{group}}}]}
    """
}

fn correction_in(worksheet: Str, figure: Figure) -> Text? {
  line = try worksheet.lines()
    .first_where(line => line.contains(": {figure.label}: ") and line.contains("It should read "))
  "{(try line.cut_text("It should read ").1).cut(' ').0}"
}

// Does what the clerk does with a correction: enters it as it's printed, and checks again.
test "a correction of up to nine places is accepted, and gets no line" (case: Case) {
  var figures = Figure.all.map(figure => "{figure.at_first}"), entered = List<Figure>()
  before = groups_printed_for(case.json(figures))
  for at, figure in Figure.all {
    correction = correction_in(before, figure) else panic("every figure is wrong at first")
    if correction.cut('.').1 is some(places) and places.size <= 9 {
      figures[at] = correction
      entered.push(figure)
    }
  }

  // These two have nine places unrounded, so they can always be corrected.
  expect entered.has(:highest_volts) and entered.has(:group_amps)
  after = groups_printed_for(case.json(figures))
  for figure in entered { expect correction_in(after, figure) is none }
}

fn corrected(take value: Exact, take limit: checks.Limit) -> Text {
  correction(Check { value, limit, submitted: none }, Dependents {}).text()
}

test "a correction has the fewest places that pass" {
  (limit, expected): (Number, Str) =
    each((2, "1.12"), (1.119, "1.112"), (1.1111115, "1.1111112"), (1.111111112, "1.111111112"))
  expect corrected(Exact.product(11.111111111, 0.1), :at_most(Exact.of(limit))) == expected
}

test "a correction isn't rounded to a number that's refused" {
  expect corrected(Exact.of(0.00047), :at_least(Exact.of(0))) == "0.0004"
  expect corrected(Exact.of(9223372036.8541), :at_most(Exact.of(1))) == "9223372036.8541"
}

test "the value is given unrounded if no rounding of it can be used" {
  on_its_limit = Exact.product(11.111111111, 0.1)
  expect corrected(on_its_limit, :at_most(on_its_limit)) == "1.1111111111"
  expect corrected(Exact.product(0.000000001, 0.5), :at_least(Exact.of(0))) == "0.0000000005"
  expect corrected(Exact.of(5000000000.001).times(2), :at_most(Exact.of(1))) == "10000000000.002"
}
