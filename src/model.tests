// Compares the printed worksheet with a plain model of SPEC.md, which shares no code with the
// program. It counts in whole units of 10^-9, and finds lengths and sizes by trying each one.
import ./application
import ./report

const one = 1_000_000_000
const hundredth = one / 100

type Tenths = Int where 80 <= it <= 600
type Drift = Int where 0 <= it <= 60  // in hundredths of a percent for each degree
type Degrees = Int where 0 <= it <= 45
type Gap = Int where 0 <= it <= 200  // in tenths of a volt
type Few = Int where 1 <= it <= 3
type Several = Int where 1 <= it <= 14

data Model {
  vmp: Tenths,
  voc_extra: Gap,
  isc: Tenths,
  voc_drift: Drift,
  vmp_drift: Drift,
  isc_drift: Drift,
}

data Climate { below_30: Degrees, span: Degrees, heating: Degrees }

// Limits, sizes and submitted figures are put this far from a true value, where rounding matters.
table Nudge    | units: Int {
  far_below    | -2 * one
  below        | -4_000_000
  barely_below | -1
  exactly      | 0
  barely_above | 1
  above        | 4_000_000
  far_above    | 50 * one
}

// One for each row of the worksheet: the limit or size, and the submitted figure.
data Nudges { limit: Nudge, submitted: Nudge }

data Case {
  climate: Climate,
  a: Model,
  b: Model,
  a_count: Several,
  b_count: Few,
  copies: Few,
  highest: Nudges,
  lowest: Nudges,
  fuse: Nudges,
  current: Nudges,
  breaker: Nudges,
}

fn Climate.cold(self) -> Int { 30 - @below_30 }
fn Climate.hot(self) -> Int { @cold() + @span + @heating }

fn at(tenths: Int, drift: Int, celsius: Int) -> Int {
  tenths * (10_000 + drift * (celsius - 25)) * 10_000
}

fn Model.high(self, climate: Climate) -> Int { at(@vmp + @voc_extra, -@voc_drift, climate.cold()) }
fn Model.low(self, climate: Climate) -> Int { at(@vmp, -@vmp_drift, climate.hot()) }
fn Model.amps(self, climate: Climate) -> Int { at(@isc, @isc_drift, climate.hot()) * 125 / 100 }

fn Model.voltages_cross(self, climate: Climate) -> Bool {
  for celsius in climate.cold()..=climate.hot() {
    if at(@vmp, -@vmp_drift, celsius) > at(@vmp + @voc_extra, -@voc_drift, celsius) { return true }
  }

  false
}

fn decimal(units: Int) -> Text {
  "{if units < 0 { "-" } else { "" }}{units.abs() / one}.{(units.abs() % one).zero_pad(9)}"
}

fn short(units: Int) -> Text { decimal(units).without_trailing_zeros() }

fn two_places(units: Int) -> Text {
  text = decimal(units.floor_div(hundredth) * hundredth)
  text[..text.size - 7]
}

fn Model.json(self) -> Text {
  """
    \{"voc_volts": {decimal((@vmp + @voc_extra) * one / 10)}, "vmp_volts": {decimal(@vmp * one / 10)},
    "isc_amps": {decimal(@isc * one / 10)}, "max_fuse_amps": 70,
    "voc_percent_per_c": {decimal(-@voc_drift * hundredth)},
    "vmp_percent_per_c": {decimal(-@vmp_drift * hundredth)},
    "isc_percent_per_c": {decimal(@isc_drift * hundredth)}}
    """
}

// A value, with the limits that could apply to it. An upper limit is the smallest one it fits.
data Line { label: Text, unit: Text, kind: Text, value: Int, limits: List<Int>, submitted: Int? }

fn Line.new(
  label: Str,
  unit: Str,
  kind: Str,
  value: Int,
  limits: [Int],
  submitted: Int? = none,
) -> Line {
  Line { label, unit, kind, value, limits, submitted }
}

fn Line.room(self, value: Int, limit: Int) -> Int {
  if @kind == "min" { value - limit } else { limit - value }
}

fn Line.allows(self, value: Int) -> Bool { @limits.any(limit => @room(value, limit) >= 0) }

fn Line.hides_failure(self) -> Bool {
  @submitted is some(figure) and @allows(figure) and not @allows(@value)
}

// The row's words, without its unrounded value.
fn Line.row(self) -> Text {
  rounded = two_places(if @kind == "min" { @value } else { @value + hundredth - 1 })
  bound = @limits.filter(limit => @kind != "size" or limit >= @value).min()
  comparison = if bound is some(limit) {
    "{@kind} {short(limit)} {@unit} {two_places(@room(@value, limit))} {@unit}"
  } else {
    "no size -"
  }

  submitted = if @submitted is some(figure) { "{short(figure)} {@unit}" } else { "-" }
  "{rounded} {@unit} {comparison} {if @allows(@value) { "PASS" } else { "FAIL" }} {submitted}"
}

fn lengths(passes: fn(Int) -> Bool) -> Text {
  var found = List<Int>()
  for count in 1..1000 {
    if passes(count) { found.push(count) }
  }

  match found {
    [] => "none"
    [only] => "only {only}"
    else => "{found[0]} to {found[found.size - 1]}"
  }
}

// The group has some chains of both models, and one chain of model A alone.
test "the worksheet matches the model" (case: Case) {
  Case { climate, a, b, a_count, b_count, copies, .. } = case
  (a_high, a_low, b_high, b_low) =
    (a.high(climate), a.low(climate), b.high(climate), b.low(climate))
  high = a_count * a_high + b_count * b_high
  low = a_count * a_low + b_count * b_low
  chain_amps = max(a.amps(climate), b.amps(climate))
  amps = copies * chain_amps + a.amps(climate)
  (fuse, breaker) = (chain_amps * 125 / 100, amps * 125 / 100)

  max_volts = high + case.highest.limit.units
  min_volts = (low - case.lowest.limit.units).clamp(0, max_volts)
  max_amps = amps + case.current.limit.units
  fuses: List<Int> = [80 * one, fuse + case.fuse.limit.units, 20 * one]
  breakers: List<Int> = [breaker + case.breaker.limit.units, 60 * one]
  usable = fuses.filter(size => size <= 70 * one)
  said = [
    high + case.highest.submitted.units,
    low + case.lowest.submitted.units,
    fuse + case.fuse.submitted.units,
    amps + case.current.submitted.units,
    breaker + case.breaker.submitted.units,
  ]

  source = """
    \{"site": \{"lowest_c": {climate.cold()}, "highest_c": {climate.cold() + climate.span},
      "panel_heating_c": {climate.heating}},
    "office": \{"max_volts": {decimal(max_volts)}, "min_volts": {decimal(min_volts)},
      "max_amps": {decimal(max_amps)}, "safety_factors": \{"current": 1.25, "equipment": 1.25},
      "fuse_sizes": [{fuses.map(decimal).join(",")}],
      "breaker_sizes": [{breakers.map(decimal).join(",")}]},
    "panels": \{"A": {a.json()}, "B": {b.json()}},
    "groups": [\{"name": "roof", "chains": [
      \{"panels": \{"A": {a_count}, "B": {b_count}}, "copies": {copies}, "submitted":
        \{"highest_volts": {decimal(said[0])}, "lowest_volts": {decimal(said[1])},
        "fuse_needed_amps": {decimal(said[2])}}},
      \{"panels": \{"A": {a_count + b_count}}}],
      "submitted": \{"amps": {decimal(said[3])}, "breaker_needed_amps": {decimal(said[4])}}}]}
    """
  if a.voltages_cross(climate) or b.voltages_cross(climate) {
    expect application.read(source) fails application.Mistake { .. }
    return
  }

  design = application.read(source)
  printed =
    report.render(design, design.worksheet()).lines().map(line => line.words().list().join(" "))

  expected = [
    Line("Chain 1 highest voltage", "V", "max", high, [max_volts], said[0]),
    Line("Chain 1 lowest voltage", "V", "min", low, [min_volts], said[1]),
    Line("Chain 1 fuse", "A", "size", fuse, usable, said[2]),
    Line("Chain 2 highest voltage", "V", "max", (a_count + b_count) * a_high, [max_volts]),
    Line("Chain 2 lowest voltage", "V", "min", (a_count + b_count) * a_low, [min_volts]),
    Line("Chain 2 fuse", "A", "size", a.amps(climate) * 125 / 100, usable),
    Line("Group current", "A", "max", amps, [max_amps], said[3]),
    Line("Group breaker", "A", "size", breaker, breakers, said[4]),
  ]

  for line in expected {
    [row] = printed.filter_map(text => text.strip_prefix("{line.label} ")) else panic("one row")
    (unrounded, rest) = row.cut(' ')
    expect unrounded.without_trailing_zeros() == short(line.value)
    expect rest == line.row()
    expect printed.any(text => text.starts_with("HIDES A FAILURE: {line.label}:"))
      == line.hides_failure()
  }

  mixed = "(with its other panels unchanged)"
  of_a = lengths(
    n => n * a_high + b_count * b_high <= max_volts and n * a_low + b_count * b_low >= min_volts
  )
  of_b = lengths(
    n => a_count * a_high + n * b_high <= max_volts and a_count * a_low + n * b_low >= min_volts
  )
  alone = lengths(n => n * a_high <= max_volts and n * a_low >= min_volts)
  expect printed.has("Chain 1, A {mixed}: {of_a}")
  expect printed.has("Chain 1, B {mixed}: {of_b}")
  expect printed.has("Chain 2, A: {alone}")
  expect printed.has("Result: PASS") == expected.all(line => line.allows(line.value))
}
