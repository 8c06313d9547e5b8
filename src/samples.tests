// Values that several modules' tests start from.
import ./application
import ./chains { Count, Run }
import ./checks { Check, Limit }
import ./equipment { Equipment }
import ./exact { Exact, Number, Positive }
import ./panel { Panel, SafetyFactors, Site }
import ./report
import ./wires { NamedSize, Route, Wire, WireSize }
import ./worksheet { Office }

pub const typical_panel = Panel {
  voc_volts: 49.5,
  vmp_volts: 41.2,
  isc_amps: 11.4,
  max_fuse_amps: 20,
  voc_percent_per_c: -0.27,
  vmp_percent_per_c: -0.35,
  isc_percent_per_c: 0.05,
}

pub const typical_site = Site { lowest_c: -12, highest_c: 38, panel_heating_c: 30 }
pub const typical_factors = SafetyFactors { current: 1.25, equipment: 1.25 }

pub fn typical_office() -> Office {
  Office {
    max_volts: 600,
    min_volts: 200,
    max_amps: 40,
    safety_factors: typical_factors,
    fuse_sizes: [15, 20, 25],
    breaker_sizes: [20, 30, 40, 60],
  }
}

// Panels whose ratings don't change with temperature, so that sums are easy to do by hand.
pub fn steady_run(
  count: Count,
  voc_volts: Positive,
  vmp_volts: Positive,
  isc_amps: Positive = 10,
  max_fuse_amps: Positive = 20,
) -> Run {
  panel = Panel {
    voc_volts,
    vmp_volts,
    isc_amps,
    max_fuse_amps,
    voc_percent_per_c: 0,
    vmp_percent_per_c: 0,
    isc_percent_per_c: 0,
  }

  worst_case =
    panel.worst_case(typical_site, typical_factors) else panic("its ratings are positive")
  Run { model: "steady", worst_case, count }
}

// A wire that keeps all of its rating, and may drop 2%.
pub fn typical_wire(length_m: Positive, submitted: Str? = none) -> Wire {
  var sizes = Map<Text, WireSize>()
  sizes["8 AWG"] = WireSize { amps: 55, ohms_per_km: 2.55 }
  sizes["12 AWG"] = WireSize { amps: 30, ohms_per_km: 6.5 }
  sizes["6 AWG"] = WireSize { amps: 75, ohms_per_km: 1.61 }
  sizes["10 AWG"] = WireSize { amps: 40, ohms_per_km: 4.07 }
  submitted_size =
    submitted.map(name => NamedSize { name, size: sizes.get(name) else panic("no such size") })
  route = Route { length_m, heat_factor: 1, bundle_factor: 1 }
  Wire { route, sizes: Frozen.of(sizes), max_drop_percent: 2, submitted_size }
}

pub fn check_of(value: Number, take limit: Limit, submitted: Number? = none) -> Check {
  Check { value: Exact.of(value), limit, submitted }
}

pub fn at_most(highest: Number) -> Limit { :at_most(Exact.of(highest)) }
pub fn at_least(lowest: Number) -> Limit { :at_least(Exact.of(lowest)) }

pub fn two_fuses(submitted_size: Number?) -> Limit {
  :carried_by(Equipment { kind: :fuse, sizes: [15, 20], largest_allowed: none, submitted_size })
}

const example_bytes: [u8] = embed "../examples/alder-street.json"

// The Alder Street example, with a new value in JSON for each field, as in `("isc_amps", "9.4")`.
// If several fields share a name, put an enclosing field's first, as in "chains.SR-400".
pub fn example(values: [(Str, Str)] = []) -> Text {
  with_values(example_bytes.utf8_lossy(), values)
}

fn with_values(take source: Text, values: [(Str, Str)]) -> Text {
  for (field, value) in values {
    start = start_of_value(source, field)
    source = source[..start] + value + source[end_of_value(source, start)..]
  }

  source
}

fn start_of_value(source: Str, field: Str) -> Int {
  keys = field.split('.').map(name => "\"{name}\": ")
  if source.count(keys[0]) > 1 { panic("several fields have that name") }
  var start = 0
  for key in keys {
    start += (source[start..].find_bytes(key) else panic("no field has that name")) + key.size
  }

  start
}

// No name in a sample has a comma or a bracket in it.
fn end_of_value(source: Str, start: Int) -> Int {
  var end = start, depth = 0
  while depth > 0 or source[end] is not ',' | '}' | '\n' {
    if source[end] is '{' | '[' { depth += 1 }
    if source[end] is '}' | ']' { depth -= 1 }
    end += 1
  }

  end
}

// For an edit that isn't a new value, such as a field that's misspelled or left out.
pub fn replaced(source: Str, before: Str, after: Str) -> Text {
  if not source.contains(before) { panic("the sample doesn't have the text to replace") }
  source.replace(before, after)
}

pub const wire_sizes_json: Text =
  `{"8 AWG": {"amps": 55, "ohms_per_km": 2.55}, "12 AWG": {"amps": 30, "ohms_per_km": 6.5}, `
    + `"6 AWG": {"amps": 75, "ohms_per_km": 1.61}, "10 AWG": {"amps": 40, "ohms_per_km": 4.07}}`

pub const short_wire: Text = `"wire": {"length_m": 10, "heat_factor": 1, "bundle_factor": 1}`

// A group of one chain of 10 panels. The chain and the group each have these fields too.
pub fn roof(chain: Str = "", group: Str = "") -> Text {
  more = [chain, group].map(fields => if fields.is_empty() { "" } else { ", {fields}" })
  `{"name": "Roof", "chains": [{"panels": {"SR-400": 10}` + "{more[0]}}]{more[1]}}"
}

// The example with these groups, and an office that has wire sizes and allows a drop of 2%.
pub fn wired_example(groups: Str, values: [(Str, Str)] = []) -> Text {
  office = `"max_drop_percent": 2, "wire_sizes": ` + wire_sizes_json
  with_values(with_office_fields(office, example([("groups", "[{groups}]")])), values)
}

const only_ten_awg: Str = `{"10 AWG": {"amps": 40, "ohms_per_km": 4.07}}`

// The example with these groups, from an office whose one wire size is 10 AWG.
pub fn with_one_size(groups: Str, values: [(Str, Str)] = []) -> Text {
  wired_example(groups, [("wire_sizes", only_ten_awg)] + values)
}

// The same application, from an office with this tolerance.
pub fn with_tolerance(percent: Str, source: Str) -> Text {
  with_office_fields(`"tolerance_percent": ` + percent, source)
}

// The same application, with a second model after the SR-400.
pub fn with_model(name: Str, ratings: Str, source: Str) -> Text {
  first = source.find_bytes(`"SR-400": {`) else panic("the sample has no SR-400")
  end = end_of_value(source, first)
  source[..end] + ", \"{name}\": {ratings}" + source[end..]
}

fn with_office_fields(fields: Str, source: Str) -> Text {
  replaced(source, `"breaker_sizes"`, fields + `, "breaker_sizes"`)
}

pub fn worksheet_for(source: Str) -> Text {
  design = application.read(source)
  report.render(design, design.worksheet())
}

// The worksheet from its first group on.
pub fn groups_printed_for(source: Str) -> Text {
  text = worksheet_for(source)
  text[(text.find_bytes("\nGroup ") else panic("a worksheet has groups"))..].trim()
}

// A worksheet's lines, with single spaces between their words.
pub fn single_spaced(worksheet: Str) -> List<Text> {
  worksheet.lines().map(line => line.words().list().join(" "))
}

pub fn lines_of(source: Str) -> List<Text> { single_spaced(worksheet_for(source)) }
