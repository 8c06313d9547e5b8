import ./exact
import ./report
import ./samples {
  example, groups_printed_for, lines_of, replaced, roof, wire_sizes_json, wired_example,
  with_tolerance,
}

fn mistake_in(source: [u8]) -> Text {
  _ = read(source) catch e { return e.message }
  "no mistake"
}

fn mistake_with(field: Str, value: Str) -> Text { mistake_in(example([(field, value)])) }

fn mistake_after(before: Str, after: Str) -> Text { mistake_in(replaced(example(), before, after)) }

test "the example is read" {
  design = read(example())
  chain = design.groups[0].chains[0]
  expect design.title == "14 Alder Street"
  expect (chain.runs[0].count, chain.copies) == (11, 2)
  expect chain.runs[0].worst_case.highest_volts.text() == "54.5787"
  expect chain.submitted.fuse_size == 20
}

test "an impossible panel is refused" {
  panel = "panels.SR-400"
  expect mistake_with("voc_percent_per_c", "0.27")
    == "line 18: {panel}.voc_percent_per_c: can't be positive: is its minus sign missing?"
  expect mistake_with("vmp_percent_per_c", "0.35")
    == "line 19: {panel}.vmp_percent_per_c: can't be positive: is its minus sign missing?"
  expect mistake_with("isc_percent_per_c", "-0.05")
    == "line 20: {panel}.isc_percent_per_c: can't be negative"
  expect mistake_with("vmp_volts", "51.2") == "line 13: {panel}: vmp_volts is above voc_volts"
  expect mistake_with("voc_volts", "0") == "line 14: {panel}.voc_volts: must be more than 0"
}

test "a voltage coefficient that looks like a fraction is refused" {
  number = each("-0.0027", "-0.027", "-0.049999999", "-0.000000001", "-27e-4", `"-0.0027"`)
  advice = "must be in percent per °C (-0.05 or below, or 0): is it a fraction?"
  expect mistake_with("voc_percent_per_c", number)
    == "line 18: panels.SR-400.voc_percent_per_c: {advice}"
  expect mistake_with("vmp_percent_per_c", number)
    == "line 19: panels.SR-400.vmp_percent_per_c: {advice}"
}

test "a current coefficient that looks like a fraction is refused" {
  expect mistake_with("isc_percent_per_c", each("0.0005", "0.001999999", "0.000000001"))
    == "line 20: panels.SR-400.isc_percent_per_c: "
      + "must be in percent per °C (0.002 or above, or 0): is it a fraction?"
}

test "a highest temperature that looks like °F is refused" {
  expect mistake_with("highest_c", each("100", "60.000000001", "9223372036"))
    == "line 3: site.highest_c: must be in °C (60 or below): is it in °F?"
}

test "the ends of the refused ranges are accepted as they were entered" {
  voltage: exact.Number = each(-0.05, 0)
  current: exact.Number = each(0.002, 0)
  design = read(example([
    ("isc_percent_per_c", "{current}"),
    ("voc_percent_per_c", "{voltage}"),
    ("vmp_percent_per_c", "{voltage}"),
    ("highest_c", "60"),
  ]))
  panel = design.groups[0].chains[0].runs[0].worst_case.panel
  expect panel.voc_percent_per_c == voltage and panel.vmp_percent_per_c == voltage
  expect panel.isc_percent_per_c == current and design.site.highest_c == 60
}

const impossible_panel: Text =
  `panel "SR-400": a rating falls to 0 or below at these temperatures, `
    + "or vmp_volts ends up above voc_volts, so check its coefficients"

test "a coefficient that takes a rating to 0 at either extreme is refused" {
  expect mistake_with("vmp_percent_per_c", "-35") == impossible_panel
  expect mistake_with("voc_percent_per_c", "-2.7") == impossible_panel  // when it's hot
  expect mistake_with("isc_percent_per_c", "5") == impossible_panel     // when it's cold
}

// When it's coldest, this chain's open-circuit voltage works out at 596.115 V, which is within the
// limit of 600 V, and its maximum-power voltage at 606.8348 V.
test "a panel whose working voltage overtakes its open-circuit voltage is refused" {
  values = [("voc_volts", "45"), ("voc_percent_per_c", "-0.05"), ("chains.SR-400", "13")]
  expect mistake_in(example(values)) == impossible_panel
  expect mistake_with("voc_percent_per_c", "-0.72") == impossible_panel  // when it's hot
}

test "a number that can't be held exactly is refused, and not rounded" {
  expect mistake_with("voc_volts", "49.5000000001").ends_with("at most 9 digits after the point")
  expect mistake_with("voc_volts", "1e30").ends_with("is out of range")
}

test "an impossible site or office is refused" {
  expect mistake_with("lowest_c", "39") == "line 3: site: lowest_c is above highest_c"
  expect mistake_with("lowest_c", "-300") == "line 3: site.lowest_c: is below absolute zero"
  expect mistake_with("panel_heating_c", "9223372036")
    == "line 3: site: the panels are too hot to add up"
  expect mistake_with("min_volts", "601") == "line 4: office: min_volts is above max_volts"
  expect mistake_with("current", "0.8")
    == "line 8: office.safety_factors.current: must be at least 1"
  expect mistake_with("fuse_sizes", "[-10, 15]")
    == "line 9: office.fuse_sizes[0]: must be more than 0"
  expect mistake_with("breaker_sizes", "[0, 30]")
    == "line 10: office.breaker_sizes[0]: must be more than 0"
  expect mistake_with("min_volts", "-1") == "line 6: office.min_volts: can't be negative"
  expect mistake_with("panel_heating_c", "-1") == "line 3: site.panel_heating_c: can't be negative"
  expect mistake_with("equipment", "0.99")
    == "line 8: office.safety_factors.equipment: must be at least 1"
}

test "every rating, size, submitted figure and upper limit has to be above 0" {
  (before, field) = each(
    (`"max_volts": 600`, "max_volts"),
    (`"max_amps": 40`, "max_amps"),
    (`"vmp_volts": 41.2`, "vmp_volts"),
    (`"isc_amps": 11.4`, "isc_amps"),
    (`"max_fuse_amps": 20`, "max_fuse_amps"),
    (`"highest_volts": 599.5`, "highest_volts"),
    (`"lowest_volts": 385`, "lowest_volts"),
    (`"fuse_size": 20`, "fuse_size"),
    (`"fuse_size": 20`, "fuse_needed_amps"),
    (`"amps": 29.12`, "amps"),
    (`"breaker_size": 40`, "breaker_size"),
    (`"breaker_size": 40`, "breaker_needed_amps"),
  )
  expect mistake_after(before, "\"{field}\": {each(0, -1)}")
    .ends_with(".{field}: must be more than 0")
}

test "a tolerance has to be above 0, and at most 5" {
  field = "line 10: office.tolerance_percent"
  for percent in ["0", "-0.1"] {
    expect mistake_in(with_tolerance(percent, example())) == "{field}: must be more than 0"
  }

  for percent in ["5.000000001", "100"] {
    expect mistake_in(with_tolerance(percent, example())) == "{field}: can't be more than 5"
  }

  for percent in ["1e30", "0.0000000001"] {
    expect mistake_in(with_tolerance(percent, example())).starts_with("{field}: ")
  }

  for percent in ["0.000000001", "5", "null"] {
    expect read(with_tolerance(percent, example())).office.tolerance_percent
      == exact.Number.read(percent)
  }
}

test "a chain needs whole panels of known models" {
  panels = "line 28: groups[0].chains[0].panels"
  expect mistake_with("chains.SR-400", "0") == "{panels}.SR-400: must be at least 1"
  expect mistake_with("chains.SR-400", "1.5") == "{panels}.SR-400: must be a whole number"
  expect mistake_with("copies", "0") == "line 29: groups[0].chains[0].copies: must be at least 1"
  expect mistake_with("chains.panels", `{}`) == "{panels}: can't be empty"
  expect mistake_with("chains.panels", `{"SR-400": 11, "SR-400": 1}`)
    == "{panels}.SR-400: appears twice"
  expect mistake_with("chains.panels", `{"SR-40": 11}`)
    == `group "South roof", chain 1: "SR-40" isn't one of the panels`
}

test "an application with nothing to check is refused" {
  (start, _) = example().cut_text(`"groups"`)
  expect mistake_in(start + `"groups": []}`) == "line 23: groups: can't be empty"
  expect mistake_in(start + `"groups": [{"name": "a", "chains": []}]}`)
    == "line 23: groups[0].chains: can't be empty"
}

test "a misspelled or missing name is refused" {
  expect mistake_after("copies", "copys").starts_with("groups[0].chains[0].copys: line 29")
  expect mistake_after(`, "panel_heating_c": 30`, "") == "line 3: site.panel_heating_c: is needed"
}

test "a nearly right name is refused with its line, once" {
  expect mistake_after("fuse_size\"", "fuse_sise\"")
    == "groups[0].chains[0].submitted.fuse_sise: line 30: "
      + "fuse_sise isn't allowed here. Did you mean fuse_size?"
}

test "whichever byte is dropped, a mistake in the JSON gives its line exactly once" {
  var source = example().into_bytes()
  _ = source.remove(each(0..source.size))
  _ = decode(source) catch e {
    expect e.message.count("line ") == 1
    return
  }
}

test "a key that's repeated in one object is refused" {
  expect mistake_after(`"copies": 2`, `"copies": 2, "copies": 1`)
    == "line 29: groups[0].chains[0].copies: appears twice"
  twin = `"SR-400": {"voc_volts": 9, "vmp_volts": 8, "isc_amps": 1, "max_fuse_amps": 20, `
    + `"voc_percent_per_c": 0, "vmp_percent_per_c": 0, "isc_percent_per_c": 0}`
  expect mistake_after(`"SR-400": {`, twin + `, "SR-400": {`)
    == "line 13: panels.SR-400: appears twice"
}

test "a file that isn't JSON is refused" {
  expect mistake_with("fuse_sizes", "[10 15]")
    == "must be JSON, but has a syntax error at line 9, column 23"
  expect mistake_in("") == "line 1: must be JSON, but is empty"
  expect mistake_in([0xff]) == "the file isn't UTF-8 text"
}

const wire_json: Text = `"wire": {"length_m": 20, "heat_factor": 0.82, "bundle_factor": 0.8}`

type Owner = chain | group

fn Owner.roof_with(self, fields: Str) -> Text {
  if self is :chain { roof(chain: fields) } else { roof(group: fields) }
}

fn wire_mistake_with(field: Str, value: Str) -> Text {
  mistake_in(wired_example(roof(chain: wire_json), [(field, value)]))
}

fn wire_mistake_after(before: Str, after: Str) -> Text {
  mistake_in(replaced(wired_example(roof(chain: wire_json)), before, after))
}

test "a wire is read with the size that's submitted for it" {
  owner = each(Owner.all)
  design =
    read(wired_example(owner.roof_with(wire_json + `, "submitted": {"wire_size": "12 AWG"}`)))
  group = design.groups[0]
  wires = [group.chains[0].wire, group.wire]
  expect wires[1 - Int(owner)] is none
  expect wires[Int(owner)]?.route == Route { length_m: 20, heat_factor: 0.82, bundle_factor: 0.8 }
  expect wires[Int(owner)]?.submitted_size?.size.ohms_per_km == 6.5
}

test "every number for a wire has to be above 0" {
  field = each(
    "length_m",
    "heat_factor",
    "bundle_factor",
    "max_drop_percent",
    "8 AWG.amps",
    "12 AWG.ohms_per_km",
    "wire_amps",
    "drop_volts",
  )
  submitted = `, "submitted": {"wire_size": "12 AWG", "wire_amps": 19, "drop_volts": 3}`
  group = each(Owner.all).roof_with(wire_json + submitted)
  expect mistake_in(wired_example(group, [(field, each("0", "-1"))]))
    .ends_with(".{field}: must be more than 0")
}

test "a wire's factors go up to 1, and the percentage to 100" {
  excess = each("82", "1.000000001")
  wire = "line 23: groups[0].chains[0].wire"
  expect wire_mistake_with("heat_factor", excess) == "{wire}.heat_factor: can't be more than 1"
  expect wire_mistake_with("bundle_factor", excess) == "{wire}.bundle_factor: can't be more than 1"
  expect wire_mistake_with("max_drop_percent", "100.000000001")
    == "line 10: office.max_drop_percent: can't be more than 100"
  ends = [("heat_factor", "1"), ("bundle_factor", "1"), ("max_drop_percent", "100")]
  expect mistake_in(wired_example(roof(chain: wire_json), ends)) == "no mistake"
}

test "a wire or a size with a missing part is refused" {
  (part, field) = each(
    (`"length_m": 20,`, "length_m"),
    (`"heat_factor": 0.82,`, "heat_factor"),
    (`, "bundle_factor": 0.8`, "bundle_factor"),
    (`"amps": 55,`, "amps"),
    (`, "ohms_per_km": 6.5`, "ohms_per_km"),
  )
  expect wire_mistake_after(part, "").ends_with(".{field}: is needed")
}

test "the office needs a drop limit and a size, but only if there's a wire" {
  sizes = `, "wire_sizes": ` + wire_sizes_json
  no_sizes = "at least one size in the office's wire_sizes"
  cases: List<(Str, Str, Str)> = [
    (`"max_drop_percent": 2,`, "", "the office's max_drop_percent"),
    (sizes, "", no_sizes),
    (wire_sizes_json, `{}`, no_sizes),
  ]
  for (before, after, missing) in cases {
    expect wire_mistake_after(before, after) == "group \"Roof\", chain 1: a wire needs {missing}"
    expect mistake_in(replaced(wired_example(roof(group: wire_json)), before, after))
      == "group \"Roof\": a wire needs {missing}"
    expect mistake_in(replaced(wired_example(roof(group: `"wire": null`)), before, after))
      == "no mistake"
  }
}

test "a submitted wire size needs a wire, and a wire's figures need a size" {
  owner = each(Owner.all)
  expect mistake_in(wired_example(owner.roof_with(`"submitted": {"wire_size": "12 AWG"}`)))
    .ends_with("[0]: wire_size needs a wire")
  field = each("wire_amps", "drop_volts")
  expect mistake_in(
    wired_example(owner.roof_with("{wire_json}, \"submitted\": \{\"{field}\": 20}"))
  ).ends_with("[0].submitted: {field} needs a wire_size")
}

test "an unknown wire size is refused by name" {
  fields = wire_json + `, "submitted": {"wire_size": "12 awg"}`
  expect mistake_in(wired_example(each(Owner.all).roof_with(fields)))
    .ends_with(`: the wire_size "12 awg" isn't one of the wire_sizes`)
}

test "a wire size that's listed twice, or has an unknown field, is refused" {
  expect wire_mistake_after("8 AWG", "6 AWG").ends_with("appears twice")
  expect wire_mistake_after(`"amps": 55`, `"amps": 55, "color": 1`)
    .starts_with("office.wire_sizes.8 AWG.color: line 10")
}

test "numbers on the ends of the refused ranges get a worksheet" {
  lines = lines_of(example([
    ("isc_percent_per_c", "0.002"),
    ("voc_percent_per_c", "-0.05"),
    ("vmp_percent_per_c", "0"),
    ("highest_c", "60"),
  ]))
  expect lines.has("Highest voltage 49.5 V × (1 - 0.05% × (-13 - 25)) = 50.4405 V")
  expect lines.has("Lowest voltage 41.2 V × (1 + 0% × (90 - 25)) = 41.20 V")
  expect lines.has("Current 11.4 A × (1 + 0.002% × (90 - 25)) × 1.25 = 14.268525 A")
  expect lines.last() == "Result: PASS"
}

test "the slips that README.md calls undetectable aren't refused" {
  slip = each(
    ("voc_percent_per_c", "-0.134"),
    ("isc_percent_per_c", "0.0057"),
    ("10 AWG.ohms_per_km", "1.24"),
    ("breaker_sizes", "[20, 31,5, 40, 50, 60]"),
  )
  expect groups_printed_for(wired_example(roof(), [slip])).ends_with("Result: PASS")
}

// Changes one byte of the example, or cuts it short there.
test "a damaged application is refused or checked, and never panics" (position: u16, byte: u8?) {
  var source = example().into_bytes()
  index = Int(position) % source.size
  if byte is some(new_byte) { source[index] = new_byte } else { source.truncate(index) }
  design = read(source) catch Mistake(_) { return }
  expect report.render(design, design.worksheet()).contains("\nResult: ")
}

test "of two mistakes among the submitted figures, the first is reported" {
  fields = wire_json + `, "submitted": {"wire_size": "12 AWG", "wire_amps": 0, "color": 1}`
  expect mistake_in(wired_example(each(Owner.all).roof_with(fields)))
    .ends_with(".submitted.wire_amps: must be more than 0")
}
