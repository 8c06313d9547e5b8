import ./exact
import ./samples { example }

fn mistake_in(source: [u8]) -> Text {
  _ = read(source) catch e { return e.message }
  "no mistake"
}

fn mistake_after(before: Str, after: Str) -> Text { mistake_in(example([(before, after)])) }

test "the example is read" {
  design = read(example())
  chain = design.groups[0].chains[0]
  expect design.title == "14 Alder Street"
  expect (chain.runs[0].count, chain.copies) == (11, 2)
  expect chain.runs[0].figures.highest_volts.text() == "54.5787"
  expect chain.submitted.fuse_size == 20
}

test "an impossible panel is refused" {
  panel = "panels.SR-400"
  expect mistake_after("-0.27", "0.27")
    == "line 18: {panel}.voc_percent_per_c: can't be positive: is its minus sign missing?"
  expect mistake_after("-0.35", "0.35")
    == "line 19: {panel}.vmp_percent_per_c: can't be positive: is its minus sign missing?"
  expect mistake_after("0.05", "-0.05") == "line 20: {panel}.isc_percent_per_c: can't be negative"
  expect mistake_after("41.2", "51.2") == "line 13: {panel}: vmp_volts is above voc_volts"
  expect mistake_after("49.5", "0") == "line 14: {panel}.voc_volts: must be more than 0"
}

test "a voltage coefficient that looks like a fraction is refused" {
  number = each("-0.0027", "-0.027", "-0.049999999", "-0.000000001", "-27e-4", `"-0.0027"`)
  advice = "must be in percent per °C (-0.05 or below, or 0): is it a fraction?"
  expect mistake_after("-0.27", number) == "line 18: panels.SR-400.voc_percent_per_c: {advice}"
  expect mistake_after("-0.35", number) == "line 19: panels.SR-400.vmp_percent_per_c: {advice}"
}

test "a current coefficient that looks like a fraction is refused" {
  expect mistake_after("0.05", each("0.0005", "0.001999999", "0.000000001"))
    == "line 20: panels.SR-400.isc_percent_per_c: "
      + "must be in percent per °C (0.002 or above, or 0): is it a fraction?"
}

test "a highest temperature that looks like °F is refused" {
  expect mistake_after("38,", each("100,", "60.000000001,", "9223372036,"))
    == "line 3: site.highest_c: must be in °C (60 or below): is it in °F?"
}

test "the ends of the refused ranges are accepted as they were entered" {
  voltage: exact.Number = each(-0.05, 0)
  current: exact.Number = each(0.002, 0)
  design = read(example([
    ("0.05", "{current}"),
    ("-0.27", "{voltage}"),
    ("-0.35", "{voltage}"),
    ("38,", "60,"),
  ]))
  panel = design.groups[0].chains[0].runs[0].figures.panel
  expect panel.voc_percent_per_c == voltage and panel.vmp_percent_per_c == voltage
  expect panel.isc_percent_per_c == current and design.site.highest_c == 60
}

const impossible_panel: Text =
  `panel "SR-400": a rating falls to 0 or below at these temperatures, `
    + "or vmp_volts ends up above voc_volts, so check its coefficients"

test "a coefficient that takes a rating to 0 at either extreme is refused" {
  expect mistake_after("-0.35", "-35") == impossible_panel
  expect mistake_after("-0.27", "-2.7") == impossible_panel  // when it's hot
  expect mistake_after("0.05", "5") == impossible_panel      // when it's cold
}

// When it's coldest, this chain's open-circuit voltage works out at 596.115 V, which is within the
// limit of 600 V, and its maximum-power voltage at 606.8348 V.
test "a panel whose working voltage overtakes its open-circuit voltage is refused" {
  changes = [("49.5", "45"), ("-0.27", "-0.05"), (": 11 ", ": 13 ")]
  expect mistake_in(example(changes)) == impossible_panel
  expect mistake_after("-0.27", "-0.72") == impossible_panel  // when it's hot
}

test "a number that can't be held exactly is refused, and not rounded" {
  expect mistake_after("49.5", "49.5000000001").ends_with("at most 9 digits after the point")
  expect mistake_after("49.5", "1e30").ends_with("is out of range")
}

test "an impossible site or office is refused" {
  expect mistake_after("-13", "39") == "line 3: site: lowest_c is above highest_c"
  expect mistake_after("-13", "-300") == "line 3: site.lowest_c: is below absolute zero"
  expect mistake_after(": 30 ", ": 9223372036 ") == "line 3: site: the panels are too hot to add up"
  expect mistake_after(": 200", ": 601") == "line 4: office: min_volts is above max_volts"
  expect mistake_after("1.25", "0.8") == "line 8: office.safety_factors.current: must be at least 1"
  expect mistake_after("[10,", "[-10,") == "line 9: office.fuse_sizes[0]: must be more than 0"
  expect mistake_after("[20,", "[0,") == "line 10: office.breaker_sizes[0]: must be more than 0"
  expect mistake_after(": 200", ": -1") == "line 6: office.min_volts: can't be negative"
  expect mistake_after(": 30 ", ": -1 ") == "line 3: site.panel_heating_c: can't be negative"
  expect mistake_after("1.25 }", "0.99 }")
    == "line 8: office.safety_factors.equipment: must be at least 1"
}

test "every rating, size, submitted figure and upper limit has to be above 0" {
  (before, field) = each(
    (`"max_volts": 600`, "max_volts"),
    (`"max_amps": 40`, "max_amps"),
    (`"vmp_volts": 41.2`, "vmp_volts"),
    (`"isc_amps": 11.4`, "isc_amps"),
    (`"max_fuse_amps": 20`, "max_fuse_amps"),
    (`"highest_volts": 599.5`, "highest_volts"),
    (`"lowest_volts": 385`, "lowest_volts"),
    (`"fuse_size": 20`, "fuse_size"),
    (`"fuse_size": 20`, "fuse_needed_amps"),
    (`"amps": 29.12`, "amps"),
    (`"breaker_size": 40`, "breaker_size"),
    (`"breaker_size": 40`, "breaker_needed_amps"),
  )
  expect mistake_after(before, "\"{field}\": {each(0, -1)}")
    .ends_with(".{field}: must be more than 0")
}

test "a chain needs whole panels of known models" {
  panels = "line 28: groups[0].chains[0].panels"
  expect mistake_after(": 11 ", ": 0 ") == "{panels}.SR-400: must be at least 1"
  expect mistake_after(": 11 ", ": 1.5 ") == "{panels}.SR-400: must be a whole number"
  expect mistake_after(": 2,", ": 0,") == "line 29: groups[0].chains[0].copies: must be at least 1"
  expect mistake_after(`"SR-400": 11`, "") == "{panels}: can't be empty"
  expect mistake_after(": 11 ", `: 11, "SR-400": 1`) == "{panels}.SR-400: appears twice"
  expect mistake_after(`"SR-400": 11`, `"SR-40": 11`)
    == `group "South roof", chain 1: "SR-40" isn't one of the panels`
}

test "an application with nothing to check is refused" {
  (start, _) = example().cut_text(`"groups"`)
  expect mistake_in(start + `"groups": []}`) == "line 23: groups: can't be empty"
  expect mistake_in(start + `"groups": [{"name": "a", "chains": []}]}`)
    == "line 23: groups[0].chains: can't be empty"
}

test "a misspelled or missing name is refused" {
  expect mistake_after("copies", "copys").starts_with("groups[0].chains[0].copys: line 29")
  expect mistake_after(`, "panel_heating_c": 30`, "") == "line 3: site.panel_heating_c: is needed"
}

test "a nearly right name is refused with its line, once" {
  expect mistake_after("fuse_size\"", "fuse_sise\"")
    == "groups[0].chains[0].submitted.fuse_sise: line 30: "
      + "fuse_sise isn't allowed here. Did you mean fuse_size?"
}

test "whichever byte is dropped, a mistake in the JSON gives its line exactly once" {
  var source = example().into_bytes()
  _ = source.remove(each(0..source.size))
  _ = decode(source) catch e {
    expect e.message.count("line ") == 1
    return
  }
}

test "a key that's repeated in one object is refused" {
  expect mistake_after(`"copies": 2`, `"copies": 2, "copies": 1`)
    == "line 29: groups[0].chains[0].copies: appears twice"
  twin = `"SR-400": {"voc_volts": 9, "vmp_volts": 8, "isc_amps": 1, "max_fuse_amps": 20, `
    + `"voc_percent_per_c": 0, "vmp_percent_per_c": 0, "isc_percent_per_c": 0}`
  expect mistake_after(`"SR-400": {`, twin + `, "SR-400": {`)
    == "line 13: panels.SR-400: appears twice"
}

test "a file that isn't JSON is refused" {
  expect mistake_after("[10,", "[10") == "must be JSON, but has a syntax error at line 9, column 23"
  expect mistake_in("") == "line 1: must be JSON, but is empty"
  expect mistake_in([0xff]) == "the file isn't UTF-8 text"
}
