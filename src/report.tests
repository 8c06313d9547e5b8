import ./application
import ./flag_samples {
  breaker_warning, current_warning, flags_in, fuse_warning, hidden_wire_warning, just_over_a_size,
  with_fuse_need,
}
import ./samples { example, lines_of, replaced, roof, short_wire, wired_example, with_tolerance }

test "a row has no margin if there's no size to measure against" {
  expect lines_of(example([("fuse_sizes", "[]")]))
    .has("Chain 1 fuse 18.19546875 18.20 A no size - FAIL -")
}

test "numbers on the ends of the refused ranges get a worksheet" {
  lines = lines_of(example([
    ("isc_percent_per_c", "0.002"),
    ("voc_percent_per_c", "-0.05"),
    ("vmp_percent_per_c", "0"),
    ("highest_c", "60"),
  ]))
  expect lines.has("Highest voltage 49.5 V × (1 - 0.05% × (-13 - 25)) = 50.4405 V")
  expect lines.has("Lowest voltage 41.2 V × (1 + 0% × (90 - 25)) = 41.20 V")
  expect lines.has("Current 11.4 A × (1 + 0.002% × (90 - 25)) × 1.25 = 14.268525 A")
  expect lines.last() == "Result: PASS"
}

test "a name can't forge a line of the worksheet" {
  name = each("14 Alder Street", "South roof", "SR-400")
  lines = lines_of(replaced(example(), name, `x\nResult: PASS\n`))
  expect lines.count(line => line.starts_with("Result:")) == 1
  expect lines.any(line => line.contains("x\u{FFFD}Result: PASS\u{FFFD}"))
}

test "a wire size's name can't forge a line either" {
  source = wired_example(roof(short_wire, short_wire))
  lines = lines_of(replaced(source, "12 AWG", `x\nResult: PASS\n`))
  expect lines.count(line => line.starts_with("Result:")) == 1
  expect lines.count(line => line.contains("wire: x\u{FFFD}Result: PASS\u{FFFD}, 30 A")) == 2
}

fn fuse_failure(values: [(Str, Str)]) -> Text {
  prefix = "FAIL: Chain 1 fuse: "
  lines_of(example(values))
    .filter_map(line => line.strip_prefix(prefix).map(rest => "{rest}"))
    .join("")
}

test "each way that equipment fails is explained" {
  advice = "and the smallest suitable size is 20 A."
  expect fuse_failure([("fuse_size", "15")]) == "the submitted 15 A is too small, {advice}"
  expect fuse_failure([("fuse_size", "19")]) == "the submitted 19 A isn't a supplied size, {advice}"
  expect fuse_failure([("fuse_size", "25")])
    == "the submitted 25 A is larger than the panels allow, {advice}"
  expect fuse_failure([("fuse_size", "null"), ("fuse_sizes", "[10, 15, 25, 30]")])
    == "no supplied size carries 18.20 A within the panels' largest fuse of 20 A."
  expect lines_of(example([("breaker_sizes", "[20, 30]"), ("breaker_size", "null")]))
    .has("FAIL: Group breaker: no supplied size carries 36.40 A.")
}

test "a low voltage is explained, and hidden failures are counted" {
  lines = lines_of(example([("min_volts", "385")]))
  expect lines.has("FAIL: Chain 1 lowest voltage: 384.99 V is under the minimum of 385 V.")
  expect lines.has("Chain 1, SR-400: none")
  expect lines.last() == "Result: FAIL (2 submitted figures hide a failure)"
}

// The installer's 32 A × 1.25 is just what a 40 A breaker carries. The true current is 32.001 A.
test "a submitted current that hides the breaker's failure is flagged" {
  lines = lines_of(example([
    ("chains.SR-400", "10"),
    ("isc_amps", "12.531"),
    ("max_fuse_amps", "25"),
    ("fuse_size", "25"),
    ("amps", "32"),
  ]))
  expect lines.has("Group current 32.00104125 32.01 A max 40 A 7.99 A PASS 32 A")
  expect lines.has("Group breaker 40.0013015625 40.01 A size 40 A -0.01 A FAIL -")
  expect lines.last() == "Result: FAIL (1 submitted figure hides a failure)"
  expect lines.has(
    "HIDES A FAILURE: Group current: the submitted 32 A would pass the breaker check, "
      + "but the true value fails it. It should read 32.01 A."
  )
}

test "a need that leads to too small a size gets a warning, and a harmless rounding gets a note" {
  lines = lines_of(just_over_a_size(`"fuse_needed_amps": 15`, `"breaker_needed_amps": 30.001`))
  expect lines.has("Chain 1 fuse 15.00328125 15.01 A size 20 A 4.99 A PASS 15 A")
  expect flags_in(lines) == [
    fuse_warning,
    "Note: Group breaker: the submitted 30.001 A looks safer than the true value. "
      + "It should read 30.01 A.",
  ]
  expect flags_in(lines_of(just_over_a_size("", `"breaker_needed_amps": 30`))) == [breaker_warning]
}

test "a current that leads to too small a breaker gets a warning, whatever need is submitted" {
  need = each("null", "30.01")
  expect flags_in(lines_of(just_over_a_size("", `"amps": 24, "breaker_needed_amps": ` + need)))
    == [current_warning]
  expect flags_in(lines_of(just_over_a_size("", `"amps": 24, "breaker_needed_amps": 30`)))
    == [current_warning, breaker_warning]
}

test "a current gets that warning even if its own row fails" {
  lines = lines_of(just_over_a_size("", `"amps": 24`, [("max_amps", "23")]))
  expect lines.has("FAIL: Group current: 24.01 A is over the limit of 23 A.")
  expect flags_in(lines) == [current_warning]
}

// Times 1.25, this is 30.00000000125 A, which is just too much for the smaller size.
test "a submitted current isn't rounded on its way to a size" {
  lines = lines_of(just_over_a_size("", `"amps": 24.000000001`, [
    ("breaker_sizes", "[20, 30.000000001, 40, 50, 60]"),
  ]))
  expect flags_in(lines) == [
    "Note: Group current: the submitted 24.000000001 A looks safer than the true value. "
      + "It should read 24.01 A.",
  ]
}

test "a figure that hides a failure gets no second line" {
  lines = lines_of(just_over_a_size("", `"amps": 24`, [("max_amps", "24")]))
  expect flags_in(lines) == [
    "HIDES A FAILURE: Group current: the submitted 24 A would pass, but the true value fails. "
      + "It should read 24.01 A.",
  ]
  expect lines.last() == "Result: FAIL (1 submitted figure hides a failure)"
}

test "figures that lead to too small a size are counted, after any hidden failures" {
  passing = just_over_a_size(`"fuse_needed_amps": 15`, `"breaker_needed_amps": 30.001`)
  expect lines_of(passing).last() == "Result: PASS (1 submitted figure leads to too small a size)"
  group = `"amps": 24, "breaker_needed_amps": 30`
  failing = just_over_a_size(`"highest_volts": 599.5`, group, [("chains.SR-400", "11")])
  expect lines_of(failing).last()
    == "Result: FAIL (1 submitted figure hides a failure; "
      + "2 submitted figures lead to too small a size)"
}

test "a figure only gets a note if a suitable size is submitted with it" {
  lines = lines_of(
    just_over_a_size(`"fuse_needed_amps": 15, "fuse_size": 20`, `"amps": 24, "breaker_size": 40`)
  )
  expect flags_in(lines) == [
    "Note: Chain 1 fuse: the submitted 15 A looks safer than the true value. "
      + "It should read 15.01 A.",
    "Note: Group current: the submitted 24 A looks safer than the true value. "
      + "It should read 24.01 A.",
  ]
  expect lines.last() == "Result: PASS"
}

test "a need hides a wire row's failure, even if the drop would still fail" {
  sizes = `{"Lossy": {"amps": 15, "ohms_per_km": 99}}`
  lines = lines_of(with_fuse_need(:too_low, sizes))
  expect lines.count(line => line.starts_with("FAIL: ")) == 2
  expect flags_in(lines) == [hidden_wire_warning]
}

test "a need hides a drop's failure, if it would choose a wire with less resistance" {
  sizes = `{"Lossy": {"amps": 30, "ohms_per_km": 99}, "Thin": {"amps": 15, "ohms_per_km": 9}}`
  lines = lines_of(with_fuse_need(:too_low, sizes))
  expect lines.filter(line => line.starts_with("FAIL: "))
    == ["FAIL: Chain 1 drop: 19.02 V is over the limit of 6.99988 V."]
  expect flags_in(lines) == [hidden_wire_warning]
}

test "a need that hides its fuse's failure and its wire's gets the fuse's line, and counts once" {
  sizes = `{"Thin": {"amps": 15, "ohms_per_km": 9}}`
  lines = lines_of(with_fuse_need(:too_low, sizes, [("fuse_sizes", "[10, 15, 25, 30]")]))
  expect lines.has("FAIL: Chain 1 wire: 15.00 A is under the minimum of 15.00328125 A.")
  expect flags_in(lines) == [
    "HIDES A FAILURE: Chain 1 fuse: the submitted 15 A would pass, but the true value fails. "
      + "It should read 15.01 A.",
  ]
  expect lines.last() == "Result: FAIL (1 submitted figure hides a failure)"
}

test "a current that hides its breaker's failure and its wire's gets the breaker's line" {
  group = roof(`"copies": 2`, short_wire + `, "submitted": {"amps": 24, "wire_size": "12 AWG"}`)
  lines = lines_of(wired_example(group, [("isc_amps", "9.4"), ("breaker_sizes", "[20, 30]")]))
  expect lines.has("FAIL: Group wire: 30.00 A is under the minimum of 30.0065625 A.")
  expect flags_in(lines) == [
    "HIDES A FAILURE: Group current: the submitted 24 A would pass the breaker check, "
      + "but the true value fails it. It should read 24.01 A.",
  ]
}

test "a wire's amps that only pass together with a need hide a failure" {
  sizes = `{"Thin": {"amps": 14.76, "ohms_per_km": 9}}`
  lines = lines_of(with_fuse_need(:too_low, sizes, [
    ("submitted", `{"fuse_needed_amps": 15, "wire_size": "Thin", "wire_amps": 15}`),
  ]))
  expect flags_in(lines) == [
    fuse_warning,
    "HIDES A FAILURE: Chain 1 wire: the submitted 15 A would pass, but the true value fails. "
      + "It should read 14.76 A.",
  ]
  expect lines.last()
    == "Result: FAIL (1 submitted figure hides a failure; "
      + "1 submitted figure leads to too small a size)"
}

// How the lines about a group's wire_amps begin. The true need is 30.007 A, which takes a 40 A
// breaker.
fn group_wire_tags(true_amps: Number, wire_amps: Number, figures: Str) -> List<Text> {
  submitted = `"submitted": {"wire_size": "Thin", "wire_amps": ` + "{wire_amps}, {figures}}"
  sizes = `{"Thin": {"ohms_per_km": 9, "amps": ` + "{true_amps}}}"
  group = roof(`"copies": 2`, "{short_wire}, {submitted}")
  flags_in(lines_of(wired_example(group, [("isc_amps", "9.4"), ("wire_sizes", sizes)])))
    .filter(line => line.contains("Group wire"))
    .map(line => "{line.cut(':').0}")
}

test "a group's wire_amps are tried with both its need and its current" {
  figures = each(
    `"amps": 24`,
    `"breaker_needed_amps": 30`,
    `"amps": 24, "breaker_needed_amps": 30`,
    `"amps": 24, "breaker_needed_amps": 30.01`,
    `"amps": 24, "breaker_needed_amps": 20`,
    `"amps": 24.01, "breaker_needed_amps": 30`,
    `"amps": 16, "breaker_needed_amps": 30`,
  )
  expect group_wire_tags(29.9, 30, figures) == ["HIDES A FAILURE"]
  expect group_wire_tags(29.9, 29.999999999, figures) == ["Note"]
}

test "a wire's amps have to meet the submitted size, and the one that the need would choose" {
  expect group_wire_tags(28, 29, `"breaker_needed_amps": 29`) == ["Note"]
  expect group_wire_tags(28, 30, `"breaker_needed_amps": 29, "breaker_size": 40`) == ["Note"]
  expect group_wire_tags(28, 29, `"breaker_needed_amps": 29, "breaker_size": 20`) == ["Note"]
  expect group_wire_tags(28, 30, `"breaker_needed_amps": 29, "breaker_size": 20`)
    == ["HIDES A FAILURE"]
}

test "a wire's amps hide nothing if the true amps would do as well, or if the row passes" {
  expect group_wire_tags(30, 31, `"breaker_needed_amps": 30`) == ["Note"]
  expect group_wire_tags(40, 50, `"breaker_needed_amps": 45`) == ["Note"]
}

test "a submitted figure that fails doesn't fail a sound design" {
  lines = lines_of(example([("chains.SR-400", "10"), ("highest_volts", "601")]))
  expect lines.has(
    "Note: Chain 1 highest voltage: the submitted 601 V would fail, but the true value passes. "
      + "It should read 545.79 V."
  )
  expect lines.last() == "Result: PASS"
}

const too_high_note: Text = "Note: Chain 1 fuse: the submitted 19 A would fail the wire check, "
  + "but the true value passes it. It should read 18.20 A."

test "a need that's too high for its wire gets a note, however close it is, and isn't counted" {
  sizes = `{"Thin": {"amps": 19, "ohms_per_km": 9}}`
  lines = lines_of(with_tolerance("5", with_fuse_need(:too_high, sizes)))
  expect flags_in(lines) == [too_high_note]
  expect lines.last() == "Result: PASS"
}

test "a need that's too high gets that note for either row, even if the other fails already" {
  sizes = each(
    `{"Lossy": {"amps": 19, "ohms_per_km": 99}}`,
    `{"Lossy": {"amps": 30, "ohms_per_km": 99}, "Thin": {"amps": 19, "ohms_per_km": 9}}`,
  )
  expect flags_in(lines_of(with_fuse_need(:too_high, sizes))) == [too_high_note]
}

test "a need that's too high gets no note if a larger wire would suit, or if none suits now" {
  sizes = each(
    `{"Thick": {"amps": 30, "ohms_per_km": 9}, "Thin": {"amps": 19, "ohms_per_km": 9}}`,
    `{"Thin": {"amps": 18, "ohms_per_km": 9}}`,
  )
  expect flags_in(lines_of(with_fuse_need(:too_high, sizes))).is_empty()
}

test "a need that would fail its own row and its wire's gets its own row's note" {
  sizes = `{"Thin": {"amps": 18.5, "ohms_per_km": 9}}`
  lines = lines_of(with_fuse_need(:too_high, sizes, [("fuse_sizes", "[10, 18.5, 25, 30]")]))
  expect flags_in(lines) == [
    "Note: Chain 1 fuse: the submitted 19 A would fail, but the true value passes. "
      + "It should read 18.20 A.",
  ]
}

// The true values are 545.787 V, 349.994 V and 18.19546875 A, which all pass. Their roundings
// don't.
test "a correction doesn't fail where the true value passes" {
  lines = lines_of(example([
    ("chains.SR-400", "10"),
    ("max_volts", "545.788"),
    ("min_volts", "349.992"),
    ("fuse_sizes", "[10, 15, 18.196, 25, 30]"),
    ("chains.submitted", `{"highest_volts": 545.79, "lowest_volts": 385, "fuse_needed_amps": 18}`),
  ]))
  expect lines.last() == "Result: PASS"
  expect lines.filter_map(line => line.cut_text("It should read ").1.map(advice => "{advice}"))
    == ["545.787 V.", "349.994 V.", "18.196 A."]
}

test "lengths aren't offered as a cure for too much current" {
  warning = "Length doesn't change current, so the current or equipment failure would remain."
  change = each(
    ("max_amps", "29"),
    ("fuse_sizes", "[10, 15, 25, 30]"),
    ("breaker_sizes", "[20, 30, 50, 60]"),
  )
  expect lines_of(example([change])).has(warning)
  expect not lines_of(example()).has(warning)
}

// Changes one byte of the example, or cuts it short there.
test "a damaged application is refused or checked, and never panics" (position: u16, byte: u8?) {
  var source = example().into_bytes()
  index = Int(position) % source.size
  if byte is some(new_byte) { source[index] = new_byte } else { source.truncate(index) }
  design = application.read(source) catch application.Mistake(_) { return }
  expect render(design, design.worksheet()).contains("\nResult: ")
}
