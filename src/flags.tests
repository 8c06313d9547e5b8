// Which line a submitted figure gets. Figures that are tried on a wire are in wire_flags.tests.
import ./flag_samples { breaker_warning, current_warning, flags_in, fuse_warning, just_over_a_size }
import ./samples { at_least, at_most, check_of, example, lines_of, two_fuses }

fn flag_of(value: Number, take limit: checks.Limit, submitted: Number? = none) -> Flag? {
  check = check_of(value, limit, submitted)
  Figure { check }.flag()
}

test "a figure that hides a failure is flagged" {
  expect flag_of(600.001, at_most(600), 600) == :hides_failure
  expect flag_of(199.999, at_least(200), 200) == :hides_failure
  expect flag_of(15.004, two_fuses(15), 15) == :hides_failure
  expect flag_of(20.004, two_fuses(none), 20) == :hides_failure
}

test "other figures are flagged only if they mislead" {
  expect flag_of(599.9, at_most(600), 601) == :false_alarm
  expect flag_of(599.94, at_most(600), 599.9) == :too_favorable
  expect flag_of(610, at_most(600), 605) == :too_favorable
  expect flag_of(210.06, at_least(200), 210.1) == :too_favorable
  expect flag_of(599.94, at_most(600), each(599.94, 600)) is none
  expect flag_of(610, at_most(600)) is none
}

// The installer's 32 A × 1.25 is just what a 40 A breaker carries. The true current is 32.001 A.
test "a submitted current that hides the breaker's failure is flagged" {
  lines = lines_of(example([
    ("chains.SR-400", "10"),
    ("isc_amps", "12.531"),
    ("max_fuse_amps", "25"),
    ("fuse_size", "25"),
    ("amps", "32"),
  ]))
  expect lines.has("Group current 32.00104125 32.01 A max 40 A 7.99 A PASS 32 A")
  expect lines.has("Group breaker 40.0013015625 40.01 A size 40 A -0.01 A FAIL -")
  expect lines.last() == "Result: FAIL (1 submitted figure hides a failure)"
  expect lines.has(
    "HIDES A FAILURE: Group current: the submitted 32 A would pass the breaker check, "
      + "but the true value fails it. It should read 32.01 A."
  )
}

test "a figure that hides a failure gets no second line" {
  lines = lines_of(just_over_a_size("", `"amps": 24`, [("max_amps", "24")]))
  expect flags_in(lines) == [
    "HIDES A FAILURE: Group current: the submitted 24 A would pass, but the true value fails. "
      + "It should read 24.01 A.",
  ]
  expect lines.last() == "Result: FAIL (1 submitted figure hides a failure)"
}

test "a need that leads to too small a size gets a warning, and a harmless rounding gets a note" {
  lines = lines_of(just_over_a_size(`"fuse_needed_amps": 15`, `"breaker_needed_amps": 30.001`))
  expect lines.has("Chain 1 fuse 15.00328125 15.01 A size 20 A 4.99 A PASS 15 A")
  expect flags_in(lines) == [
    fuse_warning,
    "Note: Group breaker: the submitted 30.001 A looks safer than the true value. "
      + "It should read 30.01 A.",
  ]
  expect flags_in(lines_of(just_over_a_size("", `"breaker_needed_amps": 30`))) == [breaker_warning]
}

test "a current that leads to too small a breaker gets a warning, whatever need is submitted" {
  need = each("null", "30.01")
  expect flags_in(lines_of(just_over_a_size("", `"amps": 24, "breaker_needed_amps": ` + need)))
    == [current_warning]
  expect flags_in(lines_of(just_over_a_size("", `"amps": 24, "breaker_needed_amps": 30`)))
    == [current_warning, breaker_warning]
}

test "a current gets that warning even if its own row fails" {
  lines = lines_of(just_over_a_size("", `"amps": 24`, [("max_amps", "23")]))
  expect lines.has("FAIL: Group current: 24.01 A is over the limit of 23 A.")
  expect flags_in(lines) == [current_warning]
}

// Times 1.25, this is 30.00000000125 A, which is just too much for the smaller size.
test "a submitted current isn't rounded on its way to a size" {
  lines = lines_of(just_over_a_size("", `"amps": 24.000000001`, [
    ("breaker_sizes", "[20, 30.000000001, 40, 50, 60]"),
  ]))
  expect flags_in(lines) == [
    "Note: Group current: the submitted 24.000000001 A looks safer than the true value. "
      + "It should read 24.01 A.",
  ]
}

test "figures that lead to too small a size are counted, after any hidden failures" {
  passing = just_over_a_size(`"fuse_needed_amps": 15`, `"breaker_needed_amps": 30.001`)
  expect lines_of(passing).last() == "Result: PASS (1 submitted figure leads to too small a size)"
  group = `"amps": 24, "breaker_needed_amps": 30`
  failing = just_over_a_size(`"highest_volts": 599.5`, group, [("chains.SR-400", "11")])
  expect lines_of(failing).last()
    == "Result: FAIL (1 submitted figure hides a failure; "
      + "2 submitted figures lead to too small a size)"
}

test "a figure only gets a note if a suitable size is submitted with it" {
  lines = lines_of(
    just_over_a_size(`"fuse_needed_amps": 15, "fuse_size": 20`, `"amps": 24, "breaker_size": 40`)
  )
  expect flags_in(lines) == [
    "Note: Chain 1 fuse: the submitted 15 A looks safer than the true value. "
      + "It should read 15.01 A.",
    "Note: Group current: the submitted 24 A looks safer than the true value. "
      + "It should read 24.01 A.",
  ]
  expect lines.last() == "Result: PASS"
}

test "a submitted figure that fails doesn't fail a sound design" {
  lines = lines_of(example([("chains.SR-400", "10"), ("highest_volts", "601")]))
  expect lines.has(
    "Note: Chain 1 highest voltage: the submitted 601 V would fail, but the true value passes. "
      + "It should read 545.79 V."
  )
  expect lines.last() == "Result: PASS"
}
