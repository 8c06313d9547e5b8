import ./samples {
  example, groups_printed_for, lines_of, replaced, roof, short_wire, wired_example,
}

test "a row has no margin if there's no size to measure against" {
  expect lines_of(example([("fuse_sizes", "[]")]))
    .has("Chain 1 fuse 18.19546875 18.20 A no size - FAIL -")
}

test "a name can't forge a line of the worksheet" {
  name = each("14 Alder Street", "South roof", "SR-400")
  lines = lines_of(replaced(example(), name, `x\nResult: PASS\n`))
  expect lines.count(line => line.starts_with("Result:")) == 1
  expect lines.any(line => line.contains("x\u{FFFD}Result: PASS\u{FFFD}"))
}

test "a wire size's name can't forge a line either" {
  source = wired_example(roof(short_wire, short_wire))
  lines = lines_of(replaced(source, "12 AWG", `x\nResult: PASS\n`))
  expect lines.count(line => line.starts_with("Result:")) == 1
  expect lines.count(line => line.contains("wire: x\u{FFFD}Result: PASS\u{FFFD}, 30 A")) == 2
}

test "a line break in a group's name is printed as a replacement character" {
  source = example([
    ("groups", `[{"name": "Roof\nResult: PASS", "chains": [{"panels": {"SR-400": 11}}]}]`),
  ])
  expect groups_printed_for(source) == """
    Group Roof\u{FFFD}Result: PASS
      Chain 1: 11 × SR-400

      Check                      Unrounded   Rounded      Limit    Margin  Result  Submitted
      Chain 1 highest voltage     600.3657  600.37 V  max 600 V   -0.37 V  FAIL            -
      Chain 1 lowest voltage      384.9934  384.99 V  min 200 V  184.99 V  PASS            -
      Chain 1 fuse             18.19546875   18.20 A  size 20 A    1.80 A  PASS            -
      Group current              14.556375   14.56 A   max 40 A   25.44 A  PASS            -
      Group breaker            18.19546875   18.20 A  size 20 A    1.80 A  PASS            -

      FAIL: Chain 1 highest voltage: 600.37 V is over the limit of 600 V.

      Chain lengths that pass the voltage limits
        Chain 1, SR-400: 6 to 10

    Result: FAIL
    """
}
