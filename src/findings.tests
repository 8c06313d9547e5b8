import ./samples { example, lines_of }

fn fuse_failure(values: [(Str, Str)]) -> Text {
  prefix = "FAIL: Chain 1 fuse: "
  lines_of(example(values))
    .filter_map(line => line.strip_prefix(prefix).map(rest => "{rest}"))
    .join("")
}

test "each way that equipment fails is explained" {
  advice = "and the smallest suitable size is 20 A."
  expect fuse_failure([("fuse_size", "15")]) == "the submitted 15 A is too small, {advice}"
  expect fuse_failure([("fuse_size", "19")]) == "the submitted 19 A isn't a supplied size, {advice}"
  expect fuse_failure([("fuse_size", "25")])
    == "the submitted 25 A is larger than the panels allow, {advice}"
  expect fuse_failure([("fuse_size", "null"), ("fuse_sizes", "[10, 15, 25, 30]")])
    == "no supplied size carries 18.20 A within the panels' largest fuse of 20 A."
  expect lines_of(example([("breaker_sizes", "[20, 30]"), ("breaker_size", "null")]))
    .has("FAIL: Group breaker: no supplied size carries 36.40 A.")
}

test "a low voltage is explained, and hidden failures are counted" {
  lines = lines_of(example([("min_volts", "385")]))
  expect lines.has("FAIL: Chain 1 lowest voltage: 384.99 V is under the minimum of 385 V.")
  expect lines.has("Chain 1, SR-400: none")
  expect lines.last() == "Result: FAIL (2 submitted figures hide a failure)"
}
