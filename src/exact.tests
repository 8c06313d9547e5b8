test "text has every digit, and at least two places" {
  expect Exact.of(0).text() == "0.00"
  expect Exact.of(600).text() == "600.00"
  expect Exact.of(-0.5).text() == "-0.50"
  expect Exact.of(0.000000001).text() == "0.000000001"
  expect Exact.of(9_000_000_000).times(Int.max_value()).text() == "83010348331692982263000000000.00"
  expect Exact { units: big.Integer.from_int(-1) }.text() == "-0.{"0".repeat(49)}1"
}

test "text reads back as the same number" (number: Number) {
  expect Number.read(Exact.of(number).text()) == number
}

test "the smallest excess is rounded up, and the smallest shortfall down" {
  smallest = Exact { units: big.Integer.from_int(1) }
  expect Exact.of(600).plus(smallest).rounded_up().text() == "600.01"
  expect Exact.of(600).minus(smallest).rounded_down().text() == "599.99"
  expect Exact.of(0).minus(smallest).rounded_down().text() == "-0.01"
  expect Exact.of(0).minus(smallest).rounded_up().text() == "0.00"
}

test "rounding agrees with the standard library's" (number: Number) {
  if number.round(2, :floor) is some(down) {
    expect Exact.of(number).rounded_down() == Exact.of(down)
  }

  if number.round(2, :ceiling) is some(up) { expect Exact.of(number).rounded_up() == Exact.of(up) }
}

test "thousandths keep every digit" {
  expect Exact.of(11.6451).thousandths(20, 4.07).text() == "0.94791114"
  smallest = Exact { units: big.Integer.from_int(billion * billion).mul_int(1000) }
  expect smallest.thousandths(0.000000001, 0.000000003).text() == "0.{"0".repeat(49)}3"
}

test "a percentage is taken of the other number, on either side of it" {
  expect Exact.of(each(95, 100, 105)).is_within(5, Exact.of(100))
  expect not Exact.of(100).is_within(5, Exact.of(95))
  smallest = Exact { units: big.Integer.from_int(1) }
  expect not Exact.of(95).is_within(5, Exact.of(100).plus(smallest))
  expect not Exact.of(105).is_within(5, Exact.of(100).minus(smallest))
}

test "a quotient is rounded up in the last place, and only if it has to be" {
  expect Exact.of(1).divided_rounding_up(3).text() == "0.{"3".repeat(49)}4"
  expect Exact.of(-1).divided_rounding_up(3).text() == "-0.{"3".repeat(50)}"
  expect Exact.of(1).divided_rounding_up(8).text() == "0.125"
}
