import ./samples { at_least, at_most, check_of, two_fuses }

fn summary(check: Check) -> Text {
  margin = check.printed_margin()?.text() else "none"
  "{check.printed_value().text()} {margin} {check.passes()}"
}

test "values and margins are rounded toward caution" {
  expect summary(check_of(599.991, at_most(600))) == "600.00 0.00 true"
  expect summary(check_of(600, at_most(600))) == "600.00 0.00 true"
  expect summary(check_of(600.001, at_most(600))) == "600.01 -0.01 false"
  expect summary(check_of(200.009, at_least(200))) == "200.00 0.00 true"
  expect summary(check_of(199.999, at_least(200))) == "199.99 -0.01 false"
}

test "rounding doesn't fail a value that passes" {
  expect summary(check_of(600.001, at_most(600.005))) == "600.01 0.00 true"
}

test "a current is measured against the size in use" {
  expect summary(check_of(15.004, two_fuses(none))) == "15.01 4.99 true"
  expect summary(check_of(15.004, two_fuses(15))) == "15.01 -0.01 false"
  expect summary(check_of(15.004, two_fuses(17))) == "15.01 none false"
  expect summary(check_of(20.004, two_fuses(none))) == "20.01 none false"
}

test "a limit can have more places than a number that's entered" {
  limit = Exact.product(0.999999999, 0.999999999)
  expect summary(check_of(0.999999998, :at_most(limit))) == "1.00 0.00 true"
  expect summary(check_of(0.999999998, :at_least(limit))) == "0.99 -0.01 false"
}
