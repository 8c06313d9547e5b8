fn check_of(value: Number, take limit: Limit, submitted: Number? = none) -> Check {
  Check { value: Exact.of(value), limit, submitted }
}

fn summary(check: Check) -> Text {
  margin = check.printed_margin()?.text() else "none"
  "{check.printed_value().text()} {margin} {check.passes()}"
}

fn at_most(highest: Number) -> Limit { :at_most(Exact.of(highest)) }
fn at_least(lowest: Number) -> Limit { :at_least(Exact.of(lowest)) }

fn fuses(submitted_size: Number?) -> Limit {
  :carried_by(Equipment { kind: :fuse, sizes: [15, 20], largest_allowed: none, submitted_size })
}

test "values and margins are rounded toward caution" {
  expect summary(check_of(599.991, at_most(600))) == "600.00 0.00 true"
  expect summary(check_of(600, at_most(600))) == "600.00 0.00 true"
  expect summary(check_of(600.001, at_most(600))) == "600.01 -0.01 false"
  expect summary(check_of(200.009, at_least(200))) == "200.00 0.00 true"
  expect summary(check_of(199.999, at_least(200))) == "199.99 -0.01 false"
}

test "rounding doesn't fail a value that passes" {
  expect summary(check_of(600.001, at_most(600.005))) == "600.01 0.00 true"
}

test "a current is measured against the size in use" {
  expect summary(check_of(15.004, fuses(none))) == "15.01 4.99 true"
  expect summary(check_of(15.004, fuses(15))) == "15.01 -0.01 false"
  expect summary(check_of(15.004, fuses(17))) == "15.01 none false"
  expect summary(check_of(20.004, fuses(none))) == "20.01 none false"
}

test "a figure that hides a failure is flagged" {
  expect check_of(600.001, at_most(600), 600).flag() == :hides_failure
  expect check_of(199.999, at_least(200), 200).flag() == :hides_failure
  expect check_of(15.004, fuses(15), 15).flag() == :hides_failure
  expect check_of(20.004, fuses(none), 20).flag() == :hides_failure
}

test "other figures are flagged only if they mislead" {
  expect check_of(599.9, at_most(600), 601).flag() == :false_alarm
  expect check_of(599.94, at_most(600), 599.9).flag() == :too_favorable
  expect check_of(610, at_most(600), 605).flag() == :too_favorable
  expect check_of(210.06, at_least(200), 210.1).flag() == :too_favorable
  expect check_of(599.94, at_most(600), each(599.94, 600)).flag() is none
  expect check_of(610, at_most(600)).flag() is none
}

test "a limit can have more places than a number that's entered" {
  limit = Exact.product(0.999999999, 0.999999999)
  expect summary(check_of(0.999999998, :at_most(limit))) == "1.00 0.00 true"
  expect summary(check_of(0.999999998, :at_least(limit))) == "0.99 -0.01 false"
}
