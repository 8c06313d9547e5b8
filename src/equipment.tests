const fuses = Equipment {
  kind: :fuse,
  sizes: [25, 15, 20, 15],
  largest_allowed: 20,
  submitted_size: none,
}

test "the smallest size that carries the current is chosen, from an unsorted list" {
  expect fuses.size_in_use(Exact.of(1)) == 15
  expect fuses.size_in_use(Exact.of(15)) == 15
  expect fuses.size_in_use(Exact.of(15.000000001)) == 20
}

test "no size is chosen above the largest allowed, or from an empty list" {
  expect fuses.size_in_use(Exact.of(20.001)) is none
  expect Equipment { ..fuses, largest_allowed: none }.size_in_use(Exact.of(20.001)) == 25
  expect Equipment { ..fuses, sizes: [] }.size_in_use(Exact.of(1)) is none
}

test "a submitted size is used even if it's too small, but not if it isn't permitted" {
  expect Equipment { ..fuses, submitted_size: 15 }.size_in_use(Exact.of(16)) == 15
  expect Equipment { ..fuses, submitted_size: 17 }.size_in_use(Exact.of(16)) is none
  expect Equipment { ..fuses, submitted_size: 25 }.size_in_use(Exact.of(16)) is none
  expect fuses.objection_to(17) == :not_standard
  expect fuses.objection_to(25) == :too_large
}

test "a figure falls short only if it would choose a smaller size" {
  needed = Exact.of(15.000000002)
  expect fuses.shortfall(Exact.of(each(1, 15)), needed)
    == Shortfall { kind: :fuse, leads_to: 15, needs: 20 }
  expect fuses.shortfall(Exact.of(each(15.000000001, 20, 21)), needed) is none
  expect fuses.shortfall(Exact.of(each(1, 15, 16)), Exact.of(15)) is none
}

test "nothing falls short if a size is submitted, or if none suits" {
  expect Equipment { ..fuses, submitted_size: each(15, 20) }.shortfall(Exact.of(15), Exact.of(16))
    is none
  expect Equipment { ..fuses, sizes: [] }.shortfall(Exact.of(15), Exact.of(16)) is none
  expect fuses.shortfall(Exact.of(15), Exact.of(21)) is none
}

fn wire_minimum_with(submitted_size: Number?, needed: Number) -> Text {
  Equipment { ..fuses, submitted_size }.wire_minimum(Exact.of(needed)).text()
}

test "a wire has to carry the chosen size, or the need if nothing suits" {
  expect wire_minimum_with(none, 15.001) == "20.00"
  expect wire_minimum_with(none, 20.001) == "20.001"
}

test "a wire has to carry both the need and a submitted size, even one that's unsuitable" {
  expect wire_minimum_with(15, 21) == "21.00"
  expect wire_minimum_with(17, 14) == "17.00"
  expect wire_minimum_with(25, 16) == "25.00"
}

test "a wire has to carry the size that's advised in place of a submitted one" {
  expect wire_minimum_with(each(15, 17), 16) == "20.00"
}
