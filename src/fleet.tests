fn hour(n: Int) -> Moment { Moment.epoch() + 1h * n }

test "where shifts overlap, the one that ends later counts" {
  (early, late) =
    (Shift { from: hour(8), until: hour(14) }, Shift { from: hour(12), until: hour(20) })
  van = Van { seats: 8, shifts: [late, early] }
  expect van.shift_at(hour(8)) == early and van.shift_at(hour(13)) == late
  expect van.shift_at(hour(7)) is none and van.shift_at(hour(20)) is none
}

test "a pass opens its own gate, until it expires" {
  driver = Driver { name: "dan", passes: [Pass { gate: "north", valid_until: hour(12) }] }
  expect driver.may_enter("north", hour(12))
  expect not driver.may_enter("north", hour(13)) and not driver.may_enter("south", hour(9))
}
