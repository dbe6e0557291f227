fn hour(n: Int) -> Moment { Moment.epoch() + 1h * n }

test "where shifts overlap, the one that ends later counts" {
  (early, late) =
    (Shift { from: hour(8), until: hour(14) }, Shift { from: hour(12), until: hour(20) })
  van = Van { seats: 8, shifts: [late, early] }
  expect van.shift_at(hour(8)) == early and van.shift_at(hour(13)) == late
  expect van.shift_at(hour(7)) is none and van.shift_at(hour(20)) is none
}

test "a pass opens its own gate, until it expires" {
  driver = Driver { name: "dan", passes: [Pass { gate: "north", valid_until: hour(12) }] }
  expect driver.may_enter("north", hour(12))
  expect not driver.may_enter("north", hour(13)) and not driver.may_enter("south", hour(9))
}

test "periods that touch or overlap count as one, in any order" {
  hours = [(13, 15), (9, 11), (12, 13), (8, 10)].map(((from, until)) => Shift {
    from: hour(from),
    until: hour(until),
  })

  driver = Driver { name: "dan", passes: [], hours }
  expect driver.can_come(hour(8), hour(11)) and driver.can_come(hour(12), hour(15))
  expect not driver.can_come(hour(10), hour(13)) and not driver.can_come(hour(14), hour(16))
  expect not Driver { ..driver, hours: some([]) }.can_come(hour(9), hour(10))
  expect Driver { ..driver, hours: none }.can_come(hour(0), hour(99))
}
