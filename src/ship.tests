test "a deadline is the party's own time or the ship's boarding time, whichever is first" {
  midnight = Moment.epoch()
  ship = Ship { name: "Tern", berth: 1, departs_at: midnight + 18h, boarding_minutes: 60 }
  expect ship.deadline(midnight + 15h) == midnight + 15h
  expect ship.deadline(midnight + 17h + 30m) == midnight + 17h
  expect ship.deadline(midnight + 24h * 9999) == midnight + 17h
}
