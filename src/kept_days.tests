// Random days that once found a fault. Each is only its seed, so it stays the same day as long as
// day_maker.tests draws the same numbers in the same order.
import ./days { play }

test "on this day, a counted party used not to expect the pickup that it was shown as it left" {
  _ = play(88, counts_heads: true)
}

test "on this day, extra heads used to take the seats that an early report freed for a late party" {
  _ = play(884, is_ragged: true, counts_heads: true)
}

test "on these days, a counted party's stay is cut short by a detour, or by a rescue" {
  _ = play(689, counts_heads: true)
  _ = play(2410, is_ragged: true, is_hectic: true, has_hours: true, counts_heads: true)
}

test "on this day, a party gets an idle van even when another's rescue would make a third late" {
  _ = play(2697)
}

test "on these days, a party used to be late when the model could have had it back in time" {
  _ = play(each(537, 763, 909, 1301, 1999, 3181, 3709, 5110, 12065, 20825, 31453, 41151))
}

test "on this day, a late party used to miss its ship for the sake of two that were on theirs" {
  _ = play(6059190673739837134)
}

test "on this day, a party on its ship used to stay on a trip that ran past its driver's hours" {
  _ = play(999999, is_ragged: true, has_hours: true, counts_heads: true)
}

test "on this day, a party used to have nobody though its ship's other parties had a driver" {
  _ = play(100, has_hours: true, counts_heads: true)
}

test "on this day, two parties used to have nobody since their trip ran on too late for a third" {
  _ = play(11218592953337819559, is_ragged: true)
}

test "on these days, taking every party on a ship off the schedule used to make one ashore late" {
  _ = play(each(1877, 4871))
}

test "on these days, the model used to ask for more than the rules do" {
  _ = play(each(12207, 12889, 16247))
}

test "on this day, a party used to be late because two of a van's shifts overlapped" {
  _ = play(1497, is_ragged: true)
}
