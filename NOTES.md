# Notes

There are no open questions about the spec.

## Rules that must always hold
1. Nobody is scheduled to leave their ship without a planned return that meets their deadline, and
   a driver for each leg who can come, has the passes and isn't needed for another trip then.
2. A van never has more passengers aboard than seats, at any stop.
3. A party ashore is never kept late, or made to miss its ship, because a van, a seat or a driver is
   given to one that hasn't left its ship.
4. No party ashore that's in time is made late to save another.
5. The coordinator is shown each party ashore that has no return in time by the table's present
   times, or that nobody is down to fetch, and each party whose return is earlier than it was last
   told.
6. A driver can only claim a trip if they hold a valid pass for each of its gates. A gate at the
   center is on every trip, and its pass has to last until the trip ends.
7. A trip allows the table's travel times, and no van or driver is on two trips at once.
8. One crew can't see or change another's ride.
9. A ride stays as it was asked for, except that a breakdown moves its destination, its party may be
   turned back, and the report that takes its party off its ship may change its size. That size is
   then the same everywhere it's shown and never changes again, and the number booked is never lost.
10. A party that has left its ship keeps its ride until it's back aboard, and a change to a ship
    never ends a ride at once.
11. Only a coordinator changes places, vans, drivers and ships, except that a driver may change
    their own hours. A driver changes nobody's passes.
12. A count that fits the seats on both legs is accepted, and costs nobody their ride. In itself it
    moves no stop, ends no claim and lists nobody.

## Other rules
These are the rules that neither SPEC.md nor README.md gives.

### Planning
- Plans go by the minute. A new trip departs at least 10 minutes from now, fits within one shift,
  and has at most 30 stops to make. A party is never split between vans.
- A party leaves as soon after `leave_at` as a van and a driver allow, which may be much later. Its
  return aims to arrive 15 minutes before its deadline, or before the drivers' passes end if none
  last that long. But a trip may end just as its driver's hours do.
- A party shares a van if that saves more of the van's time than it costs the parties, or if there's
  no other way.
- A new request never ends a claim, takes away another party's ride or its minimum stay, or makes a
  pickup earlier, except that a party that's late anyway may then be fetched earlier. It may delay a
  stop to 20 minutes after the time that the stop was given.
- A pencilled name stays unless something needs it to change. A claimed trip may gain or lose stops,
  but never departs earlier. A return that moves to another trip doesn't take its driver with it.
- A trip departs as late as its first stop allows, unless its van would be off duty by then. An
  empty van goes home before it fetches anyone.
- A van takes the direct road between its stops, even where the table has a quicker detour. So a
  party on its ship needn't give way if a trip would be slower without its stop.
- A change to the table counts for the drive that a van is on, even its last one home. A shorter
  time brings drop-offs forward, but a pickup only for a party ashore that's late.
- An overdue trip is assumed to go on from now. If it's unclaimed and 20 minutes behind, its parties
  that are still on their ships are planned afresh.

### Parties ashore
- They take vans, seats and drivers from the parties that haven't left, even if that ends a claim.
  But a volunteer is only pencilled for a trip that they didn't claim.
- They're served by soonest deadline. They lose their minimum stay, their van may run past its
  shift, and one that's in time may be fetched sooner or later to make room, though it isn't left
  without the driver that it has. If either of two would miss its ship by waiting, the soonest
  deadline goes first, even if the other is the one that's late anyway.
- One that will be late anyway waits, ashore or in the van, and gives its van and its driver to
  those who can still be in time. It's then fetched as soon as it can be. It doesn't wait if that
  would lose it a ship that it could reach before it sails, and for that it also goes ahead of
  others who are late anyway. Otherwise it waits even if no van could fetch it afterwards, and is
  then listed with `no_return`.
- One whose return has no name gets a driver who's free, or else another time that's in time, or
  else a time that other parties ashore make room for. Only then do parties on ships give way, and
  those with pencilled drivers before those with claimed ones. If no driver at all has its passes,
  it has no return, and is listed with `no_return` and not `nobody_free`.
- If no driver can have one aboard before its ship sails, it's planned by the vans and passes alone,
  and may have no name. Such a return holds up no trip that has a name. But once even one more
  driver would be too late for its ship, it waits its turn for those who are on duty now, ahead of
  the parties on ships.
- A driver who's out, but past their hours, doesn't count as able to have a party back in time. So a
  party that they're taking ashore keeps its later return, with `nobody_free` if nobody else can
  come.

### Turning back
- A party that's riding out is turned back if going on would make it late, or leave it with no
  return that has a name, and turning has it aboard sooner and before its ship sails. Parties on
  ships give way to it.
- It isn't turned if another party would then be late, miss its ship or have nobody to fetch it, or
  if its driver has no pass for its berth. Nor is it if a van could have it back in time, and no
  driver's hours and passes allow a trip for it before its ship sails. It then goes on, with
  `nobody_free`.
- A party that's turned back is `riding_back`, even if its ship's departure slips again.

### Parties on ships
- If one leg is left with no name, the party keeps the other, and any claim on that, if the first
  can be planned again to suit.
- A party that loses its ride is tried again at each replan, ahead of new requests, until its
  deadline. The ride then expires. Meanwhile it has no time to confirm, and gets 409 `not_ashore`.
- If a change to a ship puts a waiting ride's deadline in the past, the ride stays `unscheduled` for
  an hour from the minute of that change, or until its `back_by` if that's sooner. A change that
  puts the deadline in the future ends the hold. One that leaves it in the past doesn't renew it.

### Counting heads
- A party that gets out where and when another gets in is never in the van with it. The trip shows
  the drop-off first where the seats need it, after a count or a change to the van. If that was only
  waiting for the pickup's time, it's then shown when the van gets there.
- A count is judged after its report has been replanned. So a stop that's reported early may give a
  late party ashore the seats that the count would have had.
- The seats that a smaller count frees may go at once to an `unscheduled` party, which can delay a
  stop as a new request can.
- If a count doesn't fit, parties on ships that are in the van at the same time give up that leg,
  the last to ask first, and are planned again. They do even if they're then `unscheduled`. If that
  wouldn't be enough on the way back, it's the counted party that gets another return, and those who
  were already ashore keep theirs.
- That return has to be as good as a booking's: in time, after the minimum stay, within a shift and
  with a driver who can come. Parties on ships give way to it if they have to.
- A party ashore that was to be fetched on the counted party's way out may be fetched later, or by
  another van, if it's still in time and has a driver. It isn't fetched earlier to make room.
- If room can't be made in those ways, the count is refused. That isn't always so where a detour
  beats the direct road, as README.md's limits say.
- A party that gets out at that gangway has its seats until its stop is reported, and a refusal for
  want of them says to report that first.

### Drivers
- Hours are shown as they were written, and aren't shown if they were never set. Periods that touch
  or overlap count as one. A driver who's removed loses their hours.
- A claim is refused with `needed_elsewhere` if another trip would be left with no name, except that
  a claim on a trip for a party ashore may do that to one that's only for parties on ships.
- A driver loses their claims on the unstarted trips that their shortened hours don't cover, or that
  need a pass that they've lost, and all of those claims if they're removed.
- A trip that has set off keeps its driver, and so does a claimed one that's delayed or that takes
  on an urgent return. But they only run past the driver's hours for parties ashore, and take on no
  such return if a free driver could have its party back in time.
- A trip can start up to 15 minutes before the time that it first had, even if that's before its
  driver's hours, during a shift, once its van and driver are back. It can only go ahead of a trip
  with the same van or driver once both are due, and if that one is for a party ashore, only if it
  has such a party too.
- Stops are reported in order. At one place they may be in any order, except that a pickup can't go
  ahead of a drop-off. A stop may be reported early, but a no-show only from the time that the party
  is now shown.
- A stop that isn't on the trip gets 409 `not_on_trip`. If it's a pickup that has been made, the
  driver is told that it has already been reported. They're told not to take a party that's in
  another van or is still to be picked up, but never one that's in their own.
- A no-show at a ship ends the ride. One ashore gets another pickup, at least 10 minutes later.
- A van that's out still fetches the parties ashore that it has, even if its driver's pass for the
  center will have ended when it gets back. They're listed with `no_gate_pass`.
- A van's seats can't be set below the number who are in it.
