# Reviews

## 2027-01-07, of 5eb78f5 (counting heads)
Two bugs, both in making room for a count. Neither makes anyone late or overfills a van.

Both bugs, and the first two questions, were seen through the routes of the committed server, on a
simulated clock.

In these cases the mall is 10 minutes from the center, and the quay is 15 from the center and 20 from
the mall. There's one van of 8 seats, and Dan drives it. Ship A is at the quay. Ship B is at a pier
with no gate, 20 minutes from the center, 25 from the mall and 10 from the quay. Both sail at 20:00.
Unless it says otherwise, rides are booked at 10:00 in the order given, to leave at once. Dan claims
Ann's outward trip, starts it at 10:10, and counts her party at 10:25.

### Bug 1: a count that fits is refused, or costs another party its ride
This happens where one party gets out and another gets in, at the same place and time. They're never
in the van together. The ticket says that a different count isn't in itself a reason to move a stop,
and NOTES.md that one that fits the seats on both legs moves no stop and lists nobody.

**a. Refused.**
- Input: at 09:00 Bo books 4 from B to the mall, back by 18:00. Dan starts at 09:10, and reports
  their stops at 09:30 and 09:55. Ann books 4 from A to the mall, back by 16:00. At 10:25 B's
  departure moves to 12:00. Dan is now to drop Ann's party and fetch Bo's, both at the mall at
  10:45, and have Bo's aboard at 11:10, ten minutes late. He counts 5 for Ann.
- Right: 200, with every time as it was. Five get out at the mall, and four get in.
- Seen: 409 `no_workable_return`, with an empty van of 8 at the gangway, and Ann's return at 15:25
  shared with nobody. Somebody has to stay aboard.

**b. Another party loses its ride.**
- Input: Ann books 4 from A to the mall, back by 16:00. Bo books 3 from A to the mall, leaving at
  15:45 and back by 19:00. Cy books 1 from B to the mall, leaving at 14:30 and back by 16:10. One
  trip fetches Ann and Cy at 15:25, and at the quay at 15:45 drops Ann's party and takes on Bo's.
  Dan counts 5 for Ann.
- Right: 200, and nothing moves. The van has 6 aboard to the quay, and 4 after it.
- Seen: 200, but Cy loses both legs and is `unscheduled`. Another replan doesn't bring them back.

### Bug 2: a count is accepted with a return that NOTES.md rules out
NOTES.md says that a count is refused if its only return would cut its minimum stay, run past a
shift, or have a party ashore fetched earlier. All three get 200 where the table has a detour that
beats the direct road. For these, **make the mall 45 minutes from the quay,** so that it's 25 by way
of the center. Everyone is from A, and Dan counts 5 for Ann. The right answer to each is a plan that
keeps the rule, or else 409 `no_workable_return`.

**a. A party that has left is fetched earlier.**
- Input: Bo books 3 to the center, back by 16:00, with `min_stay_minutes` 290. Cy books 1 to the
  mall, back by 16:00. Ann books 4 to the mall, back by 18:00. Dan reports Cy's `leave_ship` first.
- Seen: Cy's pickup moves from 15:20 to 15:00, and Cy is listed with `pickup_moved_up`.

**b. The return runs past the van's shift.**
- Input: the shift ends at 13:00. Bo books 4 to the center, back by 16:00, with `min_stay_minutes`
  100. Ann books 4 to the mall, back by 16:00.
- Seen: Ann's return trip, which ended at 13:00, now ends at 13:20. Nothing warns of that.

**c. The minimum stay is cut.**
- Input: Bo books 4 to the center, back by 16:00. Ann books 4 to the mall, back by 12:05.
- Seen: Ann's party reaches the mall at 11:10 and is fetched at 11:20, after 10 of its 30 minutes.
  Nothing warns of that.

### For the owner to decide
1. **Should a party be listed when its pickup at the ship gets earlier?** Only an earlier return is
   listed, and nobody is sent a message. Bo books 3 from B and Ann 4 from A, both to the center and
   back by 12:00. Cy books 3 from A to the mall, leaving at 10:50 and back by 16:00, and is told
   11:55. Dan counts 6 for Ann, and Cy's pickup moves to 10:55, unlisted. A no-show is accepted at
   10:55, which ends Cy's ride an hour before the time that they were told.
2. **Should the order of two counts at one gangway matter?** Ann and Bo each book 4 from A to the
   mall, back by 12:00, and 5 and 3 come down. If Dan reports Bo's 3 first, all eight go. If he
   reports Ann's 5 first, Bo's report gets 409 `not_on_trip`, with three seats free and three people
   standing there. Nothing tells a driver to report the smaller count first.
3. **Should a smaller count be able to delay its own party?** The seats that it frees go at once to
   an `unscheduled` party, which can put a pickup ahead of the counted party's drop-off. That looks
   useful, but NOTES.md says that a count that fits moves no stop. This one was only seen on the
   random days below.

### What else was tried, with nothing found
- On the built server: strangers and other crews, malformed counts, eight counts at once, a kill and
  restart, an idempotency key repeated after it, odd contacts, times from year 0 to 9999 and with
  microseconds, a deadline a minute either side of workable, and a berth moved to the destination.
- At 100 places, 20 vans, 12 drivers and 200 open rides, with 100 parties ashore and their departure
  moved up, a replan took at most 0.53 s and a count 0.24 s. 500 drivers weren't tried.
- About 15,000 random days, on a copy with a clock that could be set, with late and early drivers,
  breakdowns, no-shows, and changes to ships, vans, passes and hours. Each of 64,000 counts was
  compared with the same report without one. There was no 500, overfilled van, wrong size, late
  party left off the list, or refusal that changed anything.
