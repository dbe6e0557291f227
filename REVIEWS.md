# Reviews

## 2027-01-07, of 5eb78f5 (counting heads)
Two bugs, both in making room for a count. Neither makes anyone late or overfills a van.

Both bugs, and the first two questions, were seen through the routes of the committed server, on a
simulated clock.

In these cases the mall is 10 minutes from the center, and the quay is 15 from the center and 20 from
the mall. There's one van of 8 seats, and Dan drives it. Ship A is at the quay. Ship B is at a pier
with no gate, 20 minutes from the center, 25 from the mall and 10 from the quay. Both sail at 20:00.
Unless it says otherwise, rides are booked at 10:00 in the order given, to leave at once. Dan claims
Ann's outward trip, starts it at 10:10, and counts her party at 10:25.

### Bug 1: a count that fits is refused, or costs another party its ride
This happens where one party gets out and another gets in, at the same place and time. They're never
in the van together. The ticket says that a different count isn't in itself a reason to move a stop,
and NOTES.md that one that fits the seats on both legs moves no stop and lists nobody.

**a. Refused.**
- Input: at 09:00 Bo books 4 from B to the mall, back by 18:00. Dan starts at 09:10, and reports
  their stops at 09:30 and 09:55. Ann books 4 from A to the mall, back by 16:00. At 10:25 B's
  departure moves to 12:00. Dan is now to drop Ann's party and fetch Bo's, both at the mall at
  10:45, and have Bo's aboard at 11:10, ten minutes late. He counts 5 for Ann.
- Right: 200, with every time as it was. Five get out at the mall, and four get in.
- Seen: 409 `no_workable_return`, with an empty van of 8 at the gangway, and Ann's return at 15:25
  shared with nobody. Somebody has to stay aboard.

**b. Another party loses its ride.**
- Input: Ann books 4 from A to the mall, back by 16:00. Bo books 3 from A to the mall, leaving at
  15:45 and back by 19:00. Cy books 1 from B to the mall, leaving at 14:30 and back by 16:10. One
  trip fetches Ann and Cy at 15:25, and at the quay at 15:45 drops Ann's party and takes on Bo's.
  Dan counts 5 for Ann.
- Right: 200, and nothing moves. The van has 6 aboard to the quay, and 4 after it.
- Seen: 200, but Cy loses both legs and is `unscheduled`. Another replan doesn't bring them back.

### Bug 2: a count is accepted with a return that NOTES.md rules out
NOTES.md says that a count is refused if its only return would cut its minimum stay, run past a
shift, or have a party ashore fetched earlier. All three get 200 where the table has a detour that
beats the direct road. For these, **make the mall 45 minutes from the quay,** so that it's 25 by way
of the center. Everyone is from A, and Dan counts 5 for Ann. The right answer to each is a plan that
keeps the rule, or else 409 `no_workable_return`.

**a. A party that has left is fetched earlier.**
- Input: Bo books 3 to the center, back by 16:00, with `min_stay_minutes` 290. Cy books 1 to the
  mall, back by 16:00. Ann books 4 to the mall, back by 18:00. Dan reports Cy's `leave_ship` first.
- Seen: Cy's pickup moves from 15:20 to 15:00, and Cy is listed with `pickup_moved_up`.

**b. The return runs past the van's shift.**
- Input: the shift ends at 13:00. Bo books 4 to the center, back by 16:00, with `min_stay_minutes`
  100. Ann books 4 to the mall, back by 16:00.
- Seen: Ann's return trip, which ended at 13:00, now ends at 13:20. Nothing warns of that.

**c. The minimum stay is cut.**
- Input: Bo books 4 to the center, back by 16:00. Ann books 4 to the mall, back by 12:05.
- Seen: Ann's party reaches the mall at 11:10 and is fetched at 11:20, after 10 of its 30 minutes.
  Nothing warns of that.

### For the owner to decide
1. **Should a party be listed when its pickup at the ship gets earlier?** Only an earlier return is
   listed, and nobody is sent a message. Bo books 3 from B and Ann 4 from A, both to the center and
   back by 12:00. Cy books 3 from A to the mall, leaving at 10:50 and back by 16:00, and is told
   11:55. Dan counts 6 for Ann, and Cy's pickup moves to 10:55, unlisted. A no-show is accepted at
   10:55, which ends Cy's ride an hour before the time that they were told.
2. **Should the order of two counts at one gangway matter?** Ann and Bo each book 4 from A to the
   mall, back by 12:00, and 5 and 3 come down. If Dan reports Bo's 3 first, all eight go. If he
   reports Ann's 5 first, Bo's report gets 409 `not_on_trip`, with three seats free and three people
   standing there. Nothing tells a driver to report the smaller count first.
3. **Should a smaller count be able to delay its own party?** The seats that it frees go at once to
   an `unscheduled` party, which can put a pickup ahead of the counted party's drop-off. That looks
   useful, but NOTES.md says that a count that fits moves no stop. This one was only seen on the
   random days below.

### What else was tried, with nothing found
- On the built server: strangers and other crews, malformed counts, eight counts at once, a kill and
  restart, an idempotency key repeated after it, odd contacts, times from year 0 to 9999 and with
  microseconds, a deadline a minute either side of workable, and a berth moved to the destination.
- At 100 places, 20 vans, 12 drivers and 200 open rides, with 100 parties ashore and their departure
  moved up, a replan took at most 0.53 s and a count 0.24 s. 500 drivers weren't tried.
- About 15,000 random days, on a copy with a clock that could be set, with late and early drivers,
  breakdowns, no-shows, and changes to ships, vans, passes and hours. Each of 64,000 counts was
  compared with the same report without one. There was no 500, overfilled van, wrong size, late
  party left off the list, or refusal that changed anything.

## 2027-01-07, of 5316a76 (too few drivers, followed through the day)
Four bugs. In the first two, **a party misses a ship that it could have caught.** The first three
need only more vans than free drivers. In those the party is listed with `nobody_free`, but with an
arrival that nobody can drive. The review above is of the same code, so its bugs are still open.

Every case was seen through the routes of the committed server, on a simulated clock. Bug 2 was also
seen on the built server, after a restart.

The places and ships are as above, but the quay and the pier have gates. There are **two vans** of 8
seats. Dan is the only driver, with both passes and no hours set. He claims and starts each trip that
has his name, and reports each stop, at just the planned minute. Every ride is to leave at once, and
be back by 16:00.

### Bug 1: a party ashore misses its ship, because its driver takes another off its ship first
- Input: at 09:00 Bo books 6 from B to the center. At 10:00 Ann books 6 from A to the mall, and is
  picked up at 10:25. At 10:26 B's departure moves to 11:40. Cy then books 6 from A to the mall.
- Right: Bo's party is aboard at 11:15, before B sails, and Cy's leaves after that. SPEC.md and
  rule 3 put a party ashore first. That's the plan with one van. With two, Bo's party is also aboard
  at 11:15 if Cy doesn't ask.
- Seen: Cy's ride is accepted, and added to Dan's trip with a pickup at 11:05. Bo's return is shown
  as arriving at 10:56, in the other van with no name. Dan only gets to it at 11:35, and Bo's party
  reaches the pier at 11:55, 15 minutes after B has sailed.

### Bug 2: a party misses its ship, because the driver is kept for one whose ship has sailed
- Input: at 09:00 Ann books 6 from A, and Bo 6 from B, both to the mall. At 11:00 A's departure is
  changed to 10:55, and then B's to 12:20. Neither party can meet its deadline.
- Right: Bo's party is fetched first, and is aboard at 11:45, as it is with one van. NOTES.md says
  that a party that can still reach its ship before it sails "goes ahead of others who are late
  anyway".
- Seen: Dan is pencilled for Ann's party, and Bo's return has no name. If Dan tries to claim it, he
  gets 409 `needed_elsewhere`. Bo's party reaches the pier at 12:30, ten minutes after B has sailed.

### Bug 3: a party isn't turned back, because a van with no driver counts as its way back
- Input: at 10:00 Ann books 6 and Bo 4, both from A to the mall. Ann's party is there at 10:45, and
  Bo's is picked up at 11:05. At 11:06 A's departure moves to 13:00, so the deadline is 12:00.
- Right: Bo's party is turned back, and is aboard at 11:07. Ann's is aboard at 11:47. That's the plan
  with one van. NOTES.md turns a party back if going on would make it late and turning harms nobody,
  and only leaves a return with no name "if nobody can have it back in time".
- Seen: one minute from its gangway, Bo's party is sent on to the mall, with a return at 11:26 that
  has no name. Dan leaves it there and takes Ann's. Bo's is aboard at 12:30, 30 minutes late.

### Bug 4: a longer travel time is ignored for a van on that road, so a late party isn't listed
- Input: at 10:00 Ann books 4 from A to the mall. Dan fetches them at 15:25. At 15:26 the coordinator
  adds 40 minutes to each of the quay's times, as for a queue at its gate, so the mall is 60 away.
- Right: they arrive at 16:25, and are listed with `late_return` (rules 4 and 6). That's the answer if
  the same change is made at 15:25, just after Dan's report.
- Seen: they still arrive at 15:45, and the at-risk list is empty. They get `little_time_to_spare` at
  15:46, and `late_return` only at 16:01, after the deadline.

### For the owner to decide
In each, Ann books 4 from A to the mall at 10:00, and is picked up at 10:25.
1. **Should a party whose van breaks down be fetched at once?** The van breaks down at 10:35, at a
   roadside place 10 minutes from the center and the quay. Dan and the other van are free, but the
   party is to be fetched at 15:35, five hours later. It's listed with `van_broke_down`. No route
   asks for an earlier pickup, short of giving the ship false times.
2. **Should a party be turned back if nobody can come for it later?** At 10:27 Dan sets his hours to
   10:00–10:55. He's two minutes from the gangway, but takes them on to the mall, where they have
   `nobody_free`. NOTES.md seems to intend that, but it leaves a crew ashore with no driver.
3. **Should a driver who's a minute late still be able to claim a return?** Dan's hours are
   10:00–15:00 from the start, so he's pencilled for a return from 14:15 to 15:00. At 14:16 his claim
   gets 409 `outside_hours`, and the party has `nobody_free`. He has to lengthen his hours first.
4. **Should correcting a mistyped departure give a party its stay back?** At 10:40 A's departure is
   typed as 08:00, and put back to 20:00 in the same minute. The party is still to reach the mall at
   10:45 and be taken back at 10:46, and not at 15:25. It's listed with `pickup_moved_up`.

### What else was tried
- 300 small random days with a departure moved up, on a copy with a clock that could be set, and with
  drivers who did just as the plan said. Adding a spare van left a party worse off, and none better,
  on 26 days, going by who was in time and who caught their ship. On 23 it cost one its ship. With
  no van added, canceling the rides still on ships never left a party better off and none worse. No
  planned claim, start or report was refused, and there was no 500.
- On 1,000 more days with one van, no refused ride was accepted when asked again to leave later.
- On the built server, with 500 drivers of 100 periods each, 100 places, 20 vans, 200 open rides and
  100 parties ashore, moving three ships up took at most 1.8 s a change. The replan each minute held
  up a write for at most 0.9 s, and a restart took 0.6 s.
- Nothing was found with paging and another's cursor, the quota, names in another case, odd patches
  to a ship, a driver removed while out, or a berth moved behind a gate that the driver can't pass.
