# Notes

## Open questions
- **Is a return workable before a driver has claimed it?** Here it is, if a van is free for it and
  some registered driver holds its gate passes. So a party can leave its ship while its return is
  still unclaimed, and the coordinator then sees it as at risk.
- **Does a party that's ashore take precedence for drivers, as well as for vans?** Here it takes
  vans and seats from parties that haven't left, but no volunteer is moved to a trip that they
  didn't claim.
- **How long before sailing must a crew be aboard?** The spec doesn't say. It's an hour, unless the
  coordinator sets another time for that ship.

## Rules that must always hold
1. Nobody is scheduled to leave their ship without a planned return that meets their deadline.
2. A van never has more passengers aboard than seats, at any stop.
3. A party that's ashore is never kept late for the sake of one that hasn't left its ship.
4. If a party that's ashore has no return in time, the coordinator is shown it.
5. A driver can only claim a trip if they hold a valid pass for each of its gates.
6. A trip allows the table's travel times, and no van or driver is on two trips at once.
7. One crew can't see or change another's ride.
