# Notes

## Open questions about the spec
None.

## Rules that must always hold
1. A household is never sent a visit, or has one recorded, in a day-part that was already tried for it.
2. An address is marked for proxy follow-up exactly when three attempts have failed, one in each day-part, and it's then never handed out again.
3. An address is never in more than one enumerator's open cluster, and `OPEN` lists every open cluster once, with its holder, and no other.
4. A handout lists exactly those of its cluster's addresses that are due in the shift that was named, so all of them are unresolved. One from the queue has at least one.
5. No household is forgotten: an unresolved address is always in the queue or in someone's open cluster.
6. A confirmed attempt or booking is never lost in a restart or a crash, and no attempt is counted twice, even after a retry.
7. No handheld is left waiting while a queued cluster fits its shift, and no cluster goes to a handheld ahead of an earlier one that it fits and that's still waiting. One that's told `no_work` has been given no cluster.
8. A recall never costs a visit: until its enumerator returns the cluster, their report is recorded whenever the address is unresolved and the day-part untried. Such a report never takes a cluster from its holder, or gives one to its sender.
9. A booking stands until its day-part is tried, its address is resolved, or another `BOOK` replaces it. Meanwhile its address is listed only for a shift that has the booked day-part. It never moves a cluster, or changes which reports are accepted.
10. A load gets `OK` only if that cluster then has exactly the addresses and streets that it listed, and repeating it changes nothing.

## Other rules
- An enumerator has one open cluster at most, and keeps it through disconnects and restarts.
- An enumerator may try an address in several day-parts before they return its cluster.
- However often a cluster was recalled from an enumerator, one `RETURN` ends their late reports on it. A supervisor can't end them, short of taking their token away.
- A visit in any untried day-part is accepted, and not only in the next one. One in a day-part that was tried is refused, even if it's an interview.
- A schedule names no day, and attempts may share a day, so a cluster that comes back can be handed out again at once.
- An attempt's day is recorded as reported, and isn't compared with the clock or with other attempts. Histories and the rotation follow the order of the reports.
- A repeat of a recorded report is answered with the address's present status and schedule, even after its cluster has gone to someone else.
- Whether an address ID exists isn't secret from enumerators, and nor is the status of an address that they've reported on.
- A booking names no day, never expires and can't be canceled. Its address waits for as long as nobody works that day-part.
- An attempt in the booked day-part ends the booking, even a late report of a visit that was made before the household phoned.
- A load is all or nothing. Clusters and addresses can't be edited or removed.
- Spaces around a street are dropped, so they don't count when a load is compared with its cluster. Case, and spaces within a street, do.
- An enumerator has one connection at most, and signing in ends the earlier one.
- A handheld is in line from when the server reads its `NEXT` until it's answered. So one that asks for its open cluster again, or with a limit of 0 seconds, is briefly listed as waiting.
- A handheld that names all three day-parts has named a shift, so `WAITING` shows it.
- A limit counts from when the server reads the `NEXT`, and is on the wait for work, not for the disk. If a queued cluster fits when the time is up, the handheld stays until it has one, or until earlier handhelds have taken all that fit.
- A handheld also loses its place in line if it closes its sending side, signs in again or gets `unavailable`, or if the server restarts. One that drops after its turn has come keeps the cluster that it's given.
- A silent connection is closed after a minute, or after an hour once it has signed in. A wait for a cluster doesn't count as silence.
- A token can be 506 bytes at most. One under 16 bytes is refused for a while once its public address has had about 30 wrong tries. A wrong short token counts as two, and a supervisor's right one as one.
- Once memory is full, reports, bookings and handouts get `unavailable` too, and not only loads, new or repeated, until the server is given more.
- Old data keeps the rules that it was written under. A booking that an earlier build ended, as those did at any new attempt, stays ended. A recall that was made by a build without late reports allows none.
