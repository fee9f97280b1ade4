# Notes

## Open questions about the spec
- **Should a visit in a day-part that was already tried be recorded?** The spec says that attempts must not repeat a day-part, so its report is refused, even if the household answered. The address then stays due in its other day-parts.
- **Does a schedule name a day?** The spec only restricts day-parts, so a schedule is the untried day-parts in rotation order, on any day. A cluster that comes back can be handed out again at once, and two attempts may share a day.
- **Is the scheduled day-part binding?** It's taken as the one to aim for. An attempt in another untried day-part is accepted, since the visit did happen and repeats nothing.
- **Which outcomes resolve an address?** `interviewed` and `vacant` do. `no_answer` and `refused` are failed attempts.

## Rules that must always hold
1. A household is never sent a visit, or has one recorded, in a day-part that was already tried for it.
2. An address is marked for proxy follow-up exactly when three attempts have failed, one in each day-part, and it's then never handed out again.
3. An address is never in more than one enumerator's open cluster.
4. A cluster that's handed out contains only unresolved addresses.
5. No household is forgotten: an unresolved address is always in the queue or in someone's open cluster.
6. An attempt that the server has confirmed is never lost or counted twice, even after a crash or a retry.
7. Handhelds get clusters in the order in which they began to wait.
