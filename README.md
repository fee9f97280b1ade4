# Enumerator follow-up clusters

A TCP server for a census field office. Supervisors load nonresponding addresses in clusters, and enumerators' handhelds wait in line for one that fits their shift. Repeat visits rotate across morning, afternoon and evening, and an address that has failed in all three is marked for proxy follow-up.

## Running it

    stet build
    export SUPERVISORS=sue:sue-0123456789abcdef
    export ENUMERATORS=ann:ann-0123456789abcdef,bob:bob-0123456789abcdef
    tmp/main --listen 127.0.0.1:9000 --data data

Outside a demo, make each token from 16 random bytes. The server has no TLS, so put it behind a VPN or a TLS proxy. It stops on SIGTERM. After a crash, start the same build once before you upgrade. Copy the data too, since an earlier build may refuse what a later one has saved.

**There's room for about 3,000 enumerators.** Linux limits the value of `ENUMERATORS`, and that of `SUPERVISORS`, to 131,059 bytes, if its pages are the usual 4 KB. Each person takes the length of their name and their token, and two bytes more. So 3,360 fit with 10-character names and 27-character tokens, and 2,978 with 32-character tokens. With more, the server can't be launched: "Argument list too long".

Here are two connections, with `>` before what the client sends:

    > HELLO sue-0123456789abcdef
    OK supervisor sue
    > LOAD elm 2
    > e1 1 Elm St
    > e2 2 Elm St
    OK

    > HELLO ann-0123456789abcdef
    OK enumerator ann
    > NEXT
    OK 2 elm
    e1 morning,afternoon,evening 1 Elm St
    e2 morning,afternoon,evening 2 Elm St
    > REPORT e1 no_answer 2030-05-01 afternoon
    OK unresolved evening,morning
    > REPORT e2 interviewed 2030-05-01 afternoon
    OK resolved
    > RETURN elm
    OK queued
    > NEXT
    OK 1 elm
    e1 evening,morning 1 Elm St

## The protocol

Requests and replies are lines of UTF-8. A connection begins with `HELLO token`. In a reply that has a count `n`, that many lines follow.

| Who | Request | Reply | Each line that follows |
|-|-|-|-|
| Supervisor | `LOAD cluster n`, then n lines of `address street` | `OK` | |
| Supervisor | `CLUSTER cluster` | `OK n queued`, `OK n open name` or `OK n closed` | `address status street` |
| Supervisor | `HISTORY address` | `OK n status`, and a schedule if unresolved | `outcome day day-part name` |
| Supervisor | `WAITING` | `OK n` | `name since`, and the shift if one was named, first in line first |
| Supervisor | `DUE`, for the work in the queue | `OK 3` | `day-part clusters addresses`, from morning to evening |
| Supervisor | `OPEN`, for the clusters that enumerators have | `OK n` | `name cluster`, in byte order of the names |
| Supervisor | `RECALL cluster name`, for a lost handheld | `OK queued`, or `OK closed` if no address is left to visit | |
| Supervisor | `BOOK address day-part`, for when the household is home | `OK unresolved day-part` | |
| Enumerator | `NEXT`, `NEXT shift` or `NEXT shift seconds`, which waits until a cluster fits | `OK n cluster`, or `ERR no_work` once the seconds are up | `address schedule street` |
| Enumerator | `REPORT address outcome day day-part` | `OK status`, and a schedule if unresolved | |
| Enumerator | `RETURN cluster` | `OK queued`, `OK closed` if no address is left to visit, or `OK recalled` if it had been recalled | |

- A **schedule** is the day-parts that are still to be tried, with the next one first, or the booked day-part alone.
- A **status** is `unresolved`, `resolved` or `proxy`.
- The **outcomes** `interviewed` and `vacant` resolve an address. `no_answer` and `refused` are failed attempts.
- A **day** is written YYYY-MM-DD. IDs and names are 1 to 64 of `a-z`, `0-9`, `-`, `_` and `.`, and a street has up to 200 bytes, with no tabs, other control characters or marks of text direction.
- A cluster is **open** from its handout until it's returned or recalled. `OPEN` lists it even if it has nothing left to visit, or its holder no longer has a token.
- A cluster has 1 to 1,000 addresses, and the office up to a million. With the longest IDs and streets, a full office needs 3 GB of memory, and a snapshot holds up replies for some seconds.

A refused request gets `ERR` and a word from src/refusal.stet, and changes nothing. Three other errors close the connection: `bad_token`, `bad_request` and `unavailable`.

After `unavailable` or a lost connection, the last request may or may not have been saved, so reconnect and send it again. `NEXT` returns what's left of the cluster that the enumerator already has open, and the same `REPORT` counts once. A `LOAD` that repeats a cluster exactly, with the same IDs and streets in the same order, gets `OK` and changes nothing, whatever has happened to the cluster since, and even in a full office. Any other `LOAD` under that ID gets `cluster_exists`, **which means that it wasn't loaded.** A repeated `RETURN` or `RECALL` gets `not_held`, unless the enumerator has taken that cluster again, in which case it's taken back again. A repeated `BOOK` is a new one, so it replaces any booking that was made since, and is refused if an attempt has since tried its day-part or settled the address.

### Hanging up

A handheld that disconnects while it waits loses its place in line, and the requests that it sent behind its `NEXT` aren't run. **That's noticed behind up to 32 KB (32,768 bytes)** sent after the `NEXT`, so send reports first.

A hang-up arrives only after all that was sent before it, and the server reads only so far ahead. So beyond 32 KB it may not be seen, depending on the system's buffers. The handheld then stays in `WAITING`, and can be given a cluster, after which some of its requests may be run. The same can happen to one that goes silent without disconnecting. `OPEN` shows that cluster, which stays theirs until they reconnect and return it, or it's recalled. A handheld that stays connected loses nothing by sending more: its requests run when the wait ends.

### Shifts

A **shift** is one to three different day-parts, joined by commas in any order, as in `NEXT evening,afternoon`. Plain `NEXT` means all three. An address is **due** in a shift if its schedule has one of the shift's day-parts, and a cluster **fits** a shift if it has such an address.

- A handheld gets the first queued cluster that fits, and the reply lists only the addresses that are due, each with its whole schedule. An enumerator who has a cluster open gets that one, listed for the shift that they now name, even as `OK 0 cluster`.
- The whole cluster is theirs. A shift puts no limit on `REPORT`, and is neither remembered nor compared with the clock.
- If nothing fits, the handheld waits in the one line. A cluster goes to the handheld that has waited longest among those it fits. Clusters and handhelds that are passed over keep their places.
- `seconds`, from 0 to 86400, limits the wait. The handheld then gets `ERR no_work` and leaves the line, and its connection stays open. With 0, it still gets its open cluster, or a queued one that fits and that no earlier handheld gets. Without `seconds`, there's no limit.
- `DUE` counts the queued clusters that fit each day-part, and their addresses that are due in it.

### Bookings

When a household says when it's home, a supervisor's `BOOK` makes that day-part the address's whole schedule. `NEXT` and `DUE` go by that, and plain `NEXT` still lists it. Another `BOOK` replaces the booking.

- An address that's resolved or marked for proxy follow-up gets `settled`. **A day-part that was already tried can't be booked,** and gets `repeated_day_part`.
- A booking makes no difference to which reports are accepted, and adds no line to `HISTORY`.
- It ends with an attempt in the booked day-part, and the schedule goes round the day from that, or with one that resolves the address. **A failed attempt in another day-part is recorded, and leaves the booking standing,** whoever reports it. A report that's repeated or refused doesn't end it.
- Earlier builds ended a booking at any new attempt, and one that they ended stays ended.
- The cluster keeps its place in the queue, or stays with its holder, who only sees the booking when they send `NEXT` again.

### Late reports

A handheld that looks lost may only have lost its signal. So an enumerator from whom a cluster was recalled may still report on its addresses until they send `RETURN` for it, through reconnects and restarts, and whatever other clusters they take. Several may be in that position for one cluster. A new report from anyone else but the holder gets `not_held`.

- A late report is judged and answered as the holder's would be, wherever the cluster now is. Where two reports clash, the first to arrive stands.
- If it settles the last unresolved address of a queued cluster, that closes and leaves the queue. No other late report moves a cluster, and one that's open stays with its holder, even with nothing left in it.
- **The holder's handheld isn't told of a late report.** It only sees what's left when it sends `NEXT` again. Until then it may visit a household that's settled, or in a day-part that was tried, and that report is refused.
- `RETURN` of a recalled cluster gets `OK recalled`, and moves nothing. If the enumerator has that cluster open again, it's an ordinary return. Either way, it ends their late reports on it.
- A connection's requests run in order, so a handheld that reconnects should send its reports before `NEXT`, which may wait.
- A recall that was made by a build without late reports allows none.

## What's proved

**Of the office's records,** in src/addresses.stet, src/clusters.stet, src/backlogs.stet and src/office.stet:

- No address has two attempts in one day-part. A booked address's schedule is that day-part alone, which is never one that was tried. Any other unresolved address's is exactly its untried day-parts, going round the day from its last attempt, or from the morning if it has none.
- An address is marked for proxy follow-up exactly when an attempt has failed in each of the three day-parts.
- An address is in one cluster, and two enumerators' open clusters never share an address.
- A cluster with an unresolved address is either in the queue, once, or open to one enumerator.
- No address is dropped, moved within its cluster or given another street, and no attempt is changed or removed. Apart from reading a snapshot at the start, only a load adds an address, only a report adds an attempt, and only a `BOOK` or a report changes a booking.
- A **load** is accepted exactly when its cluster then has just the IDs and streets that it listed, in that order. One under an ID that's already loaded changes nothing, and is either accepted or gets `cluster_exists`.
- A load of a new cluster is accepted exactly when its addresses are new, none is listed twice, and the office stays within a million. Each address then has its street, no attempts and no booking, no other address changes, and the cluster joins the back of the queue.
- A **handout** is the enumerator's open cluster, or else the first in the queue that fits their shift. A queued cluster is held back if it also fits a day-part that an earlier handheld is said to be waiting for. The handout has each of the cluster's addresses that are due in the shift once, with its street and whole schedule, and no others. One from the queue has at least one address.
- A booked address is in a handout only for a shift that has the booked day-part. A handout for the whole day has every unresolved address of its cluster, booked or not.
- An enumerator **may report** on a cluster from when it's handed to them until they return it. Apart from reading a snapshot, nothing else changes who may, and a recall never changes which reports are accepted.
- A new **report** is accepted exactly when its enumerator may report on the address's cluster, the address is unresolved, and the day-part is untried. It adds that one attempt to that address, ends its booking exactly when the attempt is in the booked day-part or resolves the address, and changes no other address. A repeat, with the same enumerator, outcome, day and day-part, is always accepted, and changes no address. A new report on a loaded address from anyone who may not report gets `not_held`, whatever its history.
- No report changes who has which cluster open. One that leaves a queued cluster with no unresolved address closes it and takes it out of the queue, and no other changes the queue.
- A **recall** is accepted exactly when that enumerator has that cluster open, and a **return** exactly when they may report on it. If it was open to them, it joins the back of the queue if it has an unresolved address, and otherwise closes. Any other return moves nothing.
- A **booking** is accepted exactly when the address is loaded and unresolved, and the day-part is untried. It replaces that address's booking, and changes no history, no other address and no cluster's place. It never changes which reports are accepted.
- A booking stands until its day-part is tried, its address is resolved, or another `BOOK` replaces it. The one exception is a report that's replayed from an earlier build's log. That today's reports aren't logged as that kind, and that a replayed one ends the booking as it did then, is only tested.
- No load, handout, report, recall, return or booking reorders the rest of the queue, or changes another enumerator's open cluster.
- The list for **`OPEN`** has every open cluster once, with its holder, and no other, in byte order of the names.
- The counts for **`DUE`** are exactly the queued clusters that fit each day-part, and their addresses that are due in it. The office says that a shift has work exactly when a queued cluster fits it.

**Of every command and query on those records,** in src/engine.stet: a refused command changes nothing, and none panics unless clusters have been queued 2^56 times.

These stop at the records. An address there is its ID, so a household that's loaded under two IDs counts as two. A handout is right when it's made, and a later booking or late report doesn't update the handheld's list.

That a request is read rightly and reaches the right command, with the shift or day-part that it named, is only tested, as is that the reply says what the office answered. So is the word for each refusal, apart from `cluster_exists` and `not_held` above. A valid request can still get `unavailable` if the disk or memory is short, and a large one can lose its connection if memory is.

**Of who may do what,** in src/staff.stet and src/talk.stet: a connection reaches the office only after its token has been accepted, and then as the token's owner, in that token's role. Only a supervisor's request loads addresses, recalls, books, or shows a cluster, a history, the open clusters, the queue's counts or the line. Only an enumerator's takes a cluster or reports, and they take, report and return only in their own name. That each list of tokens is read for the right role, that a good token is accepted, and that a permitted request becomes the right command, is only tested. Checking the token itself is left to Stet's library.

**Of the line,** in src/line.stet:

- A handheld joins at the back, before the office is asked for its open cluster. One that leaves doesn't reorder the others.
- The turn goes to the earliest handheld whose shift has work, as the line last heard from the office.
- Each time that a handheld asks for a queued cluster, the line works out every day-part that's wanted by those ahead of a given place, and passes that on. That it's this handheld's place, and that the day-parts reach the office unchanged, is only tested.
- A `NEXT` that ends in `no_work` was handed no cluster. That the enumerator's earlier connection wasn't handed one meanwhile is only tested.

So first come, first served is only partly proved. It's also only tested that the line keeps up with the queue, and that a handheld waits for its turn, is woken for it, gives up on time and no sooner, and leaves when its connection ends.

## What's checked as it runs

IDs, names and streets are checked whenever they're read, from a request or from the disk. A snapshot is also checked, as it's loaded, against the rules above that can be told from the records alone, and the server won't start on one that breaks them.

## What's only tested

Besides what's named above: retries and reconnecting, timeouts, holding off wrong tokens, a server with no room for another connection, the limit of 1,000 addresses in a cluster, that a hang-up is noticed behind 32 KB, that earlier builds' data is still read and their logs replayed, and that confirmed changes, including bookings and who may report late, survive a restart, a crash, a power loss or a bad disk. The tests compare the office, and the whole server's replies and line, with a slow model. They also race callers against each other, script handhelds that drop, and run the built server with a million addresses, with 100,000 queued clusters that fit none of 200 waiting handhelds, with 3,360 enumerators who each have a cluster open, and until its memory is full.
