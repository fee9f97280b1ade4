# Enumerator follow-up clusters

This is a TCP server that helps a census field office revisit the households that didn't respond. Supervisors load addresses in clusters. Enumerators' handhelds wait in line for a cluster, report each visit, and return the cluster when they're done. A visit at the same hour tends to fail again, so repeat visits rotate across three **day-parts**: `morning`, `afternoon` and `evening`. An address that has failed in all three is marked for proxy follow-up.

## Running it

Build the server, give each person a name and a token, and start it. It keeps its records in the folder `data`, and stops on SIGTERM.

    stet build
    export SUPERVISORS=sue:sue-0123456789abcdef
    export ENUMERATORS=ann:ann-0123456789abcdef,bob:bob-0123456789abcdef
    tmp/main --listen 127.0.0.1:9000 --data data

Any plain TCP client can connect, such as `nc 127.0.0.1 9000`. This example needs only bash, in a second terminal. Sue loads a cluster, and Ann takes it, reports two visits, returns it and asks for more.

    talk() (  # Connects, sends each argument as a line, and prints the replies for a second.
      exec 3<>/dev/tcp/127.0.0.1/9000
      printf '%s\n' "$@" >&3
      timeout 1 cat <&3
    )
    talk 'HELLO sue-0123456789abcdef' 'LOAD elm 2' 'e1 1 Elm St' 'e2 2 Elm St'
    talk 'HELLO ann-0123456789abcdef' 'NEXT' \
      'REPORT e1 no_answer 2030-05-01 afternoon' \
      'REPORT e2 interviewed 2030-05-01 afternoon' \
      'RETURN elm' 'NEXT'

It prints these replies. The cluster comes back with only `e1`, which is next due in the evening.

    OK supervisor sue
    OK
    OK enumerator ann
    OK 2 elm
    e1 morning,afternoon,evening 1 Elm St
    e2 morning,afternoon,evening 2 Elm St
    OK unresolved evening,morning
    OK resolved
    OK queued
    OK 1 elm
    e1 evening,morning 1 Elm St

Outside a demo, make each token from 16 random bytes. The server has no TLS, so put it behind a VPN or a TLS proxy. After a crash, start the same build once before you upgrade. Copy the data too, since an earlier build may refuse what a later one has saved.

## The protocol

Requests and replies are lines of UTF-8, and a connection's requests run in order. A connection begins with `HELLO token`, which gets `OK supervisor name` or `OK enumerator name`. In a reply that has a count `n`, that many lines follow.

| Who | Request | Reply | Each line that follows |
|-|-|-|-|
| Supervisor | `LOAD cluster n`, then n lines of `address street` | `OK` | |
| Supervisor | `CLUSTER cluster` | `OK n queued`, `OK n open name` or `OK n closed` | `address status street` |
| Supervisor | `HISTORY address` | `OK n status`, and a schedule if unresolved | `outcome day day-part name` |
| Supervisor | `WAITING` | `OK n` | `name since`, and the shift if one was named, first in line first |
| Supervisor | `DUE`, for the work in the queue | `OK 3` | `day-part clusters addresses`, from morning to evening |
| Supervisor | `OPEN`, for the clusters that enumerators have | `OK n` | `name cluster`, in byte order of the names |
| Supervisor | `RECALL cluster name`, for a lost handheld | `OK queued`, or `OK closed` if no address is left to visit | |
| Supervisor | `BOOK address day-part`, for when the household is home | `OK unresolved day-part` | |
| Enumerator | `NEXT`, `NEXT shift` or `NEXT shift seconds`, which waits until a cluster fits | `OK n cluster` | `address schedule street` |
| Enumerator | `REPORT address outcome day day-part` | `OK status`, and a schedule if unresolved | |
| Enumerator | `RETURN cluster` | `OK queued`, `OK closed` if no address is left to visit, or `OK recalled` if it had been recalled | |

- A **status** is `unresolved`, `resolved` or `proxy`.
- The **outcomes** `interviewed` and `vacant` resolve an address. `no_answer` and `refused` are failed attempts. A **day** is written YYYY-MM-DD.
- A **schedule** is the untried day-parts, going round the day from the last attempt, or from the morning if there's none. A booked address has just its booked day-part.
- A cluster is **open** from its handout until it's returned or recalled, even if it has nothing left to visit, or its holder no longer has a token.
- A cluster joins the back of the **queue** when it's first loaded, and whenever it's recalled or its holder returns it with an unresolved address, even if nothing was tried.

### Refusals

A refused request gets `ERR` and one of these words. It changes nothing, and the connection stays open.

| Word | Why |
|-|-|
| `forbidden` | The request is for the other role. |
| `cluster_exists` | A cluster already has that ID, and the load isn't an exact repeat of it, **so it wasn't loaded.** |
| `duplicate_address` | An address is listed twice, or is already in another cluster. |
| `office_full` | The office would have over a million addresses. |
| `no_such_cluster` | No cluster has that ID. |
| `no_such_address` | No address has that ID. |
| `not_held` | The cluster isn't open to that enumerator or, for a report or a return, theirs to report on late. |
| `settled` | The address is already resolved, or marked for proxy follow-up. |
| `repeated_day_part` | The address has already been tried in that day-part. |
| `no_work` | No cluster that fits the shift came free in the seconds that were allowed. |

Three other errors close the connection. `bad_token` means that the token is unknown, and `bad_request` that a line is malformed. `unavailable` means that the disk is failing, that the server is short of memory or connections, or that too many wrong tokens have come from that network address.

### Retrying

After `unavailable` or a lost connection, the last request may or may not have been saved, so reconnect and send it again.

- `NEXT` returns what's left of the cluster that the enumerator already has open.
- A `REPORT` with the same enumerator, address, outcome, day and day-part is accepted, and counts once.
- A `LOAD` with the same IDs and streets in the same order gets `OK` and changes nothing, whatever has happened to the cluster since, and even in a full office.
- A repeated `RETURN` or `RECALL` gets `not_held`, unless the enumerator has taken that cluster again, in which case they lose it again.
- A repeated `BOOK` is a new one, so it replaces any booking that was made since, and may be refused.

### Shifts and waiting

A **shift** is one to three different day-parts, joined by commas in any order, as in `NEXT evening,afternoon`. Plain `NEXT` means all three. An address is **due** in a shift if its schedule has one of the shift's day-parts, and a cluster **fits** a shift if it has such an address.

- A handheld gets the first queued cluster that fits, and the reply lists only the addresses that are due, each with its whole schedule. An enumerator who has a cluster open gets that one, listed for the shift that they now name, even as `OK 0 cluster`.
- The whole cluster is theirs. A shift puts no limit on `REPORT`, and is neither remembered nor compared with the clock.
- If nothing fits, the handheld waits in the one line. A cluster goes to the handheld that has waited longest among those it fits. Clusters and handhelds that are passed over keep their places.
- `seconds`, from 0 to 86400, limits the wait, after which the handheld gets `no_work` and leaves the line. With 0, it still gets its open cluster, or a queued one that fits and that no earlier handheld gets. Without `seconds`, there's no limit.
- A handheld that disconnects while it waits loses its place, and the requests that it sent behind its `NEXT` aren't run. If it stays connected, they run when the wait ends.
- `DUE` counts the queued clusters that fit each day-part, and their addresses that are due in it.

### Bookings

When a household says when it's home, a supervisor's `BOOK` makes that day-part the address's whole schedule. The address has to be unresolved, and **the day-part has to be untried.**

- A booking ends when its day-part is tried, its address is resolved, or another `BOOK` replaces it. **A failed attempt in another day-part is recorded, and leaves it standing,** as does a report that's repeated or refused.
- It makes no difference to which reports are accepted, and adds no line to `HISTORY`.
- The cluster keeps its place in the queue, or stays with its holder, who only sees the booking when they send `NEXT` again.

### Late reports

A handheld that looks lost may only have lost its signal. So an enumerator from whom a cluster was recalled may still report on its addresses until they send `RETURN` for it, through reconnects and restarts, and whatever other clusters they take. Several may be in that position for one cluster. A new report from anyone else but the holder gets `not_held`, whatever the address's history.

- A late report is judged and answered as the holder's would be, wherever the cluster now is. Where two reports clash, the first to arrive stands.
- If it settles the last unresolved address of a queued cluster, that closes and leaves the queue. No other late report moves a cluster.
- **The holder's handheld isn't told of a late report,** and only sees what's left when it sends `NEXT` again. Until then it may visit a household that's settled, or in a day-part that was tried, and that report is refused.
- `RETURN` of a recalled cluster gets `OK recalled`, and moves nothing. If the enumerator has that cluster open again, it's an ordinary return. Either way, it ends their late reports on it.

## Limits

- **Text.** A request's lines have up to 512 bytes each. IDs and names are 1 to 64 of `a-z`, `0-9`, `-`, `_` and `.`. A street has up to 200 bytes, with no tabs, other control characters or marks of text direction. An address is known only by its ID, so a household that's loaded under two IDs counts as two.
- **Addresses.** A cluster has 1 to 1,000, and the office up to a million. With the longest IDs and streets, a full office needs 3 GB of memory, and a snapshot holds up replies for some seconds. If memory is short, a large request can lose its connection without a reply.
- **Staff.** There's room for about 3,000 enumerators. Linux limits `ENUMERATORS` and `SUPERVISORS` to 131,059 bytes each, if its pages are the usual 4 KB. A person takes the length of their name and token, and two bytes more, so 3,360 fit with 10-character names and 27-character tokens. With more, the server can't be launched.
- **Connections.** The server's file descriptors limit these, so raise its hard limit (`ulimit -Hn`) to suit your staff. There's room for about 160 connections with 256 descriptors, and 700 with 1,024. **A full server turns away supervisors too,** with `unavailable`, and also a handheld that reconnects while its old connection still holds a place.
- **Hang-ups.** A waiting handheld's disconnect is noticed behind up to 32 KB (32,768 bytes) sent after its `NEXT`, so send reports first. Beyond that, or if it goes silent without disconnecting, it may stay in line and be given a cluster, and some of its requests may then be run. `OPEN` shows that cluster, which stays theirs until it's returned or recalled.
- **Damaged files.** Confirmed changes survive a restart, a crash, a power loss, and writes or syncs that fail. But **if the log is cut short after a kill, the server starts with confirmed changes missing.** It can't tell that from an unfinished write, and logs only that it removed some incomplete bytes.

## What's proved, and what's only tested

`stet prove --thorough` proves these rules for every input, and `stet prove --list-claims` gives their exact wording.

- No address is attempted twice in one day-part, or scheduled or booked for one that was tried. It's marked for proxy follow-up exactly when all three have failed.
- An address is in one cluster, and a cluster with an unresolved address is either in the queue, once, or open to one enumerator. No address is dropped, and no attempt is changed or removed.
- The office hands out the enumerator's open cluster, or else the first queued one that fits, unless the line says that an earlier handheld is waiting for it. The handout lists exactly the addresses that are then due in the shift.
- The office accepts a load, report, booking, recall or return exactly when the rules above say so, and one that it refuses changes nothing. Its answers for `OPEN` and `DUE` match its records.
- A booking ends only as described above, except when an earlier build's log is replayed.
- A connection reaches the office only as the owner of a token that was accepted, and only in that role. Checking the token is left to Stet's library.
- A `NEXT` that ends in `no_work` was itself handed no cluster.

First come, first served is only partly proved. The line is proved to keep its order, and to give the turn to the earliest handheld that has work, going by what it last heard of the queue. It's only tested that the line keeps up with the queue, and that a handheld waits for its turn, is woken for it, gives up on time and leaves when it hangs up.

IDs, names and streets are checked whenever they're read, and a snapshot is checked as it's loaded. The code around the office is only tested: that a request is read rightly, is within its limits and becomes the right command, and that the reply says what the office answered. So are most refusals' words, reading the lists of tokens, timeouts, keeping confirmed changes through failures, and reading earlier builds' data. `stet test --thorough --scripts` compares the server with a slow model, races callers against each other, injects faults, and runs the built server with a million addresses and with 3,360 enumerators.
