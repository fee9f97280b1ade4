# Enumerator follow-up clusters

A TCP server for a census field office. Supervisors load nonresponding addresses in clusters, and enumerators' handhelds wait in line for one. Repeat visits rotate across morning, afternoon and evening, and an address that has failed in all three is marked for proxy follow-up.

## Running it

    stet build
    export SUPERVISORS=sue:sue-0123456789abcdef
    export ENUMERATORS=ann:ann-0123456789abcdef,bob:bob-0123456789abcdef
    tmp/main --listen 127.0.0.1:9000 --data data

Outside a demo, make each token from 16 random bytes. The server has no TLS, so put it behind a VPN or a TLS proxy. It stops on SIGTERM. After a crash, start the same build once before you upgrade.

Here are two connections, with `>` before what the client sends:

    > HELLO sue-0123456789abcdef
    OK supervisor sue
    > LOAD elm 2
    > e1 1 Elm St
    > e2 2 Elm St
    OK

    > HELLO ann-0123456789abcdef
    OK enumerator ann
    > NEXT
    OK 2 elm
    e1 morning,afternoon,evening 1 Elm St
    e2 morning,afternoon,evening 2 Elm St
    > REPORT e1 no_answer 2030-05-01 afternoon
    OK unresolved evening,morning
    > REPORT e2 interviewed 2030-05-01 afternoon
    OK resolved
    > RETURN elm
    OK queued
    > NEXT
    OK 1 elm
    e1 evening,morning 1 Elm St

## The protocol

Requests and replies are lines of UTF-8. A connection begins with `HELLO token`. In a reply that has a count `n`, that many lines follow.

| Who | Request | Reply | Each line that follows |
|-|-|-|-|
| Supervisor | `LOAD cluster n`, then n lines of `address street` | `OK` | |
| Supervisor | `CLUSTER cluster` | `OK n queued`, `OK n open name` or `OK n closed` | `address status street` |
| Supervisor | `HISTORY address` | `OK n status`, and a schedule if unresolved | `outcome day day-part name` |
| Supervisor | `WAITING` | `OK n` | `name since`, first in line first |
| Supervisor | `RECALL cluster name`, for a lost handheld | as `RETURN` | |
| Enumerator | `NEXT`, which waits until a cluster is free | `OK n cluster` | `address schedule street` |
| Enumerator | `REPORT address outcome day day-part` | `OK status`, and a schedule if unresolved | |
| Enumerator | `RETURN cluster` | `OK queued`, or `OK closed` if no address is left to visit | |

- A **schedule** is the day-parts that are still to be tried, with the next one first.
- A **status** is `unresolved`, `resolved` or `proxy`.
- The **outcomes** `interviewed` and `vacant` resolve an address. `no_answer` and `refused` are failed attempts.
- A **day** is written YYYY-MM-DD. IDs and names are 1 to 64 of `a-z`, `0-9`, `-`, `_` and `.`, and a street has up to 200 bytes.
- A cluster has 1 to 1,000 addresses, and the office up to a million. With the longest IDs and streets, a full office takes about 3 GB of memory, and a snapshot holds up replies for some seconds.

A refused request gets `ERR` and a word from src/refusal.stet, and changes nothing. Three other errors close the connection: `bad_token`, `bad_request` and `unavailable`.

After `unavailable` or a lost connection, the last request may or may not have been saved, so reconnect and send it again. `NEXT` returns what's left of the cluster that the enumerator already has open, and the same `REPORT` counts once. If a `LOAD` or a `RETURN` had gone through, its repeat gets `cluster_exists` or `not_held`.

## What's proved

These are about the office's records, in src/addresses.stet, src/clusters.stet and src/office.stet.

- No address has two attempts in one day-part, and no schedule has a day-part that was tried.
- An address is marked for proxy follow-up exactly when an attempt has failed in each of the three day-parts.
- An address is in one cluster, and two enumerators' open clusters never share an address.
- A cluster is handed out with all of its unresolved addresses and no others, each with a day-part to try.
- A cluster with an unresolved address is either in the queue, once, or open to one enumerator. An enumerator who has none open is given the one at the front.
- An accepted report is in the address's history, and no attempt is ever changed or removed.

The rest is only tested: the order of the rotation, who may do what, parsing and replies, the order of the line, retries and reconnecting, and that confirmed changes survive a crash, a power loss or a bad disk. The tests include a slow model of the office, scripted handhelds, and a run of the built server with a million addresses.
