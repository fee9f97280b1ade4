# Reviews

## 2027-01-07, of 1a40296 (after bookings)

**No bug found.** All of this was run against the built server:

- 130,000 random steps against a separate model of the rules, with bookings, shifts, recalls, late reports, reconnects, kills and shutdowns. Every reply, `DUE` and the line's order agreed.
- Malformed and overlong lines behind good ones, odd streets and days, strangers, the wrong role, and a handheld that stops reading.
- 3,000 handhelds waiting at once, and 2,000 races between a load, a second sign-in and `NEXT morning 0`.
- 15 kills and shutdowns while eight supervisors loaded and booked. All 114,233 confirmed bookings were kept.
- Writes that fail during a booking, a handout and a report, full memory, two servers on one folder, damaged files, and two earlier builds' data.
- A million addresses with the longest IDs, names and streets, in clusters of 1 and of 1,000, each taken through three failed visits with restarts between. The peak was 1.5 GB of the 3 GB allowed.

### For the owner to decide

Each of these was seen, and could hurt a user. README.md or NOTES.md allows the first seven. They start from `elm`, with `e1` and `e2`, as in the ticket.

1. **A completed interview can be thrown away.** Ann takes `elm`, it's recalled, and Bob takes it and reports `e1 no_answer` for the morning of May 2. Ann's late `e1 interviewed` for the morning of May 1 gets `repeated_day_part`. Two more failures mark `e1` for proxy follow-up, and `HISTORY` has no trace of the interview. Likewise, Bob isn't told of Ann's late `e2 vacant`, and his interview there gets `settled`. Should an interview always be kept?
2. **An evening-only household that missed one evening visit can't be booked.** After `e1 no_answer` in the evening, `BOOK e1 evening` gets `repeated_day_part`, as does an interview on the next evening. Its visits are then in the morning and the afternoon, which is what the ticket set out to stop. This is the open question in NOTES.md.
3. **An old visit cancels a newer booking, and the supervisor isn't told.** `elm` is recalled from Ann, and Sue books `e1` for the evening. Ann's late report of an earlier morning visit ends the booking, and Bob's `NEXT afternoon` lists `e1`.
4. **A recall doesn't stop a lost handheld from settling addresses.** After `RECALL elm ann`, Ann's token reported both addresses `vacant`, one for the day 9999-12-31, and `elm` closed. Nothing can reopen them, and only a restart without her token would have stopped it.
5. **A `RETURN` that's sent again can cost visits.** With `elm` alone in the queue, Ann sends `RETURN elm` and `NEXT`, and has `elm` again. If she repeats the `RETURN`, it's taken back, and her next interview gets `not_held`.
6. **Loading too much stops the field work.** With `STET_MEMORY=96M`, once a load got `unavailable`, so did a report, a booking and `NEXT`. They worked again after a restart. Should loads be refused sooner than the rest?
7. **A booked visit waits behind its cluster's holder.** Sue books `e1` for the evening, and Ann's `NEXT morning` takes `elm` without being shown `e1`. Until she returns it, Bob's `NEXT evening 0` gets `no_work`, and `DUE` shows `evening 0 0`.
8. **A hang-up behind a lot of unread input isn't noticed.** A handheld sent `NEXT` and 200 KB of reports, and disconnected while it waited. It was given the next cluster, which stays its own until it reconnects or is recalled. With 100 KB it left the line, as NOTES.md says. README.md advises sending reports first.
9. **A log that's cut short after a kill loses confirmed changes.** With the file cut in half, the server started with 24 of 51 clusters, and logged only that it had removed 40 incomplete bytes. It can't tell that from a torn write. All other damage that I tried either lost nothing or stopped it from starting.

## 2027-01-07, of b220bc9 (the same code, looking where the review above didn't)

**No bug found.** All of this was run against the built server:

- 24 handhelds and three supervisors at once, dropping connections and retrying as README.md says, through 265 restarts and 279 more kills or stops during startup. The histories held exactly the 384,728 confirmed reports, no handout had a visit that was already ruled out, and `DUE` added up at the end.
- Data from five earlier builds, after a stop and after a kill. Each of those builds refused today's data, and left it unharmed.
- The data folder removed, moved, replaced or copied (150 times) while in use, and reached through a link. Where it had gone, changes got `unavailable`, apart from one that was saved in the moved folder.
- A million addresses with the shortest IDs and streets. Memory was also filled again and again, by loads and by reports, and the server always started afterward.
- 5,000 handhelds waiting, timing out together and signing in again, and 30,000 hang-ups around `NEXT`. Nobody was served out of turn or left in the line.
- Waits of over three minutes on the real clock with half a request behind them, SIGINT and `STET_LINGER` during a wait, 3,000 reports sent without reading, and tokens and streets that look like HTTP or like requests.

### For the owner to decide

Each of these was seen, and could hurt a user. README.md or NOTES.md allows 10 to 13. The numbers go on from the list above.

10. **A slip can't be put right.** Bob reports `x1 vacant` by mistake. His `x1 interviewed` and Sue's `BOOK` then get `settled`, and loading `x1` again gets `duplicate_address`. Likewise, `LOAD elm 1` with two address lines gets `OK` and then `bad_request`, and the corrected load gets `cluster_exists`, which README.md also gives as the sign that a load went through. So `e2` is left out. And a line with no ID, `12 Oak St`, is loaded as the address `12` at `Oak St`. Should a supervisor be able to reopen or correct an address?
11. **A household can be marked for proxy follow-up in one call at the door.** Ann reported `e2 no_answer` for the morning, afternoon and evening of one day, within a second, and got `OK proxy`. A booking and the next day's interview then got `settled`. Should attempts have to be on different days, or agree with the clock?
12. **A cluster that goes to a silent handheld drops out of sight.** Ann's handheld stops responding while it waits, without closing its connection, and is given `elm`. Bob gets `no_work`, `WAITING` is empty, `DUE` is all zeros, and `HISTORY e1` names no cluster. `RECALL` needs the cluster's ID, and nothing lists the open clusters, so Sue has to try `CLUSTER` on each. It's the same once a holder's token is removed. Nothing lists the addresses that are marked for proxy follow-up, either.
13. **One household can be in two enumerators' hands under two IDs.** `1 Elm St` was loaded as `e1` and as `x1` with no warning, and Ann and Bob both had it open. Loading under a new ID is also the only way round 10.
14. **A full server locks out supervisors, and handhelds that reconnect.** With 256 file descriptors, 159 waiting handhelds and one supervisor filled it. Sue's next sign-in got `unavailable`, as did a handheld whose old connection still held a place. One supervisor's token could also take every free place.
15. **There's room for only about 3,000 enumerators.** They're all in one environment variable, which Linux limits to 128 KB. With 10-character names and 32-character tokens, the server started with 2,900, and couldn't be launched with 3,100. README.md gives no such limit.
