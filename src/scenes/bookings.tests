// BOOK: what a booking does to an address's schedule, and when it ends.
import tasks
import server/scenarios { power_loss, set_disk_fault, start, wait }
import ./helpers {
  Ending, book, everyone, expect_bad_request, load, receive, reconnect, restart, send, token_of,
  untried_handout, waiting_names, with_elm_loaded, with_elm_open_to_ann, with_elm_tried,
}

with scenarios

test "a booked address is due only in its day-part, and plain NEXT still lists it" {
  with_elm_loaded(() => {
    book("e1", "evening")
    expect send("sue", "HISTORY e1") == "OK 0 unresolved evening"
    expect send("sue", "DUE") == "OK 3\nmorning 1 1\nafternoon 1 1\nevening 1 2"

    e2 = "e2 morning,afternoon,evening 2 Elm St"
    expect send("ann", "NEXT morning") == "OK 1 elm\n{e2}"
    expect send("ann", "NEXT") == "OK 2 elm\ne1 evening 1 Elm St\n{e2}"
  })
}

test "a booking leaves a cluster with its holder, who may report in another day-part" {
  with_elm_open_to_ann(() => {
    book("e1", "evening")
    expect send("sue", "CLUSTER elm").starts_with("OK 2 open ann\n")
    expect send("ann", "NEXT afternoon") == "OK 1 elm\ne2 morning,afternoon,evening 2 Elm St"
    expect send("ann", "REPORT e1 refused 2030-05-01 morning") == "OK unresolved evening"
    expect send("ann", "NEXT afternoon") == "OK 1 elm\ne2 morning,afternoon,evening 2 Elm St"
  })
}

test "a booking that makes a cluster fit a waiting handheld sends it out at once" {
  with_elm_loaded(() => {
    for address in ["e1", "e2"] { book(address, "evening") }
    expect send("bob", "NEXT morning") == ""
    book("e2", "morning")
    expect send("sue", "WAITING") == "OK 0"
    expect receive("bob") == "OK 1 elm\ne2 morning 2 Elm St"
  })
}

test "a BOOK that's refused or malformed changes nothing" {
  with_elm_open_to_ann(() => {
    expect send("ann", "REPORT e1 interviewed 2030-05-01 morning") == "OK resolved"
    expect send("sue", "BOOK e1 evening") == "ERR settled"
    expect send("sue", "BOOK e9 evening") == "ERR no_such_address"
    expect send("ann", "BOOK e2 evening") == "ERR forbidden"
    for words in ["e2", "e2 night", "e2 afternoon,evening", "e2 evening now"] {
      expect_bad_request("sue", "BOOK {words}")
      reconnect(["sue"])
    }

    expect send("sue", "HISTORY e2") == "OK 0 unresolved morning,afternoon,evening"
  })
}

test "a booking never sends a household a visit in a day-part that was tried" {
  with_elm_tried(() => {
    book("e1", "evening")
    expect send("sue", "BOOK e1 morning") == "ERR repeated_day_part"
    expect send("bob", "NEXT morning,afternoon 0") == "ERR no_work"
    expect send("bob", "NEXT") == "OK 2 elm\ne1 evening 1 Elm St\ne2 evening 2 Elm St"

    expect send("bob", "REPORT e2 refused 2030-05-01 evening") == "OK proxy"
    expect send("sue", "BOOK e2 evening") == "ERR settled"
  })
}

// ## When a booking ends

test "an attempt in its day-part ends a booking, and a repeat of it doesn't end the next" {
  with_elm_loaded(() => {
    book("e1", "evening")
    expect send("ann", "NEXT").starts_with("OK 2 elm\n")
    report = "REPORT e1 no_answer 2030-05-01 evening"
    expect send("ann", report) == "OK unresolved morning,afternoon"

    book("e1", "afternoon")
    expect send("ann", report) == "OK unresolved afternoon"
    expect send("sue", "HISTORY e1")
      == "OK 1 unresolved afternoon\nno_answer 2030-05-01 evening ann"
  })
}

test "a booking outlasts its holder's failures, until its day-part is tried or it's resolved" {
  with_elm_open_to_ann(() => {
    for address in ["e1", "e2"] { book(address, "evening") }
    expect send("ann", "REPORT e1 refused 2030-05-01 morning") == "OK unresolved evening"
    expect send("sue", "BOOK e1 morning") == "ERR repeated_day_part"
    expect send("ann", "REPORT e1 no_answer 2030-05-01 afternoon") == "OK unresolved evening"
    expect send("ann", "REPORT e1 no_answer 2030-05-01 evening") == "OK proxy"
    expect send("ann", "REPORT e2 interviewed 2030-05-01 morning") == "OK resolved"
    expect send("ann", "RETURN elm") == "OK closed"
  })
}

test "a late report that ends a booking makes its queued cluster fit other shifts again" {
  with_elm_open_to_ann(() => {
    expect send("sue", "RECALL elm ann") == "OK queued"
    for address in ["e1", "e2"] { book(address, "evening") }
    expect send("bob", "NEXT afternoon") == ""
    expect send("ann", "REPORT e1 refused 2030-05-01 morning") == "OK unresolved evening"
    expect receive("bob") == ""
    expect send("ann", "REPORT e1 refused 2030-05-01 evening") == "OK unresolved afternoon"
    expect receive("bob") == "OK 1 elm\ne1 afternoon 1 Elm St"
  })
}

test "a late report of a visit in another day-part leaves a booking standing" {
  with_elm_open_to_ann(() => {
    expect send("sue", "RECALL elm ann") == "OK queued"
    book("e1", "evening")
    expect send("ann", "REPORT e1 no_answer 2030-05-01 morning") == "OK unresolved evening"

    restart(each(Ending.all))
    reconnect(everyone)
    expect send("sue", "DUE") == "OK 3\nmorning 1 1\nafternoon 1 1\nevening 1 2"
    expect send("bob", "NEXT afternoon") == "OK 1 elm\ne2 morning,afternoon,evening 2 Elm St"
    expect send("bob", "REPORT e1 no_answer 2030-05-01 evening") == "OK unresolved afternoon"
  })
}

test "late reports can take a booked address to proxy follow-up, which closes its queued cluster" {
  with_elm_open_to_ann(() => {
    expect send("sue", "RECALL elm ann") == "OK queued"
    book("e2", "evening")
    expect send("ann", "REPORT e1 vacant 2030-05-01 morning") == "OK resolved"
    for part in ["morning", "afternoon"] {
      expect send("ann", "REPORT e2 no_answer 2030-05-01 {part}") == "OK unresolved evening"
    }

    expect send("sue", "DUE") == "OK 3\nmorning 0 0\nafternoon 0 0\nevening 1 1"
    expect send("ann", "REPORT e2 refused 2030-05-01 evening") == "OK proxy"
    expect send("sue", "CLUSTER elm") == "OK 2 closed\ne1 resolved 1 Elm St\ne2 proxy 2 Elm St"
    expect send("bob", "NEXT evening 0") == "ERR no_work"
    expect send("ann", "RETURN elm") == "OK recalled"
  })
}

// ## Races

test "a booking that races a report in its day-part never outlasts that attempt" {
  with_elm_open_to_ann(() => {
    (booked, reported) = simulate(
      only: [],
      () => tasks.all(
        () => send("sue", "BOOK e1 evening"),
        () => send("ann", "REPORT e1 no_answer 2030-05-01 evening"),
      ),
    )
    expect booked is "OK unresolved evening" | "ERR repeated_day_part"
    expect reported == "OK unresolved morning,afternoon"
    expect send("sue", "HISTORY e1")
      == "OK 1 unresolved morning,afternoon\nno_answer 2030-05-01 evening ann"
  })
}

test "a booking that races a failure in another day-part stands, whichever comes first" {
  with_elm_open_to_ann(() => {
    _ = simulate(
      only: [],
      () => tasks.all(
        () => book("e1", "evening"),
        () => send("ann", "REPORT e1 no_answer 2030-05-01 morning"),
      ),
    )
    expect send("sue", "HISTORY e1") == "OK 1 unresolved evening\nno_answer 2030-05-01 morning ann"
  })
}

test "a NEXT that races a booking gets its cluster as it was, or passes it over" {
  with_elm_loaded(() => {
    book("e2", "evening")
    load("oak", 1)
    (_, handout) = simulate(
      only: [],
      () => tasks.all(() => book("e1", "evening"), () => send("bob", "NEXT morning")),
    )
    outcomes: List<(Text, Text)> = [
      ("OK 1 elm\ne1 morning,afternoon,evening 1 Elm St", "OK 2 open bob"),
      (untried_handout("oak", 1), "OK 2 queued"),
    ]
    expect outcomes.has((handout, send("sue", "CLUSTER elm").lines()[0]))
  })
}

test "a handheld whose booking is replaced just as its turn comes keeps its place in line" {
  with_elm_loaded(() => {
    for address in ["e1", "e2"] { book(address, "evening") }
    for name in ["bob", "cy"] { expect send(name, "NEXT morning") == "" }
    expect send("dee", "NEXT afternoon") == ""
    expect send("sue again", "HELLO {token_of("sue")}") == "OK supervisor sue"

    // The line hears of the first booking only once it's saved, and by then there's a second.
    set_disk_fault(:slow(5s))
    simulate(only: [], () => {
      expect send("sue", "BOOK e1 morning") == ""
      expect send("sue again", "BOOK e1 afternoon") == ""
      wait(30s)
    })

    set_disk_fault(:ok)
    expect (receive("sue"), receive("bob"), receive("dee"))
      == ("OK unresolved morning", "", "OK 1 elm\ne1 afternoon 1 Elm St")
    expect waiting_names() == ["bob", "cy"]
  })
}

// ## Restarts and faults

test "bookings and their cluster's place in the queue come back after a restart" {
  with_elm_loaded(() => {
    for address in ["e1", "e2"] { book(address, "evening") }
    load("oak", 1)
    load("ash", 1)
    restart(each(Ending.all))
    reconnect(["bob"])
    expect send("bob", "NEXT afternoon") == untried_handout("oak", 1)

    restart(:stopped)
    reconnect(["ann"])
    expect send("ann", "NEXT evening") == "OK 2 elm\ne1 evening 1 Elm St\ne2 evening 2 Elm St"
  })
}

test "whatever fails, a confirmed booking is kept, and the queue's counts go by what was kept" {
  with_elm_loaded(() => {
    book("e1", "morning")
    reply = simulate(() => send("sue", "BOOK e1 evening"))

    power_loss()
    start([])
    reconnect(["sue"])
    records = send("sue", "HISTORY e1\nDUE")
    replaced = "OK 0 unresolved evening\nOK 3\nmorning 1 1\nafternoon 1 1\nevening 1 2"
    as_before = "OK 0 unresolved morning\nOK 3\nmorning 1 2\nafternoon 1 1\nevening 1 1"
    expect records == replaced or (records == as_before and not reply.starts_with("OK"))
  })
}
