// RECALL, and the late reports that may follow it.
import tasks
import server/scenarios { power_loss, start }
import ./helpers {
  Ending, everyone, load, load_request, receive, reconnect, restart, send, sign_in, untried_handout,
  waiting_names, with_elm_open_to_ann, with_server,
}

with scenarios

test "a supervisor recalls a cluster from a lost handheld, which can't take it from its next holder" {
  with_server(() => {
    sign_in(["sue", "ann", "bob"])
    load("elm", 1)
    _ = send("ann", "NEXT")
    _ = send("ann", "REPORT e1 refused 2030-05-01 morning")
    expect send("sue", "RECALL elm ann") == "OK queued"
    expect send("bob", "NEXT") == "OK 1 elm\ne1 afternoon,evening 1 Elm St"

    expect send("sue", "RECALL elm ann") == "ERR not_held"
    expect send("ann", "REPORT e1 refused 2030-05-01 morning") == "OK unresolved afternoon,evening"
    expect send("ann", "REPORT e1 vacant 2030-05-01 evening") == "OK resolved"
    expect send("ann", "RETURN elm") == "OK recalled"
    expect send("sue", "CLUSTER elm") == "OK 1 open bob\ne1 resolved 1 Elm St"
  })
}

test "visits that are reported after a recall are kept, and left out of the next handout" {
  with_elm_open_to_ann(() => {
    expect send("sue", "RECALL elm ann") == "OK queued"
    expect send("ann", "REPORT e1 interviewed 2030-05-01 morning") == "OK resolved"
    expect send("ann", "REPORT e2 no_answer 2030-05-01 morning")
      == "OK unresolved afternoon,evening"
    expect send("bob", "NEXT") == "OK 1 elm\ne2 afternoon,evening 2 Elm St"
    expect send("sue", "HISTORY e1") == "OK 1 resolved\ninterviewed 2030-05-01 morning ann"
  })
}

test "a queued cluster that late reports finish leaves the queue, and the rest keep their order" {
  with_elm_open_to_ann(() => {
    expect send("sue", "{load_request("oak", 1)}\nRECALL elm ann\n{load_request("ash", 1)}")
      == "OK\nOK queued\nOK"
    expect send("ann", "REPORT e1 interviewed 2030-05-01 morning") == "OK resolved"
    expect send("ann", "REPORT e2 vacant 2030-05-01 morning") == "OK resolved"
    expect send("sue", "CLUSTER elm").starts_with("OK 2 closed\n")

    restart(each(Ending.all))
    reconnect(everyone)
    expect send("bob", "NEXT").starts_with("OK 1 oak\n")
    expect send("cy", "NEXT").starts_with("OK 1 ash\n")
    expect send("ann", "NEXT") == ""
    expect waiting_names() == ["ann"]
  })
}

test "where a late report and the holder's clash, the first to arrive stands" {
  with_elm_open_to_ann(() => {
    expect send("sue", "RECALL elm ann") == "OK queued"
    expect send("bob", "NEXT").starts_with("OK 2 elm\n")
    expect send("bob", "REPORT e1 no_answer 2030-05-01 morning")
      == "OK unresolved afternoon,evening"
    expect send("ann", "REPORT e1 interviewed 2030-05-01 morning") == "ERR repeated_day_part"
    expect send("ann", "REPORT e2 interviewed 2030-05-01 morning") == "OK resolved"
    expect send("bob", "REPORT e2 no_answer 2030-05-01 afternoon") == "ERR settled"
    expect send("sue", "CLUSTER elm").starts_with("OK 2 open bob\n")
    expect send("bob", "NEXT") == "OK 1 elm\ne1 afternoon,evening 1 Elm St"
  })
}

test "only the enumerator it was recalled from reports late, and only until they return it" {
  with_elm_open_to_ann(() => {
    report = "REPORT e1 vacant 2030-05-01 morning"
    expect send("sue", "RECALL elm ann") == "OK queued"
    expect send("bob", "NEXT").starts_with("OK 2 elm\n")
    expect send("cy", report) == "ERR not_held"
    expect send("ann", "RETURN elm") == "OK recalled"
    expect send("sue", "CLUSTER elm").starts_with("OK 2 open bob\n")
    expect send("ann", "RETURN elm") == "ERR not_held"
    expect send("ann", report) == "ERR not_held"
  })
}

test "returning a cluster that was recalled and taken again also ends late reports on it" {
  with_elm_open_to_ann(() => {
    for _ in 0..each(1, 2) {
      expect send("sue", "RECALL elm ann") == "OK queued"
      expect send("ann", "NEXT").starts_with("OK 2 elm\n")
    }

    expect send("ann", "RETURN elm") == "OK queued"
    expect send("ann", "REPORT e1 vacant 2030-05-01 morning") == "ERR not_held"
  })
}

test "a cluster that late reports finish stays open to its holder" {
  with_elm_open_to_ann(() => {
    expect send("sue", "RECALL elm ann") == "OK queued"
    expect send("bob", "NEXT").starts_with("OK 2 elm\n")
    expect send("ann", "REPORT e1 vacant 2030-05-01 morning") == "OK resolved"
    for (part, reply) in [
      ("morning", "OK unresolved afternoon,evening"),
      ("afternoon", "OK unresolved evening"),
      ("evening", "OK proxy"),
      ("evening", "OK proxy"),
    ] {
      expect send("ann", "REPORT e2 no_answer 2030-05-01 {part}") == reply
    }

    expect send("sue", "HISTORY e2").starts_with("OK 3 proxy\n")
    expect send("bob", "NEXT") == "OK 0 elm"
    expect send("bob", "RETURN elm") == "OK closed"
    expect send("ann", "RETURN elm") == "OK recalled"
  })
}

test "a finished cluster closes when it's recalled, and takes late reports until it's returned" {
  with_elm_open_to_ann(() => {
    for address in ["e1", "e2"] {
      expect send("ann", "REPORT {address} vacant 2030-05-01 morning") == "OK resolved"
    }

    expect send("sue", "RECALL elm ann") == "OK closed"
    new_report = "REPORT e1 interviewed 2030-05-01 evening"
    expect send("ann", new_report) == "ERR settled"
    expect send("ann", "RETURN elm") == "OK recalled"
    expect send("ann", new_report) == "ERR not_held"
    expect send("ann", "REPORT e1 vacant 2030-05-01 morning") == "OK resolved"
  })
}

test "returning a recalled cluster leaves the enumerator's new one open" {
  with_elm_open_to_ann(() => {
    expect send("sue", "{load_request("oak", 1)}\nRECALL elm ann") == "OK\nOK queued"
    oak = send("ann", "NEXT")
    expect oak.starts_with("OK 1 oak\n")
    expect send("ann", "RETURN elm") == "OK recalled"
    expect send("ann", "NEXT") == oak
  })
}

// ## Races

test "a report that races a recall is kept, whichever comes first" {
  with_server(() => {
    sign_in(["sue", "ann", "bob"])
    load("elm", 1)
    _ = send("ann", "NEXT")
    expect send("bob", "NEXT") == ""
    (reported, recalled) = simulate(
      only: [],
      () => tasks.all(
        () => send("ann", "REPORT e1 refused 2030-05-01 morning"),
        () => send("sue", "RECALL elm ann"),
      ),
    )
    expect recalled == "OK queued"
    expect reported == "OK unresolved afternoon,evening"

    // Bob's handout may have gone out before the report arrived.
    handout = "OK 1 elm\ne1 afternoon,evening 1 Elm St"
    expect [handout, untried_handout("elm", 1)].has(receive("bob"))
    expect send("bob", "NEXT") == handout
  })
}

test "of late reports that race the holder's for a day-part, exactly one is recorded" {
  with_elm_open_to_ann(() => {
    for (from, to) in [("ann", "bob"), ("bob", "cy")] {
      expect send("sue", "RECALL elm {from}") == "OK queued"
      expect send(to, "NEXT").starts_with("OK 2 elm\n")
    }

    senders = ["ann", "bob", "cy"]
    replies = simulate(
      only: [],
      () => tasks.map(senders, name => send(name, "REPORT e1 refused 2030-05-01 morning")),
    )
    accepted = "OK unresolved afternoon,evening"
    expect replies.sorted() == ["ERR repeated_day_part", "ERR repeated_day_part", accepted]
    winner = senders[replies.find(accepted) else panic("one was accepted")]
    expect send("sue", "HISTORY e1")
      == "OK 1 unresolved afternoon,evening\nrefused 2030-05-01 morning {winner}"
    expect send("sue", "CLUSTER elm").starts_with("OK 2 open cy\n")
  })
}

test "a NEXT that races a cluster's last late report is never given an empty cluster" {
  with_elm_open_to_ann(() => {
    expect send("ann", "REPORT e2 vacant 2030-05-01 morning") == "OK resolved"
    expect send("sue", "RECALL elm ann\n{load_request("oak", 1)}") == "OK queued\nOK"
    (reported, handout) = simulate(
      only: [],
      () => tasks.all(
        () => send("ann", "REPORT e1 vacant 2030-05-01 morning"),
        () => send("bob", "NEXT"),
      ),
    )
    expect reported == "OK resolved"
    outcomes: List<(Text, Text)> = [
      ("OK 1 elm\ne1 morning,afternoon,evening 1 Elm St", "OK 2 open bob"),
      (untried_handout("oak", 1), "OK 2 closed"),
    ]
    expect outcomes.has((handout, send("sue", "CLUSTER elm").lines()[0]))
  })
}

test "a cluster that's returned and recalled at once goes out again only once" {
  with_server(() => {
    sign_in(["sue", "ann", "bob", "cy"])
    load("elm", 1)
    handout = send("ann", "NEXT")
    for name in ["bob", "cy"] { expect send(name, "NEXT") == "" }
    (returned, recalled) = simulate(
      only: [],
      () => tasks.all(() => send("ann", "RETURN elm"), () => send("sue", "RECALL elm ann")),
    )
    expect (returned, recalled) is ("OK queued", "ERR not_held") | ("OK recalled", "OK queued")
    expect receive("bob") == handout
    expect waiting_names() == ["cy"]
  })
}

// ## Restarts and faults

test "late reports last through other recalls and a restart, for several enumerators" {
  with_elm_open_to_ann(() => {
    expect send("sue", "{load_request("oak", 1)}\nRECALL elm ann") == "OK\nOK queued"
    for (name, cluster) in [("ann", "oak"), ("bob", "elm")] {
      expect send(name, "NEXT").lines()[0].ends_with(" {cluster}")
      expect send("sue", "RECALL {cluster} {name}") == "OK queued"
    }

    restart(each(Ending.all))
    reconnect(everyone)
    expect send("ann", "REPORT e1 no_answer 2030-05-01 evening")
      == "OK unresolved morning,afternoon"
    expect send("bob", "REPORT e1 refused 2030-05-01 morning") == "OK unresolved afternoon"
    expect send("ann", "REPORT o1 vacant 2030-05-01 evening") == "OK resolved"
    expect send("cy", "NEXT")
      == "OK 2 elm\ne1 afternoon 1 Elm St\ne2 morning,afternoon,evening 2 Elm St"
  })
}

test "whatever fails, a confirmed recall allows late reports, and a confirmed one is kept" {
  with_elm_open_to_ann(() => {
    expect send("ann", "REPORT e2 vacant 2030-05-01 morning") == "OK resolved"
    report = "REPORT e1 interviewed 2030-05-01 morning"
    history = "OK 1 resolved\ninterviewed 2030-05-01 morning ann"
    (recalled, reported) = simulate(() => (send("sue", "RECALL elm ann"), send("ann", report)))

    reconnect(["sue", "ann"])
    if reported.starts_with("OK") { expect send("sue", "HISTORY e1") == history }
    expect send("ann", report) == "OK resolved"
    returned = send("ann", "RETURN elm")
    expect returned == "OK recalled" or (returned == "OK closed" and not recalled.starts_with("OK"))

    power_loss()
    start([])
    reconnect(["sue", "bob"])
    expect send("sue", "HISTORY e1") == history
    expect send("bob", "NEXT") == ""
  })
}
