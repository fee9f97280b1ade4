// NEXT and RETURN: the queue's order, and how a cluster changes hands.
import tasks
import server/scenarios { set_disk_fault, wait, write_bytes }
import ./helpers { Ending, load, receive, reconnect, restart, send, sign_in, with_server }

with scenarios

test "clusters go out in the order they were loaded, and an enumerator has one at a time" {
  with_server(() => {
    sign_in(["sue", "ann", "bob"])
    load("oak", 2)
    load("elm", 1)
    expect send("sue", "CLUSTER elm") == "OK 1 queued\ne1 unresolved 1 Elm St"

    oak = """
      OK 2 oak
      o1 morning,afternoon,evening 1 Oak St
      o2 morning,afternoon,evening 2 Oak St
      """
    expect send("ann", "NEXT") == oak
    expect send("ann", "NEXT") == oak
    expect send("bob", "NEXT") == "OK 1 elm\ne1 morning,afternoon,evening 1 Elm St"
    expect send("sue", "CLUSTER elm") == "OK 1 open bob\ne1 unresolved 1 Elm St"
    expect send("sue", "CLUSTER ash") == "ERR no_such_cluster"
  })
}

test "a cluster that comes back is queued last, with only its unresolved addresses" {
  with_server(() => {
    sign_in(["sue", "ann", "bob"])
    load("elm", 3)
    load("oak", 1)
    _ = send("ann", "NEXT")
    _ = send("ann", "REPORT e1 vacant 2030-05-01 afternoon")
    _ = send("ann", "REPORT e2 no_answer 2030-05-01 afternoon")
    expect send("bob", "RETURN elm") == "ERR not_held"
    expect send("ann", "RETURN elm") == "OK queued"
    expect send("ann", "RETURN elm") == "ERR not_held"
    expect send("ann", "RETURN ash") == "ERR no_such_cluster"

    expect send("ann", "NEXT").starts_with("OK 1 oak\n")
    expect send("bob", "NEXT")
      == "OK 2 elm\ne2 evening,morning 2 Elm St\ne3 morning,afternoon,evening 3 Elm St"
  })
}

test "an address leaves the queue after three failed rounds, and its cluster closes" {
  with_server(() => {
    sign_in(["sue", "ann"])
    load("elm", 1)
    for (schedule, part, place) in [
      ("morning,afternoon,evening", "morning", "queued"),
      ("afternoon,evening", "afternoon", "queued"),
      ("evening", "evening", "closed"),
    ] {
      expect send("ann", "NEXT") == "OK 1 elm\ne1 {schedule} 1 Elm St"
      expect send("ann", "REPORT e1 no_answer 2030-05-01 {part}").starts_with("OK ")
      expect send("ann", "RETURN elm") == "OK {place}"
    }

    expect send("sue", "CLUSTER elm") == "OK 1 closed\ne1 proxy 1 Elm St"
    load("oak", 1)
    expect send("ann", "NEXT").starts_with("OK 1 oak\n")
  })
}

// ## Races

test "enumerators who ask at once each get a different cluster" {
  with_server(() => {
    sign_in(["sue", "ann", "bob", "cy"])
    for cluster in ["ash", "elm", "oak"] { load(cluster, 1) }
    replies = simulate(only: [], () => tasks.map(["ann", "bob", "cy"], name => send(name, "NEXT")))
    expect replies.map(reply => reply.lines()[0]).sorted() == ["OK 1 ash", "OK 1 elm", "OK 1 oak"]
  })
}

// ## Restarts and faults

test "histories, open clusters and the queue's order all come back after a restart" {
  with_server(() => {
    sign_in(["sue", "ann", "bob", "cy"])
    for cluster in ["elm", "oak", "ash"] { load(cluster, 1) }
    for name in ["ann", "bob"] { _ = send(name, "NEXT") }
    _ = send("ann", "REPORT e1 refused 2030-05-01 evening")
    expect send("ann", "RETURN elm") == "OK queued"

    restart(each(Ending.all))
    reconnect(["sue", "ann", "bob", "cy"])
    expect send("sue", "HISTORY e1")
      == "OK 1 unresolved morning,afternoon\nrefused 2030-05-01 evening ann"
    expect send("cy", "NEXT").starts_with("OK 1 ash\n")
    expect send("ann", "NEXT") == "OK 1 elm\ne1 morning,afternoon 1 Elm St"
    expect send("bob", "NEXT").starts_with("OK 1 oak\n")
  })
}

test "a cluster isn't handed out unless that can be saved" {
  with_server(() => {
    sign_in(["sue", "ann", "bob"])
    load("elm", 1)
    set_disk_fault(:full)
    reply = write_bytes("ann", "NEXT\n", 30s)
    expect reply.bytes() == "ERR unavailable\n" and reply.is_closed()
    expect send("sue", "CLUSTER elm").starts_with("OK 1 queued\n")

    set_disk_fault(:ok)
    wait(10s)
    expect send("bob", "NEXT").starts_with("OK 1 elm\n")
  })
}

test "whatever fails as a cluster changes hands, exactly one enumerator ends up with it" {
  with_server(() => {
    sign_in(["sue", "ann", "bob", "cy"])
    load("elm", 1)
    handout = send("ann", "NEXT")
    for name in ["bob", "cy"] { expect send(name, "NEXT") == "" }
    (returned, to_bob, to_cy) =
      simulate(() => (send("ann", "RETURN elm"), receive("bob"), receive("cy")))

    reconnect(["ann", "bob", "cy"])
    retried = send("ann", "RETURN elm")
    expect retried == "ERR not_held" or (retried == "OK queued" and returned != "OK queued")

    // Whoever was told that they have it still does, even if the other asks first.
    askers = if to_bob == handout { ["cy", "bob"] } else { ["bob", "cy"] }
    replies = askers.map(name => (name, send(name, "NEXT")))
    expect replies.map(reply => reply.1).sorted() == ["", handout]
    if to_bob == handout { expect replies.has(("bob", handout)) }
    if to_cy == handout { expect replies.has(("cy", handout)) }
  })
}
