// LOAD: new clusters, repeated loads and refused ones.
import tasks
import server/scenarios { power_loss, start }
import ./helpers {
  Ending, book, load, load_request, reconnect, restart, send, sign_in, token_of, untried_handout,
  with_elm_loaded, with_elm_open_to_ann, with_server,
}

with scenarios

test "a cluster is loaded once, and an address is in only one" {
  with_server(() => {
    sign_in(["sue"])
    load("elm", 2)
    expect send("sue", "LOAD elm 1\ne3 3 Elm St") == "ERR cluster_exists"
    expect send("sue", "LOAD oak 2\no1 1 Oak St\ne2 2 Elm St") == "ERR duplicate_address"
    expect send("sue", "LOAD oak 2\no1 1 Oak St\no1 1 Oak St") == "ERR duplicate_address"

    // The refused loads left nothing behind.
    expect send("sue", "LOAD oak 2\no1 1 Oak St\ne3 3 Elm St") == "OK"
  })
}

test "a street is passed on as it was written" {
  with_server(() => {
    sign_in(["sue", "ann"])
    expect send("sue", "LOAD c.1 1\r\n0042_a 7½ Cañón  Rd, Apt #3\r") == "OK"
    expect send("ann", "NEXT") == "OK 1 c.1\n0042_a morning,afternoon,evening 7½ Cañón  Rd, Apt #3"
  })
}

// ## Repeated loads

test "a load that's repeated gets OK, and queues nothing more" {
  with_elm_loaded(() => {
    load("oak", 1)
    load("elm", 2)
    expect send("sue", "DUE") == "OK 3\nmorning 2 3\nafternoon 2 3\nevening 2 3"
    expect send("ann", "NEXT").starts_with("OK 2 elm\n")
    expect send("bob", "NEXT") == untried_handout("oak", 1)
    expect send("cy", "NEXT morning 0") == "ERR no_work"
  })
}

test "any other load under a cluster's ID is refused, however often it's sent" {
  with_elm_loaded(() => {
    for request in [
      "LOAD elm 1\ne1 1 Elm St",
      "LOAD elm 3\ne1 1 Elm St\ne2 2 Elm St\ne3 3 Elm St",
      "LOAD elm 2\ne2 2 Elm St\ne1 1 Elm St",
      "LOAD elm 2\ne1 1 Elm St\ne2 2 Elm Street",
      "LOAD elm 2\ne1 1 Elm St\ne1 1 Elm St",
    ] {
      for _ in 0..2 { expect send("sue", request) == "ERR cluster_exists" }
    }

    expect send("sue", "HISTORY e3") == "ERR no_such_address"
    expect send("sue", "LOAD ash 2\ne1 1 Elm St\ne2 2 Elm St") == "ERR duplicate_address"
  })
}

test "spaces around a street don't count when a load is repeated, but case and inner ones do" {
  with_elm_loaded(() => {
    expect send("sue", "LOAD elm 2\ne1   1 Elm St  \ne2 2 Elm St") == "OK"
    for street in ["1 elm St", "1  Elm St"] {
      expect send("sue", "LOAD elm 2\ne1 {street}\ne2 2 Elm St") == "ERR cluster_exists"
    }

    expect send("sue", "CLUSTER elm")
      == "OK 2 queued\ne1 unresolved 1 Elm St\ne2 unresolved 2 Elm St"
  })
}

test "a repeated load leaves a cluster where it is, with its reports and bookings" {
  with_elm_open_to_ann(() => {
    expect send("ann", "REPORT e1 interviewed 2030-05-01 morning") == "OK resolved"
    book("e2", "evening")
    load("elm", 2)
    expect send("sue", "CLUSTER elm").starts_with("OK 2 open ann\n")
    expect send("sue", "HISTORY e2") == "OK 0 unresolved evening"
    expect send("ann", "REPORT e2 vacant 2030-05-01 evening\nRETURN elm")
      == "OK resolved\nOK closed"

    restart(each(Ending.all))
    reconnect(["sue"])
    load("elm", 2)
    expect send("sue", "CLUSTER elm").starts_with("OK 2 closed\n")
  })
}

// ## Races

test "of two loads that race for an address, one is accepted and the other leaves nothing" {
  with_server(() => {
    clusters: List<Text> = ["elm", "oak"]
    for id in clusters {
      expect send(id, "HELLO {token_of("sue")}") == "OK supervisor sue"
    }

    replies = simulate(
      only: [],
      () => tasks.map(clusters, id => send(id, "LOAD {id} 2\n{id}1 1 {id} St\ncorner 1 Main St")),
    )
    expect replies.sorted() == ["ERR duplicate_address", "OK"]
    for at, id in clusters {
      expect (send(id, "HISTORY {id}1") == "ERR no_such_address") == (replies[at] != "OK")
    }
  })
}

test "of loads that race for a cluster's ID, just those that list what was kept get OK" {
  with_server(() => {
    streets: List<Text> = ["1 Elm St", "1 Elm Street", "1 Elm St"]
    for at in 0..3 {
      expect send("sue {at}", "HELLO {token_of("sue")}") == "OK supervisor sue"
    }

    replies = simulate(
      only: [],
      () => tasks.map_index(3, at => send("sue {at}", "LOAD elm 1\ne1 {streets[at]}")),
    )

    kept = send("sue 0", "CLUSTER elm")
    for at, street in streets {
      is_kept = kept == "OK 1 queued\ne1 unresolved {street}"
      expect replies[at] == if is_kept { "OK" } else { "ERR cluster_exists" }
    }

    expect send("sue 0", "DUE") == "OK 3\nmorning 1 1\nafternoon 1 1\nevening 1 1"
  })
}

// ## Restarts and faults

test "a loaded cluster survives a power failure" {
  with_server(() => {
    sign_in(["sue"])
    load("elm", 1)
    power_loss()
    start([])
    reconnect(["sue"])
    expect send("sue", "CLUSTER elm") == "OK 1 queued\ne1 unresolved 1 Elm St"
  })
}

test "whatever fails, a load is all or nothing, and a confirmed one reaches the line" {
  with_server(() => {
    sign_in(["sue", "ann"])
    expect send("ann", "NEXT") == ""
    reply = simulate(() => send("sue", load_request("elm", 2)))

    reconnect(["sue", "ann"])
    if reply == "OK" { expect send("sue", "CLUSTER elm").starts_with("OK 2 ") }
    load("elm", 2)
    expect send("ann", "NEXT") == untried_handout("elm", 2)
  })
}
