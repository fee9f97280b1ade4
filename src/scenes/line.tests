// The line of waiting handhelds: first come, first served, and WAITING.
import tasks
import server/scenarios { set_disk_fault, wait, write_bytes }
import ./helpers {
  load, load_request, receive, reconnect, send, sign_in, token_of, untried_handout, waiting_names,
  with_elm_open_to_ann, with_server,
}

with scenarios

test "handhelds wait for as long as it takes, and are served in the order that they asked" {
  with_server(() => {
    sign_in(["sue", "ann", "bob", "cy"])
    expect send("sue", "WAITING") == "OK 0"
    for name in ["cy", "ann", "bob"] { expect send(name, "NEXT") == "" }

    wait(3h)
    reconnect(["sue"])
    expect waiting_names() == ["cy", "ann", "bob"]
    load("elm", 1)
    expect receive("cy") == untried_handout("elm", 1)

    // Cy can't take it straight back, past those who were waiting.
    expect send("cy", "REPORT e1 refused 2030-05-01 evening\nRETURN elm\nNEXT")
      == "OK unresolved morning,afternoon\nOK queued"
    expect receive("ann") == "OK 1 elm\ne1 morning,afternoon 1 Elm St"
    expect waiting_names() == ["bob", "cy"]
  })
}

test "each handheld in line is served as soon as there's a cluster for it" {
  with_server(() => {
    sign_in(["sue", "ann", "bob"])
    for name in ["ann", "bob"] { expect send(name, "NEXT") == "" }
    expect send("sue", "{load_request("elm", 1)}\n{load_request("oak", 1)}") == "OK\nOK"

    // A waiter that nobody woke would only look again after a second.
    expect send("sue", "WAITING") == "OK 0"
  })
}

test "a handheld that signs in again replaces its old connection, in the line too" {
  with_server(() => {
    sign_in(["sue", "ann", "bob"])
    for name in ["ann", "bob"] { expect send(name, "NEXT") == "" }
    expect send("ann again", "HELLO {token_of("ann")}\nNEXT") == "OK enumerator ann"
    expect write_bytes("ann", "", 1s).is_closed()
    expect waiting_names() == ["bob", "ann"]

    for cluster in ["elm", "oak"] { load(cluster, 1) }
    expect receive("bob").starts_with("OK 1 elm\n")
    expect receive("ann again").starts_with("OK 1 oak\n")
  })
}

test "a handheld that stops reading doesn't hold up the line" {
  with_server(() => {
    sign_in(["sue", "ann", "bob"])
    load("elm", 100)
    _ = write_bytes("ann", "NEXT\n".repeat(200), 0s)
    wait(1s)
    expect send("bob", "NEXT") == ""
    load("oak", 1)
    expect receive("bob").starts_with("OK 1 oak\n")
  })
}

// ## Races

test "when clusters come free together, a newcomer still doesn't pass those in line" {
  with_server(() => {
    sign_in(["sue", "ann", "bob", "cy"])
    for name in ["ann", "bob"] { expect send(name, "NEXT") == "" }
    replies = simulate(
      only: [],
      () => tasks.all(
        () => send("sue", "{load_request("elm", 1)}\n{load_request("oak", 1)}"),
        () => send("cy", "NEXT"),
      ),
    )
    expect replies == ("OK\nOK", "")
    expect receive("ann").starts_with("OK 1 elm\n") and receive("bob").starts_with("OK 1 oak\n")
    expect waiting_names() == ["cy"]
  })
}

test "a handheld that reconnects just as a cluster comes free gets that cluster" {
  with_server(() => {
    sign_in(["sue", "ann"])
    expect send("ann", "NEXT") == ""
    (_, reply) = simulate(
      only: [],
      () => tasks.all(
        () => send("sue", load_request("elm", 1)),
        () => send("ann again", "HELLO {token_of("ann")}\nNEXT"),
      ),
    )
    expect reply == "OK enumerator ann\n{untried_handout("elm", 1)}"
    expect waiting_names().is_empty()
  })
}

test "handhelds that ask at once are served in the order that the supervisor is shown" {
  with_server(() => {
    sign_in(["sue", "ann", "bob", "cy"])
    line = simulate(only: [], () => {
      expect tasks.map(["ann", "bob", "cy"], name => send(name, "NEXT")) == ["", "", ""]
      waiting_names()
    })

    expect line.sorted() == ["ann", "bob", "cy"]
    for at, cluster in ["ash", "elm", "oak"] {
      load(cluster, 1)
      expect receive(line[at]).starts_with("OK 1 {cluster}\n")
    }
  })
}

test "handhelds that ask while the disk is slow keep the order in which they asked" {
  with_server(() => {
    sign_in(["sue", "ann", "bob", "cy", "dee"])
    load("elm", 1)
    _ = send("dee", "NEXT")
    set_disk_fault(:slow(5s))
    simulate(only: [], () => {
      expect send("dee", "REPORT e1 refused 2030-05-01 morning") == ""
      for name in ["cy", "ann", "bob"] { expect send(name, "NEXT") == "" }
      wait(10s)
    })

    set_disk_fault(:ok)
    expect waiting_names() == ["cy", "ann", "bob"]
  })
}

test "a handheld whose cluster is finished just as its turn comes keeps its place in line" {
  with_elm_open_to_ann(() => {
    expect send("ann", "REPORT e2 vacant 2030-05-01 morning") == "OK resolved"
    for name in ["bob", "cy"] { expect send(name, "NEXT") == "" }

    // The line hears of the recall only once it's saved, and by then the cluster has closed.
    set_disk_fault(:slow(5s))
    simulate(only: [], () => {
      expect send("sue", "RECALL elm ann") == ""
      expect send("ann", "REPORT e1 vacant 2030-05-01 morning") == ""
      wait(20s)
    })

    set_disk_fault(:ok)
    expect (receive("sue"), receive("ann"), receive("bob")) == ("OK queued", "OK resolved", "")
    expect waiting_names() == ["bob", "cy"]
    load("oak", 1)
    expect receive("bob").starts_with("OK 1 oak\n")
  })
}

// ## Restarts and faults

test "the line keeps its order while syncs fail, and moves again once they work" {
  with_server(() => {
    sign_in(["sue", "ann", "bob"])
    for name in ["bob", "ann"] { expect send(name, "NEXT") == "" }
    set_disk_fault(:error)
    expect send("sue", load_request("elm", 1)) == ""
    wait(2m)

    set_disk_fault(:ok)
    wait(1m)
    expect receive("bob").starts_with("OK 1 elm\n")
    reconnect(["sue"])
    expect waiting_names() == ["ann"]
  })
}
