// OPEN: the clusters that enumerators have.
import tasks
import server/scenarios { send_sigterm, start }
import ./helpers {
  everyone, expect_bad_request, load, reconnect, roster_of, send, sign_in, token_of,
  untried_handout, with_elm_loaded, with_elm_open_to_ann, with_server,
}

with scenarios

test "a supervisor finds the cluster that went to a silent handheld, and recalls it" {
  with_server(() => {
    sign_in(everyone)
    expect send("ann", "NEXT") == ""
    load("elm", 2)
    expect send("sue", "WAITING\nDUE") == "OK 0\nOK 3\nmorning 0 0\nafternoon 0 0\nevening 0 0"
    expect send("sue", "OPEN") == "OK 1\nann elm"
    expect send("sue", "RECALL elm ann\nOPEN") == "OK queued\nOK 0"
  })
}

test "OPEN lists the open clusters by their holders' names, and only for a supervisor" {
  with_elm_loaded(() => {
    expect send("sue", "OPEN") == "OK 0"
    load("oak", 1)
    expect send("bob", "NEXT").starts_with("OK 2 elm\n")
    expect send("ann", "NEXT") == untried_handout("oak", 1)
    expect send("sue", "OPEN") == "OK 2\nann oak\nbob elm"
    expect send("ann", "OPEN") == "ERR forbidden"
    expect_bad_request("sue", "OPEN ann")
  })
}

test "OPEN puts names with digits and punctuation in byte order" {
  with_elm_loaded(() => {
    names = ["ab", "a_b", "a9", "a10", "a.b", "a-b", "a"]
    send_sigterm()
    start(["ENUMERATORS={roster_of(names)}"])
    reconnect(["sue"])
    sign_in(names)
    for number in 1..=6 {
      expect send("sue", "LOAD c{number} 1\nm{number} {number} Main St") == "OK"
    }

    for name in names { expect send(name, "NEXT").starts_with("OK ") }
    expect send("sue", "OPEN") == "OK 7\na c6\na-b c5\na.b c4\na10 c3\na9 c2\na_b c1\nab elm"
  })
}

test "OPEN lists a cluster that has nothing left to visit, and whose holder has no token" {
  with_elm_loaded(() => {
    load("oak", 1)
    expect send("bob", "NEXT").starts_with("OK 2 elm\n")
    for address in ["e1", "e2"] {
      expect send("bob", "REPORT {address} vacant 2030-05-01 morning") == "OK resolved"
    }

    expect send("ann", "NEXT") == untried_handout("oak", 1)
    expect send("sue", "RECALL oak ann") == "OK queued"

    send_sigterm()
    start(["ENUMERATORS={roster_of(["ann"])}"])
    reconnect(["sue"])
    expect send("bob again", "HELLO {token_of("bob")}") == "ERR bad_token"
    expect send("sue", "OPEN") == "OK 1\nbob elm"
    expect send("sue", "RECALL elm bob") == "OK closed"
    expect send("sue", "OPEN") == "OK 0"
  })
}

// ## Races

test "an OPEN that races a change of hands lists the cluster once at most" {
  with_elm_open_to_ann(() => {
    expect send("bob", "NEXT") == ""
    (_, listed) = simulate(
      only: [],
      () => tasks.all(() => send("ann", "RETURN elm"), () => send("sue", "OPEN")),
    )
    expect listed is "OK 1\nann elm" | "OK 0" | "OK 1\nbob elm"
    expect send("sue", "OPEN") == "OK 1\nbob elm"
  })
}
