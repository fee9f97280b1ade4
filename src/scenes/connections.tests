// How requests are read, and when a connection ends. A malformed NEXT, BOOK, OPEN or day is tested
// with that request's other rules.
import server/scenarios { checkpoint, close, send_sigterm, set_disk_fault, wait, write_bytes }
import ./helpers {
  expect_bad_request, load, load_request, receive, reconnect, send, sign_in, token_of, with_server,
}

with scenarios

test "a malformed request closes the connection, and what follows it isn't run" {
  with_server(() => {
    malformed: List<Text> = [
      "",
      "load elm 1\ne1 1 Elm St",
      "LOAD elm 0",
      "LOAD elm -1",
      "LOAD elm 1001",
      "LOAD Elm 1\ne1 1 Elm St",
      "LOAD elm 1\ne1",
      "LOAD elm 1\ne1  ",
      "LOAD elm 1\ne1 1 Elm\rSt",
      "LOAD elm 1\n{"e".repeat(65)} 1 Elm St",
      "LOAD elm 1\ne1 {"x".repeat(201)}",
      "REPORT e1 asleep 2030-05-01 morning",
      "REPORT e1 vacant 2030-02-30 morning",
      "REPORT e1 vacant 2030-05-01 night",
      "REPORT e1 vacant 2030-05-01",
      "x".repeat(600),
    ]
    for request in malformed {
      sign_in(["sue"])
      expect_bad_request("sue", "{request}\n{load_request("oak", 1)}")
      close("sue")
    }

    sign_in(["sue"])
    load("oak", 1)
  })
}

test "a street that isn't UTF-8 is refused" {
  with_server(() => {
    sign_in(["sue"])
    expect_bad_request("sue", concat(["LOAD elm 1\ne1 1 Ca", [0xf1], "on Rd"]))
  })
}

test "a request that's cut off isn't run, even if what arrived would be one" {
  with_server(() => {
    sign_in(["sue", "ann"])
    _ = write_bytes("sue", each("LOAD oak 2\no1 1 Oak St\n", "LOAD oak 1\no1 1 Oak"), 1s)
    reconnect(["sue"])
    load("elm", 1)
    _ = send("ann", "NEXT")
    _ = write_bytes("ann", "RETURN elm", 1s)
    close("ann")
    wait(1s)
    expect send("sue", "CLUSTER oak\nHISTORY o1\nCLUSTER elm")
      == "ERR no_such_cluster\nERR no_such_address\nOK 1 open ann\ne1 unresolved 1 Elm St"
  })
}

test "requests that were left on a replaced connection aren't run" {
  with_server(() => {
    sign_in(["sue", "ann"])
    load("elm", 1)
    _ = send("ann", "NEXT")
    set_disk_fault(:slow(5s))
    expect send("ann", "REPORT e1 refused 2030-05-01 morning\nRETURN elm") == ""
    expect send("ann again", "HELLO {token_of("ann")}") == "OK enumerator ann"
    set_disk_fault(:ok)
    wait(10s)
    expect send("sue", "CLUSTER elm").starts_with("OK 1 open ann\n")
  })
}

test "a silent connection is closed after a minute, or after an hour once it has signed in" {
  with_server(() => {
    expect receive("stranger") == ""
    sign_in(["ann"])
    wait(61s)
    expect write_bytes("stranger", "", 1s).is_closed()

    wait(55m, jumps: 10)
    expect send("ann", "RETURN elm") == "ERR no_such_cluster"
    wait(61m, jumps: 10)
    expect write_bytes("ann", "", 1s).is_closed()
  })
}

test "a shutdown doesn't wait for handhelds that are idle or in line" {
  with_server(() => {
    sign_in(["ann", "bob"])
    expect send("ann", "NEXT") == ""
    since = checkpoint()
    send_sigterm()
    expect since.exit_codes() == [0]

    // A waiter looks for a shutdown once a second, and a busy connection would be given two.
    expect checkpoint().at - since.at < 1100
    expect write_bytes("ann", "", 1s).is_closed()
  })
}
