// REPORT and HISTORY, for the enumerator who has the cluster open.
import server/scenarios { power_loss, start }
import ./helpers {
  Ending, expect_bad_request, load, reconnect, restart, send, sign_in, with_elm_open_to_ann,
  with_server,
}

with scenarios

test "attempts are recorded in the address's history, each in a new day-part" {
  with_server(() => {
    sign_in(["sue", "ann"])
    load("elm", 2)
    _ = send("ann", "NEXT")
    expect send("sue", "HISTORY e1") == "OK 0 unresolved morning,afternoon,evening"

    expect send("ann", "REPORT e1 no_answer 2030-05-02 evening")
      == "OK unresolved morning,afternoon"
    expect send("ann", "REPORT e1 no_answer 2030-05-03 evening") == "ERR repeated_day_part"
    expect send("ann", "REPORT e1 refused 2030-05-01 afternoon") == "OK unresolved morning"
    expect send("ann", "REPORT e1 no_answer 2030-05-03 morning") == "OK proxy"
    expect send("ann", "REPORT e1 interviewed 2030-05-04 morning") == "ERR settled"
    expect send("ann", "REPORT e2 interviewed 2030-05-03 morning") == "OK resolved"

    expect send("sue", "HISTORY e1") == """
      OK 3 proxy
      no_answer 2030-05-02 evening ann
      refused 2030-05-01 afternoon ann
      no_answer 2030-05-03 morning ann
      """
    expect send("sue", "CLUSTER elm") == "OK 2 open ann\ne1 proxy 1 Elm St\ne2 resolved 2 Elm St"
    expect send("sue", "HISTORY e3") == "ERR no_such_address"
    expect send("ann", "NEXT") == "OK 0 elm"
  })
}

test "only the enumerator who has the cluster can report, and a repeated report counts once" {
  with_server(() => {
    sign_in(["sue", "ann", "bob"])
    load("elm", 1)
    report = "REPORT e1 no_answer 2030-05-01 morning"
    expect send("ann", report) == "ERR not_held"

    _ = send("ann", "NEXT")
    for _ in 0..2 {
      expect send("ann", report) == "OK unresolved afternoon,evening"
    }

    expect send("bob", report) == "ERR not_held"
    expect send("ann", "REPORT o1 vacant 2030-05-01 morning") == "ERR no_such_address"
    expect send("sue", "HISTORY e1")
      == "OK 1 unresolved afternoon,evening\nno_answer 2030-05-01 morning ann"
  })
}

test "the earliest and latest days are recorded as reported, and read back" {
  with_server(() => {
    sign_in(["sue", "ann"])
    load("elm", 1)
    _ = send("ann", "NEXT")
    _ = send("ann", "REPORT e1 refused 9999-12-31 morning")
    _ = send("ann", "REPORT e1 refused 0000-01-01 evening")
    restart(each(Ending.all))
    reconnect(["sue"])
    expect send("sue", "HISTORY e1")
      == "OK 2 unresolved afternoon\nrefused 9999-12-31 morning ann\nrefused 0000-01-01 evening ann"
  })
}

test "February 29 is a day only in a leap year" {
  with_elm_open_to_ann(() => {
    expect send("ann", "REPORT e1 no_answer 2032-02-29 morning")
      == "OK unresolved afternoon,evening"
    expect_bad_request("ann", "REPORT e2 no_answer 2030-02-29 morning")
    expect send("sue", "HISTORY e1")
      == "OK 1 unresolved afternoon,evening\nno_answer 2032-02-29 morning ann"
    expect send("sue", "HISTORY e2") == "OK 0 unresolved morning,afternoon,evening"
  })
}

// ## Restarts and faults

test "whatever fails, a confirmed attempt is kept, and a retry doesn't count it twice" {
  with_server(() => {
    sign_in(["sue", "ann"])
    load("elm", 1)
    _ = send("ann", "NEXT")
    report = "REPORT e1 no_answer 2030-05-01 morning"
    history = "OK 1 unresolved afternoon,evening\nno_answer 2030-05-01 morning ann"
    reply = simulate(() => send("ann", report))

    reconnect(["sue", "ann"])
    if reply.starts_with("OK") { expect send("sue", "HISTORY e1") == history }
    expect send("ann", report) == "OK unresolved afternoon,evening"

    power_loss()
    start([])
    reconnect(["sue"])
    expect send("sue", "HISTORY e1") == history
  })
}
