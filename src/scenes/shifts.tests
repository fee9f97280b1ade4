// NEXT with a shift, and DUE.
import server/scenarios { set_disk_fault, wait }
import ./helpers {
  Ending, everyone, expect_bad_request, load, load_request, receive, reconnect, restart, send,
  token_of, tried_elm_handout, untried_handout, waiting_names, waiting_reply, with_elm_tried,
}

with scenarios

test "a cluster from the middle of the queue stays its holder's, and the rest keep their places" {
  with_elm_tried(() => {
    load("oak", 1)
    load("ash", 1)
    expect send("bob", "NEXT morning") == untried_handout("oak", 1)

    restart(each(Ending.all))
    reconnect(everyone)
    expect send("sue", "CLUSTER oak").starts_with("OK 1 open bob\n")
    expect send("cy", "NEXT") == tried_elm_handout
    expect send("ann", "NEXT evening") == untried_handout("ash", 1)
  })
}

test "an open cluster is listed for the shift that's named, which puts no limit on reports" {
  with_elm_tried(() => {
    only_e1 = "OK 1 elm\ne1 afternoon,evening 1 Elm St"
    expect send("bob", "NEXT afternoon") == only_e1
    expect send("bob", "NEXT morning") == "OK 0 elm"
    expect send("bob", "REPORT e2 interviewed 2030-05-01 evening") == "OK resolved"
    expect send("bob", "NEXT evening,morning 0") == only_e1
  })
}

test "a cluster goes to the longest waiter that it fits, and those passed over keep their places" {
  with_elm_tried(() => {
    expect send("ann", "NEXT morning") == ""
    expect send("bob", "NEXT evening") == tried_elm_handout
    expect send("cy", "NEXT evening,morning") == ""
    expect send("dee", "NEXT") == ""
    expect waiting_reply() == "OK 3\nann since morning\ncy since morning,evening\ndee since"

    expect send("bob", "RETURN elm") == "OK queued"
    expect receive("cy") == tried_elm_handout
    load("oak", 1)
    expect receive("ann") == untried_handout("oak", 1)
    expect waiting_reply() == "OK 1\ndee since"
  })
}

test "a late report can end a cluster's fit, and it keeps its place for other shifts" {
  with_elm_tried(() => {
    expect send("bob", "NEXT afternoon").starts_with("OK 1 elm\n")
    expect send("sue", "RECALL elm bob") == "OK queued"
    load("oak", 1)
    load("ash", 1)
    expect send("bob", "REPORT e1 refused 2030-05-01 afternoon") == "OK unresolved evening"
    due = "OK 3\nmorning 2 2\nafternoon 2 2\nevening 3 4"
    expect send("sue", "DUE") == due

    restart(each(Ending.all))
    reconnect(everyone)
    expect send("sue", "DUE") == due
    expect send("cy", "NEXT afternoon") == untried_handout("oak", 1)
    expect send("ann", "NEXT evening") == "OK 2 elm\ne1 evening 1 Elm St\ne2 evening 2 Elm St"
  })
}

test "a malformed NEXT closes the connection, and takes nothing" {
  with_elm_tried(() => {
    for words in [
      "night",
      "evening,",
      ",evening",
      "evening,evening",
      "morning evening",
      "60",
      "Evening",
      "evening -1",
      "evening +1",
      "evening 1.5",
      "evening 86401",
      "evening 99999999999999999999",
      "evening 60 60",
    ] {
      expect_bad_request("bob", "NEXT {words}")
      reconnect(["bob"])
    }

    expect send("sue", "CLUSTER elm").starts_with("OK 2 queued\n")
    expect send("bob", "NEXT evening 86400") == tried_elm_handout
  })
}

test "a supervisor sees how much queued work fits each day-part" {
  with_elm_tried(() => {
    load("oak", 1)
    expect send("sue", "DUE") == "OK 3\nmorning 1 1\nafternoon 2 2\nevening 2 3"
    expect send("bob", "NEXT evening") == tried_elm_handout
    expect send("sue", "DUE") == "OK 3\nmorning 1 1\nafternoon 1 1\nevening 1 1"
    expect send("bob", "DUE") == "ERR forbidden"
  })
}

// ## Races

test "a handheld whose turn came for one cluster doesn't take another from an earlier handheld" {
  with_elm_tried(() => {
    expect send("dee", "NEXT afternoon").starts_with("OK 1 elm\n")
    expect send("ann", "NEXT morning") == ""
    expect send("bob", "NEXT afternoon") == ""
    expect send("sue again", "HELLO {token_of("sue")}") == "OK supervisor sue"

    // The recall makes it Bob's turn. By then elm no longer fits, and oak is first for them both.
    set_disk_fault(:slow(5s))
    simulate(only: [], () => {
      expect send("sue", "RECALL elm dee") == ""
      expect send("dee", "REPORT e1 refused 2030-05-01 afternoon") == ""
      expect send("sue again", load_request("oak", 1)) == ""
      wait(30s)
    })

    set_disk_fault(:ok)
    expect (receive("ann"), receive("bob"), receive("sue"))
      == (untried_handout("oak", 1), "", "OK queued")
    expect waiting_names() == ["bob"]
  })
}
