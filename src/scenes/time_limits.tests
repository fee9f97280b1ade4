// NEXT with a limit in seconds, and when it gets no_work.
import tasks
import server/scenarios { checkpoint, send_sigterm, set_disk_fault, wait, write_bytes }
import ./helpers {
  handhelds, load, load_request, receive, reconnect, send, token_of, tried_elm_handout,
  untried_handout, with_elm_tried,
}

with scenarios

// Returns the reply, and how many milliseconds it took to get.
fn timed(connection: Str, request: Str, patience: Duration) -> (Text, Int) {
  since = checkpoint()
  reply = write_bytes(connection, "{request}\n", patience).bytes().utf8_lossy().trim_end()
  (reply, checkpoint().at - since.at)
}

test "a wait ends with no_work at its limit, and the connection can ask again" {
  with_elm_tried(() => {
    // The harness takes some time over any request, give or take a millisecond.
    (_, at_once) = timed("bob", "DUE", 10s)
    for seconds in [0, 2] {
      (reply, ms) = timed("bob", "NEXT morning {seconds}", 10s)
      expect reply == "ERR no_work" and (ms - at_once - seconds * 1000).abs() <= 2
    }

    expect send("sue", "WAITING") == "OK 0"
    load("oak", 1)
    expect send("sue", "CLUSTER oak").starts_with("OK 1 queued\n")
    expect send("bob", "NEXT morning 0") == untried_handout("oak", 1)

    expect send("cy", "NEXT morning 60") == ""
    load("ash", 1)
    expect send("sue", "WAITING") == "OK 0"
    expect receive("cy") == untried_handout("ash", 1)
  })
}

test "a wait can last a day, and what was sent behind it runs afterward" {
  with_elm_tried(() => {
    expect send("bob", "NEXT morning 86400\nRETURN elm") == ""
    wait(86_390s, jumps: 10)
    expect receive("bob") == ""
    wait(10s)
    expect receive("bob") == "ERR no_work\nERR not_held"
    wait(55m, jumps: 10)
    expect send("bob", "NEXT evening 0") == tried_elm_handout
  })
}

test "a shutdown doesn't tell a handheld that its time is up" {
  with_elm_tried(() => {
    expect send("bob", "NEXT morning 60") == ""
    since = checkpoint()
    send_sigterm()
    expect since.exit_codes() == [0] and checkpoint().at - since.at < 1100
    reply = write_bytes("bob", "", 1s)
    expect reply.bytes().is_empty() and reply.is_closed()
  })
}

// ## Races

test "a handheld that won't wait gets just what earlier ones leave, however slow the disk" {
  with_elm_tried(() => {
    has_spare = each(true, false)
    for name in ["ann", "bob"] { expect send(name, "NEXT morning") == "" }
    expect send("sue again", "HELLO {token_of("sue")}") == "OK supervisor sue"

    set_disk_fault(:slow(each(1500ms, 5s)))
    expect send("sue", load_request("oak", 1)) == ""
    simulate(only: [], () => {
      _ = write_bytes("sue again", "{load_request("ash", 1)}\n", 0s)
      if has_spare {
        _ = write_bytes("sue again", "{load_request("fir", 1)}\n", 0s)
      }

      wait(2s)
      _ = write_bytes("cy", "NEXT morning 0\n", 0s)
      wait(40s)
    })

    set_disk_fault(:ok)
    expect (receive("ann"), receive("bob"))
      == (untried_handout("oak", 1), untried_handout("ash", 1))
    expect receive("cy").lines()[0] == if has_spare { "OK 1 fir" } else { "ERR no_work" }
  })
}

test "a handheld that won't wait isn't turned away before the line has heard of a load" {
  with_elm_tried(() => {
    set_disk_fault(:slow(5s))
    simulate(only: [], () => {
      // The line's look at the queue waits for the first command, and doesn't see the load.
      expect send("dee", "RETURN elm") == ""
      expect send("sue", load_request("oak", 1)) == ""
      expect send("bob", "NEXT morning 0") == ""
      expect send("cy", "RETURN elm") == ""
      wait(30s)
    })

    set_disk_fault(:ok)
    expect receive("bob") == untried_handout("oak", 1)
  })
}

test "a handheld whose time runs out while its handout is being saved gets that cluster" {
  with_elm_tried(() => {
    expect send("bob", "NEXT morning 8") == ""
    set_disk_fault(:slow(5s))
    expect send("sue", load_request("oak", 1)) == ""
    wait(20s)
    expect receive("bob") == untried_handout("oak", 1)
  })
}

test "when a load races the end of a wait, no_work means that the cluster is still queued" {
  with_elm_tried(() => {
    delay = each(990ms, 995ms, 1000ms, 1005ms)
    (reply, _) = simulate(
      only: [],
      () => tasks.all(
        () => timed("bob", "NEXT morning 1", 10s).0,
        () => {
          _ = tasks.sleep(delay)
          load("oak", 1)
        },
      ),
    )

    outcomes: List<(Text, Text)> = [
      (untried_handout("oak", 1), "OK 1 open bob"),
      ("ERR no_work", "OK 1 queued"),
    ]
    expect outcomes.has((reply, send("sue", "CLUSTER oak").lines()[0]))
    expect send("sue", "WAITING") == "OK 0"
  })
}

test "handhelds that ask at once and won't wait share out all that fits, and the rest are told" {
  with_elm_tried(() => {
    load("oak", 1)
    load("ash", 1)
    replies = simulate(only: [], () => tasks.map(handhelds, name => send(name, "NEXT morning 0")))
    expect replies.sorted()
      == ["ERR no_work", "ERR no_work", untried_handout("ash", 1), untried_handout("oak", 1)]
    for at, name in handhelds { expect send(name, "NEXT morning 0") == replies[at] }
  })
}

test "a handheld isn't told no_work while its old connection is given a cluster" {
  with_elm_tried(() => {
    expect send("bob", "NEXT morning") == ""
    delay = each(0ms, 2ms, 4ms, 6ms)
    (_, reply) = simulate(
      only: [],
      () => tasks.all(
        () => load("oak", 1),
        () => {
          _ = tasks.sleep(delay)
          send("bob again", "HELLO {token_of("bob")}\nNEXT morning 0")
        },
      ),
    )

    outcomes: List<(Text, Text)> = [
      ("OK enumerator bob\n{untried_handout("oak", 1)}", "OK 1 open bob"),
      ("OK enumerator bob\nERR no_work", "OK 1 queued"),
    ]
    expect outcomes.has((reply, send("sue", "CLUSTER oak").lines()[0]))
  })
}

// ## Restarts and faults

test "a wait ends on time while the disk is stuck" {
  with_elm_tried(() => {
    expect send("bob", "NEXT morning 5") == ""
    set_disk_fault(:error)
    expect send("dee", "NEXT evening") == ""
    wait(3s)
    expect receive("bob") == "ERR no_work"
    set_disk_fault(:ok)
  })
}

test "whatever fails, a confirmed handout is kept, and no_work leaves a handheld with nothing" {
  with_elm_tried(() => {
    load("oak", 1)
    (to_bob, to_cy) = simulate(() => (send("bob", "NEXT morning 0"), send("cy", "NEXT morning 0")))

    reconnect(["sue"])
    place = Text(send("sue", "CLUSTER oak").lines()[0])
    for (name, reply) in [("bob", to_bob), ("cy", to_cy)] {
      if reply == untried_handout("oak", 1) { expect place == "OK 1 open {name}" }
      if reply == "ERR no_work" { expect place != "OK 1 open {name}" }
    }

    expect send("sue", "CLUSTER elm").starts_with("OK 2 queued\n")
  })
}
