// Handhelds that disconnect while they wait in line.
import server/scenarios { close, set_disk_fault, wait, write_bytes }
import ./helpers {
  everyone, handhelds, load, load_request, receive, reconnect, send, sign_in, untried_handout,
  waiting_names, with_elm_open_to_ann, with_server,
}

with scenarios

// README.md says that a hang-up is noticed behind this many bytes.
const max_backlog = 32_768

const backlog_report = "REPORT e1 no_answer 2030-05-01 morning\n"

// The last report may be cut off.
fn reports_of_size(bytes: Size) -> Text {
  backlog_report.repeat(bytes / backlog_report.size + 1).first_bytes(bytes)
}

test "a handheld that hangs up leaves the line, and is given nothing" {
  with_server(() => {
    sign_in(["sue", "ann", "bob"])
    for name in ["ann", "bob"] { expect send(name, "NEXT") == "" }
    close("ann")
    wait(1s)
    expect waiting_names() == ["bob"]
    load("elm", 1)
    expect receive("bob").starts_with("OK 1 elm\n")
  })
}

test "a hang-up is noticed behind as many bytes of reports as README.md allows" {
  with_elm_open_to_ann(() => {
    expect send("bob", each("NEXT", "NEXT morning 60")) == ""
    _ = write_bytes("bob", reports_of_size(max_backlog), 1s)
    expect waiting_names() == ["bob"]
    close("bob")
    wait(1s)
    expect send("sue", "WAITING") == "OK 0"
    load("oak", 1)
    expect send("sue", "CLUSTER oak").starts_with("OK 1 queued\n")
  })
}

// ## While the disk is slow

test "a handheld that hangs up while the disk is slow doesn't take the next one's cluster" {
  with_server(() => {
    sign_in(["sue", "ann", "bob"])
    set_disk_fault(:slow(8s))
    expect send("sue", load_request("elm", 1)) == ""
    for name in ["ann", "bob"] { expect send(name, "NEXT") == "" }
    close("ann")
    set_disk_fault(:ok)
    wait(10s)
    expect receive("bob") == untried_handout("elm", 1)
  })
}

// Each of these leaves a NEXT at a different stage while the disk is slow.
type Asking = already_in_line | alone | behind_a_request | before_more_input

data Plan { asking: Asking, has_backlog: Bool, hangs_up: Bool }

test "wherever a slow disk holds up NEXT, only handhelds that stay get clusters" (
  plans: [Plan; 4],
) {
  with_server(() => {
    sign_in(everyone)
    for at, name in handhelds {
      if plans[at].asking is :already_in_line { expect send(name, "NEXT") == "" }
    }

    set_disk_fault(:slow(20s))
    clusters = ["ash", "fir", "oak", "yew"]
    expect send("sue", clusters.map(id => load_request(id, 1)).join("\n")) == ""
    for at, name in handhelds {
      match plans[at].asking {
        :already_in_line => {}
        :alone => expect send(name, "NEXT") == ""
        :behind_a_request => expect send(name, "RETURN elm\nNEXT") == ""
        :before_more_input => for request in ["NEXT", "RETURN elm"] {
          expect send(name, request) == ""
        }
      }

      if plans[at].has_backlog {
        sent = if plans[at].asking is :before_more_input { "RETURN elm\n".size } else { 0 }
        _ = write_bytes(name, reports_of_size(max_backlog - sent), 0s)
      }

      if plans[at].hangs_up { close(name) }
    }

    set_disk_fault(:ok)
    wait(25s)
    reconnect(["sue"])
    places = clusters.map(id => Text(send("sue", "CLUSTER {id}").lines()[0]))
    expected = List.filled_by(handhelds.size, at => if plans[at].hangs_up {
      "OK 1 queued"
    } else {
      "OK 1 open {handhelds[at]}"
    })

    expect places.sorted() == expected.sorted()
  })
}
