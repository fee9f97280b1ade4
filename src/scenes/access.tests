// Signing in: who a token's owner is, and what each role may ask for.
import server/scenarios { checkpoint, send_sigterm, start, write_bytes }
import ./helpers {
  expect_bad_request, load, load_request, send, sign_in, token_of, waiting_reply,
  with_elm_open_to_ann, with_server,
}

with scenarios

test "a token decides who the caller is, and nothing runs without one" {
  with_server(() => {
    request = load_request("elm", 1)
    for (name, opening, expected) in [
      ("silent", "", "ERR bad_request\n"),
      ("guesser", "HELLO sue\n", "ERR bad_token\n"),
      ("blank", "HELLO \n", "ERR bad_token\n"),
    ] {
      reply = write_bytes(name, "{opening}{request}\n", 1s)
      expect reply.bytes() == expected and reply.is_closed()
    }

    expect send("ann", "HELLO {token_of("ann")}") == "OK enumerator ann"
    expect send("ann", request) == "ERR forbidden"
    expect send("sue", "HELLO {token_of("sue")}") == "OK supervisor sue"
    expect send("sue", request) == "OK"
  })
}

test "a second HELLO closes its connection, and doesn't sign in the token's owner" {
  with_elm_open_to_ann(() => {
    expect send("bob", "NEXT evening,morning,afternoon") == ""
    expect_bad_request("ann", "HELLO {token_of("bob")}")
    expect waiting_reply() == "OK 1\nbob since morning,afternoon,evening"
    expect send("sue", "OPEN") == "OK 1\nann elm"
  })
}

test "the server won't start with a token in both roles, or a name that would break a reply" {
  with_server(() => {
    send_sigterm()
    since = checkpoint()
    start(["ENUMERATORS=ann:{token_of("sue")}"])
    start(["ENUMERATORS=ann lee:{token_of("ann")}"])
    expect since.exit_codes() == [2, 2]
  })
}

test "each role is refused the other's requests" {
  with_server(() => {
    sign_in(["sue", "ann"])
    load("elm", 1)
    _ = send("ann", "NEXT")
    for request in ["CLUSTER elm", "HISTORY e1", "WAITING", "DUE", "RECALL elm ann"] {
      expect send("ann", request) == "ERR forbidden"
    }

    for request in ["NEXT", "NEXT evening", "REPORT e1 vacant 2030-05-01 morning", "RETURN elm"] {
      expect send("sue", request) == "ERR forbidden"
    }
  })
}
