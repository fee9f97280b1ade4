// These tests run the real main on a simulated network, disk and clock.
import server/scenarios { power_loss, start, write_bytes }

with scenarios

fn with_server(scenario: fn()) {
  scenarios.run(main, settings: ["--listen", "127.0.0.1:8090"], scenario)
}

// Sends a request on the named connection, which stays open, and returns what arrives in a second.
fn send(connection: Str, request: Str) -> Text {
  write_bytes(connection, "{request}\n", 1s).bytes().utf8_lossy().trim_end()
}

test "a cluster is loaded once, and an address is in only one" {
  with_server(() => {
    expect send("sue", "LOAD elm 2\ne1 1 Elm St\ne2 2 Elm St") == "OK"
    expect send("sue", "LOAD elm 1\ne3 3 Elm St") == "ERR cluster_exists"
    expect send("sue", "LOAD oak 2\no1 1 Oak St\ne2 2 Elm St") == "ERR duplicate_address"
    expect send("sue", "LOAD oak 2\no1 1 Oak St\no1 1 Oak St") == "ERR duplicate_address"

    // The refused loads left nothing behind.
    expect send("sue", "LOAD oak 2\no1 1 Oak St\ne3 3 Elm St") == "OK"
  })
}

test "a loaded cluster survives a power failure" {
  with_server(() => {
    expect send("before", "LOAD elm 1\ne1 1 Elm St") == "OK"
    power_loss()
    start([])
    expect send("after", "LOAD elm 1\ne1 1 Elm St") == "ERR cluster_exists"
  })
}

test "a malformed request closes the connection, and what follows it isn't run" {
  with_server(() => {
    malformed: List<Text> = [
      "",
      "load elm 1\ne1 1 Elm St",
      "LOAD elm 0",
      "LOAD elm -1",
      "LOAD elm 1001",
      "LOAD Elm 1\ne1 1 Elm St",
      "LOAD elm 1\ne1",
      "LOAD elm 1\ne1  ",
      "LOAD elm 1\ne1 1 Elm\rSt",
      "LOAD elm 1\n{"e".repeat(65)} 1 Elm St",
      "LOAD elm 1\ne1 {"x".repeat(201)}",
      "x".repeat(600),
    ]
    for index, request in malformed {
      reply = write_bytes("client-{index}", "{request}\nLOAD oak 1\no1 1 Oak St\n", 1s)
      expect reply.bytes() == "ERR bad_request\n" and reply.is_closed()
    }

    expect send("sue", "LOAD oak 1\no1 1 Oak St") == "OK"
  })
}
