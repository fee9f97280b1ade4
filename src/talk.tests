// Scripted handhelds that report attempts, drop and reconnect, on a simulated network and disk.
import fake_net
import system { FakeDisk, FakeEnv }
import test_peers { Client, Step, with_peers }
import server/state_machine

const server_port = 7000

with fake_net, Fs, Disk, FileInfo, FileControl = FakeDisk.new()

with Env = FakeEnv {
  vars: Map.of_pairs([
    ("SUPERVISORS", "sue:sue-0123456789abcdef"),
    ("ENUMERATORS", "ann:ann-0123456789abcdef,bob:bob-0123456789abcdef"),
  ]),
}

fn run_server(max_connections: Int?) {
  roster = staff.from_env()
  with Engine = state_machine.new(), Line = line.new() {
    engine.run("data", () => {
      _ = listener.serve(
        "127.0.0.1",
        server_port,
        listener.Options { ..options, max_connections },
        _ => {},
        connection => handle_connection(edit connection, roster),
        send_goodbye,
        background: line.follow_queue,
      )
    })
  }
}

fn connect(after_ms: Int, name: Str) -> List<Step> {
  [
    Step { after_ms, action: :dial(server_port) },
    test_peers.send(0, "HELLO {name}-0123456789abcdef\n"),
  ]
}

// Runs the scripts against a new server, and returns the lines that each peer received.
fn play(peers: [Client], max_connections: Int? = none) -> Map<Text, List<Text>> {
  var heard = Map<Text, List<Text>>()
  outcome = with_peers(
    60s,
    [],
    peers,
    (event, received) => {
      while test_peers.read_line(edit received) is some(reply) {
        heard.get_or_insert(event.peer, []).push(reply.utf8_lossy())
      }

      []
    },
    () => run_server(max_connections) catch e { panic("the server failed: {e}") },
  )
  expect outcome.unfinished_steps.is_empty()
  heard
}

test "a handheld that drops keeps its cluster, and picks up where it left off" {
  report = "REPORT e1 no_answer 2030-05-01 morning\n"
  heard = play([
    Client {
      name: "sue",
      steps: connect(100, "sue") + [test_peers.send(0, "LOAD elm 2\ne1 1 Elm St\ne2 2 Elm St\n")],
    },
    Client {
      name: "ann",
      steps: connect(1000, "ann")
        + [
          test_peers.send(0, "NEXT\n"),
          test_peers.send(1000, report),
          test_peers.send(1000, "REPORT e2 vacant 2030-05-01 eve"),
          Step { after_ms: 1000, action: each(:reset, :close) },
        ]
        + connect(10_000, "ann")
        + [test_peers.send(0, "{report}NEXT\nREPORT e2 vacant 2030-05-01 evening\nRETURN elm\n")],
    },
    Client { name: "bob", steps: connect(1500, "bob") + [test_peers.send(0, "NEXT\n")] },
  ])

  expect heard["ann"] == [
    "OK enumerator ann",
    "OK 2 elm",
    "e1 morning,afternoon,evening 1 Elm St",
    "e2 morning,afternoon,evening 2 Elm St",
    "OK unresolved afternoon,evening",
    "OK enumerator ann",
    "OK unresolved afternoon,evening",
    "OK 2 elm",
    "e1 afternoon,evening 1 Elm St",
    "e2 morning,afternoon,evening 2 Elm St",
    "OK resolved",
    "OK queued",
  ]
  expect heard["bob"] == ["OK enumerator bob", "OK 1 elm", "e1 afternoon,evening 1 Elm St"]
}

test "a handheld that drops while it waits goes to the back of the line" {
  next = test_peers.send(0, "NEXT\n")
  heard = play([
    Client {
      name: "ann",
      steps: connect(100, "ann")
        + [next, Step { after_ms: 2000, action: each(:reset, :close, :shutdown) }]
        + connect(100, "ann")
        + [next],
    },
    Client { name: "bob", steps: connect(1000, "bob") + [next] },
    Client {
      name: "sue",
      steps: connect(5000, "sue")
        + [test_peers.send(0, "LOAD elm 1\ne1 1 Elm St\nLOAD oak 1\no1 1 Oak St\n")],
    },
  ])

  expect heard["bob"][1..] == ["OK 1 elm", "e1 morning,afternoon,evening 1 Elm St"]
  expect heard["ann"][2..] == ["OK 1 oak", "o1 morning,afternoon,evening 1 Oak St"]
}

test "an address that keeps guessing is held off, but its long tokens still sign in" {
  source = Step { after_ms: 100, action: :set_source("8.8.4.4") }
  guess = [Step { after_ms: 20, action: :dial(server_port) }, test_peers.send(0, "HELLO guess\n")]
  heard = play([
    Client {
      name: "guesser",
      steps: [source] + List.filled_by(16, _ => guess).flat_map(steps => steps),
    },
    Client { name: "sue", steps: [source] + connect(1000, "sue") },
    Client { name: "ann", steps: [source] + connect(1000, "ann") },
  ])

  // The library allows 30 wrong tries, and a guess is tried against both lists.
  expect heard["guesser"] == List.filled(15, Text("ERR bad_token")) + ["ERR unavailable"]
  expect heard["sue"] == ["OK supervisor sue"]
  expect heard["ann"] == ["OK enumerator ann"]
}

test "a full server ends a silent connection to make room, but never one that has signed in" {
  heard = play(
    [
      Client { name: "stranger", steps: [Step { after_ms: 100, action: :dial(server_port) }] },
      Client { name: "ann", steps: connect(200, "ann") + [test_peers.send(0, "NEXT\n")] },
      Client {
        name: "sue",
        steps: connect(10_000, "sue") + [test_peers.send(30_000, "LOAD elm 1\ne1 1 Elm St\n")],
      },
      Client { name: "bob", steps: connect(20_000, "bob") },
    ],
    max_connections: 2,
  )

  expect heard["sue"] == ["OK supervisor sue", "OK"]
  expect heard["bob"] == ["ERR unavailable"]
  expect heard["ann"][1..] == ["OK 1 elm", "e1 morning,afternoon,evening 1 Elm St"]
}
