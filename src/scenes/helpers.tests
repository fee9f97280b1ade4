// What the scenes in this folder share. Each runs the real main on a simulated network, disk and
// clock. A helper that only one file needs is in that file, above its first use.
//
// A scene that says "whatever fails" runs many times, with a crash, a power loss or a bad disk at
// each write in turn.
import time
import server/scenarios { close, kill, power_loss, send_sigterm, start, write_bytes }
import ../main

// ## The staff

// Sue is the supervisor, and these are the enumerators.
pub const handhelds: List<Text> = ["ann", "bob", "cy", "dee"]
pub const everyone: List<Text> = handhelds + ["sue"]

pub fn token_of(name: Str) -> Text { "{name}-0123456789abcdef" }

pub fn roster_of(names: [Str]) -> Text { names.map(name => "{name}:{token_of(name)}").join(",") }

// ## Where a scene begins

// The office is empty, and nobody has signed in.
pub fn with_server(scenario: fn()) {
  scenarios.run(
    main.main,
    settings: [
      "--listen",
      "127.0.0.1:8090",
      "SUPERVISORS={roster_of(["sue"])}",
      "ENUMERATORS={roster_of(handhelds)}",
    ],
    scenario,
  )
}

// Everyone has signed in, and Sue has loaded elm, with e1 and e2.
pub fn with_elm_loaded(scenario: fn()) {
  with_server(() => {
    sign_in(everyone)
    load("elm", 2)
    scenario()
  })
}

// After that, Ann has taken elm.
pub fn with_elm_open_to_ann(scenario: fn()) {
  with_elm_loaded(() => {
    expect send("ann", "NEXT").starts_with("OK 2 elm\n")
    scenario()
  })
}

// After that, she has tried elm and returned it. Its e1 is due in the afternoon and the evening,
// and its e2 only in the evening.
pub fn with_elm_tried(scenario: fn()) {
  with_elm_open_to_ann(() => {
    for (address, part) in [("e1", "morning"), ("e2", "morning"), ("e2", "afternoon")] {
      expect send("ann", "REPORT {address} no_answer 2030-05-01 {part}").starts_with("OK ")
    }

    expect send("ann", "RETURN elm") == "OK queued"
    scenario()
  })
}

// The reply that hands out all that with_elm_tried left of elm.
pub const tried_elm_handout = "OK 2 elm\ne1 afternoon,evening 1 Elm St\ne2 evening 2 Elm St"

// ## Connections

// Sends a request on the named connection, which stays open, and returns what arrives in a second.
pub fn send(connection: Str, request: Str) -> Text {
  write_bytes(connection, "{request}\n", 1s).bytes().utf8_lossy().trim_end()
}

// Returns what has arrived on the named connection, or arrives in a second.
pub fn receive(connection: Str) -> Text {
  write_bytes(connection, "", 1s).bytes().utf8_lossy().trim_end()
}

// Sends a request, and expects that it gets bad_request and nothing more, and ends the connection.
pub fn expect_bad_request(connection: Str, request: [u8]) {
  reply = write_bytes(connection, concat([request, "\n"]), 1s)
  expect reply.bytes() == "ERR bad_request\n" and reply.is_closed()
}

// Signs each person in, on a connection with their name.
pub fn sign_in(people: [Str]) {
  for name in people {
    expect send(name, "HELLO {token_of(name)}").ends_with(" {name}")
  }
}

pub fn reconnect(people: [Str]) {
  for name in people { close(name) }
  sign_in(people)
}

// ## Clusters

// A cluster's addresses are named after it, so elm has `e1 1 Elm St`, `e2 2 Elm St` and so on. In
// one scene, give each cluster a different first letter.
fn addresses_of(cluster: Str, size: Size) -> List<(Text, Text)> {
  (initial, rest) = (cluster[..1], cluster[1..])
  List.filled_by(size, at => ("{initial}{at + 1}", "{at + 1} {initial.upper_ascii()}{rest} St"))
}

pub fn load_request(cluster: Str, size: Size) -> Text {
  lines = addresses_of(cluster, size).map(((id, street)) => "{id} {street}")
  "LOAD {cluster} {size}\n{lines.join("\n")}"
}

// The reply that hands out such a cluster, if it has had no attempt or booking.
pub fn untried_handout(cluster: Str, size: Size) -> Text {
  schedule = "morning,afternoon,evening"
  lines = addresses_of(cluster, size).map(((id, street)) => "{id} {schedule} {street}")
  "OK {size} {cluster}\n{lines.join("\n")}"
}

// ## What Sue does

pub fn load(cluster: Str, size: Size) { expect send("sue", load_request(cluster, size)) == "OK" }

pub fn book(address: Str, part: Str) {
  expect send("sue", "BOOK {address} {part}") == "OK unresolved {part}"
}

// The names that the supervisor sees in the line.
pub fn waiting_names() -> List<Text> {
  send("sue", "WAITING").lines()[1..].map(waiter => Text(waiter.cut(' ').0))
}

// The reply to WAITING, with "since" in place of each time.
pub fn waiting_reply() -> Text {
  send("sue", "WAITING")
    .lines()
    .map(line => {
      line.split(' ').map(word => if time.parse(word) is none { word } else { "since" }).join(" ")
    })
    .join("\n")
}

// ## Restarts

pub type Ending = killed | lost_power | stopped

pub fn restart(ending: Ending) {
  match ending {
    :killed => kill()
    :lost_power => power_loss()
    :stopped => send_sigterm()
  }

  start([])
}
