// Writes the replies that describe addresses, clusters, the queue and the line. README.md describes
// the protocol.
import ./addresses { Address, DayPart }
import ./backlogs { Tally }
import ./clusters { Cluster, Place }
import ./line { Waiter }
import ./office { Handout, OpenCluster, Returned }

// The first line says how many follow it.
fn listing(details: [Text], lines: [Text]) -> Text {
  heading: List<Text> = ["OK {lines.size}"]
  var reply = (heading + details).join(" ") + "\n"
  for each in lines { reply.add("{each}\n") }
  reply
}

fn parts_word(parts: [DayPart]) -> Text { parts.map(part => part.name).join(",") }

fn status_words(address: Address) -> Text {
  match address.status() {
    :unresolved => "unresolved {parts_word(address.schedule())}"
    :resolved => "resolved"
    :proxy => "proxy"
  }
}

fn place_words(place: Place) -> Text {
  match place {
    :queued(_) => "queued"
    :open(name) => "open {name}"
    :closed => "closed"
  }
}

pub fn handout(work: Handout) -> Text {
  listing(
    ["{work.cluster}"],
    work.visits.map(visit => "{visit.id} {parts_word(visit.schedule)} {visit.street}"),
  )
}

pub fn cluster(found: Cluster) -> Text {
  listing(
    [place_words(found.place)],
    found.addresses.map((id, address) => "{id} {address.status().name} {address.street}"),
  )
}

pub fn status(address: Address) -> Text { "OK {status_words(address)}\n" }

pub fn history(address: Address) -> Text {
  listing(
    [status_words(address)],
    address.attempts.map(each => "{each.outcome.name} {each.day} {each.part.name} {each.by}"),
  )
}

pub fn released(place: Place) -> Text { "OK {place_words(place)}\n" }

pub fn returned(outcome: Returned) -> Text {
  match outcome {
    :moved(place) => released(place)
    :recalled => "OK recalled\n"
  }
}

fn waiter_line(waiter: Waiter) -> Text {
  shift = waiter.named_shift else return "{waiter.name} {waiter.since}"
  "{waiter.name} {waiter.since} {parts_word(DayPart.all.filter(part => shift.has(part)))}"
}

pub fn waiting(waiters: [Waiter]) -> Text { listing([], waiters.map(waiter_line)) }

pub fn due(tallies: [(DayPart, Tally)]) -> Text {
  listing([], tallies.map(((part, tally)) => "{part.name} {tally.clusters} {tally.addresses}"))
}

pub fn open_clusters(rows: [OpenCluster]) -> Text {
  listing([], rows.map(row => "{row.holder} {row.cluster}"))
}
