// Writes the replies that have several lines. README.md describes the protocol.
import ./addresses { DayPart }
import ./clusters { Cluster, Place }
import ./office { Handout }

// The first line says how many follow it.
fn listing(details: [Text], lines: [Text]) -> Text {
  heading: List<Text> = ["OK {lines.size}"]
  var reply = (heading + details).join(" ") + "\n"
  for line in lines { reply.add("{line}\n") }
  reply
}

fn schedule_word(schedule: [DayPart]) -> Text { schedule.map(part => part.name).join(",") }

fn place_words(place: Place) -> Text {
  match place {
    :queued(_) => "queued"
    :open(name) => "open {name}"
  }
}

pub fn handout(work: Handout) -> Text {
  listing(
    ["{work.cluster}"],
    work.visits.map(visit => "{visit.id} {schedule_word(visit.schedule)} {visit.street}"),
  )
}

pub fn cluster(found: Cluster) -> Text {
  listing(
    [place_words(found.place)],
    found.addresses.map((id, address) => "{id} {address.status().name} {address.street}"),
  )
}
