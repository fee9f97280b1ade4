// What README.md says that the server replies, worked out from the slow model and a plain list of
// who is waiting.
import ./addresses { Attempt, DayPart }
import ./clusters { NewAddress }
import ./model { Model }
import ./names { AddressId, ClusterId, Enumerator }

// The shift is as it was named, and is empty for a plain NEXT.
pub data Asker { name: Enumerator, shift: List<DayPart> }

pub data ServerModel { office: Model = Model {}, line: List<Asker> = [] }

pub fn joined(parts: [DayPart]) -> Text { parts.map(part => part.name).join(",") }

// No two entries have the same street, so a reply can't get one from another by luck.
pub fn street_of(address: AddressId, cluster: ClusterId) -> Text { "{address} {cluster} St" }

fn with_lines(heading: Text, lines: [Text]) -> Text { ([heading] + lines).join("\n") }

fn ServerModel.schedule(self, id: AddressId) -> Text {
  if @office.bookings.get(id) is some(booked) { return booked.name }
  tried = @office.history(id).map(attempt => Text(attempt.part.name))
  two_days: List<Text> = ["morning", "afternoon", "evening", "morning", "afternoon", "evening"]
  start = if tried.last() is some(last) and two_days.find(last) is some(at) { at + 1 } else { 0 }
  two_days[start..start + 3].filter(part => not tried.has(part)).join(",")
}

fn ServerModel.status(self, id: AddressId) -> Text {
  if @office.needs_visit(id) { return "unresolved" }
  is_resolved = @office.history(id).any(attempt => attempt.outcome is :interviewed | :vacant)
  if is_resolved { "resolved" } else { "proxy" }
}

fn ServerModel.status_and_schedule(self, id: AddressId) -> Text {
  if @office.needs_visit(id) { "unresolved {@schedule(id)}" } else { @status(id) }
}

fn ServerModel.place(self, id: ClusterId) -> Text {
  if @office.open.first_where(entry => entry.1 == id) is some((name, _)) { return "open {name}" }
  if @office.queue.has(id) { "queued" } else { "closed" }
}

fn ServerModel.hand_out(edit self, asker: Asker) -> Text? {
  shift: [DayPart] = if asker.shift.is_empty() { DayPart.all } else { asker.shift }
  (cluster, work) = try @office.hand_out(asker.name, shift)
  with_lines(
    "OK {work.size} {cluster}",
    work.map(id => "{id} {@schedule(id)} {street_of(id, cluster)}"),
  )
}

// Returns nothing if the enumerator has to wait.
pub fn ServerModel.next(edit self, asker: Asker, will_wait: Bool) -> Text {
  if @hand_out(asker) is some(reply) { return reply }
  if not will_wait { return "ERR no_work" }
  @line.push(asker)
  ""
}

// Returns who is served now, and what they're sent, if anyone is.
pub fn ServerModel.serve_line(edit self) -> (Enumerator, Text)? {
  for at, asker in copy @line {
    if @hand_out(asker) is some(reply) { return (@line.remove(at).name, reply) }
  }

  none
}

// Each time is written as "since".
pub fn ServerModel.waiting(self) -> Text {
  with_lines("OK {@line.size}", @line.map(asker => {
    Text("{asker.name} since {joined(asker.shift.sorted_by(part => Int(part)))}".trim_end())
  }))
}

pub fn ServerModel.load(edit self, id: ClusterId, listed: [NewAddress]) -> Text {
  if @office.load(id, listed) is some(refusal) { "ERR {refusal.name}" } else { "OK" }
}

pub fn ServerModel.report(edit self, id: AddressId, attempt: Attempt) -> Text {
  if @office.report(id, attempt) is some(refusal) { return "ERR {refusal.name}" }
  "OK {@status_and_schedule(id)}"
}

pub fn ServerModel.book(edit self, id: AddressId, part: DayPart) -> Text {
  if @office.book(id, part) is some(refusal) { return "ERR {refusal.name}" }
  "OK unresolved {part.name}"
}

pub fn ServerModel.recall(edit self, id: ClusterId, from: Enumerator) -> Text {
  if @office.recall(id, from) is some(refusal) { return "ERR {refusal.name}" }
  "OK {@place(id)}"
}

pub fn ServerModel.return_cluster(edit self, id: ClusterId, from: Enumerator) -> Text {
  was_open = @office.open.has((from, id))
  if @office.return_cluster(id, from) is some(refusal) { return "ERR {refusal.name}" }
  if was_open { "OK {@place(id)}" } else { "OK recalled" }
}

pub fn ServerModel.cluster(self, id: ClusterId) -> Text {
  members = @office.members.filter(member => member.1 == id).map(member => member.0)
  if members.is_empty() { return "ERR no_such_cluster" }
  with_lines(
    "OK {members.size} {@place(id)}",
    members.map(address => "{address} {@status(address)} {street_of(address, id)}"),
  )
}

pub fn ServerModel.history(self, id: AddressId) -> Text {
  if not @office.members.any(member => member.0 == id) { return "ERR no_such_address" }
  history = @office.history(id)
  with_lines(
    "OK {history.size} {@status_and_schedule(id)}",
    history.map(each => "{each.outcome.name} {each.day} {each.part.name} {each.by}"),
  )
}

// A space comes before any byte of a name, so sorting the lines sorts the names.
pub fn ServerModel.open(self) -> Text {
  lines = @office.open.map(((name, cluster)) => "{name} {cluster}")
  with_lines("OK {lines.size}", lines.sorted())
}

pub fn ServerModel.due(self) -> Text {
  with_lines("OK 3", DayPart.all.map(part => {
    (clusters, addresses) = @office.tally(part)
    "{part.name} {clusters} {addresses}"
  }))
}
