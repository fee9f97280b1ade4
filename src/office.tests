// Compares the office with a slow model, which is written from the spec and shares none of its
// code.
import random
import time
import ./addresses { DayPart, Outcome }
import ./clusters { NewAddress }

type Model {
  members: List<(AddressId, ClusterId)> = [],
  attempts: List<(AddressId, Attempt)> = [],
  queue: List<ClusterId> = [],
  open: List<(Enumerator, ClusterId)> = [],
}

fn Model.history(self, id: AddressId) -> List<Attempt> {
  @attempts.filter(entry => entry.0 == id).map(entry => entry.1)
}

fn Model.needs_visit(self, id: AddressId) -> Bool {
  history = @history(id)
  history.size < 3 and history.all(attempt => attempt.outcome is :no_answer | :refused)
}

fn Model.work_in(self, id: ClusterId) -> List<AddressId> {
  @members.filter(member => member.1 == id and @needs_visit(member.0)).map(member => member.0)
}

fn Model.load(edit self, id: ClusterId, listed: [AddressId]) -> Refusal? {
  if @members.any(member => member.1 == id) { return :cluster_exists }
  all = @members.map(member => member.0) + listed
  if Set.of(all).size < all.size { return :duplicate_address }
  for address in listed { @members.push((address, id)) }
  @queue.push(id)
  none
}

fn Model.hand_out(edit self, name: Enumerator) -> (ClusterId, List<AddressId>)? {
  if not @open.any(entry => entry.0 == name) and not @queue.is_empty() {
    @open.push((name, @queue.remove(0)))
  }

  (_, id) = try @open.first_where(entry => entry.0 == name)
  (id, @work_in(id))
}

fn Model.report(edit self, id: AddressId, attempt: Attempt) -> Refusal? {
  (_, cluster) = @members.first_where(member => member.0 == id) else return :no_such_address
  if @attempts.has((id, attempt)) { return none }
  if not @open.has((attempt.by, cluster)) { return :not_held }
  if not @needs_visit(id) { return :settled }
  if @history(id).any(earlier => earlier.part == attempt.part) { return :repeated_day_part }
  @attempts.push((id, attempt))
  none
}

fn Model.take_back(edit self, id: ClusterId, from: Enumerator) -> Refusal? {
  if not @members.any(member => member.1 == id) { return :no_such_cluster }
  if not @open.has((from, id)) { return :not_held }
  @open.retain(entry => entry.1 != id)
  if not @work_in(id).is_empty() { @queue.push(id) }
  none
}

fn refusal_of(change: fn() fails Refusal) -> Refusal? {
  change() catch reason { return reason }
  none
}

fn new_addresses(ids: [AddressId]) -> NewAddresses {
  ids.map(id => NewAddress { id, street: "1 Elm St" })
}

fn any_address(edit rng: random.Rng) -> AddressId { AddressId("a{rng.below(6)}") }

// Most attempts fail, so that addresses often get as far as proxy follow-up.
fn any_attempt(edit rng: random.Rng, by: Enumerator) -> Attempt {
  outcome: Outcome = if rng.below(2) == 0 { Outcome.all[rng.below(4)] } else { :no_answer }
  day = time.Date { year: 2030, month: 5, day: 1 + rng.below(2) }
  Attempt { by, outcome, day, part: DayPart.all[rng.below(3)] }
}

fn take_step(edit office: Office, edit model: Model, edit rng: random.Rng) {
  name = Enumerator("e{rng.below(3)}")
  cluster = ClusterId("c{rng.below(4)}")
  match rng.below(8) {
    0 => {
      ids = List.filled_by(1 + rng.below(3), _ => any_address(edit rng))
      expect refusal_of(() => office.load(cluster, new_addresses(ids))) == model.load(cluster, ids)
    }
    1 | 2 => {
      handout = office.hand_out(name)
      expect handout.map(work => (work.cluster, work.visits.map(visit => visit.id)))
        == model.hand_out(name)
      for visit in handout?.visits else [] {
        tried = model.history(visit.id).map(attempt => attempt.part)
        expect (tried + visit.schedule).sorted_by(part => Int(part)) == DayPart.all
      }
    }
    3 | 4 => expect refusal_of(() => { _ = office.take_back(cluster, name) })
      == model.take_back(cluster, name)
    else => {
      (id, attempt) = (any_address(edit rng), any_attempt(edit rng, name))
      expect refusal_of(() => { _ = office.report(id, attempt) }) == model.report(id, attempt)
    }
  }
}

test "the office agrees with the model, and reads back from a snapshot" (seed: u32) {
  var office = Office.new(), model = Model {}, rng = random.new(seed)
  for _ in 0..300 {
    take_step(edit office, edit model, edit rng)
    expect office.queue.into_list() == model.queue
    for (id, _) in model.members { expect office.address(id)?.attempts == model.history(id) }
    if rng.below(50) == 0 {
      expect bytes.try_decode<Office>(bytes.encode(office)) == office
    }
  }
}
