// Compares the office with the slow model.
import random
import ./addresses { DayPart }
import ./clusters { NewAddress }
import ./model { Model, any_attempt }

fn refusal_of(change: fn() fails Refusal) -> Refusal? {
  change() catch reason { return reason }
  none
}

fn new_addresses(ids: [AddressId]) -> NewAddresses {
  ids.map(id => NewAddress { id, street: "1 Elm St" })
}

fn any_address(edit rng: random.Rng) -> AddressId { AddressId("a{rng.below(6)}") }

fn take_step(edit office: Office, edit model: Model, edit rng: random.Rng) {
  name = Enumerator("e{rng.below(3)}")
  cluster = ClusterId("c{rng.below(4)}")
  match rng.below(8) {
    0 => {
      ids = List.filled_by(1 + rng.below(3), _ => any_address(edit rng))
      expect refusal_of(() => office.load(cluster, new_addresses(ids))) == model.load(cluster, ids)
    }
    1 | 2 => {
      handout = office.hand_out(name)
      expect handout.map(work => (work.cluster, work.visits.map(visit => visit.id)))
        == model.hand_out(name)
      for visit in handout?.visits else [] {
        tried = model.history(visit.id).map(attempt => attempt.part)
        expect (tried + visit.schedule).sorted_by(part => Int(part)) == DayPart.all
      }
    }
    3 | 4 => expect refusal_of(() => { _ = office.take_back(cluster, name) })
      == model.take_back(cluster, name)
    else => {
      (id, attempt) = (any_address(edit rng), any_attempt(edit rng, name))
      expect refusal_of(() => { _ = office.report(id, attempt) }) == model.report(id, attempt)
    }
  }
}

test "the office agrees with the model, and reads back from a snapshot" (seed: u32) {
  var office = Office.new(), model = Model {}, rng = random.new(seed)
  for _ in 0..300 {
    take_step(edit office, edit model, edit rng)
    expect office.queue.into_list() == model.queue
    for (id, _) in model.members { expect office.address(id)?.attempts == model.history(id) }
    if rng.below(50) == 0 {
      expect bytes.try_decode<Office>(bytes.encode(office)) == office
    }
  }
}
