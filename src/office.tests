// Compares the office with the slow model, and now and then reads it back from a snapshot.
import random
import ./clusters { NewAddress }
import ./model { Model, any_attempt, any_shift }
import ./shifts { parts_where }

fn refusal_of(change: fn() fails Refusal) -> Refusal? {
  change() catch reason { return reason }
  none
}

fn new_addresses(ids: [AddressId]) -> NewAddresses {
  ids.map(id => NewAddress { id, street: "1 Elm St" })
}

fn any_address(edit rng: random.Rng) -> AddressId { AddressId("a{rng.below(6)}") }

fn take_step(edit office: Office, edit model: Model, edit rng: random.Rng) {
  name = Enumerator("e{rng.below(3)}")
  cluster = ClusterId("c{rng.below(4)}")
  match rng.below(9) {
    0 => {
      ids = List.filled_by(1 + rng.below(3), _ => any_address(edit rng))
      listed = model.any_load(edit rng, cluster, new_addresses(ids))
      expect refusal_of(() => office.load(cluster, listed)) == model.load(cluster, listed)
    }
    1 | 2 => {
      shift = any_shift(edit rng)
      ahead = if rng.below(4) == 0 { any_shift(edit rng) } else { [] }
      handout = office.hand_out(
        name,
        parts_where(part => shift.has(part)),
        parts_where(part => ahead.has(part)),
      )
      expect handout.map(work => (work.cluster, work.visits.map(visit => visit.id)))
        == model.hand_out(name, shift, ahead)
      for visit in handout?.visits else [] {
        tried = model.history(visit.id).map(attempt => attempt.part)
        if model.bookings.get(visit.id) is some(booked) {
          expect visit.schedule == [booked] and shift.has(booked) and not tried.has(booked)
        } else {
          expect (tried + visit.schedule).sorted_by(part => Int(part)) == DayPart.all
        }
      }
    }
    3 => expect refusal_of(() => { _ = office.return_cluster(cluster, name) })
      == model.return_cluster(cluster, name)
    4 => expect refusal_of(() => { _ = office.recall(cluster, name) })
      == model.recall(cluster, name)
    5 => {
      (id, part) = (any_address(edit rng), DayPart.all[rng.below(3)])
      expect refusal_of(() => { _ = office.book(id, part) }) == model.book(id, part)
    }
    else => {
      (id, attempt) = (any_address(edit rng), any_attempt(edit rng, name))
      expect refusal_of(() => { _ = office.report(id, attempt) }) == model.report(id, attempt)
    }
  }
}

fn rows_of(office: Office) -> List<SavedCluster> {
  var rows = List<SavedCluster>()
  office.each_row(row => rows.push(row))
  rows
}

fn restored(rows: [SavedCluster]) -> Office {
  var office = Office.new()
  for row in rows {
    office.restore(bytes.try_decode<SavedCluster>(bytes.encode(row)) else panic("unreadable row"))
  }

  office
}

test "the office agrees with the model, and reads back from a snapshot" (seed: u32) {
  var office = Office.new(), model = Model {}, rng = random.new(seed)
  for _ in 0..300 {
    take_step(edit office, edit model, edit rng)
    expect office.queue.values() == model.queue
    for (id, _) in model.members {
      expect office.address(id)?.attempts == model.history(id)
      expect office.address(id)?.booking == model.bookings.get(id)
    }

    for (part, tally) in office.due() {
      expect (tally.clusters, Int(tally.addresses)) == model.tally(part)
    }

    if rng.below(50) == 0 {
      read_back = restored(rows_of(office))
      expect read_back == office
      office = read_back
    }
  }
}
