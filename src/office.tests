// Compares the office with the slow model.
import random
import sim
import tasks
import ./clusters { NewAddress }
import ./model { Model, any_attempt, any_shift }
import ./names { Id }
import ./saved_bytes { decoded, unpacked }
import ./shifts { parts_where, whole_day }

fn refusal_of(change: fn() fails Refusal) -> Refusal? {
  change() catch reason { return reason }
  none
}

fn new_addresses(ids: [AddressId]) -> NewAddresses {
  ids.map(id => NewAddress { id, street: "1 Elm St" })
}

fn any_address(edit rng: random.Rng) -> AddressId { AddressId("a{rng.below(6)}") }

fn take_step(edit office: Office, edit model: Model, edit rng: random.Rng) {
  name = Enumerator("e{rng.below(3)}")
  cluster = ClusterId("c{rng.below(4)}")
  match rng.below(9) {
    0 => {
      ids = List.filled_by(1 + rng.below(3), _ => any_address(edit rng))
      listed = model.any_load(edit rng, cluster, new_addresses(ids))
      expect refusal_of(() => office.load(cluster, listed)) == model.load(cluster, listed)
    }
    1 | 2 => {
      shift = any_shift(edit rng)
      ahead = if rng.below(4) == 0 { any_shift(edit rng) } else { [] }
      handout = office.hand_out(
        name,
        parts_where(part => shift.has(part)),
        parts_where(part => ahead.has(part)),
      )
      expect handout.map(work => (work.cluster, work.visits.map(visit => visit.id)))
        == model.hand_out(name, shift, ahead)
      for visit in handout?.visits else [] {
        tried = model.history(visit.id).map(attempt => attempt.part)
        if model.bookings.get(visit.id) is some(booked) {
          expect visit.schedule == [booked] and shift.has(booked) and not tried.has(booked)
        } else {
          expect (tried + visit.schedule).sorted_by(part => Int(part)) == DayPart.all
        }
      }
    }
    3 => expect refusal_of(() => { _ = office.give_back(cluster, name) })
      == model.give_back(cluster, name)
    4 => expect refusal_of(() => { _ = office.recall(cluster, name) })
      == model.recall(cluster, name)
    5 => {
      (id, part) = (any_address(edit rng), DayPart.all[rng.below(3)])
      expect refusal_of(() => { _ = office.book(id, part) }) == model.book(id, part)
    }
    else => {
      (id, attempt) = (any_address(edit rng), any_attempt(edit rng, name))
      expect refusal_of(() => { _ = office.report(id, attempt) }) == model.report(id, attempt)
    }
  }
}

fn rows_of(office: Office) -> List<SavedCluster> {
  var rows = List<SavedCluster>()
  office.each_row(row => rows.push(row))
  rows
}

fn restored(rows: [SavedCluster]) -> Office {
  var office = Office.new()
  for row in rows {
    office.restore(bytes.try_decode<SavedCluster>(bytes.encode(row)) else panic("unreadable row"))
  }

  office
}

test "the office agrees with the model, and reads back from a snapshot" (seed: u32) {
  var office = Office.new(), model = Model {}, rng = random.new(seed)
  for _ in 0..300 {
    take_step(edit office, edit model, edit rng)
    expect office.queue.values() == model.queue
    for (id, _) in model.members {
      expect office.address(id)?.attempts == model.history(id)
      expect office.address(id)?.booking == model.bookings.get(id)
    }

    for (part, tally) in office.due() {
      expect (tally.clusters, Int(tally.addresses)) == model.tally(part)
    }

    if rng.below(50) == 0 {
      read_back = restored(rows_of(office))
      expect read_back == office
      office = read_back
    }
  }
}

// A row for a cluster of one address, which is queued unless it has a holder.
fn row_for(id: Id, address: Id, ticket: Size, holder: Id? = none) -> SavedCluster {
  var cluster = Cluster.new(new_addresses([AddressId(address)]), ticket)
  if holder is some(name) { cluster.open(Enumerator(name)) }
  SavedCluster { id: ClusterId(id), cluster }
}

fn is_restored(rows: [SavedCluster]) -> Bool {
  _ = tasks.isolated(() => restored(rows)) catch _ { return false }
  true
}

test "a snapshot isn't loaded if a cluster clashes with those before it" {
  rows = [row_for("elm", "e1", 0, holder: "ann"), row_for("oak", "o1", 7)]
  for ticket in [8, 9] { expect is_restored(rows + [row_for("ash", "a1", ticket)]) }

  clash = each(
    row_for("elm", "a1", 8),
    row_for("ash", "e1", 8),
    row_for("ash", "a1", 7),
    row_for("ash", "a1", 6),
    row_for("ash", "a1", 8, holder: "ann"),
  )
  sim.allow_panics(1)
  expect not is_restored(rows + [clash])
}

// A build without late reports wrote these, after bob had taken oak and elm was recalled from ann.
const earlier_rows: List<Text> = [
  "gthdjPhDb2FrgnjFKvpiRG9hazGCcxtbcmBIMSBFbG0gU3TBlxdDYm9i",
  "gthdjPhDYXNognjFKvpiRGFzaDGCcxtbcmBIMSBFbG0gU3TBZFoC",
  "gthdjPhDZWxtgnjFKvpiRGVsbTGCcxtbcmBIMSBFbG0gU3TBZFoD",
]

test "rows that were saved before there were late reports are still read" {
  var office = Office.new()
  for row in earlier_rows { office.restore(decoded<SavedCluster>(row)) }

  expect office.queue.values().map(id => "{id}") == ["ash", "elm"]
  expect office.open_handout(Enumerator("bob"), whole_day)?.cluster == ClusterId("oak")
  expect office.give_back(ClusterId("elm"), Enumerator("ann")) fails :not_held
}

// A build without bookings wrote this, after ann had failed at e1 in the afternoon and elm was
// recalled from her.
const row_before_bookings = """
  gthdjPhDZWxtg3jF5uUq+mRCZTGCcxtbcqEEbEoIgb+YssXAM97AKS9DYW5uGRNWSDEgRWxtIFN0QmUygnMbW3JgSD
  EgRWxtIFN0YUNhbm7BZFoA
  """

test "a row that was saved before there were bookings is still read" {
  office = restored([decoded<SavedCluster>(row_before_bookings)])
  expect office.address(AddressId("e1"))?.schedule() == [:evening, :morning]
  expect office.address(AddressId("e2"))?.schedule() == [:morning, :afternoon, :evening]
}

// An earlier build wrote this, after ann had failed at c0, finished c1 and taken c2.
const whole_snapshot = """
  hdk9Z0w13tLjGfRqQmMwgnjFKvpiQmEwgnMbW3KhBGxKCIG/mLLFwBD9wCkvQ2FubhkTVkgxIEVsbSBTdMFkWgVCYz
  GCeMUq+mJCYTGCcxtbcqEEbEoIgb+YssXAl/fATcZDYW5uGRNWSDEgRWxtIFN0wCu7QmMygnjFKvpiQmEygnMbW3Jg
  SDEgRWxtIFN0wZcXQ2FubkJjM4J4xSr6YkJhM4JzG1tyYEgxIEVsbSBTdMFkWgNCYzSCeMUq+mJCYTSCcxtbcmBIMS
  BFbG0gU3TBZFoEY0JjM0JjNEJjMANqQmEwQmMwQmExQmMxQmEyQmMyQmEzQmMzQmE0QmM0YkNhbm5CYzI=
  """

test "an office that was saved whole is still read" {
  saved = unpacked(whole_snapshot)
  var office = Office.new()
  expect office.restore_whole(saved)
  expect office.queue.values().map(id => "{id}") == ["c3", "c4", "c0"]
  expect office.cluster(ClusterId("c1"))?.place == :closed
  expect office.open_handout(Enumerator("ann"), whole_day)?.cluster == ClusterId("c2")
  expect office.address(AddressId("a0"))?.schedule() == [:afternoon, :evening]

  var other = Office.new()
  expect not other.restore_whole(saved[..saved.size - 1])
}

test "a whole snapshot that breaks the office's rules is refused" {
  saved = unpacked(whole_snapshot)
  (from, to) = each(
    ("Bc3Bc4Bc0", "Bc3Bc9Bc0"),  // The queue has a cluster that doesn't exist,
    ("Bc3Bc4Bc0", "Bc3Bc3Bc0"),  // or one twice,
    ("Bc3Bc4Bc0", "Bc4Bc3Bc0"),  // or is out of order.
    ("Ba4", "Ba3"),              // An address is in two clusters.
  )
  var office = Office.new()
  expect not office.restore_whole(saved.replace(from, to))
}
