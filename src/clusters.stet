// A group of addresses that one enumerator works at a time.
import bytes { Bytes }
import ./addresses { Address, Attempt, DayPart }
import ./names { AddressId, Enumerator, Street }
import ./refusal { Refusal }
import ./shifts { DayParts }

// An address as a supervisor loads it.
pub data NewAddress { id: AddressId, street: Street }
pub type NewAddresses = List<NewAddress> where not it.is_empty()

// An address as a handheld gets it.
pub data Visit { id: AddressId, street: Street, schedule: List<DayPart> }

// A cluster takes the next ticket each time that it joins the queue.
pub type Place = queued(ticket: Size) | open(by: Enumerator) | closed

pub type Cluster {
  pub readonly addresses: Map<AddressId, Address>,
  pub readonly place: Place,

  // They may still be out knocking, so they can report on it until they return it.
  pub readonly recalled_from: Set<Enumerator> = Set(),
}
  // Nobody is handed a cluster with nothing to do, and none closes with a household left to visit.
  claim if @place is :queued(_) {
    any _, address in @addresses { address.status() is :unresolved }
  }
  claim if @place is :closed {
    every _, address in @addresses { address.status() is not :unresolved }
  }

pub Cluster is Bytes

pub spec fn has_no_repeats(listed: [NewAddress]) -> Bool {
  every later in 0..listed.size {
    every earlier in 0..later { listed[earlier].id != listed[later].id }
  }
}

pub spec fn is_as_loaded(address: Address, entry: NewAddress) -> Bool {
  address.street == entry.street and address.attempts.is_empty() and address.booking is none
}

// Whether the cluster has just these IDs and streets, in this order.
pub spec fn Cluster.has_exactly(self, listed: [NewAddress]) -> Bool {
  @addresses.size == listed.size and every at in 0..listed.size {
    @addresses.key_at(at) == listed[at].id and @addresses.value_at(at).street == listed[at].street
  }
}

pub fn Cluster.new(listed: NewAddresses, ticket: Size) -> Cluster {
  claim succeeds == has_no_repeats(listed)
  claim if succeeds { result.has_exactly(listed) }
  claim if succeeds {
    result.place == :queued(ticket)
      and every name: Enumerator { not result.recalled_from.has(name) }
      and every entry in listed {
        result.addresses.get(entry.id) is some(address) and is_as_loaded(address, entry)
      }
      and every id, _ in result.addresses {
        any entry in listed { entry.id == id }
      }
  }

  var addresses = Map<AddressId, Address>()
  for at, entry in listed {
    // So an ID that's already there was listed twice.
    invariant every id, _ in addresses {
      any earlier in 0..at { listed[earlier].id == id }
    }

    if addresses.has(entry.id) { fail Refusal.duplicate_address }
    addresses[entry.id] = Address.new(entry.street)
  }

  Cluster { addresses, place: :queued(ticket) }
}

// The cluster as it was loaded.
pub fn Cluster.listed(self) -> List<NewAddress> {
  @addresses.map((id, address) => NewAddress { id, street: address.street })
}

pub spec fn Cluster.continues(self, earlier: Cluster) -> Bool {
  @addresses.keys() == earlier.addresses.keys() and every id, address in earlier.addresses {
    @addresses.get(id) is some(now)
      and now.street == address.street
      and now.attempts.first_items(address.attempts.size) == address.attempts
  }
}

// Whether the visit has the street and schedule of an unresolved address, and no tried day-part.
pub spec fn Visit.describes(self, address: Address) -> Bool {
  address.status() is :unresolved
    and @street == address.street
    and @schedule == address.schedule()
    and not @schedule.is_empty()
    and every part in @schedule {
      every attempt in address.attempts { attempt.part != part }
    }
}

pub spec fn lists_each_once(visits: [Visit]) -> Bool {
  every later in 0..visits.size {
    every earlier in 0..later { visits[earlier].id != visits[later].id }
  }
}

pub spec fn is_due_during_spec(address: Address, shift: DayParts) -> Bool {
  (shift.morning and address.is_due_in_spec(:morning))
    or (shift.afternoon and address.is_due_in_spec(:afternoon))
    or (shift.evening and address.is_due_in_spec(:evening))
}

fn is_due_during(address: Address, shift: DayParts) -> Bool {
  claim result == is_due_during_spec(address, shift)

  shift.any(part => address.is_due_in(part))
}

pub fn Cluster.fits(self, shift: DayParts) -> Bool {
  claim result == any _, address in @addresses { is_due_during_spec(address, shift) }

  @addresses.any((_, address) => is_due_during(address, shift))
}

pub fn Cluster.visits(self, shift: DayParts) -> List<Visit> {
  // A handheld gets all of the addresses that are due in its shift, no others, and no day-part that
  // was tried.
  claim every visit in result {
    @addresses.get(visit.id) is some(address)
      and visit.describes(address)
      and is_due_during_spec(address, shift)
  }

  claim every id, address in @addresses {
    if is_due_during_spec(address, shift) {
      any visit in result { visit.id == id }
    }
  }

  // No booking can hide an unresolved address from a handheld that works all day.
  claim every id, address in @addresses {
    if shift == shifts.whole_day and address.status() is :unresolved {
      any visit in result { visit.id == id }
    }
  }

  claim lists_each_once(result)
  claim result.is_empty() == not @fits(shift)

  var visits = List<Visit>()
  for id, address in @addresses {
    invariant lists_each_once(visits) and every visit in visits { not _rest.has(visit.id) }

    if is_due_during(address, shift) {
      visits.push(Visit { id, street: address.street, schedule: address.schedule() })
    }
  }

  visits
}

// How many addresses it has waiting in the queue for a visit in that day-part.
pub fn Cluster.queued_work(self, part: DayPart) -> Size {
  claim result
    == if @place is :queued(_) {
      @addresses.values().count(address => address.is_due_in_spec(part))
    } else {
      0
    }

  claim (result > 0)
    == (@place is :queued(_) and any _, address in @addresses { address.is_due_in_spec(part) })

  if @place is :queued(_) { @addresses.count((_, address) => address.is_due_in(part)) } else { 0 }
}

pub fn Cluster.open(edit self, by: Enumerator) { @place = :open(by) }

fn has_unresolved(addresses: Map<AddressId, Address>) -> Bool {
  addresses.any((_, address) => address.status() is :unresolved)
}

// Ends an enumerator's hold. The cluster takes `ticket` only if it has an unresolved address.
pub fn Cluster.release(edit self, from: Enumerator, ticket: Size) {
  claim succeeds == (old @place == :open(from))
  claim if succeeds { @place == :queued(ticket) or @place == :closed }
  claim identical(@addresses, old @addresses)
  claim if fails { identical(self, old self) }

  if @place != :open(from) { fail Refusal.not_held }
  @place = if has_unresolved(@addresses) { :queued(ticket) } else { :closed }
}

pub fn Cluster.allow_late_reports(edit self, from: Enumerator) { @recalled_from.add(from) }

pub fn Cluster.end_late_reports(edit self, from: Enumerator) { @recalled_from.swap_remove(from) }

spec fn Cluster.is_unreturned(self, name: Enumerator) -> Bool {
  @place == :open(name) or @recalled_from.has(name)
}

pub fn Cluster.record(edit self, id: AddressId, attempt: Attempt) {
  // A new attempt is accepted exactly if the address allows it and its sender may report. A repeat
  // always is.
  claim succeeds
    == ((old @addresses).get(id) is some(was)
      and (was.attempts.has(attempt)
        or ((old self).is_unreturned(attempt.by) and was.allows_attempt_in(attempt.part))))

  claim if succeeds {
    (old @addresses).get(id) is some(was)
      and @addresses.get(id) is some(now)
      and now.is_after_report(was, attempt)
  }

  claim every other: AddressId {
    other == id or @addresses.get(other) == (old @addresses).get(other)
  }

  claim @place
    == if old @place is :queued(_) and not has_unresolved(@addresses) {
      :closed
    } else {
      old @place
    }

  claim if fails { identical(self, old self) }

  edit address = @addresses.get(id) else fail Refusal.no_such_address

  // A handheld that never got its reply sends the report again, perhaps after a return.
  if address.attempts.has(attempt) { return }
  if @place != :open(attempt.by) and not @recalled_from.has(attempt.by) { fail Refusal.not_held }
  address.record(attempt)
  if @place is :queued(_) and not has_unresolved(@addresses) { @place = :closed }
}

pub fn Cluster.book(edit self, id: AddressId, part: DayPart) {
  claim succeeds == ((old @addresses).get(id) is some(was) and was.allows_attempt_in(part))
  claim if succeeds {
    (old @addresses).get(id) is some(was)
      and @addresses.get(id) is some(now)
      and now.is_after_booking(was, part)
  }

  claim every other: AddressId {
    other == id or @addresses.get(other) == (old @addresses).get(other)
  }

  claim if fails { identical(self, old self) }

  edit address = @addresses.get(id) else fail Refusal.no_such_address
  address.book(part)
}

// ## Only for replaying an earlier build's log (see legacy/commands.stet)

pub fn Cluster.legacy_end_booking(edit self, id: AddressId) {
  proved require @addresses.has(id)

  @addresses[id].legacy_end_booking()
}
