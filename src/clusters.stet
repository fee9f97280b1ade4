// A group of addresses that one enumerator works at a time.
import bytes { Bytes }
import ./addresses { Address, Attempt, DayPart }
import ./names { AddressId, Enumerator, Street }
import ./refusal { Refusal }

// An address as a supervisor loads it.
pub data NewAddress { id: AddressId, street: Street }
pub type NewAddresses = List<NewAddress> where not it.is_empty()

// An address as a handheld gets it.
pub data Visit { id: AddressId, street: Street, schedule: List<DayPart> }

// A cluster takes the next ticket each time that it joins the queue.
pub type Place = queued(ticket: Size) | open(by: Enumerator) | closed

pub type Cluster { pub readonly addresses: Map<AddressId, Address>, pub readonly place: Place }

pub Cluster is Bytes

pub fn Cluster.new(listed: NewAddresses, ticket: Size) -> Cluster {
  var addresses = Map<AddressId, Address>()
  for entry in listed {
    if addresses.has(entry.id) { fail Refusal.duplicate_address }
    addresses[entry.id] = Address.new(entry.street)
  }

  Cluster { addresses, place: :queued(ticket) }
}

pub fn Cluster.visits(self) -> List<Visit> {
  var visits = List<Visit>()
  for id, address in @addresses {
    if address.status() is :unresolved {
      visits.push(Visit { id, street: address.street, schedule: address.schedule() })
    }
  }

  visits
}

pub fn Cluster.open(edit self, by: Enumerator) { @place = :open(by) }

fn Cluster.has_work(self) -> Bool {
  @addresses.any((_, address) => address.status() is :unresolved)
}

// Ends an enumerator's turn. The cluster takes `ticket` only if it still has work.
pub fn Cluster.take_back(edit self, from: Enumerator, ticket: Size) {
  if @place != :open(from) { fail Refusal.not_held }
  @place = if @has_work() { :queued(ticket) } else { :closed }
}

pub fn Cluster.record(edit self, id: AddressId, attempt: Attempt) {
  edit address = @addresses.get(id) else fail Refusal.no_such_address

  // A handheld that never got its reply sends the report again, perhaps after a recall.
  if address.attempts.has(attempt) { return }
  if @place != :open(attempt.by) { fail Refusal.not_held }
  address.record(attempt)
}
