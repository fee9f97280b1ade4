// A group of addresses that one enumerator works at a time.
import bytes { Bytes }
import ./addresses { Address }
import ./names { AddressId, Street }
import ./refusal { Refusal }

// An address as a supervisor loads it.
pub data NewAddress { id: AddressId, street: Street }
pub type NewAddresses = List<NewAddress> where not it.is_empty()

pub type Cluster { pub readonly addresses: Map<AddressId, Address> }

pub Cluster is Bytes

pub fn Cluster.new(listed: NewAddresses) -> Cluster {
  var addresses = Map<AddressId, Address>()
  for entry in listed {
    if addresses.has(entry.id) { fail Refusal.duplicate_address }
    addresses[entry.id] = Address.new(entry.street)
  }

  Cluster { addresses }
}
