// All that the field office knows. The engine doesn't undo a refused command, so each method makes
// all of its checks before its first edit.
import bytes { Bytes }
import ./addresses { Address, Attempt }
import ./clusters { Cluster, NewAddresses, Place, Visit }
import ./names { AddressId, ClusterId, Enumerator }
import ./refusal { Refusal }

// A snapshot is written whole, so the office has to stay well within memory.
const max_addresses = 1_000_000

// The work that's left in an enumerator's open cluster.
pub data Handout { cluster: ClusterId, visits: List<Visit> }

pub type Office {
  clusters: Map<ClusterId, Cluster> = Map(),
  cluster_of: Map<AddressId, ClusterId> = Map(),
  queue: Deque<ClusterId> = Deque(),
  first_ticket: Size = 0,  // The ticket of the cluster at the front of the queue.
  held_by: Map<Enumerator, ClusterId> = Map(),
}

pub Office is Bytes

pub fn Office.new() -> Office { Office {} }

fn Office.next_ticket(self) -> Size { @first_ticket + @queue.size }

pub fn Office.load(edit self, id: ClusterId, listed: NewAddresses) {
  if @clusters.has(id) { fail Refusal.cluster_exists }
  cluster = Cluster.new(listed, @next_ticket())
  if listed.any(entry => @cluster_of.has(entry.id)) { fail Refusal.duplicate_address }
  if @cluster_of.size + listed.size > max_addresses { fail Refusal.office_full }

  for address_id, _ in cluster.addresses { @cluster_of[address_id] = id }
  @clusters[id] = cluster
  @queue.push_back(id)
}

pub fn Office.cluster(self, id: ClusterId) -> read Cluster? { @clusters.get(id) }

pub fn Office.address(self, id: AddressId) -> read Address? {
  cluster = try @clusters.get(try @cluster_of.get(id))
  cluster.addresses.get(id)
}

pub fn Office.has_free_cluster(self) -> Bool { not @queue.is_empty() }

pub fn Office.open_handout(self, name: Enumerator) -> Handout? {
  id = try @held_by.get(name)
  cluster = @clusters.get(id) else panic("a cluster is never removed")
  Handout { cluster: id, visits: cluster.visits() }
}

// Opens the cluster at the front of the queue. An enumerator who already has one gets that again,
// so it's safe to ask twice. Returns none if there's no cluster to give.
pub fn Office.hand_out(edit self, name: Enumerator) -> Handout? {
  if not @held_by.has(name) {
    id = try @queue.pop_front()
    @first_ticket += 1
    edit cluster = @clusters.get(id) else panic("a cluster is never removed")
    cluster.open(name)
    @held_by[name] = id
  }

  @open_handout(name)
}

// Records an attempt, and returns the address as it now stands.
pub fn Office.report(edit self, id: AddressId, attempt: Attempt) -> Address {
  cluster_id = @cluster_of.get(id) else fail Refusal.no_such_address
  edit cluster = @clusters.get(cluster_id) else panic("a cluster is never removed")
  cluster.record(id, attempt)
  cluster.addresses.get(id) else panic("the attempt was just recorded there")
}

// Takes a cluster back from the enumerator who has it open, and returns where it went.
pub fn Office.take_back(edit self, id: ClusterId, from: Enumerator) -> Place {
  ticket = @next_ticket()
  edit cluster = @clusters.get(id) else fail Refusal.no_such_cluster
  cluster.take_back(from, ticket)
  place = cluster.place
  @held_by.swap_remove(from)
  if place is :queued(_) { @queue.push_back(id) }
  place
}
