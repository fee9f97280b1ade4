// All that the field office knows. The engine doesn't undo a refused command, so each method makes
// all of its checks before its first edit.
import bytes { Bytes }
import ./clusters { Cluster, NewAddresses }
import ./names { AddressId, ClusterId }
import ./refusal { Refusal }

// A snapshot is written whole, so the office has to stay well within memory.
const max_addresses = 1_000_000

pub type Office {
  clusters: Map<ClusterId, Cluster> = Map(),
  cluster_of: Map<AddressId, ClusterId> = Map(),
}

pub Office is Bytes

pub fn Office.new() -> Office { Office {} }

pub fn Office.load(edit self, id: ClusterId, listed: NewAddresses) {
  if @clusters.has(id) { fail Refusal.cluster_exists }
  cluster = Cluster.new(listed)
  if listed.any(entry => @cluster_of.has(entry.id)) { fail Refusal.duplicate_address }
  if @cluster_of.size + listed.size > max_addresses { fail Refusal.office_full }

  for address_id, _ in cluster.addresses { @cluster_of[address_id] = id }
  @clusters[id] = cluster
}
