// What the office needs only for an earlier build's data. No request comes here.
part of office

// Ends any booking, as earlier builds did at each new attempt, and returns the address as it now
// stands.
pub fn Office.legacy_end_booking(edit self, id: AddressId) -> Address {
  proved require @address(id) is not none

  claim @address(id) == result and result.booking is none
  claim result.attempts == (old self).address(id)?.attempts
  claim every other: AddressId { other == id or @address(other) == (old self).address(other) }
  claim identical(@queue, old @queue) and identical(@held_by, old @held_by)

  edit cluster = @clusters[@cluster_of[id]]
  cluster.legacy_end_booking(id)
  if cluster.place is :queued(ticket) { @backlogs.update(ticket, cluster) }
  cluster.addresses[id]
}

// Earlier builds saved the office like this, in one piece.
data WholeOffice { clusters: Map<ClusterId, Cluster> = Map(), queue: Deque<ClusterId> = Deque() }

WholeOffice is Bytes { removed = ["cluster_of", "first_ticket", "held_by"] }

// Returns false if the snapshot is unreadable, or breaks the office's rules.
fn legacy_restore(edit office: Office, saved: [u8]) -> Bool {
  whole = bytes.try_decode<WholeOffice>(saved) else return false
  if not whole.queue.all(id => whole.clusters.has(id)) { return false }
  each_unqueued(whole.clusters, row => { _ = office.try_restore(row) })
  for id in whole.queue {
    _ = office.try_restore(SavedCluster { id, cluster: whole.clusters[id] })
  }

  office.clusters.size == whole.clusters.size  // None clashed, or was missing from the queue.
}
