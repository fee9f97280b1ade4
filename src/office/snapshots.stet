// Saves the office as rows, and reads it back.
part of office

import bytes { Bytes }
import server/state_machine

// The office is saved a cluster at a time, so that a snapshot doesn't need room for a second copy.
pub data SavedCluster { id: ClusterId, cluster: Cluster }

pub SavedCluster is Bytes

fn each_unqueued(all: Map<ClusterId, Cluster>, save: fn(take SavedCluster)) {
  for id, cluster in all {
    if cluster.place is not :queued(_) { save(SavedCluster { id, cluster }) }
  }
}

// Returns false, and changes nothing, if the cluster clashes with those that were restored before.
fn Office.try_restore(edit self, row: SavedCluster) -> Bool {
  if @clusters.has(row.id) { return false }
  if row.cluster.addresses.any((id, _) => @cluster_of.has(id)) { return false }

  match row.cluster.place {
    :queued(ticket) => {
      if @queue.last() is some(last) and ticket <= last.key { return false }
      join_queue(edit @queue, ticket, row.id)
    }
    :open(name) => {
      if @held_by.has(name) { return false }
      @held_by[name] = row.id
    }
    :closed => {}
  }

  for id, _ in row.cluster.addresses {
    invariant every done, _ in row.cluster.addresses {
      _rest.has(done) or @cluster_of.get(done) == row.id
    }

    invariant every known, home in old @cluster_of { @cluster_of.get(known) == home }

    @cluster_of[id] = row.id
  }

  @clusters[row.id] = row.cluster
  if row.cluster.place is :queued(ticket) { @backlogs.update(ticket, row.cluster) }
  true
}

pub Office is state_machine.InRows {
  // The queued clusters come last, in the queue's order.
  fn each_row(self, save: fn(take SavedCluster)) {
    each_unqueued(@clusters, save)
    for (_, id) in @queue.pairs() { save(SavedCluster { id, cluster: @clusters[id] }) }
  }

  fn restore(edit self, row: SavedCluster) {
    if not @try_restore(row) { panic("a snapshot's clusters keep the office's rules") }
  }

  fn restore_whole(edit self, saved: [u8]) -> Bool { legacy_restore(edit self, saved) }
}
