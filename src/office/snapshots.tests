// Snapshots that break the office's rules.
import sim
import tasks
import ../names { Id }

// A row for a cluster of one address, which is queued unless it has a holder.
fn row_for(id: Id, address: Id, ticket: Size, holder: Id? = none) -> SavedCluster {
  var cluster = Cluster.new(new_addresses([AddressId(address)]), ticket)
  if holder is some(name) { cluster.open(Enumerator(name)) }
  SavedCluster { id: ClusterId(id), cluster }
}

fn is_restored(rows: [SavedCluster]) -> Bool {
  _ = tasks.isolated(() => restored(rows)) catch _ { return false }
  true
}

test "a snapshot isn't loaded if a cluster clashes with those before it" {
  rows = [row_for("elm", "e1", 0, holder: "ann"), row_for("oak", "o1", 7)]
  for ticket in [8, 9] { expect is_restored(rows + [row_for("ash", "a1", ticket)]) }

  clash = each(
    row_for("elm", "a1", 8),
    row_for("ash", "e1", 8),
    row_for("ash", "a1", 7),
    row_for("ash", "a1", 6),
    row_for("ash", "a1", 8, holder: "ann"),
  )
  sim.allow_panics(1)
  expect not is_restored(rows + [clash])
}
