// Reads snapshots that earlier builds saved.
import ../saved_bytes { decoded, unpacked }
import ../shifts { whole_day }

// A build without late reports wrote these, after bob had taken oak and elm was recalled from ann.
const earlier_rows: List<Text> = [
  "gthdjPhDb2FrgnjFKvpiRG9hazGCcxtbcmBIMSBFbG0gU3TBlxdDYm9i",
  "gthdjPhDYXNognjFKvpiRGFzaDGCcxtbcmBIMSBFbG0gU3TBZFoC",
  "gthdjPhDZWxtgnjFKvpiRGVsbTGCcxtbcmBIMSBFbG0gU3TBZFoD",
]

test "rows that were saved before there were late reports are still read" {
  var office = Office.new()
  for row in earlier_rows { office.restore(decoded<SavedCluster>(row)) }

  expect office.queue.values().map(id => "{id}") == ["ash", "elm"]
  expect office.open_handout(Enumerator("bob"), whole_day)?.cluster == ClusterId("oak")
  expect office.return_cluster(ClusterId("elm"), Enumerator("ann")) fails :not_held
}

// A build without bookings wrote this, after ann had failed at e1 in the afternoon and elm was
// recalled from her.
const row_before_bookings = """
  gthdjPhDZWxtg3jF5uUq+mRCZTGCcxtbcqEEbEoIgb+YssXAM97AKS9DYW5uGRNWSDEgRWxtIFN0QmUygnMbW3JgSD
  EgRWxtIFN0YUNhbm7BZFoA
  """

test "a row that was saved before there were bookings is still read" {
  office = restored([decoded<SavedCluster>(row_before_bookings)])
  expect office.address(AddressId("e1"))?.schedule() == [:evening, :morning]
  expect office.address(AddressId("e2"))?.schedule() == [:morning, :afternoon, :evening]
}

// An earlier build wrote this, after ann had failed at c0, finished c1 and taken c2.
const whole_snapshot = """
  hdk9Z0w13tLjGfRqQmMwgnjFKvpiQmEwgnMbW3KhBGxKCIG/mLLFwBD9wCkvQ2FubhkTVkgxIEVsbSBTdMFkWgVCYz
  GCeMUq+mJCYTGCcxtbcqEEbEoIgb+YssXAl/fATcZDYW5uGRNWSDEgRWxtIFN0wCu7QmMygnjFKvpiQmEygnMbW3Jg
  SDEgRWxtIFN0wZcXQ2FubkJjM4J4xSr6YkJhM4JzG1tyYEgxIEVsbSBTdMFkWgNCYzSCeMUq+mJCYTSCcxtbcmBIMS
  BFbG0gU3TBZFoEY0JjM0JjNEJjMANqQmEwQmMwQmExQmMxQmEyQmMyQmEzQmMzQmE0QmM0YkNhbm5CYzI=
  """

test "an office that was saved whole is still read" {
  saved = unpacked(whole_snapshot)
  var office = Office.new()
  expect office.restore_whole(saved)
  expect office.queue.values().map(id => "{id}") == ["c3", "c4", "c0"]
  expect office.cluster(ClusterId("c1"))?.place == :closed
  expect office.open_handout(Enumerator("ann"), whole_day)?.cluster == ClusterId("c2")
  expect office.address(AddressId("a0"))?.schedule() == [:afternoon, :evening]

  var other = Office.new()
  expect not other.restore_whole(saved[..saved.size - 1])
}

test "a whole snapshot that breaks the office's rules is refused" {
  saved = unpacked(whole_snapshot)
  (from, to) = each(
    ("Bc3Bc4Bc0", "Bc3Bc9Bc0"),  // The queue has a cluster that doesn't exist,
    ("Bc3Bc4Bc0", "Bc3Bc3Bc0"),  // or one twice,
    ("Bc3Bc4Bc0", "Bc4Bc3Bc0"),  // or is out of order.
    ("Ba4", "Ba3"),              // An address is in two clusters.
  )
  var office = Office.new()
  expect not office.restore_whole(saved.replace(from, to))
}
