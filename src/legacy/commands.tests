// Replays commands as earlier builds logged them.
import time
import ../clusters { NewAddress }
import ../saved_bytes { decoded }
import ../shifts { no_parts, whole_day }

// If it were read as a recall, reports that the log has as refused would be accepted on replay.
test "a return or a recall that an earlier build logged is read as a return" {
  expect decoded<Command>("ws2gQ2VsbUNhbm4=")
    == :return_cluster(ClusterId("elm"), Enumerator("ann"))
}

test "a handout that an earlier build logged is replayed for the whole day" {
  part = each(DayPart.all)
  (ann, elm, e1) = (Enumerator("ann"), ClusterId("elm"), AddressId("e1"))
  var office = Office.new()
  office.load(elm, [NewAddress { id: e1, street: "1 Elm St" }])
  _ = office.hand_out(ann, whole_day, no_parts)
  day = time.Date { year: 2030, month: 5, day: 1 }
  for tried in DayPart.all.filter(other => other != part) {
    _ = office.report(e1, Attempt { by: ann, outcome: :no_answer, day, part: tried })
  }

  _ = office.return_cluster(elm, ann)

  _ = apply(edit office, decoded<Command>("wYMdQ2Fubg=="))
  expect office.cluster(elm)?.place == :open(ann)
}

test "a report that an earlier build logged ends a booking, unless it was refused or a repeat" {
  (ann, elm, e1) = (Enumerator("ann"), ClusterId("elm"), AddressId("e1"))
  var office = Office.new()
  office.load(elm, [NewAddress { id: e1, street: "1 Elm St" }])
  _ = office.book(e1, :evening)

  // This is ann's report of no answer at e1 in the morning.
  report = decoded<Command>("wlAtQmUxhGxKCIG/mLLFwBD9wCkvQ2FubhkTVg==")
  expect apply(edit office, report) fails :not_held
  expect office.address(e1)?.schedule() == [:evening]

  _ = office.hand_out(ann, whole_day, no_parts)
  _ = office.recall(elm, ann)
  _ = apply(edit office, report)
  expect office.address(e1)?.schedule() == [:afternoon, :evening]
  expect office.due().map(((_, tally)) => tally.clusters) == [0, 1, 1]

  _ = office.book(e1, :evening)
  _ = apply(edit office, report)
  expect office.address(e1)?.schedule() == [:evening]
}

// The log has which commands were refused, and the server won't start if a replay disagrees.
test "a load that an earlier build logged is still refused if it's a repeat" {
  load = decoded<Command>("wu6/Q2VsbaEC2F1bckJlMUgxIEVsbSBTdA==")
  var office = Office.new()
  expect apply(edit office, load) is :loaded
  expect apply(edit office, load) fails :cluster_exists
}
