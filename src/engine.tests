import time
import ./clusters { NewAddress }
import ./saved_bytes { decoded, unpacked }
import ./shifts { no_parts, whole_day }

test "today's commands are logged under the names that existing logs have" {
  (ann, elm, e1) = (Enumerator("ann"), ClusterId("elm"), AddressId("e1"))
  day = time.Date { year: 2030, month: 5, day: 1 }
  attempt = Attempt { by: ann, outcome: :no_answer, day, part: :morning }
  listed = [NewAddress { id: e1, street: "1 Elm St" }]
  samples: List<(Command, Text)> = [
    (:load_cluster(elm, listed), "wmpHQ2VsbaEC2F1bckJlMUgxIEVsbSBTdA=="),
    (:hand_out_cluster(ann, whole_day, no_parts), "w++4Q2FuboMz3pf3EP0BAQGDM96X9xD9AAAA"),
    (:report_attempt(e1, attempt), "wsx0QmUxhGxKCIG/mLLFwBD9wCkvQ2FubhkTVg=="),
    (:return_cluster(elm, ann), "ws2gQ2VsbUNhbm4="),
    (:recall(elm, ann), "wjHnQ2VsbUNhbm4="),
    (:book(e1, :evening), "wqxLQmUxwJf3"),
  ]
  for (command, sample) in samples {
    expect bytes.encode(command) == unpacked(sample) and decoded<Command>(sample) == command
  }
}
