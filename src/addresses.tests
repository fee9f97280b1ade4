fn attempt(outcome: Outcome, part: DayPart) -> Attempt {
  Attempt { by: Enumerator("ann"), outcome, day: time.Date { year: 2030, month: 5, day: 1 }, part }
}

fn after_failing_in(parts: [DayPart]) -> Address {
  var address = Address.new("1 Elm St")
  for part in parts { address.record(attempt(:no_answer, part)) }
  address
}

test "the schedule rotates on from the last attempt, and skips what was tried" {
  expect after_failing_in([]).schedule() == [:morning, :afternoon, :evening]
  expect after_failing_in([:morning]).schedule() == [:afternoon, :evening]
  expect after_failing_in([:afternoon]).schedule() == [:evening, :morning]
  expect after_failing_in([:evening]).schedule() == [:morning, :afternoon]
  expect after_failing_in([:morning, :evening]).schedule() == [:afternoon]
  expect after_failing_in([:evening, :afternoon]).schedule() == [:morning]
}

test "a day-part can't be repeated, whatever the outcome or the day" {
  part = each(DayPart.all)
  var address = after_failing_in([part])
  day = time.Date { year: each(2020, 2030, 9999), month: 5, day: 1 }
  expect address.record(Attempt {
    ..attempt(each(Outcome.all), part),
    day,
  }) fails :repeated_day_part

  expect address.attempts.size == 1
}

test "the third attempt settles an address, and only a failed one marks it for proxy" {
  var address = after_failing_in([:evening, :morning])
  expect address.status() == :unresolved

  outcome = each(Outcome.all)
  address.record(attempt(outcome, :afternoon))
  expect address.status() == if outcome is :interviewed | :vacant { :resolved } else { :proxy }
  expect address.schedule().is_empty()
  expect address.record(attempt(:interviewed, each(DayPart.all))) fails :settled
}

test "a resolved address takes no more attempts" {
  var address = after_failing_in([])
  address.record(attempt(each(:interviewed, :vacant), :evening))
  expect address.schedule().is_empty()
  expect address.record(attempt(:no_answer, :morning)) fails :settled
}

test "a booking is the whole schedule, until another replaces it" {
  var address = after_failing_in([])
  for booked in [each(DayPart.all), each(DayPart.all)] {
    address.book(booked)
    expect address.schedule() == [booked]
    expect DayPart.all.filter(part => address.is_due_in(part)) == [booked]
  }

  expect address.attempts.is_empty()
}

test "an attempt in its day-part ends a booking, and the schedule goes round the day from it" {
  var address = after_failing_in([])
  part = each(DayPart.all)
  address.book(part)
  address.record(attempt(:no_answer, part))
  expect address == after_failing_in([part])
}

test "an attempt in another day-part is recorded, and ends a booking only if it resolves" {
  var address = after_failing_in([])
  booked = each(DayPart.all)
  address.book(booked)
  made = attempt(each(Outcome.all), DayPart.all.filter(part => part != booked)[each(0, 1)])
  address.record(made)
  expect address.attempts == [made]
  expect address.booking == if made.outcome is :interviewed | :vacant { none } else { booked }
}

test "a day-part that was tried can't be booked, and a refusal leaves a booking as it was" {
  var address = after_failing_in([:morning])
  address.book(:evening)
  expect address.book(:morning) fails :repeated_day_part
  expect address.record(attempt(:interviewed, :morning)) fails :repeated_day_part
  expect address.schedule() == [:evening]
}

test "a settled address loses its booking, and can't get another" {
  var address = after_failing_in([:morning, :afternoon])
  address.book(:evening)
  address.record(attempt(each(Outcome.all), :evening))
  expect address.booking is none
  expect address.book(each(DayPart.all)) fails :settled
}
