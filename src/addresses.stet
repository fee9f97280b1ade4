// One household's address, its contact attempts, and the rule that they rotate across day-parts.
import bytes { Bytes }
import time
import ./names { Enumerator, Street }
import ./refusal { Refusal }

pub type DayPart = morning | afternoon | evening

pub table Outcome | resolves: Bool {
  interviewed     | true
  vacant          | true
  no_answer       | false
  refused         | false
}

pub data Attempt { by: Enumerator, outcome: Outcome, day: time.Date, part: DayPart }

pub type Status = unresolved | resolved | proxy

// The attempts are in the order in which they were reported.
pub type Address { pub readonly street: Street, pub readonly attempts: List<Attempt> = [] }
  // No day-part is tried twice.
  claim every part in DayPart.all { @attempts.count(attempt => attempt.part == part) <= 1 }

  // Nothing follows the attempt that resolved the address.
  claim every at in 0..@attempts.size - 1 { not @attempts[at].outcome.resolves }

pub Address is Bytes

pub fn Address.new(street: Street) -> Address { Address { street } }

table next_in_rotation(part: DayPart) -> DayPart {
  :morning   => :afternoon
  :afternoon => :evening
  :evening   => :morning
}

fn Address.has_tried(self, part: DayPart) -> Bool { @attempts.any(attempt => attempt.part == part) }

spec fn Address.has_failed_in(self, part: DayPart) -> Bool {
  any attempt in @attempts {
    attempt.part == part and attempt.outcome is :no_answer | :refused
  }
}

pub fn Address.status(self) -> Status {
  claim (result is :resolved)
    == any attempt in @attempts { attempt.outcome is :interviewed | :vacant }
  claim (result is :proxy)
    == (@has_failed_in(:morning) and @has_failed_in(:afternoon) and @has_failed_in(:evening))

  if @attempts.any(attempt => attempt.outcome.resolves) { return :resolved }
  if @has_tried(:morning) and @has_tried(:afternoon) and @has_tried(:evening) { return :proxy }
  :unresolved
}

pub spec fn Address.is_due_in(self, part: DayPart) -> Bool {
  @status() is :unresolved and every attempt in @attempts { attempt.part != part }
}

pub fn Address.can_visit(self, part: DayPart) -> Bool {
  claim result == @is_due_in(part)

  not @has_tried(part) and @status() is :unresolved
}

// How many day-parts lie between the last attempt's, or else the start of the day, and `part`.
spec fn Address.parts_before(self, part: DayPart) -> Int {
  last = @attempts.last() else return Int(part)
  (Int(part) - Int(last.part) + 2) % 3
}

// The day-parts of the attempts that are still to be made, with the next one first.
pub fn Address.schedule(self) -> List<DayPart> {
  claim every part in result {
    every attempt in @attempts { attempt.part != part }
  }

  // It has each day-part that's due, once, going round the day from the last attempt.
  claim every part in DayPart.all { result.has(part) == @is_due_in(part) }
  claim every at in 1..result.size { @parts_before(result[at - 1]) < @parts_before(result[at]) }

  // An address is never left unresolved with no visit to make, or visited once it's settled.
  claim result.is_empty() == (@status() is not :unresolved)

  if @status() is not :unresolved { return [] }
  first: DayPart = if @attempts.last() is some(last) {
    next_in_rotation(last.part)
  } else {
    :morning
  }

  second = next_in_rotation(first)
  [first, second, next_in_rotation(second)].filter(part => not @has_tried(part))
}

// Whether this is `earlier` with the attempt at the end of its history, or as it was if the attempt
// was there already.
pub spec fn Address.is_after_report(self, earlier: Address, attempt: Attempt) -> Bool {
  @street == earlier.street
    and @attempts
      == if earlier.attempts.has(attempt) { earlier.attempts } else { earlier.attempts + [attempt] }
}

pub fn Address.record(edit self, attempt: Attempt) {
  claim succeeds == (old self).is_due_in(attempt.part)
  claim @attempts == if succeeds { old @attempts + [attempt] } else { old @attempts }

  if @status() is not :unresolved { fail Refusal.settled }
  if @has_tried(attempt.part) { fail Refusal.repeated_day_part }
  @attempts.push(attempt)
}
