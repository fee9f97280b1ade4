// One household's address, its contact attempts, and the rule that they rotate across day-parts.
import bytes { Bytes }
import time
import ./names { Enumerator, Street }
import ./refusal { Refusal }

pub type DayPart = morning | afternoon | evening

pub table Outcome | resolves: Bool {
  interviewed     | true
  vacant          | true
  no_answer       | false
  refused         | false
}

pub data Attempt { by: Enumerator, outcome: Outcome, day: time.Date, part: DayPart }

pub type Status = unresolved | resolved | proxy

pub type Address {
  pub readonly street: Street,
  pub readonly attempts: List<Attempt> = [],  // These are in the order in which they were reported.
  pub readonly booking: DayPart? = none,      // When the household has asked to be visited.
}
  // No day-part is tried twice.
  claim every part in DayPart.all { @attempts.count(attempt => attempt.part == part) <= 1 }

  // Nothing follows the attempt that resolved the address.
  claim every at in 0..@attempts.size - 1 { not @attempts[at].outcome.resolves }

  // Nobody is booked for a visit whose report would be refused.
  claim if @booking is some(part) {
    every attempt in @attempts { attempt.part != part and not attempt.outcome.resolves }
  }

pub Address is Bytes

pub fn Address.new(street: Street) -> Address { Address { street } }

table next_in_rotation(part: DayPart) -> DayPart {
  :morning   => :afternoon
  :afternoon => :evening
  :evening   => :morning
}

fn Address.has_tried(self, part: DayPart) -> Bool { @attempts.any(attempt => attempt.part == part) }

spec fn Address.has_failed_in(self, part: DayPart) -> Bool {
  any attempt in @attempts {
    attempt.part == part and attempt.outcome is :no_answer | :refused
  }
}

pub fn Address.status(self) -> Status {
  claim (result is :resolved)
    == any attempt in @attempts { attempt.outcome is :interviewed | :vacant }
  claim (result is :proxy)
    == (@has_failed_in(:morning) and @has_failed_in(:afternoon) and @has_failed_in(:evening))

  if @attempts.any(attempt => attempt.outcome.resolves) { return :resolved }
  if @has_tried(:morning) and @has_tried(:afternoon) and @has_tried(:evening) { return :proxy }
  :unresolved
}

// An enumerator may already be at the door, so this takes no notice of a booking.
pub spec fn Address.allows_attempt_in(self, part: DayPart) -> Bool {
  @status() is :unresolved and every attempt in @attempts { attempt.part != part }
}

// An address is due in the day-parts in which a handheld should be sent to it. Claims use the names
// that end in _spec, which are kept apart from the code so that one slip can't change both.
pub spec fn Address.is_due_in_spec(self, part: DayPart) -> Bool {
  @allows_attempt_in(part) and (@booking is none or @booking == part)
}

pub fn Address.is_due_in(self, part: DayPart) -> Bool {
  claim result == @is_due_in_spec(part)

  if @booking is some(booked) { return part == booked }
  not @has_tried(part) and @status() is :unresolved
}

// How many day-parts lie between the last attempt's, or else the start of the day, and `part`.
spec fn Address.parts_before(self, part: DayPart) -> Int {
  last = @attempts.last() else return Int(part)
  (Int(part) - Int(last.part) + 2) % 3
}

// The booked day-part, or else those of the attempts that are still to be made, with the next one
// first.
pub fn Address.schedule(self) -> List<DayPart> {
  claim every part in result {
    every attempt in @attempts { attempt.part != part }
  }

  // It has each day-part that's due, once, going round the day from the last attempt.
  claim every part in DayPart.all { result.has(part) == @is_due_in_spec(part) }
  claim every at in 1..result.size { @parts_before(result[at - 1]) < @parts_before(result[at]) }
  claim if @booking is some(part) { result == [part] }

  // An address is never left unresolved with no visit to make, or visited once it's settled.
  claim result.is_empty() == (@status() is not :unresolved)

  if @status() is not :unresolved { return [] }
  if @booking is some(part) { return [part] }
  first: DayPart = if @attempts.last() is some(last) {
    next_in_rotation(last.part)
  } else {
    :morning
  }

  second = next_in_rotation(first)
  [first, second, next_in_rotation(second)].filter(part => not @has_tried(part))
}

// Only a failed attempt in another day-part leaves a booking standing.
spec fn Address.booking_after(self, attempt: Attempt) -> DayPart? {
  if attempt.outcome is :no_answer | :refused and @booking != attempt.part {
    @booking
  } else {
    none
  }
}

// Whether this is `earlier` with the attempt at the end of its history, or as it was if the attempt
// was there already.
pub spec fn Address.is_after_report(self, earlier: Address, attempt: Attempt) -> Bool {
  if earlier.attempts.has(attempt) { return self == earlier }
  @street == earlier.street
    and @attempts == earlier.attempts + [attempt]
    and @booking == earlier.booking_after(attempt)
}

fn Address.check_attempt_in(self, part: DayPart) {
  if @status() is not :unresolved { fail Refusal.settled }
  if @has_tried(part) { fail Refusal.repeated_day_part }
}

pub fn Address.record(edit self, attempt: Attempt) {
  claim succeeds == (old self).allows_attempt_in(attempt.part)
  claim @attempts == if succeeds { old @attempts + [attempt] } else { old @attempts }
  claim @booking == if succeeds { (old self).booking_after(attempt) } else { old @booking }

  @check_attempt_in(attempt.part)
  @attempts.push(attempt)
  if attempt.outcome.resolves or @booking == attempt.part { @booking = none }
}

// Whether the booking that `earlier` had still stands, unless its day-part has been tried or the
// address is resolved.
pub spec fn Address.honors_booking_of(self, earlier: Address) -> Bool {
  part = earlier.booking else return true
  @booking == part or @status() is :resolved or any attempt in @attempts { attempt.part == part }
}

pub spec fn Address.is_after_booking(self, earlier: Address, part: DayPart) -> Bool {
  @street == earlier.street and @attempts == earlier.attempts and @booking == part
}

pub fn Address.book(edit self, part: DayPart) {
  claim succeeds == (old self).allows_attempt_in(part)
  claim if succeeds { @is_after_booking(old self, part) } else { identical(self, old self) }

  @check_attempt_in(part)
  @booking = part
}

// ## Only for replaying an earlier build's log (see legacy/commands.stet)

pub fn Address.legacy_end_booking(edit self) { @booking = none }
