// A slow model of the office, which is written from the spec and shares none of its code.
import random
import time
import ./addresses { Attempt, DayPart, Outcome }
import ./clusters { NewAddress }
import ./names { AddressId, ClusterId, Enumerator }
import ./refusal { Refusal }

pub data Model {
  loads: Map<ClusterId, List<NewAddress>> = Map(),  // Those that were accepted.
  members: List<(AddressId, ClusterId)> = [],
  attempts: List<(AddressId, Attempt)> = [],
  queue: List<ClusterId> = [],
  open: List<(Enumerator, ClusterId)> = [],
  recalled: List<(Enumerator, ClusterId)> = [],  // These haven't been returned since.
  bookings: Map<AddressId, DayPart> = Map(),
}

pub fn Model.history(self, id: AddressId) -> List<Attempt> {
  @attempts.filter(entry => entry.0 == id).map(entry => entry.1)
}

pub fn Model.needs_visit(self, id: AddressId) -> Bool {
  history = @history(id)
  history.size < 3 and history.all(attempt => attempt.outcome is :no_answer | :refused)
}

pub fn Model.work_in(self, id: ClusterId) -> List<AddressId> {
  @members.filter(member => member.1 == id and @needs_visit(member.0)).map(member => member.0)
}

pub fn Model.due_in(self, id: ClusterId, shift: [DayPart]) -> List<AddressId> {
  @work_in(id).filter(address => {
    if @bookings.get(address) is some(booked) { return shift.has(booked) }
    tried = @history(address).map(attempt => attempt.part)
    shift.any(part => not tried.has(part))
  })
}

// The queued clusters that fit the day-part, and their addresses that are due in it.
pub fn Model.tally(self, part: DayPart) -> (Int, Int) {
  counts = @queue.map(id => @due_in(id, [part]).size)
  (counts.count(count => count > 0), counts.sum())
}

pub fn Model.load(edit self, id: ClusterId, listed: [NewAddress]) -> Refusal? {
  if @loads.get(id) is some(first) {
    return if first == listed { none } else { :cluster_exists }
  }

  all = @members.map(member => member.0) + listed.map(entry => entry.id)
  if Set.of(all).size < all.size { return :duplicate_address }
  @loads[id] = listed
  for entry in listed { @members.push((entry.id, id)) }
  @queue.push(id)
  none
}

// The first cluster that fits the shift isn't theirs if an earlier handheld is waiting for it.
pub fn Model.hand_out(
  edit self,
  name: Enumerator,
  shift: [DayPart],
  ahead: [DayPart] = [],
) -> (ClusterId, List<AddressId>)? {
  if not @open.any(entry => entry.0 == name) {
    at = try @queue.find_where(id => not @due_in(id, shift).is_empty())
    if not @due_in(@queue[at], ahead).is_empty() { return none }
    @open.push((name, @queue.remove(at)))
  }

  (_, id) = try @open.first_where(entry => entry.0 == name)
  (id, @due_in(id, shift))
}

// The clusters that the enumerator may be out visiting.
pub fn Model.unreturned(self, name: Enumerator) -> List<ClusterId> {
  (@open + @recalled).filter(entry => entry.0 == name).map(entry => entry.1)
}

pub fn Model.report(edit self, id: AddressId, attempt: Attempt) -> Refusal? {
  (_, cluster) = @members.first_where(member => member.0 == id) else return :no_such_address
  if @attempts.has((id, attempt)) { return none }
  if not @unreturned(attempt.by).has(cluster) { return :not_held }
  if not @needs_visit(id) { return :settled }
  if @history(id).any(earlier => earlier.part == attempt.part) { return :repeated_day_part }
  @attempts.push((id, attempt))
  if @bookings.get(id) == attempt.part or not @needs_visit(id) { @bookings.swap_remove(id) }
  @queue = @queue.filter(queued => not @work_in(queued).is_empty())
  none
}

pub fn Model.book(edit self, id: AddressId, part: DayPart) -> Refusal? {
  if not @members.any(member => member.0 == id) { return :no_such_address }
  if not @needs_visit(id) { return :settled }
  if @history(id).any(earlier => earlier.part == part) { return :repeated_day_part }
  @bookings[id] = part
  none
}

fn Model.release(edit self, id: ClusterId, from: Enumerator) -> Refusal? {
  if not @members.any(member => member.1 == id) { return :no_such_cluster }
  if not @open.has((from, id)) { return :not_held }
  @open.retain(entry => entry.1 != id)
  if not @work_in(id).is_empty() { @queue.push(id) }
  none
}

pub fn Model.recall(edit self, id: ClusterId, from: Enumerator) -> Refusal? {
  refusal = @release(id, from)
  if refusal is none { @recalled.push((from, id)) }
  refusal
}

pub fn Model.return_cluster(edit self, id: ClusterId, from: Enumerator) -> Refusal? {
  was_recalled = @recalled.has((from, id))
  @recalled.retain(entry => entry != (from, id))
  refusal = @release(id, from)
  if was_recalled { none } else { refusal }
}

// If the cluster is loaded, this usually repeats that load, exactly or with one slip. Otherwise
// it's `fresh`, which isn't empty.
pub fn Model.any_load(
  self,
  edit rng: random.Rng,
  id: ClusterId,
  fresh: [NewAddress],
) -> List<NewAddress> {
  var listed = copy (@loads.get(id) else return fresh)
  at = rng.below(listed.size)
  match rng.below(8) {
    0 => return fresh
    1 => listed.insert(rng.below(listed.size + 1), fresh[0])
    2 if listed.size > 1 => _ = listed.remove(at)
    3 => listed.swap(0, at)
    4 => listed[at].id = fresh[0].id
    5 => listed[at].street = "9 Other St"
    else => {}
  }

  listed
}

// Most attempts fail, so that addresses often get as far as proxy follow-up.
pub fn any_attempt(edit rng: random.Rng, by: Enumerator) -> Attempt {
  outcome: Outcome = if rng.below(2) == 0 { Outcome.all[rng.below(4)] } else { :no_answer }
  day = time.Date { year: 2030, month: 5, day: 1 + rng.below(2) }
  Attempt { by, outcome, day, part: DayPart.all[rng.below(3)] }
}

// One to three different day-parts, in any order. It's most often one, which fewer clusters fit.
pub fn any_shift(edit rng: random.Rng) -> List<DayPart> {
  var parts: List<DayPart> = [:morning, :afternoon, :evening]
  rng.shuffle(edit parts)
  parts.first_items([1, 1, 2, 3][rng.below(4)])
}
