// All that the field office knows. The engine doesn't undo a refused command, so each method makes
// all of its checks before its first edit.
part office/queue, office/queue_proofs, office/snapshots, legacy/records

import sorted { SortedMap }
import ./addresses { Address, Attempt, DayPart }
import ./backlogs { Backlogs, Tally }
import ./clusters { Cluster, NewAddresses, Place, Visit }
import ./names { AddressId, ClusterId, Enumerator }
import ./refusal { Refusal }
import ./shifts { DayParts, parts_where }

// The whole office is kept in memory.
const max_addresses = 1_000_000

// The work in an enumerator's open cluster that's due in their shift.
pub data Handout { cluster: ClusterId, visits: List<Visit> }

pub data OpenCluster { holder: Enumerator, cluster: ClusterId }

// Where a returned cluster went, unless it had been recalled already.
pub type Returned = moved(Place) | recalled

pub type Office {
  clusters: Map<ClusterId, Cluster> = Map(),
  cluster_of: Map<AddressId, ClusterId> = Map(),
  queue: SortedMap<Size, ClusterId> = SortedMap.new(),  // By ticket.
  backlogs: Backlogs = Backlogs.new(),
  held_by: Map<Enumerator, ClusterId> = Map(),
}
  claim @queue.is_valid()

  // An address is in only one cluster.
  claim every id, cluster in @clusters {
    every address_id, _ in cluster.addresses { @cluster_of.get(address_id) == id }
  }

  // The index has no other addresses, so it can't send a report astray or block a load.
  claim every address_id, id in @cluster_of {
    @clusters.get(id) is some(cluster) and cluster.addresses.has(address_id)
  }

  // No cluster is mislaid: it's where its place says.
  claim every id, cluster in @clusters {
    match cluster.place {
      :queued(ticket) => @queue.get(ticket) == id
      :open(name) => @held_by.get(name) == id
      :closed => true
    }
  }

  // And it's nowhere else, so it's never queued twice, queued while open, or held by two people.
  claim every entry in @queue.entries() { @clusters.get(entry.value)?.place == :queued(entry.key) }
  claim every name, id in @held_by { @clusters.get(id)?.place == :open(name) }
  claim @queue.size + @held_by.size <= @clusters.size

  // The backlogs have the work that's in the queue, and no other.
  claim every _, cluster in @clusters {
    if cluster.place is :queued(ticket) {
      every part: DayPart { @backlogs.work_at(ticket, part) == cluster.queued_work(part) }
    }
  }

  claim every ticket: Size {
    every part: DayPart { @backlogs.work_at(ticket, part) == 0 or @queue.has(ticket) }
  }

  claim every part in DayPart.all { @is_tally_of(@backlogs.tally(part), part) }

  // A cluster keeps its addresses, their order and their streets, and no attempt is changed or
  // removed.
  claim every method {
    every id, cluster in old @clusters { @clusters.get(id) is some(now) and now.continues(cluster) }
  }

  // Only a load adds an address, and only a report or a booking changes one.
  claim every method except [
    load,
    report,
    book,
    legacy_end_booking,
    try_restore,
    restore,
    restore_whole,
  ] { @keeps_addresses(old self) }

  // A booking stands until its day-part is tried, its address is resolved, or another replaces it.
  claim every method except [book, legacy_end_booking, try_restore, restore, restore_whole] {
    every id: AddressId {
      if (old self).address(id) is some(was) {
        @address(id) is some(now) and now.honors_booking_of(was)
      }
    }
  }

  // Only a handout or a return changes who may report. release is private, and its callers count.
  claim every method except [
    hand_out,
    return_cluster,
    release,
    try_restore,
    restore,
    restore_whole,
  ] {
    every id: ClusterId {
      every name: Enumerator {
        @is_unreturned(id, name) == (old self).is_unreturned(id, name)
      }
    }
  }

spec fn Office.is_tally_of(self, tally: Tally, part: DayPart) -> Bool {
  tally.clusters == @clusters.values().count(cluster => cluster.queued_work(part) > 0)
    and tally.addresses == @clusters.values().sum(cluster => cluster.queued_work(part))
}

pub fn Office.new() -> Office { Office {} }

pub spec fn Office.keeps_addresses(self, earlier: Office) -> Bool {
  every id: AddressId { @address(id) == earlier.address(id) }
}

pub spec fn Office.keeps_other_holders(self, earlier: Office, name: Enumerator) -> Bool {
  every other: Enumerator {
    other == name or @held_by.get(other) == earlier.held_by.get(other)
  }
}

// Whether the enumerator has the cluster open, or has had it recalled and not returned it since.
pub spec fn Office.is_unreturned(self, id: ClusterId, name: Enumerator) -> Bool {
  @held_by.get(name) == id
    or (@clusters.get(id) is some(cluster) and cluster.recalled_from.has(name))
}

spec fn Office.keeps_other_reporters(
  self,
  earlier: Office,
  id: ClusterId,
  name: Enumerator,
) -> Bool {
  every cluster: ClusterId {
    every reporter: Enumerator {
      (cluster == id and reporter == name)
        or @is_unreturned(cluster, reporter) == earlier.is_unreturned(cluster, reporter)
    }
  }
}

pub fn Office.load(edit self, id: ClusterId, listed: NewAddresses) {
  // The answer tells the supervisor whether the office has the cluster that they listed.
  claim succeeds == (@clusters.get(id) is some(cluster) and cluster.has_exactly(listed))

  claim if (old @clusters).has(id) {
    identical(self, old self) and (succeeds or fails :cluster_exists)
  } else {
    succeeds
      == (clusters.has_no_repeats(listed)
        and every entry in listed { (old self).address(entry.id) is none }
        and (old @cluster_of).size + listed.size <= 1_000_000)
  }

  claim if succeeds and not (old @clusters).has(id) {
    @queue_order() == (old self).queue_order() + [id] and every entry in listed {
      @cluster_of.get(entry.id) == id
        and @address(entry.id) is some(address)
        and clusters.is_as_loaded(address, entry)
    }
  }

  claim every other: AddressId {
    @address(other) == (old self).address(other) or any entry in listed { entry.id == other }
  }

  claim identical(@held_by, old @held_by)
  claim if fails { identical(self, old self) }

  if @clusters.get(id) is some(loaded) {
    // A supervisor who never got a reply sends the load again.
    if loaded.listed() == listed { return }
    fail Refusal.cluster_exists
  }

  ticket = @next_ticket()
  cluster = Cluster.new(listed, ticket)
  if listed.any(entry => @cluster_of.has(entry.id)) { fail Refusal.duplicate_address }
  if @cluster_of.size + listed.size > max_addresses { fail Refusal.office_full }

  for at, entry in listed {
    invariant every done in listed[..at] { @cluster_of.get(done.id) == id }
    invariant every known, home in old @cluster_of { @cluster_of.get(known) == home }
    invariant every known, home in @cluster_of {
      (old @cluster_of).get(known) == home or (home == id and cluster.addresses.has(known))
    }

    @cluster_of[entry.id] = id
  }

  @clusters[id] = cluster
  prove every other: ClusterId {
    other == id or identical(@clusters.get(other), (old @clusters).get(other))
  }

  join_queue(edit @queue, ticket, id)
  prove every entry in @queue.entries() { @clusters.get(entry.value)?.place == :queued(entry.key) }
  @backlogs.update(ticket, @clusters[id])
}

pub fn Office.cluster(self, id: ClusterId) -> read Cluster? { @clusters.get(id) }

pub fn Office.address(self, id: AddressId) -> read Address? {
  claim (result is not none) == @cluster_of.has(id)
  claim every _, home in @clusters {
    if home.addresses.has(id) { result == home.addresses.get(id) }
  }

  cluster = try @clusters.get(try @cluster_of.get(id))
  cluster.addresses.get(id)
}

// The day-parts that some queued cluster fits.
pub fn Office.parts_with_work(self) -> DayParts {
  claim every shift: DayParts {
    result.overlaps(shift)
      == any _, cluster in @clusters { cluster.place is :queued(_) and cluster.fits(shift) }
  }

  prove every part in DayPart.all {
    (@backlogs.tally(part).clusters > 0)
      == any _, cluster in @clusters { cluster.queued_work(part) > 0 }
  }

  prove every shift: DayParts {
    every _, cluster in @clusters {
      (cluster.place is :queued(_) and cluster.fits(shift))
        == ((shift.morning and cluster.queued_work(:morning) > 0)
          or (shift.afternoon and cluster.queued_work(:afternoon) > 0)
          or (shift.evening and cluster.queued_work(:evening) > 0))
    }
  }

  parts_where(part => @backlogs.tally(part).clusters > 0)
}

// Counts the work in the queue, for each day-part in the order of the day.
pub fn Office.due(self) -> List<(DayPart, Tally)> {
  claim result.map(row => row.0) == [:morning, :afternoon, :evening]
  claim every row in result { @is_tally_of(row.1, row.0) }

  DayPart.all.map(part => (part, @backlogs.tally(part)))
}

pub fn Office.open_clusters(self) -> List<OpenCluster> {
  // It has every open cluster once, with its holder, and no other.
  claim every id, cluster in @clusters {
    if cluster.place is :open(holder) { result.has(OpenCluster { holder, cluster: id }) }
  }

  claim every row in result { @clusters.get(row.cluster)?.place == :open(row.holder) }
  claim every later in 0..result.size {
    every earlier in 0..later { result[earlier].cluster != result[later].cluster }
  }

  // They're in byte order of the names.
  claim every at in 1..result.size { result[at - 1].holder.value <= result[at].holder.value }

  @held_by
    .map((holder, cluster) => OpenCluster { holder, cluster })
    .sorted_by(row => row.holder.value[..])
}

spec fn Office.lists_only_due(self, handout: Handout, shift: DayParts) -> Bool {
  clusters.lists_each_once(handout.visits) and every visit in handout.visits {
    @cluster_of.get(visit.id) == handout.cluster
      and @address(visit.id) is some(address)
      and visit.describes(address)
      and clusters.is_due_during_spec(address, shift)
  }
}

spec fn Office.lists_all_due(self, handout: Handout, shift: DayParts) -> Bool {
  @clusters.get(handout.cluster) is some(cluster) and every id, address in cluster.addresses {
    if clusters.is_due_during_spec(address, shift) {
      any visit in handout.visits { visit.id == id }
    }
  }
}

// A household that has said when it's home is sent a visit for then, and by a shift that works
// then.
spec fn Office.keeps_to_bookings(self, handout: Handout, shift: DayParts) -> Bool {
  every visit in handout.visits {
    if @address(visit.id) is some(address) and address.booking is some(part) {
      shift.has(part) and visit.schedule == [part]
    }
  }
}

pub fn Office.open_handout(self, name: Enumerator, shift: DayParts) -> Handout? {
  claim result?.cluster == @held_by.get(name)
  claim if result is some(handout) {
    @lists_only_due(handout, shift) and @lists_all_due(handout, shift)
  }

  claim if result is some(handout) { @keeps_to_bookings(handout, shift) }

  id = try @held_by.get(name)
  cluster = @clusters.get(id) else panic("a cluster is never removed")
  Handout { cluster: id, visits: cluster.visits(shift) }
}

// The first cluster in the queue that fits the shift, unless that one is for an earlier handheld.
spec fn Office.next_for(self, shift: DayParts, ahead: DayParts) -> ClusterId? {
  id = try @queue_order().first_where(queued => @fits(queued, shift))
  if @fits(id, ahead) { none } else { id }
}

// Opens the first cluster in the queue that fits the shift. An enumerator who already has one gets
// that again, so it's safe to ask twice. Returns none if there's no cluster to give, or if that one
// also fits `ahead`, the day-parts that earlier handhelds are waiting for.
pub fn Office.hand_out(edit self, name: Enumerator, shift: DayParts, ahead: DayParts) -> Handout? {
  claim if result is some(handout) {
    @lists_only_due(handout, shift) and @lists_all_due(handout, shift)
  }

  claim if result is some(handout) { @keeps_to_bookings(handout, shift) }
  claim result?.cluster == @held_by.get(name)
  claim result?.cluster == ((old @held_by).get(name) else (old self).next_for(shift, ahead))

  // Only that cluster leaves the queue, and the rest keep their order.
  claim if result is some(handout) and not (old @held_by).has(name) {
    @queue_order() == (old self).queue_order().filter(queued => queued != handout.cluster)
  } else {
    identical(self, old self)
  }

  // Nobody is handed a cluster from the queue with no address to visit in their shift.
  claim if result is some(handout) and not (old @held_by).has(name) {
    not handout.visits.is_empty()
  }

  claim if result is some(handout) { @keeps_other_reporters(old self, handout.cluster, name) }
  claim @keeps_other_holders(old self, name)

  if not @held_by.has(name) {
    ticket = try @first_fit(shift)
    id = @queue.get(ticket) else panic("the backlogs have only queued clusters")
    prove every entry in @queue.entries() { (entry.key == ticket) == (entry.value == id) }
    edit cluster = @clusters.get(id) else panic("a cluster is never removed")
    if cluster.fits(ahead) { return none }
    cluster.open(name)
    @backlogs.update(ticket, cluster)
    leave_queue(edit @queue, ticket)
    @held_by[name] = id
  }

  @open_handout(name, shift)
}

// A new attempt has to be in an untried day-part of an unresolved address, and made by someone who
// has yet to return its cluster. One that's already recorded may be sent again.
pub spec fn Office.allows_report(self, id: AddressId, attempt: Attempt) -> Bool {
  @address(id) is some(address)
    and (address.attempts.has(attempt)
      or (@cluster_of.get(id) is some(home)
        and @is_unreturned(home, attempt.by)
        and address.allows_attempt_in(attempt.part)))
}

spec fn Office.has_unresolved_in(self, id: ClusterId) -> Bool {
  @clusters.get(id) is some(cluster)
    and any _, address in cluster.addresses { address.status() is :unresolved }
}

// Records an attempt, and returns the address as it now stands.
pub fn Office.report(edit self, id: AddressId, attempt: Attempt) -> Address {
  claim succeeds == (old self).allows_report(id, attempt)
  claim if succeeds { @address(id) == result and result.attempts.has(attempt) }
  claim if succeeds {
    (old self).address(id) is some(was) and result.is_after_report(was, attempt)
  }

  // The refusal tells someone who may not report nothing about the address's history.
  claim if not succeeds
      and (old @cluster_of).get(id) is some(home)
      and not (old self).is_unreturned(home, attempt.by) {
    fails :not_held
  }

  // Its cluster leaves the queue if that has nothing left to visit, and no other cluster moves.
  claim if @cluster_of.get(id) is some(home) and not @has_unresolved_in(home) {
    @queue_order() == (old self).queue_order().filter(queued => queued != home)
  } else {
    identical(@queue, old @queue)
  }

  // No other address changes, and nobody gains or loses a cluster.
  claim every other: AddressId { other == id or @address(other) == (old self).address(other) }
  claim identical(@held_by, old @held_by)
  claim if fails { identical(self, old self) }

  cluster_id = @cluster_of.get(id) else fail Refusal.no_such_address
  edit cluster = @clusters.get(cluster_id) else panic("a cluster is never removed")
  place_before = cluster.place
  cluster.record(id, attempt)
  prove cluster.place == place_before or (place_before is :queued(_) and cluster.place is :closed)
  prove every other: ClusterId {
    other == cluster_id or identical(@clusters.get(other), (old @clusters).get(other))
  }

  if place_before is :queued(ticket) {
    @backlogs.update(ticket, cluster)
    if cluster.place is :closed {
      prove every entry in @queue.entries() { (entry.key == ticket) == (entry.value == cluster_id) }
      leave_queue(edit @queue, ticket)
    }
  }

  cluster.addresses.get(id) else panic("the attempt was just recorded there")
}

// Books a visit to the address, and returns the address as it now stands.
pub fn Office.book(edit self, id: AddressId, part: DayPart) -> Address {
  claim succeeds == ((old self).address(id) is some(was) and was.allows_attempt_in(part))
  claim if succeeds {
    @address(id) == result
      and (old self).address(id) is some(was)
      and result.is_after_booking(was, part)
  }

  // No other address changes, and no cluster moves.
  claim every other: AddressId { other == id or @address(other) == (old self).address(other) }
  claim identical(@queue, old @queue) and identical(@held_by, old @held_by)
  claim if fails { identical(self, old self) }

  // A booking never costs a visit.
  claim every address: AddressId {
    every attempt: Attempt {
      @allows_report(address, attempt) == (old self).allows_report(address, attempt)
    }
  }

  cluster_id = @cluster_of.get(id) else fail Refusal.no_such_address
  edit cluster = @clusters.get(cluster_id) else panic("a cluster is never removed")
  cluster.book(id, part)
  if cluster.place is :queued(ticket) { @backlogs.update(ticket, cluster) }
  cluster.addresses.get(id) else panic("the booking was just made there")
}

// It goes to the back of the queue if it has an address left to visit, and otherwise closes.
spec fn Office.has_released(self, earlier: Office, id: ClusterId, place: Place) -> Bool {
  @clusters.get(id)?.place == place
    and if @has_unresolved_in(id) {
      place is :queued(_) and @queue_order() == earlier.queue_order() + [id]
    } else {
      place is :closed and @queue_order() == earlier.queue_order()
    }
}

// Ends an enumerator's hold on their open cluster, as both a recall and a return do, and returns
// where it went.
fn Office.release(edit self, id: ClusterId, from: Enumerator) -> Place {
  claim succeeds == ((old @held_by).get(from) == id)
  claim if succeeds {
    @has_released(old self, id, result) and not @held_by.has(from)
  }

  claim @keeps_other_holders(old self, from)
  claim if fails { identical(self, old self) }

  ticket = @next_ticket()
  edit cluster = @clusters.get(id) else fail Refusal.no_such_cluster
  cluster.release(from, ticket)
  place = cluster.place
  @held_by.swap_remove(from)
  if place is :queued(_) {
    join_queue(edit @queue, ticket, id)
    @backlogs.update(ticket, cluster)
  }

  place
}

// Releases a cluster from an enumerator who may still have visits to report.
pub fn Office.recall(edit self, id: ClusterId, from: Enumerator) -> Place {
  claim succeeds == ((old @held_by).get(from) == id)
  claim if succeeds {
    @has_released(old self, id, result) and not @held_by.has(from)
  }

  claim @keeps_other_holders(old self, from)
  claim if fails { identical(self, old self) }

  // A recall never costs a visit.
  claim every address: AddressId {
    every attempt: Attempt {
      @allows_report(address, attempt) == (old self).allows_report(address, attempt)
    }
  }

  place = @release(id, from)
  edit cluster = @clusters.get(id) else panic("a cluster is never removed")
  cluster.allow_late_reports(from)
  place
}

// Ends the enumerator's reports on a cluster, and releases it if they have it open.
pub fn Office.return_cluster(edit self, id: ClusterId, from: Enumerator) -> Returned {
  claim succeeds == (old self).is_unreturned(id, from)
  claim if succeeds {
    if (old @held_by).get(from) == id {
      result is :moved(place) and @has_released(old self, id, place) and not @held_by.has(from)
    } else {
      result is :recalled and identical(@queue, old @queue) and identical(@held_by, old @held_by)
    }
  }

  claim not @is_unreturned(id, from) and @keeps_other_reporters(old self, id, from)
  claim @keeps_other_holders(old self, from)
  claim if fails { identical(self, old self) }

  edit cluster = @clusters.get(id) else fail Refusal.no_such_cluster
  if cluster.recalled_from.has(from) {
    cluster.end_late_reports(from)
    if cluster.place != :open(from) { return :recalled }
  }

  :moved(@release(id, from))
}

// Two enumerators are never sent to the same address.
pub proof fn handouts_never_overlap(
  office: Office,
  one: Enumerator,
  one_shift: DayParts,
  other: Enumerator,
  other_shift: DayParts,
) {
  require one != other

  claim if office.open_handout(one, one_shift) is some(first)
      and office.open_handout(other, other_shift) is some(second) {
    every mine in first.visits {
      every theirs in second.visits { mine.id != theirs.id }
    }
  }
}
