// Why the backlogs can stand in for a walk along the queue. None of this runs.
part of office

proof fn backlogs_give_first_fit(office: Office, shift: DayParts) {
  claim office.is_first_fit(office.backlogs.first(shift), shift)

  // The backlogs know which clusters fit, so they give the lowest ticket of those that do.
  prove every entry in office.queue.entries() {
    office.fits(entry.value, shift)
      == ((shift.morning and office.backlogs.work_at(entry.key, :morning) > 0)
        or (shift.afternoon and office.backlogs.work_at(entry.key, :afternoon) > 0)
        or (shift.evening and office.backlogs.work_at(entry.key, :evening) > 0))
  }

  first = office.backlogs.first(shift)
  prove every entry in office.queue.entries() {
    if office.fits(entry.value, shift) { first is some(ticket) and ticket <= entry.key }
  }

  prove if first is some(ticket) {
    office.queue.get(ticket) is some(id) and office.fits(id, shift)
  }

  // Tickets ascend along the queue, so no cluster in front of that one fits.
  entries = office.queue.entries()
  prove sorted.is_ascending(entries) by {
    unfold office.queue.is_valid()
    unfold office.queue.entries()
  }

  prove every later in 0..entries.size {
    every earlier in 0..later { entries[earlier].key < entries[later].key }
  } by {
    unfold sorted.is_ascending(entries)
  }

  prove if first is some(ticket) {
    at = sorted.index_of(entries, ticket)
    0 <= at < entries.size
      and entries[at].key == ticket
      and office.queue.get(ticket) == entries[at].value
      and (every earlier in 0..at { entries[earlier].key < ticket })
  }

  prove if first is some(ticket) {
    at = sorted.index_of(entries, ticket)
    office.fits(office.queue_order()[at], shift)
      and every earlier in 0..at { not office.fits(office.queue_order()[earlier], shift) }
  }

  prove if first is some(ticket) {
    office.queue_order().find_where(queued => office.fits(queued, shift))
      == sorted.index_of(entries, ticket)
  }
}
