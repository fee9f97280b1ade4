// The queue of clusters that are waiting to go out, in the order of their tickets.
part of office

// This overflows only once 2^56 tickets have been taken.
fn ticket_after(ticket: Size) -> Size { ticket + 1 }

fn Office.next_ticket(self) -> Size {
  if @queue.last() is some(last) { ticket_after(last.key) } else { 0 }
}

// The clusters that are waiting to go out, with the next one first.
pub spec fn Office.queue_order(self) -> [ClusterId] { @queue.entries().map(entry => entry.value) }

fn join_queue(edit queue: SortedMap<Size, ClusterId>, ticket: Size, id: ClusterId) {
  require queue.size < 1 << 48  // A SortedMap holds no more.
  proved require queue.is_valid() and every entry in queue.entries() { entry.key < ticket }

  claim never panics
  claim queue.entries() == (old queue).entries() + [sorted.Entry { key: ticket, value: id }]
  claim every other: Size {
    queue.get(other) == if other == ticket { id } else { (old queue).get(other) }
  }

  prove sorted.count_below(queue.entries(), ticket) == queue.entries().size
  _ = queue.put(ticket, id)
}

fn leave_queue(edit queue: SortedMap<Size, ClusterId>, ticket: Size) {
  proved require queue.is_valid() and queue.has(ticket)
  proved require every entry in queue.entries() {
    (entry.key == ticket) == (entry.value == queue.get(ticket))
  }

  claim never panics
  claim queue.entries() == (old queue).entries().filter(entry => entry.key != ticket)
  claim queue.is_valid() and queue.size == (old queue).size - 1
  claim every other: Size {
    queue.get(other) == if other == ticket { none } else { (old queue).get(other) }
  }

  claim every entry in queue.entries() { entry.key != ticket and (old queue).entries().has(entry) }
  claim (old queue).get(ticket) is some(id)
    and queue.entries().map(entry => entry.value)
      == (old queue).entries().map(entry => entry.value).filter(queued => queued != id)

  _ = queue.remove(ticket)
}

spec fn Office.fits(self, id: ClusterId, shift: DayParts) -> Bool {
  @clusters.get(id) is some(cluster) and cluster.fits(shift)
}

spec fn Office.is_first_fit(self, found: Size?, shift: DayParts) -> Bool {
  if found is some(ticket) {
    @queue.get(ticket) is some(id)
      and @fits(id, shift)
      and @queue_order().first_where(queued => @fits(queued, shift)) == id
  } else {
    @queue_order().first_where(queued => @fits(queued, shift)) is none
  }
}

// Returns the ticket of the first cluster in the queue that fits the shift.
fn Office.first_fit(self, shift: DayParts) -> Size? {
  claim @is_first_fit(result, shift)

  proof backlogs_give_first_fit(self, shift)
  @backlogs.first(shift)
}
