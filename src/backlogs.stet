// An index of the queue by day-part, so that nobody has to walk past the clusters that don't fit.
import sorted { SortedMap }
import ./addresses { DayPart }
import ./clusters { Cluster }
import ./shifts { DayParts }

// The queued clusters that fit a day-part, and their addresses that are due in it.
pub data Tally { clusters: Size, addresses: i128 }

type Backlog {
  due: SortedMap<Size, Size> = SortedMap.new(),  // How many addresses are due, by ticket.
  addresses: i128 = 0,
}

fn Backlog.set(edit self, ticket: Size, due: Size) {
  before = if due == 0 { @due.remove(ticket) } else { @due.put(ticket, due) }
  @addresses += due - (before else 0)
}

pub type Backlogs { by_part: [Backlog; 3] }

pub fn Backlogs.new() -> Backlogs { Backlogs { by_part: [Backlog {}, Backlog {}, Backlog {}] } }

// Call this whenever the cluster takes `ticket`, gives it up, or gets a report while it has it.
pub fn Backlogs.update(edit self, ticket: Size, cluster: Cluster) {
  for part in DayPart.all { @by_part[Int(part)].set(ticket, cluster.queued_work(part)) }
}

// Returns the lowest ticket of a cluster that fits the shift.
pub fn Backlogs.first(self, shift: DayParts) -> Size? {
  DayPart.all
    .filter(part => shift.has(part))
    .filter_map(part => @by_part[Int(part)].due.first()?.key)
    .min()
}

pub fn Backlogs.tally(self, part: DayPart) -> Tally {
  backlog = @by_part[Int(part)]
  Tally { clusters: backlog.due.size, addresses: backlog.addresses }
}
