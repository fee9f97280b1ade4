// An index of the queue by day-part, so that nobody has to walk past the clusters that don't fit.
import sorted { SortedMap }
import ./addresses { DayPart }
import ./clusters { Cluster }
import ./shifts { DayParts }

// The queued clusters that fit a day-part, and their addresses that are due in it.
pub data Tally { clusters: Size, addresses: i128 }

type Backlog {
  due: SortedMap<Size, Size> = SortedMap.new(),  // How many addresses are due, by ticket.
  addresses: i128 = 0,  // Wide enough that no sum of Sizes can overflow it.
}
  claim @due.is_valid()
  claim every entry in @due.entries() { entry.value > 0 }
  claim @addresses == @due.entries().sum(entry => entry.value)

spec fn Backlog.work_at(self, ticket: Size) -> Int { @due.get(ticket) else 0 }

spec fn Backlog.size_with(self, ticket: Size, due: Size) -> Int {
  @due.size - min(@work_at(ticket), 1) + min(due, 1)
}

fn insert(edit map: SortedMap<Size, Size>, ticket: Size, due: Size) {
  require map.size < 1 << 48  // A SortedMap holds no more.
  proved require map.is_valid()

  claim never panics

  _ = map.put(ticket, due)
}

fn Backlog.set(edit self, ticket: Size, due: Size) {
  proved require @size_with(ticket, due) <= 1 << 48

  claim never panics
  claim @work_at(ticket) == due
  claim every other: Size {
    other == ticket or @work_at(other) == (old self).work_at(other)
  }

  claim @addresses == old @addresses - (old self).work_at(ticket) + due
  claim @due.size == (old self).size_with(ticket, due)

  proof sum_bounds(@due.entries(), entry => entry.value, 0, 1 << 56)
  before = @due.remove(ticket) else 0
  if due > 0 { insert(edit @due, ticket, due) }
  @addresses += due - before
}

pub type Backlogs { by_part: [Backlog; 3] }

pub fn Backlogs.new() -> Backlogs { Backlogs { by_part: [Backlog {}, Backlog {}, Backlog {}] } }

// How many addresses the index has as due in that day-part, for the cluster with that ticket.
pub spec fn Backlogs.work_at(self, ticket: Size, part: DayPart) -> Int {
  @by_part[Int(part)].work_at(ticket)
}

// Call this whenever the cluster takes `ticket`, gives it up, or gets a report or a booking while
// it has it.
pub fn Backlogs.update(edit self, ticket: Size, cluster: Cluster) {
  proved require every part in DayPart.all {
    @by_part[Int(part)].size_with(ticket, cluster.queued_work(part)) <= 1 << 48
  }

  claim never panics
  claim every part: DayPart { @work_at(ticket, part) == cluster.queued_work(part) }
  claim every part: DayPart {
    every other: Size {
      other == ticket or @work_at(other, part) == (old self).work_at(other, part)
    }
  }

  claim every part: DayPart {
    @tally(part).addresses
        == (old self).tally(part).addresses
          - (old self).work_at(ticket, part)
          + @work_at(ticket, part)
      and @tally(part).clusters
        == (old self).tally(part).clusters
          - min((old self).work_at(ticket, part), 1)
          + min(@work_at(ticket, part), 1)
  }

  for part in DayPart.all { @by_part[Int(part)].set(ticket, cluster.queued_work(part)) }
}

// Returns the lowest ticket of a cluster that fits the shift.
pub fn Backlogs.first(self, shift: DayParts) -> Size? {
  claim if result is some(first) {
    any part in DayPart.all { shift.has(part) and @work_at(first, part) > 0 }
  }

  claim every part: DayPart {
    every ticket: Size {
      if shift.has(part) and @work_at(ticket, part) > 0 {
        result is some(first) and first <= ticket
      }
    }
  }

  DayPart.all
    .filter(part => shift.has(part))
    .filter_map(part => @by_part[Int(part)].due.first()?.key)
    .min()
}

pub fn Backlogs.tally(self, part: DayPart) -> Tally {
  backlog = @by_part[Int(part)]
  Tally { clusters: backlog.due.size, addresses: backlog.addresses }
}
