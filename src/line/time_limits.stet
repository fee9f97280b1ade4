// When a handheld that has limited its wait gets no_work. All three of these have to hold:
//
// 1. Its time is up.
// 2. The line's view of the queue is newer than the handheld. A look at the queue waits for the
//    disk, so an older view can miss a cluster that was queued before the handheld asked. Going by
//    that, `NEXT morning 0` would be turned away just after a load that fits it.
// 3. That view has no work that fits its shift. While it has some, the handheld stays, since those
//    ahead of it may not take it all.
//
// It finds this out in take_turn, where it would otherwise ask for a cluster, so it never gives up
// while a handout to it is being saved.
part of line

data QueueView {
  parts_with_work: DayParts,
  next_number: u64,  // Members with lower numbers joined before the office was asked.
}

fn QueueView.is_newer_than(self, number: u64) -> Bool { number < @next_number }

fn WaitingLine.peek_next_number(self) -> u64 { @next_number }

fn look_at_queue() -> QueueView {
  // This is read first, or the view would pass for newer than those who join during the look-up.
  next_number = Line.peek_next_number()
  QueueView { parts_with_work: engine.parts_with_work(), next_number }
}

// follow_queue looks again only after a command, and there may be none. So a handheld with a limit
// calls this once it has joined, to be sure of a view that's newer than it is.
fn ask_for_new_view() { state_machine.on_change().wake_all() }

fn WaitingLine.run_out_of_time(edit self, number: u64) { @out_of_time.add(number) }

fn WaitingLine.should_give_up(self, number: u64) -> Bool {
  @out_of_time.has(number)
    and @view.is_newer_than(number)
    and not @has_work_for(@members[@position_of(number)])
}

fn WaitingLine.those_giving_up(self) -> List<u64> {
  @out_of_time.keys().filter(number => @should_give_up(number))
}

fn WaitingLine.wake_those_giving_up(edit self) {
  for number in @those_giving_up() { @turns.wake(key_of(number), 1) }
}
