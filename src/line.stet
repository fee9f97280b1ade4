// The line of handhelds that are waiting for a cluster. It's made of open connections, so it isn't
// saved.
part line/time_limits

import error
import tasks
import server/listener
import server/state_machine
import server/waiters
import ./addresses { DayPart }
import ./engine
import ./names { Enumerator }
import ./office { Handout }
import ./refusal { Refusal }
import ./shifts { DayParts, no_parts, parts_where, whole_day }

pub data Waiter { name: Enumerator, since: Moment, named_shift: DayParts? }

fn Waiter.shift(self) -> DayParts { @named_shift else whole_day }

// A handheld takes the next number each time that it joins the line.
data Member { number: u64, waiter: Waiter }

pub shared port Line = WaitingLine {
  join,
  leave,
  waiting,
  parts_ahead_of,
  answer_waiter,
  peek_next_number,
  update_view,
  run_out_of_time,
  should_give_up,
}

pub type WaitingLine {
  members: List<Member> = [],
  next_number: u64 = 0,
  out_of_time: Set<u64> = Set(),  // The numbers of the members whose time is up.

  // Each member waits here at a key of its own, so that `members` alone decides whose turn it is.
  turns: waiters.Waiters = waiters.Waiters.new(),

  // This trails the office's queue. It only says when to try, and the office decides who gets what.
  view: QueueView = QueueView { parts_with_work: no_parts, next_number: 0 },
}
  // The members are in the order in which they joined, and no two share a number.
  claim every later in 0..@members.size {
    @members[later].number < @next_number
      and every earlier in 0..later { @members[earlier].number < @members[later].number }
  }

pub fn new() -> WaitingLine { WaitingLine {} }

fn key_of(number: u64) -> [u8; 8] { number.be_bytes() }

// However a wait ends, even in a panic, this is dropped, and its handheld leaves the line.
unique type Membership { number: u64 } cleanup Line.leave(number)

fn WaitingLine.join(edit self, waiter: Waiter) -> Membership {
  claim @members == old @members + [Member { number: result.number, waiter }]

  number = @next_number
  @next_number += 1
  @members.push(Member { number, waiter })
  Membership { number }
}

fn WaitingLine.leave(edit self, number: u64) {
  claim @members == (old @members).filter(member => member.number != number)

  @members.retain(member => member.number != number)
  @out_of_time.swap_remove(number)
  @wake_next()
}

fn WaitingLine.waiting(self) -> List<Waiter> { @members.map(member => member.waiter) }

fn WaitingLine.position_of(self, number: u64) -> Size {
  @members.partition_point(member => member.number < number)
}

fn WaitingLine.has_work_for(self, member: Member) -> Bool {
  claim result == any part in DayPart.all {
    @view.parts_with_work.has(part) and (member.waiter.named_shift?.has(part) else true)
  }

  member.waiter.shift().overlaps(@view.parts_with_work)
}

// Only one waiter is let through at a time: the first in line whom a queued cluster fits.
fn WaitingLine.whose_turn(self) -> u64? {
  claim (result is not none) == any member in @members { @has_work_for(member) }
  claim if result is some(turn) {
    any member in @members { member.number == turn and @has_work_for(member) }
      and every member in @members { turn <= member.number or not @has_work_for(member) }
  }

  if @view.parts_with_work == no_parts { return none }
  @members.first_where(member => @has_work_for(member))?.number
}

// The day-parts that earlier members are waiting for. Nobody joins ahead of a member, so the answer
// still covers them all by the time that the office gets it.
fn WaitingLine.parts_ahead_of(self, number: u64) -> DayParts {
  claim every part in DayPart.all {
    result.has(part)
      == any member in @members { member.number < number and member.waiter.shift().has(part) }
  }

  ahead = @members[..@position_of(number)]
  parts_where(part => ahead.any(member => member.waiter.shift().has(part)))
}

fn WaitingLine.wake_next(edit self) {
  if @whose_turn() is some(number) { @turns.wake(key_of(number), 1) }
}

fn WaitingLine.update_view(edit self, view: QueueView) {
  @view = view
  @wake_next()
  @wake_those_giving_up()
}

fn WaitingLine.answer_waiter(edit self, query: waiters.Query) -> waiters.Reply {
  var ready = @those_giving_up()
  if @whose_turn() is some(number) { ready.push(number) }
  @turns.answer(query, key => if ready.any(number => key == key_of(number)) { 1 } else { 0 })
}

// Gives the line a new view of the queue, at the start and after each command, until it's canceled.
// Connections don't do that themselves, since one may end just after its command has run.
pub fn follow_queue() {
  loop {
    end = state_machine.on_change().watch(change => {
      view = look_at_queue() catch _ {
        return tasks.sleep(1s)  // The disk is failing, which the engine logs.
      }

      Line.update_view(view)
      change.wait()
    })

    if end is not :woke { return }
  }
}

type Turn = served(Handout) | no_work | failed(error.Error)

// Returns the enumerator's open cluster, and first waits in line for one if they have none.
pub fn wait_for_cluster(
  edit connection: listener.Connection,
  name: Enumerator,
  named_shift: DayParts?,
  limit: Duration?,
) -> Handout {
  // It has its place in line before it waits for the office at all.
  claim before engine.open_handout(_, _) { Line.join called }

  // A handheld that's told no_work has been given no cluster. A handout that fails may still have
  // been saved, so there was none of those either.
  claim if fails :no_work {
    last engine.open_handout returned none
      and not engine.hand_out failed _
      and every engine.hand_out(_, _, _) returned handout { handout is none }
  }

  deadline = limit.map(duration => Clock.monotonic() + duration)
  connection.flush()  // This comes first, or a handheld that isn't reading would hold up the line.

  // The look-up may wait for the disk, and a handheld that asks meanwhile mustn't pass this one.
  waiter = Waiter { name, since: Clock.now(), named_shift }
  membership = Line.join(waiter)
  number = membership.number
  if deadline is not none { ask_for_new_view() }
  if engine.open_handout(name, waiter.shift()) is some(handout) { return handout }

  if deadline is some(end) {
    timeout = max(end - Clock.monotonic(), 0s)
    if wait_for_turn(edit connection, number, waiter, timeout) is some(handout) { return handout }

    // It waits on, until it's served or should_give_up says so.
    Line.run_out_of_time(number)
  }

  wait_for_turn(edit connection, number, waiter, forever) else fail listener.EndReason.draining
}

// Returns none if `timeout` passes first.
fn wait_for_turn(
  edit connection: listener.Connection,
  number: u64,
  waiter: Waiter,
  timeout: Duration,
) -> Handout? {
  // It may have hung up by now, which wait_in_queue won't notice if it's already this one's turn.
  if has_hung_up(edit connection) { fail listener.EndReason.closed }

  turn = waiters.wait_in_queue(
    edit connection,
    [key_of(number)],
    timeout,
    waiters.WaitOptions {},
    query => Line.answer_waiter(query),
    _ => take_turn(number, waiter),
  )

  match turn {
    some(:served(handout)) => handout
    some(:no_work) => fail Refusal.no_work
    some(:failed(failure)) => fail failure
    none => if listener.is_draining() { fail listener.EndReason.draining } else { none }
  }
}

fn has_hung_up(edit connection: listener.Connection) -> Bool {
  connection.wait_for(tasks.Notify.new(), 0s, () => false) is :peer_closed
}

// Returns none if the queue turns out to have nothing for the member, which then keeps its place.
fn take_turn(number: u64, waiter: Waiter) -> Turn? {
  // The office is always told what earlier handhelds are waiting for.
  claim before engine.hand_out(_, _, kept) {
    last Line.parts_ahead_of(asked) returned parts and asked == number and parts == kept
  }

  // A handheld never gives up at a turn at which it asks for a cluster.
  claim if result is some(:no_work) { engine.hand_out never called }

  if Line.should_give_up(number) { return :no_work }

  ahead = Line.parts_ahead_of(number)
  handout = engine.hand_out(waiter.name, waiter.shift(), ahead) catch failure {
    return :failed(failure)
  }

  :served(try handout)
}
