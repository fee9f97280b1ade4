// The line of handhelds that are waiting for a cluster. It's made of open connections, so it isn't
// saved.
import error
import tasks
import server/listener
import server/state_machine
import server/waiters
import ./engine
import ./names { Enumerator }
import ./office { Handout }
import ./shifts { no_parts, whole_day }

pub data Waiter { name: Enumerator, since: Moment }

// A handheld takes the next number each time that it joins the line.
data Member { number: u64, waiter: Waiter }

pub shared port Line = WaitingLine { join, leave, waiting, set_has_free_cluster, answer_waiter }

pub type WaitingLine {
  members: List<Member> = [],
  next_number: u64 = 0,

  // Each member waits here at a key of its own, so that `members` alone decides whose turn it is.
  turns: waiters.Waiters = waiters.Waiters.new(),

  // This trails the office's queue. It only says when to try, and the office decides who gets what.
  has_free_cluster: Bool = false,
}
  // The members are in the order in which they joined, and no two share a number.
  claim every later in 0..@members.size {
    @members[later].number < @next_number
      and every earlier in 0..later { @members[earlier].number < @members[later].number }
  }

pub fn new() -> WaitingLine { WaitingLine {} }

fn key_of(number: u64) -> [u8; 8] { number.be_bytes() }

// However a wait ends, even in a panic, this is dropped, and its handheld leaves the line.
unique type Membership { number: u64 } cleanup Line.leave(number)

fn WaitingLine.join(edit self, waiter: Waiter) -> Membership {
  claim @members == old @members + [Member { number: result.number, waiter }]

  number = @next_number
  @next_number += 1
  @members.push(Member { number, waiter })
  Membership { number }
}

fn WaitingLine.leave(edit self, number: u64) {
  claim @members == (old @members).filter(member => member.number != number)

  @members.retain(member => member.number != number)
  @wake_next()
}

fn WaitingLine.waiting(self) -> List<Waiter> { @members.map(member => member.waiter) }

// Only one waiter is let through at a time, so that the first in line gets the first cluster.
fn WaitingLine.whose_turn(self) -> u64? {
  claim (result is not none) == (@has_free_cluster and not @members.is_empty())
  claim if result is some(turn) {
    any member in @members { member.number == turn }
      and every member in @members { turn <= member.number }
  }

  if @has_free_cluster { @members.first()?.number } else { none }
}

fn WaitingLine.wake_next(edit self) {
  if @whose_turn() is some(number) { @turns.wake(key_of(number), 1) }
}

fn WaitingLine.set_has_free_cluster(edit self, has_free_cluster: Bool) {
  @has_free_cluster = has_free_cluster
  @wake_next()
}

fn WaitingLine.answer_waiter(edit self, query: waiters.Query) -> waiters.Reply {
  turn = @whose_turn()
  @turns.answer(query, key => if turn is some(number) and key == key_of(number) { 1 } else { 0 })
}

// Tells the line whether a cluster is free, at the start and after each command, until it's
// canceled. Connections don't do that themselves, since one may end just after its command has run.
pub fn follow_queue() {
  loop {
    end = state_machine.on_change().watch(change => {
      has_free_cluster = engine.has_free_cluster() catch _ {
        return tasks.sleep(1s)  // The disk is failing, which the engine logs.
      }

      Line.set_has_free_cluster(has_free_cluster)
      change.wait()
    })

    if end is not :woke { return }
  }
}

type Turn = served(Handout) | failed(error.Error)

// Returns the enumerator's open cluster, and first waits in line for one if they have none.
pub fn wait_for_cluster(edit connection: listener.Connection, name: Enumerator) -> Handout {
  // It has its place in line before it waits for the office at all.
  claim before engine.open_handout(_, _) { Line.join called }

  connection.flush()  // This comes first, or a handheld that isn't reading would hold up the line.

  // The look-up may wait for the disk, and a handheld that asks meanwhile mustn't pass this one.
  membership = Line.join(Waiter { name, since: Clock.now() })
  if engine.open_handout(name, whole_day) is some(handout) { return handout }

  // It may have hung up by now, which wait_in_queue won't notice if it's already this one's turn.
  if has_hung_up(edit connection) { fail listener.EndReason.closed }

  turn = waiters.wait_in_queue(
    edit connection,
    [key_of(membership.number)],
    forever,
    waiters.WaitOptions {},
    query => Line.answer_waiter(query),
    _ => take_turn(name),
  ) else fail listener.EndReason.draining

  match turn {
    :served(handout) => handout
    :failed(failure) => fail failure
  }
}

fn has_hung_up(edit connection: listener.Connection) -> Bool {
  connection.wait_for(tasks.Notify.new(), 0s, () => false) is :peer_closed
}

// Returns none if the queue turns out to be empty, and the waiter then keeps its place.
fn take_turn(name: Enumerator) -> Turn? {
  handout = engine.hand_out(name, whole_day, no_parts) catch failure { return :failed(failure) }
  :served(try handout)
}
