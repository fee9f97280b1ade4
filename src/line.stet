// The line of handhelds that are waiting for a cluster. It's made of open connections, so it isn't
// saved.
import error
import tasks
import server/listener
import server/state_machine
import server/waiters
import ./engine
import ./names { Enumerator }
import ./office { Handout }

const queue_key = "clusters"

pub data Waiter { name: Enumerator, since: Moment }

pub shared port Line = WaitingLine { join, leave, waiting, set_has_free_cluster, answer_waiter }

pub type WaitingLine {
  turns: waiters.Waiters = waiters.Waiters.new(),

  // `turns` can't be listed, so this says who is in it, in the same order.
  members: List<(tasks.UnitId, Waiter)> = [],

  // This trails the office's queue. It only says when to try, and the office decides who gets what.
  has_free_cluster: Bool = false,
}

pub fn new() -> WaitingLine { WaitingLine {} }

// However a wait ends, even in a panic, this is dropped, and its handheld is no longer listed.
unique type Membership { session: tasks.UnitId } cleanup Line.leave(session)

fn WaitingLine.join(edit self, waiter: Waiter) -> Membership {
  session = tasks.current_unit()
  @members.push((session, waiter))
  Membership { session }
}

fn WaitingLine.leave(edit self, session: tasks.UnitId) {
  @members.retain(((member, _)) => member != session)
}

fn WaitingLine.waiting(self) -> List<Waiter> { @members.map(((_, waiter)) => waiter) }

// Only one waiter is let through at a time, so that the first in line gets the first cluster.
fn WaitingLine.available(self) -> Size {
  if @has_free_cluster { 1 } else { 0 }
}

fn WaitingLine.set_has_free_cluster(edit self, has_free_cluster: Bool) {
  @has_free_cluster = has_free_cluster
  @turns.wake(queue_key, @available())
}

fn WaitingLine.answer_waiter(edit self, query: waiters.Query) -> waiters.Reply {
  available = @available()
  @turns.answer(query, _ => available)
}

// Tells the line whether a cluster is free, at the start and after each command, until it's
// canceled. Connections don't do that themselves, since one may end just after its command has run.
pub fn follow_queue() {
  loop {
    end = state_machine.on_change().watch(change => {
      has_free_cluster = engine.has_free_cluster() catch _ {
        return tasks.sleep(1s)  // The disk is failing, which the engine logs.
      }

      Line.set_has_free_cluster(has_free_cluster)
      change.wait()
    })

    if end is not :woke { return }
  }
}

type Turn = served(Handout) | failed(error.Error)

// Returns the enumerator's open cluster, and first waits in line for one if they have none.
pub fn wait_for_cluster(edit connection: listener.Connection, name: Enumerator) -> Handout {
  if engine.open_handout(name) is some(handout) { return handout }

  connection.flush()
  _membership = Line.join(Waiter { name, since: Clock.now() })
  turn = waiters.wait_in_queue(
    edit connection,
    [queue_key],
    forever,
    waiters.WaitOptions {},
    query => Line.answer_waiter(query),
    _ => take_turn(name),
  ) else fail listener.EndReason.draining

  match turn {
    :served(handout) => handout
    :failed(failure) => fail failure
  }
}

// Returns none if the queue turns out to be empty, and the waiter then keeps its place.
fn take_turn(name: Enumerator) -> Turn? {
  handout = engine.hand_out(name) catch failure { return :failed(failure) }
  :served(try handout)
}
