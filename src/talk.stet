// Handles one connection: it reads each request, carries it out, and sends the reply.
import error
import net
import tasks
import server/listener
import ./addresses { Attempt }
import ./engine { Engine }
import ./line { Line }
import ./names { Enumerator }
import ./refusal { Refusal }
import ./replies
import ./requests { BadRequest, Request }
import ./staff { Caller, Staff }

// An enumerator may take a long while to get from one door to the next.
const signed_in_idle_timeout = 1h

const signed_in_again = tasks.Notify.new()

pub const options: listener.Options = listener.Options {
  files_per_connection: 0,
  request_read_timeout: 2m,
  read_timeout: 60s,
  shutdown_timeout: 4s,
}

pub fn handle_connection(edit connection: listener.Connection, roster: Staff) {
  // A connection reaches the office and the line only by requests, made as its token's owner.
  claim never uses Engine except [respond]
  claim never uses Line except [respond]
  claim before respond(_, caller, _) {
    last Staff.identify returned :valid(found) and found == caller
  }

  sign_in_and_serve(edit connection, roster) catch e {
    match e {
      listener.EndReason(reason) => fail reason
      BadRequest(_) => connection.send("ERR bad_request\n")
      error.Error(failure) => {
        Log.line("a request failed: {failure}")
        connection.send("ERR unavailable\n")
      }
    }
  }
}

fn sign_in_and_serve(edit connection: listener.Connection, roster: Staff) {
  connection.mark_idle()
  token = requests.read_hello(edit connection)
  caller = match roster.identify(connection.socket, token) {
    :valid(found) => found
    :invalid => return connection.send("ERR bad_token\n")
    :try_later => return connection.send("ERR unavailable\n")
  }

  connection.idle_timeout = signed_in_idle_timeout
  match caller {
    :supervisor(name) => {
      connection.send("OK supervisor {name}\n")
      serve_requests(edit connection, caller)
    }
    :enumerator(name) => as_only_connection(name, () => {
      connection.send("OK enumerator {name}\n")
      serve_requests(edit connection, caller)
    })
  }
}

// Ends the enumerator's earlier connection, and runs `serve` until there's a later one. A handheld
// that loses its signal leaves a connection that still looks open. That one mustn't take a cluster
// while the new one waits behind it, or deliver a stale request.
fn as_only_connection<E>(name: Enumerator, serve: fn() fails E) {
  replaced = signed_in_again.derive_from_text("{name}")
  replaced.wake_all()
  tasks.cancel_on_wake(replaced, serve)
}

fn serve_requests(edit connection: listener.Connection, caller: Caller) {
  loop {
    connection.mark_idle()  // A shutdown doesn't wait for a connection that is between requests.
    request = requests.read(edit connection)
    reply = respond(edit connection, caller, request) catch Refusal(reason) {
      "ERR {reason.name}\n"
    }

    connection.send(reply)
  }
}

fn respond(edit connection: listener.Connection, caller: Caller, request: Request) -> Text {
  // Only a supervisor loads addresses, recalls, books, or looks at clusters, histories, the queue
  // or the line.
  claim if caller is not :supervisor(_) {
    engine.load never called
      and engine.recall never called
      and engine.book never called
      and engine.cluster never called
      and engine.address never called
      and engine.due never called
      and engine.open_clusters never called
      and Line.waiting never called
  }

  // An enumerator acts only in their own name, and nobody else takes a cluster or reports for them.
  claim before engine.open_handout(name, _) { caller == :enumerator(name) }
  claim before engine.hand_out(name, _, _) { caller == :enumerator(name) }
  claim before engine.report(_, attempt) { caller == :enumerator(attempt.by) }
  claim before engine.return_cluster(_, from) { caller == :enumerator(from) }

  match (caller, request) {
    (:supervisor(_), :load(cluster, listed)) => {
      engine.load(cluster, listed)
      "OK\n"
    }
    (:supervisor(_), :cluster(id)) =>
      replies.cluster(engine.cluster(id) else fail Refusal.no_such_cluster)
    (:supervisor(_), :history(id)) =>
      replies.history(engine.address(id) else fail Refusal.no_such_address)
    (:supervisor(_), :waiting) => replies.waiting(Line.waiting())
    (:supervisor(_), :due) => replies.due(engine.due())
    (:supervisor(_), :open) => replies.open_clusters(engine.open_clusters())
    (:supervisor(_), :recall(id, name)) => replies.released(engine.recall(id, name))
    (:supervisor(_), :book(id, part)) => replies.status(engine.book(id, part))
    (:enumerator(name), :return_cluster(id)) => replies.returned(engine.return_cluster(id, name))
    (:enumerator(name), :report(id, outcome, day, part)) =>
      replies.status(engine.report(id, Attempt { by: name, outcome, day, part }))
    (:enumerator(name), :next(shift, limit)) =>
      replies.handout(line.wait_for_cluster(edit connection, name, shift, limit))
    else => fail Refusal.forbidden
  }
}

// The listener calls this whenever a connection ends, unless handle_connection returned normally.
pub fn send_goodbye(socket: net.Conn, reason: listener.EndReason) {
  match reason {
    :full => _ = Net.write(socket, "ERR unavailable\n")
    :too_long => _ = Net.write(socket, "ERR bad_request\n")
    :draining | :idle | :stopped(_) | :closed | :aborted => {}
  }
}
