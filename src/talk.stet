// Handles one connection: it reads each request, carries it out, and sends the reply.
import error
import net
import server/listener
import ./engine
import ./refusal { Refusal }
import ./requests { BadRequest, Request }

pub const options: listener.Options = listener.Options {
  files_per_connection: 0,
  shutdown_timeout: 4s,
}

pub fn handle_connection(edit connection: listener.Connection) {
  serve_requests(edit connection) catch e {
    match e {
      listener.EndReason(reason) => fail reason
      BadRequest(_) => connection.send("ERR bad_request\n")
      error.Error(failure) => {
        Log.line("a request failed: {failure}")
        connection.send("ERR unavailable\n")
      }
    }
  }
}

fn serve_requests(edit connection: listener.Connection) {
  loop {
    connection.mark_idle()  // A shutdown doesn't wait for a connection that is between requests.
    request = requests.read(edit connection)
    reply = respond(request) catch Refusal(reason) { "ERR {reason.name}\n" }
    connection.send(reply)
  }
}

fn respond(request: Request) -> Text {
  match request {
    :load(cluster, listed) => {
      _ = engine.execute(:load(cluster, listed))
      "OK\n"
    }
  }
}

// The listener calls this whenever a connection ends, unless handle_connection returned normally.
pub fn send_goodbye(socket: net.Conn, reason: listener.EndReason) {
  match reason {
    :full => _ = Net.write(socket, "ERR unavailable\n")
    :too_long => _ = Net.write(socket, "ERR bad_request\n")
    :draining | :idle | :stopped(_) | :closed | :aborted => {}
  }
}
