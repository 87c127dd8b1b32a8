// Handles one connection, by turns reading a request and letting an open call take a step.
import net
import tasks
import server/listener
import ./protocol
import ./refusal { Refusal }
import ./session { Session }

const max_line_size = 1 << 20

// An app may write its whole upload before it reads a reply, so the server reads on as it sends.
const max_read_ahead = 8 << 20

// Only a connection's own requests make its calls ready, so nothing has to wake it.
const never_woken = tasks.Notify.new()

pub const options: listener.Options = listener.Options {
  idle_timeout: 1h,   // The adviser may talk with the household between calls.
  write_timeout: 1h,  // An app may not read until its upload is over.
  request_read_timeout: 2m,
  shutdown_timeout: 10s,
  files_per_connection: 0,
  memory_per_connection: 4 << 20,
}

// Connections could only share something through a port, so adding one here needs care.
pub fn handle_connection(edit connection: listener.Connection) uses tasks, Clock, network.io {
  var session = Session()
  loop {
    if session.take_turn() is some(replies) { send(edit connection, replies) }

    arrived = next_line(edit connection, session) catch :closed {
      // The app may have closed only its sending side, and still be reading.
      while session.take_turn() is some(replies) { send(edit connection, replies) }
      return send(edit connection, session.abandon_calls())
    }

    line = arrived else continue

    // Such a line closes the connection, since the client may be speaking some other protocol.
    id = protocol.parse_id(line) else {
      refusal = Refusal(:malformed, "each line must be a JSON object with an integer id")
      return send(edit connection, protocol.encode(none, :error(refusal)))
    }

    send(edit connection, session.receive(id, line))
  }
}

// Waits for a line only if no call can go on, and otherwise returns one that has already arrived.
fn next_line(edit connection: listener.Connection, session: Session) -> List<u8>? {
  if session.has_ready_call() {
    // A connection is never idle while there's work to do for it, even if a line is overdue.
    return connection.read_line_or(max_line_size, never_woken, () => true) catch :idle { none }
  }

  // A shutdown waits for the calls that can go on, but not for more readings.
  connection.mark_idle()

  // This counts from now, just after the last reply. `read_line_or` would count from the last
  // input.
  connection.read_line(max_line_size)
}

fn send(edit connection: listener.Connection, replies: Str) {
  connection.send_while_reading(replies, max_read_ahead)
}

// The listener calls this whenever a connection ends, unless handle_connection returned normally.
pub fn send_goodbye(socket: net.Conn, reason: listener.EndReason) {
  refusal = match reason {
    :full => Refusal(:full, "the server is full, so try later")
    :idle => Refusal(:idle, "the connection was silent for too long")
    :draining => Refusal(:shutting_down, "the server is shutting down")
    :too_long => Refusal(:too_long, "a line may have at most {max_line_size} bytes")
    :stopped(_) | :closed | :aborted => return
  }

  _ = Net.write(socket, protocol.encode(none, :error(refusal)))
}
