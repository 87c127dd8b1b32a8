// Handles one connection: it passes each line to the session, and sends the replies.
import net
import server/listener
import ./protocol
import ./refusal { Refusal }
import ./session { Session }

const max_line_size = 1 << 20

pub const options: listener.Options = listener.Options {
  idle_timeout: 1h,  // The adviser may talk with the household between calls.
  request_read_timeout: 2m,
  shutdown_timeout: 10s,
  files_per_connection: 0,
  memory_per_connection: 4 << 20,
}

pub fn handle_connection(edit connection: listener.Connection) {
  var session = Session()
  loop {
    connection.mark_idle()  // A shutdown doesn't wait for a connection that is between requests.
    line = connection.read_line(max_line_size)

    // Such a line closes the connection, since the client may be speaking some other protocol.
    id = protocol.parse_id(line) else {
      refusal = Refusal(:malformed, "each line must be a JSON object with an integer id")
      return connection.send(protocol.encode(none, :error(refusal)))
    }

    connection.send(session.receive(id, line))
  }
}

// The listener calls this whenever a connection ends, unless handle_connection returned normally.
pub fn send_goodbye(socket: net.Conn, reason: listener.EndReason) {
  refusal = match reason {
    :full => Refusal(:full, "the server is full, so try later")
    :idle => Refusal(:idle, "the connection was silent for too long")
    :draining => Refusal(:shutting_down, "the server is shutting down")
    :too_long => Refusal(:too_long, "a line may have at most {max_line_size} bytes")
    :stopped(_) | :closed | :aborted => return
  }

  _ = Net.write(socket, protocol.encode(none, :error(refusal)))
}
