// Handles one connection, by turns reading a request and letting an open call take a step.
import net
import tasks
import server/listener
import ./protocol
import ./refusal { Refusal }
import ./session { Session }

const max_line_size = 1 << 20

// An app may write its whole upload before it reads a reply, so the server reads on as it sends.
const max_read_ahead = 8 << 20

// Only a connection's own requests make its calls ready, so nothing has to wake it.
const never_woken = tasks.Notify.new()

pub const options: listener.Options = listener.Options {
  idle_timeout: 1h,   // The adviser may talk with the household between calls.
  write_timeout: 1h,  // An app may not read until its upload is over.
  request_read_timeout: 2m,
  shutdown_timeout: 10s,
  files_per_connection: 0,
  memory_per_connection: 4 << 20,
}

// Connections could only share something through a port, so adding one here needs care.
pub fn handle_connection(edit connection: listener.Connection) uses tasks, Clock, network.io {
  last_replies = converse(edit connection) catch :too_long {
    goodbye(Refusal(:too_long, "a line may have at most {max_line_size} bytes"))
  }

  send(edit connection, last_replies)
  wait_for_delivery(connection.socket)
}

// Serves requests until no more can be read, and returns the last replies to send.
fn converse(edit connection: listener.Connection) -> Text {
  var session = Session()
  loop {
    if session.take_turn() is some(replies) { send(edit connection, replies) }

    arrived = next_line(edit connection, session) catch :closed {
      // The app may have closed only its sending side, and still be reading.
      while session.take_turn() is some(replies) { send(edit connection, replies) }
      return session.abandon_calls()
    }

    line = arrived else continue

    // Such a line closes the connection, since the client may be speaking some other protocol.
    id = protocol.parse_id(line)
      else return goodbye(Refusal(:malformed, "each line must be a JSON object with an integer id"))
    send(edit connection, session.receive(id, line))
  }
}

// Waits for a line only if no call can go on, and otherwise returns one that has already arrived.
fn next_line(edit connection: listener.Connection, session: Session) -> List<u8>? {
  if session.has_ready_call() {
    // A connection is never idle while there's work to do for it, even if a line is overdue.
    return connection.read_line_or(max_line_size, never_woken, () => true) catch :idle { none }
  }

  // A shutdown waits for the calls that can go on, but not for more readings.
  connection.mark_idle()

  // This counts from now, just after the last reply. `read_line_or` would count from the last
  // input.
  connection.read_line(max_line_size)
}

fn send(edit connection: listener.Connection, replies: Str) {
  connection.send_while_reading(replies, max_read_ahead)
}

// A reply that has been sent may still be in this machine's buffer, and the system only keeps that
// for some minutes once the socket is closed. So this waits until the app's machine has it all, the
// app has gone, or the server is shutting down.
fn wait_for_delivery(socket: net.Conn) {
  Net.shutdown(socket)
  var undelivered = Net.unacked_bytes(socket), last_progress = Clock.monotonic()
  while undelivered > 0 and Net.peek(socket) is not :broken and not listener.is_draining() {
    stalled = Clock.monotonic() - last_progress
    if stalled >= options.write_timeout or tasks.is_canceled() { fail listener.EndReason.aborted }

    // Nothing signals a delivery. Most take one round trip, so the first looks come quickly.
    ignore_input(socket, min(stalled + 1ms, 1s))
    left = Net.unacked_bytes(socket)
    if left < undelivered { last_progress = Clock.monotonic() }
    undelivered = left
  }
}

// Waits for up to `time`. After a bad line, an app may not read until the rest of its upload is
// taken.
fn ignore_input(socket: net.Conn, time: Duration) {
  var ignored = List<u8>()
  outcome = tasks.limit_waits(time, () => Net.read(socket, edit ignored, max_line_size))
  if outcome is not :ok(_) | :timed_out { _ = tasks.sleep(time) }
}

fn goodbye(refusal: Refusal) -> Text { protocol.encode(none, :error(refusal)) }

// The listener calls this whenever a connection ends, unless handle_connection returned normally.
pub fn send_goodbye(socket: net.Conn, reason: listener.EndReason) {
  refusal = match reason {
    :full => Refusal(:full, "the server is full, so try later")
    :idle => Refusal(:idle, "the connection was silent for too long")
    :draining => Refusal(:shutting_down, "the server is shutting down")
    :stopped(_) | :closed | :aborted => return
    :too_long => return  // handle_connection answers this itself.
  }

  _ = Net.write(socket, goodbye(refusal))
}
