// Handles one connection. A write gets its reply only once it's on disk, and a read sees only
// what's on disk.
import error
import net
import server/listener
import ./reply { Refusal }
import ./session { Session }
import ./staff { Staff }

// A ranking of every candidate fits, with a remark.
const max_line_size = 4_096

pub const options: listener.Options = listener.Options {
  idle_timeout: 1h,  // People sit at this console, and wait for each other.
  request_read_timeout: 5m,
  shutdown_timeout: 10s,
  files_per_connection: 0,
}

pub fn handle_connection(edit connection: listener.Connection, staff: Staff) {
  var session = Session()
  while not session.has_quit {
    connection.mark_idle()  // A shutdown doesn't wait for a connection that is between requests.
    line = connection.read_line(max_line_size)
    if line.trim().is_empty() { continue }

    answer = session.respond(staff, connection.socket, line).on_wire() catch e {
      match e {
        Refusal(refusal) => {
          if ends_connection(session, refusal) { return connection.send(refusal.on_wire()) }
          refusal.on_wire()
        }
        error.Error(failure) => {
          Log.line("can't save a change: {failure}")
          outcome = if failure.had_no_effect() { "wasn't" } else { "may not have been" }
          "ERR down: that {outcome} saved\n"
        }
      }
    }

    connection.send(answer)
  }
}

// A stranger whose line isn't a command may be speaking another protocol, so their later lines
// mustn't be run. From someone who has signed in, it's just a typing mistake.
fn ends_connection(session: Session, refusal: Refusal) -> Bool {
  refusal.kind is :token or (refusal.kind is :unknown and session.user is none)
}

pub fn send_goodbye(socket: net.Conn, reason: listener.EndReason) {
  match reason {
    :full => _ = Net.write(socket, "ERR busy: the server is full\n")
    :too_long => _ = Net.write(socket, "ERR usage: that line is too long\n")
    :draining | :idle | :stopped(_) | :closed | :aborted => {}
  }
}
