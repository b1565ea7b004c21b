// Handles one connection. A write gets its reply only once it's on disk, and a read sees only
// what's on disk.
import error
import net
import server/listener
import ./reply { Refusal }
import ./session { Session }
import ./staff { Staff }
import ./state { database }

// A ranking of every candidate fits, with a remark.
const max_line_size = 4_096

pub const options: listener.Options = listener.Options {
  idle_timeout: 1h,  // People sit at this console, and wait for each other.
  request_read_timeout: 5m,
  shutdown_timeout: 10s,
  files_per_connection: 0,
}

pub fn handle_connection(edit connection: listener.Connection, staff: Staff) {
  var session = Session()
  while not session.has_quit {
    if session.take_news() is some(lines) { connection.send(reply.news_on_wire(lines)) }
    connection.mark_idle()  // A shutdown doesn't wait for a connection that is between requests.
    line = read_line_or_news(edit connection, session) else continue
    if line.trim().is_empty() { continue }

    answer = session.respond(staff, connection.socket, line).on_wire() catch e {
      match e {
        Refusal(refusal) => {
          if ends_connection(session, refusal) { return connection.send(refusal.on_wire()) }
          refusal.on_wire()
        }
        error.Error(failure) => {
          Log.line("can't save a change: {failure}")
          outcome = if failure.had_no_effect() { "wasn't" } else { "may not have been" }
          "ERR down: that {outcome} saved\n"
        }
      }
    }

    connection.send(answer)
  }
}

// Returns none if there's news first. A watcher reads it from the record at their own pace, so a
// slow one misses nothing and holds nobody up.
fn read_line_or_news(edit connection: listener.Connection, session: Session) -> List<u8>? {
  awaited = session.next_news else return connection.read_line(max_line_size)
  connection.idle_timeout = forever  // A watcher may only listen. TCP keepalive drops a dead one.
  news = database.watch(state => state.record.has(awaited)) catch _ {
    fail listener.EndReason.aborted
  }

  connection.read_line_or(max_line_size, news.key, () => news.is_due())
}

// A stranger whose line isn't a command may be speaking another protocol, so their later lines
// mustn't be run. From someone who has signed in, it's just a typing mistake.
fn ends_connection(session: Session, refusal: Refusal) -> Bool {
  refusal.kind is :token or (refusal.kind is :unknown and session.user is none)
}

pub fn send_goodbye(socket: net.Conn, reason: listener.EndReason) {
  match reason {
    :full => _ = Net.write(socket, "ERR busy: the server is full\n")
    :too_long => _ = Net.write(socket, "ERR usage: that line is too long\n")
    :draining | :idle | :stopped(_) | :closed | :aborted => {}
  }
}
