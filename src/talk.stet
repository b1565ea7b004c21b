// Handles one connection. A write gets its reply only once it's on disk, and a read sees only
// what's on disk.
import error
import net
import server/listener
import server/rules
import ./protocol
import ./reply { Refusal, Reply }
import ./state { database }

// A ranking of every candidate fits, with a remark.
const max_line_size = 4_096

pub const options: listener.Options = listener.Options {
  idle_timeout: 1h,  // People sit at this console, and wait for each other.
  request_read_timeout: 5m,
  shutdown_timeout: 10s,
  files_per_connection: 0,
}

pub fn handle_connection(edit connection: listener.Connection) {
  loop {
    connection.mark_idle()  // A shutdown doesn't wait for a connection that is between requests.
    line = connection.read_line(max_line_size)
    if line.trim().is_empty() { continue }

    answer = respond(line).on_wire() catch e {
      match e {
        Refusal(refusal) => {
          // The client may be speaking another protocol, so its later lines mustn't be run.
          if refusal.kind is :unknown { return connection.send(refusal.on_wire()) }
          refusal.on_wire()
        }
        error.Error(failure) => {
          Log.line("can't save a change: {failure}")
          outcome = if failure.had_no_effect() { "wasn't" } else { "may not have been" }
          "ERR down: that {outcome} saved\n"
        }
      }
    }

    connection.send(answer)
  }
}

fn respond(bytes: [u8]) -> Reply {
  line = bytes.utf8() else fail Refusal(:unknown, "that isn't UTF-8 text")
  verb = protocol.parse_verb(line) else fail Refusal(:unknown, "there's no such command")
  match protocol.parse(verb, line) {
    :add_candidate(code, name) => {
      database.change(rules.no_caller(), (state, _) => state.add_candidate(code, name))
      Reply { summary: "added candidate {code}, {name}" }
    }
  }
}

pub fn send_goodbye(socket: net.Conn, reason: listener.EndReason) {
  match reason {
    :full => _ = Net.write(socket, "ERR busy: the server is full\n")
    :too_long => _ = Net.write(socket, "ERR usage: that line is too long\n")
    :draining | :idle | :stopped(_) | :closed | :aborted => {}
  }
}
