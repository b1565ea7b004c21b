// Handles one connection. A write gets its reply only once it's on disk, and a read sees only
// what's on disk.
import error
import net
import tasks
import server/listener
import ./reply { Refusal }
import ./room { Room, Standing }
import ./session { Session }
import ./staff { Staff }
import ./state { database }
import ./turns

// A ranking of every candidate fits, with a remark.
const max_line_size = 4_096

// Staff have no such limit, so that only an hour of silence can cost them an unfinished batch.
const time_for_observers_line = 5m

const discard_size = 64 << 10
const server_is_full = "ERR busy: the server is full\n"

pub const options: listener.Options = listener.Options {
  idle_timeout: 1h,  // People sit at this console, and wait for each other.
  shutdown_timeout: 10s,
  files_per_connection: 0,
  // The listener can't tell staff from observers, so room.stet alone decides who has to go. These
  // turn off its limit for one address, which they may share, and its other ways of shedding load.
  behind_proxy: true,
  evict_when_full: :never,
  accept_queue_timeout: forever,
  queues_new_callers: false,  // Those in its line would hold slots that the room hasn't counted.
}

// The socket is closed here. If that were left to the listener, a client who went on sending would
// keep their slot for some seconds after they had given up their place.
pub fn handle_connection(edit connection: listener.Connection, staff: Staff) {
  place = Room.enter()
  tasks.cancel_when(
    () => converse_to_the_end(edit connection, staff, place.number),
    () => room.wait_until_lost(place.number),
  ) catch reason {
    if not Room.has(place.number) { return turn_away(connection.socket) }
    if reason is :draining { fail reason }
    return net.reset(connection.socket)
  }

  Net.close(connection.socket)
}

fn converse_to_the_end(edit connection: listener.Connection, staff: Staff, place: Int) {
  converse(edit connection, staff, place) catch reason {
    if reason is :draining | :aborted or not Room.has(place) { fail reason }
    if goodbye(reason) is some(line) { connection.send(line) }
  }

  _ = Room.set_standing(place, :leaving)
  connection.flush()
  linger(edit connection)
}

fn converse(edit connection: listener.Connection, staff: Staff, place: Int) {
  var session = Session()
  while not session.has_quit {
    if session.has_news() {
      take_turn(session)
      if session.take_news() is some(lines) { connection.send(reply.news_on_wire(lines)) }
    }

    connection.mark_idle()  // A shutdown doesn't wait for a connection that is between requests.
    line = read_line_or_news(edit connection, session) else continue
    if line.trim().is_empty() {
      take_turn(session)
      continue
    }

    if not session.goes_first(line) {
      _ = Room.set_standing(place, standing(session))  // They aren't silent while they wait.
      take_turn(session)
    }

    answer = session.respond(staff, connection.socket, line).on_wire() catch e {
      match e {
        Refusal(refusal) => {
          if ends_connection(session, refusal) { return connection.send(refusal.on_wire()) }
          refusal.on_wire()
        }
        error.Error(failure) => {
          Log.line("can't save a change: {failure}")
          outcome = if failure.had_no_effect() { "wasn't" } else { "may not have been" }
          "ERR down: that {outcome} saved\n"
        }
      }
    }

    // This comes first, so that nobody is told that they're signed in and is then dropped.
    if not Room.set_standing(place, standing(session)) { fail listener.EndReason.full }
    connection.send(answer)
  }
}

// An observer's turn has to come straight before the work. With a read in between, any number of
// them could be through the queue at once, and staff would wait for them all.
fn take_turn(session: Session) {
  if session.user is none and not turns.wait() { fail listener.EndReason.draining }
}

fn standing(session: Session) -> Standing {
  if session.user is not none { return :staff }
  if session.next_news is not none { :watching } else { :asking }
}

// Returns none if there's news first. A watcher reads it from the record at their own pace, so a
// slow one misses nothing and holds nobody up.
fn read_line_or_news(edit connection: listener.Connection, session: Session) -> List<u8>? {
  time_for_line = if session.user is none { time_for_observers_line } else { forever }
  awaited = session.next_news else {
    if connection.buffered_size() == 0 { connection.fill_buffer() }  // The line hasn't begun yet.
    return tasks.limit_waits(time_for_line, () => connection.read_line(max_line_size))
  }

  connection.idle_timeout = forever  // A watcher may only listen. TCP keepalive drops a dead one.
  news = database.watch(state => state.record.has(awaited)) catch _ {
    fail listener.EndReason.aborted
  }

  match connection.wait_for_input_or(news.key, forever, () => news.is_due()) {
    :input => tasks.limit_waits(time_for_line, () => {
      connection.read_line_or(max_line_size, news.key, () => news.is_due())
    })
    :condition_met => none
    :timed_out => fail listener.EndReason.idle
  }
}

// A stranger whose line isn't a command may be speaking another protocol, so their later lines
// mustn't be run. From someone who has signed in, it's just a typing mistake.
fn ends_connection(session: Session, refusal: Refusal) -> Bool {
  refusal.kind is :token or (refusal.kind is :unknown and session.user is none)
}

// Closing a socket with input unread resets it, which can lose the last reply. So this reads on
// until the client closes their end or goes quiet, for a few seconds at most.
fn linger(edit connection: listener.Connection) {
  Net.shutdown(connection.socket)
  connection.idle_timeout = 2s
  tasks.limit_waits(8s, () => {
    while turns.wait() {
      connection.mark_idle()
      _ = connection.read_some(discard_size) catch _ { return }
    }
  })
}

// A newcomer needs the slot, so this doesn't wait for a client who isn't reading.
fn turn_away(socket: net.Conn) {
  var unread = List<u8>()
  _ = Net.write_some(socket, server_is_full)
  _ = Net.read_some(socket, edit unread, discard_size)
  Net.close(socket)
}

table goodbye(reason: listener.EndReason) -> Str? {
  :full     => server_is_full
  :too_long => "ERR usage: that line is too long\n"
  else      => none
}

pub fn send_goodbye(socket: net.Conn, reason: listener.EndReason) {
  if goodbye(reason) is some(line) { _ = Net.write(socket, line) }
}
