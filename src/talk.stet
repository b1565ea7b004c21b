// Handles one connection. A write gets its reply only once it's on disk, and a read sees only
// what's on disk.
import net
import tasks
import server/listener
import server/saved_state
import ./host { Server }
import ./reply
import ./room { Room, Standing }
import ./session { Session }
import ./staff { Staff }
import ./state { database }
import ./turns { Errand }

// A ranking of every candidate fits, with a remark.
const max_line_size = 4_096

// Staff have no such limit, so that only an hour of silence can cost them an unfinished batch.
const time_for_observers_line = 5m

const discard_size = 64 << 10
const server_is_full = "ERR busy: the server is full\n"

pub const options: listener.Options = listener.Options {
  idle_timeout: 1h,  // People sit at this console, and wait for each other.
  shutdown_timeout: 10s,
  files_per_connection: 0,
  // The listener can't tell staff from observers, so room.stet alone decides who has to go. These
  // turn off its limit for one address, which they may share, and its other ways of shedding load.
  behind_proxy: true,
  evict_when_full: :never,
  accept_queue_timeout: forever,
  queues_new_callers: false,  // Those in its line would hold slots that the room hasn't counted.
}

// The socket is closed here. If that were left to the listener, a client who went on sending would
// keep their slot for some seconds after they had given up their place.
pub fn handle_connection(edit connection: listener.Connection, staff: Staff) {
  place = Room.enter()
  tasks.cancel_when(
    () => converse_to_the_end(edit connection, staff, place.number),
    () => room.wait_until_lost(place.number),
  ) catch reason {
    if not Room.has(place.number) { return turn_away(connection.socket) }
    if reason is :draining { fail reason }
    return net.reset(connection.socket)
  }

  Net.close(connection.socket)
}

fn converse_to_the_end(edit connection: listener.Connection, staff: Staff, place: Int) {
  converse(edit connection, staff, place) catch reason {
    if reason is :draining | :aborted or not Room.has(place) { fail reason }
    if goodbye(reason) is some(line) { connection.send(line) }
  }

  _ = Room.set_standing(place, :leaving)
  connection.flush()
  linger(edit connection)
}

fn converse(edit connection: listener.Connection, staff: Staff, place: Int) {
  var server = Server { staff, socket: connection.socket }
  var session = Session(), last_was_news = false
  while not session.is_over {
    errand = next_errand(edit connection, server, session, last_was_news)
    last_was_news = errand is :news
    if errand is :request(_) | :refusal(_) { Room.hear_from(place) }
    if turns.has_to_wait(session, errand) and not turns.wait() { fail listener.EndReason.draining }

    output = match errand {
      :news => reply.news_on_wire(session.take_news(server))
      :blank_line => continue
      :request(request) => session.answer(edit server, request)
      :refusal(refusal) => session.refuse(refusal)
    }

    // This comes first, so that nobody is told that they're signed in and is then dropped.
    if not Room.set_standing(place, standing(session)) { fail listener.EndReason.full }
    connection.send(output)
  }
}

fn standing(session: Session) -> Standing {
  if session.user is not none { return :staff }
  if session.next_news is not none { :watching } else { :asking }
}

// A watcher reads the news from the record at their own pace, so a slow one misses nothing and
// holds nobody up. News alternates with any lines that they've sent, so they can still ask.
fn next_errand(
  edit connection: listener.Connection,
  server: Server,
  session: Session,
  last_was_news: Bool,
) -> Errand {
  if not last_was_news and session.has_news(server) { return :news }
  loop {
    connection.mark_idle()  // A shutdown doesn't wait for a connection that is between requests.
    if read_line(edit connection, session) is some(line) { return turns.errand_for(session, line) }
    if session.has_news(server) { return :news }
  }
}

// Returns none if the session is watching, and there may be news before a whole line has come.
fn read_line(edit connection: listener.Connection, session: Session) -> List<u8>? {
  news = watch_for_news(session)
  if not wait_for_first_byte(edit connection, news) { return none }

  time_for_line = if session.user is none { time_for_observers_line } else { forever }
  tasks.limit_waits(time_for_line, () => match news {
    none => some(connection.read_line(max_line_size))
    some(watch) => connection.read_line_or(max_line_size, watch.key, () => watch.is_due())
  })
}

fn watch_for_news(session: Session) -> saved_state.Watch? {
  awaited = session.next_news else return none
  database.watch(state => state.record.has(awaited)) catch _ { fail listener.EndReason.aborted }
}

// Returns false if the watch is due first.
fn wait_for_first_byte(edit connection: listener.Connection, news: saved_state.Watch?) -> Bool {
  watch = news else {
    if connection.buffered_size() == 0 { connection.fill_buffer() }
    return true
  }

  connection.idle_timeout = forever  // A watcher may only listen. TCP keepalive drops a dead one.
  match connection.wait_for_input_or(watch.key, forever, () => watch.is_due()) {
    :input => true
    :condition_met => false
    :timed_out => fail listener.EndReason.idle
  }
}

// Closing a socket with input unread resets it, which can lose the last reply. So this reads on
// until the client closes their end or goes quiet, for a few seconds at most.
fn linger(edit connection: listener.Connection) {
  Net.shutdown(connection.socket)
  connection.idle_timeout = 2s
  tasks.limit_waits(8s, () => {
    while turns.wait() {
      connection.mark_idle()
      _ = connection.read_some(discard_size) catch _ { return }
    }
  })
}

// A newcomer needs the slot, so this doesn't wait for a client who isn't reading.
fn turn_away(socket: net.Conn) {
  var unread = List<u8>()
  _ = Net.write_some(socket, server_is_full)
  _ = Net.read_some(socket, edit unread, discard_size)
  Net.close(socket)
}

table goodbye(reason: listener.EndReason) -> Str? {
  :full     => server_is_full
  :too_long => "ERR usage: that line is too long\n"
  else      => none
}

pub fn send_goodbye(socket: net.Conn, reason: listener.EndReason) {
  if goodbye(reason) is some(line) { _ = Net.write(socket, line) }
}
