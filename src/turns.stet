// Shares out the server's time, so that observers can't hold staff up.
//
// Observers wait in one queue before each errand, and staff don't. An errand has to follow its turn
// at once. With a read in between, any number of observers could be through the queue together, and
// staff would wait for them all. Once a session is over, whoever goes on sending waits in it too.
must only panic explicitly  // A panic in here would end the whole server.

import semaphore { Semaphore }
import tasks
import ./protocol { Request }
import ./reply { Refusal }
import ./session { Session }

// The next thing that the server has to do for a connection.
pub type Errand = news | blank_line | request(Request) | refusal(Refusal)

pub fn errand_for(session: Session, line: [u8]) -> Errand {
  if line.trim().is_empty() { return :blank_line }
  :request(protocol.parse(line, session.user?.role) catch refusal { return :refusal(refusal) })
}

// An observer goes straight ahead only with a LOGIN, or with a first WATCH, which earns a safer
// place in the room. Both are quick, and neither can be repeated, since a wrong token ends the
// connection.
pub fn has_to_wait(session: Session, errand: Errand) -> Bool {
  session.user is none and match errand {
    :request(:login(_, _)) => false
    :request(:watch(_)) => session.next_news is not none
    :request(_) | :refusal(_) | :blank_line | :news => true
  }
}

pub shared port Turns = Queue { handle, pause_at }

pub type Queue { front: Semaphore, last_stop: MonotonicTime? = none }

pub fn Queue.new() -> Queue { Queue { front: Semaphore.new(1) } }

fn Queue.handle(edit self, request: semaphore.Request) -> semaphore.Response {
  @front.handle(request)
}

// A pause of 0s lets ready tasks run, but those whose input has just come are woken only a few at a
// time until nothing else is ready. Staff could be behind thousands of them, so every millisecond
// the observers stop altogether. Doing that at each turn would cost far more than most replies do.
fn Queue.pause_at(edit self, now: MonotonicTime) -> Duration {
  if @last_stop is some(last) and now - last < 1ms { return 0s }
  @last_stop = now
  1us
}

// Observers pass one at a time, and everyone else gets to run in between. Otherwise staff would
// wait for all of them. Returns false if the task is canceled.
pub fn wait() -> Bool {
  semaphore.with_permit_from(
    request => Turns.handle(request),
    () => tasks.sleep(Turns.pause_at(Clock.monotonic())) is :woke,
  ) catch _ {
    false
  }
}
