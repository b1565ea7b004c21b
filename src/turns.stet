// Shares out the server's time, so that observers can't hold staff up.
must only panic explicitly  // A panic in here would end the whole server.

import semaphore { Semaphore }
import tasks

pub shared port Turns = Queue { handle, pause_at }

pub type Queue { front: Semaphore, last_stop: MonotonicTime? = none }

pub fn Queue.new() -> Queue { Queue { front: Semaphore.new(1) } }

fn Queue.handle(edit self, request: semaphore.Request) -> semaphore.Response {
  @front.handle(request)
}

// A pause of 0s lets ready tasks run, but those whose input has just come are woken only a few at a
// time until nothing else is ready. Staff could be behind thousands of them, so every millisecond
// the observers stop altogether. Doing that at each turn would cost far more than most replies do.
fn Queue.pause_at(edit self, now: MonotonicTime) -> Duration {
  if @last_stop is some(last) and now - last < 1ms { return 0s }
  @last_stop = now
  1us
}

// Observers pass one at a time, and everyone else gets to run in between. Otherwise staff would
// wait for all of them. Returns false if the task is canceled.
pub fn wait() -> Bool {
  semaphore.with_permit_from(
    request => Turns.handle(request),
    () => tasks.sleep(Turns.pause_at(Clock.monotonic())) is :woke,
  ) catch _ {
    false
  }
}
