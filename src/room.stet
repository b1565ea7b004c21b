// Shares out the server's connections, so that observers can't keep staff out.
//
// Nobody can tell staff from an observer before their first line. So everyone is let in, and once
// the room is full, each newcomer takes the place of someone who hasn't signed in.
must only panic explicitly  // A panic in here would end the whole server.

import tasks

pub type Standing = silent | asking | watching | leaving | staff

pub shared port Room = Places { enter, hear_from, set_standing, has, leave, has_space }

// Places are numbered in order of arrival.
pub type Places {
  capacity: Size,
  arrivals: Size = 0,
  standings: Map<Int, Standing> = Map(),
  on_way_out: Set<Int> = Set(),  // These have lost their places, but still have their sockets.
}
  claim every number: Int {
    if @standings.has(number) { 1 <= number <= @arrivals }
  }

// However a connection ends, this gives its place back.
pub unique type Place { pub readonly number: Int } cleanup Room.leave(number)

const place_lost = tasks.Notify.new()
const space_freed = tasks.Notify.new()

// The listener turns everyone away once its `slots` are taken, so the room stays short of that.
// The spare ones are for connections that are on their way in or out.
pub fn new(slots: Size) -> Places { Places { capacity: slots - slots / 16 } }

fn Places.enter(edit self) -> Place {
  claim @standings.get(result.number) == some(:silent)

  // Nobody who has signed in is dropped, and nobody at all while there's room.
  claim every number: Int {
    if (old @standings).get(number) is some(standing)
        and (standing is :staff or old @standings.size < @capacity) {
      @standings.get(number) == some(standing)
    }
  }

  // Observers never take the room beyond its capacity, where the listener would refuse staff.
  claim if (old @standings).any((_, standing) => standing is not :staff) {
    @standings.size <= max(old @standings.size, @capacity)
  }

  if @standings.size >= @capacity and @first_to_go() is some(number) {
    @standings.swap_remove(number)
    @on_way_out.add(number)
    place_lost.derive(number).wake_all()
  }

  @arrivals += 1
  @standings.put(@arrivals, :silent)
  Place { number: @arrivals }
}

fn Places.first_to_go(self) -> Int? {
  claim if result is some(number) {
    @standings.get(number) is some(standing) and standing is not :staff
  } else {
    @standings.all((_, standing) => standing is :staff)
  }

  places = @standings.entry_list()
  first = try places.min_by(place => @right_to_stay(place.key, place.value))
  if first.value is :staff { none } else { first.key }
}

// The lowest goes first. The latest arrivals may be about to sign in, so they outlast the watchers.
// Among watchers it's the latest who goes, so that a crowd can't push out those who came first.
fn Places.right_to_stay(self, number: Int, standing: Standing) -> (Int, Int) {
  is_recent = number > @arrivals - @capacity / 8
  match standing {
    :leaving => (0, number)
    :silent if not is_recent => (1, number)
    :asking if not is_recent => (2, number)
    :watching => (3, ~number)
    :silent | :asking => (4, number)
    :staff => (5, number)
  }
}

// Someone who has sent a command isn't silent, however long it waits for its answer.
fn Places.hear_from(edit self, number: Int) {
  claim every other: Int {
    if (old @standings).get(other) is some(:staff) { @standings.get(other) is some(:staff) }
  }

  if @standings.get(number) is some(:silent) { @standings.put(number, :asking) }
}

// Returns false if the place has been lost. Staff stay staff until they've gone.
fn Places.set_standing(edit self, number: Int, standing: Standing) -> Bool {
  claim result == (old @standings).has(number)
  claim if result and standing is :staff { @standings.get(number) == some(:staff) }
  claim every other: Int {
    if (old @standings).get(other) is some(:staff) { @standings.get(other) is some(:staff) }
  }

  edit held = @standings.get(number) else return false
  if held is not :staff { held = standing }
  true
}

fn Places.has(self, number: Int) -> Bool { @standings.has(number) }

fn Places.leave(edit self, number: Int) {
  @standings.swap_remove(number)
  if @on_way_out.swap_remove(number) { space_freed.wake_all() }
}

// Half of the spare slots may go to those who are on their way out.
fn Places.has_space(self) -> Bool { @on_way_out.size <= @capacity / 32 }

// In a rush, newcomers have to wait to be accepted, or they would fill the listener before those
// whom they replace have gone.
pub fn wait_for_space() { _ = space_freed.wait_until(forever, () => Room.has_space()) }

pub fn wait_until_lost(number: Int) {
  _ = place_lost.derive(number).wait_until(forever, () => not Room.has(number))
}
