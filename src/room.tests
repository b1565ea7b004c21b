// Lets someone in, and returns their number. They stay until they're dropped.
fn Places.admit(edit self, standing: Standing) -> Int {
  place = @enter()
  number = place.number
  place.cancel_cleanup()
  expect @set_standing(number, standing)
  number
}

with Room = new(0)

test "newcomers replace the leaving, the silent, the asking, and then the latest watchers" {
  var places = new(7)
  arrivals: List<Standing> = [:watching, :asking, :staff, :silent, :watching, :leaving, :silent]
  for standing in arrivals { _ = places.admit(standing) }

  for number in [6, 4, 7, 2, 5, 1] {
    expect places.has(number)
    _ = places.admit(:staff)
    expect not places.has(number) and not places.set_standing(number, :staff)
  }
}

test "a command ends someone's silence, and changes no other standing" {
  standing = each(Standing.all)
  var places = new(1)
  number = places.admit(standing)
  places.hear_from(number)
  expect places.standings.get(number) == some(if standing is :silent { :asking } else { standing })
}

test "staff who are leaving aren't cut short" {
  var places = new(1)
  clerk = places.admit(:staff)
  expect places.set_standing(clerk, :leaving)
  _ = places.admit(:silent)
  expect places.has(clerk)
}

// With 1,024 open files, the listener has this many slots.
const slots = 704

test "a newcomer outlasts the next 80, and 500 watchers and 50 staff outlast everyone" {
  crowd: Standing = each(:silent, :asking, :watching, :leaving)
  var places = new(slots)
  kept = List.filled_by(550, at => places.admit(if at % 11 == 0 { :staff } else { :watching }))
  for _ in 0..1_000 { _ = places.admit(crowd) }

  newcomer = places.admit(each(:silent, :asking))
  for _ in 0..80 { _ = places.admit(crowd) }
  expect places.has(newcomer) and kept.all(number => places.has(number))
}

test "nobody more is accepted while too many are on their way out" {
  var places = new(slots)
  while places.has_space() { _ = places.admit(:silent) }
  expect places.arrivals < slots

  places.leave(1)
  expect places.has_space()
}
