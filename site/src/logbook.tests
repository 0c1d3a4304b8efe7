import ./fixtures { day }

const met = CheckIn { target: "Walk one width", is_met: true }
const not_met = CheckIn { target: "Walk one width", is_met: false }

test "one width and forty lengths are worth the same" {
  var logbook = Logbook()
  logbook.record(day(0), 0, met, 0)
  expect logbook.miles() == 3
  logbook.record(day(0), 1, CheckIn { target: "Swim forty lengths", is_met: true }, 0)
  expect logbook.miles() == 6
  logbook.record(day(0), 2, not_met, 0)
  expect logbook.miles() == 8
}

test "a second answer on the same day replaces the first" {
  var logbook = Logbook()
  logbook.record(day(0), 0, met, 0)
  logbook.record(day(0), 0, not_met, 0)
  expect logbook.miles() == 2
}

test "a session keeps the leg that its first check-in gave it" {
  var logbook = Logbook()
  logbook.record(day(0), 0, met, 0)
  logbook.record(day(0), 1, met, 1)
  expect logbook.sessions.get(day(0))?.leg == 0
}

test "erasing the last check-in erases the session" {
  var logbook = Logbook()
  for number in [7, 0, 3] { logbook.record(day(number), 0, met, 0) }
  logbook.erase(day(3), 1)
  expect logbook.days() == [day(0), day(3), day(7)]
  logbook.erase(day(3), 0)
  expect logbook.days() == [day(0), day(7)] and logbook.miles() == 6
}
