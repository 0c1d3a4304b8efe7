import ./fixtures { day }
import ./logbook { CheckIn }

// Each session is its day and the number who came. Nobody meets their target, so each is 2 miles.
fn logbook_of(sessions: [(Int, Int)]) -> Logbook {
  var logbook = Logbook()
  for (number, turnout) in sessions {
    for member in 0..turnout {
      logbook.record(day(number), member, CheckIn { target: "Float", is_met: false }, 0)
    }
  }

  logbook
}

test "the pace is the average of the last four weeks" {
  logbook = logbook_of([(0, 50), (7, 1), (10, 2), (14, 3), (17, 4), (24, 5), (28, 6), (31, 8)])
  expect recent_pace(logbook, day(31)) == 15  // That's 58 miles in 4 weeks, rounded up.
}

test "a young voyage is judged on the weeks that it has had" {
  expect recent_pace(logbook_of([]), day(0)) is none
  expect recent_pace(logbook_of([(0, 5), (6, 5)]), day(6)) == 20
  expect recent_pace(logbook_of([(0, 5), (7, 5)]), day(7)) == 10
}

test "a closed pool doesn't slow the pace" {
  logbook = logbook_of([(0, 5), (3, 5), (7, 5), (10, 5), (70, 5), (73, 5)])
  expect recent_pace(logbook, day(73)) == 20
  expect recent_pace(logbook, day(400)) == 20
}

test "sessions that were entered out of order, or dated in the future, don't upset it" {
  expect recent_pace(logbook_of([(7, 3), (9000, 40), (0, 1), (3, 2)]), day(8)) == 6
}

test "the pace is settled by four weeks before today, and not by four sessions" {
  logbook = logbook_of([(0, 9), (7, 1), (10, 1), (14, 1), (21, 1), (28, 40), (9000, 40)])
  expect settled_pace(logbook, day(0)) is none and settled_pace(logbook, day(21)) is none
  expect settled_pace(logbook, day(22)) == 7  // That's 26 miles in 4 weeks, rounded up.
  expect settled_pace(logbook, day(28)) == 7
}

type Turnout = Int where 1 <= it <= 6
type Weekday = Int where 0 <= it <= 6
type Weeks = Int where 1 <= it <= 9

test "a class with a steady timetable has that timetable's pace" (
  timetable: Map<Weekday, Turnout>,
  weeks: Weeks,
) {
  var sessions = List<(Int, Int)>(), miles_a_week = 0
  for weekday, turnout in timetable {
    miles_a_week += 2 * turnout
    for week in 0..weeks { sessions.push((7 * week + weekday, turnout)) }
  }

  expect (recent_pace(logbook_of(sessions), day(100)) else 0) == miles_a_week
}

test "extra miles are a head start, unless they'd leave less than a week to sail" {
  expect next_island_mile(100, 100, 20) == 160
  expect next_island_mile(100, 140, 20) == 160
  expect next_island_mile(100, 141, 20) == 161
}

expect [0, 9, 10, 29, 30].map(miles => weeks_to_sail(miles, 20)) == [0, 0, 1, 1, 2]
