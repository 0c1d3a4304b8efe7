// How fast the class has been sailing, and so where its next island goes.
import time { Date }
import ./logbook { Logbook, miles_for_coming, session_moves_boat }

part proofs/pace

pub const weeks_ahead = 3
pub const weeks_remembered = 4

// Miles a week.
pub type Pace = Int where it >= 1

// A backup with a faster pace is refused. This isn't on the type, since earlier versions restored
// any pace, and a voyage that's already in the browser has to open.
pub const max_pace = 1_000_000

pub type SessionsAWeek = Int where 1 <= it <= 7

// How many members come to a session.
pub type Headcount = Size where it >= 1

// The whole list, until the class says how many usually come, and never more than that.
pub fn expected_headcount(listed: Size, usually_come: Headcount?) -> Size {
  min(usually_come else listed, listed)
}

// The first leg has no sessions to go by, so it doesn't count on anyone meeting their target.
pub fn expected_pace(members: Size, sessions_a_week: SessionsAWeek) -> Pace {
  require members >= 1

  members * sessions_a_week * miles_for_coming
}

spec fn is_in_week(day: Date, end: Date) -> Bool { end.day_number() - day.day_number() < 7 }

// The miles of up to `count` weeks, latest first. Each week ends with the latest day that's left.
pub spec fn weekly_miles(logbook: Logbook, days: [Date], count: Int) -> [Int] {
  end = days.last() else return []
  if count <= 0 { return [] }
  [days.filter(it => is_in_week(it, end)).sum(it => logbook.total_on(it))]
    + weekly_miles(logbook, days.filter(it => not is_in_week(it, end)), count - 1)
}

// The average of the last few weeks in which the class met, rounded up. A week is the seven days
// that end with a session, so a holiday or a closed pool doesn't make the class look slow.
pub fn recent_pace(logbook: Logbook, last_day: Date) -> Pace? {
  spec recent = weekly_miles(logbook, logbook.days().filter(it => it <= last_day), 4)
  claim (result is none) == every day, _ in logbook.sessions { day > last_day }
  claim if result is some(pace) {
    recent.size > 0 and pace == recent.sum().ceil_div(recent.size)
  }

  (miles, weeks) = recent_weeks(logbook, last_day)
  if weeks == 0 { none } else { Pace.of(miles.ceil_div(weeks)) }
}

// The same average, once the sessions before today make a full four weeks. Today's is left out,
// since it would look small until everyone had tapped.
pub fn settled_pace(logbook: Logbook, today: Date) -> Pace? {
  spec recent = weekly_miles(logbook, logbook.days().filter(it => it < today), 4)
  claim (result is none) == (recent.size != 4)
  claim if result is some(pace) { pace == recent.sum().ceil_div(4) }

  latest = try logbook.days().last_where(it => it < today)
  prove logbook.days().filter(it => it < today) == logbook.days().filter(it => it <= latest)
  (miles, weeks) = recent_weeks(logbook, latest)
  if weeks < weeks_remembered { none } else { Pace.of(miles.ceil_div(weeks)) }
}

// The miles of the last few weeks in which the class met, up to and including `last_day`, and how
// many such weeks there are.
fn recent_weeks(logbook: Logbook, last_day: Date) -> (Int, Int) {
  spec recent = weekly_miles(logbook, logbook.days().filter(it => it <= last_day), 4)
  claim result.0 == recent.sum() and result.1 == recent.size
  claim 0 <= result.1 <= 4 and result.0 >= result.1
  claim (result.1 == 0) == every day, _ in logbook.sessions { day > last_day }

  var miles = 0, weeks = 0, week_end: Date? = none
  days = logbook.days()
  for at, day in reverse days {
    invariant 0 <= weeks <= 4 and miles >= weeks and (week_end is none) == (weeks == 0)
    invariant if week_end is some(end) {
      end <= last_day
        and days.has(end)
        and (every it in days[..at] { it < end })
        and adds_up(logbook, days[..at], end, miles, weeks, recent)
    } else {
      miles == 0
        and (every it in days[at..] { it > last_day })
        and recent == weekly_miles(logbook, days[..at].filter(it => it <= last_day), 4)
    }

    prove days[..at + 1] == days[..at] + [day]

    if day > last_day { continue }

    is_same_week = week_end is some(end) and end.day_number() - day.day_number() < 7
    proof session_moves_boat(logbook, day)
    proof if week_end is some(end) {
      step_back(logbook, days[..at], day, end, miles, weeks, recent)
    } else {
      filter_all(days[..at + 1], it => it <= last_day)
      first_week(logbook, days[..at], day, recent)
    }

    if not is_same_week {
      if weeks == weeks_remembered { break }
      weeks += 1
      week_end = day
    }

    miles += logbook.sessions[day].miles()
  }

  prove recent.sum() == miles and recent.size == weeks
  (miles, weeks)
}

// Where the next island goes, in miles from the harbour. It's measured from the last island and not
// from the boat, so the miles that the class has sailed past that one are a head start.
pub fn next_island_mile(last_island: Int, boat: Int, pace: Pace) -> Int {
  proved require last_island <= boat
  claim result == if boat - last_island <= 2 * pace { last_island + 3 * pace } else { boat + pace }

  // The class is never sent further than three weeks, nor given an island that it has all but
  // passed.
  claim pace <= result - boat <= 3 * pace

  max(last_island + weeks_ahead * pace, boat + pace)
}

// To the nearest week, so it's 0 once the island is half a week away.
pub fn weeks_to_sail(miles: Int, pace: Pace) -> Int {
  require miles >= 0
  claim result == (2 * miles + pace) / (2 * pace)

  // A backup can hold any distance, so doubling one could overflow.
  left_over = miles % pace
  miles / pace + if left_over >= pace - left_over { 1 } else { 0 }
}
