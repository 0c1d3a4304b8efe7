// The days and voyages that tests start from. What they do on the page is in page_steps.tests.
import time { Date }
import ./pace { Headcount, SessionsAWeek }
import ./voyage { Voyage }

// The tests count their days from Monday, March 1, 2027, which is the date in a page test.
pub fn day(number: Int) -> Date {
  Date { year: 2027, month: 3, day: 1 }.plus_days(number) else panic("the day is out of range")
}

// A voyage that set sail on day 0. By default, its first leg is 6 miles for each member.
pub fn voyage_of(
  names: [Str],
  target: Str = "Keep moving",
  sessions_a_week: SessionsAWeek = 1,
  usually_come: Headcount? = none,
) -> Voyage {
  var voyage = Voyage()
  for name in names { voyage.add_member(name, target) }
  voyage.set_sail(sessions_a_week, day(0), usually_come: usually_come)
  voyage
}

// The first island is 24 miles away.
pub fn class_of_four() -> Voyage { voyage_of(["Dot", "Ada", "Cy", "Bert"]) }

// These members all come on one day, and meet their targets.
pub fn log_met(edit voyage: Voyage, number: Int, members: [Size]) {
  for member in members { voyage.check_in(day(number), member, true, day(number)) }
}

// These members all come on one day, and say "Not this time".
pub fn log_not_met(edit voyage: Voyage, number: Int, members: [Size]) {
  for member in members { voyage.check_in(day(number), member, false, day(number)) }
}

// Everyone comes on March 1, and Ann and Bo on March 8, 15 and 29. That's just the 18 miles to
// Lantern Rock, and they haven't gone ashore yet.
pub fn march_class() -> Voyage {
  var voyage = voyage_of(["Ann", "Bo", "Dot"])
  log_not_met(edit voyage, 0, [0, 1, 2])
  for number in [7, 14, 28] { log_not_met(edit voyage, number, [0, 1]) }
  voyage
}

pub fn set_no_fuss(edit voyage: Voyage, id: Size, wants_no_fuss: Bool) {
  member = voyage.crew.members[id]
  voyage.revise_member(id, member.name, member.target, wants_no_fuss)
}

// Ann, Bo and Dot come on March 1, 8 and 15, and Eve never does. Dot meets two targets, and
// writes a proud moment. They've reached Lantern Rock, and haven't gone ashore yet.
pub fn off_lantern_rock() -> Voyage {
  var voyage = voyage_of(["Ann", "Bo", "Dot", "Eve"], target: "Get into the water", usually_come: 3)
  for number in [0, 7, 14] { log_not_met(edit voyage, number, [0, 1]) }
  log_not_met(edit voyage, 0, [2])
  log_met(edit voyage, 7, [2])
  voyage.set_moment(day(7), 2, "  Managed   the steps ")
  voyage.revise_member(2, "Dot", "Walk two widths", false)
  log_met(edit voyage, 14, [2])
  voyage
}

// Then only Ann and Bo come, until they go ashore on April 19.
pub fn at_teapot_island() -> Voyage {
  var voyage = off_lantern_rock()
  expect voyage.go_ashore(day(14))
  for number in [21, 28, 35, 42, 49] { log_not_met(edit voyage, number, [0, 1]) }
  expect voyage.go_ashore(day(49))
  voyage
}

// Then Bo and Dot ask for no fuss, Dot comes back, and all four go ashore on May 3.
pub fn at_two_palms_cay() -> Voyage {
  var voyage = at_teapot_island()
  for id in [1, 2] { set_no_fuss(edit voyage, id, true) }
  log_not_met(edit voyage, 56, [0, 1, 2])
  log_not_met(edit voyage, 63, [0, 1, 2, 3])
  expect voyage.go_ashore(day(63))
  voyage
}
