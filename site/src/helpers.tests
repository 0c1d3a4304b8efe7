import time { Date }
import ./voyage { Voyage }

// The tests count their days from Monday, January 4, 2027.
pub fn day(number: Int) -> Date {
  Date { year: 2027, month: 1, day: 4 }.plus_days(number) else panic("the day is out of range")
}

// A voyage that set sail on day 0 and meets once a week, so its first leg is 6 miles a member.
pub fn voyage_of(names: [Str]) -> Voyage {
  var voyage = Voyage()
  for name in names { voyage.add_member(name, "Keep moving") }
  voyage.set_sail(1, day(0))
  voyage
}

// These members all come on one day, and meet their targets.
pub fn hold_session(edit voyage: Voyage, number: Int, members: [Size]) {
  for member in members { voyage.check_in(day(number), member, true) }
}
