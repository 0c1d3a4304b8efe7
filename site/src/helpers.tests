import time { Date }

// The tests count their days from Monday, January 4, 2027.
pub fn day(number: Int) -> Date {
  Date { year: 2027, month: 1, day: 4 }.plus_days(number) else panic("the day is out of range")
}
