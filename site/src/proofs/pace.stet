part of pace

// What has been counted so far, with the rest of the week that ends on `end` and the weeks before
// it, makes up the recent weeks.
spec fn adds_up(
  logbook: Logbook,
  left: [Date],
  end: Date,
  miles: Int,
  weeks: Int,
  recent: [Int],
) -> Bool {
  rest_of_week = left.filter(it => is_in_week(it, end)).sum(it => logbook.total_on(it))
  earlier = weekly_miles(logbook, left.filter(it => not is_in_week(it, end)), 4 - weeks)
  recent.sum() == miles + rest_of_week + earlier.sum() and recent.size == weeks + earlier.size
}

proof fn opens_week(logbook: Logbook, left: [Date], day: Date, count: Int) {
  claim if count > 0 {
    weekly_miles(logbook, left + [day], count)
      == [
        logbook.total_on(day)
          + left.filter(it => is_in_week(it, day)).sum(it => logbook.total_on(it)),
      ] + weekly_miles(logbook, left.filter(it => not is_in_week(it, day)), count - 1)
  }

  filter_join(left, [day], it => not is_in_week(it, day))
}

proof fn splits_at(logbook: Logbook, left: [Date], day: Date, end: Date) {
  require every it in left { it < day }

  spec all = left + [day]
  claim if is_in_week(day, end) {
    all.filter(it => is_in_week(it, end)) == left.filter(it => is_in_week(it, end)) + [day]
      and all.filter(it => not is_in_week(it, end)) == left.filter(it => not is_in_week(it, end))
  } else {
    all.filter(it => is_in_week(it, end)).is_empty()
      and all.filter(it => not is_in_week(it, end)) == all
  }
}

proof fn first_week(logbook: Logbook, left: [Date], day: Date, recent: [Int]) {
  require recent == weekly_miles(logbook, left + [day], 4)
  claim adds_up(logbook, left, day, logbook.total_on(day), 1, recent)
}

// A day is in the week that's being counted, or ends the week before it, or is too long ago.
proof fn step_back(
  logbook: Logbook,
  left: [Date],
  day: Date,
  end: Date,
  miles: Int,
  weeks: Int,
  recent: [Int],
) {
  require weeks <= 4 and every it in left { it < day }
  require adds_up(logbook, left + [day], end, miles, weeks, recent)

  spec more = miles + logbook.total_on(day)
  claim if is_in_week(day, end) { adds_up(logbook, left, end, more, weeks, recent) }
  claim if not is_in_week(day, end) and weeks < 4 {
    adds_up(logbook, left, day, more, weeks + 1, recent)
  }

  claim if not is_in_week(day, end) and weeks == 4 { recent.sum() == miles and recent.size == 4 }

  splits_at(logbook, left, day, end)
  opens_week(logbook, left, day, 4 - weeks)
}
