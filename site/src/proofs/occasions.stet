part of occasions

spec fn are_targets_met(
  logbook: Logbook,
  member: MemberId,
  days: [Date],
  targets: Set<Text>,
) -> Bool {
  (every seen in days {
    if target_met(logbook, member, seen) is some(target) { targets.has(target) }
  })
    and every target in targets {
      any seen in days { target_met(logbook, member, seen) == target }
    }
}

// The days before a session are those that come before it in the list.
proof fn earned_at(logbook: Logbook, member: MemberId, days: [Date], at: Int) {
  require days == logbook.days() and 0 <= at < days.size
  claim earned_on(logbook, member, days[at]) == earned_after(logbook, member, days[at], days[..at])

  filter_join(days[..at], days[at..], it => it < days[at])
  filter_all(days[..at], it => it < days[at])
  filter_none(days[at..], it => it < days[at])
  prove days.filter(it => it < days[at]) == days[..at]
}

proof fn flat_map_has<T: Exact, U: Exact + Equal>(items: [T], f: fn(T) -> [U], found: U) {
  claim items.flat_map(f).has(found) == any item in items { f(item).has(found) }
}

proof fn history_has(logbook: Logbook, member: MemberId, all: [Dated]) {
  require all == logbook.days().flat_map(day => earned_on(logbook, member, day))
  claim every dated: Dated {
    all.has(dated) == earned_on(logbook, member, dated.day).has(dated)
  }

  prove every day: Date {
    every dated in earned_on(logbook, member, day) {
      dated.day == day and logbook.sessions.has(day)
    }
  }

  prove every dated: Dated {
    all.has(dated) == earned_on(logbook, member, dated.day).has(dated)
  } by {
    flat_map_has(logbook.days(), day => earned_on(logbook, member, day), dated)
  }
}

proof fn first_times_has(all: [Dated], days: [Date], occasion: Occasion) {
  claim first_times(all, days).has(occasion) == any day in days { all.has(Dated { day, occasion }) }

  if all.size > 0 { first_times_has(all[..all.size - 1], days, occasion) }
}
