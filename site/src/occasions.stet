// What there is to celebrate in one member's own history. Nothing here compares two members.
import time { Date }
import unicode
import ./logbook { Logbook, MemberId }

part proofs/occasions

// A return is after more than this many days, in which the class met at least this many times. The
// second part stops a closed pool from making everyone a returner.
pub const days_away = 14
pub const sessions_away = 2

// A milestone session is on the horizon when it's at most this many sessions off.
const sessions_of_notice = 3

// `came_back` doesn't hold how long they were away, so nothing that shows one can say.
pub type Occasion = first_session | came_back | target_reached | sessions(count: Int)

pub data Dated { day: Date, occasion: Occasion }

// What a member has to celebrate on a day. These are README.md's rules, for the claims to use.
pub spec fn earned_on(logbook: Logbook, member: MemberId, day: Date) -> [Dated] {
  opaque

  earned_after(logbook, member, day, logbook.days().filter(it => it < day))
}

// `before` is the days on which the class had already met, earliest first.
spec fn earned_after(logbook: Logbook, member: MemberId, day: Date, before: [Date]) -> [Dated] {
  if not came(logbook, member, day) { return [] }
  visits = before.count(it => came(logbook, member, it)) + 1
  if visits == 1 { return [Dated { day, occasion: :first_session }] }
  only_if(is_back(logbook, member, day, before), day, :came_back)
    + only_if(visits == 10 or visits % 25 == 0, day, :sessions(visits))
    + only_if(is_new_target(logbook, member, day, before), day, :target_reached)
}

spec fn came(logbook: Logbook, member: MemberId, day: Date) -> Bool {
  logbook.check_in_of(day, member) is not none
}

// Each earlier visit was more than 14 days ago, and the class has met twice since.
spec fn is_back(logbook: Logbook, member: MemberId, day: Date, before: [Date]) -> Bool {
  every at, seen in before {
    if came(logbook, member, seen) {
      day.day_number() - seen.day_number() > 14 and before.size - (at + 1) >= 2
    }
  }
}

spec fn is_new_target(logbook: Logbook, member: MemberId, day: Date, before: [Date]) -> Bool {
  target = target_met(logbook, member, day)
  target is not none and every seen in before { target_met(logbook, member, seen) != target }
}

// Only claims use this. It isn't a spec function, since a proof can't assume that name_key returns.
pub fn target_met(logbook: Logbook, member: MemberId, day: Date) -> Text? {
  check_in = try logbook.check_in_of(day, member)
  if check_in.is_met { unicode.name_key(check_in.target) } else { none }
}

spec fn only_if(is_so: Bool, day: Date, occasion: Occasion) -> [Dated] {
  if is_so { [Dated { day, occasion }] } else { [] }
}

pub spec fn is_earned(logbook: Logbook, member: MemberId, day: Date, occasion: Occasion) -> Bool {
  earned_on(logbook, member, day).has(Dated { day, occasion })
}

// What a member earned on any of these days, in the order that they first earned it.
pub spec fn earned_during(logbook: Logbook, member: MemberId, days: [Date]) -> [Occasion] {
  opaque

  first_times(logbook.days().flat_map(day => earned_on(logbook, member, day)), days)
}

spec fn first_times(all: [Dated], days: [Date]) -> [Occasion] {
  last = all.last() else return []
  earlier = first_times(all[..all.size - 1], days)
  if days.has(last.day) and not earlier.has(last.occasion) {
    earlier + [last.occasion]
  } else {
    earlier
  }
}

// Dropping the repeats loses nobody's occasion, and brings in none from another day.
pub proof fn none_is_lost(logbook: Logbook, member: MemberId, days: [Date], occasion: Occasion) {
  claim earned_during(logbook, member, days).has(occasion)
    == any day in days { is_earned(logbook, member, day, occasion) }

  all = logbook.days().flat_map(day => earned_on(logbook, member, day))
  history_has(logbook, member, all)
  first_times_has(all, days, occasion)
}

// Nobody is celebrated on a day when they weren't there. And nobody who came to the session before
// is welcomed back, however long the pool was closed.
pub proof fn is_never_mistaken(logbook: Logbook, member: MemberId, day: Date) {
  claim if not came(logbook, member, day) { earned_on(logbook, member, day).is_empty() }
  claim if logbook.days().filter(it => it < day).last() is some(previous)
      and came(logbook, member, previous) {
    not is_earned(logbook, member, day, :came_back)
  }
}

// The member's targets may have any words at all, as long as a new one is new in both logbooks.
pub spec fn have_same_new_targets(one: Logbook, other: Logbook, member: MemberId) -> Bool {
  every day: Date {
    (target_met(one, member, day) is none) == (target_met(other, member, day) is none)
      and every seen: Date {
        (target_met(one, member, seen) == target_met(one, member, day))
          == (target_met(other, member, seen) == target_met(other, member, day))
      }
  }
}

// What a member earns doesn't depend on what their targets say, or on how anyone else has done.
pub proof fn is_their_own(one: Logbook, other: Logbook, member: MemberId, days: [Date]) {
  require one.days() == other.days() and have_same_new_targets(one, other, member)
  require every day: Date { came(one, member, day) == came(other, member, day) }
  claim earned_during(one, member, days) == earned_during(other, member, days)

  prove every day in one.days() {
    earned_on(one, member, day) == earned_on(other, member, day)
  } by {
    earns_the_same(one, other, member, day)
  }

  flat_map_same(
    one.days(),
    day => earned_on(one, member, day),
    other.days(),
    day => earned_on(other, member, day),
  )
}

pub proof fn earns_the_same(one: Logbook, other: Logbook, member: MemberId, day: Date) {
  require one.days() == other.days() and have_same_new_targets(one, other, member)
  require every seen: Date { came(one, member, seen) == came(other, member, seen) }
  claim earned_on(one, member, day) == earned_on(other, member, day)

  before = one.days().filter(it => it < day)
  count_same(before, it => came(one, member, it), it => came(other, member, it))
  prove is_back(one, member, day, before) == is_back(other, member, day, before)
  prove is_new_target(one, member, day, before) == is_new_target(other, member, day, before)
  prove earned_after(one, member, day, before) == earned_after(other, member, day, before)
}

fn is_round_number(count: Int) -> Bool { count == 10 or count % 25 == 0 }

// A member's occasions, earliest first.
pub fn history(logbook: Logbook, member: MemberId) -> List<Dated> {
  claim result == logbook.days().flat_map(day => earned_on(logbook, member, day))
  claim every dated: Dated {
    result.has(dated) == earned_on(logbook, member, dated.day).has(dated)
  }

  var found = List<Dated>(), targets_met = Set<Text>()
  var attended = 0, missed = 0, last_seen: Date? = none
  days = logbook.days()
  for at, day in days {
    invariant found == days[..at].flat_map(it => earned_on(logbook, member, it))
    invariant attended == days[..at].count(it => came(logbook, member, it))
    invariant are_targets_met(logbook, member, days[..at], targets_met)
    invariant 0 <= missed <= at
      and every i in at - missed..at { not came(logbook, member, days[i]) }
    invariant (last_seen is none) == (attended == 0)
    invariant if last_seen is some(seen) {
      missed < at and seen == days[at - missed - 1] and came(logbook, member, seen)
    }

    proof earned_at(logbook, member, days, at)
    spec so_far = found

    check_in = logbook.check_in_of(day, member) else {
      missed += 1
      continue
    }

    attended += 1
    prove is_new_target(logbook, member, day, days[..at])
      == (target_met(logbook, member, day) is some(target) and not targets_met.has(target))
    is_newly_met = check_in.is_met and targets_met.add(unicode.name_key(check_in.target))
    prove is_newly_met == is_new_target(logbook, member, day, days[..at])
    if last_seen is some(seen) {
      prove every i in 0..at - missed { days[i].day_number() <= seen.day_number() }
      prove is_return(seen, day, missed) == is_back(logbook, member, day, days[..at])
      if is_return(seen, day, missed) { found.push(Dated { day, occasion: :came_back }) }
      if is_round_number(attended) { found.push(Dated { day, occasion: :sessions(attended) }) }
      if is_newly_met { found.push(Dated { day, occasion: :target_reached }) }
    } else {
      // A first session is celebrated in the same way, whether or not the target was met.
      found.push(Dated { day, occasion: :first_session })
    }

    prove found == so_far + earned_after(logbook, member, day, days[..at])
    last_seen = day
    missed = 0
  }

  proof history_has(logbook, member, found)
  found
}

fn is_return(last_seen: Date, day: Date, missed: Int) -> Bool {
  day.day_number() - last_seen.day_number() > days_away and missed >= sessions_away
}

// A member's occasions on any of these days, with no repeats.
pub fn on_days(logbook: Logbook, member: MemberId, days: [Date]) -> List<Occasion> {
  claim result == earned_during(logbook, member, days)

  var found = List<Occasion>()
  for dated in history(logbook, member) {
    if days.has(dated.day) and not found.has(dated.occasion) { found.push(dated.occasion) }
  }

  found
}

// How many sessions a member has come to, up to and including a day.
pub spec fn sessions_by(logbook: Logbook, member: MemberId, day: Date) -> Int {
  logbook.days().count(it => it <= day and came(logbook, member, it))
}

pub spec fn is_nearing(logbook: Logbook, member: MemberId, day: Date, milestone: Int) -> Bool {
  (milestone == 10 or milestone % 25 == 0)
    and 1 <= milestone - sessions_by(logbook, member, day) <= 3
}

// The notice and the cheers count alike. So there's no notice of a session that's been cheered.
pub proof fn counts_as_cheers_do(
  logbook: Logbook,
  member: MemberId,
  postmark: Date,
  day: Date,
  count: Int,
) {
  claim is_earned(logbook, member, day, :sessions(count))
    == (came(logbook, member, day)
      and count == sessions_by(logbook, member, day)
      and (count == 10 or count % 25 == 0))
  claim if is_nearing(logbook, member, postmark, count) and day <= postmark {
    not is_earned(logbook, member, day, :sessions(count))
  }
}

// Only the member's own sessions up to that day count, whatever else is in the logbook.
pub proof fn counts_nothing_later(one: Logbook, other: Logbook, member: MemberId, day: Date) {
  require every seen: Date {
    seen > day or came(one, member, seen) == came(other, member, seen)
  }

  claim sessions_by(one, member, day) == sessions_by(other, member, day)

  same_members_sorted(
    one.days().filter(it => it <= day and came(one, member, it)),
    other.days().filter(it => it <= day and came(other, member, it)),
    (a, b) => a < b,
  )
}

// The milestone session that a member is a few sessions short of, at the end of a day.
pub fn nearing(logbook: Logbook, member: MemberId, day: Date) -> Int? {
  claim every milestone: Int {
    (result == milestone) == is_nearing(logbook, member, day, milestone)
  }

  attended = logbook.days().count(it => it <= day and logbook.check_in_of(it, member) is not none)
  for count in attended + 1..=attended + sessions_of_notice {
    if is_round_number(count) { return count }
  }

  none
}
