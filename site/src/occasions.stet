// What there is to celebrate in one member's own history. Nothing here compares two members.
import time { Date }
import unicode
import ./logbook { Logbook, MemberId }

// A return is after more than this many days, in which the class met at least this many times. The
// second part stops a closed pool from making everyone a returner.
pub const days_away = 14
pub const sessions_away = 2

// `came_back` doesn't hold how long they were away, so nothing that shows one can say.
pub type Occasion = first_session | came_back | target_reached | sessions(count: Int)

pub data Dated { day: Date, occasion: Occasion }

fn is_round_number(count: Int) -> Bool { count == 10 or count % 25 == 0 }

// A member's occasions, earliest first.
pub fn history(logbook: Logbook, member: MemberId) -> List<Dated> {
  var found = List<Dated>(), targets_met = Set<Text>()
  var attended = 0, missed = 0, last_seen: Date? = none
  for day in logbook.days() {
    check_in = logbook.check_in_of(day, member) else {
      missed += 1
      continue
    }

    attended += 1
    is_newly_met = check_in.is_met and targets_met.add(unicode.name_key(check_in.target))
    if last_seen is some(seen) {
      if is_return(seen, day, missed) { found.push(Dated { day, occasion: :came_back }) }
      if is_round_number(attended) { found.push(Dated { day, occasion: :sessions(attended) }) }
      if is_newly_met { found.push(Dated { day, occasion: :target_reached }) }
    } else {
      // A first session is celebrated in the same way, whether or not the target was met.
      found.push(Dated { day, occasion: :first_session })
    }

    last_seen = day
    missed = 0
  }

  found
}

fn is_return(last_seen: Date, day: Date, missed: Int) -> Bool {
  day.day_number() - last_seen.day_number() > days_away and missed >= sessions_away
}

// A member's occasions on any of these days, with no repeats.
pub fn on_days(logbook: Logbook, member: MemberId, days: [Date]) -> List<Occasion> {
  var found = List<Occasion>()
  for dated in history(logbook, member) {
    if days.has(dated.day) and not found.has(dated.occasion) { found.push(dated.occasion) }
  }

  found
}
