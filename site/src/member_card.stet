// What a member's own card says, below the opening that it shares with the class's postcard. A
// MemberCard has no room for anyone else, or for whether its member came on the leg.
import time { Date }
import ./crew { alphabetical }
import ./logbook { Logbook, MemberId }
import ./occasions { Dated, earned_on, is_earned }
import ./postcard { took_part }
import ./voyage { Voyage }

// Words that a member wrote, and the day of the check-in that has them.
pub data Quote { key day: Date, words: Text }

pub data MemberCard {
  key member: MemberId,
  name: Text,
  since: Date,
  is_new: Bool,
  is_back: Bool,
  round_numbers: List<Int>,
  targets: List<Quote>,
  moments: List<Quote>,
}

// The cards for a leg that has ended.
pub fn of_leg(voyage: Voyage, leg: Size) -> List<MemberCard> {
  require leg < voyage.leg()

  postmark = voyage.landfall_day(leg)
  days = voyage.days_on(leg)
  var cards = List<MemberCard>()
  for id, member in voyage.crew.members {
    since = first_session(voyage.logbook, id) else continue
    came = days.any(day => voyage.logbook.check_in_of(day, id) is not none)
    if came or (member.is_listed and since <= postmark) {
      cards.push(card_for(voyage, leg, id, since))
    }
  }

  cards.sort_by(it => alphabetical(it.name))
  cards
}

// Those that Print all prints.
pub fn of_listed(voyage: Voyage, cards: [MemberCard]) -> List<MemberCard> {
  cards.filter(it => voyage.crew.members[it.member].is_listed)
}

fn first_session(logbook: Logbook, member: MemberId) -> Date? {
  logbook.days().first_where(day => logbook.check_in_of(day, member) is not none)
}

fn card_for(voyage: Voyage, leg: Size, member: MemberId, since: Date) -> MemberCard {
  days = voyage.days_on(leg)
  earned = occasions.history(voyage.logbook, member).filter(it => days.has(it.day))
  MemberCard {
    member,
    name: voyage.crew.members[member].name,
    since,
    is_new: leg > 0 and days.has(since),
    is_back: earned.any(it => it.occasion == :came_back),
    round_numbers: earned.filter_map(it => if it.occasion is :sessions(count) {
      count
    } else {
      none
    }),
    targets: days
      .filter(day => earned.has(Dated { day, occasion: :target_reached }))
      .filter_map(day => target_on(voyage.logbook, member, day)),
    moments: days.filter_map(day => moment_on(voyage.logbook, member, day)),
  }
}

fn target_on(logbook: Logbook, member: MemberId, day: Date) -> Quote? {
  Quote { day, words: (try logbook.check_in_of(day, member)).target }
}

// The form never keeps a blank moment, but a backup that was edited by hand may have one.
fn moment_on(logbook: Logbook, member: MemberId, day: Date) -> Quote? {
  words = try logbook.check_in_of(day, member)?.moment
  if words.is_blank() { none } else { Quote { day, words } }
}
