// What a member's own card says, below the opening that it shares with the class's postcard. A
// MemberCard has no room for anyone else, or for whether its member came on the leg.
import time { Date }
import ./crew { alphabetical }
import ./logbook { Logbook, MemberId }
import ./occasions { Dated, earned_on, is_earned }
import ./postcard { is_in_order, took_part }
import ./voyage { Voyage }

// Words that a member wrote, and the day of the check-in that has them.
pub data Quote { key day: Date, words: Text }

pub data MemberCard {
  key member: MemberId,
  name: Text,
  since: Date,
  is_new: Bool,
  is_back: Bool,
  round_numbers: List<Int>,
  targets: List<Quote>,
  moments: List<Quote>,
}

spec fn has_card(voyage: Voyage, leg: Size, member: MemberId, postmark: Date) -> Bool {
  took_part(voyage, leg, member)
    or (voyage.crew.members.get(member)?.is_listed == true
      and any day, session in voyage.logbook.sessions {
        day <= postmark and session.check_ins.has(member)
      })
}

spec fn is_first_session(logbook: Logbook, member: MemberId, first: Date) -> Bool {
  logbook.check_in_of(first, member) is not none
    and every day: Date { day >= first or logbook.check_in_of(day, member) is none }
}

spec fn is_on(logbook: Logbook, leg: Size, day: Date) -> Bool {
  logbook.sessions.get(day)?.leg == leg
}

// A card has the welcomes that its member earned on this leg, and no others.
spec fn has_their_welcomes(logbook: Logbook, leg: Size, card: MemberCard) -> Bool {
  is_first_session(logbook, card.member, card.since)
    and card.is_new == (leg > 0 and is_on(logbook, leg, card.since))
    and card.is_back == any day: Date {
      is_on(logbook, leg, day) and is_earned(logbook, card.member, day, :came_back)
    }
}

spec fn has_their_round_numbers(logbook: Logbook, leg: Size, card: MemberCard) -> Bool {
  every count: Int {
    card.round_numbers.has(count) == any day: Date {
      is_on(logbook, leg, day) and is_earned(logbook, card.member, day, :sessions(count))
    }
  }
}

spec fn has_their_targets(logbook: Logbook, leg: Size, card: MemberCard) -> Bool {
  is_earliest_first(card.targets) and every quote: Quote {
    card.targets.has(quote)
      == (is_on(logbook, leg, quote.day)
        and is_earned(logbook, card.member, quote.day, :target_reached)
        and logbook.check_in_of(quote.day, card.member)?.target == quote.words)
  }
}

spec fn has_their_moments(logbook: Logbook, leg: Size, card: MemberCard) -> Bool {
  is_earliest_first(card.moments) and every quote: Quote {
    card.moments.has(quote)
      == (is_on(logbook, leg, quote.day)
        and logbook.check_in_of(quote.day, card.member)?.moment == quote.words
        and not quote.words.is_blank())
  }
}

spec fn is_earliest_first(quotes: [Quote]) -> Bool {
  every later in 0..quotes.size {
    every earlier in 0..later { quotes[earlier].day < quotes[later].day }
  }
}

// None of this looks at No fuss, so a member's own card keeps everything.
spec fn is_true_of(voyage: Voyage, leg: Size, card: MemberCard) -> Bool {
  opaque

  voyage.crew.members.get(card.member)?.name == card.name
    and has_their_welcomes(voyage.logbook, leg, card)
    and has_their_round_numbers(voyage.logbook, leg, card)
    and has_their_targets(voyage.logbook, leg, card)
    and has_their_moments(voyage.logbook, leg, card)
}

// The cards for a leg that has ended.
pub fn of_leg(voyage: Voyage, leg: Size) -> List<MemberCard> {
  require leg < voyage.leg()
  claim every member: MemberId {
    result.any(it => it.member == member) == has_card(voyage, leg, member, voyage.postmark(leg))
  }

  claim every card in result { is_true_of(voyage, leg, card) }
  claim is_in_order(result, it => (it.name, it.member))

  postmark = voyage.postmark(leg)
  days = voyage.days_on(leg)
  var cards = List<MemberCard>()
  for id, member in voyage.crew.members {
    invariant every card in cards { card.member < id and is_true_of(voyage, leg, card) }
    invariant every other in 0..id {
      cards.any(it => it.member == other) == has_card(voyage, leg, other, postmark)
    }

    invariant every later in 0..cards.size {
      every earlier in 0..later { cards[earlier].member < cards[later].member }
    }

    since = first_session(voyage.logbook, id) else continue
    came = days.any(day => voyage.logbook.check_in_of(day, id) is not none)
    if came or (member.is_listed and since <= postmark) {
      cards.push(card_for(voyage, leg, id, since))
    }
  }

  cards.sort_by(it => alphabetical(it.name))
  cards
}

// Someone who was away all leg gets the card of someone who came with nothing to celebrate.
pub proof fn shows_no_absence(voyage: Voyage, leg: Size, card: MemberCard) {
  require is_true_of(voyage, leg, card) and not took_part(voyage, leg, card.member)
  claim not card.is_new and not card.is_back
  claim card.round_numbers.is_empty() and card.targets.is_empty() and card.moments.is_empty()

  prove if card.round_numbers.first() is some(count) { card.round_numbers.has(count) }
  prove if card.targets.first() is some(quote) { card.targets.has(quote) }
  prove if card.moments.first() is some(quote) { card.moments.has(quote) }
  prove every day: Date {
    not is_on(voyage.logbook, leg, day) or earned_on(voyage.logbook, card.member, day).is_empty()
  }
}

// Nobody else's name, answers, targets or moments have any bearing on what a member's card says.
pub proof fn says_nothing_of_others(one: Voyage, other: Voyage, leg: Size, card: MemberCard) {
  require one.crew.members.get(card.member)?.name == other.crew.members.get(card.member)?.name
  require every day: Date {
    one.logbook.sessions.get(day)?.leg == other.logbook.sessions.get(day)?.leg
      and one.logbook.check_in_of(day, card.member) == other.logbook.check_in_of(day, card.member)
  }

  claim is_true_of(one, leg, card) == is_true_of(other, leg, card)

  same_members_sorted(one.logbook.days(), other.logbook.days(), (a, b) => a < b)
  prove every day: Date {
    earned_on(one.logbook, card.member, day) == earned_on(other.logbook, card.member, day)
  } by {
    occasions.earns_the_same(one.logbook, other.logbook, card.member, day)
  }
}

// Those that Print all prints.
pub fn of_listed(voyage: Voyage, cards: [MemberCard]) -> List<MemberCard> {
  claim every card: MemberCard {
    result.has(card)
      == (cards.has(card) and voyage.crew.members.get(card.member)?.is_listed == true)
  }

  cards.filter(it => voyage.crew.members[it.member].is_listed)
}

fn first_session(logbook: Logbook, member: MemberId) -> Date? {
  claim if result is some(day) {
    is_first_session(logbook, member, day)
  } else {
    every day: Date { logbook.check_in_of(day, member) is none }
  }

  logbook.days().first_where(day => logbook.check_in_of(day, member) is not none)
}

fn card_for(voyage: Voyage, leg: Size, member: MemberId, since: Date) -> MemberCard {
  proved require member < voyage.crew.members.size
    and is_first_session(voyage.logbook, member, since)
  claim result.member == member and result.name == voyage.crew.members[member].name
  claim has_their_welcomes(voyage.logbook, leg, result)
  claim has_their_round_numbers(voyage.logbook, leg, result)
  claim has_their_targets(voyage.logbook, leg, result)
  claim has_their_moments(voyage.logbook, leg, result)

  days = voyage.days_on(leg)
  earned = occasions.history(voyage.logbook, member).filter(it => days.has(it.day))
  MemberCard {
    member,
    name: voyage.crew.members[member].name,
    since,
    is_new: leg > 0 and days.has(since),
    is_back: earned.any(it => it.occasion == :came_back),
    round_numbers: earned.filter_map(it => if it.occasion is :sessions(count) {
      count
    } else {
      none
    }),
    targets: quotes_on(days, day => {
      if earned.has(Dated { day, occasion: :target_reached }) {
        voyage.logbook.check_in_of(day, member)?.target
      } else {
        none
      }
    }),
    moments: quotes_on(days, day => moment_on(voyage.logbook, member, day)),
  }
}

fn quotes_on(days: [Date], words_on: pure fn(Date) -> Text?) -> List<Quote> {
  proved require every later in 0..days.size {
    every earlier in 0..later { days[earlier] < days[later] }
  }

  claim every quote: Quote {
    result.has(quote) == (days.has(quote.day) and words_on(quote.day) == quote.words)
  }

  claim is_earliest_first(result)

  var quotes = List<Quote>()
  for day in days {
    if words_on(day) is some(words) { quotes.push(Quote { day, words }) }
  }

  quotes
}

// The form never keeps a blank moment, but a backup that was edited by hand may have one.
fn moment_on(logbook: Logbook, member: MemberId, day: Date) -> Text? {
  words = try logbook.check_in_of(day, member)?.moment
  if words.is_blank() { none } else { words }
}
