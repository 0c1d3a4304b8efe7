// What a postcard says. It's drawn from a Postcard alone, and that has no room for anyone's miles,
// their target, or a word about someone who wasn't there.
import time { Date }
import ./crew { alphabetical }
import ./logbook { MemberId }
import ./occasions { Occasion }
import ./voyage { Voyage }

pub data Mention { key member: MemberId, name: Text, occasions: List<Occasion> }

pub data Postcard {
  key leg: Size,
  landed_on: Date,
  miles: Int,
  miles_to_spare: Int,
  mentions: List<Mention>,
}

spec fn took_part(voyage: Voyage, leg: Size, member: MemberId) -> Bool {
  any _, session in voyage.logbook.sessions { session.leg == leg and session.check_ins.has(member) }
}

// The postcard for a leg that has ended.
pub fn of_leg(voyage: Voyage, leg: Size) -> Postcard {
  require leg < voyage.leg()

  // It names everyone who came even once, and nobody else.
  claim every member: MemberId {
    result.mentions.any(it => it.member == member) == took_part(voyage, leg, member)
  }

  claim every mention in result.mentions {
    mention.name == voyage.crew.members[mention.member].name
  }

  // Only a name decides where it comes, so the order can't be a ranking.
  claim every i in 1..result.mentions.size {
    alphabetical(result.mentions[i - 1].name) <= alphabetical(result.mentions[i].name)
  }

  days = voyage.days_on(leg)
  Postcard {
    leg,
    landed_on: landfall_day(voyage, leg),
    miles: voyage.leg_length(leg),
    miles_to_spare: voyage.miles_to_spare(leg),
    mentions: mention_all(voyage, taking_part(voyage, leg), days),
  }
}

// The day of the leg's last session, even if the class went ashore later.
pub fn landfall_day(voyage: Voyage, leg: Size) -> Date {
  voyage.days_on(leg).last() else voyage.islands[leg + 1].announced_on
}

fn taking_part(voyage: Voyage, leg: Size) -> List<MemberId> {
  sessions = voyage.logbook.sessions
  voyage.crew.ids().filter(id => sessions.any((_, it) => it.leg == leg and it.check_ins.has(id)))
}

fn mention_all(voyage: Voyage, members: [MemberId], days: [Date]) -> List<Mention> {
  var mentions = members.map(member => Mention {
    member,
    name: voyage.crew.members[member].name,
    occasions: occasions.on_days(voyage.logbook, member, days),
  })

  mentions.sort_by(it => alphabetical(it.name))
  mentions
}

// Everyone who was at one day's session, and what they had to celebrate.
pub fn mentions_on(voyage: Voyage, day: Date) -> List<Mention> {
  present = voyage.crew.ids().filter(id => voyage.logbook.check_in_of(day, id) is not none)
  mention_all(voyage, present, [day])
}

pub fn names_with(mentions: [Mention], occasion: Occasion) -> List<Text> {
  mentions.filter(it => it.occasions.has(occasion)).map(it => it.name)
}
