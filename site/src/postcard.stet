// What a postcard says. It's drawn from a Postcard alone, and that has no room for anyone's miles,
// their target, or a word about someone who wasn't there.
import time { Date }
import ./crew { alphabetical }
import ./logbook { MemberId, have_same_answers }
import ./occasions { Occasion, earned_during, have_same_new_targets, is_nearing }
import ./voyage { Voyage }

part proofs/postcard

pub data Mention { key member: MemberId, name: Text, occasions: List<Occasion> }

// It doesn't hold how many sessions they have to go, so nothing that shows one can say.
pub data Notice { key member: MemberId, name: Text, milestone: Int }

pub data Postcard {
  key leg: Size,
  postmark: Date,
  miles: Int,
  miles_to_spare: Int,
  mentions: List<Mention>,
  horizon: List<Notice>,
}

pub spec fn took_part(voyage: Voyage, leg: Size, member: MemberId) -> Bool {
  any _, session in voyage.logbook.sessions { session.leg == leg and session.check_ins.has(member) }
}

// The order of Aboard, in which nobody comes twice. It's by name, and names that sort alike are in
// the order of joining, so it can't be a ranking.
pub spec fn is_in_order<T>(items: [T], name_and_id: fn(T) -> (Text, MemberId)) -> Bool {
  every later in 0..items.size {
    every earlier in 0..later {
      (a_name, a_id) = name_and_id(items[earlier])
      (b_name, b_id) = name_and_id(items[later])
      a_id != b_id
        and (alphabetical(a_name) < alphabetical(b_name)
          or (alphabetical(a_name) == alphabetical(b_name) and a_id < b_id))
    }
  }
}

// The class is told all that a member earned on these days, unless they've asked for no fuss.
spec fn told_of(voyage: Voyage, member: MemberId, days: [Date]) -> [Occasion] {
  if is_quiet(voyage, member) { [] } else { earned_during(voyage.logbook, member, days) }
}

spec fn is_quiet(voyage: Voyage, member: MemberId) -> Bool {
  voyage.crew.members.get(member)?.wants_no_fuss == true
}

// A mention has its member's name, and what the class is told of them, and nothing else.
spec fn is_true_of(voyage: Voyage, mention: Mention, days: [Date]) -> Bool {
  voyage.crew.members.get(mention.member)?.name == mention.name
    and mention.occasions == told_of(voyage, mention.member, days)
}

spec fn is_due(voyage: Voyage, notice: Notice, postmark: Date) -> Bool {
  voyage.crew.members.get(notice.member)?.name == notice.name
    and not is_quiet(voyage, notice.member)
    and is_nearing(voyage.logbook, notice.member, postmark, notice.milestone)
}

// The postcard for a leg that has ended.
pub fn of_leg(voyage: Voyage, leg: Size) -> Postcard {
  require leg < voyage.leg()

  // It names everyone who came even once, and nobody else.
  claim every member: MemberId {
    result.mentions.any(it => it.member == member) == took_part(voyage, leg, member)
  }

  claim is_in_order(result.mentions, it => (it.name, it.member))
  claim every mention in result.mentions { is_true_of(voyage, mention, voyage.days_on(leg)) }

  // Nobody who has asked for no fuss is ever singled out.
  claim every mention in result.mentions {
    mention.occasions.is_empty() or not voyage.crew.members[mention.member].wants_no_fuss
  }

  claim is_in_order(result.horizon, it => (it.name, it.member))
  claim every notice: Notice {
    result.horizon.has(notice)
      == (took_part(voyage, leg, notice.member) and is_due(voyage, notice, result.postmark))
  }

  // No notice points to an absence, or makes a fuss of someone who has asked for none.
  claim every notice in result.horizon {
    result.mentions.any(it => it.member == notice.member and it.name == notice.name)
      and not voyage.crew.members[notice.member].wants_no_fuss
  }

  // Its figures are the whole class's.
  spec start = if leg == 0 { 0 } else { voyage.islands[leg - 1].mile }
  claim result.leg == leg and result.miles == voyage.islands[leg].mile - start
  spec beyond = voyage.logbook.total() - voyage.islands[leg].mile
  claim result.miles_to_spare == max(beyond - voyage.logbook.total_from(leg + 1), 0)
  claim result.postmark == voyage.postmark(leg)

  postmark = voyage.postmark(leg)
  mentions = mention_all(voyage, taking_part(voyage, leg), voyage.days_on(leg))
  Postcard {
    leg,
    postmark,
    miles: voyage.leg_length(leg),
    miles_to_spare: voyage.miles_to_spare(leg),
    mentions,
    horizon: notices(voyage, mentions, postmark),
  }
}

// A postcard gives nothing away about a target, or about anyone who wasn't there. Two voyages with
// the same answers have the same postcard, whatever the targets say, whoever else is in the crew,
// and whoever is on the list. So no change to the crew alters one, but for the name or the No fuss
// of someone who's on it.
pub proof fn gives_nothing_away(one: Voyage, other: Voyage, leg: Size) {
  require leg < one.leg() and one.islands == other.islands
  require have_same_answers(one.logbook, other.logbook)
  require every member: MemberId {
    if took_part(one, leg, member) {
      one.crew.members.get(member)?.name == other.crew.members.get(member)?.name
        and is_quiet(one, member) == is_quiet(other, member)
        and (is_quiet(one, member) or have_same_new_targets(one.logbook, other.logbook, member))
    }
  }

  claim if of_leg(one, leg) returns first and of_leg(other, leg) returns second { first == second }

  // The figures, the days and the people agree, and so do each person's occasions.
  logbook.miles_ignore_targets(one.logbook, other.logbook, leg + 1)
  same_days(one, other, leg)
  same_people(one, other, leg)
  days = one.days_on(leg)
  prove every member: MemberId {
    if took_part(one, leg, member) { told_of(one, member, days) == told_of(other, member, days) }
  } by {
    if took_part(one, leg, member) and not is_quiet(one, member) {
      occasions.is_their_own(one.logbook, other.logbook, member, days)
    }
  }

  // So both cards have the same mentions, and there's only one order that those can be in.
  if of_leg(one, leg) returns first and of_leg(other, leg) returns second {
    prove every a in first.mentions {
      any b in second.mentions { a.member == b.member }
    } by {
      prove took_part(one, leg, a.member)
    }

    prove every b in second.mentions {
      any a in first.mentions { a.member == b.member }
    } by {
      prove took_part(other, leg, b.member)
    }

    prove every a in first.mentions {
      every b in second.mentions {
        if a.member == b.member { a == b }
      }
    }

    same_mentions(first.mentions, second.mentions)
    prove first.postmark == second.postmark
    same_horizon(one, other, leg)
  }
}

// Whatever is logged for the days after its postmark, a postcard gives the same notice.
pub proof fn notice_ignores_later_sessions(one: Voyage, other: Voyage, leg: Size) {
  require leg < one.leg() and leg < other.leg() and one.crew == other.crew
  require one.postmark(leg) == other.postmark(leg)
  require every day: Date {
    day > one.postmark(leg) or one.logbook.sessions.get(day) == other.logbook.sessions.get(day)
  }

  claim if of_leg(one, leg) returns first and of_leg(other, leg) returns second {
    first.horizon == second.horizon
  }

  same_people_by_postmark(one, other, leg)
  same_people_by_postmark(other, one, leg)
  same_horizon(one, other, leg)
}

fn taking_part(voyage: Voyage, leg: Size) -> List<MemberId> {
  sessions = voyage.logbook.sessions
  voyage.crew.ids().filter(id => sessions.any((_, it) => it.leg == leg and it.check_ins.has(id)))
}

// Whatever celebrates a member in front of the class gets their occasions from here.
pub fn public_occasions(voyage: Voyage, member: MemberId, days: [Date]) -> List<Occasion> {
  require member < voyage.crew.members.size
  claim result == told_of(voyage, member, days)

  if voyage.crew.members[member].wants_no_fuss { return [] }
  occasions.on_days(voyage.logbook, member, days)
}

fn mention_all(voyage: Voyage, members: [MemberId], days: [Date]) -> List<Mention> {
  proved require every later in 0..members.size {
    every earlier in 0..later { members[earlier] < members[later] }
  }

  claim every member: MemberId { result.any(it => it.member == member) == members.has(member) }
  claim every mention in result { is_true_of(voyage, mention, days) }
  claim is_in_order(result, it => (it.name, it.member))

  var mentions = members.map(member => Mention {
    member,
    name: voyage.crew.members[member].name,
    occasions: public_occasions(voyage, member, days),
  })

  mentions.sort_by(it => alphabetical(it.name))
  mentions
}

// Only those aboard get a notice, since any other name would point to an absence.
fn notices(voyage: Voyage, aboard: [Mention], postmark: Date) -> List<Notice> {
  aboard.filter_map(mention => {
    if voyage.crew.members[mention.member].wants_no_fuss { return none }
    milestone = try occasions.nearing(voyage.logbook, mention.member, postmark)
    Notice { member: mention.member, name: mention.name, milestone }
  })
}

// Everyone who was at one day's session, and what the class may celebrate with them.
pub fn mentions_on(voyage: Voyage, day: Date) -> List<Mention> {
  claim every member: MemberId {
    result.any(it => it.member == member) == (voyage.logbook.check_in_of(day, member) is not none)
  }

  claim is_in_order(result, it => (it.name, it.member))
  claim every mention in result { is_true_of(voyage, mention, [day]) }

  present = voyage.crew.ids().filter(id => voyage.logbook.check_in_of(day, id) is not none)
  mention_all(voyage, present, [day])
}

pub fn names_with(mentions: [Mention], occasion: Occasion) -> List<Text> {
  claim every name: Text {
    result.has(name) == any it in mentions { it.name == name and it.occasions.has(occasion) }
  }

  mentions.filter(it => it.occasions.has(occasion)).map(it => it.name)
}
