part of postcard

proof fn same_days(one: Voyage, other: Voyage, leg: Size) {
  require have_same_answers(one.logbook, other.logbook)
  claim one.logbook.days() == other.logbook.days() and one.days_on(leg) == other.days_on(leg)

  same_members_sorted(one.logbook.days(), other.logbook.days(), (a, b) => a < b)
  same_members_sorted(one.days_on(leg), other.days_on(leg), (a, b) => a < b)
}

proof fn same_people(one: Voyage, other: Voyage, leg: Size) {
  require have_same_answers(one.logbook, other.logbook)
  claim every member: MemberId { took_part(one, leg, member) == took_part(other, leg, member) }

  prove every day, session in one.logbook.sessions {
    every member, _ in session.check_ins {
      if session.leg == leg { took_part(other, leg, member) }
    }
  } by {
    prove other.logbook.sessions.get(day)?.leg == session.leg
  }
}

proof fn same_mentions(one: [Mention], other: [Mention]) {
  require is_in_order(one, it => (it.name, it.member))
  require is_in_order(other, it => (it.name, it.member))
  require every a in one {
    any b in other { a == b }
  }

  require every b in other {
    any a in one { a == b }
  }

  claim one == other
}

proof fn same_horizon(one: Voyage, other: Voyage, leg: Size) {
  require leg < one.leg() and leg < other.leg() and one.postmark(leg) == other.postmark(leg)
  require every member: MemberId { took_part(one, leg, member) == took_part(other, leg, member) }
  require every member: MemberId {
    if took_part(one, leg, member) {
      one.crew.members.get(member)?.name == other.crew.members.get(member)?.name
        and is_quiet(one, member) == is_quiet(other, member)
    }
  }

  require every member: MemberId {
    every day: Date {
      day > one.postmark(leg)
        or (one.logbook.check_in_of(day, member) is none)
          == (other.logbook.check_in_of(day, member) is none)
    }
  }

  claim if of_leg(one, leg) returns first and of_leg(other, leg) returns second {
    first.horizon == second.horizon
  }

  postmark = one.postmark(leg)
  prove every member: MemberId {
    occasions.sessions_by(one.logbook, member, postmark)
      == occasions.sessions_by(other.logbook, member, postmark)
  } by {
    occasions.counts_nothing_later(one.logbook, other.logbook, member, postmark)
  }

  if of_leg(one, leg) returns first and of_leg(other, leg) returns second {
    same_notices(first.horizon, second.horizon)
  }
}

proof fn same_notices(one: [Notice], other: [Notice]) {
  require is_in_order(one, it => (it.name, it.member))
  require is_in_order(other, it => (it.name, it.member))
  require every notice: Notice { one.has(notice) == other.has(notice) }
  claim one == other
}

proof fn same_people_by_postmark(one: Voyage, other: Voyage, leg: Size) {
  require leg < one.leg() and every day: Date {
    day > one.postmark(leg) or one.logbook.sessions.get(day) == other.logbook.sessions.get(day)
  }

  claim every member: MemberId {
    if took_part(one, leg, member) { took_part(other, leg, member) }
  }

  prove every day, session in one.logbook.sessions {
    every member, _ in session.check_ins {
      if session.leg == leg { took_part(other, leg, member) }
    }
  } by {
    prove session.leg != leg or day <= one.postmark(leg)
    prove session.leg != leg or other.logbook.sessions.get(day) == session
  }
}
